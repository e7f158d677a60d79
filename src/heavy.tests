// Packs missions in which weight is short, and trying every set of additions would take hours.
import random
import ../missions { Item, Kg }
import ./tests/printed { list_within }
import ./tests/samples {
  boxed, gear, giving, lot, machine, reordered, transformers, using_daily, wanted, weighing,
}
import ../supplies { Name, Positive, Watts }

fn lines_within(spare_kg: Kg, items: [Item]) -> List<Text> {
  list_within(spare_kg, items).lines().map(line => Text(line))
}

// The first few machines in the mission's order are taken, and the rest are too heavy.
fn expect_taken(count: Int, items: [Item], lines: [Text]) {
  for at, offer in items.filter(item => item.priority is not none) {
    expect lines[at] == "{offer.name}: {if at < count { "take" } else { "leave, too heavy" }}"
  }
}

fn wall(outlets: [Positive]) -> Item {
  var item = gear("Wall", :site)
  for watts in outlets { item = giving(item, watts) }
  item
}

fn machines_on_type_b(count: Int, watts: Watts) -> List<Item> {
  List.filled_by(count, at => weighing(machine(Name("Machine {at}"), 1, watts, "type B"), 10))
}

test "sixteen like transformers aren't tried in every combination" {
  given = [wall([3000, 3000, 3000, 3000])]
    + machines_on_type_b(16, 600)
    + transformers(16, 10, 2000).map(item => weighing(item, 8))
  items = reordered(given, each(0..4))
  lines = lines_within(192, items)
  expect_taken(14, items, lines)
  expect lines.count(line => line.starts_with("  Transformer")) == 6
  expect lines.last() == "Weight: 188 kg of 192 kg"
}

// The most machines that these outlets can run, for each number of transformers up to `copies`.
fn most_machines(outlets: [Positive], copies: Int, own: Int, given: Int, watts: Int) -> List<Int> {
  var most = List.filled(copies + 1, 0)
  for outlet in outlets {
    before = copy most
    for count in 0..=copies {
      for here in 0..=count {
        held = min(here * (given / watts), (outlet - here * own) / watts)
        most[count] = max(most[count], before[count - here] + held)
      }
    }
  }

  most
}

test "like machines get as few of many like transformers as they can do with, in good time" {
  var rng = random.new(each(0..12))
  outlets: List<Positive> =
    List.filled_by(rng.between(4, 7), _ => Positive(1000 * rng.between(2, 3)))
  (copies, own, given) = (rng.between(16, 30), 10 * rng.below(4), 500 * rng.between(2, 4))
  watts = 50 * rng.between(6, 16)
  most = most_machines(outlets, copies, own, given, watts)

  // The weight is 1 kg short of what all the machines that there's power for would come to.
  count = min(most[copies], 30)
  fewest = most.find_where(each => each >= count) else panic("all the copies are enough")
  items = [wall(outlets)]
    + machines_on_type_b(count, watts)
    + transformers(copies, own, given).map(item => weighing(item, 8))
  shuffled = reordered(items, rng.below(3))
  expect_taken(count - 1, shuffled, lines_within(10 * count + 8 * fewest - 1, shuffled))
}

// A make of probe, with what it weighs and uses.
data Make { kg: Kg, per_day: Positive, consumable: Name = "cover" }

// A machine of 10 kg, and then each make of the probe that it needs.
fn machine_with_probes(number: Int, makes: [Make]) -> List<Item> {
  offer = gear(Name("Machine {number}"), :offer, needs: "probe{number}")
  probes = List.filled_by(makes.size, at => {
    Make { kg, per_day, consumable } = makes[at]
    probe = gear(Name("Probe {number} {["A", "B"][at]}"), :catalog, "probe{number}")
    weighing(using_daily(probe, per_day, consumable), kg)
  })

  [weighing(wanted(offer, 1), 10)] + probes
}

test "probes in two makes that use boxed covers aren't tried in every combination" {
  light = Make { kg: 1, per_day: 1 }
  (count, spare_kg, makes, kg) = each(
    (20, 239, [light, light], 228),
    (30, 359, [light, light], 348),
    (20, 259, [Make { kg: 1, per_day: 2 }, Make { kg: 2, per_day: 1 }], 247),
  )

  given = List.filled_by(count, at => machine_with_probes(at, makes)).flat_map(each => each)
    + [weighing(boxed(lot("Covers", :catalog, 10, "cover"), 100), 1)]
  items = reordered(given, each(0..4))
  lines = lines_within(spare_kg, items)
  expect_taken(count - 1, items, lines)
  expect lines.count(line => line.starts_with("  Probe")) == count - 1
  expect makes[0] != light or lines.has("  Covers (catalog) x{count - 1}")
  expect lines.last() == "Weight: {kg} kg of {spare_kg} kg"
}

// The least that a probe for each machine can weigh, with its boxes of covers and of gel.
fn least_kg(machines: [List<Make>], units: Int, box_kg: Int) -> Int {
  var lightest = Map.of_pairs([((0, 0), 0)])
  for makes in machines {
    var next = Map<(Int, Int), Int>()
    for (covers, gel), kg in lightest {
      for make in makes {
        used = 10 * make.per_day
        key = if make.consumable == "cover" { (covers + used, gel) } else { (covers, gel + used) }
        next[key] = min(next.get(key) else Int.max_value(), kg + make.kg)
      }
    }

    lightest = next
  }

  lightest.map((used, kg) => kg + box_kg * (used.0.ceil_div(units) + used.1.ceil_div(units))).min()
    else panic("there's a way")
}

test "the last of 30 machines is taken just when the lightest probes and boxes fit, in good time" {
  var rng = random.new(each(0..8))
  (units, box_kg) = ([12, 25, 50][rng.below(3)], rng.between(1, 5))
  consumables: List<Name> = if rng.chance(0.5) { ["cover"] } else { ["cover", "gel"] }
  machines = List.filled_by(30, _ => List.filled_by(2, _ => {
    consumable = consumables[rng.below(consumables.size)]
    Make { kg: rng.between(1, 3), per_day: rng.between(1, 3), consumable }
  }))

  given = List.filled_by(30, at => machine_with_probes(at, machines[at])).flat_map(each => each)
    + consumables.map(name => weighing(boxed(lot(name, :catalog, units, name), 100), box_kg))
  items = reordered(given, rng.below(3))
  lacking = each(0, 1)
  lines = lines_within(300 + least_kg(machines, units, box_kg) - lacking, items)
  expect_taken(30 - lacking, items, lines)
}
