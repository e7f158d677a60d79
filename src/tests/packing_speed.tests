// Packs missions of the three ordinary shapes that README.md times. Trying every way would take
// hours, so a search that has become slow runs into the tests' time limit.
import random { Rng }
import ../../missions { Item, Kg, Mission }
import ../../packing_lists
import ./printed { list_within }
import ./samples {
  boxed, drawing, gear, giving, limited, lot, machine, mission_of, reordered, socket, transformers,
  using, using_daily, wanted, weighing,
}
import ../../supplies { Name, Positive, Watts }

// Six sockets and four like transformers

// It has 30 wanted offers, 6 sockets and 4 like transformers. Some offers need an accessory, of
// which there are two makes, and some use filters.
fn ordinary_mission(edit rng: Rng, percent_of_power: Int) -> Mission {
  step = [1, 10, 50][rng.below(3)]
  var items = List<Item>(), total = 0
  for at in 0..30 {
    watts = rng.between(100, 1000) / step * step
    total += watts
    part = if at % 3 == 0 { "part{at}" } else { "" }
    offer = gear(Name("Machine {at}"), :offer, needs: part)
    powered = drawing(offer, watts, if rng.chance(0.4) { "type B" } else { "type G" })
    items.push(wanted(if at % 4 == 0 { using(powered, 20, "filter") } else { powered }, 1 + at % 7))
    if part != "" {
      items += [gear(Name("Old {part}"), :offer, part), gear(Name("New {part}"), :catalog, part)]
    }
  }

  spread = [0, 30][rng.below(2)]
  for at in 0..6 {
    share = percent_of_power * rng.between(100 - spread, 100 + spread)
    items.push(socket(Name("Socket {at}"), total * share / 60_000))
    items.push(lot(Name("Filters {at}"), :catalog, rng.between(30, 50), "filter"))
  }

  adapters = transformers(4, [0, 50, 100][rng.below(3)], 30 * percent_of_power)
  mission_of(
    items.map(item => weighing(item, rng.between(1, if item.priority is none { 6 } else { 19 })))
      + adapters.map(item => weighing(item, 8))
  )
}

test "an ordinary mission, with power or weight for about half, is packed in good time" {
  set_time_limit(120s)
  var rng = random.new(each(0..8))
  mission = match each("power", "weight", "both") {
    "power" => ordinary_mission(edit rng, 50)
    "weight" => limited(ordinary_mission(edit rng, 150), 190)
    else => limited(ordinary_mission(edit rng, 50), 190)
  }

  expect 10
    <= packing_lists.choose(mission).choices.count(choice => choice.decision is :taken)
    <= 22
}

// Sockets, like transformers, and then machines, which are given as in "630G 200B".
fn theatre(
  sockets: [Positive],
  own: Watts,
  watts: Positive,
  machines: Str,
  copies: Int = 4,
) -> List<Item> {
  var items = List.filled_by(sockets.size, at => socket(Name("Socket {at}"), sockets[at]))
    + transformers(copies, own, watts)
  for at, word in machines.words().list() {
    drawn = word[..word.size - 1].to_int() else panic("a machine starts with its watts")
    connector = Name("type {word[word.size - 1..]}")
    items.push(machine(Name("Machine {at}"), 1, Watts(drawn), connector))
  }

  items
}

test "30 machines that all fit on six large sockets are taken, in any order" {
  items = theatre([3000, 3000, 3000, 3000, 3000, 3000], 10, 1500, `
    630G 560G 460G 200B 990G 320G 940G 300G 750G 100G 650B 510B 420G 960B 290G
    550G 180B 310G 410B 440B 780B 270G 960G 620G 710B 900G 990G 290G 870B 920G
    `)

  list = packing_lists.choose(mission_of(reordered(items, each(0..6))))
  expect list.choices.count(choice => choice.decision is :taken) == 30 and list.additions.size == 4
}

test "30 machines that all fit on six unequal sockets are taken, in any order" {
  items = theatre([3000, 1000, 2000, 1000, 2000, 1000], 50, 2000, `
    250G 260G 700B 750B 60G 200G 950G 230B 80G 260G 240G 260B 750G 130G 160G
    190G 500B 60B 270G 190G 1000B 110G 70B 350B 30B 170G 70G 140G 900G 70G
    `)

  list = packing_lists.choose(mission_of(reordered(items, each(0..6))))
  expect list.choices.count(choice => choice.decision is :taken) == 30
}

fn count_taken(items: [Item]) -> Int {
  packing_lists.choose(mission_of(items)).choices.count(choice => choice.decision is :taken)
}

test "sockets are filled exactly, without trying every way to share out far too many transformers" {
  machines = "100B 180B 200B 310B 330B 350B 410B 420B 430B 510B 580B 610B 780B 910B 940B 940B"
  expect count_taken(theatre([2000, 2000, 2000, 2000], 0, 1500, machines, copies: 29)) == 16
}

// Two sockets have no transformer, and the machines that go straight in can't fill both of them.
test "transformers that draw nothing are plugged in before their machines are shared out" {
  items = theatre([1500, 1500, 1500, 1500, 1500, 1500], 0, 1500, `
    100G 1200B 1200G 120B 140B 140B 160B 160G 170B 190B 250B 270B 290B 30B 400G 50B 60B
    700G 750B 750G 800B 80G 950G
    `)

  expect count_taken(items) == 22
}

// Plugs `count` machines in at random, and gives each socket and transformer the next round number
// of watts above its draw. The rest of the 30 come last, and each draws more than is left in all.
fn planted_theatre(edit rng: Rng, count: Int) -> List<Item> {
  own = [0, 10, 50][rng.below(3)]
  homes = rng.sample([0, 1, 2, 3, 4, 5], 4)
  var draws = List.filled_by(6, at => own * homes.count(home => home == at))
  var carried = List.filled(4, 0), words = List<Text>()
  for _ in 0..count {
    watts = 10 * rng.between(10, 100)
    if rng.chance(0.35) {
      transformer = carried.find_min_by(each => each) else panic("there are four")
      carried[transformer] += watts
      draws[homes[transformer]] += watts
      words.push("{watts}B")
    } else {
      draws[draws.find_min_by(each => each) else panic("there are six")] += watts
      words.push("{watts}G")
    }
  }

  sockets = draws.map(draw => Positive((draw + 1).round_up(100)))
  for _ in count..30 { words.push("{sockets.sum() - draws.sum() + 4 * own + 10}G") }
  most = carried.max() else panic("there are four")
  theatre(sockets, own, (most + 1).round_up(100), words.join(" "))
}

test "machines that fit are taken in good time, with power for half of them or for all" {
  var rng = random.new(each(0..8))
  for count in [15, 20, 25, 28, 30, 30, 30, 30] {
    list = packing_lists.choose(mission_of(planted_theatre(edit rng, count)))
    expect list.choices.map(choice => choice.decision is :taken)
      == List.filled_by(30, at => at < count)
  }
}

// Many like transformers, where weight is short

fn lines_within(spare_kg: Kg, items: [Item]) -> List<Text> {
  list_within(spare_kg, items).lines().map(line => Text(line))
}

// The first few machines in the mission's order are taken, and the rest are too heavy.
fn expect_taken(count: Int, items: [Item], lines: [Text]) {
  for at, offer in items.filter(item => item.priority is not none) {
    expect lines[at] == "{offer.name}: {if at < count { "take" } else { "leave, too heavy" }}"
  }
}

fn wall(outlets: [Positive]) -> Item {
  var item = gear("Wall", :site)
  for watts in outlets { item = giving(item, watts) }
  item
}

fn machines_on_type_b(count: Int, watts: Watts) -> List<Item> {
  List.filled_by(count, at => weighing(machine(Name("Machine {at}"), 1, watts, "type B"), 10))
}

test "sixteen like transformers aren't tried in every combination" {
  given = [wall([3000, 3000, 3000, 3000])]
    + machines_on_type_b(16, 600)
    + transformers(16, 10, 2000).map(item => weighing(item, 8))
  items = reordered(given, each(0..4))
  lines = lines_within(192, items)
  expect_taken(14, items, lines)
  expect lines.count(line => line.starts_with("  Transformer")) == 6
  expect lines.last() == "Weight: 188 kg of 192 kg"
}

// The most machines that these outlets can run, for each number of transformers up to `copies`.
fn most_machines(outlets: [Positive], copies: Int, own: Int, given: Int, watts: Int) -> List<Int> {
  var most = List.filled(copies + 1, 0)
  for outlet in outlets {
    before = copy most
    for count in 0..=copies {
      for here in 0..=count {
        held = min(here * (given / watts), (outlet - here * own) / watts)
        most[count] = max(most[count], before[count - here] + held)
      }
    }
  }

  most
}

test "like machines get as few of many like transformers as they can do with, in good time" {
  var rng = random.new(each(0..12))
  outlets: List<Positive> =
    List.filled_by(rng.between(4, 7), _ => Positive(1000 * rng.between(2, 3)))
  (copies, own, given) = (rng.between(16, 30), 10 * rng.below(4), 500 * rng.between(2, 4))
  watts = 50 * rng.between(6, 16)
  most = most_machines(outlets, copies, own, given, watts)

  // The weight is 1 kg short of what all the machines that there's power for would come to.
  count = min(most[copies], 30)
  fewest = most.find_where(each => each >= count) else panic("all the copies are enough")
  items = [wall(outlets)]
    + machines_on_type_b(count, watts)
    + transformers(copies, own, given).map(item => weighing(item, 8))
  shuffled = reordered(items, rng.below(3))
  expect_taken(count - 1, shuffled, lines_within(10 * count + 8 * fewest - 1, shuffled))
}

// Accessories that use boxed consumables, where weight is short

// A make of probe, with what it weighs and uses.
data Make { kg: Kg, per_day: Positive, consumable: Name = "cover" }

// A machine of 10 kg, and then each make of the probe that it needs.
fn machine_with_probes(number: Int, makes: [Make]) -> List<Item> {
  offer = gear(Name("Machine {number}"), :offer, needs: "probe{number}")
  probes = List.filled_by(makes.size, at => {
    Make { kg, per_day, consumable } = makes[at]
    probe = gear(Name("Probe {number} {["A", "B"][at]}"), :catalog, "probe{number}")
    weighing(using_daily(probe, per_day, consumable), kg)
  })

  [weighing(wanted(offer, 1), 10)] + probes
}

test "probes in two makes that use boxed covers aren't tried in every combination" {
  light = Make { kg: 1, per_day: 1 }
  (count, spare_kg, makes, kg) = each(
    (20, 239, [light, light], 228),
    (30, 359, [light, light], 348),
    (20, 259, [Make { kg: 1, per_day: 2 }, Make { kg: 2, per_day: 1 }], 247),
  )

  given = List.filled_by(count, at => machine_with_probes(at, makes)).flat_map(each => each)
    + [weighing(boxed(lot("Covers", :catalog, 10, "cover"), 100), 1)]
  items = reordered(given, each(0..4))
  lines = lines_within(spare_kg, items)
  expect_taken(count - 1, items, lines)
  expect lines.count(line => line.starts_with("  Probe")) == count - 1
  expect makes[0] != light or lines.has("  Covers (catalog) x{count - 1}")
  expect lines.last() == "Weight: {kg} kg of {spare_kg} kg"
}

// The least that a probe for each machine can weigh, with its boxes of covers and of gel.
fn least_kg(machines: [List<Make>], units: Int, box_kg: Int) -> Int {
  var lightest = Map.of_pairs([((0, 0), 0)])
  for makes in machines {
    var next = Map<(Int, Int), Int>()
    for (covers, gel), kg in lightest {
      for make in makes {
        used = 10 * make.per_day
        key = if make.consumable == "cover" { (covers + used, gel) } else { (covers, gel + used) }
        next[key] = min(next.get(key) else Int.max_value(), kg + make.kg)
      }
    }

    lightest = next
  }

  lightest.map((used, kg) => kg + box_kg * (used.0.ceil_div(units) + used.1.ceil_div(units))).min()
    else panic("there's a way")
}

test "the last of 30 machines is taken just when the lightest probes and boxes fit, in good time" {
  var rng = random.new(each(0..8))
  (units, box_kg) = ([12, 25, 50][rng.below(3)], rng.between(1, 5))
  consumables: List<Name> = if rng.chance(0.5) { ["cover"] } else { ["cover", "gel"] }
  machines = List.filled_by(30, _ => List.filled_by(2, _ => {
    consumable = consumables[rng.below(consumables.size)]
    Make { kg: rng.between(1, 3), per_day: rng.between(1, 3), consumable }
  }))

  given = List.filled_by(30, at => machine_with_probes(at, machines[at])).flat_map(each => each)
    + consumables.map(name => weighing(boxed(lot(name, :catalog, units, name), 100), box_kg))
  items = reordered(given, rng.below(3))
  lacking = each(0, 1)
  lines = lines_within(300 + least_kg(machines, units, box_kg) - lacking, items)
  expect_taken(30 - lacking, items, lines)
}
