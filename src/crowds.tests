import random { Rng }
import ./chains { Chains }
import ./tests/random_missions
import ./loads
import ../missions { Item, Mission }
import ./tests/model as models { Model, overloaded, set_of }
import ../packing_lists
import ./tests/samples {
  drawing, gear, giving, limited, lot, machine, mission_of, reordered, socket, transformers, using,
  wanted, weighing,
}
import ../supplies { Name, Positive, Watts }
import ./wiring

fn can_plug_in(mission: Mission, offers: [Size]) -> Bool {
  setup = wiring.find(mission, Chains(mission.items), mission.ids_where(_ => true), offers)
    else return false
  expect offers.all(id => setup.plan.has(id))
  expect loads.are_sound(mission, setup.plan, setup.connections)
  true
}

test "finds a setup for just the groups of items that the model can plug in" {
  set_time_limit(120s)
  var rng = random.new(each(0..random_missions.batches)), found = 0
  for _ in 0..100 {
    mission = random_missions.crowded_mission(edit rng)
    model = Model(mission)
    sets = model.sets_where(
      set => model.can_plug_in(set, plugs => overloaded(plugs).is_empty(), _ => true)
    )

    for _ in 0..10 {
      offers = mission.ids_where(item => item.source == :offer).filter(_ => rng.chance(0.7))
      is_found = can_plug_in(mission, offers)
      expect is_found == sets.any(set => (set & set_of(offers)) == set_of(offers))
      found += Int(is_found)
    }
  }

  expect 200 < found < 800  // The draws reach both answers often.
}

// Each machine needs a transformer to itself, and so two of them make 1,400 W.
test "like sockets, transformers and machines aren't tried in every order" {
  watts = each(1399, 1400)
  machines = List.filled_by(12, at => drawing(gear(Name("Machine {at}"), :offer), 600, "type B"))
  sockets = List.filled_by(6, at => socket(Name("Socket {at}"), watts))
  spare = socket("Small socket", 699)
  mission = mission_of(machines + sockets + [spare] + transformers(14, 100, 900))
  expect can_plug_in(mission, mission.ids_where(item => item.source == :offer)) == (watts == 1400)
}

// It has 30 wanted offers, 6 sockets and 4 like transformers. Some offers need an accessory, of
// which there are two makes, and some use filters.
fn ordinary_mission(edit rng: Rng, percent_of_power: Int) -> Mission {
  step = [1, 10, 50][rng.below(3)]
  var items = List<Item>(), total = 0
  for at in 0..30 {
    watts = rng.between(100, 1000) / step * step
    total += watts
    part = if at % 3 == 0 { "part{at}" } else { "" }
    offer = gear(Name("Machine {at}"), :offer, needs: part)
    powered = drawing(offer, watts, if rng.chance(0.4) { "type B" } else { "type G" })
    items.push(wanted(if at % 4 == 0 { using(powered, 20, "filter") } else { powered }, 1 + at % 7))
    if part != "" {
      items += [gear(Name("Old {part}"), :offer, part), gear(Name("New {part}"), :catalog, part)]
    }
  }

  spread = [0, 30][rng.below(2)]
  for at in 0..6 {
    share = percent_of_power * rng.between(100 - spread, 100 + spread)
    items.push(socket(Name("Socket {at}"), total * share / 60_000))
    items.push(lot(Name("Filters {at}"), :catalog, rng.between(30, 50), "filter"))
  }

  adapters = transformers(4, [0, 50, 100][rng.below(3)], 30 * percent_of_power)
  mission_of(
    items.map(item => weighing(item, rng.between(1, if item.priority is none { 6 } else { 19 })))
      + adapters.map(item => weighing(item, 8))
  )
}

test "an ordinary mission, with power or weight for about half, is packed in good time" {
  set_time_limit(120s)
  var rng = random.new(each(0..8))
  mission = match each("power", "weight", "both") {
    "power" => ordinary_mission(edit rng, 50)
    "weight" => limited(ordinary_mission(edit rng, 150), 190)
    else => limited(ordinary_mission(edit rng, 50), 190)
  }

  expect 10
    <= packing_lists.choose(mission).choices.count(choice => choice.decision is :taken)
    <= 22
}

// Sockets, like transformers, and then machines, which are given as in "630G 200B".
fn theatre(
  sockets: [Positive],
  own: Watts,
  watts: Positive,
  machines: Str,
  copies: Int = 4,
) -> List<Item> {
  var items = List.filled_by(sockets.size, at => socket(Name("Socket {at}"), sockets[at]))
    + transformers(copies, own, watts)
  for at, word in machines.words().list() {
    drawn = word[..word.size - 1].to_int() else panic("a machine starts with its watts")
    connector = Name("type {word[word.size - 1..]}")
    items.push(machine(Name("Machine {at}"), 1, Watts(drawn), connector))
  }

  items
}

test "30 machines that all fit on six large sockets are taken, in any order" {
  items = theatre([3000, 3000, 3000, 3000, 3000, 3000], 10, 1500, `
    630G 560G 460G 200B 990G 320G 940G 300G 750G 100G 650B 510B 420G 960B 290G
    550G 180B 310G 410B 440B 780B 270G 960G 620G 710B 900G 990G 290G 870B 920G
    `)

  list = packing_lists.choose(mission_of(reordered(items, each(0..6))))
  expect list.choices.count(choice => choice.decision is :taken) == 30 and list.additions.size == 4
}

test "30 machines that all fit on six unequal sockets are taken, in any order" {
  items = theatre([3000, 1000, 2000, 1000, 2000, 1000], 50, 2000, `
    250G 260G 700B 750B 60G 200G 950G 230B 80G 260G 240G 260B 750G 130G 160G
    190G 500B 60B 270G 190G 1000B 110G 70B 350B 30B 170G 70G 140G 900G 70G
    `)

  list = packing_lists.choose(mission_of(reordered(items, each(0..6))))
  expect list.choices.count(choice => choice.decision is :taken) == 30
}

fn count_taken(items: [Item]) -> Int {
  packing_lists.choose(mission_of(items)).choices.count(choice => choice.decision is :taken)
}

test "sockets are filled exactly, without trying every way to share out far too many transformers" {
  machines = "100B 180B 200B 310B 330B 350B 410B 420B 430B 510B 580B 610B 780B 910B 940B 940B"
  expect count_taken(theatre([2000, 2000, 2000, 2000], 0, 1500, machines, copies: 29)) == 16
}

// Two sockets have no transformer, and the machines that go straight in can't fill both of them.
test "transformers that draw nothing are plugged in before their loads are shared out" {
  items = theatre([1500, 1500, 1500, 1500, 1500, 1500], 0, 1500, `
    100G 1200B 1200G 120B 140B 140B 160B 160G 170B 190B 250B 270B 290B 30B 400G 50B 60B
    700G 750B 750G 800B 80G 950G
    `)

  expect count_taken(items) == 22
}

// Plugs `count` machines in at random, and gives each socket and transformer the next round number
// of watts above its load. The rest of the 30 come last, and each draws more than is left in all.
fn planted_theatre(edit rng: Rng, count: Int) -> List<Item> {
  own = [0, 10, 50][rng.below(3)]
  homes = rng.sample([0, 1, 2, 3, 4, 5], 4)
  var loads = List.filled_by(6, at => own * homes.count(home => home == at))
  var carried = List.filled(4, 0), words = List<Text>()
  for _ in 0..count {
    watts = 10 * rng.between(10, 100)
    if rng.chance(0.35) {
      transformer = carried.find_min_by(each => each) else panic("there are four")
      carried[transformer] += watts
      loads[homes[transformer]] += watts
      words.push("{watts}B")
    } else {
      loads[loads.find_min_by(each => each) else panic("there are six")] += watts
      words.push("{watts}G")
    }
  }

  sockets = loads.map(load => Positive((load + 1).round_up(100)))
  for _ in count..30 { words.push("{sockets.sum() - loads.sum() + 4 * own + 10}G") }
  most = carried.max() else panic("there are four")
  theatre(sockets, own, (most + 1).round_up(100), words.join(" "))
}

test "machines that fit are taken in good time, with power for half of them or for all" {
  var rng = random.new(each(0..8))
  for count in [15, 20, 25, 28, 30, 30, 30, 30] {
    list = packing_lists.choose(mission_of(planted_theatre(edit rng, count)))
    expect list.choices.map(choice => choice.decision is :taken)
      == List.filled_by(30, at => at < count)
  }
}
