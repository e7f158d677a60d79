// Draws small missions at random, for the tests that compare the library with the model.
import random { Rng }
import time { Date }
import ../../missions { Boxes, Item, Lot, Mission, Source, Trip, Usage }
import ./samples {
  boxed, drawing, gear, giving, limited, lot, march, mission_of, socket, using, wanted, weighing,
}
import ../../screening
import ../../supplies {
  GasNeed, GasOutlet, Name, Need, PowerNeed, PowerOutlet, Span, Supply, Watts,
}

const accessories: List<Text> = ["a", "b", "c"]
const consumables: List<Name> = ["fuel", "filter"]
const last_day = 10  // That of the samples' trip.

// Each accessory is in the result with this chance.
fn random_accessories(edit rng: Rng, percent: Int) -> Text {
  accessories.filter(_ => rng.below(100) < percent).join(" ")
}

fn with_random_uses(edit rng: Rng, take item: Item, percent: Int) -> Item {
  var result = item
  for consumable in consumables {
    if rng.below(100) < percent { result = using(result, 1 + rng.below(3), consumable) }
  }

  result
}

// So few names make for many alternatives, circles and shortages.
fn random_item(edit rng: Rng, name: Str) -> Item {
  source = if rng.below(2) == 0 { Source.offer } else { Source.all[rng.below(4)] }
  if rng.below(100) < 30 {
    expires = last_day - 1 + rng.below(5)
    return lot(name, source, 1 + rng.below(6), consumables[rng.below(2)], expires)
  }

  item = gear(name, source, random_accessories(edit rng, 40), random_accessories(edit rng, 25))
  with_random_uses(edit rng, item, 33)
}

fn plain_mission(edit rng: Rng) -> Mission {
  mission_of(List.filled_by(5 + rng.below(6), id => random_item(edit rng, "item {id}")))
}

// Plain missions seldom make the search backtrack. Here one offer needs every accessory, and the
// stock is enough for only a few of the ways to get them.
fn tight_mission(edit rng: Rng) -> Mission {
  var items: List<Item> = [gear("Device", :offer, needs: accessories.join(" "))]
  for consumable in consumables {
    items.push(lot(consumable, :site, 2 + rng.below(4), consumable))
  }

  for id in 0..8 {
    source = if rng.below(2) == 0 { Source.offer } else { Source.catalog }
    provides = "{accessories[id % 3]} {random_accessories(edit rng, 15)}"
    item = gear("item {id}", source, provides, random_accessories(edit rng, 15))
    items.push(with_random_uses(edit rng, item, 75))
  }

  mission_of(items)
}

fn pick<T: Copy>(edit rng: Rng, choices: [T]) -> T { choices[rng.below(choices.size)] }

fn random_name(edit rng: Rng) -> Name {
  if rng.chance(0.5) { "a" } else { "b" }
}

fn random_supply(edit rng: Rng) -> Supply {
  name = random_name(edit rng)
  match rng.below(7) {
    0 | 1 => :power(PowerOutlet {
      volts: pick(edit rng, [120, 230]),
      hertz: pick(edit rng, [0, 50, 60]),
      watts: pick(edit rng, [500, 2000]),
      connector: name,
    })
    2 | 3 => :gas(GasOutlet { gas: random_name(edit rng), kpa: 400, connector: name })
    4 => :connector(name)
    5 => :accessory(name)
    else => :skill(name)
  }
}

fn span_around(edit rng: Rng, rating: Int) -> Span {
  Span { min: rating - pick(edit rng, [0, 0, 110]), max: rating + pick(edit rng, [0, 0, 110]) }
}

// A need that this supply meets, often with nothing to spare.
fn need_for(edit rng: Rng, supply: Supply) -> Need {
  match supply {
    :power(outlet) => :power(PowerNeed {
      volts: span_around(edit rng, outlet.volts),
      hertz: if rng.chance(0.5) { [outlet.hertz] } else { [400, outlet.hertz] },
      watts: outlet.watts - rng.below(2),
      connector: outlet.connector,
    })
    :gas(outlet) => {
      kpa = span_around(edit rng, outlet.kpa)
      :gas(GasNeed { gas: outlet.gas, kpa, connector: outlet.connector })
    }
    :connector(name) => :connector(name)
    :accessory(name) => :accessory(name)
    :skill(name) => :skill(name)
  }
}

// A supply that differs from this one in at most one rating or name, or only in its kind.
fn near_miss(edit rng: Rng, supply: Supply) -> Supply {
  step = pick(edit rng, [-1, 1])
  name = random_name(edit rng)
  match supply {
    :power(outlet) => :power(match rng.below(4) {
      0 => PowerOutlet { ..outlet, volts: outlet.volts + step }
      1 => PowerOutlet { ..outlet, hertz: pick(edit rng, [0, 50, 60]) }
      2 => PowerOutlet { ..outlet, watts: outlet.watts - 1 }
      else => PowerOutlet { ..outlet, connector: name }
    })
    :gas(outlet) => :gas(match rng.below(3) {
      0 => GasOutlet { ..outlet, kpa: outlet.kpa + step }
      1 => GasOutlet { ..outlet, gas: name }
      else => GasOutlet { ..outlet, connector: name }
    })
    :connector(same) => :accessory(same)
    :accessory(same) => :skill(same)
    :skill(same) => :connector(same)
  }
}

fn days_after(date: Date, days: Int) -> Date {
  date.plus_days(days) else panic("the drawn dates are all in 2027")
}

// A trip of one to three days around the turn of a month. Half have a required date.
fn random_trip(edit rng: Rng) -> Trip {
  start = days_after(march(1), -rng.below(3))
  end = days_after(start, rng.below(3))
  Trip {
    start,
    end,
    required_date: if rng.chance(0.5) { days_after(end, rng.below(4)) } else { none },
  }
}

// Most lots expire within a day of the required date, and some when the trip ends.
fn random_lot(edit rng: Rng, name: Name, source: Source, consumable: Name, trip: Trip) -> Item {
  required = trip.required_date else trip.end
  expires = if rng.chance(0.15) {
    trip.end
  } else {
    days_after(required, pick(edit rng, [-1, 0, 0, 1, 300]))
  }

  Item { name, source, lot: Lot { consumable, units: rng.between(1, 9), expires } }
}

// One consumable may be listed more than once.
fn random_uses(edit rng: Rng, count: Int) -> List<Usage> {
  List.filled_by(count, _ => {
    (units, per_day) = pick(edit rng, [(1, 0), (2, 0), (0, 1), (0, 1), (1, 1), (0, 2)])
    Usage { consumable: pick(edit rng, consumables), units, per_day }
  })
}

// Each of the supplies is provided with one chance, and needed with another.
fn random_gear(
  edit rng: Rng,
  name: Name,
  source: Source,
  common: [Supply],
  chances: (F64, F64),
) -> Item {
  provided = common.filter(_ => rng.chance(chances.0))
  needed = (common + common).filter(_ => rng.chance(chances.1 / 2.0))
  Item {
    name,
    source,
    provides: provided.map(supply => if rng.chance(0.2) {
      near_miss(edit rng, supply)
    } else {
      supply
    }),
    needs: needed.map(supply => need_for(edit rng, supply)),
  }
}

// Has every kind of need and of use. An item may list a need twice, and a mission may be empty.
fn varied_mission(edit rng: Rng) -> Mission {
  trip = random_trip(edit rng)
  common = List.filled_by(3, _ => random_supply(edit rng))
  items = List.filled_by(max(rng.below(11), rng.below(11)), id => {
    source = pick(edit rng, Source.all[..] + [Source.offer, :offer, :offer])
    if rng.chance(0.3) {
      return random_lot(edit rng, "item {id}", source, pick(edit rng, consumables), trip)
    }

    item = random_gear(edit rng, "item {id}", source, common, (0.4, 0.25))
    Item { ..item, uses: random_uses(edit rng, pick(edit rng, [0, 0, 0, 1, 1, 2, 3])) }
  })

  Mission { trip, items }
}

// As tight as a tight mission, but its providers may be in hand, and its lots may have to be added.
fn varied_tight_mission(edit rng: Rng) -> Mission {
  trip = random_trip(edit rng)
  common = List.filled_by(3, _ => random_supply(edit rng))
  needs = common.map(supply => need_for(edit rng, supply))
  var items: List<Item> = [
    Item { name: "Device", source: :offer, needs, uses: random_uses(edit rng, rng.below(2)) },
  ]
  for id in 0..3 {
    items.push(
      random_lot(edit rng, "lot {id}", pick(edit rng, Source.all), consumables[id % 2], trip)
    )
  }

  for id in 0..7 {
    source = pick(edit rng, Source.all[..] + [Source.offer, :catalog, :offer, :catalog])
    item = random_gear(edit rng, "item {id}", source, common, (0.15, 0.15))
    uses = random_uses(edit rng, pick(edit rng, [0, 1, 1, 1, 2]))
    items.push(Item { ..item, provides: item.provides + [common[id % 3]], uses })
  }

  rng.shuffle(edit items)
  Mission { trip, items }
}

fn random_connector(edit rng: Rng) -> Name {
  if rng.chance(0.7) { "type G" } else { "type F" }
}

// Most items get one power need, some two, and some none.
fn with_random_draws(edit rng: Rng, take item: Item, watts: [Watts]) -> Item {
  var result = item
  for _ in 0..pick(edit rng, [0, 1, 1, 1, 1, 2]) {
    result = drawing(result, pick(edit rng, watts), random_connector(edit rng))
  }

  result
}

fn with_random_outlets(edit rng: Rng, take item: Item) -> Item {
  var result = item
  for _ in 0..pick(edit rng, [1, 1, 2]) {
    result = giving(result, rng.between(3, 9), random_connector(edit rng))
  }

  result
}

// Machines and their accessories compete for a few watts, from sockets, adapters, extension leads
// and generators. The numbers are so small that many items only just fit, or only just don't.
fn powered_mission(edit rng: Rng) -> Mission {
  device = gear("Device", :offer, needs: pick(edit rng, ["a", "a b", "a b"]))
  var items: List<Item> = [
    with_random_draws(edit rng, device, [1, 2, 3, 4]),
    with_random_outlets(edit rng, gear("Socket", :site)),
    lot("Drum", pick(edit rng, Source.all), rng.between(1, 4), "fuel"),
  ]

  for id in 0..6 {
    source = pick(edit rng, Source.all)
    var item = if id < 2 or rng.chance(0.25) {
      needs = if rng.chance(0.15) { accessories[rng.below(2)] } else { "" }
      with_random_draws(edit rng, gear("item {id}", source, accessories[id % 2], needs), [
        1, 2, 3, 4,
      ])
    } else {
      needs = if rng.chance(0.1) { "a" } else { "" }
      supplier = with_random_outlets(edit rng, gear("item {id}", source, needs: needs))
      if rng.chance(0.3) { supplier } else { with_random_draws(edit rng, supplier, [0, 0, 1]) }
    }

    if rng.chance(0.25) { item = using(item, rng.between(1, 2), "fuel") }
    items.push(item)
  }

  rng.shuffle(edit items)
  mission_of(items)
}

// Two offers and their accessories draw on a few small lots, which often have just too few boxes.
// There are at most 11 items, even if each box counts as one.
fn boxed_mission(edit rng: Rng) -> Mission {
  var items = List.filled_by(2, id => {
    device = gear("Device {id}", :offer, needs: pick(edit rng, ["", "a", "a"]))
    using(device, rng.between(1, 6), consumables[rng.below(id + 1)])
  })

  for id in 0..2 {
    accessory = gear("item {id}", pick(edit rng, Source.all), "a")
    items.push(with_random_uses(edit rng, accessory, 45))
  }

  items.push(lot("Bag", pick(edit rng, [:shipment, :offer, :offer]), rng.between(1, 4), "fuel"))
  for id, available in pick<List<Boxes>>(edit rng, [[3, 3], [4, 2], [1, 5], [2, 2, 2], [6]]) {
    (consumable, expires) = (consumables[rng.below(id + 1) % 2], last_day - 1 + rng.below(9))
    items.push(boxed(lot("lot {id}", :catalog, rng.between(1, 4), consumable, expires), available))
  }

  rng.shuffle(edit items)
  mission_of(items)
}

pub table Kind | count: Int {
  plain        | 250
  tight        | 150
  varied       | 250
  varied_tight | 150
  powered      | 200
  boxed        | 200
}

// There are 9,600 missions in all. They come in batches, so that tests can run side by side.
pub const batches = 8

pub fn batch(kind: Kind, number: Int) -> List<Mission> {
  var rng = random.new(number)
  List.filled_by(kind.count, _ => match kind {
    :plain => plain_mission(edit rng)
    :tight => tight_mission(edit rng)
    :varied => varied_mission(edit rng)
    :varied_tight => varied_tight_mission(edit rng)
    :powered => powered_mission(edit rng)
    :boxed => boxed_mission(edit rng)
  })
}

// Machines compete for sockets and transformers that are often alike, and sometimes nearly so.
pub fn crowded_mission(edit rng: Rng) -> Mission {
  (socket_watts, transformer_watts, own) = (rng.between(4, 9), rng.between(3, 6), rng.below(2))
  var items =
    List.filled_by(2, id => socket("Socket {id}", socket_watts + pick(edit rng, [0, 0, 1])))
  for id in 0..rng.between(2, 3) {
    needs = if rng.chance(0.1) { "a" } else { "" }
    transformer =
      gear("Transformer {id}", pick(edit rng, [:shipment, :offer, :catalog]), needs: needs)
    watts = transformer_watts + pick(edit rng, [0, 0, 0, 1])
    items.push(giving(drawing(transformer, own), watts, "type F"))
  }

  for id in 0..5 {
    provides = if rng.chance(0.25) { "a" } else { "" }
    machine = gear("Machine {id}", :offer, provides, if rng.chance(0.15) { "a" } else { "" })
    items.push(drawing(machine, rng.between(1, 5), pick(edit rng, ["type G", "type F"])))
  }

  rng.shuffle(edit items)
  mission_of(items)
}

// Most offers become wanted, often with ties, and most trips get too little weight for them all.
fn with_random_wishes(edit rng: Rng, mission: Mission) -> Mission {
  items = mission.items.map(item => {
    weighed = weighing(item, pick(edit rng, [0, 1, 2, 2, 3, 5]))
    if item.source == :offer and rng.chance(0.7) {
      wanted(weighed, rng.between(1, 4))
    } else {
      weighed
    }
  })

  wished = Mission { trip: mission.trip, items }
  if rng.chance(0.7) { limited(wished, rng.below(16)) } else { wished }
}

// A quarter of a batch of each kind, some crowded missions, and a whole batch with boxes: 4,800 in
// all the batches.
pub fn packing_batch(number: Int) -> List<Mission> {
  var rng = random.new(number)
  drawn = Kind.all
    .filter(kind => kind != :boxed)
    .flat_map(kind => copy batch(kind, number)[..kind.count / 4])
  crowded = List.filled_by(400 - drawn.size, _ => crowded_mission(edit rng))
  (drawn + crowded + batch(:boxed, number)).map(mission => with_random_wishes(edit rng, mission))
}

// A model only checks the cases that are drawn, so this fails if the draws stop reaching one.
test "the varied missions reach every verdict, and rely on every kind of need and of use" {
  var seen = Map<Text, Int>()
  for mission in batch(each(:varied, :varied_tight), 0) {
    for finding in screening.screen(mission).findings {
      seen.increment(match finding.verdict {
        :usable(_) => "usable"
        :usable_with(_, _) => if finding.only_with.is_empty() { "additions" } else { "together" }
        :declined(_) => "declined"
      })

      for id in finding.verdict.plan() {
        for feature in features_of(mission.items[id], mission.trip) { seen.increment(feature) }
      }
    }
  }

  expect seen.size == 12 and seen.all((_, count) => count >= 3)
}

test "the powered missions reach overloads, shared outlets, loaded adapters and doubled watts" {
  var seen = Map<Text, Int>()
  for mission in batch(:powered, 0) {
    for finding in screening.screen(mission).findings {
      if finding.verdict is :declined([:overload(_), ..]) { seen.increment("overload") }

      cords = finding.connections.filter(each => each.watts > 0)
      for cord in cords {
        if cords.count(other => (other.provider, other.supply) == (cord.provider, cord.supply))
            > 1 {
          seen.increment("shared")
        }

        if cords.any(other => other.provider == cord.user) {
          seen.increment(
            if cords.count(other => other.user == cord.user) > 1 { "doubled" } else { "passed on" }
          )
        }
      }
    }
  }

  expect seen.size == 4 and seen.all((_, count) => count >= 3)
}

test "the boxed missions reach some, all and too few of a lot's boxes, and boxes beside other lots" {
  var seen = Map<Text, Int>()
  for mission in batch(:boxed, 0) {
    for finding in screening.screen(mission).findings {
      if finding.verdict is :declined([:short(_), ..]) { seen.increment("too few") }

      lots = finding.verdict.plan().filter(id => mission.items[id].lot is not none)
      for id, boxes in finding.boxes {
        seen.increment(if mission.items[id].available == boxes { "all" } else { "some" })
        for other in lots.filter(each => each != id) {
          seen.increment(mission.items[other].source.name)
        }
      }
    }
  }

  expect seen.size == 5 and seen.all((_, count) => count >= 10)
}

fn features_of(item: Item, trip: Trip) -> List<Text> {
  var found: List<Text> = item.needs.map(need => match need {
    :power(_) => "power"
    :gas(_) => "gas"
    :connector(_) => "connector"
    :accessory(_) => "accessory"
    :skill(_) => "skill"
  })

  if item.uses.any(usage => usage.per_day > 0) { found.push("daily use") }
  if Set.of(item.uses.map(usage => usage.consumable)).size < item.uses.size {
    found.push("repeated use")
  }

  if item.lot is not none and trip.required_date is some(date) and date > trip.end {
    found.push("later date")
  }

  found
}
