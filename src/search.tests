import random { Rng }
import ../missions { Item, Kg }
import ./tests/samples { boxed, drawing, gear, giving, lot, mission_of, socket, using, weighing }
import ../screening
import ../supplies { Name, Positive }

// There are a great many chains here, and the fuel is enough for only the shortest of them.
test "a tangle of items that compete for fuel is screened in good time" {
  var rng = random.new(1)
  tangle = List.filled_by(100, id => {
    needs = List.filled_by(rng.below(4), _ => "part{rng.below(20)}").join(" ")
    using(gear("item {id}", :offer, "part{rng.below(20)}", needs), 1 + rng.below(10), "fuel")
  })

  mission = mission_of(tangle + [lot("Drum", :site, 20, "fuel")])
  planner = Search(mission)
  for offer, item in tangle {
    if planner.leanest_plan([offer]) is some(setup) {
      expect plans.is_sound(mission, planner.stores, setup, [offer], none)
    } else {
      expect not item.needs.is_empty()
    }
  }
}

// Each of thirty needs has ten providers, which take one cell of either size.
test "an offer with many needs is settled without trying every combination" {
  cells = each(29, 30)
  other_size = each("AA", "AAA")
  device = gear("Device", :offer, needs: List.filled_by(30, part => "part{part}").join(" "))
  providers = List.filled_by(300, id => {
    using(
      gear("item {id}", :catalog, "part{id / 10}"),
      1,
      if id % 2 == 0 { "AA" } else { other_size },
    )
  })

  lots: List<Item> = [lot("Box", :site, 15, "AA"), lot("Other box", :site, cells - 15, other_size)]
  planner = Search(mission_of([device] + providers + lots))
  expect (planner.leanest_plan([0]) is not none) == (cells == 30)
}

// Each of thirty needs has two providers, which take a cell each, and there are only 29 cells.
test "a box of gloves doesn't keep a shortage of cells from being noticed" {
  device = gear("Device", :offer, needs: List.filled_by(30, part => "part{part}").join(" "))
  providers = List.filled_by(60, id => {
    using(gear("item {id}", :catalog, "part{id / 2}"), 1, if id % 2 == 0 { "AA" } else { "AAA" })
  })

  lots: List<Item> = [
    lot("Box", :site, 15, "AA"),
    lot("Other box", :site, 14, "AAA"),
    lot("Gloves", :site, 1000, "glove"),
  ]

  planner = Search(mission_of([using(device, 1, "glove")] + providers + lots))
  expect planner.leanest_plan([0]) is none
}

// An offer whose answer is plain from counting. Each of its parts has a provider for each size of
// cell, which takes `cells` of them, and the stock is enough for `powered` parts.
fn device_on_cells(edit rng: Rng, parts: Int, cells: Positive, powered: Int) -> List<Item> {
  sizes: List<Name> = if rng.chance(0.5) { ["AA", "AAA"] } else { ["AA", "AAA", "C"] }
  var items: List<Item> = [
    gear("Device", :offer, needs: List.filled_by(parts, part => "part{part}").join(" ")),
  ]

  for at, size in sizes {
    for part in 0..parts {
      items.push(using(gear("part {part} on {size}", :catalog, "part{part}"), cells, size))
    }

    // Each size also has some cells left over, if a part takes more than one.
    items.push(lot(size, :site, (powered + at) / sizes.size * cells + cells - 1, size))
  }

  items
}

// Gives the device, which is the first item, more needs that either of two items can meet.
fn add_easy_needs(edit items: List<Item>, count: Int) {
  for part in 0..count {
    items[0].needs.push(:accessory("extra{part}"))
    for maker in 0..2 {
      items.push(gear("extra {part} by {maker}", :catalog, "extra{part}"))
    }
  }
}

// Has most equipment use up to three units. There's enough for any one provider of each of the
// device's needs, though there may not be for all providers at once.
fn add_plentiful(edit rng: Rng, edit items: List<Item>, consumable: Name) {
  for edit item in items {
    if item.lot is none and rng.chance(0.9) { item = using(item, rng.between(1, 3), consumable) }
  }

  enough = 3 * (items[0].needs.size + 1)
  items.push(lot(consumable, :site, enough + 1000 * rng.below(2), consumable))
}

// Trying every combination of providers would take hours for any of these.
test "consumables that no chain can run out of change neither the answer nor the time it takes" {
  var rng = random.new(each(0..8))
  (parts, cells, easy_needs) = each((30, 1, 0), (20, 1, 10), (4, 2, 30))
  has_enough = each(true, false)
  var items = device_on_cells(edit rng, parts, cells, if has_enough { parts } else { parts - 1 })
  add_easy_needs(edit items, easy_needs)
  for kind in 0..rng.between(1, 3) { add_plentiful(edit rng, edit items, "disposable {kind}") }
  rng.shuffle(edit items[1..])

  verdict = screening.screen(mission_of(items)).findings[0].verdict
  expect (verdict is :declined(_)) == not has_enough
}

test "several offers share one plan, and count on a lot that's among them" {
  pumps = ["Pump", "Spare pump"].map(name => {
    using(gear(Name(name), :offer, needs: "hose"), 3, "filter")
  })

  lots: List<Item> = [lot("Bag", :offer, 3, "filter"), lot("Box", :catalog, 3, "filter")]
  planner = Search(mission_of(pumps + lots + [gear("Hose", :catalog, provides: "hose")]))
  expect planner.leanest_plan([0, 1])?.plan == [2, 3, 4, 0, 1]
  expect planner.leanest_plan([0, 3])?.plan == [3, 4, 0]
  expect planner.leanest_plan([])?.plan == []
}

fn plan_for_first(items: [Item]) -> Plan? { Search(mission_of(items)).leanest_plan([0])?.plan }

test "a plan has just enough boxes, if that many are available" {
  units = each(1..=31)
  plan = plan_for_first([
    using(gear("Pump", :offer), units, "filter"),
    boxed(lot("Box", :catalog, 5, "filter"), 6),
  ])

  expect plan == if units > 30 { none } else { some(List.filled(units.ceil_div(5), Size(1)) + [0]) }
}

test "small boxes are spared once a large one has to be added" {
  small = each(0..=100)
  expect plan_for_first([
    using(gear("Pump", :offer), 500 + small, "filter"),
    boxed(lot("Small box", :catalog, 1, "filter"), 100),
    lot("Large box", :catalog, 500, "filter"),
  ]) == List.filled(small, Size(1)) + [2, 0]
}

test "boxes are spared by adding an offer that uses less" {
  expect plan_for_first([
    gear("Tower", :offer, needs: "light"),
    using(gear("Old lamp", :offer, "light"), 90, "cell"),
    using(gear("New lamp", :offer, "light"), 21, "cell"),
    boxed(lot("Cells", :catalog, 10, "cell"), 100),
  ]) == [3, 3, 3, 2, 0]
}

// What's added to the first item, within this weight.
fn additions(items: [Item], limit: Kg) -> List<Size>? {
  mission = mission_of(items)
  setup = try Search(mission).leanest_plan([0], limit)
  expect plans.is_sound(mission, Stores(mission), setup, [0], limit)
  setup.plan.filter(id => id != 0 and not items[id].source.is_in_hand).sorted()
}

test "an offer is added before the catalog, where the weight allows" {
  items = [
    weighing(gear("Ventilator", :offer, needs: "regulator"), 20),
    weighing(gear("Old regulator", :offer, "regulator"), 8),
    weighing(gear("New regulator", :catalog, "regulator"), 2),
  ]

  expect additions(items, 28) == [1] and additions(items, 22) == [2]
  expect additions(items, 21) is none
}

test "a heavier accessory is added if it spares the lots that a lighter one would need" {
  items = [
    gear("Tower", :offer, needs: "light"),
    weighing(using(gear("Torch", :offer, "light"), 4, "cell"), 1),
    weighing(gear("Lamp", :catalog, "light"), 4),
    weighing(lot("Crate", :offer, 9, "cell"), 9),
    weighing(lot("Pack", :offer, 2, "cell"), 2),
    weighing(lot("Other pack", :offer, 2, "cell"), 2),
  ]

  expect additions(items, 5) == [1, 4, 5] and additions(items, 4) == [2]
  expect additions(items, 3) is none
}

test "one large transformer is added if it's lighter than the two small ones that would do" {
  transformers = [("Small", 500, 4), ("Other small", 500, 4), ("Large", 1000, 7)].map(each => {
    adapter = drawing(weighing(gear(Name(each.0), :catalog), each.2), 0)
    giving(adapter, each.1, "type B")
  })

  tower = drawing(drawing(gear("Tower", :offer), 500, "type B"), 500, "type B")
  items = [tower] + transformers + [socket("Socket", 1000)]
  expect additions(items, 8) == [1, 2] and additions(items, 7) == [3]
  expect additions(items, 6) is none
}

test "boxes come from a later lot, or from several, if that's what the weight allows" {
  items = [
    using(gear("Pump", :offer), 70, "filter"),
    boxed(weighing(lot("Crate", :catalog, 30, "filter"), 5), 100),
    boxed(weighing(lot("Pack", :catalog, 10, "filter"), 2), 100),
  ]

  expect additions(items, 15) == [1, 1, 1] and additions(items, 12) == [1, 1, 2]
  expect additions(items, 11) is none
}
