import random
import ./missions { Item }
import ./samples { gear, lot, mission_of, using }

// There are a great many chains here, and the fuel is enough for only the shortest of them.
test "a tangle of items that compete for fuel is screened in good time" {
  var rng = random.new(1)
  tangle = List.filled_by(100, id => {
    needs = List.filled_by(rng.below(4), _ => "part{rng.below(20)}").join(" ")
    using(gear("item {id}", :offer, "part{rng.below(20)}", needs), 1 + rng.below(10), "fuel")
  })

  mission = mission_of(tangle + [lot("Drum", :site, 20, "fuel")])
  planner = Search(mission)
  for offer, item in tangle {
    if planner.leanest_plan(offer) is some(plan) {
      expect plans.is_sound(mission, plan, offer)
    } else {
      expect not item.needs.is_empty()
    }
  }
}

// Each of thirty needs has ten providers, which take one cell of either size.
test "an offer with many needs is settled without trying every combination" {
  cells = each(29, 30)
  other_size = each("AA", "AAA")
  device = gear("Device", :offer, needs: List.filled_by(30, part => "part{part}").join(" "))
  providers = List.filled_by(300, id => {
    using(
      gear("item {id}", :catalog, "part{id / 10}"),
      1,
      if id % 2 == 0 { "AA" } else { other_size },
    )
  })

  lots: List<Item> = [lot("Box", :site, 15, "AA"), lot("Other box", :site, cells - 15, other_size)]
  planner = Search(mission_of([device] + providers + lots))
  expect (planner.leanest_plan(0) is not none) == (cells == 30)
}

// Each of thirty needs has two providers, which take a cell each, and there are only 29 cells.
test "a box of gloves doesn't keep a shortage of cells from being noticed" {
  device = gear("Device", :offer, needs: List.filled_by(30, part => "part{part}").join(" "))
  providers = List.filled_by(60, id => {
    using(gear("item {id}", :catalog, "part{id / 2}"), 1, if id % 2 == 0 { "AA" } else { "AAA" })
  })

  lots: List<Item> = [
    lot("Box", :site, 15, "AA"),
    lot("Other box", :site, 14, "AAA"),
    lot("Gloves", :site, 1000, "glove"),
  ]

  planner = Search(mission_of([using(device, 1, "glove")] + providers + lots))
  expect planner.leanest_plan(0) is none
}
