import random
import ./samples { gear, lot, mission_of, using }

// There are a great many chains here, and the fuel is enough for only the shortest of them.
test "a tangle of items that compete for fuel is screened in good time" {
  var rng = random.new(1)
  tangle = List.filled_by(100, id => {
    needs = List.filled_by(rng.below(4), _ => "part{rng.below(20)}").join(" ")
    using(gear("item {id}", :offer, "part{rng.below(20)}", needs), 1 + rng.below(10), "fuel")
  })

  mission = mission_of(tangle + [lot("Drum", :site, 20, "fuel")])
  planner = Search(mission)
  for offer, item in tangle {
    if planner.leanest_plan(offer) is some(plan) {
      expect plans.is_sound(mission, plan, offer)
    } else {
      expect not item.needs.is_empty()
    }
  }
}
