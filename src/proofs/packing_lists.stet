// The lemmas behind the claims in packing_lists.stet.
part of packing_lists

// What couldn't go with those taken before it can't go with more of them either.
proof fn left_offers_stay_left(mission: Mission, choices: [Choice], at: Int) {
  require 0 <= at < choices.size, choices[at].decision is not :taken
  require is_justified(mission, taken_in(choices[..at]), choices[at])
  claim every way: Plan {
    if carries(mission, way, taken_in(choices), mission.trip.spare_kg) {
      not way.has(choices[at].offer)
    }
  }

  prove every id in taken_in(choices[..at]) { taken_in(choices).has(id) }
}

// Part of a load is no heavier than the whole, so the limit is no reason to keep an addition.
proof fn lean_load_needs_all(mission: Mission, list: PackingList, way: Plan) {
  spec taken = taken_in(list.choices)
  spec limit = mission.trip.spare_kg

  require carries(mission, list.plan, taken, limit), plans.is_lean(mission, list.plan, taken, limit)
  require lists_its_additions(mission, list), tallies.is_tally_of(mission, list.plan, list.boxes)
  require carries(mission, way, taken, none), has_only_the_load(mission, list, way)

  claim has_every_addition(mission, list, way)

  // The rival is part of the plan, apart from what's in hand, and so it fits too.
  prove every id in way {
    list.plan.has(id) or mission.items[id].source is :site | :shipment
  }

  prove weights.weight_of(mission, way) <= weights.weight_of(mission, list.plan)
  prove carries(mission, way, taken, limit)

  // It adds no more from either source, so a lean plan adds no more than it does.
  prove plans.adds_no_more(mission, way, list.plan, :catalog)
  prove plans.adds_no_more(mission, way, list.plan, :offer)
  prove plans.adds_no_more(mission, list.plan, way, :catalog)
  prove plans.adds_no_more(mission, list.plan, way, :offer)

  // And each addition is from one of the two.
  prove every id in list.additions {
    list.plan.has(id) and id < mission.items.size and mission.items[id].source is :offer | :catalog
  }
}
