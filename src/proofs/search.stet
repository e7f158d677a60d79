// The terms and lemmas behind the claims in search.stet.
part of search

proof fn candidates_are_enough(planner: Search, equipment: [Size], lots: [Size]) {
  require planner.chains.has_all_providers(equipment), planner.stores.are_lots_for(equipment, lots)
  claim plans.is_self_contained(planner.mission, equipment + lots)

  mission = planner.mission
  stock_budgets.only_lots_are_found(planner.stores, mission, equipment, lots)
  prove every id in equipment {
    every other, item in mission.items {
      if plans.could_serve(mission, item, mission.items[id]) {
        equipment.has(other) or lots.has(other)
      }
    }
  } by {
    // One item serves another by meeting a need, or by being a lot that it uses.
    chains.no_provider_is_missed(planner.chains, mission, equipment, id, other)

    // The shelves have every such lot.
    stock_budgets.no_lot_is_missed(planner.stores, mission, equipment, lots, id, other)
  }
}

spec fn Search.is_drawn_from(
  self,
  plan: [Size],
  offers: [Size],
  pool: [Size],
  quota: Tally,
) -> Bool {
  has_all(plan, offers) and has_all(pool, plan) and keeps_to(@mission, plan, quota)
}

spec fn Search.works_from(self, plan: [Size], offers: [Size], pool: [Size], quota: Tally) -> Bool {
  works_within(@mission, plan, offers, pool) and keeps_to(@mission, plan, quota)
}

spec fn Search.fits_within(
  self,
  plan: [Size],
  offers: [Size],
  limit: Kg?,
  pool: [Size],
  quota: Tally,
) -> Bool {
  @works_from(plan, offers, pool, quota) and weights.is_within(@mission, plan, limit)
}
