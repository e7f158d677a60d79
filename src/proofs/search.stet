// The terms and lemmas behind the claims in search.stet.
part of search

proof fn candidates_are_enough(planner: Search, equipment: [Size], lots: [Size]) {
  require planner.chains.has_all_providers(equipment), planner.stores.are_lots_for(equipment, lots)
  claim plans.is_self_contained(planner.mission, equipment + lots)

  mission = planner.mission
  stock_budgets.only_lots_are_found(planner.stores, mission, equipment, lots)
  prove every id in equipment {
    every other, item in mission.items {
      if plans.could_serve(mission, item, mission.items[id]) {
        equipment.has(other) or lots.has(other)
      }
    }
  } by {
    // One item serves another by meeting a need, or by being a lot that it uses.
    chains.no_provider_is_missed(planner.chains, mission, equipment, id, other)

    // The shelves have every such lot.
    stock_budgets.no_lot_is_missed(planner.stores, mission, equipment, lots, id, other)
  }
}

// The question rules out no item or box that could help its offers.
spec fn Search.is_open(self, question: Question) -> Bool {
  has_all(question.pool, question.offers)
    and plans.is_self_contained(@mission, question.pool)
    and every plan: Plan { keeps_to(@mission, plan, question.quota) }
}
