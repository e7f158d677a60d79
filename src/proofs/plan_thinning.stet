// The terms and lemmas behind the claims in plan_thinning.stet.
part of search

spec fn Search.is_from(self, source: Source, id: Size) -> Bool {
  id < @mission.items.size and @mission.items[id].source == source
}

// A way from the pool that's within the limit, and has no more boxes than the plan.
spec fn Search.is_rival(self, way: [Size], question: Question, plan: [Size]) -> Bool {
  works_within(@mission, way, question.offers, question.pool)
    and weights.is_within(@mission, way, question.limit)
    and has_no_more_boxes(@mission, way, plan)
}

// Every rival has this item, and at least this many boxes of it.
spec fn Search.needs_boxes(self, question: Question, plan: [Size], id: Size, boxes: Int) -> Bool {
  every way: Plan {
    if @is_rival(way, question, plan) { way.has(id) and boxes_in(@mission, way, id) >= boxes }
  }
}

spec fn Search.is_essential(self, question: Question, plan: [Size], id: Size) -> Bool {
  @needs_boxes(question, plan, id, boxes_in(@mission, plan, id))
}

// A rival that did without this item would do without its copy, once the two had changed places.
proof fn copy_is_essential(
  planner: Search,
  question: Question,
  plan: [Size],
  kept: Size,
  item: Size,
) {
  require identical_items.are_alike(planner.mission, kept, item),
    question.pool.has(kept),
    question.pool.has(item)
  require not question.offers.has(kept),
    not question.offers.has(item),
    planner.is_essential(question, plan, kept)
  claim planner.is_essential(question, plan, item)

  prove every way: Plan {
    if planner.is_rival(way, question, plan) { way.has(item) }
  } by {
    identical_items.swapped_plan_works(planner.mission, way, kept, item)
    prove planner.is_rival(identical_items.swapped(way, kept, item), question, plan)
  }
}

// The pool still has the plan, and has lost only items from this source.
spec fn Search.is_thinned(
  self,
  source: Source,
  before: [Size],
  pool: [Size],
  plan: [Size],
) -> Bool {
  (every id in plan { pool.has(id) })
    and (every id in pool { before.has(id) })
    and every id in before { pool.has(id) or @is_from(source, id) }
}

// `wider` and `first` are the question and the plan after the catalog alone was thinned out.
proof fn thinned_plan_is_lean(
  planner: Search,
  all: [Size],
  wider: Question,
  first: [Size],
  question: Question,
  plan: [Size],
) {
  spec mission = planner.mission
  spec offers = question.offers
  spec limit = question.limit
  spec pool = question.pool

  require wider.offers == offers, wider.limit == limit
  require plans.is_self_contained(mission, all), has_all(plan, offers)
  require every id in offers {
    id < mission.items.size and mission.items[id].available is none
  }

  require has_no_more_boxes(mission, plan, first)
  require planner.is_thinned(:catalog, all, wider.pool, first),
    planner.is_thinned(:offer, wider.pool, pool, plan)
  require every id in wider.pool { first.has(id) or not planner.is_from(:catalog, id) }
  require every id in first {
    offers.has(id) or not planner.is_from(:catalog, id) or planner.is_essential(wider, first, id)
  }

  require every id in plan {
    offers.has(id) or not planner.is_from(:offer, id) or planner.is_essential(question, plan, id)
  }

  claim plans.is_lean(mission, plan, offers, limit)

  prove every way: Plan {
    if carries(mission, way, offers, limit) and plans.adds_no_more(mission, way, plan, :catalog) {
      plans.adds_no_more(mission, plan, way, :catalog)
    }
  } by {
    // A rival plan may have unrelated items, so it's trimmed to the candidates first.
    plans.trimmed_plan_works(mission, way, offers, all)
    prove planner.is_rival(plans.trimmed(way, all), wider, first)
    prove every id in plan {
      if planner.is_from(:catalog, id) { first.has(id) }
    }

    prove every id in plan {
      if planner.is_from(:catalog, id) {
        way.has(id) and boxes_in(mission, plan, id) <= boxes_in(mission, way, id)
      }
    }
  }

  prove every way: Plan {
    if carries(mission, way, offers, limit)
        and plans.adds_no_more(mission, way, plan, :catalog)
        and plans.adds_no_more(mission, way, plan, :offer) {
      plans.adds_no_more(mission, plan, way, :offer)
    }
  } by {
    plans.trimmed_plan_works(mission, way, offers, all)
    prove has_all(pool, plans.trimmed(way, all))
    prove has_no_more_boxes(mission, plans.trimmed(way, all), plan)
    prove planner.is_rival(plans.trimmed(way, all), question, plan)

    // So it has each of the plan's offers, and there's just one of any offer.
    prove every id in plan {
      if planner.is_from(:offer, id) { way.has(id) and boxes_in(mission, plan, id) == 1 }
    }
  }
}
