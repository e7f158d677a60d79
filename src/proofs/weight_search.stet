// The terms and lemmas behind the claims in weight_search.stet. As in stock_search.stet, a plan
// that works is always in some cargo that's still to be tried.
part of search

spec fn Search.is_in(self, cargo: Cargo, plan: [Size]) -> Bool {
  cargo.question.is_met(@mission, plan) and has_all(plan, cargo.aboard)
}

spec fn Search.has_a_plan(self, cargo: Cargo) -> Bool {
  any plan: Plan { @is_in(cargo, plan) }
}

// It asks the same of a part of the pool.
spec fn is_narrower(smaller: Question, question: Question) -> Bool {
  has_all(question.pool, smaller.pool)
    and smaller.offers == question.offers
    and identical(smaller.quota, question.quota)
    and smaller.limit == question.limit
}

spec fn is_part_of(smaller: Cargo, cargo: Cargo) -> Bool {
  is_narrower(smaller.question, cargo.question) and has_all(smaller.aboard, cargo.aboard)
}

proof fn item_replaces_copy(
  planner: Search,
  cargo: Cargo,
  taken: Cargo,
  plan: [Size],
  item: Size,
  spare: Size,
) {
  require planner.is_in(cargo, plan), plan.has(spare), not plan.has(item)
  require identical_items.are_alike(planner.mission, item, spare), not cargo.aboard.has(spare)
  require cargo.question.pool.has(item), has_all(cargo.aboard, cargo.question.offers)
  require identical(taken.question, cargo.question), taken.aboard == cargo.aboard + [item]
  claim planner.is_in(taken, identical_items.swapped(plan, item, spare))

  identical_items.swapped_plan_works(planner.mission, plan, item, spare)
}
