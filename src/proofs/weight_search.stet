// The terms and lemmas behind the claims in weight_search.stet. As in stock_search.stet, a plan
// that works is always in some cargo that's still to be tried.
part of search

spec fn Search.is_in(self, cargo: Cargo, plan: [Size]) -> Bool {
  cargo.question.is_met(@mission, plan) and has_all(plan, cargo.aboard)
}

spec fn Search.has_a_plan(self, cargo: Cargo) -> Bool {
  any plan: Plan { @is_in(cargo, plan) }
}

// It's asked the same, but of fewer items and with more aboard.
spec fn is_part_of(smaller: Cargo, cargo: Cargo) -> Bool {
  has_all(cargo.question.pool, smaller.question.pool)
    and has_all(smaller.aboard, cargo.aboard)
    and smaller.question.offers == cargo.question.offers
    and identical(smaller.question.quota, cargo.question.quota)
    and smaller.question.limit == cargo.question.limit
}

proof fn item_replaces_copy(
  planner: Search,
  cargo: Cargo,
  taken: Cargo,
  plan: [Size],
  item: Size,
  spare: Size,
) {
  require planner.is_in(cargo, plan), plan.has(spare), not plan.has(item)
  require identical_items.are_alike(planner.mission, item, spare), not cargo.aboard.has(spare)
  require cargo.question.pool.has(item), has_all(cargo.aboard, cargo.question.offers)
  require identical(taken.question, cargo.question), taken.aboard == cargo.aboard + [item]
  claim planner.is_in(taken, identical_items.swapped(plan, item, spare))

  identical_items.swapped_plan_works(planner.mission, plan, item, spare)
}

spec fn Search.are_kgs(self, kgs: Map<Size, i128>, pool: [Size], aboard: [Size]) -> Bool {
  are_prices_for(kgs, pool) and every id, kg in kgs {
    pool.has(id) and kg == if aboard.has(id) { 0 } else { weights.kg_of(@mission, id) }
  }
}

spec fn Search.is_waived(
  self,
  before: Map<Size, i128>,
  after: Map<Size, i128>,
  aboard: [Size],
  consumable: Str,
  count: Int,
) -> Bool {
  every id: Size {
    after.has(id) == before.has(id)
      and (after.get(id) else 0)
        == if id < count and weights.new_units(@mission, aboard, consumable, id) > 0 {
          0
        } else {
          before.get(id) else 0
        }
  }
}

// Like a bill, but it charges for each box.
spec fn Search.freight(self, prices: Map<Size, i128>, plan: [Size]) -> Int {
  range_list(0, @mission.items.size)
    .sum(id => charge(prices, plan, id) * boxes_in(@mission, plan, id))
}

proof fn waiver_lowers_freight(
  planner: Search,
  before: Map<Size, i128>,
  after: Map<Size, i128>,
  aboard: [Size],
  consumable: Str,
  plan: [Size],
) {
  spec count = planner.mission.items.size

  require planner.is_waived(before, after, aboard, consumable, count)

  claim planner.freight(before, plan)
    == planner.freight(after, plan)
      + weights.kg_of_lots(planner.mission, aboard, consumable, before, plan, count)
}

proof fn price_is_part_of_bill(planner: Search, prices: Map<Size, i128>, plan: [Size]) {
  require every _, price in prices { price >= 0 }, plans.is_in_mission(planner.mission, plan)
  claim planner.bill(prices, plan) >= 0
  claim every id in plan { (prices.get(id) else 0) <= planner.bill(prices, plan) }

  prove every id in plan { (prices.get(id) else 0) <= planner.bill(prices, plan) } by {
    sum_differs_at(
      range_list(0, planner.mission.items.size),
      id,
      each => charge(prices, plan, each),
      each => if each == id { 0 } else { charge(prices, plan, each) },
    )
  }
}
