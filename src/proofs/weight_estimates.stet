// The terms and lemmas behind the claims in weight_estimates.stet.
part of search

// The estimate leaves enough for each of the cargo's plans.
spec fn Search.is_true_of(self, cargo: Cargo, estimate: Estimate) -> Bool {
  are_prices_for(estimate.prices, cargo.question.pool) and every plan: Plan {
    if @is_in(cargo, plan) { @bill(estimate.prices, plan) <= estimate.left }
  }
}

spec fn Search.are_kgs(self, kgs: Map<Size, i128>, pool: [Size], aboard: [Size]) -> Bool {
  are_prices_for(kgs, pool) and every id, kg in kgs {
    pool.has(id) and kg == if aboard.has(id) { 0 } else { weights.kg_of(@mission, id) }
  }
}

spec fn Search.is_waived(
  self,
  before: Map<Size, i128>,
  after: Map<Size, i128>,
  aboard: [Size],
  consumable: Str,
  count: Int,
) -> Bool {
  every id: Size {
    after.has(id) == before.has(id)
      and (after.get(id) else 0)
        == if id < count and weights.new_units(@mission, aboard, consumable, id) > 0 {
          0
        } else {
          before.get(id) else 0
        }
  }
}

// Like a bill, but it charges for each box.
spec fn Search.freight(self, prices: Map<Size, i128>, plan: [Size]) -> Int {
  range_list(0, @mission.items.size)
    .sum(id => charge(prices, plan, id) * boxes_in(@mission, plan, id))
}

proof fn waiver_lowers_freight(
  planner: Search,
  before: Map<Size, i128>,
  after: Map<Size, i128>,
  aboard: [Size],
  consumable: Str,
  plan: [Size],
) {
  spec count = planner.mission.items.size

  require planner.is_waived(before, after, aboard, consumable, count)

  claim planner.freight(before, plan)
    == planner.freight(after, plan)
      + weights.kg_of_lots(planner.mission, aboard, consumable, before, plan, count)
}

proof fn price_is_part_of_bill(planner: Search, prices: Map<Size, i128>, plan: [Size]) {
  require every _, price in prices { price >= 0 }, plans.is_in_mission(planner.mission, plan)
  claim planner.bill(prices, plan) >= 0
  claim every id in plan { (prices.get(id) else 0) <= planner.bill(prices, plan) }

  prove every id in plan { (prices.get(id) else 0) <= planner.bill(prices, plan) } by {
    sum_differs_at(
      range_list(0, planner.mission.items.size),
      id,
      each => charge(prices, plan, each),
      each => if each == id { 0 } else { charge(prices, plan, each) },
    )
  }
}
