// The terms and lemmas behind the claims in stock_search.stet. The idea throughout is that a plan
// which works is in some branch that's still to be tried.
part of search

spec fn Search.holds(self, branch: Branch, plan: [Size], offers: [Size]) -> Bool {
  works_within(@mission, plan, offers, branch.pool)
    and (every id in branch.paid { plan.has(id) })
    and branch.budget.covers(@stores, plan, branch.paid)
}

spec fn Search.any_holds(self, branches: [Branch], plan: [Size], offers: [Size]) -> Bool {
  any branch in branches { @holds(branch, plan, offers) }
}

spec fn are_within(branches: [Branch], pool: [Size]) -> Bool {
  every branch in branches {
    every id in branch.pool { pool.has(id) }
  }
}

spec fn Search.can_pay(self, branch: Branch, id: Size) -> Bool {
  branch.paid.has(id) or branch.budget.has_room_for(@stores, id)
}

proof fn narrowing_keeps_plan(
  planner: Search,
  branch: Branch,
  affordable: [Size],
  working: [Size],
  plan: [Size],
  offers: [Size],
) {
  require planner.holds(branch, plan, offers)
  require every id in branch.pool { affordable.has(id) or not planner.can_pay(branch, id) }
  require every id in affordable { working.has(id) or planner.chains.is_stuck(id, working) }
  claim every id in plan { working.has(id) }

  prove every id in plan {
    if not branch.paid.has(id) { branch.budget.has_room_for(planner.stores, id) }
  } by {
    stock_budgets.cover_has_room(
      planner.stores, planner.mission, branch.budget, plan, branch.paid, id,
    )
  }

  chains.plans_start_up(planner.chains, planner.mission, affordable, working, plan)
}

spec fn Search.has_no_plan(self, pool: [Size], offers: [Size]) -> Bool {
  every plan: Plan { not works_within(@mission, plan, offers, pool) }
}

// Every plan from the pool has at least one of the choices.
spec fn Search.needs_one_of(self, pool: [Size], offers: [Size], choices: [Size]) -> Bool {
  every plan: Plan {
    if works_within(@mission, plan, offers, pool) {
      any id in choices { plan.has(id) }
    }
  }
}

proof fn bottleneck_is_needed(planner: Search, pool: [Size], offers: [Size], choices: [Size]) {
  require planner.chains.is_bottleneck(pool, offers, choices)
  claim planner.needs_one_of(pool, offers, choices)

  prove every plan: Plan {
    if works_within(planner.mission, plan, offers, pool) {
      any id in choices { plan.has(id) }
    }
  } by {
    chains.plans_pass_bottleneck(planner.chains, planner.mission, pool, offers, choices, plan)
  }
}

// `smaller` pays for the choice at this position, and leaves out those before it.
spec fn Search.is_split(self, branch: Branch, choices: [Size], at: Int, smaller: Branch) -> Bool {
  0 <= at < choices.size
    and (every id in smaller.pool { branch.pool.has(id) })
    and (every id in branch.pool { smaller.pool.has(id) or choices[..at].has(id) })
    and smaller.paid == branch.paid + [choices[at]]
    and smaller.budget.is_after(branch.budget, @stores, [choices[at]])
}

proof fn splitting_keeps_plan(
  planner: Search,
  branch: Branch,
  choices: [Size],
  smaller: [Branch],
  plan: [Size],
  offers: [Size],
) {
  require planner.holds(branch, plan, offers), any id in choices { plan.has(id) }
  require every id in choices { not (branch.pool.has(id) and branch.paid.has(id)) }
  require smaller.size == choices.size,
    every at, each in smaller { planner.is_split(branch, choices, at, each) }
  claim planner.any_holds(smaller, plan, offers)

  // The plan is in the branch for the first of the choices that it has.

  if choices.find_where(id => plan.has(id)) is some(at) {
    // That branch pays for the choice.
    prove planner.is_split(branch, choices, at, smaller[at])
    stock_budgets.cover_survives_paying(
      planner.stores,
      planner.mission,
      branch.budget,
      smaller[at].budget,
      plan,
      branch.paid,
      choices[at],
    )
    prove every id in plan { smaller[at].pool.has(id) }

    // So it has all that the plan has, and has paid for nothing else.
    prove planner.holds(smaller[at], plan, offers)
  }
}

spec fn are_prices_for(prices: Map<Size, i128>, pool: [Size]) -> Bool {
  (every id in pool { prices.has(id) }) and every _, price in prices { price >= 0 }
}

spec fn Search.unpaid(self, branch: Branch, shelves: [Size], id: Int) -> Int {
  if branch.paid.has(id) { 0 } else { shelves.sum(shelf => @stores.price(id, shelf)) }
}

spec fn charge(prices: Map<Size, i128>, plan: [Size], id: Int) -> Int {
  if plan.has(id) { prices.get(id) else 0 } else { 0 }
}

spec fn Search.bill(self, prices: Map<Size, i128>, plan: [Size]) -> Int {
  range_list(0, @mission.items.size).sum(id => charge(prices, plan, id))
}

proof fn bill_fits_budget(
  planner: Search,
  branch: Branch,
  shelves: [Size],
  prices: Map<Size, i128>,
  plan: [Size],
  offers: [Size],
) {
  require planner.holds(branch, plan, offers),
    every id in branch.pool { planner.can_pay(branch, id) }
  require every shelf in shelves {
    planner.stores.draws_on(branch.pool, shelf) and branch.budget.left.has(shelf)
  }

  require are_prices_for(prices, branch.pool),
    every id, price in prices { price == planner.unpaid(branch, shelves, id) }
  claim planner.bill(prices, plan) <= shelves.sum(shelf => branch.budget.left.get(shelf) else 0)

  stores = planner.stores
  prove every shelf in shelves {
    stores.owed(plan, branch.paid, shelf) <= (branch.budget.left.get(shelf) else 0)
  } by {
    stock_budgets.cover_holds_on(
      stores, planner.mission, branch.budget, branch.pool, plan, branch.paid, shelf,
    )
  }

  debts_add_up(planner, branch, shelves, plan)
  prove planner.bill(prices, plan) == planner.all_unpaid(branch, shelves, plan)
  sum_le(
    shelves,
    shelf => stores.owed(plan, branch.paid, shelf),
    shelf => branch.budget.left.get(shelf) else 0,
  )
}

spec fn Search.all_unpaid(self, branch: Branch, shelves: [Size], plan: [Size]) -> Int {
  range_list(0, @mission.items.size)
    .sum(id => if plan.has(id) { @unpaid(branch, shelves, id) } else { 0 })
}

// Adding up by item or by shelf gives the same total.
proof fn debts_add_up(planner: Search, branch: Branch, shelves: [Size], plan: [Size]) {
  claim planner.all_unpaid(branch, shelves, plan)
    == shelves.sum(shelf => planner.stores.owed(plan, branch.paid, shelf))

  if shelves.last() is some(last) {
    others = shelves[..shelves.size - 1]
    debts_add_up(planner, branch, others, plan)
    prove every id in 0..planner.mission.items.size {
      planner.unpaid(branch, shelves, id)
        == planner.unpaid(branch, others, id)
          + if branch.paid.has(id) { 0 } else { planner.stores.price(id, last) }
    }
  }
}

spec fn is_discounted(
  before: Map<Size, i128>,
  after: Map<Size, i128>,
  choices: [Size],
  amount: Int,
) -> Bool {
  every id: Size {
    after.has(id) == before.has(id)
      and (after.get(id) else 0)
        == (before.get(id) else 0) - if choices.has(id) { amount } else { 0 }
  }
}

proof fn discount_lowers_bill(
  planner: Search,
  pool: [Size],
  choices: [Size],
  before: Map<Size, i128>,
  after: Map<Size, i128>,
  amount: Int,
  plan: [Size],
  offers: [Size],
) {
  require works_within(planner.mission, plan, offers, pool),
    planner.chains.is_bottleneck(pool, offers, choices)
  require is_discounted(before, after, choices, amount), amount >= 0
  claim planner.bill(after, plan) <= planner.bill(before, plan) - amount

  chains.plans_pass_bottleneck(planner.chains, planner.mission, pool, offers, choices, plan)
  if choices.find_where(id => plan.has(id)) is some(at) {
    ids = range_list(0, planner.mission.items.size)
    chosen = choices[at]
    prove chosen < planner.mission.items.size
    sum_differs_at(
      ids,
      chosen,
      id => charge(before, plan, id),
      id => charge(before, plan, id) - if id == chosen { amount } else { 0 },
    )
    sum_le(
      ids,
      id => charge(after, plan, id),
      id => charge(before, plan, id) - if id == chosen { amount } else { 0 },
    )
  }
}
