// The terms and lemmas behind the claims in stock_budgets.stet.
part of stock_budgets

// What the plan's boxes of this item bring.
spec fn brought_by(mission: Mission, plan: [Size], id: Int, consumable: Str) -> Int {
  claim result >= 0

  if 0 <= id < mission.items.size and plan.has(id) {
    extra_stock(mission, id, consumable) * tallies.boxes_in(mission, plan, id)
  } else {
    0
  }
}

// They're the lots that could be added among the first `count` items, each listed once.
spec fn are_lots_of(mission: Mission, consumable: Str, lots: [Addable], count: Int) -> Bool {
  lots.all_distinct(lot => lot.id)
    and (every lot in lots {
      lot.units > 0 and lot.units == extra_stock(mission, lot.id, consumable)
    })
    and every id in 0..count {
      extra_stock(mission, id, consumable) == 0 or any lot in lots { lot.id == id }
    }
}

spec fn Shelf.describes(self, mission: Mission) -> Bool {
  @spare
      == stock.total_in_date(mission, [], @consumable)
        - stock.total_wanted(mission, [], @consumable)
    and are_lots_of(mission, @consumable, @lots, mission.items.size)
}

// The item has one cost for each shelf that it uses, and no others.
spec fn are_costs_of(mission: Mission, id: Int, costs: [Cost], shelves: [Shelf]) -> Bool {
  0 <= id < mission.items.size
    and costs.all_distinct(cost => cost.shelf)
    and (every cost in costs {
      cost.shelf < shelves.size
        and stock.is_user(mission.items[id], shelves[cost.shelf].consumable)
        and cost.units == extra_use(mission, id, shelves[cost.shelf].consumable)
    })
    and every at, shelf in shelves {
      if stock.is_user(mission.items[id], shelf.consumable) {
        any cost in costs { cost.shelf == at }
      }
    }
}

spec fn Stores.is_right_so_far(self, mission: Mission) -> Bool {
  @costs.size == mission.items.size
    and (every shelf in @shelves { shelf.describes(mission) })
    and every id, costs in @costs { are_costs_of(mission, id, costs, @shelves) }
}

pub spec fn Stores.draws_on(self, ids: [Size], shelf: Size) -> Bool {
  any id in ids {
    id < @costs.size and any cost in @costs[id] { cost.shelf == shelf }
  }
}

spec fn price_in(costs: [Cost], shelf: Size) -> Int {
  costs.sum(cost => if cost.shelf == shelf { cost.units } else { 0 })
}

pub spec fn Stores.price(self, id: Int, shelf: Size) -> Int {
  if 0 <= id < @costs.size { price_in(@costs[id], shelf) } else { 0 }
}

spec fn units_in(lots: [Addable], pool: [Size], quota: Tally) -> Int {
  lots.sum(lot => if pool.has(lot.id) { lot.units * boxes_on(quota, lot.id) } else { 0 })
}

spec fn Stores.is_stock_in(self, pool: [Size], quota: Tally, shelf: Size, units: Int) -> Bool {
  shelf < @shelves.size
    and units == @shelves[shelf].spare + units_in(@shelves[shelf].lots, pool, quota)
}

pub spec fn Budget.is_new(self, stores: Stores, pool: [Size], quota: Tally) -> Bool {
  every shelf, units in @left { stores.is_stock_in(pool, quota, shelf, units) }
}

pub spec fn Budget.is_after(self, before: Budget, stores: Stores, ids: [Size]) -> Bool {
  every shelf, left in @left {
    before.left.get(shelf) is some(was) and left == was - ids.sum(id => stores.price(id, shelf))
  }
}

pub spec fn Budget.has_room_for(self, stores: Stores, id: Size) -> Bool {
  id < stores.costs.size and every cost in stores.costs[id] {
    if @left.get(cost.shelf) is some(left) { cost.units <= left }
  }
}

// What the plan's items cost from this shelf, apart from those that are paid for.
pub spec fn Stores.owed(self, plan: [Size], paid: [Size], shelf: Size) -> Int {
  range_list(0, @costs.size)
    .sum(id => if plan.has(id) and not paid.has(id) { @price(id, shelf) } else { 0 })
}

// There's enough left for the rest of the plan, on each shelf that it draws on.
pub spec fn Budget.covers(self, stores: Stores, plan: [Size], paid: [Size]) -> Bool {
  every shelf, left in @left {
    if stores.draws_on(plan, shelf) { stores.owed(plan, paid, shelf) <= left }
  }
}

proof fn price_of_one(costs: [Cost], at: Int) {
  require costs.all_distinct(cost => cost.shelf), 0 <= at < costs.size
  claim price_in(costs, costs[at].shelf) == costs[at].units
}

proof fn price_is_extra_use(stores: Stores, mission: Mission, id: Int, shelf: Size) {
  require stores.describes(mission), shelf < stores.shelves.size, 0 <= id < mission.items.size
  claim stores.price(id, shelf) == extra_use(mission, id, stores.shelves[shelf].consumable)
}

pub proof fn prices_are_positive(stores: Stores, mission: Mission) {
  require stores.describes(mission)
  claim every id: Int {
    every shelf: Size { stores.price(id, shelf) >= 0 }
  }
}

// The lots that a plan adds, among the first `count` items, are on the shelf and in the pool.
proof fn lots_are_shelved(
  mission: Mission,
  shelf: Shelf,
  plan: [Size],
  pool: [Size],
  quota: Tally,
  count: Size,
) {
  require are_lots_of(mission, shelf.consumable, shelf.lots, mission.items.size),
    count <= mission.items.size
  require every id in plan { pool.has(id) }, tallies.keeps_to(mission, plan, quota)
  claim range_list(0, count).sum(id => brought_by(mission, plan, id, shelf.consumable))
    <= shelf.lots.sum(lot => if pool.has(lot.id) and lot.id < count {
      lot.units * boxes_on(quota, lot.id)
    } else {
      0
    })

  if count > 0 {
    last = count - 1
    lots_are_shelved(mission, shelf, plan, pool, quota, last)
  }
}

proof fn shelf_covers_plan(
  stores: Stores,
  mission: Mission,
  pool: [Size],
  quota: Tally,
  plan: [Size],
  at: Size,
) {
  require stores.describes(mission),
    plans.is_stocked(mission, plan),
    every id in plan { pool.has(id) }
  require tallies.keeps_to(mission, plan, quota)
  require at < stores.shelves.size, stores.draws_on(plan, at)
  claim stores.owed(plan, [], at)
    <= stores.shelves[at].spare + units_in(stores.shelves[at].lots, pool, quota)

  shelf = stores.shelves[at]
  ids = range_list(0, mission.items.size)
  prove stock.total_wanted(mission, plan, shelf.consumable)
    <= stock.total_in_date(mission, plan, shelf.consumable)
  prove every id in 0..mission.items.size {
    stores.price(id, at) == extra_use(mission, id, shelf.consumable)
  } by {
    price_is_extra_use(stores, mission, id, at)
  }

  prove stores.owed(plan, [], at)
    == ids.sum(id => if plan.has(id) { extra_use(mission, id, shelf.consumable) } else { 0 })
  totals_split(mission, plan, shelf.consumable)
  lots_are_shelved(mission, shelf, plan, pool, quota, mission.items.size)
}

proof fn totals_split(mission: Mission, plan: [Size], consumable: Str) {
  spec ids = range_list(0, mission.items.size)
  claim stock.total_wanted(mission, plan, consumable)
    == stock.total_wanted(mission, [], consumable)
      + ids.sum(id => if plan.has(id) { extra_use(mission, id, consumable) } else { 0 })
  claim stock.total_in_date(mission, plan, consumable)
    == stock.total_in_date(mission, [], consumable)
      + ids.sum(id => brought_by(mission, plan, id, consumable))
}

// A pool's budget covers every plan from that pool that has enough stock within the quota.
pub proof fn new_budget_covers(
  stores: Stores,
  mission: Mission,
  budget: Budget,
  pool: [Size],
  quota: Tally,
  plan: [Size],
) {
  require stores.describes(mission), budget.is_new(stores, pool, quota)
  require tallies.keeps_to(mission, plan, quota)
  require plans.is_stocked(mission, plan), every id in plan { pool.has(id) }
  claim budget.covers(stores, plan, [])

  prove every shelf, left in budget.left {
    if stores.draws_on(plan, shelf) { stores.owed(plan, [], shelf) <= left }
  } by {
    shelf_covers_plan(stores, mission, pool, quota, plan, shelf)
  }
}

proof fn paying_lowers_debt(stores: Stores, plan: [Size], paid: [Size], next: Size, shelf: Size) {
  require plan.has(next), not paid.has(next), next < stores.costs.size
  claim stores.owed(plan, paid + [next], shelf)
    == stores.owed(plan, paid, shelf) - stores.price(next, shelf)

  sum_differs_at(
    range_list(0, stores.costs.size),
    next,
    id => if plan.has(id) and not paid.has(id) { stores.price(id, shelf) } else { 0 },
    id => if plan.has(id) and not (paid + [next]).has(id) { stores.price(id, shelf) } else { 0 },
  )
}

// A budget that covers a plan has room for each of its items.
pub proof fn cover_has_room(
  stores: Stores,
  mission: Mission,
  budget: Budget,
  plan: [Size],
  paid: [Size],
  next: Size,
) {
  require stores.describes(mission), budget.covers(stores, plan, paid)
  require plan.has(next), not paid.has(next), next < mission.items.size
  claim budget.has_room_for(stores, next)

  prices_are_positive(stores, mission)
  prove every at, cost in stores.costs[next] {
    cost.units <= stores.owed(plan, paid, cost.shelf) and stores.draws_on(plan, cost.shelf)
  } by {
    price_of_one(stores.costs[next], at)
  }
}

// It still covers the plan after paying for one of them.
pub proof fn cover_survives_paying(
  stores: Stores,
  mission: Mission,
  budget: Budget,
  rest: Budget,
  plan: [Size],
  paid: [Size],
  next: Size,
) {
  require stores.describes(mission),
    budget.covers(stores, plan, paid),
    rest.is_after(budget, stores, [next])
  require plan.has(next), not paid.has(next), next < mission.items.size
  claim rest.covers(stores, plan, paid + [next])

  prove every shelf, left in rest.left {
    if stores.draws_on(plan, shelf) { stores.owed(plan, paid + [next], shelf) <= left }
  } by {
    paying_lowers_debt(stores, plan, paid, next, shelf)
  }
}

// On a shelf that the plan doesn't draw on, it's enough that some item has room.
pub proof fn cover_holds_on(
  stores: Stores,
  mission: Mission,
  budget: Budget,
  pool: [Size],
  plan: [Size],
  paid: [Size],
  shelf: Size,
) {
  require stores.describes(mission), budget.covers(stores, plan, paid), stores.draws_on(pool, shelf)
  require every id in pool { plan.has(id) or budget.has_room_for(stores, id) }
  claim if budget.left.get(shelf) is some(left) { stores.owed(plan, paid, shelf) <= left }
}

pub spec fn Stores.are_lots_for(self, equipment: [Size], ids: [Size]) -> Bool {
  (every at, shelf in @shelves {
    if @draws_on(equipment, at) {
      every lot in shelf.lots { ids.has(lot.id) }
    }
  })
    and every id in ids {
      any shelf in @shelves {
        any lot in shelf.lots { lot.id == id }
      }
    }
}

pub proof fn no_lot_is_missed(
  stores: Stores,
  mission: Mission,
  equipment: [Size],
  lots: [Size],
  user: Size,
  other: Size,
) {
  require stores.describes(mission), stores.are_lots_for(equipment, lots)
  require equipment.has(user), user < mission.items.size, other < mission.items.size
  claim every usage in mission.items[user].uses {
    lots.has(other) or extra_stock(mission, other, usage.consumable) == 0
  }
}

pub proof fn only_lots_are_found(
  stores: Stores,
  mission: Mission,
  equipment: [Size],
  lots: [Size],
) {
  require stores.describes(mission), stores.are_lots_for(equipment, lots)
  claim every id in lots {
    id < mission.items.size and mission.items[id].lot is not none
  }
}

spec fn Budget.is_enough_for(self, stores: Stores, ids: [Size]) -> Bool {
  every shelf: Size {
    if stores.draws_on(ids, shelf) {
      @left.get(shelf) is some(left) and ids.sum(id => stores.price(id, shelf)) <= left
    }
  }
}

spec fn Budget.pays_for(self, stores: Stores, plan: [Size]) -> Bool {
  every shelf: Size {
    if stores.draws_on(plan, shelf) {
      @left.get(shelf) is some(left) and stores.owed(plan, [], shelf) <= left
    }
  }
}

proof fn debt_is_sum_of_prices(stores: Stores, members: [Size], shelf: Size) {
  require members.all_distinct(id => id), every id in members { id < stores.costs.size }
  claim stores.owed(members, [], shelf) == members.sum(id => stores.price(id, shelf))

  if members.last() is some(last) {
    others = members[..members.size - 1]
    debt_is_sum_of_prices(stores, others, shelf)
    paying_lowers_debt(stores, members, [], last, shelf)
    prove stores.owed(members, [last], shelf) == stores.owed(others, [], shelf)
  }
}

spec fn stock_among(mission: Mission, consumable: Str, plan: [Size], lots: [Addable]) -> Int {
  range_list(0, mission.items.size).sum(id => if any lot in lots { lot.id == id } {
    brought_by(mission, plan, id, consumable)
  } else {
    0
  })
}

proof fn lots_count_once(
  mission: Mission,
  consumable: Str,
  plan: [Size],
  quota: Tally,
  lots: [Addable],
) {
  require are_lots_of(mission, consumable, lots, 0), tallies.is_tally_of(mission, plan, quota)
  claim units_in(lots, plan, quota) == stock_among(mission, consumable, plan, lots)

  if lots.last() is some(last) {
    others = lots[..lots.size - 1]
    lots_count_once(mission, consumable, plan, quota, others)
    sum_differs_at(
      range_list(0, mission.items.size),
      last.id,
      id => if any lot in lots { lot.id == id } {
        brought_by(mission, plan, id, consumable)
      } else {
        0
      },
      id => if any lot in others { lot.id == id } {
        brought_by(mission, plan, id, consumable)
      } else {
        0
      },
    )
  }
}

proof fn afforded_shelf_is_enough(
  stores: Stores,
  mission: Mission,
  budget: Budget,
  plan: [Size],
  quota: Tally,
  at: Size,
) {
  require stores.describes(mission), plans.is_in_mission(mission, plan)
  require tallies.is_tally_of(mission, plan, quota)
  require budget.is_new(stores, plan, quota), budget.pays_for(stores, plan)
  require at < stores.shelves.size, stores.draws_on(plan, at)

  spec consumable = stores.shelves[at].consumable
  claim stock.total_wanted(mission, plan, consumable)
    <= stock.total_in_date(mission, plan, consumable)

  ids = range_list(0, mission.items.size)
  prove every id in 0..mission.items.size {
    stores.price(id, at) == extra_use(mission, id, consumable)
  } by {
    price_is_extra_use(stores, mission, id, at)
  }

  prove stores.owed(plan, [], at)
    == ids.sum(id => if plan.has(id) { extra_use(mission, id, consumable) } else { 0 })
  lots_count_once(mission, consumable, plan, quota, stores.shelves[at].lots)
  prove stock_among(mission, consumable, plan, stores.shelves[at].lots)
    <= ids.sum(id => brought_by(mission, plan, id, consumable))
  totals_split(mission, plan, consumable)
}

proof fn afforded_plan_is_stocked(
  stores: Stores,
  mission: Mission,
  budget: Budget,
  plan: [Size],
  quota: Tally,
) {
  require stores.describes(mission), plans.is_in_mission(mission, plan)
  require tallies.is_tally_of(mission, plan, quota)
  require budget.is_new(stores, plan, quota), budget.pays_for(stores, plan)
  require every id in plan { not stock.has_expired(mission.items[id], mission.trip) }
  claim plans.is_stocked(mission, plan)

  prove every at, shelf in stores.shelves {
    if any id in plan { stock.is_user(mission.items[id], shelf.consumable) } {
      stock.total_wanted(mission, plan, shelf.consumable)
        <= stock.total_in_date(mission, plan, shelf.consumable)
    }
  } by {
    afforded_shelf_is_enough(stores, mission, budget, plan, quota, at)
  }
}

// `members` has each of the plan's items once.
proof fn budget_decides_stock(
  stores: Stores,
  mission: Mission,
  budget: Budget,
  plan: [Size],
  members: [Size],
  quota: Tally,
) {
  require stores.describes(mission), plans.is_in_mission(mission, plan)
  require tallies.is_tally_of(mission, plan, quota), budget.is_new(stores, plan, quota)
  require every shelf: Size {
    if stores.draws_on(plan, shelf) { budget.left.has(shelf) }
  }

  require every id in plan { not stock.has_expired(mission.items[id], mission.trip) }
  require members.all_distinct(id => id), plans.has_all(members, plan), plans.has_all(plan, members)
  claim budget.is_enough_for(stores, members) == plans.is_stocked(mission, plan)

  prove every shelf: Size {
    stores.owed(plan, [], shelf) == members.sum(id => stores.price(id, shelf))
  } by {
    debt_is_sum_of_prices(stores, members, shelf)
    prove stores.owed(plan, [], shelf) == stores.owed(members, [], shelf)
  }

  prove every shelf: Size {
    stores.draws_on(plan, shelf) == stores.draws_on(members, shelf)
  }

  if budget.is_enough_for(stores, members) {
    afforded_plan_is_stocked(stores, mission, budget, plan, quota)
  } else if plans.is_stocked(mission, plan) {
    new_budget_covers(stores, mission, budget, plan, quota, plan)
  }
}
