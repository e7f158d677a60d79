// The terms and lemmas behind the claims in budgets.stet.
part of budgets

// What an item wants of a consumable, or brings of it, beyond what's counted for those in hand.
spec fn extra_use(mission: Mission, id: Int, consumable: Str) -> Int {
  claim result >= 0

  if 0 <= id < mission.items.size and mission.items[id].source is :offer | :catalog {
    stock.wanted_by(mission.items[id], mission.trip, consumable)
  } else {
    0
  }
}

spec fn extra_stock(mission: Mission, id: Int, consumable: Str) -> Int {
  claim result >= 0

  if 0 <= id < mission.items.size and mission.items[id].source is :offer | :catalog {
    stock.in_date_in(mission.items[id], mission.trip, consumable)
  } else {
    0
  }
}

// They're all lots, and include each that could be added among the first `count` items.
spec fn are_lots_of(mission: Mission, consumable: Str, lots: [(Size, Int)], count: Int) -> Bool {
  (every lot in lots {
    lot.0 < mission.items.size and mission.items[lot.0].lot is not none and lot.1 >= 0
  })
    and every id in 0..count {
      extra_stock(mission, id, consumable) == 0 or any lot in lots {
        lot.0 == id and lot.1 == extra_stock(mission, id, consumable)
      }
    }
}

spec fn Shelf.describes(self, mission: Mission) -> Bool {
  @spare
      == stock.total_in_date(mission, [], @consumable)
        - stock.total_wanted(mission, [], @consumable)
    and are_lots_of(mission, @consumable, @lots, mission.items.size)
}

// The item has one cost for each shelf that it uses, and no others.
spec fn are_costs_of(mission: Mission, id: Int, costs: [Cost], shelves: [Shelf]) -> Bool {
  0 <= id < mission.items.size
    and costs.all_distinct(cost => cost.shelf)
    and (every cost in costs {
      cost.shelf < shelves.size
        and stock.is_user(mission.items[id], shelves[cost.shelf].consumable)
        and cost.units == extra_use(mission, id, shelves[cost.shelf].consumable)
    })
    and every at, shelf in shelves {
      if stock.is_user(mission.items[id], shelf.consumable) {
        any cost in costs { cost.shelf == at }
      }
    }
}

spec fn Stores.is_right_so_far(self, mission: Mission) -> Bool {
  @costs.size == mission.items.size
    and (every shelf in @shelves { shelf.describes(mission) })
    and every id, costs in @costs { are_costs_of(mission, id, costs, @shelves) }
}

pub spec fn Stores.draws_on(self, ids: [Size], shelf: Size) -> Bool {
  any id in ids {
    id < @costs.size and any cost in @costs[id] { cost.shelf == shelf }
  }
}

spec fn price_in(costs: [Cost], shelf: Size) -> Int {
  costs.sum(cost => if cost.shelf == shelf { cost.units } else { 0 })
}

pub spec fn Stores.price(self, id: Int, shelf: Size) -> Int {
  if 0 <= id < @costs.size { price_in(@costs[id], shelf) } else { 0 }
}

spec fn units_in(lots: [(Size, Int)], pool: [Size]) -> Int {
  lots.sum(lot => if pool.has(lot.0) { lot.1 } else { 0 })
}

spec fn Stores.is_stock_in(self, pool: [Size], shelf: Size, units: Int) -> Bool {
  shelf < @shelves.size and units == @shelves[shelf].spare + units_in(@shelves[shelf].lots, pool)
}

pub spec fn Budget.is_new(self, stores: Stores, pool: [Size]) -> Bool {
  every shelf, units in @left { stores.is_stock_in(pool, shelf, units) }
}

pub spec fn Budget.is_after(self, before: Budget, stores: Stores, ids: [Size]) -> Bool {
  every shelf, left in @left {
    before.left.get(shelf) is some(was) and left == was - ids.sum(id => stores.price(id, shelf))
  }
}

pub spec fn Budget.has_room_for(self, stores: Stores, id: Size) -> Bool {
  id < stores.costs.size and every cost in stores.costs[id] {
    if @left.get(cost.shelf) is some(left) { cost.units <= left }
  }
}
