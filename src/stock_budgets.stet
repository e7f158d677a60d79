// The search's view of consumables, which saves it from counting the whole mission at every try.
part proofs/stock_budgets

import ../missions { Boxes, Mission }
import ./plans
import ./stock { extra_stock, extra_use }
import ./tallies { Tally, boxes_on }

// `spare` is what's in hand and in date, less what the equipment in hand uses, and may be negative.
// `lots` are those in date that could be added, offers first.
data Shelf { consumable: Text, spare: i128, lots: List<Addable> }

// `units` is what one box holds.
data Addable { id: Size, units: Int }
data Cost { shelf: Size, units: i128 }

// There's a shelf for each consumable that's used, and a list of costs for each item.
pub type Stores { shelves: List<Shelf>, costs: List<List<Cost>> }

// The shelves and costs agree with the counts in stock.stet.
pub spec fn Stores.describes(self, mission: Mission) -> Bool {
  @is_right_so_far(mission) and every item in mission.items {
    every usage in item.uses {
      any shelf in @shelves { shelf.consumable == usage.consumable }
    }
  }
}

pub fn Stores.new(mission: Mission) -> Stores {
  claim result.describes(mission)

  var stores = Stores { shelves: [], costs: List.filled(mission.items.size, List<Cost>()) }
  consumables = mission.consumables_used(mission.ids_where(_ => true))

  for at, consumable in consumables {
    invariant stores.is_right_so_far(mission) and stores.shelves.size == at
    invariant every done in 0..at { stores.shelves[done].consumable == consumables[done] }

    stores.add_shelf(mission, consumable)
  }

  stores
}

fn Stores.add_shelf(edit self, mission: Mission, consumable: Str) {
  proved require @is_right_so_far(mission)
  claim @is_right_so_far(mission)
  claim @shelves.size == old @shelves.size + 1
    and @shelves[old @shelves.size].consumable == consumable
  claim every at, shelf in old @shelves { @shelves[at] == shelf }

  @shelves.push(Shelf(mission, consumable))
  position = @shelves.size - 1
  for id, item in mission.items {
    if item.uses_up(consumable) {
      // Equipment in hand costs nothing more, but it can't be relied on if its shelf is short.
      units = if item.source.is_in_hand {
        0
      } else {
        stock.units_wanted(item, mission.trip, consumable)
      }

      @costs[id].push(Cost { shelf: position, units })
    }
  }
}

fn Shelf.new(mission: Mission, consumable: Str) -> Shelf {
  claim result.consumable == consumable and result.describes(mission)

  var lots = List<Addable>()
  for id, item in mission.items {
    invariant are_lots_of(mission, consumable, lots, id) and every lot in lots { lot.id < id }

    if item.source.is_in_hand or stock.has_expired(item, mission.trip) { continue }
    if item.lot is some(lot) and lot.consumable == consumable {
      lots.push(Addable { id, units: lot.units })
    }
  }

  lots.sort_by(lot => Int(mission.items[lot.id].source))
  in_hand = stock.balance(mission, [], consumable)
  Shelf { consumable, spare: in_hand.in_date - in_hand.wanted, lots }
}

pub fn Stores.shelves_used(self, ids: [Size]) -> List<Size> {
  claim every shelf: Size { result.has(shelf) == @draws_on(ids, shelf) }

  var shelves = Set<Size>()
  for at, id in ids {
    for done, cost in @costs[id] {
      invariant every shelf: Size {
        shelves.has(shelf)
          == (@draws_on(ids[..at], shelf) or any each in @costs[id][..done] { each.shelf == shelf })
      }

      shelves.add(cost.shelf)
    }
  }

  shelves.keys()
}

fn Stores.cost(self, id: Size, shelf: Size) -> i128 {
  claim result == @price(id, shelf)

  @costs[id].sum(cost => if cost.shelf == shelf { cost.units } else { 0 })
}

pub fn Stores.cost_of_all(self, id: Size, shelves: [Size]) -> i128 {
  claim result == shelves.sum(shelf => @price(id, shelf))

  var total: i128 = 0
  for shelf in shelves { total += @cost(id, shelf) }
  total
}

// The lots that could be added for this equipment.
pub fn Stores.lots_for(self, equipment: [Size]) -> List<Size> {
  claim @are_lots_for(equipment, result)

  @shelves_used(equipment).flat_map(shelf => @shelves[shelf].lots.map(lot => lot.id))
}

// The boxes in the pool that make up what the spare stock and the chain's own lots don't cover.
pub fn Stores.lots_to_add(self, chain: [Size], pool: [Size], quota: Tally) -> Tally {
  claim every id, boxes in result { pool.has(id) and boxes <= boxes_on(quota, id) }

  var added = Tally()
  for shelf in @shelves_used(chain) {
    lots = @shelves[shelf].lots
    brought = lots.sum(lot => if chain.has(lot.id) { i128(lot.units) } else { 0 })
    var missing = chain.sum(id => @cost(id, shelf)) - @shelves[shelf].spare - brought
    for lot in lots {
      if missing > 0 and pool.has(lot.id) and not chain.has(lot.id) {
        boxes = Boxes(min((missing - 1) / lot.units + 1, boxes_on(quota, lot.id)))
        added[lot.id] = boxes
        missing -= i128(lot.units) * boxes
      }
    }
  }

  added
}

pub fn Stores.has_stock(self, mission: Mission, plan: [Size]) -> Bool {
  proved require @describes(mission) and plans.is_in_mission(mission, plan)
  claim result == plans.is_stocked(mission, plan)

  if plan.any(id => stock.has_expired(mission.items[id], mission.trip)) { return false }
  if plan.all(id => mission.items[id].uses.is_empty()) { return true }

  quota = tallies.of_plan(mission, plan)
  budget = Budget(self, plan, quota)
  var members = plan.sorted()
  members.dedup()
  proof budget_decides_stock(self, mission, budget, plan, members, quota)
  budget.overspent_by(self, members).is_empty()
}

// What's left to spend from each shelf that the pool's equipment uses.
pub type Budget { pub readonly left: Map<Size, i128> }

// It starts with the spare stock, and the quota's boxes of each lot in the pool.
pub fn Budget.new(stores: Stores, pool: [Size], quota: Tally) -> Budget {
  claim result.is_new(stores, pool, quota)
  claim every shelf: Size {
    if stores.draws_on(pool, shelf) { result.left.has(shelf) }
  }

  members = Set.of(pool)
  var left = Map<Size, i128>()
  for position in stores.shelves_used(pool) {
    invariant every done, units in left { stores.is_stock_in(pool, quota, done, units) }

    shelf = stores.shelves[position]
    left[position] = shelf.spare + shelf.lots.sum(lot => if members.has(lot.id) {
      i128(lot.units) * boxes_on(quota, lot.id)
    } else {
      0
    })
  }

  Budget { left }
}

// The same budget, but with all that the pool could use of these consumables.
pub fn Budget.with_plenty(self, stores: Stores, pool: [Size], consumables: [Text]) -> Budget {
  var rich = copy self
  for shelf, _ in @left {
    if consumables.has(stores.shelves[shelf].consumable) {
      rich.left[shelf] = pool.sum(id => stores.cost(id, shelf))
    }
  }

  rich
}

pub fn Budget.left_on(self, shelf: Size) -> i128 {
  claim @left.get(shelf) == result

  @left.get(shelf) else panic("a budget is only asked about its own pool")
}

pub fn Budget.left_on_all(self, shelves: [Size]) -> i128 {
  claim every shelf in shelves { @left.has(shelf) }
  claim result == shelves.sum(shelf => @left.get(shelf) else 0)

  var total: i128 = 0
  for shelf in shelves { total += @left_on(shelf) }
  total
}

pub fn Budget.affords(self, stores: Stores, id: Size) -> Bool {
  claim result == @has_room_for(stores, id)

  stores.costs[id].all(cost => cost.units <= @left_on(cost.shelf))
}

// The shelves on which there isn't enough left for all of these items.
pub fn Budget.overspent_by(self, stores: Stores, ids: [Size]) -> List<Size> {
  claim result.is_empty() == @is_enough_for(stores, ids)

  rest = @after(stores, ids)
  stores.shelves_used(ids).filter(shelf => rest.left_on(shelf) < 0)
}

pub fn Budget.after(self, stores: Stores, ids: [Size]) -> Budget {
  claim result.is_after(self, stores, ids)

  var rest = copy self
  for at, id in ids {
    invariant rest.is_after(self, stores, ids[..at])

    spec before = rest
    for done, cost in stores.costs[id] {
      invariant every shelf, left in rest.left {
        before.left.get(shelf) is some(was)
          and left == was - price_in(stores.costs[id][..done], shelf)
      }

      rest.left[cost.shelf] = rest.left_on(cost.shelf) - cost.units
    }
  }

  rest
}
