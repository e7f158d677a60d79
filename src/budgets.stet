// The search's view of consumables, which saves it from counting the whole mission at every try.
import ./missions { Mission }
import ./stock

// `spare` is what's in hand and in date, less what the equipment in hand uses, and may be negative.
// `lots` are those in date that could be added, offers first, with the units in each.
data Shelf { spare: i128, lots: List<(Size, Int)> }

data Cost { shelf: Size, units: i128 }

// There's a shelf for each consumable that's used, and a list of costs for each item.
pub type Stores { shelves: List<Shelf>, costs: List<List<Cost>> }

pub fn Stores.new(mission: Mission) -> Stores {
  var stores = Stores { shelves: [], costs: mission.items.map(_ => List<Cost>()) }
  for position, consumable in mission.consumables_used(mission.ids_where(_ => true)) {
    in_hand = stock.balance(mission, [], consumable)
    var shelf = Shelf { spare: in_hand.in_date - in_hand.wanted, lots: [] }
    for id, item in mission.items {
      if item.uses_up(consumable) {
        // Equipment in hand costs nothing more, but it can't be relied on if its shelf is short.
        units = if item.source.is_in_hand {
          0
        } else {
          stock.units_wanted(item, mission.trip, consumable)
        }

        stores.costs[id].push(Cost { shelf: position, units })
      }

      if item.source.is_in_hand or stock.has_expired(item, mission.trip) { continue }
      if item.lot is some(lot) and lot.consumable == consumable { shelf.lots.push((id, lot.units)) }
    }

    shelf.lots.sort_by(((id, _)) => Int(mission.items[id].source))
    stores.shelves.push(shelf)
  }

  stores
}

pub fn Stores.shelves_used(self, ids: [Size]) -> List<Size> {
  var shelves = Set<Size>()
  for id in ids {
    for cost in @costs[id] { shelves.add(cost.shelf) }
  }

  shelves.keys()
}

pub fn Stores.cost(self, id: Size, shelf: Size) -> i128 {
  @costs[id].first_where(cost => cost.shelf == shelf)?.units else 0
}

pub fn Stores.is_free(self, id: Size) -> Bool { @costs[id].all(cost => cost.units == 0) }

// The lots that could be added for this equipment.
pub fn Stores.lots_for(self, equipment: [Size]) -> List<Size> {
  @shelves_used(equipment).flat_map(shelf => @shelves[shelf].lots.map(((id, _)) => id))
}

// The lots in the pool that make up what the spare stock doesn't cover.
pub fn Stores.lots_to_add(self, chain: [Size], pool: [Size]) -> List<Size> {
  var added = List<Size>()
  for shelf in @shelves_used(chain) {
    var missing = chain.sum(id => @cost(id, shelf)) - @shelves[shelf].spare
    for (id, units) in @shelves[shelf].lots {
      if missing > 0 and pool.has(id) {
        added.push(id)
        missing -= units
      }
    }
  }

  added
}

// What's left to spend from each shelf that the pool's equipment uses.
pub type Budget { left: Map<Size, i128> }

// It starts with the spare stock, and the lots in the pool.
pub fn Budget.new(stores: Stores, pool: [Size]) -> Budget {
  members = Set.of(pool)
  var left = Map<Size, i128>()
  for position in stores.shelves_used(pool) {
    shelf = stores.shelves[position]
    left[position] =
      shelf.spare + shelf.lots.sum(((id, units)) => if members.has(id) { i128(units) } else { 0 })
  }

  Budget { left }
}

pub fn Budget.left_on(self, shelf: Size) -> i128 {
  @left.get(shelf) else panic("a budget is only asked about its own pool")
}

pub fn Budget.affords(self, stores: Stores, id: Size) -> Bool {
  stores.costs[id].all(cost => cost.units <= @left_on(cost.shelf))
}

pub fn Budget.after(self, stores: Stores, ids: [Size]) -> Budget {
  var rest = copy self
  for id in ids {
    for cost in stores.costs[id] {
      rest.left[cost.shelf] = rest.left_on(cost.shelf) - cost.units
    }
  }

  rest
}
