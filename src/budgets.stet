// The search's view of consumables, which saves it from counting the whole mission at every try.
import ./missions { Mission }
import ./stock

// `spare` is what's in hand and in date, less what the equipment in hand uses, and may be negative.
// `lots` are those in date that could be added, offers first.
data Shelf { spare: i128, lots: List<Size> }

// There's a shelf for each consumable that any item uses.
pub type Stores { mission: read Mission, shelves: Map<Text, Shelf> }

pub fn Stores.new(mission: Mission) -> Stores {
  var shelves = Map<Text, Shelf>()
  for consumable in mission.consumables_used(mission.ids_where(_ => true)) {
    in_hand = stock.balance(mission, [], consumable)
    lots = mission.ids_where(item => {
      item.lot is some(lot)
        and lot.consumable == consumable
        and not item.source.is_in_hand
        and not stock.has_expired(item, mission.trip)
    })

    shelves[consumable] = Shelf {
      spare: in_hand.in_date - in_hand.wanted,
      lots: lots.sorted_by(id => Int(mission.items[id].source)),
    }
  }

  Stores { mission, shelves }
}

// The lots that could be added for this equipment.
pub fn Stores.lots_for(self, equipment: [Size]) -> List<Size> {
  @mission.consumables_used(equipment).flat_map(consumable => @shelf(consumable).lots)
}

fn Stores.shelf(self, consumable: Str) -> read Shelf {
  @shelves.get(consumable) else panic("every consumable that's used has a shelf")
}

fn Stores.units_in(self, lot: Size) -> Int {
  @mission.items[lot].lot?.units else panic("a shelf lists only lots")
}

// What one search may spend: the spare stock, and the lots in its pool.
pub type Budget { stores: read Stores, pool: Set<Size> }

pub fn Budget.new(stores: Stores, pool: [Size]) -> Budget { Budget { stores, pool: Set.of(pool) } }

fn Budget.lots(self, consumable: Str) -> List<Size> {
  @stores.shelf(consumable).lots.filter(id => @pool.has(id))
}

fn Budget.limit(self, consumable: Str) -> i128 {
  @stores.shelf(consumable).spare + @lots(consumable).sum(id => i128(@stores.units_in(id)))
}

// Equipment in hand costs nothing more, since its share is already set aside.
fn Budget.cost(self, id: Size, consumable: Str) -> i128 {
  item = @stores.mission.items[id]
  if item.source.is_in_hand {
    0
  } else {
    stock.units_wanted(item, @stores.mission.trip, consumable)
  }
}

fn Budget.total_cost(self, chain: [Size], consumable: Str) -> i128 {
  chain.sum(id => @cost(id, consumable))
}

// Returns items in the chain that can't all be in one plan, or none if there's enough for them all.
pub fn Budget.rivals(self, chain: [Size]) -> List<Size>? {
  consumables = @stores.mission.consumables_used(chain)
  short = try consumables.first_where(each => @total_cost(chain, each) > @limit(each))
  chain.filter(id => @stores.mission.items[id].uses_up(short))
}

// The lots that make up what the spare stock doesn't cover.
pub fn Budget.lots_to_add(self, chain: [Size]) -> List<Size> {
  var added = List<Size>()
  for consumable in @stores.mission.consumables_used(chain) {
    var missing = @total_cost(chain, consumable) - @stores.shelf(consumable).spare
    for id in @lots(consumable) {
      if missing <= 0 { break }
      added.push(id)
      missing -= @stores.units_in(id)
    }
  }

  added
}
