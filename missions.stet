// A mission as its logistics team describes it: the trip, and every item that could play a part.
pub module

import json { Json }
import time { Date }
import ./supplies { Name, Need, Positive, Supply, appearance, likeness }

pub type Kg = Int where it >= 0

// Consumables have to last until `required_date`, or until `end` if there's none. `spare_kg` is
// what we can carry beyond the shipment. Without it there's no limit.
pub data Trip { start: Date, end: Date, required_date: Date? = none, spare_kg: Kg? = none }
  where start <= end, "the trip ends before it starts",
    end <= (required_date else end), "required_date is before the trip ends"

pub type Units = Int where it >= 0

// How much an item uses up: `units` once, and `per_day` on every day of the trip.
pub data Usage { consumable: Name, units: Units = 0, per_day: Units = 0 }
  where units > 0 or per_day > 0, "give units or per_day"

// The expiry date has no default, so that a lot whose date nobody checked can't count as in date.
pub data Lot { consumable: Name, units: Positive, expires: Date }

pub type Boxes = Int where 1 <= it <= 100

// Where an item comes from, with the one that we'd rather rely on first. The catalog is what the
// team could buy, borrow or arrange.
pub table Source | is_in_hand: Bool {
  site           | true
  shipment       | true
  offer          | false
  catalog        | false
}

// A machine, an adapter, a wall socket, a person or a lot of consumables. A lot has no needs, which
// is what keeps consumables out of circles. An offer with a `priority` is wanted, and 1 goes first.
// A catalog lot may say how many boxes are `available`, and the rest of it describes one box.
pub data Item {
  name: Name,
  source: Source,
  provides: List<Supply> = [],
  needs: List<Need> = [],
  uses: List<Usage> = [],
  lot: Lot? = none,
  priority: Positive? = none,
  kg: Kg? = none,
  available: Boxes? = none,
}
  where lot is none or (provides.is_empty() and needs.is_empty() and uses.is_empty()),
    "a lot can't have provides, needs or uses",
    priority is none or source == :offer, "only an offer can have a priority",
    available is none or (source == :catalog and lot is not none),
    "only a catalog lot can give available"

// The rest of the library refers to an item by its position in `items`.
pub data Mission { trip: Trip, items: List<Item> }
  where repeated_name(items) is none, "two items have the same name",
    look_alike(items) is none, "two names look the same, but are typed differently",
    missing_weight(trip, items) is none, "with spare_kg, every offer and catalog item needs kg"

// A mission whose names and weights have yet to be checked. Only this is Json, so `parse` can't be
// bypassed.
data Draft { trip: Trip, items: List<Item> }

Draft is Json

// A report couldn't tell these items apart.
pub data RepeatedName { name: Text }

// Two items spell a name so that it doesn't match, and nobody could see why.
pub data LookAlike { name: Text, first_item: Text, second_item: Text }

// The trip has a `spare_kg`, and this is the first item that might be carried and gives no `kg`.
pub data MissingWeight { name: Text }

// Reads a mission from JSON. An unknown field is refused, since a misspelled "needs" would
// otherwise make its item look usable.
pub fn parse(source: [u8]) -> Mission fails LookAlike | MissingWeight | RepeatedName | json.Error {
  Draft { trip, items } = json.decode_strict<Draft>(source)
  if repeated_name(items) is some(repeat) { fail repeat }
  if look_alike(items) is some(pair) { fail pair }
  if missing_weight(trip, items) is some(missing) { fail missing }
  Mission { trip, items }
}

fn missing_weight(trip: Trip, items: [Item]) -> MissingWeight? {
  if trip.spare_kg is none { return none }
  item = try items.first_where(each => not each.source.is_in_hand and each.kg is none)
  MissingWeight { name: item.name }
}

fn repeated_name(items: [Item]) -> RepeatedName? {
  var first_uses = Map<Text, Size>()
  for id, item in items {
    first = first_uses.get_or_insert(likeness(item.name), id)
    if first != id { return RepeatedName { name: appearance(items[first].name) } }
  }

  none
}

fn look_alike(items: [Item]) -> LookAlike? {
  var first_uses = Map<Text, (Name, Size)>()
  for id, item in items {
    for spelling in item.names_mentioned() {
      (first_spelling, first) = first_uses.get_or_insert(likeness(spelling), (spelling, id))
      if spelling != first_spelling {
        name = appearance(first_spelling)
        return LookAlike { name, first_item: items[first].name, second_item: item.name }
      }
    }
  }

  none
}

// The connectors, gases, accessories, skills and consumables that it has to do with.
fn Item.names_mentioned(self) -> List<Name> {
  var names = @provides.flat_map(supply => supply.names())
    + @needs.flat_map(need => need.names())
    + @uses.map(usage => usage.consumable)
  if @lot is some(lot) { names.push(lot.consumable) }
  names
}

pub fn Item.meets(self, need: Need) -> Bool {
  claim result == any supply in @provides { supply.meets(need) }

  @provides.any(supply => supply.meets(need))
}

pub fn Item.gives_power(self) -> Bool { @provides.any(supply => supply is :power(_)) }

pub fn Item.uses_up(self, consumable: Str) -> Bool {
  @uses.any(usage => usage.consumable == consumable)
}

pub fn Trip.last_day_needed(self) -> Date { @required_date else @end }

// The consumables that these items use, each named once.
pub fn Mission.consumables_used(self, ids: [Size]) -> List<Text> {
  claim every id in ids {
    id < @items.size and every usage in @items[id].uses { result.has(usage.consumable) }
  }

  claim every name in result {
    any id in ids { @items[id].uses_up(name) }
  }

  var names = Set<Text>()
  for at, id in ids {
    for done, usage in @items[id].uses {
      invariant every earlier in ids[..at] {
        earlier < @items.size and every each in @items[earlier].uses { names.has(each.consumable) }
      }

      invariant every each in @items[id].uses[..done] { names.has(each.consumable) }
      invariant every name in names {
        any user in ids { user < @items.size and @items[user].uses_up(name) }
      }

      names.add(usage.consumable)
    }
  }

  names.keys()
}

pub fn Mission.ids_where(self, is_wanted: fn(Item) -> Bool) -> List<Size> {
  claim every id: Size {
    result.has(id) == (id < @items.size and is_wanted(@items[id]))
  }

  claim result.all_distinct(id => id)

  var ids = List<Size>()
  for id, item in @items {
    if is_wanted(item) { ids.push(id) }
  }

  ids
}
