// A mission as its logistics team describes it: the trip, and every item that could play a part.
import json { Json }
import time { Date }
import ./supplies { Name, Need, Supply }

pub data Trip { start: Date, end: Date } where start <= end, "the trip ends before it starts"

// Where an item comes from, with the one that we'd rather rely on first. The catalog is what the
// team could buy, borrow or arrange.
pub table Source | is_in_hand: Bool {
  site           | true
  shipment       | true
  offer          | false
  catalog        | false
}

// Anything that provides or needs something: a machine, an adapter, a wall socket or a person.
pub data Item { name: Name, source: Source, provides: List<Supply> = [], needs: List<Need> = [] }

// The rest of the library refers to an item by its position in `items`.
pub data Mission { trip: Trip, items: List<Item> }

pub Mission is Json

pub data RepeatedName { name: Text }

// Reads a mission from JSON. An unknown field is refused, since a misspelled "needs" would
// otherwise make its item look usable. So is a repeated name, which a report couldn't tell apart.
pub fn parse(source: [u8]) -> Mission {
  mission = json.decode_strict<Mission>(source)
  var names = Set<Text>()
  for item in mission.items {
    if not names.add(item.name) { fail RepeatedName { name: item.name } }
  }

  mission
}

pub fn Item.meets(self, need: Need) -> Bool {
  claim result == any supply in @provides { supply.meets(need) }

  @provides.any(supply => supply.meets(need))
}
