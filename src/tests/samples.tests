// Builds small missions for the other tests.
import random
import time { Date }
import unicode
import ../../missions { Boxes, Item, Kg, Lot, Mission, Source, Trip, Usage }
import ../../supplies { Name, Need, Positive, PowerNeed, PowerOutlet, Span, Watts }

pub fn march(day: Int) -> Date { Date.of(2027, 3, day) else panic("March has 31 days") }

// A ten-day trip, from 1 to 10 March.
pub fn mission_of(items: [Item]) -> Mission {
  Mission { trip: Trip { start: march(1), end: march(10) }, items: copy items }
}

pub fn limited(take mission: Mission, spare_kg: Kg) -> Mission {
  Mission { ..mission, trip: Trip { ..mission.trip, spare_kg } }
}

// The same trip as JSON. `items` are JSON objects, separated by commas.
pub fn with_items(items: Str) -> Text {
  `{"trip": {"start": "2027-03-01", "end": "2027-03-10"}, "items": [` + items + "]}"
}

pub fn with_spare_kg(spare_kg: Str, items: Str) -> Text {
  with_items(items).replace(`"end"`, `"spare_kg": ` + spare_kg + `, "end"`)
}

fn names_in(words: Str) -> List<Name> {
  words.words().map(word => Name.of(word) else panic("a word is a name"))
}

// `provides` and `needs` are accessories, separated by spaces.
pub fn gear(name: Name, source: Source, provides: Str = "", needs: Str = "") -> Item {
  Item {
    name,
    source,
    provides: names_in(provides).map(word => :accessory(word)),
    needs: names_in(needs).map(word => :accessory(word)),
  }
}

pub fn using(take item: Item, units: Positive, consumable: Name) -> Item {
  Item { ..item, uses: item.uses + [Usage { consumable, units }] }
}

pub fn using_daily(take item: Item, per_day: Positive, consumable: Name) -> Item {
  Item { ..item, uses: item.uses + [Usage { consumable, per_day }] }
}

pub fn wanted(take item: Item, priority: Positive) -> Item { Item { ..item, priority } }

pub fn weighing(take item: Item, kg: Kg) -> Item { Item { ..item, kg } }

pub fn boxed(take item: Item, available: Boxes) -> Item { Item { ..item, available } }

// Adds an outlet that gives 50 Hz.
pub fn giving(
  take item: Item,
  watts: Positive,
  connector: Name = "type G",
  volts: Positive = 230,
) -> Item {
  outlet = PowerOutlet { volts, hertz: 50, watts, connector }
  Item { ..item, provides: item.provides + [:power(outlet)] }
}

// Adds a need for 50 Hz, within 10 V of `volts`, before the item's other needs.
pub fn drawing(
  take item: Item,
  watts: Watts,
  connector: Name = "type G",
  volts: Positive = 230,
) -> Item {
  span = Span { min: volts - 10, max: volts + 10 }
  need = PowerNeed { volts: span, hertz: [50], watts, connector }
  Item { ..item, needs: [Need.power(need)] + item.needs }
}

pub fn socket(name: Name, watts: Positive) -> Item { giving(gear(name, :site), watts) }

// A wanted offer that needs only power.
pub fn machine(name: Name, priority: Positive, watts: Watts, connector: Name = "type G") -> Item {
  wanted(drawing(gear(name, :offer), watts, connector), priority)
}

// Copies from the catalog, which turn type G into type B.
pub fn transformers(count: Int, own: Watts, watts: Positive) -> List<Item> {
  List.filled_by(count, at => {
    giving(drawing(gear(Name("Transformer {at}"), :catalog), own), watts, "type B")
  })
}

// `expires` is a day in March.
pub fn lot(
  name: Name,
  source: Source,
  units: Positive,
  consumable: Name,
  expires: Int = 31,
) -> Item {
  Item { name, source, lot: Lot { consumable, units, expires: march(expires) } }
}

// The ventilator has some circuits packed, and more come in boxes of 25.
pub fn ventilator_and_circuits(
  packed: Positive = 50,
  per_day: Positive = 10,
  available: Boxes = 6,
  expires: Int = 31,
) -> List<Item> {
  [
    lot("Packed circuits", :shipment, packed, "circuit"),
    wanted(using_daily(gear("Ventilator", :offer), per_day, "circuit"), 1),
    boxed(lot("Box of circuits", :catalog, 25, "circuit", expires), available),
  ]
}

pub fn sharing_circuits(available: Boxes) -> List<Item> {
  ventilator_and_circuits(available: available)
    + [wanted(using_daily(gear("Anaesthesia machine", :offer), 12, "circuit"), 2)]
}

// The characters that have this Unicode property.
pub fn chars_with(property: Str) -> List<Char> {
  ranges = unicode.property_ranges(property) else panic("Unicode has {property}")
  var chars = List<Char>()
  for range in ranges.chunks(2) {
    for code in range[0]..=range[1] {
      chars.push(Char.of(u32(code)) else panic("it's a character"))
    }
  }

  chars
}

// Order 0 is the one given, and any other is a shuffle.
pub fn reordered(items: [Item], order: Int) -> List<Item> {
  var shuffled = copy items, rng = random.new(order)
  if order != 0 { rng.shuffle(edit shuffled) }
  shuffled
}
