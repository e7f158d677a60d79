// Builds small missions for the other tests.
import time { Date }
import ./missions { Item, Mission, Source, Trip }
import ./supplies { Name }

pub fn march(day: Int) -> Date { Date.of(2027, 3, day) else panic("March has 31 days") }

// A ten-day trip, from 1 to 10 March.
pub fn mission_of(items: [Item]) -> Mission {
  Mission { trip: Trip { start: march(1), end: march(10) }, items: copy items }
}

fn names_in(words: Str) -> List<Name> {
  words.words().map(word => Name.of(word) else panic("a word is a name"))
}

// `provides` and `needs` are accessories, separated by spaces.
pub fn gear(name: Name, source: Source, provides: Str = "", needs: Str = "") -> Item {
  Item {
    name,
    source,
    provides: names_in(provides).map(word => :accessory(word)),
    needs: names_in(needs).map(word => :accessory(word)),
  }
}
