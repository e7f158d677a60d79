// What equipment can need, what can be provided, and when the one meets the other.
pub module

import json { Json }
import unicode

// Names are printed in reports, where a line break could pass for another verdict, and a verdict
// that starts with a space for a line about the one above.
pub type Name = Text
  where is_name(it), "must be one line of text that starts with a visible character"

fn is_name(text: Str) -> Bool {
  first = text.chars.first() else return false
  not is_gap(first)
    and not unicode.is_default_ignorable(first)
    and not text.chars.any(char => char.is_unsafe_to_print())
}

const empty_braille_cell = '\u{2800}'

fn is_gap(char: Char) -> Bool { char.is_space() or char == empty_braille_cell }

// What a reader sees of a name: not its invisible characters, the kind or number of its spaces, or
// how its accents were typed.
pub fn appearance(name: Str) -> Text {
  var visible = ""
  for char in name.chars {
    if not unicode.is_default_ignorable(char) {
      visible.push_char(if is_gap(char) { ' ' } else { char })
    }
  }

  unicode.nfc(visible.words().list().join(" "))
}

// Two names look the same if this is equal. It also leaves out what a reader could see only by
// looking closely: a compatibility form, such as a micro sign or a ligature, or the kind of dash.
pub fn likeness(name: Str) -> Text {
  var plain = ""
  for char in unicode.nfkc(name).chars {
    plain.push_char(if is_dash(char) { '-' } else { char })
  }

  appearance(plain)
}

// Unicode's dashes include its hyphens and minus signs, but not this one.
const hyphen_bullet = '\u{2043}'
const dash_ranges: List<Int> = unicode.property_ranges("Dash") else panic("Unicode has dashes")

fn is_dash(char: Char) -> Bool {
  char == hyphen_bullet or dash_ranges.chunks(2).any(range => range[0] <= Int(char) <= range[1])
}

pub type Positive = Int where it >= 1
pub type Watts = Int where it >= 0
pub type Hertz = Int where it >= 0  // Direct current is 0.

// The ratings that an item tolerates, including both ends.
pub data Span { min: Positive, max: Positive } where min <= max, "min is above max"

// Power and gas name their own connector, so that the right plug on the wrong outlet meets nothing.
pub data PowerOutlet { volts: Positive, hertz: Hertz, watts: Positive, connector: Name }
pub data GasOutlet { gas: Name, kpa: Positive, connector: Name }

// `watts` is the item's own draw, without what's plugged into it. A plain plug adapter's is 0.
pub data PowerNeed { volts: Span, hertz: List<Hertz>, watts: Watts, connector: Name }
  where not hertz.is_empty(), "hertz must list a frequency"

pub data GasNeed { gas: Name, kpa: Span, connector: Name }

pub type Supply =
  | power(PowerOutlet)
  | gas(GasOutlet)
  | connector(Name)
  | accessory(Name)
  | skill(Name)

pub type Need = power(PowerNeed) | gas(GasNeed) | connector(Name) | accessory(Name) | skill(Name)

pub Supply is Json
pub Need is Json

pub fn Supply.names(self) -> List<Name> {
  match self {
    :power(outlet) => [outlet.connector]
    :gas(outlet) => [outlet.gas, outlet.connector]
    :connector(name) | :accessory(name) | :skill(name) => [name]
  }
}

pub fn Need.names(self) -> List<Name> {
  match self {
    :power(need) => [need.connector]
    :gas(need) => [need.gas, need.connector]
    :connector(name) | :accessory(name) | :skill(name) => [name]
  }
}

// Only power has any watts.
pub fn Supply.watts(self) -> Watts {
  if self is :power(outlet) { outlet.watts } else { 0 }
}

pub fn Need.watts(self) -> Watts {
  if self is :power(need) { need.watts } else { 0 }
}

pub fn Supply.meets(self, need: Need) -> Bool {
  // Nothing is plugged into a supply of another kind, or one that it isn't rated for.
  claim if need is :power(wanted) {
    result
      == (self is :power(outlet)
        and wanted.volts.min <= outlet.volts <= wanted.volts.max
        and wanted.hertz.has(outlet.hertz)
        and wanted.watts <= outlet.watts
        and wanted.connector == outlet.connector)
  }

  claim if need is :gas(wanted) {
    result
      == (self is :gas(outlet)
        and wanted.gas == outlet.gas
        and wanted.kpa.min <= outlet.kpa <= wanted.kpa.max
        and wanted.connector == outlet.connector)
  }

  claim if need is :connector(name) { result == (self == :connector(name)) }
  claim if need is :accessory(name) { result == (self == :accessory(name)) }
  claim if need is :skill(name) { result == (self == :skill(name)) }

  match need {
    :power(wanted) => self is :power(outlet) and outlet.suits(wanted)
    :gas(wanted) => self is :gas(outlet) and outlet.suits(wanted)
    :connector(wanted) => self is :connector(name) and name == wanted
    :accessory(wanted) => self is :accessory(name) and name == wanted
    :skill(wanted) => self is :skill(name) and name == wanted
  }
}

fn PowerOutlet.suits(self, need: PowerNeed) -> Bool {
  need.volts.has(@volts)
    and need.hertz.has(@hertz)
    and @watts >= need.watts
    and @connector == need.connector
}

fn GasOutlet.suits(self, need: GasNeed) -> Bool {
  @gas == need.gas and need.kpa.has(@kpa) and @connector == need.connector
}

fn Span.has(self, rating: Int) -> Bool { @min <= rating <= @max }
