import ./src/tests/samples { chars_with }

fn wall() -> PowerOutlet {
  PowerOutlet { volts: 230, hertz: 50, watts: 2000, connector: "G" }
}

fn powers_autoclave(outlet: PowerOutlet) -> Bool {
  volts = Span { min: 220, max: 240 }
  need = PowerNeed { volts, hertz: [50, 60], watts: 2000, connector: "G" }
  Supply.power(outlet).meets(:power(need))
}

test "power has to fit in voltage, frequency, draw and plug" {
  expect powers_autoclave(PowerOutlet { ..wall(), volts: each(220, 240), hertz: each(50, 60) })
  expect not powers_autoclave(PowerOutlet { ..wall(), volts: each(219, 241) })
  expect not powers_autoclave(PowerOutlet { ..wall(), hertz: 0 })
  expect not powers_autoclave(PowerOutlet { ..wall(), watts: 1999 })
  expect not powers_autoclave(PowerOutlet { ..wall(), connector: "B" })
}

test "gas has to be the right one, at the right pressure and fitting" {
  need = Need.gas(GasNeed { gas: "oxygen", kpa: Span { min: 280, max: 600 }, connector: "DISS" })
  pipeline = GasOutlet { gas: "oxygen", kpa: 400, connector: "DISS" }
  expect Supply.gas(pipeline).meets(need)
  expect not Supply.gas(GasOutlet { ..pipeline, gas: "air" }).meets(need)
  expect not Supply.gas(GasOutlet { ..pipeline, kpa: each(279, 601) }).meets(need)
  expect not Supply.gas(GasOutlet { ..pipeline, connector: "NIST" }).meets(need)
}

test "a name only meets a need of its own kind and spelling" {
  expect Supply.skill("ultrasound").meets(:skill("ultrasound"))
  expect not Supply.skill("Ultrasound").meets(:skill("ultrasound"))
  expect not Supply.accessory("ultrasound").meets(:skill("ultrasound"))
}

test "a name is one line, and isn't blank" {
  expect is_name("Bloc opératoire")
  expect not is_name(each("", "  ", "Monitor\nDrill: usable"))
}

test "a name can't start with any character that leaves no mark" {
  unseen = chars_with("White_Space") + chars_with("Default_Ignorable_Code_Point")
  for char in unseen + ['\u{2800}'] { expect not is_name("{char}") and not is_name("{char}Saw") }
}

test "a name may be in any script, and have joiners and spaces after its start" {
  for char in chars_with(each("Lu", "Ll", "Nd", "P", "Arabic", "Han")) {
    expect is_name("{char}") or unicode.is_default_ignorable(char)
  }

  expect is_name(each("Saw ", "Bloc n°\u{a0}2", "دستگاه\u{200c}ها"))
}
