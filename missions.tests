import unicode
import ./src/tests/samples { chars_with, with_items, with_spare_kg }

test "reads items, whose lists may be left out" {
  mission = parse(with_items(`{"name": "Saw", "source": "offer", "needs": [{"skill": "ortho"}]}`))
  expect mission.items == [Item { name: "Saw", source: :offer, needs: [:skill("ortho")] }]
}

test "refuses a misspelled field" {
  expect parse(with_items(`{"name": "Saw", "source": "offer", "need": []}`)) fails json.Error { .. }
}

test "refuses needs that could be misread as fewer" {
  needs = each(
    `"needs": [{"skill": "ortho"}], "needs": []`,
    `"needs": [{"skill": "ortho", "accessory": "blade"}]`,
    `"needs": [{}]`,
    `"needs": null`,
  )

  expect parse(with_items(`{"name": "Saw", "source": "offer", ` + needs + "}")) fails json.Error {
    ..,
  }
}

test "reads a required date and both kinds of use" {
  item = `{"name": "Saw", "source": "offer", "uses": [{"consumable": "blade", "units": 3, "per_day": 2}]}`
  mission = parse(with_items(item).replace(`"end"`, `"required_date": "2027-04-02", "end"`))
  expect mission.trip.required_date == Date.of(2027, 4, 2)
  expect mission.items[0].uses == [Usage { consumable: "blade", units: 3, per_day: 2 }]
}

test "a power need may draw nothing, but not less, and an outlet has to give something" {
  need = `"needs": [{"power": {"volts": {"min": 1, "max": 1}, "hertz": [0], "watts": *, "connector": "G"}}]`
  outlet = `"provides": [{"power": {"volts": 1, "hertz": 0, "watts": *, "connector": "G"}}]`
  (fields, least) = each((need, 0), (outlet, 1))
  adapter = with_items(`{"name": "Adapter", "source": "offer", ` + fields + "}")
  expect parse(adapter.replace("*", "{least}")).items.size == 1
  expect parse(adapter.replace("*", "{least - 1}")) fails json.Error { .. }
}

test "refuses two items with one name" {
  items = `{"name": "Saw", "source": "offer"}, {"name": "Saw", "source": "site"}`
  expect parse(with_items(items)) fails RepeatedName { name: "Saw" }
}

test "refuses a trip that ends before it starts" {
  expect parse(with_items("").replace("03-10", "02-28")) fails json.Error { path: "trip", .. }
}

test "refuses a required date before the trip's end" {
  early = with_items("").replace(`"end"`, `"required_date": "2027-03-09", "end"`)
  expect parse(early) fails json.Error { path: "trip", .. }
}

test "refuses consumables that are half described, and a lot that's also equipment" {
  lot = `"lot": {"consumable": "blade", "units": 1, "expires": "2028-01-01"}`
  fields = each(
    `"uses": [{"consumable": "blade"}]`,
    `"uses": [{"consumable": "blade", "units": -1, "per_day": 1}]`,
    `"lot": {"consumable": "blade", "units": 1}`,
    lot + `, "provides": [{"accessory": "blade"}]`,
  )

  expect parse(with_items(`{"name": "Saw", "source": "offer", ` + fields + "}")) fails json.Error {
    ..,
  }
}

test "reads a priority and weights, which may be 0" {
  mission = parse(with_spare_kg("0", `{"name": "Saw", "source": "offer", "priority": 1, "kg": 0}`))
  expect mission.trip.spare_kg == 0
  expect mission.items == [Item { name: "Saw", source: :offer, priority: 1, kg: 0 }]
}

test "refuses a priority or a weight that's too low, or isn't a whole number" {
  field = each(`"priority": 0`, `"priority": 1.5`, `"kg": -1`, `"kg": 0.5`, `"kg": "2"`)
  expect parse(with_items(`{"name": "Saw", "source": "offer", ` + field + "}")) fails json.Error {
    ..,
  }

  expect parse(with_spare_kg(each("-1", "0.5"), "")) fails json.Error { .. }
}

test "any item may have a weight, but only an offer a priority" {
  source = each("site", "shipment", "catalog")
  saw = with_items(`{"name": "Saw", "source": "` + source + `", "kg": 1}`)
  expect parse(saw).items[0].kg == 1
  expect parse(saw.replace("kg", "priority")) fails json.Error { path: "items[0]", .. }
}

test "with spare_kg, names the first offer or catalog item that gives no weight" {
  items = `
    {"name": "Socket", "source": "site"}, {"name": "Pads", "source": "shipment"},
    {"name": "Pump", "source": "offer", "kg": 4},
    {"name": "Saw", "source": "*"}, {"name": "Drill", "source": "offer"}
    `.replace("*", each("offer", "catalog"))
  expect parse(with_items(items)).items.size == 5
  expect parse(with_spare_kg("30", items)) fails MissingWeight { name: "Saw" }
}

const box: Str = `"lot": {"consumable": "pad", "units": 25, "expires": "2029-01-31"}`

test "a catalog lot may have from 1 to 100 boxes" {
  boxes = each(1, 100)
  pads = `{"name": "Pads", "source": "catalog", "available": *, ` + box + "}"
  expect parse(with_items(pads.replace("*", "{boxes}"))).items[0].available == boxes
}

// Ways to type "câble plat" that nobody could tell from it, or from each other, in a report.
const disguises: List<Text> = [
  "câble plat",
  "ca\u{302}ble plat",
  "câble plat ",
  "câble  plat",
  "câble\u{a0}plat",
  "câble\u{2800}plat",
  "câble \u{200b} plat",
  "câ\u{ad}ble plat\u{feff}",
  "ca\u{34f}\u{302}ble plat",
]

const plainly_different: List<Text> = ["Câble plat", "cable plat", "câbleplat", "câble plat 2"]

// An item's fields, with a * at each place in turn that names something other than the item.
const places: List<Text> = [
  `"lot": {"consumable": "*", "units": 1, "expires": "2030-01-01"}`,
  `"uses": [{"consumable": "*", "units": 1}]`,
  `"provides": [{"power": {"volts": 1, "hertz": 0, "watts": 1, "connector": "*"}}]`,
  `"provides": [{"gas": {"gas": "*", "kpa": 1, "connector": "x"}}]`,
  `"provides": [{"gas": {"gas": "x", "kpa": 1, "connector": "*"}}]`,
  `"provides": [{"connector": "*"}]`,
  `"provides": [{"accessory": "*"}]`,
  `"provides": [{"skill": "*"}]`,
  `"needs": [{"power": {"volts": {"min": 1, "max": 1}, "hertz": [0], "watts": 1, "connector": "*"}}]`,
  `"needs": [{"gas": {"gas": "*", "kpa": {"min": 1, "max": 1}, "connector": "x"}}]`,
  `"needs": [{"gas": {"gas": "x", "kpa": {"min": 1, "max": 1}, "connector": "*"}}]`,
  `"needs": [{"connector": "*"}]`,
  `"needs": [{"accessory": "*"}]`,
  `"needs": [{"skill": "*"}]`,
]

fn is_accepted(first: Str, second: Str) -> Bool {
  items = `{"source": "offer", ` + first + `}, {"source": "site", ` + second + "}"
  _ = parse(with_items(items)) catch _ { return false }
  true
}

test "two items are accepted exactly when a reader can tell their names apart" {
  for first in disguises {
    for second in disguises + plainly_different {
      expect is_accepted("\"name\": \"{first}\"", "\"name\": \"{second}\"")
        == plainly_different.has(second)
    }
  }
}

test "two other names are accepted exactly when they match, or a reader can see that they don't" {
  first_place = `"name": "A", ` + each(places)
  second_place = `"name": "B", ` + each(places)
  for first in disguises {
    for second in disguises + plainly_different {
      expect is_accepted(first_place.replace("*", first), second_place.replace("*", second))
        == (first == second or plainly_different.has(second))
    }
  }
}

// Whether two spellings are refused as items' names. They have to fare the same as consumables'.
fn are_refused(first: Str, second: Str) -> Bool {
  is_refused = not is_accepted("\"name\": \"{first}\"", "\"name\": \"{second}\"")
  lot = `"name": "A", ` + places[0].replace("*", first)
  user = `"name": "B", ` + places[1].replace("*", second)
  expect is_accepted(lot, user) == not is_refused
  is_refused
}

test "any character looks the same as its compatibility form" {
  set_time_limit(120s)
  var count = 0
  for char in chars_with("Changes_When_NFKC_Casefolded") {
    plain = unicode.nfkc("a{char}b")
    if plain == "a{char}b" { continue }
    expect are_refused("a{char}b", plain.replace(`\`, `\\`).replace(`"`, `\"`))
    count += 1
  }

  expect count > 4000
}

test "any two hyphens or dashes look the same, even among other disguises" {
  dashes = chars_with("Pd") + ['\u{2043}', '\u{2053}', '\u{207b}', '\u{208b}', '\u{2212}']
  for first in dashes {
    for second in dashes {
      expect first == second or are_refused("3{first}0", "3{second}0")
    }

    expect are_refused("3{first}0 \u{fb01}l de soie", "\u{ff13}-0  fil de\u{200b} soie ")
  }
}

test "capitals, other alphabets and other marks still tell names apart" {
  expect not are_refused(
    "3-0 silk",
    each("3-0 Silk", "3-0 s\u{456}lk", "3_0 silk", "3 0 silk", "30 silk", "3--0 silk"),
  )
}
