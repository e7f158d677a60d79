fn with_items(items: Str) -> Text {
  `{"trip": {"start": "2027-03-01", "end": "2027-03-10"}, "items": [` + items + "]}"
}

test "reads items, whose lists may be left out" {
  mission = parse(with_items(`{"name": "Saw", "source": "offer", "needs": [{"skill": "ortho"}]}`))
  expect mission.items == [Item { name: "Saw", source: :offer, needs: [:skill("ortho")] }]
}

test "refuses a misspelled field" {
  expect parse(with_items(`{"name": "Saw", "source": "offer", "need": []}`)) fails json.Error { .. }
}

test "refuses needs that could be misread as fewer" {
  needs = each(
    `"needs": [{"skill": "ortho"}], "needs": []`,
    `"needs": [{"skill": "ortho", "accessory": "blade"}]`,
    `"needs": [{}]`,
    `"needs": null`,
  )

  expect parse(with_items(`{"name": "Saw", "source": "offer", ` + needs + "}")) fails json.Error {
    ..,
  }
}

test "reads a required date and both kinds of use" {
  item = `{"name": "Saw", "source": "offer", "uses": [{"consumable": "blade", "units": 3, "per_day": 2}]}`
  mission = parse(with_items(item).replace(`"end"`, `"required_date": "2027-04-02", "end"`))
  expect mission.trip.required_date == Date.of(2027, 4, 2)
  expect mission.items[0].uses == [Usage { consumable: "blade", units: 3, per_day: 2 }]
}

test "refuses two items with one name" {
  items = `{"name": "Saw", "source": "offer"}, {"name": "Saw", "source": "site"}`
  expect parse(with_items(items)) fails RepeatedName { name: "Saw" }
}

test "refuses a trip that ends before it starts" {
  expect parse(with_items("").replace("03-10", "02-28")) fails json.Error { path: "trip", .. }
}

test "refuses a required date before the trip's end" {
  early = with_items("").replace(`"end"`, `"required_date": "2027-03-09", "end"`)
  expect parse(early) fails json.Error { path: "trip", .. }
}

test "refuses consumables that are half described, and a lot that's also equipment" {
  lot = `"lot": {"consumable": "blade", "units": 1, "expires": "2028-01-01"}`
  fields = each(
    `"uses": [{"consumable": "blade"}]`,
    `"uses": [{"consumable": "blade", "units": -1, "per_day": 1}]`,
    `"lot": {"consumable": "blade", "units": 1}`,
    lot + `, "provides": [{"accessory": "blade"}]`,
  )

  expect parse(with_items(`{"name": "Saw", "source": "offer", ` + fields + "}")) fails json.Error {
    ..,
  }
}
