fn with_items(items: Str) -> Text {
  `{"trip": {"start": "2027-03-01", "end": "2027-03-10"}, "items": [` + items + "]}"
}

test "reads items, whose lists may be left out" {
  mission = parse(with_items(`{"name": "Saw", "source": "offer", "needs": [{"skill": "ortho"}]}`))
  expect mission.items == [Item { name: "Saw", source: :offer, needs: [:skill("ortho")] }]
}

test "refuses a misspelled field" {
  expect parse(with_items(`{"name": "Saw", "source": "offer", "need": []}`)) fails json.Error { .. }
}

test "refuses two items with one name" {
  items = `{"name": "Saw", "source": "offer"}, {"name": "Saw", "source": "site"}`
  expect parse(with_items(items)) fails RepeatedName { name: "Saw" }
}

test "refuses a trip that ends before it starts" {
  expect parse(with_items("").replace("03-10", "02-28")) fails json.Error { path: "trip", .. }
}
