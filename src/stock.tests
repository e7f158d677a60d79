import ../missions { Usage }
import ./tests/samples { boxed, gear, lot, march, mission_of, using }

test "a lot counts in full if it lasts to the trip's last day, and otherwise not at all" {
  mission = mission_of([
    lot("Lasts", :site, 5, "filter", expires: 10),
    lot("Expires on the trip", :shipment, 70, "filter", expires: 9),
    lot("Something else", :site, 300, "blade"),
  ])

  expect balance(mission, [], "filter") == Balance { consumable: "filter", in_date: 5, expired: 70 }
}

test "a later required date replaces the trip's last day" {
  trip = Trip { start: march(1), end: march(10), required_date: march(20) }
  expect has_expired(lot("Filters", :site, 5, "filter", expires: 19), trip)
  expect not has_expired(lot("Filters", :site, 5, "filter", expires: 20), trip)
}

test "daily use counts the first and last days" {
  usage = Usage { consumable: "filter", units: 3, per_day: 2 }
  pump = Item { name: "Pump", source: :offer, uses: [usage] }
  expect units_wanted(pump, Trip { start: march(1), end: march(10) }, "filter") == 23
  expect units_wanted(pump, Trip { start: march(1), end: march(1) }, "filter") == 5
}

test "totals may be larger than any one quantity" {
  most = Int.max_value()
  mission = mission_of([
    using(using(gear("Pump", :site), most, "filter"), most, "filter"),
    lot("Filters", :site, most, "filter"),
  ])

  expect balance(mission, [], "filter").wanted == i128(most) * 2
}

test "each box that a plan adds counts, whether it's in date or not" {
  most = Int.max_value()
  mission = mission_of([
    boxed(lot("Filters", :catalog, most, "filter"), 3),
    boxed(lot("Old filters", :catalog, 7, "filter", expires: 9), 3),
  ])

  expect balance(mission, [], "filter") == Balance { consumable: "filter" }
  expect balance(mission, [0, 1, 0, 1, 1, 1], "filter")
    == Balance { consumable: "filter", in_date: i128(most) * 2, expired: 21 }
}
