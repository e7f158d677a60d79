import ./samples { gear, lot, mission_of, using }

test "a plan has to trace every need to an earlier item, and end with the offer" {
  mission = mission_of([
    gear("Wall", :site, provides: "mains"),
    gear("Charger", :shipment, provides: "charge", needs: "mains"),
    gear("Drill", :offer, needs: "charge"),
  ])

  expect is_sound(mission, [0, 1, 2], 2)
  expect not is_sound(mission, [1, 2], 2)
  expect not is_sound(mission, [1, 0, 2], 2)
  expect not is_sound(mission, [0, 1], 2)
  expect not is_sound(mission, [0, 1, 3, 2], 2)
  expect not is_sound(mission, [], 2)
}

test "no order makes a circle sound" {
  mission = mission_of([
    gear("Inverter", :offer, provides: "ac", needs: "dc"),
    gear("Rectifier", :shipment, provides: "dc", needs: "ac"),
    gear("Extension lead", :offer, provides: "ac", needs: "ac"),
  ])

  expect not is_sound(mission, [1, 0], 0)
  expect not is_sound(mission, [0, 1, 0], 0)
  expect not is_sound(mission, [2, 2], 2)
}

test "a plan needs enough stock, and gains nothing by listing a lot twice" {
  mission = mission_of([
    lot("Box", :catalog, 5, "filter"),
    lot("Second box", :catalog, 5, "filter"),
    lot("Old box", :catalog, 5, "filter", expires: 9),
    using(gear("Pump", :offer), 10, "filter"),
  ])

  expect is_sound(mission, [0, 1, 3], 3)
  expect not is_sound(mission, [0, 0, 3], 3)
  expect not is_sound(mission, [0, 2, 3], 3)
  expect not is_sound(mission, [0, 1, 2, 3], 3)
}
