import ./samples { gear, mission_of }

test "a plan has to trace every need to an earlier item, and end with the offer" {
  mission = mission_of([
    gear("Wall", :site, provides: "mains"),
    gear("Charger", :shipment, provides: "charge", needs: "mains"),
    gear("Drill", :offer, needs: "charge"),
  ])

  expect is_sound(mission, [0, 1, 2], 2)
  expect not is_sound(mission, [1, 2], 2)
  expect not is_sound(mission, [1, 0, 2], 2)
  expect not is_sound(mission, [0, 1], 2)
  expect not is_sound(mission, [0, 1, 3, 2], 2)
  expect not is_sound(mission, [], 2)
}

test "no order makes a circle sound" {
  mission = mission_of([
    gear("Inverter", :offer, provides: "ac", needs: "dc"),
    gear("Rectifier", :shipment, provides: "dc", needs: "ac"),
    gear("Extension lead", :offer, provides: "ac", needs: "ac"),
  ])

  expect not is_sound(mission, [1, 0], 0)
  expect not is_sound(mission, [0, 1, 0], 0)
  expect not is_sound(mission, [2, 2], 2)
}
