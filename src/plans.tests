import ./tests/samples { boxed, gear, lot, mission_of, using }

// Checks the plan with every need connected to all that meets it, so it can only fail for itself.
fn passes(mission: Mission, plan: Plan, offer: Size) -> Bool {
  var connections = List<Connection>()
  for user, item in mission.items {
    for need, wanted in item.needs {
      for provider in mission.ids_where(other => other.meets(wanted)) {
        connections.push(Connection { user, need, provider, supply: 0, watts: 0 })
      }
    }
  }

  is_sound(mission, Stores(mission), Setup { plan, connections }, [offer], none)
}

test "a plan has to trace every need to an earlier item, and end with the offer" {
  mission = mission_of([
    gear("Wall", :site, provides: "mains"),
    gear("Charger", :shipment, provides: "charge", needs: "mains"),
    gear("Drill", :offer, needs: "charge"),
  ])

  expect passes(mission, [0, 1, 2], 2)
  expect not passes(mission, [1, 2], 2)
  expect not passes(mission, [1, 0, 2], 2)
  expect not passes(mission, [0, 1], 2)
  expect not passes(mission, [0, 1, 2, 0], 2)
  expect not passes(mission, [0, 1, 3, 2], 2)
  expect not passes(mission, [], 2)
}

test "no order makes a circle sound" {
  mission = mission_of([
    gear("Inverter", :offer, provides: "ac", needs: "dc"),
    gear("Rectifier", :shipment, provides: "dc", needs: "ac"),
    gear("Extension lead", :offer, provides: "ac", needs: "ac"),
  ])

  expect not passes(mission, [1, 0], 0)
  expect not passes(mission, [0, 1, 0], 0)
  expect not passes(mission, [2, 2], 2)
}

test "a plan needs enough stock, and gains nothing by listing a lot twice" {
  mission = mission_of([
    lot("Box", :catalog, 5, "filter"),
    lot("Second box", :catalog, 5, "filter"),
    lot("Old box", :catalog, 5, "filter", expires: 9),
    using(gear("Pump", :offer), 10, "filter"),
  ])

  expect passes(mission, [0, 1, 3], 3)
  expect not passes(mission, [0, 0, 3], 3)
  expect not passes(mission, [0, 2, 3], 3)
  expect not passes(mission, [0, 1, 2, 3], 3)
}

test "a plan may list a lot once for each box that's available" {
  available = each(2, 3)
  mission = mission_of([
    boxed(lot("Box", :catalog, 5, "filter"), available),
    using(gear("Pump", :offer), 11, "filter"),
  ])

  expect not passes(mission, [0, 0, 1], 1)
  expect passes(mission, [0, 0, 0, 1], 1) == (available == 3)
}
