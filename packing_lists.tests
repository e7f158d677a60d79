import ./src/tests/samples { gear, limited, machine, mission_of, socket, wanted, weighing }

test "offers are chosen by priority, and then in the mission's order" {
  list = choose(mission_of([
    socket("Socket", 1000),
    machine("Suction", 3, 300),
    machine("Warmer", 1, 600),
    machine("Diathermy", 1, 700),
    gear("Retractor", :offer),
  ]))

  expect list.choices.map(choice => (choice.offer, choice.decision is :taken))
    == [(2, true), (3, false), (1, true)]
  expect list.plan == [0, 1, 2] and list.additions == [] and list.not_needed == [4]
  expect list.kg is none
}

test "an earlier offer is given other additions to make room for a later one" {
  items = [
    wanted(weighing(gear("Ventilator", :offer, needs: "regulator"), 20), 1),
    wanted(weighing(gear("Monitor", :offer), 8), 2),
    weighing(gear("Old regulator", :offer, "regulator"), 8),
    weighing(gear("New regulator", :catalog, "regulator"), 2),
  ]

  list = choose(limited(mission_of(items), 30))
  expect list.choices.all(choice => choice.decision is :taken)
  expect list.additions == [3] and list.kg == 30
}

test "an offer that both clashes and is too heavy is said to clash" {
  items = [machine("Warmer", 1, 600), machine("Diathermy", 2, 700)].map(item => weighing(item, 5))
  list = choose(limited(mission_of(items + [socket("Socket", 1000)]), 5))
  expect list.choices[1].decision is :clashes([:overload(_)])
}

test "an offer that was too heavy doesn't make a later one clash" {
  list = choose(
    limited(
      mission_of([
        wanted(weighing(gear("Charger", :offer, "charger"), 9), 1),
        wanted(weighing(gear("Drill", :offer, needs: "charger"), 1), 2),
      ]),
      5,
    )
  )

  expect list.choices.map(choice => choice.decision) == [:too_heavy, :too_heavy]
  expect list.plan == [] and list.kg == 0
}
