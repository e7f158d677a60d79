import ./tests/samples { boxed, gear, lot, mission_of }

fn stores() -> Mission {
  mission_of([
    boxed(lot("Pads", :catalog, 5, "pad"), 3),
    lot("Blades", :catalog, 5, "blade"),
    gear("Saw", :offer),
  ])
}

test "a lot counts as often as a plan lists it, but no more often than it's available" {
  expect of_plan(stores(), [0, 2]).is_empty()
  expect of_plan(stores(), [0, 1, 0, 1, 2, 2]) == Map.of_pairs([(0, 2)])
  expect of_plan(stores(), [0, 0, 0, 0]) == Map.of_pairs([(0, 3)])
}

test "lists every box of every lot" { expect every_box(stores()) == [0, 0, 0, 1] }
