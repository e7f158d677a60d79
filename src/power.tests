import ../missions { Item }
import ./tests/samples { drawing, gear, giving, mission_of, socket }
import ../supplies { Positive }

// The lamp goes through the adapter, which has two cords.
fn ward(socket_watts: Positive) -> Mission {
  items: List<Item> = [
    giving(socket("Socket", socket_watts), 50, "type B"),
    giving(drawing(drawing(gear("Adapter", :shipment), 1), 1), 200, "type F"),
    drawing(gear("Lamp", :offer), 100, "type F"),
  ]

  mission_of(items)
}

const cords: List<Connection> = [
  Connection { user: 2, need: 0, provider: 1, supply: 0, watts: 100 },
  Connection { user: 1, need: 0, provider: 0, supply: 0, watts: 101 },
  Connection { user: 1, need: 1, provider: 0, supply: 0, watts: 101 },
]

test "each of an adapter's cords carries its whole draw, up to the socket's watts" {
  expect are_sound(ward(202), [0, 1, 2], cords)
  expect not are_sound(ward(201), [0, 1, 2], cords)
}

test "a connection can't be missing, understated, split, or made to the wrong outlet" {
  at = each(0..cords.size)
  var others = copy cords
  cord = others.remove(at)
  understated = Connection { ..cord, watts: cord.watts - 1 }
  wrong: List<List<Connection>> = [
    [],
    [understated],
    [understated, Connection { ..cord, watts: 1 }],
    [Connection { ..cord, supply: 1 }],
  ]

  expect not are_sound(ward(1000), [0, 1, 2], others + each(wrong))
}

test "a provider has to be in the plan, before its user" {
  plans: List<List<Size>> = [[1, 2], [1, 0, 2], [0, 2, 1], [1, 0, 1, 2], [0, 1, 2, 3]]
  expect not are_sound(ward(1000), each(plans), cords)
}
