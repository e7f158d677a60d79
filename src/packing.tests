import random

fn fits_some_way(loads: [Load], rooms: [i128]) -> Bool {
  load = loads.first() else return rooms.all(room => room >= 0)
  load.outlets.any(outlet => {
    var left = copy rooms
    left[outlet] -= load.watts
    fits_some_way(loads[1..], left)
  })
}

test "agrees with trying every outlet for every load" {
  var rng = random.new(1), fitted = 0
  outlets: List<Size> = [0, 1, 2]
  for _ in 0..3000 {
    rooms = outlets.map(_ => i128(rng.between(5, 8)))
    loads = List.filled_by(rng.between(3, 6), _ => {
      Load { watts: rng.between(1, 6), outlets: outlets.filter(_ => rng.chance(0.85)) }
    })

    expect can_pack(loads, rooms) == fits_some_way(loads, rooms)
    fitted += Int(can_pack(loads, rooms))
  }

  expect 500 < fitted < 2500  // The draws reach both answers often.
}
