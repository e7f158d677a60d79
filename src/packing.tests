import random

fn fits_some_way(loads: [Load], rooms: [i128]) -> Bool {
  load = loads.first() else return rooms.all(room => room >= 0)
  load.outlets.any(outlet => {
    var left = copy rooms
    left[outlet] -= load.watts
    fits_some_way(loads[1..], left)
  })
}

test "agrees with trying every outlet for every load" {
  var rng = random.new(1), fitted = 0
  outlets: List<Size> = [0, 1, 2]

  // The second kind of draw often has separate clusters, and the third has runs of equal loads.
  (lightest, heaviest, chance) = each((1, 6, 0.85), (1, 6, 0.6), (3, 4, 1.0))
  for _ in 0..3000 {
    rooms = outlets.map(_ => i128(rng.between(5, 8)))
    loads = List.filled_by(rng.between(3, 6), _ => {
      Load {
        watts: rng.between(lightest, heaviest),
        outlets: outlets.filter(_ => rng.chance(chance)),
      }
    })

    expect can_pack(loads, rooms) == fits_some_way(loads, rooms)
    fitted += Int(can_pack(loads, rooms))
  }

  expect 500 < fitted < 2500  // The draws reach both answers often.
}

// The rest of these would take hours if every way were tried.

fn loads_of(watts: [Int], outlets: [Size]) -> List<Load> {
  watts.map(each => Load { watts: each, outlets: copy outlets })
}

test "watts that no loads add up to are known to be wasted" {
  rooms = List.filled_by(6, at => i128(1509 + 10 * at))
  watts = List.filled_by(23, at => 280 + 10 * at) + [each(180, 190)]
  expect can_pack(loads_of(watts.sorted(), [0, 1, 2, 3, 4, 5]), rooms) == (watts.sum() == 9150)
}

test "a cluster that can't be packed isn't tried again for each way of packing another" {
  last = each(2, 4)
  easy = loads_of(List.filled_by(20, at => 10 + at), [2, 3, 4, 5])
  rooms: List<i128> = [10, 10, 900, 901, 902, 903]
  expect can_pack(loads_of([last, 7, 7], [0, 1]) + easy, rooms) == (last == 2)
}
