import random

fn can_share(draws: [Draw], rooms: [Room]) -> Bool {
  match share_out(draws, rooms, Int.max_value()) {
    :placed(spots) => {
      expect are_borne(draws, rooms, spots)
      true
    }
    :too_much => false
    :undecided => panic("it has all the patience that it needs")
  }
}

fn plain_room(watts: Int) -> Room { Room { watts, ways: [watts] } }

// Whether the first few draws can take these spots.
fn are_borne(draws: [Draw], rooms: [Room], spots: [Spot]) -> Bool {
  var wholes = rooms.map(room => Int(room.watts))
  var ways = rooms.map(room => room.ways.map(watts => Int(watts)))
  for at, spot in spots {
    draw = draws[at]
    if not draw.outlets.has(spot.outlet) or draw.is_adapted == (spot.way == 0) { return false }
    wholes[spot.outlet] -= draw.watts
    ways[spot.outlet][spot.way] -= draw.watts
  }

  (wholes + ways.flat_map(each => each)).all(left => left >= 0)
}

fn fits_some_way(draws: [Draw], rooms: [Room], spots: [Spot] = []) -> Bool {
  if not are_borne(draws, rooms, spots) { return false }
  draw = draws.get(spots.size) else return true
  for outlet in draw.outlets {
    for way in 0..rooms[outlet].ways.size {
      if fits_some_way(draws, rooms, spots + [Spot { outlet, way }]) { return true }
    }
  }

  false
}

test "agrees with trying every outlet and adapter for every draw" {
  set_time_limit(120s)
  var rng = random.new(1), fitted = 0
  outlets: List<Size> = [0, 1, 2]

  // The second kind of case often has separate clusters, and the third has runs of equal draws.
  (lightest, heaviest, chance) = each((1, 6, 0.85), (1, 6, 0.6), (3, 4, 1.0))
  adapted = each(0.0, 0.4)
  for _ in 0..3000 {
    rooms = outlets.map(_ => {
      var room = plain_room(rng.between(5, 8))
      for _ in 0..rng.below(3) { room.ways.push(rng.between(4, 6)) }
      room
    })

    draws = List.filled_by(rng.between(3, 6), _ => {
      Draw {
        watts: rng.between(lightest, heaviest),
        outlets: outlets.filter(_ => rng.chance(chance)),
        is_adapted: rng.chance(adapted),
      }
    })

    expect can_share(draws, rooms) == fits_some_way(draws, rooms)
    fitted += Int(can_share(draws, rooms))
  }

  expect 500 < fitted < 2500  // The cases reach both answers often.
}

fn draws_of(watts: [Int], outlets: [Size], is_adapted: Bool = false) -> List<Draw> {
  watts.map(each => Draw { watts: each, outlets: copy outlets, is_adapted })
}

test "with no patience, it only places what fits at the first try" {
  rooms = [10, 10].map(plain_room)
  expect share_out(draws_of([4, 4, 6, 6], [0, 1]), rooms, 0) is :placed(_)
  expect share_out(draws_of([6, 6, 4, 4], [0, 1]), rooms, 0) is :undecided
  expect share_out(draws_of([6, 6, 4, 4], [0, 1]), rooms, 10) is :placed(_)
}

// The rest of these would take hours if every way were tried.

test "watts that no draws add up to are known to be wasted" {
  rooms = List.filled_by(6, at => plain_room(1509 + 10 * at))
  watts = List.filled_by(23, at => 280 + 10 * at) + [each(180, 190)]
  expect can_share(draws_of(watts.sorted(), [0, 1, 2, 3, 4, 5]), rooms) == (watts.sum() == 9150)
}

test "a cluster that can't be shared out isn't tried again for each way of sharing out another" {
  last = each(2, 4)
  easy = draws_of(List.filled_by(20, at => 10 + at), [2, 3, 4, 5])
  rooms = [10, 10, 900, 901, 902, 903].map(plain_room)
  expect can_share(draws_of([last, 7, 7], [0, 1]) + easy, rooms) == (last == 2)
}

test "too little room on the adapters is noticed while the direct draws are being placed" {
  last = each(400, 401)
  outlets: List<Size> = [0, 1, 2]
  rooms = List.filled_by(3, at => Room { watts: 3000 + at, ways: [3000 + at, 1000] })
  adapted = draws_of([last, 500, 500, 600, 1000], outlets, is_adapted: true)
  direct = draws_of(List.filled_by(30, at => 10 + at), outlets)
  expect can_share(adapted + direct, rooms) == (last == 400)
}
