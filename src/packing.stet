// Says whether some loads can be shared out among outlets, with no adapters in between.
part proofs/packing

// It has to go whole into one of these outlets, which are positions in a list of rooms.
pub data Load { watts: i128, outlets: List<Size> } where watts >= 0

// The last load fits in one of its outlets, and the rest fit in what that leaves.
pub spec fn packs(loads: [Load], rooms: [i128]) -> Bool {
  load = loads.last() else return true
  any outlet in load.outlets {
    outlet < rooms.size
      and load.watts <= rooms[outlet]
      and packs(loads[..loads.size - 1], less(rooms, outlet, load.watts))
  }
}

pub spec fn less(rooms: [i128], outlet: Int, watts: Int) -> [i128] {
  if 0 <= outlet < rooms.size and 0 <= watts <= rooms[outlet] {
    rooms.with_item_at(outlet, i128(rooms[outlet] - watts))
  } else {
    rooms
  }
}

// The last load is placed first, so it's quickest if that's the hardest one.
pub fn can_pack(loads: [Load], rooms: [i128]) -> Bool {
  claim if not result { not packs(loads, rooms) }
  claim terminates

  load = loads.last() else return true
  rest = loads[..loads.size - 1]
  var tried = List<Size>()
  for outlet in load.outlets {
    invariant every done in tried {
      is_dead_end(rest, rooms, done, load.watts) and done < rooms.size
    }

    if load.watts > rooms[outlet] { continue }
    if tried.first_where(other => are_alike(rest, rooms, other, outlet)) is some(twin) {
      proof twins_fail_alike(rest, rooms, twin, outlet, load.watts)
      continue
    }

    // Most loads fit at the first try, and so don't pay for the count.
    if tried.size == 1 and is_too_much(loads, rooms) { return false }

    var left = copy rooms
    left[outlet] -= load.watts

    // allow(deep-input): It only goes as deep as one plan has power needs.
    if can_pack(rest, left) { return true }
    tried.push(outlet)
  }

  false
}

// Whether these loads couldn't tell the two outlets apart.
fn are_alike(loads: [Load], rooms: [i128], a: Size, b: Size) -> Bool {
  claim if result {
    cant_tell_apart(loads, a, b) and a < rooms.size and b < rooms.size and rooms[a] == rooms[b]
  }

  rooms[a] == rooms[b] and loads.all(load => load.outlets.has(a) == load.outlets.has(b))
}

// Whether counting shows that the hardest few loads can't fit, for any number of them. Watts show
// that 1,600 W won't go into 900 W. Whole loads show that three of 600 W won't go into two 1,000s.
fn is_too_much(loads: [Load], rooms: [i128]) -> Bool {
  claim if result { not packs(loads, rooms) }

  var usable = List.filled(rooms.size, i128(0))
  for at, load in reverse loads {
    invariant has_all_usable(loads[at..], rooms, usable)

    for done, outlet in load.outlets {
      invariant has_all_usable(loads[at + 1..], rooms, usable)
      invariant every each in load.outlets[..done] {
        each < rooms.size and if load.watts <= rooms[each] { rooms[each] <= usable[each] }
      }

      if load.watts <= rooms[outlet] { usable[outlet] = rooms[outlet] }
    }

    if outnumber(loads[at..], usable, 1) or outnumber(loads[at..], usable, max(load.watts, 1)) {
      proof packed_loads_are_few(loads, rooms, usable, at, 1)
      proof packed_loads_are_few(loads, rooms, usable, at, max(load.watts, 1))
      return true
    }
  }

  false
}

// Whether the loads have more whole units of this many watts than the rooms do.
fn outnumber(loads: [Load], rooms: [i128], unit: i128) -> Bool {
  require unit >= 1
  claim result == (units_wanted(loads, unit) > units_in(rooms, unit))

  loads.sum(load => load.watts / unit) > rooms.sum(room => room / unit)
}
