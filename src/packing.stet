// Says whether some loads can be shared out among outlets, with no adapters in between.

// It has to go whole into one of these outlets, which are positions in a list of rooms.
pub data Load { watts: i128, outlets: List<Size> }

// The last load is placed first, so it's quickest if that's the hardest one.
pub fn can_pack(loads: [Load], rooms: [i128]) -> Bool {
  claim terminates

  load = loads.last() else return true
  rest = loads[..loads.size - 1]
  var tried = List<Size>()
  for outlet in load.outlets {
    if load.watts > rooms[outlet] or tried.any(other => are_alike(rest, rooms, other, outlet)) {
      continue
    }

    // Most loads fit at the first try, and so don't pay for the count.
    if tried.size == 1 and is_too_much(loads, rooms) { return false }

    var left = copy rooms
    left[outlet] -= load.watts

    // allow(deep-input): It only goes as deep as one plan has power needs.
    if can_pack(rest, left) { return true }
    tried.push(outlet)
  }

  false
}

// Whether these loads couldn't tell the two outlets apart.
fn are_alike(loads: [Load], rooms: [i128], a: Size, b: Size) -> Bool {
  rooms[a] == rooms[b] and loads.all(load => load.outlets.has(a) == load.outlets.has(b))
}

// Whether counting shows that the hardest few loads can't fit, for any number of them. Watts show
// that 1,600 W won't go into 900 W. Whole loads show that three of 600 W won't go into two 1,000s.
fn is_too_much(loads: [Load], rooms: [i128]) -> Bool {
  var usable = List.filled(rooms.size, i128(0))
  for at, load in reverse loads {
    for outlet in load.outlets {
      if load.watts <= rooms[outlet] { usable[outlet] = rooms[outlet] }
    }

    for unit in [1, max(load.watts, 1)] {
      if loads[at..].sum(each => each.watts / unit) > usable.sum(room => room / unit) {
        return true
      }
    }
  }

  false
}
