// Says whether some loads can be shared out among outlets, with no adapters in between.
part proofs/packing

// It has to go whole into one of these outlets, which are positions in a list of rooms.
pub data Load { watts: i128, outlets: List<Size> } where watts >= 0

// The last load fits in one of its outlets, and the rest fit in what that leaves.
pub spec fn packs(loads: [Load], rooms: [i128]) -> Bool {
  load = loads.last() else return true
  any outlet in load.outlets {
    outlet < rooms.size
      and load.watts <= rooms[outlet]
      and packs(loads[..loads.size - 1], less(rooms, outlet, load.watts))
  }
}

pub spec fn less(rooms: [i128], outlet: Int, watts: Int) -> [i128] {
  if 0 <= outlet < rooms.size and 0 <= watts <= rooms[outlet] {
    rooms.with_item_at(outlet, i128(rooms[outlet] - watts))
  } else {
    rooms
  }
}

// The last load is placed first, so it's quickest if that's the hardest one.
pub fn can_pack(loads: [Load], rooms: [i128]) -> Bool {
  claim if not result { not packs(loads, rooms) }
  claim terminates

  for cluster in clusters(loads) {
    var notes = Notes {}
    its_loads = loads_on(loads, cluster)
    if not place_all(
      its_loads,
      cluster.map(at => rooms[at]),
      [],
      edit notes,
      proof_only(its_loads),
    ) {
      proof cluster_is_packed(loads, rooms, cluster, cluster.map(at => rooms[at]))
      return false
    }
  }

  true
}

// Groups the outlets so that no load has a choice between groups. Each is packed by itself, or else
// one's spare watts would hide another's lack of them.
fn clusters(loads: [Load]) -> List<List<Size>> {
  var found = List<List<Size>>()
  for load in loads {
    joined = found.filter(cluster => load.outlets.any(outlet => cluster.has(outlet)))
    found.retain(cluster => not joined.has(cluster))
    found.push(Set.of(joined.flat_map(cluster => cluster) + load.outlets).keys())
  }

  found
}

// The loads that have to go into this cluster, with their outlets as positions in it.
fn loads_on(loads: [Load], cluster: [Size]) -> List<Load> {
  claim result == renumbered(loads, cluster)

  var found = List<Load>()
  for at, load in loads {
    invariant found == renumbered(loads[..at], cluster)

    if load.outlets.all(outlet => cluster.has(outlet)) {
      found.push(Load { ..load, outlets: load.outlets.filter_map(outlet => cluster.find(outlet)) })
    }
  }

  found
}

// `fills` has the answers of best_fill so far, by the number of loads and the room.
data Notes { has_backtracked: Bool = false, fills: Map<(Size, i128), i128> = Map() }

// The last load is known to lead nowhere in the outlets that are `ruled_out`.
fn place_all(
  loads: [Load],
  rooms: [i128],
  ruled_out: [Size],
  edit notes: Notes,
  all: ProofOnly<[Load]>,
) -> Bool {
  proved require notes.are_for(all, loads) and are_dead_ends(loads, rooms, ruled_out)
  claim notes.are_for(all, loads) and if not result { not packs(loads, rooms) }
  claim terminates
  decreases loads.size

  load = loads.last() else return true
  rest = loads[..loads.size - 1]
  var tried = copy ruled_out, is_counted = false
  for outlet in load.outlets {
    invariant notes.are_for(all, loads) and are_dead_ends(loads, rooms, tried)

    if load.watts > rooms[outlet] or tried.has(outlet) { continue }
    if tried.first_where(other => are_alike(rest, rooms, other, outlet)) is some(twin) {
      proof twins_fail_alike(rest, rooms, twin, outlet, load.watts)
      tried.push(outlet)
      continue
    }

    // Most loads fit at the first try, and so don't pay for the count.
    if notes.has_backtracked and not is_counted {
      if is_too_much(loads, rooms, edit notes, all) { return false }
      is_counted = true
    }

    var left = copy rooms
    left[outlet] -= load.watts

    // An equal load would only repeat what this one has tried, with the two changing places.
    repeats = if rest.last() == load { tried[..] } else { tried[..0] }

    // So those outlets are dead ends for it too.
    prove are_dead_ends(rest, left, repeats) by {
      if rest.last() == load { equal_loads_change_places(loads, rooms, tried, outlet) }
    }

    // allow(deep-input): It only goes as deep as one plan has power needs.
    if place_all(rest, left, repeats, edit notes, all) { return true }
    tried.push(outlet)
    notes.has_backtracked = true
  }

  false
}

// Whether these loads couldn't tell the two outlets apart.
fn are_alike(loads: [Load], rooms: [i128], a: Size, b: Size) -> Bool {
  claim if result {
    cant_tell_apart(loads, a, b) and a < rooms.size and b < rooms.size and rooms[a] == rooms[b]
  }

  rooms[a] == rooms[b] and loads.all(load => load.outlets.has(a) == load.outlets.has(b))
}

// Whether counting shows that the hardest few loads can't fit, for any number of them. Watts show
// that 1,600 W won't go into 900 W. Whole loads show that three of 600 W won't go into two 1,000s.
fn is_too_much(loads: [Load], rooms: [i128], edit notes: Notes, all: ProofOnly<[Load]>) -> Bool {
  proved require notes.are_for(all, loads)
  claim notes.are_for(all, loads) and if result { not packs(loads, rooms) }

  var usable = List.filled(rooms.size, i128(0))
  for at, load in reverse loads {
    for done, outlet in load.outlets {
      invariant has_all_usable(loads[at + 1..], rooms, usable)
      invariant every each in load.outlets[..done] {
        each < rooms.size and if load.watts <= rooms[each] { rooms[each] <= usable[each] }
      }

      if load.watts <= rooms[outlet] { usable[outlet] = rooms[outlet] }
    }

    if outnumber(loads[at..], usable, 1) or outnumber(loads[at..], usable, max(load.watts, 1)) {
      proof packed_loads_are_few(loads, rooms, usable, at, 1)
      proof packed_loads_are_few(loads, rooms, usable, at, max(load.watts, 1))
      return true
    }
  }

  var filled: i128 = 0
  for at, room in usable {
    invariant notes.are_for(all, loads) and filled == usable[..at].sum(each => fill(loads, each))

    filled += best_fill(loads, room, edit notes, all)
  }

  proof packed_loads_fill_rooms(loads, rooms, usable)
  loads.sum(load => load.watts) > filled
}

// The most watts that some of these loads add up to, within this room. The rest of it is wasted.
fn best_fill(loads: [Load], room: i128, edit notes: Notes, all: ProofOnly<[Load]>) -> i128 {
  proved require notes.are_for(all, loads)
  claim notes.are_for(all, loads) and result == fill(loads, room)
  claim terminates
  decreases loads.size

  load = loads.last() else return 0
  if room <= 0 { return 0 }
  if notes.fills.get((loads.size, room)) is some(known) { return known }

  rest = loads[..loads.size - 1]

  // allow(deep-input): It goes no deeper than place_all.
  var best = if load.watts <= room {
    load.watts + best_fill(rest, room - load.watts, edit notes, all)
  } else {
    0
  }

  if best < room { best = max(best, best_fill(rest, room, edit notes, all)) }
  notes.fills[(loads.size, room)] = best
  best
}

// Whether the loads have more whole units of this many watts than the rooms do.
fn outnumber(loads: [Load], rooms: [i128], unit: i128) -> Bool {
  require unit >= 1
  claim result == (units_wanted(loads, unit) > units_in(rooms, unit))

  loads.sum(load => load.watts / unit) > rooms.sum(room => room / unit)
}
