// The terms and lemmas behind the claims in packing.stet.
part of packing

// A load of this size either doesn't fit in the outlet, or leaves no way to pack the rest.
spec fn is_dead_end(rest: [Load], rooms: [i128], outlet: Size, watts: Int) -> Bool {
  not (outlet < rooms.size and watts <= rooms[outlet] and packs(rest, less(rooms, outlet, watts)))
}

spec fn are_dead_ends(loads: [Load], rooms: [i128], outlets: [Size]) -> Bool {
  if loads.last() is some(load) {
    every outlet in outlets {
      is_dead_end(loads[..loads.size - 1], rooms, outlet, load.watts)
    }
  }
}

// If the second of two equal loads could use an outlet, so could the first.
proof fn equal_loads_change_places(loads: [Load], rooms: [i128], tried: [Size], outlet: Size) {
  require loads.size >= 2, loads[loads.size - 2] == loads[loads.size - 1]

  spec load = loads[loads.size - 1]

  require are_dead_ends(loads, rooms, tried), load.outlets.has(outlet)
  require outlet < rooms.size, load.watts <= rooms[outlet]

  claim are_dead_ends(loads[..loads.size - 1], less(rooms, outlet, load.watts), tried)

  left = less(rooms, outlet, load.watts)
  prove every other in tried {
    is_dead_end(loads[..loads.size - 2], left, other, load.watts)
  } by {
    if other < rooms.size and load.watts <= left[other] {
      prove less(left, other, load.watts)
        == less(less(rooms, other, load.watts), outlet, load.watts)
      prove not packs(loads[..loads.size - 1], less(rooms, other, load.watts))
      prove is_dead_end(loads[..loads.size - 2], less(rooms, other, load.watts), outlet, load.watts)
    }
  }
}

spec fn renumbered(loads: [Load], cluster: [Size]) -> [Load] {
  load = loads.last() else return []
  rest = renumbered(loads[..loads.size - 1], cluster)
  if Size.of(cluster.size) is not none and every outlet in load.outlets { cluster.has(outlet) } {
    rest + [Load { ..load, outlets: load.outlets.filter_map(outlet => cluster.find(outlet)) }]
  } else {
    rest
  }
}

// `own` has the cluster's rooms, or more where a load from outside has taken some.
proof fn cluster_is_packed(loads: [Load], rooms: [i128], cluster: [Size], own: [i128]) {
  require own.size == cluster.size
  require every at, outlet in cluster {
    if outlet < rooms.size and cluster.find(outlet) == at { rooms[outlet] <= own[at] }
  }

  claim if packs(loads, rooms) { packs(renumbered(loads, cluster), own) }
  decreases loads.size

  if loads.last() is some(load) {
    rest = loads[..loads.size - 1]
    if load.outlets.first_where(each => not is_dead_end(rest, rooms, each, load.watts))
        is some(outlet) {
      left = less(rooms, outlet, load.watts)
      cluster_is_packed(rest, left, cluster, own)
      if cluster.find(outlet) is some(at) {
        cluster_is_packed(rest, left, cluster, less(own, at, load.watts))
      }
    }
  }
}

spec fn cant_tell_apart(loads: [Load], a: Size, b: Size) -> Bool {
  every load in loads { load.outlets.has(a) == load.outlets.has(b) }
}

spec fn swapped(outlet: Int, a: Int, b: Int) -> Int {
  if outlet == a { b } else if outlet == b { a } else { outlet }
}

proof fn swapping_keeps_packing(loads: [Load], rooms: [i128], other: [i128], a: Size, b: Size) {
  require cant_tell_apart(loads, a, b), a < rooms.size, b < rooms.size, other.size == rooms.size
  require every outlet in 0..rooms.size { other[outlet] == rooms[swapped(outlet, a, b)] }
  claim if packs(loads, rooms) { packs(loads, other) }
  decreases loads.size

  if loads.last() is some(load) {
    rest = loads[..loads.size - 1]
    if load.outlets.first_where(each => not is_dead_end(rest, rooms, each, load.watts))
        is some(outlet) {
      twin = swapped(outlet, a, b)
      swapping_keeps_packing(
        rest,
        less(rooms, outlet, load.watts),
        less(other, twin, load.watts),
        a,
        b,
      )
    }
  }
}

proof fn twins_fail_alike(rest: [Load], rooms: [i128], a: Size, b: Size, watts: Int) {
  require cant_tell_apart(rest, a, b), a < rooms.size, b < rooms.size, rooms[a] == rooms[b]
  require is_dead_end(rest, rooms, a, watts)
  claim is_dead_end(rest, rooms, b, watts)

  swapping_keeps_packing(rest, less(rooms, b, watts), less(rooms, a, watts), a, b)
}

// `usable` has the room of every outlet that one of these loads could go into.
spec fn has_all_usable(loads: [Load], rooms: [i128], usable: [i128]) -> Bool {
  usable.size == rooms.size and (every room in usable { room >= 0 }) and every load in loads {
    every outlet in load.outlets {
      if outlet < rooms.size and load.watts <= rooms[outlet] { rooms[outlet] <= usable[outlet] }
    }
  }
}

spec fn units_wanted(loads: [Load], unit: Int) -> Int {
  loads.sum(load => load.watts / max(unit, 1))
}

spec fn units_in(rooms: [i128], unit: Int) -> Int { rooms.sum(room => room / max(unit, 1)) }

proof fn parts_have_no_more_units(whole: Int, some_of_it: Int, unit: Int) {
  require 0 <= some_of_it <= whole, unit >= 1
  claim some_of_it / unit + (whole - some_of_it) / unit <= whole / unit
}

proof fn packed_loads_are_few(loads: [Load], rooms: [i128], usable: [i128], from: Int, unit: Int) {
  require 0 <= from <= loads.size, unit >= 1, has_all_usable(loads[from..], rooms, usable)
  claim if packs(loads, rooms) { units_wanted(loads[from..], unit) <= units_in(usable, unit) }
  decreases loads.size

  if from < loads.size {
    load = loads[loads.size - 1]
    rest = loads[..loads.size - 1]
    if load.outlets.first_where(each => not is_dead_end(rest, rooms, each, load.watts))
        is some(outlet) {
      left = less(usable, outlet, load.watts)
      packed_loads_are_few(rest, less(rooms, outlet, load.watts), left, from, unit)
      parts_have_no_more_units(usable[outlet], load.watts, unit)
    }
  }
}

spec fn fill(loads: [Load], room: Int) -> Int {
  claim 0 <= result <= max(room, 0)

  load = loads.last() else return 0
  if room <= 0 { return 0 }
  rest = loads[..loads.size - 1]
  max(
    fill(rest, room),
    if load.watts <= room { load.watts + fill(rest, room - load.watts) } else { 0 },
  )
}

// The notes are about `all` the loads, of which these are the first few.
spec fn Notes.are_for(self, all: [Load], loads: [Load]) -> Bool {
  loads.size <= all.size
    and loads == all[..loads.size]
    and every key, watts in @fills { key.0 <= all.size and watts == fill(all[..key.0], key.1) }
}

proof fn packed_loads_fill_rooms(loads: [Load], rooms: [i128], usable: [i128]) {
  require has_all_usable(loads, rooms, usable)
  claim if packs(loads, rooms) {
    loads.sum(load => load.watts) <= usable.sum(room => fill(loads, room))
  }

  decreases loads.size

  if loads.last() is some(load) {
    rest = loads[..loads.size - 1]
    if load.outlets.first_where(each => not is_dead_end(rest, rooms, each, load.watts))
        is some(outlet) {
      packed_loads_fill_rooms(
        rest,
        less(rooms, outlet, load.watts),
        less(usable, outlet, load.watts),
      )
      sum_le(usable.without(outlet), room => fill(rest, room), room => fill(loads, room))
    }
  }
}
