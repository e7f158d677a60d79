// The terms and lemmas behind the claims in packing.stet.
part of packing

// A load of this size either doesn't fit in the outlet, or leaves no way to pack the rest.
spec fn is_dead_end(rest: [Load], rooms: [i128], outlet: Size, watts: Int) -> Bool {
  not (outlet < rooms.size and watts <= rooms[outlet] and packs(rest, less(rooms, outlet, watts)))
}

spec fn cant_tell_apart(loads: [Load], a: Size, b: Size) -> Bool {
  every load in loads { load.outlets.has(a) == load.outlets.has(b) }
}

spec fn swapped(outlet: Int, a: Int, b: Int) -> Int {
  if outlet == a { b } else if outlet == b { a } else { outlet }
}

proof fn swapping_keeps_packing(loads: [Load], rooms: [i128], other: [i128], a: Size, b: Size) {
  require cant_tell_apart(loads, a, b), a < rooms.size, b < rooms.size, other.size == rooms.size
  require every outlet in 0..rooms.size { other[outlet] == rooms[swapped(outlet, a, b)] }
  claim if packs(loads, rooms) { packs(loads, other) }
  decreases loads.size

  if loads.last() is some(load) {
    rest = loads[..loads.size - 1]
    if load.outlets.first_where(each => not is_dead_end(rest, rooms, each, load.watts))
        is some(outlet) {
      twin = swapped(outlet, a, b)
      swapping_keeps_packing(
        rest,
        less(rooms, outlet, load.watts),
        less(other, twin, load.watts),
        a,
        b,
      )
    }
  }
}

proof fn twins_fail_alike(rest: [Load], rooms: [i128], a: Size, b: Size, watts: Int) {
  require cant_tell_apart(rest, a, b), a < rooms.size, b < rooms.size, rooms[a] == rooms[b]
  require is_dead_end(rest, rooms, a, watts)
  claim is_dead_end(rest, rooms, b, watts)

  swapping_keeps_packing(rest, less(rooms, b, watts), less(rooms, a, watts), a, b)
}

// `usable` has the room of every outlet that one of these loads could go into.
spec fn has_all_usable(loads: [Load], rooms: [i128], usable: [i128]) -> Bool {
  usable.size == rooms.size and (every room in usable { room >= 0 }) and every load in loads {
    every outlet in load.outlets {
      if outlet < rooms.size and load.watts <= rooms[outlet] { rooms[outlet] <= usable[outlet] }
    }
  }
}

spec fn units_wanted(loads: [Load], unit: Int) -> Int {
  loads.sum(load => load.watts / max(unit, 1))
}

spec fn units_in(rooms: [i128], unit: Int) -> Int { rooms.sum(room => room / max(unit, 1)) }

proof fn parts_have_no_more_units(whole: Int, some_of_it: Int, unit: Int) {
  require 0 <= some_of_it <= whole, unit >= 1
  claim some_of_it / unit + (whole - some_of_it) / unit <= whole / unit
}

proof fn packed_loads_are_few(loads: [Load], rooms: [i128], usable: [i128], from: Int, unit: Int) {
  require 0 <= from <= loads.size, unit >= 1, has_all_usable(loads[from..], rooms, usable)
  claim if packs(loads, rooms) { units_wanted(loads[from..], unit) <= units_in(usable, unit) }
  decreases loads.size

  if from < loads.size {
    load = loads[loads.size - 1]
    rest = loads[..loads.size - 1]
    if load.outlets.first_where(each => not is_dead_end(rest, rooms, each, load.watts))
        is some(outlet) {
      left = less(usable, outlet, load.watts)
      packed_loads_are_few(rest, less(rooms, outlet, load.watts), left, from, unit)
      parts_have_no_more_units(usable[outlet], load.watts, unit)
    }
  }
}
