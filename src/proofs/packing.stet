// The terms and lemmas behind the claims in packing.stet.
part of packing

pub spec fn Room.can_give(self, way: Int, watts: Int) -> Bool {
  0 <= way < @ways.size and 0 <= watts <= @watts and watts <= @ways[way]
}

pub spec fn Room.after(self, way: Int, watts: Int) -> Room {
  claim result.ways.size == @ways.size
  claim if @can_give(way, watts) {
    result.watts == @watts - watts and every at in 0..@ways.size {
      result.ways[at] == min(@watts - watts, @ways[at] - if at == way { watts } else { 0 })
    }
  }

  if not @can_give(way, watts) { return self }
  left = Watts(@watts - watts)
  Room {
    watts: left,
    ways: @ways.with_item_at(way, Watts(@ways[way] - watts)).map(each => Watts(min(left, each))),
  }
}

// The load either doesn't fit in the spot, or leaves no way to pack the rest.
spec fn is_dead_end(rest: [Load], rooms: [Room], load: Load, spot: Spot) -> Bool {
  not (takes(rooms, load, spot) and packs(rest, less(rooms, spot, load.watts)))
}

spec fn are_dead_ends(loads: [Load], rooms: [Room], spots: [Spot]) -> Bool {
  if loads.last() is some(load) {
    every spot in spots { is_dead_end(loads[..loads.size - 1], rooms, load, spot) }
  }
}

proof fn spots_change_places(rooms: [Room], a: Spot, b: Spot, watts: Int) {
  require has_room(rooms, a, watts), has_room(less(rooms, a, watts), b, watts)
  claim has_room(rooms, b, watts) and has_room(less(rooms, b, watts), a, watts)
  claim less(less(rooms, a, watts), b, watts) == less(less(rooms, b, watts), a, watts)
}

// If the second of two equal loads could use a spot, so could the first.
proof fn equal_loads_change_places(loads: [Load], rooms: [Room], tried: [Spot], spot: Spot) {
  require loads.size >= 2, loads[loads.size - 2] == loads[loads.size - 1]

  spec load = loads[loads.size - 1]

  require are_dead_ends(loads, rooms, tried), takes(rooms, load, spot)

  claim are_dead_ends(loads[..loads.size - 1], less(rooms, spot, load.watts), tried)

  left = less(rooms, spot, load.watts)
  prove every other in tried { is_dead_end(loads[..loads.size - 2], left, load, other) } by {
    if takes(left, load, other) {
      spots_change_places(rooms, spot, other, load.watts)

      // The same two spots, taken the other way round, have already been ruled out.
      prove is_dead_end(loads[..loads.size - 2], less(rooms, other, load.watts), load, spot)
    }
  }
}

spec fn renumbered(loads: [Load], cluster: [Size]) -> [Load] {
  load = loads.last() else return []
  rest = renumbered(loads[..loads.size - 1], cluster)
  if Size.of(cluster.size) is not none and every outlet in load.outlets { cluster.has(outlet) } {
    rest + [Load { ..load, outlets: load.outlets.filter_map(outlet => cluster.find(outlet)) }]
  } else {
    rest
  }
}

spec fn Room.is_within(self, other: Room) -> Bool {
  @watts <= other.watts
    and @ways.size == other.ways.size
    and every way in 0..@ways.size { @ways[way] <= other.ways[way] }
}

// `own` has the cluster's rooms, or more where a load from outside has taken some.
spec fn are_rooms_of(rooms: [Room], cluster: [Size], own: [Room]) -> Bool {
  own.size == cluster.size and every at, outlet in cluster {
    if outlet < rooms.size and cluster.find(outlet) == at { rooms[outlet].is_within(own[at]) }
  }
}

proof fn cluster_is_packed(loads: [Load], rooms: [Room], cluster: [Size], own: [Room]) {
  require are_rooms_of(rooms, cluster, own), Size.of(cluster.size) is not none
  claim if packs(loads, rooms) { packs(renumbered(loads, cluster), own) }
  decreases loads.size

  if loads.last() is some(load) {
    rest = loads[..loads.size - 1]
    prove every spot: Spot {
      if not is_dead_end(rest, rooms, load, spot) { packs(renumbered(loads, cluster), own) }
    } by {
      left = less(rooms, spot, load.watts)
      cluster_is_packed(rest, left, cluster, own)
      if cluster.find(spot.outlet) is some(at) {
        mine = Spot { ..spot, outlet: at }
        cluster_is_packed(rest, left, cluster, less(own, mine, load.watts))
      }
    }
  }
}

spec fn cant_tell_apart(loads: [Load], a: Size, b: Size) -> Bool {
  every load in loads { load.outlets.has(a) == load.outlets.has(b) }
}

// They're two like adapters on one outlet, or the same way into two like outlets.
spec fn are_twins(loads: [Load], rooms: [Room], a: Spot, b: Spot) -> Bool {
  a.outlet < rooms.size
    and b.outlet < rooms.size
    and if a.outlet == b.outlet {
      ways = rooms[a.outlet].ways
      a.way < ways.size and b.way < ways.size and ways[a.way] == ways[b.way]
    } else {
      a.way == b.way
        and rooms[a.outlet] == rooms[b.outlet]
        and cant_tell_apart(loads, a.outlet, b.outlet)
    }
}

spec fn swapped(at: Int, a: Int, b: Int) -> Int {
  if at == a { b } else if at == b { a } else { at }
}

proof fn swapping_outlets(loads: [Load], rooms: [Room], other: [Room], a: Size, b: Size) {
  require cant_tell_apart(loads, a, b), a < rooms.size, b < rooms.size, other.size == rooms.size
  require every outlet in 0..rooms.size { other[outlet] == rooms[swapped(outlet, a, b)] }
  claim if packs(loads, rooms) { packs(loads, other) }
  decreases loads.size

  if loads.last() is some(load) {
    rest = loads[..loads.size - 1]
    prove every spot: Spot {
      if not is_dead_end(rest, rooms, load, spot) { packs(loads, other) }
    } by {
      twin = Spot { ..spot, outlet: Size(swapped(spot.outlet, a, b)) }
      swapping_outlets(rest, less(rooms, spot, load.watts), less(other, twin, load.watts), a, b)
    }
  }
}

// The rooms are the same, but for two ways into one outlet that have changed places.
spec fn has_swapped_ways(rooms: [Room], other: [Room], outlet: Size, a: Size, b: Size) -> Bool {
  other.size == rooms.size
    and outlet < rooms.size
    and (every at in 0..rooms.size { at == outlet or other[at] == rooms[at] })
    and other[outlet].watts == rooms[outlet].watts
    and other[outlet].ways.size == rooms[outlet].ways.size
    and a < rooms[outlet].ways.size
    and b < rooms[outlet].ways.size
    and every way in 0..rooms[outlet].ways.size {
      other[outlet].ways[way] == rooms[outlet].ways[swapped(way, a, b)]
    }
}

proof fn swapping_ways(
  loads: [Load],
  rooms: [Room],
  other: [Room],
  outlet: Size,
  a: Size,
  b: Size,
) {
  require has_swapped_ways(rooms, other, outlet, a, b), (a > 0) == (b > 0)
  claim if packs(loads, rooms) { packs(loads, other) }
  decreases loads.size

  if loads.last() is some(load) {
    rest = loads[..loads.size - 1]
    prove every spot: Spot {
      if not is_dead_end(rest, rooms, load, spot) { packs(loads, other) }
    } by {
      twin = if spot.outlet == outlet {
        Spot { outlet, way: Size(swapped(spot.way, a, b)) }
      } else {
        spot
      }

      swapping_ways(
        rest,
        less(rooms, spot, load.watts),
        less(other, twin, load.watts),
        outlet,
        a,
        b,
      )
    }
  }
}

proof fn twins_fail_alike(rest: [Load], rooms: [Room], load: Load, a: Spot, b: Spot) {
  require are_twins(rest, rooms, a, b), takes(rooms, load, a), takes(rooms, load, b)
  require is_dead_end(rest, rooms, load, a)
  claim is_dead_end(rest, rooms, load, b)

  after_a = less(rooms, a, load.watts)
  after_b = less(rooms, b, load.watts)
  if a.outlet == b.outlet {
    swapping_ways(rest, after_b, after_a, a.outlet, a.way, b.way)
  } else {
    swapping_outlets(rest, after_b, after_a, a.outlet, b.outlet)
  }
}

// `usable` has the same outlets as `rooms`, with at least their watts.
spec fn are_opened(rooms: [Room], usable: [Room]) -> Bool {
  usable.size == rooms.size and every at in 0..rooms.size {
    rooms[at].watts <= usable[at].watts and rooms[at].ways.size == usable[at].ways.size
  }
}

spec fn is_open(rooms: [Room], usable: [Room], spot: Spot) -> Bool {
  has_room(rooms, spot, 0)
    and has_room(usable, spot, 0)
    and rooms[spot.outlet].ways[spot.way] <= usable[spot.outlet].ways[spot.way]
}

spec fn is_usable_by(load: Load, rooms: [Room], usable: [Room]) -> Bool {
  every spot: Spot {
    if takes(rooms, load, spot) { is_open(rooms, usable, spot) }
  }
}

// `usable` has the room of every way that one of these loads could take.
spec fn has_all_usable(loads: [Load], among: Among, rooms: [Room], usable: [Room]) -> Bool {
  are_opened(rooms, usable) and every load in loads {
    if among.has(load) { is_usable_by(load, rooms, usable) }
  }
}

spec fn fill(loads: [Load], among: Among, room: Int) -> Int {
  claim 0 <= result <= max(room, 0)

  load = loads.last() else return 0
  if room <= 0 { return 0 }
  rest = loads[..loads.size - 1]
  max(
    fill(rest, among, room),
    if among.has(load) and load.watts <= room {
      load.watts + fill(rest, among, room - load.watts)
    } else {
      0
    },
  )
}

// The notes are about `all` the loads, of which these are the first few.
spec fn Notes.are_for(self, all: [Load], loads: [Load]) -> Bool {
  loads.size <= all.size and loads == all[..loads.size] and every key, watts in @fills {
    key.0 <= all.size and watts == fill(all[..key.0], key.1, key.2)
  }
}

// Loads and rooms are counted in whole units of some watts, or by the watts that could fill them.
spec type Measure = units(Positive) | fill

spec fn Measure.of_load(self, load: Load) -> Int {
  if self is :units(unit) { load.watts / unit } else { load.watts }
}

spec fn Measure.of_room(self, loads: [Load], among: Among, watts: Int) -> Int {
  claim result >= 0

  if self is :units(unit) { max(watts, 0) / unit } else { fill(loads, among, watts) }
}

spec fn Measure.total(self, loads: [Load], among: Among) -> Int {
  loads.sum(load => if among.has(load) { @of_load(load) } else { 0 })
}

spec fn Measure.by_way(self, loads: [Load], room: Room, way: Int) -> Int {
  claim result >= 0

  if 0 <= way < room.ways.size { @of_room(loads, users_of(way), room.ways[way]) } else { 0 }
}

spec fn Measure.capacity(self, loads: [Load], among: Among, room: Room) -> Int {
  claim result >= 0

  min(
    @of_room(loads, among, room.watts),
    range_list(0, room.ways.size).sum(way => @by_way(loads, room, way)),
  )
}

// `left` is what the other loads have, of a room that was `whole`.
proof fn room_is_shared(measure: Measure, loads: [Load], among: Among, left: Int, whole: Int) {
  require loads.size > 0, 0 <= left <= whole

  spec load = loads[loads.size - 1]
  spec for_rest = measure.of_room(loads[..loads.size - 1], among, left)
  claim for_rest <= measure.of_room(loads, among, whole)
  claim if among.has(load) and left + load.watts <= whole {
    measure.of_load(load) + for_rest <= measure.of_room(loads, among, whole)
  }
}

proof fn fewer_loads_fill_less(measure: Measure, loads: [Load], among: Among, room: Room) {
  require loads.size > 0
  claim measure.capacity(loads[..loads.size - 1], among, room)
    <= measure.capacity(loads, among, room)
}

proof fn load_uses_capacity(measure: Measure, loads: [Load], among: Among, room: Room, way: Size) {
  require loads.size > 0

  spec load = loads[loads.size - 1]

  require among.has(load), load.is_adapted == (way > 0), room.can_give(way, load.watts)

  claim measure.of_load(load)
      + measure.capacity(loads[..loads.size - 1], among, room.after(way, load.watts))
    <= measure.capacity(loads, among, room)

  rest = loads[..loads.size - 1]
  left = room.after(way, load.watts)
  ways = range_list(0, room.ways.size)
  room_is_shared(measure, loads, among, left.watts, room.watts)
  prove every at in ways {
    measure.by_way(rest, left, at) + (if at == way { measure.of_load(load) } else { 0 })
      <= measure.by_way(loads, room, at)
  } by {
    room_is_shared(measure, loads, users_of(at), left.ways[at], room.ways[at])
  }

  sum_differs_at(
    ways,
    way,
    at => measure.by_way(rest, left, at),
    at => measure.by_way(rest, left, at) + if at == way { measure.of_load(load) } else { 0 },
  )
}

// The loads from a position on are no more than the usable rooms can bear, by either measure.
proof fn packed_loads_are_borne(
  loads: [Load],
  among: Among,
  rooms: [Room],
  usable: [Room],
  from: Int,
  measure: Measure,
) {
  require 0 <= from <= loads.size, has_all_usable(loads[from..], among, rooms, usable)

  spec is_borne = measure.total(loads[from..], among)
    <= usable.sum(room => measure.capacity(loads[from..], among, room))
  claim if packs(loads, rooms) { is_borne }

  decreases loads.size

  if from < loads.size {
    load = loads[loads.size - 1]
    rest = loads[..loads.size - 1]
    counted = loads[from..]
    prove every spot: Spot {
      if not is_dead_end(rest, rooms, load, spot) { is_borne }
    } by {
      left = if among.has(load) { less(usable, spot, load.watts) } else { usable }
      packed_loads_are_borne(rest, among, less(rooms, spot, load.watts), left, from, measure)
      last_load_is_borne(measure, counted, among, usable, spot)
    }
  }
}

proof fn last_load_is_borne(
  measure: Measure,
  loads: [Load],
  among: Among,
  usable: [Room],
  spot: Spot,
) {
  require loads.size > 0

  spec load = loads[loads.size - 1]
  spec rest = loads[..loads.size - 1]
  spec left = if among.has(load) { less(usable, spot, load.watts) } else { usable }

  require if among.has(load) { takes(usable, load, spot) }
  require measure.total(rest, among) <= left.sum(room => measure.capacity(rest, among, room))

  claim measure.total(loads, among) <= usable.sum(room => measure.capacity(loads, among, room))

  others = if among.has(load) { usable.without(spot.outlet) } else { usable }
  prove every room in others {
    measure.capacity(rest, among, room) <= measure.capacity(loads, among, room)
  } by {
    fewer_loads_fill_less(measure, loads, among, room)
  }

  if among.has(load) {
    load_uses_capacity(measure, loads, among, usable[spot.outlet], spot.way)
  }
}
