// The terms and lemmas behind the claims in outlet_sharing.stet.
part of outlet_sharing

pub spec fn Room.can_give(self, way: Int, watts: Int) -> Bool {
  0 <= way < @ways.size and 0 <= watts <= @watts and watts <= @ways[way]
}

pub spec fn Room.after(self, way: Int, watts: Int) -> Room {
  claim result.ways.size == @ways.size
  claim if @can_give(way, watts) {
    result.watts == @watts - watts and every at in 0..@ways.size {
      result.ways[at] == min(@watts - watts, @ways[at] - if at == way { watts } else { 0 })
    }
  }

  if not @can_give(way, watts) { return self }
  left = Watts(@watts - watts)
  Room {
    watts: left,
    ways: @ways.with_item_at(way, Watts(@ways[way] - watts)).map(each => Watts(min(left, each))),
  }
}

// The draw either doesn't fit in the spot, or leaves no way to place the rest.
spec fn is_dead_end(rest: [Draw], rooms: [Room], draw: Draw, spot: Spot) -> Bool {
  not (takes(rooms, draw, spot) and can_be_shared(rest, less(rooms, spot, draw.watts)))
}

spec fn are_dead_ends(draws: [Draw], rooms: [Room], spots: [Spot]) -> Bool {
  if draws.last() is some(draw) {
    every spot in spots { is_dead_end(draws[..draws.size - 1], rooms, draw, spot) }
  }
}

proof fn spots_change_places(rooms: [Room], a: Spot, b: Spot, watts: Int) {
  require has_room(rooms, a, watts), has_room(less(rooms, a, watts), b, watts)
  claim has_room(rooms, b, watts) and has_room(less(rooms, b, watts), a, watts)
  claim less(less(rooms, a, watts), b, watts) == less(less(rooms, b, watts), a, watts)
}

// If the second of two equal draws could use a spot, so could the first.
proof fn equal_draws_change_places(draws: [Draw], rooms: [Room], tried: [Spot], spot: Spot) {
  require draws.size >= 2, draws[draws.size - 2] == draws[draws.size - 1]

  spec draw = draws[draws.size - 1]

  require are_dead_ends(draws, rooms, tried), takes(rooms, draw, spot)

  claim are_dead_ends(draws[..draws.size - 1], less(rooms, spot, draw.watts), tried)

  left = less(rooms, spot, draw.watts)
  prove every other in tried { is_dead_end(draws[..draws.size - 2], left, draw, other) } by {
    if takes(left, draw, other) {
      spots_change_places(rooms, spot, other, draw.watts)

      // The same two spots, taken the other way round, have already been ruled out.
      prove is_dead_end(draws[..draws.size - 2], less(rooms, other, draw.watts), draw, spot)
    }
  }
}

spec fn renumbered(draws: [Draw], cluster: [Size]) -> [Draw] {
  draw = draws.last() else return []
  rest = renumbered(draws[..draws.size - 1], cluster)
  if Size.of(cluster.size) is not none and every outlet in draw.outlets { cluster.has(outlet) } {
    rest + [Draw { ..draw, outlets: draw.outlets.filter_map(outlet => cluster.find(outlet)) }]
  } else {
    rest
  }
}

spec fn Room.is_within(self, other: Room) -> Bool {
  @watts <= other.watts
    and @ways.size == other.ways.size
    and every way in 0..@ways.size { @ways[way] <= other.ways[way] }
}

// `own` has the cluster's rooms, or more where a draw from outside has taken some.
spec fn are_rooms_of(rooms: [Room], cluster: [Size], own: [Room]) -> Bool {
  own.size == cluster.size and every at, outlet in cluster {
    if outlet < rooms.size and cluster.find(outlet) == at { rooms[outlet].is_within(own[at]) }
  }
}

proof fn cluster_is_shared(draws: [Draw], rooms: [Room], cluster: [Size], own: [Room]) {
  require are_rooms_of(rooms, cluster, own), Size.of(cluster.size) is not none
  claim if can_be_shared(draws, rooms) { can_be_shared(renumbered(draws, cluster), own) }
  decreases draws.size

  if draws.last() is some(draw) {
    rest = draws[..draws.size - 1]
    prove every spot: Spot {
      if not is_dead_end(rest, rooms, draw, spot) { can_be_shared(renumbered(draws, cluster), own) }
    } by {
      left = less(rooms, spot, draw.watts)
      cluster_is_shared(rest, left, cluster, own)
      if cluster.find(spot.outlet) is some(at) {
        mine = Spot { ..spot, outlet: at }
        cluster_is_shared(rest, left, cluster, less(own, mine, draw.watts))
      }
    }
  }
}

spec fn cant_tell_apart(draws: [Draw], a: Size, b: Size) -> Bool {
  every draw in draws { draw.outlets.has(a) == draw.outlets.has(b) }
}

// They're two like adapters on one outlet, or the same way into two like outlets.
spec fn are_twins(draws: [Draw], rooms: [Room], a: Spot, b: Spot) -> Bool {
  a.outlet < rooms.size
    and b.outlet < rooms.size
    and if a.outlet == b.outlet {
      ways = rooms[a.outlet].ways
      a.way < ways.size and b.way < ways.size and ways[a.way] == ways[b.way]
    } else {
      a.way == b.way
        and rooms[a.outlet] == rooms[b.outlet]
        and cant_tell_apart(draws, a.outlet, b.outlet)
    }
}

spec fn swapped(at: Int, a: Int, b: Int) -> Int {
  if at == a { b } else if at == b { a } else { at }
}

proof fn swapping_outlets(draws: [Draw], rooms: [Room], other: [Room], a: Size, b: Size) {
  require cant_tell_apart(draws, a, b), a < rooms.size, b < rooms.size, other.size == rooms.size
  require every outlet in 0..rooms.size { other[outlet] == rooms[swapped(outlet, a, b)] }
  claim if can_be_shared(draws, rooms) { can_be_shared(draws, other) }
  decreases draws.size

  if draws.last() is some(draw) {
    rest = draws[..draws.size - 1]
    prove every spot: Spot {
      if not is_dead_end(rest, rooms, draw, spot) { can_be_shared(draws, other) }
    } by {
      twin = Spot { ..spot, outlet: Size(swapped(spot.outlet, a, b)) }
      swapping_outlets(rest, less(rooms, spot, draw.watts), less(other, twin, draw.watts), a, b)
    }
  }
}

// The rooms are the same, but for two ways into one outlet that have changed places.
spec fn has_swapped_ways(rooms: [Room], other: [Room], outlet: Size, a: Size, b: Size) -> Bool {
  other.size == rooms.size
    and outlet < rooms.size
    and (every at in 0..rooms.size { at == outlet or other[at] == rooms[at] })
    and other[outlet].watts == rooms[outlet].watts
    and other[outlet].ways.size == rooms[outlet].ways.size
    and a < rooms[outlet].ways.size
    and b < rooms[outlet].ways.size
    and every way in 0..rooms[outlet].ways.size {
      other[outlet].ways[way] == rooms[outlet].ways[swapped(way, a, b)]
    }
}

proof fn swapping_ways(
  draws: [Draw],
  rooms: [Room],
  other: [Room],
  outlet: Size,
  a: Size,
  b: Size,
) {
  require has_swapped_ways(rooms, other, outlet, a, b), (a > 0) == (b > 0)
  claim if can_be_shared(draws, rooms) { can_be_shared(draws, other) }
  decreases draws.size

  if draws.last() is some(draw) {
    rest = draws[..draws.size - 1]
    prove every spot: Spot {
      if not is_dead_end(rest, rooms, draw, spot) { can_be_shared(draws, other) }
    } by {
      twin = if spot.outlet == outlet {
        Spot { outlet, way: Size(swapped(spot.way, a, b)) }
      } else {
        spot
      }

      swapping_ways(
        rest,
        less(rooms, spot, draw.watts),
        less(other, twin, draw.watts),
        outlet,
        a,
        b,
      )
    }
  }
}

proof fn twins_fail_alike(rest: [Draw], rooms: [Room], draw: Draw, a: Spot, b: Spot) {
  require are_twins(rest, rooms, a, b), takes(rooms, draw, a), takes(rooms, draw, b)
  require is_dead_end(rest, rooms, draw, a)
  claim is_dead_end(rest, rooms, draw, b)

  after_a = less(rooms, a, draw.watts)
  after_b = less(rooms, b, draw.watts)
  if a.outlet == b.outlet {
    swapping_ways(rest, after_b, after_a, a.outlet, a.way, b.way)
  } else {
    swapping_outlets(rest, after_b, after_a, a.outlet, b.outlet)
  }
}

// `usable` has the same outlets as `rooms`, with at least their watts.
spec fn are_opened(rooms: [Room], usable: [Room]) -> Bool {
  usable.size == rooms.size and every at in 0..rooms.size {
    rooms[at].watts <= usable[at].watts and rooms[at].ways.size == usable[at].ways.size
  }
}

spec fn is_open(rooms: [Room], usable: [Room], spot: Spot) -> Bool {
  has_room(rooms, spot, 0)
    and has_room(usable, spot, 0)
    and rooms[spot.outlet].ways[spot.way] <= usable[spot.outlet].ways[spot.way]
}

spec fn is_usable_by(draw: Draw, rooms: [Room], usable: [Room]) -> Bool {
  every spot: Spot {
    if takes(rooms, draw, spot) { is_open(rooms, usable, spot) }
  }
}

// `usable` has the room of every way that one of these draws could take.
spec fn has_all_usable(draws: [Draw], among: Among, rooms: [Room], usable: [Room]) -> Bool {
  are_opened(rooms, usable) and every draw in draws {
    if among.has(draw) { is_usable_by(draw, rooms, usable) }
  }
}

spec fn fill(draws: [Draw], among: Among, room: Int) -> Int {
  claim 0 <= result <= max(room, 0)

  draw = draws.last() else return 0
  if room <= 0 { return 0 }
  rest = draws[..draws.size - 1]
  max(
    fill(rest, among, room),
    if among.has(draw) and draw.watts <= room {
      draw.watts + fill(rest, among, room - draw.watts)
    } else {
      0
    },
  )
}

// The notes are about `all` the draws, of which these are the first few.
spec fn Notes.are_for(self, all: [Draw], draws: [Draw]) -> Bool {
  draws.size <= all.size and draws == all[..draws.size] and every key, watts in @fills {
    key.0 <= all.size and watts == fill(all[..key.0], key.1, key.2)
  }
}

// Draws and rooms are counted in whole units of some watts, or by the watts that could fill them.
spec type Measure = units(Positive) | fill

spec fn Measure.of_draw(self, draw: Draw) -> Int {
  if self is :units(unit) { draw.watts / unit } else { draw.watts }
}

spec fn Measure.of_room(self, draws: [Draw], among: Among, watts: Int) -> Int {
  claim result >= 0

  if self is :units(unit) { max(watts, 0) / unit } else { fill(draws, among, watts) }
}

spec fn Measure.total(self, draws: [Draw], among: Among) -> Int {
  draws.sum(draw => if among.has(draw) { @of_draw(draw) } else { 0 })
}

spec fn Measure.by_way(self, draws: [Draw], room: Room, way: Int) -> Int {
  claim result >= 0

  if 0 <= way < room.ways.size { @of_room(draws, users_of(way), room.ways[way]) } else { 0 }
}

spec fn Measure.capacity(self, draws: [Draw], among: Among, room: Room) -> Int {
  claim result >= 0

  min(
    @of_room(draws, among, room.watts),
    range_list(0, room.ways.size).sum(way => @by_way(draws, room, way)),
  )
}

// `left` is what the other draws have, of a room that was `whole`.
proof fn room_is_shared(measure: Measure, draws: [Draw], among: Among, left: Int, whole: Int) {
  require draws.size > 0, 0 <= left <= whole

  spec draw = draws[draws.size - 1]
  spec for_rest = measure.of_room(draws[..draws.size - 1], among, left)
  claim for_rest <= measure.of_room(draws, among, whole)
  claim if among.has(draw) and left + draw.watts <= whole {
    measure.of_draw(draw) + for_rest <= measure.of_room(draws, among, whole)
  }
}

proof fn fewer_draws_fill_less(measure: Measure, draws: [Draw], among: Among, room: Room) {
  require draws.size > 0
  claim measure.capacity(draws[..draws.size - 1], among, room)
    <= measure.capacity(draws, among, room)
}

proof fn draw_uses_capacity(measure: Measure, draws: [Draw], among: Among, room: Room, way: Size) {
  require draws.size > 0

  spec draw = draws[draws.size - 1]

  require among.has(draw), draw.is_adapted == (way > 0), room.can_give(way, draw.watts)

  claim measure.of_draw(draw)
      + measure.capacity(draws[..draws.size - 1], among, room.after(way, draw.watts))
    <= measure.capacity(draws, among, room)

  rest = draws[..draws.size - 1]
  left = room.after(way, draw.watts)
  ways = range_list(0, room.ways.size)
  room_is_shared(measure, draws, among, left.watts, room.watts)
  prove every at in ways {
    measure.by_way(rest, left, at) + (if at == way { measure.of_draw(draw) } else { 0 })
      <= measure.by_way(draws, room, at)
  } by {
    room_is_shared(measure, draws, users_of(at), left.ways[at], room.ways[at])
  }

  sum_differs_at(
    ways,
    way,
    at => measure.by_way(rest, left, at),
    at => measure.by_way(rest, left, at) + if at == way { measure.of_draw(draw) } else { 0 },
  )
}

// The draws from a position on are no more than the usable rooms can bear, by either measure.
proof fn shared_draws_are_borne(
  draws: [Draw],
  among: Among,
  rooms: [Room],
  usable: [Room],
  from: Int,
  measure: Measure,
) {
  require 0 <= from <= draws.size, has_all_usable(draws[from..], among, rooms, usable)

  spec is_borne = measure.total(draws[from..], among)
    <= usable.sum(room => measure.capacity(draws[from..], among, room))
  claim if can_be_shared(draws, rooms) { is_borne }

  decreases draws.size

  if from < draws.size {
    draw = draws[draws.size - 1]
    rest = draws[..draws.size - 1]
    counted = draws[from..]
    prove every spot: Spot {
      if not is_dead_end(rest, rooms, draw, spot) { is_borne }
    } by {
      left = if among.has(draw) { less(usable, spot, draw.watts) } else { usable }
      shared_draws_are_borne(rest, among, less(rooms, spot, draw.watts), left, from, measure)
      last_draw_is_borne(measure, counted, among, usable, spot)
    }
  }
}

proof fn last_draw_is_borne(
  measure: Measure,
  draws: [Draw],
  among: Among,
  usable: [Room],
  spot: Spot,
) {
  require draws.size > 0

  spec draw = draws[draws.size - 1]
  spec rest = draws[..draws.size - 1]
  spec left = if among.has(draw) { less(usable, spot, draw.watts) } else { usable }

  require if among.has(draw) { takes(usable, draw, spot) }
  require measure.total(rest, among) <= left.sum(room => measure.capacity(rest, among, room))

  claim measure.total(draws, among) <= usable.sum(room => measure.capacity(draws, among, room))

  others = if among.has(draw) { usable.without(spot.outlet) } else { usable }
  prove every room in others {
    measure.capacity(rest, among, room) <= measure.capacity(draws, among, room)
  } by {
    fewer_draws_fill_less(measure, draws, among, room)
  }

  if among.has(draw) {
    draw_uses_capacity(measure, draws, among, usable[spot.outlet], spot.way)
  }
}
