// Shares some loads out among outlets, with at most one adapter in between.
part proofs/packing

import ../supplies { Positive, Watts }

// It has to go whole into one of these outlets, which are positions in a list of rooms. If it's
// adapted, it has to go through one of the adapters that are plugged in there.
pub data Load { watts: Watts, outlets: List<Size>, is_adapted: Bool = false }

// What an outlet has room for in all, and by each way into it. Way 0 goes straight in, and each of
// the others through an adapter.
pub data Room { watts: Watts, ways: List<Watts> }

pub data Spot { outlet: Size, way: Size }

// The last load fits in one of its spots, and the rest fit in what that leaves.
pub spec fn packs(loads: [Load], rooms: [Room]) -> Bool {
  load = loads.last() else return true
  any spot: Spot {
    takes(rooms, load, spot) and packs(loads[..loads.size - 1], less(rooms, spot, load.watts))
  }
}

pub spec fn takes(rooms: [Room], load: Load, spot: Spot) -> Bool {
  load.outlets.has(spot.outlet)
    and load.is_adapted == (spot.way > 0)
    and has_room(rooms, spot, load.watts)
}

pub spec fn has_room(rooms: [Room], spot: Spot, watts: Int) -> Bool {
  spot.outlet < rooms.size and rooms[spot.outlet].can_give(spot.way, watts)
}

pub spec fn less(rooms: [Room], spot: Spot, watts: Int) -> [Room] {
  if has_room(rooms, spot, watts) {
    rooms.with_item_at(spot.outlet, rooms[spot.outlet].after(spot.way, watts))
  } else {
    rooms
  }
}

// `packed` has a spot for each load.
pub type Packing = packed(List<Spot>) | too_much | undecided

// The last load is placed first, so it's quickest if that's the hardest one. It gives up on a group
// of outlets once it has stopped to count `patience` times.
pub fn pack(loads: [Load], rooms: [Room], patience: Int) -> Packing {
  claim if result is :too_much { not packs(loads, rooms) }
  claim terminates

  var spots = loads.map(_ => Spot { outlet: 0, way: 0 }), is_decided = true
  for cluster in clusters(loads) {
    var notes = Notes { patience }
    its_loads = loads_on(loads, cluster)
    its_rooms = cluster.map(at => rooms[at])
    if not place_all(its_loads, its_rooms, [], edit notes, proof_only(its_loads)) {
      proof cluster_is_packed(loads, rooms, cluster, its_rooms)
      return :too_much
    }

    if notes.patience < 0 {
      is_decided = false
      continue
    }

    for at, load in reverse loads {
      if load.is_within(cluster) {
        spot = notes.spots.pop() else panic("each of the cluster's loads was placed")
        spots[at] = Spot { ..spot, outlet: cluster[spot.outlet] }
      }
    }
  }

  if is_decided { :packed(spots) } else { :undecided }
}

// Groups the outlets so that no load has a choice between groups. Each is packed by itself, or else
// one's spare watts would hide another's lack of them.
fn clusters(loads: [Load]) -> List<List<Size>> {
  var found = List<List<Size>>()
  for load in loads {
    if found.any(cluster => load.is_within(cluster)) { continue }
    joined = found.filter(cluster => load.outlets.any(outlet => cluster.has(outlet)))
    found.retain(cluster => not joined.has(cluster))
    found.push(Set.of(joined.flat_map(cluster => cluster) + load.outlets).keys())
  }

  found
}

// The loads that have to go into this cluster, with their outlets as positions in it.
fn loads_on(loads: [Load], cluster: [Size]) -> List<Load> {
  claim result == renumbered(loads, cluster)

  var found = List<Load>()
  for at, load in loads {
    invariant found == renumbered(loads[..at], cluster)

    if load.is_within(cluster) {
      found.push(Load { ..load, outlets: load.outlets.filter_map(outlet => cluster.find(outlet)) })
    }
  }

  found
}

fn Load.is_within(self, cluster: [Size]) -> Bool { @outlets.all(outlet => cluster.has(outlet)) }

fn Load.fits(self, room: Room, way: Size) -> Bool {
  @is_adapted == (way > 0) and @watts <= room.ways[way] and @watts <= room.watts
}

// No way is left with more than the outlet, so adapters that it can no longer fill come out alike.
fn Room.with_load(self, way: Size, watts: Watts) -> Room {
  proved require @can_give(way, watts)
  claim result == @after(way, watts)

  left = @watts - watts
  ways: List<Watts> = List.filled_by(@ways.size, at => {
    Watts(min(left, @ways[at] - if at == way { watts } else { 0 }))
  })

  Room { watts: left, ways }
}

// Which loads a count is of.
type Among = all | direct | adapted

fn Among.has(self, load: Load) -> Bool { self == :all or (self == :adapted) == load.is_adapted }

fn users_of(way: Int) -> Among {
  if way == 0 { :direct } else { :adapted }
}

// `fills` has the answers of best_fill so far. `spots` has those of the loads, once all are placed.
data Notes {
  patience: Int,
  has_backtracked: Bool = false,
  fills: Map<(Size, Among, Watts), Watts> = Map(),
  spots: List<Spot> = [],
}

// The last load is known to lead nowhere in the spots that are `ruled_out`. It also returns true if
// its patience runs out.
fn place_all(
  loads: [Load],
  rooms: [Room],
  ruled_out: [Spot],
  edit notes: Notes,
  all: ProofOnly<[Load]>,
) -> Bool {
  proved require notes.are_for(all, loads) and are_dead_ends(loads, rooms, ruled_out)
  claim notes.are_for(all, loads) and if not result { not packs(loads, rooms) }
  claim terminates
  decreases loads.size

  load = loads.last() else return true
  rest = loads[..loads.size - 1]
  var tried = copy ruled_out, is_counted = false
  spots = spots_for(load, rooms)
  for done, spot in spots {
    invariant notes.are_for(all, loads) and are_dead_ends(loads, rooms, tried)
    invariant every each in spots[..done] { tried.has(each) }

    if tried.has(spot) { continue }
    if spots[..done].first_where(other => are_alike(rest, rooms, other, spot)) is some(twin) {
      proof twins_fail_alike(rest, rooms, load, twin, spot)
      tried.push(spot)
      continue
    }

    // Most loads fit at the first try, and so don't pay for the count.
    if notes.has_backtracked and not is_counted {
      if is_too_much(loads, rooms, edit notes, all) { return false }
      is_counted = true
      notes.patience -= 1
      if notes.patience < 0 { return true }
    }

    var left = copy rooms
    left[spot.outlet] = rooms[spot.outlet].with_load(spot.way, load.watts)

    // An equal load would only repeat what this one has tried, with the two changing places.
    repeats = if rest.last() == load { tried[..] } else { tried[..0] }

    // So those spots are dead ends for it too.
    prove are_dead_ends(rest, left, repeats) by {
      if rest.last() == load { equal_loads_change_places(loads, rooms, tried, spot) }
    }

    // allow(deep-input): It only goes as deep as one plan has power needs.
    if place_all(rest, left, repeats, edit notes, all) {
      notes.spots.push(spot)
      return true
    }

    tried.push(spot)
    notes.has_backtracked = true
  }

  false
}

fn spots_for(load: Load, rooms: [Room]) -> List<Spot> {
  claim every spot: Spot { result.has(spot) == takes(rooms, load, spot) }

  var spots = List<Spot>()
  for done, outlet in load.outlets {
    for way in 0..rooms[outlet].ways.size {
      invariant every spot: Spot {
        spots.has(spot)
          == (takes(rooms, load, spot)
            and (load.outlets[..done].has(spot.outlet)
              or (spot.outlet == outlet and spot.way < way)))
      }

      if load.fits(rooms[outlet], way) { spots.push(Spot { outlet, way }) }
    }
  }

  spots
}

// Whether these loads couldn't tell apart two spots that one load could take.
fn are_alike(loads: [Load], rooms: [Room], a: Spot, b: Spot) -> Bool {
  claim if result { are_twins(loads, rooms, a, b) }

  if a.outlet == b.outlet {
    return rooms[a.outlet].ways[a.way] == rooms[a.outlet].ways[b.way]
  }

  a.way == b.way
    and rooms[a.outlet] == rooms[b.outlet]
    and loads.all(load => load.outlets.has(a.outlet) == load.outlets.has(b.outlet))
}

// Loads of two kinds are also counted apart, or else the room that only one can use would hide the
// other's lack of it.
fn is_too_much(loads: [Load], rooms: [Room], edit notes: Notes, all: ProofOnly<[Load]>) -> Bool {
  proved require notes.are_for(all, loads)
  claim notes.are_for(all, loads) and if result { not packs(loads, rooms) }

  has_direct = loads.any(load => not load.is_adapted)
  has_adapted = loads.any(load => load.is_adapted)
  (has_direct and has_adapted and count_fails(loads, :all, rooms, edit notes, all))
    or (has_adapted and count_fails(loads, :adapted, rooms, edit notes, all))
    or (has_direct and count_fails(loads, :direct, rooms, edit notes, all))
}

// Whether counting shows that the hardest few loads can't fit, for any number of them. Watts show
// that 1,600 W won't go into 900 W. Whole loads show that three of 600 W won't go into two 1,000s.
fn count_fails(
  loads: [Load],
  among: Among,
  rooms: [Room],
  edit notes: Notes,
  all: ProofOnly<[Load]>,
) -> Bool {
  proved require notes.are_for(all, loads)
  claim notes.are_for(all, loads) and if result { not packs(loads, rooms) }

  var usable = rooms.map(room => Room { ..room, ways: room.ways.map(_ => Watts(0)) })
  for at, load in reverse loads {
    invariant has_all_usable(loads[at..], among, rooms, usable)

    if not among.has(load) { continue }
    open_up(edit usable, load, rooms)
    unit = max(load.watts, 1)
    if outnumber(loads[at..], among, usable, 1) or outnumber(loads[at..], among, usable, unit) {
      proof packed_loads_are_borne(loads, among, rooms, usable, at, :units(1))
      proof packed_loads_are_borne(loads, among, rooms, usable, at, :units(unit))
      return true
    }
  }

  var filled: i128 = 0
  for at, room in usable {
    invariant notes.are_for(all, loads)
      and filled == usable[..at].sum(each => Measure.fill.capacity(loads, among, each))

    filled += fill_of(loads, among, room, edit notes, all)
  }

  proof packed_loads_are_borne(loads, among, rooms, usable, 0, :fill)
  loads.sum(load => if among.has(load) { i128(load.watts) } else { 0 }) > filled
}

// Gives its room to each way that this load could take.
fn open_up(edit usable: List<Room>, load: Load, rooms: [Room]) {
  proved require are_opened(rooms, usable)
  claim are_opened(rooms, usable) and is_usable_by(load, rooms, usable)
  claim every spot: Spot {
    if is_open(rooms, old usable, spot) { is_open(rooms, usable, spot) }
  }

  for done, outlet in load.outlets {
    for way, watts in rooms[outlet].ways {
      invariant are_opened(rooms, usable) and every spot: Spot {
        if is_open(rooms, old usable, spot)
            or (takes(rooms, load, spot)
              and (load.outlets[..done].has(spot.outlet)
                or (spot.outlet == outlet and spot.way < way))) {
          is_open(rooms, usable, spot)
        }
      }

      if load.fits(rooms[outlet], way) { usable[outlet].ways[way] = watts }
    }
  }
}

// Whether the loads have more whole units of this many watts than the rooms do.
fn outnumber(loads: [Load], among: Among, rooms: [Room], unit: Positive) -> Bool {
  claim result
    == (Measure.units(unit).total(loads, among)
      > rooms.sum(room => Measure.units(unit).capacity(loads, among, room)))

  loads.sum(load => if among.has(load) { i128(load.watts / unit) } else { 0 })
    > rooms.sum(room => min(i128(room.watts / unit), room.ways.sum(watts => i128(watts / unit))))
}

// The most that these loads could put on an outlet, by all of its ways.
fn fill_of(
  loads: [Load],
  among: Among,
  room: Room,
  edit notes: Notes,
  all: ProofOnly<[Load]>,
) -> i128 {
  proved require notes.are_for(all, loads)
  claim notes.are_for(all, loads) and result == Measure.fill.capacity(loads, among, room)

  var by_ways: i128 = 0
  for way, watts in room.ways {
    by_ways += best_fill(loads, users_of(way), watts, edit notes, all)
  }

  min(by_ways, i128(best_fill(loads, among, room.watts, edit notes, all)))
}

// The most watts that some of these loads add up to, within this room. The rest of it is wasted.
fn best_fill(
  loads: [Load],
  among: Among,
  room: Watts,
  edit notes: Notes,
  all: ProofOnly<[Load]>,
) -> Watts {
  proved require notes.are_for(all, loads)
  claim notes.are_for(all, loads) and result == fill(loads, among, room)
  claim terminates
  decreases loads.size

  load = loads.last() else return 0
  if room == 0 { return 0 }
  if notes.fills.get((loads.size, among, room)) is some(known) { return known }

  rest = loads[..loads.size - 1]

  // allow(deep-input): It goes no deeper than place_all.
  var best: Watts = if among.has(load) and load.watts <= room {
    load.watts + best_fill(rest, among, room - load.watts, edit notes, all)
  } else {
    0
  }

  if best < room {
    best = max(best, best_fill(rest, among, room, edit notes, all))
  }

  notes.fills[(loads.size, among, room)] = best
  best
}
