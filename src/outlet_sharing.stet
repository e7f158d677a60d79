// Shares some draws of power out among outlets, with at most one adapter in between.
part proofs/outlet_sharing

import ../supplies { Positive, Watts }

// It has to go whole into one of these outlets, which are positions in a list of rooms. If it's
// adapted, it has to go through one of the adapters that are plugged in there.
pub data Draw { watts: Watts, outlets: List<Size>, is_adapted: Bool = false }

// What an outlet has room for in all, and by each way into it. Way 0 goes straight in, and each of
// the others through an adapter.
pub data Room { watts: Watts, ways: List<Watts> }

pub data Spot { outlet: Size, way: Size }

// The last draw fits in one of its spots, and the rest fit in what that leaves.
pub spec fn can_be_shared(draws: [Draw], rooms: [Room]) -> Bool {
  draw = draws.last() else return true
  any spot: Spot {
    takes(rooms, draw, spot)
      and can_be_shared(draws[..draws.size - 1], less(rooms, spot, draw.watts))
  }
}

pub spec fn takes(rooms: [Room], draw: Draw, spot: Spot) -> Bool {
  draw.outlets.has(spot.outlet)
    and draw.is_adapted == (spot.way > 0)
    and has_room(rooms, spot, draw.watts)
}

pub spec fn has_room(rooms: [Room], spot: Spot, watts: Int) -> Bool {
  spot.outlet < rooms.size and rooms[spot.outlet].can_give(spot.way, watts)
}

pub spec fn less(rooms: [Room], spot: Spot, watts: Int) -> [Room] {
  if has_room(rooms, spot, watts) {
    rooms.with_item_at(spot.outlet, rooms[spot.outlet].after(spot.way, watts))
  } else {
    rooms
  }
}

// `placed` has a spot for each draw. It's `undecided` if the patience ran out first.
pub type Sharing = placed(List<Spot>) | too_much | undecided

// The last draw is placed first, so it's quickest if that's the hardest one. It gives up on a group
// of outlets once it has stopped to count `patience` times.
pub fn share_out(draws: [Draw], rooms: [Room], patience: Int) -> Sharing {
  claim if result is :too_much { not can_be_shared(draws, rooms) }
  claim terminates

  var spots = draws.map(_ => Spot { outlet: 0, way: 0 }), is_decided = true
  for cluster in clusters(draws) {
    var notes = Notes { patience }
    its_draws = draws_on(draws, cluster)
    its_rooms = cluster.map(at => rooms[at])
    match place_all(its_draws, its_rooms, [], edit notes, proof_only(its_draws)) {
      :placed(its_spots) => fill_in(edit spots, draws, cluster, its_spots)
      :too_much => {
        proof cluster_is_shared(draws, rooms, cluster, its_rooms)
        return :too_much
      }
      :undecided => is_decided = false
    }
  }

  if is_decided { :placed(spots) } else { :undecided }
}

// `own` has a spot for each of the cluster's draws, whose outlet is a position in the cluster.
fn fill_in(edit spots: List<Spot>, draws: [Draw], cluster: [Size], take own: List<Spot>) {
  var left = own
  for at, draw in reverse draws {
    if draw.is_within(cluster) {
      spot = left.pop() else panic("each of the cluster's draws was placed")
      spots[at] = Spot { ..spot, outlet: cluster[spot.outlet] }
    }
  }
}

// Groups the outlets so that no draw has a choice between groups. Each is shared by itself, or else
// one's spare watts would hide another's lack of them.
fn clusters(draws: [Draw]) -> List<List<Size>> {
  var found = List<List<Size>>()
  for draw in draws {
    if found.any(cluster => draw.is_within(cluster)) { continue }
    joined = found.filter(cluster => draw.outlets.any(outlet => cluster.has(outlet)))
    found.retain(cluster => not joined.has(cluster))
    found.push(Set.of(joined.flat_map(cluster => cluster) + draw.outlets).keys())
  }

  found
}

// The draws that have to go into this cluster, with their outlets as positions in it.
fn draws_on(draws: [Draw], cluster: [Size]) -> List<Draw> {
  claim result == renumbered(draws, cluster)

  var found = List<Draw>()
  for at, draw in draws {
    invariant found == renumbered(draws[..at], cluster)

    if draw.is_within(cluster) {
      found.push(Draw { ..draw, outlets: draw.outlets.filter_map(outlet => cluster.find(outlet)) })
    }
  }

  found
}

fn Draw.is_within(self, cluster: [Size]) -> Bool { @outlets.all(outlet => cluster.has(outlet)) }

fn Draw.fits(self, room: Room, way: Size) -> Bool {
  @is_adapted == (way > 0) and @watts <= room.ways[way] and @watts <= room.watts
}

// No way is left with more than the outlet, so adapters that it can no longer fill come out alike.
fn Room.with_draw(self, way: Size, watts: Watts) -> Room {
  proved require @can_give(way, watts)
  claim result == @after(way, watts)

  left = @watts - watts
  ways: List<Watts> = List.filled_by(@ways.size, at => {
    Watts(min(left, @ways[at] - if at == way { watts } else { 0 }))
  })

  Room { watts: left, ways }
}

// Which draws a count is of.
type Among = all | direct | adapted

fn Among.has(self, draw: Draw) -> Bool { self == :all or (self == :adapted) == draw.is_adapted }

fn users_of(way: Int) -> Among {
  if way == 0 { :direct } else { :adapted }
}

// `fills` has the answers of best_fill so far.
data Notes {
  patience: Int,
  has_backtracked: Bool = false,
  fills: Map<(Size, Among, Watts), Watts> = Map(),
}

// The last draw is known to lead nowhere in the spots that are `ruled_out`.
fn place_all(
  draws: [Draw],
  rooms: [Room],
  ruled_out: [Spot],
  edit notes: Notes,
  all: ProofOnly<[Draw]>,
) -> Sharing {
  proved require notes.are_for(all, draws) and are_dead_ends(draws, rooms, ruled_out)
  claim notes.are_for(all, draws) and if result is :too_much { not can_be_shared(draws, rooms) }
  claim terminates
  decreases draws.size

  draw = draws.last() else return :placed([])
  rest = draws[..draws.size - 1]
  var tried = copy ruled_out, is_counted = false
  spots = spots_for(draw, rooms)
  for done, spot in spots {
    invariant notes.are_for(all, draws) and are_dead_ends(draws, rooms, tried)
    invariant every each in spots[..done] { tried.has(each) }

    if tried.has(spot) { continue }
    if spots[..done].first_where(other => are_alike(rest, rooms, other, spot)) is some(twin) {
      proof twins_fail_alike(rest, rooms, draw, twin, spot)
      tried.push(spot)
      continue
    }

    // Most draws fit at the first try, and so don't pay for the count.
    if notes.has_backtracked and not is_counted {
      if is_too_much(draws, rooms, edit notes, all) { return :too_much }
      is_counted = true
      notes.patience -= 1
      if notes.patience < 0 { return :undecided }
    }

    var left = copy rooms
    left[spot.outlet] = rooms[spot.outlet].with_draw(spot.way, draw.watts)

    // An equal draw would only repeat what this one has tried, with the two changing places.
    repeats = if rest.last() == draw { tried[..] } else { tried[..0] }

    // So those spots are dead ends for it too.
    prove are_dead_ends(rest, left, repeats) by {
      if rest.last() == draw { equal_draws_change_places(draws, rooms, tried, spot) }
    }

    // allow(deep-input): It only goes as deep as one plan has power needs.
    match place_all(rest, left, repeats, edit notes, all) {
      :placed(placed) => return :placed(placed + [spot])
      :undecided => return :undecided
      :too_much => {}
    }

    tried.push(spot)
    notes.has_backtracked = true
  }

  :too_much
}

fn spots_for(draw: Draw, rooms: [Room]) -> List<Spot> {
  claim every spot: Spot { result.has(spot) == takes(rooms, draw, spot) }

  var spots = List<Spot>()
  for done, outlet in draw.outlets {
    for way in 0..rooms[outlet].ways.size {
      invariant every spot: Spot {
        spots.has(spot)
          == (takes(rooms, draw, spot)
            and (draw.outlets[..done].has(spot.outlet)
              or (spot.outlet == outlet and spot.way < way)))
      }

      if draw.fits(rooms[outlet], way) { spots.push(Spot { outlet, way }) }
    }
  }

  spots
}

// Whether these draws couldn't tell apart two spots that one draw could take.
fn are_alike(draws: [Draw], rooms: [Room], a: Spot, b: Spot) -> Bool {
  claim if result { are_twins(draws, rooms, a, b) }

  if a.outlet == b.outlet {
    return rooms[a.outlet].ways[a.way] == rooms[a.outlet].ways[b.way]
  }

  a.way == b.way
    and rooms[a.outlet] == rooms[b.outlet]
    and draws.all(draw => draw.outlets.has(a.outlet) == draw.outlets.has(b.outlet))
}

// Draws of two kinds are also counted apart, or else the room that only one can use would hide the
// other's lack of it.
fn is_too_much(draws: [Draw], rooms: [Room], edit notes: Notes, all: ProofOnly<[Draw]>) -> Bool {
  proved require notes.are_for(all, draws)
  claim notes.are_for(all, draws) and if result { not can_be_shared(draws, rooms) }

  has_direct = draws.any(draw => not draw.is_adapted)
  has_adapted = draws.any(draw => draw.is_adapted)
  (has_direct and has_adapted and count_fails(draws, :all, rooms, edit notes, all))
    or (has_adapted and count_fails(draws, :adapted, rooms, edit notes, all))
    or (has_direct and count_fails(draws, :direct, rooms, edit notes, all))
}

// Whether counting shows that the hardest few draws can't fit, for any number of them. Watts show
// that 1,600 W won't go into 900 W. Whole draws show that three of 600 W won't go into two 1,000s.
fn count_fails(
  draws: [Draw],
  among: Among,
  rooms: [Room],
  edit notes: Notes,
  all: ProofOnly<[Draw]>,
) -> Bool {
  proved require notes.are_for(all, draws)
  claim notes.are_for(all, draws) and if result { not can_be_shared(draws, rooms) }

  var usable = rooms.map(room => Room { ..room, ways: room.ways.map(_ => Watts(0)) })
  for at, draw in reverse draws {
    invariant has_all_usable(draws[at..], among, rooms, usable)

    if not among.has(draw) { continue }
    open_up(edit usable, draw, rooms)
    unit = max(draw.watts, 1)
    if outnumber(draws[at..], among, usable, 1) or outnumber(draws[at..], among, usable, unit) {
      proof shared_draws_are_borne(draws, among, rooms, usable, at, :units(1))
      proof shared_draws_are_borne(draws, among, rooms, usable, at, :units(unit))
      return true
    }
  }

  var filled: i128 = 0
  for at, room in usable {
    invariant notes.are_for(all, draws)
      and filled == usable[..at].sum(each => Measure.fill.capacity(draws, among, each))

    filled += fill_of(draws, among, room, edit notes, all)
  }

  proof shared_draws_are_borne(draws, among, rooms, usable, 0, :fill)
  draws.sum(draw => if among.has(draw) { i128(draw.watts) } else { 0 }) > filled
}

// Gives its room to each way that this draw could take.
fn open_up(edit usable: List<Room>, draw: Draw, rooms: [Room]) {
  proved require are_opened(rooms, usable)
  claim are_opened(rooms, usable) and is_usable_by(draw, rooms, usable)
  claim every spot: Spot {
    if is_open(rooms, old usable, spot) { is_open(rooms, usable, spot) }
  }

  for done, outlet in draw.outlets {
    for way, watts in rooms[outlet].ways {
      invariant are_opened(rooms, usable) and every spot: Spot {
        if is_open(rooms, old usable, spot)
            or (takes(rooms, draw, spot)
              and (draw.outlets[..done].has(spot.outlet)
                or (spot.outlet == outlet and spot.way < way))) {
          is_open(rooms, usable, spot)
        }
      }

      if draw.fits(rooms[outlet], way) { usable[outlet].ways[way] = watts }
    }
  }
}

// Whether the draws have more whole units of this many watts than the rooms do.
fn outnumber(draws: [Draw], among: Among, rooms: [Room], unit: Positive) -> Bool {
  claim result
    == (Measure.units(unit).total(draws, among)
      > rooms.sum(room => Measure.units(unit).capacity(draws, among, room)))

  draws.sum(draw => if among.has(draw) { i128(draw.watts / unit) } else { 0 })
    > rooms.sum(room => min(i128(room.watts / unit), room.ways.sum(watts => i128(watts / unit))))
}

// The most that these draws could put on an outlet, by all of its ways.
fn fill_of(
  draws: [Draw],
  among: Among,
  room: Room,
  edit notes: Notes,
  all: ProofOnly<[Draw]>,
) -> i128 {
  proved require notes.are_for(all, draws)
  claim notes.are_for(all, draws) and result == Measure.fill.capacity(draws, among, room)

  var by_ways: i128 = 0
  for way, watts in room.ways {
    by_ways += best_fill(draws, users_of(way), watts, edit notes, all)
  }

  min(by_ways, i128(best_fill(draws, among, room.watts, edit notes, all)))
}

// The most watts that some of these draws add up to, within this room. The rest of it is wasted.
fn best_fill(
  draws: [Draw],
  among: Among,
  room: Watts,
  edit notes: Notes,
  all: ProofOnly<[Draw]>,
) -> Watts {
  proved require notes.are_for(all, draws)
  claim notes.are_for(all, draws) and result == fill(draws, among, room)
  claim terminates
  decreases draws.size

  draw = draws.last() else return 0
  if room == 0 { return 0 }
  if notes.fills.get((draws.size, among, room)) is some(known) { return known }

  rest = draws[..draws.size - 1]

  // allow(deep-input): It goes no deeper than place_all.
  var best: Watts = if among.has(draw) and draw.watts <= room {
    draw.watts + best_fill(rest, among, room - draw.watts, edit notes, all)
  } else {
    0
  }

  if best < room {
    best = max(best, best_fill(rest, among, room, edit notes, all))
  }

  notes.fills[(draws.size, among, room)] = best
  best
}
