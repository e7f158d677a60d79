// The search for a wiring when several offers compete for the same outlets.
//
// Once every adapter is plugged in, the count in power_demands.stet is nearly exact, and the wires
// that it suggests usually work. So the adapters come first, whatever overloaded, and then those
// wires.
part of wiring

fn wire_several(
  mission: Mission,
  take whole: Grid,
  groups: [List<Size>],
  pool: [Size],
  offers: [Size],
) -> Setup? {
  claim if result is some(setup) {
    has_all(setup.plan, offers) and has_all(pool, setup.plan)
  } else {
    not has_a_plan(old whole, groups)
  }

  spec is_possible = has_a_plan(whole, groups)
  var pending: List<Grid> = [whole], patience = first_patience
  while pending.pop() is some(next) {
    invariant if is_possible {
      any each in pending { has_a_plan(each, groups) }
    }

    var grid = next
    if not grid.settle() { continue }

    doubts = match attempt(mission, grid, pool, offers) {
      :connected(setup) => return setup
      :overloaded(wires) => doubtful(grid, wires)
    }

    match power_demands.outlook(grid, groups, cords(grid), patience) {
      :too_great => {}

      // The other grids go first, since one of them may be far easier.
      :undecided => {
        patience = more_patience(patience, ahead: pending.size)
        pending.insert(0, grid)
      }
      :hopeful(hints) => pending += narrow(grid, groups, first_doubt(grid, doubts), hints)
    }
  }

  none
}

// The power needs of all the items that the plan is bound to have.
fn cords(grid: Grid) -> List<Size> {
  List
    .filled_by(grid.inlets.size, at => Size(at))
    .filter(at => grid.inlets[at].is_power and grid.sure.has(grid.inlets[at].user))
}

// Returns narrower grids, with the one to try first at the end. If there's a plan, one of them has
// one. `doubt` is the wire to settle if no choice is more pressing, and `hints` are those that the
// count found room for.
fn narrow(grid: Grid, groups: [List<Size>], doubt: Wire, hints: [Wire]) -> List<Grid> {
  claim if has_a_plan(grid, groups) {
    any each in result { has_a_plan(each, groups) }
  }

  feeds = grid.feeds()
  inlets = List.filled_by(grid.inlets.size, at => Size(at))
  open =
    inlets.filter(at => grid.sure.has(grid.inlets[at].user) and grid.inlets[at].options.size > 1)
  if loose_adapter(grid, feeds, inlets, open) is some(inlet) {
    wire = Wire { inlet, outlet: least_used(grid, grid.inlets[inlet]) }
    (taken, refused) = equivalent_wires.split(grid, groups, wire)
    return [refused, taken]
  }

  (taken, refused) =
    equivalent_wires.split(grid, groups, most_pressing(grid, feeds, open) else doubt)
  var guess = copy grid
  for hint in hints { guess.inlets[hint.inlet].options = [hint.outlet] }
  if guess == grid { [refused, taken] } else { [refused, taken, guess] }
}

// The cord of an adapter that has yet to be plugged in. It's placed, or ruled out, before anything
// is known to need it, since until then the count leaves out its own draw and those it bears. But
// one that costs nothing and could go into another adapter waits: those have too many ways to go.
fn loose_adapter(grid: Grid, feeds: [Size?], inlets: [Size], open: [Size]) -> Size? {
  adapters = adapters_for(grid, feeds, inlets)
  open.first_where(at => adapters.has(at)) else adapters_for(grid, feeds, open).first_where(at => {
    cord = grid.inlets[at]
    is_direct = cord.options.all(option => feeds[option] is none)
    is_narrow =
      grid.outlets.any(outlet => outlet.owner == cord.user and outlet.room < grid.spare_watts(cord))
    not grid.sure.has(cord.user) and (is_direct or cord.watts > 0 or is_narrow)
  })
}

// The needs that a powered item could meet come next: the largest draws, and then accessories.
fn most_pressing(grid: Grid, feeds: [Size?], open: [Size]) -> Wire? {
  inlet = try open
    .filter(at => grid.inlets[at].options.any(option => feeds[option] is not none))
    .max_by(at => (grid.inlets[at].is_power, grid.inlets[at].watts))
  Wire { inlet, outlet: least_drawing(grid, feeds, grid.inlets[inlet]) }
}

// The cords of the adapters that these inlets could be plugged into.
fn adapters_for(grid: Grid, feeds: [Size?], inlets: [Size]) -> List<Size> {
  inlets
    .filter(at => grid.inlets[at].is_power)
    .flat_map(at => grid.inlets[at].options.filter_map(option => feeds[option]))
}

// Adapters are spread over the sockets, so that each has room for its draws.
fn least_used(grid: Grid, cord: Inlet) -> Size {
  cord.options.min_by(option => {
    (grid.inlets.count(inlet => inlet.options == [option]), -grid.outlets[option].room)
  }) else panic("in a settled grid, an adapter that's an option has one of its own")
}

fn least_drawing(grid: Grid, feeds: [Size?], inlet: Inlet) -> Size {
  inlet.options.min_by(option => if feeds[option] is some(feed) {
    grid.inlets[feed].watts
  } else {
    0
  }) else panic("the inlet has several options")
}
