// Steers the search for a wiring when many offers compete for the same outlets.
//
// Once every adapter is plugged in, and every load has its adapter, the count in demands.stet is
// nearly exact, and the search seldom turns back. So those choices come first, whatever overloaded.
// One offer's search keeps to the outlets that it prefers instead, since the report names them.
import ./demands { has_a_plan }
import ./grids { Grid, Inlet, Wire }
import ./twins

// Returns narrower grids, with the one to try first at the end. If there's a plan, one of them has
// one. `doubt` is the wire to settle if no choice is more pressing.
pub fn narrow(grid: Grid, groups: [List<Size>], doubt: Wire) -> List<Grid> {
  claim if has_a_plan(grid, groups) {
    any each in result { has_a_plan(each, groups) }
  }

  inlets = List.filled_by(grid.inlets.size, at => Size(at))
  cords = inlets.filter(at => grid.inlets[at].is_power and grid.sure.has(grid.inlets[at].user))
  if demands.are_too_great(grid, groups, cords) { return [] }

  (taken, refused) = twins.split(grid, groups, most_pressing(grid, inlets) else doubt)
  [refused, taken]
}

fn most_pressing(grid: Grid, inlets: [Size]) -> Wire? {
  feeds = grid.feeds()
  open =
    inlets.filter(at => grid.sure.has(grid.inlets[at].user) and grid.inlets[at].options.size > 1)

  // An adapter that draws power of its own is placed, or ruled out, before anything is known to
  // need it. Until then its draw isn't counted.
  adapters = adapters_for(grid, feeds, inlets)
  cord = open.first_where(at => adapters.has(at))
    else adapters_for(grid, feeds, open).first_where(at => {
      grid.inlets[at].watts > 0 and not grid.sure.has(grid.inlets[at].user)
    })

  if cord is some(inlet) {
    return Wire { inlet, outlet: least_used(grid, grid.inlets[inlet]) }
  }

  // Next come the needs that a powered item could meet: the largest loads, and then accessories.
  inlet = try open
    .filter(at => grid.inlets[at].options.any(option => feeds[option] is not none))
    .max_by(at => (grid.inlets[at].is_power, grid.inlets[at].watts))
  Wire { inlet, outlet: least_drawing(grid, feeds, grid.inlets[inlet]) }
}

// The cords of the adapters that these inlets could be plugged into.
fn adapters_for(grid: Grid, feeds: [Size?], inlets: [Size]) -> List<Size> {
  inlets
    .filter(at => grid.inlets[at].is_power)
    .flat_map(at => grid.inlets[at].options.filter_map(option => feeds[option]))
}

// Adapters are spread over the sockets, so that each has room for its loads.
fn least_used(grid: Grid, cord: Inlet) -> Size {
  cord.options.min_by(option => {
    (grid.inlets.count(inlet => inlet.options == [option]), -grid.outlets[option].room)
  }) else panic("in a settled grid, an adapter that's an option has one of its own")
}

fn least_drawing(grid: Grid, feeds: [Size?], inlet: Inlet) -> Size {
  inlet.options.min_by(option => if feeds[option] is some(feed) {
    grid.inlets[feed].watts
  } else {
    0
  }) else panic("the inlet has several options")
}
