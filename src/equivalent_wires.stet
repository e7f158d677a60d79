// Finds a wire's twins: the wires that it would become if two items or outlets traded places in a
// grid, as two unused transformers of one make could. Without this, the search for a wiring would
// try them in every order.
part proofs/equivalent_wires

import ./chains { has_one_of_each }
import ./grids { Flow, Grid, Wire, carried_by, draw_on }
import ./plans { Plan }
import ./power { step_of }
import ./power_demands { has_a_plan }

// Items `a` and `b` trade places. The lists say which inlet and outlet each one becomes.
data Trade { a: Size, b: Size, inlets: List<Size>, outlets: List<Size> }

// Returns the grid whose plans have this wire, and the one whose plans have neither it nor any twin
// of it. A plan that has a twin is lost, but only if the first grid has one that's just as good.
pub fn split(grid: Grid, groups: [List<Size>], wire: Wire) -> (Grid, Grid) {
  claim if has_a_plan(grid, groups) { has_a_plan(result.0, groups) or has_a_plan(result.1, groups) }

  inlet = grid.inlets[wire.inlet]
  var taken = copy grid, refused = copy grid
  taken.inlets[wire.inlet].options = [wire.outlet]
  taken.sure.push_unique(inlet.user)

  outlets = twin_outlets(grid, groups, wire)
  for at, other in grid.inlets {
    // Any plan that `refused` has lost can be traded for one that has the wire.
    invariant lacks_only_twins(grid, groups, wire, refused)

    if other.watts != inlet.watts or not other.options.has(wire.outlet) { continue }
    trade = Trade(grid, other.user, inlet.user)
    if trade.inlets[at] == wire.inlet and trade.is_fair(grid, groups) {
      prove every option in other.options {
        option < trade.outlets.size
          and if outlets.has(trade.outlets[option]) { is_no_better(grid, groups, at, option, wire) }
      } by {
        twin_can_be_used(trade, grid, groups, at, option)
      }

      refused.inlets[at].options.retain(option => not outlets.has(trade.outlets[option]))
    }
  }

  proof taken_has_wire(grid, groups, wire, taken)
  proof refused_has_the_rest(grid, groups, wire, refused)
  (taken, refused)
}

// The wire's outlet, and those that would serve its inlet no better.
fn twin_outlets(grid: Grid, groups: [List<Size>], wire: Wire) -> List<Size> {
  claim every outlet in result { is_no_better(grid, groups, wire.inlet, outlet, wire) }

  var found: List<Size> = [wire.outlet]
  for option in grid.inlets[wire.inlet].options {
    if not found.has(option)
        and found.any(known => are_twins(grid, groups, wire.inlet, option, known)) {
      found.push(option)
    }
  }

  found
}

// Whether it makes no difference which of the two outlets this inlet takes.
fn are_twins(grid: Grid, groups: [List<Size>], inlet: Size, first: Size, second: Size) -> Bool {
  claim if result {
    is_no_better(grid, groups, inlet, first, Wire { inlet, outlet: second })
  }

  if grid.outlets[first].room != grid.outlets[second].room { return false }

  // Two outlets of one item can trade places by themselves.
  var trade = Trade(grid, grid.outlets[first].owner, grid.outlets[second].owner)
  if trade.a == trade.b { trade.outlets.swap(first, second) }
  if trade.inlets[inlet] != inlet or trade.outlets[first] != second { return false }
  if not trade.is_fair(grid, groups) { return false }

  proof twin_can_be_used(trade, grid, groups, inlet, first)
  true
}

fn Trade.new(grid: Grid, a: Size, b: Size) -> Trade {
  Trade {
    a,
    b,
    inlets: paired(grid.inlets.map(inlet => inlet.user), a, b),
    outlets: paired(grid.outlets.map(outlet => outlet.owner), a, b),
  }
}

// Pairs the first position that belongs to `a` with the first that belongs to `b`, and so on.
fn paired(owners: [Size], a: Size, b: Size) -> List<Size> {
  var partners = List.filled_by(owners.size, at => Size(at))
  firsts = partners.filter(at => owners[at] == a)
  seconds = partners.filter(at => owners[at] == b)
  if firsts.size == seconds.size {
    for rank, first in firsts { partners.swap(first, seconds[rank]) }
  }

  partners
}

fn Trade.item(self, id: Size) -> Size {
  if id == @a { @b } else if id == @b { @a } else { id }
}

// Whether the grid and the groups are just the same after the trade.
fn Trade.is_fair(self, grid: Grid, groups: [List<Size>]) -> Bool {
  claim if result { @keeps_all(grid, groups) }

  if grid.sure.has(@a) != grid.sure.has(@b) { return false }
  for at, outlet in grid.outlets {
    twin = grid.outlets[@outlets[at]]
    if @outlets[@outlets[at]] != at
        or twin.owner != @item(outlet.owner)
        or twin.room != outlet.room {
      return false
    }
  }

  for at, inlet in grid.inlets {
    twin = grid.inlets[@inlets[at]]
    if @inlets[@inlets[at]] != at
        or twin.user != @item(inlet.user)
        or twin.is_power != inlet.is_power
        or twin.watts != inlet.watts
        or not inlet.options.all(option => twin.options.has(@outlets[option])) {
      return false
    }
  }

  groups.all(group => group.has(@a) == group.has(@b))
}
