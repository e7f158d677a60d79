// Finds items that could trade places in a grid, as two unused transformers of one make could.
// Without this, the search would try them in every order.
import ./grids { Grid, Wire }

// Items `a` and `b` trade places. The lists say which inlet and outlet each one becomes.
data Trade { a: Size, b: Size, inlets: List<Size>, outlets: List<Size> }

// Returns the grid whose plans have this wire, and the one whose plans have neither it nor any twin
// of it. A plan that has a twin is lost, but only if the first grid has one that's just as good.
pub fn split(grid: Grid, groups: [List<Size>], wire: Wire) -> (Grid, Grid) {
  inlet = grid.inlets[wire.inlet]
  var taken = copy grid, refused = copy grid
  taken.inlets[wire.inlet].options = [wire.outlet]
  taken.sure.push_unique(inlet.user)

  outlets = twin_outlets(grid, groups, wire)
  for at, other in grid.inlets {
    if other.watts != inlet.watts or not other.options.has(wire.outlet) { continue }
    trade = Trade(grid, other.user, inlet.user)
    if trade.inlets[at] == wire.inlet and trade.is_fair(grid, groups) {
      refused.inlets[at].options.retain(option => not outlets.has(trade.outlets[option]))
    }
  }

  (taken, refused)
}

// The wire's outlet, and those that would serve its inlet no better.
fn twin_outlets(grid: Grid, groups: [List<Size>], wire: Wire) -> List<Size> {
  var found: List<Size> = [wire.outlet]
  for option in grid.inlets[wire.inlet].options {
    if not found.has(option)
        and found.any(known => are_twins(grid, groups, wire.inlet, option, known)) {
      found.push(option)
    }
  }

  found
}

// Whether it makes no difference which of the two outlets this inlet takes.
fn are_twins(grid: Grid, groups: [List<Size>], inlet: Size, first: Size, second: Size) -> Bool {
  if grid.outlets[first].room != grid.outlets[second].room { return false }

  // Two outlets of one item can trade places by themselves.
  var trade = Trade(grid, grid.outlets[first].owner, grid.outlets[second].owner)
  if trade.a == trade.b { trade.outlets.swap(first, second) }
  trade.inlets[inlet] == inlet and trade.outlets[first] == second and trade.is_fair(grid, groups)
}

fn Trade.new(grid: Grid, a: Size, b: Size) -> Trade {
  Trade {
    a,
    b,
    inlets: paired(grid.inlets.map(inlet => inlet.user), a, b),
    outlets: paired(grid.outlets.map(outlet => outlet.owner), a, b),
  }
}

// Pairs the first position that belongs to `a` with the first that belongs to `b`, and so on.
fn paired(owners: [Size], a: Size, b: Size) -> List<Size> {
  var partners = List.filled_by(owners.size, at => Size(at))
  firsts = partners.filter(at => owners[at] == a)
  seconds = partners.filter(at => owners[at] == b)
  if firsts.size == seconds.size {
    for rank, first in firsts { partners.swap(first, seconds[rank]) }
  }

  partners
}

fn Trade.item(self, id: Size) -> Size {
  if id == @a { @b } else if id == @b { @a } else { id }
}

// Whether the grid and the groups are just the same after the trade.
fn Trade.is_fair(self, grid: Grid, groups: [List<Size>]) -> Bool {
  if grid.sure.has(@a) != grid.sure.has(@b) { return false }
  for at, outlet in grid.outlets {
    twin = grid.outlets[@outlets[at]]
    if @outlets[@outlets[at]] != at
        or twin.owner != @item(outlet.owner)
        or twin.room != outlet.room {
      return false
    }
  }

  for at, inlet in grid.inlets {
    twin = grid.inlets[@inlets[at]]
    if @inlets[@inlets[at]] != at
        or twin.user != @item(inlet.user)
        or twin.is_power != inlet.is_power
        or twin.watts != inlet.watts
        or not inlet.options.all(option => twin.options.has(@outlets[option])) {
      return false
    }
  }

  groups.all(group => group.has(@a) == group.has(@b))
}
