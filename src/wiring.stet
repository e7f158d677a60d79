// Looks for a way to plug some offers in, with no outlet overloaded. It leaves consumables aside.
part multi_offer_wiring

import ./chains { Chains }
import ./equivalent_wires
import ./grids { Grid, Inlet, Outlet, Wire }
import ../missions { Mission }
import ./plans { Plan, Setup, has_all, works_within }
import ./power { Connection }
import ./power_demands { has_a_plan }
import ../supplies { Watts }

// Returns a setup that has only items in the pool, or none if there isn't one. It prefers the items
// that come first in the pool.
pub fn find(mission: Mission, chains: Chains, pool: [Size], offers: [Size]) -> Setup? {
  proved require chains.describes(mission.items)
  claim if result is none {
    every plan: Plan { not works_within(mission, plan, offers, pool) }
  }

  claim if result is some(setup) {
    has_all(setup.plan, offers) and every id in setup.plan { pool.has(id) }
  }

  var whole = Grid(mission, pool, offers)
  if not whole.settle() { return none }
  if attempt(mission, whole, pool, offers) is :connected(setup) { return setup }

  // The first attempt usually works, and so isn't kept waiting for these.
  whole.drop_detours()
  groups = power_demands.unavoidable_users(mission, chains, pool, offers)
  if offers.size > 1 {
    wire_several(mission, whole, groups, pool, offers)
  } else {
    wire_one(mission, whole, groups, pool, offers)
  }
}

// The search for one offer. It keeps to the outlets that the offer prefers, since the report names
// them, and only tries another for a wire that led to an overload.
fn wire_one(
  mission: Mission,
  take whole: Grid,
  groups: [List<Size>],
  pool: [Size],
  offers: [Size],
) -> Setup? {
  claim if result is some(setup) {
    has_all(setup.plan, offers) and has_all(pool, setup.plan)
  } else {
    not has_a_plan(old whole, groups)
  }

  spec is_possible = has_a_plan(whole, groups)
  var pending: List<Grid> = [whole], patience = first_patience
  while pending.pop() is some(next) {
    invariant if is_possible {
      any each in pending { has_a_plan(each, groups) }
    }

    var grid = next
    if not grid.settle() { continue }

    doubts = match attempt(mission, grid, pool, offers) {
      :connected(setup) => return setup
      :overloaded(wires) => doubtful(grid, wires)
    }

    match power_demands.outlook(grid, groups, doubts.map(wire => wire.inlet), patience) {
      :too_great => {}
      :undecided => {
        patience = more_patience(patience)
        pending.push(grid)
      }
      :hopeful(_) => {
        doubt = first_doubt(grid, doubts)
        (taken, refused) = grid.split(doubt.inlet, doubt.outlet)
        pending += [refused, taken]
      }
    }
  }

  none
}

// Patience is how long a count may go on before it's left undecided. It changes how long the search
// takes, but never whether it finds a plan.
const first_patience = 100

// It triples if the undecided grid is tried again at once. The more grids there are `ahead` of that
// one, the more slowly it grows, so that each gets its turn before it's much larger.
fn more_patience(patience: Int, ahead: Size = 0) -> Int {
  patience + 1 + 2 * patience / (ahead + 1)
}

// The items are chosen before their outlets, so that their draws are known.
fn first_doubt(grid: Grid, doubts: [Wire]) -> Wire {
  doubts.first_where(wire => not grid.inlets[wire.inlet].is_power)
    else doubts.first()
    else panic("a settled grid has room for every inlet that has only one option")
}

// Puts the items that can work in an order in which each inlet has an option before it.
fn start_up(grid: Grid, pool: [Size]) -> List<Size> {
  claim every id in result { pool.has(id) }

  var working = Set<Size>(), before = -1
  while working.size != before {
    before = working.size
    for id in pool {
      if working.has(id) { continue }
      is_ready = grid.inlets.all(
        inlet => inlet.user != id
          or inlet.options.any(option => working.has(grid.outlets[option].owner))
      )
      if is_ready { working.add(id) }
    }
  }

  working.keys()
}

// The last of the wires is the one that overloaded its outlet.
type Attempt = connected(Setup) | overloaded(List<Wire>)

// Gives each inlet its first option that has room. It goes back from the offers, so that an item's
// draws are all known before it's plugged in.
fn attempt(mission: Mission, grid: Grid, pool: [Size], offers: [Size]) -> Attempt {
  claim if result is :connected(setup) {
    has_all(setup.plan, offers) and every id in setup.plan { pool.has(id) }
  }

  order = start_up(grid, pool)
  if not offers.all(id => order.has(id)) { panic("the offers can start up in a settled grid") }

  var rooms =
    grid.outlets.map(outlet => mission.items[outlet.owner].provides[outlet.supply].watts())
  var earlier = Set.of(order), carried = Map.of(offers, id => (id, i128(0)))
  var wires = List<Wire>(), connections = List<Connection>()
  for user in reverse order {
    _ = earlier.swap_remove(user)
    passed_on = carried.get(user) else continue
    for at, inlet in grid.inlets {
      if inlet.user != user { continue }
      watts = if inlet.is_power {
        passed_on + mission.items[user].needs[inlet.need].watts()
      } else {
        0
      }

      options = inlet.options.filter(option => earlier.has(grid.outlets[option].owner))
      outlet = options.first_where(option => watts <= rooms[option]) else options[0]
      wires.push(Wire { inlet: at, outlet })
      if watts > rooms[outlet] { return :overloaded(wires) }

      Outlet { owner, supply, .. } = grid.outlets[outlet]
      rooms[outlet] -= Watts(watts)
      carried.get_or_insert(owner, 0) += watts
      connections.push(Connection {
        user,
        need: inlet.need,
        provider: owner,
        supply,
        watts: Watts(watts),
      })
    }
  }

  :connected(Setup { plan: order.filter(id => offers.has(id) or carried.has(id)), connections })
}

// The wires that led to the overload, and could have gone elsewhere. Trying the others both ways
// would only multiply the work.
fn doubtful(grid: Grid, wires: [Wire]) -> List<Wire> {
  overloaded = wires[wires.size - 1].outlet
  var users = Set<Size>(), doubts = List<Wire>()
  for wire in reverse wires {
    inlet = grid.inlets[wire.inlet]
    owner = grid.outlets[wire.outlet].owner

    // A wire matters if it adds to the draw, or brings in an item that does.
    if wire.outlet == overloaded
        or (users.has(owner) and (inlet.is_power or not grid.sure.has(owner))) {
      users.add(inlet.user)
      if inlet.options.size > 1 { doubts.push(wire) }
    }
  }

  doubts.reversed()
}
