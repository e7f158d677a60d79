// Rules out a grid whose loads are too much for its outlets, whichever adapters they go through.
// Without this, the search would try every route for every load before it gave up.
part proofs/demands

import ./chains { Chains }
import ./grids { Flow, Grid }
import ./loads { step_of }
import ../missions { Mission }
import ./packing { Load, Room }
import ./plans { Plan, has_all }
import ../supplies { Watts }

pub spec fn has_one_of_each(plan: [Size], groups: [List<Size>]) -> Bool {
  every group in groups {
    any id in group { plan.has(id) }
  }
}

// Some plan that has one of each group can still be plugged in.
pub spec fn has_a_plan(grid: Grid, groups: [List<Size>]) -> Bool {
  any plan: Plan { grid.allows(plan) and has_one_of_each(plan, groups) }
}

// Groups of items that draw power. Every plan from the pool has at least one of each.
pub fn unavoidable_users(
  mission: Mission,
  links: Chains,
  pool: [Size],
  offers: [Size],
) -> List<List<Size>> {
  proved require links.describes(mission.items)
  claim every plan: Plan {
    if plans.is_traced(mission, plan)
        and has_all(plan, offers)
        and every id in plan { pool.has(id) } {
      has_one_of_each(plan, result)
    }
  }

  var given =
    pool.filter(id => offers.has(id) or not mission.items[id].needs.any(need => need is :power(_)))
  var groups = List<List<Size>>()
  while links.bottleneck(pool, given, offers) is some(group) {
    if group.is_empty() { panic("the pool has a chain for the offers") }
    given += group
    groups.push(group)
  }

  prove every plan: Plan {
    if plans.is_traced(mission, plan)
        and has_all(plan, offers)
        and every id in plan { pool.has(id) } {
      has_one_of_each(plan, groups)
    }
  } by {
    prove every group in groups {
      any id in group { plan.has(id) }
    } by {
      chains.plans_pass_bottleneck(links, mission, pool, offers, group, plan)
    }
  }

  groups
}

// Where a load goes from an outlet: on to an inlet of the outlet's item, or no further, in which
// case it's counted against one of a list of limits.
type Hop = onward(Size) | limit(Size)

// Whether the loads that the plan can't avoid are too much for the sources of power, or on the way
// there for the adapters among which one of the `suspects`, which are inlets, has to choose.
pub fn are_too_great(grid: Grid, groups: [List<Size>], suspects: [Size]) -> Bool {
  claim if result {
    every plan: Plan { not (grid.allows(plan) and has_one_of_each(plan, groups)) }
  }

  choices = unavoidable_inlets(grid, groups)
  feeds = grid.feeds()
  if overflow(grid, choices, hops_to(grid, feeds, [], false)) { return true }

  layers =
    Set.of(suspects.map(at => grid.inlets[at].options.filter(option => feeds[option] is not none)))
  for layer in layers {
    for is_by_cord in [false, true] {
      if not layer.is_empty() and overflow(grid, choices, hops_to(grid, feeds, layer, is_by_cord)) {
        return true
      }
    }
  }

  false
}

// Loads go on through every adapter's outlet but those in `layer`. There they count against the
// outlet, or else against the adapter's cord, which all of its outlets share.
fn hops_to(grid: Grid, feeds: [Size?], layer: [Size], is_by_cord: Bool) -> List<Hop> {
  proved require grid.are_feeds(feeds)
  claim are_hops(grid, result)

  List.filled_by(feeds.size, outlet => match feeds[outlet] {
    some(feed) if not layer.has(outlet) => :onward(feed)
    some(feed) if is_by_cord => :limit(grid.outlets.size + feed)
    else => :limit(outlet)
  })
}

// A plan that has one of these inlets draws at least this load.
data Demand { inlets: List<Size>, load: Load }

fn overflow(grid: Grid, choices: [List<Size>], hops: [Hop]) -> Bool {
  proved require are_apart(choices) and are_hops(grid, hops)
  proved require every inlets in choices { draw_something(grid, inlets) }
  claim if result {
    every plan: Plan {
      not (grid.allows(plan) and has_an_inlet_of_each(grid, plan, choices))
    }
  }

  limits = limits_of(grid)
  var demands = List<Demand>()
  for at, inlets in choices {
    invariant every inlet: Size {
      demands.count(demand => demand.inlets.has(inlet))
        == choices[..at].count(each => each.has(inlet))
    }

    demands.push(demand_of(grid, hops, inlets))
  }

  // The hardest loads are the large ones with few places to go.
  demands.sort_by(each => (each.load.watts / (each.load.outlets.size + 1), each.load.watts))

  proof plans_meet_demands(grid, hops, limits, choices, demands)
  packing.pack(demands.map(demand => demand.load), plain_rooms(limits), Int.max_value()) is :too_much
}

fn plain_rooms(limits: [i128]) -> List<Room> {
  limits.map(limit => Room { watts: Watts(max(limit, 0)), ways: [Watts(max(limit, 0))] })
}

// The room in each outlet, and then that in each cord.
fn limits_of(grid: Grid) -> List<i128> {
  claim are_limits_of(grid, result)

  grid.outlets.map(outlet => outlet.room) + grid.inlets.map(inlet => grid.spare_watts(inlet))
}

// Lists of inlets, with none in two lists. Every plan has an inlet from each.
fn unavoidable_inlets(grid: Grid, groups: [List<Size>]) -> List<List<Size>> {
  claim are_apart(result) and every inlets in result { draw_something(grid, inlets) }
  claim every plan: Plan {
    if grid.allows(plan) and has_one_of_each(plan, groups) {
      has_an_inlet_of_each(grid, plan, result)
    }
  }

  var choices = List<List<Size>>()
  for at, inlet in grid.inlets {
    invariant every inlets in choices {
      every each in inlets { each < at }
    }

    if inlet.is_power and grid.sure.has(inlet.user) { choices.push([at]) }
  }

  for group in groups {
    invariant are_apart(choices)
      and every inlets in choices { is_unavoidable(grid, groups, inlets) }

    inlets = group.map(id => grid.main_inlet(id) else panic("a group's items draw power"))
    if not choices.any(other => other.any(at => inlets.has(at))) { choices.push(inlets) }
  }

  choices.filter(inlets => inlets.all(at => grid.inlets[at].watts > 0))
}

// The least that any of these inlets draws, and the limits that it could end up against.
fn demand_of(grid: Grid, hops: [Hop], inlets: [Size]) -> Demand {
  proved require draw_something(grid, inlets)
  claim result.inlets == inlets and is_demand(grid, hops, result)

  watts = inlets.map(at => grid.inlets[at].watts).min() else panic("a group has an item")
  var reached = Set.of(inlets), pending = copy inlets, limits = Set<Size>()
  while pending.pop() is some(at) {
    invariant every each in inlets { reached.has(each) }
    invariant every each in reached {
      pending.has(each) or is_followed(grid, hops, each, watts, reached, limits)
    }

    for done, option in grid.inlets[at].options {
      invariant every each in inlets { reached.has(each) }
      invariant every each in reached {
        each == at or pending.has(each) or is_followed(grid, hops, each, watts, reached, limits)
      }

      invariant every each in grid.inlets[at].options[..done] {
        stays_within(grid, hops, each, watts, reached, limits)
      }

      if grid.outlets[option].room < watts { continue }
      match hops[option] {
        :onward(feed) => chains.visit([feed], edit reached, edit pending)
        :limit(limit) => _ = limits.add(limit)
      }
    }
  }

  demand = Demand { inlets: copy inlets, load: Load { watts: Watts(watts), outlets: limits.keys() } }
  prove has_routes(grid, hops, demand, reached, limits)
  demand
}
