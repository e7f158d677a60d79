// Rules out a grid whose draws are too much for its outlets, whichever adapters they go through.
// Without this, the search would try every route for every draw before it gave up. Once the
// adapters are plugged in, the count is usually exact, and says where each draw can go.
part proofs/power_demands

import ./chains { Chains, has_one_of_each }
import ./grids { Flow, Grid, Wire }
import ../missions { Mission }
import ./outlet_sharing { Draw, Room, Spot }
import ./plans { Plan, has_all }
import ./power { step_of }
import ../supplies { Watts }

// Some plan that has one of each group can still be plugged in.
pub spec fn has_a_plan(grid: Grid, groups: [List<Size>]) -> Bool {
  any plan: Plan { grid.allows(plan) and has_one_of_each(plan, groups) }
}

// Groups of items that draw power. Every plan from the pool has at least one of each.
pub fn unavoidable_users(
  mission: Mission,
  chains: Chains,
  pool: [Size],
  offers: [Size],
) -> List<List<Size>> {
  proved require chains.describes(mission.items)
  claim every plan: Plan {
    if plans.is_traced(mission, plan)
        and has_all(plan, offers)
        and every id in plan { pool.has(id) } {
      has_one_of_each(plan, result)
    }
  }

  given =
    pool.filter(id => offers.has(id) or not mission.items[id].needs.any(need => need is :power(_)))
  chains.needed_groups(proof_only(mission), pool, given, offers)
    else panic("the pool has a chain for the offers")
}

// What a draw is counted against: an outlet, or an adapter's cord, which is the inlet that all of
// its outlets share.
type Limit = outlet(Size) | cord(Size)

// Where a draw goes from an outlet: on to an inlet of the outlet's item, or no further.
type Hop = onward(Size) | limit(Limit)

// `hopeful` has a wire for each inlet that the count found a place for.
pub type Outlook = too_great | undecided | hopeful(List<Wire>)

// Whether the draws that the plan can't avoid are too much for the sources of power, or on the way
// there for the adapters among which one of the `suspects`, which are inlets, has to choose. It's
// undecided if the sharing needs more patience.
pub fn outlook(grid: Grid, groups: [List<Size>], suspects: [Size], patience: Int) -> Outlook {
  claim if result is :too_great {
    every plan: Plan { not (grid.allows(plan) and has_one_of_each(plan, groups)) }
  }

  choices = unavoidable_inlets(grid, groups)
  var most_wires = List<Wire>(), is_decided = true
  for view in views_of(grid, suspects) {
    match count_up(grid, choices, view, patience) {
      :too_great => return :too_great
      :undecided => is_decided = false
      :hopeful(wires) => if wires.size > most_wires.size { most_wires = wires }
    }
  }

  if is_decided { :hopeful(most_wires) } else { :undecided }
}

// One way of counting the draws. It's about `layer`, the adapters' outlets that some inlet has to
// choose among. What counts against an outlet also counts against its entry in `sources`, which is
// the outlet that its adapter is known to be plugged into, or else is the outlet itself.
data View { layer: List<Size>, hops: List<Hop>, sources: List<Size> }

// What a view counts a draw against, where it stops at an adapter.
type Counting = by_outlet | by_cord

fn views_of(grid: Grid, suspects: [Size]) -> List<View> {
  claim every view in result { view.is_true_of(grid) }

  feeds = grid.feeds()
  layers =
    Set.of(suspects.map(at => grid.inlets[at].options.filter(option => feeds[option] is not none)))
  var views = List<View>()
  for layer in layers {
    if layer.is_empty() { continue }
    views.push_unique(View(grid, feeds, layer, settled_outlets(grid, feeds, layer), :by_outlet))
    views.push_unique(View(grid, feeds, layer, layer, :by_outlet))
    if Set.of(layer.map(outlet => feeds[outlet])).size < layer.size {
      views.push_unique(View(grid, feeds, layer, layer, :by_cord))
    }
  }

  if views.is_empty() { views.push(View(grid, feeds, [], [], :by_outlet)) }
  views
}

// The outlets in the layer whose adapters are plugged into a source that no other could yet join.
fn settled_outlets(grid: Grid, feeds: [Size?], layer: [Size]) -> List<Size> {
  in_doubt = layer
    .filter_map(outlet => feeds[outlet])
    .filter(feed => grid.inlets[feed].options.size > 1)
    .flat_map(feed => grid.inlets[feed].options)
  layer.filter(
    outlet => source_behind(grid, feeds, outlet) is some(source) and not in_doubt.has(source)
  )
}

// The source of power that this outlet's adapter is bound to be plugged straight into.
fn source_behind(grid: Grid, feeds: [Size?], outlet: Size) -> Size? {
  feed = try feeds[outlet]
  [source] = grid.inlets[feed].options else return none
  if feeds[source] is none { source } else { none }
}

// Draws go on through every adapter's outlet but those in `stops`.
fn View.new(grid: Grid, feeds: [Size?], layer: [Size], stops: [Size], counting: Counting) -> View {
  proved require grid.are_feeds(feeds)
  claim result.is_true_of(grid)

  hops: List<Hop> = List.filled_by(feeds.size, outlet => match feeds[outlet] {
    some(feed) if not stops.has(outlet) => :onward(feed)
    some(feed) if counting == :by_cord => :limit(:cord(feed))
    else => :limit(:outlet(outlet))
  })

  sources: List<Size> =
    List.filled_by(feeds.size, outlet => source_behind(grid, feeds, outlet) else outlet)

  View { layer: copy layer, hops, sources }
}

fn View.source_of(self, limit: Limit) -> Limit {
  claim result == @source(limit)

  if limit is :outlet(at) { :outlet(@sources[at]) } else { limit }
}

// A plan that has one of these inlets has at least this draw, which ends against one of `ends`.
// The draw's outlets are the rooms for the sources of those limits.
data Demand { inlets: List<Size>, ends: List<Limit>, draw: Draw }

fn count_up(grid: Grid, choices: [List<Size>], view: View, patience: Int) -> Outlook {
  proved require are_apart(choices) and view.is_true_of(grid)
  proved require every inlets in choices { draw_something(grid, inlets) }
  claim if result is :too_great {
    every plan: Plan {
      not (grid.allows(plan) and has_an_inlet_of_each(grid, plan, choices))
    }
  }

  var demands = List<Demand>()
  for at, inlets in choices {
    invariant every inlet: Size {
      demands.count(demand => demand.inlets.has(inlet))
        == choices[..at].count(each => each.has(inlet))
    }

    demands.push(demand_of(grid, view, inlets))
  }

  ways = ways_into(grid, view, demands)
  rooms = rooms_of(grid, ways)

  // With no adapters there's only one order to try, and so no point in giving up.
  has_adapted = demands.any(demand => demand.draw.is_adapted)
  its_patience = if has_adapted { patience } else { Int.max_value() }

  // A shortage that either kind of draw has among its own is only found quickly if that kind is
  // placed first.
  for is_adapted_first in [true, false] {
    // The hardest draws are the large ones with few places to go.
    demands.sort_by(each => {
      draw = each.draw
      (draw.is_adapted == is_adapted_first, draw.watts / (draw.outlets.size + 1), draw.watts)
    })

    proof plans_meet_demands(grid, view, ways, rooms, choices, demands)
    draws = demands.map(demand => demand.draw)
    match outlet_sharing.share_out(draws, rooms, its_patience) {
      :too_much => return :too_great
      :placed(spots) => return :hopeful(wires_for(grid, demands, ways, spots))
      :undecided => if draws.all(draw => draw.is_adapted) { break }
    }
  }

  :undecided
}

// outlet_sharing.stet is given a room for each of these limits, and refers to one by its position.
fn all_limits(grid: Grid) -> List<Limit> {
  claim result.size == grid.outlets.size + grid.inlets.size
  claim every at, limit in result { limit.is_at(grid, at) }

  outlets: List<Limit> = List.filled_by(grid.outlets.size, at => :outlet(at))
  outlets + List.filled_by(grid.inlets.size, at => Limit.cord(at))
}

fn Limit.position(self, grid: Grid) -> Size {
  claim result == @index(grid)

  match self {
    :outlet(at) => at
    :cord(at) => grid.outlets.size + at
  }
}

fn Limit.room(self, grid: Grid) -> Watts {
  claim @is_within(grid, result)

  watts = match self {
    :outlet(at) => grid.outlets[at].room
    :cord(at) => grid.spare_watts(grid.inlets[at])
  }

  Watts(max(watts, 0))
}

// For each limit, the limit itself and then the adapted draws' ends of which it's the source.
fn ways_into(grid: Grid, view: View, demands: [Demand]) -> List<List<Limit>> {
  proved require view.is_true_of(grid) and every demand in demands { is_demand(grid, view, demand) }
  claim are_ways_for(grid, view, demands, result)

  var ways: List<List<Limit>> = all_limits(grid).map(limit => [limit])
  for demand in demands {
    if not demand.draw.is_adapted { continue }
    for done, end in demand.ends {
      invariant every each in demand.ends[..done] { has_way(grid, view, ways, each) }

      edit into = ways[view.source_of(end).position(grid)]
      if not into[1..].has(end) { into.push(end) }
    }
  }

  ways
}

fn rooms_of(grid: Grid, ways: [List<Limit>]) -> List<Room> {
  claim are_rooms_for(grid, ways, result)

  ways.map(into => {
    rooms = into.map(limit => limit.room(grid))
    Room { watts: rooms[0], ways: rooms }
  })
}

// A spot only makes a wire if the draw is one inlet's, and that can go straight to the outlet.
fn wires_for(grid: Grid, demands: [Demand], ways: [List<Limit>], spots: [Spot]) -> List<Wire> {
  var wires = List<Wire>()
  for at, demand in demands {
    :outlet(outlet) = ways[spots[at].outlet][spots[at].way] else continue
    if demand.inlets is [inlet] and grid.inlets[inlet].options.has(outlet) {
      wires.push(Wire { inlet, outlet })
    }
  }

  wires
}

// Lists of inlets, with none in two lists. Every plan has an inlet from each.
fn unavoidable_inlets(grid: Grid, groups: [List<Size>]) -> List<List<Size>> {
  claim are_apart(result) and every inlets in result { draw_something(grid, inlets) }
  claim every plan: Plan {
    if grid.allows(plan) and has_one_of_each(plan, groups) {
      has_an_inlet_of_each(grid, plan, result)
    }
  }

  var choices = List<List<Size>>()
  for at, inlet in grid.inlets {
    invariant every inlets in choices {
      every each in inlets { each < at }
    }

    if inlet.is_power and grid.sure.has(inlet.user) { choices.push([at]) }
  }

  for group in groups {
    invariant are_apart(choices)
      and every inlets in choices { is_unavoidable(grid, groups, inlets) }

    inlets = group.map(id => grid.main_inlet(id) else panic("a group's items draw power"))
    if not choices.any(other => other.any(at => inlets.has(at))) { choices.push(inlets) }
  }

  choices.filter(inlets => inlets.all(at => grid.inlets[at].watts > 0))
}

// The least that any of these inlets draws, and the limits that it could end up against.
fn demand_of(grid: Grid, view: View, inlets: [Size]) -> Demand {
  proved require draw_something(grid, inlets) and view.is_true_of(grid)
  claim result.inlets == inlets and is_demand(grid, view, result)

  hops = view.hops
  watts = inlets.map(at => grid.inlets[at].watts).min() else panic("a group has an item")
  var reached = Set.of(inlets), pending = copy inlets, ends = List<Limit>()
  while pending.pop() is some(at) {
    invariant every each in inlets { reached.has(each) }
    invariant every each in reached {
      pending.has(each) or is_followed(grid, hops, each, watts, reached, ends)
    }

    for done, option in grid.inlets[at].options {
      invariant every each in inlets { reached.has(each) }
      invariant every each in reached {
        each == at or pending.has(each) or is_followed(grid, hops, each, watts, reached, ends)
      }

      invariant every each in grid.inlets[at].options[..done] {
        stays_within(grid, hops, each, watts, reached, ends)
      }

      if grid.outlets[option].room < watts { continue }
      match hops[option] {
        :onward(feed) => chains.visit([feed], edit reached, edit pending)
        :limit(limit) => ends.push(limit)
      }
    }
  }

  draw = Draw {
    watts: Watts(watts),
    outlets: Set.of(ends.map(end => view.source_of(end).position(grid))).keys(),
    is_adapted: reached.any(at => grid.inlets[at].options.any(option => view.layer.has(option))),
  }

  demand = Demand { inlets: copy inlets, ends, draw }
  prove has_routes(grid, hops, demand, reached)
  demand
}
