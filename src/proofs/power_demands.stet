// The terms and lemmas behind the claims in power_demands.stet. The idea is to follow each inlet of
// a plan that's plugged in to the limit where it ends, which gives a way to place the demands.
part of power_demands

spec fn are_apart(choices: [List<Size>]) -> Bool {
  every at: Size { choices.count(inlets => inlets.has(at)) <= 1 }
}

spec fn is_used(grid: Grid, plan: [Size], at: Int) -> Bool {
  0 <= at < grid.inlets.size and plan.has(grid.inlets[at].user)
}

spec fn has_an_inlet_of_each(grid: Grid, plan: [Size], choices: [List<Size>]) -> Bool {
  every inlets in choices {
    any at in inlets { is_used(grid, plan, at) }
  }
}

spec fn draw_something(grid: Grid, inlets: [Size]) -> Bool {
  every at in inlets { at < grid.inlets.size and grid.inlets[at].watts > 0 }
}

// Each item in the group has one of the inlets.
spec fn stand_for(grid: Grid, inlets: [Size], group: [Size]) -> Bool {
  every id in group {
    any at in inlets { grid.powers(at, id) }
  }
}

spec fn is_unavoidable(grid: Grid, groups: [List<Size>], inlets: [Size]) -> Bool {
  (any at in inlets { is_used(grid, grid.sure, at) })
    or any group in groups { stand_for(grid, inlets, group) }
}

spec fn Limit.index(self, grid: Grid) -> Int {
  match self {
    :outlet(at) => at
    :cord(at) => grid.outlets.size + at
  }
}

spec fn Limit.is_in(self, grid: Grid) -> Bool {
  match self {
    :outlet(at) => at < grid.outlets.size
    :cord(at) => at < grid.inlets.size
  }
}

spec fn Limit.is_at(self, grid: Grid, at: Int) -> Bool { @is_in(grid) and @index(grid) == at }

// It has room for no more than these watts.
spec fn Limit.is_within(self, grid: Grid, watts: Int) -> Bool {
  match self {
    :outlet(at) => at < grid.outlets.size and grid.outlets[at].room <= watts
    :cord(at) => at < grid.inlets.size and grid.is_all_spare(grid.inlets[at], watts)
  }
}

spec fn is_hop(grid: Grid, outlet: Int, hop: Hop) -> Bool {
  0 <= outlet < grid.outlets.size and match hop {
    :onward(feed) | :limit(:cord(feed)) => grid.powers(feed, grid.outlets[outlet].owner)
    :limit(:outlet(at)) => at == outlet
  }
}

spec fn are_hops(grid: Grid, hops: [Hop]) -> Bool {
  hops.size == grid.outlets.size and every at in 0..hops.size { is_hop(grid, at, hops[at]) }
}

// The outlet is its own source, or is that of an adapter that can only be plugged into its source.
spec fn View.has_source(self, grid: Grid, outlet: Int) -> Bool {
  0 <= outlet < @sources.size
    and (@sources[outlet] == outlet
      or (@hops.get(@sources[outlet]) == :limit(:outlet(@sources[outlet]))
        and @sources.get(@sources[outlet]) == @sources[outlet]
        and any feed in 0..grid.inlets.size { feeds_from(grid, feed, outlet, @sources[outlet]) }))
}

spec fn feeds_from(grid: Grid, feed: Int, outlet: Int, source: Int) -> Bool {
  0 <= outlet < grid.outlets.size
    and grid.powers(feed, grid.outlets[outlet].owner)
    and every option in grid.inlets[feed].options { option == source }
}

spec fn View.is_true_of(self, grid: Grid) -> Bool {
  are_hops(grid, @hops)
    and @sources.size == grid.outlets.size
    and every outlet in 0..@sources.size { @has_source(grid, outlet) }
}

spec fn View.source(self, limit: Limit) -> Limit {
  if limit is :outlet(at) and @sources.get(at) is some(source) { :outlet(source) } else { limit }
}

spec fn are_ways_for(grid: Grid, view: View, demands: [Demand], ways: [List<Limit>]) -> Bool {
  ways.size == grid.outlets.size + grid.inlets.size
    and (every at, into in ways { into.size > 0 and into[0].is_at(grid, at) })
    and every demand in demands {
      if demand.draw.is_adapted {
        every end in demand.ends { has_way(grid, view, ways, end) }
      }
    }
}

spec fn has_way(grid: Grid, view: View, ways: [List<Limit>], end: Limit) -> Bool {
  ways.get(view.source(end).index(grid)) is some(into)
    and any way in 1..into.size { into[way] == end }
}

// The adapter's way into its source that stands for this limit, or else 0.
spec fn way_for(grid: Grid, view: View, ways: [List<Limit>], end: Limit) -> Int {
  claim result >= 0 and (result > 0) == has_way(grid, view, ways, end)
  claim if result > 0 {
    ways.get(view.source(end).index(grid)) is some(into)
      and into.get(result) is some(limit)
      and limit == end
  }

  if ways.get(view.source(end).index(grid)) is some(into)
      and into.size > 0
      and into[1..].find_where(limit => limit == end) is some(at) {
    at + 1
  } else {
    0
  }
}

spec fn are_rooms_for(grid: Grid, ways: [List<Limit>], rooms: [Room]) -> Bool {
  rooms.size == ways.size and every at, room in rooms {
    room.ways.size == ways[at].size
      and room.ways.size > 0
      and room.watts == room.ways[0]
      and every way, limit in ways[at] { limit.is_within(grid, room.ways[way]) }
  }
}

// The outlet has no room for this draw, or passes it to one of these inlets or limits.
spec fn stays_within(
  grid: Grid,
  hops: [Hop],
  outlet: Size,
  watts: Int,
  reached: Set<Size>,
  limits: [Limit],
) -> Bool {
  outlet < grid.outlets.size
    and (grid.outlets[outlet].room < watts
      or (outlet < hops.size and match hops[outlet] {
        :onward(feed) => reached.has(feed)
        :limit(limit) => limits.has(limit)
      }))
}

spec fn is_followed(
  grid: Grid,
  hops: [Hop],
  at: Size,
  watts: Int,
  reached: Set<Size>,
  limits: [Limit],
) -> Bool {
  at < grid.inlets.size and every option in grid.inlets[at].options {
    stays_within(grid, hops, option, watts, reached, limits)
  }
}

spec fn has_routes(grid: Grid, hops: [Hop], demand: Demand, reached: Set<Size>) -> Bool {
  (every at in demand.inlets { reached.has(at) }) and every at in reached {
    is_followed(grid, hops, at, demand.draw.watts, reached, demand.ends)
  }
}

spec fn is_drawn(grid: Grid, demand: Demand) -> Bool {
  demand.draw.watts > 0 and every at in demand.inlets {
    at < grid.inlets.size and demand.draw.watts <= grid.inlets[at].watts
  }
}

spec fn is_demand(grid: Grid, view: View, demand: Demand) -> Bool {
  is_drawn(grid, demand)
    and (every end in demand.ends {
      end.is_in(grid) and any at in demand.draw.outlets { at == view.source(end).index(grid) }
    })
    and any reached: Set<Size> { has_routes(grid, view.hops, demand, reached) }
}

// A plan that's plugged in, and where each of its outlets sends a draw.
spec data Routes { grid: Grid, hops: List<Hop>, plan: List<Size>, flows: List<Flow> }

spec fn Routes.are_valid(self) -> Bool { @grid.is_wired(@plan, @flows) and are_hops(@grid, @hops) }

spec fn Routes.step(self, at: Int) -> Int {
  claim result >= 0

  if @grid.inlets.get(at) is some(inlet) { step_of(@plan, inlet.user) } else { 0 }
}

// The inlet that this one's draw goes to next, or else -1.
spec fn Routes.next(self, at: Int) -> Int {
  if is_used(@grid, @plan, at)
      and @flows.get(at) is some(flow)
      and @hops.get(flow.outlet) is some(:onward(feed)) {
    feed
  } else {
    -1
  }
}

// The limit that this inlet is plugged straight into.
spec fn Routes.limit(self, at: Int) -> Limit? {
  if is_used(@grid, @plan, at)
      and @flows.get(at) is some(flow)
      and @hops.get(flow.outlet) is some(:limit(limit)) {
    limit
  } else {
    none
  }
}

// The limit that this inlet's draw ends at, or none if the plan doesn't have the inlet.
spec fn Routes.end(self, at: Int) -> Limit? {
  decreases @step(at)

  if @next(at) >= 0 and @step(@next(at)) < @step(at) { @end(@next(at)) } else { @limit(at) }
}

spec fn Routes.drawn(self, at: Int) -> Int {
  if @flows.get(at) is some(flow) { flow.watts } else { 0 }
}

spec fn Routes.own(self, at: Int) -> Int {
  if @grid.inlets.get(at) is some(inlet) { inlet.watts } else { 0 }
}

spec fn Routes.inlets(self) -> [Int] { range_list(0, @flows.size) }

// What's plugged straight into this limit, and what's passed to this inlet.
spec fn Routes.draw_at(self, limit: Limit) -> Int {
  @inlets().sum(at => if @limit(at) == limit { @drawn(at) } else { 0 })
}

spec fn Routes.passed_to(self, feed: Int) -> Int {
  @inlets().sum(at => if @next(at) == feed { @drawn(at) } else { 0 })
}

// The own draws of all the inlets whose draws end at this limit.
spec fn Routes.ending_at(self, limit: Limit) -> Int {
  @inlets().sum(at => if @end(at) == limit { @own(at) } else { 0 })
}

proof fn end_is_reached(routes: Routes, demand: Demand, reached: Set<Size>, at: Size) {
  require routes.are_valid(), has_routes(routes.grid, routes.hops, demand, reached)
  require reached.has(at),
    is_used(routes.grid, routes.plan, at),
    demand.draw.watts <= routes.drawn(at)
  claim routes.end(at) is some(end) and demand.ends.has(end)
  decreases routes.step(at)

  grids.flow_is_carried(routes.grid, routes.plan, routes.flows, at)
  if routes.hops[routes.flows[at].outlet] is :onward(feed) {
    end_is_reached(routes, demand, reached, feed)
  }
}

// An inlet draws its own watts and all that's passed to it.
proof fn inlet_draws_enough(routes: Routes, at: Int) {
  require routes.are_valid(), is_used(routes.grid, routes.plan, at)
  claim routes.own(at) + routes.passed_to(at) <= routes.drawn(at)

  inlet = routes.grid.inlets[at]
  if inlet.is_power {
    sum_le(
      routes.inlets(),
      each => if routes.next(each) == at { routes.drawn(each) } else { 0 },
      each => routes.drawn_from(each, inlet.user),
    )
  }
}

spec fn Routes.drawn_from(self, at: Int, owner: Int) -> Int {
  if @flows.get(at) is some(flow) and flow.owner == owner { flow.watts } else { 0 }
}

proof fn carried_by_position(routes: Routes, owner: Int) {
  claim routes.inlets().sum(at => routes.drawn_from(at, owner))
    == grids.carried_by(routes.flows, owner)
}

// What this inlet passes to another, if that one ends at the limit.
spec fn Routes.handed(self, from: Int, to: Int, limit: Limit) -> Int {
  if @next(from) == to and @end(to) == limit { @drawn(from) } else { 0 }
}

// The inlets that end at a limit pass on all that they draw, to each other or to the limit. So
// nothing is lost on the way, and the limit bears the own draws of them all.
proof fn draws_arrive(routes: Routes, limit: Limit) {
  require routes.are_valid()
  claim routes.ending_at(limit) <= routes.draw_at(limit)

  all = routes.inlets()
  prove every from in all {
    all.sum(to => routes.handed(from, to, limit)) == routes.sent(from, limit)
  } by {
    one_inlet_receives(routes, from, limit)
  }

  sum_by_rows_or_columns(
    all,
    all,
    (from, to) => routes.handed(from, to, limit),
    from => routes.sent(from, limit),
    to => routes.received(to, limit),
  )
  prove every at in all {
    (if routes.end(at) == limit { routes.own(at) } else { 0 }) + routes.received(at, limit)
      <= (if routes.limit(at) == limit { routes.drawn(at) } else { 0 }) + routes.sent(at, limit)
  } by {
    if is_used(routes.grid, routes.plan, at) { inlet_draws_enough(routes, at) }
  }

  sum_le(
    all,
    at => (if routes.end(at) == limit { routes.own(at) } else { 0 }) + routes.received(at, limit),
    at => (if routes.limit(at) == limit { routes.drawn(at) } else { 0 }) + routes.sent(at, limit),
  )
}

spec fn Routes.sent(self, at: Int, limit: Limit) -> Int {
  if @next(at) >= 0 { @handed(at, @next(at), limit) } else { 0 }
}

spec fn Routes.received(self, at: Int, limit: Limit) -> Int {
  if @end(at) == limit { @passed_to(at) } else { 0 }
}

proof fn one_inlet_receives(routes: Routes, from: Int, limit: Limit) {
  require routes.are_valid()
  claim routes.inlets().sum(to => routes.handed(from, to, limit)) == routes.sent(from, limit)

  if routes.next(from) >= 0 {
    sum_differs_at(routes.inlets(), routes.next(from), to => routes.handed(from, to, limit), _ => 0)
  }
}

proof fn limit_holds(routes: Routes, limit: Limit, watts: Watts) {
  require routes.are_valid(), limit.is_within(routes.grid, watts)
  claim routes.draw_at(limit) <= watts

  grid = routes.grid
  if routes.inlets().first_where(each => routes.limit(each) == limit) is some(at) {
    if limit is :outlet(outlet) {
      sum_le(
        routes.inlets(),
        each => if routes.limit(each) == limit { routes.drawn(each) } else { 0 },
        each => if routes.flows.get(each) is some(flow) and flow.outlet == outlet {
          flow.watts
        } else {
          0
        },
      )
    } else if limit is :cord(cord) {
      owner = routes.flows[at].owner
      prove grid.powers(cord, owner)
      sum_le(
        routes.inlets(),
        each => if routes.limit(each) == limit { routes.drawn(each) } else { 0 },
        each => routes.drawn_from(each, owner),
      )
      carried_by_position(routes, owner)
      grids.flow_is_carried(grid, routes.plan, routes.flows, cord)
    }
  }
}

// Where the draw ends of the first of the demand's inlets that the plan has.
spec fn Routes.place(self, demand: Demand) -> Limit? {
  if demand.inlets.first_where(at => is_used(@grid, @plan, at)) is some(at) {
    @end(at)
  } else {
    none
  }
}

spec fn Routes.placed_at(self, demands: [Demand], limit: Limit) -> Int {
  demands.sum(demand => if @place(demand) == limit { demand.draw.watts } else { 0 })
}

proof fn demands_are_own_draws(routes: Routes, demands: [Demand], limit: Limit) {
  require routes.are_valid(), every each in demands { is_drawn(routes.grid, each) }
  require every at: Size { demands.count(each => each.inlets.has(at)) <= 1 }
  claim routes.placed_at(demands, limit) <= routes.ending_at(limit)

  prove every demand in demands {
    if routes.place(demand) == limit {
      any at in routes.inlets() {
        demand.inlets.has(at) and routes.end(at) == limit and demand.draw.watts <= routes.own(at)
      }
    }
  } by {
    if demand.inlets.first_where(each => is_used(routes.grid, routes.plan, each)) is some(at) {
      prove routes.inlets()[at] == at and demand.draw.watts <= routes.own(at)
    }
  }

  grids.matched_sum(
    demands,
    routes.inlets(),
    (demand, at) => Size.of(at) is some(inlet) and demand.inlets.has(inlet),
    demand => if routes.place(demand) == limit { demand.draw.watts } else { 0 },
    at => if routes.end(at) == limit { routes.own(at) } else { 0 },
  )
}

// The limit has room for all the demands that are placed there.
proof fn place_holds(routes: Routes, demands: [Demand], limit: Limit, watts: Watts) {
  require routes.are_valid(), limit.is_within(routes.grid, watts)
  require every each in demands { is_drawn(routes.grid, each) }
  require every at: Size { demands.count(each => each.inlets.has(at)) <= 1 }
  claim routes.placed_at(demands, limit) <= watts

  demands_are_own_draws(routes, demands, limit)
  draws_arrive(routes, limit)
  limit_holds(routes, limit, watts)
}

proof fn place_is_an_end(routes: Routes, view: View, demand: Demand) {
  require routes.are_valid(), routes.hops == view.hops, is_demand(routes.grid, view, demand)
  require any at in demand.inlets { is_used(routes.grid, routes.plan, at) }
  claim routes.place(demand) is some(end) and demand.ends.has(end)

  if demand.inlets.first_where(each => is_used(routes.grid, routes.plan, each)) is some(at) {
    grids.flow_is_carried(routes.grid, routes.plan, routes.flows, at)
    prove every reached: Set<Size> {
      if has_routes(routes.grid, routes.hops, demand, reached) {
        routes.place(demand) is some(end) and demand.ends.has(end)
      }
    } by {
      end_is_reached(routes, demand, reached, at)
    }
  }
}

// The hop that takes a draw on past a limit, to that limit's source.
spec fn View.hop_to_source(self, grid: Grid, outlet: Int) -> Hop {
  hop = @hops.get(outlet) else return :onward(0)
  if hop is :limit(:outlet(at))
      and @sources.get(at) is some(source)
      and source != at
      and range_list(0, grid.inlets.size).first_where(feed => feeds_from(grid, feed, at, source))
        is some(found)
      and Size.of(found) is some(feed) {
    :onward(feed)
  } else {
    hop
  }
}

// `far` is the same plan as `near`, but with each draw followed to the source of its limit.
spec fn View.leads_on(self, near: Routes, far: Routes) -> Bool {
  near.are_valid()
    and far.are_valid()
    and @is_true_of(near.grid)
    and near.hops == @hops
    and far.grid == near.grid
    and far.plan == near.plan
    and far.flows == near.flows
    and every outlet, hop in @hops {
      if hop is :limit(:outlet(_)) and @sources[outlet] != outlet {
        far.hops[outlet] is :onward(feed) and feeds_from(near.grid, feed, outlet, @sources[outlet])
      } else {
        far.hops[outlet] == hop
      }
    }
}

proof fn end_leads_to_source(view: View, near: Routes, far: Routes, at: Size) {
  require view.leads_on(near, far), is_used(near.grid, near.plan, at)
  claim near.end(at) is some(end) and end.is_in(near.grid) and far.end(at) == view.source(end)
  decreases near.step(at)

  grids.flow_is_carried(near.grid, near.plan, near.flows, at)
  outlet = near.flows[at].outlet
  if near.hops[outlet] is :onward(feed) {
    end_leads_to_source(view, near, far, feed)
  } else if far.hops[outlet] is :onward(feed) {
    prove near.end(at) == :outlet(outlet) and view.has_source(near.grid, outlet)
    prove is_used(near.grid, near.plan, feed) and near.flows[feed].outlet == view.sources[outlet]
    prove far.end(feed) == :outlet(view.sources[outlet])
  }
}

// Where a plan puts each demand, in the terms of outlet_sharing.stet.
spec data Layout { view: View, ways: List<List<Limit>>, routes: Routes }

spec fn Layout.outlet(self, demand: Demand) -> Int {
  if @routes.place(demand) is some(end) { @view.source(end).index(@routes.grid) } else { -1 }
}

spec fn Layout.way(self, demand: Demand) -> Int {
  if demand.draw.is_adapted and @routes.place(demand) is some(end) {
    way_for(@routes.grid, @view, @ways, end)
  } else {
    0
  }
}

spec fn Layout.on_outlet(self, demands: [Demand], outlet: Int) -> Int {
  demands.sum(demand => if @outlet(demand) == outlet { demand.draw.watts } else { 0 })
}

spec fn Layout.on_way(self, demands: [Demand], outlet: Int, way: Int) -> Int {
  demands.sum(demand => if @outlet(demand) == outlet and @way(demand) == way {
    demand.draw.watts
  } else {
    0
  })
}

// The demand's spot is one that it could take, and has room for all that's put there.
spec fn Layout.has_room(self, demands: [Demand], rooms: [Room], demand: Demand) -> Bool {
  outlet = @outlet(demand)
  way = @way(demand)
  0 <= outlet < rooms.size
    and (any each in demand.draw.outlets { each == outlet })
    and 0 <= way < rooms[outlet].ways.size
    and demand.draw.is_adapted == (way > 0)
    and @on_outlet(demands, outlet) <= rooms[outlet].watts
    and @on_way(demands, outlet, way) <= rooms[outlet].ways[way]
}

proof fn placed_demands_fit(layout: Layout, demands: [Demand], rooms: [Room]) {
  require every demand in demands { layout.has_room(demands, rooms, demand) }
  claim outlet_sharing.can_be_shared(demands.map(demand => demand.draw), rooms)
  decreases demands.size

  if demands.last() is some(last) {
    others = demands[..demands.size - 1]
    spot = Spot { outlet: Size(layout.outlet(last)), way: Size(layout.way(last)) }
    left = outlet_sharing.less(rooms, spot, last.draw.watts)

    // The last one goes where the plan has it, and that leaves room for the others.
    prove outlet_sharing.takes(rooms, last.draw, spot)
    placed_demands_fit(layout, others, left)
  }
}

spec fn Layout.is_for(self, far: Routes, demands: [Demand]) -> Bool {
  @view.leads_on(@routes, far)
    and are_ways_for(@routes.grid, @view, demands, @ways)
    and (every at: Size { demands.count(demand => demand.inlets.has(at)) <= 1 })
    and every demand in demands {
      is_demand(@routes.grid, @view, demand)
        and any at in demand.inlets { is_used(@routes.grid, @routes.plan, at) }
    }
}

proof fn outlet_is_far_place(layout: Layout, far: Routes, demands: [Demand], source: Limit) {
  require layout.is_for(far, demands), source.is_in(far.grid)
  claim layout.on_outlet(demands, source.index(far.grid)) == far.placed_at(demands, source)

  prove every demand in demands {
    (layout.outlet(demand) == source.index(far.grid)) == (far.place(demand) == source)
  } by {
    if demand.inlets.first_where(each => is_used(far.grid, far.plan, each)) is some(at) {
      end_leads_to_source(layout.view, layout.routes, far, at)
    }
  }
}

proof fn demand_is_placed(
  layout: Layout,
  far: Routes,
  rooms: [Room],
  demands: [Demand],
  demand: Demand,
) {
  require layout.is_for(far, demands), demands.has(demand)
  require are_rooms_for(far.grid, layout.ways, rooms)
  claim layout.has_room(demands, rooms, demand)

  outlet = layout.outlet(demand)
  way = layout.way(demand)
  place_is_an_end(layout.routes, layout.view, demand)
  prove 0 <= outlet < rooms.size and 0 <= way < rooms[outlet].ways.size

  source = layout.ways[outlet][0]
  outlet_is_far_place(layout, far, demands, source)
  place_holds(far, demands, source, rooms[outlet].watts)

  if way > 0 {
    place = layout.ways[outlet][way]
    place_holds(layout.routes, demands, place, rooms[outlet].ways[way])
    sum_le(
      demands,
      each => if layout.outlet(each) == outlet and layout.way(each) == way {
        each.draw.watts
      } else {
        0
      },
      each => if layout.routes.place(each) == place { each.draw.watts } else { 0 },
    )
  }
}

proof fn plans_meet_demands(
  grid: Grid,
  view: View,
  ways: [List<Limit>],
  rooms: [Room],
  choices: [List<Size>],
  demands: [Demand],
) {
  require view.is_true_of(grid),
    are_ways_for(grid, view, demands, ways),
    are_rooms_for(grid, ways, rooms)
  require every demand in demands { is_demand(grid, view, demand) and choices.has(demand.inlets) }
  require every at: Size { demands.count(demand => demand.inlets.has(at)) <= 1 }

  spec can_share = outlet_sharing.can_be_shared(demands.map(demand => demand.draw), rooms)
  claim every plan: Plan {
    if grid.allows(plan) and has_an_inlet_of_each(grid, plan, choices) { can_share }
  }

  prove every plan: Plan {
    every flows: List<Flow> {
      if grid.is_wired(plan, flows) and has_an_inlet_of_each(grid, plan, choices) { can_share }
    }
  } by {
    layout = Layout { view, ways, routes: Routes { grid, hops: view.hops, plan, flows } }
    far = Routes {
      ..layout.routes,
      hops: range_list(0, view.hops.size).map(outlet => view.hop_to_source(grid, outlet)),
    }

    hops_lead_on(view, layout.routes, far)
    prove every demand in demands { layout.has_room(demands, rooms, demand) } by {
      demand_is_placed(layout, far, rooms, demands, demand)
    }

    placed_demands_fit(layout, demands, rooms)
  }
}

proof fn hops_lead_on(view: View, near: Routes, far: Routes) {
  require near.are_valid(), view.is_true_of(near.grid), near.hops == view.hops
  require far.grid == near.grid,
    far.plan == near.plan,
    far.flows == near.flows,
    far.hops.size == view.hops.size
  require every outlet in 0..far.hops.size {
    far.hops[outlet] == view.hop_to_source(near.grid, outlet)
  }

  claim view.leads_on(near, far)
}
