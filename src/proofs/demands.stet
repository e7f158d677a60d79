// The terms and lemmas behind the claims in demands.stet. The idea is to follow each inlet of a
// plan that's plugged in to the limit where it ends, which gives a way to pack the demands.
part of demands

spec fn are_apart(choices: [List<Size>]) -> Bool {
  every at: Size { choices.count(inlets => inlets.has(at)) <= 1 }
}

spec fn is_used(grid: Grid, plan: [Size], at: Int) -> Bool {
  0 <= at < grid.inlets.size and plan.has(grid.inlets[at].user)
}

spec fn has_an_inlet_of_each(grid: Grid, plan: [Size], choices: [List<Size>]) -> Bool {
  every inlets in choices {
    any at in inlets { is_used(grid, plan, at) }
  }
}

spec fn draw_something(grid: Grid, inlets: [Size]) -> Bool {
  every at in inlets { at < grid.inlets.size and grid.inlets[at].watts > 0 }
}

// Each item in the group has one of the inlets.
spec fn stand_for(grid: Grid, inlets: [Size], group: [Size]) -> Bool {
  every id in group {
    any at in inlets { grid.powers(at, id) }
  }
}

spec fn is_unavoidable(grid: Grid, groups: [List<Size>], inlets: [Size]) -> Bool {
  (any at in inlets { is_used(grid, grid.sure, at) })
    or any group in groups { stand_for(grid, inlets, group) }
}

spec fn is_hop(grid: Grid, outlet: Int, hop: Hop) -> Bool {
  0 <= outlet < grid.outlets.size and match hop {
    :onward(feed) => grid.powers(feed, grid.outlets[outlet].owner)
    :limit(limit) =>
      limit == outlet or grid.powers(limit - grid.outlets.size, grid.outlets[outlet].owner)
  }
}

spec fn are_hops(grid: Grid, hops: [Hop]) -> Bool {
  hops.size == grid.outlets.size and every at in 0..hops.size { is_hop(grid, at, hops[at]) }
}

spec fn are_limits_of(grid: Grid, limits: [i128]) -> Bool {
  limits.size == grid.outlets.size + grid.inlets.size
    and (every at in 0..grid.outlets.size { limits[at] == grid.outlets[at].room })
    and every at in 0..grid.inlets.size {
      grid.is_all_spare(grid.inlets[at], limits[grid.outlets.size + at])
    }
}

// The outlet has no room for this load, or passes it to one of these inlets or limits.
spec fn stays_within(
  grid: Grid,
  hops: [Hop],
  outlet: Size,
  watts: Int,
  reached: Set<Size>,
  limits: Set<Size>,
) -> Bool {
  outlet < grid.outlets.size
    and (grid.outlets[outlet].room < watts
      or (outlet < hops.size and match hops[outlet] {
        :onward(feed) => reached.has(feed)
        :limit(limit) => limits.has(limit)
      }))
}

spec fn is_followed(
  grid: Grid,
  hops: [Hop],
  at: Size,
  watts: Int,
  reached: Set<Size>,
  limits: Set<Size>,
) -> Bool {
  at < grid.inlets.size and every option in grid.inlets[at].options {
    stays_within(grid, hops, option, watts, reached, limits)
  }
}

spec fn has_routes(
  grid: Grid,
  hops: [Hop],
  demand: Demand,
  reached: Set<Size>,
  limits: Set<Size>,
) -> Bool {
  (every at in demand.inlets { reached.has(at) })
    and (every at in reached {
      is_followed(grid, hops, at, demand.load.watts, reached, limits)
    })
    and every limit in limits { demand.load.outlets.has(limit) }
}

spec fn is_demand(grid: Grid, hops: [Hop], demand: Demand) -> Bool {
  demand.load.watts > 0
    and (every at in demand.inlets {
      at < grid.inlets.size and demand.load.watts <= grid.inlets[at].watts
    })
    and any reached: Set<Size> {
      any limits: Set<Size> { has_routes(grid, hops, demand, reached, limits) }
    }
}

// A plan that's plugged in, and where each of its outlets sends a load.
spec data Routes { grid: Grid, hops: List<Hop>, plan: List<Size>, flows: List<Flow> }

spec fn Routes.are_valid(self) -> Bool { @grid.is_wired(@plan, @flows) and are_hops(@grid, @hops) }

spec fn Routes.step(self, at: Int) -> Int {
  claim result >= 0

  if @grid.inlets.get(at) is some(inlet) { step_of(@plan, inlet.user) } else { 0 }
}

// The inlet that this one's load goes to next, or else -1.
spec fn Routes.next(self, at: Int) -> Int {
  if is_used(@grid, @plan, at)
      and @flows.get(at) is some(flow)
      and @hops.get(flow.outlet) is some(:onward(feed)) {
    feed
  } else {
    -1
  }
}

// The limit that this inlet is plugged straight into, or else -1.
spec fn Routes.limit(self, at: Int) -> Int {
  if is_used(@grid, @plan, at)
      and @flows.get(at) is some(flow)
      and @hops.get(flow.outlet) is some(:limit(limit)) {
    limit
  } else {
    -1
  }
}

// The limit that this inlet's load ends at, or -1 if the plan doesn't have the inlet.
spec fn Routes.end(self, at: Int) -> Int {
  decreases @step(at)

  if @next(at) >= 0 and @step(@next(at)) < @step(at) { @end(@next(at)) } else { @limit(at) }
}

spec fn Routes.drawn(self, at: Int) -> Int {
  if @flows.get(at) is some(flow) { flow.watts } else { 0 }
}

spec fn Routes.own(self, at: Int) -> Int {
  if @grid.inlets.get(at) is some(inlet) { inlet.watts } else { 0 }
}

spec fn Routes.inlets(self) -> [Int] { range_list(0, @flows.size) }

// What's plugged straight into this limit, and what's passed to this inlet.
spec fn Routes.load_at(self, limit: Int) -> Int {
  @inlets().sum(at => if @limit(at) == limit { @drawn(at) } else { 0 })
}

spec fn Routes.passed_to(self, feed: Int) -> Int {
  @inlets().sum(at => if @next(at) == feed { @drawn(at) } else { 0 })
}

// The own draws of all the inlets whose loads end at this limit.
spec fn Routes.ending_at(self, limit: Int) -> Int {
  @inlets().sum(at => if @end(at) == limit { @own(at) } else { 0 })
}

proof fn end_is_reached(
  routes: Routes,
  demand: Demand,
  reached: Set<Size>,
  limits: Set<Size>,
  at: Size,
) {
  require routes.are_valid(), has_routes(routes.grid, routes.hops, demand, reached, limits)
  require reached.has(at),
    is_used(routes.grid, routes.plan, at),
    demand.load.watts <= routes.drawn(at)
  claim demand.load.outlets.has(routes.end(at))
  decreases routes.step(at)

  grids.flow_is_carried(routes.grid, routes.plan, routes.flows, at)
  if routes.hops[routes.flows[at].outlet] is :onward(feed) {
    end_is_reached(routes, demand, reached, limits, feed)
  }
}

// An inlet draws its own watts and all that's passed to it.
proof fn inlet_draws_enough(routes: Routes, at: Int) {
  require routes.are_valid(), is_used(routes.grid, routes.plan, at)
  claim routes.own(at) + routes.passed_to(at) <= routes.drawn(at)

  inlet = routes.grid.inlets[at]
  if inlet.is_power {
    sum_le(
      routes.inlets(),
      each => if routes.next(each) == at { routes.drawn(each) } else { 0 },
      each => routes.drawn_from(each, inlet.user),
    )
  }
}

spec fn Routes.drawn_from(self, at: Int, owner: Int) -> Int {
  if @flows.get(at) is some(flow) and flow.owner == owner { flow.watts } else { 0 }
}

proof fn carried_by_position(routes: Routes, owner: Int) {
  claim routes.inlets().sum(at => routes.drawn_from(at, owner))
    == grids.carried_by(routes.flows, owner)
}

// What this inlet passes to another, if that one ends at the limit.
spec fn Routes.handed(self, from: Int, to: Int, limit: Int) -> Int {
  if @next(from) == to and @end(to) == limit { @drawn(from) } else { 0 }
}

// The inlets that end at a limit pass on all that they draw, to each other or to the limit. So
// nothing is lost on the way, and the limit bears the own draws of them all.
proof fn loads_arrive(routes: Routes, limit: Size) {
  require routes.are_valid()
  claim routes.ending_at(limit) <= routes.load_at(limit)

  all = routes.inlets()
  prove every from in all {
    all.sum(to => routes.handed(from, to, limit)) == routes.sent(from, limit)
  } by {
    one_inlet_receives(routes, from, limit)
  }

  sum_by_rows_or_columns(
    all,
    all,
    (from, to) => routes.handed(from, to, limit),
    from => routes.sent(from, limit),
    to => routes.received(to, limit),
  )
  prove every at in all {
    (if routes.end(at) == limit { routes.own(at) } else { 0 }) + routes.received(at, limit)
      <= (if routes.limit(at) == limit { routes.drawn(at) } else { 0 }) + routes.sent(at, limit)
  } by {
    if is_used(routes.grid, routes.plan, at) { inlet_draws_enough(routes, at) }
  }

  sum_le(
    all,
    at => (if routes.end(at) == limit { routes.own(at) } else { 0 }) + routes.received(at, limit),
    at => (if routes.limit(at) == limit { routes.drawn(at) } else { 0 }) + routes.sent(at, limit),
  )
}

spec fn Routes.sent(self, at: Int, limit: Int) -> Int {
  if @next(at) >= 0 { @handed(at, @next(at), limit) } else { 0 }
}

spec fn Routes.received(self, at: Int, limit: Int) -> Int {
  if @end(at) == limit { @passed_to(at) } else { 0 }
}

proof fn one_inlet_receives(routes: Routes, from: Int, limit: Int) {
  require routes.are_valid()
  claim routes.inlets().sum(to => routes.handed(from, to, limit)) == routes.sent(from, limit)

  if routes.next(from) >= 0 {
    sum_differs_at(routes.inlets(), routes.next(from), to => routes.handed(from, to, limit), _ => 0)
  }
}

proof fn limit_holds(routes: Routes, limits: [i128], limit: Size) {
  require routes.are_valid(), are_limits_of(routes.grid, limits)
  claim routes.load_at(limit) <= 0
    or (limit < limits.size and routes.load_at(limit) <= limits[limit])

  grid = routes.grid
  if routes.inlets().first_where(each => routes.limit(each) == limit) is some(at) {
    grids.flow_is_carried(grid, routes.plan, routes.flows, at)
    if limit < grid.outlets.size {
      sum_le(
        routes.inlets(),
        each => if routes.limit(each) == limit { routes.drawn(each) } else { 0 },
        each => if routes.flows.get(each) is some(flow) and flow.outlet == limit {
          flow.watts
        } else {
          0
        },
      )
    } else {
      cord = limit - grid.outlets.size
      owner = routes.flows[at].owner
      prove grid.powers(cord, owner)
      sum_le(
        routes.inlets(),
        each => if routes.limit(each) == limit { routes.drawn(each) } else { 0 },
        each => routes.drawn_from(each, owner),
      )
      carried_by_position(routes, owner)
      grids.flow_is_carried(grid, routes.plan, routes.flows, cord)
    }
  }
}

// Where the load ends of the first of the demand's inlets that the plan has.
spec fn Routes.place(self, demand: Demand) -> Int {
  if demand.inlets.first_where(at => is_used(@grid, @plan, at)) is some(at) { @end(at) } else { -1 }
}

spec fn Routes.placed_at(self, demands: [Demand], limit: Int) -> Int {
  demands.sum(demand => if @place(demand) == limit { demand.load.watts } else { 0 })
}

// The demand's place is one of its own limits, and has room for all that's placed there.
spec fn Routes.has_room(self, demands: [Demand], rooms: [i128], demand: Demand) -> Bool {
  place = @place(demand)
  0 <= place < rooms.size
    and (any outlet in demand.load.outlets { outlet == place })
    and @placed_at(demands, place) <= rooms[place]
}

proof fn placed_demands_pack(routes: Routes, demands: [Demand], rooms: [i128]) {
  require every demand in demands { routes.has_room(demands, rooms, demand) }

  claim packing.packs(demands.map(demand => demand.load), plain_rooms(rooms))
  decreases demands.size

  if demands.last() is some(last) {
    others = demands[..demands.size - 1]
    place = routes.place(last)

    placed_demands_pack(routes, others, rooms.with_item_at(place, i128(rooms[place] - last.load.watts)))
  }
}

proof fn demand_is_placed(routes: Routes, limits: [i128], demands: [Demand], demand: Demand) {
  require routes.are_valid(), are_limits_of(routes.grid, limits), demands.has(demand)
  require every each in demands { is_demand(routes.grid, routes.hops, each) }
  require every at: Size { demands.count(each => each.inlets.has(at)) <= 1 }
  require any at in demand.inlets { is_used(routes.grid, routes.plan, at) }

  spec place = routes.place(demand)
  claim routes.has_room(demands, limits, demand)

  if demand.inlets.first_where(each => is_used(routes.grid, routes.plan, each)) is some(at) {
    grids.flow_is_carried(routes.grid, routes.plan, routes.flows, at)
    prove every reached: Set<Size> {
      every ends: Set<Size> {
        if has_routes(routes.grid, routes.hops, demand, reached, ends) {
          demand.load.outlets.has(place)
        }
      }
    } by {
      end_is_reached(routes, demand, reached, ends, at)
    }

    prove demand.load.outlets.has(place)
    demands_are_own_draws(routes, demands, place)
    loads_arrive(routes, place)
    limit_holds(routes, limits, place)
    prove demand.load.watts <= routes.placed_at(demands, place)
  }
}

proof fn demands_are_own_draws(routes: Routes, demands: [Demand], limit: Size) {
  require routes.are_valid(), every each in demands { is_demand(routes.grid, routes.hops, each) }
  require every at: Size { demands.count(each => each.inlets.has(at)) <= 1 }
  claim routes.placed_at(demands, limit) <= routes.ending_at(limit)

  prove every demand in demands {
    if routes.place(demand) == limit {
      any at in routes.inlets() {
        demand.inlets.has(at) and routes.end(at) == limit and demand.load.watts <= routes.own(at)
      }
    }
  } by {
    if demand.inlets.first_where(each => is_used(routes.grid, routes.plan, each)) is some(at) {
      prove routes.inlets()[at] == at and demand.load.watts <= routes.own(at)
    }
  }

  grids.matched_sum(
    demands,
    routes.inlets(),
    (demand, at) => Size.of(at) is some(inlet) and demand.inlets.has(inlet),
    demand => if routes.place(demand) == limit { demand.load.watts } else { 0 },
    at => if routes.end(at) == limit { routes.own(at) } else { 0 },
  )
}

proof fn plans_meet_demands(
  grid: Grid,
  hops: [Hop],
  limits: [i128],
  choices: [List<Size>],
  demands: [Demand],
) {
  require are_hops(grid, hops), are_limits_of(grid, limits)
  require every demand in demands { is_demand(grid, hops, demand) and choices.has(demand.inlets) }
  require every at: Size { demands.count(demand => demand.inlets.has(at)) <= 1 }

  spec can_pack = packing.packs(demands.map(demand => demand.load), plain_rooms(limits))
  claim every plan: Plan {
    if grid.allows(plan) and has_an_inlet_of_each(grid, plan, choices) { can_pack }
  }

  prove every plan: Plan {
    every flows: List<Flow> {
      if grid.is_wired(plan, flows) and has_an_inlet_of_each(grid, plan, choices) { can_pack }
    }
  } by {
    wired_plan_packs(Routes { grid, hops, plan, flows }, limits, demands)
  }
}

proof fn wired_plan_packs(routes: Routes, limits: [i128], demands: [Demand]) {
  require routes.are_valid(), are_limits_of(routes.grid, limits)
  require every demand in demands {
    is_demand(routes.grid, routes.hops, demand)
      and any at in demand.inlets { is_used(routes.grid, routes.plan, at) }
  }

  require every at: Size { demands.count(demand => demand.inlets.has(at)) <= 1 }
  claim packing.packs(demands.map(demand => demand.load), plain_rooms(limits))

  prove every demand in demands { routes.has_room(demands, limits, demand) } by {
    demand_is_placed(routes, limits, demands, demand)
  }

  placed_demands_pack(routes, demands, limits)
}
