// The terms and lemmas behind the claims in grids.stet. Each step that narrows a grid is shown to
// keep some way of plugging in every plan that had one.
part of grids

// The outlet that an inlet uses, its owner, and what the inlet draws beyond what's been passed on.
pub spec data Flow { outlet: Int, owner: Int, watts: Int }

pub spec fn draw_on(flows: [Flow], outlet: Int) -> Int {
  flows.sum(flow => if flow.outlet == outlet { flow.watts } else { 0 })
}

pub spec fn carried_by(flows: [Flow], id: Int) -> Int {
  flows.sum(flow => if flow.owner == id { flow.watts } else { 0 })
}

pub spec fn Grid.is_fed(self, plan: [Size], flows: [Flow], inlet: Inlet, flow: Flow) -> Bool {
  inlet.watts >= 0
    and flow.watts >= 0
    and if plan.has(inlet.user) {
      0 <= flow.outlet < @outlets.size
        and @outlets[flow.outlet].owner == flow.owner
        and step_of(plan, flow.owner) < step_of(plan, inlet.user)
        and flow.watts
          >= inlet.watts + if inlet.is_power { carried_by(flows, inlet.user) } else { 0 }
    } else {
      flow.watts == 0
    }
}

// There's a flow for each inlet, and no outlet is overloaded. The inlets' options are left aside.
pub spec fn Grid.bears(self, plan: [Size], flows: [Flow]) -> Bool {
  flows.size == @inlets.size
    and (every id in @sure { plan.has(id) })
    and (every at in 0..flows.size { @is_fed(plan, flows, @inlets[at], flows[at]) })
    and every at in 0..@outlets.size {
      if plan.has(@outlets[at].owner) { draw_on(flows, at) <= @outlets[at].room }
    }
}

pub spec fn Grid.is_wired(self, plan: [Size], flows: [Flow]) -> Bool {
  @bears(plan, flows) and every at in 0..flows.size {
    if plan.has(@inlets[at].user) { @inlets[at].options.has(flows[at].outlet) }
  }
}

pub spec fn Grid.powers(self, inlet: Int, id: Int) -> Bool {
  0 <= inlet < @inlets.size and @inlets[inlet].user == id and @inlets[inlet].is_power
}

pub spec fn Grid.are_feeds(self, feeds: [Size?]) -> Bool {
  feeds.size == @outlets.size and every at in 0..feeds.size {
    if feeds[at] is some(feed) { @powers(feed, @outlets[at].owner) }
  }
}

pub spec fn Grid.is_all_spare(self, inlet: Inlet, watts: Int) -> Bool {
  every option in inlet.options {
    option < @outlets.size and @outlets[option].room - inlet.watts <= watts
  }
}

// An inlet's draw is part of what its outlet gives, which is part of what that item carries.
pub proof fn flow_is_carried(grid: Grid, plan: [Size], flows: [Flow], at: Int) {
  require grid.bears(plan, flows), 0 <= at < flows.size, plan.has(grid.inlets[at].user)
  claim grid.inlets[at].watts <= flows[at].watts <= draw_on(flows, flows[at].outlet)
  claim draw_on(flows, flows[at].outlet) <= grid.outlets[flows[at].outlet].room
  claim draw_on(flows, flows[at].outlet) <= carried_by(flows, flows[at].owner)

  prove every flow in flows { flow.watts >= 0 }
}

// Each of the first list's terms is at most one of the second's, which no other is matched with.
pub proof fn matched_sum<A: Exact, B: Exact>(
  xs: [A],
  ys: [B],
  matches: fn(A, B) -> Bool,
  f: fn(A) -> Int,
  g: fn(B) -> Int,
) {
  require every y in ys { g(y) >= 0 and xs.count(x => matches(x, y)) <= 1 }
  require every x in xs {
    f(x) <= 0 or any y in ys { matches(x, y) and f(x) <= g(y) }
  }

  claim xs.sum(f) <= ys.sum(g)
  decreases xs.size

  if xs.size > 0 {
    last = xs[xs.size - 1]
    others = xs[..xs.size - 1]
    if ys.find_where(y => matches(last, y) and f(last) <= g(y)) is some(at) {
      matched_sum(others, ys.without(at), matches, f, g)
    } else {
      matched_sum(others, ys, matches, f, g)
    }
  }
}

spec fn has_outlet(outlets: [Outlet], owner: Int, supply: Int) -> Bool {
  any outlet in outlets { outlet.owner == owner and outlet.supply == supply }
}

spec fn is_in(mission: Mission, outlet: Outlet) -> Bool {
  outlet.owner < mission.items.size and outlet.supply < mission.items[outlet.owner].provides.size
}

spec fn are_outlets_of(mission: Mission, members: [Size], outlets: [Outlet]) -> Bool {
  (every outlet in outlets {
    is_in(mission, outlet)
      and outlet.room == mission.items[outlet.owner].provides[outlet.supply].watts()
  })
    and every id in members {
      id < mission.items.size
        and every supply in 0..mission.items[id].provides.size { has_outlet(outlets, id, supply) }
    }
}

spec fn are_options_for(mission: Mission, outlets: [Outlet], need: Need, options: [Size]) -> Bool {
  every at, outlet in outlets {
    if is_in(mission, outlet) and mission.items[outlet.owner].provides[outlet.supply].meets(need) {
      options.has(at)
    }
  }
}

spec fn is_inlet_of(mission: Mission, outlets: [Outlet], inlet: Inlet) -> Bool {
  inlet.user < mission.items.size
    and mission.items[inlet.user].needs.get(inlet.need) is some(need)
    and inlet.is_power == (need is :power(_))
    and inlet.watts == need.watts()
    and are_options_for(mission, outlets, need, inlet.options)
}

spec fn are_inlets_of(mission: Mission, outlets: [Outlet], inlets: [Inlet]) -> Bool {
  inlets.all_distinct(inlet => (inlet.user, inlet.need))
    and every inlet in inlets { is_inlet_of(mission, outlets, inlet) }
}

spec fn is_for(inlet: Inlet, connection: Connection) -> Bool {
  connection.user == inlet.user and connection.need == inlet.need
}

spec fn Grid.flow_of(
  self,
  mission: Mission,
  plan: [Size],
  connections: [Connection],
  inlet: Inlet,
) -> Flow {
  if plan.has(inlet.user)
      and connections.first_where(
        each => is_for(inlet, each) and power.is_right(mission, plan, connections, each)
      ) is some(one)
      and @outlets.find_where(each => each.owner == one.provider and each.supply == one.supply)
        is some(outlet) {
    Flow { outlet, owner: one.provider, watts: one.watts }
  } else {
    Flow { outlet: -1, owner: -1, watts: 0 }
  }
}

// The flow is that of a connection for this inlet, or is nothing if the plan doesn't have the
// inlet.
spec fn Grid.is_flow_for(
  self,
  mission: Mission,
  plan: [Size],
  connections: [Connection],
  inlet: Inlet,
  flow: Flow,
) -> Bool {
  if plan.has(inlet.user) {
    0 <= flow.outlet < @outlets.size
      and @outlets[flow.outlet].owner == flow.owner
      and any one in connections {
        is_for(inlet, one)
          and power.is_right(mission, plan, connections, one)
          and one.provider == flow.owner
          and one.supply == @outlets[flow.outlet].supply
          and one.watts == flow.watts
      }
  } else {
    flow.watts == 0
  }
}

proof fn connections_make_flows(
  grid: Grid,
  mission: Mission,
  members: [Size],
  plan: [Size],
  connections: [Connection],
) {
  require are_outlets_of(mission, members, grid.outlets),
    are_inlets_of(mission, grid.outlets, grid.inlets)
  require power.is_plugged_in(mission, plan, connections)
  require every id in plan { members.has(id) }, every id in grid.sure { plan.has(id) }
  claim grid.allows(plan)

  flows = grid.inlets.map(inlet => grid.flow_of(mission, plan, connections, inlet))
  prove every at in 0..flows.size {
    grid.is_flow_for(mission, plan, connections, grid.inlets[at], flows[at])
  } by {
    flow_is_found(grid, mission, members, plan, connections, grid.inlets[at])
  }

  prove every at in 0..flows.size {
    grid.is_fed(plan, flows, grid.inlets[at], flows[at])
      and if plan.has(grid.inlets[at].user) { grid.inlets[at].options.has(flows[at].outlet) }
  } by {
    flows_add_no_draw(grid, mission, plan, connections, flows, grid.inlets[at].user, 0)
  }

  prove every at in 0..grid.outlets.size {
    if plan.has(grid.outlets[at].owner) { draw_on(flows, at) <= grid.outlets[at].room }
  } by {
    flows_add_no_draw(grid, mission, plan, connections, flows, 0, at)
  }
}

proof fn flow_is_found(
  grid: Grid,
  mission: Mission,
  members: [Size],
  plan: [Size],
  connections: [Connection],
  inlet: Inlet,
) {
  require are_outlets_of(mission, members, grid.outlets), is_inlet_of(mission, grid.outlets, inlet)
  require power.is_plugged_in(mission, plan, connections), every id in plan { members.has(id) }
  claim grid.is_flow_for(
    mission,
    plan,
    connections,
    inlet,
    grid.flow_of(mission, plan, connections, inlet),
  )

  if plan.has(inlet.user) {
    prove power.is_met(mission, plan, connections, inlet.user, inlet.need)

    if connections.first_where(
      each => is_for(inlet, each) and power.is_right(mission, plan, connections, each)
    ) is some(one) {
      prove has_outlet(grid.outlets, one.provider, one.supply)
    }
  }
}

proof fn flows_add_no_draw(
  grid: Grid,
  mission: Mission,
  plan: [Size],
  connections: [Connection],
  flows: [Flow],
  id: Int,
  outlet: Int,
) {
  require grid.inlets.all_distinct(inlet => (inlet.user, inlet.need)),
    flows.size == grid.inlets.size
  require every at in 0..flows.size {
    grid.is_flow_for(mission, plan, connections, grid.inlets[at], flows[at])
  }

  claim carried_by(flows, id) <= power.carried_by(connections, id)
  claim if grid.outlets.get(outlet) is some(one) {
    draw_on(flows, outlet) <= power.draw_on(connections, one.owner, one.supply)
  }

  positions = range_list(0, flows.size)
  prove every each in connections { positions.count(at => grid.is_at(at, each)) <= 1 }
  matched_sum(
    positions,
    connections,
    (at, each) => grid.is_at(at, each),
    at => if flows.get(at) is some(flow) and flow.owner == id { flow.watts } else { 0 },
    each => if each.provider == id { each.watts } else { 0 },
  )
  if grid.outlets.get(outlet) is some(one) {
    matched_sum(
      positions,
      connections,
      (at, each) => grid.is_at(at, each),
      at => if flows.get(at) is some(flow) and flow.outlet == outlet { flow.watts } else { 0 },
      each => if each.provider == one.owner and each.supply == one.supply { each.watts } else { 0 },
    )
  }
}

spec fn Grid.is_at(self, at: Int, connection: Connection) -> Bool {
  @inlets.get(at) is some(inlet) and is_for(inlet, connection)
}

// The two grids have the same outlets and inlets, apart from their watts and options.
spec fn Grid.has_shape_of(self, other: Grid) -> Bool {
  @outlets.size == other.outlets.size
    and @inlets.size == other.inlets.size
    and (every at in 0..@outlets.size { @outlets[at].owner == other.outlets[at].owner })
    and every at in 0..@inlets.size {
      @inlets[at].user == other.inlets[at].user
        and @inlets[at].is_power == other.inlets[at].is_power
    }
}

spec fn Grid.is_bound_to(self, at: Int, outlet: Int) -> Bool {
  0 <= at < @inlets.size
    and @sure.has(@inlets[at].user)
    and every option in @inlets[at].options { option == outlet }
}

proof fn sure_inlet_has_room(grid: Grid, at: Int) {
  require 0 <= at < grid.inlets.size, grid.sure.has(grid.inlets[at].user)

  spec inlet = grid.inlets[at]
  spec has_room = any option in inlet.options {
    option < grid.outlets.size and inlet.watts <= grid.outlets[option].room
  }

  claim every plan: Plan {
    if grid.allows(plan) { has_room }
  }
}

spec fn Grid.has_passed_on(self, before: Grid, at: Int, outlet: Int) -> Bool {
  if not (@has_shape_of(before) and 0 <= at < @inlets.size and 0 <= outlet < @outlets.size) {
    return false
  }

  watts = before.inlets[at].watts
  owner = before.outlets[outlet].owner
  (every id in @sure { before.sure.has(id) or id == owner })
    and (every each in 0..@outlets.size {
      @outlets[each].room == before.outlets[each].room - if each == outlet { watts } else { 0 }
    })
    and every each in 0..@inlets.size {
      @inlets[each].options == before.inlets[each].options
        and @inlets[each].watts
          == (if each == at { 0 } else { before.inlets[each].watts })
            + if before.powers(each, owner) { watts } else { 0 }
    }
}

proof fn passing_on_keeps_plans(before: Grid, after: Grid, at: Int, outlet: Int) {
  require before.is_bound_to(at, outlet), after.has_passed_on(before, at, outlet)
  claim after.keeps(before)

  prove every plan: Plan {
    every flows: List<Flow> {
      if before.is_wired(plan, flows) { after.allows(plan) }
    }
  } by {
    passing_on_lowers_flow(before, after, plan, flows, at, outlet)
  }
}

proof fn passing_on_lowers_flow(
  before: Grid,
  after: Grid,
  plan: [Size],
  flows: [Flow],
  at: Int,
  outlet: Int,
) {
  require before.is_bound_to(at, outlet),
    after.has_passed_on(before, at, outlet),
    before.is_wired(plan, flows)
  claim after.allows(plan)

  flow = Flow { ..flows[at], watts: flows[at].watts - before.inlets[at].watts }
  lower = flows.with_item_at(at, flow)
  prove after.bears(plan, lower)
}

// The outlet has no more room than this, or an inlet of its item can't get more from any option.
spec fn Grid.is_limit(self, outlet: Outlet, rooms: [i128], most: Int) -> Bool {
  outlet.room <= most or any inlet in @inlets {
    inlet.user == outlet.owner and every option in inlet.options {
      option < rooms.size
        and (rooms[option] < inlet.watts
          or (inlet.is_power and rooms[option] - inlet.watts <= most))
    }
  }
}

spec fn Grid.are_limits(self, rooms: [i128]) -> Bool {
  rooms.size == @outlets.size
    and every at in 0..rooms.size { @is_limit(@outlets[at], rooms, rooms[at]) }
}

proof fn draw_is_limited(grid: Grid, plan: [Size], flows: [Flow], rooms: [i128], outlet: Int) {
  require grid.is_wired(plan, flows), grid.are_limits(rooms)
  require 0 <= outlet < rooms.size, plan.has(grid.outlets[outlet].owner)
  claim draw_on(flows, outlet) <= rooms[outlet]
  decreases step_of(plan, grid.outlets[outlet].owner)

  prove every at, inlet in grid.inlets {
    if inlet.user == grid.outlets[outlet].owner {
      inlet.options.has(flows[at].outlet)
        and inlet.watts + (if inlet.is_power { draw_on(flows, outlet) } else { 0 })
          <= rooms[flows[at].outlet]
    }
  } by {
    flow_is_carried(grid, plan, flows, at)
    draw_is_limited(grid, plan, flows, rooms, flows[at].outlet)
  }
}

proof fn limits_keep_plans(before: Grid, after: Grid, rooms: [i128]) {
  require before.are_limits(rooms), after.has_shape_of(before), after.sure == before.sure
  require every at in 0..rooms.size { after.outlets[at].room == rooms[at] }
  require every at, inlet in before.inlets {
    after.inlets[at].watts == inlet.watts and every option in inlet.options {
      after.inlets[at].options.has(option) or (option < rooms.size and rooms[option] < inlet.watts)
    }
  }

  claim after.keeps(before)

  prove every plan: Plan {
    every flows: List<Flow> {
      if before.is_wired(plan, flows) { after.is_wired(plan, flows) }
    }
  } by {
    prove every at in 0..rooms.size {
      if plan.has(before.outlets[at].owner) { draw_on(flows, at) <= rooms[at] }
    } by {
      draw_is_limited(before, plan, flows, rooms, at)
    }
  }
}

// Behind this outlet, the inlet's draw could only go to one of its own options or another detour.
spec fn Grid.is_detour(self, inlet: Inlet, is_useful: [Bool], outlet: Int) -> Bool {
  0 <= outlet < @outlets.size and any feed in @inlets {
    feed.user == @outlets[outlet].owner
      and feed.is_power
      and @leads_nowhere_new(feed, inlet, is_useful)
  }
}

spec fn Grid.leads_nowhere_new(self, feed: Inlet, inlet: Inlet, is_useful: [Bool]) -> Bool {
  every option in feed.options {
    inlet.options.has(option)
      or (option < is_useful.size and not is_useful[option])
      or (option < @outlets.size and @outlets[option].room < inlet.watts)
  }
}

spec fn Grid.are_only_detours_left(self, inlet: Inlet, is_useful: [Bool]) -> Bool {
  is_useful.size == @outlets.size
    and every at in 0..is_useful.size { is_useful[at] or @is_detour(inlet, is_useful, at) }
}

spec fn Grid.has_dropped_detours(self, before: Grid, at: Int, is_useful: [Bool]) -> Bool {
  0 <= at < before.inlets.size
    and before.are_only_detours_left(before.inlets[at], is_useful)
    and @has_shape_of(before)
    and @outlets == before.outlets
    and @sure == before.sure
    and every each, inlet in before.inlets {
      @inlets[each].watts == inlet.watts and every option in inlet.options {
        @inlets[each].options.has(option)
          or (each == at and option < is_useful.size and not is_useful[option])
      }
    }
}

proof fn detours_are_needless(before: Grid, after: Grid, at: Int, is_useful: [Bool]) {
  require after.has_dropped_detours(before, at, is_useful)
  claim after.keeps(before)

  prove every plan: Plan {
    every flows: List<Flow> {
      if before.is_wired(plan, flows) { after.allows(plan) }
    }
  } by {
    flow_leaves_detour(before, after, plan, flows, at, is_useful)
  }
}

// The inlet's plug is moved back, one adapter at a time, until it's in an outlet that's kept.
proof fn flow_leaves_detour(
  before: Grid,
  after: Grid,
  plan: [Size],
  flows: [Flow],
  at: Int,
  is_useful: [Bool],
) {
  require after.has_dropped_detours(before, at, is_useful), before.bears(plan, flows)
  require every each in 0..flows.size {
    if plan.has(before.inlets[each].user) {
      before.inlets[each].options.has(flows[each].outlet)
        or (each == at and not is_useful[flows[at].outlet])
    }
  }

  claim after.allows(plan)
  decreases step_of(plan, flows[at].owner)

  inlet = before.inlets[at]
  if plan.has(inlet.user) and not is_useful[flows[at].outlet] {
    if before.inlets.find_where(
      each => each.user == flows[at].owner
        and each.is_power
        and before.leads_nowhere_new(each, inlet, is_useful)
    ) is some(feed) {
      moved = bypassed(flows, at, feed)
      bypass_is_borne(before, plan, flows, at, feed)
      flow_is_carried(before, plan, moved, at)
      flow_leaves_detour(before, after, plan, moved, at, is_useful)
    }
  }
}

// The inlet at `at` is plugged in beside `feed`, which no longer carries it.
spec fn bypassed(flows: [Flow], at: Int, feed: Int) -> [Flow] {
  if not (0 <= at < flows.size and 0 <= feed < flows.size) { return flows }
  flows
    .with_item_at(at, Flow { ..flows[feed], watts: flows[at].watts })
    .with_item_at(feed, Flow { ..flows[feed], watts: flows[feed].watts - flows[at].watts })
}

proof fn bypass_is_borne(grid: Grid, plan: [Size], flows: [Flow], at: Int, feed: Int) {
  require grid.bears(plan, flows), 0 <= at < flows.size, plan.has(grid.inlets[at].user)
  require grid.powers(feed, flows[at].owner)
  claim grid.bears(plan, bypassed(flows, at, feed))
}
