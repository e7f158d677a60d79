// The terms and lemmas behind the claims in equivalent_wires.stet. The idea is that a fair trade
// turns one way of plugging things in into another.
part of equivalent_wires

spec fn uses_wire(
  grid: Grid,
  groups: [List<Size>],
  plan: [Size],
  flows: [Flow],
  inlet: Int,
  outlet: Int,
) -> Bool {
  grid.is_wired(plan, flows)
    and has_one_of_each(plan, groups)
    and 0 <= inlet < flows.size
    and plan.has(grid.inlets[inlet].user)
    and flows[inlet].outlet == outlet
}

spec fn can_use(grid: Grid, groups: [List<Size>], inlet: Int, outlet: Int) -> Bool {
  any plan: Plan {
    any flows: List<Flow> { uses_wire(grid, groups, plan, flows, inlet, outlet) }
  }
}

// If some plan joins this inlet to this outlet, then some plan has the wire.
spec fn is_no_better(
  grid: Grid,
  groups: [List<Size>],
  inlet: Int,
  outlet: Int,
  wire: Wire,
) -> Bool {
  if can_use(grid, groups, inlet, outlet) { can_use(grid, groups, wire.inlet, wire.outlet) }
}

spec fn Trade.other(self, id: Int) -> Int {
  if id == @a { @b } else if id == @b { @a } else { id }
}

spec fn Trade.keeps_outlet(self, grid: Grid, at: Int) -> Bool {
  0 <= at < grid.outlets.size
    and @outlets.get(at) is some(twin)
    and twin < grid.outlets.size
    and @outlets.get(twin) is some(back)
    and back == at
    and grid.outlets[twin].owner == @other(grid.outlets[at].owner)
    and grid.outlets[twin].room == grid.outlets[at].room
}

spec fn Trade.keeps_inlet(self, grid: Grid, at: Int) -> Bool {
  0 <= at < grid.inlets.size
    and @inlets.get(at) is some(twin)
    and twin < grid.inlets.size
    and @inlets.get(twin) is some(back)
    and back == at
    and grid.inlets[twin].user == @other(grid.inlets[at].user)
    and grid.inlets[twin].is_power == grid.inlets[at].is_power
    and grid.inlets[twin].watts == grid.inlets[at].watts
    and every option in grid.inlets[at].options {
      option < @outlets.size and grid.inlets[twin].options.has(@outlets[option])
    }
}

spec fn Trade.keeps_all(self, grid: Grid, groups: [List<Size>]) -> Bool {
  grid.sure.has(@a) == grid.sure.has(@b)
    and (every at in 0..grid.outlets.size { @keeps_outlet(grid, at) })
    and (every at in 0..grid.inlets.size { @keeps_inlet(grid, at) })
    and every group in groups { group.has(@a) == group.has(@b) }
}

spec fn Trade.plan_after(self, plan: [Size]) -> [Size] {
  plan.map(id => if id == @a { @b } else if id == @b { @a } else { id })
}

proof fn trading_keeps_steps(trade: Trade, plan: [Size], id: Int) {
  claim step_of(trade.plan_after(plan), trade.other(id)) == step_of(plan, id)
}

// What's at this inlet after the trade.
spec fn Trade.flow_after(self, grid: Grid, flows: [Flow], at: Int) -> Flow {
  if @inlets.get(at) is some(twin) and flows.get(twin) is some(flow) {
    outlet = if 0 <= flow.outlet < grid.outlets.size {
      Int(@outlets.get(flow.outlet) else -1)
    } else {
      -1
    }

    Flow { outlet, owner: @other(flow.owner), watts: flow.watts }
  } else {
    Flow { outlet: -1, owner: -1, watts: 0 }
  }
}

spec fn Trade.flows_after(self, grid: Grid, flows: [Flow]) -> [Flow] {
  range_list(0, flows.size).map(at => @flow_after(grid, flows, at))
}

// Each term of the first sum is matched with its twin in the second.
proof fn twins_add_up(trade: Trade, grid: Grid, f: fn(Int) -> Int, g: fn(Int) -> Int) {
  require every at in 0..grid.inlets.size { trade.keeps_inlet(grid, at) }
  require every at in 0..grid.inlets.size { g(at) >= 0 and f(at) <= g(trade.inlets[at]) }

  spec positions = range_list(0, grid.inlets.size)
  claim positions.sum(f) <= positions.sum(g)

  prove every at in positions {
    any twin in positions { trade.pairs(at, twin) and f(at) <= g(twin) }
  } by {
    prove positions[trade.inlets[at]] == trade.inlets[at]
  }

  grids.matched_sum(positions, positions, (at, twin) => trade.pairs(at, twin), f, g)
}

spec fn Trade.pairs(self, at: Int, twin: Int) -> Bool {
  @inlets.get(twin) is some(back) and back == at
}

proof fn trading_keeps_draw(trade: Trade, grid: Grid, flows: [Flow], outlet: Int) {
  require every at in 0..grid.outlets.size { trade.keeps_outlet(grid, at) }
  require every at in 0..grid.inlets.size { trade.keeps_inlet(grid, at) }
  require flows.size == grid.inlets.size, every flow in flows { flow.watts >= 0 }
  require 0 <= outlet < grid.outlets.size
  claim draw_on(trade.flows_after(grid, flows), outlet) <= draw_on(flows, trade.outlets[outlet])

  after = trade.flows_after(grid, flows)
  twin = trade.outlets[outlet]
  twins_add_up(
    trade,
    grid,
    at => if after.get(at) is some(flow) and flow.outlet == outlet { flow.watts } else { 0 },
    at => if flows.get(at) is some(flow) and flow.outlet == twin { flow.watts } else { 0 },
  )
}

proof fn trading_keeps_carried(trade: Trade, grid: Grid, flows: [Flow], id: Int) {
  require every at in 0..grid.inlets.size { trade.keeps_inlet(grid, at) }
  require flows.size == grid.inlets.size, every flow in flows { flow.watts >= 0 }
  claim carried_by(trade.flows_after(grid, flows), id) <= carried_by(flows, trade.other(id))

  after = trade.flows_after(grid, flows)
  twins_add_up(
    trade,
    grid,
    at => if after.get(at) is some(flow) and flow.owner == id { flow.watts } else { 0 },
    at => if flows.get(at) is some(flow) and flow.owner == trade.other(id) {
      flow.watts
    } else {
      0
    },
  )
}

proof fn traded_inlet_is_fed(
  trade: Trade,
  grid: Grid,
  groups: [List<Size>],
  plan: [Size],
  flows: [Flow],
  at: Int,
) {
  require trade.keeps_all(grid, groups), grid.is_wired(plan, flows), 0 <= at < flows.size

  spec flow = trade.flow_after(grid, flows, at)
  claim grid.is_fed(trade.plan_after(plan), trade.flows_after(grid, flows), grid.inlets[at], flow)
  claim if trade.plan_after(plan).has(grid.inlets[at].user) {
    grid.inlets[at].options.has(flow.outlet)
  }

  twin = trade.inlets[at]
  prove grid.is_fed(plan, flows, grid.inlets[twin], flows[twin])
  trading_keeps_steps(trade, plan, grid.inlets[twin].user)
  trading_keeps_carried(trade, grid, flows, grid.inlets[at].user)
}

proof fn traded_plan_is_wired(
  trade: Trade,
  grid: Grid,
  groups: [List<Size>],
  plan: [Size],
  flows: [Flow],
) {
  require trade.keeps_all(grid, groups), grid.is_wired(plan, flows), has_one_of_each(plan, groups)

  spec traded = trade.plan_after(plan)
  spec after = trade.flows_after(grid, flows)
  claim grid.is_wired(traded, after) and has_one_of_each(traded, groups)

  prove every at in 0..flows.size {
    grid.is_fed(traded, after, grid.inlets[at], after[at])
      and if traded.has(grid.inlets[at].user) { grid.inlets[at].options.has(after[at].outlet) }
  } by {
    traded_inlet_is_fed(trade, grid, groups, plan, flows, at)
  }

  prove every at in 0..grid.outlets.size {
    if traded.has(grid.outlets[at].owner) { draw_on(after, at) <= grid.outlets[at].room }
  } by {
    trading_keeps_draw(trade, grid, flows, at)
  }
}

proof fn twin_can_be_used(
  trade: Trade,
  grid: Grid,
  groups: [List<Size>],
  inlet: Size,
  outlet: Size,
) {
  require trade.keeps_all(grid, groups), inlet < trade.inlets.size, outlet < trade.outlets.size
  claim if can_use(grid, groups, inlet, outlet) {
    can_use(grid, groups, trade.inlets[inlet], trade.outlets[outlet])
  }

  prove every plan: Plan {
    every flows: List<Flow> {
      if uses_wire(grid, groups, plan, flows, inlet, outlet) {
        can_use(grid, groups, trade.inlets[inlet], trade.outlets[outlet])
      }
    }
  } by {
    traded_plan_is_wired(trade, grid, groups, plan, flows)
    prove uses_wire(
      grid,
      groups,
      trade.plan_after(plan),
      trade.flows_after(grid, flows),
      trade.inlets[inlet],
      trade.outlets[outlet],
    )
  }
}

// The two grids differ only in their options.
spec fn has_same_watts(grid: Grid, other: Grid) -> Bool {
  other.outlets == grid.outlets
    and other.inlets.size == grid.inlets.size
    and every at, inlet in grid.inlets {
      other.inlets[at].user == inlet.user
        and other.inlets[at].is_power == inlet.is_power
        and other.inlets[at].watts == inlet.watts
    }
}

spec fn lacks_only_twins(grid: Grid, groups: [List<Size>], wire: Wire, refused: Grid) -> Bool {
  has_same_watts(grid, refused) and refused.sure == grid.sure and every at, inlet in grid.inlets {
    every option in inlet.options {
      refused.inlets[at].options.has(option) or is_no_better(grid, groups, at, option, wire)
    }
  }
}

spec fn has_taken(grid: Grid, wire: Wire, taken: Grid) -> Bool {
  has_same_watts(grid, taken)
    and wire.inlet < grid.inlets.size
    and (every id in taken.sure { grid.sure.has(id) or id == grid.inlets[wire.inlet].user })
    and every at, inlet in grid.inlets {
      taken.inlets[at].options == if at == wire.inlet { [wire.outlet] } else { inlet.options }
    }
}

proof fn taken_has_wire(grid: Grid, groups: [List<Size>], wire: Wire, taken: Grid) {
  require has_taken(grid, wire, taken)
  claim if can_use(grid, groups, wire.inlet, wire.outlet) { has_a_plan(taken, groups) }
}

proof fn refused_has_the_rest(grid: Grid, groups: [List<Size>], wire: Wire, refused: Grid) {
  require lacks_only_twins(grid, groups, wire, refused)

  spec is_useless = not can_use(grid, groups, wire.inlet, wire.outlet)
  claim if is_useless and has_a_plan(grid, groups) { has_a_plan(refused, groups) }
}
