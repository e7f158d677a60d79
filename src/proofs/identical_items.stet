// Shows that a plan works just as well, and weighs the same, once two copies have changed places.
part of identical_items

pub spec fn are_alike(mission: Mission, a: Size, b: Size) -> Bool {
  first = mission.items.get(a) else return false
  second = mission.items.get(b) else return false
  first.source is :offer | :catalog
    and second.source is :offer | :catalog
    and first.lot is none
    and second.lot is none
    and first.kg == second.kg
    and first.provides == second.provides
    and first.needs == second.needs
    and first.uses == second.uses
}

pub spec fn other(id: Int, a: Int, b: Int) -> Int {
  if id == a { b } else if id == b { a } else { id }
}

pub spec fn swapped(plan: [Size], a: Size, b: Size) -> [Size] {
  claim result.size == plan.size
    and every at in 0..plan.size { result[at] == other(plan[at], a, b) }
  claim every id: Size { result.has(id) == plan.has(other(id, a, b)) }

  plan.map(id => if id == a { b } else if id == b { a } else { id })
}

pub proof fn swapped_plan_works(mission: Mission, plan: [Size], a: Size, b: Size) {
  require are_alike(mission, a, b), runs_all(mission, plan, [])

  spec after = swapped(plan, a, b)
  claim runs_all(mission, after, [])
  claim every id: Size { boxes_in(mission, after, id) == boxes_in(mission, plan, id) }
  claim weights.weight_of(mission, after) == weights.weight_of(mission, plan)

  boxes_are_kept(mission, plan, a, b)
  swapped_plan_is_traced(mission, plan, a, b)
  swapped_plan_is_stocked(mission, plan, a, b)
  swapping_keeps_total(
    mission,
    plan,
    a,
    b,
    id => weights.kg_of(mission, id) * boxes_in(mission, plan, id),
  )
  prove every connections: List<Connection> {
    if power.is_plugged_in(mission, plan, connections) { power.can_be_plugged_in(mission, after) }
  } by {
    swapped_plan_is_plugged_in(mission, plan, connections, a, b)
  }
}

proof fn boxes_are_kept(mission: Mission, plan: [Size], a: Size, b: Size) {
  require are_alike(mission, a, b)
  claim every id: Int {
    boxes_in(mission, swapped(plan, a, b), id) == boxes_in(mission, plan, id)
  }
}

proof fn swapped_plan_is_traced(mission: Mission, plan: [Size], a: Size, b: Size) {
  require are_alike(mission, a, b), plans.is_traced(mission, plan)
  claim plans.is_traced(mission, swapped(plan, a, b))

  after = swapped(plan, a, b)
  prove every step in 0..plan.size {
    after[step] < mission.items.size
      and mission.items[after[step]].needs == mission.items[plan[step]].needs
      and mission.items[after[step]].provides == mission.items[plan[step]].provides
  }
}

// Whatever is added up over a plan's items, the total is kept if the two copies count the same.
proof fn swapping_keeps_total(
  mission: Mission,
  plan: [Size],
  a: Size,
  b: Size,
  amount: fn(Int) -> Int,
) {
  require a < mission.items.size, b < mission.items.size, amount(a) == amount(b)

  spec ids = range_list(0, mission.items.size)
  spec after = swapped(plan, a, b)
  claim ids.sum(id => if after.has(id) { amount(id) } else { 0 })
    == ids.sum(id => if plan.has(id) { amount(id) } else { 0 })

  sum_differs_at(
    ids,
    a,
    id => if after.has(id) { amount(id) } else { 0 },
    id => if (if id == a { plan.has(id) } else { after.has(id) }) { amount(id) } else { 0 },
  )
  sum_differs_at(
    ids,
    b,
    id => if (if id == a { plan.has(id) } else { after.has(id) }) { amount(id) } else { 0 },
    id => if plan.has(id) { amount(id) } else { 0 },
  )
}

proof fn stock_is_kept(mission: Mission, plan: [Size], a: Size, b: Size, consumable: Str) {
  require are_alike(mission, a, b)

  spec after = swapped(plan, a, b)
  claim stock.total_wanted(mission, after, consumable)
    == stock.total_wanted(mission, plan, consumable)
  claim stock.total_in_date(mission, after, consumable)
    == stock.total_in_date(mission, plan, consumable)

  boxes_are_kept(mission, plan, a, b)
  swapping_keeps_total(mission, plan, a, b, id => extra_use(mission, id, consumable))
  ids = range_list(0, mission.items.size)
  ours = stock.total_wanted(mission, [], consumable)
  prove stock.total_wanted(mission, plan, consumable)
    == ours + ids.sum(id => if plan.has(id) { extra_use(mission, id, consumable) } else { 0 })
  prove stock.total_wanted(mission, after, consumable)
    == ours + ids.sum(id => if after.has(id) { extra_use(mission, id, consumable) } else { 0 })
}

proof fn swapped_plan_is_stocked(mission: Mission, plan: [Size], a: Size, b: Size) {
  require are_alike(mission, a, b), plans.is_stocked(mission, plan)

  spec after = swapped(plan, a, b)
  claim plans.is_stocked(mission, after)

  prove every id in after {
    every usage in mission.items[id].uses {
      stock.total_wanted(mission, after, usage.consumable)
        <= stock.total_in_date(mission, after, usage.consumable)
    }
  } by {
    stock_is_kept(mission, plan, a, b, usage.consumable)
  }
}

spec fn moved(one: Connection, a: Size, b: Size) -> Connection {
  Connection { ..one, user: Size(other(one.user, a, b)), provider: Size(other(one.provider, a, b)) }
}

proof fn draws_are_kept(connections: [Connection], a: Size, b: Size, id: Int, supply: Int) {
  spec after = connections.map(one => moved(one, a, b))
  claim power.carried_by(after, other(id, a, b)) == power.carried_by(connections, id)
  claim power.draw_on(after, other(id, a, b), supply) == power.draw_on(connections, id, supply)
}

proof fn steps_are_kept(plan: [Size], a: Size, b: Size, id: Int) {
  claim step_of(swapped(plan, a, b), other(id, a, b)) == step_of(plan, id)
}

proof fn moved_connection_is_right(
  mission: Mission,
  plan: [Size],
  connections: [Connection],
  one: Connection,
  a: Size,
  b: Size,
) {
  require are_alike(mission, a, b), power.is_right(mission, plan, connections, one)
  claim power.is_right(
    mission,
    swapped(plan, a, b),
    connections.map(each => moved(each, a, b)),
    moved(one, a, b),
  )

  steps_are_kept(plan, a, b, one.user)
  steps_are_kept(plan, a, b, one.provider)
  draws_are_kept(connections, a, b, one.user, 0)
}

proof fn swapped_plan_is_plugged_in(
  mission: Mission,
  plan: [Size],
  connections: [Connection],
  a: Size,
  b: Size,
) {
  require are_alike(mission, a, b), power.is_plugged_in(mission, plan, connections)

  spec after = swapped(plan, a, b)
  spec wiring = connections.map(one => moved(one, a, b))
  claim power.is_plugged_in(mission, after, wiring)

  prove every id in after {
    every need in 0..mission.items[id].needs.size { power.is_met(mission, after, wiring, id, need) }
  } by {
    prove power.is_met(mission, plan, connections, other(id, a, b), need)
    if connections.find_where(
      one => one.user == other(id, a, b)
        and one.need == need
        and power.is_right(mission, plan, connections, one)
    ) is some(at) {
      moved_connection_is_right(mission, plan, connections, connections[at], a, b)
    }
  }

  // Each outlet bears what its copy's did, so none is overloaded.
  prove every id in after {
    every at, supply in mission.items[id].provides {
      power.draw_on(wiring, id, at) <= if supply is :power(outlet) { outlet.watts } else { 0 }
    }
  }
}
