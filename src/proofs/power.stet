// The terms and lemmas behind the claim in power.stet that power never comes from nowhere.
part of power

spec fn in_use(mission: Mission, plan: [Size], connections: [Connection]) -> [Connection] {
  connections.filter(one => plan.has(one.user) and is_right(mission, plan, connections, one))
}

spec fn drawn_by(connections: [Connection], id: Int) -> Int {
  connections.sum(each => if each.user == id { each.watts } else { 0 })
}

spec fn drawn_for(connections: [Connection], id: Int, need: Int) -> Int {
  connections.sum(each => if each.need == need {
    if each.user == id { each.watts } else { 0 }
  } else {
    0
  })
}

// Adding up the connections that have each key, in turn, counts every one of them once.
proof fn sum_by_key(
  connections: [Connection],
  count: Size,
  key: fn(Connection) -> Int,
  watts: fn(Connection) -> Int,
) {
  require every each in connections { watts(each) == 0 or 0 <= key(each) < count }
  claim range_list(0, count)
      .sum(at => connections.sum(each => if key(each) == at { watts(each) } else { 0 }))
    == connections.sum(watts)

  prove every each in connections {
    range_list(0, count).sum(at => if key(each) == at { watts(each) } else { 0 }) == watts(each)
  } by {
    if 0 <= key(each) < count {
      sum_differs_at(
        range_list(0, count),
        key(each),
        at => if key(each) == at { watts(each) } else { 0 },
        _ => 0,
      )
    }
  }

  sum_by_rows_or_columns(
    range_list(0, count),
    connections,
    (at, each) => if key(each) == at { watts(each) } else { 0 },
    at => connections.sum(each => if key(each) == at { watts(each) } else { 0 }),
    watts,
  )
}

proof fn all_that_is_drawn_is_carried(used: [Connection], count: Size) {
  require every each in used { each.user < count and each.provider < count }
  claim range_list(0, count).sum(id => drawn_by(used, id))
    == range_list(0, count).sum(id => carried_by(used, id))

  sum_by_key(used, count, each => each.user, each => each.watts)
  sum_by_key(used, count, each => each.provider, each => each.watts)
}

proof fn item_makes_no_more(mission: Mission, plan: [Size], connections: [Connection], id: Size) {
  require is_plugged_in(mission, plan, connections), id < mission.items.size

  spec used = in_use(mission, plan, connections)
  claim own_watts(mission, plan, id) + carried_by(used, id)
    <= watts_made(mission, plan, id) + drawn_by(used, id)

  if plan.has(id) {
    outlets_bound_draw(mission, plan, connections, id)
    needs_draw_enough(mission, plan, connections, id)
  }
}

proof fn outlets_bound_draw(mission: Mission, plan: [Size], connections: [Connection], id: Size) {
  require is_plugged_in(mission, plan, connections), plan.has(id), id < mission.items.size

  spec used = in_use(mission, plan, connections)
  claim carried_by(used, id) <= mission.items[id].provides.sum(supply => supply.watts())

  supplies = mission.items[id].provides
  sum_by_key(
    used,
    supplies.size,
    each => each.supply,
    each => if each.provider == id { each.watts } else { 0 },
  )
  prove range_list(0, supplies.size).sum(at => draw_on(used, id, at)) == carried_by(used, id)
  prove every at in 0..supplies.size { draw_on(used, id, at) <= supplies[at].watts() } by {
    prove draw_on(used, id, at) <= draw_on(connections, id, at)
  }

  sum_le(
    range_list(0, supplies.size),
    at => draw_on(used, id, at),
    at => supplies.get(at)?.watts() else 0,
  )
}

proof fn needs_draw_enough(mission: Mission, plan: [Size], connections: [Connection], id: Size) {
  require is_plugged_in(mission, plan, connections), plan.has(id), id < mission.items.size

  spec used = in_use(mission, plan, connections)
  spec needs = mission.items[id].needs
  claim drawn_by(used, id)
    >= needs.sum(need => need.watts())
      + if any need in needs { need is :power(_) } { carried_by(used, id) } else { 0 }

  positions = range_list(0, needs.size)
  first = needs.find_where(need => need is :power(_)) else -1
  draw = carried_by(used, id)
  prove draw <= carried_by(connections, id)
  sum_by_key(
    used,
    needs.size,
    each => each.need,
    each => if each.user == id { each.watts } else { 0 },
  )
  prove positions.sum(at => drawn_for(used, id, at)) == drawn_by(used, id)
  prove every at in positions { least_for(needs, at, first, draw) <= drawn_for(used, id, at) } by {
    prove is_met(mission, plan, connections, id, at)
    if connections.first_where(
      each => each.user == id and each.need == at and is_right(mission, plan, connections, each)
    ) is some(one) {
      prove one.watts <= drawn_for(used, id, at)
    }
  }

  sum_le(positions, at => least_for(needs, at, first, draw), at => drawn_for(used, id, at))
  prove positions.sum(at => least_for(needs, at, -1, 0)) == needs.sum(need => need.watts())
  if first >= 0 {
    sum_differs_at(
      positions,
      first,
      at => least_for(needs, at, first, draw),
      at => least_for(needs, at, -1, 0),
    )
  }
}

// A need's own watts, and all that the item carries as well for its first power need.
spec fn least_for(needs: [Need], at: Int, first: Int, draw: Int) -> Int {
  Int(needs.get(at)?.watts() else 0) + if at == first { draw } else { 0 }
}
