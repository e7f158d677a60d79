// Shows that a plan still works without the items that have nothing to do with its offers.
part of plans

// The items include all that meets their needs, and every lot that could be added for them.
pub spec fn is_self_contained(mission: Mission, ids: [Size]) -> Bool {
  every id in ids {
    id < mission.items.size and every other, item in mission.items {
      if could_serve(mission, item, mission.items[id]) { ids.has(other) }
    }
  }
}

pub spec fn could_serve(mission: Mission, helper: Item, user: Item) -> Bool {
  (any need in user.needs { helper.meets(need) })
    or (helper.source is :offer | :catalog
      and any usage in user.uses { stock.in_date_in(helper, mission.trip, usage.consumable) > 0 })
}

pub spec fn trimmed(plan: [Size], ids: [Size]) -> [Size] {
  claim every id in result { plan.has(id) and ids.has(id) }
  claim every id in plan { result.has(id) or not ids.has(id) }
  claim every id: Size {
    result.count(each => each == id) == if ids.has(id) { plan.count(each => each == id) } else { 0 }
  }

  plan.filter(id => ids.has(id))
}

pub proof fn trimmed_plan_works(mission: Mission, plan: [Size], offers: [Size], ids: [Size]) {
  require runs_all(mission, plan, offers), is_self_contained(mission, ids), has_all(ids, offers)
  claim works_within(mission, trimmed(plan, ids), offers, ids)
  claim every id in trimmed(plan, ids) {
    boxes_in(mission, trimmed(plan, ids), id) == boxes_in(mission, plan, id)
  }

  claim tallies.has_no_more_boxes(mission, trimmed(plan, ids), plan)
  claim weights.weight_of(mission, trimmed(plan, ids)) <= weights.weight_of(mission, plan)

  rest = trimmed(plan, ids)
  trimmed_plan_is_traced(mission, plan, ids)
  prove every id in rest {
    every usage in mission.items[id].uses {
      stock.total_wanted(mission, rest, usage.consumable)
        <= stock.total_in_date(mission, rest, usage.consumable)
    }
  } by {
    trimmed_plan_has_stock(mission, plan, ids, id, usage)
  }

  prove every connections: List<Connection> {
    if power.is_plugged_in(mission, plan, connections) {
      power.is_plugged_in(mission, rest, connections)
    }
  } by {
    trimmed_plan_is_plugged_in(mission, plan, ids, connections)
  }
}

proof fn trimmed_plan_has_stock(
  mission: Mission,
  plan: [Size],
  ids: [Size],
  user: Size,
  usage: Usage,
) {
  require is_stocked(mission, plan), is_self_contained(mission, ids)
  require plan.has(user), ids.has(user), mission.items[user].uses.has(usage)

  spec rest = trimmed(plan, ids)
  claim stock.total_wanted(mission, rest, usage.consumable)
    <= stock.total_in_date(mission, rest, usage.consumable)

  prove stock.total_wanted(mission, rest, usage.consumable)
    <= stock.total_wanted(mission, plan, usage.consumable)
  prove every id, item in mission.items {
    if stock.is_counted(mission, plan, id)
        and stock.in_date_in(item, mission.trip, usage.consumable) > 0 {
      stock.is_counted(mission, rest, id)
    }
  } by {
    prove item.source is :site | :shipment or could_serve(mission, item, mission.items[user])
  }

  prove stock.total_in_date(mission, plan, usage.consumable)
    <= stock.total_in_date(mission, rest, usage.consumable)
}

proof fn trimmed_plan_is_traced(mission: Mission, plan: [Size], ids: [Size]) {
  require is_traced(mission, plan), is_self_contained(mission, ids)
  claim is_traced(mission, trimmed(plan, ids))

  if plan.last() is some(last) {
    before = plan[..plan.size - 1]
    trimmed_plan_is_traced(mission, before, ids)
  }
}

// The connections of the items that are gone can stay, since they only add to the draws.
proof fn trimmed_plan_is_plugged_in(
  mission: Mission,
  plan: [Size],
  ids: [Size],
  connections: [Connection],
) {
  require power.is_plugged_in(mission, plan, connections), is_self_contained(mission, ids)
  claim power.is_plugged_in(mission, trimmed(plan, ids), connections)

  rest = trimmed(plan, ids)
  prove every one in connections {
    if ids.has(one.user) and power.is_right(mission, plan, connections, one) {
      power.is_right(mission, rest, connections, one)
    }
  } by {
    trimming_keeps_order(plan, ids, one.provider, one.user)
  }

  prove every id in rest {
    every need in 0..mission.items[id].needs.size {
      power.is_met(mission, rest, connections, id, need)
    }
  } by {
    prove power.is_met(mission, plan, connections, id, need)
  }
}

proof fn trimming_keeps_order(plan: [Size], ids: [Size], first: Size, second: Size) {
  require ids.has(first), ids.has(second), power.step_of(plan, first) < power.step_of(plan, second)
  claim power.step_of(trimmed(plan, ids), first) < power.step_of(trimmed(plan, ids), second)

  split = power.step_of(plan, first) + 1
  early = trimmed(plan[..split], ids)
  prove early.has(first) and not early.has(second)
}
