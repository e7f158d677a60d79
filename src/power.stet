// What it takes to plug a plan in with no outlet overloaded.
part proofs/power

import ../missions { Mission }
import ../supplies { Need, Watts }

// One of the user's needs is met by one of the provider's supplies. `need` and `supply` are
// positions in their `needs` and `provides`. `watts` is what it draws, and is 0 unless it's power.
pub data Connection { user: Size, need: Size, provider: Size, supply: Size, watts: Watts }

pub spec fn draw_on(connections: [Connection], provider: Int, supply: Int) -> Int {
  connections.sum(each => if each.provider == provider and each.supply == supply {
    each.watts
  } else {
    0
  })
}

// The draws on all of the item's outlets.
pub spec fn carried_by(connections: [Connection], id: Int) -> Int {
  connections.sum(each => if each.provider == id { each.watts } else { 0 })
}

// The step at which the plan first has this item. One that it lacks comes after all the rest.
pub spec fn step_of(plan: [Size], id: Int) -> Int {
  claim 0 <= result <= plan.size and (result < plan.size) == any each in plan { each == id }

  plan.find_where(each => each == id) else plan.size
}

// The supply meets the need, and comes earlier in the plan. A power need is counted for no less
// than its own watts and all that its item carries.
pub spec fn is_right(
  mission: Mission,
  plan: [Size],
  connections: [Connection],
  one: Connection,
) -> Bool {
  one.user < mission.items.size
    and one.need < mission.items[one.user].needs.size
    and one.provider < mission.items.size
    and one.supply < mission.items[one.provider].provides.size
    and mission.items[one.provider].provides[one.supply].meets(
      mission.items[one.user].needs[one.need]
    )
    and step_of(plan, one.provider) < step_of(plan, one.user)
    and if mission.items[one.user].needs[one.need] is :power(wanted) {
      one.watts >= wanted.watts + carried_by(connections, one.user)
    }
}

// One connection bears the whole of this need.
pub spec fn is_met(
  mission: Mission,
  plan: [Size],
  connections: [Connection],
  user: Int,
  need: Int,
) -> Bool {
  any one in connections {
    one.user == user and one.need == need and is_right(mission, plan, connections, one)
  }
}

// Each need in the plan is met, and no outlet is overloaded.
pub spec fn is_plugged_in(mission: Mission, plan: [Size], connections: [Connection]) -> Bool {
  every id in plan {
    id < mission.items.size
      and (every need in 0..mission.items[id].needs.size {
        is_met(mission, plan, connections, id, need)
      })
      and every at, supply in mission.items[id].provides {
        draw_on(connections, id, at) <= if supply is :power(outlet) { outlet.watts } else { 0 }
      }
  }
}

pub spec fn can_be_plugged_in(mission: Mission, plan: [Size]) -> Bool {
  any connections: List<Connection> { is_plugged_in(mission, plan, connections) }
}

// A search proposes the connections, and this check decides.
pub fn are_sound(mission: Mission, plan: [Size], connections: [Connection]) -> Bool {
  claim result == is_plugged_in(mission, plan, connections)

  for id in plan {
    item = mission.items.get(id) else return false
    for need in 0..item.needs.size {
      if not connections.any(
        one => one.user == id and one.need == need and checks_out(mission, plan, connections, one)
      ) {
        return false
      }
    }

    for at, supply in item.provides {
      draw = connections.sum(each => if each.provider == id and each.supply == at {
        i128(each.watts)
      } else {
        0
      })

      if draw > supply.watts() { return false }
    }
  }

  true
}

fn checks_out(mission: Mission, plan: [Size], connections: [Connection], one: Connection) -> Bool {
  claim result == is_right(mission, plan, connections, one)

  user = mission.items.get(one.user) else return false
  provider = mission.items.get(one.provider) else return false
  need = user.needs.get(one.need) else return false
  supply = provider.provides.get(one.supply) else return false
  provider_step = plan.find(one.provider) else return false
  if not supply.meets(need) or plan[..=provider_step].has(one.user) { return false }

  :power(wanted) = need else return true
  carried = connections.sum(each => if each.provider == one.user { i128(each.watts) } else { 0 })
  one.watts >= carried + wanted.watts
}

spec fn own_watts(mission: Mission, plan: [Size], id: Int) -> Int {
  if mission.items.get(id) is some(item) and plan.has(id) {
    item.needs.sum(need => need.watts())
  } else {
    0
  }
}

// Only an item that needs no power makes any.
spec fn watts_made(mission: Mission, plan: [Size], id: Int) -> Int {
  if mission.items.get(id) is some(item)
      and plan.has(id)
      and every need in item.needs { need is not :power(_) } {
    item.provides.sum(supply => supply.watts())
  } else {
    0
  }
}

// However many adapters it has, and whatever they list, no plan draws more than its sockets and
// generators can give between them.
pub proof fn power_never_comes_from_nowhere(
  mission: Mission,
  plan: [Size],
  connections: [Connection],
) {
  require is_plugged_in(mission, plan, connections)

  spec ids = range_list(0, mission.items.size)
  claim ids.sum(id => own_watts(mission, plan, id)) <= ids.sum(id => watts_made(mission, plan, id))

  used = in_use(mission, plan, connections)
  prove every id in ids {
    own_watts(mission, plan, id) + carried_by(used, id)
      <= watts_made(mission, plan, id) + drawn_by(used, id)
  } by {
    item_makes_no_more(mission, plan, connections, id)
  }

  sum_le(
    ids,
    id => own_watts(mission, plan, id) + carried_by(used, id),
    id => watts_made(mission, plan, id) + drawn_by(used, id),
  )
  all_that_is_drawn_is_carried(used, mission.items.size)
}
