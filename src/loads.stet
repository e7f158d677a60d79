// What it takes to plug a plan in with no outlet overloaded.
import ../missions { Mission }
import ../supplies { Watts }

// One of the user's needs is met by one of the provider's supplies. `need` and `supply` are
// positions in their `needs` and `provides`. `watts` is what it draws, and is 0 unless it's power.
pub data Connection { user: Size, need: Size, provider: Size, supply: Size, watts: Watts }

pub spec fn load_on(connections: [Connection], provider: Int, supply: Int) -> Int {
  connections.sum(each => if each.provider == provider and each.supply == supply {
    each.watts
  } else {
    0
  })
}

// The loads on all of the item's outlets.
pub spec fn carried_by(connections: [Connection], id: Int) -> Int {
  connections.sum(each => if each.provider == id { each.watts } else { 0 })
}

// The step at which the plan first has this item. One that it lacks comes after all the rest.
pub spec fn step_of(plan: [Size], id: Int) -> Int {
  plan.find_where(each => each == id) else plan.size
}

// The supply meets the need, and comes earlier in the plan. A power need is counted for no less
// than its own watts and all that its item carries.
pub spec fn is_right(
  mission: Mission,
  plan: [Size],
  connections: [Connection],
  one: Connection,
) -> Bool {
  one.user < mission.items.size
    and one.need < mission.items[one.user].needs.size
    and one.provider < mission.items.size
    and one.supply < mission.items[one.provider].provides.size
    and mission.items[one.provider].provides[one.supply].meets(
      mission.items[one.user].needs[one.need]
    )
    and step_of(plan, one.provider) < step_of(plan, one.user)
    and if mission.items[one.user].needs[one.need] is :power(wanted) {
      one.watts >= wanted.watts + carried_by(connections, one.user)
    }
}

// Each need in the plan has a connection that bears the whole of it, and no outlet is overloaded.
pub spec fn is_plugged_in(mission: Mission, plan: [Size], connections: [Connection]) -> Bool {
  every id in plan {
    id < mission.items.size
      and (every need in 0..mission.items[id].needs.size {
        any one in connections {
          one.user == id and one.need == need and is_right(mission, plan, connections, one)
        }
      })
      and every at, supply in mission.items[id].provides {
        load_on(connections, id, at) <= if supply is :power(outlet) { outlet.watts } else { 0 }
      }
  }
}

pub spec fn can_be_plugged_in(mission: Mission, plan: [Size]) -> Bool {
  any connections: List<Connection> { is_plugged_in(mission, plan, connections) }
}
