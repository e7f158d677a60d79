// What it takes for offers to work. A search proposes a plan, and the check here decides.
part proofs/plans

import ../missions { Item, Kg, Mission, Source, Usage }
import ./power { Connection }
import ./stock
import ./stock_budgets { Stores }
import ./tallies { boxes_in }
import ./weights

// Positions in a mission's items, in an order in which they can be set up. A plan for one offer
// ends with it. Of the lots, it lists only those to be added, once for each box, since those in
// hand always count.
pub type Plan = List<Size>

// A plan, and what meets each of its needs.
pub data Setup { plan: Plan, connections: List<Connection> }

pub spec fn is_in_mission(mission: Mission, plan: [Size]) -> Bool {
  every id in plan { id < mission.items.size }
}

// Every need is met by an item that comes earlier, and so already works.
pub spec fn is_traced(mission: Mission, plan: [Size]) -> Bool {
  is_in_mission(mission, plan) and every step in 0..plan.size {
    every need in mission.items[plan[step]].needs {
      any earlier in 0..step { mission.items[plan[earlier]].meets(need) }
    }
  }
}

// The plan has no expired lot, and there's enough of whatever it uses up.
pub spec fn is_stocked(mission: Mission, plan: [Size]) -> Bool {
  is_in_mission(mission, plan) and every id in plan {
    not stock.has_expired(mission.items[id], mission.trip)
      and every usage in mission.items[id].uses {
        stock.total_wanted(mission, plan, usage.consumable)
          <= stock.total_in_date(mission, plan, usage.consumable)
      }
  }
}

pub spec fn has_all(ids: [Size], offers: [Size]) -> Bool {
  every offer in offers { ids.has(offer) }
}

// The plan has all of these offers, and everything in it can run at once.
pub spec fn runs_all(mission: Mission, plan: [Size], offers: [Size]) -> Bool {
  has_all(plan, offers)
    and is_traced(mission, plan)
    and is_stocked(mission, plan)
    and power.can_be_plugged_in(mission, plan)
}

pub spec fn makes_work(mission: Mission, plan: [Size], offer: Int) -> Bool {
  plan.size > 0
    and plan[plan.size - 1] == offer
    and is_traced(mission, plan)
    and is_stocked(mission, plan)
    and power.can_be_plugged_in(mission, plan)
}

pub spec fn works_within(mission: Mission, plan: [Size], offers: [Size], pool: [Size]) -> Bool {
  runs_all(mission, plan, offers) and every id in plan { pool.has(id) }
}

pub spec fn carries(mission: Mission, plan: [Size], offers: [Size], limit: Kg?) -> Bool {
  runs_all(mission, plan, offers) and weights.is_within(mission, plan, limit)
}

// Whatever `way` takes from this source, `plan` takes too, and as many boxes of it.
pub spec fn adds_no_more(mission: Mission, way: [Size], plan: [Size], source: Source) -> Bool {
  every id in way {
    if id < mission.items.size and mission.items[id].source == source {
      plan.has(id) and boxes_in(mission, way, id) <= boxes_in(mission, plan, id)
    }
  }
}

// No item or box from the catalog can be dropped, whichever offers are taken within the limit, and
// then no offer can be.
pub spec fn is_lean(mission: Mission, plan: [Size], offers: [Size], limit: Kg?) -> Bool {
  every way: Plan {
    if carries(mission, way, offers, limit) and adds_no_more(mission, way, plan, :catalog) {
      adds_no_more(mission, plan, way, :catalog)
        and if adds_no_more(mission, way, plan, :offer) { adds_no_more(mission, plan, way, :offer) }
    }
  }
}

// The offer can be made to work, but never without this other offer.
pub spec fn depends_on(mission: Mission, offer: Size, other: Size) -> Bool {
  other != offer
    and other < mission.items.size
    and mission.items[other].source == :offer
    and (any way: Plan { makes_work(mission, way, offer) })
    and every way: Plan {
      if makes_work(mission, way, offer) { way.has(other) }
    }
}

// The setup is a way to carry the offers, and is connected as it says.
pub spec fn is_right(mission: Mission, setup: Setup, offers: [Size], limit: Kg?) -> Bool {
  carries(mission, setup.plan, offers, limit)
    and power.is_plugged_in(mission, setup.plan, setup.connections)
    and if offers.size == 1 { makes_work(mission, setup.plan, offers[0]) }
}

// The one check on what the search proposes. It runs for each of an offer's additions, so it has
// `stores` to save it from counting the whole mission's stock.
pub fn is_sound(
  mission: Mission,
  stores: Stores,
  setup: Setup,
  offers: [Size],
  limit: Kg?,
) -> Bool {
  proved require stores.describes(mission)
  claim result == is_right(mission, setup, offers, limit)

  offers.all(offer => setup.plan.has(offer))
    and (offers.size != 1 or setup.plan.last() == offers[0])
    and traces_every_need(mission, setup.plan)
    and stores.has_stock(mission, setup.plan)
    and power.are_sound(mission, setup.plan, setup.connections)
    and weights.is_light_enough(mission, setup.plan, limit)
}

fn traces_every_need(mission: Mission, plan: [Size]) -> Bool {
  claim result == is_traced(mission, plan)

  if plan.any(id => id >= mission.items.size) { return false }
  for step, id in plan {
    for need in mission.items[id].needs {
      if not plan[..step].any(earlier => mission.items[earlier].meets(need)) { return false }
    }
  }

  true
}

// Each member has a need that nothing outside the group can meet.
pub spec fn is_circle(items: [Item], group: Set<Int>) -> Bool {
  every member in 0..items.size {
    if group.has(member) {
      any need in items[member].needs {
        every other in 0..items.size {
          if items[other].meets(need) { group.has(other) }
        }
      }
    }
  }
}

// No plan relies on items that can only satisfy each other, however many of them there are.
pub proof fn circles_never_work(mission: Mission, plan: [Size], group: Set<Int>) {
  require is_traced(mission, plan), is_circle(mission.items, group)
  claim every id in plan { not group.has(id) }

  if plan.size > 0 { circles_never_work(mission, plan[..plan.size - 1], group) }
}
