// The library's second entry point: chooses which of the wanted offers to take, and what to add.
pub module

import ./src/loads
import ./missions { Kg, Mission }
import ./src/plans { Setup }
import ./src/reasons
import ./src/search { Search }
import ./src/stock
import ./src/weights

// The parts of a PackingList that are declared in private modules. A Screening has the same ones.
pub type Plan = plans.Plan
pub type Connection = loads.Connection
pub type Reason = reasons.Reason
pub type Unmet = reasons.Unmet
pub type OutletLoad = reasons.OutletLoad
pub type Shortage = stock.Shortage
pub type Balance = stock.Balance

// `declined` has the screening's reasons. `clashes` has the overloads, and then the shortages, of
// one way of setting it up with those taken before it.
pub type Decision = taken | declined(List<Reason>) | clashes(List<Reason>) | too_heavy

pub data Choice { offer: Size, decision: Decision }

// The load is the offers that are taken, and the additions.
pub data PackingList {
  choices: List<Choice>,          // One for each wanted offer, in the order of choosing.
  additions: List<Size>,          // In the mission's order, like `not_needed`.
  not_needed: List<Size>,         // The offers that are neither wanted nor added.
  plan: Plan,                     // It runs the whole load at once.
  connections: List<Connection>,  // What meets each need in the plan.
  kg: Kg?,                        // What the load weighs, if the trip has a `spare_kg`.
  own_shortages: List<Shortage>,  // What the equipment in hand lacks, even with the load's lots.
}

pub fn choose(mission: Mission) -> PackingList {
  planner = Search(mission)
  var choices = List<Choice>(), taken = List<Size>()
  for offer in wanted_offers(mission) {
    decision = decide(planner, taken, offer)
    if decision is :taken { taken.push(offer) }
    choices.push(Choice { offer, decision })
  }

  limit = mission.trip.spare_kg
  setup = planner.leanest_plan(taken, limit) else panic("the offers taken have a plan")
  if not plans.is_sound_load(mission, setup, taken, limit) {
    panic("the search only proposes sound plans")
  }

  Setup { plan, connections } = setup
  additions = mission
    .ids_where(item => not item.source.is_in_hand)
    .filter(id => plan.has(id) and not taken.has(id))
  not_needed = mission
    .ids_where(item => item.source == :offer and item.priority is none)
    .filter(id => not plan.has(id))
  kg = if limit is none { none } else { some(Kg(weights.weigh(mission, plan))) }
  own_shortages = stock.shortages(mission, mission.ids_where(item => item.source.is_in_hand) + plan)
  PackingList { choices, additions, not_needed, plan, connections, kg, own_shortages }
}

fn wanted_offers(mission: Mission) -> List<Size> {
  mission
    .ids_where(item => item.priority is not none)
    .sorted_by(id => (mission.items[id].priority else panic("it's wanted"), id))
}

// Each question is asked afresh, so those taken may be plugged in or added to in any way.
fn decide(planner: Search, taken: [Size], offer: Size) -> Decision {
  mission = planner.mission
  if not planner.can_carry([offer], none) {
    return :declined(reasons.why_declined(mission, planner.chains, offer))
  }

  offers = copy taken + [offer]
  if not planner.can_carry(offers, none) {
    return :clashes(reasons.why_they_clash(mission, planner.chains, offers))
  }

  limit = mission.trip.spare_kg
  if limit is none or planner.can_carry(offers, limit) { :taken } else { :too_heavy }
}
