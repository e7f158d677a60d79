// The library's second entry point: chooses which of the wanted offers to take, and what to add.
pub module

part src/proofs/packing_lists

import ./missions { Kg, Mission }
import ./src/plans { Setup, carries }
import ./src/power
import ./src/reasons
import ./src/search { Search }
import ./src/stock
import ./src/tallies { boxes_in, boxes_on }
import ./src/weights

// The parts of a PackingList that are declared in private modules. A Screening has the same ones.
pub type Plan = plans.Plan
pub type Connection = power.Connection
pub type Reason = reasons.Reason
pub type Unmet = reasons.Unmet
pub type OutletLoad = reasons.OutletLoad
pub type Shortage = stock.Shortage
pub type Balance = stock.Balance
pub type Tally = tallies.Tally

// `declined` has the screening's reasons. `clashes` has the overloads, and then the shortages, of
// one way of setting it up with those taken before it.
pub type Decision = taken | declined(List<Reason>) | clashes(List<Reason>) | too_heavy

pub data Choice { offer: Size, decision: Decision }

// The load is the offers that are taken, and the additions.
pub data PackingList {
  choices: List<Choice>,          // One for each wanted offer, in the order of choosing.
  additions: List<Size>,          // In the mission's order, like `not_needed`.
  not_needed: List<Size>,         // The offers that are neither wanted nor added.
  plan: Plan,                     // It runs the whole load at once.
  connections: List<Connection>,  // What meets each need in the plan.
  kg: Kg?,                        // What the load weighs, if the trip has a `spare_kg`.
  own_shortages: List<Shortage>,  // What the equipment in hand lacks, even with the load's lots.
  boxes: Tally = Map(),           // The count for each addition that's more than one box.
}

pub spec fn taken_in(choices: [Choice]) -> [Size] {
  choices.filter(choice => choice.decision is :taken).map(choice => choice.offer)
}

// Some load that works has all of these offers, and is within the limit.
spec fn can_go(mission: Mission, offers: [Size], limit: Kg?) -> Bool {
  any plan: Plan { carries(mission, plan, offers, limit) }
}

// What a line of the list promises to the team. `taken` has the offers taken before it.
pub spec fn is_justified(mission: Mission, taken: [Size], choice: Choice) -> Bool {
  together = taken + [choice.offer]
  match choice.decision {
    :taken => can_go(mission, together, mission.trip.spare_kg)
    :declined(_) => not can_go(mission, [choice.offer], none)
    :clashes(_) => can_go(mission, [choice.offer], none) and not can_go(mission, together, none)
    :too_heavy =>
      can_go(mission, together, none) and not can_go(mission, together, mission.trip.spare_kg)
  }
}

spec fn priority_of(mission: Mission, id: Size) -> Int? {
  mission.items.get(id)?.priority.map(each => Int(each))
}

// They're all the wanted offers, each once, by priority and then in the mission's order.
spec fn are_the_wanted(mission: Mission, offers: [Size]) -> Bool {
  (every id: Size { offers.has(id) == (priority_of(mission, id) is not none) })
    and every at in 1..offers.size {
      priority_of(mission, offers[at - 1]) is some(first)
        and priority_of(mission, offers[at]) is some(second)
        and (first < second or (first == second and offers[at - 1] < offers[at]))
    }
}

spec fn is_in_load(list: PackingList, id: Int) -> Bool {
  taken_in(list.choices).has(id) or list.additions.has(id)
}

spec fn has_only_the_load(mission: Mission, list: PackingList, plan: [Size]) -> Bool {
  tallies.keeps_to(mission, plan, list.boxes) and every id in plan {
    is_in_load(list, id)
      or (id < mission.items.size and mission.items[id].source is :site | :shipment)
  }
}

spec fn has_every_addition(mission: Mission, list: PackingList, plan: [Size]) -> Bool {
  every id in list.additions {
    plan.has(id) and boxes_in(mission, plan, id) == boxes_on(list.boxes, id)
  }
}

// The additions are just what the plan has from offers and the catalog, beyond the offers taken.
spec fn lists_its_additions(mission: Mission, list: PackingList) -> Bool {
  every id: Size {
    list.additions.has(id)
      == (list.plan.has(id)
        and id < mission.items.size
        and mission.items[id].source is :offer | :catalog
        and not taken_in(list.choices).has(id))
  }
}

// What the team would find on putting the listed items on the scales.
spec fn kg_on_scales(mission: Mission, list: PackingList) -> Int {
  range_list(0, mission.items.size).sum(id => if is_in_load(list, id) {
    (mission.items[id].kg else 0) * boxes_on(list.boxes, Size(id))
  } else {
    0
  })
}

pub fn choose(mission: Mission) -> PackingList {
  spec spare_kg = mission.trip.spare_kg

  claim are_the_wanted(mission, result.choices.map(choice => choice.offer))
  claim every at, choice in result.choices {
    is_justified(mission, taken_in(result.choices[..at]), choice)
  }

  // Everything on the list works at the same time, with nothing but what's in hand.
  claim carries(mission, result.plan, taken_in(result.choices), spare_kg)
  claim power.is_plugged_in(mission, result.plan, result.connections)
  claim lists_its_additions(mission, result)

  // The boxes to buy are those that the plan counts on, and the supplier has that many.
  claim tallies.is_tally_of(mission, result.plan, result.boxes)
    and tallies.is_available(mission, result.boxes)

  // It never weighs more than we can carry, and no item's weight is unknown.
  claim if spare_kg is some(most) {
    result.kg is some(kg) and kg == kg_on_scales(mission, result) and kg <= most
  }

  claim if spare_kg is not none {
    every id, item in mission.items { item.kg is not none or not is_in_load(result, id) }
  }

  // No offer that's left could still join those taken, or is brought in as an addition.
  claim every choice in result.choices {
    choice.decision is :taken or every way: Plan {
      if carries(mission, way, taken_in(result.choices), spare_kg) { not way.has(choice.offer) }
    }
  }

  // No item or box is added that the load would work without, and offers come before the catalog.
  claim every way: Plan {
    if carries(mission, way, taken_in(result.choices), none)
        and has_only_the_load(mission, result, way) {
      has_every_addition(mission, result, way)
    }
  }

  claim plans.is_lean(mission, result.plan, taken_in(result.choices), spare_kg)

  planner = Search(mission)
  choices = choices_for(planner, wanted_offers(mission))
  taken = choices.filter(choice => choice.decision is :taken).map(choice => choice.offer)
  limit = mission.trip.spare_kg
  setup = planner.leanest_plan(taken, limit) else panic("the offers taken have a plan")
  Setup { plan, connections } = setup
  additions = mission
    .ids_where(item => not item.source.is_in_hand)
    .filter(id => plan.has(id) and not taken.has(id))
  not_needed = mission
    .ids_where(item => item.source == :offer and item.priority is none)
    .filter(id => not plan.has(id))
  kg = if limit is none { none } else { some(Kg(weights.weigh(mission, plan))) }
  own_shortages = stock.shortages(mission, mission.ids_where(item => item.source.is_in_hand) + plan)
  boxes = tallies.of_plan(mission, plan)
  list = PackingList { choices, additions, not_needed, plan, connections, kg, own_shortages, boxes }

  prove lists_its_additions(mission, list)
  prove every id in taken {
    id < mission.items.size and mission.items[id].source == :offer
  }

  prove kg_on_scales(mission, list) == weights.weight_of(mission, list.plan)
  prove every at, choice in list.choices {
    choice.decision is :taken or every way: Plan {
      if carries(mission, way, taken, limit) { not way.has(choice.offer) }
    }
  } by {
    if choice.decision is not :taken { left_offers_stay_left(mission, list.choices, at) }
  }

  prove every way: Plan {
    if carries(mission, way, taken, none) and has_only_the_load(mission, list, way) {
      has_every_addition(mission, list, way)
    }
  } by {
    lean_load_needs_all(mission, list, way)
  }

  list
}

fn wanted_offers(mission: Mission) -> List<Size> {
  claim are_the_wanted(mission, result)

  mission
    .ids_where(item => item.priority is not none)
    .sorted_by(id => (mission.items[id].priority else panic("it's wanted"), id))
}

fn choices_for(planner: Search, offers: [Size]) -> List<Choice> {
  claim result.map(choice => choice.offer) == offers
  claim every at, choice in result {
    is_justified(planner.mission, taken_in(result[..at]), choice)
  }

  var choices = List<Choice>(), taken = List<Size>()
  for done, offer in offers {
    invariant choices.map(choice => choice.offer) == offers[..done] and taken == taken_in(choices)

    decision = decide(planner, taken, offer)
    if decision is :taken { taken.push(offer) }
    choices.push(Choice { offer, decision })
  }

  choices
}

// Each question is asked afresh, so those taken may be plugged in or added to in any way.
fn decide(planner: Search, taken: [Size], offer: Size) -> Decision {
  claim is_justified(planner.mission, taken, Choice { offer, decision: result })

  mission = planner.mission
  if not planner.can_carry([offer], none) { return :declined(reasons.why_declined(planner, offer)) }

  offers = copy taken + [offer]
  if not planner.can_carry(offers, none) {
    return :clashes(reasons.why_they_clash(planner, offers))
  }

  limit = mission.trip.spare_kg
  if limit is none or planner.can_carry(offers, limit) { :taken } else { :too_heavy }
}
