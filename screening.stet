// The library's entry point: gives a verdict on each of a mission's offers.
pub module

import ./missions { Mission }
import ./src/plans { Setup, makes_work }
import ./src/power
import ./src/reasons
import ./src/search { Search }
import ./src/stock
import ./src/tallies { boxes_in, boxes_on }

// The parts of a Screening that are declared in private modules.
pub type Plan = plans.Plan
pub type Connection = power.Connection
pub type Reason = reasons.Reason
pub type Unmet = reasons.Unmet
pub type OutletLoad = reasons.OutletLoad
pub type Shortage = stock.Shortage
pub type Balance = stock.Balance
pub type Tally = tallies.Tally

pub type Verdict =
  | usable(Plan)
  | usable_with(additions: List<Size>, plan: Plan)
  | declined(List<Reason>)

// `only_with` has the other offers that this one can't work without, whatever else is added.
// `connections` says what each need in the plan was counted against, starting with the offer's.
// `boxes` has the count for each addition that's more than one box.
pub data Finding {
  offer: Size,
  verdict: Verdict,
  only_with: List<Size> = [],
  connections: List<Connection> = [],
  boxes: Tally = Map(),
}

// There's a finding for each offer, in the mission's order. Each is judged as if it were the only
// one taken, so `shortages` says what runs out if all that aren't declined are, with their
// additions. `own_shortages` says what the equipment in hand runs out of, with nothing added.
pub data Screening {
  findings: List<Finding>,
  shortages: List<Shortage>,
  own_shortages: List<Shortage>,
}

// Returns the items that make the offer work, which are none if it's declined.
pub fn Verdict.plan(self) -> Plan {
  claim if self is :usable(plan) | :usable_with(_, plan) { result == plan } else { result == [] }

  match self {
    :usable(plan) | :usable_with(_, plan) => plan
    :declined(_) => []
  }
}

// What a verdict promises to the team.
pub spec fn is_justified(mission: Mission, offer: Size, verdict: Verdict) -> Bool {
  match verdict {
    :usable(plan) => makes_work(mission, plan, offer) and adds_only(mission, plan, offer, [])
    :usable_with(additions, plan) => makes_work(mission, plan, offer)
      and adds_only(mission, plan, offer, additions)
      and are_additions(mission, plan, offer, additions)
      and are_all_needed(mission, plan, offer, additions)
      and plans.is_lean(mission, plan, [offer], none)
    :declined(_) => every plan: Plan { not makes_work(mission, plan, offer) }
  }
}

spec fn adds_only(mission: Mission, plan: [Size], offer: Size, additions: [Size]) -> Bool {
  every id in plan {
    id == offer
      or additions.has(id)
      or (id < mission.items.size and mission.items[id].source is :site | :shipment)
  }
}

// There's something to add, and each addition is an item of the plan that we don't have yet.
spec fn are_additions(mission: Mission, plan: [Size], offer: Size, additions: [Size]) -> Bool {
  additions.size > 0 and every id in additions {
    plan.has(id)
      and id != offer
      and id < mission.items.size
      and mission.items[id].source is :offer | :catalog
  }
}

// There's no way to make the offer work with only some of the additions, or of their boxes.
spec fn are_all_needed(mission: Mission, plan: [Size], offer: Size, additions: [Size]) -> Bool {
  every way: Plan {
    if makes_work(mission, way, offer)
        and adds_only(mission, way, offer, additions)
        and tallies.has_no_more_boxes(mission, way, plan) {
      every id in additions {
        way.has(id) and boxes_in(mission, way, id) == boxes_in(mission, plan, id)
      }
    }
  }
}

spec fn names_its_partners(mission: Mission, finding: Finding) -> Bool {
  every other: Size {
    finding.only_with.has(other) == plans.depends_on(mission, finding.offer, other)
  }
}

// It has what's in any of the findings' plans, and of each lot the most boxes that any one has.
spec fn is_all_taken(mission: Mission, findings: [Finding], taken: [Size]) -> Bool {
  (every id: Size {
    taken.has(id) == findings.flat_map(finding => finding.verdict.plan()).has(id)
  }) and every id: Size { is_most_boxes(findings, id, boxes_in(mission, taken, id)) }
}

spec fn is_most_boxes(findings: [Finding], id: Size, most: Int) -> Bool {
  (every finding in findings { boxes_on(finding.boxes, id) <= most })
    and (most == 1 or any finding in findings { boxes_on(finding.boxes, id) == most })
}

pub fn screen(mission: Mission) -> Screening {
  claim every finding in result.findings { is_justified(mission, finding.offer, finding.verdict) }
  claim every finding in result.findings { names_its_partners(mission, finding) }
  claim every finding in result.findings {
    power.is_plugged_in(mission, finding.verdict.plan(), finding.connections)
  }

  // The boxes to buy are those that the plan counts on, and the supplier has that many.
  claim every finding in result.findings {
    tallies.is_tally_of(mission, finding.verdict.plan(), finding.boxes)
      and tallies.is_available(mission, finding.boxes)
  }

  // Every offer gets exactly one finding, and nothing else gets any.
  claim result.findings.map(finding => finding.offer)
    == range_list(0, mission.items.size).filter(id => mission.items[id].source == :offer)

  // The warning is about just the items in the plans of the offers that aren't declined.
  claim any taken: Plan {
    is_all_taken(mission, result.findings, taken)
      and stock.are_the_shortages(mission, taken, result.shortages)
  }

  // The warning about our own equipment is about just what's on site or in the shipment.
  spec ours =
    range_list(0, mission.items.size).filter(id => mission.items[id].source is :site | :shipment)
  claim stock.are_the_shortages(mission, ours, result.own_shortages)

  planner = Search(mission)
  var findings = List<Finding>()
  for offer, item in mission.items {
    if item.source == :offer { findings.push(judge(planner, offer)) }
  }

  listed = findings.flat_map(finding => finding.verdict.plan())
  most = most_boxes(findings)
  taken = tallies.spelled_out(listed, most)
  prove every finding in findings {
    tallies.is_tally_of(mission, finding.verdict.plan(), finding.boxes)
  }

  prove every id: Size { boxes_in(mission, taken, id) == boxes_on(most, id) } by {
    prove boxes_on(most, id) <= (mission.items.get(id)?.available else 1)
    prove boxes_on(most, id) == 1 or listed.has(id)
  }

  shortages = stock.shortages(mission, taken)
  prove is_all_taken(mission, findings, taken)

  in_hand = mission.ids_where(item => item.source.is_in_hand)
  own_shortages = stock.shortages(mission, in_hand)

  // The claim lists the same items in its own words.
  prove every id in in_hand { ours.has(id) } by {
    prove range_list(0, mission.items.size)[id] == id
  }

  proof stock.only_members_matter(mission, in_hand, ours, own_shortages)
  Screening { findings, shortages, own_shortages }
}

// Offers share boxes.
fn most_boxes(findings: [Finding]) -> Tally {
  claim every id: Size { is_most_boxes(findings, id, boxes_on(result, id)) }

  var most = Tally()
  for finding in findings {
    for id, boxes in finding.boxes { most[id] = max(boxes, boxes_on(most, id)) }
  }

  most
}

fn judge(planner: Search, offer: Size) -> Finding {
  claim result.offer == offer and is_justified(planner.mission, offer, result.verdict)
  claim names_its_partners(planner.mission, result)
  claim power.is_plugged_in(planner.mission, result.verdict.plan(), result.connections)
  claim tallies.is_tally_of(planner.mission, result.verdict.plan(), result.boxes)

  mission = planner.mission
  setup = planner.leanest_plan([offer])
    else return Finding { offer, verdict: :declined(reasons.why_declined(planner, offer)) }

  Setup { plan, connections } = setup
  additions =
    Set.of(plan).keys().filter(id => id != offer and not mission.items[id].source.is_in_hand)
  if additions.is_empty() {
    return Finding { offer, verdict: :usable(plan), connections }
  }

  only_with = planner.essential_offers(offer, plan)
  boxes = tallies.of_plan(mission, plan)
  Finding { offer, verdict: :usable_with(additions, plan), only_with, connections, boxes }
}
