// The library's entry point: gives a verdict on each of a mission's offers.
pub module

import ./src/loads
import ./missions { Mission }
import ./src/plans { Setup, makes_work }
import ./src/reasons
import ./src/search { Search }
import ./src/stock

// The parts of a Screening that are declared in private modules.
pub type Plan = plans.Plan
pub type Connection = loads.Connection
pub type Reason = reasons.Reason
pub type Unmet = reasons.Unmet
pub type OutletLoad = reasons.OutletLoad
pub type Shortage = stock.Shortage
pub type Balance = stock.Balance

pub type Verdict =
  | usable(Plan)
  | usable_with(additions: List<Size>, plan: Plan)
  | declined(List<Reason>)

// `only_with` has the other offers that this one can't work without, whatever else is added.
// `connections` says what each need in the plan was counted against, starting with the offer's.
pub data Finding {
  offer: Size,
  verdict: Verdict,
  only_with: List<Size> = [],
  connections: List<Connection> = [],
}

// There's a finding for each offer, in the mission's order. Each is judged as if it were the only
// one taken, so `shortages` says what runs out if all that aren't declined are, with their
// additions. `own_shortages` says what the equipment in hand runs out of, with nothing added.
pub data Screening {
  findings: List<Finding>,
  shortages: List<Shortage>,
  own_shortages: List<Shortage>,
}

// Returns the items that make the offer work, which are none if it's declined.
pub fn Verdict.plan(self) -> Plan {
  claim if self is :usable(plan) | :usable_with(_, plan) { result == plan } else { result == [] }

  match self {
    :usable(plan) | :usable_with(_, plan) => plan
    :declined(_) => []
  }
}

// What a verdict promises to the team.
pub spec fn is_justified(mission: Mission, offer: Size, verdict: Verdict) -> Bool {
  match verdict {
    :usable(plan) => makes_work(mission, plan, offer) and adds_only(mission, plan, offer, [])
    :usable_with(additions, plan) => makes_work(mission, plan, offer)
      and adds_only(mission, plan, offer, additions)
      and are_additions(mission, plan, offer, additions)
      and are_all_needed(mission, offer, additions)
      and plans.is_lean(mission, plan, [offer], none)
    :declined(_) => every plan: Plan { not makes_work(mission, plan, offer) }
  }
}

spec fn adds_only(mission: Mission, plan: [Size], offer: Size, additions: [Size]) -> Bool {
  every id in plan {
    id == offer
      or additions.has(id)
      or (id < mission.items.size and mission.items[id].source is :site | :shipment)
  }
}

// There's something to add, and each addition is an item of the plan that we don't have yet.
spec fn are_additions(mission: Mission, plan: [Size], offer: Size, additions: [Size]) -> Bool {
  additions.size > 0 and every id in additions {
    plan.has(id)
      and id != offer
      and id < mission.items.size
      and mission.items[id].source is :offer | :catalog
  }
}

// There's no way to make the offer work with only some of the additions.
spec fn are_all_needed(mission: Mission, offer: Size, additions: [Size]) -> Bool {
  every way: Plan {
    if makes_work(mission, way, offer) and adds_only(mission, way, offer, additions) {
      every id in additions { way.has(id) }
    }
  }
}

spec fn names_its_partners(mission: Mission, finding: Finding) -> Bool {
  every other: Size {
    finding.only_with.has(other) == plans.depends_on(mission, finding.offer, other)
  }
}

pub fn screen(mission: Mission) -> Screening {
  claim every finding in result.findings { is_justified(mission, finding.offer, finding.verdict) }
  claim every finding in result.findings { names_its_partners(mission, finding) }
  claim every finding in result.findings {
    loads.is_plugged_in(mission, finding.verdict.plan(), finding.connections)
  }

  // Every offer gets exactly one finding, and nothing else gets any.
  claim result.findings.map(finding => finding.offer)
    == range_list(0, mission.items.size).filter(id => mission.items[id].source == :offer)

  // The warning is about just the items in the plans of the offers that aren't declined.
  claim stock.are_the_shortages(
    mission,
    result.findings.flat_map(finding => finding.verdict.plan()),
    result.shortages,
  )

  // The warning about our own equipment is about just what's on site or in the shipment.
  spec ours =
    range_list(0, mission.items.size).filter(id => mission.items[id].source is :site | :shipment)
  claim stock.are_the_shortages(mission, ours, result.own_shortages)

  planner = Search(mission)
  var findings = List<Finding>()
  for offer, item in mission.items {
    if item.source == :offer { findings.push(judge(planner, offer)) }
  }

  listed = findings.flat_map(finding => finding.verdict.plan())
  taken = Set.of(listed).keys()
  shortages = stock.shortages(mission, taken)
  proof stock.only_members_matter(mission, taken, listed, shortages)

  in_hand = mission.ids_where(item => item.source.is_in_hand)
  own_shortages = stock.shortages(mission, in_hand)

  // The claim lists the same items in its own words.
  prove every id in in_hand { ours.has(id) } by {
    prove range_list(0, mission.items.size)[id] == id
  }

  proof stock.only_members_matter(mission, in_hand, ours, own_shortages)
  Screening { findings, shortages, own_shortages }
}

fn judge(planner: Search, offer: Size) -> Finding {
  claim result.offer == offer and is_justified(planner.mission, offer, result.verdict)
  claim names_its_partners(planner.mission, result)
  claim loads.is_plugged_in(planner.mission, result.verdict.plan(), result.connections)

  mission = planner.mission
  setup = planner.leanest_plan([offer]) else return Finding {
    offer,
    verdict: :declined(reasons.why_declined(mission, planner.chains, offer)),
  }

  if not plans.is_sound(mission, setup, offer) { panic("the search only proposes sound plans") }

  Setup { plan, connections } = setup
  additions = plan.filter(id => id != offer and not mission.items[id].source.is_in_hand)
  if additions.is_empty() {
    return Finding { offer, verdict: :usable(plan), connections }
  }

  only_with = planner.essential_offers(offer, plan)
  Finding { offer, verdict: :usable_with(additions, plan), only_with, connections }
}
