// The library's entry point: gives a verdict on each of a mission's offers.
import ./chains { Chains }
import ./missions { Mission }
import ./plans { Plan, makes_work }

pub type Verdict = usable(Plan) | declined

pub data Finding { offer: Size, verdict: Verdict }

// There's a finding for each offer, in the mission's order.
pub data Screening { findings: List<Finding> }

// What a verdict promises to the team.
pub spec fn is_justified(mission: Mission, offer: Size, verdict: Verdict) -> Bool {
  match verdict {
    :usable(plan) => makes_work(mission, plan, offer)
      and every id in plan { id == offer or mission.items[id].source is :site | :shipment }
    :declined => true
  }
}

pub fn screen(mission: Mission) -> Screening {
  claim every finding in result.findings { is_justified(mission, finding.offer, finding.verdict) }

  chains = Chains(mission.items)
  var findings = List<Finding>()
  for offer, item in mission.items {
    if item.source == :offer {
      findings.push(Finding { offer, verdict: judge(mission, chains, offer) })
    }
  }

  Screening { findings }
}

fn judge(mission: Mission, chains: Chains, offer: Size) -> Verdict {
  claim is_justified(mission, offer, result)

  pool = chains.upstream(offer).filter(id => id == offer or mission.items[id].source.is_in_hand)
  plan = chains.trace(pool, offer) else return :declined
  if not plans.is_sound(mission, plan, offer) { panic("the search only proposes sound plans") }
  if plan.any(id => id != offer and not mission.items[id].source.is_in_hand) { return :declined }
  :usable(plan)
}
