// Chooses among the ways to make an offer work. Nothing here is trusted: see plans.is_sound.
import ./chains { Chains }
import ./missions { Mission, Source }
import ./plans { Plan }

pub type Search { pub readonly mission: read Mission, pub readonly chains: Chains }

pub fn Search.new(mission: Mission) -> Search { Search { mission, chains: Chains(mission.items) } }

// Returns a plan from which no addition can be dropped, or none if the offer can't be made to work.
pub fn Search.leanest_plan(self, offer: Size) -> Plan? {
  var pool = @chains.upstream(offer)
  var plan = try @find_plan(pool, offer)

  // The catalog is thinned out first, while every other offer can still stand in for it.
  for source in [Source.catalog, Source.offer] {
    for addition in plan.filter(id => id != offer and @mission.items[id].source == source) {
      pool.retain(id => @mission.items[id].source != source or plan.has(id))
      if @find_plan(pool.filter(id => id != addition), offer) is some(leaner) { plan = leaner }
    }

    pool.retain(id => @mission.items[id].source != source or plan.has(id))
  }

  plan
}

// The other offers that every plan for this one has. `plan` is any one of those plans.
pub fn Search.essential_offers(self, offer: Size, plan: [Size]) -> List<Size> {
  pool = @chains.upstream(offer)
  others = plan.filter(id => id != offer and @mission.items[id].source == :offer)
  others.filter(other => @find_plan(pool.filter(id => id != other), offer) is none)
}

fn Search.find_plan(self, pool: [Size], offer: Size) -> Plan? { @chains.trace(pool, offer) }
