// Chooses among the ways to make an offer work. Nothing here is trusted: see plans.is_sound.
import ./budgets { Budget, Stores }
import ./chains { Chains }
import ./missions { Mission, Source }
import ./plans { Plan }
import ./stock

pub type Search { pub readonly mission: read Mission, pub readonly chains: Chains, stores: Stores }

pub fn Search.new(mission: Mission) -> Search {
  Search { mission, chains: Chains(mission.items), stores: Stores(mission) }
}

// Returns a plan from which no addition can be dropped, or none if the offer can't be made to work.
pub fn Search.leanest_plan(self, offer: Size) -> Plan? {
  if stock.has_expired(@mission.items[offer], @mission.trip) { return none }

  var pool = @candidates(offer)
  var plan = try @find_plan(pool, offer)

  // The catalog is thinned out first, while every other offer can still stand in for it.
  for source in [Source.catalog, Source.offer] {
    for addition in plan.filter(id => id != offer and @mission.items[id].source == source) {
      pool.retain(id => @mission.items[id].source != source or plan.has(id))
      if @find_plan(pool.filter(id => id != addition), offer) is some(leaner) { plan = leaner }
    }

    pool.retain(id => @mission.items[id].source != source or plan.has(id))
  }

  plan
}

// The other offers that every plan for this one has. `plan` is any one of those plans.
pub fn Search.essential_offers(self, offer: Size, plan: [Size]) -> List<Size> {
  pool = @candidates(offer)
  others = plan.filter(id => id != offer and @mission.items[id].source == :offer)
  others.filter(other => @find_plan(pool.filter(id => id != other), offer) is none)
}

// Every item that a plan for this offer could list.
fn Search.candidates(self, offer: Size) -> List<Size> {
  equipment = @chains.upstream(offer)
  equipment + @stores.lots_for(equipment)
}

// The plans that draw only on `pool`, and have every item in `kept`.
data Branch { pool: List<Size>, kept: List<Size> }

// Returns a plan that lists only items in the pool, or none if there isn't one.
//
// The preferred chain usually has enough stock. If it doesn't, every plan has to do without one of
// the items that use what's short, so each of those is left out in turn.
fn Search.find_plan(self, pool: [Size], offer: Size) -> Plan? {
  budget = Budget(@stores, pool)
  var branches: List<Branch> = [Branch { pool: copy pool, kept: [offer] }]
  while branches.pop() is some(branch) {
    chain = @chains.trace(branch.pool, offer) else continue
    rivals = budget.rivals(chain) else return budget.lots_to_add(chain) + chain

    // Plans without this rival are in its branch, so the later branches needn't find them again.
    var kept = branch.kept
    for rival in rivals {
      if kept.has(rival) { continue }
      branches.push(Branch { pool: branch.pool.filter(id => id != rival), kept })
      kept.push(rival)
    }
  }

  none
}
