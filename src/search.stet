// Chooses among the ways to make an offer work. Nothing here is trusted: see plans.is_sound.
import ./budgets { Budget, Stores }
import ./chains { Chains }
import ./missions { Mission, Source }
import ./plans { Plan }
import ./stock

pub type Search { pub readonly mission: read Mission, pub readonly chains: Chains, stores: Stores }

pub fn Search.new(mission: Mission) -> Search {
  Search { mission, chains: Chains(mission.items), stores: Stores(mission) }
}

// Returns a plan from which no addition can be dropped, or none if the offer can't be made to work.
pub fn Search.leanest_plan(self, offer: Size) -> Plan? {
  if stock.has_expired(@mission.items[offer], @mission.trip) { return none }

  var pool = @candidates(offer)
  var plan = try @find_plan(pool, offer)

  // The catalog is thinned out first, while every other offer can still stand in for it.
  for source in [Source.catalog, Source.offer] {
    for addition in plan.filter(id => id != offer and @mission.items[id].source == source) {
      pool.retain(id => @mission.items[id].source != source or plan.has(id))
      if @find_plan(pool.filter(id => id != addition), offer) is some(leaner) { plan = leaner }
    }

    pool.retain(id => @mission.items[id].source != source or plan.has(id))
  }

  plan
}

// The other offers that every plan for this one has. `plan` is any one of those plans.
pub fn Search.essential_offers(self, offer: Size, plan: [Size]) -> List<Size> {
  pool = @candidates(offer)
  others = plan.filter(id => id != offer and @mission.items[id].source == :offer)
  others.filter(other => @find_plan(pool.filter(id => id != other), offer) is none)
}

// Every item that a plan for this offer could list.
fn Search.candidates(self, offer: Size) -> List<Size> {
  equipment = @chains.upstream(offer)
  equipment + @stores.lots_for(equipment)
}

// The plans that draw only on `pool`, and have every item in `paid`. `budget` is what's left.
data Branch { pool: List<Size>, paid: List<Size>, budget: Budget }

// Returns a plan that lists only items in the pool, or none if there isn't one.
//
// The preferred chain usually has enough stock. If it doesn't, this finds some items of which every
// plan needs one, and tries paying for each in turn.
fn Search.find_plan(self, pool: [Size], offer: Size) -> Plan? {
  budget = Budget(@stores, pool)
  if not budget.affords(@stores, offer) { return none }

  var branches: List<Branch> = [
    Branch { pool: copy pool, paid: [offer], budget: budget.after(@stores, [offer]) },
  ]

  while branches.pop() is some(branch) {
    affordable = branch.pool.filter(id => branch.paid.has(id) or branch.budget.affords(@stores, id))
    progress = @chains.start_up(affordable)
    chain = @chains.trace(progress, offer) else continue
    rest = budget.after(@stores, chain)
    if @stores.shelves_used(chain).all(shelf => rest.left_on(shelf) >= 0) {
      return @stores.lots_to_add(chain, pool) + chain
    }

    narrowed = Branch { ..branch, pool: progress.working }
    if not @is_hopeless(narrowed, offer) { branches += @split(narrowed, offer).reversed() }
  }

  none
}

// Returns smaller branches, the preferred one first, that have a plan if this one has.
fn Search.split(self, branch: Branch, offer: Size) -> List<Branch> {
  free = branch.pool.filter(id => branch.paid.has(id) or @stores.is_free(id))
  choices =
    @chains.bottleneck(branch.pool, free, offer) else return [Branch { ..branch, pool: free }]

  // Plans with an earlier choice are in its branch, so the later branches leave it out.
  List.filled_by(choices.size, at => Branch {
    pool: branch.pool.filter(id => not choices[..at].has(id)),
    paid: branch.paid + [choices[at]],
    budget: branch.budget.after(@stores, [choices[at]]),
  })
}

// Whether every plan in the branch is sure to run short, of one consumable or of all taken
// together. Without this, an offer with many needs would try every combination of their providers.
fn Search.is_hopeless(self, branch: Branch, offer: Size) -> Bool {
  shelves = @stores.shelves_used(branch.pool)
  shelves.any(shelf => @must_overspend(branch, offer, [shelf]))
    or (shelves.size > 1 and @must_overspend(branch, offer, shelves))
}

// Every plan pays for one item of each bottleneck, and so at least for the cheapest. That much is
// taken off the price of them all, so that no cost is counted twice, and the next one is found.
fn Search.must_overspend(self, branch: Branch, offer: Size, shelves: [Size]) -> Bool {
  var left = shelves.sum(shelf => branch.budget.left_on(shelf))
  var prices = Map.of(branch.pool, id => {
    (id, if branch.paid.has(id) { i128(0) } else { shelves.sum(shelf => @stores.cost(id, shelf)) })
  })

  if prices.values().sum() <= left { return false }
  while left >= 0 {
    free = prices.filter_map((id, price) => if price == 0 { id } else { none })
    choices = @chains.bottleneck(branch.pool, free, offer) else return false
    cheapest = choices.filter_map(id => prices.get(id)).min() else panic("the branch has a chain")
    left -= cheapest
    for id in choices { prices.get_or_insert(id, 0) -= cheapest }
  }

  true
}
