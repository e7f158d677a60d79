// Chooses among the ways to make some offers work. It's proved to miss none, but the plans that it
// finds aren't trusted until they're checked: see plans.is_sound.
part weight_search, proofs/weight_search, proofs/search

import ./stock_budgets { Budget, Stores }
import ./chains { Chains, Progress }
import ./identical_items
import ./power
import ../missions { Kg, Mission, Source }
import ./plans { Plan, Setup, carries, has_all, makes_work, runs_all, works_within }
import ./stock
import ./tallies { Tally, boxes_in, boxes_on, count_boxes, has_no_more_boxes, keeps_to }
import ./light_accessories
import ./weights
import ./wiring

pub type Search {
  pub readonly mission: read Mission,
  pub readonly chains: Chains,
  stores: Stores,
  available: Tally,
}
  claim @chains.describes(@mission.items) and @stores.describes(@mission)
  claim every plan: Plan { keeps_to(@mission, plan, @available) }

pub fn Search.new(mission: Mission) -> Search {
  claim identical(result.mission, mission)

  Search {
    mission,
    chains: Chains(mission.items),
    stores: Stores(mission),
    available: tallies.available(mission),
  }
}

// Returns a plan from which no addition or box can be dropped, or none if the offers can't all work
// within the limit.
pub fn Search.leanest_plan(self, offers: [Size], limit: Kg? = none) -> Setup? {
  require tallies.are_single(@mission, offers)
  claim if result is none {
    every plan: Plan { not carries(@mission, plan, offers, limit) }
  }

  claim if result is some(setup) { plans.is_lean(@mission, setup.plan, offers, limit) }

  all = @candidates(offers)
  var setup = try @first_plan(all, offers, limit), pool = copy all

  // The catalog is thinned out first, while every other offer can still stand in for it.
  @thin_out(:catalog, edit pool, edit setup, offers, limit)
  spec wider = pool
  spec first = setup.plan
  @thin_out(:offer, edit pool, edit setup, offers, limit)
  proof thinned_plan_is_lean(self, all, wider, first, pool, setup.plan, offers, limit)
  setup
}

// Whether one plan can run all of the offers within the limit. It counts only if it passes a check.
pub fn Search.can_carry(self, offers: [Size], limit: Kg?) -> Bool {
  claim result == any plan: Plan { carries(@mission, plan, offers, limit) }

  setup = @first_plan(@candidates(offers), offers, limit) else return false
  if not plans.is_sound_load(@mission, setup, offers, limit) {
    panic("the search only proposes sound plans")
  }

  true
}

// `all` has every item that could help.
fn Search.first_plan(self, all: [Size], offers: [Size], limit: Kg?) -> Setup? {
  proved require has_all(all, offers) and plans.is_self_contained(@mission, all)
  claim if result is none {
    every plan: Plan { not carries(@mission, plan, offers, limit) }
  }

  claim if result is some(setup) {
    has_all(setup.plan, offers) and every id in setup.plan { all.has(id) }
  }

  if offers.any(offer => stock.has_expired(@mission.items[offer], @mission.trip)) { return none }

  prove every way: Plan {
    if carries(@mission, way, offers, limit) {
      @fits_within(plans.trimmed(way, all), offers, limit, all, @available)
    }
  } by {
    plans.trimmed_plan_works(@mission, way, offers, all)
  }

  @find_plan_within(all, @available, offers, limit)
}

// The preferred plan is kept if the weight allows.
fn Search.find_plan_within(self, pool: [Size], quota: Tally, offers: [Size], limit: Kg?) -> Setup? {
  claim if result is none {
    every plan: Plan { not @fits_within(plan, offers, limit, pool, quota) }
  }

  claim if result is some(setup) { @is_drawn_from(setup.plan, offers, pool, quota) }

  preferred = try @find_plan(pool, quota, offers)
  if limit is some(most) and not weights.is_light_enough(@mission, preferred.plan, most) {
    @find_light_plan(pool, quota, offers, most)
  } else {
    preferred
  }
}

// Drops from the plan whatever it can spare from this source, and from the pool all that's unused.
fn Search.thin_out(
  self,
  source: Source,
  edit pool: List<Size>,
  edit setup: Setup,
  offers: [Size],
  limit: Kg?,
) {
  proved require has_all(setup.plan, offers) and every id in setup.plan { pool.has(id) }
  claim has_all(setup.plan, offers) and @is_thinned(source, old pool, pool, setup.plan)
  claim has_no_more_boxes(@mission, setup.plan, old setup.plan)
  claim every id in pool { setup.plan.has(id) or not @is_from(source, id) }
  claim every id in setup.plan {
    offers.has(id) or not @is_from(source, id) or @is_essential(pool, setup.plan, offers, limit, id)
  }

  additions = Set.of(setup.plan)
    .keys()
    .filter(id => not offers.has(id) and @mission.items[id].source == source)
  pool = @without_unused(source, pool, setup.plan)
  for at, addition in additions {
    invariant has_all(setup.plan, offers) and @is_thinned(source, old pool, pool, setup.plan)
    invariant every id in pool { setup.plan.has(id) or not @is_from(source, id) }
    invariant every id in setup.plan {
      offers.has(id)
        or not @is_from(source, id)
        or additions[at..].has(id)
        or @is_essential(pool, setup.plan, offers, limit, id)
    }

    invariant every id in additions[..at] {
      not setup.plan.has(id) or @is_essential(pool, setup.plan, offers, limit, id)
    }

    // If the plan couldn't spare one copy, it can't spare the next.
    if setup.plan.has(addition)
        and additions[..at].first_where(
          id => setup.plan.has(id) and identical_items.are_copies(@mission, id, addition)
        ) is some(kept) {
      proof copy_is_essential(self, pool, setup.plan, offers, limit, kept, addition)
      continue
    }

    spec wider = pool
    spec before = setup.plan
    setup = @plan_without(addition, pool, tallies.of_plan(@mission, setup.plan), offers, limit)
      else @with_fewest_boxes(addition, setup, pool, offers, limit)
    pool = @without_unused(source, pool, setup.plan)
    prove every id in setup.plan {
      if @is_essential(wider, before, offers, limit, id) {
        @is_essential(pool, setup.plan, offers, limit, id)
      }
    }
  }
}

// The plan can't do without this item. If it has several boxes of it, this spares all that it can,
// and takes no more of any other lot. One fewer is tried first, since that usually fails.
fn Search.with_fewest_boxes(
  self,
  lot: Size,
  setup: Setup,
  pool: [Size],
  offers: [Size],
  limit: Kg?,
) -> Setup {
  proved require has_all(setup.plan, offers) and has_all(pool, setup.plan)
  proved require @needs_boxes(pool, setup.plan, offers, limit, lot, 1)
  claim has_all(result.plan, offers) and has_all(pool, result.plan)
  claim has_no_more_boxes(@mission, result.plan, setup.plan)
    and @is_essential(pool, result.plan, offers, limit, lot)

  var best = copy setup, needed = 1
  var most = count_boxes(@mission, best.plan, lot) - 1
  while needed <= most {
    invariant has_no_more_boxes(@mission, best.plan, setup.plan)
      and @needs_boxes(pool, best.plan, offers, limit, lot, needed)
    invariant needed >= 1
    invariant if needed < boxes_in(@mission, best.plan, lot) {
      needed <= most < boxes_in(@mission, best.plan, lot)
    } else {
      most < needed
    }

    var quota = tallies.of_plan(@mission, best.plan)
    quota[lot] = most
    if @find_plan_within(pool, quota, offers, limit) is some(leaner) {
      best = leaner
    } else {
      needed = most + 1
    }

    most = (needed + count_boxes(@mission, best.plan, lot) - 1) / 2
  }

  best
}

fn Search.without_unused(self, source: Source, pool: [Size], plan: [Size]) -> List<Size> {
  claim every id: Size {
    result.has(id) == (pool.has(id) and (plan.has(id) or not @is_from(source, id)))
  }

  pool.filter(id => @mission.items[id].source != source or plan.has(id))
}

fn Search.plan_without(
  self,
  left_out: Size,
  pool: [Size],
  quota: Tally,
  offers: [Size],
  limit: Kg?,
) -> Setup? {
  claim if result is none {
    every way: Plan {
      if @fits_within(way, offers, limit, pool, quota) { way.has(left_out) }
    }
  }

  claim if result is some(setup) {
    @is_drawn_from(setup.plan, offers, pool, quota) and not setup.plan.has(left_out)
  }

  @find_plan_within(pool.filter(id => id != left_out), quota, offers, limit)
}

// The other offers that every plan for this one has. `plan` is any one of those plans.
pub fn Search.essential_offers(self, offer: Size, plan: [Size]) -> List<Size> {
  proved require makes_work(@mission, plan, offer)
  claim every id: Size { result.has(id) == plans.depends_on(@mission, offer, id) }

  pool = @candidates([offer])
  others = plan.filter(id => id != offer and @mission.items[id].source == :offer)
  var essential = List<Size>()
  for at, other in others {
    invariant every id in others[..at] {
      essential.has(id) or not plans.depends_on(@mission, offer, id)
    }

    if not @works_without(other, pool, offer) { essential.push(other) }
  }

  essential
}

// A plan that does without the item counts only if it passes a check, as a verdict's plan has to.
fn Search.works_without(self, left_out: Size, pool: [Size], offer: Size) -> Bool {
  proved require pool.has(offer) and plans.is_self_contained(@mission, pool)
  claim result == any way: Plan { makes_work(@mission, way, offer) and not way.has(left_out) }

  prove every way: Plan {
    if makes_work(@mission, way, offer) {
      works_within(@mission, plans.trimmed(way, pool), [offer], pool)
    }
  } by {
    plans.trimmed_plan_works(@mission, way, [offer], pool)
  }

  setup = @plan_without(left_out, pool, @available, [offer], none) else return false
  if not @is_sound(setup, offer) { panic("the search only proposes sound plans") }
  true
}

// Does the job of plans.is_sound without counting the whole mission, since it runs for each
// addition.
fn Search.is_sound(self, setup: Setup, offer: Size) -> Bool {
  claim if result { makes_work(@mission, setup.plan, offer) }

  setup.plan.last() == offer
    and plans.traces_every_need(@mission, setup.plan)
    and @stores.has_stock(@mission, setup.plan)
    and power.are_sound(@mission, setup.plan, setup.connections)
}

// Every item that a plan for these offers could list.
fn Search.candidates(self, offers: [Size]) -> List<Size> {
  claim has_all(result, offers) and plans.is_self_contained(@mission, result)

  equipment = @chains.upstream(offers)
  lots = @stores.lots_for(equipment)
  proof candidates_are_enough(self, equipment, lots)
  equipment + lots
}

// The plans that draw only on `pool`, and have every item in `paid`. `budget` is what's left.
data Branch { pool: List<Size>, paid: List<Size>, budget: Budget }

// Returns a plan that lists only items in the pool, and no more boxes than the quota, or none if
// there isn't one.
fn Search.find_plan(self, pool: [Size], quota: Tally, offers: [Size]) -> Setup? {
  claim if result is none {
    every plan: Plan { not @works_from(plan, offers, pool, quota) }
  }

  claim if result is some(setup) { @is_drawn_from(setup.plan, offers, pool, quota) }

  budget = Budget(@stores, pool, quota)
  prove every plan: Plan {
    if @works_from(plan, offers, pool, quota) { budget.covers(@stores, plan, []) }
  } by {
    stock_budgets.new_budget_covers(@stores, @mission, budget, pool, quota, plan)
  }

  chain = try @find_chain(Branch { pool: copy pool, paid: [], budget }, offers)
  boxes = @stores.lots_to_add(chain.plan, pool, quota)
  Setup { ..chain, plan: tallies.spelled_out(boxes.keys() + chain.plan, boxes) }
}

// The equipment that would run the offers at any weight, if there were enough of these consumables.
pub fn Search.chain_given_plenty(self, offers: [Size], consumables: [Text]) -> Plan? {
  pool = @candidates(offers)
  budget = Budget(@stores, pool, @available).with_plenty(@stores, pool, consumables)
  @find_chain(Branch { pool, paid: [], budget }, offers)?.plan
}

// Returns a chain that the branch's budget is enough for, without the lots that would stock it.
fn Search.find_chain(self, whole: Branch, offers: [Size]) -> Setup? {
  claim if result is none {
    every plan: Plan { not @holds(whole, plan, offers) }
  }

  claim if result is some(chain) {
    has_all(chain.plan, offers) and has_all(whole.pool, chain.plan)
  }

  root = try @pay_for_all(whole, offers)
  var branches: List<Branch> = [root], scarce = List<Size>()
  while branches.pop() is some(branch) {
    invariant are_within(branches, whole.pool)
    invariant every plan: Plan {
      if @holds(whole, plan, offers) { @any_holds(branches, plan, offers) }
    }

    match @explore(branch, whole.budget, edit scarce, offers) {
      :chain(chain) => return chain
      :smaller(smaller) => branches += smaller.reversed()
    }
  }

  none
}

// Returns none if the budget isn't enough for the offers themselves.
fn Search.pay_for_all(self, whole: Branch, offers: [Size]) -> Branch? {
  claim every plan: Plan {
    if @holds(whole, plan, offers) { result is some(rest) and @holds(rest, plan, offers) }
  }

  claim if result is some(rest) { rest.pool == whole.pool }

  var branch = copy whole
  for offer in offers {
    invariant branch.pool == whole.pool and every plan: Plan {
      if @holds(whole, plan, offers) { @holds(branch, plan, offers) }
    }

    if branch.paid.has(offer) { continue }
    prove every plan: Plan {
      if @holds(branch, plan, offers) { branch.budget.has_room_for(@stores, offer) }
    } by {
      stock_budgets.cover_has_room(@stores, @mission, branch.budget, plan, branch.paid, offer)
    }

    if not branch.budget.affords(@stores, offer) { return none }

    rest = branch.budget.after(@stores, [offer])
    prove every plan: Plan {
      if @holds(branch, plan, offers) { rest.covers(@stores, plan, branch.paid + [offer]) }
    } by {
      stock_budgets.cover_survives_paying(
        @stores, @mission, branch.budget, rest, plan, branch.paid, offer,
      )
    }

    branch.paid.push(offer)
    branch.budget = rest
  }

  branch
}

// A chain that has enough power and stock, or else smaller branches, the preferred one first.
type Exploration = chain(Setup) | smaller(List<Branch>)

// The preferred chain usually fits the whole budget. If it doesn't, this finds some items of which
// every plan needs one, and makes a branch that pays for each.
//
// `scarce` has the shelves that some chain has run short of so far, and only those are paid for.
// The others would multiply the branches, and their plenty would hide a shortage of the rest.
fn Search.explore(
  self,
  branch: Branch,
  budget: Budget,
  edit scarce: List<Size>,
  offers: [Size],
) -> Exploration {
  claim if result is :chain(chain) {
    has_all(chain.plan, offers) and every id in chain.plan { branch.pool.has(id) }
  }

  claim if result is :smaller(smaller) { are_within(smaller, branch.pool) }
  claim if result is :smaller(smaller) {
    every plan: Plan {
      if @holds(branch, plan, offers) { @any_holds(smaller, plan, offers) }
    }
  }

  progress = @chains.start_up(@affordable(branch))
  narrowed = Branch { ..branch, pool: progress.working }
  prove every plan: Plan {
    if @holds(branch, plan, offers) {
      @holds(narrowed, plan, offers) and has_all(progress.working, offers)
    }
  } by {
    narrowing_keeps_plan(self, branch, @affordable(branch), progress.working, plan, offers)
  }

  chain = @powered_chain(progress, offers) else return :smaller([])
  if @is_within_budget(chain.plan, budget, edit scarce) { return :chain(chain) }
  if @is_hopeless(narrowed, scarce, offers) { return :smaller([]) }

  free = narrowed.pool.filter(id => branch.paid.has(id) or @stores.cost_of_all(id, scarce) == 0)
  if @chains.bottleneck(narrowed.pool, free, offers) is some(choices) {
    proof bottleneck_is_needed(self, narrowed.pool, offers, choices)
    return :smaller(@split(narrowed, choices, offers))
  }

  thrifty = @powered_chain_from(free, offers)
    else return :smaller(@split(narrowed, @power_bottleneck(narrowed.pool, free, offers), offers))

  // This chain can only run short of a shelf that isn't yet known to be scarce, so the retries end.
  if @is_within_budget(thrifty.plan, budget, edit scarce) {
    :chain(thrifty)
  } else {
    :smaller([narrowed])
  }
}

// A chain of working items that can be plugged in. The preferred one usually can.
fn Search.powered_chain(self, progress: Progress, offers: [Size]) -> Setup? {
  claim if result is none { @has_no_plan(progress.working, offers) }
  claim if result is some(chain) {
    has_all(chain.plan, offers) and every id in chain.plan { progress.working.has(id) }
  }

  preferred = try @chains.trace(progress, offers)
  wiring.find(@mission, @chains, preferred, offers)
    else wiring.find(@mission, @chains, progress.working, offers)
}

fn Search.powered_chain_from(self, pool: [Size], offers: [Size]) -> Setup? {
  claim if result is none { @has_no_plan(pool, offers) }
  claim if result is some(chain) {
    has_all(chain.plan, offers) and every id in chain.plan { pool.has(id) }
  }

  progress = @chains.start_up(pool)
  prove every plan: Plan {
    if works_within(@mission, plan, offers, pool) {
      works_within(@mission, plan, offers, progress.working)
    }
  } by {
    chains.plans_start_up(@chains, @mission, pool, progress.working, plan)
  }

  @powered_chain(progress, offers)
}

// `given` has too little power for the offers. This returns other items, of which every plan in the
// pool has at least one, leaving out any that wouldn't help.
fn Search.power_bottleneck(self, pool: [Size], given: [Size], offers: [Size]) -> List<Size> {
  proved require @has_no_plan(given, offers)
  claim @needs_one_of(pool, offers, result) and every id in result { not given.has(id) }

  var too_few = copy given
  for id in pool.filter(each => not given.has(each)) {
    invariant @has_no_plan(too_few, offers) and every each in given { too_few.has(each) }

    more = copy too_few + [id]
    if @powered_chain_from(more, offers) is none { too_few = more }
  }

  pool.filter(id => not too_few.has(id))
}

// Whether the budget is enough for the chain. Each shelf that isn't is added to `scarce`.
fn Search.is_within_budget(self, chain: [Size], budget: Budget, edit scarce: List<Size>) -> Bool {
  short = budget.overspent_by(@stores, chain)
  for shelf in short { scarce.push_unique(shelf) }
  short.is_empty()
}

fn Search.affordable(self, branch: Branch) -> List<Size> {
  claim every id: Size {
    result.has(id) == (branch.pool.has(id) and @can_pay(branch, id))
  }

  branch.pool.filter(id => branch.paid.has(id) or branch.budget.affords(@stores, id))
}

// Plans with an earlier choice are in its branch, so the later branches leave it out.
fn Search.split(self, branch: Branch, choices: [Size], offers: [Size]) -> List<Branch> {
  proved require @needs_one_of(branch.pool, offers, choices)
  proved require every id in choices { not (branch.pool.has(id) and branch.paid.has(id)) }
  claim are_within(result, branch.pool)
  claim every plan: Plan {
    if @holds(branch, plan, offers) { @any_holds(result, plan, offers) }
  }

  var smaller = List<Branch>()
  for at, choice in choices {
    invariant smaller.size == at
      and every done in 0..at { @is_split(branch, choices, done, smaller[done]) }

    smaller.push(Branch {
      pool: branch.pool.filter(id => not choices[..at].has(id)),
      paid: branch.paid + [choice],
      budget: branch.budget.after(@stores, [choice]),
    })
  }

  prove every plan: Plan {
    if @holds(branch, plan, offers) { @any_holds(smaller, plan, offers) }
  } by {
    splitting_keeps_plan(self, branch, choices, smaller, plan, offers)
  }

  smaller
}

// Whether every plan in the branch is sure to run short, of one scarce consumable or of all taken
// together. Without this, an offer with many needs would try every combination of their providers.
fn Search.is_hopeless(self, branch: Branch, scarce: [Size], offers: [Size]) -> Bool {
  proved require every id in branch.pool { @can_pay(branch, id) }
  claim if result {
    every plan: Plan { not @holds(branch, plan, offers) }
  }

  shelves = @stores.shelves_used(branch.pool).filter(shelf => scarce.has(shelf))
  for shelf in shelves {
    if @must_overspend(branch, offers, [shelf]) { return true }
  }

  shelves.size > 1 and @must_overspend(branch, offers, shelves)
}

// Every plan pays for one item of each bottleneck, and so at least for the cheapest. That much is
// taken off the price of them all, so that no cost is counted twice, and the next one is found.
fn Search.must_overspend(self, branch: Branch, offers: [Size], shelves: [Size]) -> Bool {
  proved require every id in branch.pool { @can_pay(branch, id) }
  proved require every shelf in shelves { @stores.draws_on(branch.pool, shelf) }
  claim if result {
    every plan: Plan { not @holds(branch, plan, offers) }
  }

  var left = branch.budget.left_on_all(shelves)
  var prices = @prices(branch, shelves)
  prove every plan: Plan {
    if @holds(branch, plan, offers) { @bill(prices, plan) <= left }
  } by {
    bill_fits_budget(self, branch, shelves, prices, plan, offers)
  }

  if prices.values().sum() <= left { return false }
  while left >= 0 {
    invariant are_prices_for(prices, branch.pool)
    invariant every plan: Plan {
      if @holds(branch, plan, offers) { @bill(prices, plan) <= left }
    }

    spec before = prices
    free = prices.filter_map((id, price) => if price == 0 { id } else { none })
    choices = @chains.bottleneck(branch.pool, free, offers) else return false
    cheapest = take_off_cheapest(edit prices, choices)
    prove every plan: Plan {
      if @holds(branch, plan, offers) { @bill(prices, plan) <= @bill(before, plan) - cheapest }
    } by {
      discount_lowers_bill(self, branch.pool, choices, before, prices, cheapest, plan, offers)
    }

    left -= cheapest
  }

  true
}

// What each item in the branch has yet to pay, from these shelves together.
fn Search.prices(self, branch: Branch, shelves: [Size]) -> Map<Size, i128> {
  claim are_prices_for(result, branch.pool)
  claim every id, price in result { price == @unpaid(branch, shelves, id) }

  proof stock_budgets.prices_are_positive(@stores, @mission)
  var prices = Map<Size, i128>()
  for id in branch.pool {
    prices[id] = if branch.paid.has(id) { 0 } else { @stores.cost_of_all(id, shelves) }
  }

  prices
}

// Takes the lowest of these items' prices off each of them, and returns it.
fn take_off_cheapest(edit prices: Map<Size, i128>, choices: [Size]) -> i128 {
  proved require choices.all_distinct(id => id)
  claim is_discounted(old prices, prices, choices, result)
  claim (any id in choices { (old prices).get(id) == result })
    and every id in choices { (old prices).get(id) is some(price) and price >= result }

  cheapest = choices.filter_map(id => prices.get(id)).min() else panic("the branch has a chain")
  for at, id in choices {
    invariant is_discounted(old prices, prices, choices[..at], cheapest)
    invariant every done in choices[..at] { (old prices).has(done) }

    edit price = prices.get(id) else panic("every item in the pool has a price")
    price -= cheapest
  }

  cheapest
}
