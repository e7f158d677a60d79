// Looks for a plan that has enough power and consumables, at any weight. The preferred chain
// usually does. Where it runs short, this branches on the items that use the scarce consumables.
part of search

// The plans that draw only on `pool`, and have every item in `paid`. `budget` is what's left.
data Branch { pool: List<Size>, paid: List<Size>, budget: Budget }

// Leaves the question's limit aside. Returns none if no plan meets the rest of it.
fn Search.find_at_any_weight(self, question: Question) -> Setup? {
  claim if result is none {
    every plan: Plan { not question.is_met_at_any_weight(@mission, plan) }
  }

  claim if result is some(setup) { question.admits(@mission, setup.plan) }

  budget = Budget(@stores, question.pool, question.quota)
  prove every plan: Plan {
    if question.is_met_at_any_weight(@mission, plan) { budget.covers(@stores, plan, []) }
  } by {
    stock_budgets.new_budget_covers(@stores, @mission, budget, question.pool, question.quota, plan)
  }

  chain = try @find_chain(Branch { pool: question.pool, paid: [], budget }, question.offers)
  boxes = @stores.lots_to_add(chain.plan, question.pool, question.quota)
  Setup { ..chain, plan: tallies.spelled_out(boxes.keys() + chain.plan, boxes) }
}

// Returns a chain that the branch's budget is enough for, without the lots that would stock it.
fn Search.find_chain(self, whole: Branch, offers: [Size]) -> Setup? {
  claim if result is none {
    every plan: Plan { not @holds(whole, plan, offers) }
  }

  claim if result is some(chain) {
    has_all(chain.plan, offers) and has_all(whole.pool, chain.plan)
  }

  root = try @pay_for_all(whole, offers)
  var branches: List<Branch> = [root], scarce = List<Size>()
  while branches.pop() is some(branch) {
    invariant are_within(branches, whole.pool)
    invariant every plan: Plan {
      if @holds(whole, plan, offers) { @any_holds(branches, plan, offers) }
    }

    match @explore(branch, whole.budget, edit scarce, offers) {
      :chain(chain) => return chain
      :smaller(smaller) => branches += smaller.reversed()
    }
  }

  none
}

// Returns none if the budget isn't enough for the offers themselves.
fn Search.pay_for_all(self, whole: Branch, offers: [Size]) -> Branch? {
  claim every plan: Plan {
    if @holds(whole, plan, offers) { result is some(rest) and @holds(rest, plan, offers) }
  }

  claim if result is some(rest) { rest.pool == whole.pool }

  var branch = copy whole
  for offer in offers {
    invariant branch.pool == whole.pool and every plan: Plan {
      if @holds(whole, plan, offers) { @holds(branch, plan, offers) }
    }

    if branch.paid.has(offer) { continue }
    prove every plan: Plan {
      if @holds(branch, plan, offers) { branch.budget.has_room_for(@stores, offer) }
    } by {
      stock_budgets.cover_has_room(@stores, @mission, branch.budget, plan, branch.paid, offer)
    }

    if not branch.budget.affords(@stores, offer) { return none }

    rest = branch.budget.after(@stores, [offer])
    prove every plan: Plan {
      if @holds(branch, plan, offers) { rest.covers(@stores, plan, branch.paid + [offer]) }
    } by {
      stock_budgets.cover_survives_paying(
        @stores, @mission, branch.budget, rest, plan, branch.paid, offer,
      )
    }

    branch.paid.push(offer)
    branch.budget = rest
  }

  branch
}

// A chain that has enough power and stock, or else smaller branches, the preferred one first.
type Exploration = chain(Setup) | smaller(List<Branch>)

// The preferred chain usually fits the whole budget. If it doesn't, this finds some items of which
// every plan needs one, and makes a branch that pays for each.
//
// `scarce` has the shelves that some chain has run short of so far, and only those are paid for.
// The others would multiply the branches, and their plenty would hide a shortage of the rest.
fn Search.explore(
  self,
  branch: Branch,
  budget: Budget,
  edit scarce: List<Size>,
  offers: [Size],
) -> Exploration {
  claim if result is :chain(chain) {
    has_all(chain.plan, offers) and every id in chain.plan { branch.pool.has(id) }
  }

  claim if result is :smaller(smaller) { are_within(smaller, branch.pool) }
  claim if result is :smaller(smaller) {
    every plan: Plan {
      if @holds(branch, plan, offers) { @any_holds(smaller, plan, offers) }
    }
  }

  progress = @chains.start_up(@affordable(branch))
  narrowed = Branch { ..branch, pool: progress.working }
  prove every plan: Plan {
    if @holds(branch, plan, offers) {
      @holds(narrowed, plan, offers) and has_all(progress.working, offers)
    }
  } by {
    narrowing_keeps_plan(self, branch, @affordable(branch), progress.working, plan, offers)
  }

  chain = @powered_chain(progress, offers) else return :smaller([])
  if @is_within_budget(chain.plan, budget, edit scarce) { return :chain(chain) }
  if @is_hopeless(narrowed, scarce, offers) { return :smaller([]) }

  free = narrowed.pool.filter(id => branch.paid.has(id) or @stores.cost_of_all(id, scarce) == 0)
  if @chains.bottleneck(narrowed.pool, free, offers) is some(choices) {
    proof bottleneck_is_needed(self, narrowed.pool, offers, choices)
    return :smaller(@split(narrowed, choices, offers))
  }

  thrifty = @powered_chain_from(free, offers)
    else return :smaller(@split(narrowed, @power_bottleneck(narrowed.pool, free, offers), offers))

  // This chain can only run short of a shelf that isn't yet known to be scarce, so the retries end.
  if @is_within_budget(thrifty.plan, budget, edit scarce) {
    :chain(thrifty)
  } else {
    :smaller([narrowed])
  }
}

// A chain of working items that can be plugged in. The preferred one usually can.
fn Search.powered_chain(self, progress: Progress, offers: [Size]) -> Setup? {
  claim if result is none { @has_no_plan(progress.working, offers) }
  claim if result is some(chain) {
    has_all(chain.plan, offers) and every id in chain.plan { progress.working.has(id) }
  }

  preferred = try @chains.trace(progress, offers)
  wiring.find(@mission, @chains, preferred, offers)
    else wiring.find(@mission, @chains, progress.working, offers)
}

fn Search.powered_chain_from(self, pool: [Size], offers: [Size]) -> Setup? {
  claim if result is none { @has_no_plan(pool, offers) }
  claim if result is some(chain) {
    has_all(chain.plan, offers) and every id in chain.plan { pool.has(id) }
  }

  progress = @chains.start_up(pool)
  prove every plan: Plan {
    if works_within(@mission, plan, offers, pool) {
      works_within(@mission, plan, offers, progress.working)
    }
  } by {
    chains.plans_start_up(@chains, @mission, pool, progress.working, plan)
  }

  @powered_chain(progress, offers)
}

// `given` has too little power for the offers. This returns other items, of which every plan in the
// pool has at least one, leaving out any that wouldn't help.
fn Search.power_bottleneck(self, pool: [Size], given: [Size], offers: [Size]) -> List<Size> {
  proved require @has_no_plan(given, offers)
  claim @needs_one_of(pool, offers, result) and every id in result { not given.has(id) }

  var too_few = copy given
  for id in pool.filter(each => not given.has(each)) {
    invariant @has_no_plan(too_few, offers) and every each in given { too_few.has(each) }

    more = copy too_few + [id]
    if @powered_chain_from(more, offers) is none { too_few = more }
  }

  pool.filter(id => not too_few.has(id))
}

// Whether the budget is enough for the chain. Each shelf that isn't is added to `scarce`.
fn Search.is_within_budget(self, chain: [Size], budget: Budget, edit scarce: List<Size>) -> Bool {
  short = budget.overspent_by(@stores, chain)
  for shelf in short { scarce.push_unique(shelf) }
  short.is_empty()
}

fn Search.affordable(self, branch: Branch) -> List<Size> {
  claim every id: Size {
    result.has(id) == (branch.pool.has(id) and @can_pay(branch, id))
  }

  branch.pool.filter(id => branch.paid.has(id) or branch.budget.affords(@stores, id))
}

// Plans with an earlier choice are in its branch, so the later branches leave it out.
fn Search.split(self, branch: Branch, choices: [Size], offers: [Size]) -> List<Branch> {
  proved require @needs_one_of(branch.pool, offers, choices)
  proved require every id in choices { not (branch.pool.has(id) and branch.paid.has(id)) }
  claim are_within(result, branch.pool)
  claim every plan: Plan {
    if @holds(branch, plan, offers) { @any_holds(result, plan, offers) }
  }

  var smaller = List<Branch>()
  for at, choice in choices {
    invariant smaller.size == at
      and every done in 0..at { @is_split(branch, choices, done, smaller[done]) }

    smaller.push(Branch {
      pool: branch.pool.filter(id => not choices[..at].has(id)),
      paid: branch.paid + [choice],
      budget: branch.budget.after(@stores, [choice]),
    })
  }

  prove every plan: Plan {
    if @holds(branch, plan, offers) { @any_holds(smaller, plan, offers) }
  } by {
    splitting_keeps_plan(self, branch, choices, smaller, plan, offers)
  }

  smaller
}

// Whether every plan in the branch is sure to run short, of one scarce consumable or of all taken
// together. Without this, an offer with many needs would try every combination of their providers.
fn Search.is_hopeless(self, branch: Branch, scarce: [Size], offers: [Size]) -> Bool {
  proved require every id in branch.pool { @can_pay(branch, id) }
  claim if result {
    every plan: Plan { not @holds(branch, plan, offers) }
  }

  shelves = @stores.shelves_used(branch.pool).filter(shelf => scarce.has(shelf))
  for shelf in shelves {
    if @must_overspend(branch, offers, [shelf]) { return true }
  }

  shelves.size > 1 and @must_overspend(branch, offers, shelves)
}

// Every plan pays for one item of each bottleneck, and so at least for the cheapest. That much is
// taken off the price of them all, so that no cost is counted twice, and the next one is found.
fn Search.must_overspend(self, branch: Branch, offers: [Size], shelves: [Size]) -> Bool {
  proved require every id in branch.pool { @can_pay(branch, id) }
  proved require every shelf in shelves { @stores.draws_on(branch.pool, shelf) }
  claim if result {
    every plan: Plan { not @holds(branch, plan, offers) }
  }

  var left = branch.budget.left_on_all(shelves)
  var prices = @prices(branch, shelves)
  prove every plan: Plan {
    if @holds(branch, plan, offers) { @bill(prices, plan) <= left }
  } by {
    bill_fits_budget(self, branch, shelves, prices, plan, offers)
  }

  if prices.values().sum() <= left { return false }
  while left >= 0 {
    invariant are_prices_for(prices, branch.pool)
    invariant every plan: Plan {
      if @holds(branch, plan, offers) { @bill(prices, plan) <= left }
    }

    spec before = prices
    free = prices.filter_map((id, price) => if price == 0 { id } else { none })
    choices = @chains.bottleneck(branch.pool, free, offers) else return false
    cheapest = take_off_cheapest(edit prices, choices)
    prove every plan: Plan {
      if @holds(branch, plan, offers) { @bill(prices, plan) <= @bill(before, plan) - cheapest }
    } by {
      discount_lowers_bill(self, branch.pool, choices, before, prices, cheapest, plan, offers)
    }

    left -= cheapest
  }

  true
}

// What each item in the branch has yet to pay, from these shelves together.
fn Search.prices(self, branch: Branch, shelves: [Size]) -> Map<Size, i128> {
  claim are_prices_for(result, branch.pool)
  claim every id, price in result { price == @unpaid(branch, shelves, id) }

  proof stock_budgets.prices_are_positive(@stores, @mission)
  var prices = Map<Size, i128>()
  for id in branch.pool {
    prices[id] = if branch.paid.has(id) { 0 } else { @stores.cost_of_all(id, shelves) }
  }

  prices
}

// Takes the lowest of these items' prices off each of them, and returns it.
fn take_off_cheapest(edit prices: Map<Size, i128>, choices: [Size]) -> i128 {
  proved require choices.all_distinct(id => id)
  claim is_discounted(old prices, prices, choices, result)
  claim (any id in choices { (old prices).get(id) == result })
    and every id in choices { (old prices).get(id) is some(price) and price >= result }

  cheapest = choices.filter_map(id => prices.get(id)).min() else panic("the branch has a chain")
  for at, id in choices {
    invariant is_discounted(old prices, prices, choices[..at], cheapest)
    invariant every done in choices[..at] { (old prices).has(done) }

    edit price = prices.get(id) else panic("every item in the pool has a price")
    price -= cheapest
  }

  cheapest
}
