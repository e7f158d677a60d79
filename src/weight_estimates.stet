// Weighs a cargo for weight_search.stet. Which boxes a plan needs depends on its equipment, so they
// are counted as soon as that's known:
// - `estimate` counts the boxes for what's aboard, which every plan needs, and no others.
// - `lightest_part` then picks the equipment to try first. Only if some of what it picks among
//   would need more boxes does it weigh those too.
// - `with_lightest_lots` picks the boxes themselves, once a plan's equipment has been found.
part of search

// Each of a cargo's plans has some weight for certain. `prices` has what each item weighs beyond
// that, and `left` is how much of it they can carry. They each have one item from every group.
data Estimate { left: i128, prices: Map<Size, i128>, groups: List<List<Size>> = [] }

// Returns none if all of the cargo's plans are sure to be too heavy. Beyond what's aboard, they
// need lots for it, and one item of each bottleneck, which is counted as must_overspend counts it.
fn Search.estimate(self, cargo: Cargo) -> Estimate? {
  claim if result is some(found) { @is_true_of(cargo, found) } else { not @has_a_plan(cargo) }

  Question { offers, pool, .. } = cargo.question
  var estimate = try @estimate_aboard(cargo)
  while estimate.left >= 0 {
    // Whatever comes off `left` has also come off every plan's bill.
    invariant @is_true_of(cargo, estimate)

    free = estimate.prices.filter_map((id, price) => if price == 0 { id } else { none })
    group = @chains.bottleneck(pool, free, offers) else return estimate
    proof bottleneck_is_needed(self, pool, offers, group)
    if group.is_empty() { return none }

    spec before = estimate.prices
    cheapest = take_off_cheapest(edit estimate.prices, group)
    prove every plan: Plan {
      if @is_in(cargo, plan) {
        @bill(estimate.prices, plan) <= @bill(before, plan) - cheapest
      }
    } by {
      discount_lowers_bill(self, pool, group, before, estimate.prices, cheapest, plan, offers)
    }

    estimate.left -= cheapest
    estimate.groups.push(group)
  }

  none
}

// Counts what's aboard, and the lightest lots for it. Its other lots are then free.
fn Search.estimate_aboard(self, cargo: Cargo) -> Estimate? {
  require tallies.are_single(@mission, cargo.aboard)
  claim if result is some(found) { @is_true_of(cargo, found) } else { not @has_a_plan(cargo) }

  var left = cargo.question.most_kg() - weights.weigh(@mission, cargo.aboard)
  var prices = @kgs(cargo.question.pool, cargo.aboard)
  prove every plan: Plan {
    if @is_in(cargo, plan) { @freight(prices, plan) <= left }
  }

  for consumable in @mission.consumables_used(cargo.aboard) {
    invariant are_prices_for(prices, cargo.question.pool)
    invariant every plan: Plan {
      if @is_in(cargo, plan) { @freight(prices, plan) <= left }
    }

    prove every plan: Plan {
      if @is_in(cargo, plan) {
        stock.total_wanted(@mission, plan, consumable)
          <= stock.total_in_date(@mission, plan, consumable)
      }
    }

    spec before = prices
    pick =
      try weights.lightest_lots(@mission, cargo.aboard, consumable, prices, cargo.question.quota)
    for id in 0..@mission.items.size {
      if prices.has(id) and weights.units_added(@mission, cargo.aboard, consumable, id) > 0 {
        prices[id] = 0
      }
    }

    prove every plan: Plan {
      if @is_in(cargo, plan) { @freight(prices, plan) <= @freight(before, plan) - pick.kg }
    } by {
      waiver_lowers_freight(self, before, prices, cargo.aboard, consumable, plan)
    }

    left -= pick.kg
  }

  Estimate { left, prices }
}

// What each item in the pool would add to the weight of those aboard.
fn Search.kgs(self, pool: [Size], aboard: [Size]) -> Map<Size, i128> {
  claim @are_kgs(result, pool, aboard)

  var kgs = Map<Size, i128>()
  for id in pool {
    kgs[id] = if aboard.has(id) { 0 } else { weights.added_kg(@mission, id) }
  }

  kgs
}

// The cargo's question, without the items that are too heavy to add even by themselves.
fn Search.affordable_part(self, cargo: Cargo, estimate: Estimate) -> Question {
  proved require @is_true_of(cargo, estimate)
  claim is_narrower(result, cargo.question)
  claim every plan: Plan {
    if @is_in(cargo, plan) { result.is_met(@mission, plan) }
  }

  pool = cargo.question.pool.filter(id => estimate.prices[id] <= estimate.left)
  prove every plan: Plan {
    if @is_in(cargo, plan) { has_all(pool, plan) }
  } by {
    price_is_part_of_bill(self, estimate.prices, plan)
  }

  cargo.question.with_pool(pool)
}

// The question, with just the items whose plans are likeliest to be light enough. Returns none if
// all of its plans that have what's aboard are sure to be too heavy.
fn Search.lightest_part(self, question: Question, aboard: [Size], estimate: Estimate) -> Question? {
  claim if result is some(lightest) { is_narrower(lightest, question) }
  claim if result is none {
    every plan: Plan {
      not (question.is_met(@mission, plan) and has_all(plan, aboard))
    }
  }

  pool = question.pool
  has_counted_all_boxes = pool.all(id => @mission.items[id].uses.is_empty() or aboard.has(id))
  if has_counted_all_boxes {
    return question.with_pool(
      pool.filter(id => estimate.prices[id] == 0 or stock.is_lot(@mission, id))
    )
  }

  light = try light_accessories.light_pool(@mission, @chains, question, aboard)
  question.with_pool(pool.filter(id => light.has(id)))
}

// find_at_any_weight adds the lots that come first, whatever they weigh.
fn Search.with_lightest_lots(self, setup: Setup, question: Question) -> Setup {
  proved require has_all(setup.plan, question.offers) and has_all(question.pool, setup.plan)
  claim question.admits(@mission, result.plan)

  chain = setup.plan.filter(id => question.offers.has(id) or not stock.is_lot(@mission, id))
  kgs = @kgs(question.pool, chain)
  var boxes = Tally()
  for consumable in @mission.consumables_used(chain) {
    invariant every lot, count in boxes {
      question.pool.has(lot) and count <= boxes_on(question.quota, lot)
    }

    pick = weights.lightest_lots(@mission, chain, consumable, kgs, question.quota)
      else panic("the plan has enough lots")
    for lot, count in pick.boxes { boxes[lot] = count }
  }

  Setup { ..setup, plan: tallies.spelled_out(boxes.keys() + chain, boxes) }
}

// An item that makes a plan of the lightest items weigh more than was estimated. It's one of
// several from a group, as transformers may be, or else it brings in the boxes for our own
// shortage, which are the only ones that lightest_part doesn't count.
fn Search.underestimated(self, plan: [Size], cargo: Cargo, estimate: Estimate) -> Size {
  claim plan.has(result)

  repeats =
    estimate.groups.map(group => group.filter(id => plan.has(id))).filter(ids => ids.size > 1)
  repeats.flat_map(ids => ids).max_by(id => weights.added_kg(@mission, id))
    else plan.first_where(id => @shares_our_shortage(cargo, id))
    else panic("any other plan weighs no more than the estimate")
}

// Whether the item uses something that our own equipment is short of, and that nothing aboard uses.
// A load that has it has to make up that shortage too.
fn Search.shares_our_shortage(self, cargo: Cargo, id: Size) -> Bool {
  used = @mission.consumables_used(cargo.aboard)
  @mission.items[id].uses.any(usage => {
    not used.has(usage.consumable)
      and stock.balance(@mission, cargo.aboard, usage.consumable).is_short()
  })
}
