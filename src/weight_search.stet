// Looks for a plan that's within a limit on weight. find_at_any_weight knows nothing of that, so
// this asks it about pools of the lightest items, and tries an item both in and out where that
// isn't enough.
part of search

// The plans that meet the question, and have every item in `aboard`.
data Cargo { question: Question, aboard: List<Size> }

// Each of a cargo's plans has some weight for certain. `prices` has what each item weighs beyond
// that, and `left` is how much of it they can carry. They each have one item from every group.
data Estimate { left: i128, prices: Map<Size, i128>, groups: List<List<Size>> = [] }

type Weighing = fits(Setup) | too_heavy | turns_on(Size)

// The question has to have a limit. Returns none if no plan meets it.
fn Search.find_light_plan(self, question: Question) -> Setup? {
  claim if result is none {
    every plan: Plan { not question.is_met(@mission, plan) }
  }

  claim if result is some(setup) { question.admits(@mission, setup.plan) }

  var pending: List<Cargo> = [Cargo { question, aboard: question.offers }]
  spec whole = pending[0]
  while pending.pop() is some(cargo) {
    invariant every each in pending { is_part_of(each, whole) }
    invariant every plan: Plan {
      if question.is_met(@mission, plan) {
        any each in pending { @has_a_plan(each) }
      }
    }

    match @weigh_up(cargo) {
      :fits(setup) => return setup
      :too_heavy => {}
      :turns_on(item) => {
        (taken, refused) = @split_cargo(cargo, item)
        pending.push(refused)
        pending.push(taken)
      }
    }
  }

  none
}

// Returns the cargo that has the item aboard, and the one that has neither it nor any further copy
// of it. A plan that has such a copy is lost, but the first cargo has one that's just as good.
fn Search.split_cargo(self, cargo: Cargo, item: Size) -> (Cargo, Cargo) {
  proved require cargo.question.pool.has(item) and has_all(cargo.aboard, cargo.question.offers)
  claim is_part_of(result.0, cargo) and is_part_of(result.1, cargo)
  claim if @has_a_plan(cargo) { @has_a_plan(result.0) or @has_a_plan(result.1) }

  spares = @spare_copies(cargo, item)
  others = cargo.question.pool.filter(id => id != item and not spares.has(id))
  taken = Cargo { ..cargo, aboard: cargo.aboard + [item] }
  refused = Cargo { ..cargo, question: cargo.question.with_pool(others) }
  prove every plan: Plan {
    if @is_in(cargo, plan) { @has_a_plan(taken) or @is_in(refused, plan) }
  } by {
    if plan.has(item) {
      prove @is_in(taken, plan)
    } else if spares.first_where(id => plan.has(id)) is some(spare) {
      item_replaces_copy(self, cargo, taken, plan, item, spare)
    }
  }

  (taken, refused)
}

// The item's copies that are in the pool, and aren't aboard.
fn Search.spare_copies(self, cargo: Cargo, item: Size) -> List<Size> {
  claim every id in result {
    cargo.question.pool.has(id)
      and not cargo.aboard.has(id)
      and identical_items.are_alike(@mission, item, id)
  }

  cargo.question.pool.filter(
    id => identical_items.are_copies(@mission, item, id) and not cargo.aboard.has(id)
  )
}

fn Search.weigh_up(self, cargo: Cargo) -> Weighing {
  claim if result is :too_heavy {
    every plan: Plan { not @is_in(cargo, plan) }
  }

  claim if result is :fits(setup) { cargo.question.admits(@mission, setup.plan) }

  claim if result is :turns_on(item) { cargo.question.pool.has(item) }

  question = cargo.question
  estimate = @estimate(cargo) else return :too_heavy

  // Once one transformer of a make is aboard, their number is settled first, from the most down.
  // Counting up would take a search for each that's too few, at every step.
  for id in cargo.aboard {
    if not question.offers.has(id)
        and @mission.items[id].gives_power()
        and @spare_copies(cargo, id).first() is some(spare) {
      return :turns_on(spare)
    }
  }

  affordable = question.with_pool(question.pool.filter(id => estimate.prices[id] <= estimate.left))
  prove every plan: Plan {
    if @is_in(cargo, plan) { affordable.is_met(@mission, plan) }
  } by {
    price_is_part_of_bill(self, estimate.prices, plan)
  }

  // The estimate only counts the lots for what's aboard.
  lightest = question.with_pool(
    if affordable.pool.any(id => @could_need_lots(cargo, id)) {
      light = light_accessories.light_pool(@mission, @chains, affordable, cargo.aboard)
        else return :too_heavy
      affordable.pool.filter(id => light.has(id))
    } else {
      affordable.pool.filter(id => estimate.prices[id] == 0 or stock.is_lot(@mission, id))
    }
  )

  found = @find_at_any_weight(lightest) else @find_at_any_weight(affordable) else return :too_heavy
  setup = @with_lightest_lots(found, question)
  if weights.is_light_enough(@mission, setup.plan, question.limit) { return :fits(setup) }

  extras = setup.plan.filter(id => not lightest.pool.has(id) and not stock.is_lot(@mission, id))
  :turns_on(
    if extras.is_empty() {
      @underestimated(setup.plan, cargo, estimate)
    } else {
      @missing_item(lightest, extras)
    }
  )
}

fn Search.could_need_lots(self, cargo: Cargo, id: Size) -> Bool {
  not @mission.items[id].uses.is_empty() and not cargo.aboard.has(id)
}

// Returns none if all of the cargo's plans are sure to be too heavy. Beyond what's aboard, they
// need lots for it, and one item of each bottleneck, which is counted as must_overspend counts it.
fn Search.estimate(self, cargo: Cargo) -> Estimate? {
  claim if result is some(found) { are_prices_for(found.prices, cargo.question.pool) }
  claim every plan: Plan {
    if @is_in(cargo, plan) {
      result is some(found) and @bill(found.prices, plan) <= found.left
    }
  }

  var estimate = try @estimate_with_lots(cargo)
  while estimate.left >= 0 {
    invariant are_prices_for(estimate.prices, cargo.question.pool)

    // Whatever comes off `left` has also come off every plan's bill.
    invariant every plan: Plan {
      if @is_in(cargo, plan) { @bill(estimate.prices, plan) <= estimate.left }
    }

    free = estimate.prices.filter_map((id, price) => if price == 0 { id } else { none })
    group =
      @chains.bottleneck(cargo.question.pool, free, cargo.question.offers) else return estimate
    proof bottleneck_is_needed(self, cargo.question.pool, cargo.question.offers, group)
    if group.is_empty() { return none }

    spec before = estimate.prices
    cheapest = take_off_cheapest(edit estimate.prices, group)
    prove every plan: Plan {
      if @is_in(cargo, plan) {
        @bill(estimate.prices, plan) <= @bill(before, plan) - cheapest
      }
    } by {
      discount_lowers_bill(
        self, cargo.question.pool, group, before, estimate.prices, cheapest, plan,
        cargo.question.offers,
      )
    }

    estimate.left -= cheapest
    estimate.groups.push(group)
  }

  none
}

// Counts what's aboard, and the lightest lots for it. Its other lots are then free.
fn Search.estimate_with_lots(self, cargo: Cargo) -> Estimate? {
  require tallies.are_single(@mission, cargo.aboard)
  claim if result is some(found) { are_prices_for(found.prices, cargo.question.pool) }
  claim every plan: Plan {
    if @is_in(cargo, plan) {
      result is some(found) and @bill(found.prices, plan) <= found.left
    }
  }

  var left = cargo.question.most_kg() - weights.weigh(@mission, cargo.aboard)
  var prices = @kgs(cargo.question.pool, cargo.aboard)
  prove every plan: Plan {
    if @is_in(cargo, plan) { @freight(prices, plan) <= left }
  }

  for consumable in @mission.consumables_used(cargo.aboard) {
    invariant are_prices_for(prices, cargo.question.pool)
    invariant every plan: Plan {
      if @is_in(cargo, plan) { @freight(prices, plan) <= left }
    }

    prove every plan: Plan {
      if @is_in(cargo, plan) {
        stock.total_wanted(@mission, plan, consumable)
          <= stock.total_in_date(@mission, plan, consumable)
      }
    }

    spec before = prices
    pick =
      try weights.lightest_lots(@mission, cargo.aboard, consumable, prices, cargo.question.quota)
    for id in 0..@mission.items.size {
      if prices.has(id) and weights.units_added(@mission, cargo.aboard, consumable, id) > 0 {
        prices[id] = 0
      }
    }

    prove every plan: Plan {
      if @is_in(cargo, plan) { @freight(prices, plan) <= @freight(before, plan) - pick.kg }
    } by {
      waiver_lowers_freight(self, before, prices, cargo.aboard, consumable, plan)
    }

    left -= pick.kg
  }

  Estimate { left, prices }
}

// What each item in the pool would add to the weight of those aboard.
fn Search.kgs(self, pool: [Size], aboard: [Size]) -> Map<Size, i128> {
  claim @are_kgs(result, pool, aboard)

  var kgs = Map<Size, i128>()
  for id in pool {
    kgs[id] = if aboard.has(id) { 0 } else { weights.added_kg(@mission, id) }
  }

  kgs
}

// find_at_any_weight adds the lots that come first, whatever they weigh.
fn Search.with_lightest_lots(self, setup: Setup, question: Question) -> Setup {
  proved require has_all(setup.plan, question.offers) and has_all(question.pool, setup.plan)
  claim question.admits(@mission, result.plan)

  chain = setup.plan.filter(id => question.offers.has(id) or not stock.is_lot(@mission, id))
  kgs = @kgs(question.pool, chain)
  var boxes = Tally()
  for consumable in @mission.consumables_used(chain) {
    invariant every lot, count in boxes {
      question.pool.has(lot) and count <= boxes_on(question.quota, lot)
    }

    pick = weights.lightest_lots(@mission, chain, consumable, kgs, question.quota)
      else panic("the plan has enough lots")
    for lot, count in pick.boxes { boxes[lot] = count }
  }

  Setup { ..setup, plan: tallies.spelled_out(boxes.keys() + chain, boxes) }
}

// An item that makes a plan of the lightest items weigh more than was estimated. It's one of
// several from a group, as transformers may be, or else it needs lots that weren't counted.
fn Search.underestimated(self, plan: [Size], cargo: Cargo, estimate: Estimate) -> Size {
  claim plan.has(result)

  repeats =
    estimate.groups.map(group => group.filter(id => plan.has(id))).filter(ids => ids.size > 1)
  repeats.flat_map(ids => ids).max_by(id => weights.added_kg(@mission, id))
    else plan.first_where(id => @shares_our_shortage(cargo, id))
    else panic("any other plan weighs no more than the estimate")
}

// Whether the item uses something that our own equipment is short of, and that nothing aboard uses.
// A load that has it has to make up that shortage too.
fn Search.shares_our_shortage(self, cargo: Cargo, id: Size) -> Bool {
  used = @mission.consumables_used(cargo.aboard)
  @mission.items[id].uses.any(usage => {
    not used.has(usage.consumable)
      and stock.balance(@mission, cargo.aboard, usage.consumable).is_short()
  })
}

// The lightest items only work with some of the extras. This finds one that makes the difference,
// since trying the others both ways would only multiply the work. Outlets are the likeliest.
fn Search.missing_item(self, lightest: Question, extras: [Size]) -> Size {
  claim extras.has(result)

  var wider = copy lightest
  likeliest_first = extras.sorted_by(id => not @mission.items[id].gives_power())
  for id in likeliest_first {
    wider.pool.push(id)
    if @find_at_any_weight(wider) is not none { return id }
  }

  panic("the plan has only the lightest items and the extras")
}
