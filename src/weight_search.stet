// Looks for a plan that's within a limit on weight. find_plan knows nothing of weight, so this asks
// it about pools of the lightest items, and tries an item both in and out where that isn't enough.
part of search

// The plans that draw only on `pool`, keep to `quota`, and have every item in `aboard`.
data Cargo { pool: List<Size>, quota: Tally, aboard: List<Size> }

// Each of a cargo's plans has some weight for certain. `prices` has what each item weighs beyond
// that, and `left` is how much of it they can carry. They each have one item from every group.
data Estimate { left: i128, prices: Map<Size, i128>, groups: List<List<Size>> = [] }

type Weighing = fits(Setup) | too_heavy | turns_on(Size)

// Returns a plan from the pool that's within the quota and the limit, or none if there isn't one.
fn Search.find_light_plan(self, pool: [Size], quota: Tally, offers: [Size], limit: Kg) -> Setup? {
  claim if result is none {
    every plan: Plan { not @fits_within(plan, offers, limit, pool, quota) }
  }

  claim if result is some(setup) { @is_drawn_from(setup.plan, offers, pool, quota) }

  var pending: List<Cargo> = [Cargo { pool: copy pool, quota, aboard: copy offers }]
  while pending.pop() is some(cargo) {
    invariant every each in pending { has_all(pool, each.pool) and identical(each.quota, quota) }
    invariant every each in pending { has_all(each.aboard, offers) }
    invariant every plan: Plan {
      if @fits_within(plan, offers, limit, pool, quota) {
        any each in pending { @has_a_plan(each, offers, limit) }
      }
    }

    match @weigh_up(cargo, offers, limit) {
      :fits(setup) => return setup
      :too_heavy => {}
      :turns_on(item) => {
        (taken, refused) = @split_cargo(cargo, item, proof_only(offers), proof_only(limit))
        pending.push(refused)
        pending.push(taken)
      }
    }
  }

  none
}

// Returns the cargo that has the item aboard, and the one that has neither it nor any further copy
// of it. A plan that has such a copy is lost, but the first cargo has one that's just as good.
fn Search.split_cargo(
  self,
  cargo: Cargo,
  item: Size,
  offers: ProofOnly<[Size]>,
  limit: ProofOnly<Kg>,
) -> (Cargo, Cargo) {
  proved require cargo.pool.has(item) and has_all(cargo.aboard, offers)
  claim is_part_of(result.0, cargo) and is_part_of(result.1, cargo)
  claim if @has_a_plan(cargo, offers, limit) {
    @has_a_plan(result.0, offers, limit) or @has_a_plan(result.1, offers, limit)
  }

  spares = @spare_copies(cargo, item)
  taken = Cargo { ..cargo, aboard: cargo.aboard + [item] }
  refused = Cargo { ..cargo, pool: cargo.pool.filter(id => id != item and not spares.has(id)) }
  prove every plan: Plan {
    if @is_in(cargo, plan, offers, limit) {
      @has_a_plan(taken, offers, limit) or @is_in(refused, plan, offers, limit)
    }
  } by {
    if plan.has(item) {
      prove @is_in(taken, plan, offers, limit)
    } else if spares.first_where(id => plan.has(id)) is some(spare) {
      item_replaces_copy(self, cargo, taken, plan, item, spare, offers, limit)
    }
  }

  (taken, refused)
}

// The item's copies that are in the pool, and aren't aboard.
fn Search.spare_copies(self, cargo: Cargo, item: Size) -> List<Size> {
  claim every id in result {
    cargo.pool.has(id)
      and not cargo.aboard.has(id)
      and identical_items.are_alike(@mission, item, id)
  }

  cargo.pool.filter(
    id => identical_items.are_copies(@mission, item, id) and not cargo.aboard.has(id)
  )
}

fn Search.weigh_up(self, cargo: Cargo, offers: [Size], limit: Kg) -> Weighing {
  claim if result is :too_heavy {
    every plan: Plan { not @is_in(cargo, plan, offers, limit) }
  }

  claim if result is :fits(setup) { @is_drawn_from(setup.plan, offers, cargo.pool, cargo.quota) }

  claim if result is :turns_on(item) { cargo.pool.has(item) }

  estimate = @estimate(cargo, offers, limit) else return :too_heavy

  // Once one transformer of a make is aboard, their number is settled first, from the most down.
  // Counting up would take a search for each that's too few, at every step.
  for id in cargo.aboard {
    if not offers.has(id)
        and @mission.items[id].gives_power()
        and @spare_copies(cargo, id).first() is some(spare) {
      return :turns_on(spare)
    }
  }

  affordable = cargo.pool.filter(id => estimate.prices[id] <= estimate.left)
  prove every plan: Plan {
    if @is_in(cargo, plan, offers, limit) { @works_from(plan, offers, affordable, cargo.quota) }
  } by {
    price_is_part_of_bill(self, estimate.prices, plan)
  }

  // The estimate only counts the lots for what's aboard.
  lightest = if affordable.any(id => @could_need_lots(cargo, id)) {
    light = light_accessories.light_pool(
      @mission, @chains, affordable, cargo.aboard, cargo.quota, offers, limit,
    ) else return :too_heavy
    affordable.filter(id => light.has(id))
  } else {
    affordable.filter(id => estimate.prices[id] == 0 or @is_lot(id))
  }

  found = @find_plan(lightest, cargo.quota, offers)
    else @find_plan(affordable, cargo.quota, offers)
    else return :too_heavy
  setup = @with_lightest_lots(found, cargo, offers)
  if weights.is_light_enough(@mission, setup.plan, limit) { return :fits(setup) }

  extras = setup.plan.filter(id => not lightest.has(id) and not @is_lot(id))
  :turns_on(
    if extras.is_empty() {
      @underestimated(setup.plan, cargo, estimate)
    } else {
      @missing_item(lightest, extras, cargo.quota, offers)
    }
  )
}

fn Search.is_lot(self, id: Size) -> Bool { @mission.items[id].lot is not none }

fn Search.could_need_lots(self, cargo: Cargo, id: Size) -> Bool {
  not @mission.items[id].uses.is_empty() and not cargo.aboard.has(id)
}

// Returns none if all of the cargo's plans are sure to be too heavy. Beyond what's aboard, they
// need lots for it, and one item of each bottleneck, which is counted as must_overspend counts it.
fn Search.estimate(self, cargo: Cargo, offers: [Size], limit: Kg) -> Estimate? {
  claim if result is some(found) { are_prices_for(found.prices, cargo.pool) }
  claim every plan: Plan {
    if @is_in(cargo, plan, offers, limit) {
      result is some(found) and @bill(found.prices, plan) <= found.left
    }
  }

  var estimate = try @estimate_with_lots(cargo, proof_only(offers), limit)
  while estimate.left >= 0 {
    invariant are_prices_for(estimate.prices, cargo.pool)

    // Whatever comes off `left` has also come off every plan's bill.
    invariant every plan: Plan {
      if @is_in(cargo, plan, offers, limit) { @bill(estimate.prices, plan) <= estimate.left }
    }

    free = estimate.prices.filter_map((id, price) => if price == 0 { id } else { none })
    group = @chains.bottleneck(cargo.pool, free, offers) else return estimate
    proof bottleneck_is_needed(self, cargo.pool, offers, group)
    if group.is_empty() { return none }

    spec before = estimate.prices
    cheapest = take_off_cheapest(edit estimate.prices, group)
    prove every plan: Plan {
      if @is_in(cargo, plan, offers, limit) {
        @bill(estimate.prices, plan) <= @bill(before, plan) - cheapest
      }
    } by {
      discount_lowers_bill(self, cargo.pool, group, before, estimate.prices, cheapest, plan, offers)
    }

    estimate.left -= cheapest
    estimate.groups.push(group)
  }

  none
}

// Counts what's aboard, and the lightest lots for it. Its other lots are then free.
fn Search.estimate_with_lots(
  self,
  cargo: Cargo,
  offers: ProofOnly<[Size]>,
  limit: Kg,
) -> Estimate? {
  require tallies.are_single(@mission, cargo.aboard)
  claim if result is some(found) { are_prices_for(found.prices, cargo.pool) }
  claim every plan: Plan {
    if @is_in(cargo, plan, offers, limit) {
      result is some(found) and @bill(found.prices, plan) <= found.left
    }
  }

  var left = limit - weights.weigh(@mission, cargo.aboard)
  var prices = @kgs(cargo.pool, cargo.aboard)
  prove every plan: Plan {
    if @is_in(cargo, plan, offers, limit) { @freight(prices, plan) <= left }
  }

  for consumable in @mission.consumables_used(cargo.aboard) {
    invariant are_prices_for(prices, cargo.pool)
    invariant every plan: Plan {
      if @is_in(cargo, plan, offers, limit) { @freight(prices, plan) <= left }
    }

    prove every plan: Plan {
      if @is_in(cargo, plan, offers, limit) {
        stock.total_wanted(@mission, plan, consumable)
          <= stock.total_in_date(@mission, plan, consumable)
      }
    }

    spec before = prices
    pick = try weights.lightest_lots(@mission, cargo.aboard, consumable, prices, cargo.quota)
    for id in 0..@mission.items.size {
      if prices.has(id) and weights.units_added(@mission, cargo.aboard, consumable, id) > 0 {
        prices[id] = 0
      }
    }

    prove every plan: Plan {
      if @is_in(cargo, plan, offers, limit) {
        @freight(prices, plan) <= @freight(before, plan) - pick.kg
      }
    } by {
      waiver_lowers_freight(self, before, prices, cargo.aboard, consumable, plan)
    }

    left -= pick.kg
  }

  Estimate { left, prices }
}

// What each item in the pool would add to the weight of those aboard.
fn Search.kgs(self, pool: [Size], aboard: [Size]) -> Map<Size, i128> {
  claim @are_kgs(result, pool, aboard)

  var kgs = Map<Size, i128>()
  for id in pool {
    kgs[id] = if aboard.has(id) { 0 } else { weights.added_kg(@mission, id) }
  }

  kgs
}

// find_plan adds the lots that come first, whatever they weigh.
fn Search.with_lightest_lots(self, setup: Setup, cargo: Cargo, offers: [Size]) -> Setup {
  proved require has_all(setup.plan, offers) and has_all(cargo.pool, setup.plan)
  claim @is_drawn_from(result.plan, offers, cargo.pool, cargo.quota)

  chain = setup.plan.filter(id => offers.has(id) or not @is_lot(id))
  kgs = @kgs(cargo.pool, chain)
  var boxes = Tally()
  for consumable in @mission.consumables_used(chain) {
    invariant every lot, count in boxes {
      cargo.pool.has(lot) and count <= boxes_on(cargo.quota, lot)
    }

    pick = weights.lightest_lots(@mission, chain, consumable, kgs, cargo.quota)
      else panic("the plan has enough lots")
    for lot, count in pick.boxes { boxes[lot] = count }
  }

  Setup { ..setup, plan: tallies.spelled_out(boxes.keys() + chain, boxes) }
}

// An item that makes a plan of the lightest items weigh more than was estimated. It's one of
// several from a group, as transformers may be, or else it needs lots that weren't counted.
fn Search.underestimated(self, plan: [Size], cargo: Cargo, estimate: Estimate) -> Size {
  claim plan.has(result)

  repeats =
    estimate.groups.map(group => group.filter(id => plan.has(id))).filter(ids => ids.size > 1)
  repeats.flat_map(ids => ids).max_by(id => weights.added_kg(@mission, id))
    else plan.first_where(id => @shares_our_shortage(cargo, id))
    else panic("any other plan weighs no more than the estimate")
}

// Whether the item uses something that our own equipment is short of, and that nothing aboard uses.
// A load that has it has to make up that shortage too.
fn Search.shares_our_shortage(self, cargo: Cargo, id: Size) -> Bool {
  used = @mission.consumables_used(cargo.aboard)
  @mission.items[id].uses.any(usage => {
    not used.has(usage.consumable)
      and stock.balance(@mission, cargo.aboard, usage.consumable).is_short()
  })
}

// The lightest items only work with some of the extras. This finds one that makes the difference,
// since trying the others both ways would only multiply the work. Outlets are the likeliest.
fn Search.missing_item(
  self,
  lightest: [Size],
  extras: [Size],
  quota: Tally,
  offers: [Size],
) -> Size {
  claim extras.has(result)

  var pool = copy lightest
  likeliest_first = extras.sorted_by(id => not @mission.items[id].gives_power())
  for id in likeliest_first {
    pool.push(id)
    if @find_plan(pool, quota, offers) is not none { return id }
  }

  panic("the plan has only the lightest items and the extras")
}
