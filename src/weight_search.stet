// Looks for a plan that's within a limit on weight. find_at_any_weight knows nothing of that, so
// this asks it about pools of the lightest items, and tries an item both in and out where that
// isn't enough.
part of search

// The plans that meet the question, and have every item in `aboard`.
data Cargo { question: Question, aboard: List<Size> }

// `turns_on` has an item that has to be tried both aboard and left out.
type Weighing = fits(Setup) | too_heavy | turns_on(Size)

// The question has to have a limit. Returns none if no plan meets it.
fn Search.find_light_plan(self, question: Question) -> Setup? {
  claim if result is none {
    every plan: Plan { not question.is_met(@mission, plan) }
  }

  claim if result is some(setup) { question.admits(@mission, setup.plan) }

  var pending: List<Cargo> = [Cargo { question, aboard: question.offers }]
  spec whole = pending[0]
  while pending.pop() is some(cargo) {
    invariant every each in pending { is_part_of(each, whole) }
    invariant every plan: Plan {
      if question.is_met(@mission, plan) {
        any each in pending { @has_a_plan(each) }
      }
    }

    match @weigh_up(cargo) {
      :fits(setup) => return setup
      :too_heavy => {}
      :turns_on(item) => {
        (taken, refused) = @split_cargo(cargo, item)
        pending.push(refused)
        pending.push(taken)
      }
    }
  }

  none
}

// Returns the cargo that has the item aboard, and the one that has neither it nor any further copy
// of it. A plan that has such a copy is lost, but the first cargo has one that's just as good.
fn Search.split_cargo(self, cargo: Cargo, item: Size) -> (Cargo, Cargo) {
  proved require cargo.question.pool.has(item) and has_all(cargo.aboard, cargo.question.offers)
  claim is_part_of(result.0, cargo) and is_part_of(result.1, cargo)
  claim if @has_a_plan(cargo) { @has_a_plan(result.0) or @has_a_plan(result.1) }

  spares = @spare_copies(cargo, item)
  others = cargo.question.pool.filter(id => id != item and not spares.has(id))
  taken = Cargo { ..cargo, aboard: cargo.aboard + [item] }
  refused = Cargo { ..cargo, question: cargo.question.with_pool(others) }
  prove every plan: Plan {
    if @is_in(cargo, plan) { @has_a_plan(taken) or @is_in(refused, plan) }
  } by {
    if plan.has(item) {
      prove @is_in(taken, plan)
    } else if spares.first_where(id => plan.has(id)) is some(spare) {
      item_replaces_copy(self, cargo, taken, plan, item, spare)
    }
  }

  (taken, refused)
}

// The item's copies that are in the pool, and aren't aboard.
fn Search.spare_copies(self, cargo: Cargo, item: Size) -> List<Size> {
  claim every id in result {
    cargo.question.pool.has(id)
      and not cargo.aboard.has(id)
      and identical_items.are_alike(@mission, item, id)
  }

  cargo.question.pool.filter(
    id => identical_items.are_copies(@mission, item, id) and not cargo.aboard.has(id)
  )
}

// Tries the cargo's lightest items first, and then all that it could afford.
fn Search.weigh_up(self, cargo: Cargo) -> Weighing {
  claim if result is :too_heavy {
    every plan: Plan { not @is_in(cargo, plan) }
  }

  claim if result is :fits(setup) { cargo.question.admits(@mission, setup.plan) }
  claim if result is :turns_on(item) { cargo.question.pool.has(item) }

  estimate = @estimate(cargo) else return :too_heavy
  if @next_transformer(cargo) is some(spare) { return :turns_on(spare) }

  affordable = @affordable_part(cargo, estimate)
  lightest = @lightest_part(affordable, cargo.aboard, estimate) else return :too_heavy
  found = @find_at_any_weight(lightest) else @find_at_any_weight(affordable) else return :too_heavy
  setup = @with_lightest_lots(found, cargo.question)
  if weights.is_light_enough(@mission, setup.plan, cargo.question.limit) { return :fits(setup) }

  extras = setup.plan.filter(id => not lightest.pool.has(id) and not stock.is_lot(@mission, id))
  if extras.is_empty() {
    return :turns_on(@underestimated(setup.plan, cargo, estimate))
  }

  :turns_on(@missing_item(lightest, extras))
}

// Once one transformer of a make is aboard, their number is settled first, from the most down.
// Counting up would take a search for each that's too few, at every step.
fn Search.next_transformer(self, cargo: Cargo) -> Size? {
  claim if result is some(spare) { cargo.question.pool.has(spare) }

  for id in cargo.aboard {
    if cargo.question.offers.has(id) or not @mission.items[id].gives_power() { continue }
    if @spare_copies(cargo, id).first() is some(spare) { return spare }
  }

  none
}

// The lightest items only work with some of the extras. This finds one that makes the difference,
// since trying the others both ways would only multiply the work. Outlets are the likeliest.
fn Search.missing_item(self, lightest: Question, extras: [Size]) -> Size {
  claim extras.has(result)

  var wider = copy lightest
  likeliest_first = extras.sorted_by(id => not @mission.items[id].gives_power())
  for id in likeliest_first {
    wider.pool.push(id)
    if @find_at_any_weight(wider) is not none { return id }
  }

  panic("the plan has only the lightest items and the extras")
}
