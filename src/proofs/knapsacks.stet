// The terms and lemmas behind the claims in knapsacks.stet.
part of knapsacks

// What the first few kinds of these amounts are worth.
spec fn worth_of(amounts: [i128], rates: [Rate], kinds: Int) -> Int {
  range_list(0, kinds).sum(kind => amount(amounts, kind) * (rates.get(kind) else 0))
}

spec fn Bounds.has(self, picks: [Alternative], rates: [Rate]) -> Bool {
  @cheapest <= picks.sum(pick => worth_of(pick.costs, rates, rates.size))
    and every kind in 0..rates.size {
      amount(@least, kind) <= total(picks, kind) <= amount(@most, kind)
    }
}

spec fn Bounds.hold_for(self, steps: [List<Alternative>], rates: [Rate]) -> Bool {
  @least.size == rates.size and @most.size == rates.size and every picks: List<Alternative> {
    if are_picks(steps, picks) { @has(picks, rates) }
  }
}

// Each of the bounds is for the steps before its position.
spec fn are_bounds(all_bounds: [Bounds], steps: [List<Alternative>], rates: [Rate]) -> Bool {
  every at, bounds in all_bounds { at <= steps.size and bounds.hold_for(steps[..at], rates) }
}

spec fn are_dead_ends(dead_ends: DeadEnds, steps: [List<Alternative>], kinds: Int) -> Bool {
  every key, budget in dead_ends {
    key.0 <= steps.size and budget.size == kinds and not can_afford(steps[..key.0], budget)
  }
}

// The earlier steps can't be afforded with what this choice would leave.
spec fn leads_nowhere(earlier: [List<Alternative>], choice: Alternative, budget: [i128]) -> Bool {
  every picks: List<Alternative> {
    not (are_picks(earlier, picks) and every kind in 0..budget.size {
      total(picks, kind) + amount(choice.costs, kind) <= budget[kind]
    })
  }
}

proof fn no_choice_is_left(steps: [List<Alternative>], budget: [i128]) {
  require steps.size > 0

  spec last = steps.size - 1

  require every choice in steps[last] { leads_nowhere(steps[..last], choice, budget) }

  claim not can_afford(steps, budget)

  prove every picks: List<Alternative> {
    if are_picks(steps, picks) { not is_within(picks, budget) }
  } by {
    prove are_picks(steps[..last], picks[..last])
      and leads_nowhere(steps[..last], picks[last], budget)
  }
}

proof fn worth_adds_up(picks: [Alternative], budget: [i128], rates: [Rate], kinds: Int) {
  require is_within(picks, budget), 0 <= kinds <= budget.size, budget.size == rates.size
  claim picks.sum(pick => worth_of(pick.costs, rates, kinds)) <= worth_of(budget, rates, kinds)
  decreases kinds

  if kinds > 0 {
    kind = kinds - 1
    worth_adds_up(picks, budget, rates, kind)
    one_more_kind(picks, rates, kind)
  }
}

proof fn one_more_kind(picks: [Alternative], rates: [Rate], kind: Int) {
  require 0 <= kind < rates.size
  claim picks.sum(pick => worth_of(pick.costs, rates, kind + 1))
    == picks.sum(pick => worth_of(pick.costs, rates, kind)) + total(picks, kind) * rates[kind]
  decreases picks.size

  if picks.size > 0 { one_more_kind(picks[..picks.size - 1], rates, kind) }
}

// `left` is the budget, less what the steps couldn't spend.
proof fn picks_are_worth_less(
  steps: [List<Alternative>],
  bounds: Bounds,
  budget: [i128],
  left: [i128],
  rates: [Rate],
) {
  require bounds.hold_for(steps, rates), budget.size == rates.size, left.size == rates.size
  require every kind in 0..left.size { left[kind] == min(budget[kind], bounds.most[kind]) }
  claim if can_afford(steps, budget) { bounds.cheapest <= worth_of(left, rates, rates.size) }

  prove every picks: List<Alternative> {
    if are_picks(steps, picks) and is_within(picks, budget) {
      bounds.cheapest <= worth_of(left, rates, rates.size)
    }
  } by {
    worth_adds_up(picks, left, rates, rates.size)
  }
}
