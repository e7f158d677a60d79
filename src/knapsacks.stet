// Makes one choice at each of some steps, so that their costs are within a budget of several kinds.
part proofs/knapsacks

// An amount of each kind, of which the first is weight. A cost is negative if it gives some back.
pub type Amounts = List<i128>

pub data Alternative { item: Size, costs: Amounts }

// What a unit of each kind is worth. Any rates give the right answer, and good ones give it sooner.
pub type Rate = Int where it >= 0

pub spec fn amount(amounts: [i128], kind: Int) -> Int { amounts.get(kind) else 0 }

pub spec fn total(picks: [Alternative], kind: Int) -> Int {
  picks.sum(pick => amount(pick.costs, kind))
}

pub spec fn are_picks(steps: [List<Alternative>], picks: [Alternative]) -> Bool {
  picks.size == steps.size and every at in 0..steps.size { steps[at].has(picks[at]) }
}

pub spec fn is_within(picks: [Alternative], budget: [i128]) -> Bool {
  every kind in 0..budget.size { total(picks, kind) <= budget[kind] }
}

pub spec fn can_afford(steps: [List<Alternative>], budget: [i128]) -> Bool {
  any picks: List<Alternative> { are_picks(steps, picks) and is_within(picks, budget) }
}

// Returns the item that's chosen at each step, or none if no choices are within the budget. The
// last step is chosen first, and it's quickest if the steps that have to do with one kind are
// together.
pub fn choose(steps: [List<Alternative>], budget: [i128], rates: [Rate]) -> List<Size>? {
  require rates.size == budget.size
  claim if result is none { not can_afford(steps, budget) }

  zeros = budget.map(_ => i128(0))
  var all_bounds: List<Bounds> = [Bounds { least: zeros, most: zeros, cheapest: 0 }]
  for at, step in steps {
    if step.is_empty() { return none }
    all_bounds.push(all_bounds[at].with_step(step, rates, proof_only(steps[..at])))
  }

  var dead_ends = DeadEnds()
  choose_within(steps, steps.size, budget, rates, all_bounds, edit dead_ends)
}

// A step's choices are tried in order, and this one usually finds a way soonest.
pub fn cheapest_first(choices: [Alternative], rates: [Rate]) -> List<Alternative> {
  claim every choice in choices { result.has(choice) }

  choices.sorted_by(choice => worth(choice.costs, rates))
}

// The least and the most that some steps can cost of each kind, and the least that it can be worth.
data Bounds { least: Amounts, most: Amounts, cheapest: i128 }

fn Bounds.with_step(
  self,
  step: [Alternative],
  rates: [Rate],
  before: ProofOnly<[List<Alternative>]>,
) -> Bounds {
  proved require @hold_for(before, rates) and step.size > 0
  claim every steps: List<List<Alternative>> {
    if steps.size == before.size + 1
        and steps[..before.size] == before
        and steps[before.size] == step {
      result.hold_for(steps, rates)
    }
  }

  var least = copy @least, most = copy @most
  for kind in 0..rates.size {
    invariant least.size == rates.size and most.size == rates.size
    invariant every other in kind..rates.size {
      least[other] == @least[other] and most[other] == @most[other]
    }

    invariant every done in 0..kind {
      every choice in step {
        least[done] - @least[done] <= amount(choice.costs, done) <= most[done] - @most[done]
      }
    }

    costs = step.map(choice => choice.costs[kind])
    least[kind] += costs.min() else panic("the step has a choice")
    most[kind] += costs.max() else panic("the step has a choice")
  }

  cheapest =
    step.map(choice => worth(choice.costs, rates)).min() else panic("the step has a choice")
  Bounds { least, most, cheapest: @cheapest + cheapest }
}

fn worth(amounts: [i128], rates: [Rate]) -> i128 {
  claim result == worth_of(amounts, rates, rates.size)

  var sum: i128 = 0
  for kind, rate in rates {
    invariant sum == worth_of(amounts, rates, kind)

    sum += amounts[kind] * rate
  }

  sum
}

// The last budget that was too small for the first few steps, by their number and by all of that
// budget but its weight.
type DeadEnds = Map<(Size, Amounts), Amounts>

// Chooses for the first `count` steps.
fn choose_within(
  steps: [List<Alternative>],
  count: Size,
  budget: [i128],
  rates: [Rate],
  all_bounds: [Bounds],
  edit dead_ends: DeadEnds,
) -> List<Size>? {
  proved require count <= steps.size
    and all_bounds.size == steps.size + 1
    and budget.size == rates.size
  proved require are_bounds(all_bounds, steps, rates)
    and are_dead_ends(dead_ends, steps, rates.size)
  claim are_dead_ends(dead_ends, steps, rates.size)
  claim if result is none { not can_afford(steps[..count], budget) }
  decreases count

  bounds = all_bounds[count]
  if not covers(budget, bounds.least) { return none }

  // What the steps couldn't spend is no use to them. So a kind that they're done with is forgotten,
  // and its surplus doesn't hide a lack of the rest.
  left = List.filled_by(budget.size, kind => min(budget[kind], bounds.most[kind]))
  if worth(left, rates) < bounds.cheapest {
    proof picks_are_worth_less(steps[..count], bounds, budget, left, rates)
    return none
  }

  if count == 0 { return List<Size>() }

  key = (count, copy left[1..])
  if dead_ends.get(key) is some(known) and covers(known, left) { return none }

  choices = steps[count - 1]
  for done, choice in choices {
    invariant every each in choices[..done] { leads_nowhere(steps[..count - 1], each, left) }

    rest = List.filled_by(left.size, kind => left[kind] - choice.costs[kind])

    // allow(deep-input): It only goes as deep as one plan has accessories and lots.
    if choose_within(steps, count - 1, rest, rates, all_bounds, edit dead_ends) is some(items) {
      return items + [choice.item]
    }
  }

  proof no_choice_is_left(steps[..count], left)
  dead_ends[key] = left
  none
}

fn covers(budget: [i128], costs: [i128]) -> Bool {
  claim if budget.size == costs.size {
    result == every kind in 0..costs.size { costs[kind] <= budget[kind] }
  }

  for kind, cost in costs {
    if cost > budget[kind] { return false }
  }

  true
}
