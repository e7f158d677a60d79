import random

fn is_affordable(steps: [List<Alternative>], budget: [i128]) -> Bool {
  step = steps.first() else return budget.all(left => left >= 0)
  for choice in step {
    rest = List.filled_by(budget.size, kind => budget[kind] - choice.costs[kind])
    if is_affordable(steps[1..], rest) { return true }
  }

  false
}

test "agrees with trying every choice at every step, whatever the rates" {
  var rng = random.new(1), afforded = 0
  for _ in 0..2000 {
    kinds = rng.between(1, 3)
    steps = List.filled_by(rng.below(7), _ => List.filled_by(rng.between(1, 3), item => {
      Alternative { item, costs: List.filled_by(kinds, _ => i128(rng.between(-2, 4))) }
    }))

    budget = List.filled_by(kinds, _ => i128(rng.between(-1, 4)))
    found = choose(steps, budget, List.filled_by(kinds, _ => Rate(rng.below(4))))
    expect (found is not none) == is_affordable(steps, budget)
    if found is some(items) {
      expect is_affordable(
        List.filled_by(steps.size, at => List.filled(1, steps[at][items[at]])),
        budget,
      )
      afforded += 1
    }
  }

  expect 500 < afforded < 1500  // The draws reach both answers often.
}

test "a step with no choice can't be afforded" { expect choose([[]], [5], [1]) is none }

// Each choice costs 2 of one kind or the other, so no rates show that odd budgets are too small.
test "ways that leave the same budget aren't each tried again" {
  second = each(i128(59), 61)
  step: List<Alternative> = [
    Alternative { item: 0, costs: [2, 0] },
    Alternative { item: 1, costs: [0, 2] },
  ]
  expect (choose(List.filled(60, step), [61, second], [1, 1]) is none) == (second == 59)
}
