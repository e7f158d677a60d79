// Weighs a load's accessories together with the boxes that they'd use. A lighter make may use more,
// and a box may serve several, so neither can be chosen by itself. It leaves power aside.
part proofs/light_accessories

import ./chains { Chains, are_apart }
import ./knapsacks { Amounts, Alternative, Rate }
import ../missions { Kg, Mission }
import ./plans { Plan, has_all }
import ./questions { Question }
import ./stock
import ./tallies { Tally, boxes_in, boxes_on, keeps_to }
import ./weights

// The kinds of cost are weight, and then each of `consumables`. What's in hand or `aboard` is
// already paid for.
data Scales { mission: read Mission, aboard: [Size], consumables: [Text] }

// Returns a part of the pool that's light enough, with the boxes for it, and has one provider of
// each need that it counted. Returns none if all plans with what's aboard are sure to be too heavy.
pub fn light_pool(
  mission: Mission,
  chains: Chains,
  question: Question,
  aboard: [Size],
) -> List<Size>? {
  require tallies.are_single(mission, aboard)
  proved require chains.describes(mission.items)
  claim if result is none {
    every plan: Plan {
      not (question.is_met(mission, plan) and has_all(plan, aboard))
    }
  }

  Question { offers, pool, quota, .. } = question
  limit = question.most_kg()
  consumables = mission.consumables_used(pool)
  scales = Scales { mission, aboard, consumables }
  lots = Set.of(pool).keys().filter(id => stock.is_lot(mission, id))
  free = pool.filter(id => stock.is_lot(mission, id) or scales.costs(id, 1).all(cost => cost == 0))
  needed = try chains.needed_groups(proof_only(mission), pool, free, offers)

  groups = scales.in_order(needed, lots, proof_only(free))
  budget = scales.budget(limit)
  rates = scales.rates(needed, lots, quota, budget)
  var steps = List<List<Alternative>>()
  for at, group in groups {
    invariant steps.size == at
      and every done in 0..at { scales.are_choices(steps[done], groups[done], quota) }

    steps.push(scales.choices(group, quota, rates))
  }

  prove every plan: Plan {
    if question.is_met(mission, plan) and has_all(plan, aboard) {
      knapsacks.can_afford(steps, budget)
    }
  } by {
    plan_is_within_budget(scales, plan, budget, limit)
    prove every id in plan { scales.fewest(id) == 1 or lots.has(id) }
    prove every lot in lots { scales.fewest(lot) == 0 }
    prove every group in needed {
      any id in group { plan.has(id) }
    }

    plan_has_groups(scales, plan, needed, lots, groups)
    plan_makes_picks(scales, plan, groups, steps, quota, budget)
  }

  free + try knapsacks.choose(steps, budget, rates)
}

// What this many of the item would add to the load. A lot's cost in its own consumable is negative.
fn Scales.costs(self, id: Size, boxes: Int) -> Amounts {
  claim @are_costs(result, id, boxes)

  item = @mission.items[id]
  count = if item.source.is_in_hand or @aboard.has(id) { 0 } else { boxes }
  var costs: Amounts = [i128(weights.added_kg(@mission, id)) * count]
  for done, consumable in @consumables {
    invariant costs.size == done + 1
      and every kind, cost in costs { cost == @cost(id, kind) * boxes }

    wanted = stock.units_wanted(item, @mission.trip, consumable)
    costs.push((wanted - weights.units_added(@mission, @aboard, consumable, id)) * count)
  }

  costs
}

// One of the group's items, or any number of a lot's boxes.
fn Scales.choices(self, group: [Size], quota: Tally, rates: [Rate]) -> List<Alternative> {
  claim @are_choices(result, group, quota)

  var choices = List<Alternative>()
  for done, item in group {
    var boxes = if stock.is_lot(@mission, item) { 0 } else { 1 }
    while boxes <= boxes_on(quota, item) {
      invariant @are_choices(choices, group[..done], quota)
      invariant every fewer in @fewest(item)..boxes { @has_choice(choices, item, fewer) }

      choices.push(Alternative { item, costs: @costs(item, boxes) })
      boxes += 1
    }
  }

  knapsacks.cheapest_first(choices, rates)
}

// What's left of each kind. Our own equipment's shortage only has to be made up by a load that uses
// that consumable, so it isn't counted unless something aboard does.
fn Scales.budget(self, limit: Kg) -> Amounts {
  claim result.size == @consumables.size + 1
    and every kind, left in result { left == @left(kind, limit) }

  var budget: Amounts = [limit - weights.weigh(@mission, @aboard)]
  for done, consumable in @consumables {
    invariant budget.size == done + 1 and every kind, left in budget { left == @left(kind, limit) }

    count = stock.balance(@mission, @aboard, consumable)
    is_used = @aboard.any(id => @mission.items[id].uses_up(consumable))
    spare = count.in_date - count.wanted
    budget.push(if is_used { spare } else { max(spare, 0) })
  }

  budget
}

// The needed groups, and each lot as a group of its own. They're chosen from the end, so this has a
// consumable's lots chosen just after the last accessory that uses it.
fn Scales.in_order(
  self,
  needed: [List<Size>],
  lots: [Size],
  free: ProofOnly<[Size]>,
) -> List<List<Size>> {
  proved require are_apart(needed, free) and lots.all_distinct(id => id) and has_all(free, lots)
  claim are_apart(result, []) and every lot in lots { result.has([lot]) }
  claim every group in result {
    needed.has(group) or any lot in lots { group == [lot] }
  }

  var groups = copy needed
  for done, lot in lots {
    invariant every id: Size {
      groups.count(group => group.has(id))
        <= if free.has(id) and not lots[..done].has(id) { 0 } else { 1 }
    }

    groups.push([lot])
  }

  groups.sort_by(group => (-@first_kind(group), not stock.is_lot(@mission, group[0])))
  groups
}

// The first consumable that one of these items uses or holds.
fn Scales.first_kind(self, group: [Size]) -> Int {
  @consumables.find_where(consumable => group.any(id => {
    item = @mission.items[id]
    item.uses_up(consumable) or item.lot?.consumable == consumable
  })) else 0
}

// Rates are whole numbers, so a kilogram is worth many. The highest keeps a worth within an i128.
const kg_rate = 1 << 16
const highest_rate = 1 << 26

// A unit is worth what it weighs in the last lot that an average choice of accessories would need,
// if the lightest lots were bought first.
fn Scales.rates(
  self,
  needed: [List<Size>],
  lots: [Size],
  quota: Tally,
  budget: [i128],
) -> List<Rate> {
  makes = needed.map(group => group.map(id => @costs(id, 1)))
  boxes = lots.map(lot => (@costs(lot, 1), boxes_on(quota, lot)))
  List.filled_by(budget.size, kind => {
    if kind == 0 { return Rate(kg_rate) }

    var missing = makes.sum(group => group.sum(costs => costs[kind]) / group.size) - budget[kind]
    var rate: i128 = 0
    stocks = boxes
      .filter(((box, _)) => box[kind] < 0)
      .map(((box, count)) => (box[0] * kg_rate / -box[kind], -box[kind] * count))
    for (its_rate, units) in stocks.sorted() {
      if missing > 0 { rate = its_rate }
      missing -= units
    }

    Rate(min(rate, highest_rate))
  })
}
