// The terms and lemmas behind the claims in light_accessories.stet. The idea is that a plan makes a
// choice from each group, and that nothing else in it can have a negative cost.
part of light_accessories

// What one of the item, or one box of it, adds to the load.
spec fn Scales.cost(self, id: Int, kind: Int) -> Int {
  item = @mission.items.get(id) else return 0
  if stock.is_counted(@mission, @aboard, id) { return 0 }
  consumable = @consumables.get(kind - 1) else return weights.kg_of(@mission, id)
  stock.wanted_by(item, @mission.trip, consumable)
    - stock.in_date_in(item, @mission.trip, consumable)
}

spec fn Scales.are_costs(self, costs: [i128], id: Int, boxes: Int) -> Bool {
  costs.size == @consumables.size + 1
    and every kind, cost in costs { cost == @cost(id, kind) * boxes }
}

spec fn Scales.fewest(self, id: Int) -> Int {
  if @mission.items.get(id) is some(item) and item.lot is not none { 0 } else { 1 }
}

spec fn Scales.has_choice(self, choices: [Alternative], id: Int, boxes: Int) -> Bool {
  any choice in choices { @are_costs(choice.costs, id, boxes) }
}

spec fn Scales.are_choices(self, choices: [Alternative], group: [Size], quota: Tally) -> Bool {
  every id in group {
    every boxes in @fewest(id)..=boxes_on(quota, id) { @has_choice(choices, id, boxes) }
  }
}

spec fn Scales.is_used(self, ids: [Size], consumable: Str) -> Bool {
  any id in ids {
    id < @mission.items.size and stock.is_user(@mission.items[id], consumable)
  }
}

spec fn Scales.left(self, kind: Int, limit: Int) -> Int {
  consumable = @consumables.get(kind - 1) else return limit - weights.weight_of(@mission, @aboard)
  spare = stock.total_in_date(@mission, @aboard, consumable)
    - stock.total_wanted(@mission, @aboard, consumable)
  if @is_used(@aboard, consumable) { spare } else { max(spare, 0) }
}

spec fn Scales.boxes(self, plan: [Size], id: Int) -> Int {
  if plan.has(id) { boxes_in(@mission, plan, id) } else { 0 }
}

spec fn Scales.spent_on(self, plan: [Size], id: Int, kind: Int) -> Int {
  @cost(id, kind) * @boxes(plan, id)
}

// What the plan spends, apart from on the items that are `picked`.
spec fn Scales.spent(self, plan: [Size], picked: [Size], kind: Int) -> Int {
  range_list(0, @mission.items.size)
    .sum(id => if picked.has(id) { 0 } else { @spent_on(plan, id, kind) })
}

proof fn weight_is_spent(scales: Scales, plan: [Size]) {
  spec mission = scales.mission

  require has_all(plan, scales.aboard)
  require every id in scales.aboard {
    id < mission.items.size and mission.items[id].available is none
  }

  claim scales.spent(plan, [], 0)
    == weights.weight_of(mission, plan) - weights.weight_of(mission, scales.aboard)
}

proof fn units_are_spent(scales: Scales, plan: [Size], kind: Int) {
  spec mission = scales.mission

  require 1 <= kind <= scales.consumables.size, has_all(plan, scales.aboard)
  require every id in scales.aboard {
    id < mission.items.size and mission.items[id].available is none
  }

  spec consumable = scales.consumables[kind - 1]
  spec more_wanted = stock.total_wanted(mission, plan, consumable)
    - stock.total_wanted(mission, scales.aboard, consumable)
  spec more_in_date = stock.total_in_date(mission, plan, consumable)
    - stock.total_in_date(mission, scales.aboard, consumable)
  claim scales.spent(plan, [], kind) == more_wanted - more_in_date
  claim more_in_date >= 0 and (more_wanted == 0 or scales.is_used(plan, consumable))

  prove every id, item in mission.items {
    scales.spent_on(plan, id, kind)
      == if plan.has(id) and not stock.is_counted(mission, scales.aboard, id) {
        stock.wanted_by(item, mission.trip, consumable)
          - stock.in_date_in(item, mission.trip, consumable) * boxes_in(mission, plan, id)
      } else {
        0
      }
  } by {
    cases item.lot is none
  }
}

proof fn plan_is_within_budget(scales: Scales, plan: [Size], budget: [i128], limit: Kg) {
  spec mission = scales.mission

  require has_all(plan, scales.aboard),
    plans.is_stocked(mission, plan),
    weights.is_within(mission, plan, limit)
  require every id in scales.aboard {
    id < mission.items.size and mission.items[id].available is none
  }

  require budget.size == scales.consumables.size + 1,
    every kind, left in budget { left == scales.left(kind, limit) }

  claim every kind, left in budget { scales.spent(plan, [], kind) <= left }

  prove every kind, left in budget { scales.spent(plan, [], kind) <= left } by {
    if kind == 0 { weight_is_spent(scales, plan) } else { units_are_spent(scales, plan, kind) }
  }
}

// The plan has one of each group, unless that's a lot by itself, and each of its lots is in one.
spec fn Scales.are_groups_for(self, plan: [Size], groups: [List<Size>], picked: [Size]) -> Bool {
  are_apart(groups, picked)
    and (every group in groups {
      any id in group { @can_stand_for_group(plan, id) }
    })
    and every id in plan { @fewest(id) == 1 or picked.has(id) or groups.has([id]) }
}

spec fn Scales.can_stand_for_group(self, plan: [Size], id: Int) -> Bool {
  0 <= id < @mission.items.size and (plan.has(id) or @fewest(id) == 0)
}

proof fn plan_has_groups(
  scales: Scales,
  plan: [Size],
  needed: [List<Size>],
  lots: [Size],
  groups: [List<Size>],
) {
  require plans.is_in_mission(scales.mission, plan), are_apart(groups, [])
  require every group in needed {
    any id in group { plan.has(id) }
  }

  require every id in plan { scales.fewest(id) == 1 or lots.has(id) }
  require every lot in lots { scales.fewest(lot) == 0 and groups.has([lot]) }
  require every group in groups {
    needed.has(group) or any lot in lots { group == [lot] }
  }

  claim scales.are_groups_for(plan, groups, [])
}

proof fn one_group_fewer(
  scales: Scales,
  plan: [Size],
  groups: [List<Size>],
  picked: [Size],
  id: Size,
) {
  require scales.are_groups_for(plan, groups, picked),
    groups.size > 0,
    groups[groups.size - 1].has(id)
  claim not picked.has(id) and scales.are_groups_for(plan, groups[..groups.size - 1], picked + [id])
}

// The choice costs just what the plan spends on one item of the group.
spec fn Scales.is_pick(self, plan: [Size], group: [Size], choice: Alternative) -> Bool {
  any id in group {
    @can_stand_for_group(plan, id) and @are_costs(choice.costs, id, @boxes(plan, id))
  }
}

proof fn group_has_pick(
  scales: Scales,
  plan: [Size],
  group: [Size],
  choices: [Alternative],
  quota: Tally,
) {
  require scales.are_choices(choices, group, quota), keeps_to(scales.mission, plan, quota)
  require any id in group { scales.can_stand_for_group(plan, id) }
  claim any choice in choices { scales.is_pick(plan, group, choice) }

  if group.first_where(each => scales.can_stand_for_group(plan, each)) is some(id) {
    prove scales.has_choice(choices, id, scales.boxes(plan, id))
  }
}

proof fn one_more_picked(scales: Scales, plan: [Size], picked: [Size], id: Size, kind: Int) {
  require id < scales.mission.items.size, not picked.has(id)
  claim scales.spent(plan, picked, kind)
    == scales.spent(plan, picked + [id], kind) + scales.spent_on(plan, id, kind)

  sum_differs_at(
    range_list(0, scales.mission.items.size),
    id,
    each => if picked.has(each) { 0 } else { scales.spent_on(plan, each, kind) },
    each => if (picked + [id]).has(each) { 0 } else { scales.spent_on(plan, each, kind) },
  )
}

proof fn only_lots_give_back(scales: Scales, plan: [Size], picked: [Size], kind: Int) {
  require every id in plan { scales.fewest(id) == 1 or picked.has(id) }
  claim scales.spent(plan, picked, kind) >= 0

  prove every id in 0..scales.mission.items.size {
    picked.has(id) or scales.spent_on(plan, id, kind) >= 0
  }
}

proof fn picks_cost_no_more(
  scales: Scales,
  plan: [Size],
  groups: [List<Size>],
  picks: [Alternative],
  picked: [Size],
  kind: Int,
) {
  require scales.are_groups_for(plan, groups, picked), 0 <= kind <= scales.consumables.size
  require picks.size == groups.size,
    every at, group in groups { scales.is_pick(plan, group, picks[at]) }
  claim knapsacks.total(picks, kind) <= scales.spent(plan, picked, kind)
  decreases groups.size

  if groups.last() is some(group) {
    last = groups.size - 1
    if group.first_where(
      each => scales.can_stand_for_group(plan, each)
        and scales.are_costs(picks[last].costs, each, scales.boxes(plan, each))
    ) is some(id) {
      one_group_fewer(scales, plan, groups, picked, id)
      one_more_picked(scales, plan, picked, id, kind)
      picks_cost_no_more(scales, plan, groups[..last], picks[..last], picked + [id], kind)
    }
  } else {
    only_lots_give_back(scales, plan, picked, kind)
  }
}

spec fn Scales.pick(
  self,
  plan: [Size],
  groups: [List<Size>],
  steps: [List<Alternative>],
  at: Int,
) -> Alternative {
  if groups.get(at) is some(group)
      and steps.get(at) is some(step)
      and step.first_where(choice => @is_pick(plan, group, choice)) is some(found) {
    found
  } else {
    Alternative { item: 0, costs: [] }
  }
}

proof fn plan_makes_picks(
  scales: Scales,
  plan: [Size],
  groups: [List<Size>],
  steps: [List<Alternative>],
  quota: Tally,
  budget: [i128],
) {
  require scales.are_groups_for(plan, groups, []), keeps_to(scales.mission, plan, quota)
  require steps.size == groups.size <= Size.max_items()
  require every at, group in groups { scales.are_choices(steps[at], group, quota) }
  require budget.size == scales.consumables.size + 1,
    every kind, left in budget { scales.spent(plan, [], kind) <= left }
  claim knapsacks.can_afford(steps, budget)

  picks = range_list(0, groups.size).map(at => scales.pick(plan, groups, steps, at))
  prove every at, group in groups {
    steps[at].has(picks[at]) and scales.is_pick(plan, group, picks[at])
  } by {
    group_has_pick(scales, plan, group, steps[at], quota)
  }

  prove every kind, left in budget { knapsacks.total(picks, kind) <= left } by {
    picks_cost_no_more(scales, plan, groups, picks, [], kind)
  }
}
