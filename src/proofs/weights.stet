// The terms and lemmas behind the claims in weights.stet.
part of weights

pub spec fn new_units(mission: Mission, given: [Size], consumable: Str, id: Int) -> Int {
  claim result >= 0

  if 0 <= id < mission.items.size and not stock.is_counted(mission, given, id) {
    stock.in_date_in(mission.items[id], mission.trip, consumable)
  } else {
    0
  }
}

// What the plan's lots of the consumable add to `given`, among the first `count` items.
spec fn units_of_lots(
  mission: Mission,
  given: [Size],
  consumable: Str,
  plan: [Size],
  count: Int,
) -> Int {
  range_list(0, count)
    .sum(id => if plan.has(id) { new_units(mission, given, consumable, id) } else { 0 })
}

pub spec fn kg_of_lots(
  mission: Mission,
  given: [Size],
  consumable: Str,
  kgs: Map<Size, i128>,
  plan: [Size],
  count: Int,
) -> Int {
  range_list(0, count).sum(id => {
    if plan.has(id) and new_units(mission, given, consumable, id) > 0 {
      kgs.get(id) else 0
    } else {
      0
    }
  })
}

spec fn has_one_as_good(picks: [Pick], units: Int, kg: Int) -> Bool {
  any pick in picks { pick.units >= units and pick.kg <= kg }
}

// For the lots that the plan has among the first `count` items, some pick is as good.
spec fn can_match(
  picks: [Pick],
  mission: Mission,
  given: [Size],
  consumable: Str,
  kgs: Map<Size, i128>,
  plan: [Size],
  count: Int,
) -> Bool {
  has_one_as_good(
    picks,
    units_of_lots(mission, given, consumable, plan, count),
    kg_of_lots(mission, given, consumable, kgs, plan, count),
  )
}

proof fn lots_make_up_the_rest(mission: Mission, given: [Size], consumable: Str, plan: [Size]) {
  require plans.has_all(plan, given)
  claim stock.total_wanted(mission, given, consumable)
    <= stock.total_wanted(mission, plan, consumable)
  claim stock.total_in_date(mission, plan, consumable)
    == stock.total_in_date(mission, given, consumable)
      + units_of_lots(mission, given, consumable, plan, mission.items.size)
}
