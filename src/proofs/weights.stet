// The terms and lemmas behind the claims in weights.stet.
part of weights

pub spec fn new_units(mission: Mission, given: [Size], consumable: Str, id: Int) -> Int {
  claim result >= 0

  if 0 <= id < mission.items.size and not stock.is_counted(mission, given, id) {
    stock.in_date_in(mission.items[id], mission.trip, consumable)
  } else {
    0
  }
}

// What the plan's lots of the consumable add to `given`, among the first `count` items.
spec fn units_of_lots(
  mission: Mission,
  given: [Size],
  consumable: Str,
  plan: [Size],
  count: Int,
) -> Int {
  range_list(0, count).sum(id => if plan.has(id) {
    new_units(mission, given, consumable, id) * boxes_in(mission, plan, id)
  } else {
    0
  })
}

pub spec fn kg_of_lots(
  mission: Mission,
  given: [Size],
  consumable: Str,
  kgs: Map<Size, i128>,
  plan: [Size],
  count: Int,
) -> Int {
  range_list(0, count).sum(id => {
    if plan.has(id) and new_units(mission, given, consumable, id) > 0 {
      (kgs.get(id) else 0) * boxes_in(mission, plan, id)
    } else {
      0
    }
  })
}

// Units beyond those that are missing are worth nothing.
spec fn has_one_as_good(hauls: [Haul], units: Int, kg: Int, missing: Int) -> Bool {
  any haul in hauls { haul.units >= min(units, missing) and haul.kg <= kg }
}

spec fn matches_all(hauls: [Haul], others: [Haul], missing: Int) -> Bool {
  every other in others { has_one_as_good(hauls, other.units, other.kg, missing) }
}

// For each of the others with up to `most` more boxes, one of the hauls is as good.
spec fn can_match(hauls: [Haul], others: [Haul], box: Haul, most: Int, missing: Int) -> Bool {
  every other in others {
    every boxes in 0..=most {
      has_one_as_good(hauls, other.units + box.units * boxes, other.kg + box.kg * boxes, missing)
    }
  }
}

proof fn one_more_lot(
  mission: Mission,
  given: [Size],
  consumable: Str,
  kgs: Map<Size, i128>,
  plan: [Size],
  id: Size,
  before: [Haul],
  after: [Haul],
  box: Haul,
  most: Int,
  missing: Int,
) {
  spec units = units_of_lots(mission, given, consumable, plan, id)
  spec kg = kg_of_lots(mission, given, consumable, kgs, plan, id)

  require box.units == new_units(mission, given, consumable, id) > 0, kgs.get(id) == box.kg
  require boxes_in(mission, plan, id) <= most, can_match(after, before, box, most, missing)
  require has_one_as_good(before, units, kg, missing)

  claim has_one_as_good(
    after,
    units_of_lots(mission, given, consumable, plan, id + 1),
    kg_of_lots(mission, given, consumable, kgs, plan, id + 1),
    missing,
  )

  boxes = if plan.has(id) { boxes_in(mission, plan, id) } else { 0 }
  prove units_of_lots(mission, given, consumable, plan, id + 1) == units + box.units * boxes
  prove kg_of_lots(mission, given, consumable, kgs, plan, id + 1) == kg + box.kg * boxes
  prove every haul in before {
    has_one_as_good(after, haul.units + box.units * boxes, haul.kg + box.kg * boxes, missing)
  }
}

proof fn lots_make_up_the_rest(mission: Mission, given: [Size], consumable: Str, plan: [Size]) {
  require plans.has_all(plan, given)
  require every id in given {
    id < mission.items.size and mission.items[id].available is none
  }

  claim stock.total_wanted(mission, given, consumable)
    <= stock.total_wanted(mission, plan, consumable)
  claim stock.total_in_date(mission, plan, consumable)
    == stock.total_in_date(mission, given, consumable)
      + units_of_lots(mission, given, consumable, plan, mission.items.size)
}
