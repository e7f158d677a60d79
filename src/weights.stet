// What a plan weighs, and the lightest lots that would stock it. Totals are i128s, so any Int is a
// safe weight.
part proofs/weights

import ../missions { Boxes, Kg, Mission }
import ./plans { Plan }
import ./stock
import ./tallies { Tally, boxes_in, boxes_on, count_boxes, keeps_to }

// What's on site or in the shipment adds nothing. Nor does an item that gives no weight, which a
// mission only allows if there's no limit.
pub spec fn kg_of(mission: Mission, id: Int) -> Int {
  claim result >= 0

  if mission.items.get(id) is some(item) and item.source is :offer | :catalog {
    item.kg else 0
  } else {
    0
  }
}

// Each item, and each box of a lot, counts once, however many others it serves.
pub spec fn weight_of(mission: Mission, plan: [Size]) -> Int {
  range_list(0, mission.items.size)
    .sum(id => if plan.has(id) { kg_of(mission, id) * boxes_in(mission, plan, id) } else { 0 })
}

pub spec fn is_within(mission: Mission, plan: [Size], limit: Kg?) -> Bool {
  if limit is some(most) { weight_of(mission, plan) <= most }
}

pub fn added_kg(mission: Mission, id: Size) -> Kg {
  claim result == kg_of(mission, id)

  item = mission.items[id]
  if item.source.is_in_hand { 0 } else { item.kg else 0 }
}

pub fn weigh(mission: Mission, plan: [Size]) -> i128 {
  claim result == weight_of(mission, plan)

  var total: i128 = 0
  for id in 0..mission.items.size {
    if plan.has(id) {
      total += i128(added_kg(mission, id)) * count_boxes(mission, plan, id)
    }
  }

  total
}

pub fn is_light_enough(mission: Mission, plan: [Size], limit: Kg?) -> Bool {
  claim result == is_within(mission, plan, limit)

  most = limit else return true
  weigh(mission, plan) <= most
}

// What some boxes of one consumable hold and weigh.
data Haul { units: i128 = 0, kg: i128 = 0 }

// A lot whose boxes were tried with each of the hauls from the lots before it.
data Step { lot: Size, box: Haul, before: List<Haul> }

// How many boxes to take of each of some lots, and what they weigh.
pub data Pick { boxes: Tally, kg: i128 }

// The lightest boxes that make up what `given` lacks of a consumable, or none if none would. `kgs`
// has the weight of each item that may be added, and `quota` how many boxes of it.
pub fn lightest_lots(
  mission: Mission,
  given: [Size],
  consumable: Str,
  kgs: Map<Size, i128>,
  quota: Tally,
) -> Pick? {
  require tallies.are_single(mission, given)
  claim if result is some(pick) {
    every id, boxes in pick.boxes { kgs.has(id) and boxes <= boxes_on(quota, id) }
  }

  claim every plan: Plan {
    if plans.has_all(plan, given)
        and (every id in plan { kgs.has(id) })
        and keeps_to(mission, plan, quota)
        and stock.total_wanted(mission, plan, consumable)
          <= stock.total_in_date(mission, plan, consumable) {
      result is some(pick)
        and pick.kg <= kg_of_lots(mission, given, consumable, kgs, plan, mission.items.size)
    }
  }

  count = stock.balance(mission, given, consumable)
  missing = count.wanted - count.in_date
  var hauls: List<Haul> = [Haul {}], steps = List<Step>()
  for id in 0..mission.items.size {
    invariant every step in steps { kgs.has(step.lot) }
    invariant every plan: Plan {
      if (every each in plan { kgs.has(each) }) and keeps_to(mission, plan, quota) {
        has_one_as_good(
          hauls,
          units_of_lots(mission, given, consumable, plan, id),
          kg_of_lots(mission, given, consumable, kgs, plan, id),
          missing,
        )
      }
    }

    units = units_added(mission, given, consumable, id)
    if units == 0 { continue }
    box = Haul { units, kg: kgs.get(id) else continue }
    more = with_boxes(hauls, box, boxes_on(quota, id), missing)
    prove every plan: Plan {
      if keeps_to(mission, plan, quota)
          and has_one_as_good(
            hauls,
            units_of_lots(mission, given, consumable, plan, id),
            kg_of_lots(mission, given, consumable, kgs, plan, id),
            missing,
          ) {
        has_one_as_good(
          more,
          units_of_lots(mission, given, consumable, plan, id + 1),
          kg_of_lots(mission, given, consumable, kgs, plan, id + 1),
          missing,
        )
      }
    } by {
      one_more_lot(
        mission,
        given,
        consumable,
        kgs,
        plan,
        id,
        hauls,
        more,
        box,
        boxes_on(quota, id),
        missing,
      )
    }

    steps.push(Step { lot: id, box, before: replace(edit hauls, more) })
  }

  prove every plan: Plan {
    if plans.has_all(plan, given) {
      count.wanted <= stock.total_wanted(mission, plan, consumable)
        and stock.total_in_date(mission, plan, consumable)
          == count.in_date + units_of_lots(mission, given, consumable, plan, mission.items.size)
    }
  } by {
    lots_make_up_the_rest(mission, given, consumable, plan)
  }

  lightest = try hauls.filter(haul => haul.units >= missing).min_by(haul => haul.kg)
  Pick { boxes: retrace(steps, lightest, quota), kg: lightest.kg }
}

// How much more of the consumable would be in date, if one box of this item joined `given`.
pub fn units_added(mission: Mission, given: [Size], consumable: Str, id: Size) -> Int {
  claim result == new_units(mission, given, consumable, id)

  item = mission.items[id]
  lot = item.lot else return 0
  is_new = lot.consumable == consumable and not item.source.is_in_hand and not given.has(id)
  if is_new and not stock.has_expired(item, mission.trip) { lot.units } else { 0 }
}

fn Haul.plus(self, box: Haul, boxes: Int) -> Haul {
  Haul { units: @units + box.units * boxes, kg: @kg + box.kg * boxes }
}

// The worthwhile hauls with up to `most` more boxes. Those are tried in bundles of 1, 2, 4 and so
// on, from which any count can be made.
fn with_boxes(hauls: [Haul], box: Haul, most: Boxes, missing: i128) -> List<Haul> {
  proved require box.units >= 0
  claim can_match(result, hauls, box, most, missing)

  var found = copy hauls, tried = 0
  while tried < most {
    invariant 0 <= tried <= most and can_match(found, hauls, box, tried, missing)

    bundle = min(tried + 1, most - tried)
    found = worthwhile(found, found.map(haul => haul.plus(box, bundle)), missing)
    tried += bundle
  }

  found
}

// Merges two lists that have the lightest first. It drops each haul for which another is no
// heavier, and has as many units or else all that are missing.
fn worthwhile(first: [Haul], second: [Haul], missing: i128) -> List<Haul> {
  claim matches_all(result, first, missing) and matches_all(result, second, missing)

  var kept = List<Haul>(), a = 0, b = 0
  while a < first.size or b < second.size {
    // The order only makes it drop more. A haul is dropped for one that's kept, whatever it is.
    invariant 0 <= a <= first.size and matches_all(kept, first[..a], missing)

    // The same goes for the second list.
    invariant 0 <= b <= second.size and matches_all(kept, second[..b], missing)

    is_first = b == second.size
      or (a < first.size and (first[a].kg, -first[a].units) <= (second[b].kg, -second[b].units))
    haul = if is_first { first[a] } else { second[b] }
    if is_first { a += 1 } else { b += 1 }

    is_beaten =
      kept.last() is some(other) and other.kg <= haul.kg and other.units >= min(haul.units, missing)
    if not is_beaten { kept.push(haul) }
  }

  kept
}

// Finds the boxes that made up a haul, with as few of the later lots as it can.
fn retrace(steps: [Step], whole: Haul, quota: Tally) -> Tally {
  claim every id, boxes in result {
    boxes <= boxes_on(quota, id) and any step in steps { step.lot == id }
  }

  var picked = List<(Size, Boxes)>(), rest = whole
  for step in reverse steps {
    invariant every pair in picked {
      pair.1 <= boxes_on(quota, pair.0) and any each in steps { each.lot == pair.0 }
    }

    var boxes = 0
    while not step.came_after(rest) {
      invariant 0 <= boxes <= boxes_on(quota, step.lot)

      if boxes >= boxes_on(quota, step.lot) { panic("every haul comes from an earlier one") }
      rest = rest.plus(step.box, -1)
      boxes += 1
    }

    if boxes > 0 { picked.push((step.lot, boxes)) }
  }

  Map.of_pairs(picked.reversed())
}

fn Step.came_after(self, haul: Haul) -> Bool {
  @before.get(@before.partition_point(each => each.kg < haul.kg)) == haul
}
