// What a plan weighs, and the lightest lots that would stock it. Totals are i128s, so any Int is a
// safe weight.
part proofs/weights

import ../missions { Item, Kg, Mission }
import ./plans { Plan }
import ./stock
import ./tallies { Tally, boxes_in, boxes_on, count_boxes, keeps_to }

// What's on site or in the shipment adds nothing. Nor does an item that gives no weight, which a
// mission only allows if there's no limit.
pub spec fn kg_of(mission: Mission, id: Int) -> Int {
  claim result >= 0

  if mission.items.get(id) is some(item) and item.source is :offer | :catalog {
    item.kg else 0
  } else {
    0
  }
}

// Each item, and each box of a lot, counts once, however many others it serves.
pub spec fn weight_of(mission: Mission, plan: [Size]) -> Int {
  range_list(0, mission.items.size)
    .sum(id => if plan.has(id) { kg_of(mission, id) * boxes_in(mission, plan, id) } else { 0 })
}

pub spec fn is_within(mission: Mission, plan: [Size], limit: Kg?) -> Bool {
  if limit is some(most) { weight_of(mission, plan) <= most }
}

pub fn added_kg(mission: Mission, id: Size) -> Kg {
  claim result == kg_of(mission, id)

  item = mission.items[id]
  if item.source.is_in_hand { 0 } else { item.kg else 0 }
}

pub fn weigh(mission: Mission, plan: [Size]) -> i128 {
  claim result == weight_of(mission, plan)

  var total: i128 = 0
  for id in 0..mission.items.size {
    if plan.has(id) {
      total += i128(added_kg(mission, id)) * count_boxes(mission, plan, id)
    }
  }

  total
}

pub fn fits(mission: Mission, plan: [Size], limit: Kg?) -> Bool {
  claim result == is_within(mission, plan, limit)

  most = limit else return true
  weigh(mission, plan) <= most
}

// Some boxes of one consumable, listed as a plan would, and their totals.
pub data Pick { lots: List<Size> = [], units: i128 = 0, kg: i128 = 0 }

// The lightest boxes that make up what `given` lacks of a consumable, or none if none would. `kgs`
// has the weight of each item that may be added, and `quota` how many boxes of it.
pub fn lightest_lots(
  mission: Mission,
  given: [Size],
  consumable: Str,
  kgs: Map<Size, i128>,
  quota: Tally,
) -> Pick? {
  require given.all(id => mission.items[id].available is none)
  claim if result is some(pick) {
    every id in pick.lots { kgs.has(id) }
  }

  claim every plan: Plan {
    if plans.has_all(plan, given)
        and (every id in plan { kgs.has(id) })
        and keeps_to(mission, plan, quota)
        and stock.total_wanted(mission, plan, consumable)
          <= stock.total_in_date(mission, plan, consumable) {
      result is some(pick)
        and pick.kg <= kg_of_lots(mission, given, consumable, kgs, plan, mission.items.size)
    }
  }

  var picks: List<Pick> = [Pick {}]
  for id in 0..mission.items.size {
    invariant every pick in picks {
      every each in pick.lots { kgs.has(each) }
    }

    invariant every plan: Plan {
      if (every each in plan { kgs.has(each) }) and keeps_to(mission, plan, quota) {
        can_match(picks, mission, given, consumable, kgs, plan, id)
      }
    }

    units = units_added(mission, given, consumable, id)
    if units == 0 { continue }
    kg = kgs.get(id) else continue
    for _ in 0..boxes_on(quota, id) {
      more = picks.map(pick => Pick {
        lots: pick.lots + [id],
        units: pick.units + units,
        kg: pick.kg + kg,
      })

      picks = worthwhile(picks + more)
    }
  }

  count = stock.balance(mission, given, consumable)
  prove every plan: Plan {
    if plans.has_all(plan, given) {
      count.wanted <= stock.total_wanted(mission, plan, consumable)
        and stock.total_in_date(mission, plan, consumable)
          == count.in_date + units_of_lots(mission, given, consumable, plan, mission.items.size)
    }
  } by {
    lots_make_up_the_rest(mission, given, consumable, plan)
  }

  picks.filter(pick => count.in_date + pick.units >= count.wanted).min_by(pick => pick.kg)
}

// How much more of the consumable would be in date, if one box of this item joined `given`.
pub fn units_added(mission: Mission, given: [Size], consumable: Str, id: Size) -> Int {
  claim result == new_units(mission, given, consumable, id)

  item = mission.items[id]
  lot = item.lot else return 0
  is_new = lot.consumable == consumable and not item.source.is_in_hand and not given.has(id)
  if is_new and not stock.has_expired(item, mission.trip) { lot.units } else { 0 }
}

// Drops each pick for which another has as many units and is no heavier.
fn worthwhile(picks: [Pick]) -> List<Pick> {
  claim every pick in result { picks.has(pick) }
  claim every pick in picks { has_one_as_good(result, pick.units, pick.kg) }

  var kept = List<Pick>()
  sorted = picks.sorted_by(each => (each.kg, -each.units))
  for at, pick in sorted {
    // The order only makes it drop more. A pick is dropped for one that's kept, whatever it is.
    invariant every done in sorted[..at] { has_one_as_good(kept, done.units, done.kg) }

    is_beaten = kept.last() is some(other) and other.kg <= pick.kg and other.units >= pick.units
    if not is_beaten { kept.push(pick) }
  }

  kept
}
