// Counts consumables against the trip's dates. Totals are i128s, so any Int is a safe quantity.
import time
import ../missions { Item, Mission, Trip, Usage }
import ./tallies { boxes_in, count_boxes }

pub fn is_lot(mission: Mission, id: Size) -> Bool { mission.items[id].lot is not none }

// Whether this is a lot that expires before the required date.
pub fn has_expired(item: Item, trip: Trip) -> Bool {
  claim result
    == (item.lot is some(lot)
      and (lot.expires < trip.end or (trip.required_date is some(date) and lot.expires < date)))

  item.lot is some(lot) and lot.expires < trip.last_day_needed()
}

// The trip's first and last days both count.
pub spec fn wanted_by(item: Item, trip: Trip, consumable: Str) -> Int {
  claim result >= 0

  item.uses.sum(usage => if usage.consumable == consumable {
    usage.units + usage.per_day * (trip.end.day_number() - trip.start.day_number() + 1)
  } else {
    0
  })
}

pub fn units_wanted(item: Item, trip: Trip, consumable: Str) -> i128 {
  claim result == wanted_by(item, trip, consumable)

  days = time.days_between(trip.start, trip.end) + 1
  var total: i128 = 0
  for usage in item.uses {
    if usage.consumable == consumable { total += usage.units + i128(usage.per_day) * days }
  }

  total
}

// What one box of it holds.
pub spec fn in_date_in(item: Item, trip: Trip, consumable: Str) -> Int {
  lot = item.lot else return 0
  if lot.consumable == consumable and not has_expired(item, trip) { lot.units } else { 0 }
}

// What's on site or packed counts whether or not the plan lists it.
pub spec fn is_counted(mission: Mission, plan: [Size], id: Int) -> Bool {
  0 <= id < mission.items.size and (mission.items[id].source is :site | :shipment or plan.has(id))
}

pub spec fn total_wanted(mission: Mission, plan: [Size], consumable: Str) -> Int {
  range_list(0, mission.items.size).sum(id => {
    if is_counted(mission, plan, id) {
      wanted_by(mission.items[id], mission.trip, consumable)
    } else {
      0
    }
  })
}

pub spec fn total_in_date(mission: Mission, plan: [Size], consumable: Str) -> Int {
  range_list(0, mission.items.size).sum(id => {
    if is_counted(mission, plan, id) {
      in_date_in(mission.items[id], mission.trip, consumable) * boxes_in(mission, plan, id)
    } else {
      0
    }
  })
}

// What an item wants of a consumable, or brings of it, beyond what's counted for those in hand.
pub spec fn extra_use(mission: Mission, id: Int, consumable: Str) -> Int {
  claim result >= 0

  if 0 <= id < mission.items.size and mission.items[id].source is :offer | :catalog {
    wanted_by(mission.items[id], mission.trip, consumable)
  } else {
    0
  }
}

pub spec fn extra_stock(mission: Mission, id: Int, consumable: Str) -> Int {
  claim result >= 0

  if 0 <= id < mission.items.size and mission.items[id].source is :offer | :catalog {
    in_date_in(mission.items[id], mission.trip, consumable)
  } else {
    0
  }
}

spec fn total_expired(mission: Mission, plan: [Size], consumable: Str) -> Int {
  range_list(0, mission.items.size).sum(id => {
    if is_counted(mission, plan, id)
        and mission.items[id].lot is some(lot)
        and lot.consumable == consumable
        and has_expired(mission.items[id], mission.trip) {
      lot.units * boxes_in(mission, plan, id)
    } else {
      0
    }
  })
}

pub data Balance { consumable: Text, wanted: i128 = 0, in_date: i128 = 0, expired: i128 = 0 }

pub fn Balance.is_short(self) -> Bool { @wanted > @in_date }

// Counts one consumable over what's on site, in the shipment or in the plan.
pub fn balance(mission: Mission, plan: [Size], consumable: Str) -> Balance {
  claim result.wanted == total_wanted(mission, plan, consumable)
  claim result.in_date == total_in_date(mission, plan, consumable)
  claim result.expired == total_expired(mission, plan, consumable)
  claim result.consumable == consumable

  var total = Balance { consumable }
  for id, item in mission.items {
    // Few items have to do with any one consumable, so the rest skip the search of the plan.
    wanted = units_wanted(item, mission.trip, consumable)
    if wanted == 0 and item.lot?.consumable != consumable { continue }
    if not item.source.is_in_hand and not plan.has(id) { continue }
    total.wanted += wanted
    if item.lot is some(lot) and lot.consumable == consumable {
      units = i128(lot.units) * count_boxes(mission, plan, id)
      if has_expired(item, mission.trip) { total.expired += units } else { total.in_date += units }
    }
  }

  total
}

// `users` are all the items that want it, including our own.
pub data Shortage { balance: Balance, users: List<Size> }

pub spec fn runs_short(mission: Mission, ids: [Size], consumable: Str) -> Bool {
  (any id in ids {
    id < mission.items.size and is_user(mission.items[id], consumable)
  }) and total_wanted(mission, ids, consumable) > total_in_date(mission, ids, consumable)
}

pub spec fn is_user(item: Item, consumable: Str) -> Bool {
  any usage in item.uses { usage.consumable == consumable }
}

spec fn is_true_shortage(mission: Mission, ids: [Size], shortage: Shortage) -> Bool {
  count = shortage.balance
  runs_short(mission, ids, count.consumable)
    and count.wanted == total_wanted(mission, ids, count.consumable)
    and count.in_date == total_in_date(mission, ids, count.consumable)
    and count.expired == total_expired(mission, ids, count.consumable)
    and every id: Size {
      shortage.users.has(id)
        == (is_counted(mission, ids, id) and is_user(mission.items[id], count.consumable))
    }
}

// Each shortage is real, with the right counts and users, and none is left out.
pub spec fn are_the_shortages(mission: Mission, ids: [Size], found: [Shortage]) -> Bool {
  (every shortage in found { is_true_shortage(mission, ids, shortage) })
    and every consumable: Text {
      if runs_short(mission, ids, consumable) {
        any shortage in found { shortage.balance.consumable == consumable }
      }
    }
}

// What would run out if these items joined those in hand, among the consumables that they use.
pub fn shortages(mission: Mission, ids: [Size]) -> List<Shortage> {
  claim are_the_shortages(mission, ids, result)

  var found = List<Shortage>()
  used = mission.consumables_used(ids)
  for at, consumable in used {
    invariant every shortage in found { is_true_shortage(mission, ids, shortage) }
    invariant every done in used[..at] {
      if runs_short(mission, ids, done) {
        any shortage in found { shortage.balance.consumable == done }
      }
    }

    total = balance(mission, ids, consumable)
    if not total.is_short() { continue }
    users = mission
      .ids_where(item => item.uses_up(consumable))
      .filter(id => mission.items[id].source.is_in_hand or ids.has(id))
    found.push(Shortage { balance: total, users })
  }

  found
}

// However many lots there are, and however large, they're worth nothing if all expire before the
// required date.
pub proof fn expired_lots_are_worthless(mission: Mission, plan: [Size], consumable: Str) {
  spec required_date = mission.trip.required_date else mission.trip.end

  require every item in mission.items {
    if item.lot is some(lot) and lot.consumable == consumable { lot.expires < required_date }
  }

  claim total_in_date(mission, plan, consumable) == 0
}

// No team is sent with equipment whose consumables are all out of date, or were left behind.
pub proof fn enough_means_a_good_lot(mission: Mission, plan: [Size], user: Size, usage: Usage) {
  require plan.has(user), user < mission.items.size, mission.items[user].uses.has(usage)
  require total_wanted(mission, plan, usage.consumable)
    <= total_in_date(mission, plan, usage.consumable)
  claim any id, item in mission.items {
    (item.source is :site | :shipment or plan.has(id))
      and item.lot is some(lot)
      and lot.consumable == usage.consumable
      and lot.expires >= (mission.trip.required_date else mission.trip.end)
  }

  prove any id in 0..mission.items.size {
    is_counted(mission, plan, id)
      and in_date_in(mission.items[id], mission.trip, usage.consumable) > 0
  }
}

// The order of a list of items makes no difference to what runs short, nor do repeats that aren't
// boxes.
pub proof fn only_members_matter(mission: Mission, a: [Size], b: [Size], found: [Shortage]) {
  require every id in a { b.has(id) }, every id in b { a.has(id) }
  require every id: Size { boxes_in(mission, a, id) == boxes_in(mission, b, id) }
  require are_the_shortages(mission, a, found)
  claim are_the_shortages(mission, b, found)

  prove every consumable: Text {
    total_wanted(mission, a, consumable) == total_wanted(mission, b, consumable)
  }

  prove every consumable: Text {
    total_in_date(mission, a, consumable) == total_in_date(mission, b, consumable)
  }

  prove every consumable: Text {
    total_expired(mission, a, consumable) == total_expired(mission, b, consumable)
  }

  prove every consumable: Text {
    runs_short(mission, a, consumable) == runs_short(mission, b, consumable)
  }
}
