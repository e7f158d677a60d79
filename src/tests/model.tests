// A slow model of the rules, which tries every set of items and every way to plug it in. It's
// written from SPEC.md and NOTES.md, and calls nothing of the library's. The files that end in
// _vs_model compare the library with it.
import ../../missions { Boxes, Item, Mission, Source, Trip }
import ../stock { Balance, Shortage }
import ../../supplies { Need, Supply }

// A set of items has a bit for each position.
pub fn has(set: Int, id: Int) -> Bool { (set & (1 << id)) != 0 }

pub fn set_of(ids: [Size]) -> Int {
  expect Set.of(ids).size == ids.size
  ids.sum(id => 1 << id)
}

// To the model, each box is an item of its own. A lot's first box keeps its position, and the rest
// come after the mission's items. This gives the lot that each position stands for.
fn originals(mission: Mission) -> List<Size> {
  var ids = List.filled_by(mission.items.size, id => Size(id))
  for id, item in mission.items { ids.grow_by((item.available else 1) - 1, id) }
  ids
}

pub fn unboxed(mission: Mission) -> List<Item> {
  originals(mission).map(id => Item { ..mission.items[id], available: none })
}

// A lot is listed once for each box. It fails the test if there aren't that many.
pub fn set_of_boxes(mission: Mission, ids: [Size]) -> Int {
  var set = 0
  for position, id in originals(mission) {
    if originals(mission)[..position].count(each => each == id) < ids.count(each => each == id) {
      set |= 1 << position
    }
  }

  expect u64(set).count_ones() == ids.size
  set
}

// Each addition is named once, and has a count only if it's several boxes.
pub fn set_added(mission: Mission, additions: [Size], boxes: Map<Size, Boxes>) -> Int {
  expect Set.of(additions).size == additions.size
  expect boxes.all((id, count) => additions.has(id) and count > 1)
  set_of_boxes(mission, additions.flat_map(id => List.filled(boxes.get(id) else 1, id)))
}

pub fn set_where(items: [Item], is_wanted: fn(Item) -> Bool) -> Int {
  var set = 0
  for id, item in items {
    if is_wanted(item) { set |= 1 << id }
  }

  set
}

pub fn set_from(items: [Item], sources: [Source]) -> Int {
  set_where(items, item => sources.has(item.source))
}

pub fn fits(supply: Supply, need: Need) -> Bool {
  match (supply, need) {
    (:power(has), :power(wants)) => has.connector == wants.connector
      and has.volts >= wants.volts.min
      and has.volts <= wants.volts.max
      and has.watts >= wants.watts
      and wants.hertz.any(hertz => hertz == has.hertz)
    (:gas(has), :gas(wants)) => (has.gas, has.connector) == (wants.gas, wants.connector)
      and has.kpa >= wants.kpa.min
      and has.kpa <= wants.kpa.max
    (:connector(a), :connector(b)) | (:accessory(a), :accessory(b)) | (:skill(a), :skill(b)) =>
      a == b
    else => false
  }
}

pub fn providers_of(need: Need, items: [Item]) -> Int {
  set_where(items, item => item.provides.any(supply => fits(supply, need)))
}

pub fn is_out_of_date(item: Item, trip: Trip) -> Bool {
  item.lot is some(box) and box.expires.is_before(trip.required_date else trip.end)
}

// What each item wants of one consumable, and what it has in date and out of date.
pub data Ledger { consumable: Text, wanted: List<Int>, in_date: List<Int>, expired: List<Int> }

fn Ledger.new(mission: Mission, consumable: Str) -> Ledger {
  days = mission.trip.start.through(mission.trip.end)
  wanted = unboxed(mission).map(item => {
    uses = item.uses.filter(usage => usage.consumable == consumable)
    uses.sum(usage => usage.units) + days.sum(_ => uses.sum(usage => usage.per_day))
  })

  var ledger = Ledger { consumable, wanted, in_date: [], expired: [] }
  for item in unboxed(mission) {
    units = if item.lot is some(box) and box.consumable == consumable { box.units } else { 0 }
    ledger.in_date.push(if is_out_of_date(item, mission.trip) { 0 } else { units })
    ledger.expired.push(if is_out_of_date(item, mission.trip) { units } else { 0 })
  }

  ledger
}

fn total(amounts: [Int], set: Int) -> Int {
  var sum = 0
  for id, amount in amounts {
    if has(set, id) { sum += amount }
  }

  sum
}

// An entry in an item's `provides`.
pub data Outlet { item: Size, supply: Size, watts: Int }

// A power need, and the outlets that meet it.
data Cord { item: Size, need: Size, watts: Int, outlets: List<Outlet> }

fn cords_of(items: [Item]) -> List<Cord> {
  var cords = List<Cord>()
  for item, user in items {
    for need, wanted in user.needs {
      :power(power) = wanted else continue
      var outlets = List<Outlet>()
      for id, provider in items {
        for supply, given in provider.provides {
          if given is :power(outlet) and fits(given, wanted) {
            outlets.push(Outlet { item: id, supply, watts: outlet.watts })
          }
        }
      }

      cords.push(Cord { item, need, watts: power.watts, outlets })
    }
  }

  cords
}

// A power need that's plugged in. `watts` is its item's own draw.
pub data Plug { item: Size, need: Size, watts: Int, outlet: Outlet }

// The plugs can't go round in a circle.
pub fn drawn_by(plugs: [Plug], plug: Plug) -> Int {
  plug.watts
    + plugs.sum(other => if other.outlet.item == plug.item { drawn_by(plugs, other) } else { 0 })
}

pub fn draw_on(plugs: [Plug], outlet: Outlet) -> Int {
  plugs.sum(plug => if plug.outlet == outlet { drawn_by(plugs, plug) } else { 0 })
}

pub fn overloaded(plugs: [Plug]) -> List<Outlet> {
  Set.of(plugs.map(plug => plug.outlet))
    .keys()
    .filter(outlet => draw_on(plugs, outlet) > outlet.watts)
}

// `providers` has a set for each need of each item.
pub data Model {
  in_hand: Int,
  out_of_date: Int,
  providers: List<List<Int>>,
  ledgers: List<Ledger>,
  cords: List<Cord>,
}

pub fn Model.new(mission: Mission) -> Model {
  items = unboxed(mission)
  consumables = Set.of(items.flat_map(item => item.uses.map(usage => usage.consumable)))
  Model {
    in_hand: set_from(items, [:site, :shipment]),
    out_of_date: set_where(items, item => is_out_of_date(item, mission.trip)),
    providers: items.map(item => item.needs.map(need => providers_of(need, items))),
    ledgers: consumables.map(consumable => Ledger(mission, consumable)),
    cords: cords_of(items),
  }
}

// The members of the set that come to work, given nothing but each other.
pub fn Model.started(self, set: Int, plugs: [Plug] = []) -> Int {
  var working = 0, before = -1
  while working != before {
    before = working
    for id, needs in @providers {
      if has(set, id)
          and needs.all(providers => (providers & working) != 0)
          and plugs.all(plug => plug.item != id or has(working, plug.outlet.item)) {
        working |= 1 << id
      }
    }
  }

  working
}

// Tries the ways to plug the set's power needs into its own outlets, with no circle, until one is
// wanted. `is_viable` may rule out a way before all of its plugs are in.
pub fn Model.can_plug_in(
  self,
  set: Int,
  is_viable: fn([Plug]) -> Bool,
  is_wanted: fn([Plug]) -> Bool,
) -> Bool {
  cords = @cords.filter(cord => has(set, cord.item))
  var pending: List<List<Plug>> = [[]]
  while pending.pop() is some(plugs) {
    if @started(set, plugs) != set or not is_viable(plugs) { continue }
    cord = cords.get(plugs.size) else {
      if is_wanted(plugs) { return true }
      continue
    }

    for outlet in cord.outlets.filter(each => has(set, each.item)) {
      pending.push(plugs + [Plug { item: cord.item, need: cord.need, watts: cord.watts, outlet }])
    }
  }

  false
}

// Whether the set uses this consumable, and would run out of it on joining what's in hand.
fn Model.runs_short(self, set: Int, ledger: Ledger) -> Bool {
  total(ledger.wanted, set) > 0
    and total(ledger.wanted, set | @in_hand) > total(ledger.in_date, set | @in_hand)
}

// One consumable's totals, and the set of items that use it.
pub data Count { wanted: i128, in_date: i128, expired: i128, users: Int }

// Counts each consumable that the set uses, over the set and what's in hand.
pub fn Model.counts(self, set: Int) -> Map<Text, Count> {
  counted = set | @in_hand
  Map.of(@ledgers.filter(ledger => total(ledger.wanted, set) > 0), ledger => {
    var users = 0
    for id, wanted in ledger.wanted {
      if has(counted, id) and wanted > 0 { users |= 1 << id }
    }

    (
      ledger.consumable,
      Count {
        wanted: total(ledger.wanted, counted),
        in_date: total(ledger.in_date, counted),
        expired: total(ledger.expired, counted),
        users,
      },
    )
  })
}

pub fn Model.shortages(self, set: Int) -> Map<Text, Count> {
  var counts = @counts(set)
  counts.retain((_, count) => count.wanted > count.in_date)
  counts
}

// Puts the library's shortages in the model's terms.
pub fn counts_in(shortages: [Shortage]) -> Map<Text, Count> {
  counts = Map.of(shortages, each => {
    Balance { consumable, wanted, in_date, expired } = each.balance
    (consumable, Count { wanted, in_date, expired, users: set_of(each.users) })
  })

  expect counts.size == shortages.size
  counts
}

pub fn Model.everything(self) -> Int { (1 << @providers.size) - 1 }

pub fn Model.all_work(self, set: Int) -> Bool {
  (set & @out_of_date) == 0
    and @started(set) == set
    and not @ledgers.any(ledger => @runs_short(set, ledger))
    and @can_plug_in(set, plugs => overloaded(plugs).is_empty(), _ => true)
}

pub fn Model.sets_where(self, is_wanted: fn(Int) -> Bool) -> List<Int> {
  List.filled_by(1 << @providers.size, set => set).filter(is_wanted)
}
