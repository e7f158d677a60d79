// Compares the screening with a model that tries every set of items. The model is written from
// SPEC.md and NOTES.md, and calls nothing of the library's.
import random
import ./missions { Item, Source }
import ./samples { gear, lot, mission_of, using }
import ./screening { Finding }

const accessories: List<Text> = ["a", "b", "c"]
const consumables: List<Text> = ["fuel", "filter"]
const last_day = 10  // That of the samples' trip.

// A set of items, with a bit for each position.
fn members(set: Int, items: [Item]) -> List<Item> {
  var found = List<Item>()
  for id, item in items {
    if has(set, id) { found.push(item) }
  }

  found
}

fn has(set: Int, id: Int) -> Bool { (set & (1 << id)) != 0 }

fn set_from(items: [Item], sources: [Source]) -> Int {
  var set = 0
  for id, item in items {
    if sources.has(item.source) { set |= 1 << id }
  }

  set
}

fn all_start_up(items: [Item]) -> Bool {
  var working = List<Item>()
  for _ in items {
    working = items.filter(item => item.needs.all(need => {
      need is :accessory(name) and working.any(other => other.provides.has(:accessory(name)))
    }))
  }

  working.size == items.size
}

fn balance_of(item: Item, consumable: Str) -> Int {
  if item.lot is some(box) and box.consumable == consumable and box.expires.day >= last_day {
    return box.units
  }

  -item.uses.sum(usage => if usage.consumable == consumable { usage.units } else { 0 })
}

// What's left over if this set joins what's in hand.
fn surplus(set: Int, items: [Item], consumable: Str) -> Int {
  members(set | set_from(items, [:site, :shipment]), items)
    .sum(item => balance_of(item, consumable))
}

fn all_work(set: Int, items: [Item]) -> Bool {
  chosen = members(set, items)
  chosen.all(item => not (item.lot is some(box) and box.expires.day < last_day))
    and chosen.all(item => item.uses.all(usage => surplus(set, items, usage.consumable) >= 0))
    and all_start_up(chosen)
}

fn expect_finding(finding: Finding, items: [Item], working_sets: [Int]) {
  offers = set_from(items, [:offer]) & ~(1 << finding.offer)
  catalog = set_from(items, [:catalog])

  // What each way of making the offer work would add.
  ways = working_sets.filter(set => has(set, finding.offer)).map(set => set & (offers | catalog))
  match finding.verdict {
    :declined(reasons) => expect ways.is_empty() and not reasons.is_empty()
    :usable(_) => expect ways.has(0)
    :usable_with(additions, _) => {
      added = additions.sum(id => 1 << id)
      expect added != 0 and ways.has(added)
      expect not ways.any(way => way != added and (way & added) == way)
      expect not ways.any(
        way => (way & catalog) != (added & catalog) and (way & catalog & ~added) == 0
      )
    }
  }

  for id in 0..items.size {
    expect finding.only_with.has(id)
      == (has(offers, id) and not ways.is_empty() and ways.all(way => has(way, id)))
  }
}

fn expect_agreement(items: [Item]) {
  working_sets = List.filled_by(1 << items.size, set => set).filter(set => all_work(set, items))
  outcome = screening.screen(mission_of(items))
  var taken = 0
  for finding in outcome.findings {
    expect_finding(finding, items, working_sets)
    if finding.verdict is not :declined(_) { taken |= 1 << finding.offer }
    if finding.verdict is :usable_with(additions, _) { taken |= additions.sum(id => 1 << id) }
  }

  for consumable in consumables {
    is_used = members(taken, items).any(item => balance_of(item, consumable) < 0)
    expect outcome.shortages.any(shortage => shortage.balance.consumable == consumable)
      == (is_used and surplus(taken, items, consumable) < 0)
  }
}

// Each accessory is in the result with this chance.
fn random_accessories(edit rng: random.Rng, percent: Int) -> Text {
  accessories.filter(_ => rng.below(100) < percent).join(" ")
}

fn with_random_uses(edit rng: random.Rng, take item: Item, percent: Int) -> Item {
  var result = item
  for consumable in consumables {
    if rng.below(100) < percent { result = using(result, 1 + rng.below(3), consumable) }
  }

  result
}

// So few names make for many alternatives, circles and shortages.
fn random_item(edit rng: random.Rng, name: Str) -> Item {
  source = if rng.below(2) == 0 { Source.offer } else { Source.all[rng.below(4)] }
  if rng.below(100) < 30 {
    expires = last_day - 1 + rng.below(5)
    return lot(name, source, 1 + rng.below(6), consumables[rng.below(2)], expires)
  }

  item = gear(name, source, random_accessories(edit rng, 40), random_accessories(edit rng, 25))
  with_random_uses(edit rng, item, 33)
}

test "agrees with trying every set of items" {
  set_time_limit(120s)
  var rng = random.new(each(0..8))
  for _ in 0..250 {
    expect_agreement(List.filled_by(5 + rng.below(6), id => random_item(edit rng, "item {id}")))
  }
}

// The missions above seldom make the search backtrack. Here one offer needs every accessory, and
// the stock is enough for only a few of the ways to get them.
test "agrees with trying every set of items when stock is tight" {
  set_time_limit(120s)
  var rng = random.new(each(0..8))
  for _ in 0..150 {
    var items: List<Item> = [gear("Device", :offer, needs: accessories.join(" "))]
    for consumable in consumables {
      items.push(lot(consumable, :site, 2 + rng.below(4), consumable))
    }

    for id in 0..8 {
      source = if rng.below(2) == 0 { Source.offer } else { Source.catalog }
      provides = "{accessories[id % 3]} {random_accessories(edit rng, 15)}"
      item = gear("item {id}", source, provides, random_accessories(edit rng, 15))
      items.push(with_random_uses(edit rng, item, 75))
    }

    expect_agreement(items)
  }
}
