// Compares the packing list with the model, which knows every load that works. The rules for
// choosing among them are written from NOTES.md and README.md.
import ../../missions { Item, Mission, Trip }
import ./model as models { Model, has, set_added, set_from, set_of_boxes, set_where, unboxed }
import ../../packing_lists { Decision }
import ./random_missions
import ../../screening

fn includes(set: Int, part: Int) -> Bool { (set & part) == part }

fn members(set: Int, items: [Item]) -> List<Size> {
  List.filled_by(items.size, id => Size(id)).filter(id => has(set, id))
}

fn kg_of(load: Int, items: [Item]) -> Int {
  members(load, items).sum(id => items[id].kg else panic("every drawn item has a weight"))
}

fn word_for(decision: Decision) -> Text {
  match decision {
    :taken => "take"
    :declined(_) => "declined"
    :clashes(_) => "clashes"
    :too_heavy => "too heavy"
  }
}

// Returns the decisions that it came across.
fn expect_agreement(mission: Mission) -> List<Text> {
  items = unboxed(mission)
  model = Model(mission)
  working = model.sets_where(set => model.all_work(set)).map(set => set & ~model.in_hand)
  fitting = working.filter(load => kg_of(load, items) <= (mission.trip.spare_kg else 1000))

  var expected = List<(Size, Text)>(), taken = 0
  for priority in 1..=4 {
    for offer in members(set_where(items, item => item.priority == priority), items) {
      together = taken | (1 << offer)
      if fitting.any(load => includes(load, together)) {
        expected.push((offer, "take"))
        taken = together
      } else if not working.any(load => has(load, offer)) {
        expected.push((offer, "declined"))
      } else if not working.any(load => includes(load, together)) {
        expected.push((offer, "clashes"))
      } else {
        expected.push((offer, "too heavy"))
      }
    }
  }

  list = packing_lists.choose(mission)
  expect list.choices.map(choice => (choice.offer, word_for(choice.decision))) == expected

  added = set_added(mission, list.additions, list.boxes)
  load = taken | added
  expect list.additions.is_sorted() and (added & taken) == 0 and fitting.has(load)
  planned = set_of_boxes(mission, list.plan)
  expect model.all_work(planned) and (planned & ~model.in_hand) == load
  expect list.kg == mission.trip.spare_kg.map(_ => kg_of(load, items))

  catalog = set_from(items, [:catalog])
  for other in fitting.filter(each => includes(each, taken)) {
    expect other == load or not includes(load, other)
    expect (other & catalog) == (load & catalog) or not includes(load, other & catalog)
  }

  unwanted = set_where(items, item => item.source == :offer and item.priority is none)
  expect includes(unwanted | catalog, added)
  expect list.not_needed == members(unwanted & ~added, items)
  expected.map(((_, word)) => word)
}

test "agrees with trying every load" {
  set_time_limit(120s)
  var seen = Map<Text, Int>()
  for mission in random_missions.packing_batch(each(0..random_missions.batches)) {
    for word in expect_agreement(mission) { seen.increment(word) }
  }

  expect seen.size == 4 and seen.all((_, count) => count >= 20)
}

test "an offer is left as declined just when the report declines it, and for the same reasons" {
  for mission in random_missions.packing_batch(each(0..random_missions.batches)) {
    findings = screening.screen(mission).findings
    for choice in packing_lists.choose(mission).choices {
      finding = findings.first_where(each => each.offer == choice.offer) else panic("it's an offer")
      if finding.verdict is :declined(reasons) {
        expect choice.decision == :declined(reasons)
      } else {
        expect choice.decision is not :declined(_)
      }
    }
  }
}

test "priorities and weights change nothing in the report" {
  for mission in random_missions.packing_batch(each(0..random_missions.batches)) {
    plain = Mission {
      trip: Trip { ..mission.trip, spare_kg: none },
      items: mission.items.map(item => Item { ..item, priority: none, kg: none }),
    }

    expect screening.screen(mission) == screening.screen(plain)
  }
}
