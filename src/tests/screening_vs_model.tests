// Compares the screening with the model, which knows every set of items that works.
import ../../missions { Mission }
import ./model as models {
  Model, counts_in, has, set_added, set_from, set_of, set_of_boxes, unboxed,
}
import ./random_missions { Kind }
import ../../screening { Finding }

fn expect_finding(finding: Finding, mission: Mission, working_sets: [Int]) {
  items = unboxed(mission)
  offers = set_from(items, [:offer]) & ~(1 << finding.offer)
  catalog = set_from(items, [:catalog])

  // What each way of making the offer work would add.
  ways = working_sets.filter(set => has(set, finding.offer)).map(set => set & (offers | catalog))
  match finding.verdict {
    :declined(reasons) => expect ways.is_empty() and not reasons.is_empty()
    :usable(_) => expect ways.has(0)
    :usable_with(additions, _) => {
      added = set_added(mission, additions, finding.boxes)
      expect added == set_of_boxes(mission, finding.verdict.plan()) & (offers | catalog)
      expect added != 0 and ways.has(added)
      expect not ways.any(way => way != added and (way & added) == way)
      expect not ways.any(
        way => (way & catalog) != (added & catalog) and (way & catalog & ~added) == 0
      )
    }
  }

  partners = set_of(finding.only_with)
  for id in 0..items.size {
    expect has(partners, id)
      == (has(offers, id) and not ways.is_empty() and ways.all(way => has(way, id)))
  }
}

fn expect_agreement(mission: Mission) {
  model = Model(mission)
  working_sets = model.sets_where(set => model.all_work(set))
  outcome = screening.screen(mission)
  var taken = 0
  for finding in outcome.findings {
    expect_finding(finding, mission, working_sets)
    if finding.verdict is not :declined(_) { taken |= 1 << finding.offer }
    if finding.verdict is :usable_with(additions, _) {
      taken |= set_added(mission, additions, finding.boxes)
    }
  }

  expect counts_in(outcome.shortages) == model.shortages(taken)
}

test "agrees with trying every set of items" {
  set_time_limit(120s)
  for mission in random_missions.batch(each(Kind.all), each(0..random_missions.batches)) {
    expect_agreement(mission)
  }
}
