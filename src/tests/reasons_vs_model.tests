// Checks on drawn missions that each reason for declining is true, that none is left out, and that
// mending the others wouldn't do away with it.
import big { Nat }
import ../../missions { Mission }
import ./model as models { Model, Plug, counts_in, has, draw_on, overloaded, set_of, set_where }
import ../../packing_lists
import ./random_missions { Kind }
import ../reasons { OutletLoad, Reason, Unmet }
import ../../screening
import ../../supplies { Need }

// Returns the items that can't start up and that this one waits for, directly or through others.
fn waited_for(model: Model, id: Int) -> Int {
  working = model.started(model.everything())
  var found = 0
  for _ in model.providers {
    for waiter, needs in model.providers {
      if waiter != id and not has(found, waiter) { continue }
      for providers in needs {
        if (providers & working) == 0 { found |= providers }
      }
    }
  }

  found
}

// The needs named are exactly those that nothing can meet, of the offer and all that it waits for.
fn expect_unmet_needs(mission: Mission, model: Model, offer: Size, named: [Unmet]) {
  working = model.started(model.everything())
  blocked = waited_for(model, offer) | (1 << offer)
  var expected = Map<Need, (Int, Int)>()
  for id, item in mission.items {
    for position, providers in model.providers[id] {
      if has(blocked, id) and (providers & working) == 0 {
        expected.get_or_insert(item.needs[position], (0, providers)).0 |= 1 << id
      }
    }
  }

  expect named.size == expected.size
  expect Map.of(named, each => (each.need, (set_of(each.needed_by), set_of(each.providers))))
    == expected
}

// A circle is all the items that wait for each other, and none that merely waits for them.
fn expect_circles(model: Model, offer: Size, named: [List<Size>]) {
  waits = List.filled_by(model.providers.size, id => waited_for(model, id))
  var expected = Set<Int>()
  for id, others in waits {
    if not has(waits[offer], id) or not has(others, id) { continue }
    var circle = 0
    for other, back in waits {
      if has(others, other) and has(back, id) { circle |= 1 << other }
    }

    expected.add(circle)
  }

  expect named.map(ids => set_of(ids)).sorted() == expected.keys().sorted()
}

// Whether the set starts up, and has only the offers and items that meet a need of another member.
fn is_chain(model: Model, set: Int, offers: Int) -> Bool {
  var relied_on = offers
  for id, needs in model.providers {
    for providers in needs {
      if has(set, id) { relied_on |= providers & set & ~(1 << id) }
    }
  }

  relied_on == set and model.started(set) == set
}

// The outlets that these plugs overload, and their users, in the mission's order.
fn overloads_of(plugs: [Plug]) -> List<OutletLoad> {
  overloaded(plugs).sorted_by(outlet => (outlet.item, outlet.supply)).map(outlet => OutletLoad {
    provider: outlet.item,
    supply: outlet.supply,
    users: Set.of(plugs.filter(plug => plug.outlet == outlet).map(plug => plug.item))
      .keys()
      .sorted(),
    wanted: Nat.from_u64(u64(draw_on(plugs, outlet))),
    provided: outlet.watts,
  })
}

// The overloads and shortages are those of one real chain, plugged in one way, or of the
// offers alone if they have none. Every lot counts.
fn expect_shortages(mission: Mission, model: Model, offers: Int, causes: [Reason]) {
  short = causes.filter_map(cause => if cause is :short(shortage) { shortage } else { none })
  outlets = causes.filter_map(cause => if cause is :overload(overload) { overload } else { none })
  lots = set_where(models.unboxed(mission), item => item.lot is not none)
  found = counts_in(short)
  if (model.started(model.everything()) & offers) == offers {
    chains = model.sets_where(set => is_chain(model, set, offers))
    expect chains.any(
      chain => model.shortages(chain | lots) == found
        and model.can_plug_in(chain, _ => true, plugs => overloads_of(plugs) == outlets)
    )
  } else {
    expect model.shortages(offers | lots) == found and outlets.is_empty()
  }
}

// No set of items would run the offers, given all it wants of the consumables on the other lines.
fn expect_no_needless_line(model: Model, offers: Int, causes: [Reason]) {
  for cause in causes.filter(each => each is :overload(_) | :short(_)) {
    others = causes.filter_map(each => if each != cause and each is :short(shortage) {
      shortage.balance.consumable
    } else {
      none
    })

    mended = Model {
      ..model,
      ledgers: model.ledgers.filter(ledger => not others.has(ledger.consumable)),
    }

    expect others.is_empty()
      or mended.sets_where(set => (set & offers) == offers and mended.all_work(set)).is_empty()
  }
}

fn expect_true_reasons(mission: Mission, offer: Size, causes: [Reason]) {
  model = Model(mission)
  expect not causes.is_empty()
  expect causes.has(:expired) == has(model.out_of_date, offer)
  expect_unmet_needs(mission, model, offer, causes.filter_map(cause => if cause is :unmet(unmet) {
    unmet
  } else {
    none
  }))

  expect_circles(model, offer, causes.filter_map(cause => if cause is :circle(ids) {
    ids
  } else {
    none
  }))

  expect_shortages(mission, model, 1 << offer, causes)
  expect_no_needless_line(model, 1 << offer, causes)
}

fn kind_of(reason: Reason) -> Text {
  match reason {
    :expired => "expired"
    :unmet(unmet) => if unmet.providers.is_empty() { "not provided" } else { "blocked" }
    :circle(ids) => if ids.size == 1 { "own need" } else { "circle" }
    :overload(_) => "overload"
    :short(_) => "short"
  }
}

test "the reasons for declining are true and complete" {
  set_time_limit(120s)
  number = each(0..random_missions.batches)
  var seen = Set<Text>()
  for kind in Kind.all {
    for mission in random_missions.batch(kind, number) {
      for finding in screening.screen(mission).findings {
        :declined(causes) = finding.verdict else continue
        expect_true_reasons(mission, finding.offer, causes)
        seen.extend(causes.map(kind_of))
      }
    }
  }

  expect seen.size == 7
}

test "a clash has the overloads, and then the shortages, of one way of setting them all up" {
  set_time_limit(120s)
  var seen = Set<Text>()
  for mission in random_missions.packing_batch(each(0..random_missions.batches)) {
    var taken = 0
    for choice in packing_lists.choose(mission).choices {
      if choice.decision is :taken { taken |= 1 << choice.offer }
      :clashes(causes) = choice.decision else continue
      kinds = causes.map(kind_of)
      expect not kinds.is_empty() and kinds.is_sorted()
      (model, offers) = (Model(mission), taken | (1 << choice.offer))
      expect_shortages(mission, model, offers, causes)
      expect_no_needless_line(model, offers, causes)
      seen.extend(kinds)
    }
  }

  expect seen.keys().sorted() == ["overload", "short"]
}
