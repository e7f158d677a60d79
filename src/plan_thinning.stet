// Drops from a plan each addition and each box that the offers would work without.
part of search

// Drops from the plan whatever it can spare from this source, and from the pool all that's unused.
// The plan is never given more boxes than it has.
fn Search.thin_out(self, source: Source, edit question: Question, edit setup: Setup) {
  spec offers = (old question).offers

  proved require has_all(setup.plan, offers) and has_all(question.pool, setup.plan)
  claim has_all(setup.plan, offers)
    and @is_thinned(source, old question.pool, question.pool, setup.plan)
  claim has_no_more_boxes(@mission, setup.plan, old setup.plan)
  claim every id in question.pool { setup.plan.has(id) or not @is_from(source, id) }
  claim every id in setup.plan {
    offers.has(id) or not @is_from(source, id) or @is_essential(question, setup.plan, id)
  }

  additions = Set.of(setup.plan)
    .keys()
    .filter(id => not question.offers.has(id) and @mission.items[id].source == source)
  question.pool = @without_unused(source, question.pool, setup.plan)
  for at, addition in additions {
    invariant has_all(setup.plan, offers)
      and @is_thinned(source, old question.pool, question.pool, setup.plan)
    invariant every id in question.pool { setup.plan.has(id) or not @is_from(source, id) }
    invariant every id in setup.plan {
      offers.has(id)
        or not @is_from(source, id)
        or additions[at..].has(id)
        or @is_essential(question, setup.plan, id)
    }

    invariant every id in additions[..at] {
      not setup.plan.has(id) or @is_essential(question, setup.plan, id)
    }

    // If the plan couldn't spare one copy, it can't spare the next.
    if setup.plan.has(addition)
        and additions[..at].first_where(
          id => setup.plan.has(id) and identical_items.are_copies(@mission, id, addition)
        ) is some(kept) {
      proof copy_is_essential(self, question, setup.plan, kept, addition)
      continue
    }

    spec wider = question
    spec before = setup.plan
    setup = @plan_without(addition, question, setup.plan)
      else @with_fewest_boxes(addition, question, setup)
    question.pool = @without_unused(source, question.pool, setup.plan)
    prove every id in setup.plan {
      if @is_essential(wider, before, id) { @is_essential(question, setup.plan, id) }
    }
  }
}

// Looks for a way that does without this item, and has no more boxes than the plan.
fn Search.plan_without(self, left_out: Size, question: Question, plan: [Size]) -> Setup? {
  claim if result is none { @needs_boxes(question, plan, left_out, 1) }
  claim if result is some(setup) {
    has_all(setup.plan, question.offers)
      and has_all(question.pool, setup.plan)
      and has_no_more_boxes(@mission, setup.plan, plan)
      and not setup.plan.has(left_out)
  }

  @find_plan(question.without(left_out).with_quota(tallies.of_plan(@mission, plan)))
}

// The plan can't do without this item. If it has several boxes of it, this spares all that it can,
// and takes no more of any other lot. One fewer is tried first, since that usually fails.
fn Search.with_fewest_boxes(self, lot: Size, question: Question, setup: Setup) -> Setup {
  proved require has_all(setup.plan, question.offers) and has_all(question.pool, setup.plan)
  proved require @needs_boxes(question, setup.plan, lot, 1)
  claim has_all(result.plan, question.offers) and has_all(question.pool, result.plan)
  claim has_no_more_boxes(@mission, result.plan, setup.plan)
    and @is_essential(question, result.plan, lot)

  var best = copy setup, needed = 1
  var most = count_boxes(@mission, best.plan, lot) - 1
  while needed <= most {
    invariant has_no_more_boxes(@mission, best.plan, setup.plan)
      and @needs_boxes(question, best.plan, lot, needed)
    invariant needed >= 1
    invariant if needed < boxes_in(@mission, best.plan, lot) {
      needed <= most < boxes_in(@mission, best.plan, lot)
    } else {
      most < needed
    }

    var quota = tallies.of_plan(@mission, best.plan)
    quota[lot] = most
    if @find_plan(question.with_quota(quota)) is some(leaner) {
      best = leaner
    } else {
      needed = most + 1
    }

    most = (needed + count_boxes(@mission, best.plan, lot) - 1) / 2
  }

  best
}

fn Search.without_unused(self, source: Source, pool: [Size], plan: [Size]) -> List<Size> {
  claim every id: Size {
    result.has(id) == (pool.has(id) and (plan.has(id) or not @is_from(source, id)))
  }

  pool.filter(id => @mission.items[id].source != source or plan.has(id))
}
