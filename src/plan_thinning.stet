// Drops from a plan each addition and each box that the offers would work without.
part of search

// Drops from the plan whatever it can spare from this source, and from the pool all that's unused.
fn Search.thin_out(
  self,
  source: Source,
  edit pool: List<Size>,
  edit setup: Setup,
  offers: [Size],
  limit: Kg?,
) {
  proved require has_all(setup.plan, offers) and every id in setup.plan { pool.has(id) }
  claim has_all(setup.plan, offers) and @is_thinned(source, old pool, pool, setup.plan)
  claim has_no_more_boxes(@mission, setup.plan, old setup.plan)
  claim every id in pool { setup.plan.has(id) or not @is_from(source, id) }
  claim every id in setup.plan {
    offers.has(id) or not @is_from(source, id) or @is_essential(pool, setup.plan, offers, limit, id)
  }

  additions = Set.of(setup.plan)
    .keys()
    .filter(id => not offers.has(id) and @mission.items[id].source == source)
  pool = @without_unused(source, pool, setup.plan)
  for at, addition in additions {
    invariant has_all(setup.plan, offers) and @is_thinned(source, old pool, pool, setup.plan)
    invariant every id in pool { setup.plan.has(id) or not @is_from(source, id) }
    invariant every id in setup.plan {
      offers.has(id)
        or not @is_from(source, id)
        or additions[at..].has(id)
        or @is_essential(pool, setup.plan, offers, limit, id)
    }

    invariant every id in additions[..at] {
      not setup.plan.has(id) or @is_essential(pool, setup.plan, offers, limit, id)
    }

    // If the plan couldn't spare one copy, it can't spare the next.
    if setup.plan.has(addition)
        and additions[..at].first_where(
          id => setup.plan.has(id) and identical_items.are_copies(@mission, id, addition)
        ) is some(kept) {
      proof copy_is_essential(self, pool, setup.plan, offers, limit, kept, addition)
      continue
    }

    spec wider = pool
    spec before = setup.plan
    setup = @plan_without(addition, pool, tallies.of_plan(@mission, setup.plan), offers, limit)
      else @with_fewest_boxes(addition, setup, pool, offers, limit)
    pool = @without_unused(source, pool, setup.plan)
    prove every id in setup.plan {
      if @is_essential(wider, before, offers, limit, id) {
        @is_essential(pool, setup.plan, offers, limit, id)
      }
    }
  }
}

// The plan can't do without this item. If it has several boxes of it, this spares all that it can,
// and takes no more of any other lot. One fewer is tried first, since that usually fails.
fn Search.with_fewest_boxes(
  self,
  lot: Size,
  setup: Setup,
  pool: [Size],
  offers: [Size],
  limit: Kg?,
) -> Setup {
  proved require has_all(setup.plan, offers) and has_all(pool, setup.plan)
  proved require @needs_boxes(pool, setup.plan, offers, limit, lot, 1)
  claim has_all(result.plan, offers) and has_all(pool, result.plan)
  claim has_no_more_boxes(@mission, result.plan, setup.plan)
    and @is_essential(pool, result.plan, offers, limit, lot)

  var best = copy setup, needed = 1
  var most = count_boxes(@mission, best.plan, lot) - 1
  while needed <= most {
    invariant has_no_more_boxes(@mission, best.plan, setup.plan)
      and @needs_boxes(pool, best.plan, offers, limit, lot, needed)
    invariant needed >= 1
    invariant if needed < boxes_in(@mission, best.plan, lot) {
      needed <= most < boxes_in(@mission, best.plan, lot)
    } else {
      most < needed
    }

    var quota = tallies.of_plan(@mission, best.plan)
    quota[lot] = most
    if @find_plan_within(pool, quota, offers, limit) is some(leaner) {
      best = leaner
    } else {
      needed = most + 1
    }

    most = (needed + count_boxes(@mission, best.plan, lot) - 1) / 2
  }

  best
}

fn Search.without_unused(self, source: Source, pool: [Size], plan: [Size]) -> List<Size> {
  claim every id: Size {
    result.has(id) == (pool.has(id) and (plan.has(id) or not @is_from(source, id)))
  }

  pool.filter(id => @mission.items[id].source != source or plan.has(id))
}
