// Chooses among the ways to make some offers work. It's proved to miss none, but the plans that it
// finds aren't trusted until they're checked: see plans.is_sound.
part plan_thinning, stock_search, weight_search
part proofs/plan_thinning, proofs/search, proofs/stock_search, proofs/weight_search

import ./stock_budgets { Budget, Stores }
import ./chains { Chains, Progress }
import ./identical_items
import ./power
import ../missions { Kg, Mission, Source }
import ./plans { Plan, Setup, carries, has_all, makes_work, runs_all, works_within }
import ./stock
import ./tallies { Tally, boxes_in, boxes_on, count_boxes, has_no_more_boxes, keeps_to }
import ./light_accessories
import ./weights
import ./wiring

pub type Search {
  pub readonly mission: read Mission,
  pub readonly chains: Chains,
  stores: Stores,
  available: Tally,
}
  claim @chains.describes(@mission.items) and @stores.describes(@mission)
  claim every plan: Plan { keeps_to(@mission, plan, @available) }

pub fn Search.new(mission: Mission) -> Search {
  claim identical(result.mission, mission)

  Search {
    mission,
    chains: Chains(mission.items),
    stores: Stores(mission),
    available: tallies.available(mission),
  }
}

// Returns a plan from which no addition or box can be dropped, or none if the offers can't all work
// within the limit.
pub fn Search.leanest_plan(self, offers: [Size], limit: Kg? = none) -> Setup? {
  require tallies.are_single(@mission, offers)
  claim if result is none {
    every plan: Plan { not carries(@mission, plan, offers, limit) }
  }

  claim if result is some(setup) { plans.is_lean(@mission, setup.plan, offers, limit) }

  all = @candidates(offers)
  var setup = try @first_plan(all, offers, limit), pool = copy all

  // The catalog is thinned out first, while every other offer can still stand in for it.
  @thin_out(:catalog, edit pool, edit setup, offers, limit)
  spec wider = pool
  spec first = setup.plan
  @thin_out(:offer, edit pool, edit setup, offers, limit)
  proof thinned_plan_is_lean(self, all, wider, first, pool, setup.plan, offers, limit)
  setup
}

// Whether one plan can run all of the offers within the limit. It counts only if it passes a check.
pub fn Search.can_carry(self, offers: [Size], limit: Kg?) -> Bool {
  claim result == any plan: Plan { carries(@mission, plan, offers, limit) }

  setup = @first_plan(@candidates(offers), offers, limit) else return false
  if not plans.is_sound_load(@mission, setup, offers, limit) {
    panic("the search only proposes sound plans")
  }

  true
}

// `all` has every item that could help.
fn Search.first_plan(self, all: [Size], offers: [Size], limit: Kg?) -> Setup? {
  proved require has_all(all, offers) and plans.is_self_contained(@mission, all)
  claim if result is none {
    every plan: Plan { not carries(@mission, plan, offers, limit) }
  }

  claim if result is some(setup) {
    has_all(setup.plan, offers) and every id in setup.plan { all.has(id) }
  }

  if offers.any(offer => stock.has_expired(@mission.items[offer], @mission.trip)) { return none }

  prove every way: Plan {
    if carries(@mission, way, offers, limit) {
      @fits_within(plans.trimmed(way, all), offers, limit, all, @available)
    }
  } by {
    plans.trimmed_plan_works(@mission, way, offers, all)
  }

  @find_plan_within(all, @available, offers, limit)
}

// The preferred plan is kept if the weight allows.
fn Search.find_plan_within(self, pool: [Size], quota: Tally, offers: [Size], limit: Kg?) -> Setup? {
  claim if result is none {
    every plan: Plan { not @fits_within(plan, offers, limit, pool, quota) }
  }

  claim if result is some(setup) { @is_drawn_from(setup.plan, offers, pool, quota) }

  preferred = try @find_plan(pool, quota, offers)
  if limit is some(most) and not weights.is_light_enough(@mission, preferred.plan, most) {
    @find_light_plan(pool, quota, offers, most)
  } else {
    preferred
  }
}

fn Search.plan_without(
  self,
  left_out: Size,
  pool: [Size],
  quota: Tally,
  offers: [Size],
  limit: Kg?,
) -> Setup? {
  claim if result is none {
    every way: Plan {
      if @fits_within(way, offers, limit, pool, quota) { way.has(left_out) }
    }
  }

  claim if result is some(setup) {
    @is_drawn_from(setup.plan, offers, pool, quota) and not setup.plan.has(left_out)
  }

  @find_plan_within(pool.filter(id => id != left_out), quota, offers, limit)
}

// The other offers that every plan for this one has. `plan` is any one of those plans.
pub fn Search.essential_offers(self, offer: Size, plan: [Size]) -> List<Size> {
  proved require makes_work(@mission, plan, offer)
  claim every id: Size { result.has(id) == plans.depends_on(@mission, offer, id) }

  pool = @candidates([offer])
  others = plan.filter(id => id != offer and @mission.items[id].source == :offer)
  var essential = List<Size>()
  for at, other in others {
    invariant every id in others[..at] {
      essential.has(id) or not plans.depends_on(@mission, offer, id)
    }

    if not @works_without(other, pool, offer) { essential.push(other) }
  }

  essential
}

// A plan that does without the item counts only if it passes a check, as a verdict's plan has to.
fn Search.works_without(self, left_out: Size, pool: [Size], offer: Size) -> Bool {
  proved require pool.has(offer) and plans.is_self_contained(@mission, pool)
  claim result == any way: Plan { makes_work(@mission, way, offer) and not way.has(left_out) }

  prove every way: Plan {
    if makes_work(@mission, way, offer) {
      works_within(@mission, plans.trimmed(way, pool), [offer], pool)
    }
  } by {
    plans.trimmed_plan_works(@mission, way, [offer], pool)
  }

  setup = @plan_without(left_out, pool, @available, [offer], none) else return false
  if not @is_sound(setup, offer) { panic("the search only proposes sound plans") }
  true
}

// Does the job of plans.is_sound without counting the whole mission, since it runs for each
// addition.
fn Search.is_sound(self, setup: Setup, offer: Size) -> Bool {
  claim if result { makes_work(@mission, setup.plan, offer) }

  setup.plan.last() == offer
    and plans.traces_every_need(@mission, setup.plan)
    and @stores.has_stock(@mission, setup.plan)
    and power.are_sound(@mission, setup.plan, setup.connections)
}

// The equipment that would run the offers at any weight, if there were enough of these consumables.
pub fn Search.chain_given_plenty(self, offers: [Size], consumables: [Text]) -> Plan? {
  pool = @candidates(offers)
  budget = Budget(@stores, pool, @available).with_plenty(@stores, pool, consumables)
  @find_chain(Branch { pool, paid: [], budget }, offers)?.plan
}

// Every item that a plan for these offers could list.
fn Search.candidates(self, offers: [Size]) -> List<Size> {
  claim has_all(result, offers) and plans.is_self_contained(@mission, result)

  equipment = @chains.upstream(offers)
  lots = @stores.lots_for(equipment)
  proof candidates_are_enough(self, equipment, lots)
  equipment + lots
}
