// Answers the callers' questions about the ways to make some offers work. Its parts are proved to
// miss none, but the plans that they find aren't trusted until they pass Search.check.
part plan_thinning, stock_search, weight_estimates, weight_search
part proofs/plan_thinning, proofs/search, proofs/stock_search
part proofs/weight_estimates, proofs/weight_search

import ./chains { Chains, Progress }
import ./identical_items
import ./light_accessories
import ../missions { Kg, Mission, Source }
import ./plans { Plan, Setup, carries, has_all, makes_work, works_within }
import ./questions { Question }
import ./stock
import ./stock_budgets { Budget, Stores }
import ./tallies { Tally, boxes_in, boxes_on, count_boxes, has_no_more_boxes, keeps_to }
import ./weights
import ./wiring

pub type Search {
  pub readonly mission: read Mission,
  pub readonly chains: Chains,
  stores: Stores,
  available: Frozen<Tally>,
}
  claim @chains.describes(@mission.items) and @stores.describes(@mission)
  claim every plan: Plan { keeps_to(@mission, plan, @available) }

pub fn Search.new(mission: Mission) -> Search {
  claim identical(result.mission, mission)

  Search {
    mission,
    chains: Chains(mission.items),
    stores: Stores(mission),
    available: Frozen.of(tallies.available(mission)),
  }
}

// Returns a plan from which no addition or box can be dropped, or none if the offers can't all work
// within the limit.
pub fn Search.leanest_plan(self, offers: [Size], limit: Kg? = none) -> Setup? {
  require tallies.are_single(@mission, offers)
  claim if result is none {
    every plan: Plan { not carries(@mission, plan, offers, limit) }
  }

  claim if result is some(setup) { plans.is_right(@mission, setup, offers, limit) }
  claim if result is some(setup) { plans.is_lean(@mission, setup.plan, offers, limit) }

  var question = @open_question(offers, limit)
  spec whole = question
  var setup = try @first_plan(question)

  // The catalog is thinned out first, while every other offer can still stand in for it.
  @thin_out(:catalog, edit question, edit setup)
  spec wider = question
  spec first = setup.plan
  @thin_out(:offer, edit question, edit setup)
  proof thinned_plan_is_lean(self, whole.pool, wider, first, question, setup.plan)
  @check(setup, question)
  setup
}

// Whether one plan can run all of the offers within the limit.
pub fn Search.can_carry(self, offers: [Size], limit: Kg?) -> Bool {
  claim result == any plan: Plan { carries(@mission, plan, offers, limit) }

  question = @open_question(offers, limit)
  setup = @first_plan(question) else return false
  @check(setup, question)
  true
}

fn Search.first_plan(self, question: Question) -> Setup? {
  proved require @is_open(question)
  claim if result is none {
    every plan: Plan { not carries(@mission, plan, question.offers, question.limit) }
  }

  claim if result is some(setup) { question.admits(@mission, setup.plan) }

  if question.offers.any(offer => stock.has_expired(@mission.items[offer], @mission.trip)) {
    return none
  }

  prove every way: Plan {
    if carries(@mission, way, question.offers, question.limit) {
      question.is_met(@mission, plans.trimmed(way, question.pool))
    }
  } by {
    plans.trimmed_plan_works(@mission, way, question.offers, question.pool)
  }

  @find_plan(question)
}

// Returns none if no plan meets the question. The preferred plan is kept if the weight allows.
fn Search.find_plan(self, question: Question) -> Setup? {
  claim if result is none {
    every plan: Plan { not question.is_met(@mission, plan) }
  }

  claim if result is some(setup) { question.admits(@mission, setup.plan) }

  preferred = try @find_at_any_weight(question)
  if weights.is_light_enough(@mission, preferred.plan, question.limit) {
    preferred
  } else {
    @find_light_plan(question)
  }
}

// The other offers that every plan for this one has. `plan` is any one of those plans.
pub fn Search.essential_offers(self, offer: Size, plan: [Size]) -> List<Size> {
  proved require makes_work(@mission, plan, offer)
  claim every id: Size { result.has(id) == plans.depends_on(@mission, offer, id) }

  question = @open_question([offer], none)
  others = plan.filter(id => id != offer and @mission.items[id].source == :offer)
  var essential = List<Size>()
  for at, other in others {
    invariant every id in others[..at] {
      essential.has(id) or not plans.depends_on(@mission, offer, id)
    }

    if not @works_without(other, question, offer) { essential.push(other) }
  }

  essential
}

fn Search.works_without(self, left_out: Size, question: Question, offer: Size) -> Bool {
  proved require @is_open(question) and question.offers == [offer] and question.limit is none
  claim result == any way: Plan { makes_work(@mission, way, offer) and not way.has(left_out) }

  narrower = question.without(left_out)
  prove every way: Plan {
    if makes_work(@mission, way, offer) and not way.has(left_out) {
      narrower.is_met(@mission, plans.trimmed(way, question.pool))
    }
  } by {
    plans.trimmed_plan_works(@mission, way, [offer], question.pool)
  }

  setup = @find_plan(narrower) else return false
  @check(setup, question)
  true
}

// Nothing is said to work on the strength of a plan that hasn't been through here.
fn Search.check(self, setup: Setup, question: Question) {
  claim plans.is_right(@mission, setup, question.offers, question.limit)

  if not plans.is_sound(@mission, @stores, setup, question.offers, question.limit) {
    panic("the search only proposes sound plans")
  }
}

// The equipment that would run the offers at any weight, if there were enough of these consumables.
pub fn Search.chain_given_plenty(self, offers: [Size], consumables: [Text]) -> Plan? {
  pool = @open_question(offers, none).pool
  budget = Budget(@stores, pool, @available).with_plenty(@stores, pool, consumables)
  @find_chain(Branch { pool, paid: [], budget }, offers)?.plan
}

// Its pool has every item that a plan for these offers could list, and its quota every box.
fn Search.open_question(self, offers: [Size], limit: Kg?) -> Question {
  claim @is_open(result) and result.offers == offers and result.limit == limit

  equipment = @chains.upstream(offers)
  lots = @stores.lots_for(equipment)
  proof candidates_are_enough(self, equipment, lots)
  Question { offers, pool: equipment + lots, quota: @available, limit }
}
