// What each part of the search is asked.
import ../missions { Kg, Mission }
import ./plans { has_all, works_within }
import ./tallies { Tally, keeps_to }
import ./weights

// Is there a plan that runs all of the `offers`, lists only items in the `pool`, has no more boxes
// of any lot than the `quota` does, and weighs no more than the `limit`? A quota may list all of
// the mission's lots, so questions share it.
pub data Question { offers: List<Size>, pool: List<Size>, quota: Frozen<Tally>, limit: Kg? }

// The plan lists only what it may, though it needn't work.
pub spec fn Question.admits(self, mission: Mission, plan: [Size]) -> Bool {
  has_all(plan, @offers) and has_all(@pool, plan) and keeps_to(mission, plan, @quota)
}

pub spec fn Question.is_met_at_any_weight(self, mission: Mission, plan: [Size]) -> Bool {
  works_within(mission, plan, @offers, @pool) and keeps_to(mission, plan, @quota)
}

pub spec fn Question.is_met(self, mission: Mission, plan: [Size]) -> Bool {
  @is_met_at_any_weight(mission, plan) and weights.is_within(mission, plan, @limit)
}

pub fn Question.with_pool(self, take pool: List<Size>) -> Question { Question { ..self, pool } }

pub fn Question.with_quota(self, take quota: Tally) -> Question {
  Question { ..self, quota: Frozen.of(quota) }
}

pub fn Question.without(self, left_out: Size) -> Question {
  @with_pool(@pool.filter(id => id != left_out))
}

pub fn Question.most_kg(self) -> Kg {
  claim @limit == result

  @limit else panic("only a question that has a limit is weighed")
}
