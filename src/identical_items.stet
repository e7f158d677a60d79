// Finds items that are copies of each other, which is how a mission says that a supplier has
// plenty. The search then doesn't try them in every combination.
part proofs/identical_items

import ../missions { Mission }
import ./plans { runs_all }
import ./power { Connection, step_of }
import ./stock { extra_use }
import ./tallies { boxes_in }
import ./weights

// Whether either could take the other's place in a load, which would work and weigh the same.
pub fn are_copies(mission: Mission, a: Size, b: Size) -> Bool {
  claim result == are_alike(mission, a, b)

  first = mission.items[a]
  second = mission.items[b]
  not (first.source.is_in_hand or second.source.is_in_hand)
    and first.lot is none
    and second.lot is none
    and first.kg == second.kg
    and first.provides == second.provides
    and first.needs == second.needs
    and first.uses == second.uses
}
