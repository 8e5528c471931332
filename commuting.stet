// What it means to change the order of crossings that share no strand. None of this is compiled.

import ./crossing { Crossing }
import ./layer { across }
import ./sliding { all_fit, back, basic, chain, inside, opposite, slides, stays, then }
import ./wasting { has_no_wasted_pair, is_wasted_pair }

part proofs/commuting_laws

// Whether two crossings have no lane in common.
pub spec fn are_apart(a: Crossing, b: Crossing) -> Bool {
  a.position + 1 < b.position or b.position + 1 < a.position
}

pub spec fn all_apart(tangle: [Crossing], crossing: Crossing) -> Bool {
  every other in tangle { are_apart(other, crossing) }
}

// Whether these crossings are by rising position, and no two have a lane in common.
pub spec fn are_side_by_side(round: [Crossing]) -> Bool {
  every later in 0..round.size {
    every earlier in 0..later { round[earlier].position + 1 < round[later].position }
  }
}

// Whether `after` is the same crossings and the same tangle, and wastes a pair only if `before`
// does.
pub spec fn is_as_good(strands: Int, before: [Crossing], after: [Crossing]) -> Bool {
  is_permutation(before, after)
    and slides(strands, before, after)
    and (has_no_wasted_pair(strands, after) or not has_no_wasted_pair(strands, before))
}
