// A cheap test that tells nearly all tangles apart. Lists for the same tangle always leave the same
// fingerprint, but a few lists for different tangles do too.
//
// Each strand carries a number, and when it passes under another, some of that one's is mixed in.
// This is Burau's representation, modulo a prime.

import ./crossing { Crossing }
import ./layer { Strands }

const prime = 2_147_483_647

// The weights' product is 1, modulo the prime, so opposite crossings undo each other.
const left_weight = 48_271
const right_weight = 1_899_818_559

pub type Mark = Int where 0 <= it < prime

// The fingerprint of no crossings, which has a mark for the strand at each position.
pub fn straight_marks(strands: Strands) -> List<Mark> {
  List.filled_by(strands, position => position % prime)
}

pub fn cross_marks(edit marks: [Mark], crossing: Crossing) {
  at = crossing.position
  (left, right) = (marks[at], marks[at + 1])
  (marks[at], marks[at + 1]) = match crossing.over {
    :left => (mixed(right, left, left_weight), left)
    :right => (right, mixed(left, right, right_weight))
  }
}

fn mixed(under: Mark, over: Mark, weight: Mark) -> Mark {
  (over + weight * (under - over)).floor_mod(prime)
}
