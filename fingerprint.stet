// A cheap test that tells nearly all tangles apart. Lists for the same tangle always leave the same
// fingerprint, but a few lists for different tangles do too.
//
// Each strand carries a number, and when it passes under another, some of that one's is mixed in.
// This is Burau's representation, modulo a prime.

import ./crossing { Crossing, Side }
import ./layer { Strands }
import ./sliding { Route, Slide, Step, all_fit, leads, left, opposite, slides }
import ./wasting { has_no_partner, is_wasted_pair, only_the_stretch_matters }

part tags, proofs/fingerprint_laws, proofs/tag_laws

const prime = 2_147_483_647

// The weights' product is 1, modulo the prime, so opposite crossings undo each other.
const left_weight = 48_271
const right_weight = 1_899_818_559

pub type Mark = Int where 0 <= it < prime

// The fingerprint of no crossings, which has a mark for the strand at each position.
pub fn straight_marks(strands: Strands) -> List<Mark> {
  claim result.size == strands

  List.filled_by(strands, position => position % prime)
}

pub fn cross_marks(edit marks: [Mark], crossing: Crossing) {
  require 0 <= crossing.position < marks.size - 1
  claim marks == marks_after(crossing, old marks)

  at = crossing.position
  (marks[at], marks[at + 1]) = crossed(marks[at], marks[at + 1], crossing.over)
}

fn crossed(on_left: Mark, on_right: Mark, over: Side) -> (Mark, Mark) {
  match over {
    :left => (mixed(on_right, on_left, left_weight), on_left)
    :right => (on_right, mixed(on_left, on_right, right_weight))
  }
}

fn mixed(under: Mark, over: Mark, weight: Mark) -> Mark {
  (over + weight * (under - over)).floor_mod(prime)
}

// The marks after a whole tangle.
pub spec fn marks_along(tangle: [Crossing], marks: [Mark]) -> [Mark] {
  claim result.size == marks.size

  last = tangle.last() else return marks
  marks_after(last, marks_along(tangle[..tangle.size - 1], marks))
}

pub spec fn marks_after(crossing: Crossing, marks: [Mark]) -> [Mark] {
  claim result.size == marks.size

  at = crossing.position
  if not (0 <= at < marks.size - 1) { return marks }
  (on_left, on_right) = (marks[at], marks[at + 1])
  match crossing.over {
    :left =>
      marks.with_item_at(at, mixed(on_right, on_left, left_weight)).with_item_at(at + 1, on_left)
    :right =>
      marks.with_item_at(at, on_right).with_item_at(at + 1, mixed(on_left, on_right, right_weight))
  }
}
