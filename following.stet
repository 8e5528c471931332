// What it means to follow strands through a list of crossings. None of this is compiled.

import ./crossing { Crossing }
import ./layer { Layer, Strands, across, half_twist }
import ./sliding { Route, Slide, Step, all_fit, leads, slides }
import ./spelling {
  all_spelled, disorder, disorder_falls, first_crossing, no_crossing_is_straight, one_more_twist,
  spelled, twists,
}

part proofs/following_laws

// Where the strand that starts at `at` ends.
pub spec fn end_along(tangle: [Crossing], at: Int) -> Int {
  if tangle.size == 0 { at } else { end_along(tangle[1..], across(tangle[0].position, at)) }
}

// How often the strands that start at `a` and `b` cross with the left one over, less how often they
// do with the right one over.
pub spec fn half_turns_along(tangle: [Crossing], a: Int, b: Int) -> Int {
  if tangle.size == 0 { return 0 }
  position = tangle[0].position
  later = half_turns_along(tangle[1..], across(position, a), across(position, b))
  if min(a, b) != position or max(a, b) != position + 1 { return later }
  if tangle[0].over is :left { later + 1 } else { later - 1 }
}
