// What it means to pull strands out of a list of crossings. None of this is compiled.

import ./closing_up { kept_count, nth_kept, rank, rank_is_undone, ranks_rise }
import ./crossing { Crossing }
import ./layer { Layer, Strands, across, half_twist, is_kept_part, straight }
import ./sliding {
  Route, Slide, Step, all_fit, back, basic, chain, drop_last, inside, leads, left, opposite, slides,
  stays, then,
}
import ./spelling {
  any_first_crossing, disorder, disorder_falls, first_crossing, no_crossing_is_straight,
  one_more_twist, spelled, straight_is_empty, twists,
}

part proofs/erasing_laws, proofs/erasing_layers

// Says of each strand whether it's kept.
pub spec fn all_but(strands: Strands, removed: [Int]) -> [Bool] {
  range_list(0, strands).map(strand => not removed.has(strand))
}

// The crossings between strands that are kept, at their positions among those strands.
pub spec fn erased(tangle: [Crossing], is_kept: [Bool]) -> [Crossing] {
  opaque

  if tangle.size == 0 { return [] }
  remnant(tangle[0], is_kept) + erased(tangle[1..], kept_after(tangle[0].position, is_kept))
}

pub spec fn remnant(crossing: Crossing, is_kept: [Bool]) -> [Crossing] {
  at = crossing.position
  if 0 <= at < is_kept.size - 1 and is_kept[at] and is_kept[at + 1] {
    [Crossing { position: rank(is_kept, at), over: crossing.over }]
  } else {
    []
  }
}

// Which positions have a strand that's kept, after a crossing at `position`.
pub spec fn kept_after(position: Int, is_kept: [Bool]) -> [Bool] {
  opaque

  claim result.size == is_kept.size
  claim if 0 <= position < is_kept.size - 1 {
    every i in 0..is_kept.size { result[i] == is_kept[across(position, i)] }
  } else {
    result == is_kept
  }

  if not (0 <= position < is_kept.size - 1) { return is_kept }
  range_list(0, is_kept.size).map(i => is_kept[across(position, i)])
}

// The same, after a whole tangle.
pub spec fn kept_along(tangle: [Crossing], is_kept: [Bool]) -> [Bool] {
  claim result.size == is_kept.size

  if tangle.size == 0 {
    is_kept
  } else {
    kept_along(tangle[1..], kept_after(tangle[0].position, is_kept))
  }
}
