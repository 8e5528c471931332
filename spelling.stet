// The crossings that layers and half twists stand for. None of this is compiled.

import ./counting { all_over, crosses_at }
import ./crossing { Crossing }
import ./layer { Layer, Strands, across, can_pull, half_twist, straight }
import ./reordering { can_trade }
import ./sliding {
  all_fit, basic, chain, drop_last, inside, left, slides, stays, then, undoing, undoing_cancels,
  undoing_fits, undoing_reverses,
}
import ./stack { all_flipped, all_have }

part proofs/layer_slides, proofs/twist_slides

// A layer's crossings, always taking the leftmost one that can come next.
pub spec fn spelled(layer: Layer) -> [Crossing] {
  opaque

  decreases disorder(layer)
  claim all_fit(layer.ends.size, result) and all_over(:left, result)

  position = first_crossing(layer) else return []
  proof disorder_falls(layer, position)
  left(position) + spelled(layer.starts_swapped(position))
}

pub spec fn all_spelled(layers: [Layer]) -> [Crossing] { layers.flat_map(layer => spelled(layer)) }

// A count of half twists, which are undone if it's negative.
pub spec fn twists(strands: Strands, count: Int) -> [Crossing] {
  opaque

  decreases count.abs()
  claim all_fit(strands, result)

  twist = spelled(half_twist(strands))
  proof undoing_fits(strands, twist)
  if count > 0 {
    twists(strands, count - 1) + twist
  } else if count < 0 {
    twists(strands, count + 1) + undoing(twist)
  } else {
    []
  }
}

// What layers become when a count of half twists is slid past them.
pub spec fn turned(layers: [Layer], count: Int) -> [Layer] {
  if count % 2 == 0 { layers } else { all_flipped(layers) }
}

pub spec fn first_crossing(layer: Layer) -> Int? {
  opaque

  claim if result is some(position) { layer.begins_at(position) }
  claim if result is none {
    every position in 0..layer.ends.size - 1 { not layer.begins_at(position) }
  }

  range_list(0, layer.ends.size).first_where(position => layer.begins_at(position))
}

// A number that falls whenever a crossing is taken off a layer.
pub spec fn disorder(layer: Layer) -> Int {
  opaque

  claim result >= 0

  disorder_before(layer.ends, layer.ends.size)
}

spec fn disorder_before(ends: [Size], end: Int) -> Int {
  require 0 <= end <= ends.size
  claim result >= 0

  if end == 0 {
    0
  } else {
    disorder_before(ends, end - 1) + (ends.size - end) * ends[end - 1]
  }
}
