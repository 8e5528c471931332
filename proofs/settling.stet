// Pulling crossings forward until none can move gives the same layers, whatever order they're
// pulled in. Here the list keeps its length, so straight layers and half twists stay in it.

import ../layer { Layer, Strands, can_pull, is_settled_pair }
import ../spelling { far_swaps_commute, near_swaps_commute, opposite_swaps_commute, pulling_slides }
import ../stack { all_have, backlog, backlog_falls }

// The crossing at `position` goes from the layer at `at` to the one before it.
pub spec data Pull { at: Int, position: Int }

pub spec fn allows(layers: [Layer], pull: Pull) -> Bool {
  0 < pull.at < layers.size and can_pull(layers[pull.at - 1], layers[pull.at], pull.position)
}

pub spec fn is_settled(layers: [Layer]) -> Bool {
  every at in 1..layers.size { is_settled_pair(layers[at - 1], layers[at]) }
}

pub spec fn pulled(strands: Strands, layers: [Layer], pull: Pull) -> [Layer] {
  opaque

  require all_have(strands, layers), 0 < pull.at < layers.size, 0 <= pull.position < strands - 1
  claim result.size == layers.size and all_have(strands, result)
  claim result[pull.at - 1] == layers[pull.at - 1].ends_swapped(pull.position)
  claim result[pull.at] == layers[pull.at].starts_swapped(pull.position)
  claim every i in 0..layers.size { i == pull.at - 1 or i == pull.at or result[i] == layers[i] }

  layers
    .with_item_at(pull.at - 1, layers[pull.at - 1].ends_swapped(pull.position))
    .with_item_at(pull.at, layers[pull.at].starts_swapped(pull.position))
}

pub spec fn some_pull(layers: [Layer]) -> Pull? {
  opaque

  claim if result is some(pull) { allows(layers, pull) } else { is_settled(layers) }

  for at in 1..layers.size {
    invariant every i in 1..at { is_settled_pair(layers[i - 1], layers[i]) }

    for position in 0..layers[at].ends.size - 1 {
      if can_pull(layers[at - 1], layers[at], position) { return Pull { at, position } }
    }
  }

  none
}

pub spec fn settled(strands: Strands, layers: [Layer]) -> [Layer] {
  opaque

  require all_have(strands, layers)
  decreases backlog(layers)
  claim all_have(strands, result) and is_settled(result)

  pull = some_pull(layers) else return layers
  proof makes_progress(strands, layers, pull)
  settled(strands, pulled(strands, layers, pull))
}

pub proof fn makes_progress(strands: Strands, layers: [Layer], pull: Pull) {
  require all_have(strands, layers), allows(layers, pull)
  claim backlog(pulled(strands, layers, pull)) < backlog(layers)

  pulling_slides(layers[pull.at - 1], layers[pull.at], pull.position)
  backlog_falls(layers, pull.at, pulled(strands, layers, pull))
}

pub proof fn already_settled(strands: Strands, layers: [Layer]) {
  require all_have(strands, layers), is_settled(layers)
  claim settled(strands, layers) == layers
}

// This is Newman's argument. Two different pulls can be brought together again in one or two more.
pub proof fn any_pull_first(strands: Strands, layers: [Layer], pull: Pull) {
  require all_have(strands, layers), allows(layers, pull)
  decreases backlog(layers)
  claim settled(strands, pulled(strands, layers, pull)) == settled(strands, layers)

  if some_pull(layers) is some(other) {
    a = pulled(strands, layers, pull)
    b = pulled(strands, layers, other)
    makes_progress(strands, layers, pull)
    makes_progress(strands, layers, other)
    if are_neighbors(pull, other) {
      neighbors_meet(strands, layers, pull, other)
      neighbors_meet(strands, layers, other, pull)
      any_pull_first(strands, a, other)
      any_pull_first(strands, b, pull)
      makes_progress(strands, b, pull)
      any_pull_first(strands, pulled(strands, a, other), pull)
      any_pull_first(strands, pulled(strands, b, pull), other)
    } else if pull != other {
      strangers_meet(strands, layers, pull, other)
      strangers_meet(strands, layers, other, pull)
      any_pull_first(strands, a, other)
      any_pull_first(strands, b, pull)
    }
  }
}

// Whether two pulls move crossings that share a strand, between the same two layers.
spec fn are_neighbors(a: Pull, b: Pull) -> Bool {
  a.at == b.at and (a.position - b.position).abs() == 1
}

proof fn neighbors_meet(strands: Strands, layers: [Layer], a: Pull, b: Pull) {
  require all_have(strands, layers), allows(layers, a), allows(layers, b), are_neighbors(a, b)

  spec after_ab = pulled(strands, pulled(strands, layers, a), b)
  spec after_ba = pulled(strands, pulled(strands, layers, b), a)
  claim allows(pulled(strands, layers, a), b) and allows(after_ab, a)
  claim pulled(strands, after_ab, a) == pulled(strands, after_ba, b)

  near_swaps_commute(layers[a.at - 1], a.position, b.position)
  near_swaps_commute(layers[a.at], a.position, b.position)
}

proof fn strangers_meet(strands: Strands, layers: [Layer], a: Pull, b: Pull) {
  require all_have(strands, layers), allows(layers, a), allows(layers, b)
  require a != b, not are_neighbors(a, b)
  claim allows(pulled(strands, layers, a), b)
  claim pulled(strands, pulled(strands, layers, a), b)
    == pulled(strands, pulled(strands, layers, b), a)

  if a.at == b.at {
    far_swaps_commute(layers[a.at - 1], a.position, b.position)
    far_swaps_commute(layers[a.at], a.position, b.position)
  } else if a.at + 1 == b.at {
    opposite_swaps_commute(layers[a.at], a.position, b.position)
  } else if b.at + 1 == a.at {
    opposite_swaps_commute(layers[b.at], b.position, a.position)
  }
}

// So any stretch of the list can be settled before the rest.
pub proof fn any_part_first(strands: Strands, above: [Layer], middle: [Layer], below: [Layer]) {
  require all_have(strands, above), all_have(strands, middle), all_have(strands, below)
  decreases backlog(middle)
  claim settled(strands, above + middle + below)
    == settled(strands, above + settled(strands, middle) + below)

  if some_pull(middle) is some(pull) {
    shifted = Pull { at: above.size + pull.at, position: pull.position }
    next = pulled(strands, middle, pull)
    any_pull_first(strands, above + middle + below, shifted)
    makes_progress(strands, middle, pull)
    any_part_first(strands, above, next, below)
  }
}
