// Lists of layers that settle into the same ones, once the straight layers are left out.

import ../layer { Layer, Strands, half_twist, straight }
import ../spelling {
  disorder, disorder_falls, first_crossing, no_crossing_is_straight, two_complements_flip,
}
import ../stack { all_have, is_normal }
import ./settling { Pull, already_settled, any_part_first, any_pull_first, settled }

pub spec fn merged(strands: Strands, layers: [Layer]) -> [Layer] {
  require all_have(strands, layers)

  without_straight(strands, settled(strands, layers))
}

pub spec fn without_straight(strands: Strands, layers: [Layer]) -> [Layer] {
  layers.filter(layer => layer != straight(strands))
}

// Whether `whole` is `first` followed by `second`, with no pair of strands crossing in both.
spec fn joins(first: Layer, second: Layer, whole: Layer) -> Bool {
  strands = whole.ends.size
  first.ends.size == second.ends.size == strands
    and (every i in 0..strands { whole.ends[first.starts[i]] == second.ends[i] })
    and every j in 0..strands {
      every i in 0..j {
        first.starts[i] < first.starts[j] or second.ends[i] < second.ends[j]
      }
    }
}

proof fn pair_joins(strands: Strands, first: Layer, second: Layer, whole: Layer) {
  require whole.ends.size == strands, joins(first, second, whole)
  decreases disorder(second)
  claim settled(strands, [first, second]) == [whole, straight(strands)]

  if first_crossing(second) is some(position) {
    longer = first.ends_swapped(position)
    shorter = second.starts_swapped(position)
    any_pull_first(strands, [first, second], Pull { at: 1, position })
    disorder_falls(second, position)
    pair_joins(strands, longer, shorter, whole)
  } else {
    no_crossing_is_straight(second)
  }
}

proof fn straight_vanishes(strands: Strands, above: [Layer], below: [Layer]) {
  require all_have(strands, above), all_have(strands, below)
  decreases below.size
  claim merged(strands, above + [straight(strands)] + below) == merged(strands, above + below)

  empty = straight(strands)
  if below.size == 0 {
    any_part_first(strands, [], above, [empty])
    already_settled(strands, settled(strands, above) + [empty])
    prove above + [empty] + below == above + [empty] and above + below == above
  } else {
    next = below[0]
    pair_joins(strands, empty, next, next)
    any_part_first(strands, above, [empty, next], below[1..])
    straight_vanishes(strands, above + [next], below[1..])
    prove above + [empty] + below == above + [empty, next] + below[1..]
  }
}

proof fn all_straight_vanish(strands: Strands, above: [Layer], middle: [Layer], below: [Layer]) {
  require all_have(strands, above), all_have(strands, middle), all_have(strands, below)
  decreases middle.size
  claim merged(strands, above + middle + below)
    == merged(strands, above + without_straight(strands, middle) + below)

  if middle.size > 0 {
    first = middle[0]
    rest = middle[1..]
    kept = without_straight(strands, rest)
    prove above + middle + below == above + [first] + rest + below
    all_straight_vanish(strands, above + [first], rest, below)
    if first == straight(strands) {
      straight_vanishes(strands, above, kept + below)
    } else {
      prove above + [first] + kept + below == above + without_straight(strands, middle) + below
    }
  }
}

// Whether two lists of layers merge into the same one.
pub spec fn are_alike(strands: Strands, a: [Layer], b: [Layer]) -> Bool {
  all_have(strands, a) and all_have(strands, b) and merged(strands, a) == merged(strands, b)
}

// Carries on from `start`, by changing one part of what it has become for a part that's alike.
pub proof fn exchange(
  strands: Strands,
  start: [Layer],
  above: [Layer],
  a: [Layer],
  b: [Layer],
  below: [Layer],
) {
  require all_have(strands, above), all_have(strands, below), are_alike(strands, a, b)
  require start == above + a + below or are_alike(strands, start, above + a + below)
  claim are_alike(strands, start, above + b + below)

  any_part_first(strands, above, a, below)
  any_part_first(strands, above, b, below)
  all_straight_vanish(strands, above, settled(strands, a), below)
  all_straight_vanish(strands, above, settled(strands, b), below)
}

proof fn pair_merges(strands: Strands, first: Layer, second: Layer, whole: Layer) {
  require whole.ends.size == strands, joins(first, second, whole)
  claim are_alike(strands, [first, second], [whole])

  pair_joins(strands, first, second, whole)
}

pub proof fn crossing_merges(strands: Strands, position: Int, layer: Layer) {
  require layer.ends.size == strands, 0 <= position < strands - 1, not layer.begins_at(position)
  claim are_alike(
    strands,
    [straight(strands).starts_swapped(position), layer],
    [layer.starts_swapped(position)],
  )

  pair_merges(
    strands,
    straight(strands).starts_swapped(position),
    layer,
    layer.starts_swapped(position),
  )
}

pub proof fn complement_merges(strands: Strands, layer: Layer) {
  require layer.ends.size == strands
  claim are_alike(strands, [layer.rest_of_twist(), layer], [half_twist(strands)])

  pair_merges(strands, layer.rest_of_twist(), layer, half_twist(strands))
}

pub proof fn twist_flips(strands: Strands, layer: Layer) {
  require layer.ends.size == strands
  claim are_alike(strands, [layer, half_twist(strands)], [half_twist(strands), layer.flipped()])

  twist = half_twist(strands)
  flipped = layer.flipped()
  between = flipped.rest_of_twist()
  two_complements_flip(flipped)
  prove flipped.flipped() == layer
  complement_merges(strands, flipped)
  complement_merges(strands, between)
  exchange(strands, [layer, twist], [layer], [twist], [between, flipped], [])
  exchange(strands, [layer, twist], [], [layer, between], [twist], [flipped])
}

pub proof fn full_twist_commutes(strands: Strands, layers: [Layer]) {
  require all_have(strands, layers)
  decreases layers.size

  spec full = [half_twist(strands), half_twist(strands)]
  claim are_alike(strands, layers + full, full + layers)

  twist = half_twist(strands)
  start = layers + [twist, twist]
  if layers.size > 0 {
    first = layers[0]
    rest = layers[1..]
    full_twist_commutes(strands, rest)

    // One half twist flips the layer, and the other flips it back.
    twist_flips(strands, first)
    twist_flips(strands, first.flipped())
    prove first.flipped().flipped() == first
    exchange(strands, start, [first], rest + [twist, twist], [twist, twist] + rest, [])
    exchange(strands, start, [], [first, twist], [twist, first.flipped()], [twist] + rest)
    exchange(strands, start, [twist], [first.flipped(), twist], [twist, first], rest)
  }
}

pub proof fn twist_stays_first(strands: Strands, layers: [Layer]) {
  require strands >= 2, all_have(strands, layers)
  claim merged(strands, [half_twist(strands)] + layers)
    == [half_twist(strands)] + merged(strands, layers)

  twist = half_twist(strands)
  prove twist.ends[0] != straight(strands).ends[0]
  any_part_first(strands, [twist], layers, [])
  already_settled(strands, [twist] + settled(strands, layers))
}

pub proof fn normal_is_merged(strands: Strands, layers: [Layer]) {
  require is_normal(strands, layers)
  claim merged(strands, layers) == layers
}
