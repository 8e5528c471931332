// Keeps a list of layers in normal form.

import ./layer { Layer, Strands, half_twist, is_settled_pair, straight }
import ./crossing { Crossing }
import ./sliding { slides, stays, then }
import ./spelling { all_spelled, spelled, straight_is_empty, twist_passes, twists, twists_add }

part proofs/stack_steps

// Adds a layer to a stack that's in normal form, and slides crossings toward the front until it's
// in normal form again. Any layer that fills up is slid off the end, and the result is how many
// did.
pub fn push_and_settle(edit stack: List<Layer>, take layer: Layer) -> Size {
  proved require is_normal(layer.ends.size, stack)
  claim is_normal(layer.ends.size, stack)
  claim stack.size + result <= old stack.size + 1
  claim if layer.ends.size < 2 { result == 0 }
  claim amounts_to(layer.ends.size, all_spelled(old stack) + spelled(layer), stack, result)

  spec strands = layer.ends.size
  spec start = all_spelled(stack) + spelled(layer)
  proof pushing(strands, stack, layer)
  var at = stack.size, half_twists: Size = 0
  stack.push(layer)
  while at < stack.size {
    // The layers before `at` are in normal form.
    invariant at <= stack.size and every i in 0..at { is_in_place(strands, stack, i) }

    invariant all_have(strands, stack)
    invariant amounts_to(strands, start, stack, half_twists)
    decreases (stack.size, backlog(stack), stack.size - at)

    spec before = stack
    if stack[at].is_straight() {
      proof dropping_straight(strands, stack, at)
      _ = stack.remove(at)
    } else if stack[at].is_half_twist() {
      _ = stack.remove(at)
      flip_all(edit stack[at..])
      proof dropping_twist(strands, start, before, at, stack, half_twists)
      half_twists += 1
    } else if at > 0 and stack[at - 1].pull_from(edit stack[at]) {
      proof changing_pair(strands, start, before, at, stack, half_twists)
      at -= 1
    } else {
      at += 1
    }
  }

  half_twists
}

pub fn flip_all(edit layers: [Layer]) {
  claim layers == all_flipped(old layers)

  for edit layer in layers { layer.flip() }
}

// What Garside's normal form asks of its layers.
pub spec fn is_normal(strands: Strands, layers: [Layer]) -> Bool {
  all_have(strands, layers) and every at in 0..layers.size { is_in_place(strands, layers, at) }
}

// A layer isn't straight or a half twist, and can't give a crossing to the one before it.
pub spec fn is_in_place(strands: Strands, layers: [Layer], at: Int) -> Bool {
  require 0 <= at < layers.size

  layers[at] != straight(strands)
    and layers[at] != half_twist(strands)
    and (at == 0 or is_settled_pair(layers[at - 1], layers[at]))
}

pub spec fn all_have(strands: Strands, layers: [Layer]) -> Bool {
  every layer in layers { layer.ends.size == strands }
}

pub spec fn all_flipped(layers: [Layer]) -> [Layer] { layers.map(layer => layer.flipped()) }

// Whether a tangle slides into these layers, followed by this many half twists.
pub spec fn amounts_to(
  strands: Strands,
  tangle: [Crossing],
  layers: [Layer],
  half_twists: Int,
) -> Bool {
  slides(strands, tangle, all_spelled(layers) + twists(strands, half_twists))
}

// How many layers lie ahead of each crossing, in all. It falls whenever one is pulled forward.
pub spec fn backlog(layers: [Layer]) -> Int {
  claim result >= 0

  last = layers.size - 1
  if last < 0 { 0 } else { backlog(layers[..last]) + last * spelled(layers[last]).size }
}
