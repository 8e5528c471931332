// Keeps a list of layers in normal form.

import ./layer { Layer, Strands, can_pull, half_twist, is_settled_pair, straight }

// Adds a layer to a stack that's in normal form, and slides crossings toward the front until it's
// in normal form again. Any layer that fills up is slid off the end, and the result is how many
// did.
pub fn push_and_settle(edit stack: List<Layer>, take layer: Layer) -> Size {
  proved require is_normal(layer.ends.size, stack)
  claim is_normal(layer.ends.size, stack)
  claim stack.size + result <= old stack.size + 1
  claim if layer.ends.size < 2 { result == 0 }

  spec strands = layer.ends.size
  var at = stack.size, half_twists: Size = 0
  stack.push(layer)
  while at < stack.size {
    invariant at <= stack.size and all_have(strands, stack)
    invariant every i in 0..at { is_in_place(strands, stack, i) }
    invariant stack.size + half_twists <= old stack.size + 1
    invariant if strands < 2 { half_twists == 0 }

    if stack[at].is_straight() {
      _ = stack.remove(at)
    } else if stack[at].is_half_twist() {
      _ = stack.remove(at)
      flip_all(edit stack[at..])
      half_twists += 1
    } else if at > 0 and stack[at - 1].pull_from(edit stack[at]) {
      at -= 1
    } else {
      at += 1
    }
  }

  half_twists
}

pub fn flip_all(edit layers: [Layer]) {
  claim layers == all_flipped(old layers)

  for edit layer in layers { layer.flip() }
}

// What Garside's normal form asks of its layers.
pub spec fn is_normal(strands: Strands, layers: [Layer]) -> Bool {
  all_have(strands, layers) and every at in 0..layers.size { is_in_place(strands, layers, at) }
}

// A layer isn't straight or a half twist, and can't give a crossing to the one before it.
pub spec fn is_in_place(strands: Strands, layers: [Layer], at: Int) -> Bool {
  require 0 <= at < layers.size

  layers[at] != straight(strands)
    and layers[at] != half_twist(strands)
    and (at == 0 or is_settled_pair(layers[at - 1], layers[at]))
}

pub spec fn all_have(strands: Strands, layers: [Layer]) -> Bool {
  every layer in layers { layer.ends.size == strands }
}

pub spec fn all_flipped(layers: [Layer]) -> [Layer] { layers.map(layer => layer.flipped()) }

pub proof fn flipping_keeps_normal(strands: Strands, layers: [Layer]) {
  require is_normal(strands, layers)
  claim is_normal(strands, all_flipped(layers))

  prove every at in 0..layers.size { is_in_place(strands, all_flipped(layers), at) } by {
    prove is_in_place(strands, layers, at)
    flipping_keeps_proper(strands, layers[at])
    if at > 0 { flipping_keeps_settled(layers[at - 1], layers[at]) }
  }
}

proof fn flipping_keeps_proper(strands: Strands, layer: Layer) {
  require layer.ends.size == strands
  claim if layer.flipped() == straight(strands) { layer == straight(strands) }
  claim if layer.flipped() == half_twist(strands) { layer == half_twist(strands) }

  prove layer.flipped().flipped() == layer
  prove straight(strands).flipped() == straight(strands)
  prove half_twist(strands).flipped() == half_twist(strands)
}

proof fn flipping_keeps_settled(layer: Layer, next: Layer) {
  require layer.ends.size == next.ends.size, is_settled_pair(layer, next)
  claim is_settled_pair(layer.flipped(), next.flipped())

  prove every at in 0..next.ends.size - 1 { not can_pull(layer.flipped(), next.flipped(), at) } by {
    prove not can_pull(layer, next, next.ends.size - 2 - at)
  }
}
