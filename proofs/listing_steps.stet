// Why a braid's list is the shortest of its shape, and what its layers say about it.

part of braids

proof fn spelling_backward(strands: Strands, layers: [Layer]) {
  require all_have(strands, layers)
  decreases layers.size

  spec undone = all_undone_singly(lacking(layers))
  claim all_fit(strands, undone) and all_over(:right, undone)
  claim slides(strands, all_spelled(layers), undone + twists(strands, layers.size))

  stays(strands, [])
  if layers.size > 0 {
    last = layers.size - 1
    passed = turned([layers[last]], last)[0]
    spelling_backward(strands, layers[..last])
    undoing_reverses(spelled(passed.rest_of_twist()))
    spelling_one_backward(strands, layers, last, passed, all_undone_singly(lacking(layers[..last])))
  }
}

internal proof fn listing_is_the_braid(braid: Braid) {
  spec forward = turned(braid.stack, braid.half_twists)[braid.backward_layers()..]

  claim braid.is_listed_by(braid.listing())
  claim all_over(:left, braid.listing()) or left_overs(braid.listing()) == all_spelled(forward).size

  backward = braid.stack[..braid.backward_layers()]
  spelling_backward(braid.strands, backward)
  spelling_the_rest(braid, all_undone_singly(lacking(backward)))
}

proof fn undoing_keeps_positions(tangle: [Crossing], position: Int) {
  decreases tangle.size
  claim undoing(tangle).size == tangle.size
  claim crosses_at(undoing(tangle), position) == crosses_at(tangle, position)

  if tangle.size > 0 { undoing_keeps_positions(tangle[1..], position) }
}

proof fn undoing_layers_keeps_positions(layers: [Layer], position: Int) {
  decreases layers.size
  claim all_undone_singly(layers).size == all_spelled(layers).size
  claim crosses_at(all_undone_singly(layers), position) == crosses_at(all_spelled(layers), position)

  if layers.last() is some(last) {
    undoing_layers_keeps_positions(layers[..layers.size - 1], position)
    undoing_keeps_positions(spelled(last), position)
  }
}

proof fn twists_repeat(strands: Strands, count: Int, position: Int) {
  decreases count.abs()

  spec twist = spelled(half_twist(strands))
  claim twists(strands, count).size == count.abs() * twist.size
  claim crosses_at(twists(strands, count), position) == (count != 0 and crosses_at(twist, position))

  undoing_keeps_positions(spelled(half_twist(strands)), position)
  if count != 0 { twists_repeat(strands, count - count.sign(), position) }
}

// The list has the crossings of the whole twists and of the listed layers, though some are undone.
proof fn listing_has_its_parts(braid: Braid, position: Int) {
  spec twist = spelled(half_twist(braid.strands))
  spec layers = all_spelled(braid.listed_layers())

  claim braid.listing().size == braid.whole_twists().abs() * twist.size + layers.size
  claim crosses_at(braid.listing(), position)
    == ((braid.whole_twists() != 0 and crosses_at(twist, position)) or crosses_at(layers, position))

  twists_repeat(braid.strands, braid.whole_twists(), position)
  undoing_layers_keeps_positions(lacking(braid.stack[..braid.backward_layers()]), position)
}
