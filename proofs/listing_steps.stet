// Why a braid's list is the shortest of its shape, and what its layers say about it.

part of braids

proof fn spelling_one_backward(
  strands: Strands,
  layers: [Layer],
  index: Int,
  passed: Layer,
  so_far: [Crossing],
) {
  require all_have(strands, layers), 0 <= index < layers.size
  require passed == turned([layers[index]], index)[0]
  require slides(strands, all_spelled(layers[..index]), so_far + twists(strands, index))
  claim slides(
    strands,
    all_spelled(layers[..index + 1]),
    so_far + undoing(spelled(passed.rest_of_twist())) + twists(strands, index + 1),
  )

  start = all_spelled(layers[..index + 1])
  next = spelled(layers[index])
  passing = twists(strands, index)
  twist = spelled(half_twist(strands))
  missing = spelled(passed.rest_of_twist())
  inside(strands, [], all_spelled(layers[..index]), so_far + passing, next)
  twists_pass(strands, index, [layers[index]])
  then(strands, start, so_far, passing + next, spelled(passed) + passing, [])
  undoing_cancels(strands, missing)
  then(strands, start, so_far, [], undoing(missing) + missing, spelled(passed) + passing)
  completes_a_twist(passed)
  then(strands, start, so_far + undoing(missing), missing + spelled(passed), twist, passing)
  twists_add(strands, 1, index)
  then(strands, start, so_far + undoing(missing), twist + passing, twists(strands, index + 1), [])
}

proof fn spelling_backward(strands: Strands, layers: [Layer]) {
  require all_have(strands, layers)
  decreases layers.size

  spec undone = all_undone_singly(lacking(layers))
  claim all_fit(strands, undone) and all_over(:right, undone)
  claim slides(strands, all_spelled(layers), undone + twists(strands, layers.size))

  stays(strands, [])
  if layers.size > 0 {
    last = layers.size - 1
    passed = turned([layers[last]], last)[0]
    spelling_backward(strands, layers[..last])
    undoing_reverses(spelled(passed.rest_of_twist()))
    spelling_one_backward(strands, layers, last, passed, all_undone_singly(lacking(layers[..last])))
  }
}

// After the backward layers come the half twists that are left, and then the other layers.
proof fn spelling_the_rest(braid: Braid, so_far: [Crossing]) {
  spec backward = braid.backward_layers()
  spec forward = all_spelled(turned(braid.stack, braid.half_twists)[backward..])
  spec whole = so_far + twists(braid.strands, braid.half_twists + backward) + forward

  require all_fit(braid.strands, so_far), all_over(:right, so_far), backward > 0 or so_far == []
  require slides(
    braid.strands,
    all_spelled(braid.stack[..backward]),
    so_far + twists(braid.strands, backward),
  )

  claim braid.is_listed_by(whole)
  claim all_over(:left, whole) or left_overs(whole) == forward.size

  strands = braid.strands
  cut = braid.backward_layers()
  rest = braid.stack[cut..]
  passed = turned(rest, braid.half_twists)
  borrowed = twists(strands, cut)
  passing = twists(strands, braid.half_twists)
  remaining = twists(strands, braid.half_twists + cut)
  start = braid.tangle()
  prove passed == turned(braid.stack, braid.half_twists)[cut..]
  prove all_spelled(braid.stack) == all_spelled(braid.stack[..cut]) + all_spelled(rest)
  inside(
    strands,
    [],
    all_spelled(braid.stack[..cut]),
    so_far + borrowed,
    all_spelled(rest) + passing,
  )
  twists_pass(strands, braid.half_twists, passed)
  flipping_twice(rest)
  then(
    strands,
    start,
    so_far + borrowed,
    all_spelled(rest) + passing,
    passing + all_spelled(passed),
    [],
  )
  twists_add(strands, cut, braid.half_twists)
  then(strands, start, so_far, borrowed + passing, remaining, all_spelled(passed))
  back(strands, start, so_far + remaining + all_spelled(passed))
  spelling_fits(strands, passed)
  twists_are_one_kind(strands, braid.half_twists + cut)
  prove left_overs(so_far) == 0 and left_overs(all_spelled(passed)) == all_spelled(passed).size
}

internal proof fn listing_is_the_braid(braid: Braid) {
  spec forward = turned(braid.stack, braid.half_twists)[braid.backward_layers()..]

  claim braid.is_listed_by(braid.listing())
  claim all_over(:left, braid.listing()) or left_overs(braid.listing()) == all_spelled(forward).size

  backward = braid.stack[..braid.backward_layers()]
  spelling_backward(braid.strands, backward)
  spelling_the_rest(braid, all_undone_singly(lacking(backward)))
}

// Lists for one tangle all have the same balance, so the one with the fewest left_overs is
// shortest.
internal proof fn none_is_shorter(braid: Braid, other: [Crossing]) {
  require braid.is_listed_by(other)
  claim braid.listing().size <= other.size

  strands = braid.strands
  listing_is_the_braid(braid)
  sliding_keeps_balance(strands, braid.listing(), braid.tangle())
  sliding_keeps_balance(strands, other, braid.tangle())
  if strands >= 2 {
    layers = turned(braid.stack, braid.half_twists)
    twists_go_first(braid)
    then(
      strands,
      twists(strands, braid.half_twists) + all_spelled(layers),
      [],
      braid.tangle(),
      other,
      [],
    )
    flipping_keeps_normal(strands, braid.stack)
    form_has_fewest_left_overs(strands, braid.half_twists, layers, other)
  }
}

proof fn undoing_keeps_positions(tangle: [Crossing], position: Int) {
  decreases tangle.size
  claim undoing(tangle).size == tangle.size
  claim crosses_at(undoing(tangle), position) == crosses_at(tangle, position)

  if tangle.size > 0 { undoing_keeps_positions(tangle[1..], position) }
}

proof fn undoing_layers_keeps_positions(layers: [Layer], position: Int) {
  decreases layers.size
  claim all_undone_singly(layers).size == all_spelled(layers).size
  claim crosses_at(all_undone_singly(layers), position) == crosses_at(all_spelled(layers), position)

  if layers.last() is some(last) {
    undoing_layers_keeps_positions(layers[..layers.size - 1], position)
    undoing_keeps_positions(spelled(last), position)
  }
}

proof fn twists_repeat(strands: Strands, count: Int, position: Int) {
  decreases count.abs()

  spec twist = spelled(half_twist(strands))
  claim twists(strands, count).size == count.abs() * twist.size
  claim crosses_at(twists(strands, count), position) == (count != 0 and crosses_at(twist, position))

  undoing_keeps_positions(spelled(half_twist(strands)), position)
  if count != 0 { twists_repeat(strands, count - count.sign(), position) }
}

// The list has the crossings of the whole twists and of the listed layers, though some are undone.
proof fn listing_has_its_parts(braid: Braid, position: Int) {
  spec twist = spelled(half_twist(braid.strands))
  spec layers = all_spelled(braid.listed_layers())

  claim braid.listing().size == braid.whole_twists().abs() * twist.size + layers.size
  claim crosses_at(braid.listing(), position)
    == ((braid.whole_twists() != 0 and crosses_at(twist, position)) or crosses_at(layers, position))

  twists_repeat(braid.strands, braid.whole_twists(), position)
  undoing_layers_keeps_positions(lacking(braid.stack[..braid.backward_layers()]), position)
}
