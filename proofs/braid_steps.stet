// Why each change to a Braid adds the crossings that it's meant to, and why a tangle has only one
// Braid.

part of braids

proof fn extending(before: Braid, so_far: [Crossing], more: [Crossing], after: Braid) {
  require before.stands_for(so_far), after.follows(before, more)
  claim after.stands_for(so_far + more)

  inside(after.strands, [], so_far, before.tangle(), more)
  chain(after.strands, so_far + more, before.tangle() + more, after.tangle())
}

proof fn replacing_end(braid: Braid, above: [Crossing], a: [Crossing], b: [Crossing]) {
  require braid.stands_for(above + a), slides(braid.strands, a, b) or slides(braid.strands, b, a)
  claim braid.stands_for(above + b)

  then(braid.strands, above + b, above, b, a, [])
  chain(braid.strands, above + b, above + a, braid.tangle())
}

internal proof fn joining(
  first: Braid,
  a: [Crossing],
  second: Braid,
  b: [Crossing],
  product: Braid,
) {
  require first.stands_for(a), second.stands_for(b), second.strands == first.strands
  require product.follows(first, second.tangle())
  claim product.stands_for(a + b)

  extending(first, a, second.tangle(), product)
  replacing_end(product, a, second.tangle(), b)
}

proof fn twists_go_first(braid: Braid) {
  spec layers = turned(braid.stack, braid.half_twists)
  claim braid.stands_for(twists(braid.strands, braid.half_twists) + all_spelled(layers))

  flipping_twice(braid.stack)
  twists_pass(braid.strands, braid.half_twists, turned(braid.stack, braid.half_twists))
}

proof fn layer_passes_twists(before: Braid, layer: Layer, after: Braid) {
  require layer.ends.size == before.strands == after.strands
  require amounts_to(
    after.strands,
    all_spelled(before.stack) + spelled(turned([layer], before.half_twists)[0]),
    after.stack,
    after.half_twists - before.half_twists,
  )
  claim after.follows(before, spelled(layer))

  strands = after.strands
  filled = after.half_twists - before.half_twists
  passing = twists(strands, before.half_twists)
  passed = spelled(turned([layer], before.half_twists)[0])
  start = before.tangle() + spelled(layer)
  twists_pass(strands, before.half_twists, [layer])
  inside(strands, all_spelled(before.stack), passing + spelled(layer), passed + passing, [])
  then(
    strands,
    start,
    [],
    all_spelled(before.stack) + passed,
    all_spelled(after.stack) + twists(strands, filled),
    passing,
  )
  twists_add(strands, filled, before.half_twists)
  then(
    strands,
    start,
    all_spelled(after.stack),
    twists(strands, filled) + passing,
    twists(strands, after.half_twists),
    [],
  )
}

proof fn complement_undoes(before: Braid, untwisted: Braid, layer: Layer, after: Braid) {
  require layer.ends.size == before.strands
  require untwisted.follows(before, twists(before.strands, -1))
  require after.follows(untwisted, spelled(layer.rest_of_twist()))
  claim after.follows(before, undoing(spelled(layer)))

  strands = before.strands
  untwisting = twists(strands, -1)
  rest = spelled(layer.rest_of_twist())
  twist = spelled(half_twist(strands))
  extending(untwisted, before.tangle() + untwisting, rest, after)
  completes_a_twist(layer)
  inside(strands, untwisting, rest + spelled(layer), twist, [])
  one_more_twist(strands, -1)
  then(strands, untwisting + rest + spelled(layer), [], untwisting + twist, [], [])
  move_across(strands, untwisting + rest, spelled(layer), [])
  replacing_end(after, before.tangle(), untwisting + rest, undoing(spelled(layer)))
}

proof fn undoing_one_more(start: [Crossing], before: Braid, layers: [Layer], after: Braid) {
  require layers.size > 0, layers[0].ends.size == before.strands
  require slides(before.strands, start, before.tangle() + all_spelled(layers[1..]))
  require after.follows(before, undoing(spelled(layers[0])))
  claim slides(before.strands, start, after.tangle() + all_spelled(layers))

  strands = before.strands
  first = spelled(layers[0])
  rest = all_spelled(layers[1..])
  prove all_spelled(layers) == first + rest
  undoing_cancels(strands, first)
  then(strands, start, before.tangle(), [], undoing(first) + first, rest)
  then(strands, start, [], before.tangle() + undoing(first), after.tangle(), first + rest)
}

proof fn all_undone(braid: Braid, inverse: [Crossing]) {
  require slides(
    braid.strands,
    twists(braid.strands, -braid.half_twists),
    inverse + all_spelled(braid.stack),
  )
  claim slides(braid.strands, inverse + braid.tangle(), [])
  claim slides(braid.strands, braid.tangle() + inverse, [])

  strands = braid.strands
  twisting = twists(strands, braid.half_twists)
  untwisting = twists(strands, -braid.half_twists)
  start = inverse + braid.tangle()
  stays(strands, start)
  then(strands, start, [], inverse + all_spelled(braid.stack), untwisting, twisting)
  twists_add(strands, -braid.half_twists, braid.half_twists)
  cancels_either_way(strands, inverse, braid.tangle())
}

// A tangle has only one braid that stands for it.
internal proof fn only_one_stands_for(a: Braid, b: Braid, crossings: [Crossing]) {
  require a.strands == b.strands, a.stands_for(crossings), b.stands_for(crossings)
  claim a == b

  strands = a.strands

  // With fewer strands, every braid is untangled.
  if strands >= 2 {
    layers_a = turned(a.stack, a.half_twists)
    layers_b = turned(b.stack, b.half_twists)
    start = twists(strands, a.half_twists) + all_spelled(layers_a)

    // One normal form slides into the crossings, and those slide on into the other.
    twists_go_first(a)
    twists_go_first(b)
    then(strands, start, [], a.tangle(), crossings, [])
    then(strands, start, [], crossings, b.tangle(), [])
    then(strands, start, [], b.tangle(), twists(strands, b.half_twists) + all_spelled(layers_b), [])
    flipping_keeps_normal(strands, a.stack)
    flipping_keeps_normal(strands, b.stack)
    forms_are_unique(strands, a.half_twists, layers_a, b.half_twists, layers_b)
    flipping_twice(a.stack)
    flipping_twice(b.stack)
  }
}

proof fn only_one_is_untangled(braid: Braid) {
  claim braid.stands_for([]) == (braid.half_twists == 0 and braid.stack.size == 0)

  if braid.stands_for([]) {
    only_one_stands_for(braid, Braid { strands: braid.strands, stack: [], half_twists: 0 }, [])
  }
}
