// Why each change to a Braid adds the crossings that it's meant to.

part of braids

proof fn extending(before: Braid, so_far: [Crossing], more: [Crossing], after: Braid) {
  require before.stands_for(so_far), after.follows(before, more)
  claim after.stands_for(so_far + more)

  inside(after.strands, [], so_far, before.tangle(), more)
  chain(after.strands, so_far + more, before.tangle() + more, after.tangle())
}

proof fn replacing_end(braid: Braid, above: [Crossing], a: [Crossing], b: [Crossing]) {
  require braid.stands_for(above + a), slides(braid.strands, a, b) or slides(braid.strands, b, a)
  claim braid.stands_for(above + b)

  then(braid.strands, above + b, above, b, a, [])
  chain(braid.strands, above + b, above + a, braid.tangle())
}

internal proof fn joining(
  first: Braid,
  a: [Crossing],
  second: Braid,
  b: [Crossing],
  product: Braid,
) {
  require first.stands_for(a), second.stands_for(b), second.strands == first.strands
  require product.follows(first, second.tangle())
  claim product.stands_for(a + b)

  extending(first, a, second.tangle(), product)
  replacing_end(product, a, second.tangle(), b)
}

proof fn twists_go_first(braid: Braid) {
  spec layers = turned(braid.stack, braid.half_twists)
  claim braid.stands_for(twists(braid.strands, braid.half_twists) + all_spelled(layers))

  flipping_twice(braid.stack)
  twists_pass(braid.strands, braid.half_twists, turned(braid.stack, braid.half_twists))
}

proof fn layer_passes_twists(before: Braid, layer: Layer, after: Braid) {
  require layer.ends.size == before.strands == after.strands
  require amounts_to(
    after.strands,
    all_spelled(before.stack) + spelled(turned([layer], before.half_twists)[0]),
    after.stack,
    after.half_twists - before.half_twists,
  )
  claim after.follows(before, spelled(layer))

  strands = after.strands
  filled = after.half_twists - before.half_twists
  passing = twists(strands, before.half_twists)
  passed = spelled(turned([layer], before.half_twists)[0])
  start = before.tangle() + spelled(layer)
  twists_pass(strands, before.half_twists, [layer])
  inside(strands, all_spelled(before.stack), passing + spelled(layer), passed + passing, [])
  then(
    strands,
    start,
    [],
    all_spelled(before.stack) + passed,
    all_spelled(after.stack) + twists(strands, filled),
    passing,
  )
  twists_add(strands, filled, before.half_twists)
  then(
    strands,
    start,
    all_spelled(after.stack),
    twists(strands, filled) + passing,
    twists(strands, after.half_twists),
    [],
  )
}

proof fn complement_undoes(before: Braid, untwisted: Braid, layer: Layer, after: Braid) {
  require layer.ends.size == before.strands
  require untwisted.follows(before, twists(before.strands, -1))
  require after.follows(untwisted, spelled(layer.rest_of_twist()))
  claim after.follows(before, undoing(spelled(layer)))

  strands = before.strands
  untwisting = twists(strands, -1)
  rest = spelled(layer.rest_of_twist())
  twist = spelled(half_twist(strands))
  extending(untwisted, before.tangle() + untwisting, rest, after)
  completes_a_twist(layer)
  inside(strands, untwisting, rest + spelled(layer), twist, [])
  one_more_twist(strands, -1)
  then(strands, untwisting + rest + spelled(layer), [], untwisting + twist, [], [])
  move_across(strands, untwisting + rest, spelled(layer), [])
  replacing_end(after, before.tangle(), untwisting + rest, undoing(spelled(layer)))
}

proof fn undoing_one_more(start: [Crossing], before: Braid, layers: [Layer], after: Braid) {
  require layers.size > 0, layers[0].ends.size == before.strands
  require slides(before.strands, start, before.tangle() + all_spelled(layers[1..]))
  require after.follows(before, undoing(spelled(layers[0])))
  claim slides(before.strands, start, after.tangle() + all_spelled(layers))

  strands = before.strands
  first = spelled(layers[0])
  rest = all_spelled(layers[1..])
  prove all_spelled(layers) == first + rest
  undoing_cancels(strands, first)
  then(strands, start, before.tangle(), [], undoing(first) + first, rest)
  then(strands, start, [], before.tangle() + undoing(first), after.tangle(), first + rest)
}

proof fn all_undone(braid: Braid, inverse: [Crossing]) {
  require slides(
    braid.strands,
    twists(braid.strands, -braid.half_twists),
    inverse + all_spelled(braid.stack),
  )
  claim slides(braid.strands, inverse + braid.tangle(), [])
  claim slides(braid.strands, braid.tangle() + inverse, [])

  strands = braid.strands
  twisting = twists(strands, braid.half_twists)
  untwisting = twists(strands, -braid.half_twists)
  start = inverse + braid.tangle()
  stays(strands, start)
  then(strands, start, [], inverse + all_spelled(braid.stack), untwisting, twisting)
  twists_add(strands, -braid.half_twists, braid.half_twists)
  cancels_either_way(strands, inverse, braid.tangle())
}

proof fn spelling_one_backward(
  strands: Strands,
  layers: [Layer],
  done: Int,
  passed: Layer,
  so_far: [Crossing],
) {
  require all_have(strands, layers), 0 <= done < layers.size
  require passed == turned([layers[done]], done)[0]
  require slides(strands, all_spelled(layers[..done]), so_far + twists(strands, done))
  claim slides(
    strands,
    all_spelled(layers[..done + 1]),
    so_far + undoing(spelled(passed.rest_of_twist())) + twists(strands, done + 1),
  )

  start = all_spelled(layers[..done + 1])
  next = spelled(layers[done])
  passing = twists(strands, done)
  twist = spelled(half_twist(strands))
  missing = spelled(passed.rest_of_twist())
  inside(strands, [], all_spelled(layers[..done]), so_far + passing, next)
  twists_pass(strands, done, [layers[done]])
  then(strands, start, so_far, passing + next, spelled(passed) + passing, [])
  undoing_cancels(strands, missing)
  then(strands, start, so_far, [], undoing(missing) + missing, spelled(passed) + passing)
  completes_a_twist(passed)
  then(strands, start, so_far + undoing(missing), missing + spelled(passed), twist, passing)
  twists_add(strands, 1, done)
  then(strands, start, so_far + undoing(missing), twist + passing, twists(strands, done + 1), [])
}

// After the backward layers come the half twists that are left, and then the other layers.
proof fn spelling_the_rest(braid: Braid, so_far: [Crossing]) {
  spec backward = braid.backward_layers()
  spec forward = all_spelled(turned(braid.stack, braid.half_twists)[backward..])
  spec whole = so_far + twists(braid.strands, braid.half_twists + backward) + forward

  require all_fit(braid.strands, so_far), all_over(:right, so_far), backward > 0 or so_far == []
  require slides(
    braid.strands,
    all_spelled(braid.stack[..backward]),
    so_far + twists(braid.strands, backward),
  )

  claim braid.is_listed_by(whole)
  claim all_over(:left, whole) or left_overs(whole) == forward.size

  strands = braid.strands
  cut = braid.backward_layers()
  rest = braid.stack[cut..]
  passed = turned(rest, braid.half_twists)
  borrowed = twists(strands, cut)
  passing = twists(strands, braid.half_twists)
  remaining = twists(strands, braid.half_twists + cut)
  start = braid.tangle()
  prove passed == turned(braid.stack, braid.half_twists)[cut..]
  prove all_spelled(braid.stack) == all_spelled(braid.stack[..cut]) + all_spelled(rest)
  inside(
    strands,
    [],
    all_spelled(braid.stack[..cut]),
    so_far + borrowed,
    all_spelled(rest) + passing,
  )
  twists_pass(strands, braid.half_twists, passed)
  flipping_twice(rest)
  then(
    strands,
    start,
    so_far + borrowed,
    all_spelled(rest) + passing,
    passing + all_spelled(passed),
    [],
  )
  twists_add(strands, cut, braid.half_twists)
  then(strands, start, so_far, borrowed + passing, remaining, all_spelled(passed))
  back(strands, start, so_far + remaining + all_spelled(passed))
  spelling_fits(strands, passed)
  twists_are_one_kind(strands, braid.half_twists + cut)
  prove left_overs(so_far) == 0 and left_overs(all_spelled(passed)) == all_spelled(passed).size
}

// Two strands that never meet cross once in each backward layer, and in no other.
proof fn staying_apart(braid: Braid, a: Int, a_stray: Int, b: Int, b_stray: Int) {
  require 0 <= a < b < braid.strands, a + a_stray < b - b_stray
  require braid.stays_within(a, a_stray), braid.stays_within(b, b_stray)
  claim half_turns_along(braid.tangle(), a, b) == braid.half_twists + braid.backward_layers()

  layers = all_spelled(braid.stack)
  apart_so_far(braid, a, b, braid.stack.size)
  following_joins(layers, twists(braid.strands, braid.half_twists), a, b)
  following_twists(braid.strands, braid.half_twists, end_along(layers, a), end_along(layers, b))
}

proof fn apart_so_far(braid: Braid, a: Int, b: Int, done: Int) {
  require 0 <= a < b < braid.strands, 0 <= done <= braid.stack.size
  require every depth in 0..=done { braid.lane(a, depth) < braid.lane(b, depth) }
  decreases done

  spec so_far = all_spelled(braid.stack[..done])
  claim 0 <= end_along(so_far, a) < braid.strands and 0 <= end_along(so_far, b) < braid.strands
  claim half_turns_along(so_far, a, b) == min(done, braid.backward_layers())

  if done > 0 {
    apart_so_far(braid, a, b, done - 1)
    following_one_more(braid.stack, done - 1, a, b)
    prove braid.lane(a, done - 1) < braid.lane(b, done - 1)
      and braid.lane(a, done) < braid.lane(b, done)
  }
}

proof fn erasing_starts(braid: Braid, is_kept: [Bool]) {
  require is_kept.size == braid.strands
  claim slides(kept_count(is_kept), erased([], is_kept), [])
  claim if kept_count(is_kept) < 2 {
    slides(kept_count(is_kept), erased(braid.tangle(), is_kept), [])
  }

  stays(kept_count(is_kept), [])
  erasing_keeps_count(braid.tangle(), is_kept)
}

proof fn erasing_one_more(
  before: Braid,
  layers: [Layer],
  done: Int,
  is_kept: [Bool],
  kept: Layer,
  after: Braid,
) {
  spec so_far = all_spelled(layers[..done])
  spec further = all_spelled(layers[..done + 1])

  require 0 <= done < layers.size, layers[done].ends.size == is_kept.size
  require is_kept_part(kept, layers[done], kept_along(so_far, is_kept)),
    kept.ends.size == before.strands
  require before.stands_for(erased(so_far, is_kept)), after.follows(before, spelled(kept))

  claim after.stands_for(erased(further, is_kept))
  claim kept_along(further, is_kept) == layers[done].carried(kept_along(so_far, is_kept))

  above = all_spelled(layers[..done])
  here = kept_along(above, is_kept)
  erasing_joins(above, spelled(layers[done]), is_kept)
  layer_erases(kept, layers[done], here)
  extending(before, erased(above, is_kept), spelled(kept), after)
  replacing_end(after, erased(above, is_kept), spelled(kept), erased(spelled(layers[done]), here))
}

proof fn erasing_ends(braid: Braid, is_kept: [Bool], before: Braid, after: Braid) {
  require is_kept.size == braid.strands, before.strands == kept_count(is_kept)
  require before.stands_for(erased(all_spelled(braid.stack), is_kept))
  require after.follows(before, twists(before.strands, braid.half_twists))
  claim after.stands_for(erased(braid.tangle(), is_kept))

  above = all_spelled(braid.stack)
  here = kept_along(above, is_kept)
  all_twists = twists(braid.strands, braid.half_twists)
  kept_twists = twists(before.strands, braid.half_twists)
  erasing_joins(above, all_twists, is_kept)
  erasing_keeps_count(above, is_kept)
  twists_erase(braid.strands, braid.half_twists, here)
  extending(before, erased(above, is_kept), kept_twists, after)
  replacing_end(after, erased(above, is_kept), kept_twists, erased(all_twists, here))
}

// A tangle has only one braid that stands for it.
internal proof fn only_one_stands_for(a: Braid, b: Braid, crossings: [Crossing]) {
  require a.strands == b.strands, a.stands_for(crossings), b.stands_for(crossings)
  claim a == b

  strands = a.strands

  // With fewer strands, every braid is untangled.
  if strands >= 2 {
    layers_a = turned(a.stack, a.half_twists)
    layers_b = turned(b.stack, b.half_twists)
    start = twists(strands, a.half_twists) + all_spelled(layers_a)

    // One normal form slides into the crossings, and those slide on into the other.
    twists_go_first(a)
    twists_go_first(b)
    then(strands, start, [], a.tangle(), crossings, [])
    then(strands, start, [], crossings, b.tangle(), [])
    then(strands, start, [], b.tangle(), twists(strands, b.half_twists) + all_spelled(layers_b), [])
    flipping_keeps_normal(strands, a.stack)
    flipping_keeps_normal(strands, b.stack)
    forms_are_unique(strands, a.half_twists, layers_a, b.half_twists, layers_b)
    flipping_twice(a.stack)
    flipping_twice(b.stack)
  }
}

proof fn only_one_is_untangled(braid: Braid) {
  claim braid.stands_for([]) == (braid.half_twists == 0 and braid.stack.size == 0)

  if braid.stands_for([]) {
    only_one_stands_for(braid, Braid { strands: braid.strands, stack: [], half_twists: 0 }, [])
  }
}

// Lists for one tangle all have the same balance, so the one with the fewest left_overs is
// shortest.
internal proof fn none_is_shorter(braid: Braid, other: [Crossing]) {
  require braid.is_listed_by(other)
  claim braid.listing().size <= other.size

  strands = braid.strands
  listing_is_the_braid(braid)
  sliding_keeps_balance(strands, braid.listing(), braid.tangle())
  sliding_keeps_balance(strands, other, braid.tangle())
  if strands >= 2 {
    layers = turned(braid.stack, braid.half_twists)
    twists_go_first(braid)
    then(
      strands,
      twists(strands, braid.half_twists) + all_spelled(layers),
      [],
      braid.tangle(),
      other,
      [],
    )
    flipping_keeps_normal(strands, braid.stack)
    form_has_fewest_left_overs(strands, braid.half_twists, layers, other)
  }
}
