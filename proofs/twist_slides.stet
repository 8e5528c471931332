// How half twists add up, and how they slide past layers.

part of spelling

pub proof fn completes_a_twist(layer: Layer) {
  decreases disorder(layer)
  claim slides(
    layer.ends.size,
    spelled(layer.rest_of_twist()) + spelled(layer),
    spelled(half_twist(layer.ends.size)),
  )

  strands = layer.ends.size
  before = layer.rest_of_twist()
  if first_crossing(layer) is some(first) {
    shorter = layer.starts_swapped(first)
    complement_can_pull(layer, first)
    pulling_slides(before, layer, first)
    disorder_falls(layer, first)
    completes_a_twist(shorter)
    chain(
      strands,
      spelled(before) + spelled(layer),
      spelled(shorter.rest_of_twist()) + spelled(shorter),
      spelled(half_twist(strands)),
    )
  } else {
    no_crossing_is_straight(layer)
    straight_is_empty(strands)
    prove before == half_twist(strands)
    stays(strands, spelled(before))
  }
}

pub proof fn complement_can_pull(layer: Layer, position: Int) {
  require layer.begins_at(position)
  claim can_pull(layer.rest_of_twist(), layer, position)
  claim layer.rest_of_twist().ends_swapped(position)
    == layer.starts_swapped(position).rest_of_twist()
}

pub proof fn two_complements_flip(layer: Layer) {
  claim layer.rest_of_twist().rest_of_twist() == layer.flipped()
}

proof fn twist_passes_layer(layer: Layer) {
  spec twist = spelled(half_twist(layer.ends.size))
  claim slides(layer.ends.size, twist + spelled(layer), spelled(layer.flipped()) + twist)

  strands = layer.ends.size
  whole = spelled(half_twist(strands))
  between = layer.rest_of_twist()
  start = whole + spelled(layer)
  two_complements_flip(layer)
  completes_a_twist(layer)
  completes_a_twist(between)
  then(strands, start, [], whole, spelled(layer.flipped()) + spelled(between), spelled(layer))
  then(strands, start, spelled(layer.flipped()), spelled(between) + spelled(layer), whole, [])
}

pub proof fn spelling_fits(strands: Strands, layers: [Layer]) {
  require all_have(strands, layers)
  decreases layers.size
  claim all_fit(strands, all_spelled(layers)) and all_over(:left, all_spelled(layers))

  if layers.size > 0 { spelling_fits(strands, layers[1..]) }
}

pub proof fn twists_are_one_kind(strands: Strands, count: Int) {
  decreases count.abs()
  claim all_over(if count < 0 { :right } else { :left }, twists(strands, count))

  undoing_reverses(spelled(half_twist(strands)))
  if count != 0 { twists_are_one_kind(strands, count - count.sign()) }
}

pub proof fn twist_passes(strands: Strands, layers: [Layer]) {
  require all_have(strands, layers)
  decreases layers.size

  spec twist = spelled(half_twist(strands))
  claim slides(strands, twist + all_spelled(layers), all_spelled(all_flipped(layers)) + twist)

  whole = spelled(half_twist(strands))
  start = whole + all_spelled(layers)
  stays(strands, start)
  if layers.size > 0 {
    first = layers[0]
    rest = layers[1..]
    prove all_spelled(layers) == spelled(first) + all_spelled(rest)
    prove all_flipped(layers) == [first.flipped()] + all_flipped(rest)
    twist_passes_layer(first)
    twist_passes(strands, rest)
    then(
      strands,
      start,
      [],
      whole + spelled(first),
      spelled(first.flipped()) + whole,
      all_spelled(rest),
    )
    then(
      strands,
      start,
      spelled(first.flipped()),
      whole + all_spelled(rest),
      all_spelled(all_flipped(rest)) + whole,
      [],
    )
  }
}

pub proof fn one_more_twist(strands: Strands, count: Int) {
  spec twist = spelled(half_twist(strands))
  claim slides(strands, twists(strands, count) + twist, twists(strands, count + 1))

  whole = spelled(half_twist(strands))
  if count >= 0 {
    stays(strands, twists(strands, count + 1))
  } else {
    undoing_cancels(strands, whole)
    inside(strands, twists(strands, count + 1), undoing(whole) + whole, [], [])
  }
}

pub proof fn twists_add(strands: Strands, a: Int, b: Int) {
  decreases b.abs()
  claim slides(strands, twists(strands, a) + twists(strands, b), twists(strands, a + b))

  whole = spelled(half_twist(strands))
  first = twists(strands, a)
  start = first + twists(strands, b)
  if b == 0 {
    stays(strands, start)
  } else if b > 0 {
    twists_add(strands, a, b - 1)
    inside(strands, [], first + twists(strands, b - 1), twists(strands, a + b - 1), whole)
    one_more_twist(strands, a + b - 1)
    then(strands, start, [], twists(strands, a + b - 1) + whole, twists(strands, a + b), [])
  } else {
    twists_add(strands, a, b + 1)
    one_more_twist(strands, b)
    one_more_twist(strands, a + b)
    inside(strands, first, twists(strands, b) + whole, twists(strands, b + 1), [])
    then(strands, start + whole, [], first + twists(strands, b + 1), twists(strands, a + b + 1), [])
    then(strands, start + whole, [], twists(strands, a + b + 1), twists(strands, a + b) + whole, [])
    drop_last(strands, start, twists(strands, a + b), whole)
  }
}

pub proof fn flipping_twice(layers: [Layer]) { claim all_flipped(all_flipped(layers)) == layers }

pub proof fn twists_pass(strands: Strands, count: Int, layers: [Layer]) {
  require all_have(strands, layers)
  decreases count.abs()

  spec passing = twists(strands, count)
  claim slides(strands, passing + all_spelled(layers), all_spelled(turned(layers, count)) + passing)

  whole = spelled(half_twist(strands))
  these = twists(strands, count)
  plain = all_spelled(layers)
  flipped = all_spelled(all_flipped(layers))
  goal = all_spelled(turned(layers, count))
  start = these + plain
  flipping_twice(layers)
  if count == 0 {
    stays(strands, start)
  } else if count > 0 {
    fewer = twists(strands, count - 1)
    twist_passes(strands, layers)
    twists_pass(strands, count - 1, all_flipped(layers))
    inside(strands, fewer, whole + plain, flipped + whole, [])
    then(strands, start, [], fewer + flipped, goal + fewer, whole)
  } else {
    more = twists(strands, count + 1)
    one_more_twist(strands, count)
    twist_passes(strands, all_flipped(layers))
    twists_pass(strands, count + 1, all_flipped(layers))
    then(strands, start + whole, these, plain + whole, whole + flipped, [])
    then(strands, start + whole, [], these + whole, more, flipped)
    then(strands, start + whole, [], more + flipped, goal + more, [])
    then(strands, start + whole, goal, more, these + whole, [])
    drop_last(strands, start, goal + these, whole)
  }
}
