// Sliding changes no ends or windings, and those of layers and half twists can be read off.

part of following

// Whether two strands do the same in both tangles.
pub spec fn look_alike(one: [Crossing], other: [Crossing], a: Int, b: Int) -> Bool {
  end_along(one, a) == end_along(other, a)
    and end_along(one, b) == end_along(other, b)
    and half_turns_along(one, a, b) == half_turns_along(other, a, b)
}

pub proof fn following_joins(above: [Crossing], below: [Crossing], a: Int, b: Int) {
  decreases above.size
  claim end_along(above + below, a) == end_along(below, end_along(above, a))
  claim end_along(above + below, b) == end_along(below, end_along(above, b))
  claim half_turns_along(above + below, a, b)
    == half_turns_along(above, a, b)
      + half_turns_along(below, end_along(above, a), end_along(above, b))

  if above.size > 0 {
    following_joins(above[1..], below, across(above[0].position, a), across(above[0].position, b))
  }
}

pub proof fn strands_stay_apart(strands: Int, tangle: [Crossing], a: Int, b: Int) {
  require all_fit(strands, tangle), 0 <= a < strands, 0 <= b < strands
  decreases tangle.size
  claim 0 <= end_along(tangle, a) < strands and 0 <= end_along(tangle, b) < strands
  claim (end_along(tangle, a) == end_along(tangle, b)) == (a == b)

  if tangle.size > 0 {
    strands_stay_apart(
      strands,
      tangle[1..],
      across(tangle[0].position, a),
      across(tangle[0].position, b),
    )
  }
}

proof fn basic_looks_alike(strands: Int, slide: Slide, a: Int, b: Int) {
  require slide.fits(strands)
  claim look_alike(slide.from(), slide.to(), a, b) by { cases slide }
}

proof fn steps_look_alike(
  strands: Int,
  steps: [Step],
  one: [Crossing],
  other: [Crossing],
  a: Int,
  b: Int,
) {
  require leads(strands, steps, one, other)
  decreases steps.size
  claim look_alike(one, other, a, b)

  if steps.size > 0 {
    step = steps[0]
    basic_looks_alike(strands, step.slide, end_along(step.above, a), end_along(step.above, b))
    following_joins(step.above, step.slide.from(), a, b)
    following_joins(step.above + step.slide.from(), step.below, a, b)
    following_joins(step.above, step.slide.to(), a, b)
    following_joins(step.above + step.slide.to(), step.below, a, b)
    steps_look_alike(strands, steps[1..], step.to(), other, a, b)
  }
}

pub proof fn slid_looks_alike(strands: Int, one: [Crossing], other: [Crossing], a: Int, b: Int) {
  require slides(strands, one, other)
  claim look_alike(one, other, a, b)

  prove every route: Route {
    if leads(strands, route.steps, one, other) { look_alike(one, other, a, b) }
  } by {
    steps_look_alike(strands, route.steps, one, other, a, b)
  }
}

pub proof fn following_layer(layer: Layer, a: Int, b: Int) {
  require 0 <= a < layer.ends.size, 0 <= b < layer.ends.size
  decreases disorder(layer)
  claim end_along(spelled(layer), a) == layer.ends[a]
    and end_along(spelled(layer), b) == layer.ends[b]
  claim half_turns_along(spelled(layer), a, b) == Int((a < b) != (layer.ends[a] < layer.ends[b]))

  if first_crossing(layer) is some(position) {
    rest = layer.starts_swapped(position)
    disorder_falls(layer, position)
    following_layer(rest, across(position, a), across(position, b))
  } else {
    no_crossing_is_straight(layer)
  }
}

pub proof fn following_one_more(layers: [Layer], index: Int, a: Int, b: Int) {
  spec so_far = all_spelled(layers[..index])
  spec further = all_spelled(layers[..index + 1])
  spec at_a = end_along(so_far, a)
  spec at_b = end_along(so_far, b)

  require 0 <= index < layers.size
  require 0 <= at_a < layers[index].ends.size, 0 <= at_b < layers[index].ends.size

  claim end_along(further, a) == layers[index].ends[at_a]
    and end_along(further, b) == layers[index].ends[at_b]
  claim half_turns_along(further, a, b)
    == half_turns_along(so_far, a, b)
      + Int((at_a < at_b) != (layers[index].ends[at_a] < layers[index].ends[at_b]))

  above = all_spelled(layers[..index])
  following_joins(above, spelled(layers[index]), a, b)
  following_layer(layers[index], end_along(above, a), end_along(above, b))
}

pub proof fn following_twists(strands: Strands, count: Int, a: Int, b: Int) {
  require 0 <= a < strands, 0 <= b < strands
  decreases count.abs()
  claim end_along(twists(strands, count), a) == if count % 2 == 0 { a } else { strands - 1 - a }
  claim half_turns_along(twists(strands, count), a, b) == if a == b { 0 } else { count }

  if count != 0 {
    following_twists(strands, if count > 0 { count - 1 } else { count + 1 }, a, b)
    lower = if count > 0 { count - 1 } else { count }
    fewer = twists(strands, lower)
    twist = spelled(half_twist(strands))
    one_more_twist(strands, lower)
    slid_looks_alike(strands, fewer + twist, twists(strands, lower + 1), a, b)
    following_joins(fewer, twist, a, b)
    strands_stay_apart(strands, fewer, a, b)
    following_layer(half_twist(strands), end_along(fewer, a), end_along(fewer, b))
  }
}

pub proof fn nothing_winds_round_itself(tangle: [Crossing], at: Int) {
  decreases tangle.size
  claim half_turns_along(tangle, at, at) == 0

  if tangle.size > 0 {
    nothing_winds_round_itself(tangle[1..], across(tangle[0].position, at))
  }
}
