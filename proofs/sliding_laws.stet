// Slides can be chained, reversed, and made inside a longer tangle.

part of sliding

pub proof fn stays(strands: Int, tangle: [Crossing]) {
  claim slides(strands, tangle, tangle)

  by_route(strands, Route { steps: [] }, tangle, tangle)
}

pub proof fn basic(strands: Int, slide: Slide) {
  require slide.fits(strands)
  claim slides(strands, slide.from(), slide.to())

  by_step(strands, Step { above: [], slide, below: [], is_forward: true })
}

pub proof fn chain(strands: Int, a: [Crossing], b: [Crossing], c: [Crossing]) {
  require slides(strands, a, b), slides(strands, b, c)

  claim slides(strands, a, c)

  unfold slides(strands, a, b)
  unfold slides(strands, b, c)
  prove every first: Route {
    if leads(strands, first.steps, a, b) { slides(strands, a, c) }
  } by {
    prove every second: Route {
      if leads(strands, second.steps, b, c) { slides(strands, a, c) }
    } by {
      steps_join(strands, first.steps, second.steps, a, b, c)

      // The route is one after the other.
      by_route(strands, Route { steps: first.steps + second.steps }, a, c)
    }
  }
}

pub proof fn back(strands: Int, a: [Crossing], b: [Crossing]) {
  require slides(strands, a, b)

  claim slides(strands, b, a)

  prove every route: Route {
    if leads(strands, route.steps, a, b) { slides(strands, b, a) }
  } by {
    steps_back(strands, route.steps, a, b)
  }
}

pub proof fn inside(
  strands: Int,
  above: [Crossing],
  a: [Crossing],
  b: [Crossing],
  below: [Crossing],
) {
  require slides(strands, a, b)
  claim slides(strands, above + a + below, above + b + below)

  prove every route: Route {
    if leads(strands, route.steps, a, b) { slides(strands, above + a + below, above + b + below) }
  } by {
    steps_inside(strands, route.steps, above, a, b, below)
  }
}

// Carries on from `start`, by sliding one part of what it has become.
pub proof fn then(
  strands: Int,
  start: [Crossing],
  above: [Crossing],
  a: [Crossing],
  b: [Crossing],
  below: [Crossing],
) {
  require slides(strands, start, above + a + below)
  require slides(strands, a, b) or slides(strands, b, a)
  claim slides(strands, start, above + b + below)

  if slides(strands, b, a) { back(strands, b, a) }
  inside(strands, above, a, b, below)
  chain(strands, start, above + a + below, above + b + below)
}

pub proof fn undoing_reverses(tangle: [Crossing]) {
  decreases tangle.size
  claim undoing(tangle).size == tangle.size
  claim every i in 0..tangle.size { undoing(tangle)[i] == opposite(tangle[tangle.size - 1 - i]) }

  if tangle.size > 0 { undoing_reverses(tangle[1..]) }
}

pub proof fn undoing_fits(strands: Int, tangle: [Crossing]) {
  require all_fit(strands, tangle)
  decreases tangle.size
  claim all_fit(strands, undoing(tangle))

  if tangle.size > 0 { undoing_fits(strands, tangle[1..]) }
}

// If a tangle followed by `last` slides into another, then undoing `last` takes that one back.
pub proof fn move_across(strands: Int, a: [Crossing], last: [Crossing], b: [Crossing]) {
  require all_fit(strands, last), slides(strands, a + last, b)
  claim slides(strands, a, b + undoing(last))

  undoing_cancels(strands, last)
  then(strands, a, a, [], last + undoing(last), [])
  then(strands, a, [], a + last, b, undoing(last))
}

// If two tangles slide into each other once `first` comes before both, they did without it.
pub proof fn drop_first(strands: Int, first: [Crossing], a: [Crossing], b: [Crossing]) {
  require all_fit(strands, first), slides(strands, first + a, first + b)
  claim slides(strands, a, b)

  undoing_cancels(strands, first)
  then(strands, a, [], [], undoing(first) + first, a)
  then(strands, a, undoing(first), first + a, first + b, [])
  then(strands, a, [], undoing(first) + first, [], b)
}

// If two tangles slide into each other once `last` follows both, they did without it.
pub proof fn drop_last(strands: Int, a: [Crossing], b: [Crossing], last: [Crossing]) {
  require all_fit(strands, last), slides(strands, a + last, b + last)
  claim slides(strands, a, b)

  move_across(strands, a, last, b + last)
  undoing_cancels(strands, last)
  then(strands, a, b, last + undoing(last), [], [])
}

pub proof fn undoing_cancels(strands: Int, tangle: [Crossing]) {
  require all_fit(strands, tangle)
  decreases tangle.size
  claim slides(strands, tangle + undoing(tangle), [])
  claim slides(strands, undoing(tangle) + tangle, [])

  if tangle.size == 0 {
    stays(strands, [])
  } else {
    first = tangle[0]
    rest = tangle[1..]
    undoing_cancels(strands, rest)
    inside(strands, [first], rest + undoing(rest), [], [opposite(first)])
    basic(strands, :cancel(first))
    then(strands, tangle + undoing(tangle), [], [first, opposite(first)], [], [])
    basic(strands, :cancel(opposite(first)))
    inside(strands, undoing(rest), [opposite(first), first], [], rest)
  }
}

pub proof fn cancels_either_way(strands: Int, a: [Crossing], b: [Crossing]) {
  require all_fit(strands, b), slides(strands, a + b, [])
  claim slides(strands, b + a, [])

  move_across(strands, a, b, [])
  inside(strands, b, a, undoing(b), [])
  undoing_cancels(strands, b)
}

proof fn by_route(strands: Int, route: Route, a: [Crossing], b: [Crossing]) {
  require leads(strands, route.steps, a, b)
  claim slides(strands, a, b)
}

proof fn by_step(strands: Int, step: Step) {
  require step.slide.fits(strands)
  claim slides(strands, step.from(), step.to())

  by_route(strands, Route { steps: [step] }, step.from(), step.to())
}

proof fn steps_join(
  strands: Int,
  first: [Step],
  second: [Step],
  a: [Crossing],
  b: [Crossing],
  c: [Crossing],
) {
  require leads(strands, first, a, b), leads(strands, second, b, c)
  decreases first.size
  claim leads(strands, first + second, a, c)

  if first.size > 0 { steps_join(strands, first[1..], second, first[0].to(), b, c) }
}

proof fn steps_back(strands: Int, steps: [Step], a: [Crossing], b: [Crossing]) {
  require leads(strands, steps, a, b)
  decreases steps.size
  claim slides(strands, b, a)

  if steps.size > 0 {
    step = steps[0]
    steps_back(strands, steps[1..], step.to(), b)
    by_step(strands, Step { ..step, is_forward: not step.is_forward })
    chain(strands, b, step.to(), a)
  }
}

proof fn steps_inside(
  strands: Int,
  steps: [Step],
  above: [Crossing],
  a: [Crossing],
  b: [Crossing],
  below: [Crossing],
) {
  require leads(strands, steps, a, b)
  decreases steps.size
  claim slides(strands, above + a + below, above + b + below)

  if steps.size > 0 {
    step = steps[0]
    steps_inside(strands, steps[1..], above, step.to(), b, below)
    by_step(strands, Step { ..step, above: above + step.above, below: step.below + below })
    chain(strands, above + a + below, above + step.to() + below, above + b + below)
  }
}
