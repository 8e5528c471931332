// Why each step of settling a stack leaves the same tangle.

part of stack

proof fn pushing(strands: Strands, layers: [Layer], layer: Layer) {
  claim amounts_to(strands, all_spelled(layers) + spelled(layer), layers + [layer], 0)

  stays(strands, all_spelled(layers) + spelled(layer))
}

proof fn spelling_splits(layers: [Layer], at: Int) {
  require 0 <= at < layers.size
  claim all_spelled(layers)
    == all_spelled(layers[..at]) + spelled(layers[at]) + all_spelled(layers[at + 1..])
}

proof fn dropping_straight(strands: Strands, layers: [Layer], at: Int) {
  require 0 <= at < layers.size, layers[at] == straight(strands)
  claim all_spelled(layers.without(at)) == all_spelled(layers)

  straight_is_empty(strands)
}

proof fn dropping_twist(
  strands: Strands,
  start: [Crossing],
  before: [Layer],
  at: Int,
  after: [Layer],
  count: Int,
) {
  require 0 <= at < before.size, all_have(strands, before), before[at] == half_twist(strands)
  require after == before[..at] + all_flipped(before[at + 1..])
  require amounts_to(strands, start, before, count)
  claim amounts_to(strands, start, after, count + 1)

  twist = spelled(half_twist(strands))
  rest = before[at + 1..]
  twist_passes(strands, rest)
  then(
    strands,
    start,
    all_spelled(before[..at]),
    twist + all_spelled(rest),
    all_spelled(all_flipped(rest)) + twist,
    twists(strands, count),
  )
  twists_add(strands, 1, count)
  then(
    strands,
    start,
    all_spelled(after),
    twist + twists(strands, count),
    twists(strands, count + 1),
    [],
  )
}

// Whether crossings went from the layer at `at` to the one before it, and nothing else changed.
pub spec fn is_pulled(before: [Layer], at: Int, after: [Layer]) -> Bool {
  0 < at < before.size == after.size
    and (every i in 0..before.size { i == at - 1 or i == at or after[i] == before[i] })
    and spelled(after[at]).size < spelled(before[at]).size
    and spelled(after[at - 1]).size + spelled(after[at]).size
      == spelled(before[at - 1]).size + spelled(before[at]).size
}

pub proof fn backlog_falls(before: [Layer], at: Int, after: [Layer]) {
  require is_pulled(before, at, after)
  decreases before.size
  claim backlog(after) < backlog(before)

  last = before.size - 1
  if at < last { backlog_falls(before[..last], at, after[..last]) }
}

proof fn changing_pair(
  strands: Strands,
  start: [Crossing],
  before: [Layer],
  at: Int,
  after: [Layer],
  count: Int,
) {
  require is_pulled(before, at, after), amounts_to(strands, start, before, count)
  require slides(
    strands,
    spelled(before[at - 1]) + spelled(before[at]),
    spelled(after[at - 1]) + spelled(after[at]),
  )
  claim amounts_to(strands, start, after, count) and backlog(after) < backlog(before)

  backlog_falls(before, at, after)
  spelling_splits(after, at)
  spelling_splits(after[..at], at - 1)
  above = before[..at][..at - 1]
  then(
    strands,
    start,
    all_spelled(above),
    spelled(before[at - 1]) + spelled(before[at]),
    spelled(after[at - 1]) + spelled(after[at]),
    all_spelled(before[at + 1..]) + twists(strands, count),
  )
}

pub proof fn flipping_keeps_normal(strands: Strands, layers: [Layer]) {
  require is_normal(strands, layers)
  claim is_normal(strands, all_flipped(layers))

  prove every at in 0..layers.size { is_in_place(strands, all_flipped(layers), at) } by {
    if at > 0 { flipping_keeps_settled(layers[at - 1], layers[at]) }
  }
}

proof fn flipping_keeps_settled(layer: Layer, next: Layer) {
  require layer.ends.size == next.ends.size, is_settled_pair(layer, next)
  claim is_settled_pair(layer.flipped(), next.flipped())
}
