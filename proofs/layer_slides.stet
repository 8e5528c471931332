// Any two ways to spell a layer slide into each other. That's why a layer needs only its ends.

part of spelling

pub proof fn disorder_falls(layer: Layer, position: Int) {
  require layer.begins_at(position)
  claim disorder(layer.starts_swapped(position)) < disorder(layer)

  disorder_changes(layer.ends, layer.starts_swapped(position).ends, position, layer.ends.size)
}

proof fn disorder_changes(ends: [Size], swapped: [Size], position: Int, end: Int) {
  require swapped.size == ends.size, 0 <= position < ends.size - 1, 0 <= end <= ends.size
  require every i in 0..ends.size { swapped[i] == ends[across(position, i)] }
  decreases end

  spec fall = disorder_before(ends, end) - disorder_before(swapped, end)
  claim if end <= position { fall == 0 }
  claim if end > position + 1 { fall == ends[position] - ends[position + 1] }

  if end == position + 2 {
    disorder_changes(ends, swapped, position, position)
  } else if end > 0 {
    disorder_changes(ends, swapped, position, end - 1)
  }
}

// Only a straight layer has no first crossing.
pub proof fn no_crossing_is_straight(layer: Layer) {
  claim (first_crossing(layer) is none) == (layer == straight(layer.ends.size))

  if first_crossing(layer) is none {
    prove every i in 0..layer.ends.size { layer.ends[i] == i } by {
      // The strands on each side of this one leave it just one place to end.
      ends_rise(layer, 0, i)
      ends_rise(layer, i, layer.ends.size - 1)
    }
  }
}

proof fn ends_rise(layer: Layer, a: Int, b: Int) {
  require 0 <= a <= b < layer.ends.size, first_crossing(layer) is none
  decreases b
  claim layer.ends[b] - layer.ends[a] >= b - a

  if a < b { ends_rise(layer, a, b - 1) }
}

pub proof fn straight_is_empty(strands: Strands) { claim spelled(straight(strands)) == [] }

// Whether the layer's spelling slides into one that begins at `position`, and is as long.
pub spec fn is_led_by(layer: Layer, position: Int) -> Bool {
  require 0 <= position < layer.ends.size - 1

  rest = spelled(layer.starts_swapped(position))
  slides(layer.ends.size, spelled(layer), left(position) + rest)
    and spelled(layer).size == rest.size + 1
}

pub proof fn any_first_crossing(layer: Layer, position: Int) {
  require layer.begins_at(position)
  decreases disorder(layer)
  claim is_led_by(layer, position)

  strands = layer.ends.size
  if first_crossing(layer) is some(first) {
    a = layer.starts_swapped(first)
    b = layer.starts_swapped(position)
    stays(strands, spelled(layer))
    disorder_falls(layer, first)
    if (first - position).abs() > 1 {
      any_first_crossing(a, position)
      any_first_crossing(b, first)
      far_swaps_commute(layer, first, position)
      meet_by_reordering(
        strands,
        first,
        position,
        spelled(a),
        spelled(b),
        spelled(a.starts_swapped(position)),
      )
    } else if first != position {
      any_first_crossing(a, position)
      any_first_crossing(b, first)
      any_first_crossing(a.starts_swapped(position), first)
      any_first_crossing(b.starts_swapped(first), position)
      near_swaps_commute(layer, first, position)
      rest = spelled(a.starts_swapped(position).starts_swapped(first))
      then(
        strands,
        spelled(a),
        left(position),
        spelled(a.starts_swapped(position)),
        left(first) + rest,
        [],
      )
      then(
        strands,
        spelled(b),
        left(first),
        spelled(b.starts_swapped(first)),
        left(position) + rest,
        [],
      )
      meet_by_passing_over(strands, first, position, spelled(a), spelled(b), rest)
    }
  }
}

pub proof fn far_swaps_commute(layer: Layer, p: Int, q: Int) {
  require 0 <= p < layer.ends.size - 1, 0 <= q < layer.ends.size - 1, (p - q).abs() > 1
  claim layer.starts_swapped(p).starts_swapped(q) == layer.starts_swapped(q).starts_swapped(p)
  claim layer.ends_swapped(p).ends_swapped(q) == layer.ends_swapped(q).ends_swapped(p)
}

pub proof fn near_swaps_commute(layer: Layer, p: Int, q: Int) {
  require 0 <= p < layer.ends.size - 1, 0 <= q < layer.ends.size - 1, (p - q).abs() == 1
  claim layer.starts_swapped(p).starts_swapped(q).starts_swapped(p)
    == layer.starts_swapped(q).starts_swapped(p).starts_swapped(q)
  claim layer.ends_swapped(p).ends_swapped(q).ends_swapped(p)
    == layer.ends_swapped(q).ends_swapped(p).ends_swapped(q)
}

proof fn meet_by_reordering(
  strands: Strands,
  p: Size,
  q: Size,
  a: [Crossing],
  b: [Crossing],
  rest: [Crossing],
) {
  require p < strands - 1, q < strands - 1, (p - q).abs() > 1
  require slides(strands, a, left(q) + rest), slides(strands, b, left(p) + rest)
  claim slides(strands, left(p) + a, left(q) + b)

  basic(strands, :reorder(min(p, q), max(p, q)))
  inside(strands, left(p), a, left(q) + rest, [])
  then(strands, left(p) + a, [], left(p) + left(q), left(q) + left(p), rest)
  then(strands, left(p) + a, left(q), left(p) + rest, b, [])
}

proof fn meet_by_passing_over(
  strands: Strands,
  p: Size,
  q: Size,
  a: [Crossing],
  b: [Crossing],
  rest: [Crossing],
) {
  require p < strands - 1, q < strands - 1, (p - q).abs() == 1
  require slides(strands, a, left(q) + left(p) + rest), slides(strands, b, left(p) + left(q) + rest)
  claim slides(strands, left(p) + a, left(q) + b)

  basic(strands, :pass_over(min(p, q)))
  inside(strands, left(p), a, left(q) + left(p) + rest, [])
  then(strands, left(p) + a, [], left(p) + left(q) + left(p), left(q) + left(p) + left(q), rest)
  then(strands, left(p) + a, left(q), left(p) + left(q) + rest, b, [])
}

pub proof fn opposite_swaps_commute(layer: Layer, p: Int, q: Int) {
  require 0 <= p < layer.ends.size - 1, 0 <= q < layer.ends.size - 1
  claim layer.starts_swapped(p).ends_swapped(q) == layer.ends_swapped(q).starts_swapped(p)
  claim if layer.begins_at(p) and not layer.finishes_at(q) {
    layer.ends_swapped(q).begins_at(p) and not layer.starts_swapped(p).finishes_at(q)
  }
}

pub proof fn single_is_one_crossing(strands: Strands, position: Int) {
  require 0 <= position < strands - 1
  claim spelled(straight(strands).starts_swapped(position)) == left(position)

  single = straight(strands).starts_swapped(position)
  prove single.begins_at(position) and first_crossing(single) == position
  straight_is_empty(strands)
}

pub proof fn any_last_crossing(layer: Layer, position: Int) {
  require 0 <= position < layer.ends.size - 1, not layer.finishes_at(position)
  decreases disorder(layer)
  claim slides(
    layer.ends.size,
    spelled(layer.ends_swapped(position)),
    spelled(layer) + left(position),
  )
  claim spelled(layer.ends_swapped(position)).size == spelled(layer).size + 1

  strands = layer.ends.size
  longer = layer.ends_swapped(position)
  if first_crossing(layer) is some(first) {
    rest = layer.starts_swapped(first)
    opposite_swaps_commute(layer, first, position)
    disorder_falls(layer, first)
    any_last_crossing(rest, position)
    any_first_crossing(longer, first)
    then(
      strands,
      spelled(longer),
      left(first),
      spelled(rest.ends_swapped(position)),
      spelled(rest) + left(position),
      [],
    )
  } else {
    no_crossing_is_straight(layer)
    prove longer == straight(strands).starts_swapped(position)
    single_is_one_crossing(strands, position)
    stays(strands, left(position))
  }
}

// Pulling a crossing from one layer into the one before it is a slide.
pub proof fn pulling_slides(layer: Layer, next: Layer, position: Int) {
  require layer.ends.size == next.ends.size, can_pull(layer, next, position)

  spec longer = spelled(layer.ends_swapped(position))
  spec shorter = spelled(next.starts_swapped(position))
  claim slides(layer.ends.size, spelled(layer) + spelled(next), longer + shorter)
  claim longer.size == spelled(layer).size + 1 and shorter.size == spelled(next).size - 1

  strands = layer.ends.size
  rest = spelled(next.starts_swapped(position))
  any_first_crossing(next, position)
  any_last_crossing(layer, position)
  inside(strands, spelled(layer), spelled(next), left(position) + rest, [])
  then(
    strands,
    spelled(layer) + spelled(next),
    [],
    spelled(layer) + left(position),
    spelled(layer.ends_swapped(position)),
    rest,
  )
}

// So is pulling many at once, which together make up the layer `moving`.
pub proof fn handing_over_slides(
  layer: Layer,
  next: Layer,
  moving: Layer,
  longer: Layer,
  shorter: Layer,
) {
  spec strands = moving.ends.size

  require layer.ends.size == next.ends.size == longer.ends.size == shorter.ends.size == strands
  require every b in 0..strands {
    every a in 0..b {
      moving.ends[a] < moving.ends[b] or can_trade(layer.starts, next.ends, a, b)
    }
  }

  require every i in 0..strands { longer.starts[i] == layer.starts[moving.starts[i]] }
  require every i in 0..strands { shorter.ends[i] == next.ends[moving.starts[i]] }
  decreases disorder(moving)

  claim slides(strands, spelled(layer) + spelled(next), spelled(longer) + spelled(shorter))
  claim spelled(longer).size == spelled(layer).size + spelled(moving).size
  claim spelled(shorter).size == spelled(next).size - spelled(moving).size

  if first_crossing(moving) is some(first) {
    a = layer.ends_swapped(first)
    b = next.starts_swapped(first)
    pulling_slides(layer, next, first)
    disorder_falls(moving, first)
    handing_over_slides(a, b, moving.starts_swapped(first), longer, shorter)
    chain(
      moving.ends.size,
      spelled(layer) + spelled(next),
      spelled(a) + spelled(b),
      spelled(longer) + spelled(shorter),
    )
  } else {
    no_crossing_is_straight(moving)
    prove longer == layer and shorter == next
    stays(moving.ends.size, spelled(layer) + spelled(next))
  }
}

// A layer has a crossing at a position exactly when some strand gets past it from the left.
pub proof fn crossed_where_passed(layer: Layer, position: Int) {
  require 0 <= position < layer.ends.size
  decreases disorder(layer)
  claim crosses_at(spelled(layer), position)
    == any start in 0..=position { layer.ends[start] > position }

  if first_crossing(layer) is some(first) {
    rest = layer.starts_swapped(first)
    disorder_falls(layer, first)
    crossed_where_passed(rest, position)

    // If none got past, the one that comes from the right would have nowhere to end.
    if first == position and every start in 0..=position { layer.ends[start] <= position } {
      pigeonhole_in_range(layer.ends[..position + 2], end => end, 0, position + 1)
    }
  } else {
    no_crossing_is_straight(layer)
  }
}
