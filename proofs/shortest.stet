// A tangle with its right_overs first has a left_over for each crossing of its normal form that
// lies past the layers which cancel negative half twists.
//
// When such a tangle is lifted, its right_overs give one layer for each half twist that was added,
// and past those lie just its left_overs. Merging only ever moves crossings toward the front.

part of uniqueness

pub proof fn form_has_fewest_left_overs(
  strands: Strands,
  half_twists: Int,
  layers: [Layer],
  tangle: [Crossing],
) {
  require strands >= 2, is_normal(strands, layers)
  require slides(strands, twists(strands, half_twists) + all_spelled(layers), tangle)
  require all_fit(strands, tangle), rights_come_first(tangle)
  claim all_spelled(layers[min(max(-half_twists, 0), layers.size)..]).size <= left_overs(tangle)

  added = added_twists(tangle)
  unsettled = lifted(strands, tangle)
  left_overs_lie_past(strands, tangle)
  settling_moves_forward(strands, unsettled, added)
  closing_up_moves_forward(strands, settled(strands, unsettled), added)
  counting_moves_forward(strands, merged(strands, unsettled), added)
  sliding_keeps_form(strands, twists(strands, half_twists) + all_spelled(layers), tangle)
  form_reads_back(strands, half_twists, layers)
  past_is_spelled(layers, -half_twists)
}

// How many crossings lie past the first `count` layers.
spec fn crossings_past(layers: [Layer], count: Int) -> Int {
  decreases layers.size

  if layers.size == 0 { return 0 }
  crossings_past(layers[1..], count - 1) + if count > 0 { 0 } else { spelled(layers[0]).size }
}

proof fn past_is_spelled(layers: [Layer], count: Int) {
  decreases layers.size
  claim crossings_past(layers, count) == all_spelled(layers[min(max(count, 0), layers.size)..]).size

  if layers.size > 0 { past_is_spelled(layers[1..], count - 1) }
}

proof fn fewer_lie_further(layers: [Layer], count: Int) {
  decreases layers.size
  claim crossings_past(layers, count) <= crossings_past(layers, count - 1)
  claim if count <= 0 {
    crossings_past(layers, count) == crossings_past(layers, count - 1)
  }

  if layers.size > 0 { fewer_lie_further(layers[1..], count - 1) }
}

proof fn left_overs_lie_past(strands: Strands, tangle: [Crossing]) {
  require all_fit(strands, tangle), rights_come_first(tangle)
  decreases tangle.size
  claim crossings_past(lifted(strands, tangle), added_twists(tangle)) == left_overs(tangle)

  if tangle.size > 0 {
    rest = lifted(strands, tangle[1..])
    single = straight(strands).starts_swapped(tangle[0].position)
    left_overs_lie_past(strands, tangle[1..])
    if tangle[0].over is :left {
      single_is_one_crossing(strands, tangle[0].position)
      fewer_lie_further(rest, 0)
    } else {
      prove lifted(strands, tangle)[1..] == [single.rest_of_twist()] + rest
    }
  }
}

proof fn pulling_moves_forward(before: [Layer], at: Int, after: [Layer], count: Int) {
  require is_pulled(before, at, after)
  decreases at
  claim crossings_past(after, count) <= crossings_past(before, count)

  if at > 1 {
    pulling_moves_forward(before[1..], at - 1, after[1..], count - 1)
  }
}

proof fn settling_moves_forward(strands: Strands, layers: [Layer], count: Int) {
  require all_have(strands, layers)
  decreases backlog(layers)
  claim crossings_past(settled(strands, layers), count) <= crossings_past(layers, count)

  if some_pull(layers) is some(pull) {
    next = pulled(strands, layers, pull)
    pulling_slides(layers[pull.at - 1], layers[pull.at], pull.position)
    pulling_moves_forward(layers, pull.at, next, count)
    makes_progress(strands, layers, pull)
    settling_moves_forward(strands, next, count)
  }
}

proof fn closing_up_moves_forward(strands: Strands, layers: [Layer], count: Int) {
  decreases layers.size
  claim crossings_past(without_straight(strands, layers), count) <= crossings_past(layers, count)

  if layers.size > 0 {
    if layers[0] == straight(strands) {
      closing_up_moves_forward(strands, layers[1..], count)
      fewer_lie_further(layers[1..], count)
    } else {
      closing_up_moves_forward(strands, layers[1..], count - 1)
    }
  }
}

proof fn counting_moves_forward(strands: Strands, layers: [Layer], count: Int) {
  decreases layers.size

  spec form = counted(strands, -count, layers)
  claim crossings_past(form.layers, -form.half_twists) <= crossings_past(layers, count)

  if layers.size > 0 { counting_moves_forward(strands, layers[1..], count - 1) }
}
