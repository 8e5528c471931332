// Crossings that share no strand can go in any order, and no order wastes more than another.

part of commuting

proof fn opposite_commutes(strands: Int, a: Crossing, b: Crossing) {
  require all_fit(strands, [b]), slides(strands, [a, b], [b, a])
  claim slides(strands, [a, opposite(b)], [opposite(b), a])

  undo = opposite(b)
  start = [a, undo]
  basic(strands, :cancel(b))
  basic(strands, :cancel(undo))
  stays(strands, start)
  then(strands, start, [], [], [undo, b], [a, undo])
  then(strands, start, [undo], [b, a], [a, b], [undo])
  then(strands, start, [undo, a], [b, undo], [], [])
}

proof fn pair_commutes(strands: Int, a: Crossing, b: Crossing) {
  require 0 <= a.position, a.position + 1 < b.position < strands - 1, strands <= 1 << 48
  claim slides(strands, [a, b], [b, a]) and slides(strands, [b, a], [a, b])

  left_a = Crossing { position: a.position, over: :left }
  left_b = Crossing { position: b.position, over: :left }
  basic(strands, :reorder(Size(a.position), Size(b.position)))
  if b.over is :right { opposite_commutes(strands, left_a, left_b) }
  back(strands, [left_a, b], [b, left_a])
  if a.over is :right { opposite_commutes(strands, b, left_a) }
}

// Whether `after` is `before` with the crossings at `at` and `at + 1` traded, and those are apart.
spec fn is_trade(before: [Crossing], after: [Crossing], at: Int) -> Bool {
  0 <= at < before.size - 1
    and after.size == before.size
    and are_apart(before[at], before[at + 1])
    and every i in 0..before.size { after[i] == before[across(at, i)] }
}

proof fn trade_slides(strands: Int, before: [Crossing], after: [Crossing], at: Int) {
  require strands <= 1 << 48, all_fit(strands, before), is_trade(before, after, at)
  claim slides(strands, before, after) and slides(strands, after, before)

  (a, b) = (before[at], before[at + 1])
  if a.position < b.position { pair_commutes(strands, a, b) } else { pair_commutes(strands, b, a) }
  inside(strands, before[..at], [a, b], [b, a], before[at + 2..])
  back(strands, before, after)
}

proof fn trade_survives(before: [Crossing], after: [Crossing], at: Int, gone: Int) {
  require is_trade(before, after, at), 0 <= gone < before.size
  claim if at <= gone <= at + 1 {
    after.without(gone) == before.without(across(at, gone))
  } else {
    is_trade(before.without(gone), after.without(gone), if gone < at { at - 1 } else { at })
  }
}

proof fn wasted_pair_was_there(
  strands: Int,
  before: [Crossing],
  after: [Crossing],
  at: Int,
  first: Int,
  last: Int,
) {
  require strands <= 1 << 48, all_fit(strands, before), is_trade(before, after, at)
  require is_wasted_pair(strands, after, first, last)
  claim not has_no_wasted_pair(strands, before)

  earlier = min(across(at, first), across(at, last))
  later = max(across(at, first), across(at, last))
  left_before = before.without(later).without(earlier)
  left_after = after.without(last).without(first)
  chain(strands, before, after, left_after)
  if at <= last <= at + 1 {
    prove left_before == left_after
  } else {
    moved = if last < at { at - 1 } else { at }
    trade_survives(before.without(last), after.without(last), moved, first)
    if not (at <= first <= at + 1) {
      trade_slides(strands, left_before, left_after, if first < moved { moved - 1 } else { moved })
    }
  }

  // What's left is the same list, or differs by the same trade.
  prove is_wasted_pair(strands, before, earlier, later)
}

proof fn trade_is_as_good(
  strands: Int,
  above: [Crossing],
  a: Crossing,
  b: Crossing,
  below: [Crossing],
) {
  require strands <= 1 << 48, all_fit(strands, above + [a, b] + below), are_apart(a, b)
  claim is_as_good(strands, above + [a, b] + below, above + [b, a] + below)

  before = above + [a, b] + below
  after = above + [b, a] + below
  trade_slides(strands, before, after, above.size)
  if has_no_wasted_pair(strands, before) {
    prove every last in 0..after.size {
      every first in 0..last { not is_wasted_pair(strands, after, first, last) }
    } by {
      if is_wasted_pair(strands, after, first, last) {
        wasted_pair_was_there(strands, before, after, above.size, first, last)
      }
    }
  }
}

proof fn stays_as_good(strands: Int, a: [Crossing], b: [Crossing], c: [Crossing]) {
  require is_as_good(strands, a, b), is_as_good(strands, b, c)
  claim is_as_good(strands, a, c)

  chain(strands, a, b, c)
}

// A crossing can go ahead of any that it's apart from.
pub proof fn overtaking(
  strands: Int,
  above: [Crossing],
  passed: [Crossing],
  crossing: Crossing,
  below: [Crossing],
) {
  spec before = above + passed + [crossing] + below

  require strands <= 1 << 48, all_fit(strands, before), all_apart(passed, crossing)
  decreases passed.size

  claim is_as_good(strands, before, above + [crossing] + passed + below)

  start = above + passed + [crossing] + below
  if passed.size == 0 {
    stays(strands, start)
  } else {
    last = passed[passed.size - 1]
    rest = passed[..passed.size - 1]
    traded = above + rest + [crossing] + ([last] + below)
    prove start == above + rest + [last, crossing] + below
    trade_is_as_good(strands, above + rest, last, crossing, below)
    overtaking(strands, above, rest, crossing, [last] + below)
    stays_as_good(strands, start, traded, above + [crossing] + passed + below)
  }
}

pub proof fn any_order_slides(strands: Int, round: [Crossing], order: [Crossing]) {
  require strands <= 1 << 48, all_fit(strands, round), are_side_by_side(round)
  require is_permutation(round, order)
  decreases round.size
  claim slides(strands, round, order)

  if order.size == 0 {
    stays(strands, round)
  } else if round.find(order[0]) is some(at) {
    rest = round.without(at)
    overtaking(strands, [], round[..at], order[0], round[at + 1..])
    any_order_slides(strands, rest, order[1..])
    then(strands, round, [order[0]], rest, order[1..], [])
  }
}
