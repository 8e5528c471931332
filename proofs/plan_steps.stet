// Why a plan does its job, with few moves that are rightly named.

part of planning

proof fn retracing_does_job(
  strands: Int,
  done: [Crossing],
  crossings: [Crossing],
  wanted: [Crossing],
) {
  require all_fit(strands, done), slides(strands, undoing(done) + wanted, crossings)
  claim slides(strands, done + crossings, wanted)

  start = done + crossings
  undoing_cancels(strands, done)
  then(strands, start, done, crossings, undoing(done) + wanted, [])
  then(strands, start, [], done + undoing(done), [], wanted)
}

proof fn listing_is_shortest(braid: Braid, other: [Crossing]) {
  require slides(braid.strands, braid.listing(), other)
  require all_fit(braid.strands, other), rights_come_first(other)
  claim braid.listing().size <= other.size

  listing_is_the_braid(braid)
  back(braid.strands, braid.listing(), other)
  chain(braid.strands, other, braid.listing(), braid.tangle())
  none_is_shorter(braid, other)
}

// Leaving out a wasted pair, or parting the list at a bystander, would give a shorter list of the
// same shape.
pub proof fn listing_is_lean(braid: Braid) {
  claim braid.is_listed_by(braid.listing()) and is_lean(braid.strands, braid.listing())

  strands = braid.strands
  listed = braid.listing()
  listing_is_the_braid(braid)
  prove every last in 0..listed.size {
    every first in 0..last { not is_wasted_pair(strands, listed, first, last) }
  } by {
    if is_wasted_pair(strands, listed, first, last) {
      listing_is_shortest(braid, listed.without(last).without(first))
    }
  }

  prove every other: List<Crossing> {
    if all_fit(strands, other) and slides(strands, listed, other) { holds_up(listed, other) }
  } by {
    if rights_come_first(other) { listing_is_shortest(braid, other) }
    prove every crossing in listed { crosses_at(other, crossing.position) } by {
      if not crosses_at(other, crossing.position) {
        parting_at_a_bystander(strands, listed, other, crossing.position)
        is_left = first_strands(strands, crossing.position + 1)
        listing_is_shortest(braid, pulled_clear(listed, is_left))
      }
    }
  }
}

proof fn as_lean_as(strands: Int, lean: [Crossing], tangle: [Crossing]) {
  require is_lean(strands, lean), slides(strands, lean, tangle)
  require has_no_wasted_pair(strands, tangle), keeps_to(lean, tangle), tangle.size <= lean.size
  claim is_lean(strands, tangle)

  prove every other: List<Crossing> {
    if all_fit(strands, other) and slides(strands, tangle, other) { holds_up(tangle, other) }
  } by {
    chain(strands, lean, tangle, other)
  }
}

// Which strand is at each position, after these crossings.
spec fn shuffled(order: [Size], crossings: [Crossing]) -> [Size] {
  claim result.size == order.size

  last = crossings.last() else return order
  before = shuffled(order, crossings[..crossings.size - 1])
  at = last.position
  if not (0 <= at < order.size - 1) { return before }
  before.with_item_at(at, before[at + 1]).with_item_at(at + 1, before[at])
}

spec fn is_order_after(tangle: [Crossing], order: [Size]) -> Bool {
  every at in 0..order.size { end_along(tangle, order[at]) == at }
}

proof fn following_on(before: [Size], so_far: [Crossing], more: [Crossing], after: [Size]) {
  require is_order_after(so_far, before),
    all_fit(before.size, more),
    after == shuffled(before, more)
  decreases more.size
  claim is_order_after(so_far + more, after)

  if more.last() is some(last) {
    rest = more[..more.size - 1]
    between = shuffled(before, rest)
    following_on(before, so_far, rest, between)
    prove every at in 0..after.size { end_along(so_far + more, after[at]) == at } by {
      following_joins(so_far + rest, [last], after[at], after[at])
    }
  }
}

proof fn naming_a_round(done: [Crossing], earlier: [List<Move>], round: List<Move>) {
  require are_named(done, earlier)
  require every move in round { move.can_follow(done + in_turn(unnamed(earlier))) }
  claim are_named(done, earlier + [round])
}
