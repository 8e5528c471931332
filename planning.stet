// Plans the moves that take the strands from one tangle to another.

import json { Json }
import ./braids {
  Braid, Problem, check_strands, first_bad_crossing, first_bad_strand, listing_is_the_braid,
  none_is_shorter,
}
import ./bystanders { keeping_to, parting_at_a_bystander, pulled_clear }
import ./closing_up { kept_count }
import ./counting { crosses_at, keeps_to, rights_come_first }
import ./crossing { Crossing }
import ./erasing {
  all_but, erased, erasing_joins, erasing_keeps_count, erasing_nothing, kept_along,
}
import ./following { end_along, following_joins }
import ./layer { Strands }
import ./pulling_out { among_the_rest, count_the_rest }
import ./rounds { are_tight, in_rounds, in_turn }
import ./sliding {
  all_fit, back, chain, inside, slides, stays, then, undoing, undoing_cancels, undoing_reverses,
}
import ./tally { first_strands }
import ./wasted_pairs { without_wasted_pairs }
import ./wasting { has_no_wasted_pair, is_wasted_pair }

part proofs/plan_steps

// A crossing, with the strands that make it. They're named by where they started, before anything
// was done.
pub data Move is Json { crossing: Crossing, over: Size, under: Size }

pub Move is Shown {
  fn text(self) -> Text { "{@over} over {@under} at position {@crossing.position}" }
}

// The moves of a round happen at once, and are listed by rising position. A plan remembers what it
// starts from, since its moves don't say how many strands there are, or where the idle ones lie.
pub type Plan { pub readonly rounds: List<List<Move>>, strands: Strands, done: List<Crossing> }
  claim all_fit(@strands, @done) and all_fit(@strands, in_turn(unnamed(@rounds)))
  claim is_lean(@strands, in_turn(unnamed(@rounds)))
  claim are_tight(unnamed(@rounds)) and are_named(@done, @rounds)

pub Plan is Equal {
  fn equals(self, other: Self) -> Bool { @rounds == other.rounds }
}

// Returns moves that turn what's been `done` into what's `wanted`. Both lists are from the same
// straight start, so an empty `wanted` frees the strands. A plan needn't be the shortest possible.
pub fn Plan.of(strands: Strands, done: [Crossing], wanted: [Crossing]) -> Plan fails Problem {
  claim terminates
  claim succeeds == (all_fit(strands, done) and all_fit(strands, wanted))
  claim if first_bad_crossing(strands, done + wanted) is some(bad) { fails :no_such_crossing(bad) }
  claim if succeeds { result.is_for(strands, done, wanted) }
  claim if succeeds { result.tangle().size <= done.size + wanted.size }

  check_fit(strands, done)
  check_fit(strands, wanted)

  // A shared start would only be undone and then made again.
  shared = count_shared(done, wanted)
  retraced = done[shared..].reversed().map(crossing => crossing.inverse()) + wanted[shared..]
  proof undoing_reverses(done[shared..])
  plan = Plan.making(strands, done, retraced)
  proof retracing_does_job(strands, done[shared..], plan.tangle(), wanted[shared..])
  proof inside(strands, done[..shared], done[shared..] + plan.tangle(), wanted[shared..], [])
  plan
}

// Returns a plan for what's left when the strands that started at these positions are pulled out.
// The others close up, and are numbered afresh. Moves that are no longer needed are left out too.
pub fn Plan.without(self, removed: [Int]) -> Plan fails Problem {
  claim terminates
  spec kept = all_but(@strands, removed)
  claim succeeds == every strand in removed { 0 <= strand < @strands }
  claim if first_bad_strand(@strands, removed) is some(bad) { fails :no_such_strand(bad) }
  claim if removed.is_empty() { succeeds and result == self }
  claim if succeeds {
    result.makes(kept_count(kept), erased(@done, kept), erased(@tangle(), kept_along(@done, kept)))
  }

  check_strands(@strands, removed)

  // Removing no strands has to give an equal plan, but shortening it again is only proved to give
  // one for the same tangle. This also saves listing the strands, which may not fit in memory.
  if removed.is_empty() {
    proof erasing_nothing(@done, kept)
    proof erasing_nothing(@tangle(), kept)
    proof stays(@strands, @tangle())
    return self
  }

  (done, moves) = among_the_rest(@strands, @done, @crossings(), removed)
  proof erasing_joins(@done, @tangle(), kept)
  proof erasing_keeps_count(@done + @tangle(), kept)

  // Some of the moves that are left may only have been needed because of a strand that's gone.
  Plan.making(count_the_rest(@strands, removed), done, moves)
}

// Returns the moves' crossings, round by round.
pub fn Plan.crossings(self) -> List<Crossing> {
  claim result == @tangle()

  @rounds.flat_map(round => round.map(move => move.crossing))
}

fn check_fit(strands: Strands, crossings: [Crossing]) fails Problem {
  claim succeeds == all_fit(strands, crossings)
  claim if first_bad_crossing(strands, crossings) is some(bad) { fails :no_such_crossing(bad) }

  if crossings.first_where(crossing => not crossing.fits(strands)) is some(bad) {
    fail :no_such_crossing(bad)
  }
}

// Returns how many crossings the two lists begin with alike.
fn count_shared(done: [Crossing], wanted: [Crossing]) -> Size {
  claim result <= min(done.size, wanted.size) and done[..result] == wanted[..result]

  var shared: Size = 0
  while shared < min(done.size, wanted.size) and done[shared] == wanted[shared] { shared += 1 }
  shared
}

// Returns a plan that adds the tangle of these crossings to what's been done.
fn Plan.making(strands: Strands, done: [Crossing], crossings: [Crossing]) -> Plan fails Problem {
  proved require all_fit(strands, done), all_fit(strands, crossings)
  claim succeeds and result.makes(strands, done, crossings)

  short = shortened(strands, crossings)
  rounds = in_rounds(short)

  // The rounds have the same crossings in another order, which wastes no new pair.
  proof as_lean_as(strands, short, in_turn(rounds))
  proof chain(strands, crossings, short, in_turn(rounds))
  Plan { rounds: named(strands, done, rounds), strands, done }
}

// Returns a short list for the same tangle. The caller's own list is usually the better one to
// start from, but the braid's says which positions are needed, and sometimes it's shorter too.
fn shortened(strands: Strands, crossings: [Crossing]) -> List<Crossing> fails Problem {
  proved require all_fit(strands, crossings)
  claim succeeds and all_fit(strands, result) and slides(strands, crossings, result)
  claim succeeds and result.size <= crossings.size and is_lean(strands, result)

  braid = Braid.of(strands, crossings)
  spec listed = braid.listing()
  proof listing_is_lean(braid)
  narrowed = keeping_to(braid, crossings)
  proof back(strands, crossings, narrowed)
  proof chain(strands, narrowed, crossings, braid.tangle())
  own = without_wasted_pairs(braid, narrowed)
  proof back(strands, crossings, listed)
  proof if own.size <= listed.size { as_lean_as(strands, listed, own) }

  // The braid's list may not even fit in memory, so it's only spelled if it's the answer. It has no
  // wasted pair, or there'd be a shorter one of its shape.
  if braid.count_crossings(own.size) < own.size { braid.crossings() } else { own }
}

// Follows the strands through what's been done, and then through the rounds.
fn named(strands: Strands, done: [Crossing], rounds: [List<Crossing>]) -> List<List<Move>> {
  proved require all_fit(strands, done), all_fit(strands, in_turn(rounds))
  claim unnamed(result) == rounds and are_named(done, result)

  // An untangled braid may have more strands than there's memory to list.
  if rounds.is_empty() { return [] }

  var order: List<Size> = List.filled_by(strands, strand => strand), moves = List<List<Move>>()
  spec straight = order
  follow(edit order, done)
  proof following_on(straight, [], done, order)
  for at, round in rounds {
    invariant order.size == strands and is_order_after(done + in_turn(rounds[..at]), order)
    invariant unnamed(moves) == rounds[..at] and are_named(done, moves)

    spec (before, earlier) = (order, moves)
    moves.push(round.map(crossing => move_at(order, crossing)))
    proof naming_a_round(done, earlier, moves[at])
    follow(edit order, round)
    proof following_on(before, done + in_turn(rounds[..at]), round, order)
  }

  moves
}

// `order` says which strand is at each position.
fn follow(edit order: [Size], crossings: [Crossing]) {
  proved require all_fit(order.size, crossings)
  claim order == shuffled(old order, crossings)

  for crossing in crossings { order.swap(crossing.position, crossing.position + 1) }
}

fn move_at(order: [Size], crossing: Crossing) -> Move {
  require 0 <= crossing.position < order.size - 1

  (left, right) = (order[crossing.position], order[crossing.position + 1])
  match crossing.over {
    :left => Move { crossing, over: left, under: right }
    :right => Move { crossing, over: right, under: left }
  }
}

// The claims are written in these terms, which are never compiled.

pub spec fn Plan.tangle(self) -> [Crossing] { in_turn(unnamed(@rounds)) }

// Whether the plan is for this many strands, after these crossings have been done.
pub spec fn Plan.starts_from(self, strands: Int, done: [Crossing]) -> Bool {
  @strands == strands and @done == done
}

// Whether the plan takes these strands from what's been done to what's wanted.
pub spec fn Plan.is_for(self, strands: Int, done: [Crossing], wanted: [Crossing]) -> Bool {
  @starts_from(strands, done)
    and all_fit(strands, wanted)
    and does_job(strands, done, @tangle(), wanted)
}

// Whether the plan adds the same tangle as these crossings, and is no longer.
pub spec fn Plan.makes(self, strands: Int, done: [Crossing], crossings: [Crossing]) -> Bool {
  @starts_from(strands, done)
    and slides(strands, crossings, @tangle())
    and @tangle().size <= crossings.size
}

pub spec fn unnamed(rounds: [List<Move>]) -> [List<Crossing>] {
  rounds.map(round => round.map(move => move.crossing))
}

// Whether making these crossings, after what's been done, leaves the wanted tangle.
pub spec fn does_job(
  strands: Int,
  done: [Crossing],
  crossings: [Crossing],
  wanted: [Crossing],
) -> Bool {
  all_fit(strands, crossings) and slides(strands, done + crossings, wanted)
}

// Whether a list has no wasted pair, and no other list for its tangle outdoes it.
pub spec fn is_lean(strands: Int, tangle: [Crossing]) -> Bool {
  has_no_wasted_pair(strands, tangle) and every other: List<Crossing> {
    if all_fit(strands, other) and slides(strands, tangle, other) { holds_up(tangle, other) }
  }
}

// Whether a list uses no position that the other doesn't. If the other has the shape of a braid's
// list, this one mustn't be longer either.
pub spec fn holds_up(tangle: [Crossing], other: [Crossing]) -> Bool {
  keeps_to(other, tangle) and (tangle.size <= other.size or not rights_come_first(other))
}

// Whether the move's strands are at its crossing after this tangle, each on the side that it says.
pub spec fn Move.can_follow(self, tangle: [Crossing]) -> Bool {
  (left, right) = if @crossing.over is :left { (@over, @under) } else { (@under, @over) }
  end_along(tangle, left) == @crossing.position
    and end_along(tangle, right) == @crossing.position + 1
}

// Whether each move names the strands that are at its crossing as its round begins.
pub spec fn are_named(done: [Crossing], rounds: [List<Move>]) -> Bool {
  every at in 0..rounds.size {
    every move in rounds[at] { move.can_follow(done + in_turn(unnamed(rounds)[..at])) }
  }
}
