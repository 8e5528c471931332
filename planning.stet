// Plans the moves that take the strands from one tangle to another.

import ./braids { Braid, Problem }
import ./bystanders { keeping_to }
import ./crossing { Crossing }
import ./layer { Strands }
import ./rounds { in_rounds }
import ./wasted_pairs { without_wasted_pairs }

// A crossing, with the strands that make it. They're named by where they started, before anything
// was done.
pub data Move { crossing: Crossing, over: Size, under: Size }

pub Move is Shown {
  fn text(self) -> Text { "{@over} over {@under} at position {@crossing.position}" }
}

// The moves of a round happen at once, and are listed by rising position.
pub type Plan { pub readonly rounds: List<List<Move>> }

pub Plan is Equal

// Returns moves that turn what's been `done` into what's `wanted`. Both lists are from the same
// straight start, so an empty `wanted` frees the strands. A plan needn't be the shortest possible.
pub fn Plan.of(strands: Strands, done: [Crossing], wanted: [Crossing]) -> Plan fails Problem {
  check_fit(strands, done)
  check_fit(strands, wanted)
  retraced = done.reversed().map(crossing => crossing.inverse()) + wanted
  Plan { rounds: named(strands, done, in_rounds(shortened(strands, retraced))) }
}

// Returns the moves' crossings, round by round.
pub fn Plan.crossings(self) -> List<Crossing> {
  @rounds.flat_map(round => round.map(move => move.crossing))
}

fn check_fit(strands: Strands, crossings: [Crossing]) fails Problem {
  if crossings.first_where(crossing => not crossing.fits(strands)) is some(bad) {
    fail :no_such_crossing(bad)
  }
}

// Returns a short list for the same tangle. The caller's own list is usually the better one to
// start from, but the braid's says which positions are needed, and sometimes it's shorter too.
fn shortened(strands: Strands, crossings: [Crossing]) -> List<Crossing> fails Problem {
  braid = Braid.of(strands, crossings)
  listed = braid.crossings()
  own = without_wasted_pairs(braid, keeping_to(strands, listed, crossings))

  // The braid's list has no wasted pair, or there'd be a shorter one of its shape.
  if own.size <= listed.size { own } else { listed }
}

// Follows the strands through what's been done, and then through the rounds.
fn named(strands: Strands, done: [Crossing], rounds: [List<Crossing>]) -> List<List<Move>> {
  // An untangled braid may have more strands than there's memory to list.
  if rounds.is_empty() { return [] }

  var order: List<Size> = List.filled_by(strands, strand => strand), moves = List<List<Move>>()
  follow(edit order, done)
  for round in rounds {
    moves.push(round.map(crossing => move_at(order, crossing)))
    follow(edit order, round)
  }

  moves
}

// `order` says which strand is at each position.
fn follow(edit order: [Size], crossings: [Crossing]) {
  for crossing in crossings { order.swap(crossing.position, crossing.position + 1) }
}

fn move_at(order: [Size], crossing: Crossing) -> Move {
  (left, right) = (order[crossing.position], order[crossing.position + 1])
  match crossing.over {
    :left => Move { crossing, over: left, under: right }
    :right => Move { crossing, over: right, under: left }
  }
}
