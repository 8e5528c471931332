// The crossings that outlast a removal are the moves that name no removed strand.

part of proved

// A strand is kept or not wherever it goes.
proof fn keeping_follows(tangle: [Crossing], is_kept: [Bool], strand: Int) {
  require all_fit(is_kept.size, tangle), 0 <= end_along(tangle, strand) < is_kept.size
  decreases tangle.size
  claim 0 <= strand < is_kept.size
    and kept_along(tangle, is_kept)[end_along(tangle, strand)] == is_kept[strand]

  if tangle.size > 0 {
    position = tangle[0].position
    keeping_follows(tangle[1..], kept_after(position, is_kept), across(position, strand))
  }
}

spec fn keeps_both(is_kept: [Bool], crossing: Crossing) -> Bool {
  at = crossing.position
  0 <= at < is_kept.size - 1 and is_kept[at] and is_kept[at + 1]
}

proof fn round_is_spared(moves: [Move], round: [Crossing], is_kept: [Bool], removed: [Int]) {
  require moves.size == round.size, are_side_by_side(round)
  require every at in 0..round.size {
    keeps_both(is_kept, round[at]) == is_spared(moves[at], removed)
  }

  decreases round.size
  claim erased(round, is_kept).size == moves.count(move => is_spared(move, removed))

  if round.size > 0 {
    round_is_spared(moves[1..], round[1..], kept_after(round[0].position, is_kept), removed)
  }
}

proof fn move_is_spared(strands: Strands, so_far: [Crossing], move: Move, removed: [Int]) {
  require all_fit(strands, so_far), all_fit(strands, [move.crossing]), move.can_follow(so_far)
  claim keeps_both(kept_along(so_far, all_but(strands, removed)), move.crossing)
    == is_spared(move, removed)

  keeping_follows(so_far, all_but(strands, removed), move.over)
  keeping_follows(so_far, all_but(strands, removed), move.under)
}

proof fn rounds_are_spared(
  strands: Strands,
  done: [Crossing],
  moves: [List<Move>],
  removed: [Int],
  count: Int,
) {
  require 0 <= count <= moves.size, are_tight(unnamed(moves)), are_named(done, moves)
  require all_fit(strands, done), all_fit(strands, in_turn(unnamed(moves)))
  decreases count

  spec start = kept_along(done, all_but(strands, removed))
  claim erased(in_turn(unnamed(moves)[..count]), start).size
    == count_spared(moves[..count], removed)

  if count > 0 {
    at = count - 1
    rounds = unnamed(moves)
    is_kept = all_but(strands, removed)
    earlier = in_turn(rounds[..at])
    here = kept_along(done + earlier, is_kept)
    prove every i in 0..rounds[at].size {
      keeps_both(here, rounds[at][i]) == is_spared(moves[at][i], removed)
    } by {
      move_is_spared(strands, done + earlier, moves[at][i], removed)
    }

    rounds_are_spared(strands, done, moves, removed, at)
    round_is_spared(moves[at], rounds[at], here, removed)
    erasing_joins(done, earlier, is_kept)
    erasing_joins(earlier, rounds[at], kept_along(done, is_kept))
  }
}
