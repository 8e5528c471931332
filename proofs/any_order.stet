// The moves of a round leave each other's strands alone, so it doesn't matter which goes first.

part of proved

proof fn rounds_slide(
  strands: Strands,
  done: [Crossing],
  rounds: [List<Crossing>],
  made: [List<Crossing>],
  count: Int,
) {
  require 0 <= count <= rounds.size, made.size == rounds.size, all_fit(strands, in_turn(rounds))
  require every at in 0..made.size {
    is_tight_at(rounds, at) and is_permutation(rounds[at], made[at])
  }

  decreases count
  claim slides(strands, done + in_turn(made[..count]), done + in_turn(rounds[..count]))

  if count == 0 {
    stays(strands, done)
  } else {
    at = count - 1
    so_far = done + in_turn(rounds[..at])
    rounds_slide(strands, done, rounds, made, at)
    any_order_slides(strands, rounds[at], made[at])
    inside(strands, [], done + in_turn(made[..at]), so_far, made[at])
    then(strands, done + in_turn(made[..count]), so_far, made[at], rounds[at], [])
  }
}

proof fn others_pass_by(others: [Crossing], crossing: Crossing) {
  require all_apart(others, crossing)
  decreases others.size
  claim end_along(others, crossing.position) == crossing.position
  claim end_along(others, crossing.position + 1) == crossing.position + 1

  if others.size > 0 { others_pass_by(others[1..], crossing) }
}

// A round takes the strands at one of its crossings just where that crossing does.
proof fn round_trades(round: [Crossing], at: Int) {
  require are_side_by_side(round), 0 <= at < round.size
  decreases at

  spec position = round[at].position
  claim end_along(round, position) == position + 1 and end_along(round, position + 1) == position

  if at > 0 { round_trades(round[1..], at - 1) } else { others_pass_by(round[1..], round[0]) }
}

proof fn only_one_ends_there(tangle: [Crossing], a: Int, b: Int) {
  decreases tangle.size
  claim (end_along(tangle, a) == end_along(tangle, b)) == (a == b)

  if tangle.size > 0 {
    only_one_ends_there(tangle[1..], across(tangle[0].position, a), across(tangle[0].position, b))
  }
}

// A move that uses a lane of one in the round before has the strand that was left there.
proof fn neighbors_share(
  so_far: [Crossing],
  round: [Crossing],
  at: Int,
  earlier: Move,
  later: Move,
) {
  require are_side_by_side(round), 0 <= at < round.size, round[at] == earlier.crossing
  require earlier.can_follow(so_far), later.can_follow(so_far + round)
  require not are_apart(earlier.crossing, later.crossing)
  claim share_a_strand(earlier, later)

  round_trades(round, at)
  following_joins(so_far, round, earlier.over, earlier.under)
  only_one_ends_there(so_far + round, earlier.over, later.over)
  only_one_ends_there(so_far + round, earlier.over, later.under)
  only_one_ends_there(so_far + round, earlier.under, later.over)
  only_one_ends_there(so_far + round, earlier.under, later.under)
}
