// The laws about plans, in a caller's terms. They hold for any plan that's for the job, which
// `Plan.of` claims of its result, and `removal_keeps_the_job` of a plan that has lost strands.

part of proved

// Whether `made` has each of the plan's rounds, with its crossings in any order.
pub spec fn is_a_way_to_make(plan: Plan, made: [List<Crossing>]) -> Bool {
  made.size == plan.rounds.size and every at in 0..made.size {
    is_permutation(plan.rounds[at].map(move => move.crossing), made[at])
  }
}

// What's been done, followed by the plan, is the wanted tangle, however each round's moves are
// made.
pub proof fn plan_arrives(
  plan: Plan,
  strands: Strands,
  done: [Crossing],
  wanted: [Crossing],
  made: [List<Crossing>],
) {
  require plan.is_for(strands, done, wanted)
  claim if is_a_way_to_make(plan, made) { slides(strands, done + in_turn(made), wanted) }

  if is_a_way_to_make(plan, made) {
    rounds = unnamed(plan.rounds)
    rounds_slide(strands, done, rounds, made, made.size)
    chain(strands, done + in_turn(made), done + in_turn(rounds), wanted)
  }
}

// The harm would be to leave a robot in the wrong lane, or wound round another. This is stated
// without `slides`, so a slip in that definition couldn't hide it.
pub proof fn plan_leaves_none_astray(
  plan: Plan,
  strands: Strands,
  done: [Crossing],
  wanted: [Crossing],
  a: Size,
  b: Size,
) {
  require plan.is_for(strands, done, wanted)

  spec whole = done + plan.crossings()
  claim end_along(whole, a) == end_along(wanted, a)
  claim half_turns_along(whole, a, b) == half_turns_along(wanted, a, b)

  slid_looks_alike(strands, done + plan.crossings(), wanted, a, b)
}

// When a move's turn comes, its strands are at its crossing, however each round's moves are made.
pub proof fn moves_name_their_strands(
  plan: Plan,
  strands: Strands,
  done: [Crossing],
  wanted: [Crossing],
  made: [List<Crossing>],
  round: Size,
  turn: Size,
  move: Move,
) {
  require plan.is_for(strands, done, wanted)
  require round < made.size, turn < made[round].size, made[round][turn] == move.crossing

  claim if is_a_way_to_make(plan, made) and plan.rounds[round].has(move) {
    move.can_follow(done + in_turn(made[..round]) + made[round][..turn])
  }

  if is_a_way_to_make(plan, made) and plan.rounds[round].has(move) {
    rounds = unnamed(plan.rounds)
    so_far = done + in_turn(made[..round])
    rounds_slide(strands, done, rounds, made, round)
    slid_looks_alike(strands, so_far, done + in_turn(rounds[..round]), move.over, move.under)
    others_pass_by(made[round][..turn], move.crossing)
    following_joins(so_far, made[round][..turn], move.over, move.under)
  }
}

pub spec fn share_a_strand(a: Move, b: Move) -> Bool {
  a.over == b.over or a.over == b.under or a.under == b.over or a.under == b.under
}

// No round is empty, its moves are by rising position, and no strand is in two of them.
pub proof fn round_moves_at_once(
  plan: Plan,
  strands: Strands,
  done: [Crossing],
  wanted: [Crossing],
  round: Size,
) {
  require plan.is_for(strands, done, wanted)

  claim if plan.rounds.get(round) is some(moves) {
    moves.size > 0 and every later in 0..moves.size {
      every earlier in 0..later {
        moves[earlier].crossing.position < moves[later].crossing.position
          and not share_a_strand(moves[earlier], moves[later])
      }
    }
  }

  if round < plan.rounds.size { prove is_tight_at(unnamed(plan.rounds), round) }
}

// After the first round, each move shares a strand with one in the round just before.
pub proof fn no_move_waits_without_need(
  plan: Plan,
  strands: Strands,
  done: [Crossing],
  wanted: [Crossing],
  round: Size,
  move: Move,
) {
  require plan.is_for(strands, done, wanted)

  spec planned = plan.rounds
  claim if round + 1 < planned.size and planned[round + 1].has(move) {
    any earlier in planned[round] { share_a_strand(earlier, move) }
  }

  if round + 1 < plan.rounds.size and plan.rounds[round + 1].has(move) {
    rounds = unnamed(plan.rounds)
    prove is_tight_at(rounds, round) and is_tight_at(rounds, round + 1)
    prove not all_apart(rounds[round], move.crossing)
    if rounds[round].find_where(other => not are_apart(other, move.crossing)) is some(at) {
      so_far = done + in_turn(rounds[..round])
      neighbors_share(so_far, rounds[round], at, plan.rounds[round][at], move)
    }
  }
}

// A plan is no longer than the list of the braid that's needed.
pub proof fn plan_is_within_the_braids_list(
  plan: Plan,
  strands: Strands,
  done: [Crossing],
  wanted: [Crossing],
) {
  require plan.is_for(strands, done, wanted)
  claim plan.crossings().size
    <= Braid.of(strands, done).inverse().times(Braid.of(strands, wanted)).crossings().size

  (from, to) = (Braid.of(strands, done), Braid.of(strands, wanted))
  undo = from.inverse()
  needed = undo.times(to)
  listed = needed.crossings()
  start = done + listed
  inside(strands, done, listed, needed.tangle(), [])
  then(strands, start, done, needed.tangle(), undo.tangle() + to.tangle(), [])
  then(strands, start, [], done, from.tangle(), undo.tangle() + to.tangle())
  then(strands, start, [], from.tangle() + undo.tangle(), [], to.tangle())
  then(strands, start, [], to.tangle(), wanted, [])
  plan_holds_up(plan, strands, done, wanted, listed)
}

// A plan has no crossing at a position that any other list for the job does without. Nor is it
// longer than one that has its right_overs first.
pub proof fn plan_holds_up(
  plan: Plan,
  strands: Strands,
  done: [Crossing],
  wanted: [Crossing],
  other: List<Crossing>,
) {
  require plan.is_for(strands, done, wanted), does_job(strands, done, other, wanted)
  claim holds_up(plan.tangle(), other)

  moves = plan.tangle()
  then(strands, done + moves, [], wanted, done + other, [])
  drop_first(strands, done, moves, other)
}

// If any two moves are left out, the rest don't do the job.
pub proof fn plan_wastes_no_pair(
  plan: Plan,
  strands: Strands,
  done: [Crossing],
  wanted: [Crossing],
  first: Size,
  last: Size,
) {
  require plan.is_for(strands, done, wanted)

  spec listed = plan.crossings()
  claim if last < listed.size and first < last {
    not slides(strands, done + listed.without(last).without(first), wanted)
  }

  moves = plan.crossings()
  if first < last < moves.size {
    rest = moves.without(last).without(first)
    if slides(strands, done + rest, wanted) {
      then(strands, done + moves, [], wanted, done + rest, [])
      drop_first(strands, done, moves, rest)
    }
  }
}

// Robots that are already as they're wanted are never told to move, and the others always are.
pub proof fn only_a_finished_job_has_no_rounds(
  plan: Plan,
  strands: Strands,
  done: [Crossing],
  wanted: [Crossing],
) {
  require plan.is_for(strands, done, wanted)
  claim plan.rounds.is_empty() == (Braid.of(strands, done) == Braid.of(strands, wanted))

  same_exactly_when_they_slide(strands, done, wanted)

  prove if slides(strands, done, wanted) { plan.rounds.size == 0 } by {
    plan_holds_up(plan, strands, done, wanted, [])
  }
}
