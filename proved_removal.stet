// The laws about removing strands from a plan, in a caller's terms.

part of proved

// What's been done without the strands, followed by the new plan, is the wanted tangle without
// them. So the laws in proved_plans.stet hold for the new plan too, however often it's done.
pub proof fn removal_keeps_the_job(
  plan: Plan,
  strands: Strands,
  done: [Crossing],
  wanted: [Crossing],
  removed: [Int],
) {
  require plan.is_for(strands, done, wanted), every strand in removed { 0 <= strand < strands }

  spec kept = all_but(strands, removed)
  claim plan.without(removed).is_for(kept_count(kept), erased(done, kept), erased(wanted, kept))

  is_kept = all_but(strands, removed)
  fewer = kept_count(is_kept)
  so_far = erased(done, is_kept)
  old_moves = erased(plan.tangle(), kept_along(done, is_kept))
  moves = plan.without(removed).tangle()
  slid_erases_alike(done + plan.tangle(), wanted, is_kept)
  erasing_joins(done, plan.tangle(), is_kept)
  erasing_keeps_count(wanted, is_kept)
  back(fewer, old_moves, moves)
  inside(fewer, so_far, moves, old_moves, [])
  chain(fewer, so_far + moves, so_far + old_moves, erased(wanted, is_kept))
}

// How many of the moves name no strand that's removed.
pub spec fn count_spared(rounds: [List<Move>], removed: [Int]) -> Int {
  rounds.sum(round => round.count(move => is_spared(move, removed)))
}

pub spec fn is_spared(move: Move, removed: [Int]) -> Bool {
  not removed.has(move.over) and not removed.has(move.under)
}

// The harm would be for the other robots to have more to do once one is unplugged. This goes by the
// moves' names and not by `erased`, so a slip in that definition couldn't hide it.
pub proof fn removal_adds_no_moves(plan: Plan, strands: Strands, done: [Crossing], removed: [Int]) {
  require plan.starts_from(strands, done), every strand in removed { 0 <= strand < strands }
  claim plan.without(removed).crossings().size <= count_spared(plan.rounds, removed)

  rounds_are_spared(strands, done, plan.rounds, removed, plan.rounds.size)
}

// README.md's key for a removal is enough: plans with the same key give the same answer.
pub proof fn one_key_has_one_removal(
  one: Plan,
  other: Plan,
  strands: Strands,
  done: [Crossing],
  removed: [Int],
) {
  require one.starts_from(strands, done), other.starts_from(strands, done)
  require one.rounds == other.rounds, every strand in removed { 0 <= strand < strands }
  claim identical(one.without(removed), other.without(removed))
}
