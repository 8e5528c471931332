// Checks that the largest jobs that are promised a prompt plan get one, and that it's right.
// The same goes for removing strands from those plans.

import braids { Braid, Crossing, Plan, left_over }
import random
import ../tests/lists { listed, plait, random_crossings, repeated, shifted }

fn check(strands: Size, done: [Crossing], wanted: [Crossing]) {
  job = "{done.size} done and {wanted.size} wanted on {strands} strands"
  plan = plan_within(10s, strands, done, wanted)
  moves = plan.crossings()
  if moves.size > done.size + wanted.size { panic("{job} took {moves.size} moves") }
  if Braid.of(strands, done + moves) != Braid.of(strands, wanted) { panic("{job} went astray") }

  all = List.filled_by(strands, strand => Int(strand))
  busy = plan.rounds[0][0].over
  for removed in [all[..0], all[busy..busy + 1], all[..strands / 2], all[..]] {
    check_removal("removing {removed.size} from {job}", strands, done, plan, removed)
  }
}

fn check_removal(job: Str, strands: Size, done: [Crossing], plan: Plan, removed: [Int]) {
  start = Clock.monotonic()
  moves = plan.without(removed).crossings()
  taken = Clock.monotonic() - start
  if taken > 10s { panic("{job} took {taken}") }

  most = plan.rounds.sum(round => {
    round.count(move => not removed.has(move.over) and not removed.has(move.under))
  })

  if moves.size > most { panic("{job} took {moves.size} moves") }

  from = Braid.of(strands, done).without(removed)
  to = Braid.of(strands, done + plan.crossings()).without(removed)
  if from.times(Braid.of(to.strands, moves)) != to { panic("{job} went astray") }
}

fn plan_within(limit: Duration, strands: Size, done: [Crossing], wanted: [Crossing]) -> Plan {
  start = Clock.monotonic()
  plan = Plan.of(strands, done, wanted)
  taken = Clock.monotonic() - start
  if taken > limit {
    panic("{done.size} done and {wanted.size} wanted on {strands} strands took {taken}")
  }

  plan
}

fn check_small_changes(edit rng: random.Rng) {
  change = [left_over(0), left_over(1)].list()
  plaited = plait(192_000)
  forward = "{plan_within(2s, 3, plaited, plaited + change).rounds}"
  if forward != "[[0 over 1 at position 0], [0 over 2 at position 1]]" {
    panic("the change took {forward}")
  }

  back = "{plan_within(2s, 3, plaited + change, plaited).rounds}"
  if back != "[[0 over 2 at position 1], [0 over 1 at position 0]]" {
    panic("undoing it took {back}")
  }

  history = random_crossings(edit rng, 3, 200_000)
  if plan_within(2s, 3, history, history + change).crossings() != change {
    panic("the change after a random history went astray")
  }
}

fn check_change_of_pattern() {
  done = repeated(listed("L2 L0 L1"), 4_998)
  wanted = repeated(listed("L1 R0 R1 R2"), 5_000)
  moves = plan_within(10s, 4, done, wanted).crossings()
  if moves.size != 7_498 { panic("the change of pattern took {moves.size} moves") }
  if Braid.of(4, done + moves) != Braid.of(4, wanted) { panic("the change of pattern went astray") }
}

fn main() {
  var rng = random.new(1)
  for strands in [3, 10, 24, 1_000] {
    drawn = random_crossings(edit rng, strands, 1_000)
    for cut in [0, 500, 1_000] { check(strands, drawn[..cut], drawn[cut..]) }
  }

  for at in [0, 10, 21] { check(24, shifted(plait(600), at), []) }

  check_small_changes(edit rng)
  check_change_of_pattern()
}
