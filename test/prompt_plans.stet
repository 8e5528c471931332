// Checks that the largest jobs that are promised a prompt plan get one, and that it's right.
// The same goes for removing strands from those plans.

import braids { Braid, Crossing, Plan, left_over, right_over }
import random

fn check(strands: Size, done: [Crossing], wanted: [Crossing]) {
  job = "{done.size} done and {wanted.size} wanted on {strands} strands"
  start = Clock.monotonic()
  plan = Plan.of(strands, done, wanted)
  moves = plan.crossings()
  taken = Clock.monotonic() - start
  if taken > 10s { panic("{job} took {taken}") }
  if moves.size > done.size + wanted.size { panic("{job} took {moves.size} moves") }
  if Braid.of(strands, done + moves) != Braid.of(strands, wanted) { panic("{job} went astray") }

  all = List.filled_by(strands, strand => Int(strand))
  busy = plan.rounds[0][0].over
  for removed in [all[..0], all[busy..busy + 1], all[..strands / 2], all[..]] {
    check_removal("removing {removed.size} from {job}", strands, done, plan, removed)
  }
}

fn check_removal(job: Str, strands: Size, done: [Crossing], plan: Plan, removed: [Int]) {
  start = Clock.monotonic()
  moves = plan.without(removed).crossings()
  taken = Clock.monotonic() - start
  if taken > 10s { panic("{job} took {taken}") }

  most = plan.rounds.sum(round => {
    round.count(move => not removed.has(move.over) and not removed.has(move.under))
  })

  if moves.size > most { panic("{job} took {moves.size} moves") }

  from = Braid.of(strands, done).without(removed)
  to = Braid.of(strands, done + plan.crossings()).without(removed)
  if from.times(Braid.of(to.strands, moves)) != to { panic("{job} went astray") }
}

fn main() {
  var rng = random.new(1)
  for strands in [3, 10, 24, 1_000] {
    drawn = List.filled_by(1_000, _ => {
      position = rng.below(strands - 1)
      if rng.below(2) == 0 { left_over(position) } else { right_over(position) }
    })

    for cut in [0, 500, 1_000] { check(strands, drawn[..cut], drawn[cut..]) }
  }

  for at in [0, 10, 21] {
    check(
      24,
      List.filled_by(600, i => if i % 2 == 0 { left_over(at) } else { right_over(at + 1) }),
      [],
    )
  }
}
