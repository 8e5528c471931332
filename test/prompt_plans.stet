// Checks that the largest jobs that are promised a prompt plan get one, and that it's right.

import braids { Braid, Crossing, Plan, left_over, right_over }
import random

fn check(strands: Size, done: [Crossing], wanted: [Crossing]) {
  job = "{done.size} done and {wanted.size} wanted on {strands} strands"
  start = Clock.monotonic()
  moves = Plan.of(strands, done, wanted).crossings()
  taken = Clock.monotonic() - start
  if taken > 10s { panic("{job} took {taken}") }
  if moves.size > done.size + wanted.size { panic("{job} took {moves.size} moves") }
  if Braid.of(strands, done + moves) != Braid.of(strands, wanted) { panic("{job} went astray") }
}

fn main() {
  var rng = random.new(1)
  for strands in [3, 10, 24, 1_000] {
    drawn = List.filled_by(1_000, _ => {
      position = rng.below(strands - 1)
      if rng.below(2) == 0 { left_over(position) } else { right_over(position) }
    })

    for cut in [0, 500, 1_000] { check(strands, drawn[..cut], drawn[cut..]) }
  }

  for at in [0, 10, 21] {
    check(
      24,
      List.filled_by(600, i => if i % 2 == 0 { left_over(at) } else { right_over(at + 1) }),
      [],
    )
  }
}
