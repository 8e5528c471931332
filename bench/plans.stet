// Times plans for random tangles, and for the slowest kinds that we know of. It also times removing
// the last strand from each.

import braids { Braid, Crossing, Plan, left_over, right_over }
import random

fn random_crossings(strands: Size, length: Size) -> List<Crossing> {
  var rng = random.new(1)
  List.filled_by(length, _ => {
    position = rng.below(strands - 1)
    if rng.below(2) == 0 { left_over(position) } else { right_over(position) }
  })
}

fn plait(length: Size) -> List<Crossing> {
  List.filled_by(length, i => if i % 2 == 0 { left_over(0) } else { right_over(1) })
}

fn undone(crossings: [Crossing]) -> List<Crossing> {
  crossings.reversed().map(crossing => crossing.inverse())
}

// Bigelow's tangle, whose 44 crossings leave the same fingerprint as none. It's on strands 10
// to 15.
fn hidden_tangle() -> List<Crossing> {
  a: List<Crossing> = [left_over(13), right_over(14), right_over(11), left_over(10)]
  b: List<Crossing> = [
    right_over(13),
    left_over(14),
    left_over(14),
    left_over(11),
    right_over(10),
    right_over(10),
  ]
  (one, other) = (undone(a) + [left_over(12)] + a, undone(b) + [left_over(12)] + b)
  undone(one) + undone(other) + one + other
}

fn time(title: Str, strands: Size, done: [Crossing]) {
  start = Clock.monotonic()
  plan = Plan.of(strands, done, [])
  taken = Clock.monotonic() - start
  Console.print("{title}: {strands} strands, {done.size} crossings")
  Console.print("  {plan.crossings().size} moves in {plan.rounds.size} rounds, in {taken.ms()} ms")

  unplugged = Clock.monotonic()
  rest = plan.without([strands - 1])
  removing = Clock.monotonic() - unplugged
  Console.print("  {rest.crossings().size} moves without the last strand, in {removing.ms()} ms")
}

fn main() {
  for length in [1_000, 10_000] {
    for strands in [3, 10, 24, 1_000] { time("random", strands, random_crossings(strands, length)) }
  }

  time("my own list", 24, random_crossings(24, 200))
  time("its braid's list", 24, Braid.of(24, random_crossings(24, 200)).crossings())

  time("a plait of three", 24, plait(600))
  time("a plait of three", 1_000, plait(1_000))

  // These are slow to reduce, and the wasted pair at the end means that it's done twice.
  pairs = List.filled(499, left_over(0)) + List.filled(499, right_over(2))
  time("two twisted pairs", 1_000, pairs + [left_over(0), right_over(0)])

  // With the fingerprints fooled, the plait is reduced again for each wasted pair around it.
  nest = List.filled(151, left_over(5)) + plait(655) + List.filled(150, right_over(5))
  fooling = nest + hidden_tangle()
  for strands in [24, 1_000] { time("built to fool the fingerprints", strands, fooling) }
}
