// Times plans for random tangles, and for the slowest kinds that we know of. It also times removing
// the last strand from each.

import braids { Braid, Crossing, Plan, left_over, right_over }
import random

fn random_crossings(strands: Size, length: Size) -> List<Crossing> {
  var rng = random.new(1)
  List.filled_by(length, _ => {
    position = rng.below(strands - 1)
    if rng.below(2) == 0 { left_over(position) } else { right_over(position) }
  })
}

fn plait(length: Size) -> List<Crossing> {
  List.filled_by(length, i => if i % 2 == 0 { left_over(0) } else { right_over(1) })
}

fn repeated(pattern: [Crossing], times: Size) -> List<Crossing> {
  List.filled_by(pattern.size * times, i => pattern[i % pattern.size])
}

// Links each strand to the next, in alternate directions.
fn chain(strands: Size) -> List<Crossing> {
  List.filled_by(2 * (strands - 1), i => if i % 4 < 2 {
    left_over(i / 2)
  } else {
    right_over(i / 2)
  })
}

fn undone(crossings: [Crossing]) -> List<Crossing> {
  crossings.reversed().map(crossing => crossing.inverse())
}

// Bigelow's tangle, whose 44 crossings leave the same fingerprint as none. It's on strands 10
// to 15.
fn hidden_tangle() -> List<Crossing> {
  a: List<Crossing> = [left_over(13), right_over(14), right_over(11), left_over(10)]
  b: List<Crossing> = [
    right_over(13),
    left_over(14),
    left_over(14),
    left_over(11),
    right_over(10),
    right_over(10),
  ]
  (one, other) = (undone(a) + [left_over(12)] + a, undone(b) + [left_over(12)] + b)
  undone(one) + undone(other) + one + other
}

fn time(title: Str, strands: Size, done: [Crossing], wanted: [Crossing] = []) {
  start = Clock.monotonic()
  plan = Plan.of(strands, done, wanted)
  taken = Clock.monotonic() - start
  Console.print("{title}: {strands} strands, {done.size + wanted.size} crossings")
  Console.print("  {plan.crossings().size} moves in {plan.rounds.size} rounds, in {taken.ms()} ms")

  unplugged = Clock.monotonic()
  rest = plan.without([strands - 1])
  removing = Clock.monotonic() - unplugged
  Console.print("  {rest.crossings().size} moves without the last strand, in {removing.ms()} ms")
}

fn main() {
  for length in [1_000, 10_000] {
    for strands in [3, 10, 24, 1_000] { time("random", strands, random_crossings(strands, length)) }
  }

  time("random", 24, random_crossings(24, 100_000))
  time("a chain", 1_000, chain(1_000))

  history = random_crossings(3, 200_000)
  time("a small change", 3, history, history + [left_over(0), left_over(1)])

  rope = repeated([left_over(2), left_over(0), left_over(1)], 1_666)
  weave = repeated([left_over(1), right_over(0), right_over(1), right_over(2)], 1_250)
  time("a change of pattern", 4, rope, weave)

  time("my own list", 24, random_crossings(24, 200))
  time("its braid's list", 24, Braid.of(24, random_crossings(24, 200)).crossings())

  time("a plait of three", 24, plait(600))
  time("a plait of three", 1_000, plait(1_000))

  // These are slow to reduce, and the wasted pair at the end means that it's done twice.
  pairs = List.filled(499, left_over(0)) + List.filled(499, right_over(2))
  time("two twisted pairs", 1_000, pairs + [left_over(0), right_over(0)])

  // With the fingerprints fooled, the plait is reduced again for each wasted pair around it.
  nest = List.filled(151, left_over(5)) + plait(655) + List.filled(150, right_over(5))
  fooling = nest + hidden_tangle()
  for strands in [24, 1_000] { time("built to fool the fingerprints", strands, fooling) }
}
