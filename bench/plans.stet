// Times plans for random tangles, and for the slowest kinds that we know of. It also times removing
// the last strand from each.

import braids { Braid, Crossing, Plan, left_over, right_over }
import ../tests/lists {
  fixed_random_crossings, hidden_tangle, links, listed, plait, repeated, shifted,
}

fn time(title: Str, strands: Size, done: [Crossing], wanted: [Crossing] = []) {
  start = Clock.monotonic()
  plan = Plan.of(strands, done, wanted)
  taken = Clock.monotonic() - start
  Console.print("{title}: {strands} strands, {done.size + wanted.size} crossings")
  Console.print("  {plan.crossings().size} moves in {plan.rounds.size} rounds, in {taken.ms()} ms")

  unplugged = Clock.monotonic()
  rest = plan.without([strands - 1])
  removing = Clock.monotonic() - unplugged
  Console.print("  {rest.crossings().size} moves without the last strand, in {removing.ms()} ms")
}

fn main() {
  for length in [1_000, 10_000] {
    for strands in [3, 10, 24, 1_000] {
      time("random", strands, fixed_random_crossings(strands, length))
    }
  }

  time("random", 24, fixed_random_crossings(24, 100_000))
  time("a chain", 1_000, links(1_000, 2))

  history = fixed_random_crossings(3, 200_000)
  time("a small change", 3, history, history + [left_over(0), left_over(1)])

  rope = repeated(listed("L2 L0 L1"), 4_998)
  weave = repeated(listed("L1 R0 R1 R2"), 5_000)
  time("a change of pattern", 4, rope, weave)

  time("my own list", 24, fixed_random_crossings(24, 200))
  time("its braid's list", 24, Braid.of(24, fixed_random_crossings(24, 200)).crossings())

  time("a plait of three", 24, plait(600))
  time("a plait of three", 1_000, plait(1_000))

  // These are slow to reduce, and the wasted pair at the end means that it's done twice.
  pairs = List.filled(499, left_over(0)) + List.filled(499, right_over(2))
  time("two twisted pairs", 1_000, pairs + [left_over(0), right_over(0)])

  // With the fingerprints fooled, the plait is reduced again for each wasted pair around it.
  nest = List.filled(151, left_over(5)) + plait(655) + List.filled(150, right_over(5))
  fooling = nest + shifted(hidden_tangle(), 10)
  for strands in [24, 1_000] { time("built to fool the fingerprints", strands, fooling) }
}
