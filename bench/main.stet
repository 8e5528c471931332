// Times the package on long random tangles, and on the slowest kinds that we know of.

import braids { Braid, Crossing, left_over }
import ../tests/lists { fixed_random_crossings, plait }

fn time(title: Str, strands: Size, crossings: [Crossing]) {
  start = Clock.monotonic()
  braid = Braid.of(strands, crossings)
  reduced = Clock.monotonic()
  if not braid.times(braid.inverse()).is_untangled() { panic("an inverse didn't undo its braid") }
  undone = Clock.monotonic()
  pairs = braid.windings().size
  left = braid.without([0]).layers().size
  Console.print("{title}: {strands} strands, {crossings.size} crossings")
  Console.print("  {braid.layers().size} layers in {(reduced - start).ms()} ms")
  Console.print("  undone in {(undone - reduced).ms()} ms")
  Console.print(
    "  {pairs} pairs wind, and {left} layers outlast a strand, in {(Clock.monotonic() - undone).ms()} ms"
  )
}

fn main() {
  for (strands, length) in [
    (3, 1_000_000),
    (10, 1_000_000),
    (30, 100_000),
    (100, 10_000),
    (300, 2_000),
    (1_000, 10_000),
  ] {
    time("random", strands, fixed_random_crossings(strands, length))
  }

  // Each crossing of the second pair has to be slid past most of the first pair's.
  time(
    "two twisted pairs",
    4,
    List.filled(10_000, left_over(0)) + List.filled(10_000, left_over(2)),
  )

  // With strands to spare, each right_over of a plait has to be slid past every left_over.
  time("a plait of three", 100, plait(2_000))
}
