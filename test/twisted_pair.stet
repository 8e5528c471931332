// Checks that a pair twisted backward among 1,000 strands comes back as it was listed, in time.

import braids { Braid, right_over }

fn main() {
  // The short list goes first, so that a wrong answer is seen before it can use up the memory.
  for length in [100, 10_000] {
    start = Clock.monotonic()
    listed = List.filled(length, right_over(0))
    spelled = Braid.of(1000, listed).crossings()
    if spelled != listed {
      panic("{length} crossings came back as {spelled.size} others")
    }

    taken = Clock.monotonic() - start
    if taken > 10s { panic("{length} crossings took {taken} to come back") }
  }
}
