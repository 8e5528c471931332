// Checks that short plans take little memory, even if their braids' lists are very long.

import braids { Plan }
import unix
import ../tests/lists { links }

fn check(job: Str, plan: Plan, moves: Size) {
  if plan.crossings().size != moves { panic("{job} took {plan.crossings().size} moves") }
  :ok(_, _, peak) = Process.resource_usage() else panic("can't measure the memory")
  if peak >= 200_000_000 { panic("{job} took {peak / 1_000_000} MB") }
}

fn main() {
  chain = Plan.of(1_000, links(1_000, 2), [])
  check("freeing a chain", chain, 1_998)
  check("removing a strand from that plan", chain.without([0]), 1_996)
  check("freeing a row of weaving", Plan.of(20_001, links(20_001, 1), []), 20_000)
}
