// Three robots trail tethers from a wall. They trade places and end up back in their own lanes,
// and the planner wants to know whether the tethers are free, and if not, how to free them.

import braids { Braid, Crossing, Plan, left_over, right_over }

const robots: List<Text> = ["Ada", "Bo", "Cy"]

fn report(title: Str, moves: [Crossing]) {
  tethers = Braid.of(robots.size, moves)
  Console.print("{title}: {if tethers.is_untangled() { "free" } else { "tangled" }}")
  Console.print("  normal form: {tethers}")
  Console.print("  lanes at the end: {tethers.ends()}")
  if tethers.is_untangled() { return }

  for winding in tethers.windings() {
    pair = "{robots[winding.first]} and {robots[winding.second]}"
    Console.print("  {pair} wind by {winding.half_turns} half turns")
  }

  for lane, robot in robots {
    if tethers.without([lane]).is_untangled() {
      Console.print("  unplugging {robot} frees the rest")
    }
  }

  Console.print("  to free them:")
  for at, round in Plan.of(robots.size, moves, []).rounds {
    passes = round.map(move => "{robots[move.over]} passes over {robots[move.under]}")
    Console.print("    {at + 1}. {passes.join(", while ")}")
  }
}

fn main() {
  there: List<Crossing> = [left_over(0), left_over(1), left_over(0)]
  back: List<Crossing> = [right_over(1), right_over(0), right_over(1)]
  report("Back by another way", there + back)

  report("Ada circles Bo", [left_over(0), left_over(0)])

  weave: List<Crossing> = [left_over(0), right_over(1)]
  report("A plait", weave + weave + weave)
}
