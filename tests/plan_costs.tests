// Drawn jobs, for test/plan_costs.sh to count their work and memory. Each function's result only
// keeps its work from being dropped.

import braids { Braid, Crossing, Plan }
import random
import ./lists { random_crossings, repeated, shifted }

// A drawn pattern that's made at each position in turn, right across the strands. Its braid's list
// is often far longer than it is.
fn drifting(seed: u64, strands: Size) -> List<Crossing> {
  var rng = random.new(seed), crossings = List<Crossing>()
  pattern = random_crossings(edit rng, 3, 2 + rng.below(4))
  for offset in 0..strands - 2 by 2 { crossings.append(shifted(pattern, offset)) }
  crossings
}

fn reduce_drifting(seed: u64, strands: Size) -> Int {
  Braid.of(strands, drifting(seed, strands)).half_twists
}

fn plan_drifting(seed: u64, strands: Size) -> Int {
  crossings = drifting(seed, strands)
  freeing = Plan.of(strands, crossings, []).without([0]).rounds.size
  freeing + Plan.of(strands, [], crossings).without([0]).rounds.size
}

// Repeats a drawn pattern of `period` crossings.
fn repeating(edit rng: random.Rng, strands: Size, period: Size, length: Size) -> List<Crossing> {
  repeated(random_crossings(edit rng, strands, period), length)
}

// Plans a small change after a history of this length, and removes a strand.
fn plan_after_history(seed: u64, length: Size) -> Int {
  var rng = random.new(seed)
  strands = 3 + rng.below(22)
  history = repeating(edit rng, strands, 2 << rng.below(12), length)
  done = history + random_crossings(edit rng, strands, rng.below(5))
  wanted = history + random_crossings(edit rng, strands, rng.below(5))
  Plan.of(strands, done, wanted).without([0]).rounds.size
}

// Plans how to get from one short pattern, repeated, to another.
fn plan_between_patterns(seed: u64, length: Size) -> Int {
  var rng = random.new(seed)
  strands = 4 + rng.below(2)
  done = repeating(edit rng, strands, 3 + rng.below(3), length)
  wanted = repeating(edit rng, strands, 3 + rng.below(3), length)
  Plan.of(strands, done, wanted).rounds.size
}
