// Ways to write and to generate lists of crossings. This isn't a .tests file, so that the programs
// in test/ and bench/ can import it too.

import braids { Crossing, left_over, right_over }
import random

pub data NotACrossing { name: Text }

// Reads crossings such as "L0 R1", which is `left_over(0)` and then `right_over(1)`.
pub fn listed(text: Str) -> List<Crossing> { text.words().map(name => read_crossing(name)) }

fn read_crossing(name: Str) -> Crossing {
  if name.strip_prefix("L")?.to_int() is some(position) { return left_over(position) }
  if name.strip_prefix("R")?.to_int() is some(position) { return right_over(position) }
  fail NotACrossing { name }
}

pub fn undone(crossings: [Crossing]) -> List<Crossing> {
  crossings.reversed().map(crossing => crossing.inverse())
}

pub fn random_crossings(edit rng: random.Rng, strands: Size, length: Size) -> List<Crossing> {
  List.filled_by(length, _ => {
    position = rng.below(strands - 1)
    if rng.below(2) == 0 { left_over(position) } else { right_over(position) }
  })
}

// A random list that's the same on every call.
pub fn fixed_random_crossings(strands: Size, length: Size) -> List<Crossing> {
  var rng = random.new(1)
  random_crossings(edit rng, strands, length)
}

// The same crossings, made `offset` positions to the right.
pub fn shifted(crossings: [Crossing], offset: Int) -> List<Crossing> {
  crossings.map(crossing => Crossing { ..crossing, position: crossing.position + offset })
}

// Repeats a pattern until there are `length` crossings.
pub fn repeated(pattern: [Crossing], length: Size) -> List<Crossing> {
  List.filled_by(length, i => pattern[i % pattern.size])
}

// A plait of the first three strands.
pub fn plait(length: Size) -> List<Crossing> { repeated(listed("L0 R1"), length) }

// L0, R1, L2 and so on, with each made `repeats` times. With 2, it links each strand to the next.
pub fn links(strands: Size, repeats: Size) -> List<Crossing> {
  List.filled_by((strands - 1) * repeats, i => {
    position = i / repeats
    if position % 2 == 0 { left_over(position) } else { right_over(position) }
  })
}

// Bigelow's braid on six strands, from "The Burau representation is not faithful for n = 5". It's
// tangled, but has the fingerprint of straight strands.
pub fn hidden_tangle() -> List<Crossing> {
  (a, b) = (listed("L3 R4 R1 L0"), listed("R3 L4 L4 L1 R0 R0"))
  (one, other) = (undone(a) + listed("L2") + a, undone(b) + listed("L2") + b)
  undone(one) + undone(other) + one + other
}
