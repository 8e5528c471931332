// Takes out the pairs of crossings that undo each other, however far apart they are.

import ./braids { Braid, Problem }
import ./crossing { Crossing }
import ./fingerprint { cross_marks, straight_marks }
import ./layer { Strands }

// What it takes for a pair to count as wasted.
type Evidence = fingerprints | normal_forms

// Returns a list for the same braid, from which no two crossings can be left out.
pub fn without_wasted_pairs(braid: Braid, crossings: [Crossing]) -> List<Crossing> fails Problem {
  // Normal forms are slow, and fingerprints are hardly ever wrong. So it's far quicker to check
  // the outcome once than to check each pair.
  guess = thinned(braid.strands, crossings, :fingerprints)
  if guess.size == crossings.size or Braid.of(braid.strands, guess) == braid { return guess }
  thinned(braid.strands, crossings, :normal_forms)
}

fn thinned(strands: Strands, take crossings: List<Crossing>, evidence: Evidence) -> List<Crossing>
    fails Problem {
  // Taking out one pair can leave another wasted, even one that's been tried.
  loop {
    size = crossings.size
    sweep(strands, edit crossings, evidence)
    if crossings.size == size { return crossings }
  }
}

// Tries each crossing as the first of a pair. It starts from the end, so that the inner pairs of a
// nest go before the outer ones.
fn sweep(strands: Strands, edit crossings: List<Crossing>, evidence: Evidence) fails Problem {
  for first in reverse 0..crossings.size {
    if partner(strands, crossings, first, evidence) is some(last) {
      _ = crossings.remove(last)
      _ = crossings.remove(first)
    }
  }
}

// Finds a later crossing that can be left out together with the one at `first`. That's so when the
// crossings from one to the other are the same tangle as just those between them.
fn partner(strands: Strands, crossings: [Crossing], first: Size, evidence: Evidence) -> Size?
    fails Problem {
  var between = straight_marks(strands), whole = straight_marks(strands)
  cross_marks(edit whole, crossings[first])
  for last in first + 1..crossings.size {
    crossing = crossings[last]
    cross_marks(edit whole, crossing)

    // One mark nearly always settles it, which saves comparing every strand's.
    if whole[crossing.position] == between[crossing.position] and whole == between {
      if evidence is :fingerprints { return last }
      inner = Braid.of(strands, crossings[first + 1..last])
      if Braid.of(strands, crossings[first..last + 1]) == inner { return last }
    }

    cross_marks(edit between, crossing)
  }

  none
}
