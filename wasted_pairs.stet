// Takes out the pairs of crossings that undo each other, however far apart they are.

import ./braids { Braid, Problem, only_one_stands_for }
import ./crossing { Crossing }
import ./fingerprint {
  count_in_doubt, cross_marks, marks_along, sliding_keeps_marks, straight_marks,
}
import ./layer { Strands }
import ./sliding { all_fit, chain, slides, stays, then }
import ./wasting { has_no_partner, has_no_wasted_pair, is_wasted_pair, only_the_stretch_matters }

part proofs/pair_steps

// What it takes for a pair to count as wasted.
type Evidence = fingerprints | normal_forms

// A sweep skips ahead once this many searches in a row have found no partner. Skipping costs as
// much as several searches, so it isn't worth it where pairs are close together.
const misses_before_skipping = 32

// Returns a list for the same braid, from which no two crossings can be left out.
pub fn without_wasted_pairs(braid: Braid, crossings: [Crossing]) -> List<Crossing> fails Problem {
  proved require all_fit(braid.strands, crossings), braid.stands_for(crossings)
  claim succeeds and is_drawn_from(crossings, result) and has_no_wasted_pair(braid.strands, result)
  claim succeeds and slides(braid.strands, crossings, result)

  // Normal forms are slow, and fingerprints are hardly ever wrong. So it's far quicker to check
  // the outcome once than to check each pair.
  guess = thinned(braid.strands, crossings, :fingerprints)
  proof if braid.stands_for(guess) {
    then(braid.strands, crossings, [], braid.tangle(), guess, [])
  }

  if guess.size == crossings.size or Braid.of(braid.strands, guess) == braid { return guess }
  thinned(braid.strands, crossings, :normal_forms)
}

fn thinned(strands: Strands, crossings: [Crossing], evidence: Evidence) -> List<Crossing>
    fails Problem {
  proved require all_fit(strands, crossings)
  claim succeeds and is_thinned(strands, crossings, result, evidence)
  claim succeeds and has_no_wasted_pair(strands, result)

  var kept = copy crossings
  proof stays(strands, crossings)

  // Taking out one pair can leave another wasted, even one that's been tried.
  loop {
    decreases kept.size

    size = kept.size
    spec before = kept
    sweep(strands, edit kept, evidence)
    proof thinning_further(strands, crossings, before, kept, evidence)
    if kept.size == size { return kept }
  }
}

// Tries each crossing as the first of a pair. It starts from the end, so that the inner pairs of a
// nest go before the outer ones.
fn sweep(strands: Strands, edit crossings: List<Crossing>, evidence: Evidence) fails Problem {
  proved require all_fit(strands, crossings)
  claim succeeds and is_thinned(strands, old crossings, crossings, evidence)
  claim if crossings.size == old crossings.size { has_no_wasted_pair(strands, crossings) }

  proof stays(strands, crossings)
  var first: Size = crossings.size, misses: Size = 0
  while first > 0 {
    invariant if crossings.size == old crossings.size {
      every tried in first..crossings.size { has_no_partner(strands, crossings, tried) }
    }

    decreases first

    first -= 1
    if partner(strands, crossings, first, evidence) is some(last) {
      spec before = crossings
      _ = crossings.remove(last)
      _ = crossings.remove(first)
      proof thinning_further(strands, old crossings, before, crossings, evidence)
      misses = 0
    } else {
      misses += 1
    }

    // A list may need a sweep for each pair. Searching from every crossing in every sweep would
    // then take time that grows with the cube of its length.
    if misses == misses_before_skipping {
      first = count_in_doubt(strands, crossings, first)
      misses = 0
    }
  }
}

// Finds a later crossing that can be left out together with the one at `first`. That's so when the
// crossings from one to the other are the same tangle as just those between them.
fn partner(strands: Strands, crossings: [Crossing], first: Size, evidence: Evidence) -> Size?
    fails Problem {
  proved require all_fit(strands, crossings), first < crossings.size
  claim succeeds and match result {
    none => has_no_partner(strands, crossings, first)
    some(last) => first < last < crossings.size
      and (evidence is :fingerprints or is_wasted_pair(strands, crossings, first, last))
  }

  var between = straight_marks(strands), whole = straight_marks(strands)
  spec straight = between
  cross_marks(edit whole, crossings[first])
  for last in first + 1..crossings.size {
    invariant whole == marks_along(crossings[first..last], straight)
    invariant between == marks_along(crossings[first + 1..last], straight)
    invariant every tried in first + 1..last {
      not is_wasted_pair(strands, crossings, first, tried)
    }

    crossing = crossings[last]
    cross_marks(edit whole, crossing)
    proof only_the_stretch_matters(strands, crossings, first, last)
    proof if is_wasted_pair(strands, crossings, first, last) {
      sliding_keeps_marks(crossings[first..last + 1], crossings[first + 1..last], straight)
    }

    // One mark nearly always settles it, which saves comparing every strand's.
    if whole[crossing.position] == between[crossing.position] and whole == between {
      if evidence is :fingerprints { return last }
      if are_same(strands, crossings[first..last + 1], crossings[first + 1..last]) { return last }
    }

    cross_marks(edit between, crossing)
  }

  none
}

fn are_same(strands: Strands, a: [Crossing], b: [Crossing]) -> Bool fails Problem {
  proved require all_fit(strands, a), all_fit(strands, b)
  claim succeeds and result == slides(strands, a, b)

  (one, other) = (Braid.of(strands, a), Braid.of(strands, b))
  proof comparing(one, a, other, b)
  one == other
}

// Whether `kept` is no longer than `whole`, and has only crossings that it has.
pub spec fn is_drawn_from(whole: [Crossing], kept: [Crossing]) -> Bool {
  kept.size <= whole.size and every crossing in kept { whole.has(crossing) }
}
