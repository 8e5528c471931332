import ./tests/lists { hidden_tangle, listed }
import ./tests/words { LongSample }

test "a tangle that fools the fingerprints is kept, and still loses its wasted pairs" {
  crossings = listed("L0") + hidden_tangle() + listed("L1 R1 R0")
  braid = Braid.of(6, crossings)
  expect thinned(6, crossings, :fingerprints).is_empty() and not braid.is_untangled()

  kept = without_wasted_pairs(braid, crossings)
  expect Braid.of(6, kept) == braid
  for last in 0..kept.size {
    for first in 0..last {
      expect Braid.of(6, kept[..first] + kept[first + 1..last] + kept[last + 1..]) != braid
    }
  }
}

// If they weren't, plans would still be right, but slow.
test "fingerprints are right about a drawn list" (sample: LongSample) {
  expect thinned(sample.strands, sample.crossings(), :fingerprints)
    == thinned(sample.strands, sample.crossings(), :normal_forms)
}

test "tags skip to just the crossing that has a partner" (sample: LongSample, cut: u8) {
  crossings = sample.crossings()
  end = Int(cut) % (crossings.size + 1)
  var in_doubt = end
  while in_doubt > 0 and partner(sample.strands, crossings, in_doubt - 1, :normal_forms) is none {
    in_doubt -= 1
  }

  expect count_in_doubt(sample.strands, crossings, end) == in_doubt
}
