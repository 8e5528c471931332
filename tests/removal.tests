import braids { Braid }
import ./model
import ./words { LongSample, Sample, braid }

test "a plait falls apart when any one strand is removed" {
  expect braid(3, "L0 R1 L0 R1 L0 R1").without([each(0..3)]) == Braid.untangled(2)
}

test "the strands that are left close up, and stay wound" {
  made = braid(4, "L0 L1 L2 L2 L2")
  expect made.without([1, 2]) == braid(2, "L0 L0 L0")
  expect made.without([2, 1, 2]) == braid(2, "L0 L0 L0")
  expect made.without([0]) == Braid.untangled(3)
  expect made.without([]) == made
}

test "one strand, or none, has no twists" {
  twisted = braid(2, "R0 R0 R0")
  expect twisted.without([0]) == Braid.untangled(1)
  expect twisted.without([0, 1]) == Braid.untangled(0)
}

test "removing any set of strands is the same as leaving out their crossings" (sample: Sample) {
  strands = sample.strands
  made = Braid.of(strands, sample.crossings())
  for bits in 0..1 << strands {
    removed = List.filled_by(strands, i => Int(i)).filter(i => (bits >> i) & 1 == 1)
    left = model.without(strands, sample.crossings(), removed)
    expect made.without(removed) == Braid.of(strands - removed.size, left)
  }
}

test "removing strands from a long list leaves out their crossings" (
  sample: LongSample,
  picks: [u8; 3],
) {
  (strands, crossings) = (sample.strands, sample.crossings())
  made = Braid.of(strands, crossings)
  for count in 1..=picks.size {
    removed = picks[..count].map(pick => Int(pick) % strands)
    left = model.without(strands, crossings, removed)
    expect made.without(removed) == Braid.of(strands - Set.of(removed).size, left)
  }
}

test "a strand that isn't there can't be removed" {
  bad = each(-1, 3, Int.min_value())
  expect braid(3, "L0").without([0, bad]) fails :no_such_strand(bad)
}

test "it's refused even if there are too many strands to list" {
  expect Braid.untangled(1 << 48).without([-1]) fails :no_such_strand(-1)
}
