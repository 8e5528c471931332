import ./tests/lists { listed }

fn fingerprint_of(strands: Strands, crossings: Str) -> List<Mark> {
  var marks = straight_marks(strands)
  for crossing in listed(crossings) { cross_marks(edit marks, crossing) }
  marks
}

// README.md gives these as a warning. tests/plans.tests shows that they're different tangles.
test "two lists of only 7 crossings share a fingerprint" {
  expect fingerprint_of(5, "R0 L3 R2 R2 R1 R1 R2") == fingerprint_of(5, "R0 L1 L1 L3 L2 R1 R1")
}
