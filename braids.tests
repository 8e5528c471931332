import ./tests/words { LongSample, WideSample, all_words }

fn expect_known_unspelled(braid: Braid) {
  listed = braid.crossings()
  expect braid.positions() == Set.of(listed.map(crossing => crossing.position))
  for limit in [0, listed.size / 2, listed.size, listed.size + 1] {
    expect braid.count_crossings(limit) == min(listed.size, limit)
  }
}

test "every short braid knows its list's size and positions" {
  (strands, length) = each((2, 4), (3, 6), (4, 4))
  for crossings in all_words(strands, length) {
    expect_known_unspelled(Braid.of(strands, crossings))
  }
}

test "so does a long braid, or a wide one" (long: LongSample, wide: WideSample) {
  expect_known_unspelled(Braid.of(long.strands, long.crossings()))
  expect_known_unspelled(Braid.of(wide.strands, wide.crossings()))
}
