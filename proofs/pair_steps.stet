// Why every wasted pair is found, and why leaving it out keeps the tangle.

part of wasted_pairs

// Whether `after` is `before` less some crossings. Only normal forms are sure to keep the tangle.
spec fn is_thinned(
  strands: Int,
  before: [Crossing],
  after: [Crossing],
  evidence: Evidence,
) -> Bool {
  is_drawn_from(before, after)
    and (after.size < before.size or after == before)
    and (evidence is :fingerprints or slides(strands, before, after))
}

proof fn thinning_further(
  strands: Int,
  a: [Crossing],
  b: [Crossing],
  c: [Crossing],
  evidence: Evidence,
) {
  require is_thinned(strands, a, b, evidence), is_thinned(strands, b, c, evidence)
  claim is_thinned(strands, a, c, evidence)

  if evidence is :normal_forms { chain(strands, a, b, c) }
}

proof fn comparing(one: Braid, a: [Crossing], other: Braid, b: [Crossing]) {
  require one.strands == other.strands, one.stands_for(a), other.stands_for(b)
  claim (one == other) == slides(one.strands, a, b)

  if slides(one.strands, a, b) {
    chain(one.strands, a, b, other.tangle())
    only_one_stands_for(one, other, a)
  } else if one == other {
    then(one.strands, a, [], one.tangle(), b, [])
  }
}
