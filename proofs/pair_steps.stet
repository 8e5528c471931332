// Why every wasted pair is found, and why leaving it out keeps the tangle.

part of wasted_pairs

// Whether `after` is `before` less some crossings. Only normal forms are sure to keep the tangle.
spec fn is_thinned(
  strands: Int,
  before: [Crossing],
  after: [Crossing],
  evidence: Evidence,
) -> Bool {
  is_drawn_from(before, after)
    and (after.size < before.size or after == before)
    and (evidence is :fingerprints or slides(strands, before, after))
}

proof fn thinning_further(
  strands: Int,
  a: [Crossing],
  b: [Crossing],
  c: [Crossing],
  evidence: Evidence,
) {
  require is_thinned(strands, a, b, evidence), is_thinned(strands, b, c, evidence)
  claim is_thinned(strands, a, c, evidence)

  if evidence is :normal_forms { chain(strands, a, b, c) }
}

proof fn comparing(one: Braid, a: [Crossing], other: Braid, b: [Crossing]) {
  require one.strands == other.strands, one.stands_for(a), other.stands_for(b)
  claim (one == other) == slides(one.strands, a, b)

  if slides(one.strands, a, b) {
    chain(one.strands, a, b, other.tangle())
    only_one_stands_for(one, other, a)
  } else if one == other {
    then(one.strands, a, [], one.tangle(), b, [])
  }
}

// If two tangles slide into each other once `first` comes before both, they did without it.
pub proof fn drop_first(strands: Strands, first: [Crossing], a: [Crossing], b: [Crossing]) {
  require all_fit(strands, first), slides(strands, first + a, first + b)
  claim slides(strands, a, b)

  undoing_cancels(strands, first)
  then(strands, a, [], [], undoing(first) + first, a)
  then(strands, a, undoing(first), first + a, first + b, [])
  then(strands, a, [], undoing(first) + first, [], b)
}

pub proof fn only_the_stretch_matters(
  strands: Strands,
  crossings: [Crossing],
  first: Int,
  last: Int,
) {
  require all_fit(strands, crossings), 0 <= first < last < crossings.size
  claim is_wasted_pair(strands, crossings, first, last)
    == slides(strands, crossings[first..last + 1], crossings[first + 1..last])

  (above, below) = (crossings[..first], crossings[last + 1..])
  (whole, between) = (crossings[first..last + 1], crossings[first + 1..last])
  if slides(strands, whole, between) { inside(strands, above, whole, between, below) }
  if is_wasted_pair(strands, crossings, first, last) {
    drop_last(strands, above + whole, above + between, below)
    drop_first(strands, above, whole, between)
  }
}
