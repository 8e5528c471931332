// Why adding a crossing to an early round is as good as making it last.

part of rounds

// Whether `after` is `before` with the crossing put in ahead of some that it's apart from.
spec fn is_slipped_in(before: [Crossing], crossing: Crossing, after: [Crossing]) -> Bool {
  any at in 0..=before.size { is_slipped_in_at(before, crossing, after, at) }
}

spec fn is_slipped_in_at(
  before: [Crossing],
  crossing: Crossing,
  after: [Crossing],
  at: Int,
) -> Bool {
  opaque

  0 <= at <= before.size
    and after == before[..at] + [crossing] + before[at..]
    and all_apart(before[at..], crossing)
}

proof fn slipping_in(
  strands: Strands,
  crossings: [Crossing],
  index: Int,
  before: [Crossing],
  after: [Crossing],
) {
  require 0 <= index < crossings.size, all_fit(strands, crossings)
  require is_as_good(strands, crossings, before + crossings[index..])
  require is_slipped_in(before, crossings[index], after)
  claim is_as_good(strands, crossings, after + crossings[index + 1..])

  crossing = crossings[index]
  rest = crossings[index + 1..]
  prove every at in 0..=before.size {
    if is_slipped_in_at(before, crossing, after, at) {
      is_as_good(strands, crossings, after + rest)
    }
  } by {
    prove before + crossings[index..] == before[..at] + before[at..] + [crossing] + rest
    overtaking(strands, before[..at], before[at..], crossing, rest)
  }
}

proof fn all_rounds_are_apart(rounds: [List<Crossing>], crossing: Crossing) {
  require every round in rounds { all_apart(round, crossing) }
  decreases rounds.size
  claim all_apart(in_turn(rounds), crossing)

  if rounds.size > 0 { all_rounds_are_apart(rounds[1..], crossing) }
}

spec fn is_inserted(
  before: [List<Crossing>],
  at: Int,
  place: Int,
  crossing: Crossing,
  after: [List<Crossing>],
) -> Bool {
  0 <= at < before.size
    and 0 <= place <= before[at].size
    and after.size == before.size
    and after[at] == before[at][..place] + [crossing] + before[at][place..]
    and every other in 0..before.size { other == at or after[other] == before[other] }
}

proof fn inserting(
  before: [List<Crossing>],
  at: Int,
  place: Int,
  crossing: Crossing,
  after: [List<Crossing>],
) {
  require is_inserted(before, at, place, crossing, after)
  require every later in at..before.size { all_apart(before[later], crossing) }
  claim is_slipped_in(in_turn(before), crossing, in_turn(after))

  ahead = in_turn(before[..at]) + before[at][..place]
  prove after == before[..at] + [after[at]] + before[at + 1..]
  all_rounds_are_apart(before[at + 1..], crossing)
  prove is_slipped_in_at(in_turn(before), crossing, in_turn(after), ahead.size)
}

proof fn staying_tight(
  before: [List<Crossing>],
  at: Int,
  place: Int,
  crossing: Crossing,
  after: [List<Crossing>],
) {
  require is_inserted(before, at, place, crossing, after), all_apart(before[at], crossing)
  require at == 0 or not all_apart(before[at - 1], crossing)
  require every i in 0..place { before[at][i].position <= crossing.position }
  require place == before[at].size or before[at][place].position > crossing.position
  require every i in 0..before.size { is_tight_at(before, i) and (i == at or before[i].size > 0) }
  claim are_tight(after)
}
