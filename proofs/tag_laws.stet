// Why the two crossings of a wasted pair have the same tag.

part of fingerprint

spec fn total(factors: [Mark], marks: [Mark], end: Int) -> Int {
  require 0 <= end <= marks.size, factors.size == marks.size

  if end == 0 {
    0
  } else {
    total(factors, marks, end - 1) + factors[end - 1] * marks[end - 1]
  }
}

// The sum of each factor times its mark.
spec fn weighed(factors: [Mark], marks: [Mark]) -> Int {
  opaque

  require factors.size == marks.size

  total(factors, marks, marks.size).floor_mod(prime)
}

spec fn pair_total(factors: [Mark], marks: [Mark], at: Int) -> Int {
  require 0 <= at < marks.size - 1, factors.size == marks.size

  factors[at] * marks[at] + factors[at + 1] * marks[at + 1]
}

spec fn differ_only_at(one: [Mark], other: [Mark], at: Int) -> Bool {
  one.size == other.size and every i in 0..one.size { at <= i <= at + 1 or one[i] == other[i] }
}

proof fn total_changes(
  factors: [Mark],
  marks: [Mark],
  new_factors: [Mark],
  new_marks: [Mark],
  at: Int,
  end: Int,
) {
  require differ_only_at(factors, new_factors, at), differ_only_at(marks, new_marks, at)
  require factors.size == marks.size, 0 <= at < marks.size - 1, 0 <= end <= marks.size
  decreases end

  spec rise = total(new_factors, new_marks, end) - total(factors, marks, end)
  claim if end <= at { rise == 0 }
  claim if end > at + 1 {
    rise == pair_total(new_factors, new_marks, at) - pair_total(factors, marks, at)
  }

  if end == at + 2 {
    total_changes(factors, marks, new_factors, new_marks, at, at)
  } else if end > 0 {
    total_changes(factors, marks, new_factors, new_marks, at, end - 1)
  }
}

proof fn tag_is_the_change(crossing: Crossing, marks: [Mark], factors: [Mark]) {
  require factors.size == marks.size <= 1 << 48, 0 <= crossing.position < marks.size - 1
  claim tag(crossing, marks, factors)
    == (weighed(factors, marks_after(crossing, marks)) - weighed(factors, marks)).floor_mod(prime)

  total_changes(
    factors,
    marks,
    factors,
    marks_after(crossing, marks),
    crossing.position,
    marks.size,
  )
}

proof fn pair_keeps_total(x: Mark, y: Mark, a: Mark, b: Mark, over: Side) {
  spec factors = pair_of_factors_before(x, y, over)
  spec marks = crossed(a, b, over)
  claim (x * marks.0 + y * marks.1 - factors.0 * a - factors.1 * b).floor_mod(prime) == 0
}

proof fn crossing_keeps_sum(crossing: Crossing, marks: [Mark], factors: [Mark]) {
  require factors.size == marks.size, 0 <= crossing.position < marks.size - 1
  claim weighed(factors_before(crossing, factors), marks)
    == weighed(factors, marks_after(crossing, marks))

  at = crossing.position
  (earlier, later) = (factors_before(crossing, factors), marks_after(crossing, marks))
  pair_keeps_total(factors[at], factors[at + 1], marks[at], marks[at + 1], crossing.over)
  total_changes(earlier, marks, factors, later, at, marks.size)
}

// A stretch takes the marks at its start to those at its end, and keeps the sum for any marks.
proof fn stretch_keeps_sum(
  crossings: [Crossing],
  from: Int,
  to: Int,
  straight: [Mark],
  marks: [Mark],
) {
  require all_fit(straight.size, crossings),
    marks.size == straight.size,
    0 <= from <= to <= crossings.size
  decreases to

  spec stretch = crossings[from..to]
  claim marks_along(stretch, marks_at(crossings, from, straight))
    == marks_at(crossings, to, straight)
  claim weighed(factors_at(crossings, from, straight), marks)
    == weighed(factors_at(crossings, to, straight), marks_along(stretch, marks))

  if from < to {
    last = crossings[to - 1]
    stretch_keeps_sum(crossings, from, to - 1, straight, marks)
    marking_is_undone(opposite(last), marks_at(crossings, to, straight))
    crossing_keeps_sum(
      last,
      marks_along(crossings[from..to - 1], marks),
      factors_at(crossings, to, straight),
    )
  }
}

proof fn wasted_pair_has_one_tag(crossings: [Crossing], first: Int, last: Int, straight: [Mark]) {
  require straight.size <= 1 << 48, all_fit(straight.size, crossings)
  require is_wasted_pair(straight.size, crossings, first, last)
  claim tag_at(crossings, first + 1, opposite(crossings[first]), straight)
    == tag_at(crossings, last, crossings[last], straight)

  before = marks_at(crossings, first, straight)
  after = marks_at(crossings, first + 1, straight)
  between = crossings[first + 1..last]
  only_the_stretch_matters(straight.size, crossings, first, last)
  sliding_keeps_marks(crossings[first..last + 1], between, before)
  stretch_keeps_sum(crossings, first, last + 1, straight, before)

  // So the crossings between take the marks on each side of the first to those beside the last.
  prove marks_along(between, before) == marks_at(crossings, last + 1, straight)
  stretch_keeps_sum(crossings, first + 1, last, straight, before)
  stretch_keeps_sum(crossings, first + 1, last, straight, after)
  marking_is_undone(opposite(crossings[last]), marks_at(crossings, last + 1, straight))
  tag_is_the_change(opposite(crossings[first]), after, factors_at(crossings, first + 1, straight))
  tag_is_the_change(
    crossings[last],
    marks_at(crossings, last, straight),
    factors_at(crossings, last, straight),
  )
}
