// Rules out wasted pairs all along a list, in one pass.
//
// Beside its mark, each position has a factor. Crossings change the factors so as to keep the sum
// of each factor times its mark. A crossing's tag is how much that sum would change if it only
// mixed the marks. The first crossing of a wasted pair, undone, has the same tag as the last.

part of fingerprint

// Returns how many of the crossings before `end` are left to try as the first of a wasted pair.
// None from there to `end` can be one.
pub fn count_in_doubt(strands: Strands, crossings: [Crossing], end: Size) -> Size {
  proved require all_fit(strands, crossings), end <= crossings.size
  claim result <= end
  claim every first in result..end { has_no_partner(strands, crossings, first) }

  var marks = straight_marks(strands), factors = copy marks, later_tags = Set<Mark>()
  spec straight = marks
  for at, crossing in reverse crossings {
    invariant marks == marks_at(crossings, at, straight)
    invariant factors == factors_at(crossings, at, straight)
    invariant every last in at..crossings.size {
      later_tags.has(tag_at(crossings, last, crossings[last], straight))
    }

    invariant every first in at..end { has_no_partner(strands, crossings, first) }

    if at < end and later_tags.has(tag(crossing.inverse(), marks, factors)) { return at + 1 }
    prove every last in at + 1..crossings.size {
      at >= end or not is_wasted_pair(strands, crossings, at, last)
    } by {
      if is_wasted_pair(strands, crossings, at, last) {
        wasted_pair_has_one_tag(crossings, at, last, straight)
      }
    }

    cross_marks(edit marks, crossing.inverse())
    rewind_factors(edit factors, crossing)
    later_tags.add(tag(crossing, marks, factors))
  }

  0
}

fn tag(crossing: Crossing, marks: [Mark], factors: [Mark]) -> Mark {
  require 0 <= crossing.position < marks.size - 1, factors.size == marks.size

  at = crossing.position
  (on_left, on_right) = crossed(marks[at], marks[at + 1], crossing.over)
  (factors[at] * (on_left - marks[at]) + factors[at + 1] * (on_right - marks[at + 1])).floor_mod(
    prime
  )
}

// Turns the factors after a crossing into those before it.
fn rewind_factors(edit factors: [Mark], crossing: Crossing) {
  require 0 <= crossing.position < factors.size - 1
  claim factors == factors_before(crossing, old factors)

  at = crossing.position
  (factors[at], factors[at + 1]) =
    pair_of_factors_before(factors[at], factors[at + 1], crossing.over)
}

// Given the factors at a crossing's two positions after it, returns those before it.
fn pair_of_factors_before(on_left: Mark, on_right: Mark, over: Side) -> (Mark, Mark) {
  under = if over is :left { on_left * left_weight } else { on_right * right_weight }
  (below, above) = (under.floor_mod(prime), (on_left + on_right - under).floor_mod(prime))
  if over is :left { (above, below) } else { (below, above) }
}

// The claims are written in these terms, which are never compiled.

spec fn factors_before(crossing: Crossing, factors: [Mark]) -> [Mark] {
  claim result.size == factors.size

  at = crossing.position
  if not (0 <= at < factors.size - 1) { return factors }
  (on_left, on_right) = pair_of_factors_before(factors[at], factors[at + 1], crossing.over)
  factors.with_item_at(at, on_left).with_item_at(at + 1, on_right)
}

// The marks before the crossing at `at`, if the list ends with the `straight` ones.
spec fn marks_at(crossings: [Crossing], at: Int, straight: [Mark]) -> [Mark] {
  require 0 <= at <= crossings.size
  decreases crossings.size - at
  claim result.size == straight.size

  if at == crossings.size { return straight }
  marks_after(opposite(crossings[at]), marks_at(crossings, at + 1, straight))
}

spec fn factors_at(crossings: [Crossing], at: Int, straight: [Mark]) -> [Mark] {
  require 0 <= at <= crossings.size
  decreases crossings.size - at
  claim result.size == straight.size

  if at == crossings.size { return straight }
  factors_before(crossings[at], factors_at(crossings, at + 1, straight))
}

// The tag that a crossing would have at this place in the list.
spec fn tag_at(crossings: [Crossing], at: Int, crossing: Crossing, straight: [Mark]) -> Mark {
  require 0 <= at <= crossings.size, 0 <= crossing.position < straight.size - 1 < 1 << 48

  tag(crossing, marks_at(crossings, at, straight), factors_at(crossings, at, straight))
}
