// Rules out wasted pairs all along a list, in one pass.
//
// Beside its mark, each position has a factor. Crossings change the factors so as to keep the sum
// of each factor times its mark. A crossing's tag is how much that sum would change if it only
// mixed the marks. The first crossing of a wasted pair, undone, has the same tag as the last.

part of fingerprint

// Returns how many of the crossings before `end` are left to try as the first of a wasted pair.
// None from there to `end` can be one.
pub fn count_in_doubt(strands: Strands, crossings: [Crossing], end: Size) -> Size {
  proved require all_fit(strands, crossings), end <= crossings.size
  claim result <= end
  claim every first in result..end { has_no_partner(strands, crossings, first) }

  var marks = straight_marks(strands), factors = straight_marks(strands), later_tags = Set<Mark>()
  for at, crossing in reverse crossings {
    if at < end and later_tags.has(tag(crossing.inverse(), marks, factors)) { return at + 1 }
    cross_marks(edit marks, crossing.inverse())
    uncross_factors(edit factors, crossing)
    later_tags.add(tag(crossing, marks, factors))
  }

  0
}

fn tag(crossing: Crossing, marks: [Mark], factors: [Mark]) -> Mark {
  require 0 <= crossing.position < marks.size - 1, factors.size == marks.size

  at = crossing.position
  (on_left, on_right) = crossed(marks[at], marks[at + 1], crossing.over)
  (factors[at] * (on_left - marks[at]) + factors[at + 1] * (on_right - marks[at + 1])).floor_mod(
    prime
  )
}

// Turns the factors after a crossing into those before it.
fn uncross_factors(edit factors: [Mark], crossing: Crossing) {
  require 0 <= crossing.position < factors.size - 1

  at = crossing.position
  (factors[at], factors[at + 1]) = uncrossed(factors[at], factors[at + 1], crossing.over)
}

fn uncrossed(on_left: Mark, on_right: Mark, over: Side) -> (Mark, Mark) {
  under = if over is :left { on_left * left_weight } else { on_right * right_weight }
  (below, above) = (under.floor_mod(prime), (on_left + on_right - under).floor_mod(prime))
  if over is :left { (above, below) } else { (below, above) }
}
