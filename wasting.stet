// What it means for a pair of crossings to be wasted. None of this is compiled.

import ./crossing { Crossing }
import ./sliding { all_fit, drop_first, drop_last, inside, slides }

// Whether leaving out these two crossings would leave the same tangle.
pub spec fn is_wasted_pair(strands: Int, tangle: [Crossing], first: Int, last: Int) -> Bool {
  0 <= first < last < tangle.size and slides(strands, tangle, tangle.without(last).without(first))
}

pub spec fn has_no_partner(strands: Int, crossings: [Crossing], first: Int) -> Bool {
  every last in first + 1..crossings.size { not is_wasted_pair(strands, crossings, first, last) }
}

pub spec fn has_no_wasted_pair(strands: Int, tangle: [Crossing]) -> Bool {
  opaque

  every last in 0..tangle.size {
    every first in 0..last { not is_wasted_pair(strands, tangle, first, last) }
  }
}

// Whether a pair is wasted depends only on the crossings from its first to its last.
pub proof fn only_the_stretch_matters(strands: Int, crossings: [Crossing], first: Int, last: Int) {
  require all_fit(strands, crossings), 0 <= first < last < crossings.size
  claim is_wasted_pair(strands, crossings, first, last)
    == slides(strands, crossings[first..last + 1], crossings[first + 1..last])

  (above, below) = (crossings[..first], crossings[last + 1..])
  (whole, between) = (crossings[first..last + 1], crossings[first + 1..last])
  if slides(strands, whole, between) { inside(strands, above, whole, between, below) }
  if is_wasted_pair(strands, crossings, first, last) {
    drop_last(strands, above + whole, above + between, below)
    drop_first(strands, above, whole, between)
  }
}
