// A second judge of tangles, for lists that are too long for the loops in model.tests. It too knows
// nothing of layers or half twists.
//
// Drag a nest of curves along the strands, and keep two numbers for each strand that say how the
// curves pass it. Dynnikov showed that two tangles can be slid into each other exactly when they
// leave the same numbers. The formulas are as in Dehornoy's "Efficient solutions to the braid
// isotopy problem".

import braids { Crossing }
import ./model
import ./words { all_words }

// The numbers grow by up to 0.7 bits with each crossing.
pub fn coordinates(strands: Size, crossings: [Crossing]) -> List<(i128, i128)> {
  var pairs = List.filled(strands, (i128(0), i128(1)))
  for crossing in crossings {
    at = crossing.position

    // One kind of crossing is the other in a mirror, which negates each x.
    mirror: i128 = if crossing.over is :left { 1 } else { -1 }
    (x1, y1) = (mirror * pairs[at].0, pairs[at].1)
    (x2, y2) = (mirror * pairs[at + 1].0, pairs[at + 1].1)
    z = x1 - min(y1, 0) - x2 + max(y2, 0)
    pairs[at] = (mirror * (x1 + max(y1, 0) + max(max(y2, 0) - z, 0)), y2 - max(z, 0))
    pairs[at + 1] = (mirror * (x2 + min(y2, 0) + min(min(y1, 0) + z, 0)), y1 + max(z, 0))
  }

  pairs
}

test "the two judges agree on which short tangles are the same" {
  (strands, length) = each((2, 8), (3, 6), (4, 5), (5, 4))
  var by_loops = Map<List<List<Int>>, List<(i128, i128)>>()
  var by_pairs = Map<List<(i128, i128)>, List<List<Int>>>()
  for crossings in all_words(strands, length) {
    loops = model.loops(strands, crossings)
    pairs = coordinates(strands, crossings)
    expect by_loops.get_or_insert(loops, pairs) == pairs
    expect by_pairs.get_or_insert(pairs, loops) == loops
  }
}
