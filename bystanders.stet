// Takes out the crossings at positions that a tangle doesn't need.

import ./crossing { Crossing }
import ./layer { Strands }

// Returns a list for the same tangle as `crossings`, which keeps to the positions that `lean` uses.
// `lean` has to be that tangle too.
pub fn keeping_to(
  strands: Strands,
  lean: [Crossing],
  take crossings: List<Crossing>,
) -> List<Crossing> {
  needed = Set.of(lean.map(crossing => crossing.position))
  while crossings.find_where(crossing => not needed.has(crossing.position)) is some(at) {
    crossings = parted(strands, crossings, crossings[at].position + 1)
  }

  crossings
}

// Pulls the first `lefts` strands clear of the others. The crossings between the two groups are
// left out, and the rest are made at their place within their own group.
fn parted(strands: Strands, crossings: [Crossing], lefts: Size) -> List<Crossing> {
  // How many strands of the left group are before each position, as the two groups mingle.
  var before: List<Size> = List.filled_by(strands + 1, at => min(at, lefts))
  var kept = List<Crossing>()
  for crossing in crossings {
    at = crossing.position
    match before[at + 2] - before[at] {
      2 => kept.push(Crossing { ..crossing, position: before[at] })
      0 => kept.push(Crossing { ..crossing, position: lefts + at - before[at] })
      else => before[at + 1] = before[at] + before[at + 2] - before[at + 1]
    }
  }

  kept
}
