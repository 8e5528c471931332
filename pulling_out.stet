// Pulls strands out of a list of crossings.

import ./closing_up { are_ranks, kept_count, rank, ranks }
import ./crossing { Crossing }
import ./erasing { all_but, crossing_shifts_one_rank, erased, kept_after, kept_along, remnant }
import ./layer { Strands }
import ./sliding { all_fit }
import ./tally { Tally }

part proofs/pulling_steps

// Returns the crossings between strands that aren't removed, at their positions among those.
pub fn among_the_rest(strands: Strands, crossings: [Crossing], removed: [Int]) -> List<Crossing> {
  proved require all_fit(strands, crossings), every strand in removed { 0 <= strand < strands }
  claim result == erased(crossings, all_but(strands, removed))

  // With no crossings, there may be more strands than there's memory to list.
  if crossings.is_empty() { return [] }

  var is_kept = List.filled(strands, true)
  for done, strand in removed {
    invariant is_kept == all_but(strands, removed[..done])

    is_kept[strand] = false
  }

  var kept = Tally.of(is_kept), rest = List<Crossing>()
  for at, crossing in crossings {
    invariant kept.is_member == kept_along(crossings[..at], is_kept)
    invariant rest == erased(crossings[..at], is_kept)

    proof erasing_the_next(crossings, at, is_kept)
    if kept.cross(crossing.position) is :members(position) {
      rest.push(Crossing { ..crossing, position })
    }
  }

  rest
}

// Returns how many strands aren't removed, without listing them.
pub fn count_the_rest(strands: Strands, removed: [Int]) -> Strands {
  proved require every strand in removed { 0 <= strand < strands }
  claim result == kept_count(all_but(strands, removed))

  gone = Set.of(removed)
  proof counting_the_rest(strands, removed, gone.keys(), strands)
  strands - gone.size
}
