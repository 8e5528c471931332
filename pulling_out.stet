// Pulls strands out of a list of crossings.

import ./closing_up { kept_count, rank }
import ./crossing { Crossing }
import ./erasing { all_but, erased, kept_after, kept_along, remnant }
import ./layer { Strands }
import ./sliding { all_fit }
import ./tally { Tally }

part proofs/pulling_steps

// Says of each strand whether it's kept.
pub fn which_are_kept(strands: Strands, removed: [Int]) -> List<Bool> {
  proved require every strand in removed { 0 <= strand < strands }
  claim result == all_but(strands, removed)

  var is_kept = List.filled(strands, true)
  for strand in removed { is_kept[strand] = false }

  is_kept
}

// Follows the strands through one list and then another. Returns each list's crossings between
// strands that aren't removed, at their positions among those.
pub fn among_the_rest(
  strands: Strands,
  first: [Crossing],
  second: [Crossing],
  removed: [Int],
) -> (List<Crossing>, List<Crossing>) {
  proved require all_fit(strands, first), all_fit(strands, second)
  proved require every strand in removed { 0 <= strand < strands }

  spec is_kept = all_but(strands, removed)
  claim result.0 == erased(first, is_kept)
  claim result.1 == erased(second, kept_along(first, is_kept))

  // With no crossings, there may be more strands than there's memory to list.
  if first.is_empty() and second.is_empty() { return ([], []) }

  var kept = Tally.of(which_are_kept(strands, removed))
  from_first = among_members(edit kept, first)
  (from_first, among_members(edit kept, second))
}

// Follows a group through these crossings, and returns the ones between two of its strands.
fn among_members(edit group: Tally, crossings: [Crossing]) -> List<Crossing> {
  proved require all_fit(group.is_member.size, crossings), group.is_member.size <= 1 << 48

  spec start = old group.is_member
  claim result == erased(crossings, start) and group.is_member == kept_along(crossings, start)

  var rest = List<Crossing>()
  for at, crossing in crossings {
    invariant group.is_member == kept_along(crossings[..at], start)

    // The list has the group's own crossings so far.
    invariant rest == erased(crossings[..at], start)

    proof erasing_the_next(crossings, at, start)
    if group.cross(crossing.position) is :members(position) {
      rest.push(Crossing { ..crossing, position })
    }
  }

  rest
}

// Returns how many strands aren't removed, without listing them.
pub fn count_the_rest(strands: Strands, removed: [Int]) -> Strands {
  proved require every strand in removed { 0 <= strand < strands }
  claim result == kept_count(all_but(strands, removed))

  gone = Set.of(removed)
  proof counting_the_rest(strands, removed, gone.keys(), strands)
  strands - gone.size
}
