// Pulls strands out of a list of crossings.

import ./closing_up { kept_count, rank, ranks }
import ./crossing { Crossing }
import ./erasing { all_but, erased }
import ./layer { Strands }
import ./sliding { all_fit }

// Returns the crossings between strands that aren't removed, at their positions among those.
pub fn among_the_rest(strands: Strands, crossings: [Crossing], removed: [Int]) -> List<Crossing> {
  proved require all_fit(strands, crossings), every strand in removed { 0 <= strand < strands }

  // With no crossings, there may be more strands than there's memory to list.
  if crossings.is_empty() { return [] }

  var is_kept = List.filled(strands, true)
  for strand in removed { is_kept[strand] = false }

  // How many of the strands that are kept are before each position.
  var before = ranks(is_kept), rest = List<Crossing>()
  for crossing in crossings {
    at = crossing.position
    if before[at + 2] - before[at] == 2 { rest.push(Crossing { ..crossing, position: before[at] }) }
    before[at + 1] = before[at] + before[at + 2] - before[at + 1]
  }

  rest
}

// Returns how many strands aren't removed, without listing them.
pub fn count_the_rest(strands: Strands, removed: [Int]) -> Strands {
  proved require every strand in removed { 0 <= strand < strands }

  strands - Set.of(removed).size
}
