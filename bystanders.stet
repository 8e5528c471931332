// Takes out the crossings at positions that a tangle doesn't need.

import ./braids { Braid, listing_is_the_braid }
import ./closing_up { kept_count, rank, ranks_rise }
import ./counting { all_over, crosses_at, keeps_to, rights_come_first }
import ./crossing { Crossing }
import ./erasing {
  crossing_shifts_one_rank, erasing_joins, erasing_keeps_count, kept_after, kept_along,
  slid_erases_alike,
}
import ./layer { Strands, across }
import ./sliding {
  Route, Slide, Step, all_fit, back, basic, chain, inside, leads, left, opposite, slides, stays,
  then,
}
import ./tally { Tally, first_strands }

part proofs/parting_laws

// Returns a list for the same braid, which keeps to the positions that the braid's own list uses.
pub fn keeping_to(braid: Braid, crossings: [Crossing]) -> List<Crossing> {
  proved require all_fit(braid.strands, crossings), braid.stands_for(crossings)
  claim all_fit(braid.strands, result) and slides(braid.strands, crossings, result)
  claim result.size <= crossings.size and keeps_to(braid.listing(), result)

  strands = braid.strands
  needed = braid.positions()
  spec listed = braid.listing()
  proof listing_is_the_braid(braid)
  var kept = copy crossings
  while kept.find_where(crossing => not needed.has(crossing.position)) is some(at) {
    // Each parting keeps the tangle, and drops at least one crossing.
    invariant slides(strands, crossings, kept)
    decreases kept.size

    position = kept[at].position
    spec before = kept
    kept = parted(strands, kept, position + 1)
    proof {
      back(strands, crossings, before)
      chain(strands, before, crossings, listed)
      parting_at_a_bystander(strands, before, listed, position)
    }
  }

  kept
}

// Pulls the first `lefts` strands clear of the others. The crossings between the two groups are
// left out, and the rest are made at their place within their own group.
fn parted(strands: Strands, crossings: [Crossing], lefts: Size) -> List<Crossing> {
  proved require all_fit(strands, crossings), lefts <= strands
  claim result == pulled_clear(crossings, first_strands(strands, lefts))

  var left_group = Tally.of_first(strands, lefts), kept = List<Crossing>()
  spec start = first_strands(strands, lefts)
  for at, crossing in crossings {
    invariant left_group.is_member == kept_along(crossings[..at], start)
    invariant kept == pulled_clear(crossings[..at], start)

    proof parting_one_more(crossings, at, start)
    match left_group.cross(crossing.position) {
      :members(position) => kept.push(Crossing { ..crossing, position })
      :outsiders(position) => kept.push(Crossing { ..crossing, position: lefts + position })
      :one_of_each => {}
    }
  }

  kept
}
