// The laws that compare several calls. This file is only here for its proofs.

import json
import ./braids {
  Braid, Crossing, Layer, Plan, Side, Strands, joining, left_over, only_one_stands_for, right_over,
}
import ./closing_up { kept_count }
import ./commuting { all_apart, any_order_slides, are_apart, are_side_by_side }
import ./counting { all_over, keeps_to, rights_come_first, sliding_keeps_balance }
import ./erasing {
  all_but, erased, erasing_joins, erasing_keeps_count, kept_after, kept_along, slid_erases_alike,
}
import ./following {
  end_along, following_joins, following_layer, half_turns_along, slid_looks_alike,
}
import ./layer { across }
import ./planning { Move, are_named, does_job, holds_up, listing_is_lean, unnamed }
import ./rounds { are_tight, in_turn, is_tight_at }
import ./sliding { all_fit, back, chain, drop_first, inside, slides, stays, then }

part proved_plans, proved_removal, proofs/any_order, proofs/spared_moves

// Two lists of crossings have the same normal form exactly when one can be slid into the other.
pub proof fn same_exactly_when_they_slide(strands: Strands, a: [Crossing], b: [Crossing]) {
  require all_fit(strands, a), all_fit(strands, b)
  claim (Braid.of(strands, a) == Braid.of(strands, b)) == slides(strands, a, b)

  first = Braid.of(strands, a)
  second = Braid.of(strands, b)
  if slides(strands, a, b) {
    chain(strands, a, b, second.tangle())
    only_one_stands_for(first, second, a)
  } else if first == second {
    then(strands, a, [], first.tangle(), b, [])
  }
}

// Crossings are only called untangled if they can be slid away altogether, and then they always
// are.
pub proof fn untangled_exactly_when_it_slides_away(strands: Strands, crossings: [Crossing]) {
  require all_fit(strands, crossings)
  claim Braid.of(strands, crossings).is_untangled() == slides(strands, crossings, [])

  braid = Braid.of(strands, crossings)
  if slides(strands, crossings, []) {
    back(strands, crossings, [])
    chain(strands, [], crossings, braid.tangle())
  } else if braid.is_untangled() {
    // The crossings slide into the braid, and that slides away.
    then(strands, crossings, [], braid.tangle(), [], [])
  }
}

// The harm would be to call a tether free when it's out of its lane, or wound round another. This
// is stated without `slides`, so a slip in that definition couldn't hide it.
pub proof fn untangled_is_never_wound(strands: Strands, crossings: [Crossing], a: Size, b: Size) {
  require all_fit(strands, crossings), a < strands, b < strands
  claim if Braid.of(strands, crossings).is_untangled() {
    end_along(crossings, a) == a and half_turns_along(crossings, a, b) == 0
  }

  slid_looks_alike(strands, crossings, Braid.of(strands, crossings).tangle(), a, b)
}

// A braid can always be followed by its inverse, and that leaves it untangled.
pub proof fn inverse_untangles(braid: Braid) {
  claim braid.times(braid.inverse()).is_untangled()

  both = braid.tangle() + braid.inverse().tangle()
  back(braid.strands, both, [])
  chain(braid.strands, [], both, braid.times(braid.inverse()).tangle())
}

// The same is true if the inverse comes first.
pub proof fn inverse_untangles_from_above(braid: Braid) {
  claim braid.inverse().times(braid).is_untangled()

  both = braid.inverse().tangle() + braid.tangle()
  back(braid.strands, both, [])
  chain(braid.strands, [], both, braid.inverse().times(braid).tangle())
}

// Wherever a list of crossings is cut, the product of the two parts is the braid of the whole.
pub proof fn product_is_one_after_the_other(strands: Strands, crossings: [Crossing], cut: Size) {
  require all_fit(strands, crossings), cut <= crossings.size

  spec above = Braid.of(strands, crossings[..cut])
  spec below = Braid.of(strands, crossings[cut..])
  claim above.times(below) == Braid.of(strands, crossings)

  first = Braid.of(strands, crossings[..cut])
  second = Braid.of(strands, crossings[cut..])
  joining(first, crossings[..cut], second, crossings[cut..], first.times(second))
  only_one_stands_for(first.times(second), Braid.of(strands, crossings), crossings)
}

// A braid can be saved as its crossings.
pub proof fn crossings_read_back(braid: Braid) {
  claim Braid.of(braid.strands, braid.crossings()) == braid

  only_one_stands_for(Braid.of(braid.strands, braid.crossings()), braid, braid.crossings())
}

// Any list of crossings, and any plan's rounds, read back from JSON as they were written.
pub proof fn json_reads_back(crossings: List<Crossing>, rounds: List<List<Move>>) {
  claim json.try_decode<List<Crossing>>(json.encode(crossings)) == crossings
  claim json.try_decode<List<List<Move>>>(json.encode(rounds)) == rounds
}

// Of all the lists for a tangle that have their right_overs first, none is shorter than the one
// that its braid gives.
pub proof fn crossings_are_shortest(strands: Strands, crossings: [Crossing], other: [Crossing]) {
  require all_fit(strands, crossings), all_fit(strands, other)
  require slides(strands, other, crossings), rights_come_first(other)
  claim Braid.of(strands, crossings).crossings().size <= other.size

  chain(strands, other, crossings, Braid.of(strands, crossings).tangle())
}

// The harm would be for a plain list to come back too long to use. This is stated without `slides`
// or `rights_come_first`, so a slip in those definitions couldn't hide it.
pub proof fn one_kind_keeps_its_length(strands: Strands, side: Side, crossings: [Crossing]) {
  require all_fit(strands, crossings), all_over(side, crossings)
  claim Braid.of(strands, crossings).crossings().size == crossings.size

  braid = Braid.of(strands, crossings)
  prove braid.is_listed_by(crossings)
  sliding_keeps_balance(strands, crossings, braid.tangle())
  sliding_keeps_balance(strands, braid.crossings(), braid.tangle())
}

// No crossing comes back at a position that the caller's list didn't use.
pub proof fn crossings_keep_to_their_positions(strands: Strands, crossings: List<Crossing>) {
  require all_fit(strands, crossings)
  claim keeps_to(crossings, Braid.of(strands, crossings).crossings())

  braid = Braid.of(strands, crossings)
  listing_is_lean(braid)
}

// Strands that are free are never told to move, and those that aren't always are.
pub proof fn only_untangled_has_no_crossings(braid: Braid) {
  claim braid.crossings().is_empty() == braid.is_untangled()
}

// Ends and windings are what following the strands through the caller's own crossings would find.
pub proof fn strands_are_followed(strands: Strands, crossings: [Crossing], a: Size, b: Size) {
  require all_fit(strands, crossings), a < strands, b < strands

  spec braid = Braid.of(strands, crossings)
  claim braid.end_of(a) == end_along(crossings, a)
  claim braid.half_turns(a, b) == half_turns_along(crossings, a, b)

  slid_looks_alike(strands, crossings, Braid.of(strands, crossings).tangle(), a, b)
}

// The same is true of the calls that list them all.
pub proof fn all_strands_are_followed(strands: Strands, crossings: [Crossing], a: Size, b: Size) {
  require all_fit(strands, crossings), a < strands, b < strands

  spec braid = Braid.of(strands, crossings)
  spec half_turns = half_turns_along(crossings, a, b)
  claim braid.ends()[a] == end_along(crossings, a)
  claim (a < b and half_turns != 0)
    == any winding in braid.windings() { winding.first == a and winding.second == b }
  claim every winding in braid.windings() {
    if winding.first == a and winding.second == b { winding.half_turns == half_turns }
  }

  slid_looks_alike(strands, crossings, Braid.of(strands, crossings).tangle(), a, b)
}

// A layer's crossings take each strand to its end. They wind a pair once if it changes order, and
// otherwise not at all.
pub proof fn layer_is_what_its_ends_say(layer: Layer, a: Size, b: Size) {
  require a <= b < layer.ends.size
  claim end_along(layer.crossings(), a) == layer.ends[a]
  claim half_turns_along(layer.crossings(), a, b) == Int(layer.ends[a] > layer.ends[b])

  following_layer(layer, a, b)
}

// A lone crossing swaps the two strands that it names. It winds them by +1 if the left one goes
// over, and by -1 if the right one does, so no tangle is mistaken for its mirror image.
pub proof fn one_crossing_is_a_half_turn(strands: Strands, at: Size) {
  require at + 1 < strands

  spec forward = Braid.of(strands, [left_over(at)])
  spec backward = Braid.of(strands, [right_over(at)])
  claim forward.end_of(at) == at + 1 and forward.half_turns(at, at + 1) == 1
  claim backward.end_of(at) == at + 1 and backward.half_turns(at, at + 1) == -1

  strands_are_followed(strands, [left_over(at)], at, at + 1)
  strands_are_followed(strands, [right_over(at)], at, at + 1)
}

// Removing strands from a braid is the same as leaving their crossings out of the caller's list.
pub proof fn removal_leaves_the_rest(strands: Strands, crossings: [Crossing], removed: [Int]) {
  require all_fit(strands, crossings), every strand in removed { 0 <= strand < strands }

  spec rest = Braid.of(strands, crossings).without(removed)
  claim rest.stands_for(erased(crossings, all_but(strands, removed)))

  is_kept = all_but(strands, removed)
  whole = Braid.of(strands, crossings)
  smaller = whole.without(removed)
  slid_erases_alike(crossings, whole.tangle(), is_kept)
  chain(
    smaller.strands,
    erased(crossings, is_kept),
    erased(whole.tangle(), is_kept),
    smaller.tangle(),
  )
}
