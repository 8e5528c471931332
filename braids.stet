// Braids as values. A Braid is always in Garside's normal form, so `==` says whether one tangle can
// be slid into another with the ends held.

pub module

must not panic

import ./closing_up { count_kept, kept_count }
import ./counting { all_over, crosses_at, left_overs, rights_come_first, sliding_keeps_balance }
import ./crossing
import ./erasing {
  all_but, erased, erasing_joins, erasing_keeps_count, kept_along, layer_erases, twists_erase,
}
import ./following {
  end_along, following_joins, following_one_more, following_twists, half_turns_along,
  nothing_winds_round_itself,
}
import ./layer { half_twist, is_kept_part }
import ./planning
import ./proofs/uniqueness { form_has_fewest_left_overs, forms_are_unique }
import ./pulling_out { which_are_kept }
import ./sliding {
  all_fit, back, cancels_either_way, chain, inside, move_across, slides, stays, then, undoing,
  undoing_cancels, undoing_reverses,
}
import ./spelling {
  all_spelled, completes_a_twist, flipping_twice, one_more_twist, single_is_one_crossing, spelled,
  spelling_fits, turned, twists, twists_add, twists_are_one_kind, twists_pass,
}
import ./stack { all_have, amounts_to, flip_all, flipping_keeps_normal, is_normal, push_and_settle }

part listing, products, removal, windings
part proofs/braid_steps, proofs/listing_steps, proofs/removal_steps, proofs/winding_steps

// A count from 0 to 2^48. Passing any other Int for one panics, so check a count that comes from
// outside with `Strands.of`.
pub type Strands = layer.Strands

pub type Side = crossing.Side
pub type Crossing = crossing.Crossing
pub type Layer = layer.Layer
pub type Plan = planning.Plan
pub type Move = planning.Move

// The strand at `position` passes over its neighbor on the right.
pub fn left_over(position: Int) -> Crossing {
  claim result.position == position and result.over is :left

  Crossing { position, over: :left }
}

// The strand at `position` passes under its neighbor on the right.
pub fn right_over(position: Int) -> Crossing {
  claim result.position == position and result.over is :right

  Crossing { position, over: :right }
}

pub type Problem =
  | no_such_crossing(Crossing)
  | no_such_strand(Int)
  | strand_counts_differ(Size, Size)
  | too_twisted

pub Problem is Shown {
  fn text(self) -> Text {
    match self {
      :no_such_crossing(crossing) => "no two strands can cross at position {crossing.position}"
      :no_such_strand(strand) => "no strand starts at position {strand}"
      :strand_counts_differ(first, second) => "can't join {first} strands to {second}"
      :too_twisted => "the braid could have more half twists than an Int can count"
    }
  }
}

// Multiplying a braid by itself some 60 times can outgrow an Int. The limit is the same in both
// directions, and counts the layers too, so that every braid has an inverse.
const max_half_twists = Int.max_value()

// The most crossings that are added one at a time.
const short_run = 32

// The normal form is a count of half twists followed by layers. But a Braid is kept the other way
// round, as `stack` followed by the half twists. Sliding a half twist past a layer flips it, so
// this way a change at the braid's end doesn't have to touch all the layers before it.
pub type Braid { pub readonly strands: Strands, stack: List<Layer>, pub readonly half_twists: Int }
  claim is_normal(@strands, @stack)
  claim if @strands < 2 { @half_twists == 0 }
  claim -max_half_twists <= @half_twists and @half_twists + @stack.size <= max_half_twists

pub Braid is Equal

// Prints the normal form, with each layer as its strands' ends: "-1 half twists, then [2, 0, 1]".
pub Braid is Shown {
  fn text(self) -> Text {
    var text = @half_twists.with_noun("half twist", "half twists")
    for layer in @layers() { text.add(", then {layer.ends}") }
    text
  }
}

pub fn Braid.untangled(strands: Strands) -> Braid {
  claim result.strands == strands and result.tangle() == []

  Braid { strands, stack: [], half_twists: 0 }
}

// Returns the braid that these crossings leave, taken in order.
pub fn Braid.of(strands: Strands, crossings: [Crossing]) -> Braid fails Problem {
  decreases crossings.size
  claim terminates
  claim succeeds == all_fit(strands, crossings)
  claim if first_bad_crossing(strands, crossings) is some(bad) { fails :no_such_crossing(bad) }
  claim if succeeds { result.strands == strands and result.stands_for(crossings) }
  claim if succeeds { result.is_within(crossings.size) }

  // A layer costs about as much to slide into place as one crossing does. So a long list goes
  // faster in halves, as the second half's crossings are then gathered into layers first.
  if crossings.size > short_run {
    middle = crossings.size / 2
    first = Braid.of(strands, crossings[..middle])
    second = Braid.of(strands, crossings[middle..])
    spec before = first
    product = first.times(second)
    proof joining(before, crossings[..middle], second, crossings[middle..], product)
    return product
  }

  var braid = Braid.untangled(strands)
  proof stays(strands, [])
  for index, crossing in crossings {
    // A list is far shorter than the limit on half twists, so it's never refused as too twisted.
    invariant braid.strands == strands and braid.is_within(index)

    // The braid is the crossings so far.
    invariant braid.stands_for(crossings[..index])

    spec before = braid
    braid.cross(crossing)
    proof extending(before, crossings[..index], [crossing], braid)
  }

  braid
}

// Whether the strands can be pulled straight, with the ends held.
pub fn Braid.is_untangled(self) -> Bool {
  claim result == @stands_for([])

  proof only_one_is_untangled(self)
  @half_twists == 0 and @stack.is_empty()
}

// Returns the layers that follow the half twists in the normal form. None is straight or a half
// twist, and no crossing can be slid from one into the one before it.
pub fn Braid.layers(self) -> List<Layer> {
  claim is_normal(@strands, result) and result.size == @stack.size
  claim result == turned(@stack, @half_twists)
  claim @stands_for(twists(@strands, @half_twists) + all_spelled(result))

  var layers = copy @stack
  if @half_twists % 2 != 0 { flip_all(edit layers) }
  proof flipping_keeps_normal(@strands, @stack)
  proof twists_go_first(self)
  layers
}

// Refuses the first of the named strands that isn't there.
internal fn check_strands(strands: Strands, named: [Int]) fails Problem {
  claim succeeds == every strand in named { 0 <= strand < strands }
  claim if first_bad_strand(strands, named) is some(bad) { fails :no_such_strand(bad) }

  if named.first_where(strand => not (0 <= strand < strands)) is some(bad) {
    fail :no_such_strand(bad)
  }
}

// The claims are written in these terms, which are never compiled.

// The crossings that the braid is kept as.
pub spec fn Braid.tangle(self) -> [Crossing] {
  all_spelled(@stack) + twists(@strands, @half_twists)
}

// Whether these crossings can be slid into this braid, with the ends held.
pub spec fn Braid.stands_for(self, crossings: [Crossing]) -> Bool {
  slides(@strands, crossings, @tangle())
}

// Whether the braid would keep a lower limit than `max_half_twists`.
pub spec fn Braid.is_within(self, limit: Int) -> Bool {
  -limit <= @half_twists and @half_twists + @stack.size <= limit
}

pub spec fn first_bad_crossing(strands: Int, crossings: [Crossing]) -> Crossing? {
  crossings.first_where(crossing => not (0 <= crossing.position < strands - 1))
}

pub spec fn first_bad_strand(strands: Int, named: [Int]) -> Int? {
  named.first_where(strand => not (0 <= strand < strands))
}
