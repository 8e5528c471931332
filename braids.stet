// Braids as values. A Braid is always in Garside's normal form, so `==` says whether one tangle can
// be slid into another with the ends held.

pub module

must not panic

import ./bystanders { crosses_at }
import ./closing_up { count_kept, kept_count }
import ./counting { all_over, left_overs, rights_come_first, sliding_keeps_balance }
import ./crossing
import ./erasing {
  all_but, erased, erasing_joins, erasing_keeps_count, kept_along, layer_erases, twists_erase,
}
import ./following {
  end_along, following_joins, following_one_more, following_twists, half_turns_along,
  nothing_winds_round_itself,
}
import ./layer { half_twist, is_kept_part }
import ./planning
import ./proofs/uniqueness { form_has_fewest_left_overs, forms_are_unique }
import ./sliding {
  all_fit, back, cancels_either_way, chain, inside, move_across, slides, stays, then, undoing,
  undoing_cancels, undoing_reverses,
}
import ./spelling {
  all_spelled, completes_a_twist, flipping_twice, one_more_twist, single_is_one_crossing, spelled,
  spelling_fits, turned, twists, twists_add, twists_are_one_kind, twists_pass,
}
import ./stack { all_have, amounts_to, flip_all, flipping_keeps_normal, is_normal, push_and_settle }

part listing, proofs/braid_steps, proofs/listing_steps

// A count from 0 to 2^48. Passing any other Int for one panics, so check a count that comes from
// outside with `Strands.of`.
pub type Strands = layer.Strands

pub type Side = crossing.Side
pub type Crossing = crossing.Crossing
pub type Layer = layer.Layer
pub type Plan = planning.Plan
pub type Move = planning.Move

// The strand at `position` passes over its neighbor on the right.
pub fn left_over(position: Int) -> Crossing {
  claim result.position == position and result.over is :left

  Crossing { position, over: :left }
}

// The strand at `position` passes under its neighbor on the right.
pub fn right_over(position: Int) -> Crossing {
  claim result.position == position and result.over is :right

  Crossing { position, over: :right }
}

// How often the strands that start at `first` and `second` go round each other.
pub data Winding { first: Size, second: Size, half_turns: Int }

pub type Problem =
  | no_such_crossing(Crossing)
  | no_such_strand(Int)
  | strand_counts_differ(Size, Size)
  | too_twisted

pub Problem is Shown {
  fn text(self) -> Text {
    match self {
      :no_such_crossing(crossing) => "no two strands can cross at position {crossing.position}"
      :no_such_strand(strand) => "no strand starts at position {strand}"
      :strand_counts_differ(first, second) => "can't join {first} strands to {second}"
      :too_twisted => "the braid could have more half twists than an Int can count"
    }
  }
}

// Multiplying a braid by itself some 60 times can outgrow an Int. The limit is the same in both
// directions, and counts the layers too, so that every braid has an inverse.
const max_half_twists = Int.max_value()

// The most crossings that are added one at a time.
const short_run = 32

// The normal form is a count of half twists followed by layers. But a Braid is kept the other way
// round, as `stack` followed by the half twists. Sliding a half twist past a layer flips it, so
// this way a change at the braid's end doesn't have to touch all the layers before it.
pub type Braid { pub readonly strands: Strands, stack: List<Layer>, pub readonly half_twists: Int }
  claim is_normal(@strands, @stack)
  claim if @strands < 2 { @half_twists == 0 }
  claim -max_half_twists <= @half_twists and @half_twists + @stack.size <= max_half_twists

pub Braid is Equal

// Prints the normal form, with each layer as its strands' ends: "-1 half twists, then [2, 0, 1]".
pub Braid is Shown {
  fn text(self) -> Text {
    var text = @half_twists.with_noun("half twist", "half twists")
    for layer in @layers() { text.add(", then {layer.ends}") }
    text
  }
}

// The crossings that the braid is kept as.
pub spec fn Braid.tangle(self) -> [Crossing] {
  all_spelled(@stack) + twists(@strands, @half_twists)
}

// Whether these crossings can be slid into this braid, with the ends held.
pub spec fn Braid.stands_for(self, crossings: [Crossing]) -> Bool {
  slides(@strands, crossings, @tangle())
}

pub fn Braid.untangled(strands: Strands) -> Braid {
  claim result.strands == strands and result.tangle() == []

  Braid { strands, stack: [], half_twists: 0 }
}

// Returns the braid that these crossings leave, taken in order.
pub fn Braid.of(strands: Strands, crossings: [Crossing]) -> Braid fails Problem {
  decreases crossings.size
  claim terminates
  claim succeeds == all_fit(strands, crossings)
  claim if first_bad_crossing(strands, crossings) is some(bad) { fails :no_such_crossing(bad) }
  claim if succeeds { result.strands == strands and result.stands_for(crossings) }
  claim if succeeds { result.is_within(crossings.size) }

  // A layer costs about as much to slide into place as one crossing does. So a long list goes
  // faster in halves, as the second half's crossings are then gathered into layers first.
  if crossings.size > short_run {
    middle = crossings.size / 2
    first = Braid.of(strands, crossings[..middle])
    second = Braid.of(strands, crossings[middle..])
    spec before = first
    product = first.times(second)
    proof joining(before, crossings[..middle], second, crossings[middle..], product)
    return product
  }

  var braid = Braid.untangled(strands)
  proof stays(strands, [])
  for done, crossing in crossings {
    // A list is far shorter than the limit on half twists, so it's never refused as too twisted.
    invariant braid.strands == strands and braid.is_within(done)

    // The braid is the crossings so far.
    invariant braid.stands_for(crossings[..done])

    spec before = braid
    braid.cross(crossing)
    proof extending(before, crossings[..done], [crossing], braid)
  }

  braid
}

// Whether the strands can be pulled straight, with the ends held.
pub fn Braid.is_untangled(self) -> Bool {
  claim result == @stands_for([])

  proof only_one_is_untangled(self)
  @half_twists == 0 and @stack.is_empty()
}

// Returns the layers that follow the half twists in the normal form. None is straight or a half
// twist, and no crossing can be slid from one into the one before it.
pub fn Braid.layers(self) -> List<Layer> {
  claim is_normal(@strands, result) and result.size == @stack.size
  claim result == turned(@stack, @half_twists)
  claim @stands_for(twists(@strands, @half_twists) + all_spelled(result))

  var layers = copy @stack
  if @half_twists % 2 != 0 { flip_all(edit layers) }
  proof flipping_keeps_normal(@strands, @stack)
  proof twists_go_first(self)
  layers
}

// Returns a list from which `Braid.of` gives this braid back. Its `right_over`s come before its
// `left_over`s, and no such list is shorter. Repeated products can make a braid whose list is too
// long for memory, and then this panics. README.md says how to check first.
pub fn Braid.crossings(self) -> List<Crossing> {
  claim terminates
  claim result == @listing()
  claim all_fit(@strands, result) and @stands_for(result)
  claim rights_come_first(result)
  claim every other: List<Crossing> {
    if @is_listed_by(other) { result.size <= other.size }
  }

  backward = @backward_layers()
  var crossings = spell_backward(@stack[..backward])
  spell_twists(edit crossings, @strands, @whole_twists())
  spec twisted = crossings
  layers = @layers()
  forward = layers[backward..]
  for done, layer in forward {
    invariant crossings == twisted + all_spelled(forward[..done])

    crossings.append(layer.crossings())
  }

  proof listing_is_the_braid(self)
  prove every other: List<Crossing> {
    if @is_listed_by(other) { crossings.size <= other.size }
  } by {
    none_is_shorter(self, other)
  }

  crossings
}

// Spells these layers, followed by a negative half twist for each. A layer cancels most of its half
// twist, which is left to undo just the crossings that the layer lacks.
fn spell_backward(layers: [Layer]) -> List<Crossing> {
  claim result == all_undone_singly(lacking(layers))

  var crossings = List<Crossing>()
  for done, layer in layers {
    invariant crossings == all_undone_singly(lacking(layers[..done]))

    // The earlier layers' half twists are slid past this one.
    var passed = copy layer
    if done % 2 != 0 { passed.flip() }
    crossings.append(spell_inverse(passed.complement()))
  }

  crossings
}

fn spell_twists(edit crossings: List<Crossing>, strands: Strands, count: Int) {
  require count >= -max_half_twists
  claim crossings == old crossings + twists(strands, count)

  // A half twist has a crossing for every pair of strands, so it's only worked out if it's needed.
  if count == 0 { return }

  layer = Layer.half_twist(strands)
  twist = if count > 0 { layer.crossings() } else { spell_inverse(layer) }
  for done in 0..count.abs() {
    invariant crossings == old crossings + twists(strands, if count > 0 { done } else { -done })

    crossings.extend(twist)
  }
}

fn spell_inverse(layer: Layer) -> List<Crossing> {
  claim result == undoing(spelled(layer))
  claim all_fit(layer.ends.size, result) and all_over(:right, result)

  proof undoing_reverses(spelled(layer))
  layer.crossings().reversed().map(crossing => crossing.inverse())
}

// Adds one crossing at the end.
pub fn Braid.cross(edit self, crossing: Crossing) fails Problem {
  claim terminates
  claim if fails { self == old self }
  claim if not all_fit(old @strands, [crossing]) { fails :no_such_crossing(crossing) }
  claim succeeds == (all_fit(old @strands, [crossing]) and (old self).can_turn(crossing.over))
  claim if fails and all_fit(old @strands, [crossing]) { fails :too_twisted }
  claim if succeeds { @follows(old self, [crossing]) and @is_near(old self, -1, 1) }

  if not crossing.fits(@strands) { fail :no_such_crossing(crossing) }
  if not @has_room_for(if crossing.over is :left { 0 } else { -1 }, 1) { fail :too_twisted }
  layer = Layer.single(@strands, crossing.position)
  proof single_is_one_crossing(@strands, crossing.position)
  match crossing.over {
    :left => @add_layer(layer)
    :right => @add_inverse_of(layer)
  }
}

// Adds all of another braid at the end.
pub fn Braid.append(edit self, other: Braid) fails Problem {
  claim terminates
  claim if fails { self == old self }
  claim succeeds == (old self).can_take(other)
  claim if fails problem { problem == why_not_joined(@strands, other.strands) }
  claim if succeeds { @follows(old self, other.tangle()) }
  claim if succeeds {
    @is_near(old self, other.half_twists, other.half_twists + other.stack.size)
  }

  if other.strands != @strands { fail :strand_counts_differ(@strands, other.strands) }
  if not @has_room_for(other.half_twists, other.stack.size) { fail :too_twisted }
  @add_half_twists(other.half_twists)
  layers = other.layers()
  spec passing = twists(@strands, other.half_twists)
  for done, layer in layers {
    invariant @follows(old self, passing + all_spelled(layers[..done]))

    spec before = self
    @add_layer(layer)
    proof extending(
      before,
      (old self).tangle() + passing + all_spelled(layers[..done]),
      spelled(layer),
      self,
    )
  }

  proof replacing_end(self, (old self).tangle(), passing + all_spelled(layers), other.tangle())
}

// Returns this braid followed by the other.
pub fn Braid.times(take self, other: Braid) -> Braid fails Problem {
  claim terminates
  claim succeeds == @can_take(other)
  claim if fails problem { problem == why_not_joined(@strands, other.strands) }
  claim if succeeds { result.follows(self, other.tangle()) }
  claim if succeeds {
    result.is_near(self, other.half_twists, other.half_twists + other.stack.size)
  }

  @append(other)
  self
}

// Returns the braid that undoes this one, whether it's put before or after.
pub fn Braid.inverse(self) -> Braid {
  claim terminates
  claim result.strands == @strands and slides(@strands, result.tangle() + @tangle(), [])
  claim slides(@strands, @tangle() + result.tangle(), [])
  claim result.half_twists >= -@half_twists - @stack.size
    and result.half_twists + result.stack.size <= -@half_twists

  var inverse = Braid { strands: @strands, stack: [], half_twists: -@half_twists }
  spec untwisting = twists(@strands, -@half_twists)
  proof stays(@strands, untwisting)
  for at, layer in reverse @stack {
    // The inverse so far undoes the half twists, and the layers from `at` on.
    invariant slides(@strands, untwisting, inverse.tangle() + all_spelled(@stack[at..]))

    // Each layer takes away one half twist, and gives back at most one layer or half twist.
    invariant inverse.strands == @strands
    invariant inverse.half_twists >= at - @half_twists - @stack.size
    invariant inverse.half_twists + inverse.stack.size <= -@half_twists

    spec before = inverse
    inverse.add_inverse_of(layer)
    proof undoing_one_more(untwisting, before, @stack[at..], inverse)
  }

  proof all_undone(self, inverse.tangle())
  inverse
}

// Returns the position where the strand that starts at `strand` ends.
pub fn Braid.end_of(self, strand: Int) -> Size fails Problem {
  claim succeeds == (0 <= strand < @strands)
  claim if fails { fails :no_such_strand(strand) }
  claim if succeeds { result == end_along(@tangle(), strand) }

  @follow(@checked_strand(strand))
}

// Returns where each strand ends. Strands can end where they started and still be tangled.
pub fn Braid.ends(self) -> List<Size> {
  claim result.size == @strands
  claim every strand in 0..@strands { result[strand] == end_along(@tangle(), strand) }

  List.filled_by(@strands, strand => @follow(strand))
}

// Returns how often two strands cross with the left one over, less how often with the right one
// over. Two half turns take one strand right round the other. A strand doesn't wind round itself.
pub fn Braid.half_turns(self, first: Int, second: Int) -> Int fails Problem {
  claim succeeds == (0 <= first < @strands and 0 <= second < @strands)
  claim if first_bad_strand(@strands, [first, second]) is some(bad) { fails :no_such_strand(bad) }
  claim if succeeds { result == half_turns_along(@tangle(), first, second) }

  @count_half_turns(@checked_strand(first), @checked_strand(second))
}

// Returns the pairs whose half turns don't come to 0, in order. There may be none in a braid that's
// tangled, such as a plait.
pub fn Braid.windings(self) -> List<Winding> {
  claim every winding in result { @has_winding(winding) }
  claim every first in 0..@strands { @lists_windings(result, first, @strands) }
  claim pairs_rise(result)

  // Following a pair takes a step for each layer, so it's only done for those that could meet. The
  // others all wind alike, and usually not at all.
  strays: List<Size> = List.filled_by(@strands, strand => @stray(strand))
  farthest = strays.max() else 0
  when_apart = @whole_twists()

  var windings = List<Winding>()
  for first in 0..@strands {
    invariant every earlier in 0..first { @lists_windings(windings, earlier, @strands) }
    invariant pairs_rise(windings) and every winding in windings { winding.first < first }

    within_reach = first + strays[first] + farthest + 1
    end = if when_apart == 0 { min(within_reach, @strands) } else { @strands }
    for second in first + 1..end {
      could_meet = second - first <= strays[first] + strays[second]
      proof if not could_meet {
        staying_apart(self, first, strays[first], second, strays[second])
      }

      half_turns = if could_meet { @count_half_turns(first, second) } else { when_apart }
      if half_turns != 0 { windings.push(Winding { first, second, half_turns }) }
    }

    // The strands that were skipped don't wind with this one.
    prove every second in end..@strands { half_turns_along(@tangle(), first, second) == 0 } by {
      staying_apart(self, first, strays[first], second, strays[second])
    }
  }

  windings
}

// Returns what's left when the strands that start at these positions are pulled out. The others
// close up, and keep their order. Naming a strand twice is the same as naming it once.
pub fn Braid.without(self, removed: [Int]) -> Braid fails Problem {
  claim terminates
  spec kept = all_but(@strands, removed)
  claim succeeds == every strand in removed { 0 <= strand < @strands }
  claim if first_bad_strand(@strands, removed) is some(bad) { fails :no_such_strand(bad) }
  claim if succeeds {
    result.strands == kept_count(kept) and result.stands_for(erased(@tangle(), kept))
  }

  var is_kept = List.filled(@strands, true)
  for done, strand in removed {
    invariant is_kept == all_but(@strands, removed[..done])

    is_kept[@checked_strand(strand)] = false
  }

  @keeping(is_kept)
}

fn Braid.keeping(self, is_kept: [Bool]) -> Braid {
  require is_kept.size == @strands
  claim result.strands == kept_count(is_kept) and result.stands_for(erased(@tangle(), is_kept))

  var rest = Braid.untangled(count_kept(is_kept)), is_kept_here = copy is_kept
  proof erasing_starts(self, is_kept)
  if rest.strands < 2 { return rest }
  for done, layer in @stack {
    spec so_far = all_spelled(@stack[..done])

    invariant rest.strands == kept_count(is_kept) == kept_count(is_kept_here)
    invariant 0 <= rest.half_twists and rest.half_twists + rest.stack.size <= done
    invariant is_kept_here == kept_along(so_far, is_kept)
      and rest.stands_for(erased(so_far, is_kept))

    kept = layer.keeping(is_kept_here)
    spec (before, added) = (rest, kept)
    rest.add_layer(kept)
    proof erasing_one_more(before, @stack, done, is_kept, added, rest)
    is_kept_here = layer.carry(is_kept_here)
  }

  // A half twist of all the strands is also one of those that are left.
  spec untwisted = rest
  rest.add_half_twists(@half_twists)
  proof erasing_ends(self, is_kept, untwisted, rest)
  rest
}

fn Braid.checked_strand(self, strand: Int) -> Size fails Problem {
  if 0 <= strand < @strands { strand } else { fail :no_such_strand(strand) }
}

fn Braid.follow(self, strand: Size) -> Size {
  require strand < @strands
  claim result == end_along(@tangle(), strand)

  var at = strand
  for done, layer in @stack {
    invariant at < @strands and at == end_along(all_spelled(@stack[..done]), strand)

    proof following_one_more(@stack, done, strand, strand)
    at = layer.ends[at]
  }

  proof following_joins(all_spelled(@stack), twists(@strands, @half_twists), strand, strand)
  proof following_twists(@strands, @half_twists, at, at)
  if @half_twists % 2 != 0 { @strands - 1 - at } else { at }
}

fn Braid.count_half_turns(self, first: Size, second: Size) -> Int {
  require first < @strands, second < @strands
  claim result == half_turns_along(@tangle(), first, second)

  proof nothing_winds_round_itself(@tangle(), first)
  if first == second { return 0 }

  var in_layers: Size = 0, a = first, b = second
  for done, layer in @stack {
    spec so_far = all_spelled(@stack[..done])

    invariant a < @strands and b < @strands and a != b
    invariant a == end_along(so_far, first) and b == end_along(so_far, second)
    invariant in_layers == half_turns_along(so_far, first, second)

    proof following_one_more(@stack, done, first, second)
    if (a < b) != (layer.ends[a] < layer.ends[b]) { in_layers += 1 }
    (a, b) = (layer.ends[a], layer.ends[b])
  }

  proof following_joins(all_spelled(@stack), twists(@strands, @half_twists), first, second)
  proof following_twists(@strands, @half_twists, a, b)

  // Every pair crosses once in each half twist. The sum fits, as the limit counts the layers too.
  @half_twists + in_layers
}

// How many of the first layers go with a negative half twist. Nearly every pair may cross in those,
// only to be uncrossed by the half twist.
fn Braid.backward_layers(self) -> Size { min(max(-@half_twists, 0), @stack.size) }

// Returns how far a strand gets from where it starts, between one layer and the next.
fn Braid.stray(self, strand: Size) -> Size {
  require strand < @strands
  claim result < @strands and @stays_within(strand, result)

  backward = @backward_layers()
  var at = strand, stray: Size = 0
  for done, layer in @stack {
    invariant at < @strands and at == end_along(all_spelled(@stack[..done]), strand)
    invariant every depth in 0..=done { (@lane(strand, depth) - strand).abs() <= stray }

    proof following_one_more(@stack, done, strand, strand)
    at = layer.ends[at]
    lane = if min(done + 1, backward) % 2 != 0 { @strands - 1 - at } else { at }
    stray = max(stray, (lane - strand).abs())
  }

  stray
}

// Whether this many more half twists and layers are sure to stay within the limit.
fn Braid.has_room_for(self, half_twists: Int, layers: Size) -> Bool {
  least = i128(@half_twists) + half_twists
  -max_half_twists <= least and least + @stack.size + layers <= max_half_twists
}

// Layers only have crossings of one sign. So to undo one, this twists the whole braid back by a
// half turn, and puts back the crossings that the layer doesn't have.
fn Braid.add_inverse_of(edit self, layer: Layer) {
  proved require layer.ends.size == @strands >= 2, @half_twists > -max_half_twists
  claim @follows(old self, undoing(spelled(layer))) and @is_near(old self, -1, 0)

  @add_half_twists(-1)
  spec untwisted = self
  @add_layer(layer.complement())
  proof complement_undoes(old self, untwisted, layer, self)
}

fn Braid.add_layer(edit self, take layer: Layer) {
  proved require layer.ends.size == @strands, @half_twists + @stack.size < max_half_twists
  claim @follows(old self, spelled(layer)) and @is_near(old self, 0, 1)

  if @half_twists % 2 != 0 { layer.flip() }
  @half_twists += push_and_settle(edit @stack, layer)
  proof layer_passes_twists(old self, old layer, self)
}

fn Braid.add_half_twists(edit self, count: Int) {
  proved require @has_room(count, 0), @strands >= 2 or count == 0
  claim @follows(old self, twists(@strands, count)) and @is_near(old self, count, count)

  proof twists_add(@strands, @half_twists, count)
  proof inside(
    @strands,
    all_spelled(@stack),
    twists(@strands, @half_twists) + twists(@strands, count),
    twists(@strands, @half_twists + count),
    [],
  )
  @half_twists += count
}

// Whether these crossings leave this braid, and have their `right_over`s first.
pub spec fn Braid.is_listed_by(self, crossings: [Crossing]) -> Bool {
  all_fit(@strands, crossings) and @stands_for(crossings) and rights_come_first(crossings)
}

// Whether this braid is the other one, followed by these crossings.
pub spec fn Braid.follows(self, other: Braid, crossings: [Crossing]) -> Bool {
  @strands == other.strands and @stands_for(other.tangle() + crossings)
}

// Whether the two braids can be joined, without passing the limit.
pub spec fn Braid.can_take(self, other: Braid) -> Bool {
  @strands == other.strands and @has_room(other.half_twists, other.stack.size)
}

// This and `can_turn` don't use `max_half_twists`, so that lowering it would break the claims.
spec fn Braid.has_room(self, half_twists: Int, layers: Int) -> Bool {
  least = @half_twists + half_twists
  -Int.max_value() <= least and least + @stack.size + layers <= Int.max_value()
}

// Whether there's room for one more crossing. A braid at the limit can still be turned back.
pub spec fn Braid.can_turn(self, over: Side) -> Bool {
  match over {
    :left => @half_twists + @stack.size < Int.max_value()
    :right => @half_twists > -Int.max_value()
  }
}

pub spec fn why_not_joined(first: Size, second: Size) -> Problem {
  if first != second { :strand_counts_differ(first, second) } else { :too_twisted }
}

pub spec fn first_bad_crossing(strands: Int, crossings: [Crossing]) -> Crossing? {
  crossings.first_where(crossing => not (0 <= crossing.position < strands - 1))
}

pub spec fn first_bad_strand(strands: Int, named: [Int]) -> Int? {
  named.first_where(strand => not (0 <= strand < strands))
}

// Whether the braid would keep a lower limit than `max_half_twists`.
pub spec fn Braid.is_within(self, limit: Int) -> Bool {
  -limit <= @half_twists and @half_twists + @stack.size <= limit
}

// Whether the half twists have gone up by at least `least`, and together with the layers, by at
// most `most`.
spec fn Braid.is_near(self, other: Braid, least: Int, most: Int) -> Bool {
  @half_twists >= other.half_twists + least
    and @half_twists + @stack.size <= other.half_twists + other.stack.size + most
}

// Where a strand is after `depth` layers, if each backward one is followed by its half twist. So a
// strand that takes no part in the tangle keeps to one lane.
spec fn Braid.lane(self, strand: Int, depth: Int) -> Int {
  require 0 <= depth <= @stack.size

  at = end_along(all_spelled(@stack[..depth]), strand)
  if min(depth, @backward_layers()) % 2 != 0 { @strands - 1 - at } else { at }
}

spec fn Braid.stays_within(self, strand: Int, stray: Int) -> Bool {
  every depth in 0..=@stack.size { (@lane(strand, depth) - strand).abs() <= stray }
}

// Whether this is a pair that winds, with its true count.
pub spec fn Braid.has_winding(self, winding: Winding) -> Bool {
  winding.first < winding.second < @strands
    and 0 != winding.half_turns
    and winding.half_turns == half_turns_along(@tangle(), winding.first, winding.second)
}

// Whether the list has each strand between `first` and `end` that winds with `first`.
pub spec fn Braid.lists_windings(self, windings: [Winding], first: Int, end: Int) -> Bool {
  every second in first + 1..end {
    half_turns_along(@tangle(), first, second) == 0
      or any winding in windings { winding.first == first and winding.second == second }
  }
}

// Whether the pairs are in order, and none is listed twice.
pub spec fn pairs_rise(windings: [Winding]) -> Bool {
  every at, later in windings {
    every earlier in 0..at { windings[earlier].is_before(later.first, later.second) }
  }
}

pub spec fn Winding.is_before(self, first: Int, second: Int) -> Bool {
  @first < first or (@first == first and @second < second)
}
