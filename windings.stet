// Where a braid's strands end, and how they wind round each other.

part of braids

// How often the strands that start at `first` and `second` go round each other.
pub data Winding { first: Size, second: Size, half_turns: Int }

// Returns the position where the strand that starts at `strand` ends.
pub fn Braid.end_of(self, strand: Int) -> Size fails Problem {
  claim succeeds == (0 <= strand < @strands)
  claim if fails { fails :no_such_strand(strand) }
  claim if succeeds { result == end_along(@tangle(), strand) }

  check_strands(@strands, [strand])
  @follow(strand)
}

// Returns where each strand ends. Strands can end where they started and still be tangled.
pub fn Braid.ends(self) -> List<Size> {
  claim result.size == @strands
  claim every strand in 0..@strands { result[strand] == end_along(@tangle(), strand) }

  List.filled_by(@strands, strand => @follow(strand))
}

// Returns how often two strands cross with the left one over, less how often with the right one
// over. Two half turns take one strand right round the other. A strand doesn't wind round itself.
pub fn Braid.half_turns(self, first: Int, second: Int) -> Int fails Problem {
  claim succeeds == (0 <= first < @strands and 0 <= second < @strands)
  claim if first_bad_strand(@strands, [first, second]) is some(bad) { fails :no_such_strand(bad) }
  claim if succeeds { result == half_turns_along(@tangle(), first, second) }

  check_strands(@strands, [first, second])
  @count_half_turns(first, second)
}

// Returns the pairs whose half turns don't come to 0, in order. There may be none in a braid that's
// tangled, such as a plait.
pub fn Braid.windings(self) -> List<Winding> {
  claim every winding in result { @has_winding(winding) }
  claim every first in 0..@strands { @lists_windings(result, first, @strands) }
  claim pairs_rise(result)

  // Following a pair takes a step for each layer, so it's only done for those that could meet. The
  // others all wind alike, and usually not at all.
  strays: List<Size> = List.filled_by(@strands, strand => @stray(strand))
  farthest = strays.max() else 0
  when_apart = @whole_twists()

  var windings = List<Winding>()
  for first in 0..@strands {
    invariant every earlier in 0..first { @lists_windings(windings, earlier, @strands) }
    invariant pairs_rise(windings) and every winding in windings { winding.first < first }

    within_reach = first + strays[first] + farthest + 1
    end = if when_apart == 0 { min(within_reach, @strands) } else { @strands }
    for second in first + 1..end {
      could_meet = second - first <= strays[first] + strays[second]
      proof if not could_meet {
        staying_apart(self, first, strays[first], second, strays[second])
      }

      half_turns = if could_meet { @count_half_turns(first, second) } else { when_apart }
      if half_turns != 0 { windings.push(Winding { first, second, half_turns }) }
    }

    // The strands that were skipped don't wind with this one.
    prove every second in end..@strands { half_turns_along(@tangle(), first, second) == 0 } by {
      staying_apart(self, first, strays[first], second, strays[second])
    }
  }

  windings
}

fn Braid.follow(self, strand: Size) -> Size {
  require strand < @strands
  claim result == end_along(@tangle(), strand)

  var at = strand
  for index, layer in @stack {
    invariant at < @strands and at == end_along(all_spelled(@stack[..index]), strand)

    proof following_one_more(@stack, index, strand, strand)
    at = layer.ends[at]
  }

  proof following_joins(all_spelled(@stack), twists(@strands, @half_twists), strand, strand)
  proof following_twists(@strands, @half_twists, at, at)
  if @half_twists % 2 != 0 { @strands - 1 - at } else { at }
}

fn Braid.count_half_turns(self, first: Size, second: Size) -> Int {
  require first < @strands, second < @strands
  claim result == half_turns_along(@tangle(), first, second)

  proof nothing_winds_round_itself(@tangle(), first)
  if first == second { return 0 }

  var in_layers: Size = 0, a = first, b = second
  for index, layer in @stack {
    spec so_far = all_spelled(@stack[..index])

    invariant a < @strands and b < @strands and a != b
    invariant a == end_along(so_far, first) and b == end_along(so_far, second)
    invariant in_layers == half_turns_along(so_far, first, second)

    proof following_one_more(@stack, index, first, second)
    if (a < b) != (layer.ends[a] < layer.ends[b]) { in_layers += 1 }
    (a, b) = (layer.ends[a], layer.ends[b])
  }

  proof following_joins(all_spelled(@stack), twists(@strands, @half_twists), first, second)
  proof following_twists(@strands, @half_twists, a, b)

  // Every pair crosses once in each half twist. The sum fits, as the limit counts the layers too.
  @half_twists + in_layers
}

// Returns how far a strand gets from where it starts, between one layer and the next.
fn Braid.stray(self, strand: Size) -> Size {
  require strand < @strands
  claim result < @strands and @stays_within(strand, result)

  backward = @backward_layers()
  var at = strand, stray: Size = 0
  for index, layer in @stack {
    invariant at < @strands and at == end_along(all_spelled(@stack[..index]), strand)
    invariant every depth in 0..=index { (@lane(strand, depth) - strand).abs() <= stray }

    proof following_one_more(@stack, index, strand, strand)
    at = layer.ends[at]
    lane = if min(index + 1, backward) % 2 != 0 { @strands - 1 - at } else { at }
    stray = max(stray, (lane - strand).abs())
  }

  stray
}

// The claims are written in these terms, which are never compiled.

// Where a strand is after `depth` layers, if each backward one is followed by its half twist. So a
// strand that takes no part in the tangle keeps to one lane.
spec fn Braid.lane(self, strand: Int, depth: Int) -> Int {
  require 0 <= depth <= @stack.size

  at = end_along(all_spelled(@stack[..depth]), strand)
  if min(depth, @backward_layers()) % 2 != 0 { @strands - 1 - at } else { at }
}

spec fn Braid.stays_within(self, strand: Int, stray: Int) -> Bool {
  every depth in 0..=@stack.size { (@lane(strand, depth) - strand).abs() <= stray }
}

// Whether this is a pair that winds, with its true count.
pub spec fn Braid.has_winding(self, winding: Winding) -> Bool {
  winding.first < winding.second < @strands
    and 0 != winding.half_turns
    and winding.half_turns == half_turns_along(@tangle(), winding.first, winding.second)
}

// Whether the list has each strand between `first` and `end` that winds with `first`.
pub spec fn Braid.lists_windings(self, windings: [Winding], first: Int, end: Int) -> Bool {
  every second in first + 1..end {
    half_turns_along(@tangle(), first, second) == 0
      or any winding in windings { winding.first == first and winding.second == second }
  }
}

// Whether the pairs are in order, and none is listed twice.
pub spec fn pairs_rise(windings: [Winding]) -> Bool {
  every at, later in windings {
    every earlier in 0..at { windings[earlier].is_before(later.first, later.second) }
  }
}

pub spec fn Winding.is_before(self, first: Int, second: Int) -> Bool {
  @first < first or (@first == first and @second < second)
}
