// Simple layers, which are what a normal form is made of.

import ./closing_up { closed_up, fits_in, kept_count, nth_kept, rank, rank_is_undone }
import ./counting { crosses_at }
import ./crossing { Crossing }
import ./reordering { reordered }
import ./sliding { chain, slides, stays }
import ./spelling {
  crossed_where_passed, first_crossing, handing_over_slides, pulling_slides, spelled,
}

// A layer has an item for each strand, and this is as many as a List can hold.
pub type Strands = Int where 0 <= it <= 1 << 48

// A stretch of braid in which no two strands cross twice, and the left one always goes over. Such a
// stretch is settled by where its strands end, so that's all that is kept.
pub type Layer {
  // The strand that enters at position i leaves at `ends[i]`.
  pub readonly ends: List<Size>,
  // The strand that leaves at position i entered at `starts[i]`.
  pub readonly starts: List<Size>,
}
  claim @starts.size == @ends.size
  claim every i, end in @ends { end < @ends.size and @starts[end] == i }
  claim every i, start in @starts { start < @ends.size and @ends[start] == i }

pub Layer is Equal

// The layer in which nothing crosses.
internal fn Layer.straight(strands: Strands) -> Layer {
  claim result == straight(strands)

  ends: List<Size> = List.filled_by(strands, i => i)
  Layer { ends, starts: ends }
}

// The layer in which every pair crosses.
internal fn Layer.half_twist(strands: Strands) -> Layer {
  claim result == half_twist(strands)

  ends: List<Size> = List.filled_by(strands, i => strands - 1 - i)
  Layer { ends, starts: ends }
}

// The layer whose only crossing is at `position`.
internal fn Layer.single(strands: Strands, position: Size) -> Layer {
  require position + 1 < strands
  claim result == straight(strands).starts_swapped(position)

  var layer = Layer.straight(strands)
  layer.swap_starts(position)
  layer
}

pub fn Layer.strands(self) -> Strands { @ends.size }

internal fn Layer.is_straight(self) -> Bool {
  claim result == (self == straight(@ends.size))

  every i, end in @ends { end == i }
}

// Whether every pair crosses.
internal fn Layer.is_half_twist(self) -> Bool {
  claim result == (self == half_twist(@ends.size))

  every i, end in @ends { end == @strands() - 1 - i }
}

// Whether the layer can be slid so that its first crossing is at `position`.
internal fn Layer.can_begin_at(self, position: Size) -> Bool {
  require position + 1 < @strands()

  @ends[position] > @ends[position + 1]
}

// Whether the layer can be slid so that its last crossing is at `position`.
internal fn Layer.can_finish_at(self, position: Size) -> Bool {
  require position + 1 < @strands()

  @starts[position] > @starts[position + 1]
}

// Takes a crossing off the beginning if the layer can begin with it, and otherwise adds it there.
fn Layer.swap_starts(edit self, position: Size) {
  require position + 1 < @strands()
  claim self == (old self).starts_swapped(position)

  @starts.swap(@ends[position], @ends[position + 1])
  @ends.swap(position, position + 1)
}

// Takes a crossing off the end if the layer can finish with it, and otherwise adds it there.
fn Layer.swap_ends(edit self, position: Size) {
  require position + 1 < @strands()
  claim self == (old self).ends_swapped(position)

  @ends.swap(@starts[position], @starts[position + 1])
  @starts.swap(position, position + 1)
}

// Turns the layer over, so that left and right trade places. That's what happens to it when a half
// twist is slid past it.
internal fn Layer.flip(edit self) {
  claim self == (old self).flipped()

  last = @strands() - 1
  @ends.reverse()
  @starts.reverse()
  for edit end in @ends { end = last - end }
  for edit start in @starts { start = last - start }
}

// The layer that makes a half twist when this one is put after it.
internal fn Layer.complement(self) -> Layer {
  claim result == @rest_of_twist()

  last = @strands() - 1
  Layer { ends: @starts.reversed(), starts: List.filled_by(@strands(), i => last - @ends[i]) }
}

// Given which strands are kept as they enter, returns which are as they leave.
internal fn Layer.carry(self, is_kept: [Bool]) -> List<Bool> {
  require is_kept.size == @strands()
  claim result == @carried(is_kept)

  @starts.map(start => is_kept[start])
}

// The layer of just the strands that enter where `is_kept` is true.
internal fn Layer.keeping(self, is_kept: [Bool]) -> Layer {
  require is_kept.size == @strands()
  claim is_kept_part(result, self, is_kept)

  leaving = @carry(is_kept)
  ends = closed_up(@ends, is_kept, leaving)
  starts = closed_up(@starts, leaving, is_kept)
  prove every at in 0..ends.size { ends[at] < starts.size and starts[ends[at]] == at } by {
    rank_is_undone(leaving, @ends[nth_kept(is_kept, at)])
  }

  // The same is true going the other way, so neither list is longer than the other.
  prove every at in 0..starts.size { starts[at] < ends.size and ends[starts[at]] == at }

  proof {
    fits_in(ends, starts)
    fits_in(starts, ends)
  }

  Layer { ends, starts }
}

// Slides crossings from the beginning of `next` onto the end of this layer, for as long as this one
// stays simple. Returns whether any moved.
internal fn Layer.pull_from(edit self, edit next: Layer) -> Bool {
  require next.strands() == @strands()
  claim @ends.size == old @ends.size and next.ends.size == @ends.size
  claim if not result { self == old self and next == old next }
  claim is_settled_pair(self, next)
  claim slides(@ends.size, spelled(old self) + spelled(old next), spelled(self) + spelled(next))
  claim spelled(self).size + spelled(next).size == spelled(old self).size + spelled(old next).size
  claim if result { spelled(next).size < spelled(old next).size }

  // Often only a few crossings move. But undoing a crossing leaves a layer in which nearly every
  // pair crosses, and those would take far too long to move singly. Moving them all at once costs
  // about as much as this many single moves.
  limit = 64 + @strands()
  spec start = spelled(self) + spelled(next)
  moved = @pull_singly(edit next, limit)
  if moved == limit {
    spec so_far = spelled(self) + spelled(next)
    @pull_at_once(edit next)
    proof chain(@ends.size, start, so_far, spelled(self) + spelled(next))
  }

  moved > 0
}

// Pulls crossings one by one, until none can move or `limit` have. Returns how many did.
fn Layer.pull_singly(edit self, edit next: Layer, limit: Size) -> Size {
  require next.strands() == @strands()
  claim @ends.size == old @ends.size and next.ends.size == @ends.size
  claim if result == 0 { self == old self and next == old next }
  claim result == limit or is_settled_pair(self, next)
  claim slides(@ends.size, spelled(old self) + spelled(old next), spelled(self) + spelled(next))
  claim spelled(self).size == spelled(old self).size + result
  claim spelled(next).size == spelled(old next).size - result

  spec start = spelled(self) + spelled(next)
  proof stays(@ends.size, start)
  var position: Size = 0, moved: Size = 0
  while position + 1 < @strands() and moved < limit {
    invariant every earlier in 0..position { not can_pull(self, next, earlier) }
    invariant slides(@ends.size, start, spelled(self) + spelled(next))
    decreases (limit - moved, @ends.size - position)

    if next.can_begin_at(position) and not @can_finish_at(position) {
      spec so_far = spelled(self) + spelled(next)
      proof pulling_slides(self, next, position)
      next.swap_starts(position)
      @swap_ends(position)
      proof chain(@ends.size, start, so_far, spelled(self) + spelled(next))
      moved += 1

      // That may have freed the crossing on its left.
      if position > 0 { position -= 1 }
    } else {
      position += 1
    }
  }

  moved
}

// Pulls every crossing that can move, by working out the order that the strands are left in between
// the two layers.
fn Layer.pull_at_once(edit self, edit next: Layer) {
  require next.strands() == @strands()
  claim @ends.size == old @ends.size and next.ends.size == @ends.size
  claim is_settled_pair(self, next)
  claim slides(@ends.size, spelled(old self) + spelled(old next), spelled(self) + spelled(next))
  claim spelled(self).size + spelled(next).size == spelled(old self).size + spelled(old next).size
  claim spelled(next).size <= spelled(old next).size

  moving = Layer.of_starts(reordered(@starts, next.ends, 0, @strands()))
  self = @followed_by(moving)
  next = Layer {
    ends: moving.starts.map(start => next.ends[start]),
    starts: next.starts.map(start => moving.ends[start]),
  }

  proof handing_over_slides(old self, old next, moving, self, next)
}

// The layer whose strands leave in this order.
fn Layer.of_starts(take starts: List<Size>) -> Layer {
  proved require every start in starts { start < starts.size }
  proved require starts.all_distinct(start => start)
  claim result.starts == starts

  var ends: List<Size> = List.filled(starts.size, 0)
  for end, start in starts { ends[start] = end }

  proof pigeonhole_in_range(starts, start => start, 0, starts.size)
  Layer { ends, starts }
}

// The layer that takes each strand where this one and then `next` do.
fn Layer.followed_by(self, next: Layer) -> Layer {
  require next.strands() == @strands()
  claim result.ends.size == @ends.size
  claim every i in 0..@ends.size { result.ends[i] == next.ends[@ends[i]] }
  claim every i in 0..@ends.size { result.starts[i] == @starts[next.starts[i]] }

  Layer { ends: @ends.map(end => next.ends[end]), starts: next.starts.map(start => @starts[start]) }
}

// Returns the layer's crossings in order, always choosing the leftmost one that can come next.
pub fn Layer.crossings(self) -> List<Crossing> {
  claim result == spelled(self)

  var walk = Walk { rest: self }, crossings = List<Crossing>()
  while walk.next() is some(crossing) {
    // What's been listed, and what's left, make up the whole layer.
    invariant crossings + spelled(walk.rest) == spelled(self)
    decreases spelled(walk.rest).size

    crossings.push(crossing)
  }

  crossings
}

// Returns the size of `crossings()`, or `limit` if that's less.
internal fn Layer.count_crossings(take self, limit: Size) -> Size {
  claim result == min(spelled(self).size, limit)

  spec whole = spelled(self).size
  var walk = Walk { rest: self }, count: Size = 0
  while count < limit and walk.next() is not none {
    invariant count + spelled(walk.rest).size == whole

    count += 1
  }

  count
}

// Takes a layer apart, one crossing at a time. What's left can't begin to the left of `position`.
type Walk { rest: Layer, position: Size = 0 }
  claim every earlier in 0..@position { not @rest.begins_at(earlier) }

// Takes off the leftmost crossing that can come next, if any are left.
fn Walk.next(edit self) -> Crossing? {
  claim match result {
    some(crossing) => spelled(old @rest) == [crossing] + spelled(@rest)
    none => spelled(old @rest) == []
  }

  while @position + 1 < @rest.strands() {
    position = @position
    if @rest.can_begin_at(position) {
      prove first_crossing(@rest) == position
      @rest.swap_starts(position)

      // That may have freed the crossing on its left.
      if position > 0 { @position -= 1 }
      return Crossing { position, over: :left }
    }

    @position += 1
  }

  none
}

// Adds the positions that `crossings()` uses, which are those that some strand has to get past.
internal fn Layer.add_positions(self, edit positions: Set<Int>) {
  claim every position in 0..@ends.size {
    positions.has(position)
      == ((old positions).has(position) or crosses_at(spelled(self), position))
  }

  var farthest: Size = 0
  for start, end in @ends {
    invariant every earlier in 0..start { @ends[earlier] <= farthest }
    invariant farthest == 0 or any earlier in 0..start { @ends[earlier] == farthest }
    invariant every position in 0..@ends.size {
      positions.has(position)
        == ((old positions).has(position)
          or (position < start and crosses_at(spelled(self), position)))
    }

    farthest = max(farthest, end)
    proof crossed_where_passed(self, start)
    if farthest > start { positions.add(start) }
  }
}

// The claims are written in these terms, which are never compiled.

pub spec fn Layer.begins_at(self, position: Int) -> Bool {
  0 <= position < @ends.size - 1 and @ends[position] > @ends[position + 1]
}

pub spec fn Layer.finishes_at(self, position: Int) -> Bool {
  0 <= position < @ends.size - 1 and @starts[position] > @starts[position + 1]
}

// Whether `next` can give up its crossing at `position`, and leave `layer` simple.
pub spec fn can_pull(layer: Layer, next: Layer, position: Int) -> Bool {
  next.begins_at(position) and not layer.finishes_at(position)
}

// Books call such a pair left-weighted.
pub spec fn is_settled_pair(layer: Layer, next: Layer) -> Bool {
  every position in 0..next.ends.size - 1 { not can_pull(layer, next, position) }
}

// Where a crossing at `position` takes the strand that's at `at`.
pub spec fn across(position: Int, at: Int) -> Int {
  if at == position { position + 1 } else if at == position + 1 { position } else { at }
}

pub spec fn straight(strands: Strands) -> Layer {
  opaque

  claim result.ends.size == strands
  claim every i in 0..strands { result.ends[i] == i }
  claim every i in 0..strands { result.starts[i] == i }

  ends = range_list(0, strands).map(i => Size(i))
  Layer { ends, starts: ends }
}

pub spec fn half_twist(strands: Strands) -> Layer {
  opaque

  claim result.ends.size == strands
  claim every i in 0..strands { result.ends[i] == strands - 1 - i }
  claim every i in 0..strands { result.starts[i] == strands - 1 - i }

  ends = range_list(0, strands).map(i => Size(strands - 1 - i))
  Layer { ends, starts: ends }
}

pub spec fn Layer.starts_swapped(self, position: Int) -> Layer {
  opaque

  require 0 <= position < @ends.size - 1
  claim result.ends.size == @ends.size
  claim every i in 0..@ends.size { result.ends[i] == @ends[across(position, i)] }
  claim every i in 0..@ends.size { result.starts[i] == across(position, @starts[i]) }

  Layer {
    ends: range_list(0, @ends.size).map(i => @ends[across(position, i)]),
    starts: @starts.map(start => Size(across(position, start))),
  }
}

pub spec fn Layer.ends_swapped(self, position: Int) -> Layer {
  opaque

  require 0 <= position < @ends.size - 1
  claim result.ends.size == @ends.size
  claim every i in 0..@ends.size { result.ends[i] == across(position, @ends[i]) }
  claim every i in 0..@ends.size { result.starts[i] == @starts[across(position, i)] }

  Layer {
    ends: @ends.map(end => Size(across(position, end))),
    starts: range_list(0, @ends.size).map(i => @starts[across(position, i)]),
  }
}

pub spec fn Layer.flipped(self) -> Layer {
  opaque

  claim result.ends.size == @ends.size
  claim every i in 0..@ends.size { result.ends[i] == @ends.size - 1 - @ends[@ends.size - 1 - i] }
  claim every i in 0..@ends.size {
    result.starts[i] == @ends.size - 1 - @starts[@ends.size - 1 - i]
  }

  last = @ends.size - 1
  Layer {
    ends: range_list(0, @ends.size).map(i => Size(last - @ends[last - i])),
    starts: range_list(0, @ends.size).map(i => Size(last - @starts[last - i])),
  }
}

pub spec fn Layer.rest_of_twist(self) -> Layer {
  opaque

  claim result.ends.size == @ends.size
  claim every i in 0..@ends.size { result.ends[i] == @starts[@ends.size - 1 - i] }
  claim every i in 0..@ends.size { result.starts[i] == @ends.size - 1 - @ends[i] }

  last = @ends.size - 1
  Layer {
    ends: range_list(0, @ends.size).map(i => @starts[last - i]),
    starts: @ends.map(end => Size(last - end)),
  }
}

pub spec fn Layer.carried(self, is_kept: [Bool]) -> [Bool] {
  opaque

  require is_kept.size == @ends.size
  claim result.size == @ends.size
  claim every i in 0..@ends.size { result[i] == is_kept[@starts[i]] }

  @starts.map(start => is_kept[start])
}

// Whether `kept` takes the strands that are kept where `whole` does, once the gaps have closed.
pub spec fn is_kept_part(kept: Layer, whole: Layer, is_kept: [Bool]) -> Bool {
  require is_kept.size == whole.ends.size

  leaving = whole.carried(is_kept)
  kept.ends.size == kept_count(is_kept) == kept_count(leaving) and every at in 0..kept.ends.size {
    kept.ends[at] == rank(leaving, whole.ends[nth_kept(is_kept, at)])
  }
}
