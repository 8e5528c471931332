// Simple layers, which are what a normal form is made of.

import ./crossing { Crossing }

// A stretch of braid in which no two strands cross twice, and the left one always goes over. Such a
// stretch is settled by where its strands end, so that's all that is kept.
pub type Layer {
  // The strand that enters at position i leaves at `ends[i]`.
  pub readonly ends: List<Size>,
  // The strand that leaves at position i entered at `starts[i]`.
  pub readonly starts: List<Size>,
}

pub Layer is Equal

// The layer in which nothing crosses.
internal fn Layer.straight(strands: Size) -> Layer {
  ends: List<Size> = List.filled_by(strands, i => i)
  Layer { ends, starts: ends }
}

// The layer in which every pair crosses.
internal fn Layer.half_twist(strands: Size) -> Layer {
  ends: List<Size> = List.filled_by(strands, i => strands - 1 - i)
  Layer { ends, starts: ends }
}

// The layer whose only crossing is at `position`.
internal fn Layer.single(strands: Size, position: Size) -> Layer {
  require position + 1 < strands

  var layer = Layer.straight(strands)
  layer.swap_starts(position)
  layer
}

pub fn Layer.strands(self) -> Size { @ends.size }

internal fn Layer.is_straight(self) -> Bool {
  every i, end in @ends { end == i }
}

// Whether every pair crosses.
internal fn Layer.is_half_twist(self) -> Bool {
  every i, end in @ends { end == @strands() - 1 - i }
}

// Whether the layer can be slid so that its first crossing is at `position`.
internal fn Layer.can_begin_at(self, position: Size) -> Bool {
  @ends[position] > @ends[position + 1]
}

// Whether the layer can be slid so that its last crossing is at `position`.
internal fn Layer.can_finish_at(self, position: Size) -> Bool {
  @starts[position] > @starts[position + 1]
}

// Takes a crossing off the beginning if the layer can begin with it, and otherwise adds it there.
fn Layer.swap_starts(edit self, position: Size) {
  require position + 1 < @strands()

  @starts.swap(@ends[position], @ends[position + 1])
  @ends.swap(position, position + 1)
}

// Takes a crossing off the end if the layer can finish with it, and otherwise adds it there.
fn Layer.swap_ends(edit self, position: Size) {
  require position + 1 < @strands()

  @ends.swap(@starts[position], @starts[position + 1])
  @starts.swap(position, position + 1)
}

// Turns the layer over, so that left and right trade places. That's what happens to it when a half
// twist is slid past it.
internal fn Layer.flip(edit self) {
  last = @strands() - 1
  @ends.reverse()
  @starts.reverse()
  for edit end in @ends { end = last - end }
  for edit start in @starts { start = last - start }
}

// The layer that makes a half twist when this one is put after it.
internal fn Layer.complement(self) -> Layer {
  last = @strands() - 1
  Layer { ends: @starts.reversed(), starts: List.filled_by(@strands(), i => last - @ends[i]) }
}

// The layer of just the strands that enter where `is_kept` is true.
internal fn Layer.keeping(self, is_kept: [Bool]) -> Layer {
  require is_kept.size == @strands()

  // Where each strand that's kept will enter, once the gaps have closed.
  var closed_up = List<Size>(), kept: Size = 0
  for keeps in is_kept {
    closed_up.push(kept)
    if keeps { kept += 1 }
  }

  starts = @starts.filter(start => is_kept[start]).map(start => closed_up[start])
  var ends = List.filled(kept, Size(0))
  for end, start in starts { ends[start] = end }
  Layer { ends, starts }
}

// Slides crossings from the beginning of `next` onto the end of this layer, for as long as this one
// stays simple. Returns whether any moved.
internal fn Layer.pull_from(edit self, edit next: Layer) -> Bool {
  require next.strands() == @strands()

  var position: Size = 0, has_moved = false
  while position + 1 < @strands() {
    if next.can_begin_at(position) and not @can_finish_at(position) {
      next.swap_starts(position)
      @swap_ends(position)
      has_moved = true

      // That may have freed the crossing on its left.
      if position > 0 { position -= 1 }
    } else {
      position += 1
    }
  }

  has_moved
}

// Returns the layer's crossings in order, always choosing the leftmost one that can come next.
pub fn Layer.crossings(self) -> List<Crossing> {
  var rest = copy self, crossings = List<Crossing>(), position: Size = 0
  while position + 1 < @strands() {
    if rest.can_begin_at(position) {
      rest.swap_starts(position)
      crossings.push(Crossing { position, over: :left })
      if position > 0 { position -= 1 }
    } else {
      position += 1
    }
  }

  crossings
}
