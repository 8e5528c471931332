// A braid's list of crossings. It can be far larger than the braid, and than the list that the
// braid was made from, so its size and its positions can also be found without spelling it.

part of braids

// Returns a list from which `Braid.of` gives this braid back. Its `right_over`s come before its
// `left_over`s, and no such list is shorter. Repeated products can make a braid whose list is too
// long for memory, and then this panics. README.md says how to check first.
pub fn Braid.crossings(self) -> List<Crossing> {
  claim terminates
  claim result == @listing()
  claim all_fit(@strands, result) and @stands_for(result)
  claim rights_come_first(result)
  claim every other: List<Crossing> {
    if @is_listed_by(other) { result.size <= other.size }
  }

  backward = @backward_layers()
  spec layers = @listed_layers()
  var crossings = List<Crossing>()
  for at in 0..backward {
    invariant crossings == all_undone_singly(layers[..at])

    crossings.append(spell_inverse(@listed_layer(at)))
  }

  spell_twists(edit crossings, @strands, @whole_twists())
  spec twisted = crossings
  for at in backward..@stack.size {
    invariant crossings == twisted + all_spelled(layers[backward..at])

    crossings.append(@listed_layer(at).crossings())
  }

  proof listing_is_the_braid(self)
  prove every other: List<Crossing> {
    if @is_listed_by(other) { crossings.size <= other.size }
  } by {
    none_is_shorter(self, other)
  }

  crossings
}

fn spell_twists(edit crossings: List<Crossing>, strands: Strands, count: Int) {
  require count >= -max_half_twists
  claim crossings == old crossings + twists(strands, count)

  // A half twist has a crossing for every pair of strands, so it's only worked out if it's needed.
  if count == 0 { return }

  layer = Layer.half_twist(strands)
  twist = if count > 0 { layer.crossings() } else { spell_inverse(layer) }
  for made in 0..count.abs() {
    invariant crossings == old crossings + twists(strands, if count > 0 { made } else { -made })

    crossings.extend(twist)
  }
}

fn spell_inverse(layer: Layer) -> List<Crossing> {
  claim result == undoing(spelled(layer))
  claim all_fit(layer.ends.size, result) and all_over(:right, result)

  proof undoing_reverses(spelled(layer))
  layer.crossings().reversed().map(crossing => crossing.inverse())
}

// Returns the size of `crossings()`, or `limit` if that's less.
internal fn Braid.count_crossings(self, limit: Size) -> Size {
  claim result == min(@listing().size, limit)

  spec in_twists = @whole_twists().abs() * spelled(half_twist(@strands)).size
  spec layers = @listed_layers()
  proof listing_has_its_parts(self, 0)
  var count: Size = 0
  if @whole_twists() != 0 {
    in_each = Layer.half_twist(@strands).count_crossings(limit)
    count = Size(min(i128(@whole_twists().abs()) * in_each, limit))
  }

  for at in 0..@stack.size {
    invariant count == min(in_twists + all_spelled(layers[..at]).size, limit)

    if count == limit { break }
    count += @listed_layer(at).count_crossings(limit - count)
  }

  count
}

// Returns the positions that `crossings()` uses.
internal fn Braid.positions(self) -> Set<Int> {
  claim every position in 0..@strands { result.has(position) == crosses_at(@listing(), position) }

  var positions = Set<Int>()
  if @whole_twists() != 0 { Layer.half_twist(@strands).add_positions(edit positions) }
  spec twisted = positions
  for at in 0..@stack.size {
    invariant every position in 0..@strands {
      positions.has(position)
        == (twisted.has(position) or crosses_at(all_spelled(@listed_layers()[..at]), position))
    }

    @listed_layer(at).add_positions(edit positions)
  }

  prove every position in 0..@strands {
    positions.has(position) == crosses_at(@listing(), position)
  } by {
    listing_has_its_parts(self, position)
  }

  positions
}

// How many of the first layers go with a negative half twist. Nearly every pair may cross in those,
// only to be uncrossed by the half twist.
fn Braid.backward_layers(self) -> Size { min(max(-@half_twists, 0), @stack.size) }

// The half twists that no layer cancels.
fn Braid.whole_twists(self) -> Int { @half_twists + @backward_layers() }

// Returns the layer whose crossings the list makes, or undoes, for this one of the stack. A
// backward layer cancels most of its half twist, which is left to undo just the crossings that the
// layer lacks.
fn Braid.listed_layer(self, at: Size) -> Layer {
  require at < @stack.size
  claim result == @listed_layers()[at] and result.ends.size == @strands

  is_backward = at < @backward_layers()

  // A backward layer is only passed by the earlier layers' half twists, and the rest by them all.
  passing = if is_backward { at } else { @half_twists }
  var layer = copy @stack[at]
  if passing % 2 != 0 { layer.flip() }
  if is_backward { layer.complement() } else { layer }
}

// The claims are written in these terms, which are never compiled.

// Whether these crossings leave this braid, and have their `right_over`s first.
pub spec fn Braid.is_listed_by(self, crossings: [Crossing]) -> Bool {
  all_fit(@strands, crossings) and @stands_for(crossings) and rights_come_first(crossings)
}

// The list that `crossings()` returns, even if it's too long for memory.
pub spec fn Braid.listing(self) -> [Crossing] {
  opaque

  backward = @backward_layers()
  all_undone_singly(lacking(@stack[..backward]))
    + twists(@strands, @whole_twists())
    + all_spelled(turned(@stack, @half_twists)[backward..])
}

spec fn Braid.listed_layers(self) -> [Layer] {
  backward = @backward_layers()
  lacking(@stack[..backward]) + turned(@stack, @half_twists)[backward..]
}

// What each layer lacks of a half twist, once the earlier layers' half twists are slid past it.
spec fn lacking(layers: [Layer]) -> [Layer] {
  claim result.size == layers.size
  claim every at in 0..layers.size { result[at] == turned([layers[at]], at)[0].rest_of_twist() }

  last = layers.size - 1
  if last < 0 { return [] }
  lacking(layers[..last]) + [turned([layers[last]], last)[0].rest_of_twist()]
}

spec fn all_undone_singly(layers: [Layer]) -> [Crossing] {
  layers.flat_map(layer => undoing(spelled(layer)))
}
