// What a braid's list is like, found without spelling it. The list can be far larger than the
// braid, and than the list that the braid was made from.

part of braids

// Returns the size of `crossings()`, or `limit` if that's less.
internal fn Braid.count_crossings(self, limit: Size) -> Size {
  claim result == min(@listing().size, limit)

  spec in_twists = @whole_twists().abs() * spelled(half_twist(@strands)).size
  spec layers = @listed_layers()
  proof listing_has_its_parts(self, 0)
  var count: Size = 0
  if @whole_twists() != 0 {
    in_each = Layer.half_twist(@strands).count_crossings(limit)
    count = Size(min(i128(@whole_twists().abs()) * in_each, limit))
  }

  for at in 0..@stack.size {
    invariant count == min(in_twists + all_spelled(layers[..at]).size, limit)

    if count == limit { break }
    count += @listed_layer(at).count_crossings(limit - count)
  }

  count
}

// Returns the positions that `crossings()` uses.
internal fn Braid.positions(self) -> Set<Int> {
  claim every position in 0..@strands { result.has(position) == crosses_at(@listing(), position) }

  var positions = Set<Int>()
  if @whole_twists() != 0 { Layer.half_twist(@strands).add_positions(edit positions) }
  spec twisted = positions
  for at in 0..@stack.size {
    invariant every position in 0..@strands {
      positions.has(position)
        == (twisted.has(position) or crosses_at(all_spelled(@listed_layers()[..at]), position))
    }

    @listed_layer(at).add_positions(edit positions)
  }

  prove every position in 0..@strands {
    positions.has(position) == crosses_at(@listing(), position)
  } by {
    listing_has_its_parts(self, position)
  }

  positions
}

// The half twists that no layer cancels.
fn Braid.whole_twists(self) -> Int { @half_twists + @backward_layers() }

// Returns the layer whose crossings the list makes, or undoes, for this one of the stack.
fn Braid.listed_layer(self, at: Size) -> Layer {
  require at < @stack.size
  claim result == @listed_layers()[at] and result.ends.size == @strands

  is_backward = at < @backward_layers()
  passing = if is_backward { at } else { @half_twists }
  var layer = copy @stack[at]
  if passing % 2 != 0 { layer.flip() }
  if is_backward { layer.complement() } else { layer }
}

// The list that `crossings()` returns, even if it's too long for memory.
pub spec fn Braid.listing(self) -> [Crossing] {
  opaque

  backward = @backward_layers()
  all_undone_singly(lacking(@stack[..backward]))
    + twists(@strands, @whole_twists())
    + all_spelled(turned(@stack, @half_twists)[backward..])
}

spec fn Braid.listed_layers(self) -> [Layer] {
  backward = @backward_layers()
  lacking(@stack[..backward]) + turned(@stack, @half_twists)[backward..]
}

// What each layer lacks of a half twist, once the earlier layers' half twists are slid past it.
spec fn lacking(layers: [Layer]) -> [Layer] {
  claim result.size == layers.size
  claim every at in 0..layers.size { result[at] == turned([layers[at]], at)[0].rest_of_twist() }

  last = layers.size - 1
  if last < 0 { return [] }
  lacking(layers[..last]) + [turned([layers[last]], last)[0].rest_of_twist()]
}

spec fn all_undone_singly(layers: [Layer]) -> [Crossing] {
  layers.flat_map(layer => undoing(spelled(layer)))
}
