// What a braid's list is like, found without spelling it. The list can be far larger than the
// braid, and than the list that the braid was made from.

part of braids

// Returns the size of `crossings()`, or `limit` if that's less.
internal fn Braid.count_crossings(self, limit: Size) -> Size {
  claim result == min(@listing().size, limit)

  var count: Size = 0
  if @whole_twists() != 0 {
    in_each = Layer.half_twist(@strands).count_crossings(limit)
    count = Size(min(i128(@whole_twists().abs()) * in_each, limit))
  }

  for at in 0..@stack.size {
    if count == limit { break }
    count += @listed_layer(at).count_crossings(limit - count)
  }

  count
}

// Returns the positions that `crossings()` uses.
internal fn Braid.positions(self) -> Set<Int> {
  claim every position in 0..@strands { result.has(position) == crosses_at(@listing(), position) }

  var positions = Set<Int>()
  if @whole_twists() != 0 { Layer.half_twist(@strands).add_positions(edit positions) }
  for at in 0..@stack.size { @listed_layer(at).add_positions(edit positions) }
  positions
}

// The half twists that no layer cancels.
fn Braid.whole_twists(self) -> Int { @half_twists + @backward_layers() }

// Returns the layer whose crossings the list makes, or undoes, for this one of the stack.
fn Braid.listed_layer(self, at: Size) -> Layer {
  require at < @stack.size

  is_backward = at < @backward_layers()
  passing = if is_backward { at } else { @half_twists }
  var layer = copy @stack[at]
  if passing % 2 != 0 { layer.flip() }
  if is_backward { layer.complement() } else { layer }
}

// The list that `crossings()` returns, even if it's too long for memory.
pub spec fn Braid.listing(self) -> [Crossing] {
  opaque

  backward = @backward_layers()
  spelled_backward(@stack[..backward])
    + twists(@strands, @whole_twists())
    + all_spelled(turned(@stack, @half_twists)[backward..])
}

spec fn spelled_backward(layers: [Layer]) -> [Crossing] {
  last = layers.last() else return []
  passed = turned([last], layers.size - 1)[0]
  spelled_backward(layers[..layers.size - 1]) + undoing(spelled(passed.rest_of_twist()))
}
