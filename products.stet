// Adds crossings and braids to the end of a braid, and undoes one.

part of braids

// Adds one crossing at the end.
pub fn Braid.cross(edit self, crossing: Crossing) fails Problem {
  claim terminates
  claim if fails { self == old self }
  claim if not all_fit(old @strands, [crossing]) { fails :no_such_crossing(crossing) }
  claim succeeds == (all_fit(old @strands, [crossing]) and (old self).can_turn(crossing.over))
  claim if fails and all_fit(old @strands, [crossing]) { fails :too_twisted }
  claim if succeeds { @follows(old self, [crossing]) and @is_near(old self, -1, 1) }

  if not crossing.fits(@strands) { fail :no_such_crossing(crossing) }
  if not @has_room_for(if crossing.over is :left { 0 } else { -1 }, 1) { fail :too_twisted }
  layer = Layer.single(@strands, crossing.position)
  proof single_is_one_crossing(@strands, crossing.position)
  match crossing.over {
    :left => @add_layer(layer)
    :right => @add_inverse_of(layer)
  }
}

// Adds all of another braid at the end.
pub fn Braid.append(edit self, other: Braid) fails Problem {
  claim terminates
  claim if fails { self == old self }
  claim succeeds == (old self).can_take(other)
  claim if fails problem { problem == why_not_joined(@strands, other.strands) }
  claim if succeeds { @follows(old self, other.tangle()) }
  claim if succeeds {
    @is_near(old self, other.half_twists, other.half_twists + other.stack.size)
  }

  if other.strands != @strands { fail :strand_counts_differ(@strands, other.strands) }
  if not @has_room_for(other.half_twists, other.stack.size) { fail :too_twisted }
  @add_half_twists(other.half_twists)
  layers = other.layers()
  spec passing = twists(@strands, other.half_twists)
  for index, layer in layers {
    invariant @follows(old self, passing + all_spelled(layers[..index]))

    spec before = self
    @add_layer(layer)
    proof extending(
      before,
      (old self).tangle() + passing + all_spelled(layers[..index]),
      spelled(layer),
      self,
    )
  }

  proof replacing_end(self, (old self).tangle(), passing + all_spelled(layers), other.tangle())
}

// Returns this braid followed by the other.
pub fn Braid.times(take self, other: Braid) -> Braid fails Problem {
  claim terminates
  claim succeeds == @can_take(other)
  claim if fails problem { problem == why_not_joined(@strands, other.strands) }
  claim if succeeds { result.follows(self, other.tangle()) }
  claim if succeeds {
    result.is_near(self, other.half_twists, other.half_twists + other.stack.size)
  }

  @append(other)
  self
}

// Returns the braid that undoes this one, whether it's put before or after.
pub fn Braid.inverse(self) -> Braid {
  claim terminates
  claim result.strands == @strands and slides(@strands, result.tangle() + @tangle(), [])
  claim slides(@strands, @tangle() + result.tangle(), [])
  claim result.half_twists >= -@half_twists - @stack.size
    and result.half_twists + result.stack.size <= -@half_twists

  var inverse = Braid { strands: @strands, stack: [], half_twists: -@half_twists }
  spec untwisting = twists(@strands, -@half_twists)
  proof stays(@strands, untwisting)
  for at, layer in reverse @stack {
    // The inverse so far undoes the half twists, and the layers from `at` on.
    invariant slides(@strands, untwisting, inverse.tangle() + all_spelled(@stack[at..]))

    // Each layer takes away one half twist, and gives back at most one layer or half twist.
    invariant inverse.strands == @strands
    invariant inverse.half_twists >= at - @half_twists - @stack.size
    invariant inverse.half_twists + inverse.stack.size <= -@half_twists

    spec before = inverse
    inverse.add_inverse_of(layer)
    proof undoing_one_more(untwisting, before, @stack[at..], inverse)
  }

  proof all_undone(self, inverse.tangle())
  inverse
}

// Whether this many more half twists and layers are sure to stay within the limit.
fn Braid.has_room_for(self, half_twists: Int, layers: Size) -> Bool {
  least = i128(@half_twists) + half_twists
  -max_half_twists <= least and least + @stack.size + layers <= max_half_twists
}

// Layers only have crossings of one sign. So to undo one, this twists the whole braid back by a
// half turn, and puts back the crossings that the layer doesn't have.
fn Braid.add_inverse_of(edit self, layer: Layer) {
  proved require layer.ends.size == @strands >= 2, @half_twists > -max_half_twists
  claim @follows(old self, undoing(spelled(layer))) and @is_near(old self, -1, 0)

  @add_half_twists(-1)
  spec untwisted = self
  @add_layer(layer.complement())
  proof complement_undoes(old self, untwisted, layer, self)
}

fn Braid.add_layer(edit self, take layer: Layer) {
  proved require layer.ends.size == @strands, @half_twists + @stack.size < max_half_twists
  claim @follows(old self, spelled(layer)) and @is_near(old self, 0, 1)

  if @half_twists % 2 != 0 { layer.flip() }
  @half_twists += push_and_settle(edit @stack, layer)
  proof layer_passes_twists(old self, old layer, self)
}

fn Braid.add_half_twists(edit self, count: Int) {
  proved require @has_room(count, 0), @strands >= 2 or count == 0
  claim @follows(old self, twists(@strands, count)) and @is_near(old self, count, count)

  proof twists_add(@strands, @half_twists, count)
  proof inside(
    @strands,
    all_spelled(@stack),
    twists(@strands, @half_twists) + twists(@strands, count),
    twists(@strands, @half_twists + count),
    [],
  )
  @half_twists += count
}

// The claims are written in these terms, which are never compiled.

// Whether this braid is the other one, followed by these crossings.
pub spec fn Braid.follows(self, other: Braid, crossings: [Crossing]) -> Bool {
  @strands == other.strands and @stands_for(other.tangle() + crossings)
}

// Whether the two braids can be joined, without passing the limit.
pub spec fn Braid.can_take(self, other: Braid) -> Bool {
  @strands == other.strands and @has_room(other.half_twists, other.stack.size)
}

// This and `can_turn` don't use `max_half_twists`, so that lowering it would break the claims.
spec fn Braid.has_room(self, half_twists: Int, layers: Int) -> Bool {
  least = @half_twists + half_twists
  -Int.max_value() <= least and least + @stack.size + layers <= Int.max_value()
}

// Whether there's room for one more crossing. A braid at the limit can still be turned back.
pub spec fn Braid.can_turn(self, over: Side) -> Bool {
  match over {
    :left => @half_twists + @stack.size < Int.max_value()
    :right => @half_twists > -Int.max_value()
  }
}

pub spec fn why_not_joined(first: Size, second: Size) -> Problem {
  if first != second { :strand_counts_differ(first, second) } else { :too_twisted }
}

// Whether the half twists have gone up by at least `least`, and together with the layers, by at
// most `most`.
spec fn Braid.is_near(self, other: Braid, least: Int, most: Int) -> Bool {
  @half_twists >= other.half_twists + least
    and @half_twists + @stack.size <= other.half_twists + other.stack.size + most
}
