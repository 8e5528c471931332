// Pulls strands out of a braid.

part of braids

// Returns what's left when the strands that start at these positions are pulled out. The others
// close up, and keep their order. Naming a strand twice is the same as naming it once.
pub fn Braid.without(self, removed: [Int]) -> Braid fails Problem {
  claim terminates
  spec kept = all_but(@strands, removed)
  claim succeeds == every strand in removed { 0 <= strand < @strands }
  claim if first_bad_strand(@strands, removed) is some(bad) { fails :no_such_strand(bad) }
  claim if succeeds {
    result.strands == kept_count(kept) and result.stands_for(erased(@tangle(), kept))
  }

  check_strands(@strands, removed)
  @keeping(which_are_kept(@strands, removed))
}

fn Braid.keeping(self, is_kept: [Bool]) -> Braid {
  require is_kept.size == @strands
  claim result.strands == kept_count(is_kept) and result.stands_for(erased(@tangle(), is_kept))

  var rest = Braid.untangled(count_kept(is_kept)), is_kept_here = copy is_kept
  proof erasing_starts(self, is_kept)
  if rest.strands < 2 { return rest }
  for index, layer in @stack {
    spec so_far = all_spelled(@stack[..index])

    invariant rest.strands == kept_count(is_kept) == kept_count(is_kept_here)
    invariant 0 <= rest.half_twists and rest.half_twists + rest.stack.size <= index
    invariant is_kept_here == kept_along(so_far, is_kept)
      and rest.stands_for(erased(so_far, is_kept))

    kept = layer.keeping(is_kept_here)
    spec (before, added) = (rest, kept)
    rest.add_layer(kept)
    proof erasing_one_more(before, @stack, index, is_kept, added, rest)
    is_kept_here = layer.carry(is_kept_here)
  }

  // A half twist of all the strands is also one of those that are left.
  spec untwisted = rest
  rest.add_half_twists(@half_twists)
  proof erasing_ends(self, is_kept, untwisted, rest)
  rest
}
