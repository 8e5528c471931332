// Why strands can be pulled out of a braid one layer at a time.

part of braids

proof fn erasing_starts(braid: Braid, is_kept: [Bool]) {
  require is_kept.size == braid.strands
  claim slides(kept_count(is_kept), erased([], is_kept), [])
  claim if kept_count(is_kept) < 2 {
    slides(kept_count(is_kept), erased(braid.tangle(), is_kept), [])
  }

  stays(kept_count(is_kept), [])
  erasing_keeps_count(braid.tangle(), is_kept)
}

proof fn erasing_one_more(
  before: Braid,
  layers: [Layer],
  index: Int,
  is_kept: [Bool],
  kept: Layer,
  after: Braid,
) {
  spec so_far = all_spelled(layers[..index])
  spec further = all_spelled(layers[..index + 1])

  require 0 <= index < layers.size, layers[index].ends.size == is_kept.size
  require is_kept_part(kept, layers[index], kept_along(so_far, is_kept)),
    kept.ends.size == before.strands
  require before.stands_for(erased(so_far, is_kept)), after.follows(before, spelled(kept))

  claim after.stands_for(erased(further, is_kept))
  claim kept_along(further, is_kept) == layers[index].carried(kept_along(so_far, is_kept))

  above = all_spelled(layers[..index])
  here = kept_along(above, is_kept)
  erasing_joins(above, spelled(layers[index]), is_kept)
  layer_erases(kept, layers[index], here)
  extending(before, erased(above, is_kept), spelled(kept), after)
  replacing_end(after, erased(above, is_kept), spelled(kept), erased(spelled(layers[index]), here))
}

proof fn erasing_ends(braid: Braid, is_kept: [Bool], before: Braid, after: Braid) {
  require is_kept.size == braid.strands, before.strands == kept_count(is_kept)
  require before.stands_for(erased(all_spelled(braid.stack), is_kept))
  require after.follows(before, twists(before.strands, braid.half_twists))
  claim after.stands_for(erased(braid.tangle(), is_kept))

  above = all_spelled(braid.stack)
  here = kept_along(above, is_kept)
  all_twists = twists(braid.strands, braid.half_twists)
  kept_twists = twists(before.strands, braid.half_twists)
  erasing_joins(above, all_twists, is_kept)
  erasing_keeps_count(above, is_kept)
  twists_erase(braid.strands, braid.half_twists, here)
  extending(before, erased(above, is_kept), kept_twists, after)
  replacing_end(after, erased(above, is_kept), kept_twists, erased(all_twists, here))
}
