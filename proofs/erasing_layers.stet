// What's left of a layer, and of half twists, when strands are pulled out.

part of erasing

// Whether what's left of a tangle slides into `kept`.
pub spec fn erases_to(tangle: [Crossing], is_kept: [Bool], kept: [Crossing]) -> Bool {
  slides(kept_count(is_kept), erased(tangle, is_kept), kept)
}

// What `is_kept_part` says, but of each strand's position before the gaps close.
spec fn lands(kept: Layer, whole: Layer, is_kept: [Bool]) -> Bool {
  require is_kept.size == whole.ends.size

  kept.ends.size == kept_count(is_kept) and every i in 0..is_kept.size {
    if is_kept[i] {
      rank(is_kept, i) < kept.ends.size
        and kept.ends[rank(is_kept, i)] == rank(whole.carried(is_kept), whole.ends[i])
    }
  }
}

pub proof fn layer_erases(kept: Layer, whole: Layer, is_kept: [Bool]) {
  require is_kept.size == whole.ends.size, is_kept_part(kept, whole, is_kept)
  claim erases_to(spelled(whole), is_kept, spelled(kept))
  claim kept_along(spelled(whole), is_kept) == whole.carried(is_kept)

  prove every i in 0..is_kept.size {
    if is_kept[i] {
      rank(is_kept, i) < kept.ends.size
        and kept.ends[rank(is_kept, i)] == rank(whole.carried(is_kept), whole.ends[i])
    }
  } by {
    rank_is_undone(is_kept, i)
  }

  landing_erases(kept, whole, is_kept)
}

proof fn landing_erases(kept: Layer, whole: Layer, is_kept: [Bool]) {
  require is_kept.size == whole.ends.size, lands(kept, whole, is_kept)
  decreases disorder(whole)
  claim erases_to(spelled(whole), is_kept, spelled(kept))
  claim kept_along(spelled(whole), is_kept) == whole.carried(is_kept)

  strands = kept.ends.size
  start = erased(spelled(whole), is_kept)
  unfold spelled(whole)
  unfold erased(spelled(whole), is_kept)
  stays(strands, start)
  if first_crossing(whole) is some(position) {
    rest = whole.starts_swapped(position)
    next = kept_after(position, is_kept)
    prove spelled(whole)[1..] == spelled(rest)
    prove rest.carried(next) == whole.carried(is_kept)
    disorder_falls(whole, position)
    if is_kept[position] and is_kept[position + 1] {
      at = rank(is_kept, position)
      kept_crossing_lands(kept, whole, is_kept, position)
      landing_erases(kept.starts_swapped(at), rest, next)
      any_first_crossing(kept, at)
      then(
        strands,
        start,
        left(at),
        erased(spelled(rest), next),
        spelled(kept.starts_swapped(at)),
        [],
      )
      then(strands, start, [], left(at) + spelled(kept.starts_swapped(at)), spelled(kept), [])
    } else {
      lost_crossing_lands(kept, whole, is_kept, position)
      landing_erases(kept, rest, next)
    }
  } else {
    no_crossing_is_straight(whole)
    prove whole.carried(is_kept) == is_kept
    prove every at in 0..strands { kept.ends[at] == at } by { prove is_kept[nth_kept(is_kept, at)] }
    prove kept == straight(strands)
    straight_is_empty(strands)
  }
}

proof fn kept_crossing_lands(kept: Layer, whole: Layer, is_kept: [Bool], position: Int) {
  require is_kept.size == whole.ends.size, lands(kept, whole, is_kept), whole.begins_at(position)
  require is_kept[position], is_kept[position + 1]
  claim kept_after(position, is_kept) == is_kept and kept.begins_at(rank(is_kept, position))
  claim lands(kept.starts_swapped(rank(is_kept, position)), whole.starts_swapped(position), is_kept)

  leaving = whole.carried(is_kept)
  at = rank(is_kept, position)
  prove whole.starts_swapped(position).carried(is_kept) == leaving
  prove every i in 0..is_kept.size {
    if is_kept[i] {
      across(at, rank(is_kept, i)) == rank(is_kept, across(position, i))
    }
  } by {
    if i < position { ranks_rise(is_kept, i, position) }
    if i > position { ranks_rise(is_kept, position + 1, i) }
  }
}

proof fn lost_crossing_lands(kept: Layer, whole: Layer, is_kept: [Bool], position: Int) {
  require is_kept.size == whole.ends.size, lands(kept, whole, is_kept), whole.begins_at(position)
  require not (is_kept[position] and is_kept[position + 1])
  claim lands(kept, whole.starts_swapped(position), kept_after(position, is_kept))

  next = kept_after(position, is_kept)
  prove whole.starts_swapped(position).carried(next) == whole.carried(is_kept)
  crossing_shifts_one_rank(position, is_kept, is_kept.size)
}

proof fn mirrored_rank(is_kept: [Bool], mirrored: [Bool], at: Int) {
  require mirrored.size == is_kept.size, 0 <= at <= is_kept.size
  require every i in 0..is_kept.size { mirrored[i] == is_kept[is_kept.size - 1 - i] }
  decreases at
  claim rank(mirrored, at) == kept_count(is_kept) - rank(is_kept, is_kept.size - at)

  if at > 0 { mirrored_rank(is_kept, mirrored, at - 1) }
}

proof fn twist_erases(strands: Strands, is_kept: [Bool]) {
  require is_kept.size == strands
  claim erases_to(spelled(half_twist(strands)), is_kept, spelled(half_twist(kept_count(is_kept))))

  whole = half_twist(strands)
  kept = half_twist(kept_count(is_kept))
  leaving = whole.carried(is_kept)
  mirrored_rank(is_kept, leaving, strands)
  prove every at in 0..kept.ends.size {
    kept.ends[at] == rank(leaving, whole.ends[nth_kept(is_kept, at)])
  } by {
    mirrored_rank(is_kept, leaving, strands - 1 - nth_kept(is_kept, at))
  }

  layer_erases(kept, whole, is_kept)
}

pub proof fn twists_erase(strands: Strands, count: Int, is_kept: [Bool]) {
  require is_kept.size == strands
  decreases count.abs()
  claim erases_to(twists(strands, count), is_kept, twists(kept_count(is_kept), count))

  remaining = kept_count(is_kept)
  if count == 0 {
    stays(remaining, [])
  } else {
    twists_erase(strands, if count > 0 { count - 1 } else { count + 1 }, is_kept)
    lower = if count > 0 { count - 1 } else { count }
    fewer = erased(twists(strands, lower), is_kept)
    more = erased(twists(strands, lower + 1), is_kept)
    twist = spelled(half_twist(remaining))
    one_more_twist_erases(strands, lower, is_kept)
    one_more_twist(remaining, lower)
    if count > 0 {
      then(remaining, more, [], fewer, twists(remaining, lower), twist)
      chain(remaining, more, twists(remaining, lower) + twist, twists(remaining, count))
    } else {
      back(remaining, more, fewer + twist)
      then(
        remaining,
        fewer + twist,
        [],
        twists(remaining, count + 1),
        twists(remaining, count) + twist,
        [],
      )
      drop_last(remaining, fewer, twists(remaining, count), twist)
    }
  }
}

proof fn one_more_twist_erases(strands: Strands, count: Int, is_kept: [Bool]) {
  require is_kept.size == strands
  claim erases_to(
    twists(strands, count + 1),
    is_kept,
    erased(twists(strands, count), is_kept) + spelled(half_twist(kept_count(is_kept))),
  )

  fewer = twists(strands, count)
  more = twists(strands, count + 1)
  twist = spelled(half_twist(strands))
  here = kept_along(fewer, is_kept)
  one_more_twist(strands, count)
  back(strands, fewer + twist, more)
  slid_erases_alike(more, fewer + twist, is_kept)
  erasing_joins(fewer, twist, is_kept)
  erasing_keeps_count(fewer, is_kept)
  twist_erases(strands, here)
  then(
    kept_count(is_kept),
    erased(more, is_kept),
    erased(fewer, is_kept),
    erased(twist, here),
    spelled(half_twist(kept_count(is_kept))),
    [],
  )
}
