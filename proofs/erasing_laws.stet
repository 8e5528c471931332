// Tangles that slide into each other still do when the same strands are pulled out of both.

part of erasing

pub proof fn crossing_shifts_one_rank(position: Int, is_kept: [Bool], at: Int) {
  require 0 <= position < is_kept.size - 1, 0 <= at <= is_kept.size
  decreases at
  claim rank(kept_after(position, is_kept), at)
    == if at == position + 1 {
      rank(is_kept, position) + Int(is_kept[at])
    } else {
      rank(is_kept, at)
    }

  if at > 0 { crossing_shifts_one_rank(position, is_kept, at - 1) }
}

pub proof fn erasing_keeps_count(tangle: [Crossing], is_kept: [Bool]) {
  require is_kept.size <= 1 << 48
  decreases tangle.size
  claim kept_count(kept_along(tangle, is_kept)) == kept_count(is_kept)
  claim all_fit(kept_count(is_kept), erased(tangle, is_kept))

  unfold erased(tangle, is_kept)
  if tangle.size > 0 {
    position = tangle[0].position
    if 0 <= position < is_kept.size - 1 {
      crossing_shifts_one_rank(position, is_kept, is_kept.size)
    }

    erasing_keeps_count(tangle[1..], kept_after(position, is_kept))
  }
}

pub proof fn erasing_joins(above: [Crossing], below: [Crossing], is_kept: [Bool]) {
  require is_kept.size <= 1 << 48
  decreases above.size
  claim kept_along(above + below, is_kept) == kept_along(below, kept_along(above, is_kept))
  claim erased(above + below, is_kept)
    == erased(above, is_kept) + erased(below, kept_along(above, is_kept))

  if above.size > 0 {
    erasing_joins(above[1..], below, kept_after(above[0].position, is_kept))
  }
}

pub proof fn erasing_nothing(tangle: [Crossing], is_kept: [Bool]) {
  require all_fit(is_kept.size, tangle), every keeps in is_kept { keeps }
  decreases tangle.size
  claim kept_count(is_kept) == is_kept.size
  claim erased(tangle, is_kept) == tangle and kept_along(tangle, is_kept) == is_kept

  if tangle.size > 0 { erasing_nothing(tangle[1..], is_kept) }
}

// Whether two tangles leave the kept strands in the same places, and tangled in the same way.
pub spec fn erase_alike(one: [Crossing], other: [Crossing], is_kept: [Bool]) -> Bool {
  kept_along(one, is_kept) == kept_along(other, is_kept)
    and slides(kept_count(is_kept), erased(one, is_kept), erased(other, is_kept))
}

proof fn cancel_erases(crossing: Crossing, is_kept: [Bool]) {
  require 0 <= crossing.position < is_kept.size - 1, is_kept.size <= 1 << 48
  claim erase_alike([crossing, opposite(crossing)], [], is_kept)

  at = crossing.position
  stays(kept_count(is_kept), [])
  if is_kept[at] and is_kept[at + 1] {
    basic(
      kept_count(is_kept),
      :cancel(Crossing { position: rank(is_kept, at), over: crossing.over }),
    )
  }
}

proof fn reorder_erases(a: Size, b: Size, is_kept: [Bool]) {
  require a + 1 < b < is_kept.size - 1, is_kept.size <= 1 << 48
  claim erase_alike(left(a) + left(b), left(b) + left(a), is_kept)

  prove kept_after(b, kept_after(a, is_kept)) == kept_after(a, kept_after(b, is_kept))

  unfold erased(left(a) + left(b), is_kept) 3
  unfold erased(left(b) + left(a), is_kept) 3
  crossing_shifts_one_rank(a, is_kept, b)
  crossing_shifts_one_rank(b, is_kept, a)
  if is_kept[a] and is_kept[a + 1] and is_kept[b] and is_kept[b + 1] {
    ranks_rise(is_kept, a + 1, b)
    ranks_rise(is_kept, b + 1, is_kept.size)
    basic(kept_count(is_kept), :reorder(Size(rank(is_kept, a)), Size(rank(is_kept, b))))
  } else {
    stays(kept_count(is_kept), erased(left(a) + left(b), is_kept))
  }
}

proof fn pass_over_erases(a: Size, is_kept: [Bool]) {
  require a + 2 < is_kept.size <= 1 << 48
  claim erase_alike(left(a) + left(a + 1) + left(a), left(a + 1) + left(a) + left(a + 1), is_kept)

  b = a + 1
  after_a = kept_after(a, is_kept)
  after_b = kept_after(b, is_kept)
  prove kept_after(a, kept_after(b, after_a)) == kept_after(b, kept_after(a, after_b))
  unfold kept_along(left(a) + left(b) + left(a), is_kept) 4
  unfold kept_along(left(b) + left(a) + left(b), is_kept) 4
  unfold erased(left(a) + left(b) + left(a), is_kept) 4
  unfold erased(left(b) + left(a) + left(b), is_kept) 4
  crossing_shifts_one_rank(a, is_kept, a)
  crossing_shifts_one_rank(a, is_kept, b)
  crossing_shifts_one_rank(b, is_kept, a)
  crossing_shifts_one_rank(b, after_a, a)
  crossing_shifts_one_rank(a, after_b, b)
  if is_kept[a] and is_kept[b] and is_kept[a + 2] {
    ranks_rise(is_kept, a + 2, is_kept.size)
    basic(kept_count(is_kept), :pass_over(Size(rank(is_kept, a))))
  } else {
    stays(kept_count(is_kept), erased(left(a) + left(b) + left(a), is_kept))
  }
}

proof fn slide_erases(above: [Crossing], slide: Slide, below: [Crossing], is_kept: [Bool]) {
  require slide.fits(is_kept.size), is_kept.size <= 1 << 48
  claim erase_alike(above + slide.from() + below, above + slide.to() + below, is_kept)

  here = kept_along(above, is_kept)
  erasing_keeps_count(above, is_kept)
  if slide is :cancel(crossing) { cancel_erases(crossing, here) }
  if slide is :reorder(a, b) { reorder_erases(a, b, here) }
  if slide is :pass_over(a) { pass_over_erases(a, here) }
  erasing_joins(above, slide.from(), is_kept)
  erasing_joins(above + slide.from(), below, is_kept)
  erasing_joins(above, slide.to(), is_kept)
  erasing_joins(above + slide.to(), below, is_kept)
  inside(
    kept_count(is_kept),
    erased(above, is_kept),
    erased(slide.from(), here),
    erased(slide.to(), here),
    erased(below, kept_along(slide.to(), here)),
  )
}

proof fn steps_erase(steps: [Step], one: [Crossing], other: [Crossing], is_kept: [Bool]) {
  require leads(is_kept.size, steps, one, other), is_kept.size <= 1 << 48
  decreases steps.size
  claim erase_alike(one, other, is_kept)

  strands = kept_count(is_kept)
  start = erased(one, is_kept)
  stays(strands, start)
  if steps.size > 0 {
    step = steps[0]
    slide_erases(step.above, step.slide, step.below, is_kept)
    steps_erase(steps[1..], step.to(), other, is_kept)
    then(strands, start, [], start, erased(step.to(), is_kept), [])
    chain(strands, start, erased(step.to(), is_kept), erased(other, is_kept))
  }
}

pub proof fn slid_erases_alike(one: [Crossing], other: [Crossing], is_kept: [Bool]) {
  require slides(is_kept.size, one, other), is_kept.size <= 1 << 48
  claim erase_alike(one, other, is_kept)

  prove every route: Route {
    if leads(is_kept.size, route.steps, one, other) { erase_alike(one, other, is_kept) }
  } by {
    steps_erase(route.steps, one, other, is_kept)
  }
}
