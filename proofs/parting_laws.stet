// Tangles that slide into each other still do when the same strands are pulled clear of the rest.
// So if one of them has no crossing at some position, the other can be parted there too.

part of bystanders

// The crossings within each of two groups of strands, with one group set to the left of the other.
pub spec fn pulled_clear(tangle: [Crossing], is_left: [Bool]) -> [Crossing] {
  opaque

  if tangle.size == 0 { return [] }
  within_group(tangle[0], is_left)
    + pulled_clear(tangle[1..], kept_after(tangle[0].position, is_left))
}

spec fn within_group(crossing: Crossing, is_left: [Bool]) -> [Crossing] {
  at = crossing.position
  if not (0 <= at < is_left.size - 1 < 1 << 48) or is_left[at] != is_left[at + 1] { return [] }
  [Crossing { position: lane(is_left, at), over: crossing.over }]
}

// Where the strand at `at` is, once the groups are clear of each other.
spec fn lane(is_left: [Bool], at: Int) -> Int {
  require 0 <= at < is_left.size
  claim 0 <= result < is_left.size

  proof ranks_rise(is_left, at + 1, is_left.size)
  proof others_rise(is_left, at + 1, is_left.size)

  if is_left[at] { rank(is_left, at) } else { kept_count(is_left) + at - rank(is_left, at) }
}

proof fn others_rise(is_left: [Bool], a: Int, b: Int) {
  require 0 <= a <= b <= is_left.size
  decreases b
  claim a - rank(is_left, a) <= b - rank(is_left, b)

  if a < b { others_rise(is_left, a, b - 1) }
}

proof fn parting_joins(above: [Crossing], below: [Crossing], is_left: [Bool]) {
  decreases above.size
  claim pulled_clear(above + below, is_left)
    == pulled_clear(above, is_left) + pulled_clear(below, kept_along(above, is_left))

  if above.size > 0 {
    parting_joins(above[1..], below, kept_after(above[0].position, is_left))
  }
}

proof fn parting_one_more(tangle: [Crossing], index: Int, start: [Bool]) {
  require 0 <= index < tangle.size, start.size <= 1 << 48

  spec is_left = kept_along(tangle[..index], start)
  claim kept_count(is_left) == kept_count(start)
  claim kept_along(tangle[..index + 1], start) == kept_after(tangle[index].position, is_left)
  claim pulled_clear(tangle[..index + 1], start)
    == pulled_clear(tangle[..index], start) + within_group(tangle[index], is_left)

  erasing_keeps_count(tangle[..index], start)
  erasing_joins(tangle[..index], [tangle[index]], start)
}

// A crossing takes each strand's lane along with it, unless both strands are of one group.
proof fn crossing_moves_lanes(position: Int, is_left: [Bool], at: Int) {
  require 0 <= position < is_left.size - 1, 0 <= at < is_left.size
  claim lane(kept_after(position, is_left), at) == lane(
    is_left,
    if is_left[position] == is_left[position + 1] { at } else { across(position, at) },
  )

  crossing_shifts_one_rank(position, is_left, at)
}

// Each group keeps its order, and the left one is wholly to the left.
proof fn lanes_rise(is_left: [Bool], a: Int, b: Int) {
  require 0 <= a < b < is_left.size
  claim (lane(is_left, a) < lane(is_left, b)) == (is_left[a] or not is_left[b])
  claim lane(is_left, a) != lane(is_left, b)
  claim if b == a + 1 and is_left[a] == is_left[b] { lane(is_left, b) == lane(is_left, a) + 1 }
}

spec fn part_alike(one: [Crossing], other: [Crossing], is_left: [Bool]) -> Bool {
  slides(is_left.size, pulled_clear(one, is_left), pulled_clear(other, is_left))
}

proof fn cancel_parts(crossing: Crossing, is_left: [Bool]) {
  require 0 <= crossing.position < is_left.size - 1, is_left.size <= 1 << 48
  claim part_alike([crossing, opposite(crossing)], [], is_left)

  at = crossing.position
  stays(is_left.size, [])
  if is_left[at] == is_left[at + 1] {
    basic(is_left.size, :cancel(Crossing { position: lane(is_left, at), over: crossing.over }))
  }
}

proof fn reorder_parts(a: Size, b: Size, is_left: [Bool]) {
  require a + 1 < b < is_left.size - 1, is_left.size <= 1 << 48
  claim part_alike(left(a) + left(b), left(b) + left(a), is_left)

  unfold pulled_clear(left(a) + left(b), is_left) 3
  unfold pulled_clear(left(b) + left(a), is_left) 3
  crossing_moves_lanes(a, is_left, b)
  crossing_moves_lanes(b, is_left, a)
  if is_left[a] == is_left[a + 1] and is_left[b] == is_left[b + 1] {
    (p, q) = (lane(is_left, a), lane(is_left, b))
    lanes_rise(is_left, a, a + 1)
    lanes_rise(is_left, b, b + 1)
    lanes_rise(is_left, a + 1, b)
    lanes_rise(is_left, a, b + 1)
    basic(is_left.size, :reorder(Size(min(p, q)), Size(max(p, q))))
    if q < p { back(is_left.size, left(q) + left(p), left(p) + left(q)) }
  } else {
    stays(is_left.size, pulled_clear(left(a) + left(b), is_left))
  }
}

proof fn pass_over_parts(a: Size, is_left: [Bool]) {
  require a + 2 < is_left.size <= 1 << 48
  claim part_alike(left(a) + left(a + 1) + left(a), left(a + 1) + left(a) + left(a + 1), is_left)

  b = a + 1
  (after_a, after_b) = (kept_after(a, is_left), kept_after(b, is_left))
  unfold pulled_clear(left(a) + left(b) + left(a), is_left) 4
  unfold pulled_clear(left(b) + left(a) + left(b), is_left) 4
  crossing_moves_lanes(a, is_left, a)
  crossing_moves_lanes(a, is_left, b)
  crossing_moves_lanes(b, is_left, a)
  crossing_moves_lanes(b, is_left, b)
  crossing_moves_lanes(b, is_left, b + 1)
  crossing_moves_lanes(b, after_a, a)
  crossing_moves_lanes(a, after_b, a)
  crossing_moves_lanes(a, after_b, b)
  if is_left[a] == is_left[b] and is_left[b] == is_left[b + 1] {
    lanes_rise(is_left, a, b)
    lanes_rise(is_left, b, b + 1)
    basic(is_left.size, :pass_over(Size(lane(is_left, a))))
  } else {
    stays(is_left.size, pulled_clear(left(a) + left(b) + left(a), is_left))
  }
}

proof fn slide_parts(above: [Crossing], slide: Slide, below: [Crossing], is_left: [Bool]) {
  require slide.fits(is_left.size), is_left.size <= 1 << 48
  claim part_alike(above + slide.from() + below, above + slide.to() + below, is_left)

  here = kept_along(above, is_left)
  if slide is :cancel(crossing) { cancel_parts(crossing, here) }
  if slide is :reorder(a, b) { reorder_parts(a, b, here) }
  if slide is :pass_over(a) { pass_over_parts(a, here) }
  basic(is_left.size, slide)
  slid_erases_alike(slide.from(), slide.to(), here)
  erasing_joins(above, slide.from(), is_left)
  erasing_joins(above, slide.to(), is_left)
  parting_joins(above, slide.from(), is_left)
  parting_joins(above + slide.from(), below, is_left)
  parting_joins(above, slide.to(), is_left)
  parting_joins(above + slide.to(), below, is_left)
  inside(
    is_left.size,
    pulled_clear(above, is_left),
    pulled_clear(slide.from(), here),
    pulled_clear(slide.to(), here),
    pulled_clear(below, kept_along(slide.to(), here)),
  )
}

proof fn steps_part(steps: [Step], one: [Crossing], other: [Crossing], is_left: [Bool]) {
  require leads(is_left.size, steps, one, other), is_left.size <= 1 << 48
  decreases steps.size
  claim part_alike(one, other, is_left)

  start = pulled_clear(one, is_left)
  stays(is_left.size, start)
  if steps.size > 0 {
    step = steps[0]
    slide_parts(step.above, step.slide, step.below, is_left)
    steps_part(steps[1..], step.to(), other, is_left)
    chain(is_left.size, start, pulled_clear(step.to(), is_left), pulled_clear(other, is_left))
  }
}

proof fn parting_only_leaves_out(tangle: [Crossing], is_left: [Bool]) {
  decreases tangle.size

  spec kept = pulled_clear(tangle, is_left)
  claim all_fit(is_left.size, kept) and kept.size <= tangle.size
  claim if all_over(:left, tangle) { all_over(:left, kept) }
  claim if rights_come_first(tangle) { rights_come_first(kept) }

  if tangle.size > 0 {
    at = tangle[0].position
    parting_only_leaves_out(tangle[1..], kept_after(at, is_left))
  }
}

// The groups first meet in a crossing at `position`. If there's none, they're clear already.
proof fn parting_where_groups_meet(strands: Strands, tangle: [Crossing], position: Int) {
  require all_fit(strands, tangle), 0 <= position < strands - 1
  decreases tangle.size

  spec kept = pulled_clear(tangle, first_strands(strands, position + 1))
  claim if crosses_at(tangle, position) { kept.size < tangle.size } else { kept == tangle }

  is_left = first_strands(strands, position + 1)
  if tangle.size > 0 {
    at = tangle[0].position
    if at == position {
      parting_only_leaves_out(tangle[1..], kept_after(at, is_left))
    } else {
      parting_where_groups_meet(strands, tangle[1..], position)
    }
  }
}

// If a tangle crosses at a position that it could do without, parting it there gives a shorter
// list.
pub proof fn parting_at_a_bystander(
  strands: Strands,
  tangle: [Crossing],
  other: [Crossing],
  position: Int,
) {
  require all_fit(strands, tangle), all_fit(strands, other), slides(strands, tangle, other)
  require crosses_at(tangle, position), not crosses_at(other, position)

  spec kept = pulled_clear(tangle, first_strands(strands, position + 1))
  claim all_fit(strands, kept) and slides(strands, tangle, kept) and kept.size < tangle.size
  claim if rights_come_first(tangle) { rights_come_first(kept) }

  is_left = first_strands(strands, position + 1)
  prove every route: Route {
    if leads(strands, route.steps, tangle, other) { part_alike(tangle, other, is_left) }
  } by {
    steps_part(route.steps, tangle, other, is_left)
  }

  parting_only_leaves_out(tangle, is_left)
  parting_where_groups_meet(strands, tangle, position)
  parting_where_groups_meet(strands, other, position)

  // Parting leaves `other` as it is, so it slides into the parted tangle.
  then(strands, tangle, [], other, pulled_clear(tangle, is_left), [])
}
