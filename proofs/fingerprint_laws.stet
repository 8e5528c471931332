// No slide changes a fingerprint.

part of fingerprint

proof fn mixing_is_undone(under: Mark, over: Mark) {
  claim mixed(mixed(under, over, left_weight), over, right_weight) == under
  claim mixed(mixed(under, over, right_weight), over, left_weight) == under
}

proof fn marking_is_undone(crossing: Crossing, marks: [Mark]) {
  require 0 <= crossing.position < marks.size - 1
  claim marks_after(opposite(crossing), marks_after(crossing, marks)) == marks

  at = crossing.position
  mixing_is_undone(marks[at], marks[at + 1])
  mixing_is_undone(marks[at + 1], marks[at])
}

// The bottom strand gets the same mark on either side of the other two's crossing.
proof fn mixing_distributes(bottom: Mark, middle: Mark, top: Mark) {
  claim mixed(mixed(bottom, middle, left_weight), top, left_weight)
    == mixed(mixed(bottom, top, left_weight), mixed(middle, top, left_weight), left_weight)
}

proof fn marking_joins(above: [Crossing], below: [Crossing], marks: [Mark]) {
  decreases below.size
  claim marks_along(above + below, marks) == marks_along(below, marks_along(above, marks))

  if below.size > 0 { marking_joins(above, below[..below.size - 1], marks) }
}

proof fn basic_keeps_marks(slide: Slide, marks: [Mark]) {
  require slide.fits(marks.size)
  claim marks_along(slide.from(), marks) == marks_along(slide.to(), marks)

  unfold marks_along(slide.from(), marks) 4
  unfold marks_along(slide.to(), marks) 4
  if slide is :cancel(crossing) {
    marking_is_undone(crossing, marks)
  } else if slide is :reorder(a, b) {
    (one, other) = (left(a)[0], left(b)[0])
    prove marks_after(other, marks_after(one, marks)) == marks_after(one, marks_after(other, marks))
  } else if slide is :pass_over(a) {
    (one, other) = (left(a)[0], left(a + 1)[0])
    mixing_distributes(marks[a + 2], marks[a + 1], marks[a])
    prove marks_after(one, marks_after(other, marks_after(one, marks)))
      == marks_after(other, marks_after(one, marks_after(other, marks)))
  }
}

proof fn steps_keep_marks(steps: [Step], one: [Crossing], other: [Crossing], marks: [Mark]) {
  require leads(marks.size, steps, one, other)
  decreases steps.size
  claim marks_along(one, marks) == marks_along(other, marks)

  if steps.size > 0 {
    step = steps[0]
    basic_keeps_marks(step.slide, marks_along(step.above, marks))
    marking_joins(step.above + step.slide.from(), step.below, marks)
    marking_joins(step.above + step.slide.to(), step.below, marks)
    steps_keep_marks(steps[1..], step.to(), other, marks)
  }
}

pub proof fn sliding_keeps_marks(one: [Crossing], other: [Crossing], marks: [Mark]) {
  require slides(marks.size, one, other)
  claim marks_along(one, marks) == marks_along(other, marks)

  prove every route: Route {
    if leads(marks.size, route.steps, one, other) {
      marks_along(one, marks) == marks_along(other, marks)
    }
  } by {
    steps_keep_marks(route.steps, one, other, marks)
  }
}
