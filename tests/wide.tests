// Braids with many more strands than their tangles use. A test is only allowed so much time, so
// these also fail if the spare strands cost too much.

import braids { Braid, left_over, right_over }

test "a plait is reduced promptly beside many spare strands" {
  plait = List.filled_by(60, i => if i % 2 == 0 { left_over(0) } else { right_over(1) })
  made = Braid.of(3000, plait)
  expect made.half_twists == -30 and made.layers().size == 60
  expect made.without(List.filled_by(2997, i => i + 3)) == Braid.of(3, plait)
}
