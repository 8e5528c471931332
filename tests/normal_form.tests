import braids { Braid, Problem, left_over, right_over }
import ./lists { listed }
import ./words { braid }

// The count of half twists, and where each layer's strands end.
fn form(strands: Size, crossings: Str) -> Text {
  made = braid(strands, crossings)
  "{made.half_twists} {made.layers().map(layer => layer.ends)}"
}

test form {
  3, ""                  => "0 []"
  3, "L0"                => "0 [[1, 0, 2]]"
  3, "L0 L0"             => "0 [[1, 0, 2], [1, 0, 2]]"
  3, "L0 L1"             => "0 [[2, 0, 1]]"
  3, "L0 L1 L0"          => "1 []"
  3, "L0 L0 L1 L0"       => "1 [[0, 2, 1]]"
  3, "R0"                => "-1 [[2, 0, 1]]"
  3, "L0 R1"             => "-1 [[0, 2, 1], [1, 2, 0]]"
  3, "L0 L1 L0 L1 L0 L1" => "2 []"
  4, "L0 L0 L2"          => "0 [[1, 0, 3, 2], [1, 0, 2, 3]]"
  2, "L0 L0 L0"          => "3 []"
  2, "R0 R0"             => "-2 []"
  1, ""                  => "0 []"
  0, ""                  => "0 []"
}

test "a layer gives its ends, its starts, its count of strands and its crossings" {
  made = braid(4, "L2 L0 L1")
  expect made.half_twists == 0 and made.layers().size == 1

  layer = made.layers()[0]
  expect layer.ends == [2, 0, 3, 1] and layer.starts == [1, 3, 0, 2] and layer.strands() == 4
  expect layer.crossings() == listed("L0 L2 L1")
}

test "each way of sliding keeps the braid" {
  expect braid(3, "L0 R0").is_untangled() and braid(3, "R1 L1").is_untangled()
  expect braid(4, "L0 R2") == braid(4, "R2 L0")
  expect braid(3, "L0 L1 L0") == braid(3, "L1 L0 L1")
  expect braid(3, "L0 L1 R0") == braid(3, "R1 L0 L1")
}

test "strands that end in their starting order may be tangled" {
  expect not braid(2, "L0 L0").is_untangled()
  expect not braid(3, "L0 R1 L0 R1 L0 R1").is_untangled()
}

test "braids of different numbers of strands differ" {
  expect Braid.untangled(2) != Braid.untangled(3)
}

test "a crossing that isn't there is refused, and changes nothing" {
  position = each(-1, 2, Int.max_value(), Int.min_value())
  bad = each(left_over(position), right_over(position))
  expect Braid.of(3, [left_over(0), bad]) fails :no_such_crossing(bad)

  var made = braid(3, "L0 R1")
  expect made.cross(bad) fails :no_such_crossing(bad)
  expect made == braid(3, "L0 R1")
}

test "it takes two strands to cross" {
  expect Braid.of(each(0, 1), [left_over(0)]) fails :no_such_crossing(_)
}

test "a long list is refused for the first crossing that isn't there" {
  good = List.filled(100, left_over(0))
  crossings = good + [left_over(7)] + good + [left_over(8)]
  expect Braid.of(3, crossings) fails :no_such_crossing(left_over(7))
}

test "a problem says what was wrong" {
  expect "{Problem.no_such_crossing(left_over(7))}" == "no two strands can cross at position 7"
  expect "{Problem.no_such_strand(-1)}" == "no strand starts at position -1"
  expect "{Problem.strand_counts_differ(3, 4)}" == "can't join 3 strands to 4"
  expect "{Problem.too_twisted}" == "the braid could have more half twists than an Int can count"
}

test "a braid prints its half twists first, and its layers as they lie after those" {
  expect "{braid(3, "")}" == "0 half twists"
  expect "{braid(3, "L0 L0 L1 L0")}" == "1 half twist, then [0, 2, 1]"
  expect "{braid(3, "L0 R1")}" == "-1 half twists, then [0, 2, 1], then [1, 2, 0]"
}
