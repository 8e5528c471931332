// The list that `Braid.crossings` returns.

import braids { Braid }
import ./words { braid, word }

test "a lone crossing comes back alone, however many strands there are" {
  expect braid(24, [-1]).crossings() == word([-1])
  expect braid(24, [-1]).inverse().crossings() == word([1])
}

test "a right_over is slid ahead of the left_overs" {
  expect braid(4, [1, -3]).crossings() == word([-3, 1])
  expect braid(3, [1, 2, -1]).crossings() == word([-2, 1, 2])
}

test "a mixed list may come back longer, but spare strands add nothing" {
  strands = each(3, 24)
  expect braid(strands, [1, -2]).crossings() == word([-2, -1, 2, 1])
  expect braid(strands, [1, -2, 1, -2, 1, -2]).crossings()
    == word([-2, -1, -1, -1, -2, 1, 2, 2, 2, 1])
}

test "a negative half twist with no layer to cancel is spelled in full" {
  made = braid(3, [-1, -2, -1, -1, -2, -1, 1])
  expect made.half_twists == -2 and made.layers().size == 1
  spelled = made.crossings()
  expect spelled.size == 5 and spelled.all(crossing => crossing.over is :right)
  expect Braid.of(3, spelled) == made
}

test "an untangled braid has no crossings" {
  expect braid(3, [1, 2, 1, -2, -1, -2]).crossings().is_empty()
  expect Braid.of(each(0, 1, 1 << 48), []).crossings().is_empty()
}
