test "crossings are read by side and position" {
  expect listed("L0 R12 R-1") == [left_over(0), right_over(12), right_over(-1)]
}

test "a name that isn't a crossing is refused" {
  name = each("L", "Rx", "X1", "1", "é")
  expect listed("L0 {name}") fails NotACrossing { .. }
}
