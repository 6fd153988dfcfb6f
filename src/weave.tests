expect average(1, 2) == 2
expect average(65_535, 65_535) == 65_535
expect average(0, 65_535) == 32_768

// Each reading's tens are its shot, and its units are its column.
fn separate_sample(pattern: Pattern, y: Size, threshold: u16) -> (Colors, List<Bool>) {
  var colors = Colors.black(3), moved = List.filled(3, false)
  level = RowPair { straight: [10, 11, 12], shifted: [20, 21, 22] }
  lowered = RowPair { straight: [30, 31, 32], shifted: [40, 41, 42] }
  separate(pattern, y, level, lowered, threshold, edit colors, edit moved)
  (colors, moved)
}

test "each color comes from the shot that measured it" {
  expect separate_sample(:rggb, 2, 0).0
    == Colors { red: [0, 20, 12], green: [0, 26, 27], blue: [0, 31, 41] }
  expect separate_sample(:rggb, 1, 0).0
    == Colors { red: [0, 40, 32], green: [0, 26, 27], blue: [0, 11, 21] }
  expect separate_sample(:grbg, 2, 0).0
    == Colors { red: [0, 11, 21], green: [0, 26, 27], blue: [0, 40, 32] }
  expect separate_sample(:gbrg, 1, 0) == separate_sample(:rggb, 2, 0)
  expect separate_sample(:bggr, 1, 0) == separate_sample(:grbg, 2, 0)
}

test "greens that differ by exactly the threshold are still" {
  // The greens are 11 and 40 in column 1, and 21 and 32 in column 2.
  expect separate_sample(:rggb, 2, 10).1 == [false, true, true]
  expect separate_sample(:rggb, 2, 11).1 == [false, true, false]
  expect separate_sample(:rggb, 2, 29).1 == [false, false, false]
}
