import ./rows { columns, row_of }

expect average(1, 2) == 2
expect average(65_535, 65_535) == 65_535
expect average(0, 65_535) == 32_768

// Returns the colors of columns 1 and 2, and the points that moved. Each reading's tens are its
// shot, and its units are its column.
fn weave_sample(pattern: Pattern, y: Size, threshold: u16) -> (List<List<u16>>, Mask) {
  shots = [10, 20, 30, 40].map(tens => row_of([u16(tens), u16(tens + 1), u16(tens + 2)]))
  unlowered = RowPair { straight: shots[0], shifted: shots[1] }
  lowered = RowPair { straight: shots[2], shifted: shots[3] }
  readings = Readings { pattern, y, unlowered, lowered }

  var moved = [u32(9)]
  readings.find_movement(:plain(threshold), edit moved)
  (columns(readings.colors(0), 1, 3), moved[0])
}

test "each color comes from the shot that measured it" {
  expect weave_sample(:rggb, 2, 0).0 == [[20, 12], [26, 27], [31, 41]]
  expect weave_sample(:rggb, 1, 0).0 == [[40, 32], [26, 27], [11, 21]]
  expect weave_sample(:grbg, 2, 0).0 == [[11, 21], [26, 27], [40, 32]]
  expect weave_sample(:gbrg, 1, 0) == weave_sample(:rggb, 2, 0)
  expect weave_sample(:bggr, 1, 0) == weave_sample(:grbg, 2, 0)
}

test "greens that differ by exactly the threshold are still" {
  // The greens are 11 and 40 in column 1, and 21 and 32 in column 2.
  expect weave_sample(:rggb, 2, 10).1 == 0b110
  expect weave_sample(:rggb, 2, 11).1 == 0b010
  expect weave_sample(:rggb, 2, 29).1 == 0b000
}
