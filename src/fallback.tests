// Each row is drawn with an x where the greens differ.
fn marks(y: Size, above: Str, here: Str, below: Str) -> List<u8> {
  rows = [above, here, below].map(row => row.bytes.map(byte => byte == 'x'))
  var map = List.filled(here.size, u8(9))
  mark(y, Window { above: rows[0], here: rows[1], below: rows[2] }, edit map)
  map
}

expect marks(0, "...", ".x.", "...") == [128, 128, 128]
expect marks(1, "..", "..", "..") == [128, 0]
expect marks(1, "...x..", "......", "......") == [128, 0, 255, 255, 255, 0]
expect marks(1, "......", ".x....", "......") == [128, 255, 255, 0, 0, 0]
expect marks(1, "......", "......", ".....x") == [128, 0, 0, 0, 255, 255]

expect average_of_four(0, 0, 0, 1) == 0
expect average_of_four(0, 0, 1, 1) == 1
expect average_of_four(65_535, 65_535, 65_535, 65_535) == 65_535

fn estimates(pattern: Pattern, map: [u8]) -> Colors {
  var colors = Colors.black(3)
  shot = Window<u16> { above: [10, 20, 31], here: [100, 200, 301], below: [1000, 2000, 3001] }
  estimate(pattern, 1, shot, map, edit colors)
  colors
}

test "a missing color is the average of its neighbors, mirrored at the sides" {
  expect estimates(:rggb, [uncovered, moving, moving])
    == Colors { red: [505, 1011, 1516], green: [100, 605, 301], blue: [200, 200, 200] }
  expect estimates(:gbrg, [uncovered, moving, moving])
    == Colors { red: [100, 201, 301], green: [353, 200, 858], blue: [1010, 1010, 1010] }
}

test "still pixels are left alone" {
  expect estimates(:rggb, [still, moving, still])
    == Colors { red: [0, 1011, 0], green: [0, 605, 0], blue: [0, 200, 0] }
  expect estimates(each(Pattern.all), [still, still, still]) == Colors.black(3)
}

test "a lone moving pixel is found wherever it is in a block" {
  width = 2 * block_size + 3
  x = each(0, 1, block_size, block_size + 1, width - 3, width - 2, width - 1)
  row = List.filled(width, u16(7))
  map = List.filled_by(width, at => if at == x { moving } else { still })
  var colors = Colors.black(width)
  estimate(:rggb, 1, Window { above: row, here: row, below: row }, map, edit colors)
  expected = List.filled_by(width, at => if at == x { u16(7) } else { 0 })
  expect colors == Colors { red: expected, green: expected, blue: expected }
}
