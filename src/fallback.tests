import ./rows { columns, row_of }

// Each row is drawn with an x where the greens differ.
fn marks(y: Size, above: Str, here: Str, below: Str) -> List<u8> {
  masks = [above, here, below].map(row => {
    row.bytes.chunks(block_size).map(block => {
      var mask: Mask = 0
      for k, byte in block { mask |= u32(byte == 'x') << k }
      mask
    })
  })

  var estimated = List.filled(masks[0].size, u32(9))
  var map = List.filled(block_size * estimated.size, u8(9))
  choose(
    y,
    here.size,
    MovedRows { above: masks[0], here: masks[1], below: masks[2] },
    edit estimated,
  )
  expect mark(y, estimated, edit map) == map[..here.size].count(gray => gray == 255)
  copy map[..here.size]
}

expect marks(0, "...", ".x.", "...") == [128, 128, 128]
expect marks(1, "..", "..", "..") == [128, 0]
expect marks(1, "...x..", "......", "......") == [128, 0, 255, 255, 255, 0]
expect marks(1, "......", ".x....", "......") == [128, 255, 255, 0, 0, 0]
expect marks(1, "......", "......", ".....x") == [128, 0, 0, 0, 255, 255]

test "a lone moving point is marked wherever it is in a block" {
  width = 2 * block_size + 3
  x = each(1..width)
  calm = ".".repeat(width)
  expected = List.filled_by(
    width,
    at => u8(if at == 0 { 128 } else if (at - x).abs() <= 1 { 255 } else { 0 }),
  )
  expect marks(1, calm, "{calm[..x]}x{calm[x + 1..]}", calm) == expected
}

expect quarter_of_sum(0, 0, 0, 1) == 0
expect quarter_of_sum(0, 0, 1, 1) == 1
expect quarter_of_sum(65_535, 65_535, 65_535, 65_535) == 65_535

// Three pixels that were black before those in `mask` were estimated.
fn estimates(pattern: Pattern, mask: Mask) -> List<List<u16>> {
  shot = [row_of([10, 20, 31]), row_of([100, 200, 301]), row_of([1000, 2000, 3001])]
  colors = estimate(pattern, 1, Window { above: shot[0], here: shot[1], below: shot[2] }, 0)
  black = [u16(0); block_size]
  columns(replace(Colors { red: black, green: black, blue: black }, mask, colors), 0, 3)
}

test "a missing color is the average of its neighbors, mirrored at the sides" {
  expect estimates(:rggb, 0b111) == [[505, 1011, 1516], [100, 605, 301], [200, 200, 200]]
  expect estimates(:gbrg, 0b111) == [[100, 201, 301], [353, 200, 858], [1010, 1010, 1010]]
}

test "still pixels are left alone" {
  expect estimates(:rggb, 0b010) == [[0, 1011, 0], [0, 605, 0], [0, 200, 0]]
  expect estimates(each(Pattern.all), 0) == [[0, 0, 0], [0, 0, 0], [0, 0, 0]]
}
