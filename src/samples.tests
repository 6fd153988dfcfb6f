test "narrow samples are widened" {
  var row = [u16(9); 3]
  expect unpack([1, 255, 0], false, edit row) == 255
  expect row == [1, 255, 0]
}

test "wide samples have their high byte first" {
  var row = [u16(9); 2]
  expect unpack([0x12, 0x34, 0xff, 0x00], true, edit row) == 0xff00
  expect row == [0x1234, 0xff00]
}

test "narrow pixels are red, green and blue" {
  var bytes = [u8(9); 6]
  interleave(Colors { red: [1, 4], green: [2, 5], blue: [3, 255] }, false, edit bytes)
  expect bytes == [1, 2, 3, 4, 5, 255]
}

test "wide pixels unpack to what was interleaved" (pixels: List<(u16, u16, u16)>) {
  colors = Colors {
    red: pixels.map(pixel => pixel.0),
    green: pixels.map(pixel => pixel.1),
    blue: pixels.map(pixel => pixel.2),
  }

  var bytes = List.filled(6 * pixels.size, u8(0)), row = List.filled(3 * pixels.size, u16(0))
  interleave(colors, true, edit bytes)
  largest = unpack(bytes, true, edit row)
  expect row == pixels.flat_map(((red, green, blue)) => [red, green, blue])
  expect largest == (row.max() else 0)
}
