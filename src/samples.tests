fn loaded(width: Side, is_wide: Bool, bytes: [u8]) -> Row {
  var row = Row.new(width, is_wide)
  row.load((edit place) => place.copy_from(bytes))
  row
}

test "narrow samples are widened" {
  expect largest([1, 255, 0], false) == 255
  expect loaded(3, false, [1, 255, 0]).block(0, 0)[..3] == [1, 255, 0]
}

test "wide samples have their high byte first" {
  expect largest([0x12, 0x34, 0xff, 0x00], true) == 0xff00
  expect loaded(2, true, [0x12, 0x34, 0xff, 0x00]).block(0, 0)[..2] == [0x1234, 0xff00]
}

test "the columns outside a row mirror it" {
  row = loaded(block_size, false, List.filled_by(block_size, x => u8(100 + x)))
  expect row.block(0, -1)[..3] == [101, 100, 101]
  expect row.block(0, 1)[29..] == [130, 131, 130]
}

expect [2, 32, 33].map(width => block_count(width)) == [1, 1, 2]
expect [2, 32, 33].map(width => last_block_mask(width)) == [0b11, 0xffff_ffff, 1]

test "narrow pixels are red, green and blue" {
  var bytes = [u8(9); 3 * block_size]
  var colors = Colors { red: [1; block_size], green: [2; block_size], blue: [3; block_size] }
  (colors.red[1], colors.green[1], colors.blue[1]) = (4, 5, 255)
  interleave(colors, false, edit bytes)
  expect bytes[..6] == [1, 2, 3, 4, 5, 255]
}

test "wide pixels load as they were interleaved" (colors: Colors) {
  var bytes = [u8(0); 6 * block_size]
  interleave(colors, true, edit bytes)
  row = loaded(3 * block_size, true, bytes)
  values = List.filled_by(3 * block_size, at => row.block(at / block_size, 0)[at % block_size])
  expect values
    == List.filled_by(3 * block_size, at => [colors.red, colors.green, colors.blue][at % 3][at / 3])
  expect largest(bytes, true) == values.max()
}
