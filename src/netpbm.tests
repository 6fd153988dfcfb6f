// Returns a file's header, and how many bytes were left unread.
fn parse(file: [u8]) -> (Header, Int) {
  var at = 0
  header = read_header(() => {
    byte = try file.get(at)
    at += 1
    byte
  })

  (header, file.size - at)
}

const small = Header { width: 3, height: 2, max_value: 255 }

expect parse("P5 3 2 255 abcdef") == (small, 6)
expect parse("P5\t003\r\n\n2 255\n") == (small, 0)
expect parse("P5# one\n# two\r3#4\n2\n255# three\nab") == (small, 2)

test "samples that look like whitespace or a comment aren't taken for the header" {
  expect parse("P5 3 2 255\n\n #\n") == (small, 4)
}

test "a header reads back as it was written" (header: Header) {
  expect parse(header.pgm_text()) == (header, 0)
}

test "a header that's cut anywhere is refused" {
  text = "P5 # note\n3 2 255\n"
  expect parse(text[..each(2..text.size)]) fails BadHeader.cut_short
}

test "formats other than binary PGM are refused" {
  expect parse(each("", "P", "P2 3 2 255 ", "P6 3 2 255 ", "P53 2 255 ")) fails BadHeader.not_pgm
}

test "a header's numbers have to be whole and in range" {
  expect parse(each("P5 -3 2 255 ", "P5 3x2 255 ", "P5 3 2 2.5 ")) fails BadHeader.not_a_number
  side = each("0", "1", "2147483648", "99999999999999999999999")
  expect parse("P5 {side} 2 255 ") fails BadHeader.bad_side
  expect parse("P5 2 {side} 255 ") fails BadHeader.bad_side
  expect parse("P5 3 2 {each("0", "65536", "4294967297")} ") fails BadHeader.bad_max_value
}

expect small.ppm_text() == "P6\n3 2\n255\n"
expect small.row_size() == 3
expect Header { ..small, max_value: 256 }.row_size() == 6
