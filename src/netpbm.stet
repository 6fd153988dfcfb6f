// The headers of binary PGM (gray) and PPM (color) files.
//
// A header is "P5" or "P6", the width, the height and the maximum value, in decimal, with
// whitespace between them and one whitespace byte at the end. A comment runs from # to the end of
// its line.

// Netpbm's own tools keep a side in a C int. A side of 1 would leave some color unmeasured.
pub type Side = Int where 2 <= it < 1 << 31
pub type MaxValue = u16 where it >= 1

pub data Header { width: Side, height: Side, max_value: MaxValue }

pub Header is Shown {
  fn text(self) -> Text { "{@width}x{@height} with a maximum of {@max_value}" }
}

pub table BadHeader | message: Str {
  not_pgm           | "it isn't a binary PGM (P5) file"
  cut_short         | "it ends inside its header"
  not_a_number      | "its header has something other than a number"
  bad_side          | "its width and height have to be from 2 to 2147483647"
  bad_max_value     | "its maximum value has to be from 1 to 65535"
}

// Whether a sample takes two bytes, with the high one first, and not one.
pub fn Header.is_wide(self) -> Bool { @max_value > 255 }

// The size in bytes of one row of a PGM file. A PPM file's is three times that.
pub fn Header.row_size(self) -> Size {
  if @is_wide() { 2 * @width } else { @width }
}

pub fn Header.pgm_text(self) -> Text { "P5\n{@width} {@height}\n{@max_value}\n" }
pub fn Header.ppm_text(self) -> Text { "P6\n{@width} {@height}\n{@max_value}\n" }

// Reads a PGM header and nothing beyond it. `next` returns none at the end of the file.
pub fn read_header<E>(next: fn() -> u8? fails E) -> Header {
  if next() != 'P' or next() != '5' or not is_space(next_outside_comment(next)) {
    fail BadHeader.not_pgm
  }

  width = Side.of(read_number(next, :bad_side)) else fail BadHeader.bad_side
  height = Side.of(read_number(next, :bad_side)) else fail BadHeader.bad_side
  max_value = MaxValue.of(read_number(next, :bad_max_value)) else fail BadHeader.bad_max_value
  Header { width, height, max_value }
}

// Reads any whitespace, a number, and the one whitespace byte that ends it.
fn read_number<E>(next: fn() -> u8? fails E, too_large: BadHeader) -> u32 {
  var byte = next_outside_comment(next)
  while is_space(byte) { byte = next_outside_comment(next) }

  var number = u32(0)
  while not is_space(byte) {
    digit = byte.to_digit(10) else fail BadHeader.not_a_number
    number = u32.of(10 * Int(number) + digit) else fail too_large
    byte = next_outside_comment(next)
  }

  number
}

// A comment reads as the line break that ends it.
fn next_outside_comment<E>(next: fn() -> u8? fails E) -> u8 {
  var byte = next() else fail BadHeader.cut_short
  if byte == '#' {
    while byte is not '\n' | '\r' { byte = next() else fail BadHeader.cut_short }
  }

  byte
}

// Space, tab, line feed, vertical tab, form feed and carriage return.
fn is_space(byte: u8) -> Bool { byte is ' ' | '\t'..='\r' }
