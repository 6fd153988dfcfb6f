import system { FakeDisk }
import ./shot_file { BadShot }

with Fs, Disk, FileInfo, FileControl = FakeDisk.new()

pub fn opened(file: [u8]) -> SideBySide {
  Fs.files["a"] = copy file
  paths: List<Path> = ["a"]
  open(paths)
}

fn read_all(file: [u8]) -> List<u8> {
  var shots = opened(file), all = List<u8>()
  header = shots.header
  var row = List.filled(header.row_size(), u8(0))
  for y in 0..header.height {
    shots.read_row(:home, y, edit row)
    all.extend(row)
  }

  shots.expect_ends()
  all
}

fn refusal_of(file: [u8]) -> Text {
  _ = read_all(file) catch e { return "{e}" }
  "accepted"
}

test "samples take one byte or two, by the maximum" {
  expect read_all("P5 2 2 100 abcd") == [97, 98, 99, 100]
  expect read_all(concat(["P5 2 2 256 ", [1, 0, 0, 1, 0, 255, 0, 0]])) == [1, 0, 0, 1, 0, 255, 0, 0]
}

test "a row may be longer than the first fill" {
  width = first_fill + 1
  row = List.filled_by(width, x => u8(x % 251))
  expect read_all(concat(["P5 {width} 2 255 ", row, row])) == row + row
}

test "a damaged shot is refused by name" {
  expect refusal_of("GIF89a") == `"a": it isn't a binary PGM (P5) file`
  expect refusal_of("P5 2 2 255 abc") == `"a": it ends before its last row`
  expect refusal_of("P5 2 2 255\r\nabcd") == `"a": it has more data after its last row`
  expect refusal_of(concat(["P5 2 2 256 ", [1, 0, 0, 2, 1, 1, 0, 0]]))
    == `"a": it has a sample of 257, above its maximum of 256`
  expect refusal_of("P5 2 2 99 abcd") == `"a": it has a sample of 100, above its maximum of 99`
}

test "a huge width in a small file is refused as it's opened" {
  file = "P5 2147483647 2147483647 65535 abcd"
  expect opened(file) fails BadShot { reason: "it ends before its last row", .. }
}
