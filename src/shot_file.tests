import system { FakeDisk }

with Fs, Disk, FileInfo, FileControl = FakeDisk.new()

fn opened(file: [u8]) -> ShotFiles {
  Fs.files["a"] = copy file
  paths: List<Path> = ["a"]
  open(paths)
}

fn read_all(file: [u8]) -> List<u8> {
  var shots = opened(file), all = List<u8>()
  header = shots.all[0].header
  var row = List.filled(header.row_size(), u8(0))
  for y in 0..header.height {
    shots.read_row(0, y, edit row)
    all.extend(row)
  }

  shots.expect_ends()
  all
}

fn refusal_of(file: [u8]) -> Text {
  _ = read_all(file) catch e { return "{e}" }
  "accepted"
}

test "samples take one byte or two, by the maximum" {
  expect read_all("P5 2 2 100 abcd") == [97, 98, 99, 100]
  expect read_all(concat(["P5 2 2 256 ", [1, 0, 0, 1, 0, 255, 0, 0]])) == [1, 0, 0, 1, 0, 255, 0, 0]
}

test "a row may be longer than the first fill" {
  width = first_fill + 1
  row = List.filled_by(width, x => u8(x % 251))
  expect read_all(concat(["P5 {width} 2 255 ", row, row])) == row + row
}

test "a damaged shot is refused by name" {
  expect refusal_of("GIF89a") == `"a": it isn't a binary PGM (P5) file`
  expect refusal_of("P5 2 2 255 abc") == `"a": it ends before its last row`
  expect refusal_of("P5 2 2 255\r\nabcd") == `"a": it has more data after its last row`
  expect refusal_of(concat(["P5 2 2 256 ", [1, 0, 0, 2, 1, 1, 0, 0]]))
    == `"a": it has a sample of 257, above its maximum of 256`
  expect refusal_of("P5 2 2 99 abcd") == `"a": it has a sample of 100, above its maximum of 99`
}

test "a huge width in a small file is refused as it's opened" {
  file = "P5 2147483647 2147483647 65535 abcd"
  expect opened(file) fails BadShot { reason: "it ends before its last row", .. }
}

test "a stored shot is read from any row, however many rows a batch holds" {
  width = each(2, batch_size / 2, batch_size + 1)
  bytes = List.filled_by(5 * width, at => u8(at % 251))
  files = opened(concat(["P5 {width} 5 255 ", bytes]))
  shot = files.all[0].as_stored() else panic("it's whole")

  first = each(0, 3, 4)
  var batch = Batch(), row = List.filled(width, u8(0))
  for step in 0..5 {
    y = (first + step) % 5
    shot.read_row(y, edit batch, edit row)
    expect row == bytes[y * width..(y + 1) * width]
  }
}

test "a file of the wrong length has to be read in order" {
  expect opened(each("P5 2 2 255 abc", "P5 2 2 255 abcde")).all[0].as_stored() is none
}

test "a shot whose name has gone to another file is still read as it was" {
  files = opened("P5 2 2 255 abcd")
  io.save("a", each("P5 2 3 255 ABCDEF", "P5 2 2 255 ABCD"))
  shot = files.all[0].as_stored() else panic("it's whole")
  var batch = Batch(), row = [u8(0); 2]
  shot.read_row(1, edit batch, edit row)
  expect row == ['c', 'd']
  files.all[0].check_unchanged()
}

test "a stored shot that's cut short as it's read is refused" {
  files = opened("P5 2 2 255 abcd")
  shot = files.all[0].as_stored() else panic("it's whole")
  io.open_to_write("a").resize(13)
  var batch = Batch(), row = [u8(0); 2]
  expect shot.read_row(0, edit batch, edit row) fails io.Error { path: "a", reason: :busy, .. }
}
