import system { FakeDisk }
import ./side_by_side { opened }

with Fs, Disk, FileInfo, FileControl = FakeDisk.new()

test "a stored shot is read from any row, however many rows a batch holds" {
  width = each(2, batch_size / 2, batch_size + 1)
  bytes = List.filled_by(5 * width, at => u8(at % 251))
  files = opened(concat(["P5 {width} 5 255 ", bytes]))
  shot = of(files.shots[0], files.header) else panic("it's whole")

  first = each(0, 3, 4)
  var batch = Batch(), row = List.filled(width, u8(0))
  for step in 0..5 {
    y = (first + step) % 5
    shot.read_row(y, edit batch, edit row)
    expect row == bytes[y * width..(y + 1) * width]
  }
}

test "a file of the wrong length has to be read in order" {
  files = opened(each("P5 2 2 255 abc", "P5 2 2 255 abcde"))
  expect of(files.shots[0], files.header) is none
}

test "a shot whose name has gone to another file is still read as it was" {
  files = opened("P5 2 2 255 abcd")
  io.save("a", each("P5 2 3 255 ABCDEF", "P5 2 2 255 ABCD"))
  shot = of(files.shots[0], files.header) else panic("it's whole")
  var batch = Batch(), row = [u8(0); 2]
  shot.read_row(1, edit batch, edit row)
  expect row == ['c', 'd']
  files.shots[0].check_unchanged()
}

test "a stored shot that's cut short as it's read is refused" {
  files = opened("P5 2 2 255 abcd")
  shot = of(files.shots[0], files.header) else panic("it's whole")
  io.open_to_write("a").resize(13)
  var batch = Batch(), row = [u8(0); 2]
  expect shot.read_row(0, edit batch, edit row) fails io.Error { path: "a", reason: :busy, .. }
}
