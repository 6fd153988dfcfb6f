// Reads a shot from a PGM file or a pipe, a row at a time.

import io
import ./netpbm { Header }
import ./samples

// The most that's asked of the reader before any of it has arrived.
const first_fill = 1 << 16

pub type ShotFile { reader: io.Reader, pub readonly header: Header }

pub data BadShot { name: Text, reason: Text }

pub BadShot is Shown {
  fn text(self) -> Text { "\"{@name}\": {@reason}" }
}

pub fn open(path: Path) -> ShotFile {
  var reader = io.reader(path)
  header = netpbm.read_header(() => next_byte(edit reader)) catch netpbm.BadHeader(problem) {
    fail BadShot { name: reader.name, reason: problem.message }
  }

  // A damaged header can give any width, so see one whole row before anyone allocates for it.
  var shot = ShotFile { reader, header }
  shot.buffer_row()
  shot
}

fn next_byte(edit reader: io.Reader) -> u8? {
  if reader.fill(1) == 0 { return none }
  byte = reader.buffered()[0]
  reader.skip(1)
  byte
}

pub fn ShotFile.name(self) -> Str { @reader.name }

pub fn ShotFile.read_row(edit self, edit row: [u16]) {
  require row.size == @header.width

  size = @header.row_size()
  @buffer_row()
  largest = samples.unpack(@reader.buffered()[..size], @header.is_wide(), edit row)
  if largest > @header.max_value {
    fail @refusal("it has a sample of {largest}, above its maximum of {@header.max_value}")
  }

  @reader.skip(size)
}

// Call this after the last row. Bytes to spare mean that the header doesn't describe the samples.
pub fn ShotFile.expect_end(edit self) {
  if @reader.fill(1) > 0 { fail @refusal("it has more data after its last row") }
}

// The buffer grows only in step with the bytes that really come.
fn ShotFile.buffer_row(edit self) {
  size = @header.row_size()
  while @reader.buffered().size < size {
    wanted = min(size, first_fill + 2 * @reader.buffered().size)
    if @reader.fill(wanted) < wanted { fail @refusal("it ends before its last row") }
  }
}

fn ShotFile.refusal(self, reason: Str) -> BadShot { BadShot { name: @name(), reason } }
