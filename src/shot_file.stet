// Reads a shot from a PGM file or a pipe, a row at a time. Any shot can be read in order, and one
// that's stored whole in a file can also be read from any row, by several cores at once.

import io
import ./netpbm { Header }
import ./samples

// The most that's asked of the reader before any of it has arrived.
const first_fill = 1 << 16

// Short rows are read from a stored shot several at a time, in up to this many bytes.
const batch_size = 1 << 15

pub type ShotFile {
  file: io.File,
  when_opened: io.Stat,
  reader: io.Reader,
  pub readonly header: Header,
  rows_read: Size = 0,
}

// A shot in an ordinary file that has exactly the rows that its header promises.
pub type StoredShot { file: read io.File, header: Header, first_row_at: Size }

// The short rows that one core last read from a stored shot, and where they are in its file.
pub type Batch { at: Size = 0, bytes: List<u8> = [] }

pub fn Batch.new() -> Batch { Batch {} }

pub spec fn Batch.is_from(self, contents: [u8]) -> Bool { appears_at(contents, @bytes, @at) }

pub data BadShot { name: Text, reason: Text }

pub BadShot is Shown {
  fn text(self) -> Text { "\"{@name}\": {@reason}" }
}

pub fn open(path: Path) -> ShotFile {
  file = io.open(path)
  when_opened = file.stat()
  var reader = file.reader()
  header = netpbm.read_header(() => next_byte(edit reader)) catch netpbm.BadHeader(problem) {
    fail BadShot { name: reader.name, reason: problem.message }
  }

  var shot = ShotFile { file, when_opened, reader, header }

  // A damaged header can give any width, so see one whole row before anyone allocates for it.
  if not shot.is_stored_whole() { shot.buffer_row() }
  shot
}

fn ShotFile.is_stored_whole(self) -> Bool {
  @reader.size() is some(size) and size - @reader.position() == @header.height * @header.row_size()
}

// Gives the shot, to be read from any row. Call this before reading a row. Returns none for a pipe,
// or a file of the wrong length, where only reading in order finds the first thing that's wrong.
pub fn ShotFile.as_stored(self) -> StoredShot? {
  if not @is_stored_whole() { return none }
  StoredShot { file: @file, header: @header, first_row_at: @reader.position() }
}

// Call this after the last read. If someone has written to the file since it was opened, its rows
// may be from two exposures. Giving its name to another file does no harm.
pub fn ShotFile.check_unchanged(self) {
  if @when_opened.kind == :file and @file.stat() != @when_opened {
    fail @refusal("it was changed while it was being read")
  }
}

fn next_byte(edit reader: io.Reader) -> u8? {
  if reader.fill(1) == 0 { return none }
  byte = reader.buffered()[0]
  reader.skip(1)
  byte
}

pub fn ShotFile.name(self) -> Str { @reader.name }

pub fn ShotFile.read_row(edit self, y: Size, edit row: [u8]) {
  require y == @rows_read, row.size == @header.row_size()
  claim if succeeds { samples.are_at_most(row, @header) }

  @buffer_row()
  row.copy_from(@reader.buffered()[..row.size])
  @reader.skip(row.size)
  @rows_read += 1
  check_samples(@name(), @header, row)
}

fn check_samples(name: Str, header: Header, row: [u8]) {
  claim succeeds == samples.are_at_most(row, header)

  largest = samples.largest(row, header.is_wide())
  if largest > header.max_value {
    reason = "it has a sample of {largest}, above its maximum of {header.max_value}"
    fail BadShot { name, reason }
  }
}

// Call this after the last row. Bytes to spare mean that the header doesn't describe the samples.
pub fn ShotFile.expect_end(edit self) {
  if @reader.fill(1) > 0 { fail @refusal("it has more data after its last row") }
}

// The buffer grows only in step with the bytes that really come.
fn ShotFile.buffer_row(edit self) {
  size = @header.row_size()
  while @reader.buffered().size < size {
    wanted = min(size, first_fill + 2 * @reader.buffered().size)
    if @reader.fill(wanted) < wanted { fail @refusal("it ends before its last row") }
  }
}

fn ShotFile.refusal(self, reason: Str) -> BadShot { BadShot { name: @name(), reason } }

fn StoredShot.offset_of(self, y: Size) -> Size { @first_row_at + y * @header.row_size() }

pub fn StoredShot.read_row(self, y: Size, edit batch: Batch, edit row: [u8]) {
  require y < @header.height, row.size == @header.row_size()
  claim never uses files except [files.read]
  claim if succeeds { samples.are_at_most(row, @header) }

  // It's the file's row `y`, unless someone changes the file meanwhile.
  claim every contents: List<u8> {
    if succeeds and io.holds(@file.name, contents) and (old batch).is_from(contents) {
      appears_at(contents, row, @first_row_at + y * row.size) and batch.is_from(contents)
    }
  }

  at = @offset_of(y)
  if 2 * row.size > batch_size {
    @read_at(at, edit row)
  } else {
    if at < batch.at or at + row.size > batch.at + batch.bytes.size {
      size = min(batch_size / row.size * row.size, @offset_of(@header.height) - at)
      batch.bytes.grow_to(size, 0)
      batch.bytes.truncate(size)
      @read_at(at, edit batch.bytes)
      batch.at = at
    }

    row.copy_from(batch.bytes[at - batch.at..at - batch.at + row.size])
  }

  check_samples(@file.name, @header, row)
}

fn StoredShot.read_at(self, at: Size, edit bytes: [u8]) {
  // The file was long enough when it was opened, so someone has cut it since.
  if @file.read_at(at, edit bytes) < bytes.size { fail @file.error(:busy) }
}
