// Reads shots from PGM files or pipes, a row at a time. Any shot can be read in order, and one
// that's stored whole in a file can also be read from any row, by several cores at once.

import io
import tasks
import ./netpbm { Header }
import ./samples
import ./side_by_side

// The most that's asked of the reader before any of it has arrived.
const first_fill = 1 << 16

// Short rows are read from a stored shot several at a time, in up to this many bytes.
const batch_size = 1 << 15

// `stored_at` is where the first row is, if it's an ordinary file of the right length.
pub type ShotFile {
  file: io.File,
  when_opened: io.Stat,
  pub readonly header: Header,
  stored_at: Size?,
  rows_read: Size = 0,
}

// The shots of a set, and a reader for each. Those are kept together to be read side by side.
pub type ShotFiles { pub readonly all: List<ShotFile>, readers: List<io.Reader> }

// A shot in an ordinary file that has exactly the rows that its header promises.
pub type StoredShot { file: read io.File, header: Header, first_row_at: Size }

// The short rows that one core last read from a stored shot, and where they are in its file.
pub type Batch { at: Size = 0, bytes: List<u8> = [] }

pub fn Batch.new() -> Batch { Batch {} }

pub spec fn Batch.is_from(self, contents: [u8]) -> Bool { appears_at(contents, @bytes, @at) }

pub data BadShot { name: Text, reason: Text }

pub BadShot is Shown {
  fn text(self) -> Text { "\"{@name}\": {@reason}" }
}

// A writer may open all of its pipes before it sends anything, so none is read until all are open.
pub fn open(paths: [Path]) -> ShotFiles {
  var files = List<io.File>()
  for path in paths {
    file = io.open(path) catch e {
      check_earlier(edit files)
      fail e
    }

    files.push(file)
  }

  read_headers(files)
}

// A fault in an earlier shot is reported ahead of one that can't be opened. But if they're pipes,
// their writer may be stuck on that one, so they aren't waited for long.
fn check_earlier(edit files: List<io.File>) {
  _ = tasks.limit_waits(1s, () => read_headers(replace(edit files, []))) catch e {
    if e is not io.Error { reason: :busy | :canceled, .. } { fail e }
  }
}

fn read_headers(take files: List<io.File>) -> ShotFiles {
  // These come first, as a reader keeps to the size that its file has when it's made.
  stats = files.map(file => file.stat())
  var shots = ShotFiles { all: [], readers: files.map(file => file.reader()) }
  for number, file in take files {
    header = netpbm.read_header(() => shots.next_byte(number)) catch netpbm.BadHeader(problem) {
      fail BadShot { name: file.name, reason: problem.message }
    }

    stored_at = whole_rows_at(shots.readers[number], header)
    shots.all.push(ShotFile { file, when_opened: stats[number], header, stored_at })

    // A damaged header can give any width, so see one whole row before anyone allocates for it.
    if stored_at is none { shots.buffer_row(number) }
  }

  shots
}

// The reader's position, if its file has just the header's rows from there on.
fn whole_rows_at(reader: io.Reader, header: Header) -> Size? {
  rest = (try reader.size()) - reader.position()
  if rest == header.height * header.row_size() { reader.position() } else { none }
}

// Gives the shot, to be read from any row. Returns none for a pipe, or a file of the wrong length,
// where only reading in order finds the first thing that's wrong.
pub fn ShotFile.as_stored(self) -> StoredShot? {
  StoredShot { file: @file, header: @header, first_row_at: try @stored_at }
}

// Call this after the last read. If someone has written to the file since it was opened, its rows
// may be from two exposures. Giving its name to another file does no harm.
pub fn ShotFile.check_unchanged(self) {
  if @when_opened.kind == :file and @file.stat() != @when_opened {
    fail @refusal("it was changed while it was being read")
  }
}

fn ShotFiles.fill(edit self, number: Size, size: Int) -> Int {
  side_by_side.fill(edit @readers, number, size)
}

fn ShotFiles.next_byte(edit self, number: Size) -> u8? {
  if @fill(number, 1) == 0 { return none }
  byte = @readers[number].buffered()[0]
  @readers[number].skip(1)
  byte
}

pub fn ShotFile.name(self) -> Str { @file.name }

pub fn ShotFiles.read_row(edit self, number: Size, y: Size, edit row: [u8]) {
  require y == @all[number].rows_read, row.size == @all[number].header.row_size()
  claim if succeeds { samples.are_at_most(row, @all[number].header) }

  @buffer_row(number)
  row.copy_from(@readers[number].buffered()[..row.size])
  @readers[number].skip(row.size)
  edit shot = @all[number]
  shot.rows_read += 1
  check_samples(shot.name(), shot.header, row)
}

fn check_samples(name: Str, header: Header, row: [u8]) {
  claim succeeds == samples.are_at_most(row, header)

  largest = samples.largest(row, header.is_wide())
  if largest > header.max_value {
    reason = "it has a sample of {largest}, above its maximum of {header.max_value}"
    fail BadShot { name, reason }
  }
}

// Call this after the last row. Bytes to spare mean that the header doesn't describe the samples.
pub fn ShotFiles.expect_ends(edit self) {
  for number in 0..@all.size {
    if @fill(number, 1) > 0 {
      fail @all[number].refusal("it has more data after its last row")
    }
  }
}

// The buffer grows only in step with the bytes that really come.
fn ShotFiles.buffer_row(edit self, number: Size) {
  size = @all[number].header.row_size()
  while @readers[number].buffered().size < size {
    wanted = min(size, first_fill + 2 * @readers[number].buffered().size)
    if @fill(number, wanted) < wanted { fail @all[number].refusal("it ends before its last row") }
  }
}

fn ShotFile.refusal(self, reason: Str) -> BadShot { BadShot { name: @name(), reason } }

fn StoredShot.offset_of(self, y: Size) -> Size { @first_row_at + y * @header.row_size() }

pub fn StoredShot.read_row(self, y: Size, edit batch: Batch, edit row: [u8]) {
  require y < @header.height, row.size == @header.row_size()
  claim never uses files except [files.read]
  claim if succeeds { samples.are_at_most(row, @header) }

  // It's the file's row `y`, unless someone changes the file meanwhile.
  claim every contents: List<u8> {
    if succeeds and io.holds(@file.name, contents) and (old batch).is_from(contents) {
      appears_at(contents, row, @first_row_at + y * row.size) and batch.is_from(contents)
    }
  }

  at = @offset_of(y)
  if 2 * row.size > batch_size {
    @read_at(at, edit row)
  } else {
    if at < batch.at or at + row.size > batch.at + batch.bytes.size {
      size = min(batch_size / row.size * row.size, @offset_of(@header.height) - at)
      batch.bytes.grow_to(size, 0)
      batch.bytes.truncate(size)
      @read_at(at, edit batch.bytes)
      batch.at = at
    }

    row.copy_from(batch.bytes[at - batch.at..at - batch.at + row.size])
  }

  check_samples(@file.name, @header, row)
}

fn StoredShot.read_at(self, at: Size, edit bytes: [u8]) {
  // The file was long enough when it was opened, so someone has cut it since.
  if @file.read_at(at, edit bytes) < bytes.size { fail @file.error(:busy) }
}
