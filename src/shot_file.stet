// Reads shots from PGM files or pipes, a row at a time and in order.

import io
import tasks
import ./netpbm { Header }
import ./samples
import ./side_by_side

// The most that's asked of the reader before any of it has arrived.
const first_fill = 1 << 16

// `stored_at` is where the first row is, if it's an ordinary file of the right length.
pub type ShotFile {
  pub readonly file: io.File,
  when_opened: io.Stat,
  pub readonly header: Header,
  pub readonly stored_at: Size?,
  rows_read: Size = 0,
}

// The shots of a set, and a reader for each. Those are kept together to be read side by side.
pub type ShotFiles { pub readonly all: List<ShotFile>, readers: List<io.Reader> }

pub data BadShot { name: Text, reason: Text }

pub BadShot is Shown {
  fn text(self) -> Text { "\"{@name}\": {@reason}" }
}

// A writer may open all of its pipes before it sends anything, so none is read until all are open.
pub fn open(paths: [Path]) -> ShotFiles {
  var files = List<io.File>()
  for path in paths {
    file = io.open(path) catch e {
      check_earlier(edit files)
      fail e
    }

    files.push(file)
  }

  read_headers(files)
}

// A fault in an earlier shot is reported ahead of one that can't be opened. But if they're pipes,
// their writer may be stuck on that one, so they aren't waited for long.
fn check_earlier(edit files: List<io.File>) {
  _ = tasks.limit_waits(1s, () => read_headers(replace(edit files, []))) catch e {
    if e is not io.Error { reason: :busy | :canceled, .. } { fail e }
  }
}

fn read_headers(take files: List<io.File>) -> ShotFiles {
  // These come first, as a reader keeps to the size that its file has when it's made.
  stats = files.map(file => file.stat())
  var shots = ShotFiles { all: [], readers: files.map(file => file.reader()) }
  for number, file in take files {
    header = netpbm.read_header(() => shots.next_byte(number)) catch netpbm.BadHeader(problem) {
      fail BadShot { name: file.name, reason: problem.message }
    }

    stored_at = whole_rows_at(shots.readers[number], header)
    shots.all.push(ShotFile { file, when_opened: stats[number], header, stored_at })

    // A damaged header can give any width, so see one whole row before anyone allocates for it.
    if stored_at is none { shots.buffer_row(number) }
  }

  shots
}

// The reader's position, if its file has just the header's rows from there on.
fn whole_rows_at(reader: io.Reader, header: Header) -> Size? {
  rest = (try reader.size()) - reader.position()
  if rest == header.height * header.row_size() { reader.position() } else { none }
}

// Call this after the last read. If someone has written to the file since it was opened, its rows
// may be from two exposures. Giving its name to another file does no harm.
pub fn ShotFile.check_unchanged(self) {
  if @when_opened.kind == :file and @file.stat() != @when_opened {
    fail @refusal("it was changed while it was being read")
  }
}

fn ShotFiles.fill(edit self, number: Size, size: Int) -> Int {
  side_by_side.fill(edit @readers, number, size)
}

fn ShotFiles.next_byte(edit self, number: Size) -> u8? {
  if @fill(number, 1) == 0 { return none }
  byte = @readers[number].buffered()[0]
  @readers[number].skip(1)
  byte
}

pub fn ShotFile.name(self) -> Str { @file.name }

pub fn ShotFiles.read_row(edit self, number: Size, y: Size, edit row: [u8]) {
  require y == @all[number].rows_read, row.size == @all[number].header.row_size()
  claim if succeeds { samples.are_at_most(row, @all[number].header) }

  @buffer_row(number)
  row.copy_from(@readers[number].buffered()[..row.size])
  @readers[number].skip(row.size)
  edit shot = @all[number]
  shot.rows_read += 1
  check_samples(shot.name(), shot.header, row)
}

pub fn check_samples(name: Str, header: Header, row: [u8]) {
  claim succeeds == samples.are_at_most(row, header)

  largest = samples.largest(row, header.is_wide())
  if largest > header.max_value {
    reason = "it has a sample of {largest}, above its maximum of {header.max_value}"
    fail BadShot { name, reason }
  }
}

// Call this after the last row. Bytes to spare mean that the header doesn't describe the samples.
pub fn ShotFiles.expect_ends(edit self) {
  for number in 0..@all.size {
    if @fill(number, 1) > 0 {
      fail @all[number].refusal("it has more data after its last row")
    }
  }
}

// The buffer grows only in step with the bytes that really come.
fn ShotFiles.buffer_row(edit self, number: Size) {
  size = @all[number].header.row_size()
  while @readers[number].buffered().size < size {
    wanted = min(size, first_fill + 2 * @readers[number].buffered().size)
    if @fill(number, wanted) < wanted { fail @all[number].refusal("it ends before its last row") }
  }
}

fn ShotFile.refusal(self, reason: Str) -> BadShot { BadShot { name: @name(), reason } }
