// Reads a set's shots from the top, when they may be pipes from one writer. That writer can't send
// what's wanted from one pipe while it's stuck on another that's full, so a wait for one takes what
// the others have.

import io
import tasks
import ./netpbm { Header }
import ./samples
import ./shifts { Shift }
import ./shot_file { ShotFile }

// This is enough for shots 16,000 pixels wide, from a writer that holds back 128 KB of each pipe.
// It's bounded so that memory doesn't grow when one pipe is slower than the rest.
const read_ahead = 256 * 1024

// Reading ahead takes an extra copy, so it's left out when the wanted bytes come this soon.
const head_start = 100us

// The most that's asked of a reader before any of it has arrived.
const first_fill = 1 << 16

// `shots` are in the order of `Shift.all`, and all have this header.
pub type SideBySide { pub readonly header: Header, pub readonly shots: List<ShotFile> }

// A writer may open all of its pipes before it sends anything, so none is read until all are open.
pub fn open(paths: [Path]) -> SideBySide {
  var files = List<io.File>()
  for path in paths {
    file = io.open(path) catch e {
      check_earlier(edit files)
      fail e
    }

    files.push(file)
  }

  var shots = as_shots(files)
  headers = read_headers(edit shots)
  SideBySide { header: shared_header(shots, headers), shots }
}

pub fn SideBySide.read_row(edit self, shift: Shift, y: Size, edit row: [u8]) {
  require y == @shots[Int(shift)].rows_read, row.size == @header.row_size()
  claim if succeeds { samples.are_at_most(row, @header) }

  buffer_row(edit @shots, Int(shift), @header)
  @shots[Int(shift)].take_row(@header, edit row)
}

// Call this after the last row. Bytes to spare mean that the header doesn't describe the samples.
pub fn SideBySide.expect_ends(edit self) {
  for number in 0..@shots.size {
    if fill(edit @shots, number, 1) > 0 {
      fail @shots[number].refusal("it has more data after its last row")
    }
  }
}

// A fault in an earlier shot is reported ahead of one that can't be opened. But if they're pipes,
// their writer may be stuck on that one, so they aren't waited for long.
fn check_earlier(edit files: List<io.File>) {
  _ = tasks.limit_waits(1s, () => {
    var shots = as_shots(replace(edit files, []))
    read_headers(edit shots)
  }) catch e {
    if e is not io.Error { reason: :busy | :canceled, .. } { fail e }
  }
}

fn as_shots(take files: List<io.File>) -> List<ShotFile> {
  var shots = List<ShotFile>()
  for file in take files { shots.push(ShotFile(file)) }
  shots
}

fn read_headers(edit shots: [ShotFile]) -> List<Header> {
  List.filled_by(shots.size, number => {
    header = netpbm.read_header(() => next_byte(edit shots, number)) catch netpbm.BadHeader(bad) {
      fail shots[number].refusal(bad.message)
    }

    // A damaged header can give any width, so see one whole row before anyone allocates for it.
    if shots[number].whole_rows_at(header) is none { buffer_row(edit shots, number, header) }
    header
  })
}

fn shared_header(shots: [ShotFile], headers: [Header]) -> Header {
  require headers.size == shots.size, shots.size > 0

  for number, header in headers {
    if header != headers[0] {
      fail shots[number].refusal("it's {header}, but shot 0,0 is {headers[0]}")
    }
  }

  headers[0]
}

fn next_byte(edit shots: [ShotFile], number: Size) -> u8? {
  if fill(edit shots, number, 1) == 0 { return none }
  byte = shots[number].reader.buffered()[0]
  shots[number].reader.skip(1)
  byte
}

// The buffer grows only in step with the bytes that really come.
fn buffer_row(edit shots: [ShotFile], number: Size, header: Header) {
  size = header.row_size()
  while shots[number].reader.buffered().size < size {
    wanted = min(size, first_fill + 2 * shots[number].reader.buffered().size)
    if fill(edit shots, number, wanted) < wanted {
      fail shots[number].refusal("it ends before its last row")
    }
  }
}

// Like `shots[wanted].reader.fill(size)`.
fn fill(edit shots: [ShotFile], wanted: Size, size: Int) -> Int {
  if shots[wanted].reader.buffered().size >= size or not shots[wanted].may_wait() {
    return shots[wanted].reader.fill(size)
  }

  tasks.each(edit shots, (number, edit shot) => {
    if number == wanted {
      _ = shot.reader.fill(size)
      tasks.cancel_siblings()
    } else if shot.may_wait() and tasks.sleep(head_start) is :woke {
      // A cancel loses nothing, and a reader repeats any other failure when its own turn comes.
      _ = shot.reader.fill(read_ahead) catch _ {}
    }
  })

  shots[wanted].reader.buffered().size
}
