// One shot's PGM file or pipe, and the faults that it can have.

import io
import ./netpbm { Header }
import ./samples

// `reader` goes through the file from the top.
pub type ShotFile {
  pub readonly file: io.File,
  pub reader: io.Reader,
  when_opened: io.Stat,
  pub readonly rows_read: Size = 0,
}

pub data BadShot { name: Text, reason: Text }

pub BadShot is Shown {
  fn text(self) -> Text { "\"{@name}\": {@reason}" }
}

pub fn ShotFile.new(take file: io.File) -> ShotFile {
  // This comes first, as a reader keeps to the size that its file has when it's made.
  when_opened = file.stat()
  reader = file.reader()
  ShotFile { file, reader, when_opened }
}

pub fn ShotFile.refusal(self, reason: Str) -> BadShot { BadShot { name: @file.name, reason } }

pub fn ShotFile.may_wait(self) -> Bool { @reader.size() is none }

// Where the reader is, if it's an ordinary file that has just the header's rows from there on.
pub fn ShotFile.whole_rows_at(self, header: Header) -> Size? {
  rest = (try @reader.size()) - @reader.position()
  if rest == header.height * header.row_size() { @reader.position() } else { none }
}

// The reader has to have buffered the whole row.
pub inline fn ShotFile.take_row(edit self, header: Header, edit row: [u8]) {
  claim if succeeds { samples.are_at_most(row, header) }

  row.copy_from(@reader.buffered()[..row.size])
  @reader.skip(row.size)
  @rows_read += 1
  check_samples(@file.name, header, row)
}

// Call this after the last read. If someone has written to the file since it was opened, its rows
// may be from two exposures. Giving its name to another file does no harm.
pub fn ShotFile.check_unchanged(self) {
  if @when_opened.kind == :file and @file.stat() != @when_opened {
    fail @refusal("it was changed while it was being read")
  }
}

pub fn check_samples(name: Str, header: Header, row: [u8]) {
  claim succeeds == samples.are_at_most(row, header)

  largest = samples.largest(row, header.is_wide())
  if largest > header.max_value {
    reason = "it has a sample of {largest}, above its maximum of {header.max_value}"
    fail BadShot { name, reason }
  }
}
