// Reads a shot that's stored whole in a file, from any row and by several cores at once.

import io
import ./netpbm { Header }
import ./samples
import ./shifts { Shift }
import ./shot_file { ShotFile }

// Short rows are read from a stored shot several at a time, in up to this many bytes.
const batch_size = 1 << 15

// A shot in an ordinary file that has exactly the rows that its header promises.
pub type StoredShot { file: read io.File, header: Header, first_row_at: Size }

// The short rows that one core last read from a stored shot, and where they are in its file.
type Batch { at: Size = 0, bytes: List<u8> = [] }

fn Batch.new() -> Batch { Batch {} }

spec fn Batch.is_from(self, contents: [u8]) -> Bool { appears_at(contents, @bytes, @at) }

// Takes a shot whose header has just been read. Returns none for a pipe, or a file of the wrong
// length, where only reading in order finds the first thing that's wrong.
pub fn of(shot: ShotFile, header: Header) -> StoredShot? {
  StoredShot { file: shot.file, header, first_row_at: try shot.whole_rows_at(header) }
}

fn StoredShot.offset_of(self, y: Size) -> Size { @first_row_at + y * @header.row_size() }

fn StoredShot.read_row(self, y: Size, edit batch: Batch, edit row: [u8]) {
  require y < @header.height, row.size == @header.row_size()
  claim never uses files except [files.read]
  claim if succeeds { samples.are_at_most(row, @header) }

  // It's the file's row `y`, unless someone changes the file meanwhile.
  claim every contents: List<u8> {
    if succeeds and io.holds(@file.name, contents) and (old batch).is_from(contents) {
      appears_at(contents, row, @first_row_at + y * row.size) and batch.is_from(contents)
    }
  }

  at = @offset_of(y)
  if 2 * row.size > batch_size {
    @read_at(at, edit row)
  } else {
    if at < batch.at or at + row.size > batch.at + batch.bytes.size {
      size = min(batch_size / row.size * row.size, @offset_of(@header.height) - at)
      batch.bytes.grow_to(size, 0)
      batch.bytes.truncate(size)
      @read_at(at, edit batch.bytes)
      batch.at = at
    }

    row.copy_from(batch.bytes[at - batch.at..at - batch.at + row.size])
  }

  shot_file.check_samples(@file.name, @header, row)
}

fn StoredShot.read_at(self, at: Size, edit bytes: [u8]) {
  // The file was long enough when it was opened, so someone has cut it since.
  if @file.read_at(at, edit bytes) < bytes.size { fail @file.error(:busy) }
}

// Reads any rows of a set's stored shots. Each core needs its own.
pub type BandReader { shots: [StoredShot], batches: List<Batch> }

pub fn BandReader.new(shots: [StoredShot]) -> BandReader {
  BandReader { shots, batches: shots.map(_ => Batch()) }
}

pub inline fn BandReader.read_row(edit self, shift: Shift, y: Size, edit row: [u8]) {
  @shots[Int(shift)].read_row(y, edit @batches[Int(shift)], edit row)
}
