// Fills the drafts of the photo and the map, on several cores where the shots allow it.

part proofs/images

import cores
import io
import ./combine { Band, Combiner, Job, PhotoRow }
import ./draft { Draft, Section }
import ./findings { Findings }
import ./netpbm { Header }
import ./recent { were_read }
import ./rules { Shots }
import ./samples { BlockNumber, block_size }
import ./shifts { Shift }
import ./shot_file { BadShot }
import ./side_by_side { SideBySide }
import ./stored_shot { BandReader, StoredShot }
import ./twins { Pair }

// Smaller chunks take longer to write, and larger ones only take more memory.
const photo_chunk = 128 * 1024
const map_chunk = 32 * 1024

// A row is painted this many blocks at a time, so that little has to be held beyond a chunk.
const span_blocks = 32

pub type Images { job: Job, photo: read Draft, map: read Draft }

// Whether `found` is what the rules give for the rows of `shots` from `start` up to `end`.
spec fn is_found_in(found: Findings<Int>, shots: Shots, start: Int, end: Int) -> Bool {
  found.counted == shots.map_rows(start, end).count_of(255)
    and found.has_twins_of(shots, start, end)
}

// Whether the writes so far are just the rows from `start` up to `end` of the files that the rules
// give for `shots`. Each has the right bytes and stays in those rows, and they leave no gap.
spec fn Images.has_written(self, shots: Shots, start: Int, end: Int) -> Bool {
  (photo_start, photo_end) = (photo_row_at(shots, start), photo_row_at(shots, end))
  (map_start, map_end) = (map_row_at(shots, start), map_row_at(shots, end))
  @photo.has_no_gap(photo_start, photo_end)
    and @map.has_no_gap(map_start, map_end)
    and every Disk.write_at(file, at, bytes) returned _ {
      (file == @photo.file()
          and photo_start <= at <= photo_end - bytes.size
          and appears_at(shots.photo_file(), bytes, at))
        or (file == @map.file()
          and map_start <= at <= map_end - bytes.size
          and appears_at(shots.map_file(), bytes, at))
    }
}

spec fn photo_row_at(shots: Shots, y: Int) -> Int {
  shots.job.header.ppm_text().size + shots.photo_rows(0, y).size
}

spec fn map_row_at(shots: Shots, y: Int) -> Int {
  shots.job.map_header().pgm_text().size + shots.map_rows(0, y).size
}

// Writes the headers. One of the two methods below then writes the rows.
pub fn Images.begin(job: Job, photo: Draft, map: Draft) -> Images {
  claim every shots: Shots {
    if succeeds and shots.job == job {
      photo.has_no_gap(0, photo_row_at(shots, 0))
        and map.has_no_gap(0, map_row_at(shots, 0))
        and every Disk.write_at(file, at, bytes) returned _ {
          (file == photo.file() and appears_at(shots.photo_file(), bytes, at))
            or (file == map.file() and appears_at(shots.map_file(), bytes, at))
        }
    }
  }

  photo.write_at(0, job.header.ppm_text())
  map.write_at(0, job.map_header().pgm_text())
  Images { job, photo, map }
}

// Each core reads, combines and writes a band of its own, of about `band_pixels` or more.
pub fn Images.write_in_bands(self, shots: [StoredShot], band_pixels: Int) -> Findings<Int> {
  require band_pixels > 0

  height = @job.header.height
  @photo.reserve(@photo_offset(height))
  @map.reserve(@map_offset(height))

  bands = combine.bands_for(@job.header, band_pixels, cores.count())
  if bands is [whole] { return @write_stored_band(whole, shots) }

  // The runtime starts a draft on its way to the disk as it's written, but only from a core that
  // has no other task. Otherwise that all waits for the last sync, and a run takes half as long
  // again. So core 0 takes no band, and a failure is handed back as a value, as cores that may
  // fail, like those of `cores.map`, each get a task that watches for it.
  with Outcomes = OutcomeList { outcomes: List.filled(bands.size, none) } {
    cores.each(bands.size + 1, core => {
      if core > 0 { Outcomes.set(core - 1, @try_band(bands[core - 1], shots)) }
    })

    total(Outcomes.all().map(outcome => outcome else panic("every band is run")))
  }
}

// How a band ended.
type Outcome = written(Findings<Int>) | refused(BadShot) | failed(io.Error)
type OutcomeList { outcomes: List<Outcome?> }

locked port Outcomes = OutcomeList { set, all }

fn OutcomeList.set(edit self, band: Size, take outcome: Outcome) { @outcomes[band] = outcome }
fn OutcomeList.all(self) -> List<Outcome?> { @outcomes }

fn total(outcomes: [Outcome]) -> Findings<Int> {
  claim succeeds == every outcome in outcomes { outcome is :written(_) }
  claim if succeeds {
    result.counted
      == outcomes.sum(outcome => if outcome is :written(found) { found.counted } else { 0 })
  }

  claim every pair: Pair {
    if succeeds {
      result.twins.has(pair)
        == every outcome in outcomes { outcome is :written(found) and found.twins.has(pair) }
    }
  }

  // Going from the top gives the failure that reading in order would have met first.
  var sum = Findings { counted: 0 }
  for outcome in outcomes {
    match outcome {
      :written(found) => {
        sum.counted += found.counted
        sum.twins.retain(pair => found.twins.has(pair))
      }
      :refused(refusal) => fail refusal
      :failed(error) => fail error
    }
  }

  sum
}

fn Images.try_band(self, band: Band, shots: [StoredShot]) -> Outcome {
  claim every seen: Shots {
    if result is :written(found) and seen.job == @job and were_read(seen) {
      @has_written(seen, band.start, band.end) and is_found_in(found, seen, band.start, band.end)
    }
  }

  Outcome.written(@write_stored_band(band, shots)) catch e {
    match e {
      BadShot(refusal) => Outcome.refused(refusal)
      io.Error(error) => Outcome.failed(error)
    }
  }
}

fn Images.write_stored_band(self, band: Band, shots: [StoredShot]) -> Findings<Int> {
  claim every seen: Shots {
    if succeeds and seen.job == @job and were_read(seen) {
      @has_written(seen, band.start, band.end) and is_found_in(result, seen, band.start, band.end)
    }
  }

  var reader = BandReader(shots)
  @write_band(band, (shift, y, edit row) => reader.read_row(shift, y, edit row))
}

// Like `write_in_bands`, for shots that can only be read from the top.
pub fn Images.write_in_order(self, edit shots: SideBySide) -> Findings<Int> {
  claim every seen: Shots {
    if succeeds and seen.job == @job and were_read(seen) {
      @has_written(seen, 0, @job.header.height) and is_found_in(result, seen, 0, @job.header.height)
    }
  }

  whole = Band.whole(@job.header)
  @write_band(whole, (shift, y, edit row) => shots.read_row(shift, y, edit row))
}

fn Images.write_band<E>(
  self,
  band: Band,
  read_row: fn(Shift, Size, edit [u8]) fails E | io.Error,
) -> Findings<Int> {
  require band.end <= @job.header.height
  claim every shots: Shots {
    if succeeds and shots.job == @job and were_read(shots) {
      @has_written(shots, band.start, band.end) and is_found_in(result, shots, band.start, band.end)
    }
  }

  header = @job.header
  span_size = span_blocks * block_size * 3 * samples.sample_size(header.is_wide())
  var photo = @photo.section(@photo_offset(band.start), photo_chunk, span_size)
  var map = @map.section(@map_offset(band.start), map_chunk, padded_width(header))
  spec empty_photo = photo
  spec empty_map = map

  var combiner = Combiner(@job, band.start, read_row), found = Findings { counted: 0 }
  for y in band.start..band.end {
    invariant combiner.job == @job and combiner.next == y
    invariant are_filled(photo, empty_photo, map, empty_map)
    invariant every shots: Shots {
      if shots.job == @job and were_read(shots) {
        combiner.follows(shots)
          and photo.added() == shots.photo_rows(band.start, y)
          and map.added() == shots.map_rows(band.start, y)
          and is_found_in(found, shots, band.start, y)
      }
    }

    combiner.advance(read_row)
    row = combiner.row()
    add_photo_row(row, header, edit photo)
    found.counted += add_map_row(row, header, edit map)
    found.compare_row(combiner.recent, y)
    prove every shots: Shots {
      shots.photo_rows(band.start, y + 1)
          == shots.photo_rows(band.start, y) + shots.pixels(y, 0, shots.job.header.width)
        and shots.map_rows(band.start, y + 1) == shots.map_rows(band.start, y) + shots.map_row(y)
    }
  }

  photo.finish()
  map.finish()
  prove are_filled(photo, empty_photo, map, empty_map)
  prove every shots: Shots {
    if shots.job == @job and were_read(shots) { @has_written(shots, band.start, band.end) }
  } by {
    rows_are_in_the_files(shots, band.start, band.end)
  }

  found
}

inline fn add_photo_row(row: PhotoRow, header: Header, edit photo: Section) {
  claim if succeeds { photo.continues(old photo) }
  claim every shots: Shots {
    every y: Size {
      if succeeds and shots.job.header == header and row.shows(shots, y) {
        photo.added() == (old photo).added() + shots.pixels(y, 0, header.width)
      }
    }
  }

  blocks = samples.block_count(header.width)
  var first = 0
  while first < blocks {
    invariant 0 <= first <= blocks and photo.continues(old photo)
    invariant every shots: Shots {
      every y: Size {
        if shots.job.header == header and row.shows(shots, y) {
          photo.added()
            == (old photo).added() + shots.pixels(y, 0, min(first * block_size, header.width))
        }
      }
    }

    count = min(span_blocks, blocks - first)
    add_span(row, header, first, count, edit photo)
    prove every shots: Shots {
      every y: Size {
        shots.pixels(y, 0, min((first + count) * block_size, header.width))
          == shots.pixels(y, 0, first * block_size)
            + shots.pixels(y, first * block_size, min((first + count) * block_size, header.width))
      }
    } by {
      pixels_join(shots, y, first * block_size, min((first + count) * block_size, header.width))
    }

    first += count
  }
}

// Whatever a row's last block has past its end is overwritten by the next row.
inline fn add_span(
  row: PhotoRow,
  header: Header,
  first: BlockNumber,
  count: BlockNumber,
  edit photo: Section,
) {
  require first * block_size < header.width
  claim if succeeds { photo.continues(old photo) }
  claim every shots: Shots {
    every y: Size {
      if succeeds and shots.job.header == header and row.shows(shots, y) {
        photo.added()
          == (old photo).added()
            + shots.pixels(y, first * block_size, min((first + count) * block_size, header.width))
      }
    }
  }

  pixel_size = 3 * samples.sample_size(header.is_wide())
  (from, pixels) = (first * block_size, min(count * block_size, header.width - first * block_size))
  row.paint(first, count, edit photo.room(count * block_size * pixel_size))
  spec painted = photo.room(count * block_size * pixel_size)
  prove every shots: Shots {
    every y: Size {
      if shots.job.header == header and row.shows(shots, y) {
        painted[..pixels * pixel_size] == shots.pixels(y, from, from + pixels)
      }
    }
  } by {
    combine.painted_bytes_are_pixels(row, shots, y, painted, from, pixels)
  }

  photo.advance(pixels * pixel_size)
}

// Returns how many of the row's pixels are white.
inline fn add_map_row(row: PhotoRow, header: Header, edit map: Section) -> Int {
  claim if succeeds { map.continues(old map) }
  claim every shots: Shots {
    every y: Size {
      if succeeds and shots.job.header == header and row.shows(shots, y) {
        map.added() == (old map).added() + shots.map_row(y)
          and result == shots.map_row(y).count_of(255)
      }
    }
  }

  white = row.mark(edit map.room(padded_width(header)))
  map.advance(header.width)
  white
}

fn padded_width(header: Header) -> Size { samples.block_count(header.width) * block_size }

fn Images.map_offset(self, y: Size) -> Size {
  @job.map_header().pgm_text().size + y * @job.header.width
}

fn Images.photo_offset(self, y: Size) -> Size {
  @job.header.ppm_text().size + 3 * y * @job.header.row_size()
}
