// Fills the drafts of the photo and the map, on several cores where the shots allow it.

import cores
import io
import ./combine { Band, Combiner, Job }
import ./draft { Draft }
import ./netpbm { Header }
import ./samples { block_size }
import ./shifts { Shift }
import ./shot_file { BadShot, ShotFile, StoredShot }

// Smaller chunks take longer to write, and larger ones only take more memory.
const photo_chunk = 128 * 1024
const map_chunk = 32 * 1024

// A row is painted this many blocks at a time, so that little has to be held beyond a chunk.
const span_blocks = 32

// A file takes one write at a time, and four cores are enough to keep it busy.
const most_bands = 4

pub type Images { job: Job, photo: read Draft, map: read Draft }

// Writes the headers. One of the two methods below then writes the rows.
pub fn Images.begin(job: Job, photo: Draft, map: Draft) -> Images {
  photo.write_at(0, job.header.ppm_text())
  map.write_at(0, map_header(job.header))
  Images { job, photo, map }
}

// Each core reads, combines and writes a band of its own, of about `band_pixels` or more. Returns
// how many pixels were estimated because of movement.
pub fn Images.write_in_bands(self, shots: [StoredShot], band_pixels: Int) -> Int {
  require band_pixels > 0

  Header { width, height, .. } = @job.header
  @photo.reserve(@photo_offset(height))
  @map.reserve(@map_offset(height))

  worth_starting = (width * height).ceil_div(band_pixels)
  bands = combine.bands(height, min(worth_starting, min(cores.count(), most_bands)))
  if bands is [whole] { return @write_stored_band(whole, shots) }

  // The runtime starts a draft on its way to the disk as it's written, but only from a core that
  // has no other task. Otherwise that all waits for the last sync, and a run takes half as long
  // again. So core 0 takes no band, and a failure is handed back as a value, as cores that may
  // fail, like those of `cores.map`, each get a task that watches for it.
  with Outcomes = OutcomeList { outcomes: List.filled(bands.size, none) } {
    cores.each(bands.size + 1, core => {
      if core == 0 { return }
      outcome = Outcome.written(@write_stored_band(bands[core - 1], shots)) catch e {
        match e {
          BadShot(refusal) => Outcome.refused(refusal)
          io.Error(error) => Outcome.failed(error)
        }
      }

      Outcomes.set(core - 1, outcome)
    })

    // Going from the top gives the failure that reading in order would have met first.
    Outcomes.all().sum(outcome => match (outcome else panic("every band is run")) {
      :written(moving) => moving
      :refused(refusal) => fail refusal
      :failed(error) => fail error
    })
  }
}

// How a band ended.
type Outcome = written(moving: Int) | refused(BadShot) | failed(io.Error)
type OutcomeList { outcomes: List<Outcome?> }

locked port Outcomes = OutcomeList { set, all }

fn OutcomeList.set(edit self, band: Size, take outcome: Outcome) { @outcomes[band] = outcome }
fn OutcomeList.all(self) -> List<Outcome?> { @outcomes }

fn Images.write_stored_band(self, band: Band, shots: [StoredShot]) -> Int {
  var batches = shots.map(_ => shot_file.Batch())
  @write_band(band, (shift, y, edit row) => {
    shots[Int(shift)].read_row(y, edit batches[Int(shift)], edit row)
  })
}

// Like `write_in_bands`, for shots that can only be read from the top, and may not be as long as
// they should.
pub fn Images.write_in_order(self, edit shots: [ShotFile]) -> Int {
  whole = Band { start: 0, end: @job.header.height }
  moving = @write_band(whole, (shift, y, edit row) => shots[Int(shift)].read_row(y, edit row))
  for edit shot in shots { shot.expect_end() }
  moving
}

fn Images.write_band<E>(
  self,
  band: Band,
  read_row: fn(Shift, Size, edit [u8]) fails E | io.Error,
) -> Int {
  header = @job.header
  blocks = samples.block_count(header.width)
  pixel_size = 3 * samples.sample_size(header.is_wide())
  span_size = span_blocks * block_size * pixel_size
  var photo = @photo.section(@photo_offset(band.start), photo_chunk, span_size)
  var map = @map.section(@map_offset(band.start), map_chunk, blocks * block_size)

  var combiner = Combiner(@job, band.start, read_row), moving = 0
  for _ in band.start..band.end {
    combiner.advance(read_row)
    row = combiner.row()

    // Whatever a row's last block has past its end is overwritten by the next row.
    for first in 0..blocks by span_blocks {
      count = min(span_blocks, blocks - first)
      row.paint(first, count, edit photo.room(count * block_size * pixel_size))
      photo.advance(min(count * block_size, header.width - first * block_size) * pixel_size)
    }

    moving += row.mark(edit map.room(blocks * block_size))
    map.advance(header.width)
  }

  photo.finish()
  map.finish()
  moving
}

fn map_header(header: Header) -> Text { Header { ..header, max_value: 255 }.pgm_text() }

fn Images.map_offset(self, y: Size) -> Size { map_header(@job.header).size + y * @job.header.width }

fn Images.photo_offset(self, y: Size) -> Size {
  @job.header.ppm_text().size + 3 * y * @job.header.row_size()
}
