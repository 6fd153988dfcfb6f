// Combines four shots' files, and saves the photo and the map.

import cores
import io
import ./combine { Band }
import ./draft { Draft, with_draft }
import ./netpbm { Header }
import ./samples { block_size }
import ./shifts { Shift }
import ./shot_file { BadShot, ShotFile, StoredShot }
import ./weave { Pattern }

// `shots` are in the order of `Shift.all`.
pub data Request { shots: List<Path>, photo: Path, map: Path, pattern: Pattern, threshold: u16? }
  where shots.size == 4

// `moving` counts the pixels that were estimated because of movement.
pub data Summary { header: Header, threshold: u16, moving: Int }

// Two of the names in a request lead to one file.
pub data SameFile { first: Text, second: Text }

pub SameFile is Shown {
  fn text(self) -> Text { "{@first} and {@second} are the same file" }
}

// Smaller chunks take longer to write, and larger ones only take more memory.
const photo_chunk = 128 * 1024
const map_chunk = 32 * 1024

// A row is painted this many blocks at a time, so that little has to be held beyond a chunk.
const span_blocks = 32

// A file takes one write at a time, and four cores are enough to keep it busy.
const most_bands = 4

// A smaller band wouldn't pay for starting a core.
const least_band_pixels = 1 << 19

const same_outputs = SameFile { first: "the photo", second: "the map" }

pub fn run(request: Request, band_pixels: Int = least_band_pixels) -> Summary {
  require band_pixels > 0

  check_separate_files(request)

  var shots = request.shots.map(path => shot_file.open(path))
  header = shared_header(shots)
  threshold = request.threshold else header.max_value / 50
  job = combine.Job { header, pattern: request.pattern, threshold }

  stored = Shift.all.filter_map(shift => shots[Int(shift)].reopen_stored(request.shots[Int(shift)]))
  var moving = 0
  with_draft(request.map, map => {
    with_draft(request.photo, photo => {
      outputs = Outputs { header, photo, map }
      photo.write_at(0, header.ppm_text())
      map.write_at(0, outputs.map_header())
      moving = if stored.size == shots.size {
        write_in_bands(job, stored, outputs, band_pixels)
      } else {
        write_in_order(job, edit shots, outputs)
      }

      // Both files have to be on the disk before either replaces an old one, or a full disk could
      // leave a new photo beside an old map.
      map.sync()
      photo.commit()
    })

    // A link to a new photo, or its name in another case, can only be recognized now that it
    // exists.
    if io.is_same_file(request.photo, request.map) { fail same_outputs }
    map.commit()
  })

  Summary { header, threshold, moving }
}

// One file under two shifts is a repeated shot, and an output mustn't replace a shot or the other.
fn check_separate_files(request: Request) {
  paths = request.shots + [request.photo, request.map]
  roles = Shift.all.map(shift => "shot {shift}") + ["the photo", "the map"]
  for later in 1..paths.size {
    for earlier in 0..later {
      if io.is_same_file(paths[earlier], paths[later]) {
        fail SameFile { first: roles[earlier], second: roles[later] }
      }
    }
  }

  // Unlike `is_same_file`, this sees two names for a file that's yet to be made.
  if io.is_within(request.photo, request.map) and io.is_within(request.map, request.photo) {
    fail same_outputs
  }
}

fn shared_header(shots: [ShotFile]) -> Header {
  require shots.size > 0

  header = shots[0].header
  for shot in shots {
    if shot.header != header {
      fail BadShot { name: shot.name(), reason: "it's {shot.header}, but shot 0,0 is {header}" }
    }
  }

  header
}

// Each core reads, combines and writes a band of its own. Returns how many pixels were estimated
// because of movement.
fn write_in_bands(
  job: combine.Job,
  shots: [StoredShot],
  outputs: Outputs,
  band_pixels: Int,
) -> Int {
  outputs.photo.reserve(outputs.photo_offset(job.header.height))
  outputs.map.reserve(outputs.map_offset(job.header.height))

  count = min(
    (job.header.width * job.header.height).ceil_div(band_pixels),
    min(cores.count(), most_bands),
  )
  bands = combine.bands(job.header.height, count)
  if bands is [whole] { return write_stored_band(job, whole, shots, outputs) }

  // The runtime starts a draft on its way to the disk as it's written, but only from a core that
  // has no other task. Otherwise that all waits for the last sync, and a run takes half as long
  // again. So core 0 takes no band, and a failure is handed back as a value, as cores that may
  // fail, like those of `cores.map`, each get a task that watches for it.
  with Outcomes = OutcomeList { outcomes: bands.map(_ => Outcome.written(0)) } {
    cores.each(bands.size + 1, core => {
      if core == 0 { return }
      outcome = Outcome.written(write_stored_band(job, bands[core - 1], shots, outputs)) catch e {
        match e {
          BadShot(refusal) => Outcome.refused(refusal)
          io.Error(error) => Outcome.failed(error)
        }
      }

      Outcomes.set(core - 1, outcome)
    })

    // Going from the top gives the failure that reading in order would have met first.
    Outcomes.all().sum(outcome => match outcome {
      :written(moving) => moving
      :refused(refusal) => fail refusal
      :failed(error) => fail error
    })
  }
}

// How a band ended.
type Outcome = written(moving: Int) | refused(BadShot) | failed(io.Error)
type OutcomeList { outcomes: List<Outcome> }

locked port Outcomes = OutcomeList { set, all }

fn OutcomeList.set(edit self, band: Size, take outcome: Outcome) { @outcomes[band] = outcome }
fn OutcomeList.all(self) -> List<Outcome> { @outcomes }

fn write_stored_band(job: combine.Job, band: Band, shots: [StoredShot], outputs: Outputs) -> Int {
  var cursors = shots.map(shot => shot.cursor_at(band.first_row_read()))
  write_band(job, band, outputs, (shift, edit row) => {
    shots[Int(shift)].read_row(edit cursors[Int(shift)], edit row)
  })
}

// For shots that can only be read from the top, and may not be as long as they should.
fn write_in_order(job: combine.Job, edit shots: [ShotFile], outputs: Outputs) -> Int {
  whole = Band { start: 0, end: job.header.height }
  moving =
    write_band(job, whole, outputs, (shift, edit row) => shots[Int(shift)].read_row(edit row))
  for edit shot in shots { shot.expect_end() }
  moving
}

type Outputs { header: Header, photo: read Draft, map: read Draft }

fn Outputs.map_header(self) -> Text { Header { ..@header, max_value: 255 }.pgm_text() }
fn Outputs.map_offset(self, y: Size) -> Size { @map_header().size + y * @header.width }

fn Outputs.photo_offset(self, y: Size) -> Size {
  @header.ppm_text().size + 3 * y * @header.row_size()
}

fn write_band<E>(
  job: combine.Job,
  band: Band,
  outputs: Outputs,
  read_row: fn(Shift, edit [u8]) fails E | io.Error,
) -> Int {
  header = outputs.header
  blocks = samples.block_count(header.width)
  pixel_size = 3 * samples.sample_size(header.is_wide())
  span_size = span_blocks * block_size * pixel_size
  var photo = outputs.photo.section(outputs.photo_offset(band.start), photo_chunk, span_size)
  var map = outputs.map.section(outputs.map_offset(band.start), map_chunk, blocks * block_size)

  var moving = 0
  combine.run(job, band, read_row, row => {
    // Whatever a row's last block has past its end is overwritten by the next row.
    for first in 0..blocks by span_blocks {
      count = min(span_blocks, blocks - first)
      row.paint(first, count, edit photo.room(count * block_size * pixel_size))
      photo.advance(min(count * block_size, header.width - first * block_size) * pixel_size)
    }

    moving += row.mark(edit map.room(blocks * block_size))
    map.advance(header.width)
  })

  photo.finish()
  map.finish()
  moving
}
