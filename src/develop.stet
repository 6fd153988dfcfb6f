// Combines four shots' files, and saves the photo and the map.

import io
import ./combine
import ./draft { Draft, with_draft }
import ./fallback
import ./netpbm { Header }
import ./samples
import ./shifts { Shift }
import ./shot_file { BadShot, ShotFile }
import ./weave { Pattern }

// `shots` are in the order of `Shift.all`.
pub data Request { shots: List<Path>, photo: Path, map: Path, pattern: Pattern, threshold: u16? }
  where shots.size == 4

// `moving` counts the pixels that were estimated because of movement.
pub data Summary { header: Header, threshold: u16, moving: Int }

// Two of the names in a request lead to one file.
pub data SameFile { first: Text, second: Text }

pub SameFile is Shown {
  fn text(self) -> Text { "{@first} and {@second} are the same file" }
}

// Smaller chunks take longer to write, and larger ones only take more memory.
const photo_chunk = 128 * 1024
const map_chunk = 64 * 1024

const same_outputs = SameFile { first: "the photo", second: "the map" }

pub fn run(request: Request) -> Summary {
  check_separate_files(request)

  var shots = request.shots.map(path => shot_file.open(path))
  header = shared_header(shots)
  threshold = request.threshold else header.max_value / 50
  job = combine.Job {
    width: header.width,
    height: header.height,
    pattern: request.pattern,
    threshold,
  }

  var moving = 0
  with_draft(request.map, map => {
    with_draft(request.photo, photo => {
      moving = write_images(job, header, edit shots, photo, map)

      // Both files have to be on the disk before either replaces an old one, or a full disk could
      // leave a new photo beside an old map.
      map.sync()
      photo.commit()
    })

    // A link to a new photo, or its name in another case, can only be recognized now that it
    // exists.
    if io.is_same_file(request.photo, request.map) { fail same_outputs }
    map.commit()
  })

  Summary { header, threshold, moving }
}

// One file under two shifts is a repeated shot, and an output mustn't replace a shot or the other.
fn check_separate_files(request: Request) {
  paths = request.shots + [request.photo, request.map]
  roles = Shift.all.map(shift => "shot {shift}") + ["the photo", "the map"]
  for later in 1..paths.size {
    for earlier in 0..later {
      if io.is_same_file(paths[earlier], paths[later]) {
        fail SameFile { first: roles[earlier], second: roles[later] }
      }
    }
  }

  // Unlike `is_same_file`, this sees two names for a file that's yet to be made.
  if io.is_within(request.photo, request.map) and io.is_within(request.map, request.photo) {
    fail same_outputs
  }
}

fn shared_header(shots: [ShotFile]) -> Header {
  require shots.size > 0

  header = shots[0].header
  for shot in shots {
    if shot.header != header {
      fail BadShot { name: shot.name(), reason: "it's {shot.header}, but shot 0,0 is {header}" }
    }
  }

  header
}

// Returns how many pixels were estimated because of movement.
fn write_images(
  job: combine.Job,
  header: Header,
  edit shots: [ShotFile],
  photo_draft: Draft,
  map_draft: Draft,
) -> Int {
  var photo = photo_draft.section(0, photo_chunk), map = map_draft.section(0, map_chunk)
  photo.add(header.ppm_text())
  map.add(Header { ..header, max_value: 255 }.pgm_text())

  var moving = 0
  combine.run(
    job,
    (shift, edit row) => shots[Int(shift)].read_row(edit row),
    (colors, grays) => {
      samples.interleave(colors, header.is_wide(), edit photo.room(3 * header.row_size()))
      photo.advance(3 * header.row_size())
      map.add(grays)
      moving += count_moving(grays)
    },
  )

  for edit shot in shots { shot.expect_end() }

  photo.finish()
  map.finish()
  moving
}

simd fn count_moving(grays: [u8]) -> Int { grays.count(gray => gray == fallback.moving) }
