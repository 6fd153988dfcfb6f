// Combines four shots' files, and saves the photo and the map.

import file_details
import file_trees
import io
import ./combine
import ./draft { Draft, with_draft }
import ./images { Findings, Images }
import ./netpbm { Header }
import ./shifts { Shift }
import ./shot_file { BadShot, ShotFile }
import ./thresholds { Threshold }
import ./twins
import ./weave { Pattern }

// `shots` are in the order of `Shift.all`.
pub data Request {
  shots: List<Path>,
  photo: Path,
  map: Path,
  pattern: Pattern,
  threshold: Threshold?,
} where shots.size == 4

// `moving` counts the pixels that were estimated because of movement.
pub data Summary { header: Header, threshold: Threshold, moving: Int }

// Two of the names in a request lead to one file.
pub data SameFile { first: Text, second: Text }

pub SameFile is Shown {
  fn text(self) -> Text { "{@first} and {@second} are the same file" }
}

// A shot or an output has a name of the kind that's kept for drafts.
pub data DraftName { name: Text }

pub DraftName is Shown {
  fn text(self) -> Text {
    "\"{@name}\": it's named like an unfinished save, so rename it"
  }
}

// The shots have no default threshold, and none was given.
pub data NeedsThreshold {}

pub NeedsThreshold is Shown {
  fn text(self) -> Text {
    "--threshold is required when the shots' maximum is 65535: "
      + "try 81 for a 12-bit sensor, 327 for 14 bits or 1310 for 16"
  }
}

// A smaller band wouldn't pay for starting a core.
const least_band_pixels = 1 << 19

const same_outputs = SameFile { first: "the photo", second: "the map" }

pub fn run(request: Request, band_pixels: Int = least_band_pixels) -> Summary {
  require band_pixels > 0

  // No old output is replaced until the names have been checked and all the rows are written.
  claim before Draft.commit(_) {
    check_separate_files returned _
      and (Images.write_in_bands returned _ or Images.write_in_order returned _)
  }

  // Nor if two shots were found to be twins.
  claim before Draft.commit(_) {
    any write_rows(_, _, _) returned found { found.twins.is_empty() }
  }

  check_separate_files(request)

  var shots = request.shots.map(path => shot_file.open(path))
  header = shared_header(shots)
  threshold = request.threshold else default_threshold(header)
  job = combine.Job { header, pattern: request.pattern, threshold }

  // The map's draft is held until both outputs are in place, so no other run can come between them.
  var moving = 0
  with_draft(request.map, map => {
    with_draft(request.photo, photo => {
      // Both files have to be on the disk before either replaces an old one, or a full disk could
      // leave a new photo beside an old map.
      claim before Draft.commit(_) { Disk.sync(map.file()) returned :done }

      found = write_rows(Images.begin(job, photo, map), edit shots, band_pixels) catch e {
        check_unchanged(shots)  // A shot that's being overwritten can look damaged or busy.
        fail e
      }

      check_unchanged(shots)
      twins.check_none(found.twins)
      moving = found.moving
      map.sync()
      photo.commit()
    })

    // A disk may take two spellings for one name, which can only be seen now that the photo exists.
    if io.is_same_file(request.photo, request.map) { fail same_outputs }
    map.commit()
  })

  Summary { header, threshold, moving }
}

// 12-bit and 14-bit data is often saved with a maximum of 65535, so that says nothing of its range.
fn default_threshold(header: Header) -> Threshold {
  if header.max_value == 65_535 { fail NeedsThreshold {} }
  :plain(header.max_value / 50)
}

fn write_rows(output: Images, edit shots: [ShotFile], band_pixels: Int) -> Findings {
  stored = shots.filter_map(shot => shot.as_stored())
  if stored.size == shots.size {
    output.write_in_bands(stored, band_pixels)
  } else {
    output.write_in_order(edit shots)
  }
}

fn check_unchanged(shots: [ShotFile]) {
  for shot in shots { shot.check_unchanged() }
}

// One file under two shifts is a repeated shot, and an output or its draft mustn't replace a shot
// or the other output.
fn check_separate_files(request: Request) {
  paths = request.shots + [request.photo, request.map]
  roles = Shift.all.map(shift => "shot {shift}") + ["the photo", "the map"]
  for later in 1..paths.size {
    for earlier in 0..later {
      if io.is_same_file(paths[earlier], paths[later]) {
        fail SameFile { first: roles[earlier], second: roles[later] }
      }
    }
  }

  // Unlike `is_same_file`, this sees two names for a file that's yet to be made.
  (photo, map) = (file_details.resolve_link(request.photo), file_details.resolve_link(request.map))
  if io.is_within(photo, map) and io.is_within(map, photo) { fail same_outputs }

  for path in request.shots + [photo, map] { check_not_a_draft(path) }
}

// Saving an output removes any draft of it that a killed run left, and knows one only by its name.
fn check_not_a_draft(path: Path) {
  // A pipe or a missing file has no real path, and a folder above the file may be closed to us.
  real = io.real_path(path) catch io.Error { reason: :missing | :denied, .. } { path.display() }
  if file_trees.is_unfinished(real.cut_last('/').1 else real) {
    fail DraftName { name: path.display() }
  }
}

fn shared_header(shots: [ShotFile]) -> Header {
  require shots.size > 0

  header = shots[0].header
  for shot in shots {
    if shot.header != header {
      fail BadShot { name: shot.name(), reason: "it's {shot.header}, but shot 0,0 is {header}" }
    }
  }

  header
}
