// Combines four shots' files, and saves the photo and the map.

import io
import ./combine
import ./draft { Draft, with_draft }
import ./file_names { same_outputs }
import ./findings { Findings }
import ./images { Images }
import ./movement { TooMuchMoved }
import ./netpbm { Header }
import ./shot_set { ShotSet }
import ./tally { Percent }
import ./thresholds { Threshold }
import ./twins
import ./weave { Pattern }

// `shots` are in the order of `Shift.all`.
pub data Request {
  shots: List<Path>,
  photo: Path,
  map: Path,
  pattern: Pattern,
  threshold: Threshold?,
  max_moved: Percent?,
} where shots.size == 4

// `moving` counts the pixels that were estimated because of movement.
pub data Summary { header: Header, threshold: Threshold, moving: Int }

// The shots have no default threshold, and none was given.
pub data NeedsThreshold {}

pub NeedsThreshold is Shown {
  fn text(self) -> Text {
    "--threshold is required when the shots' maximum is 65535: "
      + "try 81 for a 12-bit sensor, 327 for 14 bits or 1310 for 16"
  }
}

// A run failed after it had tried to put the photo in place, or the map, or both.
pub data MaybeSaved { cause: Text, photo: Bool, map: Bool } where photo or map

pub MaybeSaved is Shown {
  fn text(self) -> Text {
    var warnings = List<Text>()
    if @photo { warnings.push("the photo may have been saved") }
    if @map { warnings.push("the map may have been saved") }
    "{@cause} ({warnings.join(", and ")})"
  }
}

// Whether the shots have this header, and writing their rows found this many moving pixels.
spec fn was_counted(moving: Int, header: Header) -> Bool {
  (any shot_set.shared_header(_) returned shared { shared == header })
    and any write_rows(_, _, _) returned found { found.counted == moving }
}

spec fn was_within(limit: Percent?) -> Bool {
  any shot_set.shared_header(_) returned header {
    any write_rows(_, _, _) returned found {
      not movement.is_too_much(found.counted, header, limit)
    }
  }
}

pub fn run(request: Request, band_pixels: Int = combine.least_band_pixels) -> Summary {
  require band_pixels > 0

  // No old output is replaced until the names have been checked and all the rows are written.
  claim before Draft.commit(_, _) {
    file_names.check returned _
      and (Images.write_in_bands returned _ or Images.write_in_order returned _)
  }

  // Nor if two shots were found to be twins.
  claim before Draft.commit(_, _) {
    any write_rows(_, _, _) returned found { found.twins.is_empty() }
  }

  // A set that's accepted is within its limit.
  claim if succeeds {
    was_counted(result.moving, result.header)
      and not movement.is_too_much(result.moving, result.header, request.max_moved)
  }

  // One that's refused for movement is over its limit, has no copy and is given its own numbers.
  claim if fails TooMuchMoved { moving, covered, .. } {
    twins.check_none returned _ and any shot_set.shared_header(_) returned header {
      was_counted(moving, header)
        and covered == (header.width - 1) * (header.height - 1)
        and movement.is_too_much(moving, header, request.max_moved)
    }
  }

  // One that's over its limit saves at most one file, and only where it found none.
  claim before Draft.commit(_, _) {
    was_within(request.max_moved) or (Draft.commit never called and last io.exists returned false)
  }

  // Any other failure warns that an output may have been saved just if one may have.
  claim if fails and not fails TooMuchMoved { (fails MaybeSaved) == (Disk.publish called) }

  var shots = shot_set.open(request.shots, outputs: [request.photo, request.map])
  header = shots.header
  threshold = request.threshold else default_threshold(header)
  job = combine.Job { header, pattern: request.pattern, threshold }

  // The map's draft is held until both outputs are in place, so no other run can come between them.
  var moving = 0, is_refused = false, is_photo_tried = false, is_map_tried = false
  with_draft(request.map, map => {
    with_draft(request.photo, photo => {
      // Both files have to be on the disk before either replaces an old one, or a full disk could
      // leave a new photo beside an old map.
      claim before Draft.commit(_, _) { Disk.sync(map.file()) returned :done }

      // Nor may the map be one that can't be replaced.
      claim before Draft.commit(_, _) { Draft.check_replaceable(map) returned _ }

      // A set that's over its limit gets no photo.
      claim before Draft.commit(_, _) {
        any write_rows(_, _, _) returned found {
          not movement.is_too_much(found.counted, header, request.max_moved)
        }
      }

      moving = write_rows(Images.begin(job, photo, map), edit shots, band_pixels).counted
      is_refused = movement.is_too_much(moving, header, request.max_moved)
      map.sync()
      if not is_refused {
        photo.check_replaceable()
        map.check_replaceable()
        photo.commit(edit is_photo_tried)
      }
    })

    if is_refused {
      // Like any refusal, this leaves an earlier map as it was.
      is_map_saved = map.commit_if_new(edit is_map_tried)
      check_separate_outputs(request)
      fail TooMuchMoved { moving, covered: movement.covered_points(header), is_map_saved }
    }

    check_separate_outputs(request)
    map.commit(edit is_map_tried)
  }) catch e {
    if e is TooMuchMoved(_) or not (is_photo_tried or is_map_tried) { fail e }
    fail MaybeSaved { cause: "{e}", photo: is_photo_tried, map: is_map_tried }
  }

  Summary { header, threshold, moving }
}

// 12-bit and 14-bit data is often saved with a maximum of 65535, so that says nothing of its range.
fn default_threshold(header: Header) -> Threshold {
  if header.max_value == 65_535 { fail NeedsThreshold {} }
  :plain(header.max_value / 50)
}

fn write_rows(output: Images, edit shots: ShotSet, band_pixels: Int) -> Findings<Int> {
  shots.scan(
    in_bands: stored => output.write_in_bands(stored, band_pixels),
    in_order: (edit streams) => output.write_in_order(edit streams),
  )
}

// A disk may take two spellings for one name, which can only be seen once that file exists.
fn check_separate_outputs(request: Request) {
  if io.is_same_file(request.photo, request.map) { fail same_outputs }
}
