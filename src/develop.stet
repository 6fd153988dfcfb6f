// Combines four shots' files, and saves the photo and the map.

import io
import ./combine
import ./draft { Draft }
import ./file_names
import ./findings { Findings }
import ./images { Images }
import ./movement { TooMuchMoved }
import ./netpbm { Header }
import ./outputs { MaybeSaved, Outputs }
import ./percent { Percent }
import ./shot_set { ShotSet }
import ./side_by_side
import ./thresholds { Threshold }
import ./twins
import ./weave { Pattern }

// `shots` are in the order of `Shift.all`.
pub data Request {
  shots: List<Path>,
  photo: Path,
  map: Path,
  pattern: Pattern,
  threshold: Threshold?,
  max_moved: Percent?,
} where shots.size == 4

// `moving` counts the pixels that were estimated because of movement.
pub data Summary { header: Header, threshold: Threshold, moving: Int }

// The shots have no default threshold, and none was given.
pub data NeedsThreshold {}

pub NeedsThreshold is Shown {
  fn text(self) -> Text {
    "--threshold is required when the shots' maximum is 65535: "
      + "try 81 for a 12-bit sensor, 327 for 14 bits or 1310 for 16"
  }
}

// Whether the shots have this header, and writing their rows found this many moving pixels.
spec fn was_counted(moving: Int, header: Header) -> Bool {
  (any side_by_side.shared_header(_, _) returned shared { shared == header })
    and any write_rows(_, _, _) returned found { found.counted == moving }
}

spec fn was_within(limit: Percent?) -> Bool {
  any side_by_side.shared_header(_, _) returned header {
    any write_rows(_, _, _) returned found {
      not movement.is_too_much(found.counted, header, limit)
    }
  }
}

spec fn is_the_map(saved: Draft) -> Bool {
  any Outputs.open(_, _) returned outputs { saved.file() == outputs.map.file() }
}

pub fn run(request: Request, band_pixels: Int = combine.least_band_pixels) -> Summary {
  require band_pixels > 0

  // No old output is replaced until the names have been checked, all the rows are written and no
  // two shots were found to be twins.
  claim before Draft.commit(_, _) {
    file_names.check returned _
      and (Images.write_in_bands returned _ or Images.write_in_order returned _)
      and any write_rows(_, _, _) returned found { found.twins.is_empty() }
  }

  // A set that's accepted is within its limit.
  claim if succeeds {
    was_counted(result.moving, result.header)
      and not movement.is_too_much(result.moving, result.header, request.max_moved)
  }

  // One that's refused for movement is over its limit, has no copy and is given its own numbers.
  claim if fails TooMuchMoved { moving, covered, .. } {
    twins.check_none returned _ and any side_by_side.shared_header(_, _) returned header {
      was_counted(moving, header)
        and covered == (header.width - 1) * (header.height - 1)
        and movement.is_too_much(moving, header, request.max_moved)
    }
  }

  // One that's over its limit gets no photo. It saves at most its map, and only where it found
  // none.
  claim before Draft.commit(saved, _) {
    was_within(request.max_moved)
      or (is_the_map(saved) and Draft.commit never called and last io.exists returned false)
  }

  // Any other failure warns that an output may have been saved just if one may have.
  claim if fails and not fails TooMuchMoved { (fails MaybeSaved) == (Disk.publish called) }

  var shots = shot_set.open(request.shots, outputs: [request.photo, request.map])
  header = shots.header()
  threshold = request.threshold else default_threshold(header)
  job = combine.Job { header, pattern: request.pattern, threshold }

  outputs = Outputs.open(request.photo, request.map)
  images = Images.begin(job, outputs.photo, outputs.map)
  moving = write_rows(images, edit shots, band_pixels).counted
  if movement.is_too_much(moving, header, request.max_moved) {
    is_map_saved = outputs.save_map_if_new()
    fail TooMuchMoved { moving, covered: movement.covered_points(header), is_map_saved }
  }

  outputs.save_both()
  Summary { header, threshold, moving }
}

// 12-bit and 14-bit data is often saved with a maximum of 65535, so that says nothing of its range.
fn default_threshold(header: Header) -> Threshold {
  if header.max_value == 65_535 { fail NeedsThreshold {} }
  :plain(header.max_value / 50)
}

fn write_rows(output: Images, edit shots: ShotSet, band_pixels: Int) -> Findings<Int> {
  shots.scan(
    in_bands: stored => output.write_in_bands(stored, band_pixels),
    in_order: (edit files) => output.write_in_order(edit files),
  )
}
