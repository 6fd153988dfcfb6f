// Reads a still set's files, and measures a threshold curve from them.

import cores
import ./combine { Band }
import ./curve_rules
import ./netpbm { Header }
import ./recent { Recent, were_read }
import ./rules { Shots }
import ./samples { block_size }
import ./shifts { Shift }
import ./shot_file { ShotFiles, StoredShot }
import ./shot_set
import ./tally { Percent, Point, Tally }
import ./thresholds { Curve }
import ./twins { Pair }
import ./weave { Pattern, Readings }

// `shots` are in the order of `Shift.all`.
pub data Request { shots: List<Path>, pattern: Pattern, black: u16, flicker: Percent }
  where shots.size == 4

// A set's noise is over half of `max_value`, so its curve would hide the movement in later sets.
pub data NotStill { max_value: u16 }

pub NotStill is Shown {
  fn text(self) -> Text {
    "the set is not still enough to measure: its noise is over half of its maximum of {@max_value}"
  }
}

data Job { header: Header, pattern: Pattern, black: u16 }

// What some rows showed. `twins` are the shots that have the same samples in all of them.
data Findings { tally: Tally, twins: List<Pair> = copy Pair.all }

spec fn Job.is_for(self, shots: Shots) -> Bool {
  shots.job.header == @header and shots.job.pattern == @pattern
}

// Whether these are what the rules give for the rows of `shots` from `start` up to `end`.
spec fn Findings.are_of(self, shots: Shots, start: Int, end: Int) -> Bool {
  @tally.points == shots.points(start, end) and every pair: Pair {
    @twins.has(pair) == shots.agree(pair.first, pair.second, start, end)
  }
}

// Whether a group that remains of the points that were read has a noise of more than half of the
// shots' maximum, or else whether none has.
spec fn was_found(is_noisy: Bool) -> Bool {
  any shot_set.shared_header(_) returned header {
    any Job.read_rows(_, _, _) returned found {
      is_noisy
        == (2 * curve_rules.noise(found.tally.points, found.tally.black, 13) > header.max_value)
    }
  }
}

pub fn run(request: Request, band_pixels: Int = combine.least_band_pixels) -> Curve {
  require band_pixels > 0
  claim never uses files except [files.read]

  // A set that's measured has no group whose noise is more than half of its maximum.
  claim if succeeds { was_found(is_noisy: false) }

  // So unless flicker is allowed for, its curve sees a change of over half of the range.
  claim if succeeds and request.flicker == 0 {
    any shot_set.shared_header(_) returned header {
      every knot in result.knots { 2 * knot.limit <= header.max_value }
    }
  }

  // One that's refused as not still has such a group, and has no copy.
  claim if fails NotStill(_) { was_found(is_noisy: true) and twins.check_none returned _ }

  var shots = shot_set.open(request.shots)
  header = shots.header
  job = Job { header, pattern: request.pattern, black: request.black }
  found = job.read_rows(edit shots.files, band_pixels) catch e {
    // A shot that's being overwritten can look damaged or busy.
    shot_set.check_unchanged(shots.files.all)
    fail e
  }

  shot_set.check_unchanged(shots.files.all)
  twins.check_none(found.twins)
  if 2 * found.tally.noise() > header.max_value { fail NotStill { max_value: header.max_value } }
  found.tally.curve(request.flicker)
}

fn Job.read_rows(self, edit shots: ShotFiles, band_pixels: Int) -> Findings {
  stored = shots.all.filter_map(shot => shot.as_stored())
  if stored.size == shots.all.size { return @read_in_bands(stored, band_pixels) }

  whole = Band { start: 0, end: @header.height }
  found = @read_band(whole, (shift, y, edit row) => shots.read_row(Int(shift), y, edit row))
  shots.expect_ends()
  found
}

// A fold that's in order waits for the bands above a failure, so the fault nearest the top is
// reported. `cores.map` would cancel them.
fn Job.read_in_bands(self, shots: [StoredShot], band_pixels: Int) -> Findings {
  cores.fold(
    combine.bands_for(@header, band_pixels, cores.count()),
    :in_order,
    Findings { tally: Tally(@black) },
    band => @read_stored_band(band, shots),
    (edit sum, take found) => sum.join(found),
  )
}

fn Findings.join(edit self, other: Findings) {
  claim @tally.points == (old self).tally.points + other.tally.points
  claim every pair: Pair {
    @twins.has(pair) == ((old self).twins.has(pair) and other.twins.has(pair))
  }

  @tally.join(other.tally)
  @twins.retain(pair => other.twins.has(pair))
}

fn Job.read_stored_band(self, band: Band, shots: [StoredShot]) -> Findings {
  var batches = shots.map(_ => shot_file.Batch())
  @read_band(band, (shift, y, edit row) => {
    shots[Int(shift)].read_row(y, edit batches[Int(shift)], edit row)
  })
}

fn Job.read_band<E>(self, band: Band, read_row: fn(Shift, Size, edit [u8]) fails E) -> Findings {
  require band.end <= @header.height
  claim every shots: Shots {
    if succeeds and @is_for(shots) and were_read(shots) {
      result.are_of(shots, band.start, band.end)
    }
  }

  // The shots that were moved down saw the band's first row with the row above it.
  var rows = Recent.new(@header), found = Findings { tally: Tally(@black) }
  if band.start > 0 { load_all(edit rows, band.start - 1, read_row) }

  for y in band.start..band.end {
    invariant rows.fits(@header)
    invariant every shots: Shots {
      if @is_for(shots) and were_read(shots) {
        found.are_of(shots, band.start, y) and (y == 0 or has_all(rows, shots, y - 1))
      }
    }

    load_all(edit rows, y, read_row)
    found.twins.retain(pair => have_same_row(rows, pair, y))
    if y > 0 { add_row(rows.readings(@pattern, y), edit found.tally) }
  }

  found
}

spec fn has_all(rows: Recent, shots: Shots, y: Int) -> Bool {
  every shift: Shift { rows.has(shots, shift, y) }
}

fn load_all<E>(edit rows: Recent, y: Size, read_row: fn(Shift, Size, edit [u8]) fails E) {
  claim every header: Header {
    if (old rows).fits(header) { rows.fits(header) }
  }

  claim every shots: Shots {
    if succeeds and were_read(shots) and (old rows).fits(shots.job.header) {
      has_all(rows, shots, y) and has_all(rows, shots, y - 1) == has_all(old rows, shots, y - 1)
    }
  }

  rows.load(:home, y, read_row)
  rows.load(:right, y, read_row)
  rows.load(:down, y, read_row)
  rows.load(:diagonal, y, read_row)
}

fn have_same_row(rows: Recent, pair: Pair, y: Size) -> Bool {
  claim every shots: Shots {
    if rows.fits(shots.job.header) and has_all(rows, shots, y) {
      result == shots.agree_in_row(pair.first, pair.second, y)
    }
  }

  rows.row(pair.first, y).has_same_samples(rows.row(pair.second, y))
}

// Column 0 is left out, as the shifted shots don't cover it.
simd fn add_row(readings: Readings, edit counts: Tally) {
  claim every shots: Shots {
    if are_from(readings, shots) {
      counts.points == (old counts).points + shots.row_points(readings.y, shots.job.header.width)
    }
  }

  width = readings.level.straight.width
  for number in 0..samples.block_count(width) {
    invariant every shots: Shots {
      if are_from(readings, shots) {
        counts.points
          == (old counts).points + shots.row_points(readings.y, min(block_size * number, width))
      }
    }

    (levels, differences) = readings.greens(number)
    first = block_size * number
    for x in max(first, 1)..min(first + block_size, width) {
      invariant every shots: Shots {
        if are_from(readings, shots) {
          counts.points == (old counts).points + shots.row_points(readings.y, x)
        }
      }

      point = Point { level: levels[x - first], difference: differences[x - first] }
      counts.add(point)
      prove every shots: Shots {
        if are_from(readings, shots) { point == shots.point(x, readings.y) }
      } by {
        combine.readings_agree(readings, shots)
      }
    }
  }
}

spec fn are_from(readings: Readings, shots: Shots) -> Bool {
  combine.are_readings_of(readings, shots)
    and readings.level.straight.width == shots.job.header.width
}
