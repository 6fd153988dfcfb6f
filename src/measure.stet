// Reads a still set's files, and measures a threshold curve from them.

import cores
import ./combine { Band }
import ./curve_rules
import ./findings { Findings }
import ./netpbm { Header }
import ./percent { Percent }
import ./recent { Recent, were_read }
import ./rules { Shots }
import ./samples { block_size }
import ./shifts { Shift }
import ./shot_set { ShotSet }
import ./side_by_side
import ./stored_shot { BandReader, StoredShot }
import ./tally { Point, Tally }
import ./thresholds { Curve }
import ./twins { Pair }
import ./weave { Pattern, Readings }

// `shots` are in the order of `Shift.all`.
pub data Request { shots: List<Path>, pattern: Pattern, black: u16, flicker: Percent }
  where shots.size == 4

// A set's noise is over half of `max_value`, so its curve would hide the movement in later sets.
pub data NotStill { max_value: u16 }

pub NotStill is Shown {
  fn text(self) -> Text {
    "the set is not still enough to measure: its noise is over half of its maximum of {@max_value}"
  }
}

// Tallies the points of a set's rows.
data Survey { header: Header, pattern: Pattern, black: u16 }

spec fn Survey.is_for(self, shots: Shots) -> Bool {
  shots.job.header == @header and shots.job.pattern == @pattern
}

// Whether `found` is what the rules give for the rows of `shots` from `start` up to `end`.
spec fn is_found_in(found: Findings<Tally>, shots: Shots, start: Int, end: Int) -> Bool {
  found.counted.points == shots.points(start, end) and found.has_twins_of(shots, start, end)
}

// Whether a group that remains of these points has a noise of more than half of the maximum.
spec fn is_too_noisy(counts: Tally, header: Header) -> Bool {
  2 * curve_rules.noise(counts.points, counts.black, curve_rules.group_count) > header.max_value
}

spec fn was_set_still() -> Bool {
  any side_by_side.shared_header(_, _) returned header {
    any Survey.read_rows(_, _, _) returned found { not is_too_noisy(found.counted, header) }
  }
}

spec fn was_set_too_noisy() -> Bool {
  any side_by_side.shared_header(_, _) returned header {
    any Survey.read_rows(_, _, _) returned found { is_too_noisy(found.counted, header) }
  }
}

pub fn run(request: Request, band_pixels: Int = combine.least_band_pixels) -> Curve {
  require band_pixels > 0
  claim never uses files except [files.read]

  // A set that's measured has no group whose noise is more than half of its maximum.
  claim if succeeds { was_set_still() }

  // So unless flicker is allowed for, its curve sees a change of over half of the range.
  claim if succeeds and request.flicker == 0 {
    any side_by_side.shared_header(_, _) returned header {
      every knot in result.knots { 2 * knot.limit <= header.max_value }
    }
  }

  // One that's refused as not still has such a group, and has no copy.
  claim if fails NotStill(_) { was_set_too_noisy() and twins.check_none returned _ }

  var shots = shot_set.open(request.shots)
  header = shots.header()
  survey = Survey { header, pattern: request.pattern, black: request.black }
  counts = survey.read_rows(edit shots, band_pixels).counted
  if 2 * counts.noise() > header.max_value { fail NotStill { max_value: header.max_value } }
  counts.curve(request.flicker)
}

fn Survey.read_rows(self, edit shots: ShotSet, band_pixels: Int) -> Findings<Tally> {
  shots.scan(in_bands: stored => @read_in_bands(stored, band_pixels), in_order: (edit files) => {
    whole = Band.whole(@header)
    @read_band(whole, (shift, y, edit row) => files.read_row(shift, y, edit row))
  })
}

// A fold that's in order waits for the bands above a failure, so the fault nearest the top is
// reported. `cores.map` would cancel them.
fn Survey.read_in_bands(self, shots: [StoredShot], band_pixels: Int) -> Findings<Tally> {
  cores.fold(
    combine.bands_for(@header, band_pixels, cores.count()),
    :in_order,
    Findings { counted: Tally(@black) },
    band => {
      var reader = BandReader(shots)
      @read_band(band, (shift, y, edit row) => reader.read_row(shift, y, edit row))
    },
    (edit sum, take found) => join(edit sum, found),
  )
}

fn join(edit sum: Findings<Tally>, other: Findings<Tally>) {
  claim sum.counted.points == (old sum).counted.points + other.counted.points
  claim every pair: Pair {
    sum.twins.has(pair) == ((old sum).twins.has(pair) and other.twins.has(pair))
  }

  sum.counted.join(other.counted)
  sum.twins.retain(pair => other.twins.has(pair))
}

fn Survey.read_band<E>(
  self,
  band: Band,
  read_row: fn(Shift, Size, edit [u8]) fails E,
) -> Findings<Tally> {
  require band.end <= @header.height
  claim every shots: Shots {
    if succeeds and @is_for(shots) and were_read(shots) {
      is_found_in(result, shots, band.start, band.end)
    }
  }

  // The shots that were moved down saw the band's first row with the row above it.
  var rows = Recent.new(@header), found = Findings { counted: Tally(@black) }
  if band.start > 0 { load_all(edit rows, band.start - 1, read_row) }

  for y in band.start..band.end {
    invariant rows.fits(@header)
    invariant every shots: Shots {
      if @is_for(shots) and were_read(shots) {
        is_found_in(found, shots, band.start, y) and (y == 0 or rows.has_all(shots, y - 1))
      }
    }

    load_all(edit rows, y, read_row)
    found.compare_row(rows, y)
    if y > 0 { add_row(rows.readings(@pattern, y), edit found.counted) }
  }

  found
}

fn load_all<E>(edit rows: Recent, y: Size, read_row: fn(Shift, Size, edit [u8]) fails E) {
  claim every header: Header {
    if (old rows).fits(header) { rows.fits(header) }
  }

  claim every shots: Shots {
    if succeeds and were_read(shots) and (old rows).fits(shots.job.header) {
      rows.has_all(shots, y) and rows.has_all(shots, y - 1) == (old rows).has_all(shots, y - 1)
    }
  }

  rows.load(:home, y, read_row)
  rows.load(:right, y, read_row)
  rows.load(:down, y, read_row)
  rows.load(:diagonal, y, read_row)
}

// Column 0 is left out, as the shifted shots don't cover it.
simd fn add_row(readings: Readings, edit counts: Tally) {
  claim every shots: Shots {
    if are_from(readings, shots) {
      counts.points == (old counts).points + shots.row_points(readings.y, shots.job.header.width)
    }
  }

  width = readings.unlowered.straight.width
  for number in 0..samples.block_count(width) {
    invariant every shots: Shots {
      if are_from(readings, shots) {
        counts.points
          == (old counts).points + shots.row_points(readings.y, min(block_size * number, width))
      }
    }

    (levels, differences) = readings.greens(number)
    first = block_size * number
    for x in max(first, 1)..min(first + block_size, width) {
      invariant every shots: Shots {
        if are_from(readings, shots) {
          counts.points == (old counts).points + shots.row_points(readings.y, x)
        }
      }

      point = Point { level: levels[x - first], difference: differences[x - first] }
      counts.add(point)
      prove every shots: Shots {
        if are_from(readings, shots) { point == shots.point(x, readings.y) }
      } by {
        combine.readings_agree(readings, shots)
      }
    }
  }
}

spec fn are_from(readings: Readings, shots: Shots) -> Bool {
  combine.are_readings_of(readings, shots)
    and readings.unlowered.straight.width == shots.job.header.width
}
