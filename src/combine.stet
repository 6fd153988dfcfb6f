// Streams four shots into a photo and a map. It holds only the last two or three rows of each, so
// its memory depends only on the width, and they stay in the processor's cache between loops.

part proofs/combine

import ./fallback { MovedRows, Window }
import ./netpbm { Header, Side }
import ./recent { Recent, were_read }
import ./rules { Shots }
import ./samples { BlockNumber, Colors, Mask, block_size, has_column }
import ./shifts { Shift }
import ./thresholds { Threshold }
import ./weave { Filter, Pattern, Readings }

pub data Job { header: Header, pattern: Pattern, threshold: Threshold }

pub fn Job.map_header(self) -> Header { Header { ..@header, max_value: 255 } }

// The rows of the photo from `start` up to `end`.
pub data Band { start: Size, end: Size } where start < end

pub fn Band.whole(header: Header) -> Band { Band { start: 0, end: header.height } }

// A smaller band wouldn't pay for starting a core.
pub const least_band_pixels = 1 << 19

// A file takes one write at a time, and four cores are enough to keep it busy.
const most_bands = 4

// A band for each core that's worth starting, of about `band_pixels` or more.
pub fn bands_for(header: Header, band_pixels: Int, core_count: Int) -> List<Band> {
  require band_pixels > 0, core_count > 0

  worth_starting = (header.width * header.height).ceil_div(band_pixels)
  bands(header.height, min(worth_starting, min(core_count, most_bands)))
}

// Divides the photo into at most `count` bands of about the same height.
pub fn bands(height: Side, count: Int) -> List<Band> {
  require count > 0
  claim 1 <= result.size <= count

  // Each band begins where the one above it ends.
  claim result[0].start == 0 and result[result.size - 1].end == height
  claim every k in 1..result.size { result[k].start == result[k - 1].end }

  // No row is left out or given to two bands, and no band reaches below the photo.
  claim every y in 0..height {
    any band in result { band.start <= y < band.end }
  }

  claim every later in 0..result.size {
    every earlier in 0..later { result[earlier].end <= result[later].start }
  }

  claim every band in result { band.end <= height }

  rows = height.ceil_div(count)
  List.filled_by(height.ceil_div(rows), k => Band {
    start: k * rows,
    end: min((k + 1) * rows, height),
  })
}

// A row of the photo that's ready to be written. Nothing has been copied or computed for it except
// which pixels to estimate, so that its colors can go from the shots' bytes straight to the
// photo's.
pub type PhotoRow { readings: Readings, home: Window, estimated: [Mask] }
  where home.here.is_like(readings.unlowered.straight)

// A pixel that's black in the map has its measured color, and any other has the estimate.
spec fn PhotoRow.sample(self, x: Int, color: Filter) -> Int {
  opaque
  if has_column(@estimated, x) {
    fallback.bilinear(@readings.pattern, @readings.y, @home, x, color)
  } else {
    @readings.measured(x, color)
  }
}

// Whether this is row `y` of the photo and the map that the rules give for `shots`.
pub spec fn PhotoRow.shows(self, shots: Shots, y: Int) -> Bool {
  opaque
  header = shots.job.header
  @readings.y == y
    and y < header.height
    and @home.here.is_wide == header.is_wide()
    and is_choice_for(@estimated, shots, y)
    and every x in 0..header.width {
      every color: Filter { @sample(x, color) == shots.photo(x, y, color) }
    }
}

spec fn is_choice_for(estimated: [Mask], shots: Shots, y: Int) -> Bool {
  opaque
  width = shots.job.header.width
  estimated.size == samples.block_count(width) and every x in 0..block_size * estimated.size {
    has_column(estimated, x) == (x < width and shots.gray(x, y) != 0)
  }
}

spec fn is_movement_in(moved: [Mask], shots: Shots, y: Int) -> Bool {
  opaque
  moved.size == samples.block_count(shots.job.header.width)
    and every x in 0..block_size * moved.size { has_column(moved, x) == shots.has_moved(x, y) }
}

// Whether `bytes` begin with `count` pixels of the row, from column `from` on.
pub spec fn PhotoRow.is_painted(self, bytes: [u8], from: Int, count: Int) -> Bool {
  is_wide = @home.here.is_wide
  every k in 0..count {
    samples.sample_at(bytes, is_wide, 3 * k) == @sample(from + k, :r)
      and samples.sample_at(bytes, is_wide, 3 * k + 1) == @sample(from + k, :g)
      and samples.sample_at(bytes, is_wide, 3 * k + 2) == @sample(from + k, :b)
  }
}

// Writes the pixels of whole blocks, from `first` on, as a PPM file has them.
pub simd fn PhotoRow.paint(self, first: BlockNumber, count: BlockNumber, edit bytes: [u8]) {
  claim @is_painted(bytes, block_size * first, block_size * count)

  is_wide = @home.here.is_wide
  size = 3 * block_size * samples.sample_size(is_wide)
  for k in 0..count {
    samples.interleave(@colors(first + k), is_wide, edit bytes[k * size..(k + 1) * size])
  }
}

inline fn PhotoRow.colors(self, number: BlockNumber) -> Colors {
  require number < @estimated.size
  claim every k in 0..block_size {
    x = block_size * number + k
    result.red[k] == @sample(x, :r)
      and result.green[k] == @sample(x, :g)
      and result.blue[k] == @sample(x, :b)
  }

  claim @home.here.is_wide or samples.fits_in_bytes(result)

  measured = @readings.colors(number)
  if @estimated[number] == 0 { return measured }

  estimate = fallback.estimate(@readings.pattern, @readings.y, @home, number)
  fallback.replace(measured, @estimated[number], estimate)
}

// Writes the map's row, in whole blocks. Returns how many pixels are estimated because of movement.
pub fn PhotoRow.mark(self, edit grays: [u8]) -> Int {
  claim every shots: Shots {
    every y: Size {
      if @shows(shots, y) {
        shots.map_row(y).is_prefix_of(grays) and result == shots.map_row(y).count_of(255)
      }
    }
  }

  fallback.mark(@readings.y, @estimated, edit grays)
}

// Works down the photo, a row at a time. Its methods take `read_row`, which fills in the
// bytes of one row of a shot. That's asked for a row of each shot in turn, going down.
pub type Combiner {
  pub readonly job: Job,
  pub readonly next: Size,
  pub readonly recent: Recent,
  moved: [List<Mask>; 3],
  estimated: List<Mask>,
}
  claim @recent.fits(@job.header)

// Whether the rows and the movement that it keeps are those of `shots`, if it began at row `first`.
spec fn Combiner.holds(self, shots: Shots, first: Int) -> Bool {
  last = min(@next, @job.header.height - 1)
  shots.job == @job
    and 0 <= first <= @next
    and @recent.has_rows(shots, :home, max(@next - 2, first), last)
    and @recent.has_rows(shots, :right, max(@next - 1, first), last)
    and @recent.has_rows(shots, :down, max(@next - 2, first), @next - 1)
    and @recent.has_rows(shots, :diagonal, max(@next - 2, first), @next - 1)
    and every y in max(@next - 2, first)..last + 1 {
      if y > first or y == 0 { is_movement_in(@moved[y % 3], shots, y) }
    }
}

// Whether it has what the next row needs from those above.
pub spec fn Combiner.follows(self, shots: Shots) -> Bool {
  opaque
  @holds(shots, max(@next - 2, 0))
}

pub spec fn Combiner.has_row_ready(self, shots: Shots) -> Bool {
  opaque
  @follows(shots) and is_choice_for(@estimated, shots, @next - 1)
}

// Reads what's needed of the rows above `start`.
pub fn Combiner.new<E>(
  job: Job,
  start: Size,
  read_row: fn(Shift, Size, edit [u8]) fails E,
) -> Combiner {
  require start < job.header.height
  claim if succeeds { result.job == job and result.next == start }
  claim every shots: Shots {
    if succeeds and were_read(shots) and shots.job == job { result.follows(shots) }
  }

  // Movement in the row above shows in the first row, and finding that takes one more row.
  first = max(start - 2, 0)
  calm = List.filled(samples.block_count(job.header.width), u32(0))
  prove every shots: Shots {
    if shots.job == job { is_movement_in(calm, shots, 0) }
  }

  var combiner = Combiner {
    job,
    next: first,
    recent: Recent.new(job.header),
    moved: [calm; 3],
    estimated: calm,
  }

  combiner.recent.load(:home, first, read_row)
  combiner.recent.load(:right, first, read_row)
  while combiner.next < start {
    invariant combiner.job == job and combiner.next <= start
    invariant every shots: Shots {
      if were_read(shots) and shots.job == job { combiner.holds(shots, first) }
    }

    combiner.step(read_row)
  }

  combiner
}

// Reads the rest of what row `next` depends on, finds the movement in the row below, and goes on to
// that.
fn Combiner.step<E>(edit self, read_row: fn(Shift, Size, edit [u8]) fails E) {
  require @next < @job.header.height
  claim if succeeds { @job == old @job and @next == old @next + 1 }
  claim every shots: Shots {
    every first: Size {
      if succeeds and were_read(shots) and (old self).holds(shots, first) { @holds(shots, first) }
    }
  }

  @recent.load(:down, @next, read_row)
  @recent.load(:diagonal, @next, read_row)
  @next += 1
  if @next < @job.header.height {
    @recent.load(:home, @next, read_row)
    @recent.load(:right, @next, read_row)
    readings = @recent.readings(@job.pattern, @next)
    readings.find_movement(@job.threshold, edit @moved[@next % 3])
    prove every shots: Shots {
      if shots.job == @job and are_readings_of(readings, shots) {
        is_movement_in(@moved[@next % 3], shots, @next)
      }
    } by {
      greens_agree(readings, shots)
    }
  }
}

// Gets the next row ready.
pub fn Combiner.advance<E>(edit self, read_row: fn(Shift, Size, edit [u8]) fails E) {
  require @next < @job.header.height
  claim if succeeds { @job == old @job and @next == old @next + 1 }
  claim every shots: Shots {
    if succeeds and were_read(shots) and (old self).follows(shots) {
      @follows(shots) and @has_row_ready(shots) and @recent.has_all(shots, old @next)
    }
  }

  y = @next
  @step(read_row)

  (upper, lower) = neighbors(y, @job.header.height)
  moved = MovedRows { above: @moved[upper % 3], here: @moved[y % 3], below: @moved[lower % 3] }
  fallback.choose(y, @job.header.width, moved, edit @estimated)
  prove every shots: Shots {
    if @holds(shots, max(y - 2, 0)) { is_choice_for(@estimated, shots, y) }
  } by {
    nearness_agrees(moved, shots, y)
  }
}

// The row that `advance` last got ready.
pub fn Combiner.row(self) -> PhotoRow {
  require 0 < @next <= @job.header.height
  claim every shots: Shots {
    if @has_row_ready(shots) { result.shows(shots, @next - 1) }
  }

  y = @next - 1
  (upper, lower) = neighbors(y, @job.header.height)
  home = Window {
    above: @recent.row(:home, upper),
    here: @recent.row(:home, y),
    below: @recent.row(:home, lower),
  }

  readings = @recent.readings(@job.pattern, y)
  row = PhotoRow { readings, home, estimated: @estimated }
  prove every shots: Shots {
    if @has_row_ready(shots) { row.shows(shots, y) }
  } by {
    estimates_agree(home, shots, y)
    if y > 0 { measurements_agree(readings, shots) }
  }

  row
}

// The rows above and below `y`. At the top and the bottom, one stands in for the other.
inline fn neighbors(y: Size, height: Side) -> (Size, Size) {
  (if y == 0 { y + 1 } else { y - 1 }, if y == height - 1 { y - 1 } else { y + 1 })
}
