// Streams four shots into a photo and a map. It holds only the last two or three rows of each, so
// its memory depends only on the width, and they stay in the processor's cache between loops.

import ./fallback { Movement, Window }
import ./netpbm { Header, Side }
import ./samples { BlockNumber, Colors, Mask, Row, block_size }
import ./shifts { Shift }
import ./weave { Filter, Pattern, Readings, RowPair }

pub data Job { header: Header, pattern: Pattern, threshold: u16 }

// The rows of the photo from `start` up to `end`.
pub data Band { start: Size, end: Size } where start < end

// Divides the photo into at most `count` bands of about the same height.
pub fn bands(height: Side, count: Int) -> List<Band> {
  require count > 0
  claim 1 <= result.size <= count

  // Each band begins where the one above it ends.
  claim result[0].start == 0 and result[result.size - 1].end == height
  claim every k in 1..result.size { result[k].start == result[k - 1].end }

  // No row is left out or given to two bands, and no band reaches below the photo.
  claim every y in 0..height {
    any band in result { band.start <= y < band.end }
  }

  claim every later in 0..result.size {
    every earlier in 0..later { result[earlier].end <= result[later].start }
  }

  claim every band in result { band.end <= height }

  rows = height.ceil_div(count)
  found = List.filled_by(height.ceil_div(rows), k => Band {
    start: k * rows,
    end: min((k + 1) * rows, height),
  })

  prove every y in 0..height {
    y / rows < found.size and found[y / rows].start <= y < found[y / rows].end
  }

  found
}

// A row of the photo that's ready to be written. Nothing has been copied or computed for it except
// which pixels to estimate, so that its colors can go from the shots' bytes straight to the
// photo's.
pub type PhotoRow { readings: Readings, home: Window, estimated: [Mask] }
  where home.here.is_like(readings.level.straight)

// A pixel that's black in the map has its measured color, and any other has the estimate.
spec fn PhotoRow.sample(self, x: Int, color: Filter) -> Int {
  opaque
  if samples.has_column(@estimated, x) {
    fallback.bilinear(@readings.pattern, @readings.y, @home, x, color)
  } else {
    @readings.measured(x, color)
  }
}

// Whether `bytes` begin with `count` pixels of the row, from column `from` on.
spec fn PhotoRow.is_painted(self, bytes: [u8], from: Int, count: Int) -> Bool {
  is_wide = @home.here.is_wide
  every k in 0..count {
    samples.sample_at(bytes, is_wide, 3 * k) == @sample(from + k, :r)
      and samples.sample_at(bytes, is_wide, 3 * k + 1) == @sample(from + k, :g)
      and samples.sample_at(bytes, is_wide, 3 * k + 2) == @sample(from + k, :b)
  }
}

// Writes the pixels of whole blocks, from `first` on, as a PPM file has them.
pub simd fn PhotoRow.paint(self, first: BlockNumber, count: BlockNumber, edit bytes: [u8]) {
  claim @is_painted(bytes, block_size * first, block_size * count)

  is_wide = @home.here.is_wide
  size = 3 * block_size * samples.sample_size(is_wide)
  for k in 0..count {
    invariant k * size <= bytes.size
    invariant @is_painted(bytes, block_size * first, block_size * k)

    samples.interleave(@colors(first + k), is_wide, edit bytes[k * size..(k + 1) * size])
  }
}

inline fn PhotoRow.colors(self, number: BlockNumber) -> Colors {
  require number < @estimated.size
  claim every k in 0..block_size {
    x = block_size * number + k
    result.red[k] == @sample(x, :r)
      and result.green[k] == @sample(x, :g)
      and result.blue[k] == @sample(x, :b)
  }

  claim @home.here.is_wide or samples.fits_in_bytes(result)

  measured = @readings.colors(number)
  if @estimated[number] == 0 { return measured }

  estimate = fallback.estimate(@readings.pattern, @readings.y, @home, number)
  fallback.replace(measured, @estimated[number], estimate)
}

// Writes the map's row, in whole blocks. Returns how many pixels are estimated because of movement.
pub fn PhotoRow.mark(self, edit grays: [u8]) -> Int {
  fallback.mark(@readings.y, @estimated, edit grays)
}

// The latest rows of each shot. Each new row takes the oldest one's place.
type Recent { home: List<Row>, others: List<List<Row>> }

fn Recent.new(header: Header) -> Recent {
  Recent { home: blank_rows(3, header), others: List.filled_by(3, _ => blank_rows(2, header)) }
}

fn blank_rows(count: Size, header: Header) -> List<Row> {
  List.filled_by(count, _ => Row.new(header.width, header.is_wide()))
}

fn Recent.row(self, shift: Shift, y: Int) -> edit Row {
  if shift == :home { @home[y.floor_mod(3)] } else { @others[Int(shift) - 1][y.floor_mod(2)] }
}

fn Recent.load<E>(
  edit self,
  shifts: [Shift],
  y: Size,
  read_row: fn(Shift, Size, edit [u8]) fails E,
) {
  for shift in shifts {
    @row(shift, y).load((edit bytes) => read_row(shift, y, edit bytes))
  }
}

// The shots that were moved down saw a row of the photo with their previous row of pixels.
fn Recent.readings(self, pattern: Pattern, y: Size) -> Readings {
  Readings {
    pattern,
    y,
    level: RowPair { straight: @row(:home, y), shifted: @row(:right, y) },
    lowered: RowPair { straight: @row(:down, y - 1), shifted: @row(:diagonal, y - 1) },
  }
}

// Works down the photo, a row at a time. Its methods take `read_row`, which fills in the
// bytes of one row of a shot. That's asked for a row of each shot in turn, going down.
pub type Combiner {
  job: Job,
  next: Size,
  recent: Recent,
  moved: [List<Mask>; 3],
  estimated: List<Mask>,
}

// Reads what's needed of the rows above `start`.
pub fn Combiner.new<E>(
  job: Job,
  start: Size,
  read_row: fn(Shift, Size, edit [u8]) fails E,
) -> Combiner {
  require start < job.header.height

  // Movement in the row above shows in the first row, and finding that takes one more row.
  first = max(start - 2, 0)
  calm = List.filled(samples.block_count(job.header.width), u32(0))
  var combiner = Combiner {
    job,
    next: first,
    recent: Recent.new(job.header),
    moved: [calm; 3],
    estimated: calm,
  }

  combiner.recent.load([:home, :right], first, read_row)
  while combiner.next < start { combiner.step(read_row) }
  combiner
}

// Reads the rest of what row `next` depends on, finds the movement in the row below, and goes on to
// that.
fn Combiner.step<E>(edit self, read_row: fn(Shift, Size, edit [u8]) fails E) {
  @recent.load([:down, :diagonal], @next, read_row)
  @next += 1
  if @next < @job.header.height {
    @recent.load([:home, :right], @next, read_row)
    @recent.readings(@job.pattern, @next).find_movement(@job.threshold, edit @moved[@next % 3])
  }
}

// Gets the next row ready.
pub fn Combiner.advance<E>(edit self, read_row: fn(Shift, Size, edit [u8]) fails E) {
  require @next < @job.header.height

  y = @next
  @step(read_row)

  (upper, lower) = neighbors(y, @job.header.height)
  moved = Movement { above: @moved[upper % 3], here: @moved[y % 3], below: @moved[lower % 3] }
  fallback.choose(y, @job.header.width, moved, edit @estimated)
}

// The row that `advance` last got ready.
pub fn Combiner.row(self) -> PhotoRow {
  require @next > 0

  y = @next - 1
  (upper, lower) = neighbors(y, @job.header.height)
  home = Window {
    above: @recent.row(:home, upper),
    here: @recent.row(:home, y),
    below: @recent.row(:home, lower),
  }

  PhotoRow { readings: @recent.readings(@job.pattern, y), home, estimated: @estimated }
}

// The rows above and below `y`. At the top and the bottom, one stands in for the other.
inline fn neighbors(y: Size, height: Side) -> (Size, Size) {
  (if y == 0 { y + 1 } else { y - 1 }, if y == height - 1 { y - 1 } else { y + 1 })
}
