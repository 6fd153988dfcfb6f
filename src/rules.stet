// What the photo and the map have to be, and which points are measured, for whole shots. Nothing
// here is built into the program, and it knows nothing of blocks, masks or bands.

import ./combine { Job }
import ./samples
import ./shifts { Shift }
import ./tally { Point }
import ./thresholds
import ./weave { Filter }

// Each of `rasters` is what a shot's file has after its header, in the order of `Shift.all`.
pub spec data Shots { job: Job, rasters: [List<u8>; 4] }

// What the sensor's pixel (x, y) read in one shot.
pub spec fn Shots.raw(self, shift: Shift, x: Int, y: Int) -> Int {
  opaque

  claim 0 <= result <= 65_535

  samples.sample_at(@rasters[Int(shift)], @job.header.is_wide(), y * @job.header.width + x)
}

pub spec fn Shots.has_row(self, shift: Shift, y: Int, bytes: [u8]) -> Bool {
  appears_at(@rasters[Int(shift)], bytes, y * @job.header.row_size())
}

// What a shot read at the photo's point (x, y), and through which color.
pub spec fn Shots.reading(self, shift: Shift, x: Int, y: Int) -> Int {
  @raw(shift, x - shift.dx, y - shift.dy)
}

pub spec fn Shots.filter(self, shift: Shift, x: Int, y: Int) -> Filter {
  weave.filter_at(@job.pattern, shift, x, y)
}

pub spec fn Shots.is_inside(self, x: Int, y: Int) -> Bool {
  0 <= x < @job.header.width and 0 <= y < @job.header.height
}

// Whether all four shots saw the point.
pub spec fn Shots.is_covered(self, x: Int, y: Int) -> Bool {
  claim result == every shift in Shift.all { @is_inside(x - shift.dx, y - shift.dy) }

  1 <= x < @job.header.width and 1 <= y < @job.header.height
}

pub spec fn Shots.are_greens(self, a: Shift, b: Shift, x: Int, y: Int) -> Bool {
  a != b and @filter(a, x, y) == :g and @filter(b, x, y) == :g
}

// The threshold is taken at the point's level, which is the smaller green.
pub spec fn Shots.has_moved(self, x: Int, y: Int) -> Bool {
  opaque

  claim if result { @is_covered(x, y) }

  @is_covered(x, y) and any a: Shift {
    any b: Shift {
      @are_greens(a, b, x, y)
        and @reading(a, x, y) - @reading(b, x, y) > @job.threshold.at(@reading(b, x, y))
    }
  }
}

// A point's level, and how far its greens differ.
pub spec fn Shots.point(self, x: Int, y: Int) -> Point {
  opaque

  claim every a: Shift {
    every b: Shift {
      if @are_greens(a, b, x, y) {
        result.level == min(@reading(a, x, y), @reading(b, x, y))
          and result.difference == (@reading(a, x, y) - @reading(b, x, y)).abs()
      }
    }
  }

  (first, second) = if @filter(:home, x, y) == :g {
    (@reading(:home, x, y), @reading(:diagonal, x, y))
  } else {
    (@reading(:right, x, y), @reading(:down, x, y))
  }

  Point { level: u16(min(first, second)), difference: u16((first - second).abs()) }
}

// The covered points of the rows from `start` up to `end`, in reading order.
pub spec fn Shots.points(self, start: Int, end: Int) -> [Point] {
  range_list(max(start, 1), end).flat_map(y => @row_points(y, @job.header.width))
}

pub spec fn Shots.row_points(self, y: Int, end: Int) -> [Point] {
  range_list(1, end).map(x => @point(x, y))
}

pub spec fn Shots.is_near_movement(self, x: Int, y: Int) -> Bool {
  any row in y - 1..y + 2 {
    any column in x - 1..x + 2 { @has_moved(column, row) }
  }
}

// The map's pixel.
pub spec fn Shots.gray(self, x: Int, y: Int) -> u8 {
  if not @is_covered(x, y) { 128 } else if @is_near_movement(x, y) { 255 } else { 0 }
}

// One color of the photo's pixel.
pub spec fn Shots.photo(self, x: Int, y: Int, color: Filter) -> Int {
  opaque
  if @gray(x, y) == 0 { @measured(x, y, color) } else { @estimate(x, y, color) }
}

pub spec fn Shots.measured(self, x: Int, y: Int, color: Filter) -> Int {
  opaque
  total =
    Shift.all.sum(shift => if @filter(shift, x, y) == color { @reading(shift, x, y) } else { 0 })
  if color == :g { (total + 1) / 2 } else { total }
}

// Shot 0,0's reading of a color at the point, or else the rounded average of its nearest ones.
pub spec fn Shots.estimate(self, x: Int, y: Int, color: Filter) -> Int {
  opaque
  beside = @mirrored(x - 1, y) + @mirrored(x + 1, y)
  upright = @mirrored(x, y - 1) + @mirrored(x, y + 1)
  corners = @mirrored(x - 1, y - 1)
    + @mirrored(x + 1, y - 1)
    + @mirrored(x - 1, y + 1)
    + @mirrored(x + 1, y + 1)

  if @filter(:home, x, y) == color { return @mirrored(x, y) }
  match (@filter(:home, x + 1, y) == color, @filter(:home, x, y + 1) == color) {
    (true, true) => (beside + upright + 2) / 4
    (true, false) => (beside + 1) / 2
    (false, true) => (upright + 1) / 2
    (false, false) => (corners + 2) / 4
  }
}

// Shot 0,0, mirrored across its borders.
pub spec fn Shots.mirrored(self, x: Int, y: Int) -> Int {
  @raw(:home, mirror(x, @job.header.width), mirror(y, @job.header.height))
}

pub spec fn mirror(at: Int, size: Int) -> Int {
  if at < 0 { 1 } else if at >= size { size - 2 } else { at }
}

// Whether two shots have all the same samples in their own rows from `start` up to `end`.
pub spec fn Shots.agree(self, a: Shift, b: Shift, start: Int, end: Int) -> Bool {
  opaque
  every y in start..end { @agree_in_row(a, b, y) }
}

pub spec fn Shots.agree_in_row(self, a: Shift, b: Shift, y: Int) -> Bool {
  opaque
  every x in 0..@job.header.width { @raw(a, x, y) == @raw(b, x, y) }
}

pub spec fn Shots.photo_file(self) -> [u8] {
  opaque
  @job.header.ppm_text().bytes + @photo_rows(0, @job.header.height)
}

pub spec fn Shots.photo_rows(self, start: Int, end: Int) -> [u8] {
  opaque
  range_list(start, end).flat_map(y => @pixels(y, 0, @job.header.width))
}

// The columns from `start` up to `end` of the photo's row `y`, as a PPM file has them.
pub spec fn Shots.pixels(self, y: Int, start: Int, end: Int) -> [u8] {
  opaque
  range_list(start, end).flat_map(x => @pixel(x, y))
}

pub spec fn Shots.pixel(self, x: Int, y: Int) -> [u8] {
  opaque

  claim result.size == if @job.header.is_wide() { 6 } else { 3 }

  size = samples.sample_size(@job.header.is_wide())
  big_endian_bytes(@photo(x, y, :r), size)
    + big_endian_bytes(@photo(x, y, :g), size)
    + big_endian_bytes(@photo(x, y, :b), size)
}

pub spec fn Shots.map_file(self) -> [u8] {
  opaque
  @job.map_header().pgm_text().bytes + @map_rows(0, @job.header.height)
}

pub spec fn Shots.map_rows(self, start: Int, end: Int) -> [u8] {
  opaque
  range_list(start, end).flat_map(y => @map_row(y))
}

pub spec fn Shots.map_row(self, y: Int) -> [u8] {
  opaque

  claim result.size == @job.header.width

  range_list(0, @job.header.width).map(x => @gray(x, y))
}

// However the rows are divided into bands, the same points are measured.
pub proof fn bands_have_all_the_points(shots: Shots, middle: Size, end: Size) {
  require 0 < middle <= end
  claim shots.points(0, middle) + shots.points(middle, end) == shots.points(0, end)
}

// Away from movement and the uncovered edges, red and blue are exactly the readings, and green is
// the average of its two, with a half rounded up.
pub proof fn still_pixels_are_measured(shots: Shots, x: Int, y: Int, a: Shift, b: Shift) {
  require shots.is_covered(x, y), not shots.is_near_movement(x, y)
  claim if shots.filter(a, x, y) == :r { shots.photo(x, y, :r) == shots.reading(a, x, y) }
  claim if shots.filter(a, x, y) == :b { shots.photo(x, y, :b) == shots.reading(a, x, y) }
  claim if shots.are_greens(a, b, x, y) {
    0 <= 2 * shots.photo(x, y, :g) - (shots.reading(a, x, y) + shots.reading(b, x, y)) <= 1
  }
}

// However fine a fabric is, if it lies still then it comes back exactly, and none of it is taken
// for movement.
pub proof fn a_still_scene_comes_back(
  shots: Shots,
  scene: fn(Int, Int, Filter) -> Int,
  x: Int,
  y: Int,
  color: Filter,
) {
  require shots.is_covered(x, y)
  require every row in 1..shots.job.header.height {
    every column in 1..shots.job.header.width {
      every shift: Shift {
        shots.reading(shift, column, row) == scene(column, row, shots.filter(shift, column, row))
      }
    }
  }

  claim shots.gray(x, y) == 0
  claim shots.photo(x, y, color) == scene(x, y, color)
}

// A curve whose limits are all equal gives the same photo and map as that plain number.
pub proof fn a_flat_curve_is_its_number(
  curved: Shots,
  plain: Shots,
  limit: u16,
  x: Int,
  y: Int,
  color: Filter,
) {
  require curved.rasters == plain.rasters
  require curved.job.header == plain.job.header, curved.job.pattern == plain.job.pattern
  require curved.job.threshold is :curve(curve) and curve.knots.all(knot => knot.limit == limit)
  require plain.job.threshold == :plain(limit)
  claim curved.gray(x, y) == plain.gray(x, y)
  claim curved.photo(x, y, color) == plain.photo(x, y, color)

  prove every level: Int { curved.job.threshold.at(level) == limit } by {
    if curved.job.threshold is :curve(flat) {
      thresholds.stays_between_its_limits(flat.knots, limit, limit, level)
    }
  }

  prove every row: Int {
    every column: Int {
      curved.has_moved(column, row) == plain.has_moved(column, row)
    }
  }
}

// What moved in the later shots leaves no ghost in an estimate.
pub proof fn estimates_use_one_shot(one: Shots, other: Shots, x: Int, y: Int, color: Filter) {
  require one.job == other.job, one.rasters[0] == other.rasters[0]
  require one.gray(x, y) != 0, other.gray(x, y) != 0
  claim one.photo(x, y, color) == other.photo(x, y, color)
}

// No sample of the photo is brighter than all of the shots', or darker.
pub proof fn the_photo_stays_in_range(
  shots: Shots,
  low: Int,
  high: Int,
  x: Int,
  y: Int,
  color: Filter,
) {
  require shots.is_inside(x, y)
  require every row in 0..shots.job.header.height {
    every column in 0..shots.job.header.width {
      every shift: Shift { low <= shots.raw(shift, column, row) <= high }
    }
  }

  claim low <= shots.photo(x, y, color) <= high
}

// So shots that pass the check on their samples give a photo that's within its header's maximum.
pub proof fn no_sample_is_above_the_maximum(shots: Shots, x: Int, y: Int, color: Filter) {
  require shots.is_inside(x, y)
  require every raster in shots.rasters { samples.are_at_most(raster, shots.job.header) }
  claim 0 <= shots.photo(x, y, color) <= shots.job.header.max_value

  the_photo_stays_in_range(shots, 0, shots.job.header.max_value, x, y, color)
}
