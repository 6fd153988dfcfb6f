// Aligns one row of the four shots, and separates their color patterns.

import ./samples { Block, BlockNumber, Colors, Mask, Row, block_size, has_column, has_pixel }
import ./shifts { Shift }
import ./thresholds { Threshold }

// The colors of the sensor's top left four pixels, in reading order.
pub table Pattern | red_column: u16 | red_row: u16 {
  rggb            | 0               | 0
  grbg            | 1               | 0
  gbrg            | 0               | 1
  bggr            | 1               | 1
}

// Whether the sensor's row `y` has red and green pixels, and not green and blue ones.
pub inline fn Pattern.has_red_in_row(self, y: Int) -> Bool { parity(y) == @red_row }

pub inline fn Pattern.has_red_in_column(self, x: Int) -> Bool { parity(x) == @red_column }

// This is a u16 so that a vector of parities lines up with a vector of samples.
inline fn parity(n: Int) -> u16 { u16.wrap(n) & 1 }

// What two shots read along one row of the photo. `shifted` was taken one pixel to the right.
pub data RowPair { straight: read Row, shifted: read Row } where shifted.is_like(straight)

// What all four read along the photo's row `y`. `unlowered` is row y of the shots 0,0 and 1,0, and
// `lowered` is row y - 1 of the shots 0,1 and 1,1.
pub data Readings { pattern: Pattern, y: Size, unlowered: RowPair, lowered: RowPair }
  where lowered.straight.is_like(unlowered.straight)

// The claims describe the sensor by its pattern's name, and use none of the code's parity tests.
pub type Filter = r | g | b

spec fn filters(pattern: Pattern) -> [Filter; 4] {
  match pattern {
    :rggb => [:r, :g, :g, :b]
    :grbg => [:g, :r, :b, :g]
    :gbrg => [:g, :b, :r, :g]
    :bggr => [:b, :g, :g, :r]
  }
}

// The color that a shot measures at the photo's point (x, y).
pub spec fn filter_at(pattern: Pattern, shift: Shift, x: Int, y: Int) -> Filter {
  filters(pattern)[2 * (y - shift.dy).floor_mod(2) + (x - shift.dx).floor_mod(2)]
}

spec fn Readings.filter(self, shift: Shift, x: Int) -> Filter { filter_at(@pattern, shift, x, @y) }

// What a shot read at the photo's column `x`.
pub spec fn Readings.reading(self, shift: Shift, x: Int) -> Int {
  match shift {
    :home => @unlowered.straight.at(x)
    :right => @unlowered.shifted.at(x - 1)
    :down => @lowered.straight.at(x)
    :diagonal => @lowered.shifted.at(x - 1)
  }
}

// The one reading of red or blue at column `x`, or the rounded average of the two of green.
pub spec fn Readings.measured(self, x: Int, color: Filter) -> Int {
  total = Shift.all.sum(shift => if @filter(shift, x) == color { @reading(shift, x) } else { 0 })
  if color == :g { (total + 1) / 2 } else { total }
}

// Whether two different shots both measure green at column `x`.
pub spec fn Readings.are_greens(self, a: Shift, b: Shift, x: Int) -> Bool {
  a != b and @filter(a, x) == :g and @filter(b, x) == :g
}

pub spec fn Readings.greens_differ(self, x: Int, threshold: Threshold) -> Bool {
  any a: Shift {
    any b: Shift {
      @are_greens(a, b, x) and @reading(a, x) - @reading(b, x) > threshold.at(@reading(b, x))
    }
  }
}

// So the claims below say something about every color of every point.
pub proof fn each_point_has_a_red_a_blue_and_two_greens(pattern: Pattern, x: Int, y: Int) {
  claim Shift.all.count(shift => filter_at(pattern, shift, x, y) == :r) == 1
  claim Shift.all.count(shift => filter_at(pattern, shift, x, y) == :g) == 2
  claim Shift.all.count(shift => filter_at(pattern, shift, x, y) == :b) == 1
}

data Separated { red: Block, first_green: Block, second_green: Block, blue: Block }

inline fn Readings.separate(self, number: BlockNumber) -> Separated {
  reds = if @pattern.has_red_in_row(@y) { @unlowered } else { @lowered }
  blues = if @pattern.has_red_in_row(@y) { @lowered } else { @unlowered }
  (red, first_green) =
    untangle(@pattern, reds.straight.block(number, 0), reds.shifted.block(number, -1))
  (second_green, blue) =
    untangle(@pattern, blues.straight.block(number, 0), blues.shifted.block(number, -1))
  Separated { red, first_green, second_green, blue }
}

// Exchanges the two blocks' samples in the columns where the sensor has no red.
inline fn untangle(pattern: Pattern, straight: Block, shifted: Block) -> (Block, Block) {
  var first = straight, second = shifted
  for k in 0..block_size {
    first[k] = if pattern.has_red_in_column(k) { straight[k] } else { shifted[k] }
    second[k] = if pattern.has_red_in_column(k) { shifted[k] } else { straight[k] }
  }

  (first, second)
}

// Returns a block's measured colors. They mean nothing where a shot doesn't cover the point.
pub inline fn Readings.colors(self, number: BlockNumber) -> Colors {
  // Red and blue are exactly what was measured.
  claim every k in 0..block_size {
    every shift: Shift {
      x = block_size * number + k
      match @filter(shift, x) {
        :r => result.red[k] == @reading(shift, x)
        :g => true
        :b => result.blue[k] == @reading(shift, x)
      }
    }
  }

  // Green is its two readings' rounded average.
  claim every k in 0..block_size {
    every a: Shift {
      every b: Shift {
        x = block_size * number + k
        if @are_greens(a, b, x) {
          0 <= 2 * Int(result.green[k]) - (@reading(a, x) + @reading(b, x)) <= 1
        }
      }
    }
  }

  claim every k in 0..block_size {
    x = block_size * number + k
    result.red[k] == @measured(x, :r)
      and result.green[k] == @measured(x, :g)
      and result.blue[k] == @measured(x, :b)
  }

  Separated { red, first_green, second_green, blue } = @separate(number)
  var green = first_green
  for k in 0..block_size { green[k] = average(first_green[k], second_green[k]) }
  Colors { red, green, blue }
}

// Returns each point's level, which is the smaller of its greens, and how far apart they are.
pub inline fn Readings.greens(self, number: BlockNumber) -> (Block, Block) {
  claim every k in 0..block_size {
    every a: Shift {
      every b: Shift {
        x = block_size * number + k
        if @are_greens(a, b, x) {
          result.0[k] == min(@reading(a, x), @reading(b, x))
            and result.1[k] == (@reading(a, x) - @reading(b, x)).abs()
        }
      }
    }
  }

  Separated { first_green, second_green, .. } = @separate(number)
  var levels = first_green, differences = first_green
  for k in 0..block_size {
    levels[k] = min(first_green[k], second_green[k])
    differences[k] = max(first_green[k], second_green[k]) - levels[k]
  }

  (levels, differences)
}

// Returns the points of a block whose greens differ by more than `threshold`.
inline fn Readings.differing(self, number: BlockNumber, threshold: Threshold) -> Mask {
  claim every k in 0..block_size {
    has_pixel(result, k) == @greens_differ(block_size * number + k, threshold)
  }

  Separated { first_green, second_green, .. } = @separate(number)
  far_apart(first_green, second_green, limits_for(first_green, second_green, threshold))
}

inline fn limits_for(a: Block, b: Block, threshold: Threshold) -> Block {
  claim every k in 0..block_size { result[k] == threshold.at(min(a[k], b[k])) }

  match threshold {
    :plain(limit) => [limit; block_size]
    :curve(curve) => {
      var limits = a
      for k in 0..block_size { limits[k] = min(a[k], b[k]) }
      for k in 0..block_size { limits[k] = curve.limit_at(limits[k]) }
      limits
    }
  }
}

inline fn far_apart(a: Block, b: Block, limits: Block) -> Mask {
  claim every k in 0..block_size {
    has_pixel(result, k) == ((Int(a[k]) - b[k]).abs() > limits[k])
  }

  var found: Mask = 0
  for k in 0..block_size {
    invariant every j in 0..block_size {
      has_pixel(found, j) == (j < k and (Int(a[j]) - b[j]).abs() > limits[j])
    }

    difference = max(a[k], b[k]) - min(a[k], b[k])
    found = samples.with_pixel_if(found, k, difference > limits[k])
  }

  found
}

// Fills in a mask for each block, of the points that moved. Column 0 never counts, as the shifted
// shots don't cover it, and nor does anything past the end of the row.
pub simd fn Readings.find_movement(self, threshold: Threshold, edit moved: [Mask]) {
  require moved.size == samples.block_count(@unlowered.straight.width)
  claim every x in 0..block_size * moved.size {
    has_column(moved, x) == (1 <= x < @unlowered.straight.width and @greens_differ(x, threshold))
  }

  // Each arm gets its own copy of the loop, so a plain number doesn't pay for a curve's lookups.
  match threshold {
    :plain(limit) => @compare_blocks(:plain(limit), edit moved)
    :curve(_) => @compare_blocks(threshold, edit moved)
  }

  moved[0] &= ~u32(1)
  moved[moved.size - 1] &= samples.last_block_mask(@unlowered.straight.width)
}

inline fn Readings.compare_blocks(self, threshold: Threshold, edit moved: [Mask]) {
  require moved.size == samples.block_count(@unlowered.straight.width)
  claim every x in 0..block_size * moved.size {
    has_column(moved, x) == @greens_differ(x, threshold)
  }

  for number in 0..moved.size { moved[number] = @differing(number, threshold) }
}

// A half is rounded up.
pub inline fn average(a: u16, b: u16) -> u16 { u16((u32(a) + u32(b) + 1) >> 1) }
