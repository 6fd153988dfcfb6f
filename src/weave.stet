// Aligns one row of the four shots, and separates their color patterns.

import ./samples { Colors }
import ./shifts { Shift }

// The colors of the sensor's top left four pixels, in reading order.
pub table Pattern | red_column: u16 | red_row: u16 {
  rggb            | 0               | 0
  grbg            | 1               | 0
  gbrg            | 0               | 1
  bggr            | 1               | 1
}

// Whether the sensor's row `y` has red and green pixels, and not green and blue ones.
pub inline fn Pattern.has_red_in_row(self, y: Int) -> Bool { parity(y) == @red_row }

pub inline fn Pattern.has_red_in_column(self, x: Int) -> Bool { parity(x) == @red_column }

// This is a u16 so that a vector of parities lines up with a vector of samples.
inline fn parity(n: Int) -> u16 { u16.wrap(n) & 1 }

// What two shots read along one row of the photo. `shifted` was taken one pixel to the right.
pub data RowPair { straight: [u16], shifted: [u16] } where shifted.size == straight.size

// The claims describe the sensor by its pattern's name, and use none of the code's parity tests.
pub type Filter = r | g | b

spec fn filters(pattern: Pattern) -> [Filter; 4] {
  match pattern {
    :rggb => [:r, :g, :g, :b]
    :grbg => [:g, :r, :b, :g]
    :gbrg => [:g, :b, :r, :g]
    :bggr => [:b, :g, :g, :r]
  }
}

// The color that a shot measures at the photo's point (x, y).
pub spec fn filter_at(pattern: Pattern, shift: Shift, x: Int, y: Int) -> Filter {
  filters(pattern)[2 * (y - shift.dy).floor_mod(2) + (x - shift.dx).floor_mod(2)]
}

// What a shot read at the photo's column `x`.
spec fn reading(level: RowPair, lowered: RowPair, shift: Shift, x: Int) -> Int {
  match shift {
    :home => level.straight[x]
    :right => level.shifted[x - 1]
    :down => lowered.straight[x]
    :diagonal => lowered.shifted[x - 1]
  }
}

// So the claims of `separate` say something about every color of every point.
pub proof fn each_point_has_a_red_a_blue_and_two_greens(pattern: Pattern, x: Int, y: Int) {
  claim Shift.all.count(shift => filter_at(pattern, shift, x, y) == :r) == 1
  claim Shift.all.count(shift => filter_at(pattern, shift, x, y) == :g) == 2
  claim Shift.all.count(shift => filter_at(pattern, shift, x, y) == :b) == 1
}

// Works out the photo's row `y`, and whether each point's greens differ by more than `threshold`.
// `level` is row y of the shots 0,0 and 1,0, and `lowered` is row y - 1 of the shots 0,1 and 1,1.
// Column 0 is left alone, as the shifted shots don't cover it.
pub simd fn separate(
  pattern: Pattern,
  y: Size,
  level: RowPair,
  lowered: RowPair,
  threshold: u16,
  edit colors: Colors,
  edit moved: [Bool],
) {
  require level.straight.size == moved.size, lowered.straight.size == moved.size
  require colors.red.size == moved.size

  // Red and blue are exactly what was measured.
  claim every x in 1..moved.size {
    every shift: Shift {
      match filter_at(pattern, shift, x, y) {
        :r => colors.red[x] == reading(level, lowered, shift, x)
        :g => true
        :b => colors.blue[x] == reading(level, lowered, shift, x)
      }
    }
  }

  // Green is its two readings' rounded average, and they alone decide whether the point moved.
  claim every x in 1..moved.size {
    every a: Shift {
      every b: Shift {
        if a != b and filter_at(pattern, a, x, y) == :g and filter_at(pattern, b, x, y) == :g {
          first = reading(level, lowered, a, x)
          second = reading(level, lowered, b, x)
          0 <= 2 * Int(colors.green[x]) - (first + second) <= 1
            and moved[x] == ((first - second).abs() > threshold)
        }
      }
    }
  }

  reds = if pattern.has_red_in_row(y) { level } else { lowered }
  blues = if pattern.has_red_in_row(y) { lowered } else { level }
  for x in 1..moved.size {
    is_red_column = pattern.has_red_in_column(x)
    first_green = if is_red_column { reds.shifted[x - 1] } else { reds.straight[x] }
    second_green = if is_red_column { blues.straight[x] } else { blues.shifted[x - 1] }
    colors.red[x] = if is_red_column { reds.straight[x] } else { reds.shifted[x - 1] }
    colors.green[x] = average(first_green, second_green)
    colors.blue[x] = if is_red_column { blues.shifted[x - 1] } else { blues.straight[x] }
    moved[x] = max(first_green, second_green) - min(first_green, second_green) > threshold
  }
}

// A half is rounded up.
pub inline fn average(a: u16, b: u16) -> u16 { u16((u32(a) + u32(b) + 1) >> 1) }
