// Aligns one row of the four shots, and separates their color patterns.

import ./samples { Colors }

// The colors of the sensor's top left four pixels, in reading order.
pub table Pattern | red_column: u16 | red_row: u16 {
  rggb            | 0               | 0
  grbg            | 1               | 0
  gbrg            | 0               | 1
  bggr            | 1               | 1
}

// Whether the sensor's row `y` has red and green pixels, and not green and blue ones.
pub inline fn Pattern.has_red_in_row(self, y: Int) -> Bool { parity(y) == @red_row }

pub inline fn Pattern.has_red_in_column(self, x: Int) -> Bool { parity(x) == @red_column }

// This is a u16 so that a vector of parities lines up with a vector of samples.
inline fn parity(n: Int) -> u16 { u16.wrap(n) & 1 }

// What two shots read along one row of the photo. `shifted` was taken one pixel to the right.
pub data RowPair { straight: [u16], shifted: [u16] } where shifted.size == straight.size

// Works out the photo's row `y`, and whether each point's greens differ by more than `threshold`.
// `level` is row y of the shots 0,0 and 1,0, and `lowered` is row y - 1 of the shots 0,1 and 1,1.
// Column 0 is left alone, as the shifted shots don't cover it.
pub simd fn separate(
  pattern: Pattern,
  y: Size,
  level: RowPair,
  lowered: RowPair,
  threshold: u16,
  edit colors: Colors,
  edit moved: [Bool],
) {
  require level.straight.size == moved.size, lowered.straight.size == moved.size
  require colors.red.size == moved.size

  reds = if pattern.has_red_in_row(y) { level } else { lowered }
  blues = if pattern.has_red_in_row(y) { lowered } else { level }
  for x in 1..moved.size {
    is_red_column = pattern.has_red_in_column(x)
    first_green = if is_red_column { reds.shifted[x - 1] } else { reds.straight[x] }
    second_green = if is_red_column { blues.straight[x] } else { blues.shifted[x - 1] }
    colors.red[x] = if is_red_column { reds.straight[x] } else { reds.shifted[x - 1] }
    colors.green[x] = average(first_green, second_green)
    colors.blue[x] = if is_red_column { blues.shifted[x - 1] } else { blues.straight[x] }
    moved[x] = max(first_green, second_green) - min(first_green, second_green) > threshold
  }
}

// A half is rounded up.
pub inline fn average(a: u16, b: u16) -> u16 { u16((u32(a) + u32(b) + 1) >> 1) }
