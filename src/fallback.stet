// Decides which pixels can't be woven, and estimates their color from one shot.

import ./samples { Colors }
import ./weave { Filter, Pattern, average, filter_at }

// The grays of the map.
pub const still: u8 = 0
pub const uncovered: u8 = 128
pub const moving: u8 = 255

// Estimating skips any run of this many pixels that are all still.
const block_size = 256

// A row and its neighbors. Where one would be outside the image, the other stands in for it, since
// it has the same colors. The same goes for columns.
pub data Window<T> { above: [T], here: [T], below: [T] }
  where above.size == here.size and below.size == here.size and here.size >= 2

spec fn is_near_movement(moved: Window<Bool>, x: Int) -> Bool {
  any column in max(x - 1, 0)..min(x + 2, moved.here.size) {
    moved.above[column] or moved.here[column] or moved.below[column]
  }
}

// Fills in row `y` of the map, given which points' greens differ by more than the threshold.
pub simd fn mark(y: Size, moved: Window<Bool>, edit map: [u8]) {
  require map.size == moved.here.size
  claim every x in 0..map.size {
    map[x] == if x == 0 or y == 0 { 128 } else if is_near_movement(moved, x) { 255 } else { 0 }
  }

  if y == 0 {
    map.fill(uncovered)
    return
  }

  last = map.size - 1
  map[0] = uncovered
  for x in 1..last { map[x] = gray_at(moved, x - 1, x, x + 1) }
  map[last] = gray_at(moved, last - 1, last, last - 1)
}

inline fn gray_at(moved: Window<Bool>, left: Size, x: Size, right: Size) -> u8 {
  require left < moved.here.size, x < moved.here.size, right < moved.here.size

  is_near = moved.above[left]
    | moved.above[x]
    | moved.above[right]
    | moved.here[left]
    | moved.here[x]
    | moved.here[right]
    | moved.below[left]
    | moved.below[x]
    | moved.below[right]
  if is_near { moving } else { still }
}

// The pixel's own reading of a color, or else the rounded average of its neighbors' readings of it.
spec fn bilinear(pattern: Pattern, y: Int, shot: Window<u16>, x: Int, color: Filter) -> Int {
  left = if x == 0 { x + 1 } else { x - 1 }
  right = if x + 1 == shot.here.size { x - 1 } else { x + 1 }
  beside = Int(shot.here[left]) + shot.here[right]
  upright = Int(shot.above[x]) + shot.below[x]
  corners = Int(shot.above[left]) + shot.above[right] + shot.below[left] + shot.below[right]

  is_beside = filter_at(pattern, :home, x + 1, y) == color
  is_upright = filter_at(pattern, :home, x, y + 1) == color
  if filter_at(pattern, :home, x, y) == color { return shot.here[x] }
  if is_beside and is_upright { return (beside + upright + 2) / 4 }
  if is_beside { return (beside + 1) / 2 }
  if is_upright { (upright + 1) / 2 } else { (corners + 2) / 4 }
}

// Replaces each pixel of row `y` that isn't still in `map` with an estimate from `shot`.
pub simd fn estimate(pattern: Pattern, y: Size, shot: Window<u16>, map: [u8], edit colors: Colors) {
  require shot.here.size == map.size, colors.red.size == map.size

  // A pixel that's black in the map keeps its measured color.
  claim every x in 0..map.size {
    if map[x] == 0 {
      colors.red[x] == (old colors).red[x]
        and colors.green[x] == (old colors).green[x]
        and colors.blue[x] == (old colors).blue[x]
    }
  }

  // Every other pixel's color comes from the one shot alone.
  tested claim every x in 0..map.size {
    if map[x] != 0 {
      colors.red[x] == bilinear(pattern, y, shot, x, :r)
        and colors.green[x] == bilinear(pattern, y, shot, x, :g)
        and colors.blue[x] == bilinear(pattern, y, shot, x, :b)
    }
  }

  last = map.size - 1
  estimate_pixel(pattern, y, shot, 1, 0, 1, map[0], edit colors)
  for start in 1..last by block_size {
    end = min(start + block_size, last)
    if is_all_still(map[start..end]) { continue }
    for x in start..end {
      estimate_pixel(pattern, y, shot, x - 1, x, x + 1, map[x], edit colors)
    }
  }

  estimate_pixel(pattern, y, shot, last - 1, last, last - 1, map[last], edit colors)
}

inline fn is_all_still(grays: [u8]) -> Bool {
  var lightest = still
  for gray in grays { lightest = max(lightest, gray) }
  lightest == still
}

// Bilinear interpolation: a color that the pixel didn't measure is the average of the neighbors
// that did. It chooses between values and never branches, so that a loop of it is vectorized.
inline fn estimate_pixel(
  pattern: Pattern,
  y: Size,
  shot: Window<u16>,
  left: Size,
  x: Size,
  right: Size,
  gray: u8,
  edit colors: Colors,
) {
  require left < shot.here.size, x < shot.here.size, right < shot.here.size
  require colors.red.size == shot.here.size

  Window { above, here, below } = shot
  horizontal = average(here[left], here[right])
  vertical = average(above[x], below[x])
  sides = average_of_four(here[left], here[right], above[x], below[x])
  corners = average_of_four(above[left], above[right], below[left], below[right])

  is_red_row = pattern.has_red_in_row(y)
  is_green = is_red_row != pattern.has_red_in_column(x)
  green = if is_green { here[x] } else { sides }
  row_color = if is_green { horizontal } else { here[x] }
  other_color = if is_green { vertical } else { corners }
  red = if is_red_row { row_color } else { other_color }
  blue = if is_red_row { other_color } else { row_color }

  colors.red[x] = if gray == still { colors.red[x] } else { red }
  colors.green[x] = if gray == still { colors.green[x] } else { green }
  colors.blue[x] = if gray == still { colors.blue[x] } else { blue }
}

// A half is rounded up.
inline fn average_of_four(a: u16, b: u16, c: u16, d: u16) -> u16 {
  u16((u32(a) + u32(b) + u32(c) + u32(d) + 2) >> 2)
}
