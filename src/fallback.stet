// Decides which pixels can't be woven, and estimates their color from one shot.

import ./netpbm { Side }
import ./samples { Block, BlockNumber, Colors, Mask, Row, block_size, has_column, has_pixel }
import ./weave { Filter, Pattern, average, filter_at }

// The grays of the map.
const still: u8 = 0
const uncovered: u8 = 128
const moving: u8 = 255

// A row and its neighbors. Where one would be outside the image, the other stands in for it, since
// it has the same colors. The same goes for columns.
pub data Window { above: read Row, here: read Row, below: read Row }
  where above.is_like(here) and below.is_like(here)

// The points that moved in a row and its neighbors.
pub data MovedRows { above: [Mask], here: [Mask], below: [Mask] }
  where above.size == here.size and below.size == here.size

pub spec fn is_near_movement(moved: MovedRows, x: Int) -> Bool {
  has_moved(moved, x - 1) or has_moved(moved, x) or has_moved(moved, x + 1)
}

spec fn has_moved(moved: MovedRows, x: Int) -> Bool {
  has_column(moved.above, x) or has_column(moved.here, x) or has_column(moved.below, x)
}

// Fills in a mask for each block of row `y`, of the pixels to estimate. Those are the uncovered
// ones, and those at or beside a point in `moved`.
pub fn choose(y: Size, width: Side, moved: MovedRows, edit estimated: [Mask]) {
  require estimated.size == samples.block_count(width), moved.here.size == estimated.size
  claim every x in 0..block_size * estimated.size {
    has_column(estimated, x) == (x < width and (x == 0 or y == 0 or is_near_movement(moved, x)))
  }

  last = estimated.size - 1
  if y == 0 {
    estimated.fill(u32.max_value())
  } else {
    var left: Mask = 0, middle = in_any_row(moved, 0)
    for number in 0..estimated.size {
      invariant is_block_of(left, moved, number - 1), is_block_of(middle, moved, number)
      invariant every x in 0..block_size * number {
        has_column(estimated, x) == is_near_movement(moved, x)
      }

      right = if number < last { in_any_row(moved, number + 1) } else { 0 }
      prove is_block_of(right, moved, number + 1)
      estimated[number] = widened(left, middle, right)
      prove every k in 0..block_size {
        has_pixel(estimated[number], k) == is_near_movement(moved, block_size * number + k)
      }

      (left, middle) = (middle, right)
    }
  }

  estimated[0] |= 1
  estimated[last] &= samples.last_block_mask(width)
}

spec fn is_block_of(mask: Mask, moved: MovedRows, number: Int) -> Bool {
  every k in 0..block_size {
    has_pixel(mask, k) == has_moved(moved, block_size * number + k)
  }
}

inline fn in_any_row(moved: MovedRows, number: Size) -> Mask {
  require number < moved.here.size
  claim is_block_of(result, moved, number)

  moved.above[number] | moved.here[number] | moved.below[number]
}

// The pixels of the middle block that are in a mask, or beside one that is.
inline fn widened(left: Mask, middle: Mask, right: Mask) -> Mask {
  claim every k in 0..block_size {
    on_left = if k == 0 { has_pixel(left, block_size - 1) } else { has_pixel(middle, k - 1) }
    on_right = if k == block_size - 1 { has_pixel(right, 0) } else { has_pixel(middle, k + 1) }
    has_pixel(result, k) == (on_left or has_pixel(middle, k) or on_right)
  }

  (left >> 31) | (middle <<% 1) | middle | (middle >> 1) | (right <<% 31)
}

// Fills in row `y` of the map, in whole blocks. Returns how many of its pixels are white.
pub simd fn mark(y: Size, estimated: [Mask], edit map: [u8]) -> Int {
  require estimated.size > 0, map.size == block_size * estimated.size
  claim every x in 0..map.size {
    map[x] == if x == 0 or y == 0 { 128 } else if has_column(estimated, x) { 255 } else { 0 }
  }

  claim result == map.count_of(255)

  if y == 0 {
    map.fill(uncovered)
    return 0
  }

  var count = 0
  for number in 0..estimated.size {
    invariant count == map[..block_size * number].count_of(moving)

    count += mark_block(estimated[number], edit map[block_size * number..block_size * (number + 1)])
  }

  map[0] = uncovered
  count - Int(has_pixel(estimated[0], 0))
}

inline fn mark_block(mask: Mask, edit grays: [u8]) -> Int {
  require grays.size == block_size
  claim every k in 0..block_size {
    grays[k] == if has_pixel(mask, k) { moving } else { still }
  }

  claim result == grays.count_of(moving)

  for k in 0..block_size {
    invariant grays[..k].count_of(moving) == samples.pixels_before(mask, k)

    grays[k] = if has_pixel(mask, k) { moving } else { still }
  }

  proof samples.ones_are_pixels(mask)
  mask.count_ones()
}

// Takes the pixels in `mask` from `estimate`, and the rest from `measured`.
pub inline fn replace(measured: Colors, mask: Mask, estimate: Colors) -> Colors {
  claim every k in 0..block_size {
    source = if has_pixel(mask, k) { estimate } else { measured }
    result.red[k] == source.red[k]
      and result.green[k] == source.green[k]
      and result.blue[k] == source.blue[k]
  }

  Colors {
    red: blend(measured.red, mask, estimate.red),
    green: blend(measured.green, mask, estimate.green),
    blue: blend(measured.blue, mask, estimate.blue),
  }
}

inline fn blend(measured: Block, mask: Mask, estimate: Block) -> Block {
  var block = measured
  for k in 0..block_size {
    block[k] = if has_pixel(mask, k) { estimate[k] } else { measured[k] }
  }

  block
}

// The pixel's own reading of a color, or else the rounded average of its neighbors' readings of it.
pub spec fn bilinear(pattern: Pattern, y: Int, shot: Window, x: Int, color: Filter) -> Int {
  beside = shot.here.at(x - 1) + shot.here.at(x + 1)
  upright = shot.above.at(x) + shot.below.at(x)
  corners =
    shot.above.at(x - 1) + shot.above.at(x + 1) + shot.below.at(x - 1) + shot.below.at(x + 1)

  is_beside = filter_at(pattern, :home, x + 1, y) == color
  is_upright = filter_at(pattern, :home, x, y + 1) == color
  if filter_at(pattern, :home, x, y) == color { return shot.here.at(x) }
  if is_beside and is_upright { return (beside + upright + 2) / 4 }
  if is_beside { return (beside + 1) / 2 }
  if is_upright { (upright + 1) / 2 } else { (corners + 2) / 4 }
}

// Bilinear interpolation, for a block of row `y`: a color that a pixel didn't measure is the
// average of the neighbors that did.
pub inline fn estimate(pattern: Pattern, y: Size, shot: Window, number: BlockNumber) -> Colors {
  claim every k in 0..block_size {
    x = block_size * number + k
    result.red[k] == bilinear(pattern, y, shot, x, :r)
      and result.green[k] == bilinear(pattern, y, shot, x, :g)
      and result.blue[k] == bilinear(pattern, y, shot, x, :b)
  }

  (left, here, right) =
    (shot.here.block(number, -1), shot.here.block(number, 0), shot.here.block(number, 1))
  (above, below) = (shot.above.block(number, 0), shot.below.block(number, 0))
  sides = average_of_four(left, right, above, below)
  corners = average_of_four(
    shot.above.block(number, -1),
    shot.above.block(number, 1),
    shot.below.block(number, -1),
    shot.below.block(number, 1),
  )

  is_red_row = pattern.has_red_in_row(y)
  var green = here, row_color = here, other_color = here
  for k in 0..block_size {
    is_green = is_red_row != pattern.has_red_in_column(k)
    green[k] = if is_green { here[k] } else { sides[k] }
    row_color[k] = if is_green { average(left[k], right[k]) } else { here[k] }
    other_color[k] = if is_green { average(above[k], below[k]) } else { corners[k] }
  }

  if is_red_row {
    Colors { red: row_color, green, blue: other_color }
  } else {
    Colors { red: other_color, green, blue: row_color }
  }
}

inline fn average_of_four(a: Block, b: Block, c: Block, d: Block) -> Block {
  claim every k in 0..block_size { result[k] == (Int(a[k]) + b[k] + c[k] + d[k] + 2) / 4 }

  var block = a
  for k in 0..block_size { block[k] = quarter_of_sum(a[k], b[k], c[k], d[k]) }
  block
}

// This is (a + b + c + d + 2) / 4, without the wider lanes that the sum would need. Averaging two
// averages rounds up twice, which is once too often if either of them and the last were inexact.
inline fn quarter_of_sum(a: u16, b: u16, c: u16, d: u16) -> u16 {
  claim result == (Int(a) + b + c + d + 2) / 4

  (first, second) = (average(a, b), average(c, d))
  average(first, second) - (((a ^ b) | (c ^ d)) & (first ^ second) & 1)
}
