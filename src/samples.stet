// Moves samples between a file's bytes and the blocks that vector instructions work on.

import ./netpbm { Header, Side }

// A row is worked on this many pixels at a time.
pub const block_size = 32

pub type Block = [u16; block_size]

// Counts the blocks of a row, from 0 at its left.
pub type BlockNumber = Int where 0 <= it < 1 << 26

// One block of the photo, with its colors apart.
pub data Colors { red: Block, green: Block, blue: Block }

// One bit for each pixel of a block, with the lowest for the pixel on the left.
pub type Mask = u32

pub inline fn has_pixel(mask: Mask, k: Int) -> Bool {
  require 0 <= k < block_size

  mask & (u32(1) << k) != 0
}

pub inline fn with_pixel_if(mask: Mask, k: Int, is_added: Bool) -> Mask {
  require 0 <= k < block_size
  claim every j in 0..block_size {
    has_pixel(result, j) == (has_pixel(mask, j) or (is_added and j == k))
  }

  mask | if is_added { u32(1) << k } else { 0 }
}

pub spec fn pixels_before(mask: Mask, k: Int) -> Int {
  require k <= block_size

  if k <= 0 { 0 } else { pixels_before(mask, k - 1) + Int(has_pixel(mask, k - 1)) }
}

pub proof fn ones_are_pixels(mask: Mask) {
  claim mask.count_ones() == pixels_before(mask, block_size)
}

// Whether column `x` is in a row's masks.
pub spec fn has_column(masks: [Mask], x: Int) -> Bool {
  0 <= x < block_size * masks.size and has_pixel(masks[x / block_size], x % block_size)
}

// The last of a row's blocks may reach past its end.
pub fn block_count(width: Side) -> Size { width.ceil_div(block_size) }

// The pixels of a row's last block that are inside the row.
pub fn last_block_mask(width: Side) -> Mask {
  claim every k in 0..block_size { has_pixel(result, k) == (k <= (width - 1) % block_size) }

  u32.max_value() >> (block_size - 1 - (width - 1) % block_size)
}

// One row of a shot, as its file has it. A margin of a block on each side lets every block be
// loaded whole, even from one column to the left or right.
pub type Row { pub readonly width: Side, pub readonly is_wide: Bool, bytes: List<u8> }
  claim @bytes.size == (block_count(@width) + 2) * block_size * sample_size(@is_wide)

pub fn Row.new(width: Side, is_wide: Bool) -> Row {
  size = (block_count(width) + 2) * block_size * sample_size(is_wide)
  Row { width, is_wide, bytes: List.filled(size, u8(0)) }
}

pub inline fn Row.is_like(self, other: Row) -> Bool {
  @width == other.width and @is_wide == other.is_wide
}

pub inline fn sample_size(is_wide: Bool) -> Int {
  if is_wide { 2 } else { 1 }
}

inline fn Row.offset_of(self, x: Int) -> Int { (x + block_size) * sample_size(@is_wide) }

pub spec fn sample_at(bytes: [u8], is_wide: Bool, index: Int) -> Int {
  if index < 0 or (index + 1) * sample_size(is_wide) > bytes.size { return 0 }
  if is_wide { 256 * Int(bytes[2 * index]) + bytes[2 * index + 1] } else { bytes[index] }
}

// The sample in column `x`, which may be in a margin.
pub spec fn Row.at(self, x: Int) -> Int {
  opaque

  claim 0 <= result <= if @is_wide { 65_535 } else { 255 }

  sample_at(@bytes, @is_wide, x + block_size)
}

// `read_bytes` is given the place for the row's bytes. The columns just outside it then mirror the
// row.
pub fn Row.load<E>(edit self, read_bytes: fn(edit [u8]) fails E) {
  claim if succeeds { @at(-1) == @at(1) and @at(@width) == @at(@width - 2) }

  read_bytes(edit @bytes[@offset_of(0)..@offset_of(@width)])
  @bytes.copy_items(@offset_of(1), @offset_of(-1), sample_size(@is_wide))
  @bytes.copy_items(@offset_of(@width - 2), @offset_of(@width), sample_size(@is_wide))
}

pub spec fn Row.agrees_with(self, other: Row) -> Bool {
  every x in 0..@width { @at(x) == other.at(x) }
}

pub fn Row.has_same_samples(self, other: Row) -> Bool {
  require @is_like(other)
  claim result == @agrees_with(other)

  (start, end) = (@offset_of(0), @offset_of(@width))
  @bytes[start..end] == other.bytes[start..end]
}

// Returns a block's samples, taken from `dx` columns to the right of its own.
pub inline fn Row.block(self, number: BlockNumber, dx: Int) -> Block {
  require -1 <= dx <= 1
  claim every k in 0..block_size { result[k] == @at(block_size * number + k + dx) }

  first = block_size * (number + 1) + dx
  var block = [u16(0); block_size]
  if @is_wide {
    bytes = @bytes[2 * first..2 * (first + block_size)]
    for k in 0..block_size { block[k] = bytes.load_be16(2 * k) }
  } else {
    bytes = @bytes[first..first + block_size]
    for k in 0..block_size { block[k] = bytes[k] }
  }

  block
}

// Whether no sample in `bytes` is above the header's maximum.
pub spec fn are_at_most(bytes: [u8], header: Header) -> Bool {
  every x in 0..bytes.size / sample_size(header.is_wide()) {
    sample_at(bytes, header.is_wide(), x) <= header.max_value
  }
}

// Returns the largest sample in some bytes of a PGM file.
pub simd fn largest(bytes: [u8], is_wide: Bool) -> u16 {
  claim every x in 0..bytes.size / sample_size(is_wide) { sample_at(bytes, is_wide, x) <= result }
  claim result == 0
    or any x in 0..bytes.size / sample_size(is_wide) { sample_at(bytes, is_wide, x) == result }

  if is_wide {
    var found = u16(0)
    for x in 0..bytes.size / 2 { found = max(found, bytes.load_be16(2 * x)) }
    found
  } else {
    var found = u8(0)
    for x in 0..bytes.size { found = max(found, bytes[x]) }
    found
  }
}

pub spec fn fits_in_bytes(colors: Colors) -> Bool {
  every k in 0..block_size {
    colors.red[k] <= 255 and colors.green[k] <= 255 and colors.blue[k] <= 255
  }
}

// Writes `colors` as a PPM file has them.
pub inline fn interleave(colors: Colors, is_wide: Bool, edit bytes: [u8]) {
  require bytes.size == 3 * block_size * sample_size(is_wide)
  proved require is_wide or fits_in_bytes(colors)
  claim every k in 0..block_size {
    sample_at(bytes, is_wide, 3 * k) == colors.red[k]
      and sample_at(bytes, is_wide, 3 * k + 1) == colors.green[k]
      and sample_at(bytes, is_wide, 3 * k + 2) == colors.blue[k]
  }

  Colors { red, green, blue } = colors
  if is_wide {
    for k in 0..block_size {
      bytes.store_be16(6 * k, red[k])
      bytes.store_be16(6 * k + 2, green[k])
      bytes.store_be16(6 * k + 4, blue[k])
    }
  } else {
    for k in 0..block_size {
      bytes[3 * k] = u8(red[k])
      bytes[3 * k + 1] = u8(green[k])
      bytes[3 * k + 2] = u8(blue[k])
    }
  }
}
