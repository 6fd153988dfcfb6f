// Vector loops between a file's rows of bytes and rows of 16-bit samples.

// One row of the photo, with its colors apart.
pub data Colors { red: List<u16>, green: List<u16>, blue: List<u16> }
  where green.size == red.size and blue.size == red.size

pub fn Colors.black(width: Size) -> Colors {
  require width < 1 << 31

  row = List.filled(width, u16(0))
  Colors { red: row, green: row, blue: row }
}

spec fn sample_at(bytes: [u8], is_wide: Bool, index: Int) -> Int {
  if is_wide { 256 * Int(bytes[2 * index]) + bytes[2 * index + 1] } else { bytes[index] }
}

// Reads a row of a PGM file into `row`, and returns its largest sample.
pub simd fn unpack(bytes: [u8], is_wide: Bool, edit row: [u16]) -> u16 {
  require bytes.size == if is_wide { 2 * row.size } else { row.size }
  claim every x in 0..row.size { row[x] == sample_at(bytes, is_wide, x) }
  claim every x in 0..row.size { row[x] <= result }

  var largest = u16(0)
  if is_wide {
    for x in 0..row.size {
      row[x] = bytes.load_be16(2 * x)
      largest = max(largest, row[x])
    }
  } else {
    for x in 0..row.size {
      row[x] = bytes[x]
      largest = max(largest, row[x])
    }
  }

  largest
}

// Writes `colors` as a row of a PPM file. Unless `is_wide`, each sample has to fit in a byte.
pub simd fn interleave(colors: Colors, is_wide: Bool, edit bytes: [u8]) {
  require bytes.size == if is_wide { 6 * colors.red.size } else { 3 * colors.red.size }
  claim every x in 0..colors.red.size {
    sample_at(bytes, is_wide, 3 * x) == colors.red[x]
      and sample_at(bytes, is_wide, 3 * x + 1) == colors.green[x]
      and sample_at(bytes, is_wide, 3 * x + 2) == colors.blue[x]
  }

  Colors { red, green, blue } = colors
  if is_wide {
    for x in 0..red.size {
      bytes.store_be16(6 * x, red[x])
      bytes.store_be16(6 * x + 2, green[x])
      bytes.store_be16(6 * x + 4, blue[x])
    }
  } else {
    for x in 0..red.size {
      bytes[3 * x] = u8(red[x])
      bytes[3 * x + 1] = u8(green[x])
      bytes[3 * x + 2] = u8(blue[x])
    }
  }
}
