import random
import ./model { Output, Shoot }

type SmallSide = Int where 2 <= it <= 7
type BlocksWide = Int where 2 <= it <= 2 * block_size + 2

fn read_row(shoot: Shoot, shift: Shift, y: Size, edit bytes: [u8]) {
  shot = shoot.shots[shift.dx + 2 * shift.dy]
  bytes.copy_from(model.packed(shot[y * shoot.width..(y + 1) * shoot.width], true))
}

fn combined(shoot: Shoot, threshold: u16, band_count: Int = 1) -> Output {
  combined_by(shoot, :plain(threshold), band_count)
}

fn threshold_of(curve: [(Int, Int)]) -> Threshold {
  Threshold.read(model.curve_text(curve)) else panic("not a curve")
}

fn combined_by(shoot: Shoot, threshold: Threshold, band_count: Int) -> Output {
  Shoot { width, height, .. } = shoot
  pattern = Pattern.from_name(shoot.pattern) else panic("not a pattern")
  job = Job { header: Header { width, height, max_value: 65_535 }, pattern, threshold }
  blocks = samples.block_count(width)

  var output = Output {}
  var pixels = List.filled(6 * block_size * blocks, u8(9))
  var grays = List.filled(block_size * blocks, u8(9))
  for band in bands(height, band_count) {
    var combiner =
      Combiner(job, band.start, (shift, y, edit bytes) => read_row(shoot, shift, y, edit bytes))
    for _ in band.start..band.end {
      combiner.advance((shift, y, edit bytes) => read_row(shoot, shift, y, edit bytes))
      row = combiner.row()
      row.paint(0, blocks, edit pixels)
      output.photo.append(List.filled_by(3 * width, at => pixels.load_be16(2 * at)))
      expect row.mark(edit grays) == grays[..width].count(gray => gray == 255)
      output.map.extend(grays[..width])
    }
  }

  output
}

// Every point and color has its own value, as in the finest fabric.
fn fabric(x: Int, y: Int, channel: Int) -> u16 {
  u16((x * 7919 + y * 104_729 + channel * 20_011) % 60_000)
}

expect bands(7, 3)
  == [Band { start: 0, end: 3 }, Band { start: 3, end: 6 }, Band { start: 6, end: 7 }]

expect bands(2, 4) == [Band { start: 0, end: 1 }, Band { start: 1, end: 2 }]

test "any four shots give the model's photo and map" (
  width: SmallSide,
  height: SmallSide,
  pattern: Pattern,
  threshold: u16,
  seed: u32,
) {
  var rng = random.new(seed)
  shoot = model.shoot(width, height, pattern.name, (_, _, _, _) => u16(rng.below(65_536)))
  expect combined(shoot, threshold) == shoot.combined(threshold)
}

test "rows of several blocks give the model's photo and map, in any number of bands" (
  width: BlocksWide,
  height: SmallSide,
  band_count: SmallSide,
  pattern: Pattern,
  seed: u32,
) {
  // At this threshold, about half of the pixels are near movement.
  var rng = random.new(seed)
  shoot = model.shoot(width, height, pattern.name, (_, _, _, _) => u16(rng.below(65_536)))
  expect combined(shoot, 48_000, band_count) == shoot.combined(48_000)
}

test "any curve gives the model's photo and map" (
  width: BlocksWide,
  height: SmallSide,
  band_count: SmallSide,
  pattern: Pattern,
  seed: u32,
) {
  // Small numbers often put a difference exactly on the curve.
  var rng = random.new(seed)
  most = [7, 255, 65_535][rng.below(3)]
  curve = model.random_curve(most, edit rng)
  shoot = model.shoot(width, height, pattern.name, (_, _, _, _) => u16(rng.below(most + 1)))
  expect combined_by(shoot, threshold_of(curve), band_count) == shoot.combined_by(curve)
}

test "a flat curve gives the same photo and map as its number" (pattern: Pattern, seed: u32) {
  var rng = random.new(seed)
  limit = rng.below(16)
  curve = model.random_curve(15, edit rng).map(((level, _)) => (level, limit))
  shoot = model.shoot(9, 5, pattern.name, (_, _, _, _) => u16(rng.below(16)))
  expect combined_by(shoot, threshold_of(curve), 1) == combined(shoot, u16(limit))
}

test "a speck shows on both sides of the line between two bands" {
  (speck_shot, speck_row) = (each(0..4), each(0..7))
  shoot = model.shoot(4, 7, "rggb", (shot, x, y, channel) => {
    fabric(x, y, channel) + if shot == speck_shot and y == speck_row { 5000 } else { 0 }
  })

  expect combined(shoot, 8, band_count: each(2, 3, 7, 8)) == shoot.combined(8)
}

test "a lone speck is found wherever it is in a block" {
  (width, speck_column) = (each(64, 65), each(0, 1, 30, 31, 32, 33, 62, 63, 64))
  shoot = model.shoot(width, 3, "grbg", (shot, x, y, channel) => {
    fabric(x, y, channel) + if shot >= 2 and x == speck_column and y == 1 { 5000 } else { 0 }
  })

  expect combined(shoot, 8) == shoot.combined(8)
}

test "a noisy scene with a few specks gives the model's photo and map" {
  var rng = random.new(1)
  shoot = model.shoot(each(17, 258, 530), 5, each(Pattern.all).name, (_, x, y, channel) => {
    fabric(x, y, channel) + u16(if rng.below(400) == 0 { 5000 } else { rng.below(9) })
  })

  expect combined(shoot, 8) == shoot.combined(8)
}

test "a still scene comes back exactly, apart from the top row and the left column" (
  width: SmallSide,
  height: SmallSide,
  pattern: Pattern,
) {
  shoot = model.shoot(width, height, pattern.name, (_, x, y, channel) => fabric(x, y, channel))
  output = combined(shoot, 0)
  for y in 0..height {
    for x in 0..width {
      at = y * width + x
      is_edge = x == 0 or y == 0
      expect output.map[at] == if is_edge { 128 } else { 0 }
      expect is_edge or output.photo[3 * at..3 * at + 3] == [0, 1, 2].map(c => fabric(x, y, c))
    }
  }
}

test "a flat color has no fringe, even where it's estimated" {
  color: [u16; 3] = [65_535, 300, 7]
  shoot = model.shoot(5, 4, each(Pattern.all).name, (_, _, _, channel) => color[channel])
  expect combined(shoot, 0).photo == List.filled_by(60, at => color[at % 3])
}

test "a thread that's in just one of the later shots leaves no ghost" {
  shot_with_thread = each(1..4)
  shoot = model.shoot(9, 9, each(Pattern.all).name, (shot, x, y, _) => {
    if shot == shot_with_thread and x == 4 and 2 <= y <= 6 { 9000 } else { 100 }
  })

  expect combined(shoot, 50).photo.all(sample => sample == 100)
}
