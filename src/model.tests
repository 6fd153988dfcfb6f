// A slow and obvious combiner, written from the spec, and a camera to take shots for it. It calls
// none of the program's code.
import random

// `pattern` is four letters, such as "rggb". Shots are in the order 0,0 1,0 0,1 1,1.
pub data Shoot { width: Int, height: Int, pattern: Text, shots: List<List<u16>> }

// The photo has red, green and blue for each pixel in turn.
pub data Output { photo: List<u16> = [], map: List<u8> = [] }

const offsets = [(0, 0), (1, 0), (0, 1), (1, 1)]

fn filter_at(pattern: Str, x: Int, y: Int) -> u8 { pattern[2 * y.floor_mod(2) + x.floor_mod(2)] }

// `scene` is given a shot's number, a point, and 0, 1 or 2 for red, green or blue.
pub fn shoot(
  width: Size,
  height: Size,
  pattern: Str,
  scene: fn(Int, Int, Int, Int) -> u16,
) -> Shoot {
  var shots = List<List<u16>>()
  for number, (dx, dy) in offsets {
    var shot = List<u16>()
    for y in 0..height {
      for x in 0..width {
        channel = "rgb".find(filter_at(pattern, x, y)) else panic("a pattern has only r, g and b")
        shot.push(scene(number, x + dx, y + dy, channel))
      }
    }

    shots.push(shot)
  }

  Shoot { width, height, pattern, shots }
}

// Every reading of one color at a point of the photo.
fn Shoot.readings(self, x: Int, y: Int, color: u8) -> List<Int> {
  var found = List<Int>()
  for number, (dx, dy) in offsets {
    is_covered = 0 <= x - dx < @width and 0 <= y - dy < @height
    if is_covered and filter_at(@pattern, x - dx, y - dy) == color {
      found.push(@shots[number][(y - dy) * @width + x - dx])
    }
  }

  found
}

fn Shoot.is_covered(self, x: Int, y: Int) -> Bool {
  "rgb".bytes.sum(color => @readings(x, y, color).size) == 4
}

// A curve is a list of (LEVEL, N) pairs.
pub fn value_at(curve: [(Int, Int)], level: Int) -> Int {
  below = curve.last_where(pair => pair.0 <= level) else return curve[0].1
  above = curve.first_where(pair => pair.0 > level) else return below.1
  (below.1 * (above.0 - level) + above.1 * (level - below.0)) / (above.0 - below.0)
}

pub fn curve_text(curve: [(Int, Int)]) -> Text {
  curve.map(((level, n)) => "{level}:{n}").join(",")
}

// One to five pairs, of numbers up to `most`.
pub fn random_curve(most: Size, edit rng: random.Rng) -> List<(Int, Int)> {
  count = 1 + rng.below(5)
  levels = Set.of(List.filled_by(count, _ => rng.below(most + 1))).keys().sorted()
  ns = levels.map(_ => rng.below(most + 1)).sorted()
  List.filled_by(levels.size, at => (levels[at], ns[at]))
}

fn Shoot.exceeds(self, x: Int, y: Int, curve: [(Int, Int)]) -> Bool {
  greens = @readings(x, y, 'g')
  @is_covered(x, y) and (greens[0] - greens[1]).abs() > value_at(curve, min(greens[0], greens[1]))
}

fn square_around(x: Int, y: Int) -> List<(Int, Int)> {
  List.filled_by(9, n => (x + n % 3 - 1, y + n / 3 - 1))
}

fn mirror(at: Int, size: Int) -> Int {
  if at < 0 { 1 } else if at == size { size - 2 } else { at }
}

// The first shot's readings of one color that are nearest to a point.
fn Shoot.nearest(self, x: Int, y: Int, color: u8) -> List<Int> {
  points: List<(Int, Int)> = if filter_at(@pattern, x, y) == color {
    [(x, y)]
  } else {
    square_around(x, y)
  }

  points
    .filter(((column, row)) => filter_at(@pattern, column, row) == color)
    .map(((column, row)) => Int(@shots[0][mirror(row, @height) * @width + mirror(column, @width)]))
}

fn rounded_mean(values: [Int]) -> u16 { u16((2 * values.sum() + values.size) / (2 * values.size)) }

pub fn Shoot.combined(self, threshold: Int) -> Output { @combined_by([(0, threshold)]) }

pub fn Shoot.combined_by(self, curve: [(Int, Int)]) -> Output {
  var output = Output {}
  for y in 0..@height {
    for x in 0..@width {
      is_near = square_around(x, y).any(((column, row)) => @exceeds(column, row, curve))
      gray: u8 = if not @is_covered(x, y) { 128 } else if is_near { 255 } else { 0 }
      output.map.push(gray)
      for color in "rgb".bytes {
        values = if gray == 0 { @readings(x, y, color) } else { @nearest(x, y, color) }
        output.photo.push(rounded_mean(values))
      }
    }
  }

  output
}

// Each point is its level and the difference between its greens.
pub fn measured_curve(points: [(Int, Int)], black: Int, flicker: Int) -> List<(Int, Int)> {
  var curve = List<(Int, Int)>(), noises = List<Int>(), from = 0, to = 15
  while from <= 65_535 {
    group = points.filter(((level, _)) => from <= max(level - black, 0) <= to)
    if 1000 * group.size >= points.size {
      level = group.map(point => point.0).sorted()[group.size - 1]
      median = group.map(point => point.1).sorted()[(group.size - 1) / 2]
      noises.push(8 * (median + 1))
      noise = noises.sorted()[noises.size - 1]
      curve.push((level, min((100 * noise + flicker * max(level - black, 0)) / 100, 65_535)))
    }

    (from, to) = (to + 1, 2 * to + 1)
  }

  curve
}

fn Shoot.points(self) -> List<(Int, Int)> {
  var points = List<(Int, Int)>()
  for y in 0..@height {
    for x in 0..@width {
      greens = @readings(x, y, 'g').sorted()
      if @is_covered(x, y) { points.push((greens[0], greens[1] - greens[0])) }
    }
  }

  points
}

// The largest noise of the groups that remain. Without flicker, that's the last N.
pub fn Shoot.noise(self, black: Int) -> Int {
  curve = measured_curve(@points(), black, 0)
  curve[curve.size - 1].1
}

// The curve, or else why the set isn't measured.
pub fn Shoot.measured(self, max_value: Int, black: Int = 0, flicker: Int = 0) -> Text {
  if @noise(black) > max_value - @noise(black) { return not_still(max_value) }
  curve_text(measured_curve(@points(), black, flicker))
}

pub fn not_still(max_value: Int) -> Text {
  "the set is not still enough to measure: its noise is over half of its maximum of {max_value}"
}

// Why the set has to be refused, if two of its shots have all the same samples.
pub fn Shoot.copy_refusal(self) -> Text? {
  names = offsets.map(((dx, dy)) => "shot {dx},{dy}")
  for number, shot in @shots {
    for other, twin in @shots {
      if other != number and twin == shot {
        return "{names[number]} and {names[other]} have the same samples"
      }
    }
  }

  none
}

// The numbers of white and of covered pixels, if more than `percent`% of the covered ones are
// white.
pub fn Output.movement_refusal(self, percent: Int) -> (Int, Int)? {
  (white, black) = (@map.count(gray => gray == 255), @map.count(gray => gray == 0))
  if white * (100 - percent) > black * percent { (white, white + black) } else { none }
}

// The samples as a PGM or PPM file has them.
pub fn packed(samples: [u16], is_wide: Bool) -> List<u8> {
  var bytes = List<u8>()
  for sample in samples {
    if is_wide { bytes.push(u8(sample / 256)) }
    bytes.push(u8(sample % 256))
  }

  bytes
}

// `kind` is P5 or P6.
pub fn image_file(kind: Str, width: Int, height: Int, max_value: u16, samples: [u16]) -> List<u8> {
  concat(["{kind}\n{width} {height}\n{max_value}\n", packed(samples, max_value > 255)])
}
