// How far a still point's greens may differ: by one number, or by a curve that follows the point's
// level, which is the smaller of its two greens.

pub type Threshold = plain(u16) | curve(Curve)

// One LEVEL:N pair of a curve.
pub data Knot { level: u16, limit: u16 }

// `limits` has the curve's value at every level, so that a pixel needs only one lookup.
pub type Curve { pub readonly knots: List<Knot>, limits: List<u16> }
  claim are_a_curve(@knots)
  claim @limits.size == level_count
  claim every level in 0..level_count { @limits[level] == value_at(@knots, level) }

const level_count = 1 << 16

// Whether there's at least one knot, the levels rise, and the limits never fall.
pub fn are_a_curve(knots: [Knot]) -> Bool {
  knots.size > 0 and every later in 1..knots.size {
    knots[later - 1].level < knots[later].level and knots[later - 1].limit <= knots[later].limit
  }
}

// The straight line between the knots on each side of `level`, rounded down. Beyond the first or
// the last knot, it's that knot's limit.
pub spec fn value_at(knots: [Knot], level: Int) -> Int {
  opaque
  if knots.size == 0 { return 0 }

  last = knots[knots.size - 1]
  if knots.size == 1 or level >= last.level { return last.limit }

  before = knots[knots.size - 2]
  if level <= before.level { return value_at(knots[..knots.size - 1], level) }
  line_at(before, last, level)
}

spec fn line_at(low: Knot, high: Knot, level: Int) -> Int {
  require low.level < high.level

  low.limit + ((high.limit - low.limit) * (level - low.level)).floor_div(high.level - low.level)
}

// `value_at` looks only at the last two knots at a time, but any two neighbors have their line.
pub proof fn follows_its_knots(knots: [Knot], level: Int) {
  require knots.size > 0
  require every later in 1..knots.size {
    every earlier in 0..later { knots[earlier].level < knots[later].level }
  }

  claim if level <= knots[0].level { value_at(knots, level) == knots[0].limit }
  claim every k in 1..knots.size {
    if knots[k - 1].level <= level < knots[k].level {
      value_at(knots, level) == line_at(knots[k - 1], knots[k], level)
    }
  }

  if knots.size > 1 { follows_its_knots(knots[..knots.size - 1], level) }
}

// A curve is never stricter than its lowest limit, or looser than its highest.
pub proof fn stays_between_its_limits(knots: [Knot], low: Int, high: Int, level: Int) {
  require knots.size > 0, every knot in knots { low <= knot.limit <= high }
  claim low <= value_at(knots, level) <= high

  if knots.size > 1 {
    stays_between_its_limits(knots[..knots.size - 1], low, high, level)
  }
}

// The most that a still point's greens may differ, if the smaller is `level`.
pub spec fn Threshold.at(self, level: Int) -> Int {
  match self {
    :plain(limit) => limit
    :curve(curve) => value_at(curve.knots, level)
  }
}

pub fn Curve.new(take knots: List<Knot>) -> Curve {
  proved require are_a_curve(knots)
  claim result.knots == knots

  var limits = List.filled(Int(knots[0].level) + 1, knots[0].limit)
  for later in 1..knots.size {
    invariant limits.size == knots[later - 1].level + 1
    invariant every level in 0..limits.size { limits[level] == value_at(knots[..later], level) }

    limits.append(line(knots[later - 1], knots[later]))
  }

  limits.grow_to(level_count, knots[knots.size - 1].limit)
  Curve { knots, limits }
}

// The values at the levels above `low`'s, up to `high`'s.
fn line(low: Knot, high: Knot) -> List<u16> {
  require low.level < high.level, low.limit <= high.limit
  claim result.size == high.level - low.level and result[result.size - 1] == high.limit
  claim every step in 0..result.size { result[step] == line_at(low, high, low.level + step + 1) }

  (rise, run) = (Int(high.limit - low.limit), Int(high.level - low.level))
  List.filled_by(run, step => u16(low.limit + rise * (step + 1) / run))
}

pub inline fn Curve.limit_at(self, level: u16) -> u16 {
  claim result == value_at(@knots, level)

  @limits[Int(level)]
}

pub Curve is Shown {
  fn text(self) -> Text { @knots.map(knot => "{knot.level}:{knot.limit}").join(",") }
}

pub Threshold is Shown {
  fn text(self) -> Text {
    match self {
      :plain(limit) => "{limit}"
      :curve(curve) => "{curve}"
    }
  }
}

pub Threshold is FromText {
  misfit = "must be a whole number from 0 to 65535, or a curve of those like 527:32,1441:181, "
    + "whose levels rise and whose Ns never fall"

  fn read(text: Str) -> Threshold? {
    if text.to_int() is some(number) { return :plain(try u16.of(number)) }

    var knots = List<Knot>()
    for pair in text.split(',') {
      (level, limit) = pair.cut(':')
      knots.push(Knot { level: try read_number(level), limit: try read_number(try limit) })
    }

    if are_a_curve(knots) { :curve(Curve(knots)) } else { none }
  }
}

fn read_number(digits: Str) -> u16? { u16.of(try digits.parse_digits(10)) }
