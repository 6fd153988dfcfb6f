// How far a still point's greens may differ: by one number, or by a curve that follows the point's
// level, which is the smaller of its two greens.

pub type Threshold = plain(u16) | curve(Curve)

// One LEVEL:N pair of a curve.
pub data Knot { level: u16, limit: u16 }

// `limits` has the curve's value at every level, so that a pixel needs only one lookup.
pub type Curve { pub readonly knots: List<Knot>, limits: List<u16> }
  claim are_a_curve(@knots)
  claim @limits.size == level_count
  claim every level in 0..level_count { @limits[level] == value_at(@knots, level) }

const level_count = 1 << 16

// Whether there's at least one knot, the levels rise, and the limits never fall.
pub fn are_a_curve(knots: [Knot]) -> Bool {
  knots.size > 0 and every later in 1..knots.size {
    knots[later - 1].level < knots[later].level and knots[later - 1].limit <= knots[later].limit
  }
}

// The straight line between the knots on each side of `level`, rounded down. Beyond the first or
// the last knot, it's that knot's limit.
pub spec fn value_at(knots: [Knot], level: Int) -> Int {
  opaque
  last = knots.last() else return 0
  if knots.size == 1 or level >= last.level { return last.limit }

  before = knots[knots.size - 2]
  if level <= before.level { return value_at(knots[..knots.size - 1], level) }
  before.limit
    + ((last.limit - before.limit) * (level - before.level)).floor_div(last.level - before.level)
}

// The most that a still point's greens may differ, if the smaller is `level`.
pub spec fn Threshold.at(self, level: Int) -> Int {
  match self {
    :plain(limit) => limit
    :curve(curve) => value_at(curve.knots, level)
  }
}

pub fn Curve.new(take knots: List<Knot>) -> Curve {
  proved require are_a_curve(knots)
  claim result.knots == knots

  var limits = List.filled(Int(knots[0].level) + 1, knots[0].limit)
  for later in 1..knots.size {
    (low, high) = (knots[later - 1], knots[later])
    (rise, run) = (Int(high.limit - low.limit), Int(high.level - low.level))
    limits.append(List.filled_by(run, step => u16(low.limit + rise * (step + 1) / run)))
  }

  limits.grow_to(level_count, knots[knots.size - 1].limit)
  Curve { knots, limits }
}

pub inline fn Curve.limit_at(self, level: u16) -> u16 {
  claim result == value_at(@knots, level)

  @limits[Int(level)]
}

pub Curve is Shown {
  fn text(self) -> Text { @knots.map(knot => "{knot.level}:{knot.limit}").join(",") }
}

pub Threshold is Shown {
  fn text(self) -> Text {
    match self {
      :plain(limit) => "{limit}"
      :curve(curve) => "{curve}"
    }
  }
}

pub Threshold is FromText {
  misfit = "must be a whole number from 0 to 65535, or a curve of those like 527:32,1441:181, "
    + "whose levels rise and whose Ns never fall"

  fn read(text: Str) -> Threshold? {
    if text.to_int() is some(number) { return :plain(try u16.of(number)) }

    var knots = List<Knot>()
    for pair in text.split(',') {
      (level, limit) = pair.cut(':')
      knots.push(Knot { level: try read_number(level), limit: try read_number(try limit) })
    }

    if are_a_curve(knots) { :curve(Curve(knots)) } else { none }
  }
}

fn read_number(digits: Str) -> u16? { u16.of(try digits.parse_digits(10)) }
