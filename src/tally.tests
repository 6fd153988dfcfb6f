import random
import ./model

// Each of `runs` is a count of points, their level and their difference.
fn curve_of(runs: [(Int, u16, u16)], black: u16 = 0, flicker: Percent = 0) -> Text {
  var tally = Tally(black)
  for (count, level, difference) in runs {
    for _ in 0..count { tally.add(Point { level, difference }) }
  }

  "{tally.curve(flicker)}"
}

test "a group gives its highest level, and ends just below a power of two" {
  expect curve_of([(1, 0, 0), (1, 15, 0), (1, 16, 0), (1, 31, 0), (1, 32, 0)]) == "15:8,31:8,32:8"
  expect curve_of([(1, 32_767, 0), (1, 32_768, 0), (1, 65_535, 0)]) == "32767:8,65535:8"
}

test "points at or below black are in the darkest group" {
  expect curve_of([(1, 0, 0), (1, 115, 0), (1, 116, 0)], black: 100) == "115:8,116:8"
  expect curve_of([(1, 3, 1), (1, 60_000, 2)], black: 65_535, flicker: 100) == "60000:16"
}

test "the median of an even count is the lower middle one" {
  expect curve_of([(2, 9, 1), (2, 9, 5)]) == "9:16"
  expect curve_of([(2, 9, 1), (3, 9, 5)]) == "9:48"
}

test "a group with one in 1,000 is kept, and one with fewer shapes nothing" {
  expect curve_of([(1, 9, 50), (999, 100, 1)]) == "9:408,100:408"
  expect curve_of([(1, 9, 50), (1000, 100, 1)]) == "100:16"
}

test "a darker group's noise is carried up, but not its flicker" {
  expect curve_of([(1, 59, 3), (1, 110, 0)], black: 40, flicker: 10) == "59:33,110:39"
}

test "N is at most 65535" {
  expect curve_of([(1, 9, 8190)]) == "9:65528"
  expect curve_of([(1, 9, each(u16(8191), 8192, 65_526))]) == "9:65535"
  expect curve_of([(1, 65_535, 0)], flicker: 100) == "65535:65535"
  expect curve_of([(3, 9, 1), (2, 9, 60_000)]) == "9:16"
}

test "any points give the model's curve, however they're split" (flicker: Percent, seed: u32) {
  var rng = random.new(seed)
  black = u16(rng.below(1 << rng.below(17)))
  points = List.filled_by(1 + rng.below(60), _ => {
    (rng.below(1 << rng.below(17)), rng.below(1 << rng.below(17)))
  })

  var tallies = [Tally(black), Tally(black)]
  for (level, difference) in points {
    tallies[rng.below(2)].add(Point { level: u16(level), difference: u16(difference) })
  }

  var whole = copy tallies[0]
  whole.join(tallies[1])
  expect "{whole.curve(flicker)}" == model.curve_text(model.measured_curve(points, black, flicker))
}
