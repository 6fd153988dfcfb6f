// What a measured curve has to be, for a list of points. Nothing here is built into the program,
// and it knows nothing of tallies.

import ./tally { Point }

// The rules' own number of groups, which is kept apart from the one that the code uses.
pub const group_count = 13

pub spec fn light(level: Int, black: Int) -> Int { max(level - black, 0) }

// The least light of a group. Each ends where the next begins, and the last ends at 65536.
pub spec fn least_light(number: Int) -> Int {
  if number <= 0 { 0 } else if number == 1 { 16 } else { 2 * least_light(number - 1) }
}

pub spec fn group(points: [Point], black: Int, number: Int) -> [Point] {
  points.filter(point => least_light(number) <= light(point.level, black) < least_light(number + 1))
}

pub spec fn highest_level(points: [Point]) -> Int {
  claim every point in points { point.level <= result }
  claim if points.size == 0 {
    result == 0
  } else {
    any point in points { point.level == result }
  }

  last = points.last() else return 0
  max(highest_level(points[..points.size - 1]), Int(last.level))
}

// The least difference that half of the points are within, counting up from `from`. From 0, that's
// the middle one, or the lower of two.
pub spec fn median(points: [Point], from: Int) -> Int {
  decreases 65_535 - from
  claim result >= from

  if from >= 65_535 or 2 * points.count(point => point.difference <= from) >= points.size {
    from
  } else {
    median(points, from + 1)
  }
}

pub spec fn remains(points: [Point], black: Int, number: Int) -> Bool {
  1000 * group(points, black, number).size >= points.size
}

// The largest noise of those that remain of the `count` darkest groups.
pub spec fn noise(points: [Point], black: Int, count: Int) -> Int {
  if count <= 0 { return 0 }

  darker = noise(points, black, count - 1)
  if not remains(points, black, count - 1) { return darker }
  max(darker, 8 * (median(group(points, black, count - 1), 0) + 1))
}

// The LEVEL and the N that each of those groups gives.
pub spec fn pairs(points: [Point], black: Int, flicker: Int, count: Int) -> [(Int, Int)] {
  if count <= 0 { return [] }

  darker = pairs(points, black, flicker, count - 1)
  if not remains(points, black, count - 1) { return darker }

  level = highest_level(group(points, black, count - 1))
  darker + [(level, min(noise(points, black, count) + flicker * light(level, black) / 100, 65_535))]
}
