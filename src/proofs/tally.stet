// How the counts add up, and why the rules always give a curve.

part of tally

proof fn one_more_difference(points: [Point], difference: Int) {
  require 0 <= difference < widest
  claim points.count(point => point.difference <= difference)
    == points.count(point => point.difference < difference) + counted_at(points, difference)
  claim points.count(point => point.difference <= difference)
    == points.count(point => point.difference < difference + 1)
}

proof fn counts_add_up(group: Group, end: Int) {
  require 0 <= end <= group.counts.size
  claim group.counts[..end].sum()
    == group.points.count(point => min(point.difference, widest) < end)

  if end > 0 { counts_add_up(group, end - 1) }
}

// How many points are in the groups before `number`.
spec fn darker_than(points: [Point], black: Int, number: Int) -> Int {
  points.count(point => curve_rules.light(point.level, black) < curve_rules.least_light(number))
}

proof fn one_more_group(points: [Point], black: Int, number: Int) {
  require 0 <= number < group_count
  claim darker_than(points, black, number + 1)
    == darker_than(points, black, number) + curve_rules.group(points, black, number).size
}

// If no group remained, they'd have fewer than 13 in 1,000 of the points between them.
proof fn a_group_remains(points: [Point], black: Int, flicker: Int, count: Int) {
  require 0 <= count <= group_count
  claim curve_rules.pairs(points, black, flicker, count).size > 0
    or 1000 * darker_than(points, black, count) <= count * points.size

  if count > 0 {
    a_group_remains(points, black, flicker, count - 1)
    one_more_group(points, black, count - 1)
  }
}

// A later group has more light than any pair so far, and no less noise.
proof fn pairs_rise(points: [Point], black: u16, flicker: Percent, count: Int) {
  spec pairs = curve_rules.pairs(points, black, flicker, count)

  require 0 <= count <= group_count, points.size > 0

  claim every k in 1..pairs.size { pairs[k - 1].0 < pairs[k].0 and pairs[k - 1].1 <= pairs[k].1 }
  claim if pairs.last() is some((level, limit)) {
    curve_rules.light(level, black) < curve_rules.least_light(count)
      and limit <= 65_535
      and limit
        <= curve_rules.noise(points, black, count) + flicker * curve_rules.light(level, black) / 100
  }

  claim if flicker == 0 {
    every pair in pairs { pair.1 <= curve_rules.noise(points, black, count) }
  }

  if count > 0 { pairs_rise(points, black, flicker, count - 1) }
}

proof fn pairs_are_a_curve(points: [Point], black: u16, flicker: Percent, knots: [Knot]) {
  require points.size > 0, pairs_of(knots) == curve_rules.pairs(points, black, flicker, group_count)
  claim knots.size > 0
  claim every k in 1..knots.size {
    knots[k - 1].level < knots[k].level and knots[k - 1].limit <= knots[k].limit
  }

  a_group_remains(points, black, flicker, group_count)
  pairs_rise(points, black, flicker, group_count)
}
