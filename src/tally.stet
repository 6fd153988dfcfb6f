// Counts a still set's points by their light and by how far their greens differ, and works out a
// curve from the counts. Its size is fixed, however many points there are.

part proofs/tally

import ./curve_rules
import ./percent { Percent }
import ./thresholds { Curve, Knot }

// `level` is the smaller of a covered point's greens, and `difference` is how far apart they are.
pub data Point { level: u16, difference: u16 }

// The groups have the lights from 0 to 15, from 16 to 31, from 32 to 63, and so on up to 65535.
const group_count = 13

// A group with fewer than one in this many of the points is left out.
const rarest_share = 1000

// A median of this much already gives the largest N, so wider differences are counted with it.
const widest: u16 = 8191

// `counts` has the number of points with each difference.
type Group { points: ProofOnly<List<Point>>, highest_level: u16, counts: List<Size> }
  claim @highest_level == curve_rules.highest_level(@points)
  claim @counts.size == widest + 1
  claim every difference in 0..@counts.size {
    @counts[difference] == counted_at(@points, difference)
  }

spec fn counted_at(points: [Point], difference: Int) -> Int {
  points.count(point => min(point.difference, widest) == difference)
}

pub type Tally {
  pub readonly points: ProofOnly<List<Point>>,
  pub readonly black: u16,
  groups: List<Group>,
}
  claim @groups.size == group_count
  claim every number, group in @groups {
    group.points == curve_rules.group(@points, @black, number)
  }

pub fn Tally.new(black: u16) -> Tally {
  claim result.black == black and result.points.size == 0

  counts: List<Size> = List.filled(Int(widest) + 1, 0)
  empty = Group { points: proof_only([]), highest_level: 0, counts }
  Tally { points: proof_only([]), black, groups: List.filled(group_count, empty) }
}

inline fn light(level: u16, black: u16) -> u16 { max(level, black) - black }

inline fn group_of(light: u16) -> Int {
  claim 0 <= result < group_count
  claim every number in 0..group_count {
    (number == result)
      == (curve_rules.least_light(number) <= light < curve_rules.least_light(number + 1))
  }

  12 - (light | 15).leading_zeros()
}

pub inline fn Tally.add(edit self, point: Point) {
  claim @points == old @points + [point] and @black == old @black

  @groups[group_of(light(point.level, @black))].add(point)
  @points = proof_only(@points + [point])
}

inline fn Group.add(edit self, point: Point) {
  claim @points == old @points + [point]

  @counts[Int(min(point.difference, widest))] += 1
  if point.level > @highest_level { @highest_level = point.level }
  @points = proof_only(@points + [point])
}

// Adds all of another tally's points.
pub fn Tally.join(edit self, other: Tally) {
  require other.black == @black
  claim @points == old @points + other.points and @black == old @black

  for number in 0..group_count {
    invariant every k in 0..group_count {
      @groups[k].points
        == if k < number {
          (old @groups)[k].points + other.groups[k].points
        } else {
          (old @groups)[k].points
        }
    }

    @groups[number].join(other.groups[number])
  }

  @points = proof_only(@points + other.points)
}

fn Group.join(edit self, other: Group) {
  claim @points == old @points + other.points

  for difference, count in other.counts { @counts[difference] += count }

  @highest_level = max(@highest_level, other.highest_level)
  @points = proof_only(@points + other.points)
}

fn Group.size(self) -> Int {
  claim result == @points.size

  proof counts_add_up(self, @counts.size)
  @counts.sum()
}

fn Tally.size(self) -> Int {
  claim result == @points.size

  var total = 0
  for number, group in @groups {
    invariant total == darker_than(@points, @black, number)

    total += group.size()
    proof one_more_group(@points, @black, number)
  }

  total
}

// Of two middle differences, this is the lower.
fn Group.median(self) -> Int {
  claim result == min(curve_rules.median(@points, 0), widest)

  half = @size().ceil_div(2)
  var reached = 0
  for difference in 0..Int(widest) {
    invariant reached == @points.count(point => point.difference < difference)
    invariant curve_rules.median(@points, 0) == curve_rules.median(@points, difference)

    reached += @counts[difference]
    proof one_more_difference(@points, difference)
    if reached >= half { return difference }
  }

  widest
}

fn Group.noise(self) -> Int { 8 * (@median() + 1) }

// A group remains if it has at least this many points.
fn Tally.least_group_size(self) -> Int { @size().ceil_div(rarest_share) }

// The largest noise of the groups that remain, or 65536 if it's more than that.
pub fn Tally.noise(self) -> Int {
  claim result == min(curve_rules.noise(@points, @black, curve_rules.group_count), 65_536)

  least = @least_group_size()
  var noise = 0
  for group in @groups {
    if group.size() >= least { noise = max(noise, group.noise()) }
  }

  noise
}

// `flicker` is how far the flashes may differ.
pub fn Tally.curve(self, flicker: Percent) -> Curve {
  require @size() > 0
  claim pairs_of(result.knots)
    == curve_rules.pairs(@points, @black, flicker, curve_rules.group_count)
  claim if flicker == 0 {
    every knot in result.knots {
      knot.limit <= curve_rules.noise(@points, @black, curve_rules.group_count)
    }
  }

  least = @least_group_size()
  var knots = List<Knot>(), noise = 0
  for number, group in @groups {
    invariant noise == min(curve_rules.noise(@points, @black, number), 8 * (widest + 1))
    invariant pairs_of(knots) == curve_rules.pairs(@points, @black, flicker, number)

    if group.size() < least { continue }

    level = group.highest_level
    noise = max(noise, group.noise())
    limit = min(noise + flicker * light(level, @black) / 100, 65_535)
    knots.push(Knot { level, limit: u16(limit) })
  }

  proof pairs_are_a_curve(@points, @black, flicker, knots)
  proof pairs_rise(@points, @black, flicker, group_count)
  Curve(knots)
}

pub spec fn pairs_of(knots: [Knot]) -> [(Int, Int)] {
  knots.map(knot => (Int(knot.level), Int(knot.limit)))
}
