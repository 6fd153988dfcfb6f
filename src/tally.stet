// Counts a still set's points by their light and by how far their greens differ, and works out a
// curve from the counts. Its size is fixed, however many points there are.

import ./thresholds { Curve, Knot }

// `level` is the smaller of a covered point's greens, and `difference` is how far apart they are.
pub data Point { level: u16, difference: u16 }

pub type Percent = Int where 0 <= it <= 100

// The groups have the lights from 0 to 15, from 16 to 31, from 32 to 63, and so on up to 65535.
const group_count = 13

// A group with fewer than one in this many of the points is left out.
const rarest_share = 1000

// A median of this much already gives the largest N, so wider differences are counted with it.
const widest: u16 = 8191

// `counts` has the number of points with each difference.
type Group { highest_level: u16, counts: List<Size> }

pub type Tally { pub readonly black: u16, groups: List<Group> }

pub fn Tally.new(black: u16) -> Tally {
  empty = Group { highest_level: 0, counts: List.filled(Int(widest) + 1, 0) }
  Tally { black, groups: List.filled(group_count, empty) }
}

inline fn light(level: u16, black: u16) -> u16 { max(level, black) - black }

inline fn group_of(light: u16) -> Int { 12 - (light | 15).leading_zeros() }

pub inline fn Tally.add(edit self, point: Point) {
  edit group = @groups[group_of(light(point.level, @black))]
  group.counts[Int(min(point.difference, widest))] += 1
  if point.level > group.highest_level { group.highest_level = point.level }
}

// Adds all of another tally's points.
pub fn Tally.join(edit self, other: Tally) {
  require other.black == @black

  for number in 0..group_count { @groups[number].join(other.groups[number]) }
}

fn Group.join(edit self, other: Group) {
  @highest_level = max(@highest_level, other.highest_level)
  for difference, count in other.counts { @counts[difference] += count }
}

fn Group.size(self) -> Int { @counts.sum() }

// Of two middle differences, this is the lower.
fn Group.median(self) -> Int {
  half = @size().ceil_div(2)
  var reached = 0
  for difference in 0..Int(widest) {
    reached += @counts[difference]
    if reached >= half { return difference }
  }

  widest
}

// `flicker` is how far the flashes may differ. There has to be at least one point.
pub fn Tally.curve(self, flicker: Percent) -> Curve {
  least = @groups.sum(group => group.size()).ceil_div(rarest_share)
  var knots = List<Knot>(), noise = 0
  for group in @groups {
    if group.size() < least { continue }

    level = group.highest_level
    noise = max(noise, 8 * (group.median() + 1))
    limit = min(noise + flicker * light(level, @black) / 100, 65_535)
    knots.push(Knot { level, limit: u16(limit) })
  }

  Curve(knots)
}
