// The mountains around the telescope, as surveyed points joined by straight lines.
import ./angles { Altitude, Azimuth, Direction, full_turn }

data Point { azimuth: Int, altitude: Altitude }

// The points run clockwise. The last is repeated a turn before the first, and the first a turn
// after the last, so that the line across north is like any other.
pub type Skyline { points: List<Point> }
  where points.size >= 2
      and -full_turn <= points[0].azimuth <= 0
      and full_turn <= points[points.size - 1].azimuth < 2 * full_turn,
    every i in 1..points.size { points[i - 1].azimuth < points[i].azimuth }

pub type Invalid = empty | two_heights(Azimuth)

// The survey may be in any order.
pub fn Skyline.new(survey: [Direction]) -> Skyline {
  claim fails == (survey.is_empty() or has_two_heights(survey))
  claim if succeeds { result.traces(survey) }

  var points = clockwise_points(survey)
  first = points.first() else fail Invalid.empty
  last = points[points.size - 1]
  points.insert(0, Point { ..last, azimuth: last.azimuth - full_turn })
  points.push(Point { ..first, azimuth: first.azimuth + full_turn })
  Skyline { points }
}

fn clockwise_points(survey: [Direction]) -> List<Point> {
  claim fails == has_two_heights(survey)
  claim if succeeds { are_surveyed(result, survey) }

  var points = survey.map(seen => Point { azimuth: seen.azimuth, altitude: seen.altitude })
  points.sort_by(point => point.azimuth)
  points.dedup()
  prove are_surveyed(points, survey)
  prove every i in 1..points.size {
    points[i - 1].azimuth <= points[i].azimuth and points[i - 1] != points[i]
  }

  for i in 1..points.size {
    azimuth = points[i].azimuth
    if points[i - 1].azimuth == azimuth { fail Invalid.two_heights(azimuth) }
  }

  points
}

pub spec fn has_two_heights(survey: [Direction]) -> Bool {
  any a in survey {
    any b in survey { a.azimuth == b.azimuth and a.altitude != b.altitude }
  }
}

// The line closes across north, and goes through all of the survey's points and no others.
pub spec fn Skyline.traces(self, survey: [Direction]) -> Bool {
  last = @points.size - 1
  last >= 2
    and are_surveyed(@points[1..last], survey)
    and is_a_turn_before(@points[0], @points[last - 1])
    and is_a_turn_before(@points[1], @points[last])
}

spec fn are_surveyed(points: [Point], survey: [Direction]) -> Bool {
  (every seen in survey {
    any point in points { is_at(point, seen) }
  })
    and every point in points {
      any seen in survey { is_at(point, seen) }
    }
}

spec fn is_at(point: Point, seen: Direction) -> Bool {
  point.azimuth == seen.azimuth and point.altitude == seen.altitude
}

spec fn is_a_turn_before(a: Point, b: Point) -> Bool {
  a.azimuth + full_turn == b.azimuth and a.altitude == b.altitude
}

// The ridge's altitude, rounded down.
pub fn Skyline.height(self, azimuth: Azimuth) -> Int {
  next = @point_after(azimuth)
  height_between(@points[next - 1], @points[next], azimuth)
}

// A target that's exactly on the ridge is hidden.
pub fn Skyline.hides(self, target: Direction) -> Bool {
  claim never panics

  // The answer is that of the exact line between the points on either side, with no rounding.
  claim every i in 1..@points.size {
    if @points[i - 1].azimuth <= target.azimuth < @points[i].azimuth {
      result == not is_above(target, @points[i - 1], @points[i])
    }
  }

  target.altitude <= @height(target.azimuth)
}

fn Skyline.point_after(self, azimuth: Azimuth) -> Int {
  claim 1 <= result < @points.size
  claim every i, point in @points { (point.azimuth <= azimuth) == (i < result) }

  @points.partition_point(point => point.azimuth <= azimuth)
}

fn height_between(left: Point, right: Point, azimuth: Azimuth) -> Int {
  rise = (right.altitude - left.altitude) * (azimuth - left.azimuth)
  left.altitude + rise.floor_div(right.azimuth - left.azimuth)
}

// From `left`, the slope up to the target is steeper than the slope up to `right`.
spec fn is_above(target: Direction, left: Point, right: Point) -> Bool {
  (target.altitude - left.altitude) * (right.azimuth - left.azimuth)
    > (right.altitude - left.altitude) * (target.azimuth - left.azimuth)
}

// A target is hidden unless it's above the straight line that joins the nearest surveyed points on
// its left and its right, which may be across north.
pub proof fn hides_as_surveyed(
  skyline: Skyline,
  survey: [Direction],
  target: Direction,
  left: Direction,
  right: Direction,
) {
  require skyline.traces(survey) and survey.has(left) and survey.has(right)
  require every seen in survey {
    leftward(target, left) <= leftward(target, seen)
      and rightward(target, right) <= rightward(target, seen)
  }

  claim skyline.hides(target) == not clears_line(target, left, right)

  points = skyline.points
  next = skyline.point_after(target.azimuth)
  last = points.size - 1
  prove every i in 0..points.size {
    every j in i + 1..points.size { points[i].azimuth < points[j].azimuth }
  }

  prove any i in 1..last { is_at(points[i], left) }
  prove any seen in survey {
    is_at(points[if next == 1 { last - 1 } else { next - 1 }], seen)
  }

  prove any seen in survey {
    is_at(points[if next == last { 1 } else { next }], seen)
  }
}

// Whatever lies between the points, nothing is seen through one that was surveyed.
pub proof fn peaks_hide(skyline: Skyline, survey: [Direction], peak: Direction, target: Direction) {
  require skyline.traces(survey) and survey.has(peak)
  require target.azimuth == peak.azimuth and target.altitude <= peak.altitude
  claim skyline.hides(target)
}

// The line's height is an average of the two points', in which the nearer one weighs more.
spec fn clears_line(target: Direction, left: Direction, right: Direction) -> Bool {
  target.altitude * (leftward(target, left) + rightward(target, right))
    > left.altitude * rightward(target, right) + right.altitude * leftward(target, left)
}

// How far it is around the horizon from `target` to `seen`. A point straight below is on the left.
spec fn leftward(target: Direction, seen: Direction) -> Int {
  apart = target.azimuth - seen.azimuth
  if apart >= 0 { apart } else { apart + full_turn }
}

spec fn rightward(target: Direction, seen: Direction) -> Int { full_turn - leftward(target, seen) }
