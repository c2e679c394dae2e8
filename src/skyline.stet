// The mountains around the telescope, as surveyed points joined by straight lines.
import ./angles { Altitude, Azimuth, Direction, full_turn }

data Point { azimuth: Int, altitude: Altitude }

// The points run clockwise. The last is repeated a turn before the first, and the first a turn
// after the last, so that the line across north is like any other.
pub type Skyline { points: List<Point> }
  where points.size >= 2
      and points[0].azimuth <= 0
      and points[points.size - 1].azimuth >= full_turn,
    every i in 1..points.size { points[i - 1].azimuth < points[i].azimuth }

pub type Invalid = empty | two_heights(Azimuth)

// The survey may be in any order.
pub fn Skyline.new(survey: [Direction]) -> Skyline {
  var points = survey.map(seen => Point { azimuth: seen.azimuth, altitude: seen.altitude })
  points.sort_by(point => point.azimuth)
  points.dedup()
  for i in 1..points.size {
    azimuth = points[i].azimuth
    if points[i - 1].azimuth == azimuth { fail Invalid.two_heights(azimuth) }
  }

  first = points.first() else fail Invalid.empty
  last = points[points.size - 1]
  points.insert(0, Point { ..last, azimuth: last.azimuth - full_turn })
  points.push(Point { ..first, azimuth: first.azimuth + full_turn })
  Skyline { points }
}

// The ridge's altitude, rounded down.
pub fn Skyline.height(self, azimuth: Azimuth) -> Int {
  next = @point_after(azimuth)
  height_between(@points[next - 1], @points[next], azimuth)
}

// A target that's exactly on the ridge is hidden.
pub fn Skyline.hides(self, target: Direction) -> Bool {
  // The answer is that of the exact line between the points on either side, with no rounding.
  claim every i in 1..@points.size {
    if @points[i - 1].azimuth <= target.azimuth < @points[i].azimuth {
      result == not is_above(target, @points[i - 1], @points[i])
    }
  }

  target.altitude <= @height(target.azimuth)
}

fn Skyline.point_after(self, azimuth: Azimuth) -> Int {
  claim 1 <= result < @points.size
  claim every i, point in @points { (point.azimuth <= azimuth) == (i < result) }

  @points.partition_point(point => point.azimuth <= azimuth)
}

fn height_between(left: Point, right: Point, azimuth: Azimuth) -> Int {
  rise = (right.altitude - left.altitude) * (azimuth - left.azimuth)
  left.altitude + rise.floor_div(right.azimuth - left.azimuth)
}

// From `left`, the slope up to the target is steeper than the slope up to `right`.
spec fn is_above(target: Direction, left: Point, right: Point) -> Bool {
  (target.altitude - left.altitude) * (right.azimuth - left.azimuth)
    > (right.altitude - left.altitude) * (target.azimuth - left.azimuth)
}
