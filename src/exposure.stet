// Follows one star across the sky a second at a time, until its exposure is done or has to stop.
//
// course.stet and forecast.stet restate what stops an exposure, for speed, so a change to that has
// to be made there too. forecast.tests compares the two.
import ./angles { Direction, full_turn, half_turn }
import ./mount { Axis, Mount, Pointing }
import ./site { Site }
import ./sky { Coordinates, Instant }

pub type Obstacle = dawn | skyline | altitude_limit | too_fast | cable_limit

// The first second that couldn't be observed, and where the mount would have had to point then.
pub data Stop { obstacle: Obstacle, at: Instant, pointing: Pointing }

// `path` has the mount's pointing at each second from `start`, so it has one more sample than the
// exposure has seconds. It's empty if even the first couldn't be observed.
pub data Exposure { start: Instant, path: List<Pointing>, stop: Stop? }

pub fn Exposure.seconds(self) -> Int {
  claim result == max(@path.size - 1, 0)

  if @path.is_empty() { 0 } else { @path.size - 1 }
}

// Where the mount has to point at `start`, whether or not it can.
pub spec fn Exposure.aim(self) -> Pointing? { @path.first() else @stop?.pointing }

// Exposes `star` for up to `seconds`. At `start`, the mount has reached it and is at `first`.
pub fn expose(
  site: Site,
  dawn: Instant,
  star: Coordinates,
  start: Instant,
  first: Pointing,
  seconds: Int,
) -> Exposure {
  require seconds >= 1
  proved require faces(site, star, start, first)
  claim result.start == start and result.is_safe(site, dawn, star)
  claim result.is_explained(site, dawn, star, seconds)
  claim result.aim() == first

  var path = List<Pointing>(), previous = first
  while path.size <= seconds {
    invariant previous == (path.last() else first) and (path.first() else first) == first

    at = start + path.size
    seen = sky.star_direction(site.place, star, at)
    pointing = previous.toward(seen)
    if obstacle_at(site, at > dawn, seen, previous, pointing) is some(obstacle) {
      return Exposure { start, path, stop: Stop { obstacle, at, pointing } }
    }

    path.push(pointing)
    previous = pointing
  }

  Exposure { start, path, stop: none }
}

// If there are several, this names the one in the sky before any of the mount's.
fn obstacle_at(
  site: Site,
  is_light: Bool,
  seen: Direction,
  from: Pointing,
  to: Pointing,
) -> Obstacle? {
  if is_light { return :dawn }
  if site.skyline.hides(seen) { return :skyline }
  mount_obstacle(site.mount, from, to)
}

// What keeps the mount from making this move in one second.
pub fn mount_obstacle(mount: Mount, from: Pointing, to: Pointing) -> Obstacle? {
  if not mount.altitude.allows(to.altitude) { return :altitude_limit }
  if mount.seconds_to_move(from, to) > 1 { return :too_fast }
  if not mount.azimuth.allows(to.winding) { return :cable_limit }
  none
}

pub spec fn is_within(axis: Axis, angle: Int) -> Bool { axis.min <= angle <= axis.max }

pub spec fn faces(site: Site, star: Coordinates, at: Instant, pointing: Pointing) -> Bool {
  sky.star_direction(site.place, star, at) returns _
    and sky.star_direction(site.place, star, at).azimuth == pointing.winding.floor_mod(full_turn)
    and sky.star_direction(site.place, star, at).altitude == pointing.altitude
}

pub spec fn clears_skyline(site: Site, star: Coordinates, at: Instant) -> Bool {
  sky.star_direction(site.place, star, at) returns _
    and site.skyline.hides(sky.star_direction(site.place, star, at)) returns _
    and not site.skyline.hides(sky.star_direction(site.place, star, at))
}

// At every sample, it's not past dawn, the star is above the skyline, and the mount faces it from
// within its limits. Between samples the winding never jumps, at north or anywhere else.
pub spec fn Exposure.is_safe(self, site: Site, dawn: Instant, star: Coordinates) -> Bool {
  (every i, pointing in @path {
    @start + i <= dawn
      and clears_skyline(site, star, @start + i)
      and faces(site, star, @start + i, pointing)
      and is_within(site.mount.azimuth, pointing.winding)
      and is_within(site.mount.altitude, pointing.altitude)
  })
    and every i in 1..@path.size {
      site.mount.can_move(@path[i - 1], @path[i], 1)
        and (@path[i].winding - @path[i - 1].winding).abs() <= half_turn
    }
}

// The exposure is whole, or else its obstacle really is there at the very next second, on the lap
// that the mount was following.
pub spec fn Exposure.is_explained(
  self,
  site: Site,
  dawn: Instant,
  star: Coordinates,
  wanted: Int,
) -> Bool {
  stop = @stop else return @path.size == wanted + 1
  is_there = match stop.obstacle {
    :dawn => stop.at > dawn
    :skyline => not clears_skyline(site, star, stop.at)
    :altitude_limit => not is_within(site.mount.altitude, stop.pointing.altitude)
    :too_fast => @path.last() is some(last) and not site.mount.can_move(last, stop.pointing, 1)
    :cable_limit => not is_within(site.mount.azimuth, stop.pointing.winding)
  }

  is_there
    and @path.size <= wanted
    and stop.at == @start + @path.size
    and faces(site, star, stop.at, stop.pointing)
    and (stop.pointing.winding - (@path.last() else stop.pointing).winding).abs() <= half_turn
}
