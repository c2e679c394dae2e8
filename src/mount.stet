// An altitude-azimuth mount: how far it can turn, and how long that takes.
import ./angles { Altitude, Azimuth, Direction }

// In millidegrees a second.
pub type Speed = Int where it >= 1

pub data Axis { min: Int, max: Int, speed: Speed }

// `winding` is the whole rotation from north, which the cables follow. A mount at -10 degrees and
// one at 350 face the same way, with their cables a full turn apart.
pub data Pointing { winding: Int, altitude: Altitude }

// The azimuth axis's limits are on the winding.
pub data Mount { azimuth: Axis, altitude: Axis, settle_seconds: Size, parked: Pointing }
  where azimuth.allows(parked.winding) and altitude.allows(parked.altitude)

pub fn Axis.allows(self, angle: Int) -> Bool { @min <= angle <= @max }

fn Axis.seconds_to_turn(self, angle: Int) -> Int { angle.abs().ceil_div(@speed) }

pub fn Pointing.azimuth(self) -> Azimuth { @winding.floor_mod(angles.full_turn) }

// Where the shortest move to `target` leaves the mount.
pub fn Pointing.toward(self, target: Direction) -> Pointing {
  claim result.winding == angles.nearest_winding(@winding, target.azimuth)

  Pointing {
    winding: @winding + angles.shortest_turn(@winding, target.azimuth),
    altitude: target.altitude,
  }
}

// Neither axis has to go faster than its speed.
pub spec fn Mount.can_move(self, from: Pointing, to: Pointing, seconds: Int) -> Bool {
  (to.winding - from.winding).abs() <= @azimuth.speed * seconds
    and (to.altitude - from.altitude).abs() <= @altitude.speed * seconds
}

pub proof fn Mount.more_time_is_enough(self, from: Pointing, to: Pointing, enough: Int, more: Int) {
  require @can_move(from, to, enough) and enough <= more
  claim @can_move(from, to, more)
}

// There's time to move this far and then to settle. A mount that stays put needs neither.
pub spec fn Mount.can_turn(self, rotation: Int, climb: Int, seconds: Int) -> Bool {
  if rotation == 0 and climb == 0 { return seconds >= 0 }
  rotation.abs() <= @azimuth.speed * (seconds - @settle_seconds)
    and climb.abs() <= @altitude.speed * (seconds - @settle_seconds)
}

// The axes move at the same time, each at its full speed.
pub fn Mount.seconds_to_move(self, from: Pointing, to: Pointing) -> Int {
  claim result >= 0 and @can_move(from, to, result) and not @can_move(from, to, result - 1)

  max(
    @azimuth.seconds_to_turn(to.winding - from.winding),
    @altitude.seconds_to_turn(to.altitude - from.altitude),
  )
}

// A turn is a move and then the time to settle, which a mount that stays put doesn't need.
pub fn Mount.seconds_to_turn(self, from: Pointing, to: Pointing) -> Int {
  claim result >= 0 and @can_move(from, to, result)

  // This is enough time, and no less is.
  claim every seconds: Int {
    @can_turn(to.winding - from.winding, to.altitude - from.altitude, seconds)
      == (seconds >= result)
  }

  if from == to { 0 } else { @seconds_to_move(from, to) + @settle_seconds }
}
