// Puts into words what went wrong with a visit.
import ./angles
import ./delays { Delay }
import ./exposure { Stop }
import ./mount { Axis }
import ./night { Night }
import ./site { Site }
import ./visit { Unwinding, Visit }

// One sentence for each finding.
pub fn describe(site: Site, night: Night, visit: Visit) -> List<Text> {
  var sentences = List<Text>()
  if visit.unwinding is some(unwinding) { sentences.push(unwound(site, night, visit, unwinding)) }
  if visit.exposure.stop is some(stop) { sentences.push(stopped(site, night, visit, stop)) }
  if visit.lost_to_unwinding(site, night) is some(lost) {
    sentences.push(
      "Without that unwinding, it would start at {night.clock(lost.exposure.start)} "
        + "and get {lost.exposure.seconds()} s."
    )
  }

  if visit.target.start_by is some(deadline) and visit.seconds_late() > 0 {
    sentences.push("Late: it starts {visit.seconds_late()} s after {night.clock(deadline)}.")
  }

  sentences
}

// This is none if the delay did no harm. `last_turn` names the target of the latest unwinding.
pub fn cost_of_delay(night: Night, visit: Visit, delay: Delay, last_turn: Str) -> Text? {
  var gains = List<Text>()
  if visit.target.start_by is some(deadline) and visit.seconds_late() > 0 {
    late = delay.start - deadline
    gains.push(if late > 0 { "still be {late} s late" } else { "be on time" })
  }

  lost = delay.seconds - visit.exposure.seconds()
  if lost > 0 { gains.push("get {lost} s more") }
  if gains.is_empty() { return none }

  turns = if delay.turns == 1 { "the unwinding for" } else { "the {delay.turns} unwindings up to" }
  "Without {turns} {last_turn}, it would start at {night.clock(delay.start)} "
    + "and {gains.join(" and ")}."
}

fn unwound(site: Site, night: Night, visit: Visit, unwinding: Unwinding) -> Text {
  winding = unwinding.overwound.pointing.winding
  danger = "the short turn of {signed(unwinding.short_rotation)} would have the cables past "
    + "{passed_limit(site.mount.azimuth, winding)} by {night.clock(unwinding.overwound.at)}"
  if visit.is_skipped() { return "Would have to unwind: {danger}." }
  "Unwinds {signed(visit.rotation())} in {visit.turn_seconds} s: {danger}."
}

fn stopped(site: Site, night: Night, visit: Visit, stop: Stop) -> Text {
  why = cause(site, stop)
  if not visit.is_skipped() {
    return "Interrupted at {night.clock(visit.end().at)}, "
      + "after {visit.exposure.seconds()} of {visit.target.seconds} s: {why}."
  }

  if stop.obstacle is :dawn { return "Blocked: dawn comes before it can start." }
  "Blocked at {night.clock(stop.at)}: {why}."
}

fn cause(site: Site, stop: Stop) -> Text {
  pointing = stop.pointing
  altitude = angles.text(pointing.altitude)
  match stop.obstacle {
    :dawn => "it runs into dawn"
    :skyline => "it's at altitude {altitude}, behind the "
      + "{angles.text(site.skyline.height(pointing.azimuth()))} skyline "
      + "at azimuth {angles.text(pointing.azimuth())}"
    :altitude_limit => "it's at altitude {altitude}, past the mount's limit of "
      + passed_limit(site.mount.altitude, pointing.altitude)
    :too_fast => "at altitude {altitude} it moves faster than the mount can follow"
    :cable_limit => "following it would wind the cables past "
      + passed_limit(site.mount.azimuth, pointing.winding)
  }
}

fn passed_limit(axis: Axis, angle: Int) -> Text {
  angles.text(if angle > axis.max { axis.max } else { axis.min })
}

fn signed(angle: Int) -> Text {
  if angle > 0 { "+{angles.text(angle)}" } else { angles.text(angle) }
}
