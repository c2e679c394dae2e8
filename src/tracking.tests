import ./angles { Direction }
import ./fixtures {
  castor, dubhe, hamal, hanle, hanle_with_spire, midnight, regulus, sirius, target_of, ten_hours,
}
import ./schedule { follow }

// The visits that come after a minute's exposure of `star`, which ends at midnight.
fn after(site: Site, star: Coordinates, rest: List<Target>) -> List<Visit> {
  first: List<Target> = [target_of(star, not_before: midnight - 60)]
  visits = follow(site, ten_hours, ten_hours.dusk, first + rest).visits
  expect visits[0].end().at == midnight
  visits[1..]
}

test "tracking across north takes the winding below zero" {
  visit = after(hanle(), dubhe, [target_of(dubhe, not_before: ten_hours.dawn - 60)])[0]
  expect (visit.wait_seconds, visit.turn_seconds) == (5 * 3600 - 60, 0)
  expect visit.exposure.path[0].winding < 0 < visit.from.pointing.winding
}

test "the mount may be exactly at its cable limit when the exposure ends, and no further" {
  series: List<Target> = [target_of(regulus, not_before: midnight + 600)]
  var site = hanle()
  room = each(0, -1)
  site.mount.azimuth.max = after(site, regulus, series)[0].end().pointing.winding + room
  expect after(site, regulus, series)[0].is_tracked == (room == 0)
}

test "the wait's last second has to be within the limits too" {
  var site = hanle()
  room = each(0, -1)
  site.mount.altitude.min = sky.star_direction(site.place, hamal, midnight + 600).altitude - room
  expect after(site, hamal, [target_of(hamal, not_before: midnight + 600)])[0].is_tracked
    == (room == 0)
}

test "the mount stands still if the star outruns it during the wait" {
  var site = hanle()
  series: List<Target> = [target_of(castor, not_before: midnight + 3600)]
  expect after(site, castor, series)[0].is_tracked

  site.mount.azimuth.speed = 100
  visit = after(site, castor, series)[0]
  expect visit.turn_seconds > 0 and visit.exposure.start == midnight + 3600
}

test "the mount stands still if another star has been exposed since" {
  visits = after(hanle(), sirius, [
    target_of(regulus, not_before: midnight),
    target_of(sirius, not_before: midnight + 600),
  ])
  expect visits[1].turn_seconds > 0
}

test "tracking goes on from an interrupted exposure" {
  site = hanle_with_spire(Direction { azimuth: 190_000, altitude: 80_000 }, half_width: 100)
  visits = after(site, sirius, [
    target_of(sirius, 3600, not_before: midnight),
    target_of(sirius, not_before: midnight + 3600),
  ])
  expect visits[0].is_interrupted()
  expect visits[1].turn_seconds == 0 and visits[1].exposure.stop is none
}

test "a tracked row that gets no second is blocked as of not_before, and costs nothing" {
  (star, start) = each((hamal, midnight + 5400), (regulus, ten_hours.dawn + 600))
  visits = after(hanle(), star, [
    target_of(star, not_before: start),
    target_of(star, not_before: midnight + 2),
  ])
  expect visits[0].is_tracked and visits[0].exposure.stop?.at == start
  expect visits[0].wait_seconds == 0 and visits[0].end() == visits[0].from
  expect (visits[1].wait_seconds, visits[1].turn_seconds) == (2, 0)
}

type Seconds = Int where 0 <= it <= 300
data Question { is_regulus: Bool, is_later: Bool, is_wound: Bool, wait: Seconds }

test "a tracker's answer doesn't depend on what it was asked before" (questions: List<Question>) {
  var site = hanle()
  site.mount.azimuth.min = -400_000
  site.mount.azimuth.max = sky.star_direction(site.place, regulus, midnight + 200).azimuth
  var used = Tracker(site)
  for question in questions {
    star = if question.is_regulus { regulus } else { dubhe }
    var from = after(site, regulus, [target_of(regulus, not_before: midnight)])[0].from
    from.star = star
    if question.is_later { from.at += 1 }
    if question.is_wound { from.pointing.winding -= 360_000 }

    target = target_of(star, 1, not_before: midnight + question.wait)
    var fresh = Tracker(site)
    expect used.keep_tracking(ten_hours, from, target)
      == fresh.keep_tracking(ten_hours, from, target)
  }
}
