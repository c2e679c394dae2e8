import ./angles { Direction }
import ./fixtures { castor, dubhe, hamal, hanle, midnight, regulus, sirius, ten_hours }
import ./schedule { follow }
import ./skyline { Skyline }

fn held(star: Coordinates, until: Instant, seconds: Int = 60) -> Target {
  Target { name: "x", star, seconds, not_before: until }
}

// The visits that come after a minute's exposure of `star`, which ends at midnight.
fn after(site: Site, star: Coordinates, rest: List<Target>) -> List<Visit> {
  first: List<Target> = [held(star, midnight - 60)]
  visits = follow(site, ten_hours, ten_hours.dusk, first + rest).visits
  expect visits[0].end().at == midnight
  visits[1..]
}

test "tracking across north takes the winding below zero" {
  visit = after(hanle(), dubhe, [held(dubhe, ten_hours.dawn - 60)])[0]
  expect (visit.wait_seconds, visit.turn_seconds) == (5 * 3600 - 60, 0)
  expect visit.exposure.path[0].winding < 0 < visit.from.pointing.winding
}

test "the mount may be exactly at its cable limit when the exposure ends, and no further" {
  series: List<Target> = [held(regulus, midnight + 600)]
  var site = hanle()
  room = each(0, -1)
  site.mount.azimuth.max = after(site, regulus, series)[0].end().pointing.winding + room
  expect after(site, regulus, series)[0].is_tracked == (room == 0)
}

test "the wait's last second has to be within the limits too" {
  var site = hanle()
  room = each(0, -1)
  site.mount.altitude.min = sky.star_direction(site.place, hamal, midnight + 600).altitude - room
  expect after(site, hamal, [held(hamal, midnight + 600)])[0].is_tracked == (room == 0)
}

test "the mount stands still if the star outruns it during the wait" {
  var site = hanle()
  series: List<Target> = [held(castor, midnight + 3600)]
  expect after(site, castor, series)[0].is_tracked

  site.mount.azimuth.speed = 100
  visit = after(site, castor, series)[0]
  expect visit.turn_seconds > 0 and visit.exposure.start == midnight + 3600
}

test "the mount stands still if another star has been exposed since" {
  visits = after(hanle(), sirius, [held(regulus, midnight), held(sirius, midnight + 600)])
  expect visits[1].turn_seconds > 0
}

test "tracking goes on from an interrupted exposure" {
  var site = hanle()
  site.skyline = Skyline([
    Direction { azimuth: 189_900, altitude: 10_000 },
    Direction { azimuth: 190_000, altitude: 80_000 },
    Direction { azimuth: 190_100, altitude: 10_000 },
  ])

  visits = after(site, sirius, [held(sirius, midnight, 3600), held(sirius, midnight + 3600)])
  expect visits[0].is_interrupted()
  expect visits[1].turn_seconds == 0 and visits[1].exposure.stop is none
}

test "a tracked row that gets no second is blocked as of not_before, and costs nothing" {
  (star, start) = each((hamal, midnight + 5400), (regulus, ten_hours.dawn + 600))
  visits = after(hanle(), star, [held(star, start), held(star, midnight + 2)])
  expect visits[0].is_tracked and visits[0].exposure.stop?.at == start
  expect visits[0].wait_seconds == 0 and visits[0].end() == visits[0].from
  expect (visits[1].wait_seconds, visits[1].turn_seconds) == (2, 0)
}

type Seconds = Int where 0 <= it <= 300
data Question { is_regulus: Bool, is_later: Bool, is_wound: Bool, wait: Seconds }

test "a tracker's answer doesn't depend on what it was asked before" (questions: List<Question>) {
  var site = hanle()
  site.mount.azimuth.min = -400_000
  site.mount.azimuth.max = sky.star_direction(site.place, regulus, midnight + 200).azimuth
  var used = Tracker(site)
  for question in questions {
    star = if question.is_regulus { regulus } else { dubhe }
    var from = after(site, regulus, [held(regulus, midnight)])[0].from
    from.star = star
    if question.is_later { from.at += 1 }
    if question.is_wound { from.pointing.winding -= 360_000 }

    target = held(star, midnight + question.wait, 1)
    var fresh = Tracker(site)
    expect used.keep_tracking(ten_hours, from, target)
      == fresh.keep_tracking(ten_hours, from, target)
  }
}
