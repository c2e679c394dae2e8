// When it's dark, and how the observatory's clock reads during one night.
import time
import ./angles { Altitude }
import ./sky { Instant, Place }

const minute = 60
const hour = 60 * minute
const day = 24 * hour

// How many seconds the observatory's clock is ahead of UTC.
pub type UtcOffset = Int where -day < it < day

// `dusk` and `dawn` are the first and last dark seconds in the 24 hours from `noon`, which is the
// Sun's noon and not the clock's.
pub data Night { noon: Instant, dusk: Instant, dawn: Instant, utc_offset: UtcOffset }
  where noon <= dusk <= dawn < noon + day

// The night that begins on `date`, or none if the Sun never gets below `dark_below`.
pub fn find(place: Place, date: time.Date, utc_offset: UtcOffset, dark_below: Altitude) -> Night? {
  claim if result is some(night) {
    every at in night.dusk..=night.dawn { sky.sun_altitude(place, at) < dark_below }
  }

  noon = solar_noon(place, date, utc_offset)
  darkest = darkest_minute(place, noon)
  if sky.sun_altitude(place, darkest) >= dark_below { return none }

  var dusk = darkest, dawn = darkest
  while dusk > noon and sky.sun_altitude(place, dusk - 1) < dark_below { dusk -= 1 }
  while dawn + 1 < noon + day and sky.sun_altitude(place, dawn + 1) < dark_below { dawn += 1 }
  Night { noon, dusk, dawn, utc_offset }
}

// The mean solar noon that falls on `date` by the observatory's clock.
fn solar_noon(place: Place, date: time.Date, utc_offset: UtcOffset) -> Instant {
  ahead_of_greenwich = angles.from_degrees(place.longitude) * day / angles.full_turn
  on_the_clock = (12 * hour - ahead_of_greenwich + utc_offset).floor_mod(day)
  date.start_of_day().seconds() - utc_offset + on_the_clock
}

fn darkest_minute(place: Place, noon: Instant) -> Instant {
  minutes = List.filled_by(day / minute, i => noon + i * minute)
  minutes.min_by(at => sky.sun_altitude(place, at)) else panic("a day has minutes")
}

// When the clock shows this time, between the noon before the night and the noon after it.
pub fn Night.instant(self, shown: time.TimeOfDay) -> Instant {
  @noon + (shown.ms_since_midnight() / 1000 - @utc_offset - @noon).floor_mod(day)
}

// What the clock shows, as HH:MM:SS.
pub fn Night.clock(self, at: Instant) -> Text {
  seconds = (at + @utc_offset).floor_mod(day)
  [seconds / hour, seconds % hour / minute, seconds % minute].map(n => n.zero_pad(2)).join(":")
}
