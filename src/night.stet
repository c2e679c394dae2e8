// When it's dark, and how the observatory's clock reads during one night.
import time
import ./angles { Altitude }
import ./sky { Instant, Place }

pub const minute = 60
const hour = 60 * minute
const day = 24 * hour

// How many seconds the observatory's clock is ahead of UTC.
pub type UtcOffset = Int where -day < it < day

// `dusk` and `dawn` are the first and last seconds of a stretch of darkness in the 24 hours from
// `noon`, which is the Sun's noon and not the clock's.
pub data Night { noon: Instant, dusk: Instant, dawn: Instant, utc_offset: UtcOffset }
  where noon <= dusk <= dawn < noon + day

// The night that begins on `date`, or none if the Sun never gets below `dark_below`.
pub fn find(place: Place, date: time.Date, utc_offset: UtcOffset, dark_below: Altitude) -> Night? {
  // There's a night unless every second from noon to noon is light.
  claim if result is none {
    is_light_all_day(place, solar_noon(place, date, utc_offset), dark_below)
  }

  claim if result is some(night) {
    night.noon == solar_noon(place, date, utc_offset) and night.utc_offset == utc_offset
  }

  // It's dark throughout, and couldn't begin a second sooner or end a second later.
  claim if result is some(night) {
    (every at in night.dusk..=night.dawn { sky.sun_altitude(place, at) < dark_below })
      and (night.dusk == night.noon or sky.sun_altitude(place, night.dusk - 1) >= dark_below)
      and (night.dawn + 1 == night.noon + day
        or sky.sun_altitude(place, night.dawn + 1) >= dark_below)
  }

  // Near a pole it can be dark twice. The night is the stretch that has the darkest minute.
  claim if result is some(night) {
    any at in night.dusk..=night.dawn {
      every i in 0..day / minute {
        sky.sun_altitude(place, at) <= sky.sun_altitude(place, night.noon + i * minute)
      }
    }
  }

  noon = solar_noon(place, date, utc_offset)
  darkest = darkest_minute(place, noon)
  dark = if sky.sun_altitude(place, darkest) < dark_below {
    darkest
  } else {
    try first_dark_second(place, noon, dark_below)  // A short night can fall between two minutes.
  }

  var dusk = dark, dawn = dark
  while dusk > noon and sky.sun_altitude(place, dusk - 1) < dark_below { dusk -= 1 }
  while dawn + 1 < noon + day and sky.sun_altitude(place, dawn + 1) < dark_below { dawn += 1 }
  Night { noon, dusk, dawn, utc_offset }
}

pub spec fn is_light_all_day(place: Place, noon: Instant, dark_below: Altitude) -> Bool {
  every at in noon..noon + day {
    sky.sun_altitude(place, at) returns _ and sky.sun_altitude(place, at) >= dark_below
  }
}

// The mean solar noon that falls on `date` by the observatory's clock.
fn solar_noon(place: Place, date: time.Date, utc_offset: UtcOffset) -> Instant {
  claim 0 <= result + utc_offset - date.start_of_day().seconds() < day

  ahead_of_greenwich = angles.from_degrees(place.longitude) * day / angles.full_turn
  on_the_clock = (12 * hour - ahead_of_greenwich + utc_offset).floor_mod(day)
  date.start_of_day().seconds() - utc_offset + on_the_clock
}

fn darkest_minute(place: Place, noon: Instant) -> Instant {
  claim noon <= result < noon + day
  claim every i in 0..day / minute {
    sky.sun_altitude(place, result) <= sky.sun_altitude(place, noon + i * minute)
  }

  minutes = List.filled_by(day / minute, i => noon + i * minute)
  minutes.min_by(at => sky.sun_altitude(place, at)) else panic("a day has minutes")
}

fn first_dark_second(place: Place, noon: Instant, dark_below: Altitude) -> Instant? {
  claim if result is none { is_light_all_day(place, noon, dark_below) }
  claim if result is some(at) {
    noon <= at < noon + day and sky.sun_altitude(place, at) < dark_below
  }

  for at in noon..noon + day {
    if sky.sun_altitude(place, at) < dark_below { return at }
  }

  none
}

// When the clock shows this time, between the noon before the night and the noon after it.
pub fn Night.instant(self, shown: time.TimeOfDay) -> Instant {
  claim @noon <= result < @noon + day
  claim (result + @utc_offset).floor_mod(day) == shown.ms_since_midnight() / 1000

  @noon + (shown.ms_since_midnight() / 1000 - @utc_offset - @noon).floor_mod(day)
}

// The latest time up to `at` at which the clock shows a whole minute.
pub fn Night.whole_minute(self, at: Instant) -> Instant {
  claim at - minute < result <= at and (result + @utc_offset) % minute == 0

  at - (at + @utc_offset).floor_mod(minute)
}

// The first time after `at` at which the clock shows a whole minute.
pub fn Night.next_minute(self, at: Instant) -> Instant {
  claim at < result <= at + minute and (result + @utc_offset) % minute == 0

  at + minute - (at + @utc_offset).floor_mod(minute)
}

// What the clock shows, as HH:MM:SS.
pub fn Night.clock(self, at: Instant) -> Text {
  seconds = (at + @utc_offset).floor_mod(day)
  [seconds / hour, seconds % hour / minute, seconds % minute].map(n => n.zero_pad(2)).join(":")
}
