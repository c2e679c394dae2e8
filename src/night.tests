const hanle = Place { latitude: 32.7794, longitude: 78.9642 }
const india = 19_800

fn date(text: Str) -> time.Date { time.Date.parse(text) else panic("that's a date") }
fn shown(text: Str) -> time.TimeOfDay { time.TimeOfDay.parse(text) else panic("that's a time") }

fn january_night(place: Place, utc_offset: UtcOffset) -> Night {
  find(place, date("2027-01-08"), utc_offset, -18_000) else panic("it gets dark there")
}

test "sunset and sunrise in London at midsummer match the almanac" {
  london = Place { latitude: 51.5074, longitude: -0.1278 }
  night = find(london, date("2024-06-20"), 3600, -833) else panic("the Sun sets in London")
  expect night.clock(night.dusk).starts_with("21:21")
  expect night.clock(night.dawn).starts_with("04:43")
}

test "dusk and dawn are the first and last dark seconds" {
  night = january_night(hanle, india)
  expect sky.sun_altitude(hanle, night.dusk) < -18_000 <= sky.sun_altitude(hanle, night.dusk - 1)
  expect sky.sun_altitude(hanle, night.dawn) < -18_000 <= sky.sun_altitude(hanle, night.dawn + 1)
}

test "a time after midnight is on the next morning, even on a clock that keeps UTC" {
  local = january_night(hanle, india)
  universal = january_night(hanle, 0)
  expect local.instant(shown("01:00")) - local.instant(shown("23:00")) == 7200
  expect universal.dusk == local.dusk
  expect universal.instant(shown("11:30")) == local.instant(shown("17:00"))
  expect universal.instant(shown("00:10")) == local.instant(shown("05:40"))
  expect local.clock(local.instant(shown("00:00:07"))) == "00:00:07"
}

test "the date is the clock's, across the date line" {
  night = january_night(Place { latitude: 1.87, longitude: -157.43 }, 14 * 3600)
  expect time.date(Moment.from_seconds(night.dusk + 14 * 3600)) == date("2027-01-08")
}

test "a polar summer has no night, and a polar winter's lasts from noon to noon" {
  pole = Place { latitude: 90.0, longitude: 0.0 }
  expect find(pole, date("2027-06-21"), 0, -18_000) is none
  night = january_night(pole, 0)
  expect (night.clock(night.dusk), night.clock(night.dawn)) == ("12:00:00", "11:59:59")
}

test "a night that falls between two whole minutes is found" {
  midsummer = date("2027-06-19")
  night = find(Place { latitude: 48.5724, longitude: 0.0 }, midsummer, 0, -18_000)
    else panic("it's dark for 38 seconds")
  expect (night.clock(night.dusk), night.clock(night.dawn)) == ("00:01:09", "00:01:46")
  expect find(Place { latitude: 48.5725, longitude: 0.0 }, midsummer, 0, -18_000) is none
}

test "a dark noon just before a brief polar day isn't taken for the night" {
  place = Place { latitude: 85.77, longitude: 0.0 }
  night = january_night(place, 0)
  expect sky.sun_altitude(place, night.noon) < -18_000 <= sky.sun_altitude(place, night.dusk - 1)
  expect night.noon < night.dusk and night.dawn - night.dusk > 22 * hour
}
