import ./fixtures { castor, hamal, hanle, midnight, regulus, ten_hours }

test "a star that sets is clear until its last second above the skyline" {
  site = hanle()
  some(stretch) = longest_stretch(site, hamal, midnight, ten_hours.dawn) else panic("it's up")
  expect stretch.first == midnight
  expect sky.star_direction(site.place, hamal, stretch.last).altitude > 10_000
  expect sky.star_direction(site.place, hamal, stretch.last + 1).altitude <= 10_000

  expect longest_stretch(site, hamal, stretch.last, ten_hours.dawn)
    == Stretch { first: stretch.last, last: stretch.last }
  expect longest_stretch(site, hamal, stretch.last + 1, ten_hours.dawn) is none
}

test "a star that's clear throughout has the whole time, unless there is none" {
  expect longest_stretch(hanle(), regulus, midnight, midnight + 60)
    == Stretch { first: midnight, last: midnight + 60 }
  expect longest_stretch(hanle(), regulus, midnight + 61, midnight + 60) is none
}

test "the altitude limit cuts a stretch in two, and the earlier part wins a tie" {
  var site = hanle()
  site.mount.altitude.max = 85_000
  overhead = midnight + 1800
  some(rising) = longest_stretch(site, castor, midnight, overhead) else panic("it's up")
  some(setting) = longest_stretch(site, castor, overhead, midnight + 7200) else panic("it's up")
  expect rising.last < overhead < setting.first

  tie = setting.first + rising.last - rising.first
  expect longest_stretch(site, castor, midnight, tie) == rising
  expect longest_stretch(site, castor, midnight, tie + 1) == Stretch { ..setting, last: tie + 1 }
}
