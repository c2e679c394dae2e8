const example: Str = embed "../examples/hanle.json"

// What's wrong with the example after one change.
fn complaint(before: Str, after: Str) -> Text {
  _ = parse(example.replace(before, after)) catch e { return e.message }
  "accepted"
}

test "the example is read into millidegrees and seconds" {
  site = parse(example)
  expect (site.name, site.utc_offset, site.dark_below) == ("Hanle", 19_800, -18_000)
  expect site.place == Place { latitude: 32.7794, longitude: 78.9642 }
  expect site.skyline.height(20_000) == 14_000
  expect site.mount == Mount {
    azimuth: Axis { min: -270_000, max: 270_000, speed: 1000 },
    altitude: Axis { min: 10_000, max: 88_000, speed: 500 },
    settle_seconds: 10,
    parked: Pointing { winding: 0, altitude: 85_000 },
  }
}

test "an offset from UTC needs its sign" {
  expect parse_utc_offset("-00:30") == -1800
  expect parse_utc_offset(each("05:30", "+5:30", "+24:00", "IST", "")) is none
}

test "a skyline may give north as both 0 and 360, if they agree" {
  expect complaint("[330, 14]", "[360, 12]") == "accepted"
  expect complaint("[330, 14]", "[360, 14]") == "skyline: has two heights at azimuth 0"
}

test "an empty skyline is refused, and isn't taken for a clear horizon" {
  (_, points) = example.cut_text(`"skyline": `)
  expect complaint(points else panic("the example has a skyline"), "[] }")
    == "skyline: needs at least one point"
}

test "a mistake is refused, with its place in the file" {
  expect complaint("32.7794", "132") == "latitude: must be from -90 to 90"
  expect complaint("+05:30", "IST") == "utc_offset: must be like +05:30"
  expect complaint("0.5", "0") == "mount.altitude.speed: must be from 0.001 to 1000000"
  expect complaint("85", "89") == "mount.altitude: must be parked between its min and its max"
  expect complaint("88", "95") == "mount: must have altitude limits from -90 to 90"
  expect complaint("[40, 16]", "[400, 16]") == "skyline[1][0]: must be from 0 to 360"
  expect complaint("78.9642,", "78.9642").starts_with("line 5: ")
  expect complaint("settle_seconds", "settle").starts_with("mount.settle: ")
}
