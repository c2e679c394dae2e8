test "a right ascension is hours if it has parts, and otherwise degrees" {
  expect parse_right_ascension(each("05:30:00", "5 30  00.0", "05:30", "82.5")) == 82.5
  expect parse_right_ascension("05:34:31.94").is_near(83.63308, 0.00001)

  out_of_range = ["24:00:00", "360", "-1", "5:60:00", "5:0:60"]
  malformed = ["nan", "", "5::0", "5:-1:0", "5:1.5:0", "5.5 1", "1:2:3:4"]
  expect parse_right_ascension(each(out_of_range)) fails :unreadable
  expect parse_right_ascension(each(malformed)) fails :unreadable
}

test "a declination keeps its sign when its degrees are zero" {
  expect parse_declination("-00:30:00") == -0.5
  expect parse_declination("-16 45") == -16.75
  expect parse_declination(each("+90:00:00", "90")) == 90.0
  expect parse_declination(each("90:00:01", "-91", "+-5:00", "--5:00", "++5:00")) fails :unreadable
}

test "two parts with a colon and a decimal point aren't read, whatever else is wrong with them" {
  text = each("14:32.3", "5.5:1", "99:99.9", "+-1:2.", "a.:b")
  expect parse_right_ascension(text) fails :may_have_lost_a_part
  expect parse_declination("{each("", "+", "-")}{text}") fails :may_have_lost_a_part
}
