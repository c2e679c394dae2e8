// What the command writes and reports with --repair and --pin.
import server/scenarios { CommandResult, read_file, run_command, write_file }
import ./main {
  expect_report, full_header, hanle, heading, late_repair, list_of, repair_it, short_header,
  tonight, with_files,
}

// The new list has to be `new`, and to pass with the same report. Pinning it again changes nothing.
fn expect_pinned(list: Str, options: Str, exit_code: u8, report: Str, fates: Str, new: Str) {
  with_files(hanle, list, () => {
    shown = "{heading}\n\n{report}\n"
    expect run_command("{repair_it} --pin {options}")
      == CommandResult { exit_code, stdout: "{shown}\n{fates}\n" }
    expect read_file("new") == new

    check_new = "site new --date 2027-01-08 {options}"
    expect run_command(check_new) == CommandResult { stdout: shown }
    expect run_command("{check_new} --repair newer --pin")
      == CommandResult { stdout: "{shown}\nNothing to repair.\nPinned 0 rows.\n" }
    expect read_file("newer") == new
  })
}

// Pinning has to write `new`, and print `fates` after the report, which isn't looked at here.
fn expect_fates(site: Str, list: Str, options: Str, fates: Str, new: Str) {
  with_files(site, list, () => {
    result = run_command("{repair_it} --pin {options}")
    expect CommandResult { ..result, stdout: result.stdout.cut_text(" late\n\n").1 else "" }
      == CommandResult { stdout: "{fates}\n" }
    expect read_file("new") == new
  })
}

test "a list that needs no repair is pinned" with scenarios {
  rows = """
    M45,03:47:24,+24:07:00,3600
    M1,05:34:31.9,+22:00:52,1800
    M44,08:40:24,+19:40:00,1200
    """
  report = """
    #  Target  Wait  Turn     Start  Delay  Exposed      Az    Alt   Cable  Result
    1  M45        0   113  19:01:53      0     3600  102.6°  64.5°  125.1°  ok
    2  M1         0    55  20:02:48      0     1800   97.3°  54.0°  103.1°  ok
    3  M44        0    90  20:34:18      0     1200   79.5°  20.7°   81.9°  ok

    From 19:00:00 to 20:54:18, with 32144 s left before dawn
    6600 s exposing + 258 s turning + 0 s waiting = 6858 s elapsed
    3 complete, 0 interrupted, 0 blocked; 0 late
    """
  fates = """
    Nothing to repair.
    Pinned 3 rows.
    """
  new_rows = """
    M45,03:47:24,+24:07:00,3600,19:01:00
    M1,05:34:31.9,+22:00:52,1800,20:02:00
    M44,08:40:24,+19:40:00,1200,20:34:00
    """
  list = list_of(rows, short_header)
  new = list_of(new_rows, "{short_header},not_before")
  expect_pinned(list, "--start 19:00", 0, report, fates, new)
}

test "pinned rows wait for their minutes, if the night starts early" with scenarios {
  rows = """
    M45,03:47:24,+24:07:00,3600,19:01:00,
    M1,05:34:31.9,+22:00:52,1800,20:02:00,
    M44,08:40:24,+19:40:00,1200,20:34:00,
    """
  report = """
    #  Target  Wait  Turn     Start  Delay  Exposed      Az    Alt   Cable  Result
    1  M45      452   113  19:01:00      0     3600  102.4°  64.3°  124.6°  ok
    2  M1         5    55  20:02:00      0     1800   97.2°  53.8°  103.0°  ok
    3  M44       31    89  20:34:00      0     1200   79.4°  20.6°   81.8°  ok

    From 18:51:35 to 20:54:00, with 32162 s left before dawn
    6600 s exposing + 257 s turning + 488 s waiting = 7345 s elapsed
    3 complete, 0 interrupted, 0 blocked; 0 late
    """
  expect_report(hanle, list_of(rows), "", 0, report)
}

test "a not_before that's already the minute keeps its text, and isn't counted" with scenarios {
  rows = """
    M51,13:29:52.7,+47:11:43,1200,,,rises late
    M1,05:34:31.9,+22:00:52,3600,23:00,23:05,
    LMC,05:23:34,-69:45:22,600,,,
    M44,08:40:24,+19:40:00,900,22:00,,after M1
    """
  report = """
    #  Target   Wait  Turn     Start  Delay  Exposed      Az    Alt    Cable  Result
    1  M1      14740   165  23:00:00      0     3600  205.6°  78.2°  -115.5°  ok
    2  M44         0   141  00:02:21      0      900  114.0°  63.8°  -240.9°  ok
    3  M51      3157   302  01:15:00      0     1200   50.7°  30.1°    51.8°  ok, unwinds

    #3 M51
      Unwinds +291.7° in 302 s: the short turn of -68.3° would have the cables past -270.0° by 01:15:00.

    From 18:51:35 to 01:35:00, with 15302 s left before dawn
    5700 s exposing + 608 s turning + 17897 s waiting = 24205 s elapsed
    3 complete, 0 interrupted, 0 blocked; 0 late
    """
  fates = """
    Row 1 M51: now #3, with not_before 01:15:00.
    Row 3 LMC: left out. It's never clear from 18:51:35 on.
    Pinned 1 row.
    """
  new_rows = """
    M1,05:34:31.9,+22:00:52,3600,23:00,23:05,
    M44,08:40:24,+19:40:00,900,00:02:00,,after M1
    M51,13:29:52.7,+47:11:43,1200,01:15:00,,rises late
    """
  list = list_of(rows, "{full_header},note")
  new = list_of(new_rows, "{full_header},note")
  expect_pinned(list, "", 1, report, fates, new)
}

test "the delays are those of the pinned list" with scenarios {
  rows = """
    M45,03:47:24,+24:07:00,1800,
    M1,05:34:31.9,+22:00:52,3600,20:00
    M77,02:42:40.7,-00:00:48,1800,
    M31,00:42:44.3,+41:16:09,1200,
    M33,01:33:50.9,+30:39:37,900,
    """
  report = """
    #  Target  Wait  Turn     Start  Delay  Exposed      Az    Alt   Cable  Result
    1  M45        0   111  18:53:26      0     1800  100.7°  62.7°  108.3°  ok
    2  M1      2153    41  20:00:00      0     3600   96.8°  53.4°  110.0°  ok
    3  M77        0   113  21:01:53      0     1800  212.4°  52.8°  222.6°  ok
    4  M31        0   295  21:36:48     48     1200  298.1°  44.1°  -61.0°  ok, unwinds
    5  M33        0    28  21:57:16     16      900  281.3°  47.9°  -77.4°  ok

    #4 M31
      Unwinds -284.5° in 295 s: the short turn of +75.5° would have the cables past 270.0° by 21:36:00.

    From 18:51:35 to 22:12:16, with 27466 s left before dawn
    9300 s exposing + 588 s turning + 2153 s waiting = 12041 s elapsed
    5 complete, 0 interrupted, 0 blocked; 0 late
    """
  fates = """
    Nothing to repair.
    Pinned 4 rows.
    """
  new_rows = """
    M45,03:47:24,+24:07:00,1800,18:53:00
    M1,05:34:31.9,+22:00:52,3600,20:00
    M77,02:42:40.7,-00:00:48,1800,21:01:00
    M31,00:42:44.3,+41:16:09,1200,21:36:00
    M33,01:33:50.9,+30:39:37,900,21:57:00
    """
  list = list_of(rows, "{short_header},not_before")
  new = list_of(new_rows, "{short_header},not_before")
  expect_pinned(list, "", 0, report, fates, new)
}

test "several rows may be pinned to one minute" with scenarios {
  rows = """
    M1,05:34:31.9,+22:00:52,45
    M1,05:34:31.9,+22:00:52,45
    M1,05:34:31.9,+22:00:52,45
    """
  report = """
    #  Target  Wait  Turn     Start  Delay  Exposed      Az    Alt    Cable  Result
    1  M1         0   127  23:58:07      0       45  243.8°  69.3°  -115.9°  ok
    2  M1         0     0  23:58:52      0       45  244.1°  69.1°  -115.6°  ok
    3  M1         0     0  23:59:37      0       45  244.4°  69.0°  -115.3°  ok

    From 23:56:00 to 00:00:22, with 20980 s left before dawn
    135 s exposing + 127 s turning + 0 s waiting = 262 s elapsed
    3 complete, 0 interrupted, 0 blocked; 0 late
    """
  fates = """
    Nothing to repair.
    Pinned 3 rows.
    """
  new_rows = """
    M1,05:34:31.9,+22:00:52,45,23:58:00
    M1,05:34:31.9,+22:00:52,45,23:58:00
    M1,05:34:31.9,+22:00:52,45,23:59:00
    """
  list = list_of(rows, short_header)
  new = list_of(new_rows, "{short_header},not_before")
  expect_pinned(list, "--start 23:56", 0, report, fates, new)
}

test "a row whose star rises within its minute is pinned to its second" with scenarios {
  rows = """
    M45,03:47:24,+24:07:00,2640,,
    M44,08:40:24,+19:40:00,600,,
    """
  report = """
    #  Target  Wait  Turn     Start  Delay  Exposed      Az    Alt   Cable  Result
    1  M45        0   113  19:01:53      0     2640  102.6°  64.5°  116.6°  ok
    2  M44        0   135  19:48:08      0      600   73.8°  11.2°   75.1°  ok

    From 19:00:00 to 19:58:08, with 35514 s left before dawn
    3240 s exposing + 248 s turning + 0 s waiting = 3488 s elapsed
    2 complete, 0 interrupted, 0 blocked; 0 late
    """
  fates = """
    Nothing to repair.
    Pinned 2 rows.
    """
  new_rows = """
    M45,03:47:24,+24:07:00,2640,19:01:00,
    M44,08:40:24,+19:40:00,600,19:48:08,
    """
  list = list_of(rows)
  new = list_of(new_rows)
  expect_pinned(list, "--start 19:00", 0, report, fates, new)
}

test "a row's own time in the minute is only kept if its star is clear by then" with scenarios {
  rows = """
    M45,03:47:24,+24:07:00,2640,,
    M44,08:40:24,+19:40:00,600,19:48:02,
    M44,08:40:24,+19:40:00,60,19:59:30,
    """
  report = """
    #  Target  Wait  Turn     Start  Delay  Exposed      Az    Alt   Cable  Result
    1  M45        0   113  19:01:53      0     2640  102.6°  64.5°  116.6°  ok
    2  M44        0   135  19:48:08      0      600   73.8°  11.2°   75.1°  ok
    3  M44       82     0  19:59:30      0       60   75.2°  13.5°   75.3°  ok

    From 19:00:00 to 20:00:30, with 35372 s left before dawn
    3300 s exposing + 248 s turning + 82 s waiting = 3630 s elapsed
    3 complete, 0 interrupted, 0 blocked; 0 late
    """
  fates = """
    Nothing to repair.
    Pinned 2 rows.
    """
  new_rows = """
    M45,03:47:24,+24:07:00,2640,19:01:00,
    M44,08:40:24,+19:40:00,600,19:48:08,
    M44,08:40:24,+19:40:00,60,19:59:30,
    """
  expect_pinned(list_of(rows), "--start 19:00", 0, report, fates, list_of(new_rows))
}

test "a row that's pinned to its second waits for it, even if another is dropped" with scenarios {
  m44 = "M44,08:40:24,+19:40:00,600,19:48:08,"
  report = """
    #  Target  Wait  Turn     Start  Delay  Exposed      Az    Alt   Cable  Result
    1  M45      247   113  19:01:00      0     2640  102.4°  64.3°  116.2°  ok
    2  M44       54   134  19:48:08      0      600   73.8°  11.2°   75.1°  ok

    From 18:55:00 to 19:58:08, with 35514 s left before dawn
    3240 s exposing + 247 s turning + 301 s waiting = 3788 s elapsed
    2 complete, 0 interrupted, 0 blocked; 0 late
    """
  with_files(hanle, list_of("M45,03:47:24,+24:07:00,2640,19:01:00,\n{m44}"), () => {
    expect run_command("{tonight} --start 18:55")
      == CommandResult { stdout: "{heading}\n\n{report}\n" }
    write_file("list", list_of(m44))
    expect run_command("{tonight} --start 19:00").exit_code == 0
  })
}

test "a row that the repair held back is said to have the time that it's pinned to" with scenarios {
  list = list_of("M51,202.470,47.195,10000,,\nM65,169.733,13.092,7200,,")
  new = list_of("M65,169.733,13.092,7200,00:13:00,\nM51,202.470,47.195,10000,02:14:00,")
  fates = """
    Row 1 M51: now #2, with not_before 02:14:00.
    Row 2 M65: now #1, with not_before 00:13:00.
    Pinned 1 row.
    """
  expect_fates(hanle, list, "--start 22:00", fates, new)
}

test "a row that the repair only moved isn't said to have a not_before" with scenarios {
  list = list_of("M42,83.822,-5.391,600,,\nM81,148.888,69.065,600,,22:52")
  new = list_of("M81,148.888,69.065,600,22:37:00,22:52\nM42,83.822,-5.391,600,22:50:00,")
  expect_fates(hanle, list, "--start 22:36", "Row 1 M42: now #2.\nPinned 2 rows.", new)
}

test "a time series keeps its seconds" with scenarios {
  rows = "WASP-12,97.637,29.672,60,22:00,22:00\nWASP-12,97.637,29.672,60, 22:01:05,22:01:05"
  expect_fates(hanle, list_of(rows), "", "Nothing to repair.\nPinned 0 rows.", list_of(rows))
}

// M42 crosses the south at 22:38:40. From 22:39 the short way to it is the other way round, and
// then M81 would have to unwind.
test "a row whose pin would make another late is named, and left as it is" with scenarios {
  list = list_of("M42,83.822,-5.391,600,,\nM81,148.888,69.065,600,,22:52:30")
  new = list_of("M42,83.822,-5.391,600,,\nM81,148.888,69.065,600,22:52:00,22:52:30")
  warning = "nightplan: #1 isn't pinned, since that would upset the night's plan\n"
  report = """
    #  Target  Wait  Turn     Start  Delay  Exposed      Az    Alt   Cable  Result
    1  M42        0   191  22:39:11      0      600  180.2°  51.8°  184.2°  ok
    2  M81        0   170  22:52:01      0      600   24.6°  40.3°   24.3°  ok

    From 22:36:00 to 23:02:01, with 24481 s left before dawn
    1200 s exposing + 361 s turning + 0 s waiting = 1561 s elapsed
    2 complete, 0 interrupted, 0 blocked; 0 late

    Nothing to repair.
    Pinned 1 row.
    """
  with_files(hanle, list, () => {
    expect run_command("{repair_it} --pin --start 22:36")
      == CommandResult { stdout: "{heading}\n\n{report}\n", stderr: warning }
    expect read_file("new") == new
  })
}

test "that pin would make the other row late, if it were set by hand" with scenarios {
  list = list_of("M42,83.822,-5.391,600,22:39,\nM81,148.888,69.065,600,,22:52:30")
  with_files(hanle, list, () => {
    expect run_command("{tonight} --start 22:36").stdout.ends_with("; 1 late\n")
  })
}

test "a polar night's first row isn't pinned to the next day" with scenarios {
  polar = hanle.replace("32.7794", "89.9")  // The Sun's noon is at 12:14:09.
  list = list_of("a,107,85,60,,\nb,107,85,60,,")
  new = list_of("a,107,85,60,,\nb,107,85,60,12:15:00,")
  expect_fates(polar, list, "", "Nothing to repair.\nPinned 1 row.", new)
}

test "a list with no row to pin gains no column" with scenarios {
  with_files(hanle, list_of("LMC,05:23:34,-69:45:22,600", short_header), () => {
    result = run_command("{late_repair} --pin")
    expect result.exit_code == 1 and result.stdout.ends_with(" on.\nPinned 0 rows.\n")
    expect read_file("new") == "{short_header}\n"
  })
}
