// These tests run the real main on a simulated machine.
import server/scenarios {
  CommandResult, read_file, run_command, set_disk_fault, start_command, write_file,
}

const hanle: Str = embed "../examples/hanle.json"
const winter: Str = embed "../examples/winter.csv"
const winter_report: Str = embed "../examples/winter.txt"
const tonight = "site list --date 2027-01-08"
const repair_it = "{tonight} --repair new"
const late_repair = "{repair_it} --start 01:00"
const short_header = "name,ra,dec,exposure"
const full_header = "{short_header},not_before,start_by"
const heading = "Hanle, the night of 2027-01-08\nDark from 18:51:35 to 05:50:02 (UTC+05:30)"

// The machine has just these two files, which are named `site` and `list`.
fn with_files(site: Str, list: Str, scene: fn()) {
  scenarios.run(main, autostart: false, files: [("site", site), ("list", list)], scene)
}

fn list_of(rows: Str, header: Str = full_header) -> Text { "{header}\n{rows}\n" }

fn refusal(message: Str) -> CommandResult {
  CommandResult { exit_code: 2, stderr: "nightplan: {message}\n" }
}

test "the example night has problems" with scenarios {
  with_files(hanle, winter, () => {
    expect run_command(tonight) == CommandResult { exit_code: 1, stdout: winter_report }
  })
}

test "a list passes if it's on time, and fails if it's only late" with scenarios {
  with_files(hanle, list_of("M1,83.633,22.014,600,21:00", "{short_header},start_by"), () => {
    expect run_command(tonight).exit_code == 0

    late = run_command("{tonight} --start 21:00")
    expect late.exit_code == 1
    expect late.stdout.ends_with("1 complete, 0 interrupted, 0 blocked; 1 late\n")
  })
}

test "input that can't be checked is refused" with scenarios {
  with_files(hanle, winter, () => {
    expect run_command("site x --date 2027-01-08") == refusal("x: no such file or folder")
    expect run_command("{tonight} --start 07:00")
      == refusal("--start is after dawn, which is at 05:50:02")
    expect run_command("site list --date 2027-02-30").exit_code == 2

    write_file("list", list_of(",0,0,1", short_header))
    expect run_command(tonight) == refusal("list: line 2: name is blank")
    write_file("site", hanle.replace("32.7794", "-80"))
    expect run_command(tonight) == refusal("it doesn't get dark at Hanle on 2027-01-08")
    write_file("site", hanle.replace("32.7794", "99"))
    expect run_command(tonight) == refusal("site: latitude: must be from -90 to 90")
  })
}

test "a reader that goes away ends the tool with 141" with scenarios {
  with_files(hanle, winter, () => {
    process = start_command(tonight)
    process.close_output()
    expect process.wait_for_exit(1m) == 141
  })
}

// `report` leaves out its heading.
fn expect_report(site: Str, list: Str, options: Str, exit_code: u8, report: Str) {
  with_files(site, list, () => {
    expect run_command("{tonight} {options}")
      == CommandResult { exit_code, stdout: "{heading}\n\n{report}\n" }
  })
}

fn parked_at(degrees: Int) -> Text { hanle.replace("\"parked\": 0", "\"parked\": {degrees}") }

fn with_southern_spire() -> Text {
  hanle.replace("[180, 13]", "[176, 14], [178, 60], [182, 60], [184, 13]")
}

test "a time series is on time, since the mount tracks through its pauses" with scenarios {
  rows = """
    WASP-12,97.637,29.672,60,22:00:00,22:00:00
    WASP-12,97.637,29.672,60,22:01:05,22:01:05
    WASP-12,97.637,29.672,60,22:02:10,22:02:10
    WASP-12,97.637,29.672,60,22:03:15,22:03:15
    """
  report = """
    #  Target    Wait  Turn     Start  Delay  Exposed     Az    Alt  Cable  Result
    1  WASP-12  11202   103  22:00:00      0       60  92.5°  69.6°  92.7°  ok
    2  WASP-12      5     0  22:01:05      0       60  92.7°  69.8°  92.8°  ok
    3  WASP-12      5     0  22:02:10      0       60  92.9°  70.1°  93.0°  ok
    4  WASP-12      5     0  22:03:15      0       60  93.0°  70.3°  93.2°  ok

    From 18:51:35 to 22:04:15, with 27947 s left before dawn
    240 s exposing + 103 s turning + 11217 s waiting = 11560 s elapsed
    4 complete, 0 interrupted, 0 blocked; 0 late
    """
  expect_report(hanle, list_of(rows), "", 0, report)
}

test "tracking goes by coordinates and not by names, and past blocked rows" with scenarios {
  rows = """
    M81 B,148.888,69.065,600,02:00,
    NGC 253,11.888,-25.288,60,,
    M81 V,148.888,69.065,600,04:00,04:00
    M81 V,148.968,69.680,60,04:10:05,04:10:05
    """
  report = """
    #  Target   Wait  Turn     Start  Delay  Exposed      Az    Alt   Cable  Result
    1  M81 B     225    75  02:00:00      0      600    8.8°  52.9°    7.3°  ok
    2  NGC 253     0     0         -      -        0       -      -    7.3°  BLOCKED
    3  M81 V    6600     0  04:00:00      0      600  351.0°  52.8°  -10.4°  ok
    4  M81 V       0    12  04:10:12      0       60  350.1°  51.9°  -10.1°  LATE

    #2 NGC 253
      Blocked at 02:13:22: it's at altitude -42.4°, behind the 24.5° skyline at azimuth 264.5°.

    #4 M81 V
      Late: it starts 7 s after 04:10:05.

    From 01:55:00 to 04:11:12, with 5930 s left before dawn
    1260 s exposing + 87 s turning + 6825 s waiting = 8172 s elapsed
    3 complete, 0 interrupted, 1 blocked; 1 late
    """
  expect_report(hanle, list_of(rows), "--start 01:55", 1, report)
}

test "the mount tracks a star that passes behind the skyline during the wait" with scenarios {
  rows = """
    M42,83.822,-5.391,300,,
    M42,83.822,-5.391,300,23:00,23:00
    """
  report = """
    #  Target  Wait  Turn     Start  Delay  Exposed      Az    Alt   Cable  Result
    1  M42        0   182  22:18:02      0      300  171.7°  51.5°  173.7°  ok
    2  M42     2218     0  23:00:00      0      300  188.6°  51.5°  190.6°  ok

    From 22:15:00 to 23:05:00, with 24302 s left before dawn
    600 s exposing + 182 s turning + 2218 s waiting = 3000 s elapsed
    2 complete, 0 interrupted, 0 blocked; 0 late
    """
  expect_report(with_southern_spire(), list_of(rows), "--start 22:15", 0, report)
}

test "the mount stands still if tracking would overwind during the wait" with scenarios {
  rows = """
    M74,24.174,15.784,300,,
    M74,24.174,15.784,300,23:00,
    """
  report = """
    #  Target  Wait  Turn     Start  Delay  Exposed      Az    Alt   Cable  Result
    1  M74        0    85  21:31:25      0      300  256.9°  47.9°  257.9°  ok
    2  M74     4657   358  23:00:00      0      300  270.7°  29.4°  -88.7°  ok, unwinds

    #2 M74
      Unwinds -347.2° in 358 s: the short turn of +12.8° would have the cables past 270.0° by 23:00:00.

    From 21:30:00 to 23:05:00, with 24302 s left before dawn
    600 s exposing + 443 s turning + 4657 s waiting = 5700 s elapsed
    2 complete, 0 interrupted, 0 blocked; 0 late
    """
  expect_report(parked_at(200), list_of(rows), "--start 21:30", 0, report)
}

test "the mount stands still if the exposure after the wait would overwind" with scenarios {
  rows = """
    M74,24.174,15.784,300,,
    M74,24.174,15.784,1200,22:40,
    """
  report = """
    #  Target  Wait  Turn     Start  Delay  Exposed      Az    Alt   Cable  Result
    1  M74        0    85  21:31:25      0      300  256.9°  47.9°  257.9°  ok
    2  M74     3455   360  22:40:00      0     1200  267.9°  33.6°  -89.3°  ok, unwinds

    #2 M74
      Unwinds -349.9° in 360 s: the short turn of +10.1° would have the cables past 270.0° by 22:54:59.

    From 21:30:00 to 23:00:00, with 24602 s left before dawn
    1500 s exposing + 445 s turning + 3455 s waiting = 5400 s elapsed
    2 complete, 0 interrupted, 0 blocked; 0 late
    """
  expect_report(parked_at(200), list_of(rows), "--start 21:30", 0, report)
}

test "the mount stands still if the star passes the altitude limit during the wait" with scenarios {
  rows = """
    AB Aur,73.941,31.551,120,21:30,
    AB Aur,73.941,31.551,120,22:30,
    """
  report = """
    #  Target  Wait  Turn     Start  Delay  Exposed      Az    Alt   Cable  Result
    1  AB Aur  1691   109  21:30:00      0      120   98.7°  83.6°   99.6°  ok
    2  AB Aur  3307   173  22:30:00      0      120  261.6°  83.5°  262.4°  ok

    From 21:00:00 to 22:32:00, with 26282 s left before dawn
    240 s exposing + 282 s turning + 4998 s waiting = 5520 s elapsed
    2 complete, 0 interrupted, 0 blocked; 0 late
    """
  expect_report(hanle, list_of(rows), "--start 21:00", 0, report)
}

test "a target that sets during its own unwinding is told from one that's hidden" with scenarios {
  rows = """
    M74,24.174,15.784,60,,
    NGC 7331,339.267,34.416,60,,
    M31,10.685,41.269,60,,
    """
  report = """
    #  Target    Wait  Turn     Start  Delay  Exposed      Az    Alt   Cable  Result
    1  M74          0     0         -      -        0       -      -  250.0°  BLOCKED
    2  NGC 7331     0     0         -      -        0       -      -  250.0°  BLOCKED
    3  M31          0   316  23:16:16    189       60  304.1°  26.1°  -55.8°  ok, unwinds

    #1 M74
      Would have to unwind: the short turn of +22.4° would have the cables past 270.0° by 23:13:07.
      Blocked at 23:16:48: it's at altitude 25.8°, behind the 26.5° skyline at azimuth 272.9°.
      Without that unwinding, it would start at 23:13:07 and get 59 s.

    #2 NGC 7331
      Would have to unwind: the short turn of +60.9° would have the cables past 270.0° by 23:13:57.
      Blocked at 23:16:09: it's at altitude 1.5°, behind the 16.5° skyline at azimuth 311.2°.

    #3 M31
      Unwinds -305.9° in 316 s: the short turn of +53.9° would have the cables past 270.0° by 23:13:07.

    From 23:11:00 to 23:17:16, with 23566 s left before dawn
    60 s exposing + 316 s turning + 0 s waiting = 376 s elapsed
    1 complete, 0 interrupted, 2 blocked; 0 late
    """
  expect_report(parked_at(250), list_of(rows), "--start 23:11", 1, report)
}

test "a target that meets dawn during its own unwinding says what it lost" with scenarios {
  rows = """
    M81,148.888,69.065,120,,
    """
  report = """
    #  Target  Wait  Turn  Start  Delay  Exposed  Az  Alt   Cable  Result
    1  M81        0     0      -      -        0   -    -  260.0°  BLOCKED

    #1 M81
      Would have to unwind: the short turn of +79.3° would have the cables past 270.0° by 05:47:30.
      Blocked: dawn comes before it can start.
      Without that unwinding, it would start at 05:47:30 and get 120 s.

    From 05:46:00 to 05:46:00, with 242 s left before dawn
    0 s exposing + 0 s turning + 0 s waiting = 0 s elapsed
    0 complete, 0 interrupted, 1 blocked; 0 late
    """
  expect_report(parked_at(260), list_of(rows), "--start 05:46", 1, report)
}

test "what a target's own unwinding cost comes before what an earlier one did" with scenarios {
  findings = """
      Blocked: dawn comes before it can start.
      Without that unwinding, it would start at 05:49:43 and get 19 s.
      Without the unwinding for #1 M44, it would start at 05:49:47 and get 15 s more.
    """
  list = """
    {short_header}
    M44,130.1,19.667,60
    M5,229.638,2.081,60
    M13,250.423,36.461,60
    """
  with_files(parked_at(260), list, () => {
    expect run_command("{tonight} --start 05:38").stdout.contains(findings)
  })
}

// The new list has to pass with the same report. That leaves out its heading, and `fates` follow
// it.
fn expect_repair(list: Str, options: Str, exit_code: u8, report: Str, fates: Str) {
  with_files(hanle, list, () => {
    expect run_command("{repair_it} {options}")
      == CommandResult { exit_code, stdout: "{heading}\n\n{report}\n\n{fates}\n" }
    expect run_command("site new --date 2027-01-08 {options}")
      == CommandResult { stdout: "{heading}\n\n{report}\n" }
    expect read_file("list") == list
  })
}

test "the example night is repaired, with two rows moved and two left out" with scenarios {
  report = """
    #  Target   Wait  Turn     Start  Delay  Exposed      Az    Alt    Cable  Result
    1  M45         0   111  18:53:26      0     1800  100.7°  62.7°   108.3°  ok
    2  NGC 253     0   106  19:25:12      0      900  204.0°  27.9°   207.6°  ok
    3  M1       1067   121  20:00:00      0     3600   96.8°  53.4°   110.0°  ok
    4  M77         0   113  21:01:53      0     1800  212.4°  52.8°   222.6°  ok
    5  M33         0   314  21:37:07    247      900  279.5°  52.1°   -79.2°  ok, unwinds
    6  M31         0    29  21:52:36    247     1200  298.8°  41.2°   -60.2°  ok
    7  M42         0   140  22:14:56    246     2400  170.5°  51.4°  -173.4°  ok
    8  M81      7304   200  01:00:00      0     7200   16.2°  50.1°    -0.1°  ok, unwinds

    #5 M33
      Unwinds -303.1° in 314 s: the short turn of +56.5° would have the cables past 270.0° by 21:33:00.

    #8 M81
      Unwinds +189.6° in 200 s: the short turn of -170.4° would have the cables past -270.0° by 01:00:00.

    From 18:51:35 to 03:00:00, with 10202 s left before dawn
    19800 s exposing + 1134 s turning + 8371 s waiting = 29305 s elapsed
    8 complete, 0 interrupted, 0 blocked; 0 late
    """
  fates = """
    Row 4 M31: now #6.
    Row 6 NGC 253: now #2.
    Row 7 M74: left out. It's clear for longest from 18:51:35 to 23:14:06 (15751 s).
    Row 10 M51: left out. It's clear for longest from 04:30:00 to 05:50:02 (4802 s).
    """
  expect_repair(winter, "", 1, report, fates)
}

test "rows are held back until they stand at 30 degrees, or else until they're clear"
    with scenarios {
  rows = """
    M51,13:29:52.7,+47:11:43,1800,"H-alpha, 2x2"
    M45,03:47:24,+24:07:00,1800,
    M83,13:37:00.9,-29:51:57,1200,low
    M81,09:55:33.2,+69:03:55,3600,
    M15,21:29:58.3,+12:10:01,600,sets early
    """
  report = """
    #  Target   Wait  Turn     Start  Delay  Exposed      Az    Alt    Cable  Result
    1  M15         0   125  18:53:40      0      600  267.1°  27.6°   -91.5°  ok
    2  M45         0   175  19:06:35      0     1800  103.7°  65.5°  -247.2°  ok
    3  M81         0   279  19:41:14    173     3600   21.7°  23.8°    24.1°  ok, unwinds
    4  M51     16389    37  01:15:00      0     1800   50.7°  30.1°    52.3°  ok
    5  M83      9074   106  04:18:00      0     1200  148.0°  18.8°   152.0°  ok

    #3 M81
      Unwinds +268.9° in 279 s: the short turn of -91.2° would have the cables past -270.0° by 19:38:21.

    From 18:51:35 to 04:38:00, with 4322 s left before dawn
    9000 s exposing + 722 s turning + 25463 s waiting = 35185 s elapsed
    5 complete, 0 interrupted, 0 blocked; 0 late
    """
  fates = """
    Row 1 M51: now #4, with not_before 01:15:00.
    Row 3 M83: now #5, with not_before 04:18:00.
    Row 5 M15: now #1.
    """
  expect_repair(list_of(rows, "{short_header},note"), "", 0, report, fates)
}

test "rows with a start_by make room, but not at one another's cost" with scenarios {
  rows = """
    M45,03:47:24,+24:07:00,1800,,
    M1,05:34:31.9,+22:00:52,1800,,
    M42,05:35:17.3,-05:23:28,600,,
    WASP-12,06:30:32.8,+29:40:20,60,22:00:00,22:00:00
    WASP-12,06:30:32.8,+29:40:20,60,22:01:05,22:01:05
    M35,06:09:00,+24:21:00,300,22:00:30,22:01:00
    WASP-12,06:30:32.8,+29:40:20,60,22:02:10,22:02:10
    M37,05:52:18,+32:33:11,120,,21:10
    """
  report = """
    #  Target   Wait  Turn     Start  Delay  Exposed      Az    Alt   Cable  Result
    1  M37         0    93  21:01:33      0      120   82.7°  65.9°   82.8°  ok
    2  M45         0   129  21:05:42      0     1800  201.1°  80.9°  231.5°  ok
    3  WASP-12  1309   149  22:00:00      0       60   92.5°  69.6°   92.7°  ok
    4  WASP-12     5     0  22:01:05      0       60   92.7°  69.8°   92.8°  ok
    5  WASP-12     5     0  22:02:10      0       60   92.9°  70.1°   93.0°  ok
    6  M1          0    60  22:04:10      0     1800  142.8°  76.9°  175.0°  ok
    7  M42         0    65  22:35:15      0      600  178.6°  51.8°  182.7°  ok

    From 21:00:00 to 22:45:15, with 25487 s left before dawn
    4500 s exposing + 496 s turning + 1319 s waiting = 6315 s elapsed
    7 complete, 0 interrupted, 0 blocked; 0 late
    """
  fates = """
    Row 2 M1: now #6.
    Row 3 M42: now #7.
    Row 6 M35: left out. It's clear for longest from 22:00:30 to 04:18:49 (22699 s).
    Row 8 M37: now #1.
    """
  expect_repair(list_of(rows), "--start 21:00", 1, report, fates)
}

test "a row is left out if it would make a time series start later" with scenarios {
  rows = """
    WASP-12,06:30:32.8,+29:40:20,60,19:00,
    WASP-12,06:30:32.8,+29:40:20,60,19:05,
    WASP-12,06:30:32.8,+29:40:20,60,19:10,
    M15,21:29:58.3,+12:10:01,600,,
    """
  report = """
    #  Target   Wait  Turn     Start  Delay  Exposed     Az    Alt  Cable  Result
    1  WASP-12   389   116  19:00:00      0       60  73.2°  32.2°  73.2°  ok
    2  WASP-12   240     0  19:05:00      0       60  73.6°  33.2°  73.7°  ok
    3  WASP-12   240     0  19:10:00      0       60  74.1°  34.2°  74.2°  ok

    From 18:51:35 to 19:11:00, with 38342 s left before dawn
    180 s exposing + 116 s turning + 869 s waiting = 1165 s elapsed
    3 complete, 0 interrupted, 0 blocked; 0 late
    """
  fates = """
    Row 4 M15: left out. It's clear for longest from 18:51:35 to 19:03:54 (739 s).
    """
  expect_repair(list_of(rows), "", 1, report, fates)
}

test "a row that isn't in a series may be pushed past its not_before" with scenarios {
  rows = """
    WASP-12,06:30:32.8,+29:40:20,60,19:00,
    WASP-12,06:30:32.8,+29:40:20,60,,
    M15,21:29:58.3,+12:10:01,600,,
    """
  report = """
    #  Target   Wait  Turn     Start  Delay  Exposed      Az    Alt   Cable  Result
    1  M15         0   125  18:53:40      0      600  267.1°  27.6°  -91.5°  ok
    2  WASP-12     0   176  19:06:36      0       60   73.8°  33.5°   73.9°  ok
    3  WASP-12     0     0  19:07:36      0       60   73.9°  33.7°   74.0°  ok

    From 18:51:35 to 19:08:36, with 38486 s left before dawn
    720 s exposing + 301 s turning + 0 s waiting = 1021 s elapsed
    3 complete, 0 interrupted, 0 blocked; 0 late
    """
  fates = """
    Row 3 M15: now #1.
    """
  expect_repair(list_of(rows), "", 0, report, fates)
}

test "a row that would be left out is given a later minute in idle time" with scenarios {
  rows = """
    M1,05:34:31.9,+22:00:52,600,01:30,
    M81,09:55:33.2,+69:03:55,1800,,01:43
    M45,03:47:24,+24:07:00,1800,,
    """
  report = """
    #  Target   Wait  Turn     Start  Delay  Exposed      Az    Alt    Cable  Result
    1  M45      7036   189  20:52:00      0     1800  181.0°  81.4°  -139.9°  ok
    2  M1      14812    68  01:30:00      0      600  265.4°  50.6°   -93.1°  ok
    3  M81         0   115  01:41:55      0     1800   11.2°  52.2°     7.1°  ok

    From 18:51:35 to 02:11:55, with 13087 s left before dawn
    4200 s exposing + 372 s turning + 21848 s waiting = 26420 s elapsed
    3 complete, 0 interrupted, 0 blocked; 0 late
    """
  fates = """
    Row 3 M45: now #1, with not_before 20:52:00.
    """
  expect_repair(list_of(rows), "", 0, report, fates)
}

test "a repair may leave every row out" with scenarios {
  rows = """
    LMC,05:23:34,-69:45:22,600
    M31,00:42:44.3,+41:16:09,600
    M42,05:35:17.3,-05:23:28,7200
    NGC 2683,08:52:41,+33:25:19,14400
    """
  report = """
    #  Target  Wait  Turn  Start  Delay  Exposed  Az  Alt  Cable  Result

    From 01:00:00 to 01:00:00, with 17402 s left before dawn
    0 s exposing + 0 s turning + 0 s waiting = 0 s elapsed
    0 complete, 0 interrupted, 0 blocked; 0 late
    """
  fates = """
    Row 1 LMC: left out. It's never clear from 01:00:00 on.
    Row 2 M31: left out. It's never clear from 01:00:00 on.
    Row 3 M42: left out. It's clear for longest from 01:00:00 to 02:42:07 (6127 s).
    Row 4 NGC 2683: left out. It's clear for longest from 02:05:02 to 05:50:02 (13500 s).
    """
  expect_repair(list_of(rows, short_header), "--start 01:00", 1, report, fates)
}

test "a list that passes needs no repair" with scenarios {
  rows = """
    M45,03:47:24,+24:07:00,1800,
    M42,05:35:17.3,-05:23:28,600,19:30
    """
  report = """
    #  Target  Wait  Turn     Start  Delay  Exposed      Az    Alt   Cable  Result
    1  M45        0   111  18:53:26      0     1800  100.7°  62.7°  108.3°  ok
    2  M42        0    88  19:24:54      0      600  120.3°  30.2°  122.3°  ok

    From 18:51:35 to 19:34:54, with 36908 s left before dawn
    2400 s exposing + 199 s turning + 0 s waiting = 2599 s elapsed
    2 complete, 0 interrupted, 0 blocked; 0 late
    """
  fates = """
    Nothing to repair.
    """
  expect_repair(list_of(rows, "{short_header},start_by"), "", 0, report, fates)
}

test "a repair never replaces a file" with scenarios {
  with_files(hanle, winter, () => {
    expect run_command("{tonight} --repair list") == refusal("list: it already exists")
    expect read_file("list") == winter
  })
}

const notes =
  list_of("M51,202.470,47.195,600,\"H-alpha, 2x2\"\nM42,83.822,-5.391,60,", "{short_header},note")

test "the new list keeps its notes, and gains a not_before" with scenarios {
  with_files(hanle, notes, () => {
    expect run_command("{repair_it} --start 22:00").exit_code == 0
    expect read_file("new")
      == "name,ra,dec,exposure,note,not_before\nM42,83.822,-5.391,60,,\n"
        + "M51,202.470,47.195,600,\"H-alpha, 2x2\",01:15:00\n"
  })
}

test "a row that's left out is named as in the report, even if it's held past dawn" with scenarios {
  list = list_of(",,,,\n\"M\n1\",83.6,22,60,07:00", "{short_header},not_before")
  with_files(hanle, list, () => {
    expect run_command(late_repair).stdout
      .ends_with("\n\nRow 1 M\u{fffd}1: left out. It's never clear from 07:00:00 on.\n")
  })
}

test "only a repair is limited to 500 rows" with scenarios {
  m42 = "\nM42,83.822,-5.391,1"
  with_files(hanle, list_of(",,," + m42.repeat(501), short_header), () => {
    expect run_command("{tonight} --start 01:00").exit_code == 0
    expect run_command(late_repair) == refusal("list: has 501 rows, and --repair takes up to 500")
    expect read_file("new") is none

    write_file("list", list_of(",,," + m42.repeat(500), short_header))
    expect run_command(late_repair).exit_code == 0
  })
}

test "a repair that's refused leaves no file behind, wherever the disk fails" with scenarios {
  with_files(hanle, notes, () => {
    set_disk_fault(each(:full, :error, :error_after(1)))
    result = run_command(late_repair)
    set_disk_fault(:ok)
    expect (result.exit_code, result.stdout) == (2, "") and result.stderr.contains("new")
    expect read_file("new") is none
  })
}

test "a second repair leaves the first one's list, even if the disk is full" with scenarios {
  with_files(hanle, notes, () => {
    expect run_command(late_repair).exit_code == 0
    first = read_file("new")
    set_disk_fault(each(:ok, :full), optional: true)
    expect run_command(late_repair) == refusal("new: it already exists")
    expect read_file("new") == first
  })
}

test "of two repairs that write one file at once, one is refused" with scenarios {
  with_files(hanle, notes, () => {
    scenarios.check_concurrent("{repair_it} --start 04:00", "{repair_it} --start 05:00")
  })
}

// The new list has to be `new`, and to pass with the same report. Pinning it again changes nothing.
fn expect_pinned(list: Str, options: Str, exit_code: u8, report: Str, fates: Str, new: Str) {
  with_files(hanle, list, () => {
    shown = "{heading}\n\n{report}\n"
    expect run_command("{repair_it} --pin {options}")
      == CommandResult { exit_code, stdout: "{shown}\n{fates}\n" }
    expect read_file("new") == new

    check_new = "site new --date 2027-01-08 {options}"
    expect run_command(check_new) == CommandResult { stdout: shown }
    expect run_command("{check_new} --repair newer --pin")
      == CommandResult { stdout: "{shown}\nNothing to repair.\nPinned 0 rows.\n" }
    expect read_file("newer") == new
  })
}

test "a list that needs no repair is pinned" with scenarios {
  rows = """
    M45,03:47:24,+24:07:00,3600
    M1,05:34:31.9,+22:00:52,1800
    M44,08:40:24,+19:40:00,1200
    """
  report = """
    #  Target  Wait  Turn     Start  Delay  Exposed      Az    Alt   Cable  Result
    1  M45        0   113  19:01:53      0     3600  102.6°  64.5°  125.1°  ok
    2  M1         0    55  20:02:48      0     1800   97.3°  54.0°  103.1°  ok
    3  M44        0    90  20:34:18      0     1200   79.5°  20.7°   81.9°  ok

    From 19:00:00 to 20:54:18, with 32144 s left before dawn
    6600 s exposing + 258 s turning + 0 s waiting = 6858 s elapsed
    3 complete, 0 interrupted, 0 blocked; 0 late
    """
  fates = """
    Nothing to repair.
    Pinned 3 rows.
    """
  new_rows = """
    M45,03:47:24,+24:07:00,3600,19:01:00
    M1,05:34:31.9,+22:00:52,1800,20:02:00
    M44,08:40:24,+19:40:00,1200,20:34:00
    """
  list = list_of(rows, short_header)
  new = list_of(new_rows, "{short_header},not_before")
  expect_pinned(list, "--start 19:00", 0, report, fates, new)
}

test "pinned rows wait for their minutes, if the night starts early" with scenarios {
  rows = """
    M45,03:47:24,+24:07:00,3600,19:01:00,
    M1,05:34:31.9,+22:00:52,1800,20:02:00,
    M44,08:40:24,+19:40:00,1200,20:34:00,
    """
  report = """
    #  Target  Wait  Turn     Start  Delay  Exposed      Az    Alt   Cable  Result
    1  M45      452   113  19:01:00      0     3600  102.4°  64.3°  124.6°  ok
    2  M1         5    55  20:02:00      0     1800   97.2°  53.8°  103.0°  ok
    3  M44       31    89  20:34:00      0     1200   79.4°  20.6°   81.8°  ok

    From 18:51:35 to 20:54:00, with 32162 s left before dawn
    6600 s exposing + 257 s turning + 488 s waiting = 7345 s elapsed
    3 complete, 0 interrupted, 0 blocked; 0 late
    """
  expect_report(hanle, list_of(rows), "", 0, report)
}

test "a not_before that's already the minute keeps its text, and isn't counted" with scenarios {
  rows = """
    M51,13:29:52.7,+47:11:43,1200,,,rises late
    M1,05:34:31.9,+22:00:52,3600,23:00,23:05,
    LMC,05:23:34,-69:45:22,600,,,
    M44,08:40:24,+19:40:00,900,22:00,,after M1
    """
  report = """
    #  Target   Wait  Turn     Start  Delay  Exposed      Az    Alt    Cable  Result
    1  M1      14740   165  23:00:00      0     3600  205.6°  78.2°  -115.5°  ok
    2  M44         0   141  00:02:21      0      900  114.0°  63.8°  -240.9°  ok
    3  M51      3157   302  01:15:00      0     1200   50.7°  30.1°    51.8°  ok, unwinds

    #3 M51
      Unwinds +291.7° in 302 s: the short turn of -68.3° would have the cables past -270.0° by 01:15:00.

    From 18:51:35 to 01:35:00, with 15302 s left before dawn
    5700 s exposing + 608 s turning + 17897 s waiting = 24205 s elapsed
    3 complete, 0 interrupted, 0 blocked; 0 late
    """
  fates = """
    Row 1 M51: now #3, with not_before 01:15:00.
    Row 3 LMC: left out. It's never clear from 18:51:35 on.
    Pinned 1 row.
    """
  new_rows = """
    M1,05:34:31.9,+22:00:52,3600,23:00,23:05,
    M44,08:40:24,+19:40:00,900,00:02:00,,after M1
    M51,13:29:52.7,+47:11:43,1200,01:15:00,,rises late
    """
  list = list_of(rows, "{full_header},note")
  new = list_of(new_rows, "{full_header},note")
  expect_pinned(list, "", 1, report, fates, new)
}

test "the delays are those of the pinned list" with scenarios {
  rows = """
    M45,03:47:24,+24:07:00,1800,
    M1,05:34:31.9,+22:00:52,3600,20:00
    M77,02:42:40.7,-00:00:48,1800,
    M31,00:42:44.3,+41:16:09,1200,
    M33,01:33:50.9,+30:39:37,900,
    """
  report = """
    #  Target  Wait  Turn     Start  Delay  Exposed      Az    Alt   Cable  Result
    1  M45        0   111  18:53:26      0     1800  100.7°  62.7°  108.3°  ok
    2  M1      2153    41  20:00:00      0     3600   96.8°  53.4°  110.0°  ok
    3  M77        0   113  21:01:53      0     1800  212.4°  52.8°  222.6°  ok
    4  M31        0   295  21:36:48     48     1200  298.1°  44.1°  -61.0°  ok, unwinds
    5  M33        0    28  21:57:16     16      900  281.3°  47.9°  -77.4°  ok

    #4 M31
      Unwinds -284.5° in 295 s: the short turn of +75.5° would have the cables past 270.0° by 21:36:00.

    From 18:51:35 to 22:12:16, with 27466 s left before dawn
    9300 s exposing + 588 s turning + 2153 s waiting = 12041 s elapsed
    5 complete, 0 interrupted, 0 blocked; 0 late
    """
  fates = """
    Nothing to repair.
    Pinned 4 rows.
    """
  new_rows = """
    M45,03:47:24,+24:07:00,1800,18:53:00
    M1,05:34:31.9,+22:00:52,3600,20:00
    M77,02:42:40.7,-00:00:48,1800,21:01:00
    M31,00:42:44.3,+41:16:09,1200,21:36:00
    M33,01:33:50.9,+30:39:37,900,21:57:00
    """
  list = list_of(rows, "{short_header},not_before")
  new = list_of(new_rows, "{short_header},not_before")
  expect_pinned(list, "", 0, report, fates, new)
}

test "several rows may be pinned to one minute" with scenarios {
  rows = """
    M1,05:34:31.9,+22:00:52,45
    M1,05:34:31.9,+22:00:52,45
    M1,05:34:31.9,+22:00:52,45
    """
  report = """
    #  Target  Wait  Turn     Start  Delay  Exposed      Az    Alt    Cable  Result
    1  M1         0   127  23:58:07      0       45  243.8°  69.3°  -115.9°  ok
    2  M1         0     0  23:58:52      0       45  244.1°  69.1°  -115.6°  ok
    3  M1         0     0  23:59:37      0       45  244.4°  69.0°  -115.3°  ok

    From 23:56:00 to 00:00:22, with 20980 s left before dawn
    135 s exposing + 127 s turning + 0 s waiting = 262 s elapsed
    3 complete, 0 interrupted, 0 blocked; 0 late
    """
  fates = """
    Nothing to repair.
    Pinned 3 rows.
    """
  new_rows = """
    M1,05:34:31.9,+22:00:52,45,23:58:00
    M1,05:34:31.9,+22:00:52,45,23:58:00
    M1,05:34:31.9,+22:00:52,45,23:59:00
    """
  list = list_of(rows, short_header)
  new = list_of(new_rows, "{short_header},not_before")
  expect_pinned(list, "--start 23:56", 0, report, fates, new)
}

test "a row whose star rises within its minute is pinned to its second" with scenarios {
  rows = """
    M45,03:47:24,+24:07:00,2640,,
    M44,08:40:24,+19:40:00,600,,
    """
  report = """
    #  Target  Wait  Turn     Start  Delay  Exposed      Az    Alt   Cable  Result
    1  M45        0   113  19:01:53      0     2640  102.6°  64.5°  116.6°  ok
    2  M44        0   135  19:48:08      0      600   73.8°  11.2°   75.1°  ok

    From 19:00:00 to 19:58:08, with 35514 s left before dawn
    3240 s exposing + 248 s turning + 0 s waiting = 3488 s elapsed
    2 complete, 0 interrupted, 0 blocked; 0 late
    """
  fates = """
    Nothing to repair.
    Pinned 2 rows.
    """
  new_rows = """
    M45,03:47:24,+24:07:00,2640,19:01:00,
    M44,08:40:24,+19:40:00,600,19:48:08,
    """
  list = list_of(rows)
  new = list_of(new_rows)
  expect_pinned(list, "--start 19:00", 0, report, fates, new)
}

test "a row that's pinned to its second waits for it, even if another is dropped" with scenarios {
  m44 = "M44,08:40:24,+19:40:00,600,19:48:08,"
  report = """
    #  Target  Wait  Turn     Start  Delay  Exposed      Az    Alt   Cable  Result
    1  M45      247   113  19:01:00      0     2640  102.4°  64.3°  116.2°  ok
    2  M44       54   134  19:48:08      0      600   73.8°  11.2°   75.1°  ok

    From 18:55:00 to 19:58:08, with 35514 s left before dawn
    3240 s exposing + 247 s turning + 301 s waiting = 3788 s elapsed
    2 complete, 0 interrupted, 0 blocked; 0 late
    """
  with_files(hanle, list_of("M45,03:47:24,+24:07:00,2640,19:01:00,\n{m44}"), () => {
    expect run_command("{tonight} --start 18:55")
      == CommandResult { stdout: "{heading}\n\n{report}\n" }
    write_file("list", list_of(m44))
    expect run_command("{tonight} --start 19:00").exit_code == 0
  })
}

test "--pin is refused without --repair" with scenarios {
  with_files(hanle, winter, () => {
    result = run_command("{tonight} --pin")
    expect (result.exit_code, result.stdout) == (2, "")
    expect result.stderr.contains("--pin needs --repair")
  })
}

// The list has to be pinned as `new`. `fates` are what's printed after the report.
fn expect_pins(site: Str, list: Str, options: Str, fates: Str, new: Str, warnings: Str = "") {
  with_files(site, list, () => {
    result = run_command("{repair_it} --pin {options}")
    expect CommandResult { ..result, stdout: result.stdout.cut_text(" late\n\n").1 else "" }
      == CommandResult { stdout: "{fates}\n", stderr: warnings }
    expect read_file("new") == new
  })
}

test "a row that the repair held back is said to have the time that it's pinned to" with scenarios {
  list = list_of("M51,202.470,47.195,10000,,\nM65,169.733,13.092,7200,,")
  new = list_of("M65,169.733,13.092,7200,00:13:00,\nM51,202.470,47.195,10000,02:14:00,")
  fates = """
    Row 1 M51: now #2, with not_before 02:14:00.
    Row 2 M65: now #1, with not_before 00:13:00.
    Pinned 1 row.
    """
  expect_pins(hanle, list, "--start 22:00", fates, new)
}

test "a row that the repair only moved isn't said to have a not_before" with scenarios {
  list = list_of("M42,83.822,-5.391,600,,\nM81,148.888,69.065,600,,22:52")
  new = list_of("M81,148.888,69.065,600,22:37:00,22:52\nM42,83.822,-5.391,600,22:50:00,")
  expect_pins(hanle, list, "--start 22:36", "Row 1 M42: now #2.\nPinned 2 rows.", new)
}

test "a time series keeps its seconds" with scenarios {
  rows = "WASP-12,97.637,29.672,60,22:00,22:00\nWASP-12,97.637,29.672,60, 22:01:05,22:01:05"
  expect_pins(hanle, list_of(rows), "", "Nothing to repair.\nPinned 0 rows.", list_of(rows))
}

// M42 crosses the south at 22:38:40. From 22:39 the short way to it is the other way round, and
// then M81 would have to unwind.
test "a row whose pin would make another late is named, and left as it is" with scenarios {
  list = list_of("M42,83.822,-5.391,600,,\nM81,148.888,69.065,600,,22:52:30")
  new = list_of("M42,83.822,-5.391,600,,\nM81,148.888,69.065,600,22:52:00,22:52:30")
  warning = "nightplan: #1 isn't pinned, since that would upset the night's plan\n"
  expect_pins(hanle, list, "--start 22:36", "Nothing to repair.\nPinned 1 row.", new, warning)
}

test "that pin would make the other row late, if it were set by hand" with scenarios {
  list = list_of("M42,83.822,-5.391,600,22:39,\nM81,148.888,69.065,600,,22:52:30")
  with_files(hanle, list, () => {
    expect run_command("{tonight} --start 22:36").stdout.ends_with("; 1 late\n")
  })
}

test "a polar night's first row isn't pinned to the next day" with scenarios {
  polar = hanle.replace("32.7794", "89.9")  // The Sun's noon is at 12:14:09.
  list = list_of("a,107,85,60,,\nb,107,85,60,,")
  new = list_of("a,107,85,60,,\nb,107,85,60,12:15:00,")
  expect_pins(polar, list, "", "Nothing to repair.\nPinned 1 row.", new)
}

test "a list with no row to pin gains no column" with scenarios {
  with_files(hanle, list_of("LMC,05:23:34,-69:45:22,600", short_header), () => {
    result = run_command("{late_repair} --pin")
    expect result.exit_code == 1 and result.stdout.ends_with(" on.\nPinned 0 rows.\n")
    expect read_file("new") == "{short_header}\n"
  })
}

// A check, a repair and a pinning all refuse the list, with no report and no file.
fn expect_refused(list: Str, message: Str) {
  with_files(hanle, list, () => {
    expect run_command(each(tonight, repair_it, "{repair_it} --pin")) == refusal("list: {message}")
    expect read_file("new") is none
  })
}

test "a coordinate that has lost its first part is refused" with scenarios {
  expect_refused(
    list_of("Rigel,14:32.3,-08:12:06,600,05:00,"),
    "line 2: ra may have lost its hours: give all three parts, like 05:34:31.9",
  )
}

test "a start_by that's over an hour after dawn is refused" with scenarios {
  start_by = each("09:30", "06:50:03")
  expect_refused(
    list_of("M45,03:47:24,+24:07:00,14400,,\nM1,05:34:31.9,+22:00:52,600,,{start_by}"),
    "line 3: start_by is over an hour after dawn (05:50:02): times are on the 24-hour clock",
  )
}

test "a start_by just an hour after dawn is accepted, as are two plain parts" with scenarios {
  report = """
    #  Target  Wait  Turn     Start  Delay  Exposed     Az    Alt  Cable  Result
    1  M1         0   102  18:53:17      0      600  87.2°  39.4°  88.5°  ok

    From 18:51:35 to 19:03:17, with 38805 s left before dawn
    600 s exposing + 102 s turning + 0 s waiting = 702 s elapsed
    1 complete, 0 interrupted, 0 blocked; 0 late
    """
  expect_report(hanle, list_of("M1,05 34.5,+22:01,600,,06:50:02"), "", 0, report)
}
