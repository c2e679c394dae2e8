// What the command writes and reports with --repair.
import server/scenarios { CommandResult, read_file, run_command }
import ./main {
  hanle, heading, late_repair, list_of, notes, repair_it, short_header, winter, with_files,
}

// The new list has to pass with the same report. That leaves out its heading, and `fates` follow
// it.
fn expect_repair(list: Str, options: Str, exit_code: u8, report: Str, fates: Str) {
  with_files(hanle, list, () => {
    expect run_command("{repair_it} {options}")
      == CommandResult { exit_code, stdout: "{heading}\n\n{report}\n\n{fates}\n" }
    expect run_command("site new --date 2027-01-08 {options}")
      == CommandResult { stdout: "{heading}\n\n{report}\n" }
    expect read_file("list") == list
  })
}

test "the example night is repaired, with two rows moved and two left out" with scenarios {
  report = """
    #  Target   Wait  Turn     Start  Delay  Exposed      Az    Alt    Cable  Result
    1  M45         0   111  18:53:26      0     1800  100.7°  62.7°   108.3°  ok
    2  NGC 253     0   106  19:25:12      0      900  204.0°  27.9°   207.6°  ok
    3  M1       1067   121  20:00:00      0     3600   96.8°  53.4°   110.0°  ok
    4  M77         0   113  21:01:53      0     1800  212.4°  52.8°   222.6°  ok
    5  M33         0   314  21:37:07    247      900  279.5°  52.1°   -79.2°  ok, unwinds
    6  M31         0    29  21:52:36    247     1200  298.8°  41.2°   -60.2°  ok
    7  M42         0   140  22:14:56    246     2400  170.5°  51.4°  -173.4°  ok
    8  M81      7304   200  01:00:00      0     7200   16.2°  50.1°    -0.1°  ok, unwinds

    #5 M33
      Unwinds -303.1° in 314 s: the short turn of +56.5° would have the cables past 270.0° by 21:33:00.

    #8 M81
      Unwinds +189.6° in 200 s: the short turn of -170.4° would have the cables past -270.0° by 01:00:00.

    From 18:51:35 to 03:00:00, with 10202 s left before dawn
    19800 s exposing + 1134 s turning + 8371 s waiting = 29305 s elapsed
    8 complete, 0 interrupted, 0 blocked; 0 late
    """
  fates = """
    Row 4 M31: now #6.
    Row 6 NGC 253: now #2.
    Row 7 M74: left out. It's clear for longest from 18:51:35 to 23:14:06 (15751 s).
    Row 10 M51: left out. It's clear for longest from 04:30:00 to 05:50:02 (4802 s).
    """
  expect_repair(winter, "", 1, report, fates)
}

test "rows are held back until they stand at 30 degrees, or else until they're clear"
    with scenarios {
  rows = """
    M51,13:29:52.7,+47:11:43,1800,"H-alpha, 2x2"
    M45,03:47:24,+24:07:00,1800,
    M83,13:37:00.9,-29:51:57,1200,low
    M81,09:55:33.2,+69:03:55,3600,
    M15,21:29:58.3,+12:10:01,600,sets early
    """
  report = """
    #  Target   Wait  Turn     Start  Delay  Exposed      Az    Alt    Cable  Result
    1  M15         0   125  18:53:40      0      600  267.1°  27.6°   -91.5°  ok
    2  M45         0   175  19:06:35      0     1800  103.7°  65.5°  -247.2°  ok
    3  M81         0   279  19:41:14    173     3600   21.7°  23.8°    24.1°  ok, unwinds
    4  M51     16389    37  01:15:00      0     1800   50.7°  30.1°    52.3°  ok
    5  M83      9074   106  04:18:00      0     1200  148.0°  18.8°   152.0°  ok

    #3 M81
      Unwinds +268.9° in 279 s: the short turn of -91.2° would have the cables past -270.0° by 19:38:21.

    From 18:51:35 to 04:38:00, with 4322 s left before dawn
    9000 s exposing + 722 s turning + 25463 s waiting = 35185 s elapsed
    5 complete, 0 interrupted, 0 blocked; 0 late
    """
  fates = """
    Row 1 M51: now #4, with not_before 01:15:00.
    Row 3 M83: now #5, with not_before 04:18:00.
    Row 5 M15: now #1.
    """
  expect_repair(list_of(rows, "{short_header},note"), "", 0, report, fates)
}

test "rows with a start_by make room, but not at one another's cost" with scenarios {
  rows = """
    M45,03:47:24,+24:07:00,1800,,
    M1,05:34:31.9,+22:00:52,1800,,
    M42,05:35:17.3,-05:23:28,600,,
    WASP-12,06:30:32.8,+29:40:20,60,22:00:00,22:00:00
    WASP-12,06:30:32.8,+29:40:20,60,22:01:05,22:01:05
    M35,06:09:00,+24:21:00,300,22:00:30,22:01:00
    WASP-12,06:30:32.8,+29:40:20,60,22:02:10,22:02:10
    M37,05:52:18,+32:33:11,120,,21:10
    """
  report = """
    #  Target   Wait  Turn     Start  Delay  Exposed      Az    Alt   Cable  Result
    1  M37         0    93  21:01:33      0      120   82.7°  65.9°   82.8°  ok
    2  M45         0   129  21:05:42      0     1800  201.1°  80.9°  231.5°  ok
    3  WASP-12  1309   149  22:00:00      0       60   92.5°  69.6°   92.7°  ok
    4  WASP-12     5     0  22:01:05      0       60   92.7°  69.8°   92.8°  ok
    5  WASP-12     5     0  22:02:10      0       60   92.9°  70.1°   93.0°  ok
    6  M1          0    60  22:04:10      0     1800  142.8°  76.9°  175.0°  ok
    7  M42         0    65  22:35:15      0      600  178.6°  51.8°  182.7°  ok

    From 21:00:00 to 22:45:15, with 25487 s left before dawn
    4500 s exposing + 496 s turning + 1319 s waiting = 6315 s elapsed
    7 complete, 0 interrupted, 0 blocked; 0 late
    """
  fates = """
    Row 2 M1: now #6.
    Row 3 M42: now #7.
    Row 6 M35: left out. It's clear for longest from 22:00:30 to 04:18:49 (22699 s).
    Row 8 M37: now #1.
    """
  expect_repair(list_of(rows), "--start 21:00", 1, report, fates)
}

test "a row is left out if it would make a time series start later" with scenarios {
  rows = """
    WASP-12,06:30:32.8,+29:40:20,60,19:00,
    WASP-12,06:30:32.8,+29:40:20,60,19:05,
    WASP-12,06:30:32.8,+29:40:20,60,19:10,
    M15,21:29:58.3,+12:10:01,600,,
    """
  report = """
    #  Target   Wait  Turn     Start  Delay  Exposed     Az    Alt  Cable  Result
    1  WASP-12   389   116  19:00:00      0       60  73.2°  32.2°  73.2°  ok
    2  WASP-12   240     0  19:05:00      0       60  73.6°  33.2°  73.7°  ok
    3  WASP-12   240     0  19:10:00      0       60  74.1°  34.2°  74.2°  ok

    From 18:51:35 to 19:11:00, with 38342 s left before dawn
    180 s exposing + 116 s turning + 869 s waiting = 1165 s elapsed
    3 complete, 0 interrupted, 0 blocked; 0 late
    """
  fates = """
    Row 4 M15: left out. It's clear for longest from 18:51:35 to 19:03:54 (739 s).
    """
  expect_repair(list_of(rows), "", 1, report, fates)
}

test "a series row that's set aside for a deadline is put back like any other" with scenarios {
  rows = """
    WASP-12,06:30:32.8,+29:40:20,60,21:00,
    WASP-12,06:30:32.8,+29:40:20,60,21:05,
    M37,05:52:18,+32:33:11,600,21:04,21:05
    WASP-12,06:30:32.8,+29:40:20,60,21:10,
    """
  report = """
    #  Target   Wait  Turn     Start  Delay  Exposed     Az    Alt  Cable  Result
    1  WASP-12  7610    95  21:00:00      0       60  84.9°  57.0°  85.0°  ok
    2  M37       151    29  21:04:00      0      600  82.8°  66.4°  83.6°  ok
    3  WASP-12     0    27  21:14:27      0       60  86.5°  60.0°  86.6°  ok
    4  WASP-12     0     0  21:15:27      0       60  86.6°  60.2°  86.7°  ok

    From 18:51:35 to 21:16:27, with 30815 s left before dawn
    780 s exposing + 151 s turning + 7761 s waiting = 8692 s elapsed
    4 complete, 0 interrupted, 0 blocked; 0 late
    """
  expect_repair(list_of(rows), "", 0, report, "Row 2 WASP-12: now #4.")
}

test "a row that isn't in a series may be pushed past its not_before" with scenarios {
  rows = """
    WASP-12,06:30:32.8,+29:40:20,60,19:00,
    WASP-12,06:30:32.8,+29:40:20,60,,
    M15,21:29:58.3,+12:10:01,600,,
    """
  report = """
    #  Target   Wait  Turn     Start  Delay  Exposed      Az    Alt   Cable  Result
    1  M15         0   125  18:53:40      0      600  267.1°  27.6°  -91.5°  ok
    2  WASP-12     0   176  19:06:36      0       60   73.8°  33.5°   73.9°  ok
    3  WASP-12     0     0  19:07:36      0       60   73.9°  33.7°   74.0°  ok

    From 18:51:35 to 19:08:36, with 38486 s left before dawn
    720 s exposing + 301 s turning + 0 s waiting = 1021 s elapsed
    3 complete, 0 interrupted, 0 blocked; 0 late
    """
  fates = """
    Row 3 M15: now #1.
    """
  expect_repair(list_of(rows), "", 0, report, fates)
}

test "a row that would be left out is given a later minute in idle time" with scenarios {
  rows = """
    M1,05:34:31.9,+22:00:52,600,01:30,
    M81,09:55:33.2,+69:03:55,1800,,01:43
    M45,03:47:24,+24:07:00,1800,,
    """
  report = """
    #  Target   Wait  Turn     Start  Delay  Exposed      Az    Alt    Cable  Result
    1  M45      7036   189  20:52:00      0     1800  181.0°  81.4°  -139.9°  ok
    2  M1      14812    68  01:30:00      0      600  265.4°  50.6°   -93.1°  ok
    3  M81         0   115  01:41:55      0     1800   11.2°  52.2°     7.1°  ok

    From 18:51:35 to 02:11:55, with 13087 s left before dawn
    4200 s exposing + 372 s turning + 21848 s waiting = 26420 s elapsed
    3 complete, 0 interrupted, 0 blocked; 0 late
    """
  fates = """
    Row 3 M45: now #1, with not_before 20:52:00.
    """
  expect_repair(list_of(rows), "", 0, report, fates)
}

test "a repair may leave every row out" with scenarios {
  rows = """
    LMC,05:23:34,-69:45:22,600
    M31,00:42:44.3,+41:16:09,600
    M42,05:35:17.3,-05:23:28,7200
    NGC 2683,08:52:41,+33:25:19,14400
    """
  report = """
    #  Target  Wait  Turn  Start  Delay  Exposed  Az  Alt  Cable  Result

    From 01:00:00 to 01:00:00, with 17402 s left before dawn
    0 s exposing + 0 s turning + 0 s waiting = 0 s elapsed
    0 complete, 0 interrupted, 0 blocked; 0 late
    """
  fates = """
    Row 1 LMC: left out. It's never clear from 01:00:00 on.
    Row 2 M31: left out. It's never clear from 01:00:00 on.
    Row 3 M42: left out. It's clear for longest from 01:00:00 to 02:42:07 (6127 s).
    Row 4 NGC 2683: left out. It's clear for longest from 02:05:02 to 05:50:02 (13500 s).
    """
  expect_repair(list_of(rows, short_header), "--start 01:00", 1, report, fates)
}

test "a list that passes needs no repair" with scenarios {
  rows = """
    M45,03:47:24,+24:07:00,1800,
    M42,05:35:17.3,-05:23:28,600,19:30
    """
  report = """
    #  Target  Wait  Turn     Start  Delay  Exposed      Az    Alt   Cable  Result
    1  M45        0   111  18:53:26      0     1800  100.7°  62.7°  108.3°  ok
    2  M42        0    88  19:24:54      0      600  120.3°  30.2°  122.3°  ok

    From 18:51:35 to 19:34:54, with 36908 s left before dawn
    2400 s exposing + 199 s turning + 0 s waiting = 2599 s elapsed
    2 complete, 0 interrupted, 0 blocked; 0 late
    """
  fates = """
    Nothing to repair.
    """
  expect_repair(list_of(rows, "{short_header},start_by"), "", 0, report, fates)
}

test "the new list keeps its notes, and gains a not_before" with scenarios {
  with_files(hanle, notes, () => {
    expect run_command("{repair_it} --start 22:00").exit_code == 0
    expect read_file("new")
      == "name,ra,dec,exposure,note,not_before\nM42,83.822,-5.391,60,,\n"
        + "M51,202.470,47.195,600,\"H-alpha, 2x2\",01:15:00\n"
  })
}

test "the new list keeps a spreadsheet's own form, but not its empty rows" with scenarios {
  header = "\u{feff}Name, DEC ,RA,Exposure,Note"
  m51 = "M51,47 11 43,13 29 52.7,600,\"H-alpha,\r\n2\"\" or better\""
  m42 = "M42,-5.391,83.822,60,"
  report = """
    #  Target   Wait  Turn     Start  Delay  Exposed      Az    Alt   Cable  Result
    1  M42         0   176  22:02:56      0       60  165.8°  50.9°  166.2°  ok
    2  M51     11338   126  01:15:00      0      600   50.7°  30.1°   51.3°  ok

    From 22:00:00 to 01:25:00, with 15902 s left before dawn
    660 s exposing + 302 s turning + 11338 s waiting = 12300 s elapsed
    2 complete, 0 interrupted, 0 blocked; 0 late

    Row 1 M51: now #2, with not_before 01:15:00.
    """
  with_files(hanle, "{header}\r\n{m51}\r\n,,,,\r\n{m42}\r\n", () => {
    expect run_command("{repair_it} --start 22:00")
      == CommandResult { stdout: "{heading}\n\n{report}\n" }
    expect read_file("new") == "{header},not_before\r\n{m42},\r\n{m51},01:15:00\r\n"
  })
}

test "a row that's left out is named as in the report, even if it's held past dawn" with scenarios {
  list = list_of(",,,,\n\"M\n1\",83.6,22,60,07:00", "{short_header},not_before")
  with_files(hanle, list, () => {
    expect run_command(late_repair).stdout
      .ends_with("\n\nRow 1 M\u{fffd}1: left out. It's never clear from 07:00:00 on.\n")
  })
}
