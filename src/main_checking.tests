// What the command reports about a list.
import server/scenarios { CommandResult, run_command, start_command }
import ./main { expect_report, hanle, list_of, short_header, tonight, winter, with_files }

const winter_report: Str = embed "../examples/winter.txt"

fn parked_at(degrees: Int) -> Text { hanle.replace("\"parked\": 0", "\"parked\": {degrees}") }

fn with_southern_spire() -> Text {
  hanle.replace("[180, 13]", "[176, 14], [178, 60], [182, 60], [184, 13]")
}

test "the example night has problems" with scenarios {
  with_files(hanle, winter, () => {
    expect run_command(tonight) == CommandResult { exit_code: 1, stdout: winter_report }
  })
}

test "an unwinding is blamed for one row's lateness and another's lost time" with scenarios {
  rows = """
    M77,02:42:40.7,-00:00:48,1800,,
    M31,00:42:44.3,+41:16:09,1200,,
    M33,01:33:50.9,+30:39:37,900,,21:56
    M74,01:36:41.7,+15:47:01,7200,,
    M51,13:29:52.7,+47:11:43,5400,04:30,
    """
  report = """
    #  Target   Wait  Turn     Start  Delay  Exposed      Az    Alt   Cable  Result
    1  M77         0   113  21:01:53      0     1800  212.4°  52.8°  222.6°  ok
    2  M31         0   295  21:36:48    209     1200  298.1°  44.1°  -61.0°  ok, unwinds
    3  M33         0    28  21:57:16    209      900  281.3°  47.9°  -77.4°  LATE
    4  M74         0    29  22:12:45    209     3680  263.9°  39.3°  -87.5°  INTERRUPTED
    5  M51     18808   147  04:30:00      0     4802   49.3°  62.8°   26.1°  INTERRUPTED

    #2 M31
      Unwinds -284.5° in 295 s: the short turn of +75.4° would have the cables past 270.0° by 21:33:19.

    #3 M33
      Late: it starts 76 s after 21:56:00.
      Without the unwinding for #2 M31, it would start at 21:53:47 and be on time.

    #4 M74
      Interrupted at 23:14:05, after 3680 of 7200 s: it's at altitude 26.4°, behind the 26.4° skyline at azimuth 272.5°.
      Without the unwinding for #2 M31, it would start at 22:09:16 and get 209 s more.

    #5 M51
      Interrupted at 05:50:02, after 4802 of 5400 s: it runs into dawn.

    From 21:00:00 to 05:50:02, with 0 s left before dawn
    12382 s exposing + 612 s turning + 18808 s waiting = 31802 s elapsed
    3 complete, 2 interrupted, 0 blocked; 1 late
    """
  expect_report(parked_at(110), list_of(rows), "--start 21:00", 1, report)
}

test "a slow mount in the south and west is followed from before dusk" with scenarios {
  andes = """
    \{
      "name": "Andes", "latitude": -30.17, "longitude": -70.8, "utc_offset": "-04:00",
      "dark_below": -12,
      "mount": \{
        "azimuth": \{"min": -100, "max": 200, "speed": 0.2, "parked": 90},
        "altitude": \{"min": 25, "max": 90, "speed": 1, "parked": 80}
      },
      "skyline": [[90, 18], [0, 5], [270, 3]]
    }
    """
  rows = """
    NGC 253,00:47:33,-25:17:18,600,,
    M42,05:35:17.3,-05:23:28,600,,
    LMC,05:23:34,-69:45:22,14400,,
    zenith,08:40:00,-30:00:00,3600,01:30,
    Cen A,13:25:27.6,-43:01:09,600,,
    M13,16:41:41,+36:27:36,60,,
    M44,08:40:24,+19:40:00,14400,,
    """
  report = """
    Andes, the night of 2027-01-08
    Dark from 20:49:06 to 04:51:18 (UTC-04:00)

    #  Target   Wait  Turn     Start  Delay  Exposed      Az    Alt   Cable  Result
    1  NGC 253  2042   904  20:49:06      0      600  269.3°  56.5°  -91.9°  ok, unwinds
    2  M42         0   726  21:11:12      0      600   53.3°  53.3°   50.2°  ok
    3  LMC         0   597  21:31:09      0    14400  169.4°  48.8°  198.1°  ok
    4  zenith      0   535  01:40:04      0     1727   91.2°  83.5°   74.7°  INTERRUPTED
    5  Cen A       0   249  02:13:00      0      600  124.3°  33.5°  123.9°  ok
    6  M13         0     0         -      -        0       -      -  123.9°  BLOCKED
    7  M44         0   656  02:33:56      0     8242  352.9°  40.0°  -43.0°  INTERRUPTED

    #1 NGC 253
      Unwinds -180.7° in 904 s: the short turn of +179.3° would have the cables past 200.0° by 20:49:06.

    #4 zenith
      Interrupted at 02:08:51, after 1727 of 3600 s: at altitude 89.7° it moves faster than the mount can follow.

    #6 M13
      Blocked at 02:27:55: it's at altitude -37.0°, behind the 14.4° skyline at azimuth 65.1°.

    #7 M44
      Interrupted at 04:51:18, after 8242 of 14400 s: it runs into dawn.

    From 20:00:00 to 04:51:18, with 0 s left before dawn
    26169 s exposing + 3667 s turning + 2042 s waiting = 31878 s elapsed
    4 complete, 2 interrupted, 1 blocked; 0 late
    """
  with_files(andes, list_of(rows), () => {
    expect run_command("{tonight} --start 20:00")
      == CommandResult { exit_code: 1, stdout: "{report}\n" }
  })
}

test "a list passes if it's on time, and fails if it's only late" with scenarios {
  with_files(hanle, list_of("M1,83.633,22.014,600,21:00", "{short_header},start_by"), () => {
    expect run_command(tonight).exit_code == 0

    late = run_command("{tonight} --start 21:00")
    expect late.exit_code == 1
    expect late.stdout.ends_with("1 complete, 0 interrupted, 0 blocked; 1 late\n")
  })
}

test "a time series is on time, since the mount tracks through its pauses" with scenarios {
  rows = """
    WASP-12,97.637,29.672,60,22:00:00,22:00:00
    WASP-12,97.637,29.672,60,22:01:05,22:01:05
    WASP-12,97.637,29.672,60,22:02:10,22:02:10
    WASP-12,97.637,29.672,60,22:03:15,22:03:15
    """
  report = """
    #  Target    Wait  Turn     Start  Delay  Exposed     Az    Alt  Cable  Result
    1  WASP-12  11202   103  22:00:00      0       60  92.5°  69.6°  92.7°  ok
    2  WASP-12      5     0  22:01:05      0       60  92.7°  69.8°  92.8°  ok
    3  WASP-12      5     0  22:02:10      0       60  92.9°  70.1°  93.0°  ok
    4  WASP-12      5     0  22:03:15      0       60  93.0°  70.3°  93.2°  ok

    From 18:51:35 to 22:04:15, with 27947 s left before dawn
    240 s exposing + 103 s turning + 11217 s waiting = 11560 s elapsed
    4 complete, 0 interrupted, 0 blocked; 0 late
    """
  expect_report(hanle, list_of(rows), "", 0, report)
}

test "tracking goes by coordinates and not by names, and past blocked rows" with scenarios {
  rows = """
    M81 B,148.888,69.065,600,02:00,
    NGC 253,11.888,-25.288,60,,
    M81 V,148.888,69.065,600,04:00,04:00
    M81 V,148.968,69.680,60,04:10:05,04:10:05
    """
  report = """
    #  Target   Wait  Turn     Start  Delay  Exposed      Az    Alt   Cable  Result
    1  M81 B     225    75  02:00:00      0      600    8.8°  52.9°    7.3°  ok
    2  NGC 253     0     0         -      -        0       -      -    7.3°  BLOCKED
    3  M81 V    6600     0  04:00:00      0      600  351.0°  52.8°  -10.4°  ok
    4  M81 V       0    12  04:10:12      0       60  350.1°  51.9°  -10.1°  LATE

    #2 NGC 253
      Blocked at 02:13:22: it's at altitude -42.4°, behind the 24.5° skyline at azimuth 264.5°.

    #4 M81 V
      Late: it starts 7 s after 04:10:05.

    From 01:55:00 to 04:11:12, with 5930 s left before dawn
    1260 s exposing + 87 s turning + 6825 s waiting = 8172 s elapsed
    3 complete, 0 interrupted, 1 blocked; 1 late
    """
  expect_report(hanle, list_of(rows), "--start 01:55", 1, report)
}

test "the mount tracks a star that passes behind the skyline during the wait" with scenarios {
  rows = """
    M42,83.822,-5.391,300,,
    M42,83.822,-5.391,300,23:00,23:00
    """
  report = """
    #  Target  Wait  Turn     Start  Delay  Exposed      Az    Alt   Cable  Result
    1  M42        0   182  22:18:02      0      300  171.7°  51.5°  173.7°  ok
    2  M42     2218     0  23:00:00      0      300  188.6°  51.5°  190.6°  ok

    From 22:15:00 to 23:05:00, with 24302 s left before dawn
    600 s exposing + 182 s turning + 2218 s waiting = 3000 s elapsed
    2 complete, 0 interrupted, 0 blocked; 0 late
    """
  expect_report(with_southern_spire(), list_of(rows), "--start 22:15", 0, report)
}

test "the mount stands still if tracking would overwind during the wait" with scenarios {
  rows = """
    M74,24.174,15.784,300,,
    M74,24.174,15.784,300,23:00,
    """
  report = """
    #  Target  Wait  Turn     Start  Delay  Exposed      Az    Alt   Cable  Result
    1  M74        0    85  21:31:25      0      300  256.9°  47.9°  257.9°  ok
    2  M74     4657   358  23:00:00      0      300  270.7°  29.4°  -88.7°  ok, unwinds

    #2 M74
      Unwinds -347.2° in 358 s: the short turn of +12.8° would have the cables past 270.0° by 23:00:00.

    From 21:30:00 to 23:05:00, with 24302 s left before dawn
    600 s exposing + 443 s turning + 4657 s waiting = 5700 s elapsed
    2 complete, 0 interrupted, 0 blocked; 0 late
    """
  expect_report(parked_at(200), list_of(rows), "--start 21:30", 0, report)
}

test "the mount stands still if the exposure after the wait would overwind" with scenarios {
  rows = """
    M74,24.174,15.784,300,,
    M74,24.174,15.784,1200,22:40,
    """
  report = """
    #  Target  Wait  Turn     Start  Delay  Exposed      Az    Alt   Cable  Result
    1  M74        0    85  21:31:25      0      300  256.9°  47.9°  257.9°  ok
    2  M74     3455   360  22:40:00      0     1200  267.9°  33.6°  -89.3°  ok, unwinds

    #2 M74
      Unwinds -349.9° in 360 s: the short turn of +10.1° would have the cables past 270.0° by 22:54:59.

    From 21:30:00 to 23:00:00, with 24602 s left before dawn
    1500 s exposing + 445 s turning + 3455 s waiting = 5400 s elapsed
    2 complete, 0 interrupted, 0 blocked; 0 late
    """
  expect_report(parked_at(200), list_of(rows), "--start 21:30", 0, report)
}

test "the mount stands still if the star passes the altitude limit during the wait" with scenarios {
  rows = """
    AB Aur,73.941,31.551,120,21:30,
    AB Aur,73.941,31.551,120,22:30,
    """
  report = """
    #  Target  Wait  Turn     Start  Delay  Exposed      Az    Alt   Cable  Result
    1  AB Aur  1691   109  21:30:00      0      120   98.7°  83.6°   99.6°  ok
    2  AB Aur  3307   173  22:30:00      0      120  261.6°  83.5°  262.4°  ok

    From 21:00:00 to 22:32:00, with 26282 s left before dawn
    240 s exposing + 282 s turning + 4998 s waiting = 5520 s elapsed
    2 complete, 0 interrupted, 0 blocked; 0 late
    """
  expect_report(hanle, list_of(rows), "--start 21:00", 0, report)
}

test "a target that sets during its own unwinding is told from one that's hidden" with scenarios {
  rows = """
    M74,24.174,15.784,60,,
    NGC 7331,339.267,34.416,60,,
    M31,10.685,41.269,60,,
    """
  report = """
    #  Target    Wait  Turn     Start  Delay  Exposed      Az    Alt   Cable  Result
    1  M74          0     0         -      -        0       -      -  250.0°  BLOCKED
    2  NGC 7331     0     0         -      -        0       -      -  250.0°  BLOCKED
    3  M31          0   316  23:16:16    189       60  304.1°  26.1°  -55.8°  ok, unwinds

    #1 M74
      Would have to unwind: the short turn of +22.4° would have the cables past 270.0° by 23:13:07.
      Blocked at 23:16:48: it's at altitude 25.8°, behind the 26.5° skyline at azimuth 272.9°.
      Without that unwinding, it would start at 23:13:07 and get 59 s.

    #2 NGC 7331
      Would have to unwind: the short turn of +60.9° would have the cables past 270.0° by 23:13:57.
      Blocked at 23:16:09: it's at altitude 1.5°, behind the 16.5° skyline at azimuth 311.2°.

    #3 M31
      Unwinds -305.9° in 316 s: the short turn of +53.9° would have the cables past 270.0° by 23:13:07.

    From 23:11:00 to 23:17:16, with 23566 s left before dawn
    60 s exposing + 316 s turning + 0 s waiting = 376 s elapsed
    1 complete, 0 interrupted, 2 blocked; 0 late
    """
  expect_report(parked_at(250), list_of(rows), "--start 23:11", 1, report)
}

test "a target that meets dawn during its own unwinding says what it lost" with scenarios {
  rows = """
    M81,148.888,69.065,120,,
    """
  report = """
    #  Target  Wait  Turn  Start  Delay  Exposed  Az  Alt   Cable  Result
    1  M81        0     0      -      -        0   -    -  260.0°  BLOCKED

    #1 M81
      Would have to unwind: the short turn of +79.3° would have the cables past 270.0° by 05:47:30.
      Blocked: dawn comes before it can start.
      Without that unwinding, it would start at 05:47:30 and get 120 s.

    From 05:46:00 to 05:46:00, with 242 s left before dawn
    0 s exposing + 0 s turning + 0 s waiting = 0 s elapsed
    0 complete, 0 interrupted, 1 blocked; 0 late
    """
  expect_report(parked_at(260), list_of(rows), "--start 05:46", 1, report)
}

test "what a target's own unwinding cost comes before what an earlier one did" with scenarios {
  findings = """
      Blocked: dawn comes before it can start.
      Without that unwinding, it would start at 05:49:43 and get 19 s.
      Without the unwinding for #1 M44, it would start at 05:49:47 and get 15 s more.
    """
  list = """
    {short_header}
    M44,130.1,19.667,60
    M5,229.638,2.081,60
    M13,250.423,36.461,60
    """
  with_files(parked_at(260), list, () => {
    expect run_command("{tonight} --start 05:38").stdout.contains(findings)
  })
}

test "a reader that goes away ends the tool with 141" with scenarios {
  with_files(hanle, winter, () => {
    process = start_command(tonight)
    process.close_output()
    expect process.wait_for_exit(1m) == 141
  })
}
