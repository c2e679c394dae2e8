// What the command refuses, and that a refusal changes no file and leaves none behind.
import server/scenarios { CommandResult, read_file, run_command, set_disk_fault, write_file }
import ./main {
  expect_report, hanle, late_repair, list_of, notes, repair_it, short_header, tonight, winter,
  with_files,
}

fn refusal(message: Str) -> CommandResult {
  CommandResult { exit_code: 2, stderr: "nightplan: {message}\n" }
}

// A check, a repair and a pinning all refuse the list, with no report and no file.
fn expect_refused(list: Str, message: Str) {
  with_files(hanle, list, () => {
    expect run_command(each(tonight, repair_it, "{repair_it} --pin")) == refusal("list: {message}")
    expect read_file("new") is none
  })
}

test "input that can't be checked is refused" with scenarios {
  with_files(hanle, winter, () => {
    expect run_command("site x --date 2027-01-08") == refusal("x: no such file or folder")
    expect run_command("{tonight} --start 07:00")
      == refusal("--start is after dawn, which is at 05:50:02")
    expect run_command("site list --date 2027-02-30").exit_code == 2

    write_file("list", list_of(",0,0,1", short_header))
    expect run_command(tonight) == refusal("list: line 2: name is blank")
    write_file("site", hanle.replace("32.7794", "-80"))
    expect run_command(tonight) == refusal("it doesn't get dark at Hanle on 2027-01-08")
    write_file("site", hanle.replace("32.7794", "99"))
    expect run_command(tonight) == refusal("site: latitude: must be from -90 to 90")
  })
}

test "a summer night that never gets dark is refused" with scenarios {
  north = hanle.replace("Hanle", "North").replace("32.7794", "62")
  with_files(north, list_of("M13,250.423,36.461,60", short_header), () => {
    expect run_command("site list --date 2027-06-21")
      == refusal("it doesn't get dark at North on 2027-06-21")
  })
}

test "ditto marks that would hide a row are refused" with scenarios {
  rows = """
    M1,83.633,22.014,60,red
    M42,83.822,-5.391,60,"
    M45,56.85,24.117,60,"
    """
  expect_refused(
    list_of(rows, "{short_header},note"),
    "line 3: a quoted cell runs on into the next target's row",
  )
}

test "a coordinate that has lost its first part is refused" with scenarios {
  expect_refused(
    list_of("Rigel,14:32.3,-08:12:06,600,05:00,"),
    "line 2: ra may have lost its hours: give all three parts, like 05:34:31.9",
  )
}

test "a start_by that's over an hour after dawn is refused" with scenarios {
  start_by = each("09:30", "06:50:03")
  expect_refused(
    list_of("M45,03:47:24,+24:07:00,14400,,\nM1,05:34:31.9,+22:00:52,600,,{start_by}"),
    "line 3: start_by is over an hour after dawn (05:50:02): times are on the 24-hour clock",
  )
}

test "a start_by just an hour after dawn is accepted, as are two plain parts" with scenarios {
  report = """
    #  Target  Wait  Turn     Start  Delay  Exposed     Az    Alt  Cable  Result
    1  M1         0   102  18:53:17      0      600  87.2°  39.4°  88.5°  ok

    From 18:51:35 to 19:03:17, with 38805 s left before dawn
    600 s exposing + 102 s turning + 0 s waiting = 702 s elapsed
    1 complete, 0 interrupted, 0 blocked; 0 late
    """
  expect_report(hanle, list_of("M1,05 34.5,+22:01,600,,06:50:02"), "", 0, report)
}

test "--pin is refused without --repair" with scenarios {
  with_files(hanle, winter, () => {
    result = run_command("{tonight} --pin")
    expect (result.exit_code, result.stdout) == (2, "")
    expect result.stderr.contains("--pin needs --repair")
  })
}

test "only a repair is limited to 500 rows" with scenarios {
  m42 = "\nM42,83.822,-5.391,1"
  with_files(hanle, list_of(",,," + m42.repeat(501), short_header), () => {
    expect run_command("{tonight} --start 01:00").exit_code == 0
    expect run_command(late_repair) == refusal("list: has 501 rows, and --repair takes up to 500")
    expect read_file("new") is none

    write_file("list", list_of(",,," + m42.repeat(500), short_header))
    expect run_command(late_repair).exit_code == 0
  })
}

test "a repair never replaces a file" with scenarios {
  with_files(hanle, winter, () => {
    expect run_command("{tonight} --repair list") == refusal("list: it already exists")
    expect read_file("list") == winter
  })
}

test "a second repair leaves the first one's list, even if the disk is full" with scenarios {
  with_files(hanle, notes, () => {
    expect run_command(late_repair).exit_code == 0
    first = read_file("new")
    set_disk_fault(each(:ok, :full), optional: true)
    expect run_command(late_repair) == refusal("new: it already exists")
    expect read_file("new") == first
  })
}

test "of two repairs that write one file at once, one is refused" with scenarios {
  with_files(hanle, notes, () => {
    scenarios.check_concurrent("{repair_it} --start 04:00", "{repair_it} --start 05:00")
  })
}

test "a repair that's refused leaves no file behind, wherever the disk fails" with scenarios {
  with_files(hanle, notes, () => {
    set_disk_fault(each(:full, :error, :error_after(1)))
    result = run_command(late_repair)
    set_disk_fault(:ok)
    expect (result.exit_code, result.stdout) == (2, "") and result.stderr.contains("new")
    expect read_file("new") is none
  })
}
