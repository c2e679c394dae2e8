// These tests run the real main on a simulated machine.
import server/scenarios { CommandResult, run_command, start_command, write_file }

const hanle: Str = embed "../examples/hanle.json"
const winter: Str = embed "../examples/winter.csv"
const winter_report: Str = embed "../examples/winter.txt"
const tonight = "site list --date 2027-01-08"

fn with_tool(scene: fn()) {
  scenarios.run(main, autostart: false, files: [("site", hanle), ("list", winter)], scene)
}

fn refusal(message: Str) -> CommandResult {
  CommandResult { exit_code: 2, stderr: "nightplan: {message}\n" }
}

test "the example night has problems" with scenarios {
  with_tool(() => {
    expect run_command(tonight) == CommandResult { exit_code: 1, stdout: winter_report }
  })
}

test "a list passes if it's on time, and fails if it's only late" with scenarios {
  with_tool(() => {
    write_file("list", "name,ra,dec,exposure,start_by\nM1,83.633,22.014,600,21:00\n")
    expect run_command(tonight).exit_code == 0

    late = run_command("{tonight} --start 21:00")
    expect late.exit_code == 1
    expect late.stdout.ends_with("1 complete, 0 interrupted, 0 blocked; 1 late\n")
  })
}

test "input that can't be checked is refused" with scenarios {
  with_tool(() => {
    expect run_command("site x --date 2027-01-08") == refusal("x: no such file or folder")
    expect run_command("{tonight} --start 07:00")
      == refusal("--start is after dawn, which is at 05:50:02")
    expect run_command("site list --date 2027-02-30").exit_code == 2

    write_file("list", "name,ra,dec,exposure\n,0,0,1\n")
    expect run_command(tonight) == refusal("list: line 2: name is blank")
    write_file("site", hanle.replace("32.7794", "-80"))
    expect run_command(tonight) == refusal("it doesn't get dark at Hanle on 2027-01-08")
    write_file("site", hanle.replace("32.7794", "99"))
    expect run_command(tonight) == refusal("site: latitude: must be from -90 to 90")
  })
}

test "a reader that goes away ends the tool with 141" with scenarios {
  with_tool(() => {
    process = start_command(tonight)
    process.close_output()
    expect process.wait_for_exit(1m) == 141
  })
}
