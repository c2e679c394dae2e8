// Helpers for the tests that run the real main on a simulated machine. Those tests are in
// main_checking.tests, main_repairing.tests, main_pinning.tests and main_refusing.tests.
import server/scenarios { CommandResult, run_command }

pub const hanle: Str = embed "../examples/hanle.json"
pub const winter: Str = embed "../examples/winter.csv"
pub const tonight = "site list --date 2027-01-08"
pub const repair_it = "{tonight} --repair new"
pub const late_repair = "{repair_it} --start 01:00"
pub const short_header = "name,ra,dec,exposure"
pub const full_header = "{short_header},not_before,start_by"
pub const heading = "Hanle, the night of 2027-01-08\nDark from 18:51:35 to 05:50:02 (UTC+05:30)"

// The machine has just these two files, which are named `site` and `list`.
pub fn with_files(site: Str, list: Str, scene: fn()) {
  scenarios.run(main, autostart: false, files: [("site", site), ("list", list)], scene)
}

pub fn list_of(rows: Str, header: Str = full_header) -> Text { "{header}\n{rows}\n" }

pub const notes =
  list_of("M51,202.470,47.195,600,\"H-alpha, 2x2\"\nM42,83.822,-5.391,60,", "{short_header},note")

// `report` leaves out its heading.
pub fn expect_report(site: Str, list: Str, options: Str, exit_code: u8, report: Str) {
  with_files(site, list, () => {
    expect run_command("{tonight} {options}")
      == CommandResult { exit_code, stdout: "{heading}\n\n{report}\n" }
  })
}
