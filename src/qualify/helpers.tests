// What the command's tests share. They run the real main on a simulated machine: a Setting puts a
// club and a meet there, and each `expect_` function runs the command on them.
import server/scenarios { CommandResult, run_command, write_file }
import ./main

pub const results_headings =
  "swimmer,date,meet,course,event,time,relay_leg,official_splits,disqualified"

pub const conversions_headings = "from_course,from_event,to_course,to_event,factor,offset"

// A row of results. Unless it's told otherwise, it's Ada's 100 free at the gala, in a 25 m pool.
pub fn race_row(
  time: Str,
  course: Str = "SCM",
  event: Str = "100 free",
  leg: Str = "",
  splits: Str = "",
  is_disqualified: Bool = false,
  meet: Str = "Gala",
  date: Str = "2026-11-14",
  swimmer: Str = "Ada",
) -> Text {
  mark = if is_disqualified { "yes" } else { "" }
  "{swimmer},{date},{meet},{course},{event},{time},{leg},{splits},{mark}"
}

// The same race at a gala that's too old to give an entry time.
pub fn expired_row(time: Str, course: Str = "SCM") -> Text {
  race_row(time, course, meet: "Old Gala", date: "2025-11-15")
}

pub fn sheet_of(rows: [Text]) -> Text { "{results_headings}\n{rows.join("\n")}" }

pub const takes_conversions = `"conversions": true`
pub const novice_free = `{"event": "100 free", "upper": "1:20.00"}`

// A club that has only Ada, and a meet. The sheets are given without their headings.
pub data Setting {
  results: List<Text> = [],
  conversions: List<Text> = [],
  standards: Text = `{"event": "100 free", "qualifying": "1:15.00"}`,
  course: Text = "SCM",
  accepts: Text = "",
}

pub fn Setting.set_up(self, scene: fn()) {
  meet = """
    \{"name": "County", "course": "{@course}", "age_on": "2027-02-01",
    "times_from": "2026-01-01", "times_until": "2027-01-15",
    "accepts": \{{@accepts}}, "standards": [{@standards}]}
    """
  scenarios.run(main.main, autostart: false, () => {
    write_file("club/swimmers.csv", "name,born,category\nAda,2015-05-01,female\n")
    write_file("club/results.csv", sheet_of(@results))
    write_file("club/conversions.csv", "{conversions_headings}\n{@conversions.join("\n")}")
    write_file("meet.json", meet)
    scene()
  })
}

pub const at_gala = "at Gala on 2026-11-14"
pub const open_as_usual = "open  100 free  1:15.00 or faster  1:14.00 {at_gala}"
pub const needs_a_time = "needs a time  100 free  1:15.00 or faster  no usable time"

// The lines under Ada's name, without their indent.
pub fn rows_in(outcome: CommandResult) -> List<Text> {
  expect (outcome.exit_code, outcome.stderr) == (0, "")
  outcome.stdout.lines()[3..].map(line => "{line.trim_prefix("  ")}")
}

pub fn expect_entries(rows: [Text]) {
  expect rows_in(run_command("entries club meet.json")) == rows
}

pub fn expect_bests(rows: [Text]) { expect rows_in(run_command("bests club meet.json")) == rows }

pub fn refusal(message: Str) -> CommandResult {
  CommandResult { exit_code: 1, stderr: "qualify: {message}\n" }
}

// There's no report, whichever is asked for.
pub fn expect_refusal(message: Str) {
  for command in ["entries", "bests", "entries --swimmer Ada"] {
    expect run_command("{command} club meet.json") == refusal(message)
  }
}
