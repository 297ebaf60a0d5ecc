// These tests run the real main on a simulated machine that holds the demo's files.
import server/scenarios { CommandResult, main_host, remove_file, run_command, write_file }
import ./helpers {
  Setting, at_gala, conversions_headings, expect_bests, expect_entries, expect_refusal, expired_row,
  needs_a_time, novice_free, open_as_usual, race_row, refusal, results_headings, rows_in, sheet_of,
}

const swimmers: Str = embed "../../demo/club/swimmers.csv"
const results: Str = embed "../../demo/club/results.csv"
const league: Str = embed "../../demo/club/results/league-round-1.csv"
const conversions: Str = embed "../../demo/club/conversions.csv"
const county: Str = embed "../../demo/county.json"
const novice: Str = embed "../../demo/novice.json"
const regional: Str = embed "../../demo/regional.json"
const county_entries: Str = embed "../../test/expected/county-entries.txt"
const county_bests: Str = embed "../../test/expected/county-bests.txt"
const novice_entries: Str = embed "../../test/expected/novice-entries.txt"
const regional_entries: Str = embed "../../test/expected/regional-entries.txt"
const regional_bests: Str = embed "../../test/expected/regional-bests.txt"

fn with_demo(scene: fn()) {
  files = [
    ("club/swimmers.csv", swimmers),
    ("club/results.csv", results),
    ("club/results/league-round-1.csv", league),
    ("club/conversions.csv", conversions),
    ("unconverted/swimmers.csv", swimmers),
    ("unconverted/results.csv", results),
    ("county.json", county),
    ("novice.json", novice),
    ("regional.json", regional),
  ]
  scenarios.run(
    main,
    autostart: false,
    files: files.map(((name, text)) => (name, text.bytes)),
    scene,
  )
}

test "the demo's reports" with scenarios {
  with_demo(() => {
    expect run_command("entries club county.json") == CommandResult { stdout: county_entries }
    expect run_command("entries club novice.json") == CommandResult { stdout: novice_entries }
    expect run_command("bests club county.json") == CommandResult { stdout: county_bests }
    expect run_command("entries club regional.json") == CommandResult { stdout: regional_entries }
    expect run_command("bests club regional.json") == CommandResult { stdout: regional_bests }
  })
}

test "one swimmer's bests, in a club with no conversions" with scenarios {
  with_demo(() => {
    output = run_command("bests unconverted county.json --swimmer 'Ada Okafor'").stdout
    expect output.lines()[2..] == [
      "Ada Okafor",
      "  50 back  37.90 at Autumn Gala on 2026-11-14",
      "  50 fly   35.10 at Autumn Gala on 2026-11-14, split of 200 IM",
      "  200 IM   2:51.40 at Autumn Gala on 2026-11-14",
    ]
  })
}

test "a mistake in the club prints no report" with scenarios {
  with_demo(() => {
    expect run_command("entries club county.json --swimmer Zed")
      == refusal(`no swimmer is named "Zed"`)
    expect run_command("entries x county.json")
      == refusal(`"x/swimmers.csv": no such file or folder`)

    write_file("club/results.csv", results.replace("Bea Lindqvist", "Bea"))
    expect run_command("entries club county.json")
      == refusal(`results.csv: no swimmer is named "Bea", on line 5`)
  })
}

test "a mistake in the conversions prints no report, though the file is optional" with scenarios {
  (wrong, message) = each(
    ("1,x", "conversions.csv: offset: must be a number with at most 2 decimal places, on line 2"),
    (
      "1,-71.20",
      "converting 1:11.20 from 100 free LCM to 100 free SCM doesn't give a possible time",
    ),
  )
  command = each("entries", "bests")
  with_demo(() => {
    write_file("club/conversions.csv", conversions.replace("1,-1.60", wrong))
    expect run_command("{command} club county.json") == refusal(message)
  })
}

test "conversions that can't be read aren't taken to be missing" with scenarios {
  with_demo(() => {
    write_file("club/conversions.csv", [0xff])
    expect run_command("entries club county.json")
      == refusal(`"club/conversions.csv": it isn't UTF-8 text`)
  })
}

test "a mistake in a meet prints no report" with scenarios {
  (right, wrong, message) = each(
    (
      `"upper": "40.00"`,
      `"uper": "40.00"`,
      `"standards[2]": line 10: uper isn't allowed here. Did you mean upper?`,
    ),
    (
      `"40.00"`,
      `"40.00", "qualifying": "39.99"`,
      `"standards[2]": upper is slower than qualifying`,
    ),
    (`"40.00"`, `"40.00", "min_age": 12`, `"standards[2]": min_age is above max_age`),
    (`"40.00"`, `"40.00", "upper": null`, `"standards[2].upper": appears twice`),
    (`"40.00"`, "40.00", `"standards[2].upper": must be a string`),
    ("2026-01-01", "2027-01-16", "times_from is after times_until"),
  )
  with_demo(() => {
    write_file("novice.json", novice.replace(right, wrong))
    expect run_command("entries club novice.json") == refusal("novice.json: {message}")
  })
}

test "an age date before a swimmer's birth prints no report" with scenarios {
  with_demo(() => {
    write_file("novice.json", novice.replace("2027-01-30", "2016-02-28"))
    expect run_command("entries club novice.json")
      == refusal("Cal Moreno wasn't yet born on 2016-02-28")
  })
}

test "a name can't send control characters to the terminal" with scenarios {
  with_demo(() => {
    write_file("club/swimmers.csv", swimmers.replace("Ada", "\u{1b}"))
    write_file("club/results.csv", results.replace("Ada", "\u{1b}").replace("Gala", "\u{1b}"))
    outcome = run_command("entries club county.json")
    expect outcome.exit_code == 0 and not outcome.stdout.contains("\u{1b}")
  })
}

const untimed = race_row("", is_disqualified: true)

test "a disqualified row with no time can't sit beside a legal result" with scenarios {
  (first, second) = each((race_row("1:10.00"), untimed), (untimed, race_row("1:10.00")))
  Setting { results: [first, second] }.set_up(() => {
    expect_refusal("results.csv: {disputed_start}, on line 3")
  })
}

test "a disqualified final with no time leaves the heat standing" with scenarios {
  final = race_row("", is_disqualified: true, meet: "Gala final")
  Setting { results: [race_row("1:10.00"), final] }.set_up(() => {
    expect_entries(["open  100 free  1:15.00 or faster  1:10.00 at Gala on 2026-11-14"])
  })
}

test "a disqualified row with no time can sit beside a disqualified result" with scenarios {
  Setting { results: [race_row("1:10.00", is_disqualified: true), untimed] }.set_up(() => {
    expect_entries([
      "needs a time  100 free  1:15.00 or faster  no usable time",
      "                                           (disqualified: 1:10.00 at Gala on 2026-11-14)",
    ])
  })
}

test "a disqualification for a misspelled swimmer is refused" with scenarios {
  misspelled = race_row("", is_disqualified: true, swimmer: "Adda")
  Setting { results: [race_row("1:10.00"), misspelled] }.set_up(() => {
    expect_refusal(`results.csv: no swimmer is named "Adda", on line 3`)
  })
}

test "a result or a split that nobody could swim is refused" with scenarios {
  (row, time, distance) = each(
    (race_row("1.20"), "1.20", 100),
    (race_row("29.99"), "29.99", 100),
    (race_row("29.99", is_disqualified: true), "29.99", 100),
    (race_row("1:10.00", splits: "50=14.99"), "14.99", 50),
    (race_row("", splits: "50=14.99", is_disqualified: true), "14.99", 50),
  )
  Setting { results: [row] }.set_up(() => {
    expect_refusal(
      "results.csv: {time} is under 0.30 seconds for each of its {distance} metres or yards, "
        + "on line 2"
    )
  })
}

test "exactly 0.30 seconds a metre is believed" with scenarios {
  (time, splits) = each(("30.00", ""), ("1:10.00", "50=15.00"))
  Setting { results: [race_row(time, splits: splits)] }.set_up(() => {
    expect_entries(["open  100 free  1:15.00 or faster  {time} at Gala on 2026-11-14"])
  })
}

const winter = """
  time,swimmer,date,meet,course,event,relay_leg,official_splits,disqualified
  1:14.50,Ada,2026-12-05,Winter Gala,SCM,100 free,,,
  """

const winter_with_bo = "{winter}\n1:15.50,Bo,2026-12-05,Winter Gala,SCM,100 free,,,"
const open_on_winter = "open  100 free  1:15.00 or faster  1:14.50 at Winter Gala on 2026-12-05"
const needs_a_second = "needs 1.00  100 free  1:15.00 or faster  1:16.00 at Gala on 2026-11-14"

fn with_slow_race(scene: fn()) { Setting { results: [race_row("1:16.00")] }.set_up(scene) }

test "a sheet in the folder counts for both reports" with scenarios {
  name = each("winter.csv", "WINTER.CSV", "Gala 1999.v2.Csv", "results.csv", "swimmers.csv")
  has_main_sheet = each(true, false)
  with_slow_race(() => {
    if not has_main_sheet { remove_file("club/results.csv") }
    write_file("club/results/{name}", winter)
    expect_entries([open_on_winter])
    expect_bests(["100 free  1:14.50 at Winter Gala on 2026-12-05"])
  })
}

test "other files, folders and hidden names are skipped" with scenarios {
  path = each(
    "results/winter.txt",
    "results/.winter.csv",
    "results/old.csv/winter.csv",
    "results/.csv",
    "results/wintercsv",
    "results/winter.csv.bak",
    "results",
    "winter.csv",
    "Results 2025.csv",
    "Swimmers.csv",
    "results/Results/winter.csv",
  )
  with_slow_race(() => {
    write_file("club/{path}", winter)
    expect_entries([needs_a_second])

    remove_file("club/{path}")  // This leaves its folder empty.
    expect_entries([needs_a_second])
  })
}

test "results.csv is missing only if the folder has no sheet" with scenarios {
  missing = `"club/results.csv": no such file or folder`
  with_slow_race(() => {
    remove_file("club/results.csv")
    expect_refusal(missing)

    for name in ["notes.txt", ".winter.csv", "old.csv/winter.csv"] {
      write_file("club/results/{name}", winter)
      expect_refusal(missing)
    }

    write_file("club/results/new.csv", sheet_of([]))
    expect_entries([needs_a_time])
  })
}

test "a club's folder may be given with a trailing slash" with scenarios {
  with_slow_race(() => {
    remove_file("club/results.csv")
    expect run_command("entries club/ meet.json")
      == refusal(`"club//results.csv": no such file or folder`)

    write_file("club/results/winter.csv", winter)
    expect rows_in(run_command("entries club/ meet.json")) == [open_on_winter]
  })
}

test "a results.csv that can't be read isn't taken to be left out" with scenarios {
  with_slow_race(() => {
    write_file("club/results/winter.csv", winter)
    write_file("club/results.csv", [0xff])
    expect_refusal(`"club/results.csv": it isn't UTF-8 text`)

    main_host().edit_disk(disk => { disk.denied = ["club/results.csv"] })
    expect_refusal(`"club/results.csv": access is denied`)
  })
}

test "the folder's sheets are recorded by character code, after results.csv" with scenarios {
  (first, second) = each(("10", "9"), ("Z", "a"), ("a b", "a"), ("z", "é"), ("ｚ", "🏊"))
  undecided = "undecided  100 free  1:20.00 or slower  no conversion for"
  Setting { standards: novice_free }.set_up(() => {
    remove_file("club/results.csv")
    for (name, time) in each(
      [(first, "1:32.00"), (second, "1:31.00")],
      [(second, "1:31.00"), (first, "1:32.00")],
    ) {
      row = race_row(time, "LCM", meet: "Gala {name}")
      write_file("club/results/{name}.csv", sheet_of([row]))
    }

    expect_entries(["{undecided} 1:32.00 LCM at Gala {first} on 2026-11-14"])

    write_file("club/results.csv", sheet_of([race_row("1:33.00", "LCM")]))
    expect_entries(["{undecided} 1:33.00 LCM {at_gala}"])
  })
}

test "an old swim in the folder bars a novice" with scenarios {
  Setting { results: [race_row("1:25.00")], standards: novice_free }.set_up(() => {
    write_file("club/results/2025.csv", sheet_of([expired_row("1:19.99")]))
    expect_entries(["barred  100 free  1:20.00 or slower  1:19.99 at Old Gala on 2025-11-15"])
  })
}

test "the first mistake is reported, with its sheet and its line there" with scenarios {
  with_slow_race(() => {
    write_file("club/conversions.csv", "")
    write_file("club/results/winter.csv", winter_with_bo)
    expect_refusal(`results/winter.csv: no swimmer is named "Bo", on line 3`)

    write_file("club/results/autumn.csv", results_headings.replace(",disqualified", ""))
    expect_refusal("results/autumn.csv: there's no column named disqualified")

    write_file("club/results.csv", "")
    expect_refusal("results.csv: there's no column named swimmer")
  })
}

test "another sheet can't hide a disqualification" with scenarios {
  (disqualified, message) = each(
    (race_row("1:10.00", is_disqualified: true), disputed_time("100 free", "1:10.00")),
    (untimed, disputed_start),
  )
  (first, second) = each((race_row("1:10.00"), disqualified), (disqualified, race_row("1:10.00")))
  earlier_sheet = each("results.csv", "results/a.csv")
  Setting {}.set_up(() => {
    write_file("club/{earlier_sheet}", sheet_of([first]))
    write_file("club/results/m.csv", winter)
    write_file("club/results/z.csv", sheet_of([second]))
    expect_refusal("results/z.csv: {message}, on line 2")
  })
}

test "a race that's in both results.csv and the folder is one race" with scenarios {
  with_slow_race(() => {
    write_file("club/results/gala.csv", sheet_of([race_row("1:16.00")]))
    expect_entries([needs_a_second])
  })
}

test "a sheet that isn't text is reported in its turn" with scenarios {
  with_slow_race(() => {
    write_file("club/results/winter.csv", [0xff])
    expect_refusal(`"club/results/winter.csv": it isn't UTF-8 text`)

    write_file("club/results/autumn.csv", winter_with_bo)
    expect_refusal(`results/autumn.csv: no swimmer is named "Bo", on line 3`)
  })
}

test "a sheet or a folder that's off limits is reported in its turn" with scenarios {
  path = each("club/results", "club/results/winter.csv")
  with_slow_race(() => {
    write_file("club/results/winter.csv", winter)
    main_host().edit_disk(disk => { disk.denied = [path] })
    expect_refusal("\"{path}\": access is denied")

    write_file("club/results.csv", winter_with_bo)
    expect_refusal(`results.csv: no swimmer is named "Bo", on line 3`)
  })
}

test "whichever call to the disk fails, there's a whole report or none" with scenarios {
  with_demo(() => {
    var messages = ""
    for calls in 0..100 {
      main_host().edit_disk(disk => { disk.failing_calls = [calls] })
      outcome = run_command("entries club county.json")
      if outcome == CommandResult { stdout: county_entries } { continue }
      expect (outcome.exit_code, outcome.stdout) == (1, "")
      messages += outcome.stderr
    }

    // The failures reached both listings, each results sheet, and the last file that's read.
    for path in [
      "club", "club/results", "club/results.csv", "club/results/league-round-1.csv", "county.json",
    ] {
      expect messages.contains("qualify: \"{path}\": ")
    }
  })
}

fn disputed_time(event: Str, time: Str) -> Text {
  "Ada's {event} of {time} on 2026-11-14 is both a result and a disqualified row's time or "
    + "split: mark both rows alike, or if they're different races, blank that disqualified time or "
    + "split and name the meets differently"
}

const disputed_start = "Ada's 100 free at Gala on 2026-11-14 has both a legal result and a "
  + "disqualified row with no time: mark the result itself, or name heats and finals as different "
  + "meets"

// Whichever row comes later is refused, whether they share a sheet or not.
fn expect_dispute(one: Str, other: Str, message: Str) {
  (first, second) = each((one, other), (other, one))
  Setting { results: [first] }.set_up(() => {
    write_file("club/results/a.csv", sheet_of([second]))
    expect_refusal("results/a.csv: {message}, on line 2")

    write_file("club/results.csv", sheet_of([first, second]))
    expect_refusal("results.csv: {message}, on line 3")
  })
}

test "a disqualified time can't stand as a result, whatever its meet and leg" with scenarios {
  (meet, leg) = each(("gala", ""), ("Gala", "1"), ("Gala", "3"), ("Gala", ""))
  disqualified = race_row("1:14.00", leg: leg, is_disqualified: true, meet: meet)
  expect_dispute(race_row("1:14.00"), disqualified, disputed_time("100 free", "1:14.00"))
}

test "a dispute with a row that has no time gives the date too" with scenarios {
  expect_dispute(race_row("1:14.00"), untimed, disputed_start)
}

test "a disqualified row with another time, date or course is another race" with scenarios {
  other = each(
    race_row("1:14.01", is_disqualified: true),
    race_row("1:14.00", is_disqualified: true, date: "2026-11-15"),
    race_row("1:14.00", "LCM", is_disqualified: true),
    race_row("", is_disqualified: true, meet: "Gala heats"),
  )
  Setting { results: [race_row("1:14.00"), other] }.set_up(() => {
    expect_entries([open_as_usual])
  })
}

fn overturned(event: Str, time: Str, splits: Str, leg: Str = "") -> Text {
  race_row(time, "SCM", event, leg, splits, is_disqualified: true)
}

test "a split of a disqualified race can't stand as a result" with scenarios {
  (event, time, disqualified) = each(
    ("100 free", "1:14.00", overturned("200 free", "2:40.00", "100=1:14.00")),
    ("100 free", "1:14.00", overturned("200 free", "", "100=1:14.00")),
    ("100 free", "1:14.00", overturned("200 free", "", "150=1:55.00 junk 100=1:14.00", leg: "2")),
    ("50 fly", "36.00", overturned("200 IM", "2:50.00", "50=36.00")),
    ("200 IM", "2:50.00", overturned("200 IM", "", "200=2:50.00", leg: "1")),
  )
  expect_dispute(race_row(time, event: event), disqualified, disputed_time(event, time))
}

test "a split is only compared if it's a disqualified swim of the result's event" with scenarios {
  (splits, other) = each(
    ("", overturned("200 free", "2:40.00", "100=1:14.01")),
    ("50=36.00", overturned("200 free", "2:40.00", "50=36.00")),
    ("50=36.00", overturned("50 free", "36.00", "")),
    ("", overturned("200 free", "", "100=1:14.0")),
    ("", overturned("200 back", "2:40.00", "100=1:14.00")),
    ("", overturned("200 IM", "2:40.00", "100=1:14.00")),
  )
  rows: List<Text> = [race_row("1:14.00", splits: splits), other]
  Setting { results: each(rows, rows.reversed()) }.set_up(() => { expect_entries([open_as_usual]) })
}

const barring_swim = race_row("1:19.99", meet: "Old Gala")
const barred_novice = "barred  100 free  1:20.00 or slower  1:19.99 at Old Gala on 2026-11-14"

fn misnamed(name: Str, right: Str) -> Text {
  "{name}: it has to be named {right}, with no capitals"
}

test "a misnamed results.csv isn't skipped for the folder's sheets" with scenarios {
  Setting { standards: novice_free }.set_up(() => {
    remove_file("club/results.csv")
    write_file("club/Results.csv", sheet_of([barring_swim]))
    write_file("club/results/w.csv", sheet_of([race_row("1:25.00")]))
    expect_refusal(misnamed("Results.csv", "results.csv"))

    remove_file("club/Results.csv")
    write_file("club/results.csv", sheet_of([barring_swim]))
    expect_entries([barred_novice])
  })
}

test "the first misnamed file is reported, between the swimmers and the results" with scenarios {
  with_slow_race(() => {
    write_file("club/Results/w.csv", winter)
    expect_refusal(misnamed("Results", "results"))

    write_file("club/Conversions.csv", conversions)
    write_file("club/rEsults.csv", winter)
    write_file("club/results.csv", "")
    expect_refusal(misnamed("Conversions.csv", "conversions.csv"))

    write_file("club/swimmers.csv", "")
    expect_refusal("swimmers.csv: there's no column named name")
  })
}

table ClubFile | right_name: Str   | sheet_within: Str {
  main_sheet   | "results.csv"     | ""
  folder       | "results"         | "/w.csv"
  conversions  | "conversions.csv" | ""
}

// Each bit of `capitals` is for one letter.
fn with_capitals(name: Str, capitals: u16) -> Text {
  List
    .filled_by(name.size, at => {
      letter = name[at..at + 1]
      if ((capitals >> at) & 1) == 1 { letter.upper_ascii() } else { copy letter }
    })
    .join("")
}

// The file holds all that bars her, so that the event would be open if it were passed over.
test "however a club's file is capitalised, it's read or refused, on any disk" (
  file: ClubFile,
  capitals: u16,
  ignores_case: Bool,
) with scenarios {
  name = with_capitals(file.right_name, capitals)
  (contents, source) = if file is :conversions {
    ("{conversions_headings}\nLCM,50 free,SCM,100 free,2,0", ", converted from")
  } else {
    (sheet_of([barring_swim]), "at Old Gala")
  }

  Setting { standards: novice_free }.set_up(() => {
    main_host().edit_disk(disk => { disk.ignores_case = ignores_case })
    remove_file("club/results.csv")
    remove_file("club/conversions.csv")
    other_sheet = if file is :main_sheet { "results/w.csv" } else { "results.csv" }
    write_file("club/{other_sheet}", sheet_of([race_row("39.00", "LCM", "50 free")]))
    write_file("club/{name}{file.sheet_within}", contents)
    if name == file.right_name {
      rows = rows_in(run_command("entries club meet.json"))
      expect rows is [row] and row.starts_with("barred") and row.contains(source)
    } else {
      expect_refusal(misnamed(name, file.right_name))
    }
  })
}

const line_break = "a cell has a line break in it, perhaps from a stray quote mark"

test "ditto marks can't join two rows of results" with scenarios {
  (heading, meet, note) = each(("", `"`, ""), (",notes", "Gala", `,"`))
  name = each("results.csv", "results/a.csv")
  Setting {}.set_up(() => {
    write_file("club/swimmers.csv", "name,born,category\nAda,2015-05-01,female\nBo,2015-05-01,male")
    write_file(
      "club/{name}",
      """
        {results_headings}{heading}
        {race_row("1:25.00", meet: meet)}{note}
        {race_row("1:10.00", meet: meet, swimmer: "Bo")}{note}
        """,
    )
    expect_refusal("{name}: {line_break}, on line 2")
  })
}

test "results may have quotes and CR LF, and other sheets a line break in a cell" with scenarios {
  row = race_row("1:14.00", meet: `"Gala, ""A"" final"`)
  Setting {}.set_up(() => {
    write_file("club/results.csv", "{results_headings}\r\n{row}\r\n")
    write_file(
      "club/swimmers.csv",
      "name,born,category,address\nAda,2015-05-01,female,\"1 Pool Lane\nBath\"\n",
    )
    write_file("club/conversions.csv", "{conversions_headings},\"my\nnotes\"\n")
    expect_entries([open_as_usual.replace("Gala", `Gala, "A" final`)])
  })
}
