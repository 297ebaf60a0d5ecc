// The command as a whole, mostly on the demo. Each of the other .tests files here has one subject.
import server/scenarios { CommandResult, main_host, run_command, write_file }
import ./helpers { Setting, race_row, refusal }

const swimmers: Str = embed "../../demo/club/swimmers.csv"
const results: Str = embed "../../demo/club/results.csv"
const league: Str = embed "../../demo/club/results/league-round-1.csv"
const conversions: Str = embed "../../demo/club/conversions.csv"
const county: Str = embed "../../demo/county.json"
const novice: Str = embed "../../demo/novice.json"
const regional: Str = embed "../../demo/regional.json"
const county_entries: Str = embed "../../test/expected/county-entries.txt"
const county_bests: Str = embed "../../test/expected/county-bests.txt"
const novice_entries: Str = embed "../../test/expected/novice-entries.txt"
const regional_entries: Str = embed "../../test/expected/regional-entries.txt"
const regional_bests: Str = embed "../../test/expected/regional-bests.txt"

fn with_demo(scene: fn()) {
  files = [
    ("club/swimmers.csv", swimmers),
    ("club/results.csv", results),
    ("club/results/league-round-1.csv", league),
    ("club/conversions.csv", conversions),
    ("unconverted/swimmers.csv", swimmers),
    ("unconverted/results.csv", results),
    ("county.json", county),
    ("novice.json", novice),
    ("regional.json", regional),
  ]
  scenarios.run(
    main,
    autostart: false,
    files: files.map(((name, text)) => (name, text.bytes)),
    scene,
  )
}

test "the demo's reports" with scenarios {
  with_demo(() => {
    expect run_command("entries club county.json") == CommandResult { stdout: county_entries }
    expect run_command("entries club novice.json") == CommandResult { stdout: novice_entries }
    expect run_command("bests club county.json") == CommandResult { stdout: county_bests }
    expect run_command("entries club regional.json") == CommandResult { stdout: regional_entries }
    expect run_command("bests club regional.json") == CommandResult { stdout: regional_bests }
  })
}

test "one swimmer's bests, in a club with no conversions" with scenarios {
  with_demo(() => {
    output = run_command("bests unconverted county.json --swimmer 'Ada Okafor'").stdout
    expect output.lines()[2..] == [
      "Ada Okafor",
      "  50 back  37.90 at Autumn Gala on 2026-11-14",
      "  50 fly   35.10 at Autumn Gala on 2026-11-14, split of 200 IM",
      "  200 IM   2:51.40 at Autumn Gala on 2026-11-14",
    ]
  })
}

test "swimmers are listed in their sheet's order, or as they're asked for" with scenarios {
  command = each("entries", "bests")
  (options, names): (Str, List<Text>) =
    each(("", ["Zoe", "Ada", "Bo"]), ("--swimmer Bo --swimmer Ada", ["Bo", "Ada"]))
  Setting { results: [race_row("1:14.00")] }.set_up(() => {
    write_file(
      "club/swimmers.csv",
      "name,born,category\nZoe,2015-05-01,female\nAda,2015-05-01,female\nBo,2015-05-01,male",
    )
    outcome = run_command("{command} club meet.json {options}")
    headings = outcome.stdout.lines()[1..].filter(line => line != "" and not line.starts_with(" "))
    expect outcome.exit_code == 0
    expect headings.map(heading => "{heading.trim_suffix(", age 11")}") == names

    expect run_command("{command} club meet.json --swimmer Ada --swimmer Zed")
      == refusal(`no swimmer is named "Zed"`)
  })
}

test "a mistake in the club prints no report" with scenarios {
  with_demo(() => {
    expect run_command("entries club county.json --swimmer Zed")
      == refusal(`no swimmer is named "Zed"`)
    expect run_command("entries x county.json")
      == refusal(`"x/swimmers.csv": no such file or folder`)

    write_file("club/results.csv", results.replace("Bea Lindqvist", "Bea"))
    expect run_command("entries club county.json")
      == refusal(`results.csv: no swimmer is named "Bea", on line 5`)
  })
}

test "a mistake in the conversions prints no report, though the file is optional" with scenarios {
  (wrong, message) = each(
    ("1,x", "conversions.csv: offset: must be a number with at most 2 decimal places, on line 2"),
    (
      "1,-71.20",
      "converting 1:11.20 from 100 free LCM to 100 free SCM doesn't give a possible time",
    ),
  )
  command = each("entries", "bests")
  with_demo(() => {
    write_file("club/conversions.csv", conversions.replace("1,-1.60", wrong))
    expect run_command("{command} club county.json") == refusal(message)
  })
}

test "conversions that can't be read aren't taken to be missing" with scenarios {
  with_demo(() => {
    write_file("club/conversions.csv", [0xff])
    expect run_command("entries club county.json")
      == refusal(`"club/conversions.csv": it isn't UTF-8 text`)
  })
}

test "a mistake in a meet prints no report" with scenarios {
  (right, wrong, message) = each(
    (
      `"upper": "40.00"`,
      `"uper": "40.00"`,
      `"standards[2]": line 10: uper isn't allowed here. Did you mean upper?`,
    ),
    (
      `"40.00"`,
      `"40.00", "qualifying": "39.99"`,
      `"standards[2]": upper is slower than qualifying`,
    ),
    (`"40.00"`, `"40.00", "min_age": 12`, `"standards[2]": min_age is above max_age`),
    (`"40.00"`, `"40.00", "upper": null`, `"standards[2].upper": appears twice`),
    (`"40.00"`, "40.00", `"standards[2].upper": must be a string`),
    ("2026-01-01", "2027-01-16", "times_from is after times_until"),
  )
  with_demo(() => {
    write_file("novice.json", novice.replace(right, wrong))
    expect run_command("entries club novice.json") == refusal("novice.json: {message}")
  })
}

test "an age date before a swimmer's birth prints no report" with scenarios {
  with_demo(() => {
    write_file("novice.json", novice.replace("2027-01-30", "2016-02-28"))
    expect run_command("entries club novice.json")
      == refusal("Cal Moreno wasn't yet born on 2016-02-28")
  })
}

test "a name can't send control characters to the terminal" with scenarios {
  with_demo(() => {
    write_file("club/swimmers.csv", swimmers.replace("Ada", "\u{1b}"))
    write_file("club/results.csv", results.replace("Ada", "\u{1b}").replace("Gala", "\u{1b}"))
    outcome = run_command("entries club county.json")
    expect outcome.exit_code == 0 and not outcome.stdout.contains("\u{1b}")
  })
}

test "whichever call to the disk fails, there's a whole report or none" with scenarios {
  with_demo(() => {
    var messages = ""
    for calls in 0..100 {
      main_host().edit_disk(disk => { disk.failing_calls = [calls] })
      outcome = run_command("entries club county.json")
      if outcome == CommandResult { stdout: county_entries } { continue }
      expect (outcome.exit_code, outcome.stdout) == (1, "")
      messages += outcome.stderr
    }

    // The failures reached both listings, each results sheet, and the last file that's read.
    for path in [
      "club", "club/results", "club/results.csv", "club/results/league-round-1.csv", "county.json",
    ] {
      expect messages.contains("qualify: \"{path}\": ")
    }
  })
}
