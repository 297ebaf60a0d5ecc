// Which of a club's files are read, in what order, and what stops the report.
import server/scenarios { main_host, remove_file, run_command, write_file }
import ./helpers {
  Setting, at_gala, conversions_headings, expect_bests, expect_entries, expect_refusal, expired_row,
  needs_a_time, novice_free, race_row, refusal, results_headings, rows_in, sheet_of,
}

const winter = """
  time,swimmer,date,meet,course,event,relay_leg,official_splits,disqualified
  1:14.50,Ada,2026-12-05,Winter Gala,SCM,100 free,,,
  """

const winter_with_bo = "{winter}\n1:15.50,Bo,2026-12-05,Winter Gala,SCM,100 free,,,"
const open_on_winter = "open  100 free  1:15.00 or faster  1:14.50 at Winter Gala on 2026-12-05"
const needs_a_second = "needs 1.00  100 free  1:15.00 or faster  1:16.00 at Gala on 2026-11-14"

fn with_slow_race(scene: fn()) { Setting { results: [race_row("1:16.00")] }.set_up(scene) }

test "a sheet in the folder counts for both reports" with scenarios {
  name = each("winter.csv", "WINTER.CSV", "Gala 1999.v2.Csv", "results.csv", "swimmers.csv")
  has_main_sheet = each(true, false)
  with_slow_race(() => {
    if not has_main_sheet { remove_file("club/results.csv") }
    write_file("club/results/{name}", winter)
    expect_entries([open_on_winter])
    expect_bests(["100 free  1:14.50 at Winter Gala on 2026-12-05"])
  })
}

test "an old swim in the folder bars a novice" with scenarios {
  Setting { results: [race_row("1:25.00")], standards: novice_free }.set_up(() => {
    write_file("club/results/2025.csv", sheet_of([expired_row("1:19.99")]))
    expect_entries(["barred  100 free  1:20.00 or slower  1:19.99 at Old Gala on 2025-11-15"])
  })
}

test "a race that's in both results.csv and the folder is one race" with scenarios {
  with_slow_race(() => {
    write_file("club/results/gala.csv", sheet_of([race_row("1:16.00")]))
    expect_entries([needs_a_second])
  })
}

test "the folder's sheets are recorded by character code, after results.csv" with scenarios {
  (first, second) = each(("10", "9"), ("Z", "a"), ("a b", "a"), ("z", "é"), ("ｚ", "🏊"))
  undecided = "undecided  100 free  1:20.00 or slower  no conversion for"
  Setting { standards: novice_free }.set_up(() => {
    remove_file("club/results.csv")
    for (name, time) in each(
      [(first, "1:32.00"), (second, "1:31.00")],
      [(second, "1:31.00"), (first, "1:32.00")],
    ) {
      row = race_row(time, "LCM", meet: "Gala {name}")
      write_file("club/results/{name}.csv", sheet_of([row]))
    }

    expect_entries(["{undecided} 1:32.00 LCM at Gala {first} on 2026-11-14"])

    write_file("club/results.csv", sheet_of([race_row("1:33.00", "LCM")]))
    expect_entries(["{undecided} 1:33.00 LCM {at_gala}"])
  })
}

test "other files, folders and hidden names are skipped" with scenarios {
  path = each(
    "results/winter.txt",
    "results/.winter.csv",
    "results/old.csv/winter.csv",
    "results/.csv",
    "results/wintercsv",
    "results/winter.csv.bak",
    "results",
    "winter.csv",
    "Results 2025.csv",
    "Swimmers.csv",
    "results/Results/winter.csv",
  )
  with_slow_race(() => {
    write_file("club/{path}", winter)
    expect_entries([needs_a_second])

    remove_file("club/{path}")  // This leaves its folder empty.
    expect_entries([needs_a_second])
  })
}

test "a club's folder may be given with a trailing slash" with scenarios {
  with_slow_race(() => {
    remove_file("club/results.csv")
    expect run_command("entries club/ meet.json")
      == refusal(`"club//results.csv": no such file or folder`)

    write_file("club/results/winter.csv", winter)
    expect rows_in(run_command("entries club/ meet.json")) == [open_on_winter]

    (path, shown) = each(
      ("club/results", "club//results"),
      ("club/results/winter.csv", "club/results/winter.csv"),
    )
    main_host().edit_disk(disk => { disk.denied = [path] })
    expect run_command("entries club/ meet.json") == refusal("\"{shown}\": access is denied")
  })
}

test "results.csv is missing only if the folder has no sheet" with scenarios {
  missing = `"club/results.csv": no such file or folder`
  with_slow_race(() => {
    remove_file("club/results.csv")
    expect_refusal(missing)

    for name in ["notes.txt", ".winter.csv", "old.csv/winter.csv"] {
      write_file("club/results/{name}", winter)
      expect_refusal(missing)
    }

    write_file("club/results/new.csv", sheet_of([]))
    expect_entries([needs_a_time])
  })
}

test "a results.csv that can't be read isn't taken to be left out" with scenarios {
  with_slow_race(() => {
    write_file("club/results/winter.csv", winter)
    write_file("club/results.csv", [0xff])
    expect_refusal(`"club/results.csv": it isn't UTF-8 text`)

    main_host().edit_disk(disk => { disk.denied = ["club/results.csv"] })
    expect_refusal(`"club/results.csv": access is denied`)
  })
}

test "a folder with a sheet's name isn't taken for a sheet that's left out" with scenarios {
  name = each("results.csv", "conversions.csv")
  Setting {}.set_up(() => {
    remove_file("club/results.csv")
    remove_file("club/conversions.csv")
    write_file("club/results/a.csv", sheet_of([race_row("1:14.00")]))
    write_file("club/{name}/notes.txt", "")
    expect_refusal("\"club/{name}\": it's a folder")
  })
}

test "the first mistake is reported, with its sheet and its line there" with scenarios {
  with_slow_race(() => {
    write_file("club/conversions.csv", "")
    write_file("club/results/winter.csv", winter_with_bo)
    expect_refusal(`results/winter.csv: no swimmer is named "Bo", on line 3`)

    write_file("club/results/autumn.csv", results_headings.replace(",disqualified", ""))
    expect_refusal("results/autumn.csv: there's no column named disqualified")

    write_file("club/results.csv", "")
    expect_refusal("results.csv: there's no column named swimmer")
  })
}

test "a sheet that isn't text is reported in its turn" with scenarios {
  with_slow_race(() => {
    write_file("club/results/winter.csv", [0xff])
    expect_refusal(`"club/results/winter.csv": it isn't UTF-8 text`)

    write_file("club/results/autumn.csv", winter_with_bo)
    expect_refusal(`results/autumn.csv: no swimmer is named "Bo", on line 3`)
  })
}

test "a sheet or a folder that's off limits is reported in its turn" with scenarios {
  path = each("club/results", "club/results/winter.csv")
  with_slow_race(() => {
    write_file("club/results/winter.csv", winter)
    main_host().edit_disk(disk => { disk.denied = [path] })
    expect_refusal("\"{path}\": access is denied")

    write_file("club/results.csv", winter_with_bo)
    expect_refusal(`results.csv: no swimmer is named "Bo", on line 3`)
  })
}

const barring_swim = race_row("1:19.99", meet: "Old Gala")
const barred_novice = "barred  100 free  1:20.00 or slower  1:19.99 at Old Gala on 2026-11-14"

fn misnamed(name: Str, right: Str) -> Text {
  "{name}: it has to be named {right}, with no capitals"
}

test "a misnamed results.csv isn't skipped for the folder's sheets" with scenarios {
  Setting { standards: novice_free }.set_up(() => {
    remove_file("club/results.csv")
    write_file("club/Results.csv", sheet_of([barring_swim]))
    write_file("club/results/w.csv", sheet_of([race_row("1:25.00")]))
    expect_refusal(misnamed("Results.csv", "results.csv"))

    remove_file("club/Results.csv")
    write_file("club/results.csv", sheet_of([barring_swim]))
    expect_entries([barred_novice])
  })
}

test "the first misnamed file is reported, between the swimmers and the results" with scenarios {
  with_slow_race(() => {
    write_file("club/Results/w.csv", winter)
    expect_refusal(misnamed("Results", "results"))

    write_file("club/Conversions.csv", conversions_headings)
    write_file("club/rEsults.csv", winter)
    write_file("club/results.csv", "")
    expect_refusal(misnamed("Conversions.csv", "conversions.csv"))

    write_file("club/swimmers.csv", "")
    expect_refusal("swimmers.csv: there's no column named name")
  })
}

table OptionalFile | right_name: Str   | sheet_within: Str {
  main_sheet       | "results.csv"     | ""
  folder           | "results"         | "/w.csv"
  conversions      | "conversions.csv" | ""
}

// Each bit of `capitals` is for one letter.
fn with_capitals(name: Str, capitals: u16) -> Text {
  List
    .filled_by(name.size, at => {
      letter = name[at..at + 1]
      if ((capitals >> at) & 1) == 1 { letter.upper_ascii() } else { copy letter }
    })
    .join("")
}

// The file holds all that bars her, so that the event would be open if it were passed over.
test "however a club's file is capitalised, it's read or refused, on any disk" (
  file: OptionalFile,
  capitals: u16,
  ignores_case: Bool,
) with scenarios {
  name = with_capitals(file.right_name, capitals)
  (contents, source) = if file is :conversions {
    ("{conversions_headings}\nLCM,50 free,SCM,100 free,2,0", ", converted from")
  } else {
    (sheet_of([barring_swim]), "at Old Gala")
  }

  Setting { standards: novice_free }.set_up(() => {
    main_host().edit_disk(disk => { disk.ignores_case = ignores_case })
    remove_file("club/results.csv")
    remove_file("club/conversions.csv")
    other_sheet = if file is :main_sheet { "results/w.csv" } else { "results.csv" }
    write_file("club/{other_sheet}", sheet_of([race_row("39.00", "LCM", "50 free")]))
    write_file("club/{name}{file.sheet_within}", contents)
    if name == file.right_name {
      rows = rows_in(run_command("entries club meet.json"))
      expect rows is [row] and row.starts_with("barred") and row.contains(source)
    } else {
      expect_refusal(misnamed(name, file.right_name))
    }
  })
}
