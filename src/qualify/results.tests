// What a sheet of results may hold, row by row.
import server/scenarios { write_file }
import ./helpers {
  Setting, conversions_headings, expect_entries, expect_refusal, open_as_usual, race_row,
  results_headings,
}

test "a result or a split that nobody could swim is refused" with scenarios {
  (row, time, distance) = each(
    (race_row("1.20"), "1.20", 100),
    (race_row("29.99"), "29.99", 100),
    (race_row("29.99", is_disqualified: true), "29.99", 100),
    (race_row("1:10.00", splits: "50=14.99"), "14.99", 50),
    (race_row("", splits: "50=14.99", is_disqualified: true), "14.99", 50),
  )
  Setting { results: [row] }.set_up(() => {
    expect_refusal(
      "results.csv: {time} is under 0.30 seconds for each of its {distance} metres or yards, "
        + "on line 2"
    )
  })
}

test "exactly 0.30 seconds a metre is believed" with scenarios {
  (time, splits) = each(("30.00", ""), ("1:10.00", "50=15.00"))
  Setting { results: [race_row(time, splits: splits)] }.set_up(() => {
    expect_entries(["open  100 free  1:15.00 or faster  {time} at Gala on 2026-11-14"])
  })
}

test "an unknown swimmer is reported after a row's pace, unless it has no time" with scenarios {
  too_fast = "1.20 is under 0.30 seconds for each of its 100 metres or yards"
  unknown = `no swimmer is named "Bo"`
  (row, message) = each(
    (race_row("1.20", swimmer: "Bo"), too_fast),
    (race_row("1.20", is_disqualified: true, swimmer: "Bo"), too_fast),
    (race_row("1:14.00", is_disqualified: true, swimmer: "Bo"), unknown),
    (race_row("", splits: "50=1.00", is_disqualified: true, swimmer: "Bo"), unknown),
  )
  Setting { results: [row] }.set_up(() => { expect_refusal("results.csv: {message}, on line 2") })
}

const line_break = "a cell has a line break in it, perhaps from a stray quote mark"

test "ditto marks can't join two rows of results" with scenarios {
  (heading, meet, note) = each(("", `"`, ""), (",notes", "Gala", `,"`))
  name = each("results.csv", "results/a.csv")
  Setting {}.set_up(() => {
    write_file("club/swimmers.csv", "name,born,category\nAda,2015-05-01,female\nBo,2015-05-01,male")
    write_file(
      "club/{name}",
      """
        {results_headings}{heading}
        {race_row("1:25.00", meet: meet)}{note}
        {race_row("1:10.00", meet: meet, swimmer: "Bo")}{note}
        """,
    )
    expect_refusal("{name}: {line_break}, on line 2")
  })
}

test "results may have quotes and CR LF, and other sheets a line break in a cell" with scenarios {
  row = race_row("1:14.00", meet: `"Gala, ""A"" final"`)
  Setting {}.set_up(() => {
    write_file("club/results.csv", "{results_headings}\r\n{row}\r\n")
    write_file(
      "club/swimmers.csv",
      "name,born,category,address\nAda,2015-05-01,female,\"1 Pool Lane\nBath\"\n",
    )
    write_file("club/conversions.csv", "{conversions_headings},\"my\nnotes\"\n")
    expect_entries([open_as_usual.replace("Gala", `Gala, "A" final`)])
  })
}

test "sheets may have a byte order mark and CR LF, as a spreadsheet saves them" with scenarios {
  Setting {}.set_up(() => {
    write_file("club/swimmers.csv", "\u{feff}name,born,category\r\nAda,2015-05-01,female\r\n")
    write_file("club/results.csv", "\u{feff}{results_headings}\r\n{race_row("1:14.00")}\r\n")
    expect_entries([open_as_usual])
  })
}
