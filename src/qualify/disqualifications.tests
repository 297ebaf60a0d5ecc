// When a disqualified row stops the report because of another row, and when it doesn't.
import server/scenarios { write_file }
import ./helpers { Setting, expect_entries, expect_refusal, open_as_usual, race_row, sheet_of }

const untimed = race_row("", is_disqualified: true)

const untimed_dispute = "Ada's 100 free at Gala on 2026-11-14 has both a legal result and a "
  + "disqualified row with no time: mark the result itself, or name heats and finals as different "
  + "meets"

fn time_dispute(event: Str, time: Str) -> Text {
  "Ada's {event} of {time} on 2026-11-14 is both a result and a disqualified row's time or "
    + "split: mark both rows alike, or if they're different races, blank that disqualified time or "
    + "split and name the meets differently"
}

// Whichever row comes later is refused, whether they share a sheet or other sheets lie between.
fn expect_dispute(one: Str, other: Str, message: Str) {
  (first, second) = each((one, other), (other, one))
  Setting { results: [first, second] }.set_up(() => {
    expect_refusal("results.csv: {message}, on line 3")

    write_file("club/results.csv", sheet_of([first]))
    write_file("club/results/z.csv", sheet_of([second]))
    expect_refusal("results/z.csv: {message}, on line 2")

    write_file("club/results/m.csv", sheet_of([race_row("1:14.50", date: "2026-12-05")]))
    expect_refusal("results/z.csv: {message}, on line 2")

    write_file("club/results.csv", sheet_of([]))
    write_file("club/results/a.csv", sheet_of([first]))
    expect_refusal("results/z.csv: {message}, on line 2")
  })
}

test "a disqualified row with no time can't sit beside a result" with scenarios {
  expect_dispute(race_row(each("1:10.00", "1:14.00")), untimed, untimed_dispute)
}

test "a disqualified final with no time leaves the heat standing" with scenarios {
  final = race_row("", is_disqualified: true, meet: "Gala final")
  Setting { results: [race_row("1:10.00"), final] }.set_up(() => {
    expect_entries(["open  100 free  1:15.00 or faster  1:10.00 at Gala on 2026-11-14"])
  })
}

test "a disqualified row with no time can sit beside a disqualified result" with scenarios {
  Setting { results: [race_row("1:10.00", is_disqualified: true), untimed] }.set_up(() => {
    expect_entries([
      "needs a time  100 free  1:15.00 or faster  no usable time",
      "                                           (disqualified: 1:10.00 at Gala on 2026-11-14)",
    ])
  })
}

test "a disqualification for a misspelled swimmer is refused" with scenarios {
  misspelled = race_row("", is_disqualified: true, swimmer: "Adda")
  Setting { results: [race_row("1:10.00"), misspelled] }.set_up(() => {
    expect_refusal(`results.csv: no swimmer is named "Adda", on line 3`)
  })
}

test "a disqualified time can't stand as a result, whatever its meet and leg" with scenarios {
  (meet, leg) = each(("gala", ""), ("Gala", "1"), ("Gala", "3"), ("Gala", ""))
  disqualified = race_row("1:14.00", leg: leg, is_disqualified: true, meet: meet)
  expect_dispute(race_row("1:14.00"), disqualified, time_dispute("100 free", "1:14.00"))
}

test "a disqualified row with another time, date or course is another race" with scenarios {
  other = each(
    race_row("1:14.01", is_disqualified: true),
    race_row("1:14.00", is_disqualified: true, date: "2026-11-15"),
    race_row("1:14.00", "LCM", is_disqualified: true),
    race_row("", is_disqualified: true, meet: "Gala heats"),
  )
  Setting { results: [race_row("1:14.00"), other] }.set_up(() => {
    expect_entries([open_as_usual])
  })
}

fn overturned(event: Str, time: Str, splits: Str, leg: Str = "") -> Text {
  race_row(time, "SCM", event, leg, splits, is_disqualified: true)
}

test "a split of a disqualified race can't stand as a result" with scenarios {
  (event, time, disqualified) = each(
    ("100 free", "1:14.00", overturned("200 free", "2:40.00", "100=1:14.00")),
    ("100 free", "1:14.00", overturned("200 free", "", "100=1:14.00")),
    ("100 free", "1:14.00", overturned("200 free", "", "150=1:55.00 junk 100=1:14.00", leg: "2")),
    ("50 fly", "36.00", overturned("200 IM", "2:50.00", "50=36.00")),
    ("200 IM", "2:50.00", overturned("200 IM", "", "200=2:50.00", leg: "1")),
  )
  expect_dispute(race_row(time, event: event), disqualified, time_dispute(event, time))
}

test "a split is only compared if it's a disqualified swim of the result's event" with scenarios {
  (splits, other) = each(
    ("", overturned("200 free", "2:40.00", "100=1:14.01")),
    ("50=36.00", overturned("200 free", "2:40.00", "50=36.00")),
    ("50=36.00", overturned("50 free", "36.00", "")),
    ("", overturned("200 free", "", "100=1:14.0")),
    ("", overturned("200 back", "2:40.00", "100=1:14.00")),
    ("", overturned("200 IM", "2:40.00", "100=1:14.00")),
  )
  rows: List<Text> = [race_row("1:14.00", splits: splits), other]
  Setting { results: each(rows, rows.reversed()) }.set_up(() => { expect_entries([open_as_usual]) })
}

test "a split that isn't disqualified stands beside the same disqualified time" with scenarios {
  rows: List<Text> = [
    race_row("1:14.00", is_disqualified: true),
    race_row("2:40.00", event: "200 free", splits: "100=1:14.00"),
  ]
  Setting { results: each(rows, rows.reversed()), accepts: `"splits": true` }.set_up(() => {
    expect_entries(["{open_as_usual}, split of 200 free"])
  })
}

test "a bad split is reported before a disputed time, and after an untimed row" with scenarios {
  (above, message) = each(
    (race_row("1:14.00", is_disqualified: true), `"junk" isn't a split such as 50=31.20`),
    (untimed, untimed_dispute),
  )
  Setting { results: [above, race_row("1:14.00", splits: "junk")] }.set_up(() => {
    expect_refusal("results.csv: {message}, on line 3")
  })
}
