// What a report says of a swim from another length of pool, with a conversion and without one.
import server/scenarios
import ./helpers { Setting, expect_entries, expired_row, needs_a_time, race_row, takes_conversions }

test "a fast 400 metres keeps a swimmer out of a novice 500 yards" with scenarios {
  setting = Setting {
    results: [race_row("4:30.00", event: "400 free")],
    conversions: ["SCY,500 free,SCM,400 free,0.875,0"],
    standards: `{"event": "500 free", "upper": "7:00.00"}`,
    course: "SCY",
  }

  disqualified = race_row("4:30.00", event: "400 free", is_disqualified: true)
  both_ways = setting.conversions + ["SCM,400 free,SCY,500 free,1.143,0"]
  (variation, status, detail) = each(
    (setting, "undecided", "no conversion for 4:30.00 for 400 free SCM at Gala on 2026-11-14"),
    (
      Setting { ..setting, conversions: both_ways },
      "barred",
      "5:08.61 at Gala on 2026-11-14, converted from 4:30.00 for 400 free SCM",
    ),
    (Setting { ..setting, results: [disqualified] }, "open", "enter with no time"),
  )
  variation.set_up(() => {
    expect_entries(["{status}  500 free  7:00.00 or slower  {detail}"])
  })
}

test "800 metres is paired with 1000 yards, and not with 1000 metres" with scenarios {
  (course, status, detail) = each(
    ("SCY", "undecided", "no conversion for 14:00.00 for 1000 free SCY at Gala on 2026-11-14"),
    ("LCM", "open", "enter with no time"),
  )
  Setting {
    results: [race_row("14:00.00", course, "1000 free")],
    standards: `{"event": "800 free", "upper": "12:00.00"}`,
  }.set_up(() => {
    expect_entries(["{status}  800 free  12:00.00 or slower  {detail}"])
  })
}

test "a swimmer who needs a time is told of a swim that has no conversion" with scenarios {
  (is_disqualified, swim) = each(
    (false, "1:06.00 LCM at Gala on 2026-11-14"),
    (true, "1:05.00 LCM at Summer Open on 2026-07-11"),
  )
  rows: List<Text> = [
    race_row("1:05.00", "LCM", meet: "Summer Open", date: "2026-07-11"),
    race_row("1:06.00", "LCM", is_disqualified: is_disqualified),
  ]
  Setting { results: rows, accepts: takes_conversions }.set_up(() => {
    expect_entries([
      needs_a_time,
      "                                           (no conversion for {swim})",
    ])
  })

  Setting { results: rows }.set_up(() => { expect_entries([needs_a_time]) })
}

test "a missing conversion comes below another reason, and not under an entry" with scenarios {
  others: List<Text> = [
    expired_row("1:14.00"),
    race_row("1:30.00", "LCM", meet: "Summer Open", date: "2026-07-11"),
  ]
  slow = Setting { results: others + [race_row("1:17.30")], accepts: takes_conversions }

  slow.set_up(() => {
    expect_entries([
      "needs 2.30  100 free  1:15.00 or faster  1:17.30 at Gala on 2026-11-14",
      "                                         (expired: 1:14.00 at Old Gala on 2025-11-15)",
      "                                         "
        + "(no conversion for 1:30.00 LCM at Summer Open on 2026-07-11)",
    ])
  })

  Setting { ..slow, results: others + [race_row("1:15.00")] }.set_up(() => {
    expect_entries(["open  100 free  1:15.00 or faster  1:15.00 at Gala on 2026-11-14"])
  })
}
