// Standards that list limits for other pools: which are refused, their verdicts, and the bests.
import server/scenarios
import ./helpers {
  Setting, at_gala, expect_bests, expect_entries, expect_refusal, expired_row, needs_a_time,
  race_row, takes_conversions,
}

// A standard as a meet's file gives it. Its own limits, and each of the others, are the insides of
// an object.
fn standard(event: Str, own: Str, others: [Str]) -> Text {
  listed = others.map(limits => "\{{limits}}").join(", ")
  "\{\"event\": \"{event}\", {own}, \"other_pools\": [{listed}]}"
}

const in_scm = `"course": "SCM", "qualifying": "1:13.00"`
const in_scy = `"course": "SCY", "qualifying": "1:06.00"`

fn free_100(others: [Str]) -> Text { standard("100 free", `"qualifying": "1:15.00"`, others) }

fn free_400(in_yards: Str = "5:35.00") -> Text {
  limits = "\"course\": \"SCY\", \"qualifying\": \"{in_yards}\""
  standard("400 free", `"qualifying": "5:00.00"`, [limits])
}

// A long course meet, whose 100 free lists SCM and then SCY unless it's given other standards.
fn long_course(races: [Text], standards: Str = free_100([in_scm, in_scy])) -> Setting {
  Setting { results: races, standards, course: "LCM" }
}

test "a standard's wrong pool is refused, naming the event" with scenarios {
  other_kinds =
    `the standard for "100 free" has to have the same kinds of limit in SCM as it has itself`
  (limits, message) = each(
    (
      `"course": "LCM", "qualifying": "1:15.00"`,
      `the standard for "100 free" lists LCM, which is the meet's own course`,
    ),
    (`"course": "scy", "qualifying": "1:07.00"`, `the standard for "100 free" lists SCY twice`),
    (`"course": "SCM"`, other_kinds),
    (`"course": "SCM", "upper": "1:13.00"`, other_kinds),
    (`"course": "SCM", "qualifying": "1:13.00", "upper": "1:00.00"`, other_kinds),
    (
      `"course": "SCM", "qualifying": "1.13"`,
      `the time 1.13 for "100 free" in SCM is under 0.30 seconds for each of its 100 metres `
        + "or yards",
    ),
  )
  long_course([], free_100([in_scy, limits]))
    .set_up(() => { expect_refusal("meet.json: \"standards[0]\": {message}") })
}

test "a course can't be listed twice, even with the same limits" with scenarios {
  long_course([], free_100([in_scm, in_scy, in_scm])).set_up(() => {
    expect_refusal(`meet.json: "standards[0]": the standard for "100 free" lists SCM twice`)
  })
}

test "a pool's pace is taken over its own distance" with scenarios {
  long_course([], free_400("2:29.99")).set_up(() => {
    expect_refusal(
      `meet.json: "standards[0]": the time 2:29.99 for "400 free" in SCY is under 0.30 seconds for `
        + "each of its 500 metres or yards"
    )
  })

  long_course([], free_400("2:30.00")).set_up(() => {
    expect_entries(["needs a time  400 free  5:00.00 or faster  no usable time"])
  })
}

test "grades have to be grades in each pool" with scenarios {
  faster = free_100([in_scm])
  slower = standard("100 free", `"upper": "1:15.00"`, [`"course": "SCM", "upper": "1:13.00"`])
  long_course([], "{faster}, {slower}").set_up(() => {
    expect_entries([
      "open          100 free  1:15.00 or slower  enter with no time",
      "needs a time  100 free  1:15.00 or faster  no usable time",
    ])
  })

  wrong = each(slower.replace("1:13.00", "1:12.99"), `{"event": "100 free", "upper": "1:15.00"}`)
  long_course([], each("{faster}, {wrong}", "{wrong}, {faster}")).set_up(() => {
    expect_refusal(
      `meet.json: "standards[1]": there are two standards for "100 free" with the same category `
        + "and ages, and they aren't grades in every pool that either lists"
    )
  })
}

test "an event is open on the first pool, in order, whose time qualifies" with scenarios {
  (yards, metres) = (race_row("1:00.00", "SCY"), race_row("1:13.00", "SCM"))
  on_metres = "1:13.00 or faster in SCM  1:13.00 SCM"
  (setting, row) = each(
    (long_course([yards]), "1:06.00 or faster in SCY  1:00.00 SCY"),
    (long_course([yards, metres]), on_metres),
    (long_course([yards, metres, race_row("1:15.00", "LCM")]), "1:15.00 or faster  1:15.00"),
    (long_course([yards, metres, race_row("1:15.01", "LCM")]), on_metres),
  )
  setting.set_up(() => { expect_entries(["open  100 free  {row} {at_gala}"]) })
}

test "with no qualifying time, any usable time from the first pool is the entry time"
    with scenarios {
  setting = long_course(
    [race_row("1:00.00", "SCY"), race_row("1:30.00", "SCM"), expired_row("1:10.00", "LCM")],
    `{"event": "100 free", "other_pools": [{"course": "SCM"}, {"course": "SCY"}]}`,
  )
  setting.set_up(() => {
    expect_entries(["open  100 free  any time in SCM  1:30.00 SCM {at_gala}"])
  })
}

test "a listed pool's swim is never converted, and never lacks a conversion" with scenarios {
  both = Setting {
    ..long_course([race_row("1:13.20", "SCM"), race_row("1:05.00", "SCY")], free_100([in_scm])),
    conversions: ["SCM,100 free,LCM,100 free,1,1.60", "SCY,100 free,LCM,100 free,1.14,0"],
    accepts: takes_conversions,
  }

  needs = "needs 0.20  100 free  1:13.00 or faster in SCM  1:13.20 SCM {at_gala}"
  Setting { ..both, results: both.results[..1] }.set_up(() => { expect_entries([needs]) })
  both.set_up(() => {
    expect_entries([
      "open  100 free  1:15.00 or faster  1:14.10 {at_gala}, "
        + "converted from 1:05.00 for 100 free SCY",
    ])
  })

  Setting { ..both, conversions: [] }.set_up(() => {
    expect_entries([
      needs,
      "                                                (no conversion for 1:05.00 SCY {at_gala})",
    ])
  })
}

test "a listed pool's swim is held to the rules on races, legs and splits" with scenarios {
  split = long_course([race_row("2:20.00", "SCY", "200 free", splits: "100=1:05.00")])
  (setting, reason) = each(
    (
      long_course([race_row("1:05.00", "SCY", is_disqualified: true)]),
      "disqualified: 1:05.00 SCY {at_gala}",
    ),
    (
      Setting {
        ..long_course([race_row("1:05.00", "SCY", leg: "2")]),
        accepts: `"opening_legs": true`,
      },
      "flying start: 1:05.00 SCY {at_gala}, relay leg 2",
    ),
    (split, "splits not accepted: 1:05.00 SCY {at_gala}, split of 200 free"),
  )
  setting.set_up(() => {
    expect_entries([needs_a_time, "                                           ({reason})"])
  })

  Setting { ..split, accepts: `"splits": true` }.set_up(() => {
    expect_entries([
      "open  100 free  1:06.00 or faster in SCY  1:05.00 SCY {at_gala}, split of 200 free",
    ])
  })
}

test "beating a listed pool's upper standard bars, though another time qualifies" with scenarios {
  novice_100 = standard("100 free", `"upper": "1:20.00", "qualifying": "1:40.00"`, [
    `"course": "SCM", "upper": "1:18.00", "qualifying": "1:38.00"`,
  ])
  own = race_row("1:25.00", "LCM")
  long_course([own, expired_row("1:17.99", "SCM")], novice_100).set_up(() => {
    expect_entries([
      "barred  100 free  1:18.00 to 1:38.00 in SCM  1:17.99 SCM at Old Gala on 2025-11-15",
    ])
  })

  long_course([own, expired_row("1:18.00", "SCM")], novice_100).set_up(() => {
    expect_entries(["open  100 free  1:20.00 to 1:40.00  1:25.00 {at_gala}"])
  })

  long_course([own, expired_row("1:18.00", "SCM"), race_row("1:30.00", "SCY")], novice_100)
    .set_up(() => {
      expect_entries([
        "undecided  100 free  1:20.00 to 1:40.00  no conversion for 1:30.00 SCY {at_gala}",
      ])
    })
}

test "a listed pool's limits are for the paired distance" with scenarios {
  long_course([race_row("5:30.00", "SCY", "500 free")], free_400()).set_up(() => {
    expect_entries(["open  400 free  5:35.00 or faster in SCY  5:30.00 for 500 free SCY {at_gala}"])
  })

  split = long_course([race_row("5:40.00", "SCY", "500 free", splits: "400=4:31.00")], free_400())
  Setting { ..split, accepts: `"splits": true` }.set_up(() => {
    expect_entries([
      "needs 5.00  400 free  5:35.00 or faster in SCY  5:40.00 for 500 free SCY {at_gala}",
    ])
  })

  Setting {
    results: [race_row("4:59.00", "LCM", "400 free")],
    standards: standard("500 free", `"qualifying": "5:35.00"`, [
      `"course": "LCM", "qualifying": "5:00.00"`,
    ]),
    course: "SCY",
  }.set_up(() => {
    expect_entries(["open  500 free  5:00.00 or faster in LCM  4:59.00 for 400 free LCM {at_gala}"])
  })
}

test "the 400 split of a listed 500 yards still needs a conversion of its own" with scenarios {
  novice_400 = standard("400 free", `"upper": "5:00.00"`, [`"course": "SCY", "upper": "5:35.00"`])
  long_course([race_row("5:40.00", "SCY", "500 free", splits: "400=4:31.00")], novice_400)
    .set_up(() => {
      expect_entries([
        "undecided  400 free  5:00.00 or slower  "
          + "no conversion for 4:31.00 SCY {at_gala}, split of 500 free",
      ])
    })
}

fn three_pools(long: Str = "1:17.30") -> List<Text> {
  [
    race_row(long, "LCM"),
    race_row("1:16.00", "SCM"),
    race_row("1:07.20", "SCY"),
    expired_row("1:05.00", "SCY"),
  ]
}

const expired_yards = "(expired: 1:05.00 SCY at Old Gala on 2025-11-15)"

test "the row has the smallest improvement, and the other pools follow in order" with scenarios {
  indent = " ".repeat(48)
  long_course(three_pools()).set_up(() => {
    expect_entries([
      "needs 1.20  100 free  1:06.00 or faster in SCY  1:07.20 SCY {at_gala}",
      "{indent}(or needs 2.30: 1:17.30 {at_gala})",
      "{indent}(or needs 3.00: 1:16.00 SCM {at_gala})",
      indent + expired_yards,
    ])
  })
}

test "of equal improvements, the row has the first in order" with scenarios {
  indent = " ".repeat(41)
  long_course(three_pools(long: "1:16.20")).set_up(() => {
    expect_entries([
      "needs 1.20  100 free  1:15.00 or faster  1:16.20 {at_gala}",
      "{indent}(or needs 3.00: 1:16.00 SCM {at_gala})",
      "{indent}(or needs 1.20: 1:07.20 SCY {at_gala})",
      indent + expired_yards,
    ])
  })
}

test "under a row come other pools, then a reason, then a missing conversion" with scenarios {
  indent = " ".repeat(48)
  Setting {
    results: [
      race_row("1:17.30"),
      race_row("1:07.20", "SCY"),
      race_row("1:30.00", "LCM"),
      expired_row("1:14.00"),
    ],
    standards: free_100([in_scy]),
    accepts: takes_conversions,
  }.set_up(() => {
    expect_entries([
      "needs 1.20  100 free  1:06.00 or faster in SCY  1:07.20 SCY {at_gala}",
      "{indent}(or needs 2.30: 1:17.30 {at_gala})",
      "{indent}(expired: 1:14.00 at Old Gala on 2025-11-15)",
      "{indent}(no conversion for 1:30.00 LCM {at_gala})",
    ])
  })
}

test "bests has each pool and event that a standard lists, as swum" with scenarios {
  others: List<Text> = [race_row("5:30.00", "SCY", "500 free"), race_row("40.00", event: "50 back")]
  setting = long_course(three_pools() + others, "{free_100([in_scm, in_scy])}, {free_400()}")
  setting.set_up(() => {
    expect_bests([
      "100 free  1:17.30 {at_gala}",
      "100 free  1:07.20 SCY {at_gala}",
      "100 free  1:16.00 SCM {at_gala}",
      "500 free  5:30.00 SCY {at_gala}",
    ])
  })
}

test "bests keeps a converted row, and counts a standard that's for others" with scenarios {
  for_boys = standard("100 free", `"category": "male", "qualifying": "1:15.00"`, [in_scm])
  Setting {
    ..long_course([race_row("1:13.20", "SCM")], for_boys),
    conversions: ["SCM,100 free,LCM,100 free,1,1.60"],
    accepts: takes_conversions,
  }.set_up(() => {
    expect_bests([
      "100 free  1:14.80 {at_gala}, converted from 1:13.20 for 100 free SCM",
      "100 free  1:13.20 SCM {at_gala}",
    ])
  })
}
