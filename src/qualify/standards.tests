// Which standards a meet's file may have, and the verdicts of several for one event.
import server/scenarios
import ./helpers { Setting, expect_entries, expect_refusal, race_row }

test "a standard that nobody could swim is refused" with scenarios {
  (event, limit, time) = each(("100 free", "upper", "1.20"), ("1500 free", "qualifying", "20.15"))
  Setting { standards: "\{\"event\": \"{event}\", \"{limit}\": \"{time}\"}" }.set_up(() => {
    expect_refusal(
      `meet.json: "standards[0]": `
        + "the time {time} for \"{event}\" is under 0.30 seconds for each metre or yard"
    )
  })
}

// Ada's 1:10.00, at a meet that has 100 free's two limits as two standards.
fn two_standards(qualifying: Str, first_ages: Str = "") -> Setting {
  standards = """
    \{"event": "100 free", "upper": "1:20.00"{first_ages}},
    \{"event": "100 free", "qualifying": "{qualifying}"}
    """
  Setting { results: [race_row("1:10.00")], standards }
}

test "one event can't be written as two standards" with scenarios {
  two_standards(each("1:40.00", "1:20.01")).set_up(() => {
    expect_refusal(
      `meet.json: "standards[1]": there are two standards for "100 free" with the same category `
        + "and ages, and they aren't grades"
    )
  })
}

test "grades keep separate verdicts" with scenarios {
  two_standards("1:20.00").set_up(() => {
    expect_entries([
      "open    100 free  1:20.00 or faster  1:10.00 at Gala on 2026-11-14",
      "barred  100 free  1:20.00 or slower  1:10.00 at Gala on 2026-11-14",
    ])
  })
}

test "standards for different ages keep separate verdicts, though they overlap" with scenarios {
  two_standards("1:40.00", first_ages: `, "max_age": 11`).set_up(() => {
    expect_entries([
      "open    100 free             1:40.00 or faster  1:10.00 at Gala on 2026-11-14",
      "barred  100 free 11 & under  1:20.00 or slower  1:10.00 at Gala on 2026-11-14",
    ])
  })
}

test "a wrong pool is reported before a repeat, and a repeat before a pace" with scenarios {
  usual = `{"event": "100 free", "qualifying": "1:15.00"}`
  fly = `{"event": "50 fly"}`
  fly_in_scm = `{"event": "50 fly", "other_pools": [{"course": "SCM"}]}`
  (standards, message) = each(
    (
      "{usual.replace("1:15.00", "1.15")}, {fly}, {fly}",
      `there are two standards for "50 fly" with the same category and ages, `
        + "and they aren't grades",
    ),
    (
      "{usual}, {usual}, {fly_in_scm}",
      `the standard for "50 fly" lists SCM, which is the meet's own course`,
    ),
  )
  Setting { standards }.set_up(() => { expect_refusal("meet.json: \"standards[2]\": {message}") })
}
