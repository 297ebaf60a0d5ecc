import ./meets { Accepts }
import ./races { Race }
import ./samples { clock, county, day, long_to_short, named, split_at, swum }

fn qualifying(time: Str) -> Standard {
  Standard { event: named("100 free"), qualifying: clock(time) }
}

fn novice(time: Str) -> Standard { Standard { event: named("100 free"), upper: clock(time) } }
fn free(time: Str, on: Str = "2026-11-01") -> Race { swum("100 free", time, on) }

fn verdict(standard: Standard, history: [Race]) -> Text {
  swims = races.swims_in(history)
  in_pool = conversions.times_in_pool(history, :scm, [long_to_short()])
  times = times_for(standard, :scm, swims, in_pool)
  unconverted = conversions.unconverted_swims(swims, standard.event, :scm, [long_to_short()])
  match judge(standard, county(), times, unconverted) {
    :open(some(found)) => "open on {found.time}"
    :open(none) => "open"
    :too_slow(best, gap) => "{gap} off {best.time}"
    :no_time => "no time"
    :barred(found) => "barred by {found.time}"
    :undecided(swim) => "undecided by {swim.time}"
  }
}

test "equalling the qualifying time is enough, and a hundredth more isn't" {
  expect verdict(qualifying("1:10.00"), [free("1:10.00")]) == "open on 1:10.00"
  expect verdict(qualifying("1:10.00"), [free("1:10.01")]) == "0.01 off 1:10.01"
  expect verdict(qualifying("1:10.00"), []) == "no time"
  expect verdict(qualifying("1:10.00"), [swum("100 fly", "1:05.00")]) == "no time"
}

test "an expired or disqualified best gives way to the next usable time" {
  unusable =
    each(free("1:05.00", on: "2025-12-31"), Race { ..free("1:05.00"), is_disqualified: true })
  history = [free("1:13.00"), unusable, free("1:11.50"), free("1:12.00")]
  expect verdict(qualifying("1:10.00"), history) == "1.50 off 1:11.50"
}

test "a novice may enter with no time, or with one that equals the upper standard" {
  expect verdict(novice("1:10.00"), []) == "open"
  expect verdict(novice("1:10.00"), [free("1:10.00")]) == "open on 1:10.00"
}

test "any legal time under the upper standard bars, though the meet wouldn't accept it" {
  fast = each(
    free("1:09.99"),
    free("1:09.99", on: "2020-01-01"),
    free("1:09.99", on: "2027-01-15"),
    Race { ..free("1:09.99"), relay_leg: 1 },
    Race { ..swum("200 free", "2:30.00"), official_splits: [split_at(100, "1:09.99")] },
    Race { ..free("1:11.41"), course: :lcm },
  )
  slower_since = free("1:20.00", on: "2026-12-01")
  expect verdict(novice("1:10.00"), [fast, slower_since]) == "barred by 1:09.99"
}

test "a disqualified swim or a flying start doesn't bar, in any pool" {
  fast = Race { ..free("1:00.00"), course: each(events.Course.all) }
  void = each(Race { ..fast, is_disqualified: true }, Race { ..fast, relay_leg: 3 })
  expect verdict(novice("1:10.00"), [void]) == "open"
}

test "a swim with no conversion leaves only a novice event undecided" {
  yards = Race { ..free("55.00"), course: :scy }
  expect verdict(novice("1:10.00"), [yards, free("1:20.00")]) == "undecided by 55.00"
  expect verdict(novice("1:10.00"), [yards, free("1:05.00")]) == "barred by 1:05.00"
  expect verdict(qualifying("1:10.00"), [yards]) == "no time"
}

test "an event can have both standards" {
  both = Standard { ..qualifying("1:20.00"), upper: clock("1:10.00") }
  expect verdict(both, [free("1:21.00")]) == "1.00 off 1:21.00"
  expect verdict(both, [free("1:15.00")]) == "open on 1:15.00"
  expect verdict(both, [free("1:15.00"), free("1:09.00")]) == "barred by 1:09.00"
}

test "of equal times, the latest that needed no conversion is the proof" {
  converted = Race { ..free("1:10.00", on: "2026-12-01"), course: :lcm }
  history = [converted, free("1:08.60", on: "2026-03-01"), free("1:08.60", on: "2026-06-01")]
  times = conversions.times_in_pool(history, :scm, [long_to_short()])
  meet = Meet { ..county(), accepts: Accepts { conversions: true } }
  expect usable_best(times, :scm, meet)?.swim.race.date == day("2026-06-01")
}

fn why_not(history: [Race]) -> Objection? {
  standard = qualifying("1:10.00")
  times = conversions.times_in_pool(history, :scm, [])
  judge(standard, county(), times, []).passed_over(standard, county(), times)?.objection
}

test "an unusable time is pointed out only if it would have made the difference" {
  expired = free("1:10.00", on: "2025-06-01")
  expect why_not([expired]) == :expired
  expect why_not([expired, free("1:11.00")]) == :expired
  expect why_not([expired, free("1:10.00")]) is none
  expect why_not([free("1:10.01", on: "2025-06-01")]) is none
}
