// Compares Club.assess with a plain reading of SPEC.md and NOTES.md, which calls none of the
// library's logic. The world is tiny, so that times tie with standards and dates with deadlines.
import ./club { Club }
import ./conversions { Conversion }
import ./events { Course }
import ./meets { Accepts, Meet, Standard }
import ./races { Race, Split }
import ./samples { county, day, long_to_short, named, swum }
import ./swim_time { SwimTime }

type Ticks = Int where 6000 <= it <= 6005
type Leg = Int where 1 <= it <= 2

table When  | date: Str    | is_in_date: Bool {
  before    | "2025-12-31" | false
  first_day | "2026-01-01" | true
  last_day  | "2026-12-31" | true
  after     | "2027-01-01" | false
}

// How a time over 100 was taken. The event that's judged is always the 100 fly.
table Form       | race: Str  | is_split: Bool | is_fly: Bool {
  whole          | "100 fly"  | false          | true
  split          | "200 fly"  | true           | true
  medley_quarter | "400 IM"   | true           | true
  medley_half    | "200 IM"   | true           | false
  other_stroke   | "100 back" | false          | false
}

data Result {
  form: Form,
  when: When,
  course: Course,
  ticks: Ticks,
  leg: Leg?,
  is_disqualified: Bool,
}

data Rules { qualifying: Ticks?, upper: Ticks?, accepts: Accepts }
  where (upper else 6000) <= (qualifying else 6005)

// A long course time is multiplied by 0.9999, rounded up and cut by 0.02. Yards don't convert.
fn Result.short_course_time(self) -> Int? {
  match @course {
    :scm => @ticks
    :lcm => (@ticks * 9999 + 9999) / 10_000 - 2
    :scy => none
  }
}

fn expected(results: [Result], rules: Rules) -> Text {
  legal = results.filter(one => one.form.is_fly and not one.is_disqualified and one.leg != 2)
  if rules.upper is some(upper) {
    beating = legal.filter_map(one => one.short_course_time()).filter(ticks => ticks < upper)
    if beating.min() is some(ticks) { return "barred by {ticks}" }
    if legal.any(one => one.course is :scy) { return "undecided" }
  }

  usable = legal
    .filter(one => one.when.is_in_date)
    .filter(one => one.leg is none or rules.accepts.opening_legs)
    .filter(one => not one.form.is_split or rules.accepts.splits)
    .filter(one => one.course is :scm or rules.accepts.conversions)
  match (usable.filter_map(one => one.short_course_time()).min(), rules.qualifying) {
    (none, none) => "open"
    (none, some(_)) => "no time"
    (some(best), some(limit)) if best > limit => "{best} needs {best - limit}"
    (some(best), _) => "open on {best}"
  }
}

fn Result.race(self) -> Race {
  time = SwimTime { hundredths: @ticks }
  race = Race {
    ..swum(@form.race, "6:00.00", on: @when.date),
    course: @course,
    relay_leg: @leg,
    is_disqualified: @is_disqualified,
  }

  if not @form.is_split { return Race { ..race, time } }
  Race { ..race, official_splits: [Split { distance: 100, time }] }
}

fn actual(results: [Result], rules: Rules) -> Text {
  event = named("100 fly")
  var club = Club()
  club.add_swimmer("Ada", day("2015-02-06"), :female)
  club.add_conversion(Conversion {
    ..long_to_short(),
    from_event: event,
    to_event: event,
    factor: 0.9999,
    offset: -0.02,
  })

  // Each is at a meet of its own, so that none is a copy of another.
  for at, one in results {
    _ = club.record("Ada", Race { ..one.race(), meet: "Meet {at}" })
  }

  standard = Standard {
    event,
    qualifying: rules.qualifying.map(hundredths => SwimTime { hundredths }),
    upper: rules.upper.map(hundredths => SwimTime { hundredths }),
  }

  meet = Meet { ..county(), accepts: rules.accepts, standards: [standard] }
  match club.assess("Ada", meet).entries[0].verdict {
    :open(none) => "open"
    :open(some(best)) => "open on {best.time.hundredths}"
    :too_slow(best, gap) => "{best.time.hundredths} needs {gap.hundredths}"
    :no_time => "no time"
    :barred(fastest) => "barred by {fastest.time.hundredths}"
    :undecided(_) => "undecided"
  }
}

test "verdicts match the model as results come in" (results: List<Result>, rules: Rules) {
  for count in 0..=results.size {
    expect actual(results[..count], rules) == expected(results[..count], rules)
  }
}
