import ./races { Race }
import ./samples { county, day, long_to_short, named, split_at, swum }

test "age goes up on the birthday" {
  expect age_on(day("2015-02-06"), day("2027-02-05")) == 11
  expect age_on(day("2015-02-06"), day("2027-02-06")) == 12
  expect age_on(day("2015-02-06"), day("2015-02-06")) == 0
  expect age_on(day("2015-02-06"), day("2015-02-05")) is none
}

test "a leap day's birthday is 1 March in other years" {
  expect age_on(day("2016-02-29"), day("2027-02-28")) == 10
  expect age_on(day("2016-02-29"), day("2027-03-01")) == 11
  expect age_on(day("2016-02-29"), day("2028-02-29")) == 12
}

test "a standard is for its category and both ends of its ages" {
  standard = Standard { event: named("50 fly"), category: :female, min_age: 11, max_age: 12 }
  category = each(Category.all)
  age = each(10..=13)
  expect standard.is_for(category, age) == (category is :female and age is 11 | 12)
  expect Standard { event: named("50 fly") }.is_for(category, age)
}

// The objection to the last of a race's times, which is its split if it has one.
fn objection(race: Race, accepts: Accepts = Accepts {}) -> Objection? {
  times = conversions.times_in_pool([race], :scm, [long_to_short()])
  Meet { ..county(), accepts }.objection_to(times[times.size - 1])
}

test "the qualifying period includes its first and last days" {
  expect objection(swum("100 free", "1:10.00", on: "2025-12-31")) == :expired
  expect objection(swum("100 free", "1:10.00", on: each("2026-01-01", "2026-12-31"))) is none
  expect objection(swum("100 free", "1:10.00", on: each("2027-01-01", "9999-12-31"))) == :too_late
}

test "opening legs, splits and conversions each need their own permission" {
  race = swum("100 free", "1:10.00")
  opening_leg = Race { ..race, relay_leg: 1 }
  expect objection(opening_leg, Accepts { splits: true, conversions: true }) == :opening_leg
  expect objection(opening_leg, Accepts { opening_legs: true }) is none

  split = Race { ..race, official_splits: [split_at(50, "33.00")] }
  expect objection(split, Accepts { opening_legs: true, conversions: true }) == :split
  expect objection(split, Accepts { splits: true }) is none
  expect objection(Race { ..split, relay_leg: 1 }, Accepts { splits: true }) == :opening_leg

  long_course = Race { ..race, course: :lcm }
  expect objection(long_course, Accepts { opening_legs: true, splits: true }) == :converted
  expect objection(long_course, Accepts { conversions: true }) is none
}

test "no meet takes any part of a disqualified race or a later relay leg" {
  everything = Accepts { opening_legs: true, splits: true, conversions: true }
  whole = swum("100 free", "1:10.00")
  race = each(whole, Race { ..whole, official_splits: [split_at(50, "33.00")] })
  expect objection(Race { ..race, is_disqualified: true }, everything) == :disqualified
  expect objection(Race { ..race, relay_leg: 2 }, everything) == :flying_start
}

fn meet_with(standards: Str) -> Meet {
  Meet.from_json("""
    \{"name": "County", "course": "SCM", "age_on": "2027-02-06",
    "times_from": "2026-01-01", "times_until": "2026-12-31", "standards": [{standards}]}
    """)
}

test "a standard may be as fast as 0.30 seconds a metre, and no faster" {
  standards = each(
    `{"event": "200 fly", "upper": "TIME"}`,
    `{"event": "200 fly", "qualifying": "TIME"}`,
    `{"event": "200 fly", "upper": "TIME", "qualifying": "3:00.00"}`,
    `{"event": "50 fly"}, {"event": "200 fly", "max_age": 0, "qualifying": "TIME"}`,
  )
  expect meet_with(standards.replace("TIME", "1:00.00")) succeeds
  expect meet_with(standards.replace("TIME", "59.99")) fails json.Error(e)
    and "{e}".contains(`59.99 for "200 fly"`)
}

test "a huge distance can't overflow the limit on pace" {
  expect meet_with(`{"event": "9223372036854775807 fly", "upper": "1:00.00"}`) fails json.Error(_)
}

test "each of an event's grades has to be clear of all the others" {
  a = `{"event": "100 free", "qualifying": "1:10.00"}`
  b = `{"event": "100 free", "upper": "1:10.00", "qualifying": "1:20.00"}`
  c = `{"event": "100 free", "upper": "1:25.00"}`
  expect meet_with(each("{a}, {b}, {c}", "{c}, {b}, {a}", "{b}, {c}, {a}")) succeeds

  overlapping = each(
    a,
    c,
    `{"event": "100 Freestyle", "min_age": 0}`,
    `{"event": "100 free", "upper": "1:19.99", "qualifying": "1:25.00"}`,
    `{"event": "100 free", "upper": "1:20.00", "qualifying": "1:25.01"}`,
  )
  expect meet_with("{a}, {b}, {c}, {overlapping}") fails json.Error { path: "standards[3]", .. }
}

test "standards that differ in event, category or ages aren't repeats" {
  other = each(
    `"event": "100 fly"`,
    `"event": "200 free"`,
    `"event": "100 free", "category": "female"`,
    `"event": "100 free", "min_age": 1`,
    `"event": "100 free", "max_age": 99`,
  )
  expect meet_with("\{\"event\": \"100 free\"}, \{{other}}") succeeds
}

test "a misspelled age is reported as that, and not as a repeat" {
  expect meet_with(`{"event": "100 free"}, {"event": "100 free", "max_aeg": 11}`) fails json.Error(
    e
  ) and "{e}".contains("max_aeg")
}

test "a pool's upper standard is held to its own qualifying time, and to the limit on pace" {
  standard = """
    \{"event": "100 free", "upper": "1:00.00", "qualifying": "1:20.00",
    "other_pools": [\{"course": "LCM", "upper": "TIME", "qualifying": "1:22.00"}]}
    """
  expect meet_with(standard.replace("TIME", each("30.00", "1:22.00"))) succeeds
  expect meet_with(standard.replace("TIME", "1:22.01")) fails json.Error(e)
    and "{e}".contains(`upper is slower than qualifying for "100 free" in LCM`)
  expect meet_with(standard.replace("TIME", "29.99")) fails json.Error(e)
    and "{e}".contains(`29.99 for "100 free" in LCM`)
}

test "a standard with no limits may list pools, and a misspelled limit is refused there too" {
  expect meet_with(`{"event": "50 fly", "other_pools": [{"course": "LCM"}]}`) succeeds
  misspelled = `{"event": "50 fly", "other_pools": [{"course": "LCM", "uper": "40.00"}]}`
  expect meet_with(misspelled) fails json.Error(e) and "{e}".contains("uper")
}

// A standard for 100 free, with these limits in the meet's pool and in each that it lists.
fn grade(own: Str, others: [(Str, Str)]) -> Text {
  listed = others.map(((course, limits)) => "\{\"course\": \"{course}\", {limits}}").join(", ")
  "\{\"event\": \"100 free\", {own}, \"other_pools\": [{listed}]}"
}

test "grades list the same pools in any order, and are the same way round in each" {
  a = `"upper": "1:00.00", "qualifying": "1:10.00"`
  b = `"upper": "1:10.00", "qualifying": "1:20.00"`
  faster = grade(a, [("LCM", a), ("SCY", a)])
  slower = grade(b, [("SCY", b), ("LCM", b)])
  expect meet_with(each("{faster}, {slower}", "{slower}, {faster}")) succeeds

  (one, other) = each(
    (faster, grade(b, [("LCM", b)])),
    (grade(a, [("LCM", a)]), slower),
    (grade(a, [("LCM", a)]), grade(b, [("SCY", b)])),
    (grade(a, [("LCM", b)]), grade(b, [("LCM", a)])),
    (grade(a, [("LCM", a), ("SCY", b)]), grade(b, [("LCM", b), ("SCY", a)])),
  )
  expect meet_with(each("{one}, {other}", "{other}, {one}")) fails json.Error {
    path: "standards[1]",
    ..,
  }
}
