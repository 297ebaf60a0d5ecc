// Writes a generated club and meet as a coach would, and compares the printed reports with a plain
// reading of README.md and NOTES.md. The model uses none of the library's types or logic.
import json
import ./club { Club }
import ./meets { Meet }
import ./report
import ./sheets

table Member | full_name: Str | born: Str    | category: Str {
  ada        | "Ada"          | "2015-02-06" | "female"
  adam       | "Adam"         | "2016-02-29" | "male"
}

table Pool | code: Str {
  scm      | "SCM"
  lcm      | "LCM"
  scy      | "SCY"
}

table When  | date: Str {
  first_day | "2026-01-01"
  midyear   | "2026-07-01"
  last_day  | "2026-12-31"
  before    | "2025-12-31"
  after     | "2027-01-01"
}

// In the order that bests are listed.
table Event | label: Str | distance: Int {
  free_400  | "400 free" | 400
  free_500  | "500 free" | 500
  back_50   | "50 back"  | 50
  back_100  | "100 back" | 100
  fly_50    | "50 fly"   | 50
  fly_100   | "100 fly"  | 100
  fly_200   | "200 fly"  | 200
  im_200    | "200 IM"   | 200
  im_400    | "400 IM"   | 400
}

// The event that a split amounts to, if any.
table split_event(race: Event, distance: Int) -> Event? {
  :free_500            | 400 => :free_400
  :back_100            | 50  => :back_50
  :fly_100 or :fly_200 | 50  => :fly_50
  :im_200 or :im_400   | 50  => :fly_50
  :fly_200 or :im_400  | 100 => :fly_100
  _                    | _   => none
}

// Whether a swim is of the distance that's paired with an event at a meet.
table is_paired(swum: Event, from: Pool, event: Event, to: Pool) -> Bool {
  :free_400 | :scm or :lcm | :free_500 | :scy         => true
  :free_500 | :scy         | :free_400 | :scm or :lcm => true
  _         | _            | _         | _            => false
}

// Some of these could be chained or reversed. Some change the distance, and two apply to the same
// swim.
table Route | from: Pool | swum: Event | to: Pool | gives: Event | millionths: Int | offset: Int {
  long_50   | :lcm       | :fly_50     | :scm     | :fly_50      | 1_000_000       | -1
  long_100  | :lcm       | :fly_100    | :scm     | :fly_100     | 999_900         | -2
  halved    | :lcm       | :fly_200    | :scm     | :fly_100     | 500_000         | 0
  long_200  | :lcm       | :fly_200    | :scm     | :fly_200     | 1_000_000       | 0
  yards_100 | :scy       | :fly_100    | :lcm     | :fly_100     | 1_000_001       | 0
  short_50  | :scm       | :fly_50     | :lcm     | :fly_50      | 1_000_000       | 1
  to_yards  | :scm       | :free_400   | :scy     | :free_500    | 1_250_000       | 0
  to_metres | :scy       | :free_500   | :scm     | :free_400    | 800_000         | 0
  long_400  | :lcm       | :free_400   | :scy     | :free_400    | 1_000_000       | 0
}

// Every time is within a few hundredths of a minute for each 100, so that many of them tie.
type Ticks = Int where -2 <= it <= 2

fn hundredths(distance: Int, ticks: Ticks) -> Int { 60 * distance + ticks }

table Kind     | leg: Str | dq_cell: Str {
  individual   | ""       | ""
  marked_legal | ""       | "no"
  opening_leg  | "1"      | ""
  later_leg    | "2"      | ""
  disqualified | ""       | "yes"
}

data Result {
  member: Member,
  when: When,
  pool: Pool,
  event: Event,
  kind: Kind,
  finish: Ticks,
  at_50: Ticks?,
  at_100: Ticks?,
  at_200: Ticks?,
  at_400: Ticks?,
}

type Results = List<Result> where it.size <= 24

data Season { results: Results, left_out: List<Route> }

table AgeDate   | date: Str    | ada_age: Int | adam_age: Int {
  eve           | "2027-02-05" | 11           | 10
  ada_birthday  | "2027-02-06" | 12           | 10
  february_end  | "2027-02-28" | 12           | 10
  adam_birthday | "2027-03-01" | 12           | 11
}

// Who a standard is for, as a meet's file gives it and as a report prints it.
table Group  | fields: Str                      | label: Str {
  everyone   | ""                               | ""
  girls      | `, "category": "female"`         | " female"
  older      | `, "min_age": 11`                | " 11 & over"
  younger    | `, "max_age": 11`                | " 11 & under"
  eleven     | `, "min_age": 11, "max_age": 11` | " age 11"
  older_boys | `, "category": "male", "min_age": 11, "max_age": 12` | " male 11-12"
}

table includes(group: Group, member: Member, age: Int) -> Bool {
  :everyone   | _     | _       => true
  :girls      | :ada  | _       => true
  :older      | _     | 11..=12 => true
  :younger    | _     | 10..=11 => true
  :eleven     | _     | 11      => true
  :older_boys | :adam | 11..=12 => true
  _           | _     | _       => false
}

// A standard on the programme.
data Item { event: Event, group: Group, qualifying: Ticks?, upper: Ticks? }
  where (upper else -2) <= (qualifying else 2)

type Programme = List<Item> where it.size <= 8

data Gala {
  pool: Pool,
  age_date: AgeDate,
  opening_legs: Bool,
  splits: Bool,
  conversions: Bool,
  programme: Programme,
}

fn Season.routes(self) -> List<Route> { Route.all.filter(route => not @left_out.has(route)) }

// Each is a distance and a time. Freestyle is only split at 400, as its shorter events aren't here.
fn Result.splits(self) -> List<(Int, Int)> {
  [(50, @at_50), (100, @at_100), (200, @at_200), (400, @at_400)]
    .filter(((distance, _)) => distance == 400 or @event is not :free_400 | :free_500)
    .filter(((distance, _)) => distance < @event.distance)
    .filter_map(((distance, ticks)) => (distance, hundredths(distance, try ticks)))
}

// Writes units of 10 to the power of -places.
fn decimal(units: Int, places: Size) -> Text {
  digits = units.abs().zero_pad(places + 1)
  point = digits.size - places
  "{if units < 0 { "-" } else { "" }}{digits[..point]}.{digits[point..]}"
}

fn clock(time: Int) -> Text {
  seconds = decimal(time % 6000, 2)
  if time < 6000 { seconds } else { "{time / 6000}:{seconds.pad_start(5, '0')}" }
}

// The columns aren't in the samples' order. Each race has its own meet, which a report has to name.
fn Season.club(self) -> Club {
  var swimmers = "category,name,born\n"
  for member in Member.all {
    swimmers += "{member.category},{member.full_name},{member.born}\n"
  }

  var results = "disqualified,relay_leg,swimmer,meet,date,course,event,official_splits,time\n"
  for at, one in @results {
    splits = one.splits().map(((distance, time)) => "{distance}={clock(time)}").join(" ")
    results += "{one.kind.dq_cell},{one.kind.leg},{one.member.full_name},Meet {at},"
    results += "{one.when.date},{one.pool.code},{one.event.label},{splits},"
    results += "{clock(hundredths(one.event.distance, one.finish))}\n"
  }

  var conversions = "offset,factor,to_course,to_event,from_course,from_event\n"
  for route in @routes() {
    conversions += "{decimal(route.offset, 2)},{decimal(route.millionths, 6)},"
    conversions += "{route.to.code},{route.gives.label},{route.from.code},{route.swum.label}\n"
  }

  var club = Club()
  sheets.add_swimmers(edit club, swimmers)
  sheets.add_results(edit club, results)
  sheets.add_conversions(edit club, conversions)
  club
}

fn Item.slowest(self) -> Int? { hundredths(@event.distance, try @qualifying) }
fn Item.fastest(self) -> Int? { hundredths(@event.distance, try @upper) }

fn Item.json(self) -> Text {
  var fields = "\"event\": \"{@event.label}\"{@group.fields}"
  if @slowest() is some(time) { fields += ", \"qualifying\": \"{clock(time)}\"" }
  if @fastest() is some(time) { fields += ", \"upper\": \"{clock(time)}\"" }
  "\{{fields}}"
}

fn Gala.meet(self) -> Meet {
  standards = @programme.map(item => item.json()).join(", ")
  Meet.from_json("""
    \{"name": "Gala", "course": "{@pool.code}", "age_on": "{@age_date.date}",
    "times_from": "2026-01-01", "times_until": "2026-12-31", "standards": [{standards}],
    "accepts": \{"opening_legs": {@opening_legs}, "splits": {@splits},
    "conversions": {@conversions}}}
    """)
}

fn Item.clashes_with(self, other: Item) -> Bool {
  are_grades = [(@upper, other.qualifying), (other.upper, @qualifying)].any(
    pair => pair is (some(upper), some(qualifying)) and upper >= qualifying
  )
  (@event, @group) == (other.event, other.group) and not are_grades
}

// Takes out each standard that clashes with one above it, once the meet has been refused for it.
fn Gala.corrected(self) -> Gala {
  var kept = List<Item>()
  for item in @programme {
    if kept.any(above => above.clashes_with(item)) {
      expect Gala { ..self, programme: kept + [item] }.meet() fails json.Error(e)
        and "{e}".contains("two standards for \"{item.event.label}\"")
    } else {
      kept.push(item)
    }
  }

  Gala { ..self, programme: kept }
}

// A time for an event, with the words that a report uses for where it came from.
data Mark {
  result: Result,
  event: Event,
  time: Int,
  is_split: Bool,
  is_converted: Bool,
  origin: Text,
}

fn Mark.proof(self) -> Text { "{clock(@time)} {@origin}" }

// A member's times as they were swum, in any pool.
fn Season.swims(self, member: Member) -> List<Mark> {
  var swims = List<Mark>()
  for at, result in @results {
    if result.member != member { continue }
    place = "at Meet {at} on {result.when.date}"
    leg: Text = if result.kind.leg == "" { "" } else { ", relay leg {result.kind.leg}" }
    whole = Mark {
      result,
      event: result.event,
      time: hundredths(result.event.distance, result.finish),
      is_split: false,
      is_converted: false,
      origin: place + leg,
    }

    swims.push(whole)
    for (distance, time) in result.splits() {
      event = split_event(result.event, distance) else continue
      origin = "{place}, split of {result.event.label}{leg}"
      swims.push(Mark { ..whole, event, time, is_split: true, origin })
    }
  }

  swims
}

// A member's times in one pool, best first. What NOTES.md leaves tied stays in the sheet's order.
fn Season.marks(self, member: Member, pool: Pool) -> List<Mark> {
  var marks = List<Mark>()
  for swim in @swims(member) {
    if swim.result.pool == pool { marks.push(swim) }
    for route in @routes() {
      if (route.from, route.swum, route.to) != (swim.result.pool, swim.event, pool) { continue }
      time = (swim.time * route.millionths + 999_999) / 1_000_000 + route.offset
      source = "{clock(swim.time)} for {swim.event.label} {route.from.code}"
      origin = "{swim.origin}, converted from {source}"
      marks.push(Mark { ..swim, event: route.gives, time, is_converted: true, origin })
    }
  }

  marks.sort_with((one, other) => one.result.when.date > other.result.when.date)
  marks.sorted_by(mark => (mark.time, mark.is_converted))
}

fn Gala.objection(self, mark: Mark) -> Text? {
  kind = mark.result.kind
  if kind is :disqualified { return "disqualified" }
  if kind is :later_leg { return "flying start" }
  if mark.result.when is :before { return "expired" }
  if mark.result.when is :after { return "after the deadline" }
  if kind is :opening_leg and not @opening_legs { return "relay legs not accepted" }
  if mark.is_split and not @splits { return "splits not accepted" }
  if mark.is_converted and not @conversions { return "conversions not accepted" }
  none
}

// A report's lines after its title, with a bar between the cells of each.
fn rows_of(printed: Str) -> List<Text> {
  printed.lines()[1..].filter(line => not line.is_blank()).map(line => {
    line.split_text("  ").map(cell => cell.trim()).filter(cell => cell != "").join(" | ")
  })
}

fn names() -> List<Text> { Member.all.map(member => "{member.full_name}") }

fn expected_bests(season: Season, gala: Gala, member: Member) -> List<Text> {
  usable = season.marks(member, gala.pool).filter(mark => gala.objection(mark) is none)
  bests = Event.all.filter_map(event => usable.first_where(mark => mark.event == event))
  var rows: List<Text> = [member.full_name]
  for best in bests { rows.push("{best.event.label} | {best.proof()}") }
  if bests.is_empty() { rows.push("no usable times") }
  rows
}

test "the printed bests match the model" (season: Season, drawn: Gala) {
  gala = drawn.corrected()
  expect rows_of(report.bests(season.club(), names(), gala.meet()))
    == Member.all.flat_map(member => expected_bests(season, gala, member))
}

fn Item.row(self, status: Str, detail: Str) -> Text {
  limits: Text = match (@fastest().map(time => clock(time)), @slowest().map(time => clock(time))) {
    (some(upper), some(qualifying)) => "{upper} to {qualifying}"
    (some(upper), none) => "{upper} or slower"
    (none, some(qualifying)) => "{qualifying} or faster"
    (none, none) => "any time"
  }

  "{status} | {@event.label}{@group.label} | {limits} | {detail}"
}

fn Mark.is_legal(self) -> Bool { @result.kind is not :later_leg | :disqualified }

// A member's swims of an event or its paired distance that can't be brought to it in this pool.
fn Season.unconverted(self, member: Member, event: Event, pool: Pool) -> List<Mark> {
  routes = @routes().filter(route => (route.to, route.gives) == (pool, event))
  @swims(member)
    .filter(swim => swim.event == event or is_paired(swim.event, swim.result.pool, event, pool))
    .filter(swim => swim.result.pool != pool)
    .filter(
      swim => not routes.any(route => (route.from, route.swum) == (swim.result.pool, swim.event))
    )
}

fn Mark.doubt(self, item: Item) -> Text {
  distance: Text = if @event == item.event { "" } else { "for {@event.label} " }
  "no conversion for {clock(@time)} {distance}{@result.pool.code} {@origin}"
}

// The row for one standard, and any notes under it.
fn expected_verdict(season: Season, gala: Gala, member: Member, item: Item) -> List<Text> {
  marks = season.marks(member, gala.pool).filter(mark => mark.event == item.event)
  unconverted = season.unconverted(member, item.event, gala.pool)
  if item.fastest() is some(upper) {
    if marks.first_where(mark => mark.is_legal() and mark.time < upper) is some(mark) {
      return [item.row("barred", mark.proof())]
    }

    if unconverted.first_where(swim => swim.is_legal()) is some(swim) {
      return [item.row("undecided", swim.doubt(item))]
    }
  }

  usable = marks.first_where(mark => gala.objection(mark) is none)
  var rows: List<Text> = match (usable, item.slowest()) {
    (none, none) => return [item.row("open", "enter with no time")]
    (none, some(_)) => [item.row("needs a time", "no usable time")]
    (some(best), some(limit)) if best.time > limit => [
      item.row("needs {clock(best.time - limit)}", best.proof()),
    ]
    (some(best), _) => return [item.row("open", best.proof())]
  }

  if marks.first() is some(best) and item.slowest() is some(limit) and best.time <= limit {
    rows.push("({gala.objection(best) else panic("it would have qualified")}: {best.proof()})")
  }

  var wanted = unconverted
    .filter(swim => gala.objection(Mark { ..swim, is_converted: true }) is none)
    .sorted_by(swim => swim.time)
  wanted.sort_with((one, other) => one.result.when.date > other.result.when.date)
  if wanted.first() is some(swim) { rows.push("({swim.doubt(item)})") }

  rows
}

fn expected_entries(season: Season, gala: Gala, member: Member) -> List<Text> {
  age = if member is :ada { gala.age_date.ada_age } else { gala.age_date.adam_age }
  verdicts = gala.programme
    .filter(item => includes(item.group, member, age))
    .map(item => expected_verdict(season, gala, member, item))
  var rows: List<Text> = ["{member.full_name}, age {age}"]
  for verdict in verdicts {
    if verdict[0].starts_with("open") { rows.extend(verdict) }
  }

  for verdict in verdicts {
    if not verdict[0].starts_with("open") { rows.extend(verdict) }
  }

  if verdicts.is_empty() { rows.push("no events for this age and category") }
  rows
}

test "the printed entries match the model" (season: Season, drawn: Gala) {
  gala = drawn.corrected()
  expect rows_of(report.entries(season.club(), names(), gala.meet()))
    == Member.all.flat_map(member => expected_entries(season, gala, member))
}
