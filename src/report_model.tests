// Writes a generated club and meet as a coach would, and compares the printed reports with a plain
// reading of README.md and NOTES.md. The model uses none of the library's types or logic.
import json
import ./club { Club }
import ./csv_rows { BadSheet }
import ./disqualifications { Disqualifications }
import ./meets { Meet }
import ./report
import ./sheets

table Member | full_name: Str | born: Str    | category: Str {
  ada        | "Ada"          | "2015-02-06" | "female"
  adam       | "Adam"         | "2016-02-29" | "male"
}

table Course | code: Str {
  scm        | "SCM"
  lcm        | "LCM"
  scy        | "SCY"
}

table When  | date: Str {
  first_day | "2026-01-01"
  midyear   | "2026-07-01"
  last_day  | "2026-12-31"
  before    | "2025-12-31"
  after     | "2027-01-01"
}

// In the order that bests are listed.
table Event | label: Str | distance: Int {
  free_400  | "400 free" | 400
  free_500  | "500 free" | 500
  back_50   | "50 back"  | 50
  back_100  | "100 back" | 100
  fly_50    | "50 fly"   | 50
  fly_100   | "100 fly"  | 100
  fly_200   | "200 fly"  | 200
  im_200    | "200 IM"   | 200
  im_400    | "400 IM"   | 400
}

// The event that a split amounts to, if any.
table split_event(race: Event, distance: Int) -> Event? {
  :free_500            | 400 => :free_400
  :back_100            | 50  => :back_50
  :fly_100 or :fly_200 | 50  => :fly_50
  :im_200 or :im_400   | 50  => :fly_50
  :fly_200 or :im_400  | 100 => :fly_100
  _                    | _   => none
}

// Whether a swim is of the distance that's paired with an event at a meet.
table is_paired(swum: Event, from: Course, event: Event, to: Course) -> Bool {
  :free_400 | :scm or :lcm | :free_500 | :scy         => true
  :free_500 | :scy         | :free_400 | :scm or :lcm => true
  _         | _            | _         | _            => false
}

// Some of these could be chained or reversed. Some change the distance, and two apply to the same
// swim.
table Route | from: Course | swum: Event | to: Course | gives: Event | millionths: Int
    | offset: Int {
  long_50   | :lcm | :fly_50   | :scm | :fly_50   | 1_000_000 | -1
  long_100  | :lcm | :fly_100  | :scm | :fly_100  | 999_900   | -2
  halved    | :lcm | :fly_200  | :scm | :fly_100  | 500_000   | 0
  long_200  | :lcm | :fly_200  | :scm | :fly_200  | 1_000_000 | 0
  yards_100 | :scy | :fly_100  | :lcm | :fly_100  | 1_000_001 | 0
  short_50  | :scm | :fly_50   | :lcm | :fly_50   | 1_000_000 | 1
  to_yards  | :scm | :free_400 | :scy | :free_500 | 1_250_000 | 0
  to_metres | :scy | :free_500 | :scm | :free_400 | 800_000   | 0
  long_400  | :lcm | :free_400 | :scy | :free_400 | 1_000_000 | 0
}

// Every time is within a few hundredths of a minute for each 100, so that many of them tie.
type Ticks = Int where -2 <= it <= 2

fn hundredths(distance: Int, ticks: Ticks) -> Int { 60 * distance + ticks }

table Kind     | leg: Str | dq_cell: Str {
  individual   | ""       | ""
  marked_no    | ""       | "no"
  opening_leg  | "1"      | ""
  later_leg    | "2"      | ""
  disqualified | ""       | "yes"
}

data Result {
  member: Member,
  when: When,
  course: Course,
  event: Event,
  kind: Kind,
  finish: Ticks,
  at_50: Ticks?,
  at_100: Ticks?,
  at_200: Ticks?,
  at_400: Ticks?,
}

type Results = List<Result> where it.size <= 24

data Season { results: Results, left_out: List<Route> }

table AgeDate   | date: Str    | ada_age: Int | adam_age: Int {
  eve           | "2027-02-05" | 11           | 10
  ada_birthday  | "2027-02-06" | 12           | 10
  february_end  | "2027-02-28" | 12           | 10
  adam_birthday | "2027-03-01" | 12           | 11
}

// Who a standard is for, as a meet's file gives it and as a report prints it.
table Group  | fields: Str                      | label: Str {
  everyone   | ""                               | ""
  girls      | `, "category": "female"`         | " female"
  older      | `, "min_age": 11`                | " 11 & over"
  younger    | `, "max_age": 11`                | " 11 & under"
  eleven     | `, "min_age": 11, "max_age": 11` | " age 11"
  older_boys | `, "category": "male", "min_age": 11, "max_age": 12` | " male 11-12"
}

table includes(group: Group, member: Member, age: Int) -> Bool {
  :everyone   | _     | _       => true
  :girls      | :ada  | _       => true
  :older      | _     | 11..=12 => true
  :younger    | _     | 10..=11 => true
  :eleven     | _     | 11      => true
  :older_boys | :adam | 11..=12 => true
  _           | _     | _       => false
}

// Another pool for a standard, which takes just the kinds of limit that it has itself.
data Offer { course: Course, qualifying: Ticks, upper: Ticks } where upper <= qualifying

type Offers = List<Offer> where it.size <= 3

// A standard on the programme.
data Item { event: Event, group: Group, qualifying: Ticks?, upper: Ticks?, offers: Offers }
  where (upper else -2) <= (qualifying else 2)

type Programme = List<Item> where it.size <= 8

data Gala {
  course: Course,
  age_date: AgeDate,
  opening_legs: Bool,
  splits: Bool,
  conversions: Bool,
  programme: Programme,
}

fn Season.routes(self) -> List<Route> { Route.all.filter(route => not @left_out.has(route)) }

// Each is a distance and a time. Freestyle is only split at 400, as its shorter events aren't here.
fn Result.splits(self) -> List<(Int, Int)> {
  [(50, @at_50), (100, @at_100), (200, @at_200), (400, @at_400)]
    .filter(((distance, _)) => distance == 400 or @event is not :free_400 | :free_500)
    .filter(((distance, _)) => distance < @event.distance)
    .filter_map(((distance, ticks)) => (distance, hundredths(distance, try ticks)))
}

// Writes units of 10 to the power of -places.
fn decimal(units: Int, places: Size) -> Text {
  digits = units.abs().zero_pad(places + 1)
  point = digits.size - places
  "{if units < 0 { "-" } else { "" }}{digits[..point]}.{digits[point..]}"
}

fn clock(time: Int) -> Text {
  seconds = decimal(time % 6000, 2)
  if time < 6000 { seconds } else { "{time / 6000}:{seconds.pad_start(5, '0')}" }
}

// The columns aren't in the samples' order. Each race has its own meet, which a report has to name.
fn Season.club(self) -> Club {
  var swimmers = "category,name,born\n"
  for member in Member.all {
    swimmers += "{member.category},{member.full_name},{member.born}\n"
  }

  var results = "disqualified,relay_leg,swimmer,meet,date,course,event,official_splits,time\n"
  for at, one in @results {
    splits = one.splits().map(((distance, time)) => "{distance}={clock(time)}").join(" ")
    results += "{one.kind.dq_cell},{one.kind.leg},{one.member.full_name},Meet {at},"
    results += "{one.when.date},{one.course.code},{one.event.label},{splits},"
    results += "{clock(hundredths(one.event.distance, one.finish))}\n"
  }

  var conversions = "offset,factor,to_course,to_event,from_course,from_event\n"
  for route in @routes() {
    conversions += "{decimal(route.offset, 2)},{decimal(route.millionths, 6)},"
    conversions += "{route.to.code},{route.gives.label},{route.from.code},{route.swum.label}\n"
  }

  var club = Club(), known = Disqualifications {}
  sheets.add_swimmers(edit club, swimmers)
  sheets.add_results(edit club, edit known, results)
  sheets.add_conversions(edit club, conversions)
  club
}

// This row is disqualified, and the other gives its time or one of its splits as a result.
fn Result.is_belied_by(self, other: Result) -> Bool {
  times = [(@event, hundredths(@event.distance, @finish))]
    + @splits().filter_map(((distance, time)) => (try split_event(@event, distance), time))
  @kind is :disqualified
    and other.kind is not :disqualified
    and (@member, @when, @course) == (other.member, other.when, other.course)
    and times.has((other.event, hundredths(other.event.distance, other.finish)))
}

// Takes out each row that disagrees with one above it, once the sheet has been refused for it.
fn Season.corrected(self) -> Season {
  var kept = List<Result>()
  for result in @results {
    if kept.any(above => above.is_belied_by(result) or result.is_belied_by(above)) {
      expect Season { ..self, results: kept + [result] }.club() fails BadSheet { message }
        and message.contains("disqualified")
        and message.ends_with(", on line {kept.size + 2}")
    } else {
      kept.push(result)
    }
  }

  Season { ..self, results: kept }
}

// What a standard asks in one pool.
data Terms { course: Course, is_listed: Bool, event: Event, slowest: Int?, fastest: Int? }

// The meet's pool, and then the standard's list, which has neither that nor any pool twice.
fn Gala.terms(self, item: Item) -> List<Terms> {
  own = Terms {
    course: @course,
    is_listed: false,
    event: item.event,
    slowest: item.qualifying.map(ticks => hundredths(item.event.distance, ticks)),
    fastest: item.upper.map(ticks => hundredths(item.event.distance, ticks)),
  }

  var all: List<Terms> = [own]
  for offer in item.offers {
    if all.any(terms => terms.course == offer.course) { continue }
    paired = Event.all.first_where(swum => is_paired(swum, offer.course, item.event, @course))
    event = paired else item.event
    all.push(Terms {
      course: offer.course,
      is_listed: true,
      event,
      slowest: item.qualifying.map(_ => hundredths(event.distance, offer.qualifying)),
      fastest: item.upper.map(_ => hundredths(event.distance, offer.upper)),
    })
  }

  all
}

fn Terms.fields(self) -> Text {
  var fields = ""
  if @slowest is some(time) { fields += ", \"qualifying\": \"{clock(time)}\"" }
  if @fastest is some(time) { fields += ", \"upper\": \"{clock(time)}\"" }
  fields
}

fn Gala.json(self, item: Item) -> Text {
  all = @terms(item)
  var fields = "\"event\": \"{item.event.label}\"{item.group.fields}{all[0].fields()}"
  listed = all[1..].map(terms => "\{\"course\": \"{terms.course.code}\"{terms.fields()}}")
  if not listed.is_empty() { fields += ", \"other_pools\": [{listed.join(", ")}]" }
  "\{{fields}}"
}

fn Gala.meet(self) -> Meet {
  standards = @programme.map(item => @json(item)).join(", ")
  Meet.from_json("""
    \{"name": "Gala", "course": "{@course.code}", "age_on": "{@age_date.date}",
    "times_from": "2026-01-01", "times_until": "2026-12-31", "standards": [{standards}],
    "accepts": \{"opening_legs": {@opening_legs}, "splits": {@splits},
    "conversions": {@conversions}}}
    """)
}

fn Gala.is_slower_grade(self, one: Item, other: Item) -> Bool {
  Course.all.all(course => {
    ours = @terms(one).filter(terms => terms.course == course)
    theirs = @terms(other).filter(terms => terms.course == course)
    match (ours.first(), theirs.first()) {
      (some(slow), some(fast)) =>
        slow.fastest is some(upper) and fast.slowest is some(qualifying) and upper >= qualifying
      (none, none) => true
      else => false
    }
  })
}

fn Gala.clash(self, one: Item, other: Item) -> Bool {
  are_grades = @is_slower_grade(one, other) or @is_slower_grade(other, one)
  (one.event, one.group) == (other.event, other.group) and not are_grades
}

// Takes out each standard that clashes with one above it, once the meet has been refused for it.
fn Gala.corrected(self) -> Gala {
  var kept = List<Item>()
  for item in @programme {
    if kept.any(above => @clash(above, item)) {
      expect Gala { ..self, programme: kept + [item] }.meet() fails json.Error(e)
        and "{e}".contains("two standards for \"{item.event.label}\"")
    } else {
      kept.push(item)
    }
  }

  Gala { ..self, programme: kept }
}

// A time for an event, with the words that a report uses for where it came from.
data Mark {
  result: Result,
  swum: Event,
  event: Event,
  time: Int,
  is_split: Bool,
  is_converted: Bool,
  origin: Text,
}

fn Mark.proof(self) -> Text { "{clock(@time)} {@origin}" }

// A member's times as they were swum, in any pool.
fn Season.swims(self, member: Member) -> List<Mark> {
  var swims = List<Mark>()
  for at, result in @results {
    if result.member != member { continue }
    place = "at Meet {at} on {result.when.date}"
    leg: Text = if result.kind.leg == "" { "" } else { ", relay leg {result.kind.leg}" }
    whole = Mark {
      result,
      swum: result.event,
      event: result.event,
      time: hundredths(result.event.distance, result.finish),
      is_split: false,
      is_converted: false,
      origin: place + leg,
    }

    swims.push(whole)
    for (distance, time) in result.splits() {
      event = split_event(result.event, distance) else continue
      origin = "{place}, split of {result.event.label}{leg}"
      swims.push(Mark { ..whole, swum: event, event, time, is_split: true, origin })
    }
  }

  swims
}

// A member's times in one pool, best first. What NOTES.md leaves tied stays in the sheet's order.
fn Season.marks(self, member: Member, course: Course) -> List<Mark> {
  var marks = List<Mark>()
  for swim in @swims(member) {
    if swim.result.course == course { marks.push(swim) }
    for route in @routes() {
      if (route.from, route.swum, route.to) != (swim.result.course, swim.event, course) { continue }
      time = (swim.time * route.millionths + 999_999) / 1_000_000 + route.offset
      source = "{clock(swim.time)} for {swim.event.label} {route.from.code}"
      origin = "{swim.origin}, converted from {source}"
      marks.push(Mark { ..swim, event: route.gives, time, is_converted: true, origin })
    }
  }

  marks.sort_with((one, other) => one.result.when.date > other.result.when.date)
  marks.sorted_by(mark => (mark.time, mark.is_converted))
}

fn Terms.lists(self, swim: Mark) -> Bool {
  @is_listed and (swim.result.course, swim.swum) == (@course, @event)
}

// A member's times as they were swum in a listed pool, best first, worded for a row's event.
fn Season.listed_marks(self, member: Member, terms: Terms, row: Event) -> List<Mark> {
  distance: Text = if terms.event == row { "" } else { "for {terms.event.label} " }
  @marks(member, terms.course)
    .filter(mark => not mark.is_converted and mark.event == terms.event)
    .map(mark => Mark { ..mark, origin: "{distance}{terms.course.code} {mark.origin}" })
}

fn Gala.objection(self, mark: Mark) -> Text? {
  kind = mark.result.kind
  if kind is :disqualified { return "disqualified" }
  if kind is :later_leg { return "flying start" }
  if mark.result.when is :before { return "expired" }
  if mark.result.when is :after { return "after the deadline" }
  if kind is :opening_leg and not @opening_legs { return "relay legs not accepted" }
  if mark.is_split and not @splits { return "splits not accepted" }
  if mark.is_converted and not @conversions { return "conversions not accepted" }
  none
}

// A report's lines after its title, with a bar between the cells of each.
fn rows_of(printed: Str) -> List<Text> {
  printed.lines()[1..].filter(line => not line.is_blank()).map(line => {
    line.split_text("  ").map(cell => cell.trim()).filter(cell => cell != "").join(" | ")
  })
}

fn names() -> List<Text> { Member.all.map(member => "{member.full_name}") }

fn expected_bests(season: Season, gala: Gala, member: Member) -> List<Text> {
  usable = season.marks(member, gala.course).filter(mark => gala.objection(mark) is none)
  listed = gala.programme.flat_map(item => gala.terms(item)).filter(terms => terms.is_listed)
  var bests = List<Mark>()
  for event in Event.all {
    if usable.first_where(mark => mark.event == event) is some(best) { bests.push(best) }
    for course in [Course.scy, Course.scm, Course.lcm] {
      terms = listed.first_where(one => (one.course, one.event) == (course, event)) else continue
      marks = season.listed_marks(member, terms, event)
      if marks.first_where(mark => gala.objection(mark) is none) is some(best) { bests.push(best) }
    }
  }

  var rows: List<Text> = [member.full_name]
  for best in bests { rows.push("{best.event.label} | {best.proof()}") }
  if bests.is_empty() { rows.push("no usable times") }
  rows
}

test "the printed bests match the model" (written: Season, drawn: Gala) {
  (season, gala) = (written.corrected(), drawn.corrected())
  expect rows_of(report.bests(season.club(), names(), gala.meet()))
    == Member.all.flat_map(member => expected_bests(season, gala, member))
}

fn Item.row(self, status: Str, terms: Terms, detail: Str) -> Text {
  fastest = terms.fastest.map(time => clock(time))
  var limits: Text = match (fastest, terms.slowest.map(time => clock(time))) {
    (some(upper), some(qualifying)) => "{upper} to {qualifying}"
    (some(upper), none) => "{upper} or slower"
    (none, some(qualifying)) => "{qualifying} or faster"
    (none, none) => "any time"
  }

  if terms.is_listed { limits += " in {terms.course.code}" }
  "{status} | {@event.label}{@group.label} | {limits} | {detail}"
}

fn Mark.is_legal(self) -> Bool { @result.kind is not :later_leg | :disqualified }

// A member's swims of an event or its paired distance that can't be brought to it in this pool.
fn Season.unconverted(self, member: Member, event: Event, course: Course) -> List<Mark> {
  routes = @routes().filter(route => (route.to, route.gives) == (course, event))
  @swims(member)
    .filter(swim => swim.event == event or is_paired(swim.event, swim.result.course, event, course))
    .filter(swim => swim.result.course != course)
    .filter(
      swim => not routes.any(route => (route.from, route.swum) == (swim.result.course, swim.event))
    )
}

fn Mark.doubt(self, item: Item) -> Text {
  distance: Text = if @event == item.event { "" } else { "for {@event.label} " }
  "no conversion for {clock(@time)} {distance}{@result.course.code} {@origin}"
}

// The row for one standard, and any notes under it.
fn expected_verdict(season: Season, gala: Gala, member: Member, item: Item) -> List<Text> {
  all = gala.terms(item)
  own = all[0]
  own_marks = season.marks(member, gala.course)
    .filter(mark => mark.event == item.event and not all.any(terms => terms.lists(mark)))
  by_course = [(own, own_marks)]
    + all[1..].map(terms => (terms, season.listed_marks(member, terms, item.event)))
  unconverted = season.unconverted(member, item.event, gala.course)
    .filter(swim => not all.any(terms => terms.lists(swim)))
  for (terms, marks) in by_course {
    upper = terms.fastest else continue
    if marks.first_where(mark => mark.is_legal() and mark.time < upper) is some(mark) {
      return [item.row("barred", terms, mark.proof())]
    }
  }

  if own.fastest is not none and unconverted.first_where(swim => swim.is_legal()) is some(swim) {
    return [item.row("undecided", own, swim.doubt(item))]
  }

  var gaps = List<(Int, Terms, Mark)>()
  for (terms, marks) in by_course {
    best = marks.first_where(mark => gala.objection(mark) is none) else continue
    gap = best.time - (terms.slowest else best.time)
    if gap <= 0 { return [item.row("open", terms, best.proof())] }
    gaps.push((gap, terms, best))
  }

  if own.slowest is none { return [item.row("open", own, "enter with no time")] }

  var rows: List<Text> = [item.row("needs a time", own, "no usable time")]
  if gaps.find_min_by(one => one.0) is some(at) {
    (gap, terms, best) = gaps.remove(at)
    rows = [item.row("needs {clock(gap)}", terms, best.proof())]
  }

  for (gap, _, best) in gaps { rows.push("(or needs {clock(gap)}: {best.proof()})") }
  for (terms, marks) in by_course {
    if marks.first() is some(best) and terms.slowest is some(limit) and best.time <= limit {
      rows.push("({gala.objection(best) else panic("it would have qualified")}: {best.proof()})")
      break
    }
  }

  var wanted = unconverted
    .filter(swim => gala.objection(Mark { ..swim, is_converted: true }) is none)
    .sorted_by(swim => swim.time)
  wanted.sort_with((one, other) => one.result.when.date > other.result.when.date)
  if wanted.first() is some(swim) { rows.push("({swim.doubt(item)})") }

  rows
}

fn expected_entries(season: Season, gala: Gala, member: Member) -> List<Text> {
  age = if member is :ada { gala.age_date.ada_age } else { gala.age_date.adam_age }
  verdicts = gala.programme
    .filter(item => includes(item.group, member, age))
    .map(item => expected_verdict(season, gala, member, item))
  var rows: List<Text> = ["{member.full_name}, age {age}"]
  for verdict in verdicts {
    if verdict[0].starts_with("open") { rows.extend(verdict) }
  }

  for verdict in verdicts {
    if not verdict[0].starts_with("open") { rows.extend(verdict) }
  }

  if verdicts.is_empty() { rows.push("no events for this age and category") }
  rows
}

test "the printed entries match the model" (written: Season, drawn: Gala) {
  (season, gala) = (written.corrected(), drawn.corrected())
  expect rows_of(report.entries(season.club(), names(), gala.meet()))
    == Member.all.flat_map(member => expected_entries(season, gala, member))
}

// Spread over every event, one swimmer's races in several pools would seldom meet one standard. So
// here they're all Ada's, and of the paired freestyles or of the butterflies that convert.
test "both reports match the model when the races crowd one event" (
  spread: Season,
  drawn: Gala,
  is_freestyle: Bool,
) {
  (one, other): (Event, Event) = if is_freestyle {
    (:free_400, :free_500)
  } else {
    (:fly_100, :fly_200)
  }

  results = spread.results.map(result => {
    Result { ..result, member: :ada, event: if Int(result.event) % 2 == 0 { one } else { other } }
  })

  programme = drawn.programme.map(item => {
    Item { ..item, event: if Int(item.event) % 2 == 0 { one } else { other } }
  })

  season = Season { ..spread, results }.corrected()
  gala = Gala { ..drawn, programme }.corrected()
  (club, meet) = (season.club(), gala.meet())
  expect rows_of(report.entries(club, names(), meet))
    == Member.all.flat_map(member => expected_entries(season, gala, member))
  expect rows_of(report.bests(club, names(), meet))
    == Member.all.flat_map(member => expected_bests(season, gala, member))
}
