// The library's answers, worded for a coach.
import printf
import unicode
import ./club { Assessment, Club, Entry }
import ./conversions { PoolTime }
import ./events { Course, Event }
import ./meets { Limits, Meet, Standard }
import ./races { Swim }

// For each of these swimmers, the events that are open and then the rest.
pub fn entries(club: Club, names: [Text], meet: Meet) -> Text {
  sections = names.map(name => entries_section(club.assess(name, meet), meet.course))
  ([title(meet)] + sections).join("\n")
}

// For each of these swimmers, their best times that the meet accepts.
pub fn bests(club: Club, names: [Text], meet: Meet) -> Text {
  sections = names.map(name => {
    rows = club.usable_bests(name, meet).map(best => best_row(best, meet.course))
    section(name, rows, if_empty: "no usable times")
  })

  ([title(meet)] + sections).join("\n")
}

fn title(meet: Meet) -> Text {
  period = "times from {meet.times_from} to {meet.times_until}"
  safe_line("{meet.name} ({meet.course}): ages on {meet.age_on}, {period}")
}

fn entries_section(assessment: Assessment, meet_course: Course) -> Text {
  open_first = assessment.entries.sorted_by(entry => entry.verdict is not :open(_))
  rows = open_first.flat_map(entry => entry_rows(entry, meet_course))
  heading = "{assessment.name}, age {assessment.age}"
  section(heading, rows, if_empty: "no events for this age and category")
}

fn section(heading: Str, rows: [List<Text>], if_empty: Str) -> Text {
  body: Text = if rows.is_empty() { if_empty } else { unicode.format_table(rows, []) }
  safe_line(heading) + body.lines().map(line => "  {line}\n").join("")
}

// Names come from other people's files, so they mustn't be able to control the terminal.
fn safe_line(text: Str) -> Text { "{printf.replace_control_chars(text)}\n" }

fn best_row(best: PoolTime, meet_course: Course) -> List<Text> {
  ["{best.event}", describe_time(best, best.event, meet_course)]
}

fn entry_rows(entry: Entry, meet_course: Course) -> List<List<Text>> {
  var rows: List<List<Text>> = [verdict_row(entry, meet_course)]
  for other in entry.other_improvements {
    time = describe_time(other.best, entry.standard.event, meet_course)
    rows.push(reason_row("or needs {other.needed}: {time}"))
  }

  if entry.passed_over is some(unusable) {
    time = describe_time(unusable.time, entry.standard.event, meet_course)
    rows.push(reason_row("{unusable.objection.reason}: {time}"))
  }

  if entry.awaiting_conversion is some(swim) {
    rows.push(reason_row(describe_unconverted(swim, entry.standard)))
  }

  rows
}

fn reason_row(reason: Str) -> List<Text> { ["", "", "", "({reason})"] }

fn verdict_row(entry: Entry, meet_course: Course) -> List<Text> {
  event = entry.standard.event
  (status, detail): (Text, Text) = match entry.verdict {
    :open(some(proof)) => ("open", describe_time(proof, event, meet_course))
    :open(none) => ("open", "enter with no time")
    :too_slow(best, improvement) => ("needs {improvement}", describe_time(best, event, meet_course))
    :no_time => ("needs a time", "no usable time")
    :barred(fastest) => ("barred", describe_time(fastest, event, meet_course))
    :undecided(swim) => ("undecided", describe_unconverted(swim, entry.standard))
  }

  [status, describe_event(entry.standard), describe_limits(entry.limits, meet_course), detail]
}

// A swimmer may fit two standards for one event, so each says who it's for.
fn describe_event(standard: Standard) -> Text {
  category: Text = if standard.category is some(only) { " {only.name}" } else { "" }
  ages: Text = match (standard.min_age, standard.max_age) {
    (0, none) => ""
    (youngest, none) => " {youngest} & over"
    (0, some(oldest)) => " {oldest} & under"
    (youngest, some(oldest)) if youngest == oldest => " age {oldest}"
    (youngest, some(oldest)) => " {youngest}-{oldest}"
  }

  "{standard.event}{category}{ages}"
}

fn describe_limits(limits: Limits, meet_course: Course) -> Text {
  times: Text = match (limits.upper, limits.qualifying) {
    (none, none) => "any time"
    (none, some(slowest)) => "{slowest} or faster"
    (some(fastest), none) => "{fastest} or slower"
    (some(fastest), some(slowest)) => "{fastest} to {slowest}"
  }

  if limits.course == meet_course { times } else { "{times} in {limits.course}" }
}

fn describe_time(found: PoolTime, row_event: Event, meet_course: Course) -> Text {
  swim = found.swim
  if found.course != meet_course { return describe_swim(swim, row_event) }

  var text = "{found.time} {origin(swim)}"
  if found.conversion is not none {
    text += ", converted from {swim.time} for {swim.event} {swim.race.course}"
  }

  text
}

fn describe_unconverted(swim: Swim, standard: Standard) -> Text {
  "no conversion for {describe_swim(swim, standard.event)}"
}

// A swim from another length of pool, as it was swum.
fn describe_swim(swim: Swim, row_event: Event) -> Text {
  paired: Text = if swim.event == row_event { "" } else { " for {swim.event}" }
  "{swim.time}{paired} {swim.race.course} {origin(swim)}"
}

// Enough for a meet's secretary to find the swim in the published results.
fn origin(swim: Swim) -> Text {
  race = swim.race
  var text = "at {race.meet} on {race.date}"
  if swim.is_split() { text += ", split of {race.event}" }
  if race.relay_leg is some(leg) { text += ", relay leg {leg}" }
  text
}
