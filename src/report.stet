// The library's answers, worded for a coach.
import printf
import unicode
import ./club { Assessment, Club, Entry }
import ./conversions { PoolTime }
import ./meets { Meet, Standard }
import ./races { Swim }

// For each of these swimmers, the events that are open and then the rest.
pub fn entries(club: Club, names: [Text], meet: Meet) -> Text {
  sections = names.map(name => entries_section(club.assess(name, meet)))
  ([title(meet)] + sections).join("\n")
}

// For each of these swimmers, their best times that the meet accepts.
pub fn bests(club: Club, names: [Text], meet: Meet) -> Text {
  sections = names.map(name => {
    section(name, club.usable_bests(name, meet).map(best_row), if_empty: "no usable times")
  })

  ([title(meet)] + sections).join("\n")
}

fn title(meet: Meet) -> Text {
  period = "times from {meet.times_from} to {meet.times_until}"
  safe_line("{meet.name} ({meet.course}): ages on {meet.age_on}, {period}")
}

fn entries_section(assessment: Assessment) -> Text {
  rows = assessment.entries.sorted_by(entry => entry.verdict is not :open(_)).flat_map(entry_rows)
  heading = "{assessment.name}, age {assessment.age}"
  section(heading, rows, if_empty: "no events for this age and category")
}

fn section(heading: Str, rows: [List<Text>], if_empty: Str) -> Text {
  body: Text = if rows.is_empty() { if_empty } else { unicode.format_table(rows, []) }
  safe_line(heading) + body.lines().map(line => "  {line}\n").join("")
}

// Names come from other people's files, so they mustn't be able to control the terminal.
fn safe_line(text: Str) -> Text { "{printf.replace_control_chars(text)}\n" }

fn best_row(best: PoolTime) -> List<Text> { ["{best.event}", describe_time(best)] }

fn entry_rows(entry: Entry) -> List<List<Text>> {
  var rows: List<List<Text>> = [verdict_row(entry)]
  if entry.passed_over is some(unusable) {
    rows.push(reason_row("{unusable.objection.reason}: {describe_time(unusable.time)}"))
  }

  if entry.awaiting_conversion is some(swim) {
    rows.push(reason_row(describe_unconverted(swim, entry.standard)))
  }

  rows
}

fn reason_row(reason: Str) -> List<Text> { ["", "", "", "({reason})"] }

fn verdict_row(entry: Entry) -> List<Text> {
  (status, detail): (Text, Text) = match entry.verdict {
    :open(some(proof)) => ("open", describe_time(proof))
    :open(none) => ("open", "enter with no time")
    :too_slow(best, improvement) => ("needs {improvement}", describe_time(best))
    :no_time => ("needs a time", "no usable time")
    :barred(fastest) => ("barred", describe_time(fastest))
    :undecided(swim) => ("undecided", describe_unconverted(swim, entry.standard))
  }

  [status, describe_event(entry.standard), describe_limits(entry.standard), detail]
}

// A swimmer may fit two standards for one event, so each says who it's for.
fn describe_event(standard: Standard) -> Text {
  category: Text = if standard.category is some(only) { " {only.name}" } else { "" }
  ages: Text = match (standard.min_age, standard.max_age) {
    (0, none) => ""
    (youngest, none) => " {youngest} & over"
    (0, some(oldest)) => " {oldest} & under"
    (youngest, some(oldest)) if youngest == oldest => " age {oldest}"
    (youngest, some(oldest)) => " {youngest}-{oldest}"
  }

  "{standard.event}{category}{ages}"
}

fn describe_limits(standard: Standard) -> Text {
  match (standard.upper, standard.qualifying) {
    (none, none) => "any time"
    (none, some(slowest)) => "{slowest} or faster"
    (some(fastest), none) => "{fastest} or slower"
    (some(fastest), some(slowest)) => "{fastest} to {slowest}"
  }
}

fn describe_time(found: PoolTime) -> Text {
  swim = found.swim
  var text = "{found.time} {origin(swim)}"
  if found.conversion is not none {
    text += ", converted from {swim.time} for {swim.event} {swim.race.course}"
  }

  text
}

fn describe_unconverted(swim: Swim, standard: Standard) -> Text {
  paired: Text = if swim.event == standard.event { "" } else { " for {swim.event}" }
  "no conversion for {swim.time}{paired} {swim.race.course} {origin(swim)}"
}

// Enough for a meet's secretary to find the swim in the published results.
fn origin(swim: Swim) -> Text {
  race = swim.race
  var text = "at {race.meet} on {race.date}"
  if swim.is_split() { text += ", split of {race.event}" }
  if race.relay_leg is some(leg) { text += ", relay leg {leg}" }
  text
}
