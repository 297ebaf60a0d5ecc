import ./csv_rows { BadSheet }
import ./samples { long_to_short, split_at, swum }

const results_header = "swimmer,date,meet,course,event,time,relay_leg,official_splits,disqualified"
const conversions_header = "from_course,from_event,to_course,to_event,factor,offset"

fn races_in(sheet: Str) -> List<Race> {
  var club = Club(), known = Disqualifications {}
  add_swimmers(edit club, "Name, Born, Category\r\nAda, 2015-02-06, female\r\n,,\r\n")
  add_results(edit club, edit known, sheet)
  club.swimmers["Ada"].races
}

test "a result has its relay leg, splits and disqualification" {
  row = "Ada,2026-11-01,Gala,SCM,100 free,1:10.00,1,25=15.00 50=33.00,yes"
  official_splits = [split_at(25, "15.00"), split_at(50, "33.00")]
  expect races_in("{results_header}\n{row}") == [
    Race { ..swum("100 free", "1:10.00"), relay_leg: 1, official_splits, is_disqualified: true },
  ]
}

test "a disqualified race needs no time" {
  expect races_in("{results_header}\nAda,2026-11-01,Gala,SCM,100 free,,,,yes").is_empty()
}

test "a row with no time records no race, whenever it's for" {
  expect races_in("{results_header}\nAda,2001-11-01,Gala,SCM,100 free,,,junk,yes").is_empty()
}

const row_before_dq = "Ada,2026-11-01,Gala,SCM,100 free,1:10.00,,"

test "a disqualification counts however yes is written" {
  cell = each("yes", "YES", " Yes ", "y", "true", "TRUE", "1")
  expect races_in("{results_header}\n{row_before_dq},{cell}")
    is [Race { is_disqualified: true, .. }]
}

test "any other mark for a disqualification is refused, and not taken for a result" {
  cell = each("DQ", "x", "-", "null", "NA")
  expect races_in("{results_header}\n{row_before_dq},{cell}") fails BadSheet {
    message: "disqualified: must be true or false, on line 2",
  }
}

test "a second column can't hide a disqualification" {
  heading = each("disqualified", " Disqualified")
  expect races_in("{results_header},{heading}\n{row_before_dq},,yes") fails BadSheet {
    message: "two columns have the same name, on line 1",
  }
}

test "a second row can't hide a disqualification" {
  (first, second) = each((",yes", ","), (",", ",yes"), (",yes", "50=33.00,no"))
  race = "Ada,2026-11-01,Gala,SCM,100 free,1:10.00,"
  message = "Ada's 100 free of 1:10.00 on 2026-11-01 is both a result and a disqualified row's "
    + "time or split: mark both rows alike, or if they're different races, blank that disqualified "
    + "time or split and name the meets differently, on line 3"
  sheet = "{results_header}\n{race},{first}\n{race},{second}"
  expect races_in(sheet) fails BadSheet { message: found } and found == message
}

test "a bad result is refused, with its line" {
  (cells, message) = each(
    (",,,", "a race needs a time unless it's disqualified, on line 2"),
    ("1:10.00,,33.00,", `"33.00" isn't a split such as 50=31.20, on line 2`),
    (
      "1:10.00,,100=1:09.00,",
      "splits must rise in distance and time, and stop short of the finish, on line 2",
    ),
    ("1:10.0,,,", "time: must be a time with two decimals, such as 31.20 or 1:05.32, on line 2"),
    ("1:10.00,0,,", "relay_leg: must be at least 1, on line 2"),
    ("1:10.00,,,maybe", "disqualified: must be true or false, on line 2"),
    ("1:10.00", "a row has a different number of cells than the header, on line 2"),
  )
  sheet = "{results_header}\nAda,2026-11-01,Gala,SCM,100 free,{cells}\n"
  expect races_in(sheet) fails BadSheet { message: found } and found == message
}

test "every split is held to its own distance, even one that's no event" {
  row = "Ada,2026-11-01,Gala,SCY,200 IM,2:30.00,2,50=15.00 100=30.00 150="
  expect races_in("{results_header}\n{row}45.00,") succeeds
  expect races_in("{results_header}\n{row}44.99,") fails BadSheet {
    message: "44.99 is under 0.30 seconds for each of its 150 metres or yards, on line 2",
  }
}

test "a sheet needs every column, even if it has no rows" {
  expect races_in(results_header.replace("disqualified", "dq")) fails BadSheet {
    message: "there's no column named disqualified",
  }

  expect races_in("") fails BadSheet { message: "there's no column named swimmer" }
}

test "a conversion is read exactly, and its factor has to be positive" {
  var club = Club()
  add_conversions(edit club, "{conversions_header}\nLCM,100 free,SCM,100 free,0.98,-1.6")
  expect club.conversions == [Conversion { ..long_to_short(), offset: -1.60 }]
  expect add_conversions(
    edit club,
    "{conversions_header}\nLCM,50 fly,SCM,50 fly,0,0",
  ) fails BadSheet { .. }
}

test "a bad conversion is refused, and one that's too precise isn't rounded" {
  (cells, message) = each(
    ("SCM,100 free,1.0000004,0", "factor: must be a number with at most 6 decimal places"),
    ("SCM,100 free,1,0.004", "offset: must be a number with at most 2 decimal places"),
    ("SCM,100 free,1,", "offset: is empty, but must be a number with at most 2 decimal places"),
    ("LCM,200 free,2,0", "100 free LCM to 200 free LCM doesn't change the length of pool"),
    ("SCM,100 fly,1,0", "100 free LCM to 100 fly SCM changes the stroke"),
    ("SCM,100 free,1,0", "100 free LCM to 100 free SCM is given twice"),
  )
  sheet = "{conversions_header}\nLCM,100 free,SCM,100 free,0.98,0\nLCM,100 free,{cells}"
  var club = Club()
  expect add_conversions(edit club, sheet) fails BadSheet { message: found }
    and found == "{message}, on line 3"
}

test "a bad swimmer is refused, with their line" {
  (row, message) = each(
    (" Ada ,2016-01-01,female", `two swimmers are named "Ada"`),
    (" ,2016-01-01,female", "name: can't be blank"),
    ("Bo,2015-02-29,male", "born: must be a date, such as 2026-01-02"),
    ("Bo,2016-01-01,", "category: is empty, but must be one of the allowed values (female, male)"),
  )
  sheet = "name,born,category\nAda,2015-02-06,female\n{row}"
  var club = Club()
  expect add_swimmers(edit club, sheet) fails BadSheet { message: found }
    and found == "{message}, on line 3"
}

// Who swam what, and where. Each differs from the first in one cell.
table Occasion  | cells: Str                      | stroke: Str | leg: Str {
  usual         | "Ada,2026-11-01,Gala,SCM"       | "free"      | ""
  other_swimmer | "Bo,2026-11-01,Gala,SCM"        | "free"      | ""
  stranger      | "Adda,2026-11-01,Gala,SCM"      | "free"      | ""
  other_date    | "Ada,2026-11-02,Gala,SCM"       | "free"      | ""
  other_meet    | "Ada,2026-11-01,Gala final,SCM" | "free"      | ""
  other_course  | "Ada,2026-11-01,Gala,LCM"       | "free"      | ""
  other_event   | "Ada,2026-11-01,Gala,SCM"       | "fly"       | ""
  other_leg     | "Ada,2026-11-01,Gala,SCM"       | "free"      | "1"
  later_leg     | "Ada,2026-11-01,Gala,SCM"       | "free"      | "2"
}

// A time is known by its swimmer, date, course and event alone.
fn Occasion.without_meet_or_leg(self) -> Occasion {
  if self is :other_meet | :other_leg | :later_leg { :usual } else { self }
}

table Outcome     | distance: Int | time: Str | splits: Str   | dq_cell: Str {
  result          | 100           | "1:10.00" | "50=33.00"    | ""
  marked_no       | 100           | "1:11.00" | ""            | "no"
  overturned      | 100           | "1:10.00" | ""            | "yes"
  untimed         | 100           | ""        | ""            | "yes"
  long_result     | 200           | "2:30.00" | "100=1:10.00" | ""
  long_overturned | 200           | "2:31.00" | "100=1:10.00" | "yes"
  long_untimed    | 200           | ""        | "100=1:11.00" | "yes"
}

data Line { occasion: Occasion, outcome: Outcome }
type Lines = List<Line> where it.size <= 10

fn Line.cells(self) -> Text {
  "{@occasion.cells},{@outcome.distance} {@occasion.stroke},{@outcome.time},{@occasion.leg},"
    + "{@outcome.splits},{@outcome.dq_cell}"
}

// The sheet calls a race disqualified, and gives a result that could be the same race's.
fn Line.is_belied_by(self, other: Line) -> Bool {
  if @outcome.dq_cell != "yes" or other.outcome.dq_cell == "yes" { return false }
  is_same_start = @occasion == other.occasion and @outcome.distance == other.outcome.distance
  if @outcome.time == "" and is_same_start { return true }

  times: List<Text> = ["{@outcome.distance}={@outcome.time}", @outcome.splits]
  @occasion.without_meet_or_leg() == other.occasion.without_meet_or_leg()
    and times.has("{other.outcome.distance}={other.outcome.time}")
}

// Ada's and Bo's club, from sheets of results that are given without their headings.
fn club_from(sheets: [Text]) -> Club {
  var club = Club(), known = Disqualifications {}
  add_swimmers(edit club, "name,born,category\nAda,2015-02-06,female\nBo,2015-02-06,male")
  for sheet in sheets {
    add_results(edit club, edit known, "{results_header}\n{sheet}")
  }

  club
}

test "rows are read up to the first that would lose a disqualification, in one sheet or many" (
  lines: Lines,
) {
  for at, line in lines {
    rows = lines[..at + 1].map(one => one.cells())
    is_refused = line.occasion is :stranger
      or lines[..at].any(above => above.is_belied_by(line) or line.is_belied_by(above))

    // The rows share a sheet, and then each has its own.
    layouts: List<(List<Text>, Int)> = [([rows.join("\n")], at + 2), (rows, 2)]
    for (sheets, last_line) in layouts {
      if is_refused {
        expect club_from(sheets) fails BadSheet { message }
          and message.ends_with(", on line {last_line}")
      } else {
        expect club_from(sheets).swimmers.values().sum(swimmer => swimmer.races.size)
          == lines[..at + 1].count(one => one.outcome.time != "")
      }
    }

    if is_refused { return }
  }
}

test "a line break in a cell is refused at the line where its row begins" {
  (sheet, line) = each(
    ("\n\n{results_header},\"my\nnotes\"", 3),
    ("\u{feff}\"swim\nmer\",date,date", 1),
    ("{results_header}\n\n,,\"\n\",,,,,,", 3),
    ("{results_header}\n{row_before_dq},\"\r\"", 2),
    ("{results_header}\n{row_before_dq},\"\r\n\"", 2),
    ("{results_header}\nAda,\"\n{row_before_dq},\"", 2),
    ("{results_header}\nAda,\"\n\nAda,\"Gala\"", 2),
  )
  expect races_in(sheet) fails BadSheet { message }
    and message == "a cell has a line break in it, perhaps from a stray quote mark, on line {line}"
}

test "a mistake above a line break is reported first" {
  expect races_in("{results_header}\n{row_before_dq},DQ\n{row_before_dq},\"\n\"") fails BadSheet {
    message: "disqualified: must be true or false, on line 2",
  }
}

// How a cell is typed. Only the first two keep to one line, and leave no quote mark astray.
table Typing | before: Str | keeps_text: Bool | after: Str {
  plain      | ""          | true             | ""
  quoted     | "\""        | true             | "\""
  ditto      | "\""        | false            | ""
  opened     | "\""        | true             | ""
  closed     | ""          | true             | "\""
  with_lf    | "\""        | true             | "\n\""
  with_cr    | "\"\r"      | true             | "\""
}

type Column = Int where 0 <= it <= 9

// A line of ten cells, the last of which is for the coach's own notes.
data TypedLine { column: Column, typing: Typing, ends_in_cr_lf: Bool }
type TypedLines = List<TypedLine> where 1 <= it.size <= 6

fn TypedLine.written(self, line: Str) -> Text {
  var cells = line.split(',').map(cell => "{cell}")
  text = if @typing.keeps_text { cells[@column] } else { "" }
  cells[@column] = "{@typing.before}{text}{@typing.after}"
  cells.join(",") + if @ends_in_cr_lf { "\r\n" } else { "\n" }
}

test "each line gives one race, or the sheet is refused at the first that can't" (
  lines: TypedLines,
) {
  var sheet = lines[0].written("{results_header},notes"), races = List<Race>()
  for at, line in lines[1..] {
    sheet += line.written("Ada,2026-11-01,Gala,SCM,100 free,1:1{at}.00,,,,good turns")
    races.push(swum("100 free", "1:1{at}.00"))
  }

  if lines.find_where(line => line.typing is not :plain | :quoted) is some(at) {
    expect races_in(sheet) fails BadSheet { message }
      and message.contains("quote")
      and message.contains(", on line {at + 1}")
  } else {
    expect races_in(sheet) == races
  }
}
