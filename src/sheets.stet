// Reads a club from the CSV sheets that a coach keeps.
import csv
import time { Date }
import ./club { Club, Refusal }
import ./conversions { Conversion }
import ./csv_rows { for_each_row }
import ./events { Course, Event }
import ./meets { Category }
import ./races { Race, RelayLeg, Split, opening_event }
import ./result_rows { BadRow, Name, ResultRow }
import ./swim_time { SwimTime }

data SwimmerRow { name: Name, born: Date, category: Category }
SwimmerRow is csv.Csv

// What tells a row's race from others when it has no time. A heat and its final have the same one.
pub data Start {
  swimmer: Name,
  date: Date,
  meet: Name,
  course: Course,
  event: Event,
  relay_leg: RelayLeg?,
}

fn start_of(row: ResultRow) -> Start {
  Start {
    swimmer: row.swimmer,
    date: row.date,
    meet: row.meet,
    course: row.course,
    event: row.event,
    relay_leg: row.relay_leg,
  }
}

fn Start.fits(self, race: Race) -> Bool {
  @event == race.event
    and @date == race.date
    and @course == race.course
    and @relay_leg == race.relay_leg
    and @meet == race.meet
}

// What tells one time from another. The meet and the leg are left out, since two people may write
// those differently for one swim.
pub data Clocking { swimmer: Text, date: Date, course: Course, event: Event, time: SwimTime }

fn clocking_in(row: ResultRow, event: Event, time: SwimTime) -> Clocking {
  Clocking { swimmer: row.swimmer, date: row.date, course: row.course, event, time }
}

// The row's finishing time, if it has one, and each of these splits that's a swim of some event.
fn clockings_in(row: ResultRow, splits: [Split]) -> List<Clocking> {
  var clockings = splits.filter_map(split => {
    // With no finishing time to check it against, a split may be for the whole distance.
    is_whole = split.distance == row.event.distance
    event = if is_whole { row.event } else { try opening_event(row.event, split.distance) }
    clocking_in(row, event, split.time)
  })

  if row.time is some(time) { clockings.push(clocking_in(row, row.event, time)) }
  clockings
}

fn Clocking.fits(self, race: Race) -> Bool {
  @time == race.time and @date == race.date and @event == race.event and @course == race.course
}

// What the disqualified rows have said so far, which no result may go against.
pub data Disqualifications {
  untimed: Set<Start> = Set(),   // A Club doesn't hold the rows that had no time.
  times: Set<Clocking> = Set(),  // Finishing times and splits.
}

type Dispute = disputed_start(Start) | disputed_time(Clocking)

Dispute is Shown {
  fn text(self) -> Text {
    match self {
      :disputed_start(start) => "{start.swimmer}'s {start.event} at {start.meet} on {start.date} "
        + "has both a legal result and a disqualified row with no time: mark the result itself, or "
        + "name heats and finals as different meets"
      :disputed_time(swim) => "{swim.swimmer}'s {swim.event} of {swim.time} on {swim.date} is both "
        + "a result and a disqualified row's time or split: mark both rows alike, or if they're "
        + "different races, blank that disqualified time or split and name the meets differently"
    }
  }
}

pub spec fn has_no_races(club: Club) -> Bool {
  every _, swimmer in club.swimmers { swimmer.races.is_empty() }
}

pub fn add_swimmers(edit club: Club, sheet: Str) {
  claim if has_no_races(old club) { has_no_races(club) }

  for_each_row<SwimmerRow>(
    sheet,
    :allow_line_breaks,
    row => club.add_swimmer(row.name, row.born, row.category),
  )
}

pub fn add_conversions(edit club: Club, sheet: Str) {
  claim identical(club.swimmers, old club.swimmers)

  for_each_row<Conversion>(sheet, :allow_line_breaks, row => club.add_conversion(row))
}

// Pass the same `known` for all of a club's sheets, so that a result in one can't stand against a
// disqualification in another.
pub fn add_results(edit club: Club, edit known: Disqualifications, sheet: Str) {
  // A disqualification, from this sheet or an earlier one, is kept and heeded.
  claim known.untimed.has_all(old known.untimed) and known.times.has_all(old known.times)
  claim if heeds(old club, old known.untimed) { heeds(club, known.untimed) }
  claim if agrees_with(old club, old known.times) { agrees_with(club, known.times) }

  for_each_row<ResultRow>(sheet, :refuse_line_breaks, row => add_result(edit club, edit known, row))
}

// The club has no legal result that one of these disqualifications could be about.
spec fn heeds(club: Club, untimed: Set<Start>) -> Bool {
  every start in untimed {
    club.swimmers.get(start.swimmer) is some(swimmer) and every race in swimmer.races {
      if start.fits(race) { race.is_disqualified }
    }
  }
}

spec fn clocking_of(name: Text, race: Race, event: Event, time: SwimTime) -> Clocking {
  Clocking { swimmer: name, date: race.date, course: race.course, event, time }
}

// These times include every swim in the club's disqualified races, and none of its other results.
pub spec fn agrees_with(club: Club, times: Set<Clocking>) -> Bool {
  every name, swimmer in club.swimmers {
    every race in swimmer.races {
      times.has(clocking_of(name, race, race.event, race.time)) == race.is_disqualified
        and every split in race.official_splits {
          if race.is_disqualified and opening_event(race.event, split.distance) is some(event) {
            times.has(clocking_of(name, race, event, split.time))
          }
        }
    }
  }
}

fn add_result(edit club: Club, edit known: Disqualifications, row: ResultRow) {
  // A disqualification is never forgotten, and no result stands against it.
  claim known.untimed.has_all(old known.untimed) and known.times.has_all(old known.times)
  claim if succeeds and row.time is none { known.untimed.has(start_of(row)) }
  claim if heeds(old club, old known.untimed) { heeds(club, known.untimed) }
  claim if agrees_with(old club, old known.times) { agrees_with(club, known.times) }

  // That goes for the splits of a row with no time too, though they're in none of the club's races.
  claim if succeeds and row.time is none {
    every split in row.readable_splits() {
      if opening_event(row.event, split.distance) is some(event) {
        known.times.has(clocking_in(row, event, split.time))
      }
    }
  }

  // No result or split that's recorded is faster than 0.30 seconds for each metre or yard.
  claim if succeeds and row.time is not none {
    club.swimmers.get(row.swimmer) is some(swimmer)
      and swimmer.races.last() is some(race)
      and race.time.hundredths >= 30 * race.event.distance
      and every split in race.official_splits { split.time.hundredths >= 30 * split.distance }
  }

  is_disqualified = row.is_disqualified()
  time = row.time else {
    if not is_disqualified { fail BadRow.no_time }

    // Meets seldom publish a disqualified time, and without one there's no race to record.
    swimmer = club.swimmers.get(row.swimmer) else fail Refusal.unknown_swimmer(row.swimmer)
    start = start_of(row)
    if swimmer.races.any(race => start.fits(race) and not race.is_disqualified) {
      fail Dispute.disputed_start(start)
    }

    add_disqualified_times(club, edit known.times, row, row.checked_splits())
    known.untimed.add(start)
    return
  }

  if not is_disqualified and known.untimed.has(start_of(row)) {
    fail Dispute.disputed_start(start_of(row))
  }

  race = row.race(time, row.checked_splits())
  if is_disqualified {
    add_disqualified_times(club, edit known.times, row, race.official_splits)
  } else if known.times.has(clocking_in(row, row.event, time)) {
    fail Dispute.disputed_time(clocking_in(row, row.event, time))
  }

  _ = club.record(row.swimmer, race)
}

// Keeps a disqualified row's times for the rows that follow, unless one is already a result.
fn add_disqualified_times(club: Club, edit times: Set<Clocking>, row: ResultRow, splits: [Split]) {
  claim times.has_all(old times)
  claim if agrees_with(club, old times) { agrees_with(club, times) }
  claim if succeeds and row.time is some(time) { times.has(clocking_in(row, row.event, time)) }
  claim if succeeds {
    every split in splits {
      if opening_event(row.event, split.distance) is some(event) {
        times.has(clocking_in(row, event, split.time))
      }
    }
  }

  swimmer = club.swimmers.get(row.swimmer) else fail Refusal.unknown_swimmer(row.swimmer)
  clockings = clockings_in(row, splits)
  for race in swimmer.races {
    if not race.is_disqualified and clockings.first_where(one => one.fits(race)) is some(found) {
      fail Dispute.disputed_time(found)
    }
  }

  times.extend(clockings)
}
