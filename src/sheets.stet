// Reads a club from the CSV sheets that a coach keeps.
import csv
import time { Date }
import ./club { Club, Refusal }
import ./conversions { Conversion }
import ./csv_rows { for_each_row }
import ./disqualifications {
  Disqualifications, compare_times, compare_untimed, heeds_times, heeds_untimed, time_key,
  untimed_key,
}
import ./meets { Category }
import ./races { Race, opening_event }
import ./result_rows { BadRow, Name, ResultRow }

data SwimmerRow { name: Name, born: Date, category: Category }
SwimmerRow is csv.Csv

pub spec fn has_no_races(club: Club) -> Bool {
  every _, swimmer in club.swimmers { swimmer.races.is_empty() }
}

pub fn add_swimmers(edit club: Club, sheet: Str) {
  claim if has_no_races(old club) { has_no_races(club) }

  for_each_row<SwimmerRow>(
    sheet,
    :allow_line_breaks,
    row => club.add_swimmer(row.name, row.born, row.category),
  )
}

pub fn add_conversions(edit club: Club, sheet: Str) {
  claim identical(club.swimmers, old club.swimmers)

  for_each_row<Conversion>(sheet, :allow_line_breaks, row => club.add_conversion(row))
}

// Pass the same `known` for all of a club's sheets, so that a result in one can't stand against a
// disqualification in another.
pub fn add_results(edit club: Club, edit known: Disqualifications, sheet: Str) {
  // A disqualification, from this sheet or an earlier one, is kept and heeded.
  claim known.untimed.has_all(old known.untimed) and known.times.has_all(old known.times)
  claim if heeds_untimed(old club, old known.untimed) { heeds_untimed(club, known.untimed) }
  claim if heeds_times(old club, old known.times) { heeds_times(club, known.times) }

  for_each_row<ResultRow>(sheet, :refuse_line_breaks, row => add_result(edit club, edit known, row))
}

fn add_result(edit club: Club, edit known: Disqualifications, row: ResultRow) {
  // A disqualification is never forgotten, and no result stands against it.
  claim known.untimed.has_all(old known.untimed) and known.times.has_all(old known.times)
  claim if succeeds and row.time is none { known.untimed.has(untimed_key(row)) }
  claim if heeds_untimed(old club, old known.untimed) { heeds_untimed(club, known.untimed) }
  claim if heeds_times(old club, old known.times) { heeds_times(club, known.times) }

  // That goes for the splits of a row with no time too, though they're in none of the club's races.
  claim if succeeds and row.time is none {
    every split in row.readable_splits() {
      if opening_event(row.event, split.distance) is some(event) {
        known.times.has(time_key(row, event, split.time))
      }
    }
  }

  // No result or split that's recorded is faster than 0.30 seconds for each metre or yard.
  claim if succeeds and row.time is not none {
    club.swimmers.get(row.swimmer) is some(swimmer)
      and swimmer.races.last() is some(race)
      and race.time.hundredths >= 30 * race.event.distance
      and every split in race.official_splits { split.time.hundredths >= 30 * split.distance }
  }

  // The order of these checks decides which of a row's mistakes is reported.
  if row.time is none and not row.is_disqualified() { fail BadRow.no_time }
  at_stake = races_at_stake(club, row)
  compare_untimed(edit known.untimed, row, at_stake)
  splits = row.checked_splits()
  compare_times(edit known.times, row, splits, at_stake)
  if row.time is some(time) { _ = club.record(row.swimmer, row.race(time, splits)) }
}

// The races that a row could overturn: its swimmer's so far if it's disqualified, and else none.
fn races_at_stake(club: Club, row: ResultRow) -> [Race] {
  from club

  if not row.is_disqualified() { return [] }
  if club.swimmers.get(row.swimmer) is some(swimmer) { return swimmer.races }

  // An unknown swimmer is left for `Club.record` to refuse, unless there's no race to record.
  if row.time is none { fail Refusal.unknown_swimmer(row.swimmer) }
  []
}
