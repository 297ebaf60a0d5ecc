// The rule across a club's rows of results: no result may stand against a disqualified row. Here a
// result is a row that isn't disqualified. The rule has two halves, each with its own key:
//
// - Untimed rows. A disqualified row with no time could be about any result with its UntimedKey.
// - Times. A disqualified row's time, and each of its splits, is about any result with its TimeKey.
import time { Date }
import ./club { Club }
import ./events { Course, Event }
import ./races { Race, RelayLeg, Split, Swim, opening_event, was_timed }
import ./result_rows { ResultRow }
import ./swim_time { SwimTime }

// What the rule is for: nobody could be entered on a result that's also the time or a split of a
// disqualified race. It follows from `heeds_times`.
pub spec fn has_no_overturned_result(club: Club) -> Bool {
  every _, swimmer in club.swimmers {
    every overturned in swimmer.races {
      every race in swimmer.races {
        if overturned.is_disqualified
            and (race.date, race.course) == (overturned.date, overturned.course)
            and was_timed(Swim { race: overturned, event: race.event, time: race.time }) {
          race.is_disqualified
        }
      }
    }
  }
}

// What the disqualified rows have said so far.
pub data Disqualifications {
  untimed: Set<UntimedKey> = Set(),  // A Club doesn't hold the rows that had no time.
  times: Set<TimeKey> = Set(),       // Finishing times and splits.
}

// A result and a disqualified row have the same key.
pub type Dispute = untimed(UntimedKey) | time(TimeKey)

pub Dispute is Shown {
  fn text(self) -> Text {
    match self {
      // In this message alone, "legal" means no more than that a row isn't disqualified.
      :untimed(key) => "{key.swimmer}'s {key.event} at {key.meet} on {key.date} "
        + "has both a legal result and a disqualified row with no time: mark the result itself, or "
        + "name heats and finals as different meets"
      :time(key) => "{key.swimmer}'s {key.event} of {key.time} on {key.date} is both "
        + "a result and a disqualified row's time or split: mark both rows alike, or if they're "
        + "different races, blank that disqualified time or split and name the meets differently"
    }
  }
}

// The first half: untimed rows.

// What tells a row's race from others when it has no time. A heat and its final have the same one.
pub data UntimedKey {
  swimmer: Text,
  date: Date,
  meet: Text,
  course: Course,
  event: Event,
  relay_leg: RelayLeg?,
}

pub fn untimed_key(row: ResultRow) -> UntimedKey {
  UntimedKey {
    swimmer: row.swimmer,
    date: row.date,
    meet: row.meet,
    course: row.course,
    event: row.event,
    relay_leg: row.relay_leg,
  }
}

fn UntimedKey.fits(self, race: Race) -> Bool {
  @event == race.event
    and @date == race.date
    and @course == race.course
    and @relay_leg == race.relay_leg
    and @meet == race.meet
}

// The club has no result that one of these untimed rows could be about.
pub spec fn heeds_untimed(club: Club, untimed: Set<UntimedKey>) -> Bool {
  every key in untimed {
    club.swimmers.get(key.swimmer) is some(swimmer) and every race in swimmer.races {
      if key.fits(race) { race.is_disqualified }
    }
  }
}

// Refuses a row that's in dispute with an earlier one, and keeps an untimed row for those that
// follow. If the row is disqualified, `at_stake` has to be its swimmer's races so far.
pub fn compare_untimed(edit untimed: Set<UntimedKey>, row: ResultRow, at_stake: [Race]) {
  if row.time is none {
    key = untimed_key(row)
    if at_stake.any(race => not race.is_disqualified and key.fits(race)) {
      fail Dispute.untimed(key)
    }

    untimed.add(key)
  } else if not row.is_disqualified() and untimed.has(untimed_key(row)) {
    fail Dispute.untimed(untimed_key(row))
  }
}

// The second half: times.

// What tells one time from another. The meet and the leg are left out, since two people may write
// those differently for one swim.
pub data TimeKey { swimmer: Text, date: Date, course: Course, event: Event, time: SwimTime }

pub fn time_key(row: ResultRow, event: Event, time: SwimTime) -> TimeKey {
  TimeKey { swimmer: row.swimmer, date: row.date, course: row.course, event, time }
}

// The row's finishing time, if it has one, and each of these splits that's a swim of some event.
fn time_keys(row: ResultRow, splits: [Split]) -> List<TimeKey> {
  var keys = splits.filter_map(split => {
    // With no finishing time to check it against, a split may be for the whole distance.
    is_whole = split.distance == row.event.distance
    event = if is_whole { row.event } else { try opening_event(row.event, split.distance) }
    time_key(row, event, split.time)
  })

  if row.time is some(time) { keys.push(time_key(row, row.event, time)) }
  keys
}

fn TimeKey.fits(self, race: Race) -> Bool {
  @time == race.time and @date == race.date and @event == race.event and @course == race.course
}

spec fn time_key_in(name: Text, race: Race, event: Event, time: SwimTime) -> TimeKey {
  TimeKey { swimmer: name, date: race.date, course: race.course, event, time }
}

// These times include every swim in the club's disqualified races, and none of its results.
pub spec fn heeds_times(club: Club, times: Set<TimeKey>) -> Bool {
  every name, swimmer in club.swimmers {
    every race in swimmer.races {
      times.has(time_key_in(name, race, race.event, race.time)) == race.is_disqualified
        and every split in race.official_splits {
          if race.is_disqualified and opening_event(race.event, split.distance) is some(event) {
            times.has(time_key_in(name, race, event, split.time))
          }
        }
    }
  }
}

// Refuses a row that's in dispute with an earlier one, and keeps a disqualified row's times for
// those that follow. `at_stake` is as for `compare_untimed`.
pub fn compare_times(edit times: Set<TimeKey>, row: ResultRow, splits: [Split], at_stake: [Race]) {
  claim times.has_all(old times)
  claim every club: Club {
    has_all_at_stake = not row.is_disqualified()
      or club.swimmers.get(row.swimmer) is not some(swimmer)
      or swimmer.races == at_stake
    if has_all_at_stake and heeds_times(club, old times) { heeds_times(club, times) }
  }

  // The row's time is kept if it's disqualified, and is no disqualified time otherwise.
  claim if succeeds and row.time is some(time) {
    times.has(time_key(row, row.event, time)) == row.is_disqualified()
  }

  claim if succeeds and row.is_disqualified() {
    every split in splits {
      if opening_event(row.event, split.distance) is some(event) {
        times.has(time_key(row, event, split.time))
      }
    }
  }

  if row.is_disqualified() {
    keys = time_keys(row, splits)
    for race in at_stake {
      // Every key has the row's date, so testing that first is only for speed.
      if race.is_disqualified or race.date != row.date { continue }
      if keys.first_where(key => key.fits(race)) is some(found) { fail Dispute.time(found) }
    }

    times.extend(keys)
  } else if row.time is some(time) and times.has(time_key(row, row.event, time)) {
    fail Dispute.time(time_key(row, row.event, time))
  }
}
