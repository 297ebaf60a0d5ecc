// One row of a results sheet, and the checks that need no other row.
import csv
import time { Date }
import ./events { Course, Distance, Event }
import ./races { Race, RelayLeg, Split }
import ./swim_time { SwimTime, fastest_pace }

pub type Name = Text where not it.is_empty(), "can't be blank"

// Meets seldom publish a disqualified time, so such a row needn't have one.
pub data ResultRow {
  swimmer: Name,
  date: Date,
  meet: Name,
  course: Course,
  event: Event,
  time: SwimTime?,
  relay_leg: RelayLeg?,
  official_splits: Text,
  disqualified: Bool?,
}

ResultRow is csv.Csv

pub type BadRow = no_time | bad_split(Text) | too_fast(SwimTime, Distance)

pub BadRow is Shown {
  fn text(self) -> Text {
    match self {
      :no_time => "a race needs a time unless it's disqualified"
      :bad_split(word) => "\"{word}\" isn't a split such as 50=31.20"
      :too_fast(time, distance) =>
        "{time} is under {fastest_pace} seconds for each of its {distance} metres or yards"
    }
  }
}

pub fn ResultRow.is_disqualified(self) -> Bool { @disqualified == true }

// The row's splits, once they and its time have been held to the limit on pace. A row with no time
// records no race, so it may have splits that can't be read, and those are left out.
pub fn ResultRow.checked_splits(self) -> List<Split> {
  claim if succeeds and @time is none { result == @readable_splits() }
  claim if succeeds and @time is some(time) { time.hundredths >= 30 * @event.distance }
  claim if succeeds {
    every split in result { split.time.hundredths >= 30 * split.distance }
  }

  splits = if @time is none { @readable_splits() } else { @all_splits() }
  if @time is some(time) { check_pace(time, @event.distance) }
  check_splits(splits)
  splits
}

pub fn ResultRow.readable_splits(self) -> List<Split> {
  @official_splits.words().filter_map(word => read_split(word))
}

fn ResultRow.all_splits(self) -> List<Split> {
  @official_splits.words().map(word => { read_split(word) else fail BadRow.bad_split(word) })
}

fn read_split(word: Str) -> Split? {
  (distance, some(time)) = word.cut('=') else return none
  Split { distance: try events.read_distance(distance), time: try SwimTime.read(time) }
}

fn check_pace(time: SwimTime, distance: Distance) {
  if time.is_too_fast_for(distance) { fail BadRow.too_fast(time, distance) }
}

fn check_splits(splits: [Split]) {
  claim succeeds == every split in splits { split.time.hundredths >= 30 * split.distance }

  for split in splits { check_pace(split.time, split.distance) }
}

pub fn ResultRow.race(self, time: SwimTime, take official_splits: List<Split>) -> Race {
  Race {
    date: @date,
    meet: @meet,
    course: @course,
    event: @event,
    time,
    relay_leg: @relay_leg,
    official_splits,
    is_disqualified: @is_disqualified(),
  }
}
