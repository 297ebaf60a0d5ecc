// Whether a swimmer's times let them enter an event.
import ./conversions { PoolTime }
import ./events { Event }
import ./meets { Meet, Objection, Standard, is_usable, is_usable_once_converted }
import ./races { Swim, counts }
import ./swim_time { SwimTime }

pub type Verdict =
  | open(entry_time: PoolTime?)  // It can only be none if the event has no qualifying time.
  | too_slow(best: PoolTime, improvement: SwimTime)
  | no_time  // The event has a qualifying time, and the swimmer has no usable time at all.
  | barred(fastest: PoolTime)
  | undecided(unconverted: Swim)  // This swim can't be compared with the upper standard.

// It's no slower. Of equal times, one that needed no conversion is better, and then the more
// recent.
pub spec fn is_as_good(one: PoolTime, other: PoolTime) -> Bool {
  if one.time != other.time { return one.time.hundredths < other.time.hundredths }
  if (one.conversion is none) != (other.conversion is none) { return one.conversion is none }
  one.swim.race.date >= other.swim.race.date
}

// No time for the event that the meet accepts is better than `best`, which is one of them. If
// `best` is none, there aren't any.
pub spec fn is_usable_best(best: PoolTime?, times: [PoolTime], event: Event, meet: Meet) -> Bool {
  (best is not some(found)
      or (times.has(found) and found.event == event and is_usable(found, meet)))
    and every other in times {
      if other.event == event and is_usable(other, meet) {
        best is some(found) and is_as_good(found, other)
      }
    }
}

pub spec fn bars(found: PoolTime, standard: Standard) -> Bool {
  found.event == standard.event
    and counts(found.swim.race)
    and standard.upper is some(upper)
    and found.time.hundredths < upper.hundredths
}

// The time is as fast as the standard asks, whether or not the meet accepts it.
pub spec fn is_fast_enough(found: PoolTime, standard: Standard) -> Bool {
  found.event == standard.event
    and standard.qualifying is some(limit)
    and found.time.hundredths <= limit.hundredths
}

// The swim would bar a novice if it converted to a time that's fast enough.
pub spec fn could_bar(swim: Swim, standard: Standard) -> Bool {
  counts(swim.race) and standard.upper is not none
}

// The fastest time for an event that the meet accepts.
pub fn usable_best(times: [PoolTime], event: Event, meet: Meet) -> PoolTime? {
  claim is_usable_best(result, times, event, meet)

  fastest(times.filter(time => time.event == event and meet.objection_to(time) is none))
}

// The fastest time for an event from a legal race, however old it is and whoever would accept it.
fn lifetime_best(times: [PoolTime], event: Event) -> PoolTime? {
  fastest(times.filter(time => time.event == event and time.swim.race.is_legal()))
}

// Of equal times, one that needed no conversion is preferred, and then the most recent.
fn fastest(times: [PoolTime]) -> PoolTime? {
  claim (result is none) == times.is_empty()
  claim if result is some(found) {
    times.has(found) and every other in times { is_as_good(found, other) }
  }

  times.min_by(found => {
    (found.time.hundredths, found.conversion is not none, -found.swim.race.date.day_number())
  })
}

// `times` are all of one swimmer's times in the meet's length of pool, and `unconverted` are the
// swims of theirs, of this event or its paired distance, that give no time there for this event.
pub fn judge(standard: Standard, meet: Meet, times: [PoolTime], unconverted: [Swim]) -> Verdict {
  claim (result is :barred(_)) == any found in times { bars(found, standard) }
  claim if result is :barred(found) { times.has(found) and bars(found, standard) }
  claim if result is not :barred(_) {
    (result is :undecided(_)) == any swim in unconverted { could_bar(swim, standard) }
  }

  claim if result is :undecided(swim) { unconverted.has(swim) and could_bar(swim, standard) }

  claim if result is :open(best) {
    is_usable_best(best, times, standard.event, meet)
      and if standard.qualifying is some(limit) {
        best is some(found) and found.time.hundredths <= limit.hundredths
      }
  }

  claim if result is :too_slow(best, improvement) {
    is_usable_best(best, times, standard.event, meet)
      and standard.qualifying is some(limit)
      and best.time.hundredths - improvement.hundredths == limit.hundredths
  }

  claim if result is :no_time {
    is_usable_best(none, times, standard.event, meet) and standard.qualifying is not none
  }

  event = standard.event
  if standard.upper is some(upper) {
    if lifetime_best(times, event) is some(found) and found.time.beats(upper) {
      return :barred(found)
    }

    doubtful = unconverted.first_where(swim => swim.race.is_legal())
    if doubtful is some(swim) { return :undecided(swim) }
  }

  usable = usable_best(times, event, meet)
  qualifying = standard.qualifying else return :open(usable)
  best = usable else return :no_time
  if best.time.behind(qualifying) is some(gap) { :too_slow(best, gap) } else { :open(best) }
}

// A time that's fast enough to qualify, but that the meet won't take.
pub data Unusable { time: PoolTime, objection: Objection }

// Explains a missed entry to a swimmer who remembers making the time. It's none for any other
// verdict, or if they've never been fast enough.
pub fn Verdict.passed_over(self, standard: Standard, meet: Meet, times: [PoolTime]) -> Unusable? {
  // If they've been fast enough, there's a reason unless such a time can be used.
  claim if result is none and self is :too_slow(_, _) | :no_time {
    every found in times {
      if is_fast_enough(found, standard) {
        any usable in times { is_fast_enough(usable, standard) and is_usable(usable, meet) }
      }
    }
  }

  if self is not :too_slow(_, _) | :no_time { return none }
  found = try fastest(times.filter(time => time.event == standard.event))
  if (try standard.qualifying).beats(found.time) { return none }
  Unusable { time: found, objection: try meet.objection_to(found) }
}

// It's more recent, or it's from the same day and no slower.
pub spec fn is_as_fresh(one: Swim, other: Swim) -> Bool {
  if one.race.date != other.race.date { return one.race.date > other.race.date }
  one.time.hundredths <= other.time.hundredths
}

// Points out a swim that only the lack of a conversion keeps from being an entry time, however slow
// it is. `unconverted` is as for `judge`. It's none unless the entry was missed for want of a time.
pub fn Verdict.awaiting_conversion(self, meet: Meet, unconverted: [Swim]) -> Swim? {
  spec is_missed = self is :too_slow(_, _) | :no_time

  claim (result is not none)
    == (is_missed and any swim in unconverted { is_usable_once_converted(swim, meet) })
  claim if result is some(named) {
    unconverted.has(named) and is_usable_once_converted(named, meet) and every swim in unconverted {
      if is_usable_once_converted(swim, meet) { is_as_fresh(named, swim) }
    }
  }

  if self is not :too_slow(_, _) | :no_time { return none }
  acceptable = unconverted.filter(swim => meet.would_accept_converted(swim))
  acceptable.min_by(swim => (-swim.race.date.day_number(), swim.time.hundredths))
}
