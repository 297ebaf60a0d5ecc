// Whether a swimmer's times let them enter an event.
import ./conversions { PoolTime, as_swum, is_as_swum }
import ./events { Course }
import ./meets {
  Limits, Meet, Objection, Standard, has_sound_pools, is_listed, is_usable,
  is_usable_once_converted,
}
import ./races { Swim, is_legal }
import ./swim_time { SwimTime }

// A time's `course` says which pool's limits it was compared with.
pub type Verdict =
  | open(entry_time: PoolTime?)  // It can only be none if the event has no qualifying time.
  | too_slow(best: PoolTime, improvement: SwimTime)
  | no_time  // The event has a qualifying time, and the swimmer has no usable time at all.
  | barred(fastest: PoolTime)
  | undecided(unconverted: Swim)  // This swim can't be compared with the upper standard.

// It's no slower. Of equal times, one that needed no conversion is better, and then the more
// recent.
pub spec fn is_as_good(one: PoolTime, other: PoolTime) -> Bool {
  if one.time != other.time { return one.time.hundredths < other.time.hundredths }
  if (one.conversion is none) != (other.conversion is none) { return one.conversion is none }
  one.swim.race.date >= other.swim.race.date
}

// It's from a pool that the standard prefers, or it's from the same one and as good.
pub spec fn is_preferred(one: PoolTime, other: PoolTime, standard: Standard) -> Bool {
  (rank, other_rank) = (standard.rank(one.course), standard.rank(other.course))
  if rank == other_rank { is_as_good(one, other) } else { rank < other_rank }
}

// No time in this length of pool that the meet accepts is better than `best`, which is one of them.
// If `best` is none, there aren't any.
pub spec fn is_usable_best(best: PoolTime?, times: [PoolTime], course: Course, meet: Meet) -> Bool {
  (best is not some(found)
      or (times.has(found) and found.course == course and is_usable(found, meet)))
    and every other in times {
      if other.course == course and is_usable(other, meet) {
        best is some(found) and is_as_good(found, other)
      }
    }
}

pub spec fn bars(found: PoolTime, standard: Standard) -> Bool {
  is_legal(found.swim.race)
    and standard.limits_in(found.course).upper is some(upper)
    and found.time.hundredths < upper.hundredths
}

// The time is as fast as the standard asks in its pool, whether or not the meet accepts it.
pub spec fn is_fast_enough(found: PoolTime, standard: Standard) -> Bool {
  standard.limits_in(found.course).qualifying is some(limit)
    and found.time.hundredths <= limit.hundredths
}

// The time would do as an entry time.
pub spec fn qualifies(found: PoolTime, standard: Standard, meet: Meet) -> Bool {
  is_usable(found, meet)
    and (standard.limits_in(found.course).qualifying is none or is_fast_enough(found, standard))
}

// Taking this much off the time gives the qualifying time of its pool.
pub spec fn is_short_by(found: PoolTime, gap: SwimTime, standard: Standard) -> Bool {
  standard.limits_in(found.course).qualifying is some(limit)
    and found.time.hundredths - gap.hundredths == limit.hundredths
}

// `other` needs a larger improvement than `gap`, which is what `one` needs, or the same and isn't
// from an earlier pool.
pub spec fn is_as_near(one: PoolTime, gap: SwimTime, other: PoolTime, standard: Standard) -> Bool {
  limit = standard.limits_in(other.course).qualifying else return false
  other_gap = other.time.hundredths - limit.hundredths
  gap.hundredths < other_gap
    or (gap.hundredths == other_gap and standard.rank(one.course) <= standard.rank(other.course))
}

// The standard has limits for the pool that the time counts in.
pub spec fn has_limits(found: PoolTime, standard: Standard, meet: Meet) -> Bool {
  found.course == meet.course
    or any limits in standard.other_pools { limits.course == found.course }
}

// The swim would bar a novice if it converted to a time that's fast enough.
pub spec fn could_bar(swim: Swim, standard: Standard) -> Bool {
  is_legal(swim.race) and standard.upper is not none
}

// Lists the times that a standard judges, from a swimmer's swims and their times in the meet's
// length of pool. A swim of a listed pool's event counts only as it was swum.
pub fn times_for(
  standard: Standard,
  meet_course: Course,
  swims: [Swim],
  in_pool: [PoolTime],
) -> List<PoolTime> {
  claim every found: PoolTime {
    result.has(found)
      == if is_listed(found.swim, standard, meet_course) {
        swims.has(found.swim) and is_as_swum(found)
      } else {
        in_pool.has(found) and found.event == standard.event
      }
  }

  claim every swim in swims {
    if is_listed(swim, standard, meet_course) { result.has(as_swum(swim)) }
  }

  own = in_pool.filter(found => {
    found.event == standard.event and not standard.lists(found.swim, meet_course)
  })

  // This test is only for speed. With no pool listed, going through the swims would add none.
  if standard.other_pools.is_empty() { return own }
  own + swims.filter(swim => standard.lists(swim, meet_course)).map(as_swum)
}

// The fastest of one event's times in a length of pool that the meet accepts.
pub fn usable_best(times: [PoolTime], course: Course, meet: Meet) -> PoolTime? {
  claim is_usable_best(result, times, course, meet)

  usable = times.filter(found => found.course == course and meet.objection_to(found) is none)
  usable.min_by(speed_order)
}

// The fastest time from the first pool, in the standard's order, that has any.
fn preferred(times: [PoolTime], standard: Standard) -> PoolTime? {
  claim (result is none) == times.is_empty()
  claim if result is some(found) {
    times.has(found) and every other in times { is_preferred(found, other, standard) }
  }

  times.min_by(found => (standard.rank(found.course), speed_order(found)))
}

// Of equal times, one that needed no conversion comes first, and then the most recent.
fn speed_order(found: PoolTime) -> (Int, Bool, Int) {
  (found.time.hundredths, found.conversion is not none, -found.swim.race.date.day_number())
}

// A legal swim can bar, however old it is and whoever would accept it.
fn is_barred_by(standard: Standard, found: PoolTime) -> Bool {
  upper = standard.limits_in(found.course).upper else return false
  found.swim.race.is_legal() and found.time.beats(upper)
}

// How much slower a time is than its pool's qualifying time, or none if nothing more is asked.
fn shortfall(standard: Standard, found: PoolTime) -> SwimTime? {
  found.time.behind(try standard.limits_in(found.course).qualifying)
}

// What a swimmer has to take off their best usable time in one length of pool, `best.course`.
pub data Improvement { best: PoolTime, needed: SwimTime }

// It's from the best usable time in its pool, and it's exact.
spec fn is_needed(one: Improvement, standard: Standard, meet: Meet, times: [PoolTime]) -> Bool {
  is_usable_best(one.best, times, one.best.course, meet)
    and is_short_by(one.best, one.needed, standard)
}

// They're in the standard's order, and no pool has two.
pub spec fn are_in_order(listed: [Improvement], standard: Standard) -> Bool {
  every later in 0..listed.size {
    every earlier in 0..later {
      standard.rank(listed[earlier].best.course) < standard.rank(listed[later].best.course)
    }
  }
}

spec fn is_none_qualifying(times: [PoolTime], standard: Standard, meet: Meet) -> Bool {
  every found in times { not qualifies(found, standard, meet) }
}

// Lists one for each pool, in order, whose best usable time is too slow.
fn improvements(standard: Standard, meet: Meet, times: [PoolTime]) -> List<Improvement> {
  claim every one in result { is_needed(one, standard, meet, times) }
  claim if has_sound_pools(standard, meet.course) { are_in_order(result, standard) }
  claim if is_none_qualifying(times, standard, meet) {
    every found in times {
      if is_usable(found, meet) and has_limits(found, standard, meet) {
        any one in result { one.best.course == found.course }
      }
    }
  }

  courses = [meet.course] + standard.other_pools.map(limits => limits.course)

  // No pool is listed twice, so each one's position here is its rank.
  prove if has_sound_pools(standard, meet.course) {
    every at, course in courses { standard.rank(course) == at }
  }

  var listed = List<Improvement>()
  for at, course in courses {
    invariant if has_sound_pools(standard, meet.course) {
      are_in_order(listed, standard) and every one in listed { standard.rank(one.best.course) < at }
    }

    invariant if is_none_qualifying(times, standard, meet) {
      every found in times {
        if is_usable(found, meet) and courses[..at].has(found.course) {
          any one in listed { one.best.course == found.course }
        }
      }
    }

    best = usable_best(times, course, meet) else continue
    listed.push(Improvement { best, needed: shortfall(standard, best) else continue })
  }

  listed
}

// `times` are one swimmer's, from `times_for`. `unconverted` are the swims of theirs, of this event
// or its paired distance, that give none of those times.
pub fn judge(standard: Standard, meet: Meet, times: [PoolTime], unconverted: [Swim]) -> Verdict {
  claim (result is :barred(_)) == any found in times { bars(found, standard) }
  claim if result is :barred(found) {
    times.has(found) and bars(found, standard) and every other in times {
      if bars(other, standard) { is_preferred(found, other, standard) }
    }
  }

  claim if result is not :barred(_) {
    (result is :undecided(_)) == any swim in unconverted { could_bar(swim, standard) }
  }

  claim if result is :undecided(swim) { unconverted.has(swim) and could_bar(swim, standard) }

  claim if result is :open(some(best)) {
    times.has(best) and qualifies(best, standard, meet) and every other in times {
      if qualifies(other, standard, meet) { is_preferred(best, other, standard) }
    }
  }

  claim if result is :open(none) | :too_slow(_, _) | :no_time {
    (result is :open(_)) == (standard.qualifying is none)
      and is_none_qualifying(times, standard, meet)
  }

  claim if result is :too_slow(best, improvement) {
    is_usable_best(best, times, best.course, meet) and is_short_by(best, improvement, standard)
  }

  claim if result is :too_slow(_, _) | :no_time {
    every found in times {
      if is_usable(found, meet) and has_limits(found, standard, meet) {
        result is :too_slow(best, improvement) and is_as_near(best, improvement, found, standard)
      }
    }
  }

  barring = times.filter(found => is_barred_by(standard, found))
  if preferred(barring, standard) is some(found) { return :barred(found) }

  doubtful = unconverted.first_where(swim => swim.race.is_legal())
  if standard.upper is not none and doubtful is some(swim) { return :undecided(swim) }

  qualifying = times.filter(found => {
    meet.objection_to(found) is none and shortfall(standard, found) is none
  })

  entry_time = preferred(qualifying, standard)
  if entry_time is not none or standard.qualifying is none { return :open(entry_time) }

  gaps = improvements(standard, meet, times)
  nearest =
    gaps.min_by(gap => (gap.needed.hundredths, standard.rank(gap.best.course))) else return :no_time
  :too_slow(nearest.best, nearest.needed)
}

// The improvements that would do instead of the verdict's, in the standard's order. There are none
// unless the verdict is an improvement. `times` are as for `judge`.
pub fn Verdict.other_improvements(
  self,
  standard: Standard,
  meet: Meet,
  times: [PoolTime],
) -> List<Improvement> {
  claim every other in result {
    self is :too_slow(best, _)
      and other.best.course != best.course
      and is_needed(other, standard, meet, times)
  }

  claim if has_sound_pools(standard, meet.course) { are_in_order(result, standard) }
  claim if self is :too_slow(best, _) and is_none_qualifying(times, standard, meet) {
    every found in times {
      if is_usable(found, meet) and has_limits(found, standard, meet) {
        found.course == best.course or any other in result { other.best.course == found.course }
      }
    }
  }

  :too_slow(nearest, _) = self else return []
  improvements(standard, meet, times).filter(other => other.best.course != nearest.course)
}

// The limits of the pool that the verdict's time is for, or the standard's own if it has no time.
pub fn Verdict.limits(self, standard: Standard, meet: Meet) -> Limits {
  standard.limits_in(match self {
    :open(some(found)) | :too_slow(found, _) | :barred(found) => found.course
    :open(none) | :no_time | :undecided(_) => meet.course
  })
}

// A time that's fast enough to qualify, but that the meet won't take.
pub data Unusable { time: PoolTime, objection: Objection }

// Explains a missed entry to a swimmer who remembers making the time. It's none for any other
// verdict, or if they've never been fast enough. `times` are as for `judge`.
pub fn Verdict.passed_over(self, standard: Standard, meet: Meet, times: [PoolTime]) -> Unusable? {
  // If they've been fast enough, there's a reason unless such a time can be used.
  claim if result is none and self is :too_slow(_, _) | :no_time {
    every found in times {
      if is_fast_enough(found, standard) {
        any usable in times { qualifies(usable, standard, meet) }
      }
    }
  }

  claim if result is some(unusable) {
    self is :too_slow(_, _) | :no_time
      and times.has(unusable.time)
      and is_fast_enough(unusable.time, standard)
      and meets.applies(unusable.objection, unusable.time, meet)
      and every found in times {
        if is_fast_enough(found, standard) { is_preferred(unusable.time, found, standard) }
      }
  }

  if self is not :too_slow(_, _) | :no_time { return none }
  fast_enough = times.filter(found => {
    standard.limits_in(found.course).qualifying is some(limit) and not limit.beats(found.time)
  })

  found = try preferred(fast_enough, standard)
  Unusable { time: found, objection: try meet.objection_to(found) }
}

// It's more recent, or it's from the same day and no slower.
pub spec fn is_as_fresh(one: Swim, other: Swim) -> Bool {
  if one.race.date != other.race.date { return one.race.date > other.race.date }
  one.time.hundredths <= other.time.hundredths
}

// Points out a swim that only the lack of a conversion keeps from being an entry time, however slow
// it is. `unconverted` is as for `judge`. It's none unless the entry was missed for want of a time.
pub fn Verdict.awaiting_conversion(self, meet: Meet, unconverted: [Swim]) -> Swim? {
  spec is_missed = self is :too_slow(_, _) | :no_time

  claim (result is not none)
    == (is_missed and any swim in unconverted { is_usable_once_converted(swim, meet) })
  claim if result is some(named) {
    unconverted.has(named) and is_usable_once_converted(named, meet) and every swim in unconverted {
      if is_usable_once_converted(swim, meet) { is_as_fresh(named, swim) }
    }
  }

  if self is not :too_slow(_, _) | :no_time { return none }
  acceptable = unconverted.filter(swim => meet.would_accept_converted(swim))
  acceptable.min_by(swim => (-swim.race.date.day_number(), swim.time.hundredths))
}
