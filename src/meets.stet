// A meet and its standards. Its parts have which times it accepts, and the reading of its file.
import json { Json }
import time { Date }
import ./conversions { PoolTime }
import ./events { Course, Distance, Event, are_paired }
import ./swim_time { SwimTime, fastest_pace }
import ./races { Swim }

part objections, meet_files

pub type Category = female | male
pub type Age = Int where it >= 0

// Age in whole years, or none before birth. Someone who was born on 29 February has their birthday
// on 1 March in other years.
pub fn age_on(born: Date, day: Date) -> Age? {
  spec had_birthday = day.month > born.month or (day.month == born.month and day.day >= born.day)

  claim (result is none) == (day < born)
  claim if result is some(age) {
    age == day.year - born.year - if had_birthday { 0 } else { 1 }
  }

  if day < born { none } else { born.months_until(day) / 12 }
}

// One event on a meet's programme. Whatever is left out sets no limit.
pub data Standard {
  event: Event,
  category: Category? = none,
  min_age: Age = 0,
  max_age: Age? = none,
  qualifying: SwimTime? = none,    // An entry time has to be this or faster.
  upper: SwimTime? = none,         // Anyone who has been faster than this is barred.
  other_pools: List<Limits> = [],  // In the meet's order of preference.
}
  where max_age is not some(oldest) or min_age <= oldest, "min_age is above max_age",
    not is_upper_slower(upper, qualifying), "upper is slower than qualifying"

// No time could be both fast enough and slow enough. It's false if either limit is missing.
fn is_upper_slower(upper: SwimTime?, qualifying: SwimTime?) -> Bool {
  upper is some(fastest) and qualifying is some(slowest) and slowest.beats(fastest)
}

pub fn Standard.is_for(self, category: Category, age: Age) -> Bool {
  spec is_too_old = @max_age is some(oldest) and age > oldest
  spec is_for_others = @category is some(only) and only != category

  claim result == not (age < @min_age or is_too_old or is_for_others)

  (@category else category) == category and @min_age <= age <= (@max_age else age)
}

// A standard's limits for times that are swum in one length of pool.
pub data Limits { course: Course, qualifying: SwimTime? = none, upper: SwimTime? = none }

// One shape for a standard's own limits and those that it lists. Its own have no course, since
// that's up to the meet, and standards are compared even if the meet's course can't be read.
data AnyLimits { listed_course: Course?, qualifying: SwimTime?, upper: SwimTime? }

fn Limits.as_listed(self) -> AnyLimits {
  AnyLimits { listed_course: @course, qualifying: @qualifying, upper: @upper }
}

// The first of a standard's limits that pass the test: its own, and then those that it lists.
fn Standard.find_limits(self, passes: fn(AnyLimits) -> Bool) -> AnyLimits? {
  own = AnyLimits { listed_course: none, qualifying: @qualifying, upper: @upper }
  if passes(own) { return own }
  listed = try @other_pools.first_where(limits => passes(limits.as_listed()))
  listed.as_listed()
}

// The event that a standard's limits in this length of pool are for.
pub fn Standard.event_in(self, course: Course, meet_course: Course) -> Event {
  claim are_paired(@event, meet_course, result, course)
    or (result == @event
      and every other: Event { not are_paired(@event, meet_course, other, course) })

  @event.paired(meet_course, course) else @event
}

// The limits for a time that counts in this length of pool, which is the meet's or a listed one.
internal fn Standard.limits_in(self, course: Course) -> Limits {
  claim result.course == course
  claim if any limits in @other_pools { limits.course == course } {
    @other_pools.has(result)
  } else {
    (result.qualifying, result.upper) == (@qualifying, @upper)
  }

  listed = @other_pools.first_where(limits => limits.course == course)
  listed else Limits { course, qualifying: @qualifying, upper: @upper }
}

// A pool's place in the order of preference: 0 for the meet's own, and from 1 for those listed.
internal fn Standard.rank(self, course: Course) -> Int {
  claim if any limits in @other_pools { limits.course == course } {
    1 <= result <= @other_pools.size and @other_pools[result - 1].course == course
  } else {
    result == 0
  }

  if @other_pools.find_where(limits => limits.course == course) is some(at) { at + 1 } else { 0 }
}

// One of the standard's other pools has limits for this swim's pool and event.
pub spec fn is_listed(swim: Swim, standard: Standard, meet_course: Course) -> Bool {
  any limits in standard.other_pools {
    (swim.race.course, swim.event) == (limits.course, standard.event_in(limits.course, meet_course))
  }
}

internal fn Standard.lists(self, swim: Swim, meet_course: Course) -> Bool {
  claim result == is_listed(swim, self, meet_course)

  course = swim.race.course
  @other_pools.any(limits => limits.course == course)
    and swim.event == @event_in(course, meet_course)
}

// What's wrong with one of a standard's other pools.
type PoolFault = own_course(Course) | repeated(Course) | other_kinds(Course) | upper_slower(Course)

fn PoolFault.reason(self, event: Event) -> LogLine {
  match self {
    :own_course(course) => "the standard for {event} lists {course}, which is the meet's own course"
    :repeated(course) => "the standard for {event} lists {course} twice"
    :other_kinds(course) =>
      "the standard for {event} has to have the same kinds of limit in {course} as it has itself"
    :upper_slower(course) => "upper is slower than qualifying for {event} in {course}"
  }
}

pub spec fn has_sound_pools(standard: Standard, meet_course: Course) -> Bool {
  every at, limits in standard.other_pools {
    limits.course != meet_course
      and (every earlier in 0..at { standard.other_pools[earlier].course != limits.course })
      and (limits.qualifying is none) == (standard.qualifying is none)
      and (limits.upper is none) == (standard.upper is none)
      and if limits.upper is some(fastest) and limits.qualifying is some(slowest) {
        fastest.hundredths <= slowest.hundredths
      }
  }
}

fn Standard.pool_fault(self, meet_course: Course) -> PoolFault? {
  claim (result is none) == has_sound_pools(self, meet_course)

  for at, limits in @other_pools {
    course = limits.course
    if course == meet_course { return :own_course(course) }
    if @other_pools[..at].any(earlier => earlier.course == course) { return :repeated(course) }
    if (limits.qualifying is none, limits.upper is none) != (@qualifying is none, @upper is none) {
      return :other_kinds(course)
    }

    if is_upper_slower(limits.upper, limits.qualifying) { return :upper_slower(course) }
  }

  none
}

// Nobody who is too fast for `slower` in one of its pools is too slow there for `faster`.
pub spec fn is_slower_grade(slower: Standard, faster: Standard) -> Bool {
  opaque
  every course: Course {
    (slower.rank(course) == 0) == (faster.rank(course) == 0)
      and slower.limits_in(course).upper is some(upper)
      and faster.limits_in(course).qualifying is some(limit)
      and limit.hundredths <= upper.hundredths
  }
}

// Both are for the same race, so a swimmer could be let in by one and barred by the other.
fn Standard.repeats(self, other: Standard) -> Bool {
  @event == other.event
    and (@category, @min_age, @max_age) == (other.category, other.min_age, other.max_age)
    and not @is_grade_below(other)
    and not other.is_grade_below(self)
}

// As at an A and B meet, where this is the B. Both list the same pools, and it's the B in each.
fn Standard.is_grade_below(self, other: Standard) -> Bool {
  claim every course: Course {
    if has_sound_pools(self, course) and has_sound_pools(other, course) {
      result == is_slower_grade(self, other)
    }
  }

  exception = @find_limits(ours => other.find_limits(theirs => ours.is_grade_below(theirs)) is none)
  exception is none
    and other.other_pools.all(theirs => @other_pools.any(ours => ours.course == theirs.course))
}

// They're for the same pool, and nobody who is too fast for these is too slow for the others.
fn AnyLimits.is_grade_below(self, other: AnyLimits) -> Bool {
  @listed_course == other.listed_course
    and @upper is some(fastest)
    and other.qualifying is some(slowest)
    and not fastest.beats(slowest)
}

pub data Meet {
  name: Text,
  course: Course,
  age_on: Date,
  // The first and last days on which an entry time may have been swum.
  times_from: Date,
  times_until: Date,
  accepts: Accepts = Accepts {},
  standards: List<Standard>,
}
  where times_from <= times_until, "times_from is after times_until",
    standards.all(standard => standard.pool_fault(course) is none),
    "a standard's other_pools are wrong",
    find_repeat(standards) is none, "two standards are for the same event, category and ages"

// Whether any standard lists the swim's pool and event, whoever that standard is for.
internal fn Meet.lists(self, swim: Swim) -> Bool {
  claim result == any standard in @standards { is_listed(swim, standard, @course) }

  swim.race.course != @course and @standards.any(standard => standard.lists(swim, @course))
}

// The position of the first standard that repeats an earlier one.
fn find_repeat(standards: [Standard]) -> Size? {
  claim (result is none) == every later in 0..standards.size {
    every earlier in 0..later { not standards[later].repeats(standards[earlier]) }
  }

  for at, standard in standards {
    if standards[..at].any(earlier => standard.repeats(earlier)) { return at }
  }

  none
}

// Meet's rule, for any two of its standards, wherever they are on the programme.
pub proof fn has_no_repeats(meet: Meet) {
  claim every one in meet.standards {
    every other in meet.standards {
      if (one.event, one.category) == (other.event, other.category)
          and (one.min_age, one.max_age) == (other.min_age, other.max_age) {
        one == other or is_slower_grade(one, other) or is_slower_grade(other, one)
      }
    }
  }
}
