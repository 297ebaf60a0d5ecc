// A meet's standards, and which times it accepts.
import json { Json }
import time { Date }
import ./conversions { PoolTime }
import ./events { Course, Distance, Event, are_paired }
import ./swim_time { SwimTime, fastest_pace }
import ./races { Swim }

pub type Category = female | male
pub type Age = Int where it >= 0

// One event on a meet's programme. Whatever is left out sets no limit.
pub data Standard {
  event: Event,
  category: Category? = none,
  min_age: Age = 0,
  max_age: Age? = none,
  qualifying: SwimTime? = none,    // An entry time has to be this or faster.
  upper: SwimTime? = none,         // Anyone who has been faster than this is barred.
  other_pools: List<Limits> = [],  // In the meet's order of preference.
}
  where max_age is not some(oldest) or min_age <= oldest, "min_age is above max_age",
    not is_upper_slower(upper, qualifying), "upper is slower than qualifying"

// No time could be both fast enough and slow enough. It's false if either limit is missing.
fn is_upper_slower(upper: SwimTime?, qualifying: SwimTime?) -> Bool {
  upper is some(fastest) and qualifying is some(slowest) and slowest.beats(fastest)
}

// A standard's limits for times that are swum in one length of pool.
pub data Limits { course: Course, qualifying: SwimTime? = none, upper: SwimTime? = none }

// One shape for a standard's own limits and those that it lists. Its own have no course, since
// that's up to the meet, and standards are compared even if the meet's course can't be read.
data AnyLimits { listed_course: Course?, qualifying: SwimTime?, upper: SwimTime? }

fn Limits.as_listed(self) -> AnyLimits {
  AnyLimits { listed_course: @course, qualifying: @qualifying, upper: @upper }
}

// The first of a standard's limits that pass the test: its own, and then those that it lists.
fn Standard.find_limits(self, passes: fn(AnyLimits) -> Bool) -> AnyLimits? {
  own = AnyLimits { listed_course: none, qualifying: @qualifying, upper: @upper }
  if passes(own) { return own }
  listed = try @other_pools.first_where(limits => passes(limits.as_listed()))
  listed.as_listed()
}

// The event that a standard's limits in this length of pool are for.
pub fn Standard.event_in(self, course: Course, meet_course: Course) -> Event {
  claim are_paired(@event, meet_course, result, course)
    or (result == @event
      and every other: Event { not are_paired(@event, meet_course, other, course) })

  @event.paired(meet_course, course) else @event
}

// The limits for a time that counts in this length of pool, which is the meet's or a listed one.
internal fn Standard.limits_in(self, course: Course) -> Limits {
  claim result.course == course
  claim if any pool in @other_pools { pool.course == course } {
    @other_pools.has(result)
  } else {
    (result.qualifying, result.upper) == (@qualifying, @upper)
  }

  listed = @other_pools.first_where(pool => pool.course == course)
  listed else Limits { course, qualifying: @qualifying, upper: @upper }
}

// A pool's place in the order of preference: 0 for the meet's own, and from 1 for those listed.
internal fn Standard.rank(self, course: Course) -> Int {
  claim if any pool in @other_pools { pool.course == course } {
    1 <= result <= @other_pools.size and @other_pools[result - 1].course == course
  } else {
    result == 0
  }

  if @other_pools.find_where(pool => pool.course == course) is some(at) { at + 1 } else { 0 }
}

// One of the standard's other pools has limits for this swim's pool and event.
pub spec fn is_listed(swim: Swim, standard: Standard, meet_course: Course) -> Bool {
  any pool in standard.other_pools {
    (swim.race.course, swim.event) == (pool.course, standard.event_in(pool.course, meet_course))
  }
}

internal fn Standard.lists(self, swim: Swim, meet_course: Course) -> Bool {
  claim result == is_listed(swim, self, meet_course)

  course = swim.race.course
  @other_pools.any(pool => pool.course == course) and swim.event == @event_in(course, meet_course)
}

// Which times a meet takes besides those of whole, individual races in its own length of pool.
pub data Accepts { opening_legs: Bool = false, splits: Bool = false, conversions: Bool = false }

pub data Meet {
  name: Text,
  course: Course,
  age_on: Date,
  // The first and last days on which an entry time may have been swum.
  times_from: Date,
  times_until: Date,
  accepts: Accepts = Accepts {},
  standards: List<Standard>,
}
  where times_from <= times_until, "times_from is after times_until",
    standards.all(standard => standard.pool_fault(course) is none),
    "a standard's other_pools are wrong",
    find_repeat(standards) is none, "two standards are for the same event, category and ages"

// Whether any standard lists the swim's pool and event, whoever that standard is for.
internal fn Meet.lists(self, swim: Swim) -> Bool {
  claim result == any standard in @standards { is_listed(swim, standard, @course) }

  swim.race.course != @course and @standards.any(standard => standard.lists(swim, @course))
}

// What's wrong with one of a standard's other pools.
type PoolFault = own_course(Course) | repeated(Course) | other_kinds(Course) | upper_slower(Course)

fn PoolFault.reason(self, event: Event) -> LogLine {
  match self {
    :own_course(course) => "the standard for {event} lists {course}, which is the meet's own course"
    :repeated(course) => "the standard for {event} lists {course} twice"
    :other_kinds(course) =>
      "the standard for {event} has to have the same kinds of limit in {course} as it has itself"
    :upper_slower(course) => "upper is slower than qualifying for {event} in {course}"
  }
}

pub spec fn has_sound_pools(standard: Standard, meet_course: Course) -> Bool {
  every at, pool in standard.other_pools {
    pool.course != meet_course
      and (every earlier in 0..at { standard.other_pools[earlier].course != pool.course })
      and (pool.qualifying is none) == (standard.qualifying is none)
      and (pool.upper is none) == (standard.upper is none)
      and if pool.upper is some(fastest) and pool.qualifying is some(slowest) {
        fastest.hundredths <= slowest.hundredths
      }
  }
}

fn Standard.pool_fault(self, meet_course: Course) -> PoolFault? {
  claim (result is none) == has_sound_pools(self, meet_course)

  for at, pool in @other_pools {
    course = pool.course
    if course == meet_course { return :own_course(course) }
    if @other_pools[..at].any(earlier => earlier.course == course) { return :repeated(course) }
    if (pool.qualifying is none, pool.upper is none) != (@qualifying is none, @upper is none) {
      return :other_kinds(course)
    }

    if is_upper_slower(pool.upper, pool.qualifying) { return :upper_slower(course) }
  }

  none
}

// The position of the first standard that repeats an earlier one.
fn find_repeat(standards: [Standard]) -> Size? {
  claim (result is none) == every later in 0..standards.size {
    every earlier in 0..later { not standards[later].repeats(standards[earlier]) }
  }

  for at, standard in standards {
    if standards[..at].any(earlier => standard.repeats(earlier)) { return at }
  }

  none
}

// Nobody who is too fast for `slower` in one of its pools is too slow there for `faster`.
pub spec fn is_slower_grade(slower: Standard, faster: Standard) -> Bool {
  opaque
  every course: Course {
    (slower.rank(course) == 0) == (faster.rank(course) == 0)
      and slower.limits_in(course).upper is some(upper)
      and faster.limits_in(course).qualifying is some(limit)
      and limit.hundredths <= upper.hundredths
  }
}

// Meet's rule, for any two of its standards, wherever they are on the programme.
pub proof fn has_no_repeats(meet: Meet) {
  claim every one in meet.standards {
    every other in meet.standards {
      if (one.event, one.category) == (other.event, other.category)
          and (one.min_age, one.max_age) == (other.min_age, other.max_age) {
        one == other or is_slower_grade(one, other) or is_slower_grade(other, one)
      }
    }
  }
}

// Both are for the same race, so a swimmer could be let in by one and barred by the other.
fn Standard.repeats(self, other: Standard) -> Bool {
  @event == other.event
    and (@category, @min_age, @max_age) == (other.category, other.min_age, other.max_age)
    and not @is_grade_below(other)
    and not other.is_grade_below(self)
}

// As at an A and B meet, where this is the B. Both list the same pools, and it's the B in each.
fn Standard.is_grade_below(self, other: Standard) -> Bool {
  claim every course: Course {
    if has_sound_pools(self, course) and has_sound_pools(other, course) {
      result == is_slower_grade(self, other)
    }
  }

  exception = @find_limits(ours => other.find_limits(theirs => ours.is_grade_below(theirs)) is none)
  exception is none
    and other.other_pools.all(theirs => @other_pools.any(ours => ours.course == theirs.course))
}

// They're for the same pool, and nobody who is too fast for these is too slow for the others.
fn AnyLimits.is_grade_below(self, other: AnyLimits) -> Bool {
  @listed_course == other.listed_course
    and @upper is some(fastest)
    and other.qualifying is some(slowest)
    and not fastest.beats(slowest)
}

Standard is Json
pub Meet is Json

// An unknown name is refused, so that a misspelled limit can't open an event to everyone.
pub fn Meet.from_json(text: Str) -> Meet fails json.Error {
  // No limit is faster than 0.30 seconds for each metre or yard.
  claim if succeeds {
    every standard in result.standards {
      is_believable(standard.qualifying, standard.event)
        and is_believable(standard.upper, standard.event)
        and every pool in standard.other_pools {
          swum = standard.event_in(pool.course, result.course)
          is_believable(pool.qualifying, swum) and is_believable(pool.upper, swum)
        }
    }
  }

  meet = json.decode_strict<Meet>(text) catch e { fail explain_standards(text) else e }
  for at, standard in meet.standards {
    if standard.pace_fault(meet.course) is some(reason) { fail bad_standard(at, reason) }
  }

  meet
}

spec fn is_believable(limit: SwimTime?, event: Event) -> Bool {
  limit is not some(time) or time.hundredths >= 30 * event.distance
}

// Meet's own rules refuse a wrong pool and a repeated standard, but their messages can't name the
// event.
fn explain_standards(text: Str) -> json.Error? {
  meet = json.parse(text) catch _ { return none }
  standards = meet.at("standards").decode_strict<List<Standard>>() catch _ { return none }
  if Course.read(meet.at("course").as_text() else "") is some(course) {
    for at, standard in standards {
      if standard.pool_fault(course) is some(fault) {
        return bad_standard(at, fault.reason(standard.event))
      }
    }
  }

  at = try find_repeat(standards)
  event = standards[at].event
  repeat: LogLine = "there are two standards for {event} with the same category and ages"
  if standards.any(standard => standard.event == event and not standard.other_pools.is_empty()) {
    return bad_standard(at, "{repeat}, and they aren't grades in every pool that either lists")
  }

  bad_standard(at, "{repeat}, and they aren't grades")
}

fn bad_standard(at: Int, take reason: LogLine) -> json.Error {
  json.Error { path: "standards[{at}]", reason }.with_logged_path("standards[{at}]")
}

// Says which of a standard's limits nobody could swim, if any.
fn Standard.pace_fault(self, meet_course: Course) -> LogLine? {
  claim if result is none and has_sound_pools(self, meet_course) {
    is_believable(@qualifying, @event)
      and is_believable(@upper, @event)
      and every pool in @other_pools {
        swum = @event_in(pool.course, meet_course)
        is_believable(pool.qualifying, swum) and is_believable(pool.upper, swum)
      }
  }

  limits = try @find_limits(one => one.too_fast_time(@distance_for(one, meet_course)) is not none)
  distance = @distance_for(limits, meet_course)
  limit: LogLine = "the time {try limits.too_fast_time(distance)} for {@event}"
  too_fast: LogLine = "is under {fastest_pace} seconds for each"
  match limits.listed_course {
    none => "{limit} {too_fast} metre or yard"
    some(course) => "{limit} in {course} {too_fast} of its {distance} metres or yards"
  }
}

fn Standard.distance_for(self, limits: AnyLimits, meet_course: Course) -> Distance {
  @event_in(limits.listed_course else meet_course, meet_course).distance
}

// An upper standard is never the slower of the two, so the other needn't be checked.
fn AnyLimits.too_fast_time(self, distance: Distance) -> SwimTime? {
  time = try (@upper else @qualifying)
  if time.is_too_fast_for(distance) { time } else { none }
}

// Why a meet won't take a time.
pub table Objection | reason: Str {
  disqualified      | "disqualified"
  flying_start      | "flying start"
  expired           | "expired"
  too_late          | "after the deadline"
  opening_leg       | "relay legs not accepted"
  split             | "splits not accepted"
  converted         | "conversions not accepted"
}

// Age in whole years, or none before birth. Someone who was born on 29 February has their birthday
// on 1 March in other years.
pub fn age_on(born: Date, day: Date) -> Age? {
  spec had_birthday = day.month > born.month or (day.month == born.month and day.day >= born.day)

  claim (result is none) == (day < born)
  claim if result is some(age) {
    age == day.year - born.year - if had_birthday { 0 } else { 1 }
  }

  if day < born { none } else { born.months_until(day) / 12 }
}

pub fn Standard.is_for(self, category: Category, age: Age) -> Bool {
  spec is_too_old = @max_age is some(oldest) and age > oldest
  spec is_for_others = @category is some(only) and only != category

  claim result == not (age < @min_age or is_too_old or is_for_others)

  (@category else category) == category and @min_age <= age <= (@max_age else age)
}

pub spec fn is_usable(time: PoolTime, meet: Meet) -> Bool {
  race = time.swim.race
  races.counts(race)
    and meet.times_from <= race.date <= meet.times_until
    and (race.relay_leg is none or meet.accepts.opening_legs)
    and (time.swim.event == race.event or meet.accepts.splits)
    and (time.conversion is none or meet.accepts.conversions)
}

// The meet would take this swim from another length of pool, given a conversion for it.
pub spec fn is_usable_once_converted(swim: Swim, meet: Meet) -> Bool {
  race = swim.race
  meet.accepts.conversions
    and races.counts(race)
    and meet.times_from <= race.date <= meet.times_until
    and (race.relay_leg is none or meet.accepts.opening_legs)
    and (swim.event == race.event or meet.accepts.splits)
}

// The objection is true of this time, though others may be too.
pub spec fn applies(objection: Objection, time: PoolTime, meet: Meet) -> Bool {
  race = time.swim.race
  match objection {
    :disqualified => race.is_disqualified
    :flying_start => race.relay_leg is not none and race.relay_leg != 1
    :expired => race.date < meet.times_from
    :too_late => meet.times_until < race.date
    :opening_leg => race.relay_leg == 1 and not meet.accepts.opening_legs
    :split => time.swim.event != race.event and not meet.accepts.splits
    :converted => time.conversion is not none and not meet.accepts.conversions
  }
}

// Returns none if the time can be entered at this meet.
pub fn Meet.objection_to(self, time: PoolTime) -> Objection? {
  claim (result is none) == is_usable(time, self)
  claim if result is some(objection) { applies(objection, time, self) }

  if @objection_to_swim(time.swim) is some(objection) { return objection }
  if time.conversion is not none and not @accepts.conversions { return :converted }
  none
}

pub fn Meet.would_accept_converted(self, swim: Swim) -> Bool {
  claim result == is_usable_once_converted(swim, self)

  @accepts.conversions and @objection_to_swim(swim) is none
}

// Why the meet won't take a swim, whatever its length of pool.
fn Meet.objection_to_swim(self, swim: Swim) -> Objection? {
  race = swim.race
  if race.is_disqualified { return :disqualified }
  if race.has_flying_start() { return :flying_start }
  if race.date < @times_from { return :expired }
  if race.date > @times_until { return :too_late }
  if race.relay_leg is not none and not @accepts.opening_legs { return :opening_leg }
  if swim.is_split() and not @accepts.splits { return :split }
  none
}
