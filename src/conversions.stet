// What a swim is worth in a pool of another length.
import csv
import ./events { Course, Event, are_paired }
import ./races { Race, Swim, swims_in, was_timed }
import ./swim_time { SwimTime }

pub type Ratio = Decimal(6)
pub type Factor = Ratio where it > 0
pub type Seconds = Decimal(2)

// Multiplies a time by `factor`, and then adds `offset`. The two distances may differ, as 500
// yards and 400 metres do. A conversion goes one way only, and is never chained with another.
pub data Conversion {
  from_course: Course,
  from_event: Event,
  to_course: Course,
  to_event: Event,
  factor: Factor,
  offset: Seconds = 0,
}

pub Conversion is csv.Csv

// A swim as it counts in one length of pool, `course`. It has no conversion if it was swum there.
pub data PoolTime {
  course: Course,
  event: Event,
  time: SwimTime,
  swim: Swim,
  conversion: Conversion?,
}

pub spec fn is_as_swum(found: PoolTime) -> Bool {
  swim = found.swim
  found.conversion is none
    and (found.course, found.event, found.time) == (swim.race.course, swim.event, swim.time)
}

pub fn as_swum(swim: Swim) -> PoolTime {
  PoolTime { course: swim.race.course, event: swim.event, time: swim.time, swim, conversion: none }
}

// A conversion gave a time of zero or less, or one that's too large to hold.
pub data OutOfRange { conversion: Conversion, time: SwimTime }

pub OutOfRange is Shown {
  fn text(self) -> Text {
    "converting {@time} from {@conversion.route()} doesn't give a possible time"
  }
}

pub fn Conversion.route(self) -> Text { "{@from_event} {@from_course} to {@to_event} {@to_course}" }

pub spec fn share_route(one: Conversion, other: Conversion) -> Bool {
  (one.from_course, one.from_event) == (other.from_course, other.from_event)
    and (one.to_course, one.to_event) == (other.to_course, other.to_event)
}

pub fn Conversion.has_route_of(self, other: Conversion) -> Bool {
  claim result == share_route(self, other)

  self == Conversion { ..other, factor: @factor, offset: @offset }
}

spec fn converts_to(conversion: Conversion, time: SwimTime, converted: SwimTime) -> Bool {
  // In millionths of a hundredth of a second.
  exact = time.hundredths * conversion.factor.units + conversion.offset.units * 1_000_000
  exact <= converted.hundredths * 1_000_000 < exact + 1_000_000
}

// The converted time is above zero, and it fits in an Int both with and without the offset.
spec fn is_in_range(conversion: Conversion, time: SwimTime) -> Bool {
  scaled = time.hundredths * conversion.factor.units
  exact = scaled + conversion.offset.units * 1_000_000
  exact > 0 and max(scaled, exact) <= Int.max_value() * 1_000_000
}

// Rounds up to the next hundredth, so that rounding alone never makes a qualifying time.
pub fn Conversion.apply(self, time: SwimTime) -> SwimTime? {
  claim (result is not none) == is_in_range(self, time)
  claim if result is some(converted) { converts_to(self, time, converted) }

  scaled = try time.hundredths.mul_div(@factor.units, 1_000_000, :ceiling)
  SwimTime.of(try scaled.checked_add(@offset.units))
}

pub fn Conversion.carries(self, swim: Swim, to: Course) -> Bool {
  @from_course == swim.race.course and @from_event == swim.event and @to_course == to
}

// The time was swum in this length of pool, or is what one of the conversions makes of its swim.
spec fn holds_in_pool(found: PoolTime, course: Course, conversions: [Conversion]) -> Bool {
  swim = found.swim
  found.course == course and match found.conversion {
    none => swim.race.course == course and found.event == swim.event and found.time == swim.time
    some(used) => conversions.has(used)
      and swim.race.course != course
      and (used.from_course, used.from_event) == (swim.race.course, swim.event)
      and (used.to_course, used.to_event) == (course, found.event)
      and converts_to(used, swim.time, found.time)
  }
}

// These races really do give this time in this length of pool.
pub spec fn is_earned(
  found: PoolTime,
  races: [Race],
  course: Course,
  conversions: [Conversion],
) -> Bool {
  races.has(found.swim.race) and was_timed(found.swim) and holds_in_pool(found, course, conversions)
}

// The swim is of the event, or of the distance that's paired with it in this length of pool.
spec fn stands_for(swim: Swim, event: Event, course: Course) -> Bool {
  swim.event == event or are_paired(swim.event, swim.race.course, event, course)
}

// The swim stands for the event and is from another length of pool, and no conversion gives it a
// time for the event in this one.
pub spec fn lacks_conversion(
  swim: Swim,
  event: Event,
  course: Course,
  conversions: [Conversion],
) -> Bool {
  stands_for(swim, event, course) and swim.race.course != course and every given in conversions {
    (given.from_course, given.from_event, given.to_course, given.to_event)
      != (swim.race.course, swim.event, course, event)
  }
}

// One of the conversions to this length of pool applies to the swim, and gives no possible time.
spec fn converts_badly(swim: Swim, course: Course, conversions: [Conversion]) -> Bool {
  swim.race.course != course and any given in conversions {
    (given.from_course, given.from_event, given.to_course) == (swim.race.course, swim.event, course)
      and not is_in_range(given, swim.time)
  }
}

pub spec fn has_impossible_time(races: [Race], course: Course, conversions: [Conversion]) -> Bool {
  any swim: Swim {
    races.has(swim.race) and was_timed(swim) and converts_badly(swim, course, conversions)
  }
}

// Lists what a swim counts as in this length of pool, which may be nothing.
fn swim_in_pool(swim: Swim, course: Course, conversions: [Conversion]) -> List<PoolTime> {
  claim fails == converts_badly(swim, course, conversions)
  claim if succeeds {
    every found: PoolTime {
      result.has(found) == (found.swim == swim and holds_in_pool(found, course, conversions))
    }
  }

  claim if succeeds {
    every event: Event {
      if stands_for(swim, event, course)
          and not lacks_conversion(swim, event, course, conversions) {
        any found in result { found.swim == swim and found.event == event }
      }
    }
  }

  if swim.race.course == course { return [as_swum(swim)] }

  var times = List<PoolTime>()
  for conversion in conversions {
    if conversion.carries(swim, course) {
      time = conversion.apply(swim.time) else fail OutOfRange { conversion, time: swim.time }
      times.push(PoolTime { course: course, event: conversion.to_event, time, swim, conversion })
    }
  }

  times
}

// Lists every time that these races give in one length of pool, whether or not it's usable.
pub fn times_in_pool(races: [Race], course: Course, conversions: [Conversion]) -> List<PoolTime> {
  claim fails == has_impossible_time(races, course, conversions)
  claim if succeeds {
    every found: PoolTime {
      result.has(found) == is_earned(found, races, course, conversions)
    }
  }

  // No swim is lost between this list and that of `unconverted_swims`.
  claim if succeeds {
    every swim: Swim {
      every event: Event {
        if races.has(swim.race)
            and was_timed(swim)
            and stands_for(swim, event, course)
            and not lacks_conversion(swim, event, course, conversions) {
          any found in result { found.swim == swim and found.event == event }
        }
      }
    }
  }

  swims_in(races).flat_map(swim => swim_in_pool(swim, course, conversions))
}

// Lists the swims of an event or its paired distance, from other pools, that no conversion brings
// to that event in this one. Turning 400 metres into 500 yards gives nothing to compare with a
// standard for 400 yards, or the other way round.
pub fn unconverted_swims(
  swims: [Swim],
  event: Event,
  course: Course,
  conversions: [Conversion],
) -> List<Swim> {
  claim every swim: Swim {
    result.has(swim) == (swims.has(swim) and lacks_conversion(swim, event, course, conversions))
  }

  swims.filter(swim => {
    swim.race.course != course
      and (swim.event == event or swim.event.paired(swim.race.course, course) == event)
      and not conversions.any(conversion => {
        conversion.carries(swim, course) and conversion.to_event == event
      })
  })
}
