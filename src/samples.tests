// Short ways for tests to write values.
import time { Date }
import ./conversions { Conversion }
import ./events { Event }
import ./meets { Meet }
import ./races { Race, Split }
import ./swim_time { SwimTime }

pub fn day(text: Str) -> Date { Date.read(text) else panic("not a date") }
pub fn clock(text: Str) -> SwimTime { SwimTime.read(text) else panic("not a time") }
pub fn named(text: Str) -> Event { Event.read(text) else panic("not an event") }

pub fn split_at(distance: events.Distance, text: Str) -> Split {
  Split { distance, time: clock(text) }
}

// A legal individual race in a 25 m pool.
pub fn swum(event: Str, text: Str, on: Str = "2026-11-01") -> Race {
  Race { date: day(on), meet: "Gala", course: :scm, event: named(event), time: clock(text) }
}

// Takes 2% off a 100 free from a 50 m pool.
pub fn long_to_short() -> Conversion {
  event = named("100 free")
  Conversion {
    from_course: :lcm,
    from_event: event,
    to_course: :scm,
    to_event: event,
    factor: 0.98,
  }
}

// A meet in a 25 m pool that takes whole, individual races from 2026.
pub fn county() -> Meet {
  Meet {
    name: "County",
    course: :scm,
    age_on: day("2027-02-06"),
    times_from: day("2026-01-01"),
    times_until: day("2026-12-31"),
    standards: [],
  }
}
