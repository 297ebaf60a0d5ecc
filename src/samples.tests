// Short ways for tests to write values.
import time { Date }
import ./events { Event }
import ./races { Race, Split }
import ./swim_time { SwimTime }

pub fn day(text: Str) -> Date { Date.read(text) else panic("not a date") }
pub fn clock(text: Str) -> SwimTime { SwimTime.read(text) else panic("not a time") }
pub fn named(text: Str) -> Event { Event.read(text) else panic("not an event") }

pub fn split_at(distance: events.Distance, text: Str) -> Split {
  Split { distance, time: clock(text) }
}

// A legal individual race in a 25 m pool.
pub fn swum(event: Str, text: Str, on: Str = "2026-11-01") -> Race {
  Race { date: day(on), meet: "Gala", course: :scm, event: named(event), time: clock(text) }
}
