expect Event.read("100 free") == Event { distance: 100, stroke: :free }
expect Event.read("50 Butterfly") == Event { distance: 50, stroke: :fly }
expect Event.read("200 im") == Event { distance: 200, stroke: :medley }
expect Course.read("lcm") == Course.lcm
expect Course.read("25") is none

test "what isn't an event is refused" {
  expect Event.read(each("", "100", "free", "0 free", "-50 free", "100 crawl", "4x50 free")) is none
}

test "an event and a course read back as they're printed" (event: Event, course: Course) {
  expect Event.read("{event}") == event
  expect Course.read("{course}") == course
}
