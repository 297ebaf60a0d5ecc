// Reads a meet from JSON, and says which standard is at fault if it's refused.
part of meets

Standard is Json
pub Meet is Json

// An unknown name is refused, so that a misspelled limit can't open an event to everyone.
pub fn Meet.from_json(text: Str) -> Meet fails json.Error {
  // No limit is faster than 0.30 seconds for each metre or yard.
  claim if succeeds {
    every standard in result.standards {
      is_believable(standard.qualifying, standard.event)
        and is_believable(standard.upper, standard.event)
        and every limits in standard.other_pools {
          swum = standard.event_in(limits.course, result.course)
          is_believable(limits.qualifying, swum) and is_believable(limits.upper, swum)
        }
    }
  }

  meet = json.decode_strict<Meet>(text) catch e { fail explain_standards(text) else e }
  for at, standard in meet.standards {
    if standard.pace_fault(meet.course) is some(reason) { fail bad_standard(at, reason) }
  }

  meet
}

spec fn is_believable(limit: SwimTime?, event: Event) -> Bool {
  limit is not some(time) or time.hundredths >= 30 * event.distance
}

// Meet's own rules refuse a wrong pool and a repeated standard, but their messages can't name the
// event.
fn explain_standards(text: Str) -> json.Error? {
  meet = json.parse(text) catch _ { return none }
  standards = meet.at("standards").decode_strict<List<Standard>>() catch _ { return none }
  if Course.read(meet.at("course").as_text() else "") is some(course) {
    for at, standard in standards {
      if standard.pool_fault(course) is some(fault) {
        return bad_standard(at, fault.reason(standard.event))
      }
    }
  }

  at = try find_repeat(standards)
  event = standards[at].event
  repeat: LogLine = "there are two standards for {event} with the same category and ages"
  if standards.any(standard => standard.event == event and not standard.other_pools.is_empty()) {
    return bad_standard(at, "{repeat}, and they aren't grades in every pool that either lists")
  }

  bad_standard(at, "{repeat}, and they aren't grades")
}

fn bad_standard(at: Int, take reason: LogLine) -> json.Error {
  json.Error { path: "standards[{at}]", reason }.with_logged_path("standards[{at}]")
}

// Says which of a standard's limits nobody could swim, if any.
fn Standard.pace_fault(self, meet_course: Course) -> LogLine? {
  claim if result is none and has_sound_pools(self, meet_course) {
    is_believable(@qualifying, @event)
      and is_believable(@upper, @event)
      and every limits in @other_pools {
        swum = @event_in(limits.course, meet_course)
        is_believable(limits.qualifying, swum) and is_believable(limits.upper, swum)
      }
  }

  limits = try @find_limits(one => one.too_fast_time(@distance_for(one, meet_course)) is not none)
  distance = @distance_for(limits, meet_course)
  limit: LogLine = "the time {try limits.too_fast_time(distance)} for {@event}"
  too_fast: LogLine = "is under {fastest_pace} seconds for each"
  match limits.listed_course {
    none => "{limit} {too_fast} metre or yard"
    some(course) => "{limit} in {course} {too_fast} of its {distance} metres or yards"
  }
}

fn Standard.distance_for(self, limits: AnyLimits, meet_course: Course) -> Distance {
  @event_in(limits.listed_course else meet_course, meet_course).distance
}

// An upper standard is never the slower of the two, so the other needn't be checked.
fn AnyLimits.too_fast_time(self, distance: Distance) -> SwimTime? {
  time = try (@upper else @qualifying)
  if time.is_too_fast_for(distance) { time } else { none }
}
