// A club's swimmers and their races, and where each stands for a meet.
import time { Date }
import ./conversions {
  Conversion, OutOfRange, PoolTime, as_swum, is_as_swum, is_earned, lacks_conversion, share_route,
  times_in_pool,
}
import ./events { Event, are_paired }
import ./meets {
  Age, Category, Limits, Meet, Standard, has_sound_pools, is_listed, is_usable,
  is_usable_once_converted,
}
import ./races { Race, Swim, are_same_race, are_splits_in_order, swims_in, was_timed }
import ./verdicts {
  Improvement, Unusable, Verdict, bars, could_bar, is_as_fresh, is_as_good, is_fast_enough,
  is_preferred, is_short_by, qualifies,
}

pub data Swimmer { born: Date, category: Category, races: List<Race> }

// Only races are stored. Best times are worked out for each meet, so none can go stale when a time
// expires or a disqualification arrives.
pub type Club {
  pub readonly swimmers: Map<Text, Swimmer> = Map(),
  pub readonly conversions: List<Conversion> = [],
}
  // No split can pass for a whole race.
  claim every _, swimmer in @swimmers {
    every race in swimmer.races { are_splits_in_order(race) }
  }

  // Each copy of a disqualified race is disqualified too, so none can qualify or bar in its place.
  claim every _, swimmer in @swimmers {
    every race in swimmer.races {
      every other in swimmer.races {
        if race.is_disqualified and are_same_race(race, other) { other.is_disqualified }
      }
    }
  }

  // A swim of one stroke never counts as another.
  claim every conversion in @conversions {
    conversion.from_event.stroke == conversion.to_event.stroke
  }

  // A swim has one converted time for an event, so there's no kinder one to choose.
  claim every later in 0..@conversions.size {
    every earlier in 0..later { not share_route(@conversions[earlier], @conversions[later]) }
  }

// What a Club won't do. A call that's refused changes nothing.
pub type Refusal =
  | unknown_swimmer(name: Text)
  | repeated_swimmer(name: Text)
  | not_born(name: Text, on: Date)
  | unknown_race(name: Text, position: Int)
  | splits_out_of_order
  | disputed_race(name: Text, race: Race)
  | same_course(Conversion)
  | other_stroke(Conversion)
  | repeated_conversion(Conversion)

pub Refusal is Shown {
  fn text(self) -> Text {
    match self {
      :unknown_swimmer(name) => "no swimmer is named \"{name}\""
      :repeated_swimmer(name) => "two swimmers are named \"{name}\""
      :not_born(name, on) => "{name} wasn't yet born on {on}"
      :unknown_race(name, position) => "{name} has no race at position {position}"
      :splits_out_of_order => "splits must rise in distance and time, and stop short of the finish"
      :disputed_race(name, race) =>
        "{name}'s {race.time} at {race.meet} is recorded as both disqualified and not"
      :same_course(conversion) => "{conversion.route()} doesn't change the length of pool"
      :other_stroke(conversion) => "{conversion.route()} changes the stroke"
      :repeated_conversion(conversion) => "{conversion.route()} is given twice"
    }
  }
}

pub fn Club.new() -> Club {
  claim result.swimmers.is_empty() and result.conversions.is_empty()

  Club {}
}

// The conversions, and every swimmer but this one, are as they were before.
spec fn Club.differs_only_in(self, name: Str, before: Club) -> Bool {
  @conversions == before.conversions and every other: Text {
    other == name or @swimmers.get(other) == before.swimmers.get(other)
  }
}

pub fn Club.add_swimmer(edit self, name: Str, born: Date, category: Category) fails Refusal {
  claim fails == (old @swimmers).has(name)
  claim if fails { identical(self, old self) }
  claim if succeeds {
    @swimmers.get(name) == Swimmer { born, category, races: [] }
      and @differs_only_in(name, old self)
  }

  if @swimmers.has(name) { fail Refusal.repeated_swimmer(name) }
  @swimmers[name] = Swimmer { born, category, races: [] }
}

// Races may come in any order. Returns the race's position among the swimmer's.
pub fn Club.record(edit self, name: Str, take race: Race) -> Int fails Refusal {
  claim succeeds
    == ((old @swimmers).get(name) is some(before)
      and before.born <= (old race).date
      and are_splits_in_order(old race)
      and every known in before.races {
        if are_same_race(known, old race) { known.is_disqualified == (old race).is_disqualified }
      })

  claim if fails { identical(self, old self) }

  // The race is added to this swimmer's, and to nobody else's.
  claim if succeeds {
    before = (old @swimmers)[name]
    @swimmers.get(name) is some(after)
      and (after.born, after.category) == (before.born, before.category)
      and after.races == before.races + [old race]
      and result == before.races.size
      and @differs_only_in(name, old self)
  }

  edit swimmer = @swimmers.get(name) else fail Refusal.unknown_swimmer(name)
  if race.date < swimmer.born { fail Refusal.not_born(name, race.date) }
  if not race.has_splits_in_order() { fail Refusal.splits_out_of_order }

  // It's either one race or a heat and a final that tied, and only the caller knows which.
  if swimmer.races.any(known => {
    known.is_disqualified != race.is_disqualified and known.is_copy_of(race)
  }) {
    fail Refusal.disputed_race(name, race)
  }

  swimmer.races.push(race)
  swimmer.races.size - 1
}

// For a disqualification that's announced after the result was recorded.
pub fn Club.disqualify(edit self, name: Str, position: Int) fails Refusal {
  claim succeeds
    == ((old @swimmers).get(name) is some(before) and 0 <= position < before.races.size)
  claim if fails { identical(self, old self) }

  // That race and its copies are marked, and no other.
  claim if succeeds {
    before = (old @swimmers)[name]
    @swimmers.get(name) is some(after)
      and (after.born, after.category) == (before.born, before.category)
      and @differs_only_in(name, old self)
      and after.races.size == before.races.size
      and every at, race in before.races {
        is_marked = race.is_disqualified or are_same_race(race, before.races[position])
        after.races[at] == Race { ..race, is_disqualified: is_marked }
      }
  }

  edit swimmer = @swimmers.get(name) else fail Refusal.unknown_swimmer(name)
  overturned = swimmer.races.get(position) else fail Refusal.unknown_race(name, position)
  swimmer.races = swimmer.races.map(race => {
    Race { ..race, is_disqualified: race.is_disqualified or race.is_copy_of(overturned) }
  })
}

pub fn Club.add_conversion(edit self, conversion: Conversion) fails Refusal {
  claim fails
    == (conversion.from_course == conversion.to_course
      or conversion.from_event.stroke != conversion.to_event.stroke
      or any known in old @conversions { share_route(known, conversion) })
  claim @conversions == if succeeds { old @conversions + [conversion] } else { old @conversions }
  claim identical(@swimmers, old @swimmers)

  if conversion.from_course == conversion.to_course { fail Refusal.same_course(conversion) }
  if conversion.from_event.stroke != conversion.to_event.stroke {
    fail Refusal.other_stroke(conversion)
  }

  if @conversions.any(known => known.has_route_of(conversion)) {
    fail Refusal.repeated_conversion(conversion)
  }

  @conversions.push(conversion)
}

// Where one swimmer stands for one meet.
pub data Assessment {
  name: Text,
  age: Age,
  entries: List<Entry>,  // One for each standard that's for them, in the programme's order.
}

pub data Entry {
  standard: Standard,
  verdict: Verdict,
  limits: Limits,  // Those of the pool that the verdict's time is for, or else the standard's own.
  // If they need an improvement, what would do instead in each other pool, in the standard's order.
  other_improvements: List<Improvement> = [],
  passed_over: Unusable?,
  // If they need a time or an improvement, a swim that the meet would take if it had a conversion.
  awaiting_conversion: Swim? = none,
}

// The swimmer's recorded races give this time in the meet's length of pool.
spec fn Club.has_time_in_meet_course(self, name: Str, meet: Meet, found: PoolTime) -> Bool {
  @swimmers.get(name) is some(swimmer)
    and is_earned(found, swimmer.races, meet.course, @conversions)
}

// The swimmer's recorded races hold this swim.
spec fn Club.has_swim(self, name: Str, swim: Swim) -> Bool {
  @swimmers.get(name) is some(swimmer) and swimmer.races.has(swim.race) and was_timed(swim)
}

// The swimmer's recorded races give this time for the standard: as swum if it lists the swim's pool
// and event, and otherwise for its event in the meet's length of pool.
spec fn Club.has_time_for_standard(
  self,
  name: Str,
  meet: Meet,
  standard: Standard,
  found: PoolTime,
) -> Bool {
  opaque
  if is_listed(found.swim, standard, meet.course) {
    @has_swim(name, found.swim) and is_as_swum(found)
  } else {
    @has_time_in_meet_course(name, meet, found) and found.event == standard.event
  }
}

// The swimmer's recorded races hold this swim of the standard's event or of its paired distance.
// The standard doesn't list it, and it has no conversion to the event in the meet's pool.
spec fn Club.has_unconverted(self, name: Str, meet: Meet, standard: Standard, swim: Swim) -> Bool {
  opaque
  @has_swim(name, swim)
    and not is_listed(swim, standard, meet.course)
    and lacks_conversion(swim, standard.event, meet.course, @conversions)
}

// The club has this swimmer, and no conversion makes an impossible time of a swim of theirs.
spec fn Club.can_list_times(self, name: Str, meet: Meet) -> Bool {
  @swimmers.get(name) is some(swimmer)
    and not conversions.has_impossible_time(swimmer.races, meet.course, @conversions)
}

spec fn are_own(limits: Limits, standard: Standard, meet: Meet) -> Bool {
  limits == Limits { course: meet.course, qualifying: standard.qualifying, upper: standard.upper }
}

// It's fair to compare this time with these limits of the standard's.
spec fn are_limits_for(limits: Limits, found: PoolTime, standard: Standard, meet: Meet) -> Bool {
  swim = found.swim
  if is_listed(swim, standard, meet.course) {
    standard.other_pools.has(limits) and limits.course == swim.race.course and is_as_swum(found)
  } else {
    are_own(limits, standard, meet)
      and (swim.race.course == meet.course or found.conversion is not none)
  }
}

// Judges a swimmer by each of a meet's standards that's for them.
//
// The claims go by subject. Each "Rule" is a general promise, in the words of the spec functions.
// Each "Cross-check" restates part of the rules in plain terms, as a harm that must never happen,
// so that it would catch a slip in those spec functions.
pub fn Club.assess(self, name: Str, meet: Meet) -> Assessment fails Refusal | OutOfRange {
  claim never panics
  claim succeeds == (@can_list_times(name, meet) and @swimmers[name].born <= meet.age_on)

  // --- Which standards and limits apply ---

  // Rule: the swimmer is judged by every standard for their age and category, and by no other.
  claim if succeeds {
    @swimmers.get(name) is some(swimmer)
      and meets.age_on(swimmer.born, meet.age_on) == result.age
      and result.entries.map(entry => entry.standard)
        == meet.standards.filter(standard => standard.is_for(swimmer.category, result.age))
  }

  // Rule: yards are never held to a limit in metres, nor a short course time to a long course one,
  // and a conversion never overrules a pool's own limits.
  claim if succeeds {
    every entry in result.entries {
      match entry.verdict {
        :open(some(found)) | :too_slow(found, _) | :barred(found) => entry.limits
            == entry.standard.limits_in(found.course)
          and are_limits_for(entry.limits, found, entry.standard, meet)
        :open(none) | :no_time | :undecided(_) => are_own(entry.limits, entry.standard, meet)
      }
    }
  }

  // Cross-check: nobody is entered, turned away or barred on a swim of another stroke.
  claim if succeeds {
    every entry in result.entries {
      if entry.verdict is :open(some(found)) | :too_slow(found, _) | :barred(found) {
        found.swim.event.stroke == entry.standard.event.stroke
      }
    }
  }

  // --- Entry times ---

  // Rule: every entry time is from a swim of their own that wasn't disqualified and that the meet
  // accepts, whether or not the event has a qualifying time.
  claim if succeeds {
    every entry in result.entries {
      if entry.verdict is :open(some(found)) {
        @has_time_for_standard(name, meet, entry.standard, found)
          and not found.swim.race.is_disqualified
          and is_usable(found, meet)
      }
    }
  }

  // Rule: nobody qualifies without an entry time that's fast enough, and nobody is asked for a time
  // unless the event has a qualifying time.
  claim if succeeds {
    every entry in result.entries {
      match (entry.verdict, entry.standard.qualifying) {
        (:open(entry_time), some(_)) =>
          entry_time is some(found) and is_fast_enough(found, entry.standard)
        (:no_time | :too_slow(_, _), none) => false
        else => true
      }
    }
  }

  // Rule: nobody who has made the time is turned away, unless the upper standard stands in their
  // way.
  claim if succeeds {
    every entry in result.entries {
      every found: PoolTime {
        if @has_time_for_standard(name, meet, entry.standard, found)
            and is_usable(found, meet)
            and is_fast_enough(found, entry.standard) {
          entry.verdict is :open(some(_)) | :barred(_) | :undecided(_)
        }
      }
    }
  }

  // Rule: no usable time is overlooked. An entry is on the best that qualifies from the first pool
  // that has one.
  claim if succeeds {
    every entry in result.entries {
      every found: PoolTime {
        if @has_time_for_standard(name, meet, entry.standard, found) and is_usable(found, meet) {
          match entry.verdict {
            :open(some(best)) => if qualifies(found, entry.standard, meet) {
              is_preferred(best, found, entry.standard)
            }
            :too_slow(_, _) => true
            :open(none) | :no_time => false
            :barred(_) | :undecided(_) => entry.standard.upper is not none
          }
        }
      }
    }
  }

  // Cross-check: a meet that takes neither splits nor conversions only gets a race's own finishing
  // time.
  claim if succeeds and not meet.accepts.splits and not meet.accepts.conversions {
    every entry in result.entries {
      if entry.verdict is :open(some(found)) {
        race = found.swim.race
        event = entry.standard.event_in(race.course, meet.course)
        (race.course, race.event, race.time) == (found.course, event, found.time)
          and (race.course == meet.course
            or any limits in entry.standard.other_pools { limits.course == race.course })
      }
    }
  }

  // --- Bars and undecided events ---

  // Rule: one fast swim bars a novice, whatever else they've swum, and nobody is barred without
  // one.
  claim if succeeds {
    every entry in result.entries {
      if entry.verdict is :barred(found) {
        @has_time_for_standard(name, meet, entry.standard, found) and bars(found, entry.standard)
      } else {
        every found: PoolTime {
          not (@has_time_for_standard(name, meet, entry.standard, found)
            and bars(found, entry.standard))
        }
      }
    }
  }

  // Rule: the swim that's named is the fastest from the first pool that has one.
  claim if succeeds {
    every entry in result.entries {
      every found: PoolTime {
        if entry.verdict is :barred(named)
            and @has_time_for_standard(name, meet, entry.standard, found)
            and bars(found, entry.standard) {
          is_preferred(named, found, entry.standard)
        }
      }
    }
  }

  // Rule: short of a bar, an event is undecided exactly when a swim that could bar has no
  // conversion.
  claim if succeeds {
    every entry in result.entries {
      match entry.verdict {
        :barred(_) => true
        :undecided(swim) =>
          @has_unconverted(name, meet, entry.standard, swim) and could_bar(swim, entry.standard)
        :open(_) | :too_slow(_, _) | :no_time => every swim: Swim {
          not (@has_unconverted(name, meet, entry.standard, swim)
            and could_bar(swim, entry.standard))
        }
      }
    }
  }

  // Cross-check: a swimmer who has beaten the upper standard in a listed pool never gets in by
  // another pool.
  claim if succeeds {
    every entry in result.entries {
      every limits in entry.standard.other_pools {
        every swim: Swim {
          if @has_swim(name, swim)
              and races.is_legal(swim.race)
              and swim.race.course == limits.course
              and swim.event == entry.standard.event_in(limits.course, meet.course)
              and limits.upper is some(upper)
              and swim.time.hundredths < upper.hundredths {
            entry.verdict is :barred(_)
          }
        }
      }
    }
  }

  // Cross-check: a fast swimmer never slips into a novice event. Before it's open, each of their
  // legal swims of it or of its paired distance, from any length of pool, has been compared with an
  // upper standard.
  claim if succeeds {
    every entry in result.entries {
      every swim: Swim {
        if entry.verdict is :open(_)
            and entry.standard.upper is not none
            and @swimmers[name].races.has(swim.race)
            and was_timed(swim)
            and races.is_legal(swim.race)
            and (swim.event == entry.standard.event
              or are_paired(swim.event, swim.race.course, entry.standard.event, meet.course)) {
          any found: PoolTime {
            @has_time_for_standard(name, meet, entry.standard, found)
              and found.swim == swim
              and entry.standard.limits_in(found.course).upper is some(upper)
              and found.time.hundredths >= upper.hundredths
          }
        }
      }
    }
  }

  // Cross-check: nobody is both let into a race and barred from it. For one event, category and
  // ages, a bar only stands beside an entry if it's from a grade that's slower in every pool.
  claim if succeeds {
    every entry in result.entries {
      every other in result.entries {
        (entered, closed) = (entry.standard, other.standard)
        if entry.verdict is :open(_)
            and other.verdict is :barred(_)
            and (entered.event, entered.category) == (closed.event, closed.category)
            and (entered.min_age, entered.max_age) == (closed.min_age, closed.max_age) {
          meets.is_slower_grade(closed, entered)
        }
      }
    }
  }

  // --- Improvements ---

  // Rule: the improvement is exactly what takes a usable time of theirs to its pool's qualifying
  // time.
  claim if succeeds {
    every entry in result.entries {
      if entry.verdict is :too_slow(best, improvement) {
        @has_time_for_standard(name, meet, entry.standard, best)
          and is_usable(best, meet)
          and is_short_by(best, improvement, entry.standard)
      }
    }
  }

  // Rule: it's on the best usable time in its pool.
  claim if succeeds {
    every entry in result.entries {
      every found: PoolTime {
        if entry.verdict is :too_slow(best, _)
            and @has_time_for_standard(name, meet, entry.standard, found)
            and is_usable(found, meet)
            and best.course == found.course {
          is_as_good(best, found)
        }
      }
    }
  }

  // Rule: no smaller improvement would do in any pool, and none as small in an earlier one. Every
  // other pool with a usable time is given its own.
  claim if succeeds {
    every entry in result.entries {
      every found: PoolTime {
        if entry.verdict is :too_slow(best, improvement)
            and @has_time_for_standard(name, meet, entry.standard, found)
            and is_usable(found, meet) {
          verdicts.is_as_near(best, improvement, found, entry.standard)
            and (found.course == best.course or any other in entry.other_improvements {
              other.best.course == found.course and is_as_good(other.best, found)
            })
        }
      }
    }
  }

  // Rule: those are exact too, and in order, and only go with an improvement.
  claim if succeeds {
    every entry in result.entries {
      verdicts.are_in_order(entry.other_improvements, entry.standard)
        and every other in entry.other_improvements {
          entry.verdict is :too_slow(best, _)
            and other.best.course != best.course
            and @has_time_for_standard(name, meet, entry.standard, other.best)
            and is_usable(other.best, meet)
            and is_short_by(other.best, other.needed, entry.standard)
        }
    }
  }

  // --- Why a swim that was fast enough is passed over ---

  // Rule: a swimmer who misses an entry though they've been fast enough is given a true reason, and
  // nobody else is given one.
  claim if succeeds {
    every entry in result.entries {
      is_missed = entry.verdict is :too_slow(_, _) | :no_time
      match entry.passed_over {
        some(unusable) => is_missed
          and @has_time_for_standard(name, meet, entry.standard, unusable.time)
          and is_fast_enough(unusable.time, entry.standard)
          and meets.applies(unusable.objection, unusable.time, meet)
        none => every found: PoolTime {
          not (is_missed
            and @has_time_for_standard(name, meet, entry.standard, found)
            and is_fast_enough(found, entry.standard))
        }
      }
    }
  }

  // Rule: the reason is for the fastest such swim from the first pool that has one.
  claim if succeeds {
    every entry in result.entries {
      every found: PoolTime {
        if entry.passed_over is some(unusable)
            and @has_time_for_standard(name, meet, entry.standard, found)
            and is_fast_enough(found, entry.standard) {
          is_preferred(unusable.time, found, entry.standard)
        }
      }
    }
  }

  // --- Missing conversions ---

  // Rule: a missing conversion never costs an entry silently. A swimmer who misses one is given
  // their latest swim that the meet would take once converted, and nobody else is given one.
  claim if succeeds {
    every entry in result.entries {
      if entry.awaiting_conversion is some(named) {
        entry.verdict is :too_slow(_, _) | :no_time
          and @has_unconverted(name, meet, entry.standard, named)
          and is_usable_once_converted(named, meet)
      }
    }
  }

  // Rule: that swim is the latest, and then the fastest, and it's given whenever there is one.
  claim if succeeds {
    every entry in result.entries {
      every swim: Swim {
        if entry.verdict is :too_slow(_, _) | :no_time
            and @has_unconverted(name, meet, entry.standard, swim)
            and is_usable_once_converted(swim, meet) {
          entry.awaiting_conversion is some(named) and is_as_fresh(named, swim)
        }
      }
    }
  }

  // --- The work itself ---

  swimmer = @swimmers.get(name) else fail Refusal.unknown_swimmer(name)
  age = meets.age_on(swimmer.born, meet.age_on) else fail Refusal.not_born(name, meet.age_on)
  in_pool = times_in_pool(swimmer.races, meet.course, @conversions)
  swims = swims_in(swimmer.races)
  standards = meet.standards.filter(standard => standard.is_for(swimmer.category, age))
  entries = standards.map(standard => {
    times = verdicts.times_for(standard, meet.course, swims, in_pool)
    unconverted = conversions.unconverted_swims(swims, standard.event, meet.course, @conversions)
      .filter(swim => not standard.lists(swim, meet.course))

    // These steps turn the claims on those two lists into claims on the club's races.
    prove has_sound_pools(standard, meet.course)
    prove every found: PoolTime {
      times.has(found) == @has_time_for_standard(name, meet, standard, found)
    }

    prove every swim: Swim {
      unconverted.has(swim) == @has_unconverted(name, meet, standard, swim)
    }

    prove every found in times {
      verdicts.has_limits(found, standard, meet)
        and are_limits_for(standard.limits_in(found.course), found, standard, meet)
    }

    prove every swim: Swim {
      if @has_swim(name, swim) and is_listed(swim, standard, meet.course) {
        times.has(as_swum(swim))
      }
    }

    // No swim is lost between the two lists. Without this step and the next, the cross-check that
    // nobody slips into a novice event takes a long search.
    prove every swim: Swim {
      if @has_swim(name, swim)
          and (swim.event == standard.event
            or are_paired(swim.event, swim.race.course, standard.event, meet.course)) {
        unconverted.has(swim) or any found in times { found.swim == swim }
      }
    }

    // Each pool has an upper standard if the standard has one.
    prove every found in times {
      (standard.limits_in(found.course).upper is none) == (standard.upper is none)
    }

    // Without this step, the cross-check on finishing times takes a long search.
    prove every found in times {
      race = found.swim.race
      if found.conversion is none and found.swim.event == race.event {
        (race.course, race.time) == (found.course, found.time)
          and race.event == standard.event_in(race.course, meet.course)
      }
    }

    // Without this step, the cross-check on strokes takes a long search.
    prove every found in times { found.swim.event.stroke == standard.event.stroke }
    verdict = verdicts.judge(standard, meet, times, unconverted)
    Entry {
      standard,
      verdict,
      limits: verdict.limits(standard, meet),
      other_improvements: verdict.other_improvements(standard, meet, times),
      passed_over: verdict.passed_over(standard, meet, times),
      awaiting_conversion: verdict.awaiting_conversion(meet, unconverted),
    }
  })

  proof meets.has_no_repeats(meet)
  proof bars_slower_grades(self, name, meet)
  prove every entry in entries { meet.standards.has(entry.standard) }
  Assessment { name, age, entries }
}

// A time that bars a swimmer from a grade bars them from each slower one too.
proof fn bars_slower_grades(club: Club, name: Str, meet: Meet) {
  claim every slower in meet.standards {
    every faster in meet.standards {
      every found: PoolTime {
        if slower.event == faster.event
            and meets.is_slower_grade(slower, faster)
            and club.has_time_for_standard(name, meet, faster, found)
            and bars(found, faster) {
          club.has_time_for_standard(name, meet, slower, found) and bars(found, slower)
        }
      }
    }
  }
}

// The swimmer's recorded races give this time in the meet's length of pool, or as swum in a pool
// and event that one of its standards lists.
spec fn Club.has_time_for_bests(self, name: Str, meet: Meet, found: PoolTime) -> Bool {
  @has_time_in_meet_course(name, meet, found)
    or (@has_swim(name, found.swim)
      and is_as_swum(found)
      and any standard in meet.standards { is_listed(found.swim, standard, meet.course) })
}

spec fn comes_before(one: PoolTime, other: PoolTime, meet: Meet) -> Bool {
  (event, next) = (one.event, other.event)
  if event.stroke != next.stroke { return Int(event.stroke) < Int(next.stroke) }
  if event.distance != next.distance { return event.distance < next.distance }
  other.course != meet.course
    and (one.course == meet.course
      or (one.course, other.course) is (:scy, :scm | :lcm) | (:scm, :lcm))
}

// The swimmer's best time that the meet accepts in each event, whether or not it's on the
// programme, and in each other pool and event that a standard lists. They go by stroke and then
// distance, and then the meet's pool comes before SCY, SCM and LCM.
pub fn Club.usable_bests(self, name: Str, meet: Meet) -> List<PoolTime> fails Refusal | OutOfRange {
  claim never panics
  claim succeeds == @can_list_times(name, meet)

  // Each is a time of their own that the meet accepts.
  claim if succeeds {
    every best in result {
      @has_time_for_bests(name, meet, best) and is_usable(best, meet)
    }
  }

  // No event or pool is left out, and no better time is overlooked.
  claim if succeeds {
    every found: PoolTime {
      if @has_time_for_bests(name, meet, found) and is_usable(found, meet) {
        any best in result {
          (best.event, best.course) == (found.event, found.course) and is_as_good(best, found)
        }
      }
    }
  }

  // They're in order, and no event is listed twice for one pool.
  claim if succeeds {
    every later in 0..result.size {
      every earlier in 0..later { comes_before(result[earlier], result[later], meet) }
    }
  }

  swimmer = @swimmers.get(name) else fail Refusal.unknown_swimmer(name)
  var times = times_in_pool(swimmer.races, meet.course, @conversions)

  // This test is only for speed. With no pool listed, going through the swims again would add none.
  if meet.standards.any(standard => not standard.other_pools.is_empty()) {
    times.append(swims_in(swimmer.races).filter(swim => meet.lists(swim)).map(as_swum))
  }

  prove every found: PoolTime { times.has(found) == @has_time_for_bests(name, meet, found) }
  list_bests(times, meet)
}

// The best usable time of each event and pool among these, in the order of `usable_bests`.
fn list_bests(times: [PoolTime], meet: Meet) -> List<PoolTime> {
  claim every best in result { times.has(best) and is_usable(best, meet) }
  claim every found in times {
    if is_usable(found, meet) {
      any best in result {
        (best.event, best.course) == (found.event, found.course) and is_as_good(best, found)
      }
    }
  }

  claim every later in 0..result.size {
    every earlier in 0..later { comes_before(result[earlier], result[later], meet) }
  }

  groups = times.group_by(found => (found.event, found.course))
  bests = groups.filter_map((key, group) => verdicts.usable_best(group, key.1, meet))
  prove every key, group in groups {
    every found in group { (found.event, found.course) == key }
  }

  prove bests.all_distinct(best => (best.event, best.course))
  spec unsorted = bests
  listed = bests.sorted_by(best => {
    (Int(best.event.stroke), best.event.distance, best.course != meet.course, Int(best.course))
  })

  // Sorting only reorders them, so still no event is listed twice for one pool.
  proof permutation_distinct(listed, unsorted, best => (best.event, best.course))
  listed
}
