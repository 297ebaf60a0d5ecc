// A race as it's recorded, and the timed swims that it holds.
import time { Date }
import ./events { Course, Distance, Event }
import ./swim_time { SwimTime }

pub type RelayLeg = Int where it >= 1

// An official time from the start of a race to a distance short of its finish.
pub data Split { distance: Distance, time: SwimTime }

// One swimmer's race. In a relay, the event and the time are those of their own leg.
pub data Race {
  date: Date,
  meet: Text,
  course: Course,
  event: Event,
  time: SwimTime,
  relay_leg: RelayLeg? = none,
  official_splits: List<Split> = [],
  is_disqualified: Bool = false,
}

// A time over one distance: a whole race, or the part of it up to a split.
pub data Swim { race: Race, event: Event, time: SwimTime }

// Nothing that a meet's results would show tells these apart, so they're taken for one race. Splits
// are left out, since one source may give them and another not.
pub spec fn are_same_race(one: Race, other: Race) -> Bool {
  (one.date, one.meet, one.course) == (other.date, other.meet, other.course)
    and (one.event, one.time, one.relay_leg) == (other.event, other.time, other.relay_leg)
}

pub fn Race.is_copy_of(self, other: Race) -> Bool {
  claim result == are_same_race(self, other)

  @time == other.time
    and @date == other.date
    and @event == other.event
    and @course == other.course
    and @relay_leg == other.relay_leg
    and @meet == other.meet
}

pub spec fn are_splits_in_order(race: Race) -> Bool {
  every at, split in race.official_splits {
    split.distance < race.event.distance
      and split.time.hundredths < race.time.hundredths
      and every earlier in race.official_splits[..at] {
        earlier.distance < split.distance and earlier.time.hundredths < split.time.hundredths
      }
  }
}

// Whether each split is further and later than the one before, and short of the finish.
pub fn Race.has_splits_in_order(self) -> Bool {
  claim result == are_splits_in_order(self)

  splits = @official_splits + [Split { distance: @event.distance, time: @time }]
  every at in 1..splits.size { splits[at - 1].is_before(splits[at]) }
}

fn Split.is_before(self, next: Split) -> Bool {
  @distance < next.distance and @time.beats(next.time)
}

// The event that the first `distance` of this one amounts to. A medley is butterfly for its first
// quarter, and after that it's no event until it's finished.
pub fn opening_event(event: Event, distance: Distance) -> Event? {
  if event.stroke is not :medley { return Event { distance, stroke: event.stroke } }
  if distance <= event.distance / 4 { Event { distance, stroke: :fly } } else { none }
}

// The swim is its race's result, or one of that race's official splits.
pub spec fn was_timed(swim: Swim) -> Bool {
  (swim.event == swim.race.event and swim.time == swim.race.time)
    or any split in swim.race.official_splits { ends_at(swim, split) }
}

spec fn ends_at(swim: Swim, split: Split) -> Bool {
  whole = swim.race.event
  has_its_stroke = if whole.stroke is :medley {
    swim.event.stroke is :fly and 4 * split.distance <= whole.distance
  } else {
    swim.event.stroke == whole.stroke
  }

  has_its_stroke and swim.event.distance == split.distance and swim.time == split.time
}

// Lists the whole race, and then each split that's an event of its own.
pub fn Race.swims(self) -> List<Swim> {
  claim every swim: Swim { result.has(swim) == (swim.race == self and was_timed(swim)) }

  var swims: List<Swim> = [Swim { race: self, event: @event, time: @time }]
  spec whole = swims[0]
  for at, split in @official_splits {
    invariant every swim: Swim {
      swims.has(swim)
        == (swim == whole
          or (swim.race == self and any done in @official_splits[..at] { ends_at(swim, done) }))
    }

    if opening_event(@event, split.distance) is some(event) {
      swims.push(Swim { race: self, event, time: split.time })
    }
  }

  swims
}

pub fn swims_in(races: [Race]) -> List<Swim> {
  claim every swim: Swim {
    result.has(swim) == (races.has(swim.race) and was_timed(swim))
  }

  races.flat_map(race => race.swims())
}

pub fn Swim.is_split(self) -> Bool { @event != @race.event }

// Every leg but the first begins with a flying takeover, which is quicker than a start.
pub fn Race.has_flying_start(self) -> Bool { @relay_leg is some(leg) and leg > 1 }

// A legal race wasn't disqualified and had a standing start. It shows what the swimmer can do,
// whatever a given meet accepts.
pub fn Race.is_legal(self) -> Bool {
  claim result == is_legal(self)

  not @is_disqualified and not @has_flying_start()
}

pub spec fn is_legal(race: Race) -> Bool {
  not race.is_disqualified and (race.relay_leg is none or race.relay_leg == 1)
}
