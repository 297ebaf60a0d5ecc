// Which times a meet accepts, and why it won't take the rest.
part of meets

// Which times a meet takes besides those of whole, individual races in its own length of pool.
pub data Accepts { opening_legs: Bool = false, splits: Bool = false, conversions: Bool = false }

// Why a meet won't take a time.
pub table Objection | reason: Str {
  disqualified      | "disqualified"
  flying_start      | "flying start"
  expired           | "expired"
  too_late          | "after the deadline"
  opening_leg       | "relay legs not accepted"
  split             | "splits not accepted"
  converted         | "conversions not accepted"
}

pub spec fn is_usable(time: PoolTime, meet: Meet) -> Bool {
  race = time.swim.race
  races.is_legal(race)
    and meet.times_from <= race.date <= meet.times_until
    and (race.relay_leg is none or meet.accepts.opening_legs)
    and (time.swim.event == race.event or meet.accepts.splits)
    and (time.conversion is none or meet.accepts.conversions)
}

// The meet would take this swim from another length of pool, given a conversion for it.
pub spec fn is_usable_once_converted(swim: Swim, meet: Meet) -> Bool {
  race = swim.race
  meet.accepts.conversions
    and races.is_legal(race)
    and meet.times_from <= race.date <= meet.times_until
    and (race.relay_leg is none or meet.accepts.opening_legs)
    and (swim.event == race.event or meet.accepts.splits)
}

// The objection is true of this time, though others may be too.
pub spec fn applies(objection: Objection, time: PoolTime, meet: Meet) -> Bool {
  race = time.swim.race
  match objection {
    :disqualified => race.is_disqualified
    :flying_start => race.relay_leg is not none and race.relay_leg != 1
    :expired => race.date < meet.times_from
    :too_late => meet.times_until < race.date
    :opening_leg => race.relay_leg == 1 and not meet.accepts.opening_legs
    :split => time.swim.event != race.event and not meet.accepts.splits
    :converted => time.conversion is not none and not meet.accepts.conversions
  }
}

// Returns none if the time can be entered at this meet.
pub fn Meet.objection_to(self, time: PoolTime) -> Objection? {
  claim (result is none) == is_usable(time, self)
  claim if result is some(objection) { applies(objection, time, self) }

  if @objection_to_swim(time.swim) is some(objection) { return objection }
  if time.conversion is not none and not @accepts.conversions { return :converted }
  none
}

pub fn Meet.would_accept_converted(self, swim: Swim) -> Bool {
  claim result == is_usable_once_converted(swim, self)

  @accepts.conversions and @objection_to_swim(swim) is none
}

// Why the meet won't take a swim, whatever its length of pool.
fn Meet.objection_to_swim(self, swim: Swim) -> Objection? {
  race = swim.race
  if race.is_disqualified { return :disqualified }
  if race.has_flying_start() { return :flying_start }
  if race.date < @times_from { return :expired }
  if race.date > @times_until { return :too_late }
  if race.relay_leg is not none and not @accepts.opening_legs { return :opening_leg }
  if swim.is_split() and not @accepts.splits { return :split }
  none
}
