// Works out who can enter what at a swim meet. Start with a Club: fill it, and ask it about a Meet.
pub module

import ./src/club
import ./src/conversions
import ./src/events
import ./src/meets
import ./src/races
import ./src/swim_time
import ./src/verdicts

// A club, and what it's told.
pub type Club = club.Club
pub type Swimmer = club.Swimmer
pub type Category = meets.Category
pub type Race = races.Race
pub type Split = races.Split
pub type RelayLeg = races.RelayLeg
pub type Conversion = conversions.Conversion
pub type Factor = conversions.Factor
pub type Ratio = conversions.Ratio
pub type Seconds = conversions.Seconds

// What is swum, where, and how fast.
pub type Event = events.Event
pub type Distance = events.Distance
pub type Stroke = events.Stroke
pub type Course = events.Course
pub type SwimTime = swim_time.SwimTime
pub type Hundredths = swim_time.Hundredths

// A meet.
pub type Meet = meets.Meet
pub type Standard = meets.Standard
pub type Limits = meets.Limits
pub type Accepts = meets.Accepts
pub type Age = meets.Age

// A club's answers.
pub type Assessment = club.Assessment
pub type Entry = club.Entry
pub type Verdict = verdicts.Verdict
pub type Improvement = verdicts.Improvement
pub type Unusable = verdicts.Unusable
pub type Objection = meets.Objection
pub type PoolTime = conversions.PoolTime
pub type Swim = races.Swim

// What a call can fail with.
pub type Refusal = club.Refusal
pub type OutOfRange = conversions.OutOfRange
