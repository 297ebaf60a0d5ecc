# Swimmers' Qualifying Times

A library, with a small command, that works out who can enter what at a swim meet. For each swimmer
it lists the open events, the swim that proves each entry, and the improvement needed for the rest.

    stet build -o tmp/qualify
    tmp/qualify entries demo/club demo/county.json
    tmp/qualify bests demo/club demo/county.json
    tmp/qualify entries demo/club demo/novice.json --swimmer "Bea Lindqvist"

The last of those prints:

    Novice Gala (SCM): ages on 2027-01-30, times from 2026-01-01 to 2027-01-15

    Bea Lindqvist, age 11
      open    50 back 11 & under   44.00 or slower    enter with no time
      barred  100 free 11 & under  1:22.00 or slower  1:14.62 at League Round 1 on 2026-10-03, relay leg 1
      barred  50 fly 11 & under    40.00 or slower    38.45 at Autumn Gala on 2025-11-15

An event is `open`, `needs 2.30` (seconds off the usable best), `needs a time`, `barred` or
`undecided`. The last is a novice event that the swimmer has swum in another length of pool, and
adding a conversion settles it. `bests` lists the best times that the meet accepts. A mistake in the
input prints no report, and exits with 1.

## The files

demo/ has a sample of each, with made-up standards and conversions. Times have two decimals, as in
`31.20` or `1:05.32`. An event is a distance and `free`, `back`, `breast`, `fly` or `IM`. A course is
`SCY` (25 yd), `SCM` (25 m) or `LCM` (50 m).

A club is a folder of CSV sheets, each with all of its sample's columns:

- **swimmers.csv** has each `name`, the date they were `born`, and a `category` of `female` or `male`.
- **results.csv** has one row for each race, in any order.
  - For a relay, give the swimmer's own event and time, and their `relay_leg`. Only leg 1 can count.
  - `official_splits` are timed from the start, as in `50=35.10 100=1:19.85`. A medley's count as
    butterfly in its first quarter, and not after that.
  - Put `yes` under `disqualified` on the race's own row. A second row would be a second race.
- **conversions.csv** is optional. A time is multiplied by `factor` and rounded up to a hundredth,
  and then `offset` seconds are added (0 for none). A row converts one way, and rows aren't chained.

A meet is a JSON file. Ages are taken on `age_on`, and an entry time has to be swum from
`times_from` to `times_until`, including both. `accepts` can turn on `opening_legs`, `splits` and
`conversions`. Each standard has an `event`, and any of `category`, `min_age`, `max_age`,
`qualifying` (the slowest time that may enter) and `upper` (anyone who has been faster is barred).
NOTES.md has the finer rules.

## The library

Start with src/club.stet. Only src/main.stet touches files. From a module in src/:

```stet
import time { Date }
import ./club { Club }
import ./meets { Meet }
import ./races { Race }

pub fn open_events(born: Date, season: [Race], meet: Meet) -> List<Text> {
  var club = Club()
  club.add_swimmer("Ada", born, :female)
  for race in season { _ = club.record("Ada", race) }
  open = club.assess("Ada", meet).entries.filter(entry => entry.verdict is :open(_))
  open.map(entry => "{entry.standard.event}")
}
```

A Club also has `add_conversion`, `usable_bests`, and `disqualify` for a result that's overturned.

## What's proved, and what's tested

Proved of every assessment that the library returns, in terms of the races that the club holds:

- Nobody meets a qualifying time without a swim of their own that's fast enough, wasn't
  disqualified, is in date and is of a kind that the meet accepts.
- A swimmer is barred exactly when a legal swim of theirs, in the meet's length of pool or converted
  to it, beats the upper standard.
- Unless an event is barred or undecided, no faster usable time is overlooked, and the improvement
  needed is exact.
- A converted time is the exact one, rounded up to a hundredth.
- The standards that are applied are those for the swimmer's category and age.

Only tested: reading times and files, storing races and disqualifications, which input is refused,
finding the swims that have no conversion, breaking ties, the list of bests, the note on why a fast
time is unusable, and the printed reports. Verdicts are also compared with a plain model on generated
seasons, and test/run.sh runs 300,000 races through the built command.
