# Swimmers' Qualifying Times

A library, with a small command, that works out who can enter what at a swim meet. For each swimmer
it lists the open events, the swim that proves each entry, and the improvement needed for the rest.

    stet build src/qualify/main.stet -o tmp/qualify
    tmp/qualify entries demo/club demo/county.json
    tmp/qualify bests demo/club demo/county.json
    tmp/qualify entries demo/club demo/regional.json
    tmp/qualify entries demo/club demo/novice.json --swimmer "Bea Lindqvist"

The last of those prints:

    Novice Gala (SCM): ages on 2027-01-30, times from 2026-01-01 to 2027-01-15

    Bea Lindqvist, age 11
      open    50 back 11 & under   44.00 or slower    enter with no time
      barred  100 free 11 & under  1:22.00 or slower  1:14.62 at League Round 1 on 2026-10-03, relay leg 1
      barred  50 fly 11 & under    40.00 or slower    38.45 at Autumn Gala on 2025-11-15

An event is `open`, `needs 2.30` (seconds off the usable best), `needs a time`, `barred` or
`undecided`. The last is a novice event that the swimmer has swum in another length of pool, over
the same distance or its paired one, and adding a conversion to the meet's pool and event settles
it. In freestyle, 400 metres is paired with 500 yards, 800 with 1000, and 1500 with 1650.

Under an event that needs a time or an improvement, a line in brackets says why a swim that was fast
enough can't be used. If the meet accepts conversions, another names a swim that lacks one, as in
`(no conversion for 1:06.00 LCM at Gala on 2026-11-14)`.

`bests` lists the best times that the meet accepts. A mistake in the input prints no report, and
exits with 1.

## The files

demo/ has a sample of each, with made-up standards and conversions. Times have two decimals, as in
`31.20` or `1:05.32`. An event is a distance and `free`, `back`, `breast`, `fly` or `IM`. A course is
`SCY` (25 yd), `SCM` (25 m) or `LCM` (50 m).

A club is a folder of CSV sheets, each with all of its sample's columns:

- **swimmers.csv** has each `name`, the date they were `born`, and a `category` of `female` or `male`.
- **results.csv** has one row for each race, in any order.
  - A line break inside any cell is refused, even in a heading or a column of your own. It usually
    comes from a stray quote mark, such as a ditto.
  - For a relay, give the swimmer's own event and time, and their `relay_leg`. Only leg 1 can count.
  - `official_splits` are timed from the start, as in `50=35.10 100=1:19.85`. A medley's count as
    butterfly in its first quarter, and not after that.
  - Put `yes` under `disqualified` on the race's own row, which then needs no time. If it has none,
    the sheet is refused when a row with the same swimmer, date, meet, course, event and leg isn't
    disqualified. Mark the result itself, or name heats and finals as different meets.
  - Rows with the same swimmer, date, course, event and time have to agree on `disqualified`,
    whatever their meets and legs. If a heat and a final really tied, blank the disqualified time,
    and name the meets differently.
  - A split on a disqualified row counts there as a disqualified time for the event that it's a swim
    of, even if the row has no finishing time. Splits on other rows aren't compared.
- **results/** is an optional folder, where you can drop each gala's sheet as it comes, like
  demo/club/results/league-round-1.csv.
  - Each file directly in it whose name ends in `.csv`, in capitals or not, is a results sheet.
    Other files, folders and names that begin with a dot are skipped.
  - A sheet has its own line of headings, with all of results.csv's columns in any order. It may
    have no rows, and its name says nothing about its races.
  - results.csv is read first, and may be left out if the folder has a sheet. The folder's follow in
    order of name, by character code, so `10.csv` comes before `9.csv`.
  - They're checked as results.csv is, and the rules on disqualified rows hold from one sheet to
    another. So when a result is overturned, mark it in the sheet that has it.
  - If any sheet has a mistake or can't be read, there's no report. The first mistake is named, as
    in `results/winter.csv: no swimmer is named "Bo", on line 3`.
- **conversions.csv** is optional. A time is multiplied by `factor` and rounded up to a hundredth,
  and then `offset` seconds are added (0 for none). A row converts one way, and rows aren't chained.

A club is refused if its folder holds anything named `results.csv`, `results` or `conversions.csv`
but for its capitals, such as `Results.csv`. Other files and folders there are skipped.

A meet is a JSON file. Ages are taken on `age_on`, and an entry time has to be swum from
`times_from` to `times_until`, including both. `accepts` can turn on `opening_legs`, `splits` and
`conversions`. Each standard has an `event`, and any of `category`, `min_age`, `max_age`,
`qualifying` (the slowest time that may enter) and `upper` (anyone who has been faster is barred).

Two standards for the same event, category and ages are refused, so put an event's `qualifying` and
`upper` in one. The exception is grades, as at an A and B meet, where one's `upper` is equal to or
slower than the other's `qualifying`. Grades get separate verdicts, and so do standards whose
category or ages differ, even if they overlap.

A result, a split, a qualifying time or an upper standard is refused if it's under 0.30 seconds for
each metre or yard of its distance, disqualified or not. So 30.00 is allowed for 100 free, and
`1.20`, meant as 1:20, isn't. Conversions, and the times that a library caller builds, are trusted,
and aren't held to that limit.

NOTES.md has the finer rules.

## Mistakes that aren't noticed

Each of these gives a report with no warning:

- A disqualified row with another time or date, or with no time and another meet's name or leg, is
  taken for another race, so the result still counts. So does a split on a row that isn't
  disqualified.
- A corrected sheet doesn't replace the old one, and copies of a race needn't agree on their splits.
  Every time counts, so correct a row where it stands.
- A row with a blank `relay_leg` counts, though another gives the same time as a legal later leg.
- A sheet under another name, or in a folder inside `results`, is skipped, and a report doesn't say
  which sheets were read. One that's cut off just before its last `yes` is read as a legal swim.
- A conversions.csv that links to a missing file counts as no conversions. A novice event that needs
  one is then undecided, but a swim of an unpaired distance that would have converted doesn't bar.
- Lap times that are typed as splits, a wrong factor and a wrong distance, such as `10 free` or a
  conversion from 50 to 100, are believed.
- A medley relay's leg that's typed as an IM has its first splits counted as butterfly. Give the
  swimmer's own stroke.

The verdicts have limits too:

- Where two standards' categories or ages only overlap, a swimmer can be open under one and barred
  under the other.
- An expired time can bar a swimmer from the slower grade while they're too slow for the faster one.
- Only one swim that lacks a conversion is named, though one in another pool may be faster, and
  `bests` names none.

## Limits for other pools

A standard may list `other_pools`, in the meet's order of preference, as demo/regional.json does:

    {"event": "100 free", "qualifying": "1:15.00",
     "other_pools": [{"course": "SCY", "qualifying": "1:06.00"}]}

Each has a `course` other than the meet's, at most once, and just the kinds of limit that its
standard has. Its limits are for the paired distance if there is one, and are checked as the
standard's own are, with pace taken over that distance. Grades have to list the same pools, in any
order, and be grades the same way round in each.

A swim of a listed pool's event is compared, as swum, with that pool's limits, whether or not the
meet accepts conversions. For that standard it's never converted, and never lacks a conversion. Any
other swim that's converted counts as one in the meet's pool. The meet's pool comes first, and then
the list:

- Beating any pool's upper standard bars. The fastest such swim from the first pool is named.
- The entry time is the best from the first pool where one qualifies, even if a later pool has a
  lower time.
- Otherwise the row has the smallest improvement, or the first on a tie, and the other pools' follow
  in order. Then comes the reason for the fastest swim that was fast enough, from the first pool
  that has one, and last any missing conversion.

A listed pool's time is followed by its event if that isn't the row's, and by its course. A row on
such a time shows that pool's limits:

    needs 1.20  100 free  1:06.00 or faster in SCY  1:07.20 SCY at Gala on 2026-11-14
                                                    (or needs 2.30: 1:17.30 at Gala on 2026-11-14)

`bests` adds the best usable time, as swum, for each pool and event that any standard lists, whoever
it's for. They go under the event that was swum, after the meet's pool, as SCY, SCM and LCM.

## The library

Add it to a Stet project with `stet add DIR swim/qualify`, where DIR is this folder. qualify.stet
lists its types. It touches no files: the command, in src/qualify/, does that.

```stet
import time { Date }
import swim/qualify { Club, Meet, Race }

pub fn open_events(born: Date, season: [Race], meet: Meet) -> List<Text> {
  var club = Club()
  club.add_swimmer("Ada", born, :female)
  for race in season { _ = club.record("Ada", race) }
  open = club.assess("Ada", meet).entries.filter(entry => entry.verdict is :open(_))
  open.map(entry => "{entry.standard.event}")
}
```

A Club also has `add_conversion`, `usable_bests`, and `disqualify` for a result that's overturned.
An Entry has its row's `limits`, and its bracketed lines as `other_improvements`, `passed_over` and
`awaiting_conversion`. Each PoolTime has the `course` that it counts in, which is also the pool that
an improvement on it is for.

Read a meet with `Meet.from_json`, which makes all of the checks above. `json.decode<Meet>` ignores
a misspelled name and doesn't check pace, so it can open a novice event to a swimmer who's barred.

The checks across meets, legs and splits are on sheets alone. A Club takes two races for copies only
if their date, meet, course, event, time and leg all match. A caller can't correct a race, except by
disqualifying it.

## What's proved, and what's tested

Most of the proofs are about the library. They begin at the values that a Club is given, and end at
the values that it returns. That a club holds just what your sheets say, down to each time and each
`yes` under `disqualified`, is only tested. So is the printing of the reports.

Here a *swim* is a whole race or an official split. It's *legal* if it wasn't disqualified and isn't
from a relay leg after the first. A time is *usable* if its swim is legal, in date and of a kind
that the meet accepts. A swim is *listed* if the standard's `other_pools` has limits for its pool
and event. Pools go in order: the meet's own is *first*, and then those that the standard lists.

Proved of a club:

- Adding a swimmer, a race or a conversion adds just that, and a race goes to that swimmer alone.
  Disqualifying marks that race and its copies, and no other.
- A disqualified race never has a copy that isn't disqualified.
- A change is refused only for a repeated or unknown swimmer, an unknown race, a race before birth,
  splits out of order, copies that disagree on a disqualification, or a conversion that's repeated,
  changes the stroke or stays in one length of pool. Those are always refused, and a refusal changes
  nothing.

Proved of every assessment, in terms of the races that the club holds:

- The standards that are applied are those for the swimmer's category and age.
- A listed swim is judged as swum, by its pool's limits alone. Any other is judged by the standard's
  own, and only if it was swum in the meet's length of pool or is converted to it. An entry's
  `limits` are those that judged its time, or else the standard's own.
- Every entry time is a usable time of the swimmer's own. An event with a qualifying time is open
  only on one that's fast enough for its pool, and an event without one never needs a time.
- A swimmer is barred exactly when a legal swim of theirs beats the upper standard that judges it,
  however old it is. The fastest from the first pool that has one is named.
- If they aren't barred, a novice event is undecided exactly when a legal swim of theirs lacks a
  conversion. That means a swim of the event or its paired distance, in another length of pool, that
  isn't listed and has no conversion to the meet's pool and event. So before a novice event is open,
  each legal swim of it or its paired distance has been compared with an upper standard. A swim of
  any other distance counts only if it converts to the event.
- Under standards for exactly the same event, category and ages, a swimmer is both open and barred
  only if the bar is from a grade that's slower in every pool. Where the category or ages only
  overlap, they can be open under one standard and barred under the other.
- Unless an event is barred or undecided, it's open if any usable time qualifies, on the best from
  the first pool that has one. Of equal times, that's one with no conversion, and then the most
  recent. If none qualifies, each pool with a usable time has the exact improvement on its best. The
  verdict has the smallest, or the first on a tie, and the rest are in order.
- A swimmer who needs a time or an improvement, though a swim of theirs met the limit that judges
  it, is given a true reason why it can't be used. That's for the fastest such swim from the first
  pool that has one.
- A swimmer who needs a time or an improvement is told of a swim that lacks a conversion exactly
  when they have one that the meet would take once converted. It's the most recent, and then the
  fastest. No other verdict has that bracketed line.
- A converted time is the exact one, rounded up to a hundredth, and is for the stroke that was swum.
  Nothing checks that its factor and offset are believable.

Proved of the list of bests: it has the best usable time in each event that has one, in the meet's
pool and in each pool that a standard lists for it, and nothing else, in order of stroke, distance
and pool.

Neither an assessment nor a list of bests can panic. They fail exactly when the swimmer is unknown,
a conversion to the meet's pool takes one of their times to zero or less or overflows, or, for an
assessment, the age date is before their birth.

Proved of reading files, once their text has been parsed:

- A meet that `Meet.from_json` returns has no limit under 0.30 seconds for each metre or yard, in
  any pool, and nor has a race or a split that a row of results records.
- Once a disqualified row with no time has been read, it's never forgotten within that sheet, and
  every result that matches it is disqualified too, or else the sheet is refused. Which cells make
  two rows match is only tested, and so is carrying such a row from sheet to sheet.
- In the club that the command reads, from however many sheets, no result that isn't disqualified
  has the same swimmer, date, course, event and time as a disqualified race or one of its splits.
  The splits of a row with no finishing time are proved to be kept through its sheet, but which
  results match them is only tested, and so is carrying them from sheet to sheet.

Proved of the command: no report is printed until every results sheet that was found has been read
whole and parsed with no mistake, and there's at least one. Finding results.csv and the folder's
sheets is only tested, and so is refusing a name with the wrong capitals or a broken link. So is
their order, that each row comes from one line, and that every row counts in the report.

Checked at run time: a time, a distance, a relay leg and a factor are positive, a standard's ages
and times are in order, and so are a meet's dates. A standard's other pools differ from the meet's
and from each other, and have its kinds of limit, in order. Any two of a meet's standards for one
event, category and ages are grades in every pool. A file that breaks one of those is refused, and a
caller that builds such a value panics.

Also only tested: the rest of reading times, sheets and meets, including that a good file isn't
refused, which reason a refusal gives, and which swim is named when several leave an event
undecided, or tie on date and time.

- src/report_model.tests writes generated clubs and meets as CSV and JSON, and compares the rows of
  both reports with a plain model. src/model.tests does so for one event's verdict, race by race.
- src/sheets.tests generates sheets in which disqualified rows and results overlap, and checks at
  which line each is refused, in one sheet and across several. It does so for stray quote marks too.
- src/qualify/main.tests runs the command on the demo, on bad and misnamed files and on a failing
  disk. test/links.sh tries links and pipes among the sheets, and test/run.sh runs 300,000 races
  through the built command, in one sheet and in 3,000.
- test/caller.sh calls the library from another project.
