# Swimmers' Qualifying Times

Before every meet, a swim coach has to work out who can enter what. This program does that from the
club's race results and the meet's time standards. For each swimmer it lists the events that are
open, the swim that proves each entry, and the improvement needed for the rest. It's a library,
with a small command that drives it.

## Your first report

Run these commands from this folder. The first builds the program, and the second makes a folder for
a small club.

```sh
stet build src/qualify/main.stet -o tmp/qualify
mkdir -p tmp/club
```

A club needs two sheets, which you can also write in a spreadsheet and save as CSV. One lists the
swimmers, and the other has a row for each race. Keep all of the headings, even over a column that
you leave blank.

```sh
cat > tmp/club/swimmers.csv <<'END'
name,born,category
Ada,2015-05-01,female
Bo,2016-03-12,male
END
cat > tmp/club/results.csv <<'END'
swimmer,date,meet,course,event,time,relay_leg,official_splits,disqualified
Ada,2026-11-14,Autumn Gala,SCM,100 free,1:14.00,,,
Ada,2025-11-15,Old Gala,SCM,50 fly,38.45,,,
Bo,2026-11-14,Autumn Gala,SCM,100 free,1:17.30,,,
Bo,2026-12-05,Winter Gala,SCM,100 free,1:14.80,,,yes
END
```

Next, describe the meet. This one is in a 25 metre pool, which is written `SCM`. Its 100 free asks
for 1:15.00 or faster. Its 50 fly is for novices, so it's closed to anyone who has beaten 40.00.

```sh
cat > tmp/meet.json <<'END'
{
  "name": "County", "course": "SCM", "age_on": "2027-02-01",
  "times_from": "2026-01-01", "times_until": "2027-01-15",
  "standards": [
    {"event": "100 free", "qualifying": "1:15.00"},
    {"event": "50 fly", "upper": "40.00"}
  ]
}
END
```

Now ask who can enter what.

```sh
tmp/qualify entries tmp/club tmp/meet.json
```

```text
County (SCM): ages on 2027-02-01, times from 2026-01-01 to 2027-01-15

Ada, age 11
  open    100 free  1:15.00 or faster  1:14.00 at Autumn Gala on 2026-11-14
  barred  50 fly    40.00 or slower    38.45 at Old Gala on 2025-11-15

Bo, age 10
  open        50 fly    40.00 or slower    enter with no time
  needs 2.30  100 free  1:15.00 or faster  1:17.30 at Autumn Gala on 2026-11-14
                                           (disqualified: 1:14.80 at Winter Gala on 2026-12-05)
```

Ada can enter the 100 free on her 1:14.00. Her 38.45 is too old to be an entry time, but it still
bars her from the novice race. Bo's 1:14.80 was disqualified, so he needs to take 2.30 seconds off
his 1:17.30.

## Reading a report

Each row begins with one of five verdicts:

- `open` means that the swimmer may enter, on the swim that's shown.
- `needs 2.30` gives the seconds that they have to take off their best usable time.
- `needs a time` means that they have no usable time for the event.
- `barred` means that they've beaten a novice event's upper standard.
- `undecided` is a novice event that they've swum in another length of pool, over the same distance
  or its paired one. Adding a conversion to the meet's pool and event settles it. In freestyle, 400
  metres is paired with 500 yards, 800 with 1000, and 1500 with 1650.

A *swim* is a whole race or an official split. It's *legal* if it wasn't disqualified and had a
standing start, which a relay leg after the first doesn't. Any legal swim can bar a novice. A time
is *usable* as an entry time if its swim is legal, in date and of a kind that the meet accepts.

Under an event that needs a time or an improvement, a line in brackets says why a swim that was fast
enough can't be used. If the meet accepts conversions, another names a swim that lacks one, as in
`(no conversion for 1:06.00 LCM at Gala on 2026-11-14)`.

To list the best times that the meet accepts, write `bests` in place of `entries`. Both list the
swimmers in the order of swimmers.csv. To choose your own, add `--swimmer Ada` for each, in the
order that you want. A mistake in the input prints no report, and the command exits with 1.

## The files

demo/ has a fuller club and three meets, with made-up standards and conversions. You can try them
with `tmp/qualify entries demo/club demo/county.json`.

Times have two decimals, as in `31.20` or `1:05.32`. An event is a distance and `free`, `back`,
`breast`, `fly` or `IM`. A course is a length of pool: `SCY` (25 yd), `SCM` (25 m) or `LCM` (50 m).

A club is a folder of CSV sheets, each with all of its columns:

- **swimmers.csv** has each `name`, the date they were `born`, and a `category` of `female` or `male`.
- **results.csv** has one row for each race, in any order.
  - A line break inside any cell is refused, even in a heading or a column of your own. It usually
    comes from a stray quote mark, such as a ditto.
  - For a relay, give the swimmer's own event and time, and their `relay_leg`. Only leg 1 can count.
  - `official_splits` are timed from the start, as in `50=35.10 100=1:19.85`. A medley's count as
    butterfly in its first quarter, and not after that.
  - Put `yes` under `disqualified` on the race's own row, which then needs no time. If it has none,
    the sheet is refused when a row with the same swimmer, date, meet, course, event and leg isn't
    disqualified. Mark the result itself, or name heats and finals as different meets.
  - Rows with the same swimmer, date, course, event and time have to agree on `disqualified`,
    whatever their meets and legs. If a heat and a final really tied, blank the disqualified time,
    and name the meets differently.
  - A split on a disqualified row counts there as a disqualified time for the event that it's a swim
    of, even if the row has no finishing time. Splits on other rows aren't compared.
- **results/** is an optional folder, where you can drop each gala's sheet as it comes, like
  demo/club/results/league-round-1.csv.
  - Each file directly in it whose name ends in `.csv`, in capitals or not, is a results sheet.
    Other files, folders and names that begin with a dot are skipped.
  - A sheet has its own line of headings, with all of results.csv's columns in any order. It may
    have no rows, and its name says nothing about its races.
  - results.csv is read first, and may be left out if the folder has a sheet. The folder's follow in
    order of name, by character code, so `10.csv` comes before `9.csv`.
  - They're checked as results.csv is, and the rules on disqualified rows hold from one sheet to
    another. So when a result is overturned, mark it in the sheet that has it.
  - If any sheet has a mistake or can't be read, there's no report. The first mistake is named, as
    in `results/winter.csv: no swimmer is named "Bo", on line 3`.
- **conversions.csv** is optional. Its headings are `from_course`, `from_event`, `to_course`,
  `to_event`, `factor` and `offset`. A time is multiplied by `factor` and rounded up to a hundredth,
  and then `offset` seconds are added (0 for none). A row converts one way, and rows aren't chained.

A club is refused if its folder holds anything named `results.csv`, `results` or `conversions.csv`
but for its capitals, such as `Results.csv`. Other files and folders there are skipped.

A meet is a JSON file. Ages are taken on `age_on`, and an entry time has to be swum from
`times_from` to `times_until`, including both. `accepts` can turn on `opening_legs`, `splits` and
`conversions`. Each standard has an `event`, and any of `category`, `min_age`, `max_age`,
`qualifying` (the slowest time that may enter) and `upper` (anyone who has been faster is barred).

Two standards for the same event, category and ages are refused, so put an event's `qualifying` and
`upper` in one. The exception is grades, as at an A and B meet, where one's `upper` is equal to or
slower than the other's `qualifying`. Grades get separate verdicts, and so do standards whose
category or ages differ, even if they overlap.

A result, a split, a qualifying time or an upper standard is refused if it's under 0.30 seconds for
each metre or yard of its distance, disqualified or not. So 30.00 is allowed for 100 free, and
`1.20`, meant as 1:20, isn't. Conversions, and the times that a library caller builds, are trusted,
and aren't held to that limit.

NOTES.md has the finer rules.

## Mistakes that aren't noticed

Each of these gives a report with no warning:

- A disqualified row with another time or date, or with no time and another meet's name or leg, is
  taken for another race, so the result still counts. So does a split on a row that isn't
  disqualified.
- A corrected sheet doesn't replace the old one, and copies of a race needn't agree on their splits.
  Every time counts, so correct a row where it stands.
- A row with a blank `relay_leg` counts, though another gives the same time as a later leg that
  isn't disqualified.
- A sheet under another name, or in a folder inside `results`, is skipped, and a report doesn't say
  which sheets were read. One that's cut off just before its last `yes` loses that mark.
- A conversions.csv that links to a missing file counts as no conversions. A novice event that needs
  one is then undecided, but a swim of an unpaired distance that would have converted doesn't bar.
- Lap times that are typed as splits, a wrong factor and a wrong distance, such as `10 free` or a
  conversion from 50 to 100, are believed.
- A medley relay's leg that's typed as an IM has its first splits counted as butterfly. Give the
  swimmer's own stroke.

The verdicts have limits too:

- Where two standards' categories or ages only overlap, a swimmer can be open under one and barred
  under the other.
- An expired time can bar a swimmer from the slower grade while they're too slow for the faster one.
- Only one swim that lacks a conversion is named, though one in another pool may be faster, and
  `bests` names none.

## Limits for other pools

A standard may list `other_pools`, in the meet's order of preference, as demo/regional.json does:

    {"event": "100 free", "qualifying": "1:15.00",
     "other_pools": [{"course": "SCY", "qualifying": "1:06.00"}]}

Each has a `course` other than the meet's, at most once, and just the kinds of limit that its
standard has. Its limits are for the paired distance if there is one, and are checked as the
standard's own are, with pace taken over that distance. Grades have to list the same pools, in any
order, and be grades the same way round in each.

A swim of a listed pool's event is compared, as swum, with that pool's limits, whether or not the
meet accepts conversions. For that standard it's never converted, and never lacks a conversion. Any
other swim that's converted counts as one in the meet's pool. The meet's pool comes first, and then
the list:

- Beating any pool's upper standard bars. The fastest such swim from the first pool is named.
- The entry time is the best from the first pool where one qualifies, even if a later pool has a
  lower time.
- Otherwise the row has the smallest improvement, or the first on a tie, and the other pools' follow
  in order. Then comes the reason for the fastest swim that was fast enough, from the first pool
  that has one, and last any missing conversion.

A listed pool's time is followed by its event if that isn't the row's, and by its course. A row on
such a time shows that pool's limits:

    needs 1.20  100 free  1:06.00 or faster in SCY  1:07.20 SCY at Gala on 2026-11-14
                                                    (or needs 2.30: 1:17.30 at Gala on 2026-11-14)

`bests` adds the best usable time, as swum, for each pool and event that any standard lists, whoever
it's for. They go under the event that was swum, after the meet's pool, as SCY, SCM and LCM.

## The library

Add it to a Stet project with `stet add DIR swim/qualify`, where DIR is this folder. qualify.stet
lists its types. It touches no files: the command, in src/qualify/, does that.

```stet
import time { Date }
import swim/qualify { Club, Meet, Race }

pub fn open_events(born: Date, season: [Race], meet: Meet) -> List<Text> {
  var club = Club()
  club.add_swimmer("Ada", born, :female)
  for race in season { _ = club.record("Ada", race) }
  open = club.assess("Ada", meet).entries.filter(entry => entry.verdict is :open(_))
  open.map(entry => "{entry.standard.event}")
}
```

A Club also has `add_conversion`, `usable_bests`, and `disqualify`, which marks an overturned race
and each copy of it. An Entry has its row's `limits`, and its bracketed lines as
`other_improvements`, `passed_over` and `awaiting_conversion`. Each PoolTime has the `course` that
it counts in, which is also the pool that an improvement on it is for.

Read a meet with `Meet.from_json`, which makes all of the checks above. `json.decode<Meet>` ignores
a misspelled name and doesn't check pace, so it can open a novice event to a swimmer who's barred.

The checks across meets, legs and splits are on sheets alone. A Club takes two races for copies only
if their date, meet, course, event, time and leg all match. A caller can't correct a race, except by
disqualifying it.

## What's proved, and what's tested

The three rules of the brief are proved for every club and meet:

- **Times are compared in whole hundredths of a second.** The improvement that a swimmer needs is
  exact, and a converted time is rounded up, so rounding never earns an entry.
- **A disqualified swim never qualifies anyone,** and nor does a split or a copy of it.
- **A swimmer who has beaten a novice event's upper standard is barred from it,** however long ago,
  and whatever they've swum since. The swim has to be legal, and nobody is barred without one. If a
  swim of the event or its paired distance can't be compared for want of a conversion, the event
  isn't open. A swim of any other distance counts only if it converts to the event.

Those proofs begin at the races that the library is given, and end at the answers that it returns.
That a club holds just what your sheets say, down to each time and each `yes` under `disqualified`,
is only tested. So is the printing of the reports.

This much more is proved of the answers:

- A swimmer is judged by the standards for their category and age, and each time by the limits for
  its own pool, or for the pool that it's converted to. Nothing checks that a conversion's factor
  and offset are believable.
- Every entry time is the swimmer's own, usable and fast enough. Anyone who has such a time gets the
  entry unless the event is barred or undecided, and it's their best from the first pool where they
  have one.
- A swimmer who is too slow is shown the smallest improvement that would do. The lines in brackets
  are true, and are there whenever they should be.
- Nobody is both let into a race and barred from it, unless the bar is from a slower grade. That
  holds for standards with exactly the same event, category and ages, and not for ones that overlap.
- The list of bests has the best usable time for each event and pool that it covers, and nothing
  else, in order of stroke, distance and pool.
- Neither answer can panic. They fail only for an unknown swimmer, a conversion that takes one of
  their times to zero or less or overflows, or, for entries, an age date before their birth.
- A change to a club does just what was asked, to that swimmer alone. It's refused exactly when it
  has one of the mistakes that the library looks for, and then it changes nothing.

A few things are proved of reading the files, once their text has been parsed:

- No recorded time or split, and no limit in a meet that `Meet.from_json` returns, is under 0.30
  seconds for each metre or yard.
- However many sheets there are, no result stands with the same swimmer, date, course, event and
  time as a disqualified race or one of its splits.
- A disqualified row with no time, and its splits, are remembered to the end of their sheet, and no
  result that matches the row can stand. Which results match the row or its splits is only tested,
  and so is carrying them from sheet to sheet.
- No report is printed until every results sheet that was found has been read whole with no mistake,
  and there's at least one. Finding the sheets is only tested, and so is refusing a name with the
  wrong capitals or a broken link. So is their order, that each row comes from one line, and that
  every row counts in the report.

Some rules are checked as the program runs. Times, distances, relay legs and factors have to be
positive, and ages, limits and dates have to be in order. A meet's other pools and grades have to
follow the rules above. A file that breaks one of those is refused, and a caller that builds such a
value panics.

The rest is only tested. That includes the rest of reading times, sheets and meets, that a good file
isn't refused, which reason a refusal gives, and which swim is named when several leave an event
undecided, or tie on date and time.

- src/report_model.tests writes generated clubs and meets as CSV and JSON, and compares the rows of
  both reports with a plain model. src/model.tests does so for one event's verdict, race by race.
- src/sheets.tests generates sheets in which disqualified rows and results overlap, and checks at
  which line each is refused, in one sheet and across several. It does so for stray quote marks too.
- The tests in src/qualify/ run the command on the demo, on bad and misnamed files and on a failing
  disk. test/links.sh tries links and pipes among the sheets, and test/run.sh runs 300,000 races
  through the built command, in one sheet and in 3,000.
- test/caller.sh calls the library from another project, and test/readme.sh runs the example at the
  top of this page.
