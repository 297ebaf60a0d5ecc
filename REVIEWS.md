# Reviews

## 2027-01-08, at a1c3790

One small bug was found. No verdict was wrong for the races that had been read.

### What was tried

All of it went through the built command. The library wasn't called on its own.

- 3,000 generated clubs, with times within hundredths of each limit, splits, relays, conversions,
  other pools and disqualifications, spread over sheets with shuffled columns. A separately written
  model agreed on every verdict, its swim, and the sheet and line of every refusal.
- Odd sheet names, links, pipes, a club inside `results`, a report fed back in, and a sheet twice.
- Sheets that are cut short, encoded otherwise, or have repeated or extra columns. Odd times, dates,
  legs, factors and marks for a disqualification. Bad meets, and birthdays on 29 February.
- 90,000 races of 29 splits each against 660 standards took under 2 seconds, and so did 50,000 rows
  for one swimmer.

Below, Ada is female and born 2015-05-01, and races are hers, 100 free SCM, at Gala on 2026-11-14.
The meet is SCM, with ages on 2027-02-01 and times from 2026-01-01 to 2027-01-15. Its 100 free is
either "the novice event", with an upper standard of 1:20.00, or has a qualifying time of 1:15.00.

### Bugs

1. **One kind of broken `results` link is taken for no folder.** It's rare: a name on the way to the
   link's target has to be a plain file, such as a placeholder that's left where a folder was.
   - Input: the novice event, with 1:25.00 in results.csv, and then
     `touch club/drive; ln -s drive/galas club/results`.
   - Right answer: no report, and exit 1. NOTES.md says that a `results` that's a broken link stops
     the report, since a sheet there could bar someone. With no `drive` at all, it does stop.
   - What it did: both commands print a report and exit with 0, with no warning. Her row is
     `open  100 free  1:20.00 or slower  1:25.00 at Gala on 2026-11-14`.

### For the owner to decide

These follow the written rules, or ordinary CSV, but could cost a swimmer. Each was seen, and each
exits with 0 and no warning.

1. **Should a misnamed results.csv or folder be refused?** With 1:19.99 in `Results.csv` and 1:25.00
   in `results/w.csv`, the novice event is open, on a disk where capitals matter. `Results.csv` alone
   is reported missing, so the first sheet in the folder takes that warning away. It's open too if
   the fast swim is in `Results/w.csv` or `results/2025/w.csv`. Reports don't say which sheets were
   read.
2. **Should a line break in a meet's name be refused?** Two ditto marks, typed in a text editor, make
   one quoted cell of all that's between them. With these rows, Ada is open on Bo's 1:10.00, at a
   garbled meet, and Bo needs a time. In an extra column of notes, a row is lost with no sign at all.

       Ada,2026-11-14,",SCM,100 free,1:25.00,,,
       Bo,2026-11-14,",SCM,100 free,1:10.00,,,

3. **Should a disqualification be matched though the meet is spelled another way?** That's likelier
   now that sheets come from different people. A 1:14.00 at `Gala` still qualifies when another sheet
   disqualifies 1:14.00 at `gala`, or has a disqualified row with no time at `Gala 2026`.
4. **Should a corrected sheet beside the old one be noticed?** If `w.csv` has 1:14.00, and
   `w (1).csv` corrects it to 1:17.00 or to a disqualified 1:14.01, she's still open on 1:14.00.
5. **Should splits and converted times be checked against the race?** Lap times that are typed as
   splits, `50=36.00 100=41.00` in a 200 free of 2:40.00, open the 100 free on 41.00. A factor of
   0.111, meant as 1.11, opens it on 7.33.
6. **Should a bar close an event under an overlapping standard?** With the novice event for 11 and
   under, and a qualifying time of 1:30.00 for girls of 11 and under, 1:16.00 is both open and barred.
7. **Should a sheet have to end with a line break?** One that's cut off just before its last `yes`
   is read as a legal swim, which qualifies.

## 2027-01-08, a second look, at 75f6c0d

No new bug was found. The code hasn't changed since the review above, and its bug is still there.

### What was tried

- The library, from another project: a known answer hidden among ties, a race that's recorded again
  or given splits, disqualifying twice, a copy of a club, the largest times, every birthday of four
  years, and writing times and a meet out and reading them back.
- 1,000 generated seasons, with one thing changed. Shuffling or doubling the rows changed no
  verdict, and a meet that accepts more, or older times, never gave a worse one.
- Options, clubs and meets reached by links, `..` and pipes, and every byte in a sheet's name.
- Meets with nulls, repeated names and wrong types, sheets as spreadsheets save them, and 12,000
  damaged copies of the demo. None gave a panic, or part of a report.
- 300,000 races with a split every 25, 150 conversions and 3,600 standards that list another pool.
  `entries` took 10 seconds, and `bests` 23 to 29, against 3 with no pool listed. That's far more
  than a real club has.

### For the owner to decide

Ada, her races and the meet are as above. Each case follows the written rules, and was seen to give
its answer with no error.

1. **Should a split that has a row of its own fall with its race?** Some lists of results give an
   official split as a time of its own. With these rows, the 100 free is open on 1:14.00, though
   that's the split of a disqualified race, and the meet accepts no splits.

       Ada,2026-11-14,Gala,SCM,200 free,2:40.00,,100=1:14.00,yes
       Ada,2026-11-14,Gala,SCM,100 free,1:14.00,,,

2. **Should rows that differ only in `relay_leg` be noticed?** One sheet may give the leg and
   another leave it blank. A 1:14.00 with a blank leg opens the 100 free, though another row has
   1:14.00 on the same day, at the same meet, as a disqualified leg 1, or as leg 3.
3. **Should a relay leg of an IM be refused?** It's how a medley relay is likely to be mistyped.
   `200 IM,2:30.00,1,50=36.00` takes the opening backstroke for butterfly. If the meet accepts legs
   and splits, it opens a 50 fly of 39.00, and doesn't bar her from a novice 50 back of 40.00.
4. **Should the library offer a second, laxer way to read a meet?** A caller may use
   `json.decode<Meet>` in place of `Meet.from_json`, and README.md doesn't warn against it. It takes
   both `"uper": "1:20.00"` and `"upper": "1.20"`, and the novice event is then open on 1:10.00.
5. **Should copies of a race have to agree on their splits?** If one copy of a 200 free has
   `100=1:14.00` and a later one corrects it to `100=1:17.00`, she's open on 1:14.00, where splits
   are accepted. A library caller can't correct a race either, except by disqualifying it.
6. **Should distances be checked?** A 1:10.00 that's typed as `10 free` doesn't bar her from the
   novice event, and a standard that's typed so bars nobody. A conversion from `LCM,50 free` to
   `SCM,100 free`, with a factor of 1 and an offset of -0.80, opens the 100 free on 32.20.
7. **Should an expired time leave a swimmer with no grade?** With an A grade of 1:15.00 and a B grade
   of 1:15.00 to 1:25.00, an expired 1:14.00 and a current 1:20.00 are too slow for A and barred
   from B, so she can't swim the event at all.
8. **Should every pool that lacks a conversion be named?** At a meet that accepts conversions, with
   1:06.00 LCM in March and 1:30.00 SCY in November, only the slow 1:30.00 is named, so the coach
   has no reason to add the conversion that would enter her. `bests` names neither.
