# Notes

## Open questions

SPEC.md is silent on these. Each has the answer that the program gives today.

- **Are two rows with the same swimmer, date, meet, course, event, time and leg one race?** Yes, so
  disqualifying one disqualifies both, and a sheet in which they disagree is refused. A heat and a
  final that tie need different meet names.
- **Should a swimmer be told that a missing conversion may have cost them an entry?** They aren't.
  With only a swim from another pool and no conversion, they need a time, and no reason is given. A
  conversions.csv that's misnamed, or is a broken link, counts as no conversions.
- **Which swims bar a novice?** Every legal swim from a standing start, whatever its date. That
  includes an expired time, and an opening leg, a split or a converted time that the meet wouldn't
  accept as an entry time. A disqualified swim doesn't bar, and nor does a later relay leg.
- **Is equalling a standard beating it?** No. A time equal to the upper standard doesn't bar. A time
  equal to the qualifying time qualifies.
- **What if a novice has swum the event in another pool, and no conversion is given?** Nobody can
  tell whether they've beaten the upper standard, so the event is undecided, and not open. A
  conversion to a different event, such as 400 metres to 500 yards, doesn't settle it.
- **Does any part of a disqualified race stand?** No, not even a split from before the fault. Some
  governing bodies let an opening leg stand when a teammate is disqualified. To follow them, record
  that leg as not disqualified.

## Rules that must always hold

1. A disqualified swim never qualifies anyone, and nor does any split or copy of it.
2. A swimmer who has beaten an event's upper standard is barred from it, whatever they've swum
   since. Nobody else is barred.
3. Every entry time comes from a swim of that swimmer's that the meet accepts: in date, from a
   standing start, and an opening leg, a split or a conversion only where the meet allows it.
4. A swimmer with a usable time that meets the standard gets the entry, on their best such time,
   unless the upper standard stands in the way.
5. The improvement needed is exact to the hundredth, and rounding a conversion never flatters a time.
6. A swimmer is held to the standards for their category and their age on the meet's age date.
7. A disqualification that's written down is never ignored in favour of the same race's result.
8. A novice event isn't open until every legal swim of it, or of its paired distance, has been
   compared with the upper standard.

## Other rules

- Someone born on 29 February has their birthday on 1 March in other years.
- Of equal best times, one that needed no conversion is the proof, and then the most recent.
- A bar under one standard doesn't close the event under another grade, category or age group.
- With three or more standards for one event, category and ages, every two have to be grades.
- A split of an opening leg is usable only if the meet accepts both splits and opening legs.
- Only a swim of the same event or its paired distance leaves an event undecided, and the first that
  was recorded is named. That includes a split, so the 400 split of a 500 free in yards needs a
  conversion of its own.
- Names have to match exactly, apart from plain spaces around a cell. A no-break space, or an accent
  that's encoded another way, makes a different name.
- A disqualified row with no time records no race, so its date isn't checked against the swimmer's
  birth, and its splits needn't be readable or in order. Those that can be read are held to the
  limit on pace.
- These are refused: two swimmers with one name, a row for an unknown swimmer, a race or an age date
  before the swimmer's birth, a conversion that's given twice, changes the stroke or stays in one
  length of pool, a conversion that leaves a time at zero or less, and an upper standard slower than
  the qualifying time.
