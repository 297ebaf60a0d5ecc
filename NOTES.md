# Notes

## Open questions

SPEC.md is silent on these. Each has the answer that the program gives today.

- **Which swims bar a novice?** Every legal swim from a standing start, whatever its date. That
  includes an expired time, and an opening leg, a split or a converted time that the meet wouldn't
  accept as an entry time. A disqualified swim doesn't bar, and nor does a later relay leg.
- **Is equalling a standard beating it?** No. A time equal to the upper standard doesn't bar. A time
  equal to the qualifying time qualifies.
- **What if a novice has swum the event in another pool, and no conversion is given?** Nobody can
  tell whether they've beaten the upper standard, so the event is undecided, and not open. A
  conversion to a different event, such as 400 metres to 500 yards, doesn't settle it.
- **Does any part of a disqualified race stand?** No, not even a split from before the fault. Some
  governing bodies let an opening leg stand when a teammate is disqualified. To follow them, record
  that leg as not disqualified.

## Rules that must always hold

1. A disqualified swim never qualifies anyone, and nor does any split or copy of it.
2. A swimmer who has beaten an event's upper standard is barred from it, whatever they've swum
   since. Nobody else is barred.
3. Every entry time comes from a swim of that swimmer's that the meet accepts: in date, from a
   standing start, and an opening leg, a split or a conversion only where the meet allows it.
4. A swimmer with a usable time that meets the standard gets the entry, on their best such time,
   unless the upper standard stands in the way.
5. The improvement needed is exact to the hundredth, and rounding a conversion never flatters a time.
6. A swimmer is held to the standards for their category and their age on the meet's age date.

## Other rules

- Someone born on 29 February has their birthday on 1 March in other years.
- Of equal best times, one that needed no conversion is the proof, and then the most recent.
- A split of an opening leg is usable only if the meet accepts both splits and opening legs.
- A swimmer who fits two standards for one event, such as an age group's and an open one, gets a
  separate verdict for each.
- Only a swim of the same distance and stroke leaves an event undecided. A 500 free in yards has no
  bearing on the 400 free unless a conversion links them.
- Names have to match exactly, apart from spaces around a cell.
- A disqualified row with no time is skipped, so its swimmer, date and splits aren't checked against
  the club.
- These are refused: two swimmers with one name, a time for an unknown swimmer, a race or an age date
  before the swimmer's birth, a conversion that's given twice, changes the stroke or stays in one
  length of pool, a conversion that leaves a time at zero or less, and an upper standard slower than
  the qualifying time.
