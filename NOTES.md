# Notes

## Open questions

Each has the answer that the program gives today.

- **Is a disqualified row with a time the same race as a legal row with another time?** No, they're
  taken for a heat and a final. So if an overturned 1:10.00 is written again as a disqualified
  1:10.01, or with another date or meet, the 1:10.00 still counts. The alternative, for the time, is
  to refuse that pair too until heats and finals are named as different meets.
- **Which is the fastest of one day's swims that have no conversion, if their pools or distances
  differ?** The one with the lowest time as it was swum, since nothing converts them.

## Rules that must always hold

1. A disqualified swim never qualifies anyone, and nor does any split or copy of it.
2. A swimmer who has beaten an event's upper standard is barred from it, whatever they've swum
   since. Nobody else is barred.
3. Every entry time comes from a swim of that swimmer's that the meet accepts: in date, from a
   standing start, and an opening leg, a split or a conversion only where the meet allows it.
4. A swimmer with a usable time that meets the standard gets the entry, on their best such time,
   unless the upper standard stands in the way.
5. The improvement needed is exact to the hundredth, and rounding a conversion never flatters a time.
6. A swimmer is held to the standards for their category and their age on the meet's age date.
7. A disqualification that's written down is never ignored in favour of the same race's result.
8. A novice event isn't open until every legal swim of it, or of its paired distance, has been
   compared with the upper standard.

## Other rules

- Every legal swim from a standing start can bar a novice, whatever its date. That includes an
  expired time, and an opening leg, a split or a converted time that the meet wouldn't accept as an
  entry time. A disqualified swim doesn't bar, and nor does a later relay leg.
- A time equal to the upper standard doesn't bar. A time equal to the qualifying time qualifies.
- No part of a disqualified race stands, not even a split from before the fault. To let an opening
  leg stand when a teammate is disqualified, record that leg as not disqualified.
- Disqualifying one copy of a race disqualifies them all.
- Only a swim of the same event or its paired distance leaves an event undecided, and the first that
  was recorded is named. That includes a split, so the 400 split of a 500 free in yards needs a
  conversion of its own. A conversion to a different event doesn't settle it, and a bar comes first.
- A swimmer who needs a time or an improvement, at a meet that accepts conversions, is told of a
  swim of that event or its paired distance that the meet would accept, but that has no conversion
  to its pool and event, however slow. Of several, it's the most recent, then the fastest, then the
  first recorded. That changes no verdict.
- A conversions.csv that's misnamed, or is a broken link, counts as no conversions.
- Someone born on 29 February has their birthday on 1 March in other years.
- Of equal best times, one that needed no conversion is the proof, and then the most recent.
- With three or more standards for one event, category and ages, every two have to be grades.
- A split of an opening leg is usable only if the meet accepts both splits and opening legs.
- Names have to match exactly, apart from plain spaces around a cell. A no-break space, or an accent
  that's encoded another way, makes a different name.
- A disqualified row with no time records no race, so its date isn't checked against the swimmer's
  birth, and its splits needn't be readable or in order. Those that can be read are held to the
  limit on pace.
- These are refused: two swimmers with one name, a row for an unknown swimmer, a race or an age date
  before the swimmer's birth, a conversion that's given twice, changes the stroke or stays in one
  length of pool, a conversion that leaves a time at zero or less, and an upper standard slower than
  the qualifying time.
