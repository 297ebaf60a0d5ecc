# Notes

## Open questions

Each has the answer that the program gives today.

- **Should a conversions.csv that links to a missing file stop the report, as `results` does?** No,
  it counts as no conversions. A novice event that needs one is then undecided, but a swim of an
  unpaired distance that would have converted to it doesn't bar.

## Rules that must always hold

1. A disqualified swim never qualifies anyone, and nor does any split or copy of it.
2. A swimmer who has beaten an event's upper standard in any of its pools is barred from it,
   whatever they've swum since, and even if they qualify in another pool. Nobody else is barred.
3. Every entry time comes from a swim of that swimmer's that the meet accepts: in date, from a
   standing start, and an opening leg, a split or a conversion only where the meet allows it.
4. A swimmer with a usable time that meets the standard gets the entry, unless the upper standard
   stands in the way. It's on their best such time from the first pool that has one: the meet's
   own, and then those that the standard lists, in its order.
5. The improvement needed is exact to the hundredth, and rounding a conversion never flatters a time.
6. A swimmer is held to the standards for their category and their age on the meet's age date.
7. A disqualification that's written down is never ignored in favour of the same race's result,
   whichever sheets they're in.
8. A novice event isn't open until every legal swim of it, or of its paired distance, has been
   compared with the upper standard.
9. Where a standard has limits for a swim's pool and event, those alone judge it. No unconverted
   time is compared with another pool's limit.
10. No report is printed unless every results sheet has been read in full.
11. A club with no `results` folder gets the answers and the messages that results.csv alone gives,
    unless its own folder can't be listed or holds a name with the wrong capitals.
12. No report is printed while a time or split on a disqualified row also stands as that swimmer's
    result for that event, date and course.
13. Each row of results comes from one line.

## Other rules

- Every legal swim from a standing start can bar a novice, whatever its date. That includes an
  expired time, and an opening leg, a split or a converted time that the meet wouldn't accept as an
  entry time. A disqualified swim doesn't bar, and nor does a later relay leg.
- A time equal to the upper standard doesn't bar. A time equal to the qualifying time qualifies.
- No part of a disqualified race stands, not even a split from before the fault. To let an opening
  leg stand when a teammate is disqualified, record that leg as not disqualified.
- Disqualifying one copy of a race disqualifies them all.
- A disqualified row with a time and a legal row with another time are two races, as a heat and a
  final are. So if an overturned 1:10.00 is written again as a disqualified 1:10.01, or with another
  date, the 1:10.00 still counts.
- Only a swim of the same event or its paired distance leaves an event undecided, and the first that
  was recorded is named. That includes a split, so the 400 split of a 500 free in yards needs a
  conversion of its own. A conversion to a different event doesn't settle it, and a bar comes first.
- The 400 split of a 500 free in yards still counts for a 400 free that lists SCY. The listed limits
  are for the 500, so the split goes as any other swim does. With no conversion of its own, it
  leaves a novice 400 undecided, though the 500 has been compared. With one, it can bar or qualify.
- A swimmer who needs a time or an improvement, at a meet that accepts conversions, is told of a
  swim of that event or its paired distance that the meet would accept, but that has no conversion
  to its pool and event, however slow. Of several, it's the most recent, then the fastest, then the
  first recorded. The fastest is the lowest time as it was swum, even if their pools or distances
  differ. A swim that the standard has limits for is never named. That changes no verdict.
- A swim from a listed pool that isn't of that pool's event counts only by a conversion, and its row
  shows the standard's own limits.
- If a standard has no limits, an entry on a listed pool's time is under `any time in SCY`.
- The order in which results sheets are read decides which swim was recorded first, and `Z.csv`
  comes before `a.csv`. A mistake in them is reported after any in swimmers.csv, and before any in
  conversions.csv.
- Rows in different sheets have to agree on a disqualification, as rows in one sheet do. If they
  don't, the later row is the mistake.
- A line break in a cell of results is a line feed or a carriage return, even in a row that's
  otherwise blank. It's reported at the line where its row begins. The other sheets may have them.
- A sheet that's a broken link can't be read, and that includes results.csv, even if the folder has
  a sheet. A `results` folder that can't be listed stops the report too, and so does a `results`
  link that leads nowhere, however it's broken.
- A link is followed within the club's folder, and one that leads out of it can't be read. A link to
  a folder is skipped as a folder is. A pipe or a device with a sheet's name in `results` is
  refused.
- A name with the wrong capitals is reported after any mistake in swimmers.csv, and before any in
  the results. Of several, it's the first by character code. If the club's folder can't be listed,
  there's no report.
- A plain file named `results` is ignored, and so is a link to one.
- Someone born on 29 February has their birthday on 1 March in other years.
- Of equal best times, one that needed no conversion is the proof, and then the most recent.
- With three or more standards for one event, category and ages, every two have to be grades.
- A split of an opening leg is usable only if the meet accepts both splits and opening legs.
- Names have to match exactly, apart from plain spaces around a cell. A no-break space, or an accent
  that's encoded another way, makes a different name.
- A disqualified row with no time records no race, so its date isn't checked against the swimmer's
  birth, and its splits needn't be readable or in order. Those that can be read are held to the
  limit on pace, and are disqualified times. One for the whole distance counts for the row's event.
- These are refused: two swimmers with one name, a row for an unknown swimmer, a race or an age date
  before the swimmer's birth, a conversion that's given twice, changes the stroke or stays in one
  length of pool, a conversion that leaves a time at zero or less, and an upper standard slower than
  the qualifying time, in any pool.
- A conversion that leaves a time at zero or less is refused even if the standards take that swim as
  it was swum.
