# Notes

## Rules that must always hold

1. A disqualified swim never qualifies anyone, and nor does any split or copy of it.
2. A swimmer with a legal swim that beats an event's upper standard, in any of its pools, is barred
   from it, whatever they've swum since, and even if they qualify in another pool. That includes an
   expired time, and an opening leg, a split or a converted time that the meet wouldn't accept as an
   entry time. Nobody else is barred.
3. Every entry time comes from a legal swim of that swimmer's that the meet accepts: in date, and an
   opening leg, a split or a conversion only where the meet allows it.
4. A swimmer with a usable time that meets the standard gets the entry, unless the upper standard
   stands in the way. It's on their best such time from the first pool that has one: the meet's
   own, and then those that the standard lists, in its order.
5. The improvement needed is exact to the hundredth, and rounding a conversion never flatters a time.
6. A swimmer is held to the standards for their category and their age on the meet's age date.
7. A disqualification that's written down is never ignored in favour of the same race's result,
   whichever sheets they're in. So no report is printed while a time or split on a disqualified row
   also stands as that swimmer's result for that event, date and course.
8. A novice event isn't open until every legal swim of it, or of its paired distance, has been
   compared with the upper standard.
9. Where a standard has limits for a swim's pool and event, those alone judge it. No unconverted
   time is compared with another pool's limit.
10. No report is printed unless every results sheet has been read in full.
11. Each row of results comes from one line.

## Other rules

Verdicts:

- Someone born on 29 February has their birthday on 1 March in other years.
- A split of an opening leg is usable only if the meet accepts both splits and opening legs.
- Of equal best times, one that needed no conversion is the proof, and then the most recent.
- Of several swims that leave an event undecided, the first that was recorded is named. Races are
  recorded in the order in which their sheets are read.
- Under an event that needs a time or an improvement, the swim that's named as lacking a conversion
  is one of that event or its paired distance that the meet would take once converted, however slow.
  It changes no verdict. Of several, it's the most recent, then the fastest, then the first
  recorded. The fastest is the lowest time as it was swum, even if their pools or distances differ.
- A swim from a listed pool that isn't of that pool's event counts only by a conversion, and its row
  shows the standard's own limits.
- The 400 split of a 500 free in yards needs a conversion of its own, even for a 400 free that lists
  SCY, since those limits are for the 500. Without one it leaves a novice 400 undecided, though the
  500 has been compared. With one, it can bar or qualify.
- If a standard has no limits, an entry on a listed pool's time is under `any time in SCY`.

Rows:

- A split from before the fault falls with its disqualified race. To let an opening leg stand when a
  teammate is disqualified, record that leg as not disqualified.
- A disqualified row with no time records no race, so its date isn't checked against the swimmer's
  birth, and its splits needn't be readable or in order. Those that can be read are held to the
  limit on pace, and one for the whole distance counts for the row's event.
- Of two rows that disagree on a disqualification, the one that's read later is the mistake.
- A line break in a cell of results is a line feed or a carriage return, even in a row that's
  otherwise blank. It's reported at the line where its row begins. The other sheets may have them.
- Names have to match exactly, apart from plain spaces around a cell. A no-break space, or an accent
  that's encoded another way, makes a different name.

Files:

- Mistakes are looked for in swimmers.csv, then in the capitals of the club's names, then in the
  results, and then in conversions.csv. Of several names with the wrong capitals, the first by
  character code is reported.
- There's no report if the club's folder or its `results` folder can't be listed, or if `results` or
  a results sheet is a link that leads nowhere, however it's broken. That includes results.csv, even
  if the folder has a sheet.
- A link is followed within the club's folder, and a sheet that one leads out to can't be read. A
  link to a folder is skipped as a folder is. A pipe or a device with a sheet's name in `results` is
  refused.
- A plain file named `results` is ignored, and so is a link to one.

Also refused:

- Two swimmers with one name, and a race or an age date before the swimmer's birth.
- A race whose splits don't rise in distance and time, or don't stop short of the finish.
- A conversion that's given twice, changes the stroke or stays in one length of pool.
- A conversion that leaves a time at zero or less, even if the standards take that swim as it was
  swum.
- An upper standard that's slower than the qualifying time, in any pool.
- Three or more standards for one event, category and ages, unless every two of them are grades.
