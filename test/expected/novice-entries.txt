Novice Gala (SCM): ages on 2027-01-30, times from 2026-01-01 to 2027-01-15

Ada Okafor, age 12
  no events for this age and category

Bea Lindqvist, age 11
  open    50 back 11 & under   44.00 or slower    enter with no time
  barred  100 free 11 & under  1:22.00 or slower  1:14.62 at League Round 1 on 2026-10-03, relay leg 1
  barred  50 fly 11 & under    40.00 or slower    38.45 at Autumn Gala on 2025-11-15

Cal Moreno, age 10
  open       100 free 11 & under  1:22.00 or slower  1:23.75 at Autumn Gala on 2026-11-14
  open       50 fly 11 & under    40.00 or slower    enter with no time
  undecided  50 back 11 & under   44.00 or slower    no conversion for 39.80 SCY at School Sprints on 2026-12-05
