Regional Championships (LCM): ages on 2027-03-06, times from 2026-01-01 to 2027-02-19

Ada Okafor, age 13
  open        100 free          1:16.50 or faster         1:11.20 at Summer Open on 2026-07-11
  open        50 back           39.00 or faster in SCM    37.90 SCM at Autumn Gala on 2026-11-14
  needs 1.40  200 IM 11 & over  2:50.00 or faster in SCM  2:51.40 SCM at Autumn Gala on 2026-11-14
                                                          (or needs 4.10: 2:58.10 at Summer Open on 2026-07-11)

Bea Lindqvist, age 11
  open          100 free          1:15.00 or faster in SCM  1:14.62 SCM at League Round 1 on 2026-10-03, relay leg 1
  needs a time  50 back           40.00 or faster           no usable time
  needs a time  200 IM 11 & over  2:54.00 or faster         no usable time

Cal Moreno, age 11
  needs 8.75    100 free          1:15.00 or faster in SCM  1:23.75 SCM at Autumn Gala on 2026-11-14
  needs 4.80    50 back           35.00 or faster in SCY    39.80 SCY at School Sprints on 2026-12-05
  needs a time  200 IM 11 & over  2:54.00 or faster         no usable time
