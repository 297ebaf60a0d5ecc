Regional Championships (LCM): ages on 2027-03-06, times from 2026-01-01 to 2027-02-19

Ada Okafor
  100 free  1:11.20 at Summer Open on 2026-07-11
  50 back   37.90 SCM at Autumn Gala on 2026-11-14
  200 IM    2:58.10 at Summer Open on 2026-07-11
  200 IM    2:51.40 SCM at Autumn Gala on 2026-11-14

Bea Lindqvist
  100 free  1:14.62 SCM at League Round 1 on 2026-10-03, relay leg 1

Cal Moreno
  100 free  1:23.75 SCM at Autumn Gala on 2026-11-14
  50 back   39.80 SCY at School Sprints on 2026-12-05
