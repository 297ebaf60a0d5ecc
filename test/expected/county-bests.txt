County Championships (SCM): ages on 2027-02-06, times from 2026-01-01 to 2027-01-22

Ada Okafor
  100 free  1:09.60 at Summer Open on 2026-07-11, converted from 1:11.20 for 100 free LCM
  50 back   37.90 at Autumn Gala on 2026-11-14
  50 fly    35.10 at Autumn Gala on 2026-11-14, split of 200 IM
  200 IM    2:51.40 at Autumn Gala on 2026-11-14

Bea Lindqvist
  100 free  1:14.62 at League Round 1 on 2026-10-03, relay leg 1
  50 fly    41.30 at Autumn Gala on 2026-11-14

Cal Moreno
  100 free  1:23.75 at Autumn Gala on 2026-11-14
