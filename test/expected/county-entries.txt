County Championships (SCM): ages on 2027-02-06, times from 2026-01-01 to 2027-01-22

Ada Okafor, age 13
  open        50 fly                     39.00 or faster    35.10 at Autumn Gala on 2026-11-14, split of 200 IM
  open        200 IM 11 & over           3:10.00 or faster  2:51.40 at Autumn Gala on 2026-11-14
  needs 1.10  100 free female 13 & over  1:08.50 or faster  1:09.60 at Summer Open on 2026-07-11, converted from 1:11.20 for 100 free LCM

Bea Lindqvist, age 11
  open          100 free female 12 & under  1:15.00 or faster  1:14.62 at League Round 1 on 2026-10-03, relay leg 1
  needs 2.30    50 fly                      39.00 or faster    41.30 at Autumn Gala on 2026-11-14
                                                               (expired: 38.45 at Autumn Gala on 2025-11-15)
  needs a time  200 IM 11 & over            3:10.00 or faster  no usable time
                                                               (disqualified: 3:05.18 at Autumn Gala on 2026-11-14)

Cal Moreno, age 10
  needs 3.75    100 free male 10-11  1:20.00 or faster  1:23.75 at Autumn Gala on 2026-11-14
                                                        (flying start: 1:19.40 at League Round 1 on 2026-10-03, relay leg 3)
  needs a time  50 fly               39.00 or faster    no usable time
