meet,date,course,event,relay_leg,swimmer,time,official_splits,disqualified
League Round 1,2026-10-03,SCM,100 free,1,Bea Lindqvist,1:14.62,,
League Round 1,2026-10-03,SCM,100 free,3,Cal Moreno,1:19.40,,
