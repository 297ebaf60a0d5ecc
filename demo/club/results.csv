swimmer,date,meet,course,event,time,relay_leg,official_splits,disqualified
Ada Okafor,2026-07-11,Summer Open,LCM,100 free,1:11.20,,,
Ada Okafor,2026-11-14,Autumn Gala,SCM,200 IM,2:51.40,,50=35.10 100=1:19.85 150=2:12.30,
Ada Okafor,2026-11-14,Autumn Gala,SCM,50 back,37.90,,,
Bea Lindqvist,2025-11-15,Autumn Gala,SCM,50 fly,38.45,,,
Bea Lindqvist,2026-11-14,Autumn Gala,SCM,50 fly,41.30,,,
Bea Lindqvist,2026-11-14,Autumn Gala,SCM,200 IM,3:05.18,,,yes
Cal Moreno,2026-11-14,Autumn Gala,SCM,100 free,1:23.75,,,
Cal Moreno,2026-11-14,Autumn Gala,SCM,50 fly,,,,yes
Cal Moreno,2026-12-05,School Sprints,SCY,50 back,39.80,,,
Ada Okafor,2026-07-11,Summer Open,LCM,200 IM,2:58.10,,,
