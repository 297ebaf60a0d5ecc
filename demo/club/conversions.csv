from_course,from_event,to_course,to_event,factor,offset
LCM,100 free,SCM,100 free,1,-1.60
SCY,100 free,SCM,100 free,1.11,0
SCY,500 free,SCM,400 free,0.875,0
