station,signal,distance_m,dwell_s
Ashby,S9,780,45
