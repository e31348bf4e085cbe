length_m,200
speed_kmh,-20,-10,0,10
40,170,145,125,110
80,620,530,460,410
120,1380,1170,1020,900
160,2450,2070,1790,1580
