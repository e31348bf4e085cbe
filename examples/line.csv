signal,length_m,gradient_permille,speed_kmh
S1,1200,0,120
S3,1100,2.5,120
S5,1150,-12,120
S7,900,-4,120
S9,800,0,80
S11,1100,5,120
S13,1200,0,120
