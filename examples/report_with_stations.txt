Signal  Warning from      Stops by  Stopping distance        Waits for  Calls at     Run  Lost  Headway
S1      before the line   -         -                        S3         -         2680 m   0 s     89 s  provisional
S3      S1 (provisional)  S3        1020 m (120 km/h, 0‰)    S7         -         3530 m   3 s    123 s  provisional
S5      S3                S5        1020 m (120 km/h, 0‰)    S9         Ashby     3230 m  92 s    212 s
S7      S3                S5        1020 m (120 km/h, 0‰)    S11        Ashby     3180 m  97 s    216 s  longest, provisional
S9      S5                S9        1380 m (120 km/h, -20‰)  S11        Ashby     2280 m  93 s    185 s  provisional
S11     S7                S11       1380 m (120 km/h, -20‰)  S13        -         2680 m  22 s    114 s  provisional
S13     S11               S13       1020 m (120 km/h, 0‰)    S13        -         1580 m   0 s     56 s  provisional

Line headway: 216 s (provisional)
Trains an hour: 16 (provisional)
Limiting block: S11, which holds signal S7

A provisional figure depends on the track before the first block or after the last.
A headway may really be longer, and then so may the line's. A warning may have to start
further back. Add the neighbouring blocks to settle it.

Headways hold only for trains that keep to the speeds and stops entered,
accelerating at 0.5 m/s² and slowing at 0.6 m/s².
A following train that's quicker than the one ahead may need a longer headway.
