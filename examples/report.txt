Signal  Warning from      Stops by  Stopping distance        Waits for     Run  Headway
S1      before the line   -         -                        S3         2680 m     89 s  provisional
S3      S1 (provisional)  S3        1020 m (120 km/h, 0‰)    S7         3530 m    120 s  longest
S5      S3                S5        1020 m (120 km/h, 0‰)    S9         3230 m    120 s  longest
S7      S3                S5        1020 m (120 km/h, 0‰)    S11        3180 m    119 s
S9      S5                S9        1380 m (120 km/h, -20‰)  S11        2280 m     92 s
S11     S7                S11       1380 m (120 km/h, -20‰)  S13        2680 m     92 s  provisional
S13     S11               S13       1020 m (120 km/h, 0‰)    S13        1580 m     56 s  provisional

Line headway: 120 s
Trains an hour: 30
Limiting block: S7, which holds signal S3

A provisional figure depends on the track before the first block or after the last.
A headway may really be longer, and then so may the line's. A warning may have to start
further back. Add the neighbouring blocks to settle it.

Headways hold only for trains that keep to the speeds entered. Time lost slowing,
standing or accelerating isn't counted.
