// Worked reports of files that are valid, but show signs of a slip.
import server/scenarios { run_command, write_file }
import ../main { with_example }
import ./setup {
  example_blocks, example_line, example_train, overlap_header, reported, run_stations, set_blocks,
  stations_header, usual, usual_rates, with_rates,
}

test "a line's file that's cut short in its last overlap gets a check" with scenarios {
  with_example(() => {
    rows = example_blocks.trim().replace("\n", ",\n")
    set_blocks("{rows},18", overlap_header)
    expect run_command(usual) == reported("""
      Signal  Warning from      Stops by  Stopping distance        Waits for     Run  Headway
      S1      before the line   -         -                        S3         2680 m     89 s  provisional
      S3      S1 (provisional)  S3        1020 m (120 km/h, 0‰)    S7         3530 m    120 s  longest
      S5      S3                S5        1020 m (120 km/h, 0‰)    S9         3230 m    120 s  longest
      S7      S3                S5        1020 m (120 km/h, 0‰)    S11        3018 m    114 s
      S9      S5                S9        1380 m (120 km/h, -20‰)  S11        2118 m     87 s
      S11     S7                S11       1380 m (120 km/h, -20‰)  S13        2680 m     92 s  provisional
      S13     S11               S13       1020 m (120 km/h, 0‰)    S13        1580 m     56 s  provisional

      Line headway: 120 s
      Trains an hour: 30
      Limiting block: S7, which holds signal S3

      Check: the line's file doesn't end in a line break, and may be cut short.
      """)
  })
}

test "a stations' file that's cut short in its last dwell gets a check" with scenarios {
  with_example(() => {
    write_file("line.csv", "{example_line}S15,1200,0,120\nS17,1200,0,120\n")
    expect run_stations(with_rates, "Ashby,S9,780,4") == reported(
      """
        Signal  Warning from      Stops by  Stopping distance        Waits for  Calls at     Run  Lost  Headway
        S1      before the line   -         -                        S3         -         2680 m   0 s     89 s  provisional
        S3      S1 (provisional)  S3        1020 m (120 km/h, 0‰)    S7         -         3530 m   3 s    123 s  provisional
        S5      S3                S5        1020 m (120 km/h, 0‰)    S9         Ashby     3230 m  51 s    171 s
        S7      S3                S5        1020 m (120 km/h, 0‰)    S11        Ashby     3180 m  56 s    175 s  longest
        S9      S5                S9        1380 m (120 km/h, -20‰)  S11        Ashby     2280 m  52 s    144 s
        S11     S7                S11       1380 m (120 km/h, -20‰)  S13        -         2680 m  22 s    114 s
        S13     S11               S13       1020 m (120 km/h, 0‰)    S15        -         2780 m   0 s     92 s  provisional
        S15     S13               S15       1020 m (120 km/h, 0‰)    S17        -         2780 m   0 s     92 s  provisional
        S17     S15               S17       1020 m (120 km/h, 0‰)    S17        -         1580 m   0 s     56 s  provisional

        Line headway: 175 s
        Trains an hour: 20
        Limiting block: S11, which holds signal S7

        Check: the stations' file doesn't end in a line break, and may be cut short.
        """,
      usual_rates,
    )
  })
}

test "a block that's shrunk by a point between thousands gets a check" with scenarios {
  with_example(() => {
    write_file("line.csv", example_line.replace("S5,1150", "S5,1.150"))
    expect run_command(usual) == reported("""
      Signal  Warning from      Stops by  Stopping distance        Waits for        Run  Headway
      S1      before the line   -         -                        S3            2680 m     89 s  provisional
      S3      S1 (provisional)  S3        1020 m (120 km/h, 0‰)    S9         3181.15 m    119 s  longest
      S5      S3                S5        1020 m (120 km/h, 0‰)    S9         2081.15 m     86 s
      S7      S3                S5        1020 m (120 km/h, 0‰)    S11           3180 m    119 s  longest
      S9      S3                S5        1020 m (120 km/h, 0‰)    S11           2280 m     92 s
      S11     S7                S11       1380 m (120 km/h, -20‰)  S13           2680 m     92 s  provisional
      S13     S11               S13       1020 m (120 km/h, 0‰)    S13           1580 m     56 s  provisional

      Line headway: 119 s
      Trains an hour: 30
      Limiting block: S9, which holds signal S3

      Check: block S5 is only 1.15 m long.
      """)
  })
}

test "only the first block under 10 m is named, after the checks of files" with scenarios {
  with_example(() => {
    blocks = "A,600,0,72\nB,10,0,72\nC,600,0,72\nD,9.999,0,72\nE,600,0,72\nF,5,0,72\nG,600,0,72"
    set_blocks(blocks)
    write_file("train.csv", example_train.trim())
    write_file("stations.csv", stations_header)
    expect run_command("{with_rates} --stations stations.csv") == reported(
      """
        Signal  Warning from     Stops by  Stopping distance    Waits for  Calls at         Run  Lost  Headway
        A       before the line  -         -                    C          -             1590 m   0 s     88 s  longest, provisional
        B       A (provisional)  B         460 m (80 km/h, 0‰)  C          -              990 m   0 s     58 s
        C       A (provisional)  B         460 m (80 km/h, 0‰)  E          -         1589.999 m   0 s     88 s  longest, provisional
        D       C                D         460 m (80 km/h, 0‰)  E          -          989.999 m   0 s     58 s  provisional
        E       C                D         460 m (80 km/h, 0‰)  G          -             1585 m   0 s     88 s  longest, provisional
        F       E                F         460 m (80 km/h, 0‰)  G          -              985 m   0 s     58 s  provisional
        G       E                F         460 m (80 km/h, 0‰)  G          -              980 m   0 s     57 s  provisional

        Line headway: 88 s (provisional)
        Trains an hour: 40 (provisional)
        Limiting block: C, which holds signal A

        Check: the line's file doesn't end in a line break, and may be cut short.
        Check: the train's file doesn't end in a line break, and may be cut short.
        Check: the stations' file doesn't end in a line break, and may be cut short.
        Check: block D is only 9.999 m long.
        """,
      usual_rates,
    )
  })
}
