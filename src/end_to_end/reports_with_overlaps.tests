// Worked reports of lines whose signals have their own overlaps.
import server/scenarios { CommandResult, run_command, write_file }
import ../main { with_example }
import ./printed { Warning, single_spaced }
import ./setup {
  example_blocks, example_report, level_blocks, overlap_header, reported, run_stations,
  set_overlaps, set_train_length, train_from_rest, usual, usual_rates, with_rates,
}

test "a signal's own overlap changes the runs that end past it" with scenarios {
  with_example(() => {
    set_overlaps(example_blocks, ["", "", "225", "", "", "45", ""])
    expect run_command(usual) == reported("""
      Signal  Warning from      Stops by  Stopping distance        Waits for     Run  Headway
      S1      before the line   -         -                        S3         2725 m     90 s  provisional
      S3      S1 (provisional)  S3        1020 m (120 km/h, 0‰)    S7         3530 m    120 s  longest
      S5      S3                S5        1020 m (120 km/h, 0‰)    S9         3095 m    116 s
      S7      S3                S5        1020 m (120 km/h, 0‰)    S11        3180 m    119 s
      S9      S5                S9        1380 m (120 km/h, -20‰)  S11        2280 m     92 s
      S11     S7                S11       1380 m (120 km/h, -20‰)  S13        2680 m     92 s  provisional
      S13     S11               S13       1020 m (120 km/h, 0‰)    S13        1580 m     56 s  provisional

      Line headway: 120 s
      Trains an hour: 30
      Limiting block: S7, which holds signal S3
      """)
  })
}

test "the first signal's overlap, and any that's the usual one, change nothing" with scenarios {
  with_example(() => {
    set_overlaps(example_blocks, ["400", "", "180", "", "", "", ""])
    expect run_command(usual) == CommandResult { stdout: example_report }
  })
}

test "an overlap may be 0, and the one past the last block is the usual one" with scenarios {
  with_example(() => {
    set_train_length("100")
    set_overlaps(level_blocks([600; 6]), ["", "", "0", "100.001", "", "500"])
    expect run_command("line.csv train.csv --sighting 5 --overlap 100") == reported("""
      Signal  Warning from     Stops by  Stopping distance    Waits for         Run  Headway
      A       before the line  -         -                    B              1300 m     70 s  provisional
      B       A (provisional)  B         460 m (80 km/h, 0‰)  C          1400.001 m     76 s
      C       B                C         460 m (80 km/h, 0‰)  D              1400 m     75 s
      D       C                D         460 m (80 km/h, 0‰)  E              1800 m     95 s  longest
      E       D                E         460 m (80 km/h, 0‰)  F              1400 m     75 s  provisional
      F       E                F         460 m (80 km/h, 0‰)  F               800 m     45 s  provisional

      Line headway: 95 s
      Trains an hour: 37
      Limiting block: E, which holds signal D
      """)
  })
}

test "an overlap that reaches past the next block's makes its own block the limit" with scenarios {
  with_example(() => {
    // S7 is freed 520 m after S9 is. S5 warns of both, so it has to wait for S7.
    set_overlaps(example_blocks, ["", "", "", "", "1500", "", ""])
    rows = single_spaced(run_command(usual).stdout)
    expect rows[3] == "S5 S3 S5 1020 m (120 km/h, 0‰) S7 3750 m 136 s"
    expect rows.has("Limiting block: S7, which holds signal S3")
  })
}

test "rows that are padded like the heading are read, and blank ones needn't be" with scenarios {
  with_example(() => {
    line = """
      {overlap_header},,
      S1,1200,0,120,400,,
      S3,1100,2.5,120,,,
      S5,1150,-12,120,180,,
      ,,

      S7,900,-4,120,,,
      S9,800,0,80,1500,,
      S11,1100,5,120,,,
      S13,1200,0,120,,,
      """
    write_file("line.csv", "{line}\n".replace("\n", "\r\n"))
    expect run_command(usual) == reported("""
      Signal  Warning from      Stops by  Stopping distance        Waits for     Run  Headway
      S1      before the line   -         -                        S3         2680 m     89 s  provisional
      S3      S1 (provisional)  S3        1020 m (120 km/h, 0‰)    S7         4850 m    169 s  longest
      S5      S3                S5        1020 m (120 km/h, 0‰)    S7         3750 m    136 s
      S7      S3                S5        1020 m (120 km/h, 0‰)    S11        3180 m    119 s
      S9      S5                S9        1380 m (120 km/h, -20‰)  S11        2280 m     92 s
      S11     S7                S11       1380 m (120 km/h, -20‰)  S13        2680 m     92 s  provisional
      S13     S11               S13       1020 m (120 km/h, 0‰)    S13        1580 m     56 s  provisional

      Line headway: 169 s
      Trains an hour: 21
      Limiting block: S7, which holds signal S3
      """)
  })
}

test "a shorter overlap loses less time after a call" with scenarios {
  with_example(() => {
    set_overlaps(example_blocks, ["", "", "", "", "", "45", ""])
    expect run_stations(with_rates, "Ashby,S9,780,45\n") == reported(
      """
        Signal  Warning from      Stops by  Stopping distance        Waits for  Calls at     Run  Lost  Headway
        S1      before the line   -         -                        S3         -         2680 m   0 s     89 s  provisional
        S3      S1 (provisional)  S3        1020 m (120 km/h, 0‰)    S7         -         3530 m   3 s    123 s  provisional
        S5      S3                S5        1020 m (120 km/h, 0‰)    S9         Ashby     3095 m  88 s    204 s
        S7      S3                S5        1020 m (120 km/h, 0‰)    S11        Ashby     3180 m  97 s    216 s  longest, provisional
        S9      S5                S9        1380 m (120 km/h, -20‰)  S11        Ashby     2280 m  93 s    185 s  provisional
        S11     S7                S11       1380 m (120 km/h, -20‰)  S13        -         2680 m  22 s    114 s  provisional
        S13     S11               S13       1020 m (120 km/h, 0‰)    S13        -         1580 m   0 s     56 s  provisional

        Line headway: 216 s (provisional)
        Trains an hour: 16 (provisional)
        Limiting block: S11, which holds signal S7
        """,
      usual_rates,
    )
  })
}

test "a shorter overlap can end a run before a call" with scenarios {
  with_example(() => {
    set_train_length("100")
    set_overlaps(level_blocks([600; 8]), ["", "", "", "", "50", "", "", ""])
    options =
      "line.csv train.csv --sighting 5.4 --overlap 100 --acceleration 0.5 --deceleration 0.6"
    expect run_stations(options, "Mill,E,180,30\n") == reported(
      """
        Signal  Warning from     Stops by  Stopping distance    Waits for  Calls at     Run  Lost  Headway
        A       before the line  -         -                    B          -         1400 m   0 s     76 s  provisional
        B       A (provisional)  B         460 m (80 km/h, 0‰)  C          -         1400 m   0 s     76 s
        C       B                C         460 m (80 km/h, 0‰)  D          -         1350 m   9 s     82 s
        D       C                D         460 m (80 km/h, 0‰)  E          Mill      1400 m  67 s    143 s  longest
        E       D                E         460 m (80 km/h, 0‰)  F          Mill      1400 m  65 s    141 s
        F       E                F         460 m (80 km/h, 0‰)  G          -         1400 m   0 s     76 s
        G       F                G         460 m (80 km/h, 0‰)  H          -         1400 m   0 s     76 s  provisional
        H       G                H         460 m (80 km/h, 0‰)  H          -          800 m   0 s     46 s  provisional

        Line headway: 143 s
        Trains an hour: 25
        Limiting block: E, which holds signal D
        """,
      usual_rates,
    )
  })
}

test "a signal waits for a nearer block only if that's freed strictly later" with scenarios {
  with_example(() => {
    write_file("train.csv", train_from_rest)
    blocks = "{level_blocks([500; 6])}G,500,0,18\nH,500,0,18\n"
    set_overlaps(blocks, ["", "", "500", "", "500.001", "", "", ""])
    expect run_command("line.csv train.csv --sighting 0 --overlap 0") == reported("""
      Signal  Warning from     Stops by  Stopping distance    Waits for         Run  Headway
      A       before the line  -         -                    B              1700 m     85 s  provisional
      B       A (provisional)  B         460 m (80 km/h, 0‰)  C              1200 m     60 s
      C       B                C         460 m (80 km/h, 0‰)  D          1700.001 m     86 s
      D       C                D         460 m (80 km/h, 0‰)  D          1200.001 m     61 s
      E       D                E         460 m (80 km/h, 0‰)  F              1200 m     90 s
      F       E                F         460 m (80 km/h, 0‰)  G              1200 m    165 s
      G       F                G         460 m (80 km/h, 0‰)  H              1200 m    240 s  longest, provisional
      H       G                H         460 m (80 km/h, 0‰)  H               700 m    140 s  provisional

      Line headway: 240 s (provisional)
      Trains an hour: 15 (provisional)
      Limiting block: H, which holds signal G
      """)
  })
}

test "a long overlap takes a run past a station, whose name has a comma" with scenarios {
  with_example(() => {
    blocks = level_blocks([600; 8]).replace("E,", "Zürich 1,")
    set_overlaps(blocks, ["", "", "", "1000", "", "", "", ""])
    options = "line.csv train.csv --sighting 7.4 --overlap 180 {usual_rates.options()}"
    expect run_stations(options, "\"Mill, East\",Zu\u{308}rich\u{a0}1,500,30.25\n") == reported(
      """
        Signal    Warning from     Stops by  Stopping distance    Waits for  Calls at       Run  Lost  Headway
        A         before the line  -         -                    B          -           1580 m   0 s     87 s  provisional
        B         A (provisional)  B         460 m (80 km/h, 0‰)  C          Mill, East  2400 m  62 s    190 s  longest
        C         B                C         460 m (80 km/h, 0‰)  C          Mill, East  1800 m  62 s    160 s
        D         C                D         460 m (80 km/h, 0‰)  Zürich 1   Mill, East  1580 m  67 s    154 s
        Zürich 1  D                Zürich 1  460 m (80 km/h, 0‰)  F          Mill, East  1580 m  67 s    154 s
        F         Zürich 1         F         460 m (80 km/h, 0‰)  G          -           1580 m   5 s     92 s  provisional
        G         F                G         460 m (80 km/h, 0‰)  H          -           1580 m   0 s     87 s  provisional
        H         G                H         460 m (80 km/h, 0‰)  H          -            980 m   0 s     57 s  provisional

        Line headway: 190 s
        Trains an hour: 18
        Limiting block: C, which holds signal B
        """,
      usual_rates,
    )
  })
}
