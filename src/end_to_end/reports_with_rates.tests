// Worked reports with rates, and with stations.
import server/scenarios { CommandResult, run_command, write_file }
import ../main { with_example }
import ./setup {
  Rates, example_report_with_stations, example_stations, level_blocks, reported, run_stations,
  set_blocks, set_train_length, usual_rates, with_rates,
}

// At these rates, a train reaches 20 m/s in 400 m, and slows from that to rest in 500 m.
const round_rates = Rates { acceleration: "0.5", deceleration: "0.4" }
const with_round_rates = "line.csv train.csv --sighting 5 --overlap 100 {round_rates.options()}"

test "with rates, the report counts the time lost slowing and accelerating" with scenarios {
  with_example(() => {
    expect run_command(with_rates) == reported(
      """
        Signal  Warning from      Stops by  Stopping distance        Waits for     Run  Lost  Headway
        S1      before the line   -         -                        S3         2680 m   0 s     89 s  provisional
        S3      S1 (provisional)  S3        1020 m (120 km/h, 0‰)    S7         3530 m   3 s    123 s  provisional
        S5      S3                S5        1020 m (120 km/h, 0‰)    S9         3230 m   6 s    126 s  longest
        S7      S3                S5        1020 m (120 km/h, 0‰)    S11        3180 m   7 s    126 s  longest, provisional
        S9      S5                S9        1380 m (120 km/h, -20‰)  S11        2280 m   4 s     96 s  provisional
        S11     S7                S11       1380 m (120 km/h, -20‰)  S13        2680 m   4 s     96 s  provisional
        S13     S11               S13       1020 m (120 km/h, 0‰)    S13        1580 m   0 s     56 s  provisional

        Line headway: 126 s
        Trains an hour: 28
        Limiting block: S9, which holds signal S5
        """,
      usual_rates,
    )
  })
}

test "with rates, a run that's just far enough from both ends isn't provisional" with scenarios {
  with_example(() => {
    set_train_length("100")
    set_blocks(level_blocks([500, 500, 500, 500, 500, 700]))
    outcome = run_stations(with_round_rates, "")
    expect outcome == reported(
      """
        Signal  Warning from     Stops by  Stopping distance    Waits for  Calls at     Run  Lost  Headway
        A       before the line  -         -                    B          -         1200 m   0 s     65 s  provisional
        B       A (provisional)  B         460 m (80 km/h, 0‰)  C          -         1200 m   0 s     65 s
        C       B                C         460 m (80 km/h, 0‰)  D          -         1200 m   0 s     65 s
        D       C                D         460 m (80 km/h, 0‰)  E          -         1200 m   0 s     65 s
        E       D                E         460 m (80 km/h, 0‰)  F          -         1400 m   0 s     75 s  longest, provisional
        F       E                F         460 m (80 km/h, 0‰)  F          -          900 m   0 s     50 s  provisional

        Line headway: 75 s (provisional)
        Trains an hour: 48 (provisional)
        Limiting block: F, which holds signal E
        """,
      round_rates,
    )
  })
}

test "with rates, the report ends by warning of a quicker following train" with scenarios {
  with_example(() => {
    blocks = List.filled_by(20, index => "B{index + 1},1200,0,120\n")
    set_blocks(blocks.join(""))
    outcome = run_stations(with_rates, "P,B6,600,45\nQ,B14,600,45\n")
    expect outcome.stdout.lines().last()
      == "A following train that's quicker than the one ahead may need a longer headway."
    expect outcome == reported(
      """
        Signal  Warning from      Stops by  Stopping distance      Waits for  Calls at     Run   Lost  Headway
        B1      before the line   -         -                      B2         -         2780 m    0 s     92 s  provisional
        B2      B1 (provisional)  B2        1020 m (120 km/h, 0‰)  B3         -         2780 m    0 s     92 s  provisional
        B3      B2                B3        1020 m (120 km/h, 0‰)  B4         -         2780 m    0 s     92 s
        B4      B3                B4        1020 m (120 km/h, 0‰)  B5         -         2780 m    7 s     99 s
        B5      B4                B5        1020 m (120 km/h, 0‰)  B6         P         2780 m  106 s    198 s  longest
        B6      B5                B6        1020 m (120 km/h, 0‰)  B7         P         2780 m  105 s    197 s
        B7      B6                B7        1020 m (120 km/h, 0‰)  B8         -         2780 m    2 s     94 s
        B8      B7                B8        1020 m (120 km/h, 0‰)  B9         -         2780 m    0 s     92 s
        B9      B8                B9        1020 m (120 km/h, 0‰)  B10        -         2780 m    0 s     92 s
        B10     B9                B10       1020 m (120 km/h, 0‰)  B11        -         2780 m    0 s     92 s
        B11     B10               B11       1020 m (120 km/h, 0‰)  B12        -         2780 m    0 s     92 s
        B12     B11               B12       1020 m (120 km/h, 0‰)  B13        -         2780 m    7 s     99 s
        B13     B12               B13       1020 m (120 km/h, 0‰)  B14        Q         2780 m  106 s    198 s  longest
        B14     B13               B14       1020 m (120 km/h, 0‰)  B15        Q         2780 m  105 s    197 s
        B15     B14               B15       1020 m (120 km/h, 0‰)  B16        -         2780 m    2 s     94 s
        B16     B15               B16       1020 m (120 km/h, 0‰)  B17        -         2780 m    0 s     92 s
        B17     B16               B17       1020 m (120 km/h, 0‰)  B18        -         2780 m    0 s     92 s
        B18     B17               B18       1020 m (120 km/h, 0‰)  B19        -         2780 m    0 s     92 s  provisional
        B19     B18               B19       1020 m (120 km/h, 0‰)  B20        -         2780 m    0 s     92 s  provisional
        B20     B19               B20       1020 m (120 km/h, 0‰)  B20        -         1580 m    0 s     56 s  provisional

        Line headway: 198 s
        Trains an hour: 18
        Limiting block: B6, which holds signal B5
        """,
      usual_rates,
    )
  })
}

test "the example's report with a station" with scenarios {
  with_example(() => {
    write_file("stations.csv", example_stations)
    expect run_command("{with_rates} --stations stations.csv")
      == CommandResult { stdout: example_report_with_stations }
  })
}

test "a call at a signal counts toward the runs before it, and not that signal's" with scenarios {
  with_example(() => {
    set_train_length("120")
    blocks = """
      A,600,0,80
      B,700,0,80
      C,650,-5,80
      D,300,0,40
      E,700,0,80
      F,650,0,80
      G,700,0,80
      H,700,0,80
      """
    set_blocks("{blocks}\n")
    rates = Rates { acceleration: "0.9", deceleration: "0.75" }
    options = "line.csv train.csv --sighting 6 --overlap 50 {rates.options()}"
    stations = "Mill Lane,A,160,20.5\nQuay,C,200,0\nMarket,C,650,30.5\nPark,E,100,25\n"
    expect run_stations(options, stations) == reported(
      """
        Signal  Warning from     Stops by  Stopping distance      Waits for  Calls at               Run   Lost  Headway
        A       before the line  -         -                      B          Mill Lane           1470 m   53 s    126 s  provisional
        B       A (provisional)  B         460 m (80 km/h, 0‰)    C          Quay, Market        1520 m   78 s    161 s
        C       B                C         460 m (80 km/h, 0‰)    E          Quay, Market, Park  1820 m  122 s    229 s  longest
        D       C                D         530 m (80 km/h, -10‰)  E          Park                1170 m   50 s    128 s
        E       C                D         530 m (80 km/h, -10‰)  F          Park                1520 m   44 s    124 s
        F       E                F         460 m (80 km/h, 0‰)    G          -                   1520 m    0 s     75 s
        G       F                G         460 m (80 km/h, 0‰)    H          -                   1570 m    0 s     77 s  provisional
        H       G                H         460 m (80 km/h, 0‰)    H          -                    870 m    0 s     46 s  provisional

        Line headway: 229 s
        Trains an hour: 15
        Limiting block: E, which holds signal C
        """,
      rates,
    )
  })
}

test "a dwell counts at the very end of a run, but not a metre past it" with scenarios {
  with_example(() => {
    set_train_length("100")
    set_blocks(level_blocks([500; 10]))
    outcome = run_stations(with_round_rates, "Ford,D,200,30.3\nGreen,F,201,30\n")
    expect outcome == reported(
      """
        Signal  Warning from     Stops by  Stopping distance    Waits for  Calls at     Run  Lost  Headway
        A       before the line  -         -                    B          -         1200 m   0 s     65 s  provisional
        B       A (provisional)  B         460 m (80 km/h, 0‰)  C          Ford      1200 m  56 s    121 s
        C       B                C         460 m (80 km/h, 0‰)  D          Ford      1200 m  76 s    141 s
        D       C                D         460 m (80 km/h, 0‰)  E          Ford      1200 m  95 s    160 s  longest
        E       D                E         460 m (80 km/h, 0‰)  F          Green     1200 m  76 s    141 s
        F       E                F         460 m (80 km/h, 0‰)  G          Green     1200 m  72 s    137 s
        G       F                G         460 m (80 km/h, 0‰)  H          -         1200 m   1 s     66 s
        H       G                H         460 m (80 km/h, 0‰)  I          -         1200 m   0 s     65 s  provisional
        I       H                I         460 m (80 km/h, 0‰)  J          -         1200 m   0 s     65 s  provisional
        J       I                J         460 m (80 km/h, 0‰)  J          -          700 m   0 s     40 s  provisional

        Line headway: 160 s
        Trains an hour: 22
        Limiting block: E, which holds signal D
        """,
      round_rates,
    )
  })
}
