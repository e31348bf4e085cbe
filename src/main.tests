// These tests run the real main on a simulated machine.
import server/scenarios { CommandResult, run_command, start_command, write_file }
import ./model
import ./worlds { AnyWorld, Driven, Endings, Shrunk, World, decimal }

const example_line: Str = embed "../examples/line.csv"
const example_train: Str = embed "../examples/train.csv"
const example_report: Str = embed "../examples/report.txt"
const example_stations: Str = embed "../examples/stations.csv"
const example_report_with_stations: Str = embed "../examples/report_with_stations.txt"

const usual = "line.csv train.csv --sighting 8 --overlap 180"
const header = "signal,length_m,gradient_permille,speed_kmh\n"

fn with_example(scene: fn()) {
  files = [("line.csv", example_line), ("train.csv", example_train)]
  scenarios.run(main, autostart: false, files: files.map(x => (x.0, x.1.bytes)), scene)
}

fn run_blocks(blocks: Str) -> CommandResult {
  write_file("line.csv", "{header}{blocks}")
  run_command(usual)
}

// Gives the example's braking table to a train of another length.
fn set_train_length(metres: Str) {
  write_file("train.csv", example_train.replace("length_m,200", "length_m,{metres}"))
}

fn reported(figures: Str) -> CommandResult {
  CommandResult { stdout: "{figures}\n\n{model.closing_note}\n" }
}

fn stopped(exit_code: u8, message: Str) -> CommandResult {
  CommandResult { exit_code, stderr: "headway: {message}\n" }
}

test "the example's report" with scenarios {
  with_example(() => {
    expect run_command(usual) == CommandResult { stdout: example_report }
  })
}

test "the line's headway is provisional if the limiting signal's is" with scenarios {
  with_example(() => {
    // 2,380 m at 80 km/h take 107.1 s.
    expect run_blocks("A,1000,0,80\nB,1000,0,80").stdout.contains("""
      Line headway: 116 s (provisional)
      Trains an hour: 31 (provisional)
      Limiting block: B, which holds signal A
      """)
  })
}

const five_blocks = "A,1200,0,120\nB,1200,0,120\nC,1200,0,120\nD,1200,0,120\nE,1200,0,120\n"

test "the first signal's headway is provisional, and so is a warning from it" with scenarios {
  with_example(() => {
    set_train_length("750")
    expect run_blocks(five_blocks) == reported("""
      Signal  Warning from     Stops by  Stopping distance      Waits for     Run  Headway
      A       before the line  -         -                      B          3330 m    108 s  longest, provisional
      B       A (provisional)  B         1020 m (120 km/h, 0‰)  C          3330 m    108 s  longest
      C       B                C         1020 m (120 km/h, 0‰)  D          3330 m    108 s  longest
      D       C                D         1020 m (120 km/h, 0‰)  E          3330 m    108 s  longest, provisional
      E       D                E         1020 m (120 km/h, 0‰)  E          2130 m     72 s  provisional

      Line headway: 108 s (provisional)
      Trains an hour: 33 (provisional)
      Limiting block: B, which holds signal A
      """)
  })
}

test "a slow block put first lengthens the headway that was provisional" with scenarios {
  with_example(() => {
    set_train_length("750")
    expect run_blocks("Z,1000,0,40\n{five_blocks}") == reported("""
      Signal  Warning from     Stops by  Stopping distance      Waits for     Run  Headway
      Z       before the line  -         -                      A          3130 m    207 s  longest, provisional
      A       Z (provisional)  A         125 m (40 km/h, 0‰)    B          3330 m    153 s
      B       A                B         1020 m (120 km/h, 0‰)  C          3330 m    108 s
      C       B                C         1020 m (120 km/h, 0‰)  D          3330 m    108 s
      D       C                D         1020 m (120 km/h, 0‰)  E          3330 m    108 s  provisional
      E       D                E         1020 m (120 km/h, 0‰)  E          2130 m     72 s  provisional

      Line headway: 207 s (provisional)
      Trains an hour: 17 (provisional)
      Limiting block: A, which holds signal Z
      """)
  })
}

test "a fall put first moves back the warning that was provisional" with scenarios {
  with_example(() => {
    set_train_length("750")
    expect run_blocks("Z,1000,-20,120\n{five_blocks}") == reported("""
      Signal  Warning from     Stops by  Stopping distance        Waits for     Run  Headway
      Z       before the line  -         -                        B          4330 m    138 s  longest, provisional
      A       before the line  -         -                        B          3330 m    108 s
      B       Z (provisional)  B         1380 m (120 km/h, -20‰)  C          3330 m    108 s
      C       B                C         1020 m (120 km/h, 0‰)    D          3330 m    108 s
      D       C                D         1020 m (120 km/h, 0‰)    E          3330 m    108 s  provisional
      E       D                E         1020 m (120 km/h, 0‰)    E          2130 m     72 s  provisional

      Line headway: 138 s (provisional)
      Trains an hour: 26 (provisional)
      Limiting block: B, which holds signal Z
      """)
  })
}

test "a signal a train's length on isn't near the start, but any nearer is" with scenarios {
  with_example(() => {
    blocks = "A,600,0,80\nB,600,0,80\nC,600,0,80\nD,600,0,80\nE,600,0,80\nF,600,0,80\n"
    set_train_length("600")
    expect run_blocks(blocks) == reported("""
      Signal  Warning from     Stops by  Stopping distance    Waits for     Run  Headway
      A       before the line  -         -                    B          1980 m     98 s  longest, provisional
      B       A (provisional)  B         460 m (80 km/h, 0‰)  C          1980 m     98 s  longest
      C       B                C         460 m (80 km/h, 0‰)  D          1980 m     98 s  longest
      D       C                D         460 m (80 km/h, 0‰)  E          1980 m     98 s  longest, provisional
      E       D                E         460 m (80 km/h, 0‰)  F          1980 m     98 s  longest, provisional
      F       E                F         460 m (80 km/h, 0‰)  F          1380 m     71 s  provisional

      Line headway: 98 s (provisional)
      Trains an hour: 36 (provisional)
      Limiting block: B, which holds signal A
      """)

    set_train_length("600.001")
    expect run_blocks(blocks) == reported("""
      Signal  Warning from     Stops by  Stopping distance    Waits for         Run  Headway
      A       before the line  -         -                    B          1980.001 m     98 s  longest, provisional
      B       A (provisional)  B         460 m (80 km/h, 0‰)  C          1980.001 m     98 s  longest, provisional
      C       B (provisional)  C         460 m (80 km/h, 0‰)  D          1980.001 m     98 s  longest
      D       C                D         460 m (80 km/h, 0‰)  E          1980.001 m     98 s  longest, provisional
      E       D                E         460 m (80 km/h, 0‰)  F          1980.001 m     98 s  longest, provisional
      F       E                F         460 m (80 km/h, 0‰)  F          1380.001 m     71 s  provisional

      Line headway: 98 s (provisional)
      Trains an hour: 36 (provisional)
      Limiting block: B, which holds signal A
      """)
  })
}

test "the last row of a long braking table is used" with scenarios {
  with_example(() => {
    var train = "length_m,200\nspeed_kmh,0\n"
    for row in 1..=640 {
      train.add("{decimal(row * 250)},{(row * row * 7).ceil_div(1600)}\n")
    }

    write_file("train.csv", train)
    expect run_blocks("A,1800,0,160\nB,1800,0,160\nC,1800,0,160\nD,1800,0,160\n") == reported("""
      Signal  Warning from     Stops by  Stopping distance      Waits for     Run  Headway
      A       before the line  -         -                      B          3980 m     98 s  longest, provisional
      B       A (provisional)  B         1792 m (160 km/h, 0‰)  C          3980 m     98 s  longest
      C       B                C         1792 m (160 km/h, 0‰)  D          3980 m     98 s  longest, provisional
      D       C                D         1792 m (160 km/h, 0‰)  D          2180 m     58 s  provisional

      Line headway: 98 s (provisional)
      Trains an hour: 36 (provisional)
      Limiting block: B, which holds signal A
      """)
  })
}

test "the report says that time lost in slowing isn't counted" with scenarios {
  with_example(() => {
    report = run_blocks("A,1800,0,160\nB,1800,0,160\nC,500,0,40\n").stdout
    expect report.cut_text("which holds signal B\n").1 == "\n{model.closing_note}\n"
  })
}

test "a line that can't be worked out is refused, and nothing is printed" with scenarios {
  with_example(() => {
    expect run_blocks("A,1000,0,80\nB,1000,0,160.5") == stopped(
      1,
      "block B: the speed of 160.5 km/h is outside the braking table (40 to 160 km/h)",
    )
    expect run_blocks("A,1000,-25,80\nB,1000,0,80")
      == stopped(1, "block A: the gradient of -25‰ is outside the braking table (-20 to 10‰)")
    expect run_blocks("A,100,0,80\nB,100,0,80")
      == stopped(1, "the line is too short: no signal is far enough back to warn of a later one")
  })
}

test "a mistake names its file and line" with scenarios {
  with_example(() => {
    write_file("bad.csv", "length_m,200\nspeed_kmh,0,0\n80,1,1")
    expect run_command("line.csv bad.csv --sighting 8 --overlap 180")
      == stopped(1, "bad.csv:2: the gradients have to rise from left to right, with no repeats")
    expect run_blocks("A,1000,0,80\nA,1000,0,80")
      == stopped(1, "line.csv:3: signal A is listed twice")
    expect run_blocks("") == stopped(1, "line.csv: there are no blocks")
    expect run_command("x train.csv --sighting 8 --overlap 180")
      == stopped(2, "x: no such file or folder")
  })
}

test "each margin has to be given once, and can't be negative" with scenarios {
  with_example(() => {
    expect run_command("line.csv train.csv --sighting 8")
      == stopped(2, "--overlap is needed (see --help)")
    expect run_command("line.csv train.csv --overlap 180")
      == stopped(2, "--sighting is needed (see --help)")
    expect run_command("{usual} --overlap 0")
      == stopped(2, "--overlap was given twice (see --help)")
    expect run_command("line.csv train.csv --sighting 8 --overlap -1")
      == stopped(2, "--overlap must be 0 to 1000000000 (see --help)")
    expect run_command("line.csv train.csv --sighting -1 --overlap 0")
      == stopped(2, "--sighting must be 0 to 1000000000 (see --help)")
  })
}

test "a margin with more than three decimal places is refused, and not rounded" with scenarios {
  with_example(() => {
    fine = each("8.0001", "8.0009", "1e-4")
    expect run_command("line.csv train.csv --sighting {fine} --overlap 180")
      == stopped(2, "--sighting has to be a number with at most 3 decimal places (see --help)")
    expect run_command("line.csv train.csv --sighting 8 --overlap {fine}")
      == stopped(2, "--overlap has to be a number with at most 3 decimal places (see --help)")
  })
}

const with_rates = "{usual} --acceleration 0.5 --deceleration 0.6"

fn reported_with(acceleration: Str, deceleration: Str, figures: Str) -> CommandResult {
  CommandResult { stdout: "{figures}\n\n{model.closing_note_with(acceleration, deceleration)}\n" }
}

test "with rates, the report counts the time lost slowing and accelerating" with scenarios {
  with_example(() => {
    expect run_command(with_rates) == reported_with(
      "0.5",
      "0.6",
      """
        Signal  Warning from      Stops by  Stopping distance        Waits for     Run  Lost  Headway
        S1      before the line   -         -                        S3         2680 m   0 s     89 s  provisional
        S3      S1 (provisional)  S3        1020 m (120 km/h, 0‰)    S7         3530 m   3 s    123 s  provisional
        S5      S3                S5        1020 m (120 km/h, 0‰)    S9         3230 m   6 s    126 s  longest
        S7      S3                S5        1020 m (120 km/h, 0‰)    S11        3180 m   7 s    126 s  longest, provisional
        S9      S5                S9        1380 m (120 km/h, -20‰)  S11        2280 m   4 s     96 s  provisional
        S11     S7                S11       1380 m (120 km/h, -20‰)  S13        2680 m   4 s     96 s  provisional
        S13     S11               S13       1020 m (120 km/h, 0‰)    S13        1580 m   0 s     56 s  provisional

        Line headway: 126 s
        Trains an hour: 28
        Limiting block: S9, which holds signal S5
        """,
    )
  })
}

test "each rate needs the other, and is from 0.01 to 5 with three decimals at most" with scenarios {
  with_example(() => {
    (one, other) = each(("--acceleration", "--deceleration"), ("--deceleration", "--acceleration"))
    expect run_command("{usual} {one} 1") == stopped(2, "{one} needs {other} (see --help)")
    expect run_command("{usual} {one} 0.01 {other} 5").exit_code == 0
    for rate in ["0.009", "5.001", "0", "-1"] {
      expect run_command("{usual} {one} {rate} {other} 1")
        == stopped(2, "{one} must be 0.01 to 5 (see --help)")
    }

    expect run_command("{usual} {one} 0.5001 {other} 1")
      == stopped(2, "{one} has to be a number with at most 3 decimal places (see --help)")
    expect run_command("{with_rates} {one} 1") == stopped(2, "{one} was given twice (see --help)")
  })
}

test "a block above 1,000 km/h is refused only with rates" with scenarios {
  with_example(() => {
    write_file("train.csv", "length_m,200\nspeed_kmh,0\n0,0\n2000,900")
    expect run_blocks("A,1000,0,1000\nB,1000,0,1000.001").exit_code == 0
    expect run_command(with_rates) == stopped(
      1,
      "block B: the speed of 1000.001 km/h is above the 1000 km/h that's allowed with rates",
    )
  })
}

fn run_stations(options: Str, stations: Str) -> CommandResult {
  write_file("stations.csv", "station,signal,distance_m,dwell_s\n{stations}")
  run_command("{options} --stations stations.csv")
}

test "the example's report with a station" with scenarios {
  with_example(() => {
    write_file("stations.csv", example_stations)
    expect run_command("{with_rates} --stations stations.csv")
      == CommandResult { stdout: example_report_with_stations }
  })
}

test "a stop at a signal counts toward the runs before it, and not that signal's" with scenarios {
  with_example(() => {
    set_train_length("120")
    blocks = """
      A,600,0,80
      B,700,0,80
      C,650,-5,80
      D,300,0,40
      E,700,0,80
      F,650,0,80
      G,700,0,80
      H,700,0,80
      """
    write_file("line.csv", "{header}{blocks}\n")
    options = "line.csv train.csv --sighting 6 --overlap 50 --acceleration 0.9 --deceleration 0.75"
    stations = "Mill Lane,A,160,20.5\nQuay,C,200,0\nMarket,C,650,30.5\nPark,E,100,25\n"
    expect run_stations(options, stations) == reported_with(
      "0.9",
      "0.75",
      """
        Signal  Warning from     Stops by  Stopping distance      Waits for  Calls at               Run   Lost  Headway
        A       before the line  -         -                      B          Mill Lane           1470 m   53 s    126 s  provisional
        B       A (provisional)  B         460 m (80 km/h, 0‰)    C          Quay, Market        1520 m   78 s    161 s
        C       B                C         460 m (80 km/h, 0‰)    E          Quay, Market, Park  1820 m  122 s    229 s  longest
        D       C                D         530 m (80 km/h, -10‰)  E          Park                1170 m   50 s    128 s
        E       C                D         530 m (80 km/h, -10‰)  F          Park                1520 m   44 s    124 s
        F       E                F         460 m (80 km/h, 0‰)    G          -                   1520 m    0 s     75 s
        G       F                G         460 m (80 km/h, 0‰)    H          -                   1570 m    0 s     77 s  provisional
        H       G                H         460 m (80 km/h, 0‰)    H          -                    870 m    0 s     46 s  provisional

        Line headway: 229 s
        Trains an hour: 15
        Limiting block: E, which holds signal C
        """,
    )
  })
}

// Sets up a level line at 20 m/s, from which the train stops in 500 m, and returns its options.
fn level_line(lengths: [Int]) -> Text {
  set_train_length("100")
  var text = Text(header)
  for index, length in lengths { text.add("{Char(u8('A' + index))},{length},0,72\n") }
  write_file("line.csv", text)
  "line.csv train.csv --sighting 5 --overlap 100 --acceleration 0.5 --deceleration 0.4"
}

test "a dwell counts at the very end of a run, but not a metre past it" with scenarios {
  with_example(() => {
    outcome = run_stations(level_line([500; 10]), "Ford,D,200,30.3\nGreen,F,201,30\n")
    expect outcome == reported_with(
      "0.5",
      "0.4",
      """
        Signal  Warning from     Stops by  Stopping distance    Waits for  Calls at     Run  Lost  Headway
        A       before the line  -         -                    B          -         1200 m   0 s     65 s  provisional
        B       A (provisional)  B         460 m (80 km/h, 0‰)  C          Ford      1200 m  56 s    121 s
        C       B                C         460 m (80 km/h, 0‰)  D          Ford      1200 m  76 s    141 s
        D       C                D         460 m (80 km/h, 0‰)  E          Ford      1200 m  95 s    160 s  longest
        E       D                E         460 m (80 km/h, 0‰)  F          Green     1200 m  76 s    141 s
        F       E                F         460 m (80 km/h, 0‰)  G          Green     1200 m  72 s    137 s
        G       F                G         460 m (80 km/h, 0‰)  H          -         1200 m   1 s     66 s
        H       G                H         460 m (80 km/h, 0‰)  I          -         1200 m   0 s     65 s  provisional
        I       H                I         460 m (80 km/h, 0‰)  J          -         1200 m   0 s     65 s  provisional
        J       I                J         460 m (80 km/h, 0‰)  J          -          700 m   0 s     40 s  provisional

        Line headway: 160 s
        Trains an hour: 22
        Limiting block: E, which holds signal D
        """,
    )
  })
}

test "with rates, a run that's just far enough from both ends isn't provisional" with scenarios {
  with_example(() => {
    outcome = run_stations(level_line([500, 500, 500, 500, 500, 700]), "")
    expect outcome == reported_with(
      "0.5",
      "0.4",
      """
        Signal  Warning from     Stops by  Stopping distance    Waits for  Calls at     Run  Lost  Headway
        A       before the line  -         -                    B          -         1200 m   0 s     65 s  provisional
        B       A (provisional)  B         460 m (80 km/h, 0‰)  C          -         1200 m   0 s     65 s
        C       B                C         460 m (80 km/h, 0‰)  D          -         1200 m   0 s     65 s
        D       C                D         460 m (80 km/h, 0‰)  E          -         1200 m   0 s     65 s
        E       D                E         460 m (80 km/h, 0‰)  F          -         1400 m   0 s     75 s  longest, provisional
        F       E                F         460 m (80 km/h, 0‰)  F          -          900 m   0 s     50 s  provisional

        Line headway: 75 s (provisional)
        Trains an hour: 48 (provisional)
        Limiting block: F, which holds signal E
        """,
    )
  })
}

test "with rates, the report ends by warning of a quicker following train" with scenarios {
  with_example(() => {
    blocks = List.filled_by(20, index => "B{index + 1},1200,0,120\n")
    write_file("line.csv", "{header}{blocks.join("")}")
    outcome = run_stations(with_rates, "P,B6,600,45\nQ,B14,600,45\n")
    expect outcome.stdout.lines().last()
      == "A following train that's quicker than the one ahead may need a longer headway."
    expect outcome == reported_with(
      "0.5",
      "0.6",
      """
        Signal  Warning from      Stops by  Stopping distance      Waits for  Calls at     Run   Lost  Headway
        B1      before the line   -         -                      B2         -         2780 m    0 s     92 s  provisional
        B2      B1 (provisional)  B2        1020 m (120 km/h, 0‰)  B3         -         2780 m    0 s     92 s  provisional
        B3      B2                B3        1020 m (120 km/h, 0‰)  B4         -         2780 m    0 s     92 s
        B4      B3                B4        1020 m (120 km/h, 0‰)  B5         -         2780 m    7 s     99 s
        B5      B4                B5        1020 m (120 km/h, 0‰)  B6         P         2780 m  106 s    198 s  longest
        B6      B5                B6        1020 m (120 km/h, 0‰)  B7         P         2780 m  105 s    197 s
        B7      B6                B7        1020 m (120 km/h, 0‰)  B8         -         2780 m    2 s     94 s
        B8      B7                B8        1020 m (120 km/h, 0‰)  B9         -         2780 m    0 s     92 s
        B9      B8                B9        1020 m (120 km/h, 0‰)  B10        -         2780 m    0 s     92 s
        B10     B9                B10       1020 m (120 km/h, 0‰)  B11        -         2780 m    0 s     92 s
        B11     B10               B11       1020 m (120 km/h, 0‰)  B12        -         2780 m    0 s     92 s
        B12     B11               B12       1020 m (120 km/h, 0‰)  B13        -         2780 m    7 s     99 s
        B13     B12               B13       1020 m (120 km/h, 0‰)  B14        Q         2780 m  106 s    198 s  longest
        B14     B13               B14       1020 m (120 km/h, 0‰)  B15        Q         2780 m  105 s    197 s
        B15     B14               B15       1020 m (120 km/h, 0‰)  B16        -         2780 m    2 s     94 s
        B16     B15               B16       1020 m (120 km/h, 0‰)  B17        -         2780 m    0 s     92 s
        B17     B16               B17       1020 m (120 km/h, 0‰)  B18        -         2780 m    0 s     92 s
        B18     B17               B18       1020 m (120 km/h, 0‰)  B19        -         2780 m    0 s     92 s  provisional
        B19     B18               B19       1020 m (120 km/h, 0‰)  B20        -         2780 m    0 s     92 s  provisional
        B20     B19               B20       1020 m (120 km/h, 0‰)  B20        -         1580 m    0 s     56 s  provisional

        Line headway: 198 s
        Trains an hour: 18
        Limiting block: B6, which holds signal B5
        """,
    )
  })
}

test "a mistake in the stations names their file and line" with scenarios {
  with_example(() => {
    expect run_stations(with_rates, "Ashby,S9,800.001,45\n") == stopped(
      1,
      "stations.csv:2: the distance has to be above 0, and at most the block's length of 800 m",
    )
    expect run_stations(with_rates, "Ashby,S9,780,45\nBrook,S9,780,30\n")
      == stopped(1, "stations.csv:3: each stop has to be further along than the one before")
    expect run_command("{with_rates} --stations x") == stopped(2, "x: no such file or folder")
  })
}

test "stations need both rates" with scenarios {
  with_example(() => {
    expect run_stations(usual, "Ashby,S9,780,45\n")
      == stopped(2, "--stations needs --acceleration and --deceleration (see --help)")
    expect run_stations("{usual} --acceleration 1", "")
      == stopped(2, "--acceleration needs --deceleration (see --help)")
    expect run_stations("{usual} --deceleration 1", "")
      == stopped(2, "--deceleration needs --acceleration (see --help)")
  })
}

// Gives the example line's signals these cells under a fifth heading.
fn set_overlaps(cells: [Str], heading: Str = "overlap_m") {
  rows = example_line.lines()
  var text = "{rows[0]},{heading}\n"
  for index, cell in cells { text.add("{rows[index + 1]},{cell}\n") }
  write_file("line.csv", text)
}

test "a signal's own overlap changes the runs that end past it" with scenarios {
  with_example(() => {
    set_overlaps(["", "", "225", "", "", "45", ""])
    expect run_command(usual) == reported("""
      Signal  Warning from      Stops by  Stopping distance        Waits for     Run  Headway
      S1      before the line   -         -                        S3         2725 m     90 s  provisional
      S3      S1 (provisional)  S3        1020 m (120 km/h, 0‰)    S7         3530 m    120 s  longest
      S5      S3                S5        1020 m (120 km/h, 0‰)    S9         3095 m    116 s
      S7      S3                S5        1020 m (120 km/h, 0‰)    S11        3180 m    119 s
      S9      S5                S9        1380 m (120 km/h, -20‰)  S11        2280 m     92 s
      S11     S7                S11       1380 m (120 km/h, -20‰)  S13        2680 m     92 s  provisional
      S13     S11               S13       1020 m (120 km/h, 0‰)    S13        1580 m     56 s  provisional

      Line headway: 120 s
      Trains an hour: 30
      Limiting block: S7, which holds signal S3
      """)
  })
}

test "a shorter overlap loses less time after a stop" with scenarios {
  with_example(() => {
    set_overlaps(["", "", "", "", "", "45", ""])
    expect run_stations(with_rates, "Ashby,S9,780,45\n") == reported_with(
      "0.5",
      "0.6",
      """
        Signal  Warning from      Stops by  Stopping distance        Waits for  Calls at     Run  Lost  Headway
        S1      before the line   -         -                        S3         -         2680 m   0 s     89 s  provisional
        S3      S1 (provisional)  S3        1020 m (120 km/h, 0‰)    S7         -         3530 m   3 s    123 s  provisional
        S5      S3                S5        1020 m (120 km/h, 0‰)    S9         Ashby     3095 m  88 s    204 s
        S7      S3                S5        1020 m (120 km/h, 0‰)    S11        Ashby     3180 m  97 s    216 s  longest, provisional
        S9      S5                S9        1380 m (120 km/h, -20‰)  S11        Ashby     2280 m  93 s    185 s  provisional
        S11     S7                S11       1380 m (120 km/h, -20‰)  S13        -         2680 m  22 s    114 s  provisional
        S13     S11               S13       1020 m (120 km/h, 0‰)    S13        -         1580 m   0 s     56 s  provisional

        Line headway: 216 s (provisional)
        Trains an hour: 16 (provisional)
        Limiting block: S11, which holds signal S7
        """,
    )
  })
}

test "the first signal's overlap, and any that's the usual one, change nothing" with scenarios {
  with_example(() => {
    set_overlaps(["400", "", "180", "", "", "", ""])
    expect run_command(usual) == CommandResult { stdout: example_report }
  })
}

// Sets up level blocks of 600 m at 20 m/s, whose signals have these overlaps.
fn set_level_overlaps(cells: [Str]) {
  set_train_length("100")
  var text = "{header.trim()},overlap_m\n"
  for index, cell in cells { text.add("{Char(u8('A' + index))},600,0,72,{cell}\n") }
  write_file("line.csv", text)
}

test "an overlap may be 0, and the one past the last block is the usual one" with scenarios {
  with_example(() => {
    set_level_overlaps(["", "", "0", "100.001", "", "500"])
    expect run_command("line.csv train.csv --sighting 5 --overlap 100") == reported("""
      Signal  Warning from     Stops by  Stopping distance    Waits for         Run  Headway
      A       before the line  -         -                    B              1300 m     70 s  provisional
      B       A (provisional)  B         460 m (80 km/h, 0‰)  C          1400.001 m     76 s
      C       B                C         460 m (80 km/h, 0‰)  D              1400 m     75 s
      D       C                D         460 m (80 km/h, 0‰)  E              1800 m     95 s  longest
      E       D                E         460 m (80 km/h, 0‰)  F              1400 m     75 s  provisional
      F       E                F         460 m (80 km/h, 0‰)  F               800 m     45 s  provisional

      Line headway: 95 s
      Trains an hour: 37
      Limiting block: E, which holds signal D
      """)
  })
}

test "a shorter overlap can end a run before a stop" with scenarios {
  with_example(() => {
    set_level_overlaps(["", "", "", "", "50", "", "", ""])
    options =
      "line.csv train.csv --sighting 5.4 --overlap 100 --acceleration 0.5 --deceleration 0.6"
    expect run_stations(options, "Mill,E,180,30\n") == reported_with(
      "0.5",
      "0.6",
      """
        Signal  Warning from     Stops by  Stopping distance    Waits for  Calls at     Run  Lost  Headway
        A       before the line  -         -                    B          -         1400 m   0 s     76 s  provisional
        B       A (provisional)  B         460 m (80 km/h, 0‰)  C          -         1400 m   0 s     76 s
        C       B                C         460 m (80 km/h, 0‰)  D          -         1350 m   9 s     82 s
        D       C                D         460 m (80 km/h, 0‰)  E          Mill      1400 m  67 s    143 s  longest
        E       D                E         460 m (80 km/h, 0‰)  F          Mill      1400 m  65 s    141 s
        F       E                F         460 m (80 km/h, 0‰)  G          -         1400 m   0 s     76 s
        G       F                G         460 m (80 km/h, 0‰)  H          -         1400 m   0 s     76 s  provisional
        H       G                H         460 m (80 km/h, 0‰)  H          -          800 m   0 s     46 s  provisional

        Line headway: 143 s
        Trains an hour: 25
        Limiting block: E, which holds signal D
        """,
    )
  })
}

test "an overlap that reaches past the next block's makes its own block the limit" with scenarios {
  with_example(() => {
    // S7 is freed 520 m after S9 is. S5 warns of both, so it has to wait for S7.
    set_overlaps(["", "", "", "", "1500", "", ""])
    rows = run_command(usual).stdout.lines().map(single_spaced)
    expect rows[3] == "S5 S3 S5 1020 m (120 km/h, 0‰) S7 3750 m 136 s"
    expect rows.has("Limiting block: S7, which holds signal S3")
  })
}

test "a mistake in the overlaps names the file and line" with scenarios {
  with_example(() => {
    set_overlaps(["", "", "-1", "", "", "", ""])
    expect run_command(usual)
      == stopped(1, "line.csv:4: an overlap has to be from 0 to a billion metres")
    set_overlaps(["", "", "", "", "45", "", ""], heading: "")
    expect run_command(usual) == stopped(1, "line.csv:6: a block needs 4 cells: {header.trim()}")
    set_overlaps(["", "", "", "", "", "", ""], heading: "overlap_yd")
    expect run_command(usual)
      == stopped(1, "line.csv:1: the first row has to be {header.trim()},overlap_m")
  })
}

test "a decimal comma isn't read as a speed and an overlap" with scenarios {
  with_example(() => {
    write_file("train.csv", example_train.replace("\n40,", "\n0,0,0,0,0\n40,"))

    // If the other rows leave their fifth cell out, the first of them is the mistake.
    (end, line_number, count) = each(("\n", 2, 4), (",\n", 5, 6))
    rows = example_line.trim_prefix(header).replace("S7,900,-4,", "S7,900,-4,5,").replace("\n", end)
    write_file("line.csv", "{header.trim()},overlap_m\n{rows}")
    expect run_command(usual) == stopped(
      1,
      "line.csv:{line_number}: a block needs 5 cells, as the heading has, but this row has {count}"
        + " (an empty overlap still needs its comma)",
    )
  })
}

test "rows that are padded like the heading are read, and blank ones needn't be" with scenarios {
  with_example(() => {
    line = """
      {header.trim()},overlap_m,,
      S1,1200,0,120,400,,
      S3,1100,2.5,120,,,
      S5,1150,-12,120,180,,
      ,,

      S7,900,-4,120,,,
      S9,800,0,80,1500,,
      S11,1100,5,120,,,
      S13,1200,0,120,,,
      """
    write_file("line.csv", "{line}\n".replace("\n", "\r\n"))
    expect run_command(usual) == reported("""
      Signal  Warning from      Stops by  Stopping distance        Waits for     Run  Headway
      S1      before the line   -         -                        S3         2680 m     89 s  provisional
      S3      S1 (provisional)  S3        1020 m (120 km/h, 0‰)    S7         4850 m    169 s  longest
      S5      S3                S5        1020 m (120 km/h, 0‰)    S7         3750 m    136 s
      S7      S3                S5        1020 m (120 km/h, 0‰)    S11        3180 m    119 s
      S9      S5                S9        1380 m (120 km/h, -20‰)  S11        2280 m     92 s
      S11     S7                S11       1380 m (120 km/h, -20‰)  S13        2680 m     92 s  provisional
      S13     S11               S13       1020 m (120 km/h, 0‰)    S13        1580 m     56 s  provisional

      Line headway: 169 s
      Trains an hour: 21
      Limiting block: S7, which holds signal S3
      """)
  })
}

test "a line's file that's cut short in its last overlap gets a check" with scenarios {
  with_example(() => {
    rows = example_line.trim_prefix(header).trim().replace("\n", ",\n")
    write_file("line.csv", "{header.trim()},overlap_m\n{rows},18")
    expect run_command(usual) == reported("""
      Signal  Warning from      Stops by  Stopping distance        Waits for     Run  Headway
      S1      before the line   -         -                        S3         2680 m     89 s  provisional
      S3      S1 (provisional)  S3        1020 m (120 km/h, 0‰)    S7         3530 m    120 s  longest
      S5      S3                S5        1020 m (120 km/h, 0‰)    S9         3230 m    120 s  longest
      S7      S3                S5        1020 m (120 km/h, 0‰)    S11        3018 m    114 s
      S9      S5                S9        1380 m (120 km/h, -20‰)  S11        2118 m     87 s
      S11     S7                S11       1380 m (120 km/h, -20‰)  S13        2680 m     92 s  provisional
      S13     S11               S13       1020 m (120 km/h, 0‰)    S13        1580 m     56 s  provisional

      Line headway: 120 s
      Trains an hour: 30
      Limiting block: S7, which holds signal S3

      Check: the line's file doesn't end in a line break, and may be cut short.
      """)
  })
}

test "a stations' file that's cut short in its last dwell gets a check" with scenarios {
  with_example(() => {
    write_file("line.csv", "{example_line}S15,1200,0,120\nS17,1200,0,120\n")
    expect run_stations(with_rates, "Ashby,S9,780,4") == reported_with(
      "0.5",
      "0.6",
      """
        Signal  Warning from      Stops by  Stopping distance        Waits for  Calls at     Run  Lost  Headway
        S1      before the line   -         -                        S3         -         2680 m   0 s     89 s  provisional
        S3      S1 (provisional)  S3        1020 m (120 km/h, 0‰)    S7         -         3530 m   3 s    123 s  provisional
        S5      S3                S5        1020 m (120 km/h, 0‰)    S9         Ashby     3230 m  51 s    171 s
        S7      S3                S5        1020 m (120 km/h, 0‰)    S11        Ashby     3180 m  56 s    175 s  longest
        S9      S5                S9        1380 m (120 km/h, -20‰)  S11        Ashby     2280 m  52 s    144 s
        S11     S7                S11       1380 m (120 km/h, -20‰)  S13        -         2680 m  22 s    114 s
        S13     S11               S13       1020 m (120 km/h, 0‰)    S15        -         2780 m   0 s     92 s  provisional
        S15     S13               S15       1020 m (120 km/h, 0‰)    S17        -         2780 m   0 s     92 s  provisional
        S17     S15               S17       1020 m (120 km/h, 0‰)    S17        -         1580 m   0 s     56 s  provisional

        Line headway: 175 s
        Trains an hour: 20
        Limiting block: S11, which holds signal S7

        Check: the stations' file doesn't end in a line break, and may be cut short.
        """,
    )
  })
}

test "a block that's shrunk by a point between thousands gets a check" with scenarios {
  with_example(() => {
    write_file("line.csv", example_line.replace("S5,1150", "S5,1.150"))
    expect run_command(usual) == reported("""
      Signal  Warning from      Stops by  Stopping distance        Waits for        Run  Headway
      S1      before the line   -         -                        S3            2680 m     89 s  provisional
      S3      S1 (provisional)  S3        1020 m (120 km/h, 0‰)    S9         3181.15 m    119 s  longest
      S5      S3                S5        1020 m (120 km/h, 0‰)    S9         2081.15 m     86 s
      S7      S3                S5        1020 m (120 km/h, 0‰)    S11           3180 m    119 s  longest
      S9      S3                S5        1020 m (120 km/h, 0‰)    S11           2280 m     92 s
      S11     S7                S11       1380 m (120 km/h, -20‰)  S13           2680 m     92 s  provisional
      S13     S11               S13       1020 m (120 km/h, 0‰)    S13           1580 m     56 s  provisional

      Line headway: 119 s
      Trains an hour: 30
      Limiting block: S9, which holds signal S3

      Check: block S5 is only 1.15 m long.
      """)
  })
}

test "only the first block under 10 m is named, after the checks of files" with scenarios {
  with_example(() => {
    blocks = "A,600,0,72\nB,10,0,72\nC,600,0,72\nD,9.999,0,72\nE,600,0,72\nF,5,0,72\nG,600,0,72"
    write_file("line.csv", "{header}{blocks}")
    write_file("train.csv", example_train.trim())
    write_file("stations.csv", "station,signal,distance_m,dwell_s")
    expect run_command("{with_rates} --stations stations.csv") == reported_with(
      "0.5",
      "0.6",
      """
        Signal  Warning from     Stops by  Stopping distance    Waits for  Calls at         Run  Lost  Headway
        A       before the line  -         -                    C          -             1590 m   0 s     88 s  longest, provisional
        B       A (provisional)  B         460 m (80 km/h, 0‰)  C          -              990 m   0 s     58 s
        C       A (provisional)  B         460 m (80 km/h, 0‰)  E          -         1589.999 m   0 s     88 s  longest, provisional
        D       C                D         460 m (80 km/h, 0‰)  E          -          989.999 m   0 s     58 s  provisional
        E       C                D         460 m (80 km/h, 0‰)  G          -             1585 m   0 s     88 s  longest, provisional
        F       E                F         460 m (80 km/h, 0‰)  G          -              985 m   0 s     58 s  provisional
        G       E                F         460 m (80 km/h, 0‰)  G          -              980 m   0 s     57 s  provisional

        Line headway: 88 s (provisional)
        Trains an hour: 40 (provisional)
        Limiting block: C, which holds signal A

        Check: the line's file doesn't end in a line break, and may be cut short.
        Check: the train's file doesn't end in a line break, and may be cut short.
        Check: the stations' file doesn't end in a line break, and may be cut short.
        Check: block D is only 9.999 m long.
        """,
    )
  })
}

test "the help mentions the overlaps' column" with scenarios {
  with_example(() => {
    expect run_command("--help").stdout.contains("speed_kmh[,overlap_m]")
  })
}

test "a reader that goes away ends the tool with 141" with scenarios {
  with_example(() => {
    process = start_command(usual)
    process.close_output()
    expect process.wait_for_exit(1m) == 141
  })
}

fn single_spaced(row: Str) -> Text { row.words().list().join(" ") }

fn write_world(world: World) {
  write_file("line.csv", world.line_file())
  write_file("train.csv", world.train_file())
  write_file("stations.csv", world.stations_file())
}

fn run_world(world: World) -> CommandResult {
  write_world(world)
  run_command("line.csv train.csv {world.options()}")
}

// Returns the report's rows for the signals, or nothing if the line was refused.
fn signal_rows(report: Str) -> List<Text> {
  report.lines().filter(row => row.starts_with("S") and row.contains(" m ")).map(row => Text(row))
}

fn headway_in(row: Str) -> Int {
  words = row.words().list()
  unit = words.find_last_where(word => word == "s") else panic("it has a headway")
  words[unit - 1].to_int() else panic("it's a number")
}

fn check_against_model(drawn: World, pick: u8) {
  if model.refusal(drawn) is some(message) {
    expect run_world(drawn) == stopped(1, message)
    return
  }

  for world in model.with_close_calls(drawn, pick) {
    outcome = run_world(world)
    expect outcome.exit_code == 0
    printed = signal_rows(outcome.stdout).map(row => headway_in(row))
    expect outcome.stdout.lines()[1..].map(single_spaced) == model.expected_lines(world, printed)
  }
}

test "the report matches a slow model" (drawn: AnyWorld, pick: u8) with scenarios {
  with_example(() => check_against_model(drawn.world(), pick))
}

test "with rates and stations, the report matches a slow model" (
  drawn: AnyWorld,
  seed: u64,
  pick: u8,
) with scenarios {
  with_example(() => check_against_model(drawn.world().with_driving(seed), pick))
}

type FewShrunk = List<(u8, Shrunk)> where 1 <= it.size <= 4

test "with blocks of a few metres, the report matches a slow model" (
  drawn: AnyWorld,
  shrunk: FewShrunk,
  seed: u64,
  pick: u8,
) with scenarios {
  with_example(() => {
    world = drawn.world().with_shrunk(shrunk)
    check_against_model(world, pick)
    check_against_model(world.with_driving(seed), pick)
  })
}

// Returns the number that comes after a label in the report's summary.
fn number_after(report: Str, label: Str) -> Int {
  rest = report.cut_text(label).1 else panic("the report has that label")
  rest.words().first()?.to_int() else panic("a number follows it")
}

// Returns the index of the signal that a row's warning starts from, or 0 if that's before the line.
fn warned_from(row: Str) -> Int {
  if row.contains("before the line") { return 0 }
  row.words().get(1)?.strip_prefix("S")?.to_int() else panic("it's a signal")
}

// This takes the report at its word, and knows nothing of how times are meant to be rounded.
fn check_following(drawn: World, pick: u8) {
  if model.refusal(drawn) is not none { return }

  for world in model.with_close_calls(drawn, pick) {
    report = run_world(world).stdout
    line_headway = number_after(report, "Line headway:")
    expect number_after(report, "Trains an hour:") * line_headway <= 3600

    rows = report.lines()[1..world.sections.size + 1].map(single_spaced)
    for signal, row in rows {
      headway = headway_in(row)
      expect headway <= line_headway
      for block in signal..rows.size {
        if warned_from(rows[block]) > signal { continue }
        expect model.is_freed_within(world, signal, block, headway * 1000 - world.sighting)
      }
    }
  }
}

test "trains that follow as the report allows never sight a warning" (drawn: AnyWorld, pick: u8)
    with scenarios {
  with_example(() => check_following(drawn.world(), pick))
}

test "trains with rates and stops never sight a warning" (drawn: AnyWorld, seed: u64, pick: u8)
    with scenarios {
  with_example(() => check_following(drawn.world().with_driving(seed), pick))
}

fn cells_in(row: Str) -> List<Text> {
  row.split_text("  ").map(cell => Text(cell.trim())).filter(cell => not cell.is_empty())
}

// `warned_from` is the number of the signal where the warning starts, if it's within the line.
data Figures { headway: Int, is_headway_marked: Bool, warned_from: Int?, is_warning_marked: Bool }

// Returns what the report says of each signal, or nothing if the line is refused.
fn figures(world: World) -> List<Figures> {
  signal_rows(run_world(world).stdout).map(row => {
    cells = cells_in(row)
    Figures {
      headway: headway_in(row),
      is_headway_marked: row.ends_with("provisional"),
      warned_from: cells[1].cut(' ').0.strip_prefix("S")?.to_int(),
      is_warning_marked: cells[1].ends_with("(provisional)"),
    }
  })
}

// This too takes the report at its word, and knows nothing of which figures are meant to be marked.
fn check_cuts(world: World) {
  if model.refusal(world) is not none { return }

  whole = figures(world)
  expect whole.size == world.sections.size
  for end in 1..=world.sections.size {
    for first in 0..end {
      for index, part in figures(world.cut(first, end)) {
        if not part.is_headway_marked { expect whole[first + index].headway == part.headway }
        if part.warned_from is some(from) and not part.is_warning_marked {
          expect whole[first + index].warned_from == first + from
        }
      }
    }
  }
}

test "more blocks at either end change only what's marked as provisional" (drawn: AnyWorld)
    with scenarios {
  with_example(() => check_cuts(drawn.world()))
}

test "with rates, more blocks and stations change only what's provisional" (
  drawn: AnyWorld,
  seed: u64,
) with scenarios {
  with_example(() => check_cuts(drawn.world().with_driving(seed)))
}

// Returns a row's cells about the warning, the block that's waited for and the run.
fn untimed_cells(row: Str) -> List<Text> {
  cells = cells_in(row)
  cells[..5] + cells.filter(cell => cell.ends_with(" m"))
}

test "rates and each further stop never shorten a headway, or change a warning or a run" (
  drawn: AnyWorld,
  seed: u64,
  pick: u8,
) with scenarios {
  with_example(() => {
    if model.refusal(drawn.world()) is not none { return }

    // The sighting times put a headway without rates just on a second, and just over it.
    for world in model.with_close_calls(drawn.world(), pick) {
      driven = world.with_driving(seed).driven else panic("it has rates")
      halts = driven.halts else []
      var before = signal_rows(run_world(world).stdout)
      for count in 0..=halts.size {
        more = World { ..world, driven: Driven { ..driven, halts: copy halts[..count] } }
        after = signal_rows(run_world(more).stdout)
        expect after.map(row => untimed_cells(row)) == before.map(row => untimed_cells(row))
        for signal, row in after { expect headway_in(row) >= headway_in(before[signal]) }
        before = after
      }
    }
  })
}

test "overlaps that are empty or the usual one give the report of a line without them" (
  drawn: AnyWorld,
  seed: u64?,
  is_filled: [Bool; 12],
) with scenarios {
  with_example(() => {
    plain = drawn.world().with_overlaps(none)
    var world = if seed is some(given) { plain.with_driving(given) } else { plain }
    expected = run_world(world)
    for index in 0..world.sections.size {
      if is_filled[index] { world.sections[index].overlap = world.overlap }
    }

    expect run_world(world) == expected
  })
}

test "overlaps never change a warning or a stopping distance" (drawn: AnyWorld) with scenarios {
  with_example(() => {
    world = drawn.world()
    expected = signal_rows(run_world(world.with_overlaps(none)).stdout).map(row => cells_in(row))
    for other in [world, world.with_overlaps(0), world.with_overlaps(5_000_000)] {
      rows = signal_rows(run_world(other).stdout).map(row => cells_in(row))
      expect rows.size == expected.size
      for signal, cells in rows { expect cells[..4] == expected[signal][..4] }
    }
  })
}

test "a longer overlap never shortens a headway" (drawn: AnyWorld, seed: u64?, pick: u8, more: u16)
    with scenarios {
  with_example(() => {
    var world = if seed is some(given) { drawn.world().with_driving(given) } else { drawn.world() }
    before = figures(world)
    signal = Int(pick) % world.sections.size
    overlap = world.sections[signal].overlap else world.overlap
    world.sections[signal].overlap = overlap + Int(more) * 20
    for index, after in figures(world) { expect after.headway >= before[index].headway }
  })
}

test "a file that's cut anywhere but after a line break is refused, or gets a check" (
  drawn: AnyWorld,
  seed: u64,
  pick: u16,
) with scenarios {
  with_example(() => {
    world = World { ..drawn.world().with_driving(seed), endings: Endings {} }
    var files: List<(Str, Str, Text)> = [
      ("line.csv", "line's", world.line_file()),
      ("train.csv", "train's", world.train_file()),
    ]
    if world.driven?.halts is not none {
      files.push(("stations.csv", "stations'", world.stations_file()))
    }

    for (name, owner, whole) in files {
      part = whole[..whole.size - 1 - Int(pick) % whole.size]
      write_world(world)
      write_file(name, part)
      outcome = run_command("line.csv train.csv {world.options()}")
      if outcome.exit_code == 1 { continue }

      expect outcome.exit_code == 0
      expect outcome.stdout.contains("Check: the {owner} file") == not part.ends_with("\n")
    }
  })
}
