// Worked reports with no rates, and one overlap for the whole line.
import server/scenarios { CommandResult, run_command, write_file }
import ../main { with_example }
import ../model
import ../worlds { decimal }
import ./setup { example_report, reported, run_blocks, set_train_length, usual }

const five_blocks = "A,1200,0,120\nB,1200,0,120\nC,1200,0,120\nD,1200,0,120\nE,1200,0,120\n"

test "the example's report" with scenarios {
  with_example(() => {
    expect run_command(usual) == CommandResult { stdout: example_report }
  })
}

test "the line's headway is provisional if the limiting signal's is" with scenarios {
  with_example(() => {
    // 2,380 m at 80 km/h take 107.1 s.
    expect run_blocks("A,1000,0,80\nB,1000,0,80").stdout.contains("""
      Line headway: 116 s (provisional)
      Trains an hour: 31 (provisional)
      Limiting block: B, which holds signal A
      """)
  })
}

test "the first signal's headway is provisional, and so is a warning from it" with scenarios {
  with_example(() => {
    set_train_length("750")
    expect run_blocks(five_blocks) == reported("""
      Signal  Warning from     Stops by  Stopping distance      Waits for     Run  Headway
      A       before the line  -         -                      B          3330 m    108 s  longest, provisional
      B       A (provisional)  B         1020 m (120 km/h, 0‰)  C          3330 m    108 s  longest
      C       B                C         1020 m (120 km/h, 0‰)  D          3330 m    108 s  longest
      D       C                D         1020 m (120 km/h, 0‰)  E          3330 m    108 s  longest, provisional
      E       D                E         1020 m (120 km/h, 0‰)  E          2130 m     72 s  provisional

      Line headway: 108 s (provisional)
      Trains an hour: 33 (provisional)
      Limiting block: B, which holds signal A
      """)
  })
}

test "a slow block put first lengthens the headway that was provisional" with scenarios {
  with_example(() => {
    set_train_length("750")
    expect run_blocks("Z,1000,0,40\n{five_blocks}") == reported("""
      Signal  Warning from     Stops by  Stopping distance      Waits for     Run  Headway
      Z       before the line  -         -                      A          3130 m    207 s  longest, provisional
      A       Z (provisional)  A         125 m (40 km/h, 0‰)    B          3330 m    153 s
      B       A                B         1020 m (120 km/h, 0‰)  C          3330 m    108 s
      C       B                C         1020 m (120 km/h, 0‰)  D          3330 m    108 s
      D       C                D         1020 m (120 km/h, 0‰)  E          3330 m    108 s  provisional
      E       D                E         1020 m (120 km/h, 0‰)  E          2130 m     72 s  provisional

      Line headway: 207 s (provisional)
      Trains an hour: 17 (provisional)
      Limiting block: A, which holds signal Z
      """)
  })
}

test "a fall put first moves back the warning that was provisional" with scenarios {
  with_example(() => {
    set_train_length("750")
    expect run_blocks("Z,1000,-20,120\n{five_blocks}") == reported("""
      Signal  Warning from     Stops by  Stopping distance        Waits for     Run  Headway
      Z       before the line  -         -                        B          4330 m    138 s  longest, provisional
      A       before the line  -         -                        B          3330 m    108 s
      B       Z (provisional)  B         1380 m (120 km/h, -20‰)  C          3330 m    108 s
      C       B                C         1020 m (120 km/h, 0‰)    D          3330 m    108 s
      D       C                D         1020 m (120 km/h, 0‰)    E          3330 m    108 s  provisional
      E       D                E         1020 m (120 km/h, 0‰)    E          2130 m     72 s  provisional

      Line headway: 138 s (provisional)
      Trains an hour: 26 (provisional)
      Limiting block: B, which holds signal Z
      """)
  })
}

test "a signal a train's length on isn't near the start, but any nearer is" with scenarios {
  with_example(() => {
    blocks = "A,600,0,80\nB,600,0,80\nC,600,0,80\nD,600,0,80\nE,600,0,80\nF,600,0,80\n"
    set_train_length("600")
    expect run_blocks(blocks) == reported("""
      Signal  Warning from     Stops by  Stopping distance    Waits for     Run  Headway
      A       before the line  -         -                    B          1980 m     98 s  longest, provisional
      B       A (provisional)  B         460 m (80 km/h, 0‰)  C          1980 m     98 s  longest
      C       B                C         460 m (80 km/h, 0‰)  D          1980 m     98 s  longest
      D       C                D         460 m (80 km/h, 0‰)  E          1980 m     98 s  longest, provisional
      E       D                E         460 m (80 km/h, 0‰)  F          1980 m     98 s  longest, provisional
      F       E                F         460 m (80 km/h, 0‰)  F          1380 m     71 s  provisional

      Line headway: 98 s (provisional)
      Trains an hour: 36 (provisional)
      Limiting block: B, which holds signal A
      """)

    set_train_length("600.001")
    expect run_blocks(blocks) == reported("""
      Signal  Warning from     Stops by  Stopping distance    Waits for         Run  Headway
      A       before the line  -         -                    B          1980.001 m     98 s  longest, provisional
      B       A (provisional)  B         460 m (80 km/h, 0‰)  C          1980.001 m     98 s  longest, provisional
      C       B (provisional)  C         460 m (80 km/h, 0‰)  D          1980.001 m     98 s  longest
      D       C                D         460 m (80 km/h, 0‰)  E          1980.001 m     98 s  longest, provisional
      E       D                E         460 m (80 km/h, 0‰)  F          1980.001 m     98 s  longest, provisional
      F       E                F         460 m (80 km/h, 0‰)  F          1380.001 m     71 s  provisional

      Line headway: 98 s (provisional)
      Trains an hour: 36 (provisional)
      Limiting block: B, which holds signal A
      """)
  })
}

test "the last row of a long braking table is used" with scenarios {
  with_example(() => {
    var train = "length_m,200\nspeed_kmh,0\n"
    for row in 1..=640 {
      train.add("{decimal(row * 250)},{(row * row * 7).ceil_div(1600)}\n")
    }

    write_file("train.csv", train)
    expect run_blocks("A,1800,0,160\nB,1800,0,160\nC,1800,0,160\nD,1800,0,160\n") == reported("""
      Signal  Warning from     Stops by  Stopping distance      Waits for     Run  Headway
      A       before the line  -         -                      B          3980 m     98 s  longest, provisional
      B       A (provisional)  B         1792 m (160 km/h, 0‰)  C          3980 m     98 s  longest
      C       B                C         1792 m (160 km/h, 0‰)  D          3980 m     98 s  longest, provisional
      D       C                D         1792 m (160 km/h, 0‰)  D          2180 m     58 s  provisional

      Line headway: 98 s (provisional)
      Trains an hour: 36 (provisional)
      Limiting block: B, which holds signal A
      """)
  })
}

test "the report says that time lost in slowing isn't counted" with scenarios {
  with_example(() => {
    report = run_blocks("A,1800,0,160\nB,1800,0,160\nC,500,0,40\n").stdout
    expect report.cut_text("which holds signal B\n").1 == "\n{model.closing_note}\n"
  })
}
