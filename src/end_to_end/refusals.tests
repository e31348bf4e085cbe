// Files that are refused or can't be read, with the message and the exit code for each.
import server/scenarios { run_command, write_file }
import ../main { with_example }
import ./setup {
  example_blocks, failed, header, overlap_header, run_blocks, run_stations, set_blocks,
  set_overlaps, train_from_rest, usual, with_rates,
}

test "a line that can't be worked out is refused, and nothing is printed" with scenarios {
  with_example(() => {
    expect run_blocks("A,1000,0,80\nB,1000,0,160.5")
      == failed(1, "block B: the speed of 160.5 km/h is outside the braking table (40 to 160 km/h)")
    expect run_blocks("A,1000,-25,80\nB,1000,0,80")
      == failed(1, "block A: the gradient of -25‰ is outside the braking table (-20 to 10‰)")
    expect run_blocks("A,100,0,80\nB,100,0,80")
      == failed(1, "the line is too short: no signal is far enough back to warn of a later one")
  })
}

test "a fall that's a thousandth steeper than the table's is refused" with scenarios {
  with_example(() => {
    expect run_blocks("A,1000,0,80\nB,1000,0,80\nC,1000,-20.001,80\n")
      == failed(1, "block C: the gradient of -20.001‰ is outside the braking table (-20 to 10‰)")
  })
}

test "with rates, a line that's a millimetre too short is refused" with scenarios {
  with_example(() => {
    set_blocks("A,459.999,0,80\nB,5000,0,80\n")
    expect run_command(with_rates)
      == failed(1, "the line is too short: no signal is far enough back to warn of a later one")
  })
}

test "a block above 1,000 km/h is refused only with rates" with scenarios {
  with_example(() => {
    end = each("", "\n")
    write_file("train.csv", "length_m,200\nspeed_kmh,0\n0,0\n2000,900{end}")
    expect run_blocks("A,1000,0,1000\nB,1000,0,1000.001{end}").exit_code == 0
    expect run_command(with_rates) == failed(
      1,
      "block B: the speed of 1000.001 km/h is above the 1000 km/h that's allowed with rates",
    )
  })
}

test "a mistake names its file and line" with scenarios {
  with_example(() => {
    write_file("bad.csv", "length_m,200\nspeed_kmh,0,0\n80,1,1")
    expect run_command("line.csv bad.csv --sighting 8 --overlap 180")
      == failed(1, "bad.csv:2: the gradients have to rise from left to right, with no repeats")
    expect run_blocks("A,1000,0,80\nA,1000,0,80")
      == failed(1, "line.csv:3: signal A is listed twice")
    expect run_blocks("") == failed(1, "line.csv: there are no blocks")
    expect run_command("x train.csv --sighting 8 --overlap 180")
      == failed(2, "x: no such file or folder")
  })
}

test "a mistake in the overlaps names the file and line" with scenarios {
  with_example(() => {
    set_overlaps(example_blocks, ["", "", "-1", "", "", "", ""])
    expect run_command(usual)
      == failed(1, "line.csv:4: an overlap has to be from 0 to a billion metres")
    set_overlaps(example_blocks, ["", "", "", "", "45", "", ""], heading: "{header},")
    expect run_command(usual) == failed(1, "line.csv:6: a block needs 4 cells: {header}")
    set_overlaps(example_blocks, ["", "", "", "", "", "", ""], heading: "{header},overlap_yd")
    expect run_command(usual) == failed(1, "line.csv:1: the first row has to be {overlap_header}")
  })
}

test "a figure under an empty sixth heading isn't read as an overlap" with scenarios {
  with_example(() => {
    set_blocks("A,1000,0,80,,\nB,1000,0,80,,45\n", "{overlap_header},")
    expect run_command(usual) == failed(
      1,
      "line.csv:3: a block needs just its first 4 or 5 cells filled in: {overlap_header}",
    )
  })
}

test "a decimal comma isn't read as a speed and an overlap" with scenarios {
  with_example(() => {
    write_file("train.csv", train_from_rest)

    // If the other rows leave their fifth cell out, the first of them is the mistake.
    (end, line_number, count) = each(("\n", 2, 4), (",\n", 5, 6))
    rows = example_blocks.replace("S7,900,-4,", "S7,900,-4,5,").replace("\n", end)
    set_blocks(rows, overlap_header)
    expect run_command(usual) == failed(
      1,
      "line.csv:{line_number}: a block needs 5 cells, as the heading has, but this row has {count}"
        + " (an empty overlap still needs its comma)",
    )
  })
}

test "a mistake in the stations names their file and line" with scenarios {
  with_example(() => {
    expect run_stations(with_rates, "Ashby,S9,800.001,45\n") == failed(
      1,
      "stations.csv:2: the distance has to be above 0, and at most the block's length of 800 m",
    )
    expect run_stations(with_rates, "Ashby,S9,780,45\nBrook,S9,780,30\n")
      == failed(1, "stations.csv:3: each stop has to be further along than the one before")
    expect run_command("{with_rates} --stations x") == failed(2, "x: no such file or folder")
  })
}

test "a mistake in the train is reported before one in the stations" with scenarios {
  with_example(() => {
    set_blocks("A,1000,0,80\nB,1000,0,80\n")
    write_file("train.csv", "length_m,200\nspeed_kmh,-10,0\n80,460,530\n")
    expect run_stations(with_rates, "Mill,Z,500,30\n") == failed(
      1,
      "train.csv:3: a stopping distance gets shorter downhill (downhill gradients are negative)",
    )
  })
}

test "a missing stations' file isn't taken as no stations" with scenarios {
  with_example(() => {
    set_blocks("A,1000,0,80\nB,1000,0,80\n")
    expect run_command("{with_rates} --stations stations.csv")
      == failed(2, "stations.csv: no such file or folder")
  })
}
