// Tests the command line and the exit, by running the real main on a simulated machine. The tests
// in end_to_end/ run it the same way, for its reports and refusals.
import server/scenarios { run_command, start_command }
import ./end_to_end/setup { example_line, example_train, failed, run_stations, usual, with_rates }

pub fn with_example(scene: fn()) {
  files = [("line.csv", example_line), ("train.csv", example_train)]
  scenarios.run(main, autostart: false, files: files.map(x => (x.0, x.1.bytes)), scene)
}

test "each margin has to be given once, and can't be negative" with scenarios {
  with_example(() => {
    expect run_command("line.csv train.csv --sighting 8")
      == failed(2, "--overlap is needed (see --help)")
    expect run_command("line.csv train.csv --overlap 180")
      == failed(2, "--sighting is needed (see --help)")
    expect run_command("{usual} --overlap 0") == failed(2, "--overlap was given twice (see --help)")
    expect run_command("line.csv train.csv --sighting 8 --overlap -1")
      == failed(2, "--overlap must be 0 to 1000000000 (see --help)")
    expect run_command("line.csv train.csv --sighting -1 --overlap 0")
      == failed(2, "--sighting must be 0 to 1000000000 (see --help)")
  })
}

test "a margin with more than three decimal places is refused, and not rounded" with scenarios {
  with_example(() => {
    fine = each("8.0001", "8.0009", "1e-4")
    expect run_command("line.csv train.csv --sighting {fine} --overlap 180")
      == failed(2, "--sighting has to be a number with at most 3 decimal places (see --help)")
    expect run_command("line.csv train.csv --sighting 8 --overlap {fine}")
      == failed(2, "--overlap has to be a number with at most 3 decimal places (see --help)")
  })
}

test "each rate needs the other, and is from 0.01 to 5 with three decimals at most" with scenarios {
  with_example(() => {
    (one, other) = each(("--acceleration", "--deceleration"), ("--deceleration", "--acceleration"))
    expect run_command("{usual} {one} 1") == failed(2, "{one} needs {other} (see --help)")
    expect run_command("{usual} {one} 0.01 {other} 5").exit_code == 0
    for rate in ["0.009", "5.001", "0", "-1"] {
      expect run_command("{usual} {one} {rate} {other} 1")
        == failed(2, "{one} must be 0.01 to 5 (see --help)")
    }

    expect run_command("{usual} {one} 0.5001 {other} 1")
      == failed(2, "{one} has to be a number with at most 3 decimal places (see --help)")
    expect run_command("{with_rates} {one} 1") == failed(2, "{one} was given twice (see --help)")
  })
}

test "stations need both rates" with scenarios {
  with_example(() => {
    expect run_stations(usual, "Ashby,S9,780,45\n")
      == failed(2, "--stations needs --acceleration and --deceleration (see --help)")
    expect run_stations("{usual} --acceleration 1", "")
      == failed(2, "--acceleration needs --deceleration (see --help)")
    expect run_stations("{usual} --deceleration 1", "")
      == failed(2, "--deceleration needs --acceleration (see --help)")
  })
}

test "the help mentions the overlaps' column" with scenarios {
  with_example(() => {
    expect run_command("--help").stdout.contains("speed_kmh[,overlap_m]")
  })
}

test "a reader that goes away ends the tool with 141" with scenarios {
  with_example(() => {
    process = start_command(usual)
    process.close_output()
    expect process.wait_for_exit(1m) == 141
  })
}
