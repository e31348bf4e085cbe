// Describes how a train moves, for the claims about running times and headways. None of this is
// built, and it shares nothing with the code that times a run.
import ./line { Line }
import ./units { Length, Speed }

// `departures[n]` is when the train's head leaves the point n millimetres past the first signal.
// Times are in ticks, and a tick can be as short as it takes for none of them to be rounded.
pub spec data Journey { ticks_per_second: Int, departures: List<Int> }

// Whether a part of the train is in a block while its head covers the millimetre after `head`. The
// last block carries on past the end of the line.
pub spec fn is_in_block(line: Line, train_length: Length, head: Int, index: Int) -> Bool {
  0 <= index < line.blocks.size
    and line.blocks[index].start.units <= head
    and (head - train_length.units < line.blocks[index].end.units or index == line.blocks.size - 1)
}

spec fn Journey.moves_forward(self) -> Bool {
  @ticks_per_second > 0 and every later in 0..@departures.size {
    every earlier in 0..later { @departures[earlier] <= @departures[later] }
  }
}

// The train is never slower than the slowest block that it's in. A speed's units are metres an
// hour, so a millimetre takes 3.6 seconds divided by them.
pub spec fn Journey.keeps_up(self, line: Line, train_length: Length) -> Bool {
  @moves_forward() and every head in 0..@departures.size - 1 {
    ticks = @departures[head + 1] - @departures[head]
    any index, block in line.blocks {
      is_in_block(line, train_length, head, index)
        and ticks * block.speed.units * 10 <= 36 * @ticks_per_second
    }
  }
}

// Whether the head gets from one position to the other within that many milliseconds.
pub spec fn Journey.runs_within(self, from: Int, to: Int, milliseconds: Int) -> Bool {
  0 <= from <= to < @departures.size
    and (@departures[to] - @departures[from]) * 1000 <= milliseconds * @ticks_per_second
}

// The claims about journeys would say nothing if no train could keep up. This shows that one does
// at just the line's speed, as far as any run can go, on a line of one speed.
pub proof fn a_train_at_the_line_speed_keeps_up(line: Line, train_length: Length, speed: Speed) {
  require not line.blocks.is_empty(), every block in line.blocks { block.speed == speed }

  spec departures = range_list(0, 3_000_000_000_001).map(head => head * 36)
  claim Journey { ticks_per_second: speed.units * 10, departures }.keeps_up(line, train_length)
}
