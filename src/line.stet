// The line: blocks that follow one another with no gaps, in the direction of travel.
import ./units { Distance, Gradient, Length, Metres, Speed }

// A block is named after the signal at its start. Positions count from the line's first signal.
pub data Block {
  signal: Text,
  start: Distance,
  end: Distance,
  gradient: Gradient,
  speed: Speed,
  signal_overlap: Distance? = none,  // the signal's own, if any, which serves the block before
}

pub fn Block.length(self) -> Metres { @end - @start }

pub type Line { pub readonly blocks: List<Block> }
  claim every block in @blocks { block.start < block.end }
  claim every i in 0..@blocks.size {
    @blocks[i].start == if i == 0 { 0 } else { @blocks[i - 1].end }
  }
  claim every i in 0..@blocks.size {
    every j in 0..i { @blocks[j].end <= @blocks[i].start }
  }

pub type TooLong {}

pub fn Line.new() -> Line { Line { blocks: [] } }

pub fn Line.length(self) -> Distance {
  if @blocks.last() is some(last) { last.end } else { 0 }
}

pub fn Line.add(
  edit self,
  take signal: Text,
  length: Length,
  gradient: Gradient,
  speed: Speed,
  signal_overlap: Distance? = none,
) {
  spec last_end = if (old @blocks).last() is some(last) { last.end } else { 0 }
  claim succeeds == (last_end + length <= 1_000_000_000)
  claim if succeeds {
    @blocks.last() is some(added)
      and @blocks == old @blocks + [added]
      and added.signal == old signal
      and added.end - added.start == length
      and added.gradient == gradient
      and added.speed == speed
      and added.signal_overlap == signal_overlap
  }

  start = @length()
  end = Distance.of(start + length) else fail TooLong {}
  @blocks.push(Block { signal, start, end, gradient, speed, signal_overlap })
}

// Returns the index of the block that holds `position`. A boundary belongs to the block that starts
// there, and the track beyond either end of the line counts as part of the nearest block.
pub fn Line.block_at(self, position: Metres) -> Size {
  require not @blocks.is_empty()

  claim result < @blocks.size
  claim every block in @blocks[..result] { block.end <= position }
  claim every block in @blocks[result + 1..] { block.start > position }
  claim result == 0 or @blocks[result].start <= position
  claim result == @blocks.size - 1 or @blocks[result].end > position

  @blocks[..@blocks.size - 1].partition_point(block => block.end <= position)
}
