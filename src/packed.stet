// Holds a batch's samples while they arrive.
//
// A connection's heap keeps the pages of small blocks for a while after they're freed, and for good
// if a name lands among them. Nothing counts that memory. Large blocks are given back at once, so
// all of a batch's stacks share one list.
import ./samples { Count, FunctionId, Sample }

data Line { count: Count, start: Size, end: Size }

pub type PackedSamples { lines: List<Line> = [], pub readonly frames: List<FunctionId> = [] }
  claim every line in @lines { line.start <= line.end <= @frames.size }

pub fn PackedSamples.new() -> PackedSamples {
  claim result.unpacked().is_empty()

  PackedSamples {}
}

pub fn PackedSamples.push(edit self, sample: Sample) {
  claim @unpacked() == (old self).unpacked() + [sample]

  start = @frames.size
  @frames.extend(sample.stack)
  @lines.push(Line { count: sample.count, start, end: @frames.size })
}

pub fn PackedSamples.unpacked(self) -> List<Sample> {
  @lines.map(line => Sample { count: line.count, stack: @frames[line.start..line.end] })
}
