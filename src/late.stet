// Late output, which was read after the program's death, and when each of its lines ended.
//
// Lines with the same time share one mark, since a record for each would take far more memory than
// a flood of short ones does.
import ./tail { Chunk }

// This is more than a pseudo-terminal can hold, so it covers all that the program wrote.
pub const max_bytes = 128 << 10

// The lines from the previous mark up to `end` were finished at this time.
data Mark { end: Size, at: Duration }

pub type Late { pub readonly bytes: List<u8> = [], marks: List<Mark> = [], last_at: Duration = 0s }
  // No flood after the death makes it any bigger than this.
  claim @marks.size <= @bytes.size <= 128 << 10
  claim every index in 1..@marks.size { @marks[index - 1].at != @marks[index].at }

  // The marks are in order, and cover each finished line.
  claim every index, mark in @marks { index < mark.end <= @bytes.size }
  claim every index in 1..@marks.size { @marks[index - 1].end < @marks[index].end }
  claim every offset in (@marks.last()?.end else 0)..@bytes.size { @bytes[offset] != '\n' }

// The time of the line that ends at `offset`.
spec fn Late.time_at(self, offset: Int) -> Duration {
  @marks.first_where(mark => offset < mark.end)?.at else @last_at
}

pub fn Late.new() -> Late { Late {} }

pub fn Late.add(edit self, output: [u8], at: Duration) {
  claim @bytes == old @bytes + output.first_items((128 << 10) - old @bytes.size)

  // A line gets the time of its newline, and nothing that's added later changes that.
  claim every offset, byte in @bytes {
    if byte == '\n' {
      @time_at(offset) == if offset < old @bytes.size { (old self).time_at(offset) } else { at }
    }
  }

  kept = output.first_items(max_bytes - @bytes.size)
  if kept.is_empty() { return }
  if kept.find_last('\n') is some(newline) {
    if @marks.last()?.at == at { @marks.pop() }
    @marks.push(Mark { end: @bytes.size + newline + 1, at })
  }

  @bytes.extend(kept)
  @last_at = at
}

// Returns the output in order. Only the last chunk may end inside a line.
pub fn Late.chunks(self) -> List<Chunk> {
  claim tail.joined(result) == @bytes

  var chunks = List<Chunk>(), start = 0
  for mark in @marks {
    chunks.push(Chunk { at: mark.at, bytes: @bytes[start..mark.end] })
    start = mark.end
  }

  if start < @bytes.size { chunks.push(Chunk { at: @last_at, bytes: @bytes[start..] }) }
  chunks
}
