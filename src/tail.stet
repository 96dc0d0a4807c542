// The newest lines of a program's output, in a ring of a fixed size.

// A longer line takes several places in the ring, so output with no newlines is bounded too.
pub const max_line_bytes = 1000

pub type Capacity = Int where it >= 1

// Lines that are kept in different places are numbered, so that they can be put in order again.
// One with no number comes after those.
pub const unnumbered = Int.max_value()

// Some output that has one time. In a ring that's a line or a part of a long one, and in late
// output it may be many lines. `bytes` includes any newlines. `at` is when the last of them
// arrived, counted from the start of the run.
pub data Chunk { at: Duration = 0s, bytes: List<u8> = [], number: Int = unnumbered }

pub type Tail {
  capacity: Capacity,
  finished: Deque<Chunk> = Deque(),
  unfinished: Chunk = Chunk {},
  pub readonly has_dropped: Bool = false,
  pub readonly last_lost: Int? = none,  // The number of the newest line that it lacks any of.
}
  // No amount of output makes it any bigger than this.
  claim @finished.size <= @capacity and @unfinished.bytes.size <= max_line_bytes
  claim every line in @finished { line.bytes.size <= max_line_bytes + 1 }

  // A place in the ring is never spent on less than a line.
  claim every line in @finished {
    line.bytes.size == max_line_bytes or line.bytes.ends_with("\n")
  }

pub spec fn joined(chunks: [Chunk]) -> [u8] { chunks.flat_map(chunk => chunk.bytes) }

// All the output that's still held.
pub spec fn Tail.text(self) -> [u8] { joined(@finished.items()) + @unfinished.bytes }

pub spec fn Tail.is_full(self) -> Bool { @finished.size == @capacity }

pub fn Tail.new(capacity: Capacity) -> Tail { Tail { capacity } }

pub fn Tail.add(edit self, output: [u8], at: Duration, number: Int = unnumbered) {
  // What's held is the very end of the output, and nothing is dropped until the ring is full.
  claim ((old self).text() + output).ends_with(@text())
  claim @finished.size == @capacity or @text() == (old self).text() + output
  claim @capacity == old @capacity and @finished.size >= old @finished.size

  for done, byte in output {
    invariant ((old self).text() + output[..done]).ends_with(@text())

    @add_byte(byte, at, number)
  }
}

// Adds all that `newer` holds, with its times, and leaves that empty.
pub fn Tail.move_from(edit self, edit newer: Tail) {
  claim ((old self).text() + (old newer).text()).ends_with(@text()) and newer.text().size == 0
  claim @finished.size == @capacity or @text() == (old self).text() + (old newer).text()

  chunks = newer.chunks()
  @last_lost = newer.last_lost else @last_lost
  newer = Tail.new(newer.capacity)
  @add_chunks(chunks)
}

pub fn Tail.add_chunks(edit self, chunks: [Chunk]) {
  claim ((old self).text() + joined(chunks)).ends_with(@text())
  claim @finished.size == @capacity or @text() == (old self).text() + joined(chunks)
  claim @capacity == old @capacity and @finished.size >= old @finished.size

  for done, chunk in chunks {
    invariant ((old self).text() + joined(chunks[..done])).ends_with(@text())
    invariant @finished.size == @capacity or @text() == (old self).text() + joined(chunks[..done])

    @add(chunk.bytes, chunk.at, chunk.number)
  }
}

fn Tail.add_byte(edit self, byte: u8, at: Duration, number: Int) {
  claim ((old self).text() + [byte]).ends_with(@text())
  claim @finished.size == @capacity or @text() == (old self).text() + [byte]
  claim @capacity == old @capacity and @finished.size >= old @finished.size

  if byte == '\n' {
    var line = replace(edit @unfinished, Chunk {})
    line.bytes.push(byte)
    @push(Chunk { at, bytes: take line.bytes, number })
    return
  }

  if @unfinished.bytes.size == max_line_bytes { @push(replace(edit @unfinished, Chunk {})) }
  @unfinished.bytes.push(byte)
  @unfinished.at = at
  @unfinished.number = number
}

fn Tail.push(edit self, take line: Chunk) {
  proved require line.bytes.size <= max_line_bytes + 1
  proved require line.bytes.size == max_line_bytes or line.bytes.ends_with("\n")
  claim (joined(old @finished.items()) + old line.bytes).ends_with(joined(@finished.items()))
  claim @finished.size == @capacity
    or joined(@finished.items()) == joined(old @finished.items()) + old line.bytes
  claim @capacity == old @capacity
    and @finished.size >= old @finished.size
    and @unfinished == old @unfinished

  if @finished.size == @capacity and @finished.pop_front() is some(oldest) {
    @last_lost = max(oldest.number, @last_lost else oldest.number)
    @has_dropped = true
  }

  @finished.push_back(line)
}

// Returns the chunks from oldest to newest. The last one may have no newline.
pub fn Tail.chunks(self) -> List<Chunk> {
  claim joined(result) == @text()

  var chunks = (copy @finished).into_list()
  if not @unfinished.bytes.is_empty() { chunks.push(@unfinished) }
  chunks
}
