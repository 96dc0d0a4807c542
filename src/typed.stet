// Picks out echo that's read along with other output, where it could make a beat or break one.
//
// A read like that counts as output, which is all that silence needs to know. But the text, typed
// at a frozen loop, would pass for a beat whenever another thread was printing. The program may
// print the same bytes before the echo comes, so only two kinds are picked out, for which that
// loses no beat: a line with the whole text in it, and keys that can be no part of it or of a
// color.
import ./color

// A full terminal echoes nothing, so a line that hasn't come by now is given up on. Otherwise a
// real beat would be taken for it.
const max_echo_delay = 250ms

data Line { bytes: List<u8>, expected_at: Duration }

// The lines whose echo is still to come.
pub type Typed { lines: Deque<Line> = Deque() }

pub fn Typed.new() -> Typed { Typed {} }

pub fn Typed.note(edit self, echo: [u8], text: [u8], now: Duration) {
  for bytes in echo.split_inclusive('\n') {
    is_foreign = not bytes.any(byte => byte == '\n' or text.has(byte) or color.can_contain(byte))
    if is_foreign or bytes.contains(text) { @lines.push_back(Line { bytes, expected_at: now }) }
  }
}

// Returns where the echo of the next line starts and ends, if it's in `output`.
pub fn Typed.pick_from(edit self, output: [u8], now: Duration) -> (Size, Size)? {
  claim if result is some((start, end)) { start <= end <= output.size }

  // Unless something has been typed, no output is taken for its echo.
  claim if old @lines.is_empty() { result is none }

  while @lines.first() is some(oldest) and now - oldest.expected_at > max_echo_delay {
    @lines.pop_front()
  }

  line = try @lines.first()
  start = try output.find_bytes(line.bytes)
  end = start + line.bytes.size
  @lines.pop_front()
  (start, end)
}
