// Passes the program's output on to the recorder's own, without ever blocking on a slow reader.
import exec
import net

// The queue is full at this size, though the last read may take it a little further.
const full_bytes = 64 << 10

// The recorder's own lines wait until they fit under this.
const max_bytes_with_lines = 80 << 10

// A terminal that has taken nothing for this long has stalled.
const stall_time = 500ms

// `stream` is none once nobody can read it. The recording goes on, and the output is dropped.
pub type Screen {
  stream: net.ConnId?,
  is_terminal: Bool,
  queue: List<u8> = [],
  is_mid_line: Bool = false,
  refused_since: Duration? = none,
  is_stalled: Bool = false,
  skipped: Int = 0,  // The size of the gap that follows the queue.
}
  // A pipe or a file loses nothing.
  claim @is_terminal or (not @is_stalled and @skipped == 0)

pub spec fn Screen.queued(self) -> Int { @queue.size }

pub fn Screen.open() -> Screen {
  Screen {
    stream: if Exec.standard_stream(:output) is :ok(stream) { stream } else { none },
    is_terminal: Terminal.is_terminal(:output),
  }
}

pub fn Screen.is_same_terminal(self, other: net.ConnId) -> Bool {
  @stream is some(stream)
    and Exec.terminal_name(stream) is :ok(name)
    and Exec.terminal_name(other) is :ok(other_name)
    and name == other_name
}

fn Screen.is_full(self) -> Bool { @queue.size >= full_bytes }

// While this is false, leave the program's output unread. That makes the program wait, as it would
// without the recorder.
pub fn Screen.wants_output(self) -> Bool { not @is_full() or @is_stalled }

pub fn Screen.add(edit self, output: [u8]) {
  // Each byte is either queued or counted, and nothing is queued past a gap that isn't marked yet.
  claim if old @skipped > 0 or (@is_stalled and old @queue.size >= 64 << 10) {
    @queue == old @queue and @skipped == old @skipped + output.size
  } else {
    @queue == old @queue + output and @skipped == old @skipped
  }

  if @skipped > 0 or (@is_stalled and @is_full()) {
    @skipped += output.size
  } else if output.last() is some(last) {
    @queue.extend(output)
    @is_mid_line = last != '\n'
  }
}

// Queues some whole lines of the recorder's own, or returns false if they have to wait.
pub fn Screen.add_lines(edit self, lines: [u8]) -> Bool {
  if @skipped > 0 or @queue.size + lines.size >= max_bytes_with_lines { return false }
  if @is_mid_line { @queue.push('\n') }
  @queue.extend(lines)
  @is_mid_line = false
  true
}

// Writes as much of the queue as the reader has room for.
pub fn Screen.write_some(edit self, now: Duration) {
  claim @queued() <= max((old self).queued(), 80 << 10)

  if @queue.is_empty() { return }
  if @stream is some(stream) and Net.write_some(stream, @queue) is :sent(count) {
    @note_taken(count, now)
  } else {
    self = Screen { stream: none, is_terminal: false }
  }
}

// A stall is only judged by a write, since the recorder itself may have been suspended.
fn Screen.note_taken(edit self, count: Size, now: Duration) {
  require count <= @queue.size

  // A terminal has stalled just when it has taken nothing for half a second.
  claim @is_stalled
    == (@is_terminal and count == 0 and old @refused_since is some(since) and now - since >= 500ms)

  // A gap is only forgotten once its count is queued, after all that came before it.
  claim (@skipped == old @skipped and @queue == (old @queue)[count..])
    or (@skipped == 0 and @queue == (old @queue)[count..] + (old self).gap_line().bytes)

  @queue.remove_range(0, count)
  waited_from = if count > 0 { now } else { @refused_since else now }
  @is_stalled = @is_terminal and now - waited_from >= stall_time
  if count > 0 and @skipped > 0 and @queue.size + @gap_line().size <= max_bytes_with_lines {
    @mark_gap()
  }

  @refused_since = if @queue.is_empty() { none } else { waited_from }
}

fn Screen.gap_line(self) -> Text {
  "{if @is_mid_line { "\n" } else { "" }}blackbox: skipped {@skipped} bytes of output\n"
}

fn Screen.mark_gap(edit self) {
  @queue.extend(@gap_line())
  @is_mid_line = false
  @skipped = 0
}

// What to wait for, to learn that `write_some` can make progress.
pub fn Screen.awaited(self) -> List<exec.Awaited> {
  if @stream is some(stream) and not @queue.is_empty() { [:writable(stream)] } else { [] }
}

// When `write_some` will find that the terminal has stalled, unless it takes something first.
pub fn Screen.stalls_at(self) -> Duration? {
  if @is_terminal and not @is_stalled { (try @refused_since) + stall_time } else { none }
}

// Writes the rest of the queue, for as long as that takes.
pub fn Screen.finish(edit self) {
  if @skipped > 0 { @mark_gap() }
  if @stream is some(stream) and not @queue.is_empty() { _ = Net.write(stream, @queue) }
}
