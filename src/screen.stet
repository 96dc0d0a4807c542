// Passes the program's output on to the recorder's own, without ever blocking on a slow reader.
import exec
import net

const max_backlog_bytes = 64 << 10

// `stream` is none once nobody can read it. The recording goes on, and the output is dropped.
pub type Screen { stream: net.ConnId?, backlog: List<u8> = [] }

pub spec fn Screen.queued(self) -> Int { @backlog.size }

pub fn Screen.open() -> Screen {
  Screen { stream: if Exec.standard_stream(:output) is :ok(stream) { stream } else { none } }
}

// While this is false, leave the program's output unread. That makes the program wait, as it would
// without the recorder.
pub fn Screen.has_room(self) -> Bool { @backlog.size < max_backlog_bytes }

pub fn Screen.add(edit self, output: [u8]) { @backlog.extend(output) }

// Writes as much of the backlog as the reader has room for.
pub fn Screen.write_some(edit self) {
  if @backlog.is_empty() { return }
  if @stream is some(stream) and Net.write_some(stream, @backlog) is :sent(count) {
    @backlog.remove_range(0, count)
  } else {
    @stream = none
    @backlog.clear()
  }
}

// What to wait for, to learn that `write_some` can make progress.
pub fn Screen.awaited(self) -> List<exec.Awaited> {
  if @stream is some(stream) and not @backlog.is_empty() { [:writable(stream)] } else { [] }
}

// Writes the rest of the backlog, for as long as that takes.
pub fn Screen.finish(self) {
  if @stream is some(stream) and not @backlog.is_empty() { _ = Net.write(stream, @backlog) }
}
