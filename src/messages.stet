// The recorder's own lines for standard error, which may be stalled just as the output may.
import exec
import net
import tasks
import ./screen { Screen }

// Further lines are dropped while this much is waiting.
const max_unsent_bytes = 16 << 10

// What's only offered is given up on once the reader has taken nothing for this long.
const offer_time = 250ms

// Where standard error is the screen's terminal, lines go through the screen's queue, so that they
// and the output can't cut into each other.
pub type Messages { stream: net.ConnId?, is_on_screen: Bool, unsent: List<u8> = [] }
  claim @unsent.size <= 16 << 10

pub fn Messages.open(screen: Screen) -> Messages {
  if Exec.standard_stream(:error) is :ok(stream) {
    Messages { stream, is_on_screen: screen.is_same_terminal(stream) }
  } else {
    Messages { stream: none, is_on_screen: false }
  }
}

pub fn Messages.add(edit self, message: Str) {
  line = "blackbox: {message}\n"
  if @unsent.size + line.size <= max_unsent_bytes { @unsent.extend(line) }
}

pub fn Messages.add_all(edit self, messages: [Text]) {
  for message in messages { @add(message) }
}

// Passes on as much as there's room for. It never waits.
pub fn Messages.write_some(edit self, edit screen: Screen) {
  claim screen.queued() <= max((old screen).queued(), 80 << 10)

  if @unsent.is_empty() { return }
  if @is_on_screen {
    if screen.add_lines(@unsent) { @unsent.clear() }
  } else if @stream is some(stream) and Net.write_some(stream, @unsent) is :sent(count) {
    @unsent.remove_range(0, count)
  } else {
    @unsent.clear()
  }
}

// Writes the rest, for as long as that takes.
pub fn Messages.finish(self) {
  if @stream is some(stream) and not @unsent.is_empty() { _ = Net.write(stream, @unsent) }
}

// Writes `text` and a newline, for as long as the reader goes on taking some.
pub fn Messages.offer(self, text: Str) {
  stream = @stream else return
  _ = tasks.idle_write_timeout(offer_time, () => Net.write(stream, "{text}\n"))
}
