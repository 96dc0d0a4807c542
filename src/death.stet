// When the program died, and the times of what's read after that.
//
// The *backlog* is the output that was still unread at the death. A terminal doesn't say where that
// ends, so it's all that's read until the terminal is found empty.
import ./report { Row }

// Reads this close together share a time, so that a flood in tiny pieces takes few rows of a
// report.
const resolution = 10ms

pub type Death {
  pub readonly at: Duration,
  has_backlog: Bool = true,
  backlog_time: Duration,  // The time of the last of it.
  shared_time: Duration,
}
  // Nothing that's read later moves it.
  claim every method { @at == old @at }

pub fn Death.new(now: Duration) -> Death { Death { at: now, backlog_time: now, shared_time: now } }

pub fn Death.note_empty_terminal(edit self) { @has_backlog = false }

// Returns the time for some output that has just been read.
pub fn Death.note_read(edit self, now: Duration) -> Duration {
  // It's never as much as 10 ms early.
  claim now - result < 10ms and (result == now or result == old @shared_time)

  // The backlog goes above the crash's row, and anything later goes below it.
  claim @backlog_time == if @has_backlog { result } else { old @backlog_time }
  claim if not @has_backlog and now > @backlog_time { result > @backlog_time }

  is_first_after_backlog = not @has_backlog and @shared_time <= @backlog_time
  if is_first_after_backlog or now - @shared_time >= resolution { @shared_time = now }
  if @has_backlog { @backlog_time = @shared_time }
  @shared_time
}

pub fn Death.row(self, text: Str) -> Row {
  Row { at: @at, entry: :event(text), follows: @backlog_time }
}
