// How far the program has got toward its end, and the times of what's read after its death.
//
// All output that's read once the program is dead is *late*. It may have the program's final words,
// and its helpers' lines after them. A terminal doesn't say where the one stops and the other
// starts, so two rules each draw a line of their own:
//
// - The *backlog* is the late output up to when the terminal is first found empty. The crash's row
//   goes below it, and above the rest.
// - `--omit` only *judges* late output from when the terminal is found empty after the program has
//   ended, and after any half second for its helpers. That's never sooner, and is often later,
//   since a logger may pass the final words on after the backlog.
import ./ending { Status }
import ./report { Row }

// Reads this close together share a time, so that a flood in tiny pieces takes few rows of a
// report.
const resolution = 10ms

type Stage =
  | alive
  | dead           // It seems to have run its last instruction, and may still be dumping its core.
  | ended(Status)  // The keeper has reported its status.
  | given_up       // It has outlasted SIGKILL, so it's taken for dead.

// The times mean nothing while it's alive.
pub type Life {
  stage: Stage = :alive,
  pub readonly died_at: Duration = 0s,
  has_backlog: Bool = true,
  backlog_time: Duration = 0s,  // The time of the last of it.
  shared_time: Duration = 0s,
}
  // Nothing that's read later moves the death, and nothing undoes the end.
  claim every method {
    if old @stage is not :alive { @died_at == old @died_at }
  }

  claim every method {
    if old @stage is :ended(_) | :given_up { @stage == old @stage }
  }

pub fn Life.new() -> Life { Life {} }

pub fn Life.status(self) -> Status? {
  if @stage is :ended(status) { status } else { none }
}

pub fn Life.is_dead(self) -> Bool { @stage is not :alive }
pub fn Life.has_ended(self) -> Bool { @stage is :ended(_) }

// Whether it's dead for good, so that there's no need to look again.
pub fn Life.is_over(self) -> Bool { @stage is :ended(_) | :given_up }

// The first sign of the death gives its time.
pub fn Life.note_death(edit self, now: Duration) {
  if @stage is :alive {
    self = Life { stage: :dead, died_at: now, backlog_time: now, shared_time: now }
  }
}

// A process can look dead for a moment while its threads come and go, and that's then forgotten.
pub fn Life.note_alive(edit self) {
  if @stage is :dead { @stage = :alive }
}

pub fn Life.note_end(edit self, status: Status, now: Duration) {
  @note_death(now)
  if @stage is :dead { @stage = :ended(status) }
}

// Does nothing to a program that has ended.
pub fn Life.give_up(edit self, now: Duration) {
  @note_death(now)
  if @stage is :dead { @stage = :given_up }
}

pub fn Life.note_empty_terminal(edit self) { @has_backlog = false }

// Returns the time for some late output that has just been read.
pub fn Life.note_late_read(edit self, now: Duration) -> Duration {
  proved require @is_dead()

  // It's never as much as 10 ms early.
  claim now - result < 10ms and (result == now or result == old @shared_time)

  // The backlog goes above the crash's row, and anything later goes below it.
  claim @backlog_time == if @has_backlog { result } else { old @backlog_time }
  claim if not @has_backlog and now > @backlog_time { result > @backlog_time }

  is_first_after_backlog = not @has_backlog and @shared_time <= @backlog_time
  if is_first_after_backlog or now - @shared_time >= resolution { @shared_time = now }
  if @has_backlog { @backlog_time = @shared_time }
  @shared_time
}

pub fn Life.crash_row(self, text: Str) -> Row {
  proved require @is_dead()

  Row { at: @died_at, entry: :event(text), follows: @backlog_time }
}
