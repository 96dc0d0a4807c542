// The event loop. No step of it blocks, so a flood or a stalled reader can't hold up the others.
import exec
import tasks
import ./program { Program, Status }
import ./screen { Screen }

// How long to go on reading after the program's end, if a grandchild still has the terminal open.
const linger = 200ms

// This is several times what a pseudo-terminal can hold, so it covers all that the program wrote.
const max_remainder_bytes = 128 << 10

pub type Recorder { program: Program, screen: Screen }

pub fn Recorder.new(take program: Program) -> Recorder {
  Recorder { program, screen: Screen.open() }
}

pub fn Recorder.run(take self) -> Status {
  while not @program.has_ended() {
    output = if @screen.has_room() { @program.read() } else { [] }
    @screen.add(output)
    @screen.write_some()
    if output.is_empty() { @wait() }
  }

  @screen.add(@read_remainder())
  Recorder { program, screen } = take self
  screen.finish()
  program.finish()
}

fn Recorder.wait(self) {
  var events = @screen.awaited() + [@program.awaited_end()]
  if @screen.has_room() { events.append(@program.awaited_output()) }
  wait_for_any(events)
}

fn wait_for_any(events: [exec.Awaited]) {
  if Exec.wait_for_any(events) is :unknown { _ = tasks.sleep(10ms) }
}

// Reads what the program left in its terminal. That may never close, or never run dry.
fn Recorder.read_remainder(edit self) -> List<u8> {
  deadline = Clock.monotonic() + linger
  var remainder = List<u8>()
  while remainder.size < max_remainder_bytes {
    time_left = deadline - Clock.monotonic()
    output = @program.read()
    remainder.extend(output)
    if output.is_empty() {
      if @program.is_terminal_closed() or time_left <= 0s { break }
      tasks.limit_waits(time_left, () => wait_for_any(@program.awaited_output()))
    }
  }

  remainder
}
