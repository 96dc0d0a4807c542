// The event loop. No step of it blocks, so a flood or a stalled reader can't hold up the others.
import exec
import tasks
import ./ending { Status }
import ./processes
import ./program { Program }
import ./report
import ./samples { Samples }
import ./screen { Screen }
import ./tail
import ./transcript { Transcript }

// How long to go on reading after the program's end, if a grandchild still has the terminal open.
const linger = 200ms

pub data Settings { lines: tail.Capacity, folder: Path }

// `saved` is none if the run called for no report.
pub data Outcome { status: Status, saved: report.Saved? }

pub type Recorder {
  settings: Settings,
  program: Program,
  screen: Screen,
  run: report.Run,
  started: MonotonicTime,
  output: Transcript,
  samples: Samples = Samples.new(),
  next_sample: Duration = samples.interval,
  has_warned: Bool = false,
  has_ended: Bool = false,
}

pub fn Recorder.new(
  take program: Program,
  take command: List<Text>,
  take settings: Settings,
) -> Recorder {
  Recorder {
    run: report.Run { command, pid: program.pid, started: Clock.now() },
    started: Clock.monotonic(),
    output: Transcript.new(settings.lines),
    screen: Screen.open(),
    program,
    settings,
  }
}

// Records the program until its end, and saves a report if it crashed.
pub fn Recorder.record(edit self) -> Outcome {
  while not @has_ended {
    if @elapsed() >= @next_sample { @sample() }
    if not @relay() { @wait() }
  }

  @read_remainder()
  status = @program.finish()
  if not status.is_crash() { return Outcome { status, saved: none } }

  rows = @output.rows() + @samples.rows() + [report.note(@elapsed(), "{status}")]
  Outcome { status, saved: report.save(@settings.folder, @run, "CRASH: {status}", rows) }
}

// Shows whatever output is still waiting for a slow reader.
pub fn Recorder.finish_output(self) { @screen.finish() }

fn Recorder.elapsed(self) -> Duration { Clock.monotonic() - @started }

// Moves some output along, and returns whether there may be more to do at once.
fn Recorder.relay(edit self) -> Bool {
  output = if @screen.has_room() { @program.read() } else { [] }

  // This is asked after the read, so that nothing written after the end can get into the ring.
  @has_ended = @program.has_ended()
  @keep(output)
  @screen.write_some()
  @has_ended or not output.is_empty()
}

fn Recorder.keep(edit self, output: [u8]) {
  @screen.add(output)
  if @has_ended { @output.add_late(output, @elapsed()) } else { @output.add(output, @elapsed()) }
}

// A failure here is no reason to end the program, so the recording goes on without the sample.
fn Recorder.sample(edit self) {
  at = @elapsed()
  @next_sample = at + samples.interval
  reading = processes.read(@program.pid) catch e {
    if not @has_warned { Log.line("blackbox: can't take samples: {e}") }
    @has_warned = true
    return
  }

  if reading.state is not :ended { @samples.add(reading, at) }
}

fn Recorder.wait(self) {
  var events = @screen.awaited() + [@program.awaited_end()]
  if @screen.has_room() { events.append(@program.awaited_output()) }
  tasks.limit_waits(@next_sample - @elapsed(), () => wait_for_any(events))
}

fn wait_for_any(events: [exec.Awaited]) {
  if Exec.wait_for_any(events) is :unknown { _ = tasks.sleep(10ms) }
}

// Reads what the program left in its terminal. A grandchild may keep that open, or keep it full.
fn Recorder.read_remainder(edit self) {
  @read_what_has_arrived()
  if @program.is_terminal_closed() {
    @output.settle()
    return
  }

  deadline = Clock.monotonic() + linger
  while @output.wants_late()
      and not @program.is_terminal_closed()
      and Clock.monotonic() < deadline {
    tasks.limit_waits(deadline - Clock.monotonic(), () => wait_for_any(@program.awaited_output()))
    @read_what_has_arrived()
  }
}

fn Recorder.read_what_has_arrived(edit self) {
  while @output.wants_late() {
    output = @program.read()
    if output.is_empty() { return }
    @keep(output)
  }
}
