// The event loop. No step of it blocks, so a flood or a stalled reader can't hold up the others.
import exec
import sockets { SignalQueue }
import tasks
import unix { SignalKind }
import ./death { Death }
import ./ending { Ending }
import ./finder
import ./heartbeats { Heartbeats }
import ./watchdog { Hang, Watchdog }
import ./job
import ./keyboard { Keyboard }
import ./late
import ./messages { Messages }
import ./pause { Pause }
import ./processes
import ./program { Program }
import ./report { lines_in }
import ./samples { Samples }
import ./screen { Screen }
import ./sieve { Sieve }
import ./silence { Silence }
import ./tail
import ./transcript { Transcript }

// How long the program's other processes get to pass on what they hold, before they're hung up.
const time_to_pass_on = 500ms

// How long to go on reading after that, if a grandchild still has the terminal open.
const linger = 200ms

// A process that outlasts SIGKILL by this long is stuck in the kernel, and is given up on.
const time_to_die = 5s
const exit_poll_interval = 25ms

pub const handled_signals: List<SignalKind> = ending.interruptions + [:chld, :cont, :tstp, :winch]

pub data Settings {
  limits: watchdog.Limits,
  lines: tail.Capacity,
  routine_texts: List<finder.Wanted>,
  grace: Duration,
  folder: Path,
}

fn Settings.time_to_glance(self, next_check: Duration) -> Duration? {
  samples.time_to_glance(next_check, try @limits.shortest())
}

// `saved` is none if the run called for no report. An interruption leaves an earlier report as it
// is.
pub data Outcome { ending: Ending, saved: report.Saved? }

// Where Ctrl-Z has got to. With no shell to continue the recorder, a second Ctrl-Z undoes the
// first.
type Suspension = not_asked | asked | until_continued | until_asked_again

pub type Recorder {
  settings: Settings,
  program: Program,
  keyboard: Keyboard,
  screen: Screen,
  messages: Messages,
  run: report.Run,
  started: MonotonicTime,
  output: Sieve,
  watchdog: Watchdog,
  samples: Samples = Samples.new(),
  pause: Pause = Pause.new(),
  next_check: Duration = samples.interval,
  next_glance: Duration?,
  has_warned: Bool = false,
  death: Death? = none,
  has_ended: Bool = false,
  interruption: SignalKind? = none,
  suspension: Suspension = :not_asked,
}

pub fn Recorder.new(
  take program: Program,
  take keyboard: Keyboard,
  take command: List<Text>,
  take settings: Settings,
) -> Recorder {
  screen = Screen.open()
  Recorder {
    run: report.Run { command, pid: program.pid, started: Clock.now() },
    started: Clock.monotonic(),
    output: Sieve.new(settings.routine_texts, settings.lines),
    watchdog: Watchdog.new(settings.limits),
    next_glance: settings.time_to_glance(samples.interval),
    messages: Messages.open(screen),
    screen,
    program,
    keyboard,
    settings,
  }
}

// Until the program's end, the screen's queue is at most one read past its 64 KiB.
spec fn Recorder.is_queue_short(self) -> Bool { @screen.queued() <= 80 << 10 }

// The last of the output is read whether or not the screen has room, but only up to an allowance.
spec fn Recorder.has_room_for(self, allowance: Int) -> Bool {
  allowance == 0 or (allowance <= 128 << 10 and @screen.queued() + allowance <= 208 << 10)
}

spec fn Recorder.keeps_time_of(self, death: Death?) -> Bool {
  death is none or @death?.at == death?.at
}

// Records the program until its end, and saves a report if it crashed or hung.
pub fn Recorder.record(edit self, signals: SignalQueue) -> Outcome {
  proved require @screen.queued() == 0

  // However much is printed, and however slow the reader is, only this much is ever queued for it.
  claim before Screen.add(screen, output) { screen.queued() + output.size <= 224 << 10 }

  // An interruption decides how the run ends, even if it came after a hang or a crash was found.
  claim if @interruption is some(signal) { result.ending == :interrupted(signal) }
  claim after report.save(_, _, _, _) returned _ { SignalQueue.next returned none }

  // While it records, it makes none of the writes that wait for a reader.
  claim never uses Log
  claim never uses Stderr
  claim never uses Console
  claim never uses Stdout
  claim never uses Net.write except [Net.write_some]

  claim never uses Silence.check except [Recorder.check]
  claim never uses ProcessControl except [Program.signal, Program.hang_up, job.suspend_self]

  // Output is read, put in the ring and saved only by the functions that have claims about it.
  claim never uses Program.read except [Recorder.read_output, Recorder.read_what_has_arrived]
  claim never uses Transcript.add except [Recorder.read_output, Sieve.settle, Sieve.add_late]
  claim never uses Transcript.new except [Recorder.report_hang_and_stop, Sieve.end_line]
  claim never uses Sieve.settle except [Recorder.settle_output, Sieve.note_drained]
  claim never uses Sieve.note_drained except [Recorder.read_output, Recorder.read_remainder]
  claim never uses report.save except [Recorder.save]
  claim never uses Recorder.save except [Recorder.conclude_end, Recorder.report_hang_and_stop]

  var outcome = @watch(signals)
  @keyboard.release()
  @read_last_signals(signals)
  if @interruption is some(signal) { outcome.ending = :interrupted(signal) }
  outcome
}

// The program is gone by now, so there's nobody to pass an interruption on to.
fn Recorder.read_last_signals(edit self, signals: SignalQueue) {
  claim SignalQueue.next returned none
  claim if SignalQueue.next returned some(:int | :term | :hup | :quit) { @interruption is not none }

  while signals.next(wait: 0s) is some(signal) {
    if ending.interruptions.has(signal) { @interruption = @interruption else signal }
  }
}

fn Recorder.watch(edit self, signals: SignalQueue) -> Outcome {
  proved require @is_queue_short()

  // A report is saved for a crash or a hang, and for nothing else.
  claim if result.ending is :interrupted(_) { report.save never called }
  claim if result.ending is :by_itself(status) and not status.is_crash() {
    report.save never called
  }

  claim if result.ending is :by_itself(status) and status.is_crash() { report.save called }
  claim if result.ending is :hung { report.save called }

  // Once the recorder knows of an interruption, it never judges the program's end.
  claim before Recorder.conclude_end(recorder, _) { recorder.interruption is none }

  // Nor does it let go of the program's processes while it has them suspended.
  claim before Recorder.conclude_end(recorder, _) { not recorder.has_suspended_program() }

  // A hang is only declared past the user's limit.
  claim before Recorder.report_hang_and_stop(recorder, _, hang) {
    recorder.interruption is none
      and not recorder.has_ended
      and recorder.watchdog.is_over_limit(hang)
  }

  // Nor is it declared while a beat could be waiting to be read.
  claim before Recorder.report_hang_and_stop(recorder, _, _) {
    recorder.watchdog.heartbeats.unread == 0
  }

  // A program that has begun to die gets a minute more, which includes any core dumps.
  claim before Recorder.report_hang_and_stop(recorder, _, hang) {
    last Program.is_dead returned false or recorder.watchdog.is_a_minute_over(hang)
  }

  // After a hang or an interruption, the program is always sent SIGKILL.
  claim if result.ending is :hung | :interrupted(_) {
    Program.signal(signal: SignalKind.kill) called
  }

  // So it is if an interruption ended its first process.
  claim after Program.status(_) returned status {
    status.interruption() is none or Program.signal(signal: SignalKind.kill) called
  }

  // Once the program has been let go, its number could be someone else's.
  claim before Program.signal(_, _) { Program.finish never called }
  claim before Program.hang_up(_) { Program.finish never called }

  loop {
    // Each way out of this loop reads the remainder once, so the queue has to be short until then.
    invariant @is_queue_short()

    if @interruption is some(signal) {
      _ = @stop_all(signals)
      return Outcome { ending: :interrupted(signal), saved: none }
    }

    if @has_ended {
      @note_death(@elapsed())
      if @has_suspended_program() { @resume() }
      status = @program.status()
      signal = status.interruption() else return @conclude_end(signals)

      // The signal may have reached no more than a wrapper script.
      @messages.add_all(@program.hang_up())
      @ask_to_stop(signal)
      _ = @stop_all(signals)
      return Outcome { ending: :by_itself(status), saved: none }
    }

    if @suspension is :asked { @suspend() }
    if @find_hang() is some(hang) {
      @settle_output()
      return Outcome { ending: :hung, saved: @report_hang_and_stop(signals, hang) }
    }

    now = @elapsed()
    if now >= @next_check {
      @check(signals)
    } else if @next_glance is some(due) and now >= due {
      @glance()
    } else {
      @run_round(signals, @next_glance else @next_check)
    }
  }
}

inline fn Recorder.find_hang(edit self) -> Hang? {
  hang = try @watchdog.first_hang(is_dying: false)
  if @program.is_dead() { @watchdog.first_hang(is_dying: true) } else { hang }
}

fn Recorder.conclude_end(edit self, signals: SignalQueue) -> Outcome {
  proved require @is_queue_short() and @death is not none
  claim never uses Program.signal

  // Helpers are hung up, but only once they've had their time.
  claim Program.finish called
  claim before Program.finish(_) { Recorder.wait_for_helpers returned _ }
  claim never uses Program.hang_up

  // The report has all that was held at the end, and then what was left in the terminal.
  claim before Recorder.save(recorder, _, rows) {
    Recorder.read_remainder returned _
      and recorder.output.still_has(old @output)
      and lines_in(rows) == recorder.output.lines_held()
      and recorder.run.last_beats == recorder.watchdog.heartbeats.last_beats()
  }

  // The crash has the time that was noted before the wait, whatever is read in it.
  claim before Recorder.save(_, _, rows) { rows.last()?.at == (old @death)?.at }

  var allowance: Size = late.max_bytes
  @wait_for_helpers(signals, edit allowance)
  status = @program.finish()
  @read_remainder(allowance)
  if not status.is_crash() { return Outcome { ending: :by_itself(status), saved: none } }

  @run.last_beats = @watchdog.heartbeats.last_beats()
  @settle_output()
  death = @death else panic("the death has been noted")
  rows = @output.rows() + @samples.rows() + [death.row("{status}")]
  Outcome { ending: :by_itself(status), saved: @save("CRASH: {status}", rows) }
}

// A logger may still hold the program's final words, so nothing that's read here is omitted.
fn Recorder.wait_for_helpers(edit self, signals: SignalQueue, edit allowance: Size) {
  proved require @has_room_for(allowance) and @output.is_filled_by(allowance)
  claim @has_room_for(allowance) and @output.is_filled_by(allowance)
  claim @output.still_has(old @output) and @output.is_drained == old @output.is_drained
  claim @keeps_time_of(old @death)

  deadline = @elapsed() + time_to_pass_on
  loop {
    invariant @has_room_for(allowance) and @output.is_filled_by(allowance)

    @read_what_has_arrived(edit allowance)
    @write_some()
    @read_last_signals(signals)
    time_left = deadline - @elapsed()
    if time_left <= 0s or @interruption is not none or not @program.has_helpers() { return }
    events = if allowance > 0 { @program.awaited_output() } else { [] }
    tasks.limit_waits(min(time_left, exit_poll_interval), () => wait_for_any(events))
  }
}

// The report is saved before the program is touched, and again with what it said as it was stopped.
fn Recorder.report_hang_and_stop(edit self, signals: SignalQueue, hang: Hang) -> report.Saved {
  proved require @is_queue_short() and @is_output_settled()
  claim before Program.signal(_, _) { report.save called }

  // Nothing that it says while it's being stopped takes the place of what it said before.
  claim before Recorder.save(recorder, _, rows) {
    said_since = if Recorder.stop_all called { recorder.output.lines_held() } else { [] }
    lines_in(rows) == (old @output).lines_held() + said_since
  }

  // Nor does it change what the report says of the beats.
  claim before Recorder.save(recorder, _, _) {
    recorder.run.last_beats == (old @watchdog.heartbeats).last_beats()
  }

  @run.last_beats = @watchdog.heartbeats.last_beats()
  activity = @samples.activity(since: hang.since)
  cause = if hang.beat is some(text) { "no {report.beat_name(text)}" } else { "silent" }
  headline = "HANG: {cause} for over {hang.limit}, {activity.description}"
  rows = @output.rows() + @samples.rows() + [@note("{cause} for too long, so stopping it")]
  _ = @save(headline, rows)

  // Python answers SIGINT by running its `finally` blocks and printing where it was stuck.
  @output.start_over()
  @ask_to_stop(:int)
  fate = if @stop_all(signals) is some(status) { "{status}" } else { "couldn't be stopped" }
  @settle_output()
  @save(headline, rows + @output.rows() + [@note(fate)])
}

// No line is still held back, and the report's count is up to date.
spec fn Recorder.is_output_settled(self) -> Bool {
  @output.is_settled() and @run.omitted_lines == @output.omitted_lines()
}

fn Recorder.settle_output(edit self) {
  @output.settle()
  @run.omitted_lines = @output.omitted_lines()
}

fn Recorder.note(self, text: Str) -> report.Row { report.note(@elapsed(), text) }

fn Recorder.save(self, headline: Str, rows: [report.Row]) -> report.Saved {
  proved require @is_output_settled()
  claim before report.save(_, run, title, saved_rows) {
    run == @run and title == headline and saved_rows == rows
  }

  report.save(@settings.folder, @run, headline, rows)
}

// Shows whatever output is still waiting. A terminal gets it for as long as it goes on taking some,
// and then `patience` limits the wait.
pub fn Recorder.finish_output(edit self, patience: Duration) {
  loop {
    @write_some()
    stalls_at = @screen.stalls_at() else break
    tasks.limit_waits(stalls_at - @elapsed(), () => wait_for_any(@screen.awaited()))
  }

  tasks.limit_waits(patience, () => {
    @screen.finish()
    @messages.finish()
  })
}

pub fn Recorder.offer_message(self, text: Str) { @messages.offer(text) }

fn Recorder.write_some(edit self) {
  claim @screen.queued() <= max(old @screen.queued(), 80 << 10)

  @messages.write_some(edit @screen)
  now = @elapsed()
  @screen.write_some(now)
  @watchdog.pause_beats(not @screen.wants_output(), now)
}

fn Recorder.elapsed(self) -> Duration { Clock.monotonic() - @started }

// Moves some output along, or else waits for an event, though not past `until`.
fn Recorder.run_round(edit self, signals: SignalQueue, until: Duration) {
  proved require @is_queue_short()
  claim @is_queue_short()

  // Signals are read last, so one that came along with the program's end is known before that end
  // is judged.
  claim after Program.has_ended(_) returned _ { SignalQueue.next returned none }

  // No interruption, and no sign of a suspension, is read and then forgotten.
  claim if SignalQueue.next returned some(:int | :term | :hup | :quit) { @interruption is not none }
  claim if SignalQueue.next returned some(:chld | :cont) { @watchdog.is_every_count_excused() }
  claim if old @interruption is not none { @interruption == old @interruption }
  claim @watchdog.silence.counted <= old @watchdog.silence.counted
  claim if old @watchdog.silence.is_stretch_excused { @watchdog.silence.is_stretch_excused }
  claim if old @watchdog.heartbeats.is_stretch_excused { @watchdog.heartbeats.is_stretch_excused }

  had_ended = @has_ended
  unread_before = @watchdog.heartbeats.unread
  output = if @screen.wants_output() { @read_output() } else { [] }
  if not @screen.wants_output() { @watchdog.excuse_silence() }

  @has_ended = @program.has_ended()
  @write_some()
  keys = if @program.wants_keys() { @keyboard.read() } else { [] }
  @program.send_keys(keys)

  is_idle =
    output.is_empty() and @has_ended == had_ended and @watchdog.heartbeats.unread == unread_before
  if is_idle and @wait(signals, until) is some(signal) { @handle(signal) }
  while signals.next(wait: 0s) is some(signal) {
    invariant if SignalQueue.next returned some(:chld | :cont) {
      @watchdog.is_every_count_excused()
    }

    @handle(signal)
  }
}

fn Recorder.handle(edit self, signal: SignalKind) {
  // The first interruption stands, and a sign of a suspension leaves out the current stretch.
  claim if old @interruption is not none {
    @interruption == old @interruption
  } else if signal is :int | :term | :hup | :quit {
    @interruption == signal
  }

  claim if signal is :chld | :cont | :tstp | :winch { @interruption == old @interruption }
  claim if signal is :chld | :cont or old @watchdog.silence.is_stretch_excused {
    @watchdog.silence.is_stretch_excused
  }

  claim if signal is :chld | :cont or old @watchdog.heartbeats.is_stretch_excused {
    @watchdog.heartbeats.is_stretch_excused
  }

  claim @watchdog.silence.counted == old @watchdog.silence.counted

  match signal {
    // The program was stopped or continued, and that may be over by the next check.
    :chld => @watchdog.excuse()
    :winch => @program.match_window_size()
    :cont => @resume()
    :tstp => match @suspension {
      :not_asked => @suspension = :asked
      :asked | :until_continued => {}
      :until_asked_again => @resume()
    }
    else => {
      @interruption = @interruption else signal
      @ask_to_stop(signal)
    }
  }
}

// The program's group has no shell above it in its session, so the system would discard SIGTSTP.
fn Recorder.suspend(edit self) {
  claim @watchdog.is_every_count_excused()
    and @watchdog.silence.counted == old @watchdog.silence.counted

  @messages.add_all(@program.freeze())
  @suspension = :until_continued
  @pause = Pause.new()  // Resuming will continue whatever was stopped already.
  @watchdog.excuse()
  @keyboard.release()
  @write_some()
  if not job.suspend_self() {
    @suspension = :until_asked_again
    @messages.add("suspended. Press Ctrl-Z again to resume.")
  }
}

fn Recorder.has_suspended_program(self) -> Bool {
  @suspension is :until_continued | :until_asked_again
}

// A program that someone else suspended is left as it is.
fn Recorder.resume(edit self) {
  if @has_suspended_program() { @messages.add_all(@program.signal(:cont)) }
  @suspension = :not_asked
  @watchdog.excuse()

  // The shell has had the terminal, so its modes and size may have changed.
  @keyboard.release()
  @program.match_window_size()
}

// Reads some of the output that has arrived, and keeps it for the screen and for a report.
fn Recorder.read_output(edit self) -> List<u8> {
  proved require @is_queue_short() and @screen.wants_output()

  // Output only goes in the ring, where it can push lines out, if the program is seen alive after
  // it was read, and it isn't the echo of keys. Output after the death is kept as late.
  claim before Program.read(_) { Program.read never called and Program.is_dead never called }
  claim last Program.read returned output and output == result
  claim before Sieve.add(_, added, _) { last Program.is_echo(output: added) returned false }
  claim after Program.is_dead(_) returned false {
    Sieve.add(output: result) called or Sieve.add_echo(echo: result) called
  }

  claim if @output.is_off() and Program.is_dead returned false {
    if Program.is_echo returned true {
      @output.kept.words() == old @output.kept.words()
    } else {
      ((old @output.kept.text()) + result).ends_with(@output.kept.text())
        and (@output.kept.is_ring_full() or @output.kept.text() == old @output.kept.text() + result)
    }
  }

  claim if not @output.is_drained and Program.is_dead never returned false {
    @output.kept.text()
      == old @output.kept.text() + result.first_items(old @output.kept.room_for_late())
  }

  // Late output is only omitted once all of the program's own has been read.
  claim if @output.is_drained and not old @output.is_drained { @has_ended and result.is_empty() }

  // Omitted or not, it all goes to the screen.
  claim if not result.is_empty() { Screen.add(output: result) called }

  // The program's own output ends its silence.
  claim if not result.is_empty() and Program.is_echo never returned true {
    @watchdog.silence.counted == 0s
  }

  claim @watchdog.silence.counted <= old @watchdog.silence.counted
  claim @watchdog.silence.is_stretch_excused == old @watchdog.silence.is_stretch_excused
  claim @watchdog.heartbeats.is_stretch_excused == old @watchdog.heartbeats.is_stretch_excused

  // All of it is searched for beats, whatever the screen does with it, and pure echo never is.
  claim if not result.is_empty() and Program.is_echo never returned true {
    Heartbeats.hear(output: result) called
  }

  claim if Program.is_echo returned true { Heartbeats.hear never called }

  claim @is_queue_short()

  output = @program.read()
  @watchdog.note_read(output.size)
  if output.is_empty() {
    @note_empty_terminal()
    if @has_ended { @output.note_drained() }
    return output
  }

  @screen.add(output)
  now = @elapsed()
  is_echo = @program.is_echo(output)
  @listen(output, is_echo, now)
  if @look_for_death(now) {
    @keep_late(output, now)
  } else if is_echo {
    @output.add_echo(output, now)
  } else {
    @output.add(output, now)
  }

  output
}

// A process can look dead for a moment while its threads come and go, and that's then forgotten.
fn Recorder.look_for_death(edit self, now: Duration) -> Bool {
  claim if result { @keeps_time_of(old @death) }

  is_dead = @program.is_dead()
  if is_dead { @note_death(now) } else { @death = none }
  is_dead
}

// The first sign of the death gives its time.
fn Recorder.note_death(edit self, now: Duration) {
  if @death is none { @death = Death.new(now) }
}

fn Recorder.note_empty_terminal(edit self) {
  if edit @death is some(death) { death.note_empty_terminal() }
}

fn Recorder.keep_late(edit self, output: [u8], now: Duration) {
  @note_death(now)
  edit death = @death else panic("the death has been noted")
  @output.add_late(output, death.note_read(now))
}

fn Recorder.listen(edit self, output: [u8], is_echo: Bool, now: Duration) {
  if is_echo {
    @watchdog.hear_echo(output)
  } else {
    @watchdog.hear(output, @program.unexplained_echo(), now)
  }
}

// Takes a sample, and brings the count of silence up to date.
fn Recorder.check(edit self, signals: SignalQueue) {
  proved require @is_queue_short()

  // Time is only counted if /proc showed the program free to run, and nothing excused the stretch.
  claim if @watchdog.silence.counted > old @watchdog.silence.counted {
    not old @watchdog.silence.is_stretch_excused
      and SignalQueue.next never returned some(:chld | :cont)
      and any processes.read(_) returned reading { reading.state is :asleep | :blocked | :running }
  }

  claim before Silence.check(_, _, _, is_dumping) {
    any processes.read(_) returned reading { reading.is_dumping == is_dumping }
  }

  // Output and signals that have already arrived have to be known before the time is counted.
  claim before Silence.check(_, _, _, _) { Recorder.run_round returned _ }

  claim if any processes.read(_) returned reading { reading.state is :stopped } {
    @watchdog.is_every_count_excused()
  }

  // The beats' counts go by the same sample, and the same signs of a suspension.
  claim before Heartbeats.check(heartbeats, _, is_suspended, is_dumping) {
    (any processes.read(_) returned reading {
      is_suspended == (reading.state is :stopped) and is_dumping == reading.is_dumping
    })
      and (heartbeats.is_stretch_excused
        or (not old @watchdog.heartbeats.is_stretch_excused
          and SignalQueue.next never returned some(:chld | :cont)))
  }

  claim @is_queue_short()

  reading = @read_processes()
  now = @elapsed()
  @next_check = now + samples.interval
  @next_glance = @settings.time_to_glance(@next_check)
  if reading is some(known) { @announce_long_pause(known, now) }

  // Its end isn't reported until its core is dumped and its memory freed, which can take seconds.
  _ = @look_for_death(now)
  @run_round(signals, now)
  if reading is some(known) and known.state is not :ended {
    @samples.add(known, now)
    @watchdog.check(now, is_suspended: known.state is :stopped, is_dumping: known.is_dumping)
  } else {
    @watchdog.excuse()
  }
}

fn Recorder.glance(edit self) {
  @next_glance = none
  if @read_processes() is some(reading) { @samples.add_glance(reading, @elapsed()) }
}

fn Recorder.announce_long_pause(edit self, reading: processes.Reading, now: Duration) {
  limit = @watchdog.limits.shortest() else return
  stopped_pid = if @has_suspended_program() { none } else { reading.lowest_stopped_pid }
  if @pause.check(stopped_pid is not none, now, limit) and stopped_pid is some(pid) {
    @messages.add("not watching for a hang while process {pid} is suspended")
  }
}

// A failure here is no reason to end the program, so the recording goes on without the reading.
fn Recorder.read_processes(edit self) -> processes.Reading? {
  // Whatever Ctrl-Z suspended has to be resumed, even if its parent dies meanwhile.
  @program.sample(keeps_members: @has_suspended_program()) catch e {
    if not @has_warned { @messages.add("can't take samples or watch for a hang: {e}") }
    @has_warned = true
    none
  }
}

fn Recorder.wait(self, signals: SignalQueue, until: Duration) -> SignalKind? {
  var events = @screen.awaited() + @program.awaited_end()
  if @screen.wants_output() { events.append(@program.awaited_output()) }
  events.append(
    if @program.wants_keys() { @keyboard.awaited() } else { [@program.awaited_room_for_keys()] }
  )
  time_left = max(min(until, @screen.stalls_at() else until) - @elapsed(), 0s)
  tasks.cancel_when(() => signals.next(wait: time_left), () => wait_for_any(events))
}

fn wait_for_any(events: [exec.Awaited]) {
  if Exec.wait_for_any(events) is :unknown { _ = tasks.sleep(10ms) }
}

// Reads what the program left in its terminal. A grandchild may keep that open, or keep it full.
// The screen gets all of the allowance, even if the report has no room left.
fn Recorder.read_remainder(edit self, allowed: Size) {
  proved require @has_room_for(allowed) and @output.is_filled_by(allowed)
  claim @output.still_has(old @output) and @keeps_time_of(old @death)
  claim before Sieve.note_drained(_) {
    old @has_ended and last Program.read returned output and output.is_empty()
  }

  claim Recorder.read_what_has_arrived returned _

  var allowance: Size = allowed
  @read_what_has_arrived(edit allowance)
  if @has_ended and allowance > 0 { @output.note_drained() }
  deadline = Clock.monotonic() + linger
  while allowance > 0 and not @program.is_terminal_closed() and Clock.monotonic() < deadline {
    tasks.limit_waits(deadline - Clock.monotonic(), () => wait_for_any(@program.awaited_output()))
    @read_what_has_arrived(edit allowance)
  }
}

spec fn all_read() -> [u8] { Program.read.calls.flat_map(call => call.result else []) }

fn Recorder.read_what_has_arrived(edit self, edit allowance: Size) {
  proved require @has_room_for(allowance) and @output.is_filled_by(allowance)
  claim @has_room_for(allowance) and @output.is_filled_by(allowance)
  claim @keeps_time_of(old @death)

  // It reads until the terminal is empty or the allowance is spent, which leaves no room in the
  // report. It keeps all that there's room for.
  claim allowance == 0 or (last Program.read returned output and output.is_empty())
  claim @output.still_has(old @output) and @output.is_drained == old @output.is_drained
  claim if not @output.is_drained {
    @output.kept.text()
      == old @output.kept.text() + all_read().first_items(old @output.kept.room_for_late())
  }

  while allowance > 0 {
    invariant @has_room_for(allowance)
    invariant if not @output.is_drained {
      @output.kept.text()
          == old @output.kept.text() + all_read().first_items(old @output.kept.room_for_late())
        and @output.kept.room_for_late()
          == max(old @output.kept.room_for_late() - all_read().size, 0)
    }

    output = @program.read()
    if output.is_empty() { return @note_empty_terminal() }
    @screen.add(output)
    now = @elapsed()
    @listen(output, @program.is_echo(output), now)
    @keep_late(output, now)
    allowance = max(allowance - output.size, 0)
  }
}

// A suspended program can't act on a signal until it's continued.
fn Recorder.ask_to_stop(edit self, signal: SignalKind) {
  @messages.add_all(@program.signal(signal))
  @messages.add_all(@program.signal(:cont))
}

// Sees to it that a program that has been asked to stop does so, and returns its status if it did.
fn Recorder.stop_all(edit self, signals: SignalQueue) -> ending.Status? {
  proved require @is_queue_short()
  claim Program.signal(signal: SignalKind.kill) called

  if not @wait_for_all(signals, @settings.grace) {
    @ask_to_stop(:term)
    _ = @wait_for_all(signals, @settings.grace)
  }

  // This is sent even if they all seem to have gone, since a scan of /proc can miss a new process.
  // They're frozen first, so that none can leave a new child behind as it dies.
  @messages.add_all(@program.freeze())
  @messages.add_all(@program.signal(:kill))
  if not @wait_for_all(signals, time_to_die) {
    @messages.add("some of the program's processes may still be running, even after SIGKILL")
  }

  status = if @has_ended { @program.finish() } else { none }
  @read_remainder(late.max_bytes)
  status
}

// Goes on passing output along, and returns whether all of its processes have ended in time.
fn Recorder.wait_for_all(edit self, signals: SignalQueue, limit: Duration) -> Bool {
  proved require @is_queue_short()
  claim @is_queue_short()

  deadline = @elapsed() + limit
  loop {
    invariant @is_queue_short()

    if @has_ended { @messages.add_all(@program.hang_up()) }

    // Each look also finds new children, before they can lose their parents. If /proc can't be
    // read, nothing is known to have ended.
    if not (@program.has_live_member() catch _ { true }) and @has_ended { return true }
    if @elapsed() >= deadline { return false }
    had_ended = @has_ended
    interval = if had_ended { exit_poll_interval } else { samples.interval }
    next_look = min(@elapsed() + interval, deadline)
    while @elapsed() < next_look and @has_ended == had_ended {
      invariant @is_queue_short()

      @run_round(signals, next_look)
    }
  }
}
