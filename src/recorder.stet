// The event loop. No step of it blocks, so a flood or a stalled reader can't hold up the others.
//
// This file has the recorder's state, and decides which step comes next and how the run ends. The
// steps themselves are in recorder/.
part recorder/rounds, recorder/signals, recorder/reading
part recorder/sampling, recorder/stopping, recorder/reports

import exec
import sockets { SignalQueue }
import tasks
import unix { SignalKind }
import ./ending { Ending, Status }
import ./heartbeats { Heartbeats }
import ./job
import ./keyboard { Keyboard }
import ./late
import ./life { Life }
import ./messages { Messages }
import ./pause { Pause }
import ./processes
import ./program { Program }
import ./report { lines_in }
import ./samples { Samples }
import ./screen { Screen }
import ./sieve { Sieve }
import ./silence { Silence }
import ./tail
import ./transcript { Transcript }
import ./wanted { Wanted }
import ./watchdog { Hang, Watchdog }

pub data Settings {
  limits: watchdog.Limits,
  lines: tail.Capacity,
  routine_texts: List<Wanted>,
  grace: Duration,
  folder: Path,
}

// `saved` is none if the run called for no report. An interruption leaves an earlier report as it
// is.
pub data Outcome { ending: Ending, saved: report.Saved? }

pub type Recorder {
  settings: Settings,
  program: Program,
  keyboard: Keyboard,
  screen: Screen,
  messages: Messages,
  run: report.Run,
  started: MonotonicTime,
  output: Sieve,
  watchdog: Watchdog,
  samples: Samples = Samples.new(),
  pause: Pause = Pause.new(),
  next_check: Duration = samples.interval,
  next_glance: Duration?,
  has_warned: Bool = false,
  life: Life = Life.new(),
  allowance: Size = late.max_bytes,  // How much more of the last output may be read.
  interruption: SignalKind? = none,
  suspension: Suspension = :not_asked,
}
  // Late output may be the program's own until it has ended.
  claim if @output.judges_late { @life.has_ended() }

pub fn Recorder.new(
  take program: Program,
  take keyboard: Keyboard,
  take command: List<Text>,
  take settings: Settings,
) -> Recorder {
  screen = Screen.open()
  Recorder {
    run: report.Run { command, pid: program.pid, started: Clock.now() },
    started: Clock.monotonic(),
    output: Sieve.new(settings.routine_texts, settings.lines),
    watchdog: Watchdog.new(settings.limits),
    next_glance: settings.time_to_glance(samples.interval),
    messages: Messages.open(screen),
    screen,
    program,
    keyboard,
    settings,
  }
}

// Records the program until its end, and saves a report if it crashed or hung.
pub fn Recorder.record(edit self, signals: SignalQueue) -> Outcome {
  proved require @is_allowance_untouched()

  // However much is printed, and however slow the reader is, only this much is ever queued for it.
  // recorder/reading.stet adds it up.
  claim before Screen.add(screen, output) { screen.queued() + output.size <= 224 << 10 }

  // An interruption decides how the run ends, even if it came after a hang or a crash was found.
  claim if @interruption is some(signal) { result.ending == :interrupted(signal) }
  claim after report.save(_, _, _, _) returned _ { SignalQueue.next returned none }

  // While it records, it makes none of the writes that wait for a reader.
  claim never uses Log
  claim never uses Stderr
  claim never uses Console
  claim never uses Stdout
  claim never uses Net.write except [Net.write_some]

  claim never uses Silence.check except [Recorder.check]
  claim never uses ProcessControl except [Program.signal, Program.hang_up, job.suspend_self]

  // Output is read, put in the ring and saved only by the functions that have claims about it.
  claim never uses Program.read except [Recorder.read_output]
  claim never uses Transcript.add except [Recorder.read_output, Sieve.settle, Sieve.add_late]
  claim never uses Transcript.new except [Recorder.report_hang_and_stop, Sieve.end_line]
  claim never uses Sieve.settle except [Recorder.settle_output, Sieve.start_judging_late]
  claim never uses Sieve.start_judging_late except [
    Recorder.read_if_wanted,
    Recorder.read_last_output,
  ]
  claim never uses report.save except [Recorder.save]
  claim never uses Recorder.save except [Recorder.conclude_end, Recorder.report_hang_and_stop]

  var outcome = @watch(signals)
  @keyboard.release()
  @note_interruption(signals)
  if @interruption is some(signal) { outcome.ending = :interrupted(signal) }
  outcome
}

fn Recorder.watch(edit self, signals: SignalQueue) -> Outcome {
  proved require @is_allowance_untouched()

  // A report is saved for a crash or a hang, and for nothing else.
  claim if result.ending is :interrupted(_) { report.save never called }
  claim if result.ending is :by_itself(status) and not status.is_crash() {
    report.save never called
  }

  claim if result.ending is :by_itself(status) and status.is_crash() { report.save called }
  claim if result.ending is :hung { report.save called }

  // Once the recorder knows of an interruption, it never judges the program's end.
  claim before Recorder.conclude_end(recorder, _, _) { recorder.interruption is none }

  // Nor does it let go of the program's processes while it has them suspended.
  claim before Recorder.conclude_end(recorder, _, _) { not recorder.has_suspended_program() }

  // A hang is only declared past the user's limit.
  claim before Recorder.report_hang_and_stop(recorder, _, hang) {
    recorder.interruption is none
      and not recorder.life.has_ended()
      and recorder.watchdog.is_over_limit(hang)
  }

  // Nor is it declared while a beat could be waiting to be read.
  claim before Recorder.report_hang_and_stop(recorder, _, _) {
    recorder.watchdog.heartbeats.unread == 0
  }

  // A program that has begun to die gets a minute more, which includes any core dumps.
  claim before Recorder.report_hang_and_stop(recorder, _, hang) {
    last Program.is_dead returned false or recorder.watchdog.is_a_minute_over(hang)
  }

  // After a hang or an interruption, the program is always sent SIGKILL.
  claim if result.ending is :hung | :interrupted(_) {
    Program.signal(signal: SignalKind.kill) called
  }

  // So it is if an interruption ended its first process.
  claim if @life.status() is some(status) and status.interruption() is not none {
    Program.signal(signal: SignalKind.kill) called
  }

  // Once the program has been let go, its number could be someone else's.
  claim before Program.signal(_, _) { Program.finish never called }
  claim before Program.hang_up(_) { Program.finish never called }

  loop {
    // Each way out of this loop spends the allowance, so it has to be untouched until then.
    invariant @is_allowance_untouched()

    if @interruption is some(signal) {
      @stop_all(signals)
      return Outcome { ending: :interrupted(signal), saved: none }
    }

    if @life.status() is some(status) {
      if @has_suspended_program() { @resume() }
      signal = status.interruption() else return @conclude_end(signals, status)

      // The signal may have reached no more than a wrapper script.
      @messages.add_all(@program.hang_up())
      @ask_to_stop(signal)
      @stop_all(signals)
      return Outcome { ending: :by_itself(status), saved: none }
    }

    if @suspension is :asked { @suspend() }
    if @find_hang() is some(hang) {
      @settle_output()
      return Outcome { ending: :hung, saved: @report_hang_and_stop(signals, hang) }
    }

    now = @elapsed()
    if now >= @next_check {
      @check(signals)
    } else if @next_glance is some(due) and now >= due {
      @glance()
    } else {
      @run_round(signals, @next_glance else @next_check)
    }
  }
}

inline fn Recorder.find_hang(edit self) -> Hang? {
  hang = try @watchdog.first_hang(is_dying: false)
  if @program.is_dead() { @watchdog.first_hang(is_dying: true) } else { hang }
}

fn Recorder.elapsed(self) -> Duration { Clock.monotonic() - @started }
