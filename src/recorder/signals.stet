// The signals that the recorder gets, and Ctrl-Z.
part of recorder

pub const handled_signals: List<SignalKind> = ending.interruptions + [:chld, :cont, :tstp, :winch]

// Where Ctrl-Z has got to. With no shell to continue the recorder, a second Ctrl-Z undoes the
// first.
type Suspension = not_asked | asked | until_continued | until_asked_again

fn Recorder.handle(edit self, signal: SignalKind) {
  // The first interruption stands, and a sign of a suspension leaves out the current stretch.
  claim if old @interruption is not none {
    @interruption == old @interruption
  } else if signal is :int | :term | :hup | :quit {
    @interruption == signal
  }

  claim if signal is :chld | :cont | :tstp | :winch { @interruption == old @interruption }
  claim if signal is :chld | :cont or old @watchdog.silence.is_stretch_excused {
    @watchdog.silence.is_stretch_excused
  }

  claim if signal is :chld | :cont or old @watchdog.heartbeats.is_stretch_excused {
    @watchdog.heartbeats.is_stretch_excused
  }

  claim @watchdog.silence.counted == old @watchdog.silence.counted

  match signal {
    // The program was stopped or continued, and that may be over by the next check.
    :chld => @watchdog.excuse()
    :winch => @program.match_window_size()
    :cont => @resume()
    :tstp => match @suspension {
      :not_asked => @suspension = :asked
      :asked | :until_continued => {}
      :until_asked_again => @resume()
    }
    else => {
      @interruption = @interruption else signal
      @ask_to_stop(signal)
    }
  }
}

// Takes the place of `handle` once the program has ended. There's nobody to pass an interruption on
// to, so it's only noted, and other signals are dropped.
fn Recorder.note_interruption(edit self, signals: SignalQueue) {
  claim SignalQueue.next returned none
  claim if SignalQueue.next returned some(:int | :term | :hup | :quit) { @interruption is not none }

  while signals.next(wait: 0s) is some(signal) {
    if ending.interruptions.has(signal) { @interruption = @interruption else signal }
  }
}

// Suspends the program's processes, and then the recorder. They get SIGSTOP, since one could ignore
// SIGTSTP, and the system would discard it for one in a session of its own.
fn Recorder.suspend(edit self) {
  claim @watchdog.is_every_count_excused()
    and @watchdog.silence.counted == old @watchdog.silence.counted

  @messages.add_all(@program.freeze())
  @suspension = :until_continued
  @pause = Pause.new()  // Resuming will continue whatever was stopped already.
  @watchdog.excuse()
  @keyboard.release()
  @write_some()
  if not job.suspend_self() {
    @suspension = :until_asked_again
    @messages.add("suspended. Press Ctrl-Z again to resume.")
  }
}

fn Recorder.has_suspended_program(self) -> Bool {
  @suspension is :until_continued | :until_asked_again
}

// A program that someone else suspended is left as it is.
fn Recorder.resume(edit self) {
  if @has_suspended_program() { @messages.add_all(@program.signal(:cont)) }
  @suspension = :not_asked
  @watchdog.excuse()

  // The shell has had the terminal, so its modes and size may have changed.
  @keyboard.release()
  @program.match_window_size()
}
