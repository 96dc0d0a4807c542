// Sees the program's processes off, after its own end or by stopping them.
part of recorder

// How long the program's other processes get to pass on what they hold, before they're hung up.
const time_to_pass_on = 500ms

// A process that outlasts SIGKILL by this long is stuck in the kernel, and is given up on.
const time_to_die = 5s
const exit_poll_interval = 25ms

// A logger may still hold the program's final words, so nothing that's read here is omitted.
fn Recorder.wait_for_helpers(edit self, signals: SignalQueue) {
  proved require @can_spend_allowance()
  claim @can_spend_allowance()
  claim @output.still_has(old @output) and @output.judges_late == old @output.judges_late
  claim @has_same_end(old @life)

  deadline = @elapsed() + time_to_pass_on
  loop {
    invariant @can_spend_allowance()

    @read_from_allowance()
    @write_some()
    @note_interruption(signals)
    time_left = deadline - @elapsed()
    if time_left <= 0s or @interruption is not none or not @program.has_helpers() { return }
    events = if @allowance > 0 { @program.awaited_output() } else { [] }
    tasks.limit_waits(min(time_left, exit_poll_interval), () => wait_for_any(events))
  }
}

// A suspended program can't act on a signal until it's continued.
fn Recorder.ask_to_stop(edit self, signal: SignalKind) {
  @messages.add_all(@program.signal(signal))
  @messages.add_all(@program.signal(:cont))
}

// Sees to it that a program that has been asked to stop does so.
fn Recorder.stop_all(edit self, signals: SignalQueue) {
  proved require @is_allowance_untouched()
  claim Program.signal(signal: SignalKind.kill) called

  if not @wait_for_all(signals, @settings.grace) {
    @ask_to_stop(:term)
    _ = @wait_for_all(signals, @settings.grace)
  }

  // This is sent even if they all seem to have gone, since a scan of /proc can miss a new process.
  // They're frozen first, so that none can leave a new child behind as it dies.
  @messages.add_all(@program.freeze())
  @messages.add_all(@program.signal(:kill))
  if not @wait_for_all(signals, time_to_die) {
    @messages.add("some of the program's processes may still be running, even after SIGKILL")
  }

  if @life.has_ended() { @program.finish() } else { @life.give_up(@elapsed()) }
  @read_last_output()
}

// Goes on passing output along, and returns whether all of its processes have ended in time.
fn Recorder.wait_for_all(edit self, signals: SignalQueue, limit: Duration) -> Bool {
  proved require @is_allowance_untouched()
  claim @is_allowance_untouched()

  deadline = @elapsed() + limit
  loop {
    invariant @is_allowance_untouched()

    if @life.has_ended() { @messages.add_all(@program.hang_up()) }

    // Each look also finds new children, before they can lose their parents. If /proc can't be
    // read, nothing is known to have ended.
    if not (@program.has_live_member() catch _ { true }) and @life.has_ended() { return true }
    if @elapsed() >= deadline { return false }
    had_ended = @life.has_ended()
    interval = if had_ended { exit_poll_interval } else { samples.interval }
    next_look = min(@elapsed() + interval, deadline)
    while @elapsed() < next_look and @life.has_ended() == had_ended {
      invariant @is_allowance_untouched()

      @run_round(signals, next_look)
    }
  }
}
