// One round of the loop, which moves output and keys along, and the last writes after the loop.
part of recorder

// Moves some output along, or else waits for an event, though not past `until`.
fn Recorder.run_round(edit self, signals: SignalQueue, until: Duration) {
  proved require @is_allowance_untouched()
  claim @is_allowance_untouched()

  // Signals are read last, so one that came along with the program's end is known before that end
  // is judged.
  claim after Program.status(_) returned _ { SignalQueue.next returned none }

  // The end that's noted is the one that the keeper reported.
  claim if not (old @life).is_over() {
    last Program.status returned status and @life.status() == status
  }

  // No interruption, and no sign of a suspension, is read and then forgotten.
  claim if SignalQueue.next returned some(:int | :term | :hup | :quit) { @interruption is not none }
  claim if SignalQueue.next returned some(:chld | :cont) { @watchdog.is_every_count_excused() }
  claim if old @interruption is not none { @interruption == old @interruption }
  claim @watchdog.silence.counted <= old @watchdog.silence.counted
  claim if old @watchdog.silence.is_stretch_excused { @watchdog.silence.is_stretch_excused }
  claim if old @watchdog.heartbeats.is_stretch_excused { @watchdog.heartbeats.is_stretch_excused }

  had_ended = @life.has_ended()
  unread_before = @watchdog.heartbeats.unread
  output = @read_if_wanted()
  if not @screen.wants_output() { @watchdog.excuse_silence() }

  if @program.status() is some(status) { @life.note_end(status, @elapsed()) }
  @write_some()
  keys = if @program.wants_keys() { @keyboard.read() } else { [] }
  @program.send_keys(keys)

  is_idle = output.is_empty()
    and @life.has_ended() == had_ended
    and @watchdog.heartbeats.unread == unread_before
  if is_idle and @wait(signals, until) is some(signal) { @handle(signal) }
  while signals.next(wait: 0s) is some(signal) {
    invariant if SignalQueue.next returned some(:chld | :cont) {
      @watchdog.is_every_count_excused()
    }

    @handle(signal)
  }
}

fn Recorder.wait(self, signals: SignalQueue, until: Duration) -> SignalKind? {
  var events = @screen.awaited() + @program.awaited_end()
  if @screen.wants_output() { events.append(@program.awaited_output()) }
  events.append(
    if @program.wants_keys() { @keyboard.awaited() } else { [@program.awaited_room_for_keys()] }
  )
  time_left = max(min(until, @screen.stalls_at() else until) - @elapsed(), 0s)
  tasks.cancel_when(() => signals.next(wait: time_left), () => wait_for_any(events))
}

fn wait_for_any(events: [exec.Awaited]) {
  if Exec.wait_for_any(events) is :unknown { _ = tasks.sleep(10ms) }
}

fn Recorder.write_some(edit self) {
  claim @screen.queued() <= max(old @screen.queued(), 80 << 10)

  @messages.write_some(edit @screen)
  now = @elapsed()
  @screen.write_some(now)
  @watchdog.pause_beats(not @screen.wants_output(), now)
}

// Shows whatever output is still waiting. A terminal gets it for as long as it goes on taking some,
// and then `patience` limits the wait.
pub fn Recorder.finish_output(edit self, patience: Duration) {
  loop {
    @write_some()
    stalls_at = @screen.stalls_at() else break
    tasks.limit_waits(stalls_at - @elapsed(), () => wait_for_any(@screen.awaited()))
  }

  tasks.limit_waits(patience, () => {
    @screen.finish()
    @messages.finish()
  })
}

pub fn Recorder.offer_message(self, text: Str) { @messages.offer(text) }
