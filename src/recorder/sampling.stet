// Looks at the program's processes in /proc, four times a second.
part of recorder

// Takes a sample, and brings the count of silence up to date.
fn Recorder.check(edit self, signals: SignalQueue) {
  proved require @is_allowance_untouched()

  // Time is only counted if /proc showed the program free to run, and nothing excused the stretch.
  claim if @watchdog.silence.counted > old @watchdog.silence.counted {
    not old @watchdog.silence.is_stretch_excused
      and SignalQueue.next never returned some(:chld | :cont)
      and any processes.read(_) returned reading { reading.state is :asleep | :blocked | :running }
  }

  claim before Silence.check(_, _, _, is_dumping) {
    any processes.read(_) returned reading { reading.is_dumping == is_dumping }
  }

  // Output and signals that have already arrived have to be known before the time is counted.
  claim before Silence.check(_, _, _, _) { Recorder.run_round returned _ }

  claim if any processes.read(_) returned reading { reading.state is :stopped } {
    @watchdog.is_every_count_excused()
  }

  // The beats' counts go by the same sample, and the same signs of a suspension.
  claim before Heartbeats.check(heartbeats, _, is_suspended, is_dumping) {
    (any processes.read(_) returned reading {
      is_suspended == (reading.state is :stopped) and is_dumping == reading.is_dumping
    })
      and (heartbeats.is_stretch_excused
        or (not old @watchdog.heartbeats.is_stretch_excused
          and SignalQueue.next never returned some(:chld | :cont)))
  }

  claim @is_allowance_untouched()

  reading = @read_processes()
  now = @elapsed()
  @next_check = now + samples.interval
  @next_glance = @settings.time_to_glance(@next_check)
  if reading is some(known) { @announce_long_pause(known, now) }

  // Its end isn't reported until its core is dumped and its memory freed, which can take seconds.
  @look_for_death(now)
  @run_round(signals, now)
  if reading is some(known) and known.state is not :ended {
    @samples.add(known, now)
    @watchdog.check(now, is_suspended: known.state is :stopped, is_dumping: known.is_dumping)
  } else {
    @watchdog.excuse()
  }
}

fn Settings.time_to_glance(self, next_check: Duration) -> Duration? {
  samples.time_to_glance(next_check, try @limits.shortest())
}

fn Recorder.glance(edit self) {
  @next_glance = none
  if @read_processes() is some(reading) { @samples.add_glance(reading, @elapsed()) }
}

fn Recorder.announce_long_pause(edit self, reading: processes.Reading, now: Duration) {
  limit = @watchdog.limits.shortest() else return
  stopped_pid = if @has_suspended_program() { none } else { reading.lowest_stopped_pid }
  if @pause.check(stopped_pid is not none, now, limit) and stopped_pid is some(pid) {
    @messages.add("not watching for a hang while process {pid} is suspended")
  }
}

// A failure here is no reason to end the program, so the recording goes on without the reading.
fn Recorder.read_processes(edit self) -> processes.Reading? {
  // Whatever Ctrl-Z suspended has to be resumed, even if its parent dies meanwhile.
  @program.sample(keeps_members: @has_suspended_program()) catch e {
    if not @has_warned { @messages.add("can't take samples or watch for a hang: {e}") }
    @has_warned = true
    none
  }
}
