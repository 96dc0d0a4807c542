// Reads the program's output, and hands it to the screen, the watchdog and the sieve.
part of recorder

// How long the last reads go on, if a grandchild still has the terminal open.
const linger = 200ms

// The loop only reads when the screen has room. The last of the output can't wait for that, so it
// has an *allowance*, which is as much as a report keeps of late output. The claims spell out what
// that can add up to in the screen's queue:
//
//    80 KiB  in the loop: the 64 KiB that fill the queue, and one read of 16 KiB
//   208 KiB  with the 128 KiB of the allowance
//   224 KiB  with one more read, since the last may go past the allowance
spec fn Recorder.is_allowance_untouched(self) -> Bool {
  @allowance == 128 << 10 and @screen.queued() <= 80 << 10
}

// What's left of the allowance fits in the queue, and is enough to fill the report.
spec fn Recorder.can_spend_allowance(self) -> Bool {
  @life.is_over()
    and @output.is_filled_by(@allowance)
    and (@allowance == 0 or @screen.queued() + @allowance <= 208 << 10)
    and @allowance <= 128 << 10
}

// Whether its life is still over, in the same way and at the same time as in `earlier`.
spec fn Recorder.has_same_end(self, earlier: Life) -> Bool {
  @life.is_over() and @life.status() == earlier.status() and @life.died_at == earlier.died_at
}

// Reads some of the output that has arrived, and hands it on. All output comes through here.
fn Recorder.read_output(edit self) -> List<u8> {
  proved require @screen.queued() <= 208 << 10

  // Output only goes in the ring, where it can push lines out, if the program is seen alive after
  // it was read, and it isn't the echo of keys. Output after the death is kept as late.
  claim before Program.read(_) { Program.read never called and Program.is_dead never called }
  claim last Program.read returned output and output == result
  claim before Sieve.add(_, added, _) { last Program.is_echo(output: added) returned false }
  claim after Program.is_dead(_) returned false {
    Sieve.add(output: result) called or Sieve.add_echo(echo: result) called
  }

  claim if @output.is_off() and Program.is_dead returned false {
    if Program.is_echo returned true {
      @output.kept.words() == old @output.kept.words()
    } else {
      ((old @output.kept.text()) + result).ends_with(@output.kept.text())
        and (@output.kept.is_ring_full() or @output.kept.text() == old @output.kept.text() + result)
    }
  }

  claim if @output.keeps_all_late() and Program.is_dead never returned false {
    @output.kept.text()
      == old @output.kept.text() + result.first_items(old @output.kept.room_for_late())
  }

  // Once its life is over, nothing that's read changes its end or pushes anything out.
  claim if (old @life).is_over() { @has_same_end(old @life) and @output.still_has(old @output) }

  // Omitted or not, it all goes to the screen.
  claim if not result.is_empty() { Screen.add(output: result) called }

  // The program's own output ends its silence.
  claim if not result.is_empty() and Program.is_echo never returned true {
    @watchdog.silence.counted == 0s
  }

  claim @watchdog.silence.counted <= old @watchdog.silence.counted
  claim @watchdog.silence.is_stretch_excused == old @watchdog.silence.is_stretch_excused
  claim @watchdog.heartbeats.is_stretch_excused == old @watchdog.heartbeats.is_stretch_excused

  // All of it is searched for beats, whatever the screen does with it, and pure echo never is.
  claim if not result.is_empty() and Program.is_echo never returned true {
    Heartbeats.hear(output: result) called
  }

  claim if Program.is_echo returned true { Heartbeats.hear never called }

  claim if old @is_allowance_untouched() and (old @screen).wants_output() {
    @is_allowance_untouched()
  }

  output = @program.read()
  @watchdog.note_read(output.size)
  if output.is_empty() {
    @life.note_empty_terminal()
    return output
  }

  @screen.add(output)
  now = @elapsed()
  is_echo = @program.is_echo(output)
  if is_echo {
    @watchdog.hear_echo(output)
  } else {
    @watchdog.hear(output, @program.unexplained_echo(), now)
  }

  @look_for_death(now)
  if @life.is_dead() {
    @output.add_late(output, @life.note_late_read(now))
  } else if is_echo {
    @output.add_echo(output, now)
  } else {
    @output.add(output, now)
  }

  output
}

fn Recorder.look_for_death(edit self, now: Duration) {
  claim if (old @life).is_dead() { @life.died_at == old @life.died_at }

  if @life.is_over() { return }
  if @program.is_dead() { @life.note_death(now) } else { @life.note_alive() }
}

// Reads in a round of the loop, unless the screen has no room.
fn Recorder.read_if_wanted(edit self) -> List<u8> {
  proved require @is_allowance_untouched()
  claim @is_allowance_untouched()

  // Late output is only omitted once all of the program's own has been read.
  claim if @output.judges_late and not old @output.judges_late {
    @life.has_ended() and last Program.read returned output and output.is_empty()
  }

  if not @screen.wants_output() { return [] }
  output = @read_output()
  if output.is_empty() and @life.has_ended() { @output.start_judging_late() }
  output
}

// Reads what the program left in its terminal. A grandchild may keep that open, or keep it full.
// The screen gets all of the allowance, even if the report has no room left.
fn Recorder.read_last_output(edit self) {
  proved require @can_spend_allowance()
  claim @output.still_has(old @output) and @has_same_end(old @life)
  claim before Sieve.start_judging_late(_) {
    (old @life).has_ended() and last Program.read returned output and output.is_empty()
  }

  claim Recorder.read_from_allowance returned _

  @read_from_allowance()
  if @life.has_ended() and @allowance > 0 { @output.start_judging_late() }
  deadline = Clock.monotonic() + linger
  while @allowance > 0 and not @program.is_terminal_closed() and Clock.monotonic() < deadline {
    invariant @can_spend_allowance()

    tasks.limit_waits(deadline - Clock.monotonic(), () => wait_for_any(@program.awaited_output()))
    @read_from_allowance()
  }
}

spec fn all_read() -> [u8] { Program.read.calls.flat_map(call => call.result else []) }

// Reads what has arrived, whether or not the screen has room.
fn Recorder.read_from_allowance(edit self) {
  proved require @can_spend_allowance()
  claim @can_spend_allowance() and @has_same_end(old @life)

  // It reads until the terminal is empty or the allowance is spent, which leaves no room in the
  // report. It keeps all that there's room for.
  claim @allowance == 0 or (last Program.read returned output and output.is_empty())
  claim @output.still_has(old @output) and @output.judges_late == old @output.judges_late
  claim if @output.keeps_all_late() {
    @output.kept.text()
      == old @output.kept.text() + all_read().first_items(old @output.kept.room_for_late())
  }

  while @allowance > 0 {
    invariant @can_spend_allowance() and @has_same_end(old @life) and @output.still_has(old @output)
    invariant if @output.keeps_all_late() {
      @output.kept.text()
          == old @output.kept.text() + all_read().first_items(old @output.kept.room_for_late())
        and @output.kept.room_for_late()
          == max(old @output.kept.room_for_late() - all_read().size, 0)
    }

    output = @read_output()
    if output.is_empty() { return }
    @allowance = max(@allowance - output.size, 0)
  }
}
