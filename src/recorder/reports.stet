// The two ends that can call for a report: the program's own, and a hang.
part of recorder

fn Recorder.conclude_end(edit self, signals: SignalQueue, status: Status) -> Outcome {
  proved require @is_allowance_untouched() and @life.status() == status
  claim never uses Program.signal

  // Helpers are hung up, but only once they've had their time.
  claim Program.finish called
  claim before Program.finish(_) { Recorder.wait_for_helpers returned _ }
  claim never uses Program.hang_up

  // The report has all that was held at the end, and then what was left in the terminal.
  claim before Recorder.save(recorder, _, rows) {
    Recorder.read_last_output returned _
      and recorder.output.still_has(old @output)
      and lines_in(rows) == recorder.output.lines_held()
      and recorder.run.last_beats == recorder.watchdog.heartbeats.last_beats()
  }

  // The crash has the time that was noted before the wait, whatever is read in it.
  claim before Recorder.save(_, _, rows) { rows.last()?.at == old @life.died_at }

  @wait_for_helpers(signals)
  @program.finish()
  @read_last_output()
  if not status.is_crash() { return Outcome { ending: :by_itself(status), saved: none } }

  @run.last_beats = @watchdog.heartbeats.last_beats()
  @settle_output()
  rows = @output.rows() + @samples.rows() + [@life.crash_row("{status}")]
  Outcome { ending: :by_itself(status), saved: @save("CRASH: {status}", rows) }
}

// The report is saved before the program is touched, and again with what it said as it was stopped.
fn Recorder.report_hang_and_stop(edit self, signals: SignalQueue, hang: Hang) -> report.Saved {
  proved require @is_allowance_untouched() and @is_output_settled()
  claim before Program.signal(_, _) { report.save called }

  // Nothing that it says while it's being stopped takes the place of what it said before.
  claim before Recorder.save(recorder, _, rows) {
    said_since = if Recorder.stop_all called { recorder.output.lines_held() } else { [] }
    lines_in(rows) == (old @output).lines_held() + said_since
  }

  // Nor does it change what the report says of the beats.
  claim before Recorder.save(recorder, _, _) {
    recorder.run.last_beats == (old @watchdog.heartbeats).last_beats()
  }

  @run.last_beats = @watchdog.heartbeats.last_beats()
  activity = @samples.activity(since: hang.since)
  cause = if hang.beat is some(text) { "no {report.beat_name(text)}" } else { "silent" }
  headline = "HANG: {cause} for over {hang.limit}, {activity.description}"
  rows = @output.rows() + @samples.rows() + [@note("{cause} for too long, so stopping it")]
  _ = @save(headline, rows)

  // Python answers SIGINT by running its `finally` blocks and printing where it was stuck.
  @output.start_over()
  @ask_to_stop(:int)
  @stop_all(signals)
  fate = if @life.status() is some(status) { "{status}" } else { "couldn't be stopped" }
  @settle_output()
  @save(headline, rows + @output.rows() + [@note(fate)])
}

// No line is still held back, and the report's count is up to date.
spec fn Recorder.is_output_settled(self) -> Bool {
  @output.is_settled() and @run.omitted_lines == @output.omitted_lines()
}

fn Recorder.settle_output(edit self) {
  @output.settle()
  @run.omitted_lines = @output.omitted_lines()
}

fn Recorder.note(self, text: Str) -> report.Row { report.note(@elapsed(), text) }

fn Recorder.save(self, headline: Str, rows: [report.Row]) -> report.Saved {
  proved require @is_output_settled()
  claim before report.save(_, run, title, saved_rows) {
    run == @run and title == headline and saved_rows == rows
  }

  report.save(@settings.folder, @run, headline, rows)
}
