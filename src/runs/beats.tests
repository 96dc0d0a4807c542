// A missed beat is a hang, and each report says when the beats last came.
import exec { Script }
import sim
import tasks
import server/scenarios { run_command }
import ../main { repeating, start_robot, with_robot }
import ./results { headlines, missed, output_in, reports }

with scenarios

// The `Last` lines of each report.
fn last_beats() -> List<Text> {
  reports()
    .flat_map(text => text.lines().filter(line => line.starts_with("Last ")).map(line => copy line))
}

test "a crash's report has each beat's last line, be it long gone or among the final words" {
  sim.set_max_delay(0ms)
  steps: List<exec.ScriptStep> = [
    :stdout("tick 1\n"),
    :sleep(1s),
    :stdout("tick 2\n" + "battery ok\n".repeat(300)),
    :sleep(1s),
    :stdout("battery ok\n".repeat(3000) + "scan 7"),
  ]
  with_robot(Script { steps, code: 3 }, () => {
    expect run_command("-b 9s:tick -b 9s:gps -b 9s:scan robot").exit_code == 3
    expect last_beats()
      == [`Last "tick": 1.000 | tick 2`, `Last "gps": never`, `Last "scan": 2.000 | scan 7`]
  })
}

test "a missed beat is a hang, whatever else is printed, and its last line then stays as it was" {
  steps = repeating("tick, scan", 3) + repeating("tick, retry", 3) + repeating("tick, scan 2", 9)
  with_robot(Script { steps, ignores_signals: true }, () => {
    process = start_robot(each("", "-s 1s ") + "-b 1s:tick -b 2s:scan -n 2", "S")
    _ = tasks.sleep(4.8s)
    expect reports() == [] and Exec.signals == []
    _ = tasks.sleep(900ms)
    expect headlines() == [missed("scan", "2s")] and Exec.signals == [:int, :cont]
    declared = last_beats()
    expect declared.map(line => copy line[line.find_or_end('|')..])
      == ["| tick, retry", "| tick, scan"]
    expect process.wait_for_exit(1m) == 124 and last_beats() == declared
    expect output_in(reports()[0]).last() == "tick, scan 2"
  })
}

test "of counts that are over together, the first beat is named, and silence comes last" {
  (options, headline) = each(
    ("-s 1100ms -b 1200ms:b -b 1100ms:a", missed("b", "1.2s")),
    ("-b 9s:b -b 1100ms:a -s 1100ms", missed("a", "1.1s")),
    ("-b 9s:b -s 1100ms", "HANG: silent for over 1.1s, waiting (asleep or blocked)"),
  )
  with_robot(Script { steps: [:sleep(1h)] }, () => {
    expect start_robot(options, "S").wait_for_exit(1m) == 124 and headlines() == [headline]
  })
}

test "a beat that has arrived in time isn't missed for being behind other output" {
  // With one of these limits, the burst comes while the recorder is busy with a sample.
  limit = 500ms + 5ms * each(0..20)
  burst = "battery ok\n".repeat(10_000) + "tick\n"
  with_robot(Script { steps: [:sleep(limit - 3ms), :stdout(burst), :sleep(400ms)] }, () => {
    expect start_robot("-b {limit}:tick", "S").wait_for_exit(1m) == 0
  })
}
