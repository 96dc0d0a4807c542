// When silence is a hang, and whether the program was spinning or waiting.
import exec { Script }
import sim
import tasks
import server/scenarios
import ../main { repeating, robot_pid, start_robot, with_robot }
import ./proc { show_process, show_robot_as }
import ./results { headlines, output_in, reports }

with scenarios

// What /proc shows of a hung program. A sample can miss each of a loop's short-lived children.
table Conduct       | state: Str | cpu_percent: Int | activity: Str {
  asleep            | "S"        | 0                | "waiting"
  crowded_out       | "R"        | 5                | "spinning"
  starting_children | "S"        | 100              | "spinning"
}

test "silence past the limit is a hang, which is saved before the program is stopped" {
  (state, activity) = each(("R", "spinning"), ("S", "waiting"), ("D", "waiting"))
  with_robot(Script { steps: [:stdout("turning"), :sleep(1h)], ignores_signals: true }, () => {
    process = start_robot("--silence 10s", state)
    _ = tasks.sleep(9.5s)
    expect reports() == [] and Exec.signals == []
    _ = tasks.sleep(2s)
    [first] = reports() else panic("expected one report")
    expect first.starts_with("HANG: silent for over 10s, {activity}")
    expect output_in(first) == ["turning"] and Exec.signals == [:int, :cont]
    expect process.wait_for_exit(1m) == 124
    [last] = reports() else panic("expected one report")
    expect last.starts_with(first) and last.ends_with("* killed by SIGKILL\n")
  })
}

test "a program that keeps talking, or has no limit, never hangs" {
  (options, pause) = each(("--silence 10s", 9s), ("", 1m))
  with_robot(
    Script { steps: [:sleep(pause), :stdout("."), :sleep(pause), :stdout("."), :sleep(pause)] },
    () => {
      expect start_robot(options, "S").wait_for_exit(1h) == 0
      expect reports() == []
    },
  )
}

test "spinning or waiting is judged from the samples since the beat, not since other output" {
  with_robot(Script { steps: repeating("tick", 3) + repeating("battery ok", 9) }, () => {
    process = start_robot("-b 900ms:tick", "S")
    _ = tasks.sleep(3s)
    show_robot_as("R")
    _ = tasks.sleep(800ms)
    show_robot_as("S")
    expect process.wait_for_exit(1m) == 124
    expect headlines() == [`HANG: no "tick" for over 900ms, spinning (busy on the processor)`]
  })
}

test "only a program's conduct in the silence counts, wherever that begins between two samples" {
  sim.set_max_delay(0ms)
  options = each("-b 100ms:tick", "-s 100ms", "-b 300ms:tick")
  conduct = each(Conduct.all)
  cores_before = if conduct is :asleep { 4 } else { 0 }
  freezes_at = 255ms + 30ms * each(0..9)
  with_robot(Script { steps: [:sleep(freezes_at), :stdout("tick\n"), :sleep(1h)] }, () => {
    began = Clock.monotonic()
    _ = start_robot("--startup 2s {options}", "S")
    while reports().is_empty() {
      now = Clock.monotonic() - began
      in_silence = max(now - freezes_at, 0s) * conduct.cpu_percent / 100
      cpu_time = min(now, freezes_at) * cores_before + in_silence
      state = if now > freezes_at { conduct.state } else if cores_before > 0 { "R" } else { "S" }
      show_process(robot_pid, state, cpu_time: cpu_time)
      _ = tasks.sleep(10ms)
    }

    expect headlines()[0].contains(conduct.activity)
  })
}

test "the time to start up lasts for each beat until it comes, and for silence until they all do" {
  (options, cause, hangs_at) = each(
    ("-b 1s:tick", `no "tick" for over 1s`, 5s),
    ("-b 1s:gps", `no "gps" for over 6s`, 6s),
    ("-b 7s:gps", `no "gps" for over 7s`, 7s),
    ("-b 1s:gps -b 1s:tick", `no "tick" for over 1s`, 5s),
    ("-s 1s", "silent for over 1s", 3s),
    ("-s 1s -b 9s:tick", "silent for over 1s", 5s),
    ("-s 1s -b 20s:tick -b 20s:gps", "silent for over 6s", 10s),
    ("-s 7s -b 20s:gps", "silent for over 7s", 11s),
  )
  steps: List<exec.ScriptStep> = [
    :sleep(2s),
    :stdout("loading\n"),
    :sleep(2s),
    :stdout("tick\n"),
    :sleep(1h),
  ]
  with_robot(Script { steps }, () => {
    _ = start_robot("--startup 6s {options}", "S")
    _ = tasks.sleep(hangs_at - 200ms)
    expect reports() == []
    _ = tasks.sleep(800ms)
    expect headlines() == ["HANG: {cause}, waiting (asleep or blocked)"]
  })
}
