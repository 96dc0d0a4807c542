// These tests run the real main on a simulated machine, with a scripted program and simulated time.
// The scripts in test/ use real processes, terminals and signals. They also check the output that's
// passed on, since the simulated machine doesn't keep what's written to `Exec.standard_stream`.
import exec { Script }
import net
import sim
import tasks
import unix { SignalKind }
import server/scenarios {
  CommandResult, HostProcess, main_host, read_file, run_command, start_command, write_file,
}

with scenarios

// The simulated machine gives its first child this number. That one child plays both the keeper and
// the program, so the keeper's own number is made up.
const robot_pid = 4_000_001
const robot_session = 3_000_000

fn started_news() -> exec.ScriptStep {
  :stderr(`{"started":{"pid":` + "{robot_pid}," + `"session":` + "{robot_session}" + "}}\n")
}

fn ended_news(code: Int) -> exec.ScriptStep { :stderr(`{"ended":{"exited":` + "{code}}}\n") }

// Runs `scene` on a machine where the program `robot` follows `script`.
fn with_robot(script: Script, scene: fn()) {
  steps = [started_news()] + script.steps + [ended_news(script.code)]
  with_keeper(Script { ..script, steps, code: 0 }, scene)
}

fn with_keeper(script: Script, scene: fn()) {
  scenarios.run(main, autostart: false, () => {
    Exec.register("/proc/self/exe", script)
    Exec.only_scripts = true
    scene()
  })
}

// The text of each file that the recorder has saved.
fn reports() -> List<Text> {
  paths = main_host().edit_disk(disk => disk.files.keys())
  paths
    .filter(path => path.contains("blackbox-") and path.ends_with(".txt"))
    .filter_map(path => read_file(path))
}

// The lines of output in a report.
fn output_in(text: Str) -> List<Text> {
  text.lines().filter_map(line => if line.get(10) == '|' { copy line[12..] } else { none })
}

test "the program gets its arguments" {
  with_robot(Script { steps: [:stdout("left\n"), :sleep(1s), :stdout("right")] }, () => {
    expect run_command("robot --speed 3") == CommandResult {}
    expect Exec.calls == [["/proc/self/exe", "robot", "--speed", "3"]]
  })
}

test "a program that can't start gets a shell's exit code" {
  (is_missing, exit_code) = each((false, 126), (true, 127))
  news = `{"failed":{"is_missing":` + "{is_missing}" + `,"cause":"it's no good"}}` + "\n"
  with_keeper(Script { steps: [:stderr(news)] }, () => {
    expect run_command("robot")
      == CommandResult { exit_code, stderr: "blackbox: can't run robot: it's no good\n" }
  })
}

test "a crash saves the newest lines, and the final words" {
  with_robot(
    Script { steps: [:stdout("a\nb\n"), :sleep(1s), :stdout("c\nstall"), :sleep(1s)], code: 3 },
    () => {
      result = run_command("--lines 2 robot")
      expect result.exit_code == 3 and result.stderr.contains("CRASH: exited with code 3")
      [text] = reports() else panic("expected one report")
      expect text.starts_with("CRASH: exited with code 3\nCommand: robot\n")
      expect output_in(text) == ["b", "c", "stall"]
    },
  )
}

test "words that come along with the end are added to the newest lines" {
  with_robot(
    Script { steps: [:stdout("a\nb\nc\n"), :sleep(1s), :stdout("d\nstall")], code: 3 },
    () => {
      expect run_command("--lines 2 robot").exit_code == 3
      expect reports().map(text => output_in(text)) == [["b", "c", "d", "stall"]]
    },
  )
}

// The recorder can't tell this from a helper that printed the `bye` lines after the death.
test "nothing that's read after the end pushes out a line, even if the terminal then closes" {
  steps: List<exec.ScriptStep> = [:sleep(1s), :stdout("FINAL\n" + "bye\n".repeat(300))]
  with_robot(Script { steps, code: 1 }, () => {
    expect run_command("robot").exit_code == 1
    expect reports().map(text => output_in(text)) == [["FINAL"] + List.filled(300, "bye")]
  })
}

// The keeper's script goes on with a helper's steps once the program has ended with `code`.
fn with_helper(code: Int, helper: [exec.ScriptStep], scene: fn()) {
  sim.set_max_delay(0ms)
  with_keeper(Script { steps: [started_news(), :sleep(1s), ended_news(code)] + helper }, scene)
}

test "a helper has half a second, and a crash's report has all that it passes on in that time" {
  (code, delay) = (each(0, 1), each(1ms, 250ms, 499ms))
  words = "tick\n".repeat(20) + "FATAL: tick overran"
  with_helper(code, [:sleep(delay), :stdout(words), :sleep(1h)], () => {
    process = start_command(each("", "--omit tick -n 1 ") + "robot")
    _ = tasks.sleep(1499ms)
    expect Exec.signals == []
    expect process.wait_for_exit(10ms) == code
    expect reports().map(text => output_in(text).join("\n")) == List<Text>.filled(code, words)
  })
}

test "the run ends as soon as no helper is left, and the wait doesn't change the time of death" {
  lasts = each(0ms, 100ms, 1h)
  with_helper(1, [:sleep(lasts)], () => {
    expect start_command("robot").wait_for_exit(1s + min(lasts, 500ms) + 5ms) == 1
    expect reports()[0].ends_with(" 1.000 * exited with code 1\n")
  })
}

test "an interruption cuts the helpers' time short, and the report stays" {
  with_helper(1, [:sleep(1h)], () => {
    process = start_command("robot")
    _ = tasks.sleep(1100ms)
    process.signal(:term)
    expect process.wait_for_exit(50ms) == 143 and reports().size == 1
  })
}

test "a clean exit, or a wrapper's code for an interruption, saves nothing" {
  code = each(0, 130, 143)
  with_robot(Script { steps: [:stdout("bye")], code }, () => {
    expect run_command("robot") == CommandResult { exit_code: code }
    expect reports() == []
  })
}

test "a missing folder for reports is found out before the program starts" {
  with_robot(Script {}, () => {
    expect run_command("--reports typo robot")
      == CommandResult { exit_code: 125, stderr: "blackbox: \"typo\": no such file or folder\n" }
    expect Exec.calls == []
  })
}

test "an interruption is passed on, and a program that ignores it is killed, with no report" {
  signal = each(SignalKind.int, :term, :hup, :quit)
  with_robot(Script { steps: [:sleep(1h)], ignores_signals: true }, () => {
    process = start_command("--grace 10s robot")
    _ = tasks.sleep(1s)
    process.signal(signal)
    _ = tasks.sleep(9s)
    expect Exec.signals == [signal, :cont]
    _ = tasks.sleep(10s)
    expect Exec.signals == [signal, :cont, :term, :cont]
    expect process.wait_for_exit(2s) == Int(signal.exit_code())
    expect Exec.signals.last_items(2) == [:kill, :hup] and reports() == []
  })
}

// Makes /proc show the robot in the state with this letter.
fn show_robot_as(state: Str) { show_process(robot_pid, state) }

// Shows one thread of a process in the robot's group and session. Linux shows the whole process's
// memory for each thread that hasn't begun to exit, and shows the main thread's files as the
// process's own.
fn show_process(
  pid: Int,
  state: Str,
  flags: Int = 0,
  wait_status: Int = 0,
  cpu_time: Duration = 0s,
  thread: Int = 0,
  has_memory: Bool = true,
) {
  rest = "{flags} 0 0 0 0 {cpu_time / 10ms}{" 0".repeat(37)} {wait_status}"
  stat = "{pid + thread} (robot) {state} 1 {robot_pid} {robot_session} 0 0 {rest}\n"
  status = if has_memory { "Name:\trobot\nVmRSS:\t2048 kB\n" } else { "Name:\trobot\n" }
  if thread == 0 {
    write_file("/proc/{pid}/stat", stat)
    write_file("/proc/{pid}/status", status)
  }

  write_file("/proc/{pid}/task/{pid + thread}/stat", stat)
  write_file("/proc/{pid}/task/{pid + thread}/status", status)
}

fn start_robot(options: Str, state: Str) -> HostProcess {
  process = start_command("{options} robot")
  _ = tasks.sleep(100ms)
  show_robot_as(state)
  process
}

test "silence past the limit is a hang, which is saved before the program is stopped" {
  (state, activity) = each(("R", "spinning"), ("S", "waiting"), ("D", "waiting"))
  with_robot(Script { steps: [:stdout("turning"), :sleep(1h)], ignores_signals: true }, () => {
    process = start_robot("--silence 10s", state)
    _ = tasks.sleep(9.5s)
    expect reports() == [] and Exec.signals == []
    _ = tasks.sleep(2s)
    [first] = reports() else panic("expected one report")
    expect first.starts_with("HANG: silent for over 10s, {activity}")
    expect output_in(first) == ["turning"] and Exec.signals == [:int, :cont]
    expect process.wait_for_exit(1m) == 124
    [last] = reports() else panic("expected one report")
    expect last.starts_with(first) and last.ends_with("* killed by SIGKILL\n")
  })
}

test "a program that keeps talking, or has no limit, never hangs" {
  (options, pause) = each(("--silence 10s", 9s), ("", 1m))
  with_robot(
    Script { steps: [:sleep(pause), :stdout("."), :sleep(pause), :stdout("."), :sleep(pause)] },
    () => {
      expect start_robot(options, "S").wait_for_exit(1h) == 0
      expect reports() == []
    },
  )
}

test "time spent suspended doesn't count, and the time around it does" {
  with_robot(Script { steps: [:sleep(1h)] }, () => {
    _ = start_robot("--silence 10s", "S")
    _ = tasks.sleep(6s)
    show_robot_as(each("T", "t"))
    _ = tasks.sleep(1m)
    show_robot_as("S")
    _ = tasks.sleep(3.5s)
    expect reports() == []
    _ = tasks.sleep(1.5s)
    expect reports().size == 1
  })
}

test "a suspended helper stops the count, whatever the rest of the program is doing" {
  with_robot(Script { steps: [:sleep(1h)] }, () => {
    _ = start_robot("--silence 2s", each("R", "S", "D"))
    helper = robot_pid + each(-1, 1)
    show_process(helper, "T")
    _ = tasks.sleep(10s)
    expect reports() == []
    show_process(helper, "S")
    _ = tasks.sleep(3s)
    expect reports().size == 1
  })
}

// The simulated machine has no `Exec.standard_stream`, so this gives the next recorder a pipe as
// its standard error, and no output.
fn capture_messages() -> net.Conn {
  :ok(reader, writer) = Exec.pipe() else panic("the simulated machine has pipes")
  Exec.standard_stream.answer_next(:failed(:invalid))
  Exec.standard_stream.answer_next(:ok(writer.into_id()))
  reader
}

fn new_text_in(pipe: net.Conn) -> Text {
  var bytes = List<u8>()
  bytes.reserve(1000)
  _ = Net.read_some(pipe, edit bytes, 1000)
  bytes.utf8_lossy()
}

fn not_watching(pid: Int) -> Text {
  "blackbox: not watching for a hang while process {pid} is suspended\n"
}

test "each pause that outlasts the limit is announced once, by its lowest process" {
  with_robot(Script { steps: [:sleep(1h)] }, () => {
    messages = capture_messages()
    _ = start_robot("--silence 3s", "S")
    for _ in 0..2 {
      // In /proc's listing, the longer number comes first.
      stopped = each<List<Int>>([robot_pid], [10_000_000, 5_000_000])
      for pid in stopped { show_process(pid, "T") }
      _ = tasks.sleep(2.8s)
      expect new_text_in(messages) == ""
      if each(false, true) {
        _ = tasks.sleep(1s)
        expect new_text_in(messages) == not_watching(stopped.min() else panic("one is stopped"))
        _ = tasks.sleep(7s)
      }

      for pid in stopped { show_process(pid, "S") }
      _ = tasks.sleep(600ms)
      expect new_text_in(messages) == ""
    }
  })
}

test "a pause isn't announced if there's no limit" {
  with_robot(Script { steps: [:sleep(10s)] }, () => {
    messages = capture_messages()
    expect start_robot("", "T").wait_for_exit(1m) == 0 and new_text_in(messages) == ""
  })
}

test "a process's memory is counted once, whichever of its threads are left" {
  with_robot(Script { steps: [:sleep(1s)], code: 1 }, () => {
    process = start_robot("", "S")
    survivor = each(0..3)
    for index in 0..3 {
      (state, has_memory) = if index == survivor {
        ("S", true)
      } else {
        each(("S", true), ("S", false), ("Z", false))
      }

      show_process(robot_pid, state, thread: index, has_memory: has_memory)
    }

    expect process.wait_for_exit(1m) == 1
    expect reports()[0].contains("memory 2.0 MiB, 1 process, asleep")
  })
}

// The recorder opens the robot's stat file as it starts it, so that has to be there beforehand.
fn start_dying_robot(options: Str) -> HostProcess {
  show_process(robot_pid, "D", flags: each(0x4, 0x600))  // It's exiting, or dumping core.
  process = start_command("{options} robot")
  _ = tasks.sleep(100ms)
  process
}

test "a program that's slow to die hasn't hung" {
  (code, headline) = each((0, ""), (3, "CRASH: exited with code 3"))
  with_robot(Script { steps: [:sleep(30s)], code }, () => {
    expect start_dying_robot("--silence 1s").wait_for_exit(1m) == code
    expect reports().map(text => copy text.lines()[0]).join("\n") == headline
    expect Exec.signals == []
  })
}

test "a program that never finishes dying still gets a report" {
  with_robot(Script { steps: [:stdout("closing the camera"), :sleep(1h)] }, () => {
    expect start_dying_robot("--silence 1s").wait_for_exit(2m) == 124
    expect reports().map(text => output_in(text)) == [["closing the camera"]]
  })
}

// How Linux shows a process at each stage of a death, and whether that's part of a core dump.
table Stage             | state: Str | flags: Int | wait_status: Int | is_dump: Bool {
  writing_core          | "R"        | 0x600      | 6                | true
  closing_core          | "D"        | 0x604      | 134              | true
  dumped                | "Z"        | 0x604      | 134              | false
  aborting_with_no_core | "R"        | 0x604      | 6                | false
  killed                | "R"        | 0x404      | 9                | false
  exiting               | "D"        | 0x4        | 0                | false
}

fn show_child(offset: Int, stage: Stage) {
  show_process(robot_pid + offset, stage.state, stage.flags, stage.wait_status)
}

test "a child's core dump isn't silence, though the time around it and any other death are" {
  stage = each(Stage.all)
  with_robot(Script { steps: [:sleep(1h)] }, () => {
    _ = start_robot("--silence 4s", "S")
    _ = tasks.sleep(2s)
    show_child(1, stage)
    _ = tasks.sleep(3s)
    expect reports().size == if stage.is_dump { 0 } else { 1 }
    if not stage.is_dump { return }
    show_child(1, :dumped)
    _ = tasks.sleep(1.5s)
    expect reports() == []
    _ = tasks.sleep(1.5s)
    expect reports().size == 1
  })
}

test "core dumps put off a hang by a minute in all, whichever processes make them" {
  (first, second) = each((0, 0), (1, 1), (1, 2), (1, 0))
  with_robot(Script { steps: [:sleep(1h)] }, () => {
    _ = start_robot("--silence 2s", "S")
    show_child(first, :writing_core)
    _ = tasks.sleep(40s)
    show_child(first, :dumped)
    show_child(second, :writing_core)
    _ = tasks.sleep(21s)
    expect reports() == []
    _ = tasks.sleep(2s)
    expect reports().size == 1
  })
}

test "whatever fails, a report is whole or isn't there" {
  long_line = "x".repeat(20_000)
  with_robot(Script { steps: [:stdout("first\n{long_line}\nlast")], code: 3 }, () => {
    simulate(() => { _ = run_command("robot") })
    for text in reports() {
      expect text.starts_with("CRASH: ")
        and text.lines().last()?.get(10) == '*'
        and text.ends_with("\n")
    }
  })
}

test "a report survives the battery being pulled" {
  with_robot(Script { steps: [:stdout("last")], code: 3 }, () => {
    expect run_command("robot").exit_code == 3
    main_host().power_loss()
    expect reports().map(text => output_in(text)) == [["last"]]
  })
}

// The `Last` lines of each report.
fn last_beats() -> List<Text> {
  reports()
    .flat_map(text => text.lines().filter(line => line.starts_with("Last ")).map(line => copy line))
}

test "a time to start up is wrong if there's nothing to watch, or if it's zero" {
  options = each("--startup 5s", "-s 1s --startup 0s")
  with_robot(Script {}, () => {
    result = run_command("{options} robot")
    expect result.exit_code == 2 and result.stderr.contains("--startup") and Exec.calls == []
  })
}

test "a wrong beat starts nothing" {
  options = each("-b tick", "-b 0s:tick", "--beat 1s:", "-b 1s:tick -b 1s:gps -b 2s:tick")
  with_robot(Script {}, () => {
    result = run_command("{options} robot")
    expect result.exit_code == 2 and result.stderr.contains("--beat") and Exec.calls == []
  })
}

test "a crash's report has each beat's last line, be it long gone or among the final words" {
  sim.set_max_delay(0ms)
  steps: List<exec.ScriptStep> = [
    :stdout("tick 1\n"),
    :sleep(1s),
    :stdout("tick 2\n" + "battery ok\n".repeat(300)),
    :sleep(1s),
    :stdout("battery ok\n".repeat(3000) + "scan 7"),
  ]
  with_robot(Script { steps, code: 3 }, () => {
    expect run_command("-b 9s:tick -b 9s:gps -b 9s:scan robot").exit_code == 3
    expect last_beats()
      == [`Last "tick": 1.000 | tick 2`, `Last "gps": never`, `Last "scan": 2.000 | scan 7`]
  })
}

fn headlines() -> List<Text> { reports().map(text => copy text.lines()[0]) }

fn missed(text: Str, limit: Str) -> Text {
  "HANG: no \"{text}\" for over {limit}, waiting (asleep or blocked)"
}

// Prints `line` twice a second, for this many seconds.
fn repeating(line: Str, seconds: Size) -> List<exec.ScriptStep> {
  List.filled<List<exec.ScriptStep>>(seconds * 2, [:sleep(500ms), :stdout("{line}\n")]).flatten()
}

test "a missed beat is a hang, whatever else is printed, and its last line then stays as it was" {
  steps = repeating("tick, scan", 3) + repeating("tick, retry", 3) + repeating("tick, scan 2", 9)
  with_robot(Script { steps, ignores_signals: true }, () => {
    process = start_robot(each("", "-s 1s ") + "-b 1s:tick -b 2s:scan -n 2", "S")
    _ = tasks.sleep(4.8s)
    expect reports() == [] and Exec.signals == []
    _ = tasks.sleep(900ms)
    expect headlines() == [missed("scan", "2s")] and Exec.signals == [:int, :cont]
    declared = last_beats()
    expect declared.map(line => copy line[line.find_or_end('|')..])
      == ["| tick, retry", "| tick, scan"]
    expect process.wait_for_exit(1m) == 124 and last_beats() == declared
    expect output_in(reports()[0]).last() == "tick, scan 2"
  })
}

test "of counts that are over together, the first beat is named, and silence comes last" {
  (options, headline) = each(
    ("-s 1100ms -b 1200ms:b -b 1100ms:a", missed("b", "1.2s")),
    ("-b 9s:b -b 1100ms:a -s 1100ms", missed("a", "1.1s")),
    ("-b 9s:b -s 1100ms", "HANG: silent for over 1.1s, waiting (asleep or blocked)"),
  )
  with_robot(Script { steps: [:sleep(1h)] }, () => {
    expect start_robot(options, "S").wait_for_exit(1m) == 124 and headlines() == [headline]
  })
}

test "spinning or waiting is judged from the samples since the beat, not since other output" {
  with_robot(Script { steps: repeating("tick", 3) + repeating("battery ok", 9) }, () => {
    process = start_robot("-b 900ms:tick", "S")
    _ = tasks.sleep(3s)
    show_robot_as("R")
    _ = tasks.sleep(800ms)
    show_robot_as("S")
    expect process.wait_for_exit(1m) == 124
    expect headlines() == [`HANG: no "tick" for over 900ms, spinning (busy on the processor)`]
  })
}

// What /proc shows of a hung program. A sample can miss each of a loop's short-lived children.
table Conduct       | state: Str | cpu_percent: Int | activity: Str {
  asleep            | "S"        | 0                | "waiting"
  crowded_out       | "R"        | 5                | "spinning"
  starting_children | "S"        | 100              | "spinning"
}

test "only its conduct in the silence counts, wherever that begins between two samples" {
  sim.set_max_delay(0ms)
  options = each("-b 100ms:tick", "-s 100ms", "-b 300ms:tick")
  conduct = each(Conduct.all)
  cores_before = if conduct is :asleep { 4 } else { 0 }
  freezes_at = 255ms + 30ms * each(0..9)
  with_robot(Script { steps: [:sleep(freezes_at), :stdout("tick\n"), :sleep(1h)] }, () => {
    began = Clock.monotonic()
    _ = start_robot("--startup 2s {options}", "S")
    while reports().is_empty() {
      now = Clock.monotonic() - began
      in_silence = max(now - freezes_at, 0s) * conduct.cpu_percent / 100
      cpu_time = min(now, freezes_at) * cores_before + in_silence
      state = if now > freezes_at { conduct.state } else if cores_before > 0 { "R" } else { "S" }
      show_process(robot_pid, state, cpu_time: cpu_time)
      _ = tasks.sleep(10ms)
    }

    expect headlines()[0].contains(conduct.activity)
  })
}

test "a suspension pauses a beat's count, and is announced by the shortest limit" {
  with_robot(Script { steps: [:sleep(1h)] }, () => {
    messages = capture_messages()
    _ = start_robot(each("-b 9s:a -b 3s:b", "-s 9s -b 3s:b"), "S")
    _ = tasks.sleep(2s)
    show_robot_as("T")
    _ = tasks.sleep(2.8s)
    expect new_text_in(messages) == ""
    _ = tasks.sleep(1s)
    expect new_text_in(messages) == not_watching(robot_pid)
    show_robot_as("S")
    _ = tasks.sleep(800ms)
    expect reports() == []
    _ = tasks.sleep(1s)
    expect headlines() == [missed("b", "3s")]
  })
}

test "core dumps put off a missed beat by a minute since it came, whatever else is printed" {
  with_robot(Script { steps: repeating("tick", 10) + repeating("battery ok", 70) }, () => {
    _ = start_robot("-b 2s:tick", "S")
    show_child(1, :writing_core)
    _ = tasks.sleep(71s)
    expect reports() == []
    _ = tasks.sleep(2s)
    expect reports().size == 1
  })
}

test "a slow death puts off a missed beat by a minute" {
  with_robot(Script { steps: repeating("closing", 70) }, () => {
    _ = start_dying_robot("-b 1s:tick")
    _ = tasks.sleep(60s)
    expect reports() == []
    _ = tasks.sleep(2s)
    expect reports().size == 1
  })
}

test "a beat that has arrived in time isn't missed for being behind other output" {
  // With one of these limits, the burst comes while the recorder is busy with a sample.
  limit = 500ms + 5ms * each(0..20)
  burst = "battery ok\n".repeat(10_000) + "tick\n"
  with_robot(Script { steps: [:sleep(limit - 3ms), :stdout(burst), :sleep(400ms)] }, () => {
    expect start_robot("-b {limit}:tick", "S").wait_for_exit(1m) == 0
  })
}

test "the time to start up lasts for each beat until it comes, and for silence until they all do" {
  (options, cause, hangs_at) = each(
    ("-b 1s:tick", `no "tick" for over 1s`, 5s),
    ("-b 1s:gps", `no "gps" for over 6s`, 6s),
    ("-b 7s:gps", `no "gps" for over 7s`, 7s),
    ("-b 1s:gps -b 1s:tick", `no "tick" for over 1s`, 5s),
    ("-s 1s", "silent for over 1s", 3s),
    ("-s 1s -b 9s:tick", "silent for over 1s", 5s),
    ("-s 1s -b 20s:tick -b 20s:gps", "silent for over 6s", 10s),
    ("-s 7s -b 20s:gps", "silent for over 7s", 11s),
  )
  steps: List<exec.ScriptStep> = [
    :sleep(2s),
    :stdout("loading\n"),
    :sleep(2s),
    :stdout("tick\n"),
    :sleep(1h),
  ]
  with_robot(Script { steps }, () => {
    _ = start_robot("--startup 6s {options}", "S")
    _ = tasks.sleep(hangs_at - 200ms)
    expect reports() == []
    _ = tasks.sleep(800ms)
    expect headlines() == ["HANG: {cause}, waiting (asleep or blocked)"]
  })
}

test "a wrong text to omit starts nothing" {
  options = each("--omit=", "--omit tick --omit " + "x".repeat(201), "--omit a\u{7f}")
  with_robot(Script {}, () => {
    result = run_command("{options} robot")
    expect result.exit_code == 2 and result.stderr.contains("--omit") and Exec.calls == []
  })
}

// The lines of a report between `Started:` and the timeline.
fn summary_in(text: Str) -> List<Text> {
  text.cut_text("\n\n").0.lines()[4..].map(line => copy line)
}

test "the count of omitted lines comes after the last beats, even if it's 0" {
  (options, summary) = each<(Text, List<Text>)>(
    ("", []),
    ("--omit gps", ["Omitted lines: 0"]),
    ("--omit tick -b 9s:gps", [`Last "gps": never`, "Omitted lines: 2"]),
  )
  with_robot(
    Script { steps: repeating("tick", 6) + [:stdout("lost"), :sleep(1s)], code: 3 },
    () => {
      expect run_command("{options} robot").exit_code == 3
      expect reports().map(text => summary_in(text)) == [summary]
    },
  )
}

test "a hang's report has the ten routine lines before it and before the death, and counts the rest" {
  (later, omitted) = each((2, 4), (12, 6))
  steps = repeating("tick", 2)
    + [:stdout("tick 1\n".repeat(10) + "replanning\n"), :sleep(3s)]
    + [:stdout("tick 2\n".repeat(later) + "parking\n"), :sleep(1h)]
  with_robot(Script { steps, ignores_signals: true }, () => {
    process = start_robot("-s 1s --omit tick -n 1", "S")
    _ = tasks.sleep(4s)
    expect reports().map(text => summary_in(text)) == [["Omitted lines: 4"]]
    expect process.wait_for_exit(1m) == 124
    [text] = reports() else panic("expected one report")
    expect summary_in(text) == ["Omitted lines: {omitted}"] and not text.contains("dropped")
    expect output_in(text)
      == List<Text>.filled(10, "tick 1")
        + ["replanning"]
        + List<Text>.filled(min(later, 10), "tick 2")
        + ["parking"]
  })
}

test "routine final words are in the report of a crash or a hang" {
  (pause, code) = each((500ms, 3), (1h, 124))
  steps = repeating("tick", 7) + [:stdout("tick overflow" + each("", "\n")), :sleep(pause)]
  with_robot(Script { steps, code: 3 }, () => {
    expect start_robot("-s 1s --omit tick", "S").wait_for_exit(1m) == code
    [text] = reports() else panic("expected one report")
    expect summary_in(text) == ["Omitted lines: 5"]
    expect output_in(text) == List<Text>.filled(9, "tick") + ["tick overflow"]
  })
}

// The output and the events of the one report, each with its time.
fn timeline() -> List<(Duration, Text)> {
  [text] = reports() else panic("expected one report")
  text.lines().filter(line => line.get(10) is some('|' | '*')).map(line => {
    ms = line[..9].trim().replace(".", "").to_int() else panic("a row begins with its time")
    (1ms * ms, copy line[10..])
  })
}

table Word | text: Text {
  scan     | "scan"
  tick     | "tick"
  newline  | "\n"
  lines    | "scan\nscan\n"
}

table Gap | length: Duration {
  tiny    | 1ms
  short   | 9ms
  long    | 21ms
  longest | 60ms
}

data Write { gap: Gap, words: List<Word> }

// They all fit in a helper's half second.
type Writes = List<Write> where it.size <= 8

fn Write.text(self) -> Text { @words.map(word => word.text).join("") }

fn steps_of(writes: [Write]) -> List<exec.ScriptStep> {
  var steps = List<exec.ScriptStep>()
  for write in writes {
    steps.append([:sleep(write.gap.length), :stdout(write.text())])
  }

  steps
}

// A row for each line, with the time of its last byte.
fn rows_of(writes: [Write], from: Duration) -> List<(Duration, Text)> {
  var rows = List<(Duration, Text)>(), now = from, is_mid_line = false
  for write in writes {
    now += write.gap.length
    for c in write.text().chars {
      if not is_mid_line { rows.push((now, "| ")) }
      is_mid_line = c != '\n'
      edit row = rows[rows.size - 1]
      row.0 = now
      if is_mid_line { row.1.push_char(c) }
    }
  }

  rows
}

fn expect_on_time(rows: [(Duration, Text)], expected: [(Duration, Text)]) {
  expect rows.map(row => row.1) == expected.map(row => row.1)
  for index, row in rows { expect (row.0 - expected[index].0).abs() <= 20ms }
}

test "after the death, each line has the time of its last byte" (writes: Writes) {
  sim.set_max_delay(0ms)
  (is_hang, omits) = (each(false, true), each(false, true))
  options = (if is_hang { "-s 1s" } else { "-s 9s" }) + if omits { " --omit tick" } else { "" }
  steps = [started_news(), :sleep(2s), ended_news(1)] + steps_of(writes) + [:sleep(1h)]
  with_keeper(Script { steps, ignores_signals: true }, () => {
    expect start_robot(options, "S").wait_for_exit(1m) == if is_hang { 124 } else { 1 }
    expect_on_time(
      timeline().filter(row => row.1.starts_with("|")),
      rows_of(writes, 2s).filter(row => not (is_hang and omits and row.1.contains("tick"))),
    )
  })
}

test "a crash has the time of the death, after what was unread and before the rest" (
  writes: Writes,
) {
  sim.set_max_delay(0ms)
  unread = "tick\n".repeat(each(0, 1, 5000))
  steps = [started_news(), :sleep(1s), :stdout(unread), ended_news(1)] + steps_of(writes)
  with_keeper(Script { steps: steps + [:sleep(1h)] }, () => {
    expect run_command(each("", "--omit tick ") + "robot").exit_code == 1
    until_death = unread.lines().map(line => (1s, "| {line}")) + [(1s, "* exited with code 1")]
    rows = timeline()
    expect rows.first_items(until_death.size) == until_death
    expect_on_time(rows[until_death.size..], rows_of(writes, 1s))
  })
}

test "the time that a program takes to dump its core or to exit doesn't make the crash later" {
  sim.set_max_delay(0ms)
  with_robot(Script { steps: [:sleep(3s)], code: 134 }, () => {
    expect start_dying_robot("").wait_for_exit(1m) == 134
    [(at, _)] = timeline() else panic("expected just the crash")
    expect at <= 250ms
  })
}

test "a slow death is found by the next sample or output, and a false one is forgotten" {
  sim.set_max_delay(0ms)
  writes = List.filled(each(0, 1, 8), Write { gap: each(Gap.all), words: [:lines, :tick] })
  dies_at = each(1010ms, 1240ms)
  steps: List<exec.ScriptStep> = [:sleep(dies_at)]
  with_robot(Script { steps: steps + steps_of(writes) + [:sleep(2s)], code: 134 }, () => {
    show_process(robot_pid, "R", flags: each(0, 0x4))
    process = start_command("robot")
    _ = tasks.sleep(400ms)
    show_robot_as("R")
    _ = tasks.sleep(dies_at - 400ms)
    show_child(0, :writing_core)
    expect process.wait_for_exit(1m) == 134

    rows = timeline()
    expect_on_time(rows.filter(row => row.1.starts_with("|")), rows_of(writes, dies_at))
    crash = rows.first_where(row => row.1.starts_with("*")) else panic("expected a crash")
    expect dies_at <= crash.0 <= dies_at + 250ms and rows.map(row => row.0).is_sorted()
  })
}
