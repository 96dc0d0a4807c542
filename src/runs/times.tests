// The times in a timeline, around the program's death.
import exec { Script }
import sim
import tasks
import server/scenarios { run_command, start_command }
import ../main { ended_news, robot_pid, start_robot, started_news, with_keeper, with_robot }
import ./proc { show_child, show_process, show_robot_as, start_dying_robot }
import ./results { reports }

with scenarios

// The output and the events of the one report, each with its time.
fn timeline() -> List<(Duration, Text)> {
  [text] = reports() else panic("expected one report")
  text.lines().filter(line => line.get(10) is some('|' | '*')).map(line => {
    ms = line[..9].trim().replace(".", "").to_int() else panic("a row begins with its time")
    (1ms * ms, copy line[10..])
  })
}

table Word | text: Text {
  scan     | "scan"
  tick     | "tick"
  newline  | "\n"
  lines    | "scan\nscan\n"
}

table Gap | length: Duration {
  tiny    | 1ms
  short   | 9ms
  long    | 21ms
  longest | 60ms
}

data Write { gap: Gap, words: List<Word> }

// They all fit in a helper's half second.
type Writes = List<Write> where it.size <= 8

fn Write.text(self) -> Text { @words.map(word => word.text).join("") }

fn steps_of(writes: [Write]) -> List<exec.ScriptStep> {
  var steps = List<exec.ScriptStep>()
  for write in writes {
    steps.append([:sleep(write.gap.length), :stdout(write.text())])
  }

  steps
}

// A row for each line, with the time of its last byte.
fn rows_of(writes: [Write], from: Duration) -> List<(Duration, Text)> {
  var rows = List<(Duration, Text)>(), now = from, is_mid_line = false
  for write in writes {
    now += write.gap.length
    for c in write.text().chars {
      if not is_mid_line { rows.push((now, "| ")) }
      is_mid_line = c != '\n'
      edit row = rows[rows.size - 1]
      row.0 = now
      if is_mid_line { row.1.push_char(c) }
    }
  }

  rows
}

fn expect_on_time(rows: [(Duration, Text)], expected: [(Duration, Text)]) {
  expect rows.map(row => row.1) == expected.map(row => row.1)
  for index, row in rows { expect (row.0 - expected[index].0).abs() <= 20ms }
}

test "after the death, each line has the time of its last byte" (writes: Writes) {
  sim.set_max_delay(0ms)
  (is_hang, omits) = (each(false, true), each(false, true))
  options = (if is_hang { "-s 1s" } else { "-s 9s" }) + if omits { " --omit tick" } else { "" }
  steps = [started_news(), :sleep(2s), ended_news(1)] + steps_of(writes) + [:sleep(1h)]
  with_keeper(Script { steps, ignores_signals: true }, () => {
    expect start_robot(options, "S").wait_for_exit(1m) == if is_hang { 124 } else { 1 }
    expect_on_time(
      timeline().filter(row => row.1.starts_with("|")),
      rows_of(writes, 2s).filter(row => not (is_hang and omits and row.1.contains("tick"))),
    )
  })
}

test "a crash has the time of the death, after what was unread and before the rest" (
  writes: Writes,
) {
  sim.set_max_delay(0ms)
  unread = "tick\n".repeat(each(0, 1, 5000))
  steps = [started_news(), :sleep(1s), :stdout(unread), ended_news(1)] + steps_of(writes)
  with_keeper(Script { steps: steps + [:sleep(1h)] }, () => {
    expect run_command(each("", "--omit tick ") + "robot").exit_code == 1
    until_death = unread.lines().map(line => (1s, "| {line}")) + [(1s, "* exited with code 1")]
    rows = timeline()
    expect rows.first_items(until_death.size) == until_death
    expect_on_time(rows[until_death.size..], rows_of(writes, 1s))
  })
}

test "the time that a program takes to dump its core or to exit doesn't make the crash later" {
  sim.set_max_delay(0ms)
  with_robot(Script { steps: [:sleep(3s)], code: 134 }, () => {
    expect start_dying_robot("").wait_for_exit(1m) == 134
    [(at, _)] = timeline() else panic("expected just the crash")
    expect at <= 250ms
  })
}

test "a slow death is found by the next sample or output, and a false one is forgotten" {
  sim.set_max_delay(0ms)
  writes = List.filled(each(0, 1, 8), Write { gap: each(Gap.all), words: [:lines, :tick] })
  dies_at = each(1010ms, 1240ms)
  steps: List<exec.ScriptStep> = [:sleep(dies_at)]
  with_robot(Script { steps: steps + steps_of(writes) + [:sleep(2s)], code: 134 }, () => {
    show_process(robot_pid, "R", flags: each(0, 0x4))
    process = start_command("robot")
    _ = tasks.sleep(400ms)
    show_robot_as("R")
    _ = tasks.sleep(dies_at - 400ms)
    show_child(0, :writing_core)
    expect process.wait_for_exit(1m) == 134

    rows = timeline()
    expect_on_time(rows.filter(row => row.1.starts_with("|")), rows_of(writes, dies_at))
    crash = rows.first_where(row => row.1.starts_with("*")) else panic("expected a crash")
    expect dies_at <= crash.0 <= dies_at + 250ms and rows.map(row => row.0).is_sorted()
  })
}
