// Which routine lines a report has, and how it counts the rest.
import exec { Script }
import tasks
import server/scenarios { run_command }
import ../main { repeating, start_robot, with_robot }
import ./results { output_in, reports }

with scenarios

// The lines of a report between `Started:` and the timeline.
fn summary_in(text: Str) -> List<Text> {
  text.cut_text("\n\n").0.lines()[4..].map(line => copy line)
}

test "the count of omitted lines comes after the last beats, even if it's 0" {
  (options, summary) = each<(Text, List<Text>)>(
    ("", []),
    ("--omit gps", ["Omitted lines: 0"]),
    ("--omit tick -b 9s:gps", [`Last "gps": never`, "Omitted lines: 2"]),
  )
  with_robot(
    Script { steps: repeating("tick", 6) + [:stdout("lost"), :sleep(1s)], code: 3 },
    () => {
      expect run_command("{options} robot").exit_code == 3
      expect reports().map(text => summary_in(text)) == [summary]
    },
  )
}

test "a hang's report has the ten routine lines before it and before the death, and counts the rest" {
  (later, omitted) = each((2, 4), (12, 6))
  steps = repeating("tick", 2)
    + [:stdout("tick 1\n".repeat(10) + "replanning\n"), :sleep(3s)]
    + [:stdout("tick 2\n".repeat(later) + "parking\n"), :sleep(1h)]
  with_robot(Script { steps, ignores_signals: true }, () => {
    process = start_robot("-s 1s --omit tick -n 1", "S")
    _ = tasks.sleep(4s)
    expect reports().map(text => summary_in(text)) == [["Omitted lines: 4"]]
    expect process.wait_for_exit(1m) == 124
    [text] = reports() else panic("expected one report")
    expect summary_in(text) == ["Omitted lines: {omitted}"] and not text.contains("dropped")
    expect output_in(text)
      == List<Text>.filled(10, "tick 1")
        + ["replanning"]
        + List<Text>.filled(min(later, 10), "tick 2")
        + ["parking"]
  })
}

test "routine final words are in the report of a crash or a hang" {
  (pause, code) = each((500ms, 3), (1h, 124))
  steps = repeating("tick", 7) + [:stdout("tick overflow" + each("", "\n")), :sleep(pause)]
  with_robot(Script { steps, code: 3 }, () => {
    expect start_robot("-s 1s --omit tick", "S").wait_for_exit(1m) == code
    [text] = reports() else panic("expected one report")
    expect summary_in(text) == ["Omitted lines: 5"]
    expect output_in(text) == List<Text>.filled(9, "tick") + ["tick overflow"]
  })
}
