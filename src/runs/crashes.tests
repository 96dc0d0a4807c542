// How the program's own end is judged, and what a crash's report has.
import exec { Script }
import tasks
import server/scenarios { CommandResult, main_host, run_command, start_command }
import ../main { robot_pid, start_robot, with_helper, with_robot }
import ./proc { show_process }
import ./results { output_in, reports }

with scenarios

test "a crash saves the newest lines, and the final words" {
  with_robot(
    Script { steps: [:stdout("a\nb\n"), :sleep(1s), :stdout("c\nstall"), :sleep(1s)], code: 3 },
    () => {
      result = run_command("--lines 2 robot")
      expect result.exit_code == 3 and result.stderr.contains("CRASH: exited with code 3")
      [text] = reports() else panic("expected one report")
      expect text.starts_with("CRASH: exited with code 3\nCommand: robot\n")
      expect output_in(text) == ["b", "c", "stall"]
    },
  )
}

test "words that come along with the end are added to the newest lines" {
  with_robot(
    Script { steps: [:stdout("a\nb\nc\n"), :sleep(1s), :stdout("d\nstall")], code: 3 },
    () => {
      expect run_command("--lines 2 robot").exit_code == 3
      expect reports().map(text => output_in(text)) == [["b", "c", "d", "stall"]]
    },
  )
}

// The recorder can't tell this from a helper that printed the `bye` lines after the death.
test "nothing that's read after the end pushes out a line, even if the terminal then closes" {
  steps: List<exec.ScriptStep> = [:sleep(1s), :stdout("FINAL\n" + "bye\n".repeat(300))]
  with_robot(Script { steps, code: 1 }, () => {
    expect run_command("robot").exit_code == 1
    expect reports().map(text => output_in(text)) == [["FINAL"] + List.filled(300, "bye")]
  })
}

test "a clean exit, or a wrapper's code for an interruption, saves nothing" {
  code = each(0, 130, 143)
  with_robot(Script { steps: [:stdout("bye")], code }, () => {
    expect run_command("robot") == CommandResult { exit_code: code }
    expect reports() == []
  })
}

test "a helper has half a second, and a crash's report has all that it passes on in that time" {
  (code, delay) = (each(0, 1), each(1ms, 250ms, 499ms))
  words = "tick\n".repeat(20) + "FATAL: tick overran"
  with_helper(code, [:sleep(delay), :stdout(words), :sleep(1h)], () => {
    process = start_command(each("", "--omit tick -n 1 ") + "robot")
    _ = tasks.sleep(1499ms)
    expect Exec.signals == []
    expect process.wait_for_exit(10ms) == code
    expect reports().map(text => output_in(text).join("\n")) == List<Text>.filled(code, words)
  })
}

test "the run ends as soon as no helper is left, and the wait doesn't change the time of death" {
  lasts = each(0ms, 100ms, 1h)
  with_helper(1, [:sleep(lasts)], () => {
    expect start_command("robot").wait_for_exit(1s + min(lasts, 500ms) + 5ms) == 1
    expect reports()[0].ends_with(" 1.000 * exited with code 1\n")
  })
}

test "a process's memory is counted once, whichever of its threads are left" {
  with_robot(Script { steps: [:sleep(1s)], code: 1 }, () => {
    process = start_robot("", "S")
    survivor = each(0..3)
    for index in 0..3 {
      (state, has_memory) = if index == survivor {
        ("S", true)
      } else {
        each(("S", true), ("S", false), ("Z", false))
      }

      show_process(robot_pid, state, thread: index, has_memory: has_memory)
    }

    expect process.wait_for_exit(1m) == 1
    expect reports()[0].contains("memory 2.0 MiB, 1 process, asleep")
  })
}

test "whatever fails, a report is whole or isn't there" {
  long_line = "x".repeat(20_000)
  with_robot(Script { steps: [:stdout("first\n{long_line}\nlast")], code: 3 }, () => {
    simulate(() => { _ = run_command("robot") })
    for text in reports() {
      expect text.starts_with("CRASH: ")
        and text.lines().last()?.get(10) == '*'
        and text.ends_with("\n")
    }
  })
}

test "a report survives the battery being pulled" {
  with_robot(Script { steps: [:stdout("last")], code: 3 }, () => {
    expect run_command("robot").exit_code == 3
    main_host().power_loss()
    expect reports().map(text => output_in(text)) == [["last"]]
  })
}
