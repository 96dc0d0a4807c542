// Options, and starting the program.
import exec { Script }
import server/scenarios { CommandResult, run_command }
import ../main { with_keeper, with_robot }

with scenarios

test "the program gets its arguments" {
  with_robot(Script { steps: [:stdout("left\n"), :sleep(1s), :stdout("right")] }, () => {
    expect run_command("robot --speed 3") == CommandResult {}
    expect Exec.calls == [["/proc/self/exe", "robot", "--speed", "3"]]
  })
}

test "a program that can't start gets a shell's exit code" {
  (is_missing, exit_code) = each((false, 126), (true, 127))
  news = `{"failed":{"is_missing":` + "{is_missing}" + `,"cause":"it's no good"}}` + "\n"
  with_keeper(Script { steps: [:stderr(news)] }, () => {
    expect run_command("robot")
      == CommandResult { exit_code, stderr: "blackbox: can't run robot: it's no good\n" }
  })
}

test "a missing folder for reports is found out before the program starts" {
  with_robot(Script {}, () => {
    expect run_command("--reports typo robot")
      == CommandResult { exit_code: 125, stderr: "blackbox: \"typo\": no such file or folder\n" }
    expect Exec.calls == []
  })
}

test "a time to start up is wrong if there's nothing to watch, or if it's zero" {
  options = each("--startup 5s", "-s 1s --startup 0s")
  with_robot(Script {}, () => {
    result = run_command("{options} robot")
    expect result.exit_code == 2 and result.stderr.contains("--startup") and Exec.calls == []
  })
}

test "a wrong beat starts nothing" {
  options = each("-b tick", "-b 0s:tick", "--beat 1s:", "-b 1s:tick -b 1s:gps -b 2s:tick")
  with_robot(Script {}, () => {
    result = run_command("{options} robot")
    expect result.exit_code == 2 and result.stderr.contains("--beat") and Exec.calls == []
  })
}

test "a wrong text to omit starts nothing" {
  options = each("--omit=", "--omit tick --omit " + "x".repeat(201), "--omit a\u{7f}")
  with_robot(Script {}, () => {
    result = run_command("{options} robot")
    expect result.exit_code == 2 and result.stderr.contains("--omit") and Exec.calls == []
  })
}
