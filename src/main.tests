// These tests run the real main on a simulated machine, with a scripted program and simulated time.
// The scripts in test/ use real processes, terminals and signals. They also check the output that's
// passed on, since the simulated machine doesn't keep what's written to `Exec.standard_stream`.
import exec { Script }
import server/scenarios { CommandResult, run_command }

with scenarios

// Runs `scene` on a machine where the program `robot` follows `script`.
fn with_robot(script: Script, scene: fn()) {
  scenarios.run(main, autostart: false, () => {
    Exec.register("robot", script)
    Exec.only_scripts = true
    scene()
  })
}

test "the program gets its arguments" {
  with_robot(Script { steps: [:stdout("left\n"), :sleep(1s), :stderr("right")] }, () => {
    expect run_command("robot --speed 3") == CommandResult {}
    expect Exec.calls == [["robot", "--speed", "3"]]
  })
}

test "a program that can't start gets a shell's exit code" {
  with_robot(Script { runnable: false }, () => {
    expect run_command("robot").exit_code == 126
    expect run_command("typo") == CommandResult {
      exit_code: 127,
      stderr: "blackbox: can't run typo: no such file or folder\n",
    }
  })
}
