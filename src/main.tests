// The tests in runs/ run the real main on a simulated machine, with a scripted program and
// simulated time. This file has the helpers that start it, runs/proc.tests sets what /proc shows,
// and runs/results.tests reads the reports.
//
// The scripts in test/ use real processes, terminals and signals. They also check the output that's
// passed on, since the simulated machine doesn't keep what's written to `Exec.standard_stream`.
import exec { Script }
import sim
import tasks
import server/scenarios { HostProcess, start_command }
import ./runs/proc { show_robot_as }

with scenarios

// The simulated machine gives its first child this number. That one child plays both the keeper and
// the program, so the keeper's own number is made up.
pub const robot_pid = 4_000_001
pub const robot_session = 3_000_000

pub fn started_news() -> exec.ScriptStep {
  :stderr(`{"started":{"pid":` + "{robot_pid}," + `"session":` + "{robot_session}" + "}}\n")
}

pub fn ended_news(code: Int) -> exec.ScriptStep { :stderr(`{"ended":{"exited":` + "{code}}}\n") }

// Runs `scene` on a machine where the program `robot` follows `script`.
pub fn with_robot(script: Script, scene: fn()) {
  steps = [started_news()] + script.steps + [ended_news(script.code)]
  with_keeper(Script { ..script, steps, code: 0 }, scene)
}

pub fn with_keeper(script: Script, scene: fn()) {
  scenarios.run(main, autostart: false, () => {
    Exec.register("/proc/self/exe", script)
    Exec.only_scripts = true
    scene()
  })
}

// The keeper's script goes on with a helper's steps once the program has ended with `code`.
pub fn with_helper(code: Int, helper: [exec.ScriptStep], scene: fn()) {
  sim.set_max_delay(0ms)
  with_keeper(Script { steps: [started_news(), :sleep(1s), ended_news(code)] + helper }, scene)
}

pub fn start_robot(options: Str, state: Str) -> HostProcess {
  process = start_command("{options} robot")
  _ = tasks.sleep(100ms)
  show_robot_as(state)
  process
}

// Prints `line` twice a second, for this many seconds.
pub fn repeating(line: Str, seconds: Size) -> List<exec.ScriptStep> {
  List.filled<List<exec.ScriptStep>>(seconds * 2, [:sleep(500ms), :stdout("{line}\n")]).flatten()
}
