// An interruption ends the run, and is never called a crash.
import exec { Script }
import tasks
import unix { SignalKind }
import server/scenarios { start_command }
import ../main { with_helper, with_robot }
import ./results { reports }

with scenarios

test "an interruption is passed on, and a program that ignores it is killed, with no report" {
  signal = each(SignalKind.int, :term, :hup, :quit)
  with_robot(Script { steps: [:sleep(1h)], ignores_signals: true }, () => {
    process = start_command("--grace 10s robot")
    _ = tasks.sleep(1s)
    process.signal(signal)
    _ = tasks.sleep(9s)
    expect Exec.signals == [signal, :cont]
    _ = tasks.sleep(10s)
    expect Exec.signals == [signal, :cont, :term, :cont]
    expect process.wait_for_exit(2s) == Int(signal.exit_code())
    expect Exec.signals.last_items(2) == [:kill, :hup] and reports() == []
  })
}

test "an interruption cuts the helpers' time short, and the report stays" {
  with_helper(1, [:sleep(1h)], () => {
    process = start_command("robot")
    _ = tasks.sleep(1100ms)
    process.signal(:term)
    expect process.wait_for_exit(50ms) == 143 and reports().size == 1
  })
}
