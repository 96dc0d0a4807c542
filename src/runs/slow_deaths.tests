// Core dumps and other slow deaths put a hang off, though only for a minute.
import exec { Script }
import tasks
import server/scenarios
import ../main { repeating, start_robot, with_robot }
import ./proc { Stage, show_child, start_dying_robot }
import ./results { output_in, reports }

with scenarios

test "a program that's slow to die hasn't hung" {
  (code, headline) = each((0, ""), (3, "CRASH: exited with code 3"))
  with_robot(Script { steps: [:sleep(30s)], code }, () => {
    expect start_dying_robot("--silence 1s").wait_for_exit(1m) == code
    expect reports().map(text => copy text.lines()[0]).join("\n") == headline
    expect Exec.signals == []
  })
}

test "a program that never finishes dying still gets a report" {
  with_robot(Script { steps: [:stdout("closing the camera"), :sleep(1h)] }, () => {
    expect start_dying_robot("--silence 1s").wait_for_exit(2m) == 124
    expect reports().map(text => output_in(text)) == [["closing the camera"]]
  })
}

test "a child's core dump isn't silence, though the time around it and any other death are" {
  stage = each(Stage.all)
  with_robot(Script { steps: [:sleep(1h)] }, () => {
    _ = start_robot("--silence 4s", "S")
    _ = tasks.sleep(2s)
    show_child(1, stage)
    _ = tasks.sleep(3s)
    expect reports().size == if stage.is_dump { 0 } else { 1 }
    if not stage.is_dump { return }
    show_child(1, :dumped)
    _ = tasks.sleep(1.5s)
    expect reports() == []
    _ = tasks.sleep(1.5s)
    expect reports().size == 1
  })
}

test "core dumps put off a hang by a minute in all, whichever processes make them" {
  (first, second) = each((0, 0), (1, 1), (1, 2), (1, 0))
  with_robot(Script { steps: [:sleep(1h)] }, () => {
    _ = start_robot("--silence 2s", "S")
    show_child(first, :writing_core)
    _ = tasks.sleep(40s)
    show_child(first, :dumped)
    show_child(second, :writing_core)
    _ = tasks.sleep(21s)
    expect reports() == []
    _ = tasks.sleep(2s)
    expect reports().size == 1
  })
}

test "core dumps put off a missed beat by a minute since it came, whatever else is printed" {
  with_robot(Script { steps: repeating("tick", 10) + repeating("battery ok", 70) }, () => {
    _ = start_robot("-b 2s:tick", "S")
    show_child(1, :writing_core)
    _ = tasks.sleep(71s)
    expect reports() == []
    _ = tasks.sleep(2s)
    expect reports().size == 1
  })
}

test "a slow death puts off a missed beat by a minute" {
  with_robot(Script { steps: repeating("closing", 70) }, () => {
    _ = start_dying_robot("-b 1s:tick")
    _ = tasks.sleep(60s)
    expect reports() == []
    _ = tasks.sleep(2s)
    expect reports().size == 1
  })
}
