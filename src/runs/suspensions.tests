// Time spent suspended counts toward no hang, and a long pause is announced.
import exec { Script }
import net
import tasks
import server/scenarios
import ../main { robot_pid, start_robot, with_robot }
import ./proc { show_process, show_robot_as }
import ./results { headlines, missed, reports }

with scenarios

// The simulated machine has no `Exec.standard_stream`, so this gives the next recorder a pipe as
// its standard error, and no output.
fn capture_messages() -> net.Conn {
  :ok(reader, writer) = Exec.pipe() else panic("the simulated machine has pipes")
  Exec.standard_stream.answer_next(:failed(:invalid))
  Exec.standard_stream.answer_next(:ok(writer.into_id()))
  reader
}

fn new_text_in(pipe: net.Conn) -> Text {
  var bytes = List<u8>()
  bytes.reserve(1000)
  _ = Net.read_some(pipe, edit bytes, 1000)
  bytes.utf8_lossy()
}

fn not_watching(pid: Int) -> Text {
  "blackbox: not watching for a hang while process {pid} is suspended\n"
}

test "time spent suspended doesn't count, and the time around it does" {
  with_robot(Script { steps: [:sleep(1h)] }, () => {
    _ = start_robot("--silence 10s", "S")
    _ = tasks.sleep(6s)
    show_robot_as(each("T", "t"))
    _ = tasks.sleep(1m)
    show_robot_as("S")
    _ = tasks.sleep(3.5s)
    expect reports() == []
    _ = tasks.sleep(1.5s)
    expect reports().size == 1
  })
}

test "a suspended helper stops the count, whatever the rest of the program is doing" {
  with_robot(Script { steps: [:sleep(1h)] }, () => {
    _ = start_robot("--silence 2s", each("R", "S", "D"))
    helper = robot_pid + each(-1, 1)
    show_process(helper, "T")
    _ = tasks.sleep(10s)
    expect reports() == []
    show_process(helper, "S")
    _ = tasks.sleep(3s)
    expect reports().size == 1
  })
}

test "each pause that outlasts the limit is announced once, by its lowest process" {
  with_robot(Script { steps: [:sleep(1h)] }, () => {
    messages = capture_messages()
    _ = start_robot("--silence 3s", "S")
    for _ in 0..2 {
      // In /proc's listing, the longer number comes first.
      stopped = each<List<Int>>([robot_pid], [10_000_000, 5_000_000])
      for pid in stopped { show_process(pid, "T") }
      _ = tasks.sleep(2.8s)
      expect new_text_in(messages) == ""
      if each(false, true) {
        _ = tasks.sleep(1s)
        expect new_text_in(messages) == not_watching(stopped.min() else panic("one is stopped"))
        _ = tasks.sleep(7s)
      }

      for pid in stopped { show_process(pid, "S") }
      _ = tasks.sleep(600ms)
      expect new_text_in(messages) == ""
    }
  })
}

test "a pause isn't announced if there's no limit" {
  with_robot(Script { steps: [:sleep(10s)] }, () => {
    messages = capture_messages()
    expect start_robot("", "T").wait_for_exit(1m) == 0 and new_text_in(messages) == ""
  })
}

test "a suspension pauses a beat's count, and is announced by the shortest limit" {
  with_robot(Script { steps: [:sleep(1h)] }, () => {
    messages = capture_messages()
    _ = start_robot(each("-b 9s:a -b 3s:b", "-s 9s -b 3s:b"), "S")
    _ = tasks.sleep(2s)
    show_robot_as("T")
    _ = tasks.sleep(2.8s)
    expect new_text_in(messages) == ""
    _ = tasks.sleep(1s)
    expect new_text_in(messages) == not_watching(robot_pid)
    show_robot_as("S")
    _ = tasks.sleep(800ms)
    expect reports() == []
    _ = tasks.sleep(1s)
    expect headlines() == [missed("b", "3s")]
  })
}
