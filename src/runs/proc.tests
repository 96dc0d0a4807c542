// Helpers that set what the simulated machine's /proc shows.
import tasks
import server/scenarios { HostProcess, start_command, write_file }
import ../main { robot_pid, robot_session }

// Shows one thread of a process in the robot's group and session. Linux shows the whole process's
// memory for each thread that hasn't begun to exit, and shows the main thread's files as the
// process's own.
pub fn show_process(
  pid: Int,
  state: Str,
  flags: Int = 0,
  wait_status: Int = 0,
  cpu_time: Duration = 0s,
  thread: Int = 0,
  has_memory: Bool = true,
) {
  rest = "{flags} 0 0 0 0 {cpu_time / 10ms}{" 0".repeat(37)} {wait_status}"
  stat = "{pid + thread} (robot) {state} 1 {robot_pid} {robot_session} 0 0 {rest}\n"
  status = if has_memory { "Name:\trobot\nVmRSS:\t2048 kB\n" } else { "Name:\trobot\n" }
  if thread == 0 {
    write_file("/proc/{pid}/stat", stat)
    write_file("/proc/{pid}/status", status)
  }

  write_file("/proc/{pid}/task/{pid + thread}/stat", stat)
  write_file("/proc/{pid}/task/{pid + thread}/status", status)
}

// Makes /proc show the robot in the state with this letter.
pub fn show_robot_as(state: Str) { show_process(robot_pid, state) }

// How Linux shows a process at each stage of a death, and whether that's part of a core dump.
pub table Stage         | state: Str | flags: Int | wait_status: Int | is_dump: Bool {
  writing_core          | "R"        | 0x600      | 6                | true
  closing_core          | "D"        | 0x604      | 134              | true
  dumped                | "Z"        | 0x604      | 134              | false
  aborting_with_no_core | "R"        | 0x604      | 6                | false
  killed                | "R"        | 0x404      | 9                | false
  exiting               | "D"        | 0x4        | 0                | false
}

pub fn show_child(offset: Int, stage: Stage) {
  show_process(robot_pid + offset, stage.state, stage.flags, stage.wait_status)
}

// The recorder opens the robot's stat file as it starts it, so that has to be there beforehand.
pub fn start_dying_robot(options: Str) -> HostProcess {
  show_process(robot_pid, "D", flags: each(0x4, 0x600))  // It's exiting, or dumping core.
  process = start_command("{options} robot")
  _ = tasks.sleep(100ms)
  process
}
