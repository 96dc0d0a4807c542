// The recorder as a job of the user's shell.
import unix
import ./processes

// Suspends the recorder until it's continued. It returns false at once if there's no shell at the
// terminal, as under `ssh -t`, because nobody could then type `fg`.
pub fn suspend_self() -> Bool {
  pid = Process.pid()
  if pid <= 1 or (Terminal.is_terminal(:input) and leads_session(pid)) { return false }

  // SIGTSTP would only come back to the recorder's own queue.
  ProcessControl.signal(pid, :stop) is :done
}

// A shell with job control gives each job a group of its own, apart from the session's first.
fn leads_session(pid: Int) -> Bool {
  stat = processes.read_stat(pid) catch _ { return false }
  stat is some(own) and own.group == own.session
}
