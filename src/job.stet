// The recorder as a job of the user's shell.
import unix
import ./processes

// Suspends the recorder until it's continued. It returns false at once if there's no shell above
// it, as under `ssh -t`, because nobody could then type `fg`.
pub fn suspend_self() -> Bool {
  pid = Process.pid()
  if pid <= 1 or has_no_shell() { return false }

  // SIGTSTP would only come back to the recorder's own queue.
  ProcessControl.signal(pid, :stop) is :done
}

pub fn own_group() -> Int? { own_stat()?.group }

// A shell with job control gives each job a group of its own, apart from the session's first.
fn has_no_shell() -> Bool { own_stat() is some(own) and own.group == own.session }

// If /proc can't be read, the first sample says so.
fn own_stat() -> processes.Stat? {
  processes.read_stat(Process.pid()) catch _ { none }
}
