// The program that's being recorded: a child that leads a process group on a pseudo-terminal.
import exec
import net
import system
import unix
import ./ending { Status }

pub type Program {
  pub readonly pid: Int,
  child: exec.Child,
  terminal: net.ConnId,
  has_closed_terminal: Bool = false,
}

pub type StartError = not_runnable | failed(system.FsError)

const read_bytes = 16 << 10

pub fn Program.start(name: Setting, arguments: [Text]) -> Program {
  // The recorder's own terminal adds carriage returns, and a file shouldn't get any.
  var modes = exec.TerminalModes {}
  modes.set([:onlcr], false)

  (columns, rows) = window_size()
  options = exec.Start {
    input: :inherit,
    output: :terminal,
    error: :terminal,
    rows,
    columns,
    terminal_modes: modes,
    passes_inherited_fds: true,
  }

  child = match exec.start(exec.any_program(name, arguments), options) {
    :started(started) => started
    :not_runnable => fail StartError.not_runnable
    :failed(cause) => fail StartError.failed(cause)
  }

  terminal = Exec.stream(child, :output) else panic("the child's output is a terminal")
  Program { pid: Exec.pid(child), child, terminal }
}

fn window_size() -> (Int, Int) {
  if Terminal.size(:output) is :ok(columns, rows) { (columns, rows) } else { (80, 24) }
}

// Returns some of the output that has arrived, which may be none. It never waits.
pub fn Program.read(edit self) -> List<u8> {
  var output = List<u8>()
  output.reserve(read_bytes)
  @has_closed_terminal = Net.read_some(@terminal, edit output, read_bytes) is :closed | :broken
  output
}

// Whether no process had the terminal open at the last read.
pub fn Program.is_terminal_closed(self) -> Bool { @has_closed_terminal }

pub fn Program.has_ended(self) -> Bool { Exec.has_ended(@child) }

// What to wait for, to learn that `read` has something.
pub fn Program.awaited_output(self) -> List<exec.Awaited> {
  if @has_closed_terminal { [] } else { [:readable(@terminal)] }
}

pub fn Program.awaited_end(self) -> exec.Awaited { :child(@child.id()) }

// Signals the whole process group. Until `finish`, no other group can be given its number.
pub fn Program.signal(self, signal: unix.SignalKind) {
  if Exec.signal(@child, signal, true) is :failed(cause) and cause is not :missing {
    Log.line("blackbox: can't send {ending.signal_name(signal)} to the program: {cause}")
  }
}

// Collects the status of a program that has ended.
pub fn Program.finish(self) -> Status {
  match exec.wait_for_end(@child) {
    :exited(code) => :exited(code)
    :killed(signal) => :killed(signal)
    :gone | :timed_out => panic("the program has ended, and nothing else waits for it")
  }
}
