// The program that's being recorded: it leads a process group on a pseudo-terminal.
import exec
import net
import tasks
import unix
import ./echo { Echo }
import ./ending { Status }
import ./family
import ./keeper { Keeper }
import ./processes { Reading, Stat }

pub type Program {
  pub readonly pid: Int,
  keeper: Keeper,
  terminal: net.ConnId,
  process: processes.Watched?,
  members: List<Stat> = [],  // Its processes, as they were at the last look.
  unsent_keys: List<u8> = [],
  echo: Echo = Echo.new(),
  has_closed_terminal: Bool = false,
  is_hung_up: Bool = false,
}

const read_bytes = 16 << 10

// These limit the wait for processes to stand still, since one may be out of the recorder's reach.
const max_freeze_rounds = 20
const freeze_pause = 10ms

// Without a keyboard, the program reads the recorder's standard input directly. A terminal would
// alter what's piped in.
pub fn Program.start(command: [Text], has_keyboard: Bool) -> Program {
  // The recorder's own terminal adds carriage returns and handles Ctrl-S, and a file needs neither.
  var modes = exec.TerminalModes {}
  modes.set([:onlcr, :ixon], false)

  (columns, rows) = window_size()
  options = exec.Start {
    input: if has_keyboard { :terminal } else { :inherit },
    output: :terminal,
    rows,
    columns,
    terminal_modes: modes,
  }

  started = Keeper.start(command, options)
  pid = started.place.pid

  // If /proc can't be read, the first sample says so.
  process: processes.Watched? = processes.Watched.open(pid) catch _ { none }
  Program { pid, terminal: started.terminal, keeper: started, process }
}

fn window_size() -> (Int, Int) {
  if Terminal.size(:output) is :ok(columns, rows) { (columns, rows) } else { (80, 24) }
}

pub fn Program.match_window_size(self) {
  (columns, rows) = window_size()
  _ = Exec.resize(@terminal, rows, columns)  // A wrong size is no reason to stop recording.
}

// While this is false, leave further keys unread.
pub fn Program.wants_keys(self) -> Bool { @unsent_keys.is_empty() }

// Types `keys` after any that are left from before, as far as there's room. It never waits.
pub fn Program.send_keys(edit self, keys: [u8]) {
  @unsent_keys.extend(keys)
  if @unsent_keys.is_empty() { return }

  // The modes are read first, since the program may change them as soon as it has the keys.
  found = Exec.modes(@terminal)
  if not @has_closed_terminal and Net.write_some(@terminal, @unsent_keys) is :sent(count) {
    if found is :ok(modes) { @echo.note_keys(@unsent_keys[..count], modes) }
    @unsent_keys.remove_range(0, count)
  } else {
    @unsent_keys.clear()
  }
}

pub fn Program.awaited_room_for_keys(self) -> exec.Awaited { :writable(@terminal) }

// Returns some of the output that has arrived, which may be none. It never waits.
pub fn Program.read(edit self) -> List<u8> {
  claim result.size <= read_bytes

  var output = List<u8>()
  output.reserve(read_bytes)
  @has_closed_terminal = Net.read_some(@terminal, edit output, read_bytes) is :closed | :broken
  output.truncate(read_bytes)  // A read that fails doesn't promise to keep to its limit.
  output
}

// Whether `output` is only the terminal's echo of keys. Ask once for each read.
pub fn Program.is_echo(edit self, output: [u8]) -> Bool { @echo.explains(output) }

// The echo that was still expected when `is_echo` last returned false.
pub fn Program.unexplained_echo(self) -> [u8] { @echo.unexplained }

// Whether no process had the terminal open at the last read.
pub fn Program.is_terminal_closed(self) -> Bool { @has_closed_terminal }

// How it ended, or none if it hasn't. It never waits.
pub fn Program.status(edit self) -> Status? {
  @keeper.listen()
  @keeper.status
}

pub fn Program.awaited_end(self) -> List<exec.Awaited> { @keeper.awaited() }

// This is true a little before it has a status, unless /proc can't be read.
pub fn Program.is_dead(edit self) -> Bool {
  claim if not result {
    Program.status returned none and processes.Watched.is_dying never returned true
  }

  @status() is not none or (@process is some(process) and (process.is_dying() catch _ { false }))
}

// What to wait for, to learn that `read` has something.
pub fn Program.awaited_output(self) -> List<exec.Awaited> {
  if @has_closed_terminal { [] } else { [:readable(@terminal)] }
}

// Reads what its processes are using. One that has left both the session and the family is
// forgotten, unless `keeps_members` is set, or the program's own death may have orphaned it.
pub fn Program.sample(edit self, keeps_members: Bool) -> Reading {
  @find_members(forgets_leavers: not keeps_members)
  processes.read(@members)
}

// Brings the members up to date. Those whose parents have died since the last look are kept, unless
// `forgets_leavers` is set and the program is still alive after this look.
fn Program.find_members(edit self, forgets_leavers: Bool = false) {
  session = @keeper.place.session
  everyone_but_keeper = processes.list_all().filter(process => process.pid != session)
  if forgets_leavers and not @is_dead() { @members.clear() }
  @members = family.find(everyone_but_keeper, session, @members)
}

pub fn Program.has_live_member(edit self) -> Bool {
  @find_members()
  for member in @members {
    if processes.is_alive(member.pid) { return true }
  }

  false
}

// Whether anything outlives a program that has ended. If /proc can't be read, the terminal decides.
pub fn Program.has_helpers(edit self) -> Bool {
  not @has_closed_terminal or (@has_live_member() catch _ { false })
}

// Signals all of its processes. Until `finish`, no other group or session can be given its number.
// Returns a message for each signal that the system refused.
pub fn Program.signal(edit self, signal: unix.SignalKind) -> List<Text> {
  claim ProcessControl.signal_group(@pid, signal) called

  // The members are the ones that have just been found, or else those from the last look.
  claim every family.find(_, leader, known) returned found {
    leader == @keeper.place.session and known == old @members and found == @members
  }

  claim family.find called or @members == old @members

  // Each member outside the group gets it too, and nobody else does.
  claim every member in @members {
    member.group == @pid
      or ProcessControl.signal_exact(member.pid, member.start_time, signal) called
  }

  claim every ProcessControl.signal_exact(pid, start_time, _) returned _ {
    any member in @members { member.pid == pid and member.start_time == start_time }
  }

  // This has to come first, since the signal may end a parent. If /proc can't be read, the members
  // from the last look will have to do.
  @find_members() catch _ {}
  outsiders = @outsiders()

  // A parent has to get a signal before it can see its child die or stop of it, and it mustn't wake
  // up to find its child still stopped.
  if signal is :cont {
    signal_each(outsiders.reversed(), signal) + @signal_group(signal)
  } else {
    @signal_group(signal) + signal_each(outsiders, signal)
  }
}

// Suspends all of its processes. Those outside the group are signaled one by one, and may start
// others meanwhile, so it goes on until two looks find them standing still.
pub fn Program.freeze(edit self) -> List<Text> {
  var refusals = List<Text>()
  for _ in 0..max_freeze_rounds {
    refusals = @signal(:stop)
    reached = @outsiders()
    @find_members() catch _ { break }
    if @outsiders() == reached and reached.all(member => member.state is not :running) { break }
    _ = tasks.sleep(freeze_pause)
  }

  refusals
}

// The members that a signal to the group doesn't reach, from oldest to youngest.
fn Program.outsiders(self) -> List<Stat> {
  @members
    .filter(member => member.group != @pid)
    .sorted_by(member => (member.start_time, member.pid))
}

fn Program.signal_group(self, signal: unix.SignalKind) -> List<Text> {
  if ProcessControl.signal_group(@pid, signal) is :failed(cause) and cause is not :missing {
    ["can't send {ending.signal_name(signal)} to the program: {cause}"]
  } else {
    []
  }
}

fn signal_each(targets: [Stat], signal: unix.SignalKind) -> List<Text> {
  claim every target in targets {
    ProcessControl.signal_exact(target.pid, target.start_time, signal) called
  }

  var refusals = List<Text>()
  for target in targets {
    if ProcessControl.signal_exact(target.pid, target.start_time, signal) is :failed(cause)
        and cause is not :missing {
      refusals.push("can't send {ending.signal_name(signal)} to process {target.pid}: {cause}")
    }
  }

  refusals
}

// Does to the group what the keeper's end would, but once only, and keeps hold of its number.
pub fn Program.hang_up(edit self) -> List<Text> {
  if replace(edit @is_hung_up, true) { [] } else { @signal_group(:hup) }
}

// Lets go of a program that has ended. Its group is hung up, and left alone from now on.
pub fn Program.finish(self) { @keeper.dismiss() }
