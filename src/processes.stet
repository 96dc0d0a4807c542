// Reads from /proc what the program's processes are using, and what they're doing.
import io

// From least to most telling. A program is in the last of these that any of its threads is in.
pub table State | label: Str {
  ended         | "ended"
  asleep        | "asleep"
  blocked       | "blocked in a disk or device call"
  running       | "running"
  stopped       | "suspended"
}

// The totals for some processes. `cpu_time` includes the children that have been waited for, so
// short-lived ones count.
pub data Reading {
  process_count: Int = 0,
  memory_kib: Int = 0,
  cpu_time: Duration = 0s,
  state: State = :ended,
  lowest_stopped_pid: Int? = none,
  is_dumping: Bool = false,
}

// A line of /proc/PID/stat, for a process or one of its threads.
pub data Stat {
  pid: Int,
  state: State,
  parent: Int,
  group: Int,
  session: Int,
  cpu_time: Duration,
  start_time: Int,
  is_dying: Bool = false,
  is_dumping: Bool = false,
}

// A process ID can be used again, but not with the same start time.
pub fn Stat.is_same_process(self, other: Stat) -> Bool {
  @pid == other.pid and @start_time == other.start_time
}

// These are PF_EXITING, PF_DUMPCORE and PF_SIGNALED. The last two are set before a core dump.
const exiting_flag = 0x4
const dump_flag = 0x200
const signaled_flag = 0x400

// This is set in a wait status once a core has been written.
const core_dumped_bit = 0x80

// Linux reports processor time in this unit, whatever rate its own timer has.
const clock_tick = 10ms

pub fn list_all() -> List<Stat> { read_stats("/proc") }

pub fn read(members: [Stat]) -> Reading {
  var reading = Reading {}
  for process in members {
    threads = read_threads(process.pid)
    state = overall_state(threads)
    reading.cpu_time += process.cpu_time
    if state is :ended { continue }
    if Int(state) > Int(reading.state) { reading.state = state }
    if process.is_dumping or threads.any(thread => thread.is_dumping) { reading.is_dumping = true }
    if state is :stopped {
      reading.lowest_stopped_pid = min(reading.lowest_stopped_pid else process.pid, process.pid)
    }

    reading.process_count += 1
    reading.memory_kib += read_memory_kib(process.pid, threads)
  }

  reading
}

pub fn is_alive(pid: Int) -> Bool { overall_state(read_threads(pid)) is not :ended }

// A process whose stat file is kept open, since it's looked at too often to open that each time.
pub type Watched { pid: Int, stat_file: io.File }

pub fn Watched.open(pid: Int) -> Watched { Watched { pid, stat_file: io.open("/proc/{pid}/stat") } }

// Whether it has run its last instruction. Linux only reports its end after dumping its core,
// freeing its memory and closing its files, which can take seconds.
pub fn Watched.is_dying(self) -> Bool {
  // This has room for the name and all the fields that are parsed.
  var line = [u8(0); 512]
  size = @stat_file.read_at(0, edit line)

  // The main thread may exit before the others, but it's much quicker to look at.
  parse_stat(line[..size]) is some(main_thread)
    and main_thread.is_dying
    and read_threads(@pid).all(thread => thread.is_dying)
}

// A process's own files only have the state and the memory of its main thread.
fn read_threads(pid: Int) -> List<Stat> { read_stats("/proc/{pid}/task") }

fn overall_state(threads: [Stat]) -> State {
  states = threads.map(thread => thread.state)
  states.max_by(state => Int(state)) else State.ended
}

// Each thread shows the whole process's memory, until it begins to exit.
fn read_memory_kib(pid: Int, threads: [Stat]) -> Int {
  for thread in threads {
    status = read_if_there("/proc/{pid}/task/{thread.pid}", "status") else continue
    if resident_kib(status) is some(kib) { return kib }
  }

  0
}

// Reads the stat file of each process or thread in a folder.
fn read_stats(folder: Path) -> List<Stat> {
  names = io.list_names(folder) catch e {
    if io.exists(folder) { fail e }
    return []
  }

  var stats = List<Stat>()
  for name in names {
    if name.to_u64() is none { continue }
    if read_stat_in("{folder}/{name}") is some(stat) { stats.push(stat) }
  }

  stats
}

pub fn read_stat(pid: Int) -> Stat? { read_stat_in("/proc/{pid}") }

fn read_stat_in(process: Path) -> Stat? {
  line = try read_if_there(process, "stat")
  parse_stat(line) else fail io.error("{process}/stat", :invalid)
}

// Returns none if the process has just gone, or if the system hides it as another user's.
fn read_if_there(process: Path, name: Str) -> List<u8>? {
  io.read("{process}/{name}") catch e {
    if e.reason is not :missing | :denied and io.exists(process) { fail e }
    none
  }
}

fn parse_stat(line: [u8]) -> Stat? {
  // The program's name is in parentheses, and may have any bytes in it.
  (pid, _) = line.cut(' ')
  (_, after_name) = line.cut_last(')')
  fields = (try after_name).words().list()
  [state, parent, group, session, _, _, flag_digits, ..] = fields else return none
  flags = try flag_digits.to_int()

  // These are utime, stime, cutime and cstime.
  var cpu_time = 0s
  for index in 11..=14 { cpu_time += clock_tick * try fields.get(index)?.to_int() }
  Stat {
    pid: try pid.to_int(),
    state: state_of(try state.first()),
    parent: try parent.to_int(),
    group: try group.to_int(),
    session: try session.to_int(),
    cpu_time,
    start_time: try fields.get(19)?.to_int(),
    is_dying: (flags & (exiting_flag | signaled_flag)) != 0,
    is_dumping: is_dumping(flags, wait_status: fields.get(49)?.to_int()),
  }
}

// Closing a large core takes seconds too, and that's done while exiting. By then only the wait
// status tells a dump from an abort with core dumps off.
fn is_dumping(flags: Int, wait_status: Int?) -> Bool {
  if (flags & exiting_flag) == 0 { return (flags & dump_flag) != 0 }
  wait_status is some(status) and (status & core_dumped_bit) != 0
}

// A `t` is a stop in a debugger.
table state_of(letter: u8) -> State {
  'R'        => :running
  'D'        => :blocked
  'T' or 't' => :stopped
  'Z' or 'X' => :ended
  else       => :asleep
}

// A thread that's exiting has no VmRSS line.
fn resident_kib(status: [u8]) -> Int? {
  (_, some(rest)) = status.cut_bytes("\nVmRSS:") else return none
  rest.words().first()?.to_int()
}
