// Linux hangs up a terminal's foreground processes the moment that its session's leader ends. So
// the leader isn't the program, but a *keeper*: a copy of the recorder that stands above it as a
// shell would, and stays until the recorder lets go.
//
// The keeper starts a third copy, the *starter*, which brings its group to the foreground and then
// becomes the program. So the program is never in the background, even for a moment.
import exec
import io
import json { Json }
import net
import sockets
import system
import tasks
import unix { SignalKind }
import ./ending { Status }

// A copy knows its job by the name that it's started with.
const keeper_name = "(terminal keeper)"
const starter_name = "(program starter)"

// This tells the keeper to leave. It reaps the program first, which a kill would leave undone.
const dismissal = SignalKind.usr1
const time_to_leave = 250ms

// The program leads a group, in the keeper's session.
pub data Place is Json { pid: Int, session: Int }
pub data StartError is Json { is_missing: Bool, cause: Text }

// A copy tells its parent these on standard error, one to a line.
type News is Json = started(Place) | failed(StartError) | ended(Status)

// The parent's end of a copy's standard error.
type Listener { stream: net.ConnId, unread: List<u8> = [], is_closed: Bool = false }

fn Listener.of(child: exec.Child) -> Listener {
  Listener { stream: Exec.stream(child, :error) else panic("a copy's standard error is a pipe") }
}

// It never waits. A line that isn't news, such as a panic's, is passed over.
fn Listener.next(edit self) -> News? {
  @is_closed = @is_closed or Net.read_some(@stream, edit @unread, 1024) is :closed | :broken
  while @unread.find('\n') is some(end) {
    news = json.decode<News>(@unread[..end]) catch _ { none }
    @unread.remove_range(0, end + 1)
    if news is not none { return news }
  }

  none
}

// Returns none if the stream closes with no news.
fn Listener.wait(edit self) -> News? {
  loop {
    if @next() is some(news) { return news }
    if @is_closed { return none }
    if Exec.wait_for_any([:readable(@stream)]) is :unknown { _ = tasks.sleep(1ms) }
  }
}

pub type Keeper {
  pub readonly place: Place,
  pub readonly terminal: net.ConnId,
  pub readonly status: Status? = none,  // The program's, as of the last `listen`.
  child: exec.Child,
  listener: Listener,
}

// Starts `command` under a keeper. `options` have to give it a terminal as its output.
pub fn Keeper.start(command: [Text], take options: exec.Start) -> Keeper {
  first_on_terminal: exec.Stream = if options.input is :terminal { :input } else { :output }
  child = start_copy(keeper_name, command, options)
  terminal = Exec.stream(child, first_on_terminal) else panic("the keeper's output is a terminal")
  var listener = Listener.of(child)
  match listener.wait() {
    some(:started(place)) => Keeper { place, terminal, child, listener }
    some(:failed(error)) => fail error
    else => fail StartError { is_missing: false, cause: "its keeper ended too soon" }
  }
}

// Learns whether the program has ended. It never waits.
pub fn Keeper.listen(edit self) {
  if @status is not none { return }
  if @listener.next() is some(:ended(status)) {
    @status = status
  } else if @listener.is_closed {
    // Whatever killed the keeper has taken the program with it.
    @status = status_of(@child)
  }
}

// What to wait for, to learn that `listen` has something.
pub fn Keeper.awaited(self) -> List<exec.Awaited> {
  if @status is none { [:readable(@listener.stream)] } else { [] }
}

// Ends the keeper, and so hangs up the terminal's foreground processes.
pub fn Keeper.dismiss(self) {
  if not Exec.has_ended(@child) { _ = exec.stop(@child, dismissal, time_to_leave) }
}

// The child isn't reaped yet, so its number can't be given to another process, group or session.
fn status_of(child: exec.Child) -> Status {
  Exec.defer_reaping(child, true)
  match exec.wait_for_end(child) {
    :exited(code) => :exited(code)
    :killed(signal) => :killed(signal)
    :gone | :timed_out => panic("the child has ended, and nothing else waits for it")
  }
}

fn start_copy(name: Setting, command: [Text], take options: exec.Start) -> exec.Child {
  start = exec.Start { ..options, argv0: name, error: :pipe, passes_inherited_fds: true }
  match exec.start(exec.any_program("/proc/self/exe", command), start) {
    :started(child) => child
    :not_runnable => panic("the recorder is a program")
    :failed(cause) => fail StartError { is_missing: false, cause: "/proc/self/exe: {cause}" }
  }
}

// If this process is a copy, it does its job and returns true.
pub fn serve_if_copy(relayed: [SignalKind]) -> Bool {
  :ok(name) = Process.program_name() else return false
  if name != keeper_name and name != starter_name { return false }
  {
    if name == keeper_name { keep(relayed) } else { become_program() }
  } catch error {
    tell(:failed(error))
  }

  true
}

fn tell(news: News) { io.print_error(json.encode(news)) }

// The signals are passed up, so the recorder gets whatever it would as the program's parent.
fn keep(relayed: [SignalKind]) {
  identity = Process.identity()
  sockets.receive_signals(relayed + [dismissal], signals => {
    options = exec.Start { input: :inherit, output: :inherit, group: :new_group }
    program = start_copy(starter_name, Env.args().map(word => "{word}"), options)
    var listener = Listener.of(program)
    if listener.wait() is some(:failed(error)) { fail error }

    // The terminal has to close once the program's own processes have all let go of it.
    for stream in [exec.Stream.input, :output] {
      if Exec.standard_stream(stream) is :ok(conn) { Net.close(conn) }
    }

    tell(:started(Place { pid: Exec.pid(program), session: identity.session }))
    while not Exec.has_ended(program) and signals.next() is some(signal) {
      relay(signal, identity.parent)
    }

    // A signal that came before the program's end is passed up before the news of it.
    while signals.next(wait: 0s) is some(signal) { relay(signal, identity.parent) }
    tell(:ended(status_of(program)))
    while signals.next() is some(signal) and signal != dismissal { relay(signal, identity.parent) }
    Exec.defer_reaping(program, false)
    _ = exec.wait_for_end(program)
  })
}

// The keeper dies with the recorder, so there's nothing to do if that has gone.
fn relay(signal: SignalKind, recorder: Int) {
  if recorder > 1 { _ = ProcessControl.signal(recorder, signal) }
}

// Its standard error closes as it becomes the program, which tells the keeper that it has.
fn become_program() {
  words = Env.args()
  name = words.first() else panic("a copy is given a command")
  :ok(terminal) = Exec.standard_stream(:output) else panic("its output is the terminal")
  if Exec.reclaim_foreground(terminal) is :failed(cause) {
    fail StartError { is_missing: false, cause: "its terminal: {cause}" }
  }

  options = exec.Start { error: :conn(terminal), passes_inherited_fds: true }
  cause = exec.replace(exec.any_program(name, words[1..].map(word => "{word}")), options)
  fail StartError {
    is_missing: cause is :missing,
    cause: if cause is :invalid { "it isn't a program, and has no #! line" } else { "{cause}" },
  }
}
