// Reads keys from the user's terminal one by one, and leaves echo and line editing to the program's
// terminal. Ctrl-C, Ctrl-Z and Ctrl-\ stay signals, so they work even on a frozen program.
import exec
import net
import unix
import ./job

// `is_held` is whether the terminal has the recorder's modes in place of its `usual_modes`.
pub type Keyboard {
  stream: net.ConnId?,
  group: Int?,
  usual_modes: exec.TerminalModes? = none,
  is_held: Bool = false,
}

// If standard input isn't a terminal, the result never has any keys.
pub fn Keyboard.open() -> Keyboard {
  if Terminal.is_terminal(:input) and Exec.standard_stream(:input) is :ok(stream) {
    Keyboard { stream, group: job.own_group() }
  } else {
    Keyboard { stream: none, group: none }
  }
}

pub fn Keyboard.is_connected(self) -> Bool { @stream is not none }

// Returns the keys that have been typed. It never waits.
pub fn Keyboard.read(edit self) -> List<u8> {
  var keys = List<u8>()
  stream = @stream else return keys

  // Touching the terminal from the background would get the recorder suspended.
  if not @is_in_foreground(stream) {
    @is_held = false
    return keys
  }

  if not @is_held { @hold(stream) }
  if Net.read_some(stream, edit keys, 1024) is :closed | :broken { @stream = none }
  keys
}

// What to wait for, to learn that `read` has something.
pub fn Keyboard.awaited(self) -> List<exec.Awaited> {
  if @stream is some(stream) and @is_held { [:readable(stream)] } else { [] }
}

// Gives the terminal its usual modes until the next `read`.
pub fn Keyboard.release(edit self) {
  if @stream is some(stream)
      and @usual_modes is some(usual)
      and @is_held
      and @is_in_foreground(stream) {
    _ = Exec.set_modes(stream, usual)  // This fails only if the terminal has gone.
  }

  @is_held = false
}

// A terminal that isn't the recorder's controlling one has no background.
fn Keyboard.is_in_foreground(self, stream: net.ConnId) -> Bool {
  if Exec.foreground(stream) is :ok(group) { @group == group } else { true }
}

fn Keyboard.hold(edit self, stream: net.ConnId) {
  if @usual_modes is none and Exec.modes(stream) is :ok(found) { @usual_modes = found }
  usual = @usual_modes else return
  var modes = copy usual
  modes.set([:icanon, :echo, :icrnl, :iexten], false)
  modes.set_character(:min, 1)
  modes.set_character(:time, 0)
  @is_held = Exec.set_modes(stream, modes) is :done
}
