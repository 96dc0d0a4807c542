// Tells the terminal's echo from the program's own output, so that tapping keys at a frozen program
// doesn't look like a sign of life. An echo that isn't foreseen here just counts as output.
import exec { ControlCharacter, TerminalModes }

// A long paste gets ahead of its echo, by as much as a pseudo-terminal can hold.
const max_expected_bytes = 128 << 10

// How a terminal takes a character off the screen.
const rubout = "\u{8} \u{8}"

// A key that erases may rub out any number of characters, or none, so those aren't in `expected`.
// `unexplained` is what was expected when output last failed to match. It may be mixed in with that
// output, or still be on its way.
pub type Echo {
  expected: List<u8> = [],
  has_erased: Bool = false,
  pub readonly unexplained: List<u8> = [],
}
  claim @expected.size <= max_expected_bytes

pub fn Echo.new() -> Echo { Echo {} }

pub fn Echo.note_keys(edit self, keys: [u8], modes: TerminalModes) {
  if not modes.has(:echo) { return }
  if keys.any(key => is_line_key(key, [:erase, :werase, :kill], modes)) { @has_erased = true }
  echo = keys.flat_map(key => echo_of(key, modes))
  @expected.extend(echo.first_items(max_expected_bytes - @expected.size))
}

// Whether the terminal's line editing takes `key` for one of `roles`.
fn is_line_key(key: u8, roles: [ControlCharacter], modes: TerminalModes) -> Bool {
  modes.has(:icanon) and roles.any(role => key == modes.character(role))
}

fn echo_of(key: u8, modes: TerminalModes) -> List<u8> {
  if is_line_key(key, [:erase, :werase, :kill, :eof], modes) { return [] }
  match key {
    '\r' | '\n' => if modes.has(:onlcr) { ['\r', '\n'] } else { ['\n'] }
    '\t' => [key]
    0..=31 | 127 => ['^', key ^ 64]
    else => [key]
  }
}

// Returns whether `output` is nothing but echo. It has to match exactly, since a full terminal
// echoes nothing, and the program's words could be picked out of the keys that are left waiting.
pub fn Echo.explains(edit self, output: [u8]) -> Bool {
  // Apart from rubouts, echo is the very next bytes that were expected, and it uses them up.
  claim if result and not old @has_erased { output + @expected == old @expected }
  claim if result and old @has_erased { output.replace(rubout, "") + @expected == old @expected }

  shown = if @has_erased { output.replace(rubout, "") } else { copy output }
  if not @expected.starts_with(shown) {
    self = Echo { unexplained: @expected }
    return false
  }

  @expected.remove_range(0, shown.size)
  true
}

test "keys explain their own echo, once" {
  var echo = Echo.new()
  echo.note_keys("\u{7f}ab\u{7f}\u{1b}[A\r", TerminalModes {})
  expect echo.explains("ab\u{8} \u{8}") and echo.explains("^[[A\r\n")
  expect not echo.explains("\n")
}

test "an answer is output, and so is a key that the program prints itself" {
  var echo = Echo.new(), modes = TerminalModes {}
  echo.note_keys("go\r", modes)
  expect not echo.explains("go\r\ngoing")

  modes.set([:echo], false)
  echo.note_keys("w", modes)
  expect not echo.explains("w")
}

test "rubouts are echo after a key that erases, and otherwise they're output" {
  var echo = Echo.new()
  expect not echo.explains(rubout)
  echo.note_keys("\u{4}go" + each("\u{15}", "\u{17}") + "a", TerminalModes {})
  expect echo.explains("go{rubout}{rubout}a")
}

type Key = o | k | enter

fn spelled(keys: [Key]) -> List<u8> {
  keys.map(key => if key is :enter { '\n' } else { key.name[0] })
}

test "output is echo just when it's the next keys, with none left out" (
  typed: List<Key>,
  said: List<Key>,
) {
  var echo = Echo.new(), modes = TerminalModes {}
  modes.set([:onlcr], false)
  echo.note_keys(spelled(typed), modes)
  expect echo.explains(spelled(said)) == spelled(typed).starts_with(spelled(said))
}
