// Tells the terminal's echo from the program's own output, so that tapping keys at a frozen program
// doesn't look like a sign of life. An echo that isn't foreseen here just counts as output.
import exec { TerminalModes }

const max_expected_bytes = 4096

pub type Echo { expected: List<u8> = [] }
  claim @expected.size <= max_expected_bytes

pub fn Echo.new() -> Echo { Echo {} }

pub fn Echo.note_keys(edit self, keys: [u8], modes: TerminalModes) {
  if not modes.has(:echo) { return }
  all = @expected + keys.flat_map(key => echo_of(key, modes))
  @expected = copy all.last_items(max_expected_bytes)
}

fn echo_of(key: u8, modes: TerminalModes) -> List<u8> {
  if modes.has(:icanon) and key == modes.character(:erase) { return copy "\u{8} \u{8}".bytes }
  match key {
    '\r' | '\n' => if modes.has(:onlcr) { ['\r', '\n'] } else { ['\n'] }
    '\t' => [key]
    0..=31 | 127 => ['^', key ^ 64]
    else => [key]
  }
}

// Returns whether `output` is nothing but echo. Some keys turn out to have none, as a backspace on
// an empty line does, so expected bytes may be skipped.
pub fn Echo.explains(edit self, output: [u8]) -> Bool {
  // Each byte that's put down to echo uses up one that was expected.
  claim if result { @expected.size + output.size <= old @expected.size }

  var used = 0
  for byte in output {
    skipped = @expected[used..].find(byte) else {
      @expected.clear()
      return false
    }

    used += skipped + 1
  }

  @expected.remove_range(0, used)
  true
}

test "keys explain their own echo, once" {
  var echo = Echo.new()
  echo.note_keys("\u{7f}ab\u{7f}\u{1b}[A\r", TerminalModes {})
  expect echo.explains("ab\u{8} \u{8}") and echo.explains("^[[A\r\n")
  expect not echo.explains("\n")
}

test "an answer is output, and so is a key that the program prints itself" {
  var echo = Echo.new(), modes = TerminalModes {}
  echo.note_keys("go\r", modes)
  expect not echo.explains("go\r\ngoing")

  modes.set([:echo], false)
  echo.note_keys("w", modes)
  expect not echo.explains("w")
}

type Key = o | k | enter

fn spelled(keys: [Key]) -> List<u8> {
  keys.map(key => if key is :enter { '\n' } else { key.name[0] })
}

test "output is echo just when it's the next keys, with none left out" (
  typed: List<Key>,
  said: List<Key>,
) {
  var echo = Echo.new(), modes = TerminalModes {}
  modes.set([:onlcr], false)
  echo.note_keys(spelled(typed), modes)
  expect echo.explains(spelled(said)) == spelled(typed).starts_with(spelled(said))
}
