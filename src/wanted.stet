// The TEXT that `--beat` and `--omit` look for in the output.
import system

pub type Wanted = List<u8> where 1 <= it.size <= 200

// How an error message puts it.
pub const rule = "1 to 200 bytes with no control characters"

// It needn't be UTF-8.
pub fn read(argument: Str) -> Wanted? {
  if argument.char_list().any(c => Int(c) is 0..=0x1f | 0x7f..=0x9f) { return none }
  Wanted.of(system.raw_name_bytes(argument))
}

// Undoes `read`.
pub fn as_argument(text: Wanted) -> Text { system.decode_file_name(text) }

// An argument that's a TEXT and nothing else, as `--omit`'s is.
pub data Argument { text: Wanted }

Argument is Shown {
  fn text(self) -> Text { as_argument(@text) }
}

pub Argument is FromText {
  misfit = "must be {rule}"

  fn read(argument: Str) -> Argument? { Argument { text: try read(argument) } }
}

expect Argument.read("lidar: scan") == Argument { text: copy "lidar: scan".bytes }
expect Argument.read("é".repeat(100)) is not none
expect Argument.read(each("", "é".repeat(100) + "x", "a\tb", "a\n", "\u{1b}[0m", "\u{85}")) is none
