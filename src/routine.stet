// The mark of a routine line, as it's given to --omit.
import system
import ./beat
import ./finder

pub data Routine { text: finder.Wanted }

Routine is Shown {
  fn text(self) -> Text { system.decode_file_name(@text) }
}

pub Routine is FromText {
  misfit = "must be 1 to 200 bytes with no control characters"

  fn read(argument: Str) -> Routine? { Routine { text: try beat.read_text(argument) } }
}

expect Routine.read("lidar: scan") == Routine { text: copy "lidar: scan".bytes }
expect Routine.read("é".repeat(100)) is not none
expect Routine.read(each("", "é".repeat(100) + "x", "a\tb", "a\n", "\u{1b}[0m", "\u{85}")) is none
