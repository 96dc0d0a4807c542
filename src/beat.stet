// A beat as it's given on the command line: LIMIT:TEXT.
import system
import time
import ./wanted { Wanted }

pub type Limit = Duration where it > 0s, "has to be more than zero"

pub data Beat { limit: Limit, text: Wanted }

pub type Beats = List<Beat> where has_no_repeat(it), "has the same TEXT twice"

fn has_no_repeat(beats: [Beat]) -> Bool { Set.of(beats.map(beat => beat.text)).size == beats.size }

Beat is Shown {
  fn text(self) -> Text { "{@limit}:{wanted.as_argument(@text)}" }
}

pub Beat is FromText {
  misfit = "must be LIMIT:TEXT, with a LIMIT above zero and a TEXT of {wanted.rule}"

  fn read(argument: Str) -> Beat? {
    (limit, some(text)) = argument.cut(':') else return none
    Beat { limit: try Limit.of(try time.parse_duration(limit)), text: try wanted.read(text) }
  }
}

expect Beat.read("2s:lidar: scan") == Beat { limit: 2s, text: copy "lidar: scan".bytes }
expect Beat.read("1s:" + system.decode_file_name([0xff])) == Beat { limit: 1s, text: [0xff] }
expect Beat.read("1s:" + "é".repeat(100)) is not none
expect Beat.read("1s:" + "é".repeat(100) + "x") is none
expect Beat.read(each("tick", "1s", "1s:", ":tick", "1:tick", "0s:tick", "-1s:tick")) is none
expect Beat.read("1s:a" + each("\t", "\n", "\u{1b}[0m", "\u{7f}", "\u{85}")) is none
