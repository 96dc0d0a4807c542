// The newest routine lines, which stay in a report since they may say why the program died.
//
// Those with none of the program's words, such as typed ones, are kept apart until it next speaks,
// so that typing at a frozen program can't push its words out.
import ./report { Row }
import ./tail { max_line_bytes }

const capacity = 10

// This is enough of a line's end to tell whether it's too long, even after its newline.
const end_bytes = max_line_bytes + 2

data LineEnd { number: Int = 0, at: Duration = 0s, bytes: List<u8> = [] }

pub type Newest {
  spoken: Deque<LineEnd> = Deque(),
  unanswered: Deque<LineEnd> = Deque(),
  current: LineEnd = LineEnd {},
}
  // No amount of output makes it any bigger than this.
  claim is_small(@spoken) and is_small(@unanswered) and @current.bytes.size <= 1002

spec fn is_small(lines: Deque<LineEnd>) -> Bool {
  lines.size <= 10 and every line in lines { line.bytes.size <= 1002 }
}

pub fn Newest.new() -> Newest { Newest {} }

pub fn Newest.add_to_line(edit self, part: [u8], at: Duration, number: Int) {
  @current = LineEnd { number, at, bytes: (@current.bytes + part).last_items(end_bytes) }
}

pub fn Newest.end_line(edit self) { push(edit @unanswered, replace(edit @current, LineEnd {})) }

// The program has spoken, so the lines up to here count like any others.
pub fn Newest.note_words(edit self) {
  while @unanswered.pop_front() is some(line) { push(edit @spoken, line) }
}

// Gives up a place to a newer routine line that's kept elsewhere.
pub fn Newest.make_room(edit self) {
  if @spoken.size == capacity { @spoken.pop_front() }
}

fn push(edit lines: Deque<LineEnd>, take line: LineEnd) {
  if lines.size == capacity { lines.pop_front() }
  lines.push_back(line)
}

pub fn Newest.rows(self, skips_last_spoken: Bool) -> List<Row> {
  var rows = List<Row>()
  for line in @spoken { rows.push(line.row()) }
  if skips_last_spoken { rows.pop() }
  for line in @unanswered { rows.push(line.row()) }
  rows
}

fn LineEnd.row(self) -> Row {
  line = @bytes.strip_suffix("\n") else @bytes[..]
  shown = if line.size > max_line_bytes {
    concat(["...", from_whole_char(line.last_items(max_line_bytes))])
  } else {
    copy line
  }

  Row { at: @at, entry: :output(shown), line_number: @number }
}

// A cut may leave up to three bytes of a character.
fn from_whole_char(bytes: [u8]) -> [u8] {
  start = bytes.first_items(4).find_where(byte => byte is not 0x80..=0xbf) else 0
  bytes[start..]
}
