// The newest ten routine lines, which stay in a report since they may say why the program died, and
// a count of the rest.
//
// Those with none of the program's words, such as typed ones, are kept apart until it next speaks,
// so that typing at a frozen program can't push its words out.
import ./report { Row, lines_in, lines_of }
import ./tail { max_line_bytes }
import ./transcript { Source, Transcript }

const capacity = 10

// This is enough of a line's end to tell whether it's too long, even after its newline.
const end_bytes = max_line_bytes + 2

// What a report shows of a line.
type Form =
  | whole(Transcript)  // All that `--lines` allows, for as long as it may be the final words.
  | cut                // Its last 1,000 bytes, unless `--lines` has dropped a later line.
  | spared             // Nothing, since the sieve kept it with the other lines.

type Line { form: Form, number: Int = 0, at: Duration = 0s, end: List<u8> = [] }

// `count` is of all routine lines, omitted or not, apart from those that an earlier report has.
pub type RoutineLines {
  lines: tail.Capacity,
  pub readonly count: Int = 0,
  spoken: Deque<Line> = Deque(),
  unanswered: Deque<Line> = Deque(),
  current: Line,
}
  // No amount of output makes it any bigger than this.
  claim is_small(@spoken) and is_small(@unanswered) and @current.end.size <= 1002

  // Only the current line and the program's last one are whole.
  claim @current.form is :whole(_) and every line in @unanswered { line.form is :cut }
  claim every index, line in @spoken { line.form is not :whole(_) or index == @spoken.size - 1 }

spec fn is_small(lines: Deque<Line>) -> Bool {
  lines.size <= 10 and every line in lines { line.end.size <= 1002 }
}

pub spec fn RoutineLines.current_line(self) -> Transcript? {
  if @current.form is :whole(text) { text } else { none }
}

// The program's newest line that isn't blank, if it was set aside here.
pub spec fn RoutineLines.last_words(self) -> Transcript? {
  if @spoken.last() is some(line) and line.form is :whole(text) { text } else { none }
}

// The lines that a report has to have, along with those of `kept`.
pub spec fn RoutineLines.lines_beside(self, kept: Transcript) -> List<List<u8>> {
  lines_in(@cut_rows(kept)) + if @last_words() is some(line) { lines_of(line.text()) } else { [] }
}

pub fn RoutineLines.new(lines: tail.Capacity) -> RoutineLines {
  RoutineLines { lines, current: Line.new(lines) }
}

fn Line.new(lines: tail.Capacity) -> Line { Line { form: :whole(Transcript.new(lines)) } }

pub fn RoutineLines.count_line(edit self) { @count += 1 }

pub fn RoutineLines.add_to_line(edit self, source: Source, part: [u8], at: Duration, number: Int) {
  if edit @current.form is :whole(text) { text.add_from(source, part, at, number) }
  @current.end = (@current.end + part).last_items(end_bytes)
  @current.at = at
  @current.number = number
}

// Ends the current line, which has the program's newest words.
pub fn RoutineLines.end_spoken_line(edit self) {
  @note_words()
  push(edit @spoken, replace(edit @current, Line.new(@lines)))
}

// Ends the current line, which has none of its words.
pub fn RoutineLines.end_unanswered_line(edit self) {
  push(edit @unanswered, Line { ..replace(edit @current, Line.new(@lines)), form: :cut })
}

// The program's newest words are routine, and so are one of the ten, but they aren't set aside.
pub fn RoutineLines.add_spared_line(edit self) {
  @note_words()
  push(edit @spoken, Line { form: :spared })
}

// The program has spoken again, so the lines up to here are all alike.
pub fn RoutineLines.note_words(edit self) {
  claim every line in @spoken { line.form is not :whole(_) }

  if edit @spoken.last() is some(line) and line.form is :whole(_) { line.form = :cut }
  while @unanswered.pop_front() is some(line) { push(edit @spoken, line) }
}

fn push(edit lines: Deque<Line>, take line: Line) {
  if lines.size == capacity { lines.pop_front() }
  lines.push_back(line)
}

// The rows of `kept`, and those of the routine lines that stay. The report puts them in order.
pub fn RoutineLines.rows_with(self, kept: Transcript) -> List<Row> {
  claim lines_in(result) == lines_of(kept.text()) + @lines_beside(kept)

  // The last words always stay, so they may be older than what `kept` has dropped.
  rows = kept.rows(@cut_rows(kept))
  if @spoken.last()?.form is some(:whole(text)) { rows + text.rows() } else { rows }
}

// How many have no row in `rows_with`.
pub fn RoutineLines.omitted(self, kept: Transcript) -> Int {
  @count - @cut_rows(kept).size - @spoken.count(line => line.form is :whole(_))
}

// Lets go of the lines that a report now has, and goes on with the count of the rest.
pub fn RoutineLines.start_over(edit self, kept: Transcript) {
  self = RoutineLines { ..RoutineLines.new(@lines), count: @omitted(kept) }
}

fn RoutineLines.cut_rows(self, kept: Transcript) -> List<Row> {
  var rows = List<Row>()
  for line in @spoken {
    if line.form is :cut { rows.push(line.row()) }
  }

  for line in @unanswered { rows.push(line.row()) }
  rows.filter(row => not kept.has_dropped_after(row.line_number))
}

fn Line.row(self) -> Row {
  line = @end.strip_suffix("\n") else @end[..]
  shown = if line.size > max_line_bytes {
    concat(["...", from_whole_char(line.last_items(max_line_bytes))])
  } else {
    copy line
  }

  Row { at: @at, entry: :output(shown), line_number: @number }
}

// A cut may leave up to three bytes of a character.
fn from_whole_char(bytes: [u8]) -> [u8] {
  start = bytes.first_items(4).find_where(byte => byte is not 0x80..=0xbf) else 0
  bytes[start..]
}
