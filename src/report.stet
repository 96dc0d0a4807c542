// The report's layout, and saving it.
import io
import printf
import zone
import ./color
import ./tail

// Which run a report is about.
pub data Run {
  command: List<Text>,
  pid: Int,
  started: Moment,
  last_beats: List<LastBeat> = [],
  omitted_lines: Int? = none,
}

pub data LastBeat { text: List<u8>, sighting: Sighting? }

// When a beat came, and the start of its line, without the newline.
pub data Sighting { at: Duration, line: List<u8> }

// One row of the timeline. `at` is counted from the start of the run. Rows go in order of time,
// but never above the time that they follow.
pub data Row {
  at: Duration,
  entry: Entry,
  line_number: Int = tail.unnumbered,
  follows: Duration = 0s,
}

pub fn Row.place(self) -> (Duration, Int) { (max(@at, @follows), @line_number) }

// Output may be several lines. They're only split up as they're written, since a row for each would
// take far more memory than a flood of short ones does.
pub type Entry = output(List<u8>) | sample(Text) | event(Text)

pub fn note(at: Duration, text: Str) -> Row { Row { at, entry: :event(text) } }

// The lines of some output. The last one needn't have a newline.
pub spec fn lines_of(output: [u8]) -> List<List<u8>> {
  if output.size == 0 { return [] }
  (if output[output.size - 1] == '\n' { output[..output.size - 1] } else { output }).parts('\n')
}

spec fn Row.lines(self) -> List<List<u8>> {
  if @entry is :output(bytes) { lines_of(bytes) } else { [] }
}

// The lines of output in some rows.
pub spec fn lines_in(rows: [Row]) -> List<List<u8>> { rows.flat_map(row => row.lines()) }

proof fn lines_join(first: [u8], second: [u8]) {
  require first.size == 0 or first[first.size - 1] == '\n'
  claim lines_of(first + second) == lines_of(first) + lines_of(second)

  if first.size > 0 and second.size > 0 {
    head = first[..first.size - 1]
    rest = if second[second.size - 1] == '\n' { second[..second.size - 1] } else { second }
    parts_join(head, '\n', rest)
  }
}

// The parts of a long line are joined again, so that no word or character is split.
pub fn output_rows(chunks: [tail.Chunk]) -> List<Row> {
  claim lines_in(result) == lines_of(tail.joined(chunks))

  var rows = List<Row>(), bytes = List<u8>()
  spec var done: [u8] = []
  for index, chunk in chunks {
    invariant done + bytes == tail.joined(chunks[..index]) and lines_in(rows) == lines_of(done)
    invariant index < chunks.size or bytes.is_empty()
    invariant index == chunks.size or done.size == 0 or done[done.size - 1] == '\n'

    bytes.extend(chunk.bytes)
    if bytes.ends_with("\n") or index == chunks.size - 1 {
      proof lines_join(done, bytes)
      spec done = done + bytes
      rows.push(Row {
        at: chunk.at,
        entry: :output(replace(edit bytes, [])),
        line_number: chunk.number,
      })
    }
  }

  rows
}

spec fn is_plain_text(line: [u8]) -> Bool {
  every byte in line { byte is ' '..='~' | '\t' }
}

// Makes a line safe to print: drops colors and a final carriage return, and escapes other controls.
fn readable(line: [u8]) -> Text {
  claim if is_plain_text(line) { result.bytes == line }

  var text = ""
  for c in color.strip(line).utf8_lossy().trim_suffix("\r").chars {
    invariant if is_plain_text(line) { text.bytes + _rest.bytes == line }

    if c == '\r' {
      text.add("\\r")
    } else if c != '\t' and c.is_unsafe_to_print() {
      text.add("\\u\{{Int(c).hex(2)}}")
    } else {
      text.push_char(c)
    }
  }

  text
}

// A line of output as it stands in a report, after its time.
fn marked(line: [u8]) -> Text {
  // Plain words come through as they are.
  claim if is_plain_text(line) { result.bytes == " | ".bytes + line + ['\n'] }

  " | {readable(line)}\n"
}

// How a beat is named, in a headline and in its `Last` line.
pub fn beat_name(text: [u8]) -> Text { "\"{readable(text)}\"" }

fn last_line(beat: LastBeat) -> Text {
  label = "Last {beat_name(beat.text)}: "
  last = beat.sighting else return label + "never\n"

  // The line may have been cut inside a character.
  line = if last.line.size == tail.max_line_bytes {
    last.line.trim_partial_char()
  } else {
    last.line[..]
  }

  label + seconds(last.at) + marked(line)
}

fn omitted_line(count: Int) -> Text { "Omitted lines: {count}\n" }

fn seconds(at: Duration) -> Text { at.float_seconds().to_fixed(3) }

fn render(run: Run, headline: Str, rows: [Row]) -> Text {
  claim result.starts_with(headline)
  claim every line in lines_in(rows) { result.contains(marked(line)) }
  claim every beat in run.last_beats { result.contains(last_line(beat)) }
  claim if run.omitted_lines is some(count) { result.contains(omitted_line(count)) }

  var text = """
    {headline}
    Command: {printf.replace_control_chars(run.command.map(word => quoted(word)).join(" "))}
    Process: {run.pid}
    Started: {zone.format("%Y-%m-%d %H:%M:%S UTC", run.started)}

    """
  add_last_lines(edit text, run.last_beats)
  if run.omitted_lines is some(count) { text.add(omitted_line(count)) }
  text.add("\nTimeline, in seconds from the start (| output, # sample, * event)\n")
  add_timeline(edit text, rows)
  text
}

fn add_last_lines(edit text: Text, beats: [LastBeat]) {
  claim text.starts_with(old text)
  claim every beat in beats { text.contains(last_line(beat)) }

  for beat in beats { text.add(last_line(beat)) }
}

// Rows with the same place stay in the order that they're given.
pub fn add_timeline(edit text: Text, rows: [Row]) {
  claim text.starts_with(old text)
  claim every row in rows {
    every line in row.lines() { text.contains(marked(line)) }
  }

  sorted = rows.sorted_by(row => row.place())
  for done, row in sorted {
    invariant every each in sorted[..done] {
      every line in each.lines() { text.contains(marked(line)) }
    }

    add_row(edit text, row)
  }
}

fn add_row(edit text: Text, row: Row) {
  claim text.starts_with(old text)
  claim every line in row.lines() { text.contains(marked(line)) }

  time = seconds(row.at).pad_start(9)
  match row.entry {
    :output(bytes) => for line in (bytes.strip_suffix("\n") else bytes).split('\n') {
      text.add(time)
      text.add(marked(line))
    }
    :sample(words) => text.add("{time} # {words}\n")
    :event(words) => text.add("{time} * {words}\n")
  }
}

// Quotes a word as a shell would need it.
fn quoted(word: Str) -> Text {
  is_plain = word.bytes.all(c => c.is_letter() or c.is_digit() or "_-+=/.,:@%".has(c))
  if is_plain and not word.is_empty() { word } else { "'{word.replace("'", `'\''`)}'" }
}

// A report that couldn't be saved keeps its text, so that it can still be shown.
pub type Saved = written(headline: Text, path: Path) | unsaved(text: Text, cause: io.Error)

// Saves a report atomically. Each run has a name of its own.
pub fn save(folder: Path, run: Run, headline: Str, rows: [Row]) -> Saved {
  // Every line of output is in what's saved, or else in what's handed back to be shown.
  claim before io.save(_, bytes, _) {
    bytes.starts_with(headline) and every line in lines_in(rows) { bytes.contains(marked(line)) }
  }

  claim before io.save(_, bytes, _) {
    every beat in run.last_beats { bytes.contains(last_line(beat)) }
  }

  claim before io.save(_, bytes, _) {
    if run.omitted_lines is some(count) { bytes.contains(omitted_line(count)) }
  }

  claim if result is :unsaved(text, _) {
    every line in lines_in(rows) { text.contains(marked(line)) }
  }

  claim if result is :written(_, _) { io.save returned _ }

  // It's written in one durable, atomic step, and in no other way.
  claim before io.save(_, _, durable) { durable and io.save never called }
  claim never uses files except [io.save]

  name = "blackbox-{zone.format("%Y%m%d-%H%M%S", run.started)}-{run.pid}.txt"
  path: Path = "{folder}/{name}"
  text = render(run, headline, rows)
  io.save(path, text) catch cause { return :unsaved(text, cause) }
  :written(headline, path)
}
