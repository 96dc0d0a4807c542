// Keeps routine lines out of a transcript, which gets the rest as if they had never been printed.
import ./finder { Wanted }
import ./report { Row }
import ./tail { max_line_bytes }
import ./transcript { Transcript }

type Source = program | keys

// A part of one line.
data Piece { source: Source, bytes: List<u8>, at: Duration }

type Verdict = undecided | keep | omit

pub type Sieve {
  texts: List<Wanted>,
  pub readonly kept: Transcript,
  omitted: Int = 0,
  // The rest is about the current line, whose pieces are held back until there's a verdict.
  start: List<u8> = [],
  verdict: Verdict = :undecided,
  held: List<Piece> = [],
}

pub fn Sieve.new(take texts: List<Wanted>, lines: tail.Capacity) -> Sieve {
  Sieve { texts, kept: Transcript.new(lines) }
}

// Adds output that the program has outlived.
pub fn Sieve.add(edit self, output: [u8], at: Duration) {
  if @texts.is_empty() { @kept.add(output, at) } else { @sift(:program, output, at) }
}

pub fn Sieve.add_echo(edit self, echo: [u8], at: Duration) {
  if @texts.is_empty() { @kept.add_echo(echo, at) } else { @sift(:keys, echo, at) }
}

fn Sieve.sift(edit self, source: Source, output: [u8], at: Duration) {
  for part in output.split_inclusive('\n') {
    is_end = part.ends_with("\n")
    @start.extend(part.first_items(max_line_bytes - @start.size))
    if @verdict is :undecided and (is_end or @start.size == max_line_bytes) { @decide() }
    @place(source, part, at)
    if is_end { @begin_line() }
  }
}

fn Sieve.begin_line(edit self) {
  @start.clear()
  @verdict = :undecided
}

// A color that's cut off is left out too, so that its digits can't pass for a text.
fn is_routine(start: [u8], texts: [Wanted]) -> Bool {
  plain = report.without_colors(start[..finder.start_of_open_code(start)])
  texts.any(text => plain.contains(text))
}

fn Sieve.decide(edit self) {
  @verdict = if is_routine(@start, @texts) { :omit } else { :keep }
  if @verdict is :omit { @omitted += 1 }
  for piece in replace(edit @held, []) { @place(piece.source, piece.bytes, piece.at) }
}

fn Sieve.place(edit self, source: Source, bytes: [u8], at: Duration) {
  match @verdict {
    :undecided => @held.push(Piece { source, bytes, at })
    :keep => put(edit @kept, source, bytes, at)
    :omit => {}
  }
}

fn put(edit into: Transcript, source: Source, bytes: [u8], at: Duration) {
  match source {
    :program => into.add(bytes, at)
    :keys => into.add_echo(bytes, at)
  }
}

// Judges a line that has no newline yet by what there is of it. Call this before making a report.
pub fn Sieve.settle(edit self) {
  if not @held.is_empty() { @decide() }
}

pub fn Sieve.rows(self) -> List<Row> { @kept.rows() }

// How many lines were left out, if any were to be.
pub fn Sieve.omitted_lines(self) -> Int? {
  if @texts.is_empty() { none } else { @omitted }
}
