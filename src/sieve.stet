// Keeps routine lines out of a transcript, which gets the rest as if they had never been printed.
//
// The program's final words have to be in a report, routine or not. So its newest line is set aside
// until it prints another. Late output isn't judged until the terminal has been drained, since any
// of its lines may be those words, with a grandchild's after them.
import ./finder { Wanted }
import ./report { Row }
import ./tail { max_line_bytes }
import ./transcript { Transcript }

type Source = program | keys | grandchild

// A part of one line.
data Piece { source: Source, bytes: List<u8>, at: Duration }

type Verdict = undecided | keep | omit

pub type Sieve {
  texts: List<Wanted>,
  pub readonly kept: Transcript,
  lines: tail.Capacity,
  omitted: Int = 0,                // This includes `last_words`.
  last_words: Transcript? = none,  // The program's newest line that isn't blank, if it's routine.
  is_drained: Bool = false,
  // The rest is about the current line, whose pieces are held back until there's a verdict.
  start: List<u8> = [],
  said: List<u8> = [],  // Its start again, without what was typed.
  verdict: Verdict = :undecided,
  held: List<Piece> = [],
  aside: Transcript,  // Where it goes if it's routine.
}

pub fn Sieve.new(take texts: List<Wanted>, lines: tail.Capacity) -> Sieve {
  Sieve { texts, kept: Transcript.new(lines), lines, aside: Transcript.new(lines) }
}

// Adds output that the program has outlived, and judges any that was wrongly taken for late.
pub fn Sieve.add(edit self, output: [u8], at: Duration) {
  if @texts.is_empty() { return @kept.add(output, at) }
  late = @kept.take_late()
  @sift(:program, late.bytes, late.at)
  @sift(:program, output, at)
}

pub fn Sieve.add_echo(edit self, echo: [u8], at: Duration) {
  if @texts.is_empty() { @kept.add_echo(echo, at) } else { @sift(:keys, echo, at) }
}

pub fn Sieve.add_late(edit self, output: [u8], at: Duration) {
  if @is_drained { @sift(:grandchild, output, at) } else { @kept.add_late(output, at) }
}

// The terminal was found empty after the program's end, so all of its own words have been read.
pub fn Sieve.note_drained(edit self) {
  if @texts.is_empty() or @is_drained { return }
  @settle()
  @is_drained = true
}

fn Sieve.sift(edit self, source: Source, output: [u8], at: Duration) {
  for part in output.split_inclusive('\n') {
    is_end = part.ends_with("\n")
    @start.extend(part.first_items(max_line_bytes - @start.size))
    if source is :program { @said.extend(part.first_items(max_line_bytes - @said.size)) }
    if @verdict is :undecided and (is_end or @start.size == max_line_bytes) {
      @decide(is_routine(@start, @texts))
    }

    @place(source, part, at)
    if is_end { @end_line() }
  }
}

fn Sieve.end_line(edit self) {
  line = replace(edit @aside, Transcript.new(@lines))
  if has_words(@said) {
    @last_words = if @verdict is :omit { line } else { none }
  }

  @start.clear()
  @said.clear()
  @verdict = :undecided
}

// A color that's cut off is left out too, so that its digits can't pass for a text.
fn uncolored(start: [u8]) -> List<u8> {
  report.without_colors(start[..finder.start_of_open_code(start)])
}

fn is_routine(start: [u8], texts: [Wanted]) -> Bool {
  plain = uncolored(start)
  texts.any(text => plain.contains(text))
}

// A long line may have its words further on.
fn has_words(start: [u8]) -> Bool {
  start.size == max_line_bytes or not uncolored(start).trim().is_empty()
}

fn Sieve.decide(edit self, is_omitted: Bool) {
  @verdict = if is_omitted { :omit } else { :keep }
  if is_omitted { @omitted += 1 }
  for piece in replace(edit @held, []) { @place(piece.source, piece.bytes, piece.at) }
}

fn Sieve.place(edit self, source: Source, bytes: [u8], at: Duration) {
  match @verdict {
    :undecided => @held.push(Piece { source, bytes, at })
    :keep => put(edit @kept, source, bytes, at)
    :omit => put(edit @aside, source, bytes, at)
  }
}

fn put(edit into: Transcript, source: Source, bytes: [u8], at: Duration) {
  match source {
    :program => into.add(bytes, at)
    :keys => into.add_echo(bytes, at)
    :grandchild => into.add_late(bytes, at)
  }
}

// Judges a line that has no newline yet by what there is of it, and keeps it, along with whatever
// is added to it later, if it may be the final words. Call this before making a report.
pub fn Sieve.settle(edit self) {
  if @texts.is_empty() { return }
  late = if @is_drained { tail.Line {} } else { @kept.take_late() }
  may_be_final = has_words(@said) or not late.bytes.is_empty()
  if not @held.is_empty() { @decide(not may_be_final and is_routine(@start, @texts)) }
  if may_be_final {
    @end_line()
    if not late.bytes.ends_with("\n") { @verdict = :keep }
  }

  @kept.add_late(late.bytes, late.at)
}

// Lets go of the rows after `settle`, but goes on with the count and with the current line.
pub fn Sieve.start_over(edit self) {
  @omitted = @omitted_lines() else 0
  @last_words = none
  @kept = Transcript.new(@lines)
}

// The report puts these in order by their times.
pub fn Sieve.rows(self) -> List<Row> {
  if @last_words is some(line) { @kept.rows() + line.rows() } else { @kept.rows() }
}

// How many lines were left out, or none if there are no texts to look for.
pub fn Sieve.omitted_lines(self) -> Int? {
  if @texts.is_empty() { return none }
  if @last_words is none { @omitted } else { @omitted - 1 }
}
