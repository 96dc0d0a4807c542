// Keeps routine lines out of a transcript, which gets the rest as if they had never been printed.
//
// The program's final words have to be in a report, routine or not, and a wrapper's line may follow
// them. So routine lines are set aside in routine.stet, where the newest stay. Late output isn't
// judged at first, since any of its lines may be those words. life.stet says for how long.
import ./color
import ./late { Late }
import ./report { Row, lines_of }
import ./routine { RoutineLines }
import ./tail { max_line_bytes }
import ./transcript { Source, Transcript }
import ./wanted { Wanted }

// A part of one line.
data Piece { source: Source, bytes: List<u8>, at: Duration }

// What becomes of a line. The last three are for routine ones.
type Verdict =
  | undecided  // Its pieces are held back.
  | keep  // It goes in the transcript.
  | set_aside  // It goes among the routine lines, and stays if it's one of the newest.
  | spare  // It may be the start of the final words, so it goes where late output can finish it.
  | omit  // It's a grandchild's, after those words, and mustn't push them out.

pub type Sieve {
  texts: List<Wanted>,
  lines: tail.Capacity,
  pub readonly kept: Transcript,
  routine: RoutineLines,
  pub readonly judges_late: Bool = false,
  // The rest is about the current line.
  number: Int = 0,
  start: List<u8> = [],
  said: List<u8> = [],  // Its start again, without what was typed.
  verdict: Verdict = :undecided,
  held: List<Piece> = [],
}
  // No line makes it hold back more than this.
  claim size_of(@held) <= @start.size <= 1000 and @said.size <= 1000
  claim @held.is_empty() or @verdict is :undecided
  claim every piece in @held { (piece.source is :late) == @judges_late }
  claim @verdict is not :omit or @judges_late

  // With no texts, it has nothing but the transcript.
  claim if @texts.is_empty() {
    @held.is_empty() and @said.is_empty() and @routine.last_words() is none
  }

spec fn size_of(pieces: [Piece]) -> Int { pieces.sum(piece => piece.bytes.size) }

spec fn only_adds_late(earlier: Transcript, later: Transcript) -> Bool {
  later.text().starts_with(earlier.text()) and later.late_text().starts_with(earlier.late_text())
}

pub spec fn Sieve.is_off(self) -> Bool { @texts.size == 0 }
pub spec fn Sieve.keeps_all_late(self) -> Bool { @is_off() or not @judges_late }
pub spec fn Sieve.is_settled(self) -> Bool { @held.size == 0 }

// Whether this much late output would leave no room for more of the program's own.
pub spec fn Sieve.is_filled_by(self, size: Int) -> Bool {
  not @keeps_all_late() or size >= @kept.room_for_late()
}

// Whether it has all the late output that `earlier` had, and with no texts, all the rest as well.
pub spec fn Sieve.still_has(self, earlier: Sieve) -> Bool {
  @texts == earlier.texts
    and @kept.late_text().starts_with(earlier.kept.late_text())
    and (not @is_off() or @kept.text().starts_with(earlier.kept.text()))
}

// The lines that a report has to have.
pub spec fn Sieve.lines_held(self) -> List<List<u8>> {
  lines_of(@kept.text()) + @routine.lines_beside(@kept)
}

pub fn Sieve.new(take texts: List<Wanted>, lines: tail.Capacity) -> Sieve {
  Sieve { texts, lines, kept: Transcript.new(lines), routine: RoutineLines.new(lines) }
}

// Adds output that the program has outlived.
pub fn Sieve.add(edit self, output: [u8], at: Duration) {
  proved require not @judges_late

  @take_in(:program, output, at)
}

pub fn Sieve.add_echo(edit self, echo: [u8], at: Duration) {
  proved require not @judges_late

  @take_in(:echo, echo, at)
}

pub fn Sieve.add_late(edit self, output: [u8], at: Duration) {
  // It pushes nothing out, and none of it is omitted while it may be the program's own.
  claim only_adds_late(old @kept, @kept)
  claim if @keeps_all_late() {
    @kept.text() == old @kept.text() + output.first_items(old @kept.room_for_late())
      and @kept.room_for_late() == max(old @kept.room_for_late() - output.size, 0)
  }

  @take_in(:late, output, at)
}

// Call this once all that may be the program's final words has been read.
pub fn Sieve.start_judging_late(edit self) {
  if @judges_late { return }
  @settle()
  @judges_late = true
}

// Output that isn't to be judged goes straight through, which is far quicker than a line at a time.
fn Sieve.take_in(edit self, source: Source, output: [u8], at: Duration) {
  proved require source is :late or not @judges_late

  if @texts.is_empty() or (source is :late and not @judges_late) {
    return @kept.add_from(source, output, at)
  }

  // What was wrongly taken for late has to be judged before it can go in the ring.
  if source is :program {
    for chunk in @kept.take_late().chunks() { @sift(:program, chunk.bytes, chunk.at) }
  }

  @sift(source, output, at)
}

fn Sieve.sift(edit self, source: Source, output: [u8], at: Duration) {
  proved require not @is_off() and (source is :late) == @judges_late
  claim if @judges_late { only_adds_late(old @kept, @kept) }

  for part in output.split_inclusive('\n') {
    @add_to_line(source, part, at)
    if part.ends_with("\n") { @end_line() }
  }
}

fn Sieve.add_to_line(edit self, source: Source, part: [u8], at: Duration) {
  proved require not @is_off() and (source is :late) == @judges_late

  // A line is judged once, by its first 1,000 bytes, and counts once if it's routine.
  claim @start == (old @start + part).first_items(1000)
  claim if old @verdict is :undecided and (part.ends_with("\n") or @start.size == 1000) {
    if is_routine(@start, @texts) {
      @verdict == (if @judges_late { Verdict.omit } else { Verdict.set_aside })
        and @routine.count == old @routine.count + 1
    } else {
      @verdict is :keep and @routine.count == old @routine.count
    }
  } else {
    @verdict == old @verdict and @routine.count == old @routine.count
  }

  // Only a line that's kept can push anything out.
  claim if @verdict is not :keep | :spare { @kept == old @kept }
  claim if @judges_late { only_adds_late(old @kept, @kept) }

  @start.extend(part.first_items(max_line_bytes - @start.size))
  if source is :program { @said.extend(part.first_items(max_line_bytes - @said.size)) }
  if @verdict is :undecided and (part.ends_with("\n") or @start.size == max_line_bytes) {
    @decide(@judge())
  }

  @place(source, part, at)
}

fn Sieve.end_line(edit self) {
  proved require @is_settled()

  // A routine line with the program's words is set aside, until another line has some.
  claim if not has_words(old @said) {
    @routine.last_words() == old @routine.last_words()
  } else if old @verdict is :set_aside {
    @routine.last_words() == old @routine.current_line()
  }

  claim @kept == old @kept and @routine.count == old @routine.count

  if has_words(@said) {
    match @verdict {
      :set_aside => @routine.end_spoken_line()
      :spare => @routine.add_spared_line()
      :undecided | :keep | :omit => @routine.note_words()
    }
  } else if @verdict is :set_aside {
    @routine.end_unanswered_line()
  }

  @number += 1
  @start.clear()
  @said.clear()
  @verdict = :undecided
}

fn Sieve.judge(self) -> Verdict {
  if not is_routine(@start, @texts) { :keep } else if @judges_late { :omit } else { :set_aside }
}

fn is_routine(start: [u8], texts: [Wanted]) -> Bool {
  // Where there are no escape codes, it's routine just when a text is there.
  claim if color.has_no_codes(start) {
    result == any text in texts { start.contains(text) }
  }

  plain = color.strip_start(start)
  texts.any(text => plain.contains(text))
}

// A long line may have its words further on.
fn has_words(start: [u8]) -> Bool {
  start.size == max_line_bytes or not color.strip_start(start).trim().is_empty()
}

fn Sieve.decide(edit self, verdict: Verdict) {
  proved require verdict is not :undecided and (verdict is not :omit or @judges_late)

  // Nothing that was held back is forgotten.
  claim every piece in old @held { Sieve.place(source: piece.source, bytes: piece.bytes) called }
  claim @is_settled()
  claim if verdict is :set_aside | :omit { @kept == old @kept }
  claim if @judges_late { only_adds_late(old @kept, @kept) }
  claim if not @judges_late and old @kept.late_text().size == 0 { @kept.late_text().size == 0 }

  @verdict = verdict
  if verdict is :set_aside | :omit { @routine.count_line() }
  for piece in replace(edit @held, []) { @place(piece.source, piece.bytes, piece.at) }
}

fn Sieve.place(edit self, source: Source, bytes: [u8], at: Duration) {
  proved require (source is :late) == @judges_late
  proved require if @verdict is :undecided {
    not @is_off() and size_of(@held) + bytes.size <= @start.size
  }

  // The program's words are held back, or are at the end of the transcript that they're for.
  claim if source is :program {
    match @verdict {
      :undecided => @held == old @held + [Piece { source, bytes, at }]
      :keep | :spare => ends_in(old @kept, bytes, @kept)
      :set_aside => (old @routine.current_line()) is some(earlier)
        and @routine.current_line() is some(later)
        and ends_in(earlier, bytes, later)
      :omit => false
    }
  }

  match @verdict {
    :undecided => @held.push(Piece { source, bytes, at })
    :keep | :spare => @kept.add_from(source, bytes, at, @number)
    :set_aside => @routine.add_to_line(source, bytes, at, @number)
    :omit => {}
  }
}

spec fn ends_in(earlier: Transcript, output: [u8], later: Transcript) -> Bool {
  (earlier.text() + output).ends_with(later.text())
    and (later.is_ring_full() or later.text() == earlier.text() + output)
}

// Judges a line that has no newline yet by what there is of it, and keeps it, along with whatever
// is added to it later, if it may be the final words. Call this before making a report.
pub fn Sieve.settle(edit self) {
  claim @is_settled()

  // Neither late output nor a line that the program may have ended on is omitted.
  claim @kept.late_text().starts_with(old @kept.late_text())
  claim if has_words(old @said) { @routine.count == old @routine.count }
  claim if @is_off() { @kept == old @kept }

  // What's held back is older than any late output, but adding it to the transcript would move that
  // into the ring, as after a false death. So the late output is out of the way meanwhile.
  late = if @judges_late { Late.new() } else { @kept.take_late() }
  has_spoken = has_words(@said)
  goes_on_late = not late.bytes.is_empty()
  if not @held.is_empty() {
    @decide(verdict_on_unfinished(@judge(), has_spoken, goes_on_late))
  }

  if has_spoken or goes_on_late or @verdict is :set_aside {
    @end_line()

    // What's still to come of its last line isn't judged as a line of its own.
    if not late.bytes.ends_with("\n") { @verdict = :keep }
  }

  if not @judges_late { @kept.put_back_late(late) }
}

// `usual` is what the line would get if it ended here.
table verdict_on_unfinished(usual: Verdict, has_spoken: Bool, goes_on_late: Bool) -> Verdict {
  :keep | _    | _    => :keep
  _     | true | _    => :spare
  _     | _    | true => :keep
  _     | _    | _    => usual
}

// Lets go of the rows after `settle`, but goes on with the count and with the current line.
pub fn Sieve.start_over(edit self) {
  @routine.start_over(@kept)
  @kept = Transcript.new(@lines)
}

// The report puts these in order.
pub fn Sieve.rows(self) -> List<Row> {
  claim report.lines_in(result) == @lines_held()

  @routine.rows_with(@kept)
}

// How many lines were left out, or none if there are no texts to look for.
pub fn Sieve.omitted_lines(self) -> Int? {
  if @texts.is_empty() { none } else { @routine.omitted(@kept) }
}
