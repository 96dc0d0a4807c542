// The output that goes in a report.
//
// Late output (see life.stet) is kept apart from the ring, so that a grandchild's flood can't push
// the final words out. That goes even if the terminal has closed, since a grandchild may have
// spoken and gone before the recorder got to look.
//
// The echo of keys is kept apart too, until the program next speaks, so that typing at a frozen
// program can't push its words out.
import ./late { Late }
import ./report { Row }
import ./tail { Tail, unnumbered }

pub type Source = program | echo | late

pub type Transcript { ring: Tail, echo: Tail, late: Late = Late.new() }

// All the output that's held.
pub spec fn Transcript.text(self) -> [u8] { @ring.text() + @echo.text() + @late.bytes }

// The same, without what has been typed since the program last spoke.
pub spec fn Transcript.words(self) -> [u8] { @ring.text() + @late.bytes }

pub spec fn Transcript.late_text(self) -> [u8] { @late.bytes }
pub spec fn Transcript.is_ring_full(self) -> Bool { @ring.is_full() }
pub spec fn Transcript.room_for_late(self) -> Int { (128 << 10) - @late.bytes.size }

pub fn Transcript.new(lines: tail.Capacity) -> Transcript {
  Transcript { ring: Tail.new(lines), echo: Tail.new(lines) }
}

// Adds output that the program has outlived. A process can look dead for a moment while its threads
// come and go, so anything that was taken for late goes in the ring first.
pub fn Transcript.add(edit self, output: [u8], at: Duration, number: Int = unnumbered) {
  // What's held is the very end of the output, and nothing is dropped until the ring is full.
  claim ((old self).text() + output).ends_with(@text())
  claim @is_ring_full() or @text() == (old self).text() + output
  claim @late.bytes.is_empty()

  @ring.move_from(edit @echo)
  @ring.add_chunks(@take_late().chunks())
  @ring.add(output, at, number)
}

pub fn Transcript.add_echo(edit self, echo: [u8], at: Duration, number: Int = unnumbered) {
  // It pushes nothing out, and takes none of the room for late output.
  claim @words() == (old self).words() and @room_for_late() == (old self).room_for_late()

  @echo.add(echo, at, number)
}

pub fn Transcript.add_late(edit self, output: [u8], at: Duration) {
  // Late output pushes nothing out, and its first 128 KiB are all kept.
  claim @text() == (old self).text() + output.first_items((old self).room_for_late())
  claim @room_for_late() == max((old self).room_for_late() - output.size, 0)

  @late.add(output, at)
}

pub fn Transcript.add_from(
  edit self,
  source: Source,
  bytes: [u8],
  at: Duration,
  number: Int = unnumbered,
) {
  match source {
    :program => @add(bytes, at, number)
    :echo => @add_echo(bytes, at, number)
    :late => @add_late(bytes, at)
  }
}

// Removes the late output, and returns it.
pub fn Transcript.take_late(edit self) -> Late { replace(edit @late, Late.new()) }

// Undoes `take_late`.
pub fn Transcript.put_back_late(edit self, take taken: Late) {
  proved require @late_text().size == 0

  @late = taken
}

pub fn Transcript.has_dropped_after(self, line_number: Int) -> Bool {
  @ring.last_lost is some(lost) and lost > line_number
}

// `others` were kept elsewhere, and are newer than whatever was dropped.
pub fn Transcript.rows(self, others: [Row] = []) -> List<Row> {
  claim report.lines_in(result) == report.lines_of(@text()) + report.lines_in(others)

  var rows = report.output_rows(@ring.chunks() + @echo.chunks() + @late.chunks()) + others
  if @ring.has_dropped and rows.map(row => row.place()).min() is some((at, line_number)) {
    rows.insert(0, Row { at, line_number, entry: :event("earlier output was dropped") })
  }

  rows
}
