// The output that goes in a report.
//
// What's read after the program's death is *late*. It has the program's final words, and perhaps a
// grandchild's output after them. It's kept apart from the ring, so that a grandchild's flood can't
// push those words out. That goes even if the terminal has closed, since a grandchild may have
// spoken and gone before the recorder got to look.
import ./report { Row }
import ./tail { Tail }

// This is more than a pseudo-terminal can hold, so it covers all that the program wrote.
const max_late_bytes = 128 << 10

pub type Transcript { ring: Tail, late: List<u8> = [], late_at: Duration = 0s }
  // No flood after the death makes it any bigger than this.
  claim @late.size <= 128 << 10

pub fn Transcript.new(lines: tail.Capacity) -> Transcript { Transcript { ring: Tail.new(lines) } }

// Adds output that the program has outlived. A process can look dead for a moment while its threads
// come and go, so anything that was taken for late goes in the ring first.
pub fn Transcript.add(edit self, output: [u8], at: Duration) {
  @ring.add(replace(edit @late, []), @late_at)
  @ring.add(output, at)
}

pub fn Transcript.wants_late(self) -> Bool { @late.size < max_late_bytes }

pub fn Transcript.add_late(edit self, output: [u8], at: Duration) {
  if not @wants_late() or output.is_empty() { return }
  @late.extend(output.first_items(max_late_bytes - @late.size))
  @late_at = at
}

pub fn Transcript.rows(self) -> List<Row> {
  var late = Tail.new(@late.size + 1)
  late.add(@late, @late_at)
  var rows = report.output_rows(@ring.lines() + late.lines())
  if @ring.has_dropped and rows.first() is some(first) {
    rows.insert(0, report.note(first.at, "earlier output was dropped"))
  }

  rows
}

test "a flood after the end doesn't push out the final words" {
  var transcript = Transcript.new(1)
  transcript.add("old\nnew\nfinal ", 1s)
  transcript.add_late("words\n", 2s)
  while transcript.wants_late() { transcript.add_late("noise\n", 2s) }
  expect transcript.rows().first_items(4).map(row => row.text)
    == ["* earlier output was dropped", "| new", "| final words", "| noise"]
}

test "late output is kept up to its limit, and no further" {
  var transcript = Transcript.new(1)
  for second in 1..=100 { transcript.add_late("x".repeat(10_000), 1s * second) }
  expect transcript.rows() == [Row { at: 14s, text: "| " + "x".repeat(128 << 10) }]
}

test "output stays in order if the program turns out to be alive" {
  var transcript = Transcript.new(5)
  transcript.add_late("one\n", 1s)
  transcript.add("two\n", 2s)
  expect transcript.rows().map(row => row.text) == ["| one", "| two"]
}
