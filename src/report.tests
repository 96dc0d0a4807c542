import ./paint { Color, colored }
import ./tail { Tail }
import ./timelines { shown }

test "a report is a timeline under a headline" {
  run = Run { command: ["drive", "--to", "Ann's room", ""], pid: 42, started: Moment.epoch() }
  lines = [tail.Chunk { at: 5ms, bytes: "go\n".bytes }, tail.Chunk { at: 2s, bytes: "ow".bytes }]
  rows = output_rows(lines) + [note(1s, "between"), note(2s, "the end")]
  expect render(run, "CRASH", rows) == """
    CRASH
    Command: drive --to 'Ann'\\''s room' ''
    Process: 42
    Started: 1970-01-01 00:00:00 UTC

    Timeline, in seconds from the start (| output, # sample, * event)
        0.005 | go
        1.000 * between
        2.000 | ow
        2.000 * the end

    """
}

test "a long line comes out whole, even if the ring split it inside a character" {
  line = "a" + "é".repeat(tail.max_line_bytes)
  var ring = Tail.new(5)
  ring.add(line, 1s)
  expect shown(output_rows(ring.chunks())) == ["1.000 | {line}"]
}

test "each line of a row gets the time, even if it's empty or has no newline" {
  ending = each("", "\n", "\r\n")
  row = Row { at: 1s, entry: :output("a\r\n\nb{ending}".bytes) }
  expect shown([row]) == ["1.000 | a", "1.000 | ", "1.000 | b"]
}

test "colors are dropped, and other controls are escaped" {
  expect readable("\u{1b}[1;31mERROR\u{1b}[0m\tstall\r") == "ERROR\tstall"
  expect readable("10%\r20%") == `10%\r20%`
  expect readable("\u{1b}[2Jcut off\u{1b}[3") == `\u{1b}[2Jcut off\u{1b}[3`
  expect readable("\u{1b}(0\u{e}\u{1b}(") == `\u{1b}(0\u{0e}\u{1b}(`
  expect readable([0xff, 'a']) == "\u{fffd}a"
}

test "no output can act on the terminal that shows the report" (line: List<u8>) {
  expect readable(line).char_list().all(c => c == '\t' or not c.is_unsafe_to_print())
}

test "each beat's last line comes after the start, as the timeline would show it" {
  lines = ["\u{1b}[32mtick\u{1b}[0m 1\r2\r".bytes, ("x" + "é".repeat(500)).bytes[..1000]]
  last_beats = [
    LastBeat { text: "tick".bytes, sighting: Sighting { at: 12.345s, line: lines[0] } },
    LastBeat { text: "lidar: scan".bytes, sighting: none },
    LastBeat { text: "x".bytes, sighting: Sighting { at: 0s, line: lines[1] } },
  ]
  run = Run { command: ["drive"], pid: 42, started: Moment.epoch(), last_beats }
  expect render(run, "CRASH", []).lines()[3..8] == [
    "Started: 1970-01-01 00:00:00 UTC",
    `Last "tick": 12.345 | tick 1\r2`,
    `Last "lidar: scan": never`,
    `Last "x": 0.000 | x` + "é".repeat(499),
    "",
  ]
}

test "a line reads the same however it's colored" (paint: List<List<Color>>) {
  expect readable(colored("(B) [1m", paint)) == "(B) [1m"
}
