import ./paint { Color, colored }
import ./timelines { shown }

fn sieve_of(texts: [Str], lines: tail.Capacity) -> Sieve {
  Sieve.new(texts.map(text => copy text.bytes), lines)
}

// The timeline and the count, as a report would have them.
fn Sieve.reported(edit self) -> (List<Text>, Int?) {
  @settle()
  (shown(@rows()), @omitted_lines())
}

// This many routine lines leave no place for an older one.
const ten_ticks = "tick\n".repeat(10)

fn tick_rows(count: Size, second: Int) -> List<Text> { List.filled(count, "{second}.000 | tick") }

test "omitted lines take no place, and each counts once" {
  var sieve = sieve_of(["tick", "battery ok", "tick"], 2)
  sieve.add("WARN\n" + "tick, battery ok\n".repeat(400), 1s)
  sieve.add("tick" + "x".repeat(9000) + "tick\n{ten_ticks}Tick\nlast ", 2s)
  sieve.add("words", 3s)
  expect sieve.reported()
    == (["1.000 | WARN"] + tick_rows(10, 2) + ["2.000 | Tick", "3.000 | last words"], 401)
}

test "the text has to end within a line's first 1,000 bytes, counting colors" {
  (padding, is_omitted) = each((992, true), (993, false))
  line = "x".repeat(padding) + "ti\u{1b}[1mck" + "y".repeat(each(0, 2000))
  var sieve = sieve_of(["tick"], 9)
  for chunk in "{line}\n{ten_ticks}end".bytes.chunks(each(1, 7, 9000)) { sieve.add(chunk, 1s) }
  rows: List<Text> = if is_omitted { [] } else { ["1.000 | " + line.replace("\u{1b}[1m", "")] }
  expect sieve.reported() == (rows + tick_rows(10, 1) + ["1.000 | end"], 1 - rows.size)
}

test "the digits of a color are no text, even if the 1,000 bytes end among them" {
  var sieve = sieve_of(["31"], 9)
  sieve.add("x".repeat(each(990..1000)) + "\u{1b}[31mWARN\n" + "31\n".repeat(10) + "end", 1s)
  expect sieve.reported().1 == 0
}

test "a line is routine however it's colored" (paint: List<List<Color>>) {
  expect is_routine(colored("tick\n", paint), [copy "tick".bytes])
}

test "neither a color nor the start of one is a word" {
  code = each(Color.all).code
  expect not has_words(code.bytes[..each(0..=code.size)])
}

test "a typed line is judged along with its prompt, and an omitted one takes no place" {
  var sieve = sieve_of(["? tick", "stop"], 2)
  sieve.add("mode? ", 1s)
  sieve.add_echo("tick\n", 2s)
  sieve.add("speed? ", 3s)
  sieve.add_echo("12\ntick\n" + "stop\n".repeat(12) + "stop", 4s)
  stops = List<Text>.filled(10, "4.000 | stop")
  expect sieve.reported()
    == (["2.000 | mode? tick", "4.000 | speed? 12", "4.000 | tick"] + stops, 3)
}

test "an omitted line doesn't make typed lines push others out" {
  var sieve = sieve_of(["tick"], 1)
  sieve.add("WARN\n", 1s)
  sieve.add_echo("hello?\n", 2s)
  sieve.add("ti", 3s)
  sieve.add("ck\n", 3s)
  expect sieve.reported() == (["1.000 | WARN", "2.000 | hello?", "3.000 | tick"], 0)
}

test "the final words stay even if they're routine, and push nothing out" {
  words = "tick " + "x".repeat(each(1, 1500))
  var sieve = sieve_of(["tick"], 2)
  sieve.add("WARN 1\nWARN 2\n" + ten_ticks, 1s)
  sieve.add(words + each("", "\n"), 2s)
  expect sieve.reported()
    == (["1.000 | WARN 1", "1.000 | WARN 2"] + tick_rows(9, 1) + ["2.000 | {words}"], 1)
}

test "a routine line that never ends keeps its end" {
  var sieve = sieve_of(["tick"], 1)
  sieve.add("tick\r".repeat(10_000) + "stalled", 1s)
  (rows, omitted) = sieve.reported()
  expect rows[1] == "1.000 | " + `tick\r`.repeat(200) + "stalled" and omitted == 0
}

test "neither blank lines nor typed ones take the place of the final words" {
  var sieve = sieve_of(["tick"], 2)
  sieve.add(ten_ticks + "tick overflow\n", 1s)
  sieve.add(" \r\n\u{1b}[", 2s)
  sieve.add("0m", 2s)
  sieve.add_echo("hello?\ntick\n" + ten_ticks, 3s)
  rows: List<Text> = ["1.000 | tick overflow", "2.000 |  ", "3.000 | hello?"]
  expect sieve.reported() == (tick_rows(9, 1) + rows + tick_rows(10, 3), 2)
}

test "no amount of typing on their line pushes the final words out" {
  var sieve = sieve_of(["tick"], 1)
  sieve.add("tick overflow", 1s)
  sieve.add_echo("x".repeat(5000) + each("", "\n"), 2s)
  expect sieve.reported().0[0].starts_with("2.000 | tick overflow")
}

test "late lines all stay, and so do the ten before, since they may all be a grandchild's" {
  var sieve = sieve_of(["tick"], 1)
  sieve.add("tick 1\n" + ten_ticks + each("", "\u{1b}[0m"), 1s)
  sieve.add_late("tick 3\nbye\n", 2s)
  expect sieve.reported() == (tick_rows(10, 1) + ["2.000 | tick 3", "2.000 | bye"], 1)
}

test "final words that end in late output are whole" {
  var sieve = sieve_of(["tick"], 1)
  sieve.add(ten_ticks + "tick over", 1s)
  sieve.add_late("flow\n", 2s)
  expect sieve.reported() == (tick_rows(9, 1) + ["2.000 | tick overflow"], 1)
}

test "late lines are judged after all if the program turns out to be alive" {
  var sieve = sieve_of(["tick"], 2)
  sieve.add("WARN\nti", 1s)
  sieve.add_late("ck 1\ntick 2\n" + ten_ticks, 2s)
  sieve.add("end\n", 3s)
  expect sieve.reported() == (["1.000 | WARN"] + tick_rows(10, 2) + ["3.000 | end"], 2)
}

test "late lines keep their times, whether or not the program turns out to be alive" {
  var sieve = sieve_of(["tick"], 9)
  sieve.add_late("WARN\nti", 1s)
  sieve.add_late("ck\n", 2s)
  if each(false, true) { sieve.add("end", 3s) } else { sieve.add_late("end", 3s) }
  expect sieve.reported() == (["1.000 | WARN", "2.000 | tick", "3.000 | end"], 0)
}

test "once late output is judged, routine lines take none of the room for late output" {
  var sieve = sieve_of(["tick"], 1)
  sieve.add_late("tick overflow", 1s)
  sieve.start_judging_late()
  sieve.add_late(", tick\n" + "tick\n".repeat(30_000) + "ti", 2s)
  sieve.start_judging_late()
  sieve.add_late("ck\nWARN\ntick", 2s)
  expect sieve.reported() == (["2.000 | tick overflow, tick", "2.000 | WARN"], 30_002)
}

test "after a fresh start the count goes on, and so does the current line" {
  var sieve = sieve_of(["tick"], 2)
  sieve.add("tick 1\ntick 2\n" + ten_ticks, 1s)
  sieve.add_echo("tick", 2s)
  expect sieve.reported() == (tick_rows(10, 1) + tick_rows(1, 2), 2)
  sieve.start_over()
  sieve.add(" tick\ntick 3\n" + ten_ticks + "x".repeat(1000), 3s)
  expect sieve.reported().1 == 3
  sieve.start_over()
  sieve.add("tick\nend\n", 4s)
  expect sieve.reported() == (["4.000 | tick", "4.000 | end"], 3)
}

test "a long routine line isn't cut inside a character" {
  padding = "x".repeat(each(0..3))
  var sieve = sieve_of(["tick"], 1)
  sieve.add("tick" + "€".repeat(400) + "{padding}\nend", 1s)
  end = "€".repeat((1000 - padding.size) / 3) + padding
  expect sieve.reported() == (["1.000 | ...{end}", "1.000 | end"], 0)
}

table Kind  | words: Text              | is_routine: Bool {
  warning   | "WARN"                   | false
  tick      | "tick"                   | true
  long_tick | "tick" + "x".repeat(994) | true
}

type Repeats = Int where 1 <= it <= 12
data Burst { kind: Kind, count: Repeats }

fn cut_short(line: Str) -> Text {
  if line.size > 1000 { "..." + line.last_bytes(1000) } else { line }
}

test "the newest ten routine lines stay in their places, unless a later line was dropped" (
  bursts: List<Burst>,
  lines: Few,
) {
  var sieve = sieve_of(["tick"], lines), printed = List<(Kind, Text)>()
  for second, burst in bursts + [Burst { kind: :warning, count: 1 }] {
    var output = ""
    for _ in 0..burst.count {
      // A long one has 1,000 bytes if its number has one digit.
      line = "{burst.kind.words} {printed.size}"
      output.add("{line}\n")
      printed.push((burst.kind, "{second}.000 | {cut_short(line)}"))
    }

    sieve.add(output, 1s * second)
  }

  // Go back from the end, until there's a line that has no place.
  var expected = List<Text>(), places = 0, ticks = 0
  for _, (kind, row) in reverse printed {
    if kind.is_routine and ticks == 10 { continue }
    if kind.is_routine { ticks += 1 } else { places += 1 }
    if places > lines {
      expected.insert(0, "{expected[0].cut(' ').0} * earlier output was dropped")
      break
    }

    expected.insert(0, row)
  }

  expect sieve.reported() == (expected, printed.count(line => line.0.is_routine) - ticks)
}

table Word | bytes: Text {
  a        | "a"
  b        | "b"
  ab       | "ab"
  space    | " "
  newline  | "\n"
  color    | "\u{1b}[1m"
  filler   | "x".repeat(499)
}

data Write { is_typed: Bool, words: List<Word> }
type Few = Int where 1 <= it <= 4

// The plain way: find the lines in all of the output, leave out the bytes of the routine ones, and
// then put the newest of those back.
fn modeled(writes: [Write], lines: Few) -> (List<Text>, Int?) {
  all_lines =
    writes.flat_map(write => write.words.map(word => word.bytes)).join("").split('\n').list()
  var is_omitted =
    all_lines.map(line => line.first_bytes(1000).replace("\u{1b}[1m", "").contains("ab"))
  final_line = final_line_in(writes)
  routine = List.filled_by(all_lines.size, number => number).filter(number => is_omitted[number])
  newest_ones = routine.filter(number => number <= final_line).last_items(10)
    + routine.filter(number => number > final_line).last_items(10)

  // If the final words are short and have no newline, they're kept as usual, and otherwise apart.
  if final_line == all_lines.size - 1 and all_lines[final_line].size < 1000 {
    is_omitted[final_line] = false
  }

  var kept = Transcript.new(lines), apart = Transcript.new(lines), line = 0
  var times = List.filled(all_lines.size, 0s)
  for index, write in writes {
    for word in write.words {
      times[line] = 1s * index
      if not is_omitted[line] or line == final_line {
        edit into = if is_omitted[line] { apart } else { kept }
        if write.is_typed {
          into.add_echo(word.bytes, 1s * index, line)
        } else {
          into.add(word.bytes, 1s * index, line)
        }
      }

      if word is :newline { line += 1 }
    }
  }

  if final_line >= 0 { is_omitted[final_line] = false }
  put_back = newest_ones
    .filter(number => is_omitted[number] and not kept.has_dropped_after(number))
    .map(number => Row {
      at: times[number],
      entry: :output(cut_short(all_lines[number]).bytes),
      line_number: number,
    })

  (shown(kept.rows(put_back) + apart.rows()), is_omitted.count(is_so => is_so) - put_back.size)
}

// The last line on which the program itself printed something that shows, or else -1.
fn final_line_in(writes: [Write]) -> Int {
  var line = 0, found = -1
  for write in writes {
    for word in write.words {
      if word is :newline { line += 1 }
      if not write.is_typed and word is :a | :b | :ab | :filler { found = line }
    }
  }

  found
}

test "it matches a plain model, however output and keys are mixed and split" (
  drawn: List<Write>,
  lines: Few,
) {
  routine_line = Write { is_typed: false, words: [:ab, :newline] }
  writes = List.filled(each(0, 10), routine_line) + drawn
  chunk_size = each(3, 5000)
  var sieve = sieve_of(["ab"], lines)
  for index, write in writes {
    for chunk in write.words.map(word => word.bytes).join("").bytes.chunks(chunk_size) {
      if write.is_typed { sieve.add_echo(chunk, 1s * index) } else { sieve.add(chunk, 1s * index) }
    }
  }

  expect sieve.reported() == modeled(writes, lines)
}
