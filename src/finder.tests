fn finder_of(text: Str) -> Finder { Finder.new(copy text.bytes) }

fn Finder.shown(self) -> Text {
  if @last is some(last) { "{last.at} {last.line.utf8_lossy()}" } else { "never" }
}

test "the text counts at its last byte, even with a color cut in two inside it" {
  var finder = finder_of("tick")
  expect not finder.add("Tick\nti\nck\nti\u{1b}[3", 1s) and not finder.add("2mc", 2s)
  expect finder.shown() == "never"
  expect finder.add("k", 3s) and not finder.add(" 12\nbattery", 4s) and not finder.add(" ok\n", 5s)
  expect finder.shown() == "3s ti\u{1b}[32mck 12"
}

test "echo is in the line, but neither makes a beat nor breaks one" {
  var finder = finder_of("tick")
  finder.add_echo("tick\n")
  expect not finder.add("ti", 1s)
  finder.add_echo("w")
  expect finder.add("ck", 2s)
  finder.add_echo("\n")
  expect not finder.add("battery ok", 3s) and finder.shown() == "2s tiwck"
}

test "the text is found anywhere in a long line, of which the start is kept" {
  line = "x".repeat(each(0, 996, 998, 1000, 50_000)) + "tick" + "y".repeat(2000)
  var finder = finder_of("tick")
  for chunk in "before\n{line}\nafter".bytes.chunks(each(7, 100_000)) { _ = finder.add(chunk, 1s) }
  expect finder.shown() == "1s {line[..1000]}"
}

test "a color of any length is ignored, and any other code is searched" {
  digits = "0".repeat(3000)
  (text, is_there) =
    each(("[70", true), ("[0", false), ("123", true), ("09J", true), ("3J", false), ("79", false))
  ending = each("m", "J")
  var finder = finder_of(text), whole = finder_of("tick")
  for chunk in "ti\u{1b}[7{digits}123{digits}9{ending}ck".bytes.chunks(each(1, 500)) {
    _ = finder.add(chunk, 1s)
    _ = whole.add(chunk, 1s)
  }

  expect (finder.last is not none) == (is_there and ending == "J")
  expect (whole.last is not none) == (ending == "m")
}

table Piece | bytes: Str {
  a         | "a"
  m         | "m"
  one       | "1"
  two       | "2"
  bracket   | "["
  newline   | "\n"
  escape    | "\u{1b}"
  opening   | "\u{1b}["
  color     | "\u{1b}[1;2m"
  digits    | "1121"
  paren     | "("
  b         | "B"
  shift_in  | "\u{f}"
}

// How often the text is in a line, as a report would show that line.
fn times_in(line: [u8], text: Str) -> Int {
  plain = color.strip(line)
  List.filled_by(plain.size, at => at).count(at => plain[at..].starts_with(text))
}

test "it agrees with a search of whole lines, however the output is split" (
  writes: List<List<Piece>>,
) {
  text = each("a", "aa", "am", "a1a", "12", "1a", "[1", "[1a", "(a", "aB", "a(")
  var finder = finder_of(text), printed = "", times = 0

  // The last newline settles any code that's still open.
  for pieces in writes + [[Piece.newline]] {
    output = pieces.map(piece => piece.bytes).join("")
    printed.add(output)
    has_come = finder.add(output, 1s)

    // An `m` or a `B` makes a color of whatever could still be one.
    endings: List<Text> = ["m", "B"]
    closing = endings.filter(end => times_in(printed + end, "\u{1b}") < times_in(printed, "\u{1b}"))
    lines = (printed + closing.join("")).split('\n').list()
    times_now = lines.sum(line => times_in(line, text))
    expect has_come == (times_now > times)
    times = times_now
  }

  line = printed.split('\n').list().last_where(each_line => times_in(each_line, text) > 0)
  expect finder.shown()
    == if line is some(found) { "1s {found.first_bytes(1000)}" } else { "never" }
}
