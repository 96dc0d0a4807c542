// Finds a beat's text in output that arrives in pieces, and keeps the line where it last came.
import ./color
import ./report { Sighting }
import ./tail { max_line_bytes }
import ./wanted { Wanted }

pub type Finder {
  text: Wanted,
  // The end of the output without its colors, where the text may have begun.
  recent: List<u8> = [],
  open_code: List<u8> = [],  // What came after that, which may yet turn out to be a color.
  line: List<u8> = [],       // The start of the current line.
  pub readonly last: Sighting? = none,
  is_on_last_line: Bool = false,
}
  // No amount of output makes it any bigger than this.
  claim @recent.size < @text.size and @open_code.size <= @text.size + 2 and @line.size <= 1000
  claim if @last is some(last) { last.line.size <= 1000 }

pub fn Finder.new(take text: Wanted) -> Finder { Finder { text } }

// Takes in the program's own output, and returns whether the text came.
pub fn Finder.add(edit self, output: [u8], at: Duration) -> Bool {
  // Where there are no escape codes, it comes just when it's there, even if it began earlier.
  claim if old @open_code.is_empty() and color.has_no_codes(output) {
    result == (old @recent + output).contains(@text)
      and @recent == (old @recent + output).last_items(@text.size - 1)
  }

  // Other output never takes the place of its last line, once that line has ended.
  claim if not result and not old @is_on_last_line { @last == old @last }
  claim if result { @last is some(last) and last.at == at }

  plain = color.strip_piece(output, edit @open_code, @text)
  later_newlines = @search(plain) else {
    @follow_lines(output)
    return false
  }

  start = start_of_line(output, later_newlines)
  @follow_lines(output[..start])
  @last = Sighting { at, line: @line }
  @is_on_last_line = true
  @follow_lines(output[start..])
  true
}

// Echo is a part of its line, as in the timeline, but it's no part of a beat.
pub fn Finder.add_echo(edit self, echo: [u8]) { @follow_lines(echo) }

// If the text ends in `plain`, returns how many newlines follow the last place where it does.
fn Finder.search(edit self, plain: [u8]) -> Size? {
  // It's found wherever the output is cut, and is never found twice.
  claim (result is not none) == (old @recent + plain).contains(@text)
  claim @recent == (old @recent + plain).last_items(@text.size - 1)

  window = @recent + plain
  @recent = copy window.last_items(@text.size - 1)
  start = try window.find_last_bytes(@text)
  window[start + @text.size..].count(byte => byte == '\n')
}

// Where the line begins that has this many newlines from there on.
fn start_of_line(output: [u8], later_newlines: Size) -> Int {
  var end = output.size
  for _ in 0..=later_newlines { end = output[..end].find_last('\n') else return 0 }
  end + 1
}

fn Finder.follow_lines(edit self, output: [u8]) {
  (first, rest) = output.cut('\n')
  @line.extend(first.first_items(max_line_bytes - @line.size))
  if @is_on_last_line and edit @last is some(last) { last.line = @line }
  if rest is some(others) {
    @line = copy others[start_of_line(others, 0)..].first_items(max_line_bytes)
    @is_on_last_line = false
  }
}
