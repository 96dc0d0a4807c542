// What a color is, for beats, `--omit` and reports alike.

const escape: u8 = 0x1b

// An escape code that's a color: ESC, its `opening`, any of its `parameters`, and its `closing`.
// `select_ascii` chooses the usual character set, as a part of a terminal's way to reset its
// colors.
table Code     | opening: u8 | parameters: AsciiSet      | closing: u8 {
  graphics     | '['         | ascii_set("0123456789;:") | 'm'
  select_ascii | '('         | ascii_set("")             | 'B'
}

// Other terminals do the same with this one byte.
const shift_in: u8 = 0x0f

pub spec fn has_no_codes(output: [u8]) -> Bool { not output.has(0x1b) and not output.has(0x0f) }

// Whether a color can have this byte after its ESC.
pub fn can_contain(byte: u8) -> Bool {
  Code.all.any(code => byte == code.opening or code.parameters.has(byte) or byte == code.closing)
}

// Where the color that begins at `start` ends, if one does.
inline fn end_of_color(line: [u8], start: Size) -> Int? {
  if line[start] == shift_in { return start + 1 }
  if line[start] != escape { return none }
  code = try code_opened_by(try line.get(start + 1))
  end = line.skip(start + 2, code.parameters)
  if line.get(end) == code.closing { end + 1 } else { none }
}

fn code_opened_by(byte: u8) -> Code? { Code.all.first_where(code => code.opening == byte) }

// Where the bytes end in an *open code*, which could be the start of a color, or else their size.
fn start_of_open_code(bytes: [u8]) -> Int {
  start = bytes.find_last(escape) else return bytes.size
  opening = bytes.get(start + 1) else return start
  code = code_opened_by(opening) else return bytes.size
  if bytes.skip(start + 2, code.parameters) == bytes.size { start } else { bytes.size }
}

// Returns the line without its colors.
pub fn strip(line: [u8]) -> List<u8> {
  claim if has_no_codes(line) { result == line }

  var plain = List<u8>(), at = 0
  while at < line.size {
    if end_of_color(line, at) is some(end) {
      at = end
    } else {
      plain.push(line[at])
      at += 1
    }
  }

  plain
}

// The same for the start of a line. A color that's cut off is left out too, so that its digits
// can't pass for a text.
pub fn strip_start(start: [u8]) -> List<u8> { strip(start[..start_of_open_code(start)]) }

// The same for the next piece of some output that's being searched for `text`. An open code at its
// end waits in `open_code` for the piece after it.
pub fn strip_piece(piece: [u8], edit open_code: List<u8>, text: [u8]) -> List<u8> {
  claim open_code.size <= text.size + 2

  // Output with no escape codes is searched just as it is.
  claim if old open_code.is_empty() and has_no_codes(piece) {
    result == piece and open_code.is_empty()
  }

  if open_code.is_empty() and not piece.has(escape) and not piece.has(shift_in) {
    return copy piece
  }

  bytes = open_code + piece
  end = start_of_open_code(bytes)
  open_code = shortened(bytes[end..], text)
  strip(bytes[..end])
}

// An open code can be of any length. If it turns out not to be a color, it's searched like other
// output, so this keeps just the part of it that the text could be in.
fn shortened(code: [u8], text: [u8]) -> List<u8> {
  if code.size <= text.size + 2 or text.first() == code[1] {
    return copy code.first_items(text.size + 2)
  }

  code[..2] + if code.contains(text) { text } else { code.last_items(text.size) }
}
