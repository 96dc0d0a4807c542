// A helper for the tests of whatever has to ignore colors. It lists them apart from color.stet,
// so that one slip can't change both.

// What programs and `tput` print to set and reset a color.
pub table Color | code: Str {
  green         | "\u{1b}[32m"
  orange        | "\u{1b}[38;5;208m"
  curly         | "\u{1b}[4:3m"
  reset         | "\u{1b}[m"
  ascii         | "\u{1b}(B"
  shift_in      | "\u{f}"
}

// Puts the first of `colors` before the first byte of `text`, and so on.
pub fn colored(text: [u8], colors: [List<Color>]) -> List<u8> {
  var output = List<u8>()
  for index, byte in text {
    if colors.get(index) is some(here) {
      for color in here { output.extend(color.code) }
    }

    output.push(byte)
  }

  output
}
