// A helper for the tests of whatever makes rows.
import ./report { Row }

// The lines of a timeline, without their indentation.
pub fn shown(rows: [Row]) -> List<Text> {
  var text = ""
  report.add_timeline(edit text, rows)
  text.lines().map(line => copy line.trim_start())
}
