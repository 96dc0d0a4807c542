// Helpers that read the reports on the simulated machine.
import server/scenarios { main_host, read_file }

// The text of each file that the recorder has saved.
pub fn reports() -> List<Text> {
  paths = main_host().edit_disk(disk => disk.files.keys())
  paths
    .filter(path => path.contains("blackbox-") and path.ends_with(".txt"))
    .filter_map(path => read_file(path))
}

// The lines of output in a report.
pub fn output_in(text: Str) -> List<Text> {
  text.lines().filter_map(line => if line.get(10) == '|' { copy line[12..] } else { none })
}

pub fn headlines() -> List<Text> { reports().map(text => copy text.lines()[0]) }

pub fn missed(text: Str, limit: Str) -> Text {
  "HANG: no \"{text}\" for over {limit}, waiting (asleep or blocked)"
}
