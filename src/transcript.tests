import ./timelines { shown }

test "a flood after the end doesn't push out the final words" {
  var transcript = Transcript.new(1)
  transcript.add("old\nnew\nfinal ", 1s)
  transcript.add_late("words\n", 2s)
  for _ in 0..30_000 { transcript.add_late("noise\n", 2s) }
  expect shown(transcript.rows()).first_items(4)
    == ["1.000 * earlier output was dropped", "1.000 | new", "2.000 | final words", "2.000 | noise"]
}

test "late output is kept up to its limit, and no further" {
  var transcript = Transcript.new(1)
  for second in 1..=100 { transcript.add_late("x".repeat(10_000), 1s * second) }
  expect shown(transcript.rows()) == ["14.000 | " + "x".repeat(128 << 10)]
}

test "output keeps its order and its times if the program turns out to be alive" {
  var transcript = Transcript.new(5)
  transcript.add_late("one\nt", 1s)
  transcript.add_late("wo\n", 2s)
  transcript.add("three\n", 3s)
  expect shown(transcript.rows()) == ["1.000 | one", "2.000 | two", "3.000 | three"]
}

test "typed lines keep their places and times, and only push others out once they're answered" {
  var transcript = Transcript.new(2)
  transcript.add("ready\nspeed? ", 1s)
  transcript.add_echo("12\n", 2s)
  transcript.add_echo("\n", 3s)
  expect shown(transcript.rows()) == ["1.000 | ready", "2.000 | speed? 12", "3.000 | "]
  transcript.add("going", 4s)
  expect shown(transcript.rows())
    == ["2.000 * earlier output was dropped", "2.000 | speed? 12", "3.000 | ", "4.000 | going"]
}
