fn texts(tail: Tail) -> List<Text> { tail.chunks().map(chunk => chunk.bytes.utf8_lossy()) }

test "the newest lines are kept, along with words that have no newline" {
  var tail = Tail.new(2)
  tail.add("one\ntwo\nthr", 1s)
  expect texts(tail) == ["one\n", "two\n", "thr"] and not tail.has_dropped
  tail.add("ee\nlast words", 2s)
  expect texts(tail) == ["two\n", "three\n", "last words"] and tail.has_dropped
  expect tail.chunks().map(chunk => chunk.at) == [1s, 2s, 2s]
}

test "a line of exactly the longest size takes one place" {
  var tail = Tail.new(1)
  line = "x".repeat(max_line_bytes) + "\n"
  tail.add(line, 0s)
  expect texts(tail) == [line]
}

test "a line that never ends keeps its end" {
  var tail = Tail.new(2)
  tail.add("x".repeat(50 * max_line_bytes) + "the end", 0s)
  expect texts(tail) == ["x".repeat(max_line_bytes), "x".repeat(max_line_bytes), "the end"]
}

type Few = Int where 1 <= it <= 5

test "it matches a plain model, however the output is split" (
  numbers: List<u8>,
  capacity: Few,
  chunk_size: Few,
) {
  lines = numbers.map(number => "line {number}\n")
  var tail = Tail.new(capacity)
  for chunk in lines.join("").bytes.chunks(chunk_size) { tail.add(chunk, 0s) }
  expect texts(tail) == lines.last_items(capacity)
}
