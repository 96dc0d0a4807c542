fn full_screen(is_terminal: Bool, ending: Str) -> Screen {
  var screen = Screen { stream: none, is_terminal }
  screen.add("x".repeat(full_bytes) + ending)
  screen.note_taken(0, 0s)
  screen
}

test "a gap is marked on a line of its own, as soon as the terminal takes anything" {
  var screen = full_screen(true, each("end", "end\n"))
  screen.note_taken(0, 499ms)
  expect not screen.wants_output() and screen.stalls_at() == 500ms
  screen.note_taken(0, 500ms)
  expect screen.wants_output()
  screen.add("lost\n")
  screen.add("too")
  screen.note_taken(1, 1m)
  expect not screen.wants_output() and screen.stalls_at() == 1m + 500ms
  screen.add("back")
  expect screen.queue.ends_with("xend\nblackbox: skipped 8 bytes of output\nback")
}

test "a pipe or a file holds the program up for as long as it likes" {
  var screen = full_screen(false, "")
  screen.note_taken(0, 1h)
  expect not screen.wants_output() and screen.stalls_at() is none
}

test "a stalled terminal misses nothing that fits in the queue" {
  var screen = Screen { stream: none, is_terminal: true }
  for second in 0..3 {
    screen.add("{second}")
    screen.note_taken(0, 1s * second)
  }

  expect screen.queue == "012" and screen.skipped == 0
}
