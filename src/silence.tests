test "silence is counted on both sides of a suspension, and output starts it again" {
  var silence = Silence.new()
  silence.check(1s, false)
  for second in 2..=100 { silence.check(1s * second, true) }
  silence.check(101s, false)
  expect silence.counted == 1s
  silence.check(102s, false)
  expect silence.counted == 2s
  silence.hear(102.5s)
  silence.check(103s, false)
  expect silence.counted == 500ms
}

test "a freeze of the recorder isn't silence" {
  var silence = Silence.new()
  silence.check(1h, false)
  expect silence.counted == 0s
}

type Event = pass(milliseconds: u8) | check | print | suspend | resume

// The model knows the truth at each moment. The recorder only gets a signal for each suspension.
test "it never counts more than the silent time that the program was free to run" (
  events: List<Event>,
) {
  var silence = Silence.new(), now = 0s, is_suspended = false, truly_silent = 0s
  for event in events {
    match event {
      :pass(milliseconds) => {
        now += 1ms * milliseconds
        if not is_suspended { truly_silent += 1ms * milliseconds }
      }
      :check => silence.check(now, is_suspended)
      :print => {
        silence.hear(now)
        truly_silent = 0s
      }
      :suspend => {
        is_suspended = true
        silence.excuse()
      }
      :resume => is_suspended = false
    }

    expect silence.counted <= truly_silent
  }
}

test "output gives core dumps a new minute" {
  var silence = Silence.new()
  for second in 1..=70 { silence.check(1s * second, false, is_dumping: true) }
  expect silence.counted == 10s
  silence.hear(70s)
  for second in 71..=130 { silence.check(1s * second, false, is_dumping: true) }
  expect silence.counted == 0s
}
