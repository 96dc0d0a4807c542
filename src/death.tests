import ./timelines { shown }
import ./transcript { Transcript }

// The timeline of a crash at 1 s. The terminal was empty at each of `reads` that has no text.
fn timeline(reads: [(Duration, Str)]) -> List<Text> {
  var death = Death.new(1s), transcript = Transcript.new(1)
  for (now, output) in reads {
    if output.is_empty() {
      death.note_empty_terminal()
    } else {
      transcript.add_late(output, death.note_read(now))
    }
  }

  shown(transcript.rows() + [death.row("crash")])
}

test "the backlog comes above the crash, however late it's read" {
  expect timeline([(1001ms, "a\n"), (3s, "b\n"), (3s, ""), (3001ms, "c\n")])
    == ["1.000 | a", "3.000 | b", "1.000 * crash", "3.001 | c"]
}

test "a flood in tiny pieces gets a new time only every 10 ms" {
  var death = Death.new(1s)
  if each(false, true) { death.note_empty_terminal() }
  times = List.filled_by(10_000, count => death.note_read(1s + 10us * (count + 1)))
  expect Set.of(times[..9999]).size == 10
}
