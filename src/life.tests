import ./timelines { shown }
import ./transcript { Transcript }

fn dead_since(at: Duration) -> Life {
  var life = Life.new()
  life.note_death(at)
  life
}

// The timeline of a crash at 1 s. The terminal was empty at each of `reads` that has no text.
fn timeline(reads: [(Duration, Str)]) -> List<Text> {
  var life = dead_since(1s), transcript = Transcript.new(1)
  for (now, output) in reads {
    if output.is_empty() {
      life.note_empty_terminal()
    } else {
      transcript.add_late(output, life.note_late_read(now))
    }
  }

  shown(transcript.rows() + [life.crash_row("crash")])
}

test "the backlog comes above the crash, however late it's read" {
  expect timeline([(1001ms, "a\n"), (3s, "b\n"), (3s, ""), (3001ms, "c\n")])
    == ["1.000 | a", "3.000 | b", "1.000 * crash", "3.001 | c"]
}

test "a flood in tiny pieces gets a new time only every 10 ms" {
  var life = dead_since(1s)
  if each(false, true) { life.note_empty_terminal() }
  times = List.filled_by(10_000, count => life.note_late_read(1s + 10us * (count + 1)))
  expect Set.of(times[..9999]).size == 10
}

test "the end has the time of the death, unless the program was seen alive in between" {
  (is_seen_alive, died_at) = each((false, 1s), (true, 2s))
  var life = dead_since(1s)
  if is_seen_alive { life.note_alive() }
  life.note_end(:killed(11), 2s)
  life.note_alive()
  life.give_up(3s)
  expect life.status() == :killed(11) and life.died_at == died_at
}
