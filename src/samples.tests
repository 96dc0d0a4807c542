import ./processes { State }
import ./timelines { shown }

test "processor use is the share of one core since the sample before" {
  var samples = Samples.new()
  reading = Reading { process_count: 2, memory_kib: 1536, cpu_time: 500ms, state: :running }
  samples.add(reading, 1s)
  samples.add(Reading { ..reading, cpu_time: 2500ms }, 2s)
  samples.add(Reading { ..reading, process_count: 1, state: :asleep }, 3s)
  expect shown(samples.rows()) == [
    "1.000 # cpu 50%, memory 1.5 MiB, 2 processes, running",
    "2.000 # cpu 200%, memory 1.5 MiB, 2 processes, running",
    "3.000 # cpu 0%, memory 1.5 MiB, 1 process, asleep",
  ]
}

test "a long run shows its last minute, and its last two seconds in full" {
  var samples = Samples.new()
  for n in 1..=4000 { samples.add(Reading {}, interval * n) }
  times = samples.rows().map(row => row.at.ms())
  expect times.size == 66 and times.first_items(2) == [940_250, 941_250]
  expect times.last_items(3) == [999_500, 999_750, 1_000_000]
}

// Takes a sample each second, with the given state and percentage of processor use.
fn history(seconds: [(State, Int)]) -> Samples {
  var samples = Samples.new(), cpu_time = 0s
  for index, second in seconds {
    cpu_time += 10ms * second.1
    samples.add(Reading { state: second.0, cpu_time }, 1s * (index + 1))
  }

  samples
}

test "a program is spinning if it's mostly using the processor, or trying to" {
  expect history([(:asleep, 90), (:asleep, 95)]).activity(0s) == :spinning
  expect history([(:running, 5), (:running, 5)]).activity(0s) == :spinning
  expect history([(:asleep, 2), (:running, 2), (:blocked, 0)]).activity(0s) == :waiting
}

test "what it did before the silence, or while suspended, is no evidence" {
  expect history([(:running, 99), (:running, 99), (:asleep, 0)]).activity(2s) == :waiting
  expect history([(:stopped, 0), (:stopped, 0), (:running, 99)]).activity(0s) == :spinning
}
