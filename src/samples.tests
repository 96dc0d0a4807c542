test "processor use is the share of one core since the sample before" {
  var samples = Samples.new()
  reading = Reading { process_count: 2, memory_kib: 1536, cpu_time: 500ms, state: :running }
  samples.add(reading, 1s)
  samples.add(Reading { ..reading, cpu_time: 2500ms }, 2s)
  samples.add(Reading { ..reading, process_count: 1, state: :asleep }, 3s)
  expect samples.rows().map(row => row.text) == [
    "# cpu 50%, memory 1.5 MiB, 2 processes, running",
    "# cpu 200%, memory 1.5 MiB, 2 processes, running",
    "# cpu 0%, memory 1.5 MiB, 1 process, asleep",
  ]
}

test "a long run shows its last minute, and its last two seconds in full" {
  var samples = Samples.new()
  for n in 1..=4000 { samples.add(Reading {}, interval * n) }
  times = samples.rows().map(row => row.at.ms())
  expect times.size == 66 and times.first_items(2) == [940_250, 941_250]
  expect times.last_items(3) == [999_500, 999_750, 1_000_000]
}
