test "a stat line is read whatever the program is called" {
  name = each("drive", "a b", "x) R 1 (y", "two\nlines")
  line = "70 ({name}) T 60 70 50 34816 70 4194304 15 0 0 0 100 20 3 4 20 0 1 0 27880 524288 33\n"
  expect parse_stat(line) == Stat {
    pid: 70,
    state: :stopped,
    parent: 60,
    group: 70,
    session: 50,
    cpu_time: 1270ms,
    start_time: 27880,
  }
}

test "a thread is dying once it has begun to exit, or to dump its core" {
  (flags, is_dying) = each((0x400100, false), (0x400104, true), (0x400700, true))
  line = "70 (drive) R 60 70 50 0 70 {flags} 0 0 0 0 0 0 0 0 20 0 1 0 27880"
  expect parse_stat(line)?.is_dying == is_dying
}

expect parse_stat("70 (drive) S 60") is none
expect resident_kib("Name:\tdrive\nVmHWM:\t 900 kB\nVmRSS:\t  812 kB\nRssAnon:\t 8 kB\n") == 812
