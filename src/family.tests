fn process(pid: Int, parent: Int, session: Int, start_time: Int = 0) -> Stat {
  Stat { pid, state: :asleep, parent, group: pid, session, cpu_time: 0s, start_time }
}

test "the family has orphans of the session, and descendants that left it" {
  everyone = [
    process(5, parent: 12, session: 5),
    process(9, parent: 1, session: 9),
    process(10, parent: 9, session: 10),
    process(11, parent: 1, session: 10),
    process(12, parent: 10, session: 12),
    process(13, parent: 9, session: 9),
  ]
  expect find(everyone, 10, []).map(member => member.pid).sorted() == [5, 10, 11, 12]
}

test "a known process stays in with its children, but a stranger that has its ID doesn't get in" {
  known = [process(12, parent: 10, session: 12), process(14, parent: 10, session: 14)]
  everyone = [
    process(12, parent: 1, session: 12),
    process(13, parent: 12, session: 12),
    process(14, parent: 1, session: 14, start_time: 99),
    process(15, parent: 14, session: 14, start_time: 99),
  ]
  expect find(everyone, 10, known).map(member => member.pid) == [12, 13]
}
