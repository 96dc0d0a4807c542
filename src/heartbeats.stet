// Follows each beat that the user asked for, in the order given.
import ./beat { Beat }
import ./finder { Finder }
import ./late
import ./report { LastBeat }
import ./silence { Silence, Time }
import ./stopwatch { Stopwatch }
import ./typed { Typed }

// `count` is the silence of this beat alone, by the stopwatch's time.
pub type Heartbeat {
  pub readonly beat: Beat,
  pub readonly startup: Duration,
  pub readonly count: Silence,
  finder: Finder,
  typed: Typed = Typed.new(),
}

// When a count goes over its limit, the beat may have come in time, and be waiting behind other
// output. `unread` is the most that could still be left of what the terminal held at that moment.
pub type Heartbeats {
  pub readonly all: List<Heartbeat>,
  pub readonly is_stretch_excused: Bool = false,
  pub readonly unread: Size = 0,
  stopwatch: Stopwatch = Stopwatch.new(),
}

pub fn Heartbeats.new(beats: [Beat], startup: Duration) -> Heartbeats {
  Heartbeats {
    all: beats.map(beat => Heartbeat {
      beat,
      startup,
      count: Silence.new(),
      finder: Finder.new(beat.text),
    }),
  }
}

// Takes in the size of each read, which is zero if the terminal was empty.
pub fn Heartbeats.note_read(edit self, size: Size) {
  claim @unread == if size == 0 or size >= old @unread { 0 } else { old @unread - size }

  @unread = if size == 0 { 0 } else { max(@unread - size, 0) }
}

// Takes in a read that isn't all echo, though `unexplained_echo` may be in it or after it.
pub fn Heartbeats.hear(edit self, output: [u8], unexplained_echo: [u8], now: Time) {
  @stopwatch.advance(now)
  for edit heartbeat in @all {
    heartbeat.typed.note(unexplained_echo, heartbeat.beat.text, @stopwatch.time)
    var rest = output
    while heartbeat.typed.pick_from(rest, @stopwatch.time) is some((start, end)) {
      heartbeat.hear(rest[..start], now, @stopwatch.time)
      heartbeat.finder.add_echo(rest[start..end])
      rest = rest[end..]
    }

    heartbeat.hear(rest, now, @stopwatch.time)
  }
}

fn Heartbeat.hear(edit self, output: [u8], now: Time, free_time: Time) {
  // Its own text resets the count, and no other output touches it.
  claim if Finder.add returned true { @count.counted == 0s } else { @count == old @count }

  if @finder.add(output, now) { @count.hear(free_time) }
}

pub fn Heartbeats.hear_echo(edit self, echo: [u8]) {
  for edit heartbeat in @all { heartbeat.finder.add_echo(echo) }
}

// No count runs while a slow reader holds the output up.
pub fn Heartbeats.set_held(edit self, is_held: Bool, now: Time) {
  @stopwatch.set_held(is_held, now)
}

// Leaves the current stretch out of every count.
pub fn Heartbeats.excuse(edit self) { @is_stretch_excused = true }

// Ends the current stretch of every count, and begins the next.
pub fn Heartbeats.check(edit self, now: Time, is_suspended: Bool, is_dumping: Bool) {
  // A stretch that ends or begins with the program suspended doesn't count.
  claim @all.size == old @all.size and @is_stretch_excused == is_suspended
  claim if is_suspended or old @is_stretch_excused {
    every at, heartbeat in @all { heartbeat.count.counted == (old @all)[at].count.counted }
  }

  // Whenever a count goes over its limit, all that a terminal can hold has to be read first.
  claim every at, heartbeat in @all {
    if heartbeat.is_over() and not (old @all)[at].is_over() { @unread == 128 << 10 }
  }

  @stopwatch.advance(now)
  for edit heartbeat in @all {
    was_over = heartbeat.is_over()
    if @is_stretch_excused { heartbeat.count.excuse() }
    heartbeat.count.check(@stopwatch.time, is_suspended, is_dumping)
    if heartbeat.is_over() and not was_over { @unread = late.max_bytes }
  }

  @is_stretch_excused = is_suspended
}

// The limit that applies now.
pub fn Heartbeat.limit(self) -> Duration {
  if @count.has_heard { @beat.limit } else { max(@beat.limit, @startup) }
}

fn Heartbeat.is_over(self) -> Bool { @count.counted > @limit() }

pub fn Heartbeats.first_missed(self, is_dying: Bool) -> read Heartbeat? {
  @all.first_where(heartbeat => heartbeat.count.is_hang(heartbeat.limit(), is_dying))
}

// When it last came, or else the start of the run.
pub fn Heartbeat.missing_since(self) -> Duration { @finder.last?.at else 0s }

pub fn Heartbeats.last_beats(self) -> List<LastBeat> {
  @all.map(heartbeat => LastBeat { text: heartbeat.beat.text, sighting: heartbeat.finder.last })
}
