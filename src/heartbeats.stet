// Follows each beat that the user asked for, in the order given.
import ./beat { Beat }
import ./finder { Finder }
import ./report { LastBeat }
import ./silence { Silence, Time }

// `count` is the silence of this beat alone.
pub type Heartbeat { pub readonly beat: Beat, pub readonly count: Silence, finder: Finder }

pub type Heartbeats {
  pub readonly all: List<Heartbeat>,
  pub readonly is_stretch_excused: Bool = false,
}

pub fn Heartbeats.new(beats: [Beat]) -> Heartbeats {
  Heartbeats {
    all: beats.map(beat => Heartbeat { beat, count: Silence.new(), finder: Finder.new(beat.text) }),
  }
}

pub fn Heartbeats.hear(edit self, output: [u8], now: Time) {
  for edit heartbeat in @all { heartbeat.hear(output, now) }
}

fn Heartbeat.hear(edit self, output: [u8], now: Time) {
  // Its own text resets the count, and no other output touches it.
  claim if Finder.add returned true { @count.counted == 0s } else { @count == old @count }

  if @finder.add(output, now) { @count.hear(now) }
}

pub fn Heartbeats.hear_echo(edit self, echo: [u8]) {
  for edit heartbeat in @all { heartbeat.finder.add_echo(echo) }
}

// Leaves the current stretch out of every count.
pub fn Heartbeats.excuse(edit self) { @is_stretch_excused = true }

// Ends the current stretch of every count, and begins the next.
pub fn Heartbeats.check(edit self, now: Time, is_suspended: Bool, is_dumping: Bool) {
  // A stretch that ends or begins with the program suspended doesn't count.
  claim @all.size == old @all.size and @is_stretch_excused == is_suspended
  claim if is_suspended or old @is_stretch_excused {
    every at, heartbeat in @all { heartbeat.count.counted == (old @all)[at].count.counted }
  }

  for edit heartbeat in @all {
    if @is_stretch_excused { heartbeat.count.excuse() }
    heartbeat.count.check(now, is_suspended, is_dumping)
  }

  @is_stretch_excused = is_suspended
}

pub fn Heartbeats.first_missed(self, is_dying: Bool) -> read Heartbeat? {
  @all.first_where(heartbeat => heartbeat.count.is_hang(heartbeat.beat.limit, is_dying))
}

// When it last came, or else the start of the run.
pub fn Heartbeat.missing_since(self) -> Duration { @finder.last?.at else 0s }

pub fn Heartbeats.last_beats(self) -> List<LastBeat> {
  @all.map(heartbeat => LastBeat { text: heartbeat.beat.text, sighting: heartbeat.finder.last })
}
