// Follows each beat that the user asked for, in the order given.
import ./beat { Beat }
import ./finder { Finder }
import ./report { LastBeat }
import ./silence { Time }

type Heartbeat { beat: Beat, finder: Finder }

pub type Heartbeats { all: List<Heartbeat> }

pub fn Heartbeats.new(beats: [Beat]) -> Heartbeats {
  Heartbeats { all: beats.map(beat => Heartbeat { beat, finder: Finder.new(beat.text) }) }
}

pub fn Heartbeats.hear(edit self, output: [u8], now: Time) {
  for edit heartbeat in @all { _ = heartbeat.finder.add(output, now) }
}

pub fn Heartbeats.hear_echo(edit self, echo: [u8]) {
  for edit heartbeat in @all { heartbeat.finder.add_echo(echo) }
}

pub fn Heartbeats.last_beats(self) -> List<LastBeat> {
  @all.map(heartbeat => LastBeat { text: heartbeat.beat.text, sighting: heartbeat.finder.last })
}
