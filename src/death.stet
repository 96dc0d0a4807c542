// Gives times to what's read after the program's death.

// Reads this close together share a time, so that a flood in tiny pieces takes few rows of a
// report.
const resolution = 10ms

pub type Death { shared_time: Duration }

pub fn Death.new(now: Duration) -> Death { Death { shared_time: now } }

// Returns the time for some output that has just been read.
pub fn Death.note_read(edit self, now: Duration) -> Duration {
  // It's never as much as 10 ms early, and there's a new one only every 10 ms.
  claim now - result < 10ms and result == @shared_time
  claim result == old @shared_time or (result == now and now - old @shared_time >= 10ms)

  if now - @shared_time >= resolution { @shared_time = now }
  @shared_time
}
