// Judges whether the program has hung. It counts the time since the last output and since each
// beat, and compares those counts with the user's limits.
import ./beat { Beat }
import ./heartbeats { Heartbeats }
import ./silence { Silence, Time }

pub data Limits { silence: Duration?, beats: List<Beat>, startup: Duration }

// Returns none if there's nothing to watch.
pub fn Limits.shortest(self) -> Duration? {
  var limits: List<Duration> = @beats.map(beat => beat.limit)
  if @silence is some(limit) { limits.push(limit) }
  limits.min()
}

// A count that's over its limit. `beat` is the text that's missing, or none for silence.
pub data Hang { beat: List<u8>?, limit: Duration, since: Duration }

pub type Watchdog {
  pub readonly limits: Limits,
  pub readonly silence: Silence = Silence.new(),
  pub readonly heartbeats: Heartbeats,
}

pub spec fn Watchdog.is_every_count_excused(self) -> Bool {
  @silence.is_stretch_excused and @heartbeats.is_stretch_excused
}

pub spec fn Watchdog.is_over_limit(self, hang: Hang) -> Bool {
  if hang.beat is some(text) {
    any heartbeat in @heartbeats.all {
      heartbeat.beat.text == text
        and heartbeat.count.counted > hang.limit >= heartbeat.beat.limit
        and (heartbeat.count.has_heard or hang.limit >= heartbeat.startup)
    }
  } else {
    @limits.silence is some(limit)
      and @silence.counted > hang.limit >= limit
      and (hang.limit >= @limits.startup
        or (@silence.has_heard
          and every heartbeat in @heartbeats.all { heartbeat.count.has_heard }))
  }
}

pub spec fn Watchdog.is_a_minute_over(self, hang: Hang) -> Bool {
  if hang.beat is some(text) {
    any heartbeat in @heartbeats.all {
      heartbeat.beat.text == text
        and heartbeat.count.counted + heartbeat.count.dump_time > hang.limit + 1m
    }
  } else {
    @silence.counted + @silence.dump_time > hang.limit + 1m
  }
}

pub fn Watchdog.new(take limits: Limits) -> Watchdog {
  Watchdog { heartbeats: Heartbeats.new(limits.beats, limits.startup), limits }
}

// Takes in the size of each read, which is zero if the terminal was empty.
pub fn Watchdog.note_read(edit self, size: Size) { @heartbeats.note_read(size) }

// Takes in a read that isn't all echo, though `unexplained_echo` may be in it or after it.
pub fn Watchdog.hear(edit self, output: [u8], unexplained_echo: [u8], now: Time) {
  @silence.hear(now)
  @heartbeats.hear(output, unexplained_echo, now)
}

// Echo resets no count, but it's a part of a beat's line.
pub fn Watchdog.hear_echo(edit self, echo: [u8]) { @heartbeats.hear_echo(echo) }

// Leaves the current stretch out of the count of silence, and out of each beat's.
pub fn Watchdog.excuse(edit self) {
  @silence.excuse()
  @heartbeats.excuse()
}

// A slow reader excuses a whole stretch of silence, but only pauses the beats for as long as it
// holds the output up. stopwatch.stet says why.
pub fn Watchdog.excuse_silence(edit self) { @silence.excuse() }

pub fn Watchdog.pause_beats(edit self, is_held: Bool, now: Time) {
  @heartbeats.set_held(is_held, now)
}

// Ends the current stretch of every count, and begins the next.
pub fn Watchdog.check(edit self, now: Time, is_suspended: Bool, is_dumping: Bool) {
  @silence.check(now, is_suspended, is_dumping)
  @heartbeats.check(now, is_suspended, is_dumping)
}

// Beats come in the order given, and silence last. There's no hang while a beat could be waiting to
// be read.
pub fn Watchdog.first_hang(self, is_dying: Bool) -> Hang? {
  claim if result is some(hang) {
    @is_over_limit(hang) and (not is_dying or @is_a_minute_over(hang))
  }

  if @heartbeats.unread > 0 { return none }
  if @heartbeats.first_missed(is_dying) is some(missed) {
    return Hang { beat: missed.beat.text, limit: missed.limit(), since: missed.missing_since() }
  }

  given = try @limits.silence
  limit = if @has_started_up() { given } else { max(given, @limits.startup) }
  if not @silence.is_hang(limit, is_dying) { return none }
  Hang { beat: none, limit, since: @silence.heard_at }
}

fn Watchdog.has_started_up(self) -> Bool {
  @silence.has_heard and @heartbeats.all.all(heartbeat => heartbeat.count.has_heard)
}
