// Measures how long the program has been silent while it was free to speak.
//
// Time is counted a stretch at a time, from one check to the next. A stretch that's in any doubt is
// left out whole, so a hang may be noticed a little late, but never early.

// Time since the start of the run.
pub type Time = Duration where it >= 0s

// Checks are normally much closer than this. After a longer gap, the recorder itself must have been
// frozen, and can't know what the program was doing.
const max_stretch = 2s

// Core dumps are left out of each silence up to this much in all, so that a helper that crashes
// over and over can't hide a hang.
const max_dump_time = 1m

// A core dump or the closing of a serial port is silent, and can take this long. A program that's
// still dying after that is stuck in a driver, and its report mustn't wait any longer.
const slow_death = 1m

pub type Silence {
  pub readonly counted: Duration = 0s,
  pub readonly dump_time: Duration = 0s,
  pub readonly heard_at: Time = 0s,
  pub readonly has_heard: Bool = false,
  stretch_start: Time = 0s,
  pub readonly is_stretch_excused: Bool = false,
  was_dumping: Bool = false,
}
  // It never counts more time than has really passed since the last output.
  claim 0s <= @counted and @counted + @dump_time <= @stretch_start - @heard_at
  claim 0s <= @dump_time <= 1m

pub fn Silence.new() -> Silence { Silence {} }

pub fn Silence.hear(edit self, now: Time) {
  claim @counted == 0s and @dump_time == 0s and @heard_at == now and @has_heard
  claim @is_stretch_excused == old @is_stretch_excused and @was_dumping == old @was_dumping

  @counted = 0s
  @dump_time = 0s
  @heard_at = now
  @has_heard = true
  @stretch_start = now
}

pub fn Silence.is_hang(self, limit: Duration, is_dying: Bool) -> Bool {
  @counted > limit and (not is_dying or @counted + @dump_time > limit + slow_death)
}

// Leaves out the current stretch, because the program may have been held up during it.
pub fn Silence.excuse(edit self) {
  claim @is_stretch_excused and @counted == old @counted
  claim @dump_time == old @dump_time and @was_dumping == old @was_dumping

  @is_stretch_excused = true
}

// Ends the current stretch, and begins the next.
pub fn Silence.check(edit self, now: Time, is_suspended: Bool, is_dumping: Bool = false) {
  // A stretch that ends or begins with the program suspended doesn't count.
  claim if is_suspended or old @is_stretch_excused { @counted == old @counted }
  claim if is_suspended { @is_stretch_excused }

  // Nor does one that ends or begins with a core dump, until the minute for those is spent.
  claim if (is_dumping or old @was_dumping) and @dump_time < 1m { @counted == old @counted }
  claim if not (is_dumping or old @was_dumping) { @dump_time == old @dump_time }
  claim @was_dumping == is_dumping

  // Nor does a gap in the checks.
  claim @counted - old @counted <= max_stretch

  // Any other stretch counts in full, so a hang is always noticed.
  claim if not is_suspended and now >= old @stretch_start {
    not @is_stretch_excused and @stretch_start == now
  }

  claim if not (is_suspended or old @is_stretch_excused)
      and 0s <= now - old @stretch_start <= max_stretch {
    @counted + @dump_time == old @counted + old @dump_time + (now - old @stretch_start)
  }

  has_dump = is_dumping or @was_dumping
  @was_dumping = is_dumping
  if is_suspended { @excuse() }
  if now < @stretch_start { return }  // There has been output since the program was looked at.

  stretch = now - @stretch_start
  if not @is_stretch_excused and stretch <= max_stretch {
    left_out = if has_dump { min(stretch, max_dump_time - @dump_time) } else { 0s }
    @dump_time += left_out
    @counted += stretch - left_out
  }

  @stretch_start = now
  @is_stretch_excused = is_suspended
}
