// Follows a pause: a run of samples that each show some process stopped, and not by the recorder.

pub type Pause { since: Duration? = none, is_announced: Bool = false }

pub fn Pause.new() -> Pause { Pause {} }

// Takes in a sample, and returns whether it's time to announce the pause.
pub fn Pause.check(edit self, is_stopped: Bool, now: Duration, limit: Duration) -> Bool {
  // It's announced as soon as it has outlasted the limit, and never again until it has ended.
  claim result == (is_stopped and not old @is_announced and now - (old @since else now) > limit)
  claim @is_announced == (is_stopped and (old @is_announced or result))
  claim if is_stopped { @since == (old @since else now) } else { @since is none }

  if not is_stopped {
    self = Pause.new()
    return false
  }

  since = @since else now
  @since = since
  if @is_announced or now - since <= limit { return false }
  @is_announced = true
  true
}
