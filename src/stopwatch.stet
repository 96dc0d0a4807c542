// Measures the time in which the reader wasn't holding the output up.
//
// The count of silence leaves out the whole of any stretch in which the queue was full. That would
// never do for a beat, since bursts of other output can fill the queue for a moment in each one.
import ./silence { Time }

pub type Stopwatch { pub readonly time: Time = 0s, updated_at: Time = 0s, is_held: Bool = false }
  claim @time <= @updated_at

pub fn Stopwatch.new() -> Stopwatch { Stopwatch {} }

pub fn Stopwatch.advance(edit self, now: Time) {
  // Time that's held up isn't counted, and all other time is.
  claim @time == old @time + if @is_held { 0s } else { @updated_at - old @updated_at }
  claim @updated_at == max(old @updated_at, now) and @is_held == old @is_held

  if now < @updated_at { return }  // There has been output since the program was looked at.
  if not @is_held { @time += now - @updated_at }
  @updated_at = now
}

pub fn Stopwatch.set_held(edit self, is_held: Bool, now: Time) {
  @advance(now)
  @is_held = is_held
}

test "it leaves out just the time that's held up" {
  var stopwatch = Stopwatch.new()
  stopwatch.set_held(true, 1s)
  stopwatch.advance(5s)
  stopwatch.set_held(false, 9s)
  stopwatch.advance(8s)
  expect stopwatch.time == 1s
  stopwatch.advance(11s)
  expect stopwatch.time == 3s
}
