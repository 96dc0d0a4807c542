// The latest readings of memory and processor use, in a ring of a fixed size.
import ./processes { Reading }
import ./report { Row }

pub const interval = 250ms

// This is a minute's worth.
const capacity = 240

// A report has each of this many last samples, and one for each second before those.
const shown_in_full = 8

// This many of the last samples say what a hung program is doing.
const judged_count = 8

pub table Activity | description: Str {
  spinning         | "spinning (busy on the processor)"
  waiting          | "waiting (asleep or blocked)"
}

// `cpu_percent` is the share of one core that was used between `since` and `at`.
data Sample { since: Duration = 0s, at: Duration = 0s, cpu_percent: Int = 0, reading: Reading }

// A *glance* is a reading shortly before a sample. It's in no report, but it measures a silence
// that's too short to have two samples in it.
pub type Samples { ring: Deque<Sample> = Deque(), glance: Sample? = none }
  claim @ring.size <= capacity

pub fn Samples.new() -> Samples { Samples {} }

// When to glance, so that it's inside any silence that's over `limit` at the next sample.
pub fn time_to_glance(next_sample: Duration, limit: Duration) -> Duration? {
  if limit < interval { next_sample - limit * 4 / 5 } else { none }
}

pub fn Samples.add_glance(edit self, reading: Reading, at: Duration) {
  @glance = Sample { at, reading }
}

pub fn Samples.add(edit self, reading: Reading, at: Duration) {
  previous = @ring.last() else Sample { reading: Reading {} }
  sample = previous.followed_by(reading, at) else return
  if @ring.size == capacity { @ring.pop_front() }
  @ring.push_back(sample)
}

fn Sample.followed_by(self, reading: Reading, at: Duration) -> Sample? {
  if at <= @at { return none }

  // The total falls when a process leaves without a member of the family waiting for it.
  used = max(reading.cpu_time - @reading.cpu_time, 0s)
  Sample { since: @at, at, cpu_percent: used * 100 / (at - @at), reading }
}

// Says what the program has mostly been doing lately, going only by what it did after `since`.
pub fn Samples.activity(self, since: Duration) -> Activity {
  var relevant = @ring
    .filter(sample => sample.since >= since and sample.reading.state is not :stopped)
    .into_list()
  if relevant.is_empty() and @end_of_last(since) is some(end) { relevant.push(end) }
  judged = relevant.last_items(judged_count)
  if judged.count(sample => sample.is_busy()) * 2 > judged.size { :spinning } else { :waiting }
}

// The part of the last sample that's known to be from after `since`. That may be just its state.
fn Samples.end_of_last(self, since: Duration) -> Sample? {
  last = try @ring.last()
  if last.at <= since { return none }
  if @glance is some(glance) and since <= glance.at < last.at {
    glance.followed_by(last.reading, last.at)
  } else {
    Sample { since: last.at, at: last.at, reading: last.reading }
  }
}

// On a crowded machine a spinning program gets little time, but it's always ready to run.
fn Sample.is_busy(self) -> Bool { @cpu_percent >= 50 or @reading.state is :running }

pub fn Samples.rows(self) -> List<Row> {
  claim report.lines_in(result).size == 0

  var rows = List<Row>()
  for index, sample in @ring {
    age = @ring.size - index
    if age <= shown_in_full or age % (1s / interval) == 0 { rows.push(sample.row()) }
  }

  rows
}

fn Sample.row(self) -> Row {
  memory = (F64(@reading.memory_kib) / 1024).to_fixed(1)
  count = @reading.process_count.with_noun("process", "processes")
  Row {
    at: @at,
    entry: :sample("cpu {@cpu_percent}%, memory {memory} MiB, {count}, {@reading.state.label}"),
  }
}
