// The latest readings of memory and processor use, in a ring of a fixed size.
import ./processes { Reading }
import ./report { Row }

pub const interval = 250ms

// This is a minute's worth.
const capacity = 240

// A report has each of this many last samples, and one for each second before those.
const shown_in_full = 8

// This many of the last samples say what a hung program is doing.
const judged_count = 8

pub table Activity | description: Str {
  spinning         | "spinning (busy on the processor)"
  waiting          | "waiting (asleep or blocked)"
}

// `cpu_percent` is the share of one core that was used since the sample before.
data Sample { at: Duration, cpu_percent: Int, reading: Reading }

pub type Samples { ring: Deque<Sample> = Deque() }
  claim @ring.size <= capacity

pub fn Samples.new() -> Samples { Samples {} }

pub fn Samples.add(edit self, reading: Reading, at: Duration) {
  previous = @ring.last() else Sample { at: 0s, cpu_percent: 0, reading: Reading {} }
  if at <= previous.at { return }

  // The total falls when a process leaves without a member of the family waiting for it.
  used = max(reading.cpu_time - previous.reading.cpu_time, 0s)
  cpu_percent = used * 100 / (at - previous.at)
  if @ring.size == capacity { @ring.pop_front() }
  @ring.push_back(Sample { at, cpu_percent, reading })
}

// Says what the program has mostly been doing lately, going only by samples taken after `since`.
pub fn Samples.activity(self, since: Duration) -> Activity {
  relevant =
    @ring.filter(sample => sample.at > since and sample.reading.state is not :stopped).into_list()
  judged = relevant.last_items(judged_count)
  if judged.count(sample => sample.is_busy()) * 2 > judged.size { :spinning } else { :waiting }
}

// On a crowded machine a spinning program gets little time, but it's always ready to run.
fn Sample.is_busy(self) -> Bool { @cpu_percent >= 50 or @reading.state is :running }

pub fn Samples.rows(self) -> List<Row> {
  claim report.lines_in(result).size == 0

  var rows = List<Row>()
  for index, sample in @ring {
    age = @ring.size - index
    if age <= shown_in_full or age % (1s / interval) == 0 { rows.push(sample.row()) }
  }

  rows
}

fn Sample.row(self) -> Row {
  memory = (F64(@reading.memory_kib) / 1024).to_fixed(1)
  count = @reading.process_count.with_noun("process", "processes")
  Row {
    at: @at,
    entry: :sample("cpu {@cpu_percent}%, memory {memory} MiB, {count}, {@reading.state.label}"),
  }
}
