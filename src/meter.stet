// Turns a printer's page counter, which can be reset or garbled, into pages that were really
// printed, and works out how fast that's happening.
import server/store

pub type Counter = Int where 0 <= it <= 4_294_967_295

// No office printer is faster than this, so a counter that rises faster has been garbled.
const max_pages_per_second = 2

// This allows for a counter that's only updated when a job ends.
const max_pages_at_once = 300

// Two whole weeks, so that weekends weigh the same whichever day it is.
const pace_window = 24h * 14

// A longer gap between two readings is a silence.
const max_gap = 24h

// This keeps a counter that only ever falls from growing its row without end.
const max_left_at = 16

data CounterAt { at: Moment, counter: Counter }
data Sample { at: Moment, total: Size, ends_silence: Bool = false }

pub type Meter {
  pub readonly total: Size = 0,  // pages printed since the first reading
  last: CounterAt? = none,
  left_at: List<Counter> = [],  // what it has fallen or leapt from, since it last counted pages
  left_since: Moment = Moment.epoch(),  // when the first of those was read
  samples: List<Sample> = [],  // one a day and one at each end of a silence, oldest first
}

pub Meter is store.Row {
  version = 2

  fn upgrade(take old: MeterV1) -> Meter {
    left_at: List<Counter> = if old.before_reset is some(counter) { [counter] } else { [] }
    Meter { total: old.total, last: old.last, left_at, samples: old.samples }
  }
}

data MeterV1 {
  total: Size = 0,
  last: CounterAt? = none,
  before_reset: Counter? = none,
  samples: List<Sample> = [],
}

pub MeterV1 is store.Row

pub fn Meter.new() -> Meter { Meter {} }

// So many pages were printed, and none of them before the reading that's dated `since`.
pub data Usage { pages: Size, since: Moment }

// Takes in a reading, and returns how many pages were printed since the one before. It's unknown
// how many were printed around a reset, so those count as none.
pub fn Meter.read(edit self, counter: Counter, at: Moment) -> Usage {
  // Usage is never negative, whatever the counter does.
  claim @total == old @total + result.pages and result.pages >= 0

  // It's never more than the counter moved, and an ordinary rise is counted in full.
  claim result.pages <= max(counter - ((old @last)?.counter else counter), 0)
  claim if old @last is some(last)
      and at >= last.at
      and 0 <= counter - last.counter <= 300 + 2 * (at - last.at).seconds() {
    result.pages == counter - last.counter
      or any earlier in old @left_at { last.counter < earlier <= counter }
  }

  // However it's garbled, it's never more than could have been printed since the reading before.
  claim if old @last is some(last) and at >= last.at {
    result.pages <= 300 + 2 * (at - last.at).seconds()
  }

  since = @counts_from(counter)
  var printed: Size = 0
  if @last is some(last) and counter != last.counter {
    rise = counter - resume_point(last.counter, @left_at, counter)
    if rise > 0 and is_possible(rise, at - last.at) {
      printed = rise
      @left_at.clear()
    } else {
      if @left_at.is_empty() { @left_since = last.at }
      @left_at.push_unique(last.counter)
      if @left_at.size > max_left_at { _ = @left_at.remove(1) }
    }
  }

  var ends_silence = false
  if @last is some(last) and at - last.at > max_gap {
    ends_silence = true
    if @samples.last()?.at != last.at { @samples.push(Sample { at: last.at, total: @total }) }
  }

  @total += printed
  @last = CounterAt { at, counter }
  add_sample(edit @samples, Sample { at, total: @total, ends_silence })
  Usage { pages: printed, since }
}

// When the pages that this counter would add began. One that comes back after dropping out brings
// the pages of all that time with it.
pub fn Meter.counts_from(self, counter: Counter) -> Moment {
  claim if @last is some(last) and @left_at.is_empty() { result == last.at }

  last = @last else return Moment.epoch()
  if resume_point(last.counter, @left_at, counter) == last.counter { last.at } else { @left_since }
}

// A counter that reads 50000, 0 and 50010 wasn't reset at all, and has printed ten pages.
fn resume_point(last: Counter, left_at: [Counter], counter: Counter) -> Counter {
  claim result == last or (left_at.has(result) and last < result <= counter)

  var point = last
  for earlier in left_at {
    if point < earlier <= counter { point = earlier }
  }

  point
}

fn is_possible(pages: Int, elapsed: Duration) -> Bool {
  pages <= max_pages_at_once + elapsed.seconds() * max_pages_per_second
}

// Keeps one sample from before the window, so that the samples always span all of it.
fn add_sample(edit samples: List<Sample>, sample: Sample) {
  if samples.last() is some(latest) and sample.at - latest.at < 24h { return }
  samples.push(sample)
  while samples.size > 1 and sample.at - samples[1].at >= pace_window { _ = samples.remove(0) }
}

// So many pages were printed in so many minutes.
pub data Pace { pages: Size, minutes: Int } where minutes >= 1

// Returns none until the readings span a day, since one busy hour says little about a week.
pub fn Meter.pace(self) -> Pace? {
  last = try @last
  first = try sample_for(@samples, last.at - pace_window)
  span = last.at - first.at
  if span < 24h { return none }
  Pace { pages: @total - first.total, minutes: span / 1m }
}

// Where a pace that should start at this time does start. That's the latest sample up to then, or
// else the first. Inside a silence it's that very time, as if the pages had been printed evenly.
fn sample_for(samples: [Sample], start: Moment) -> Sample? {
  i = samples.find_last_where(sample => sample.at <= start) else return samples.first()
  from = samples[i]
  to = samples.get(i + 1) else return from

  // Earlier builds didn't mark silences, but nothing else leaves samples over two days apart.
  gap = to.at - from.at
  if not to.ends_silence and gap <= 24h + max_gap { return from }

  within = (to.total - from.total).mul_div((to.at - start).micros(), gap.micros(), :floor)
    else panic("it's a part of the silence's pages")
  Sample { at: start, total: to.total - within }
}

const minutes_per_day = 24 * 60

pub fn Pace.pages_per_day(self) -> Int { @pages * minutes_per_day / @minutes }

// Returns whole days, or none if nothing is being printed.
pub fn Pace.days_to_print(self, pages: Size) -> Int? {
  if @pages == 0 { return none }
  Int(i128(pages) * @minutes / (@pages * minutes_per_day))
}
