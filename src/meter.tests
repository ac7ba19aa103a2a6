// Reads each counter in turn, that far apart.
fn meter_after(counters: [Counter], gap: Duration) -> Meter {
  var meter = Meter {}
  for i, counter in counters { _ = meter.read(counter, Moment.epoch() + gap * i) }
  meter
}

test "the first reading only sets the starting point" {
  expect meter_after([50_000], 1h).total == 0
  expect meter_after([50_000, 50_040, 50_040, 50_100], 1h).total == 100
}

test "counting goes on after a reset" {
  expect meter_after([50_000, 50_100, 20], 1h).total == 100
  expect meter_after([50_000, 50_100, 20, 70], 1h).total == 150
  expect meter_after([100, 0, 60, 130], 1h).total == 130
}

test "a counter that drops out and comes back isn't counted again from zero" {
  expect meter_after([5000, 0, 5010], 24h).total == 10
  expect meter_after([5000, 7, 0, 0, 5000, 5010], 24h).total == 10
}

test "a rise that no printer could make isn't counted" {
  expect meter_after([5000, 4_294_967_295, 5010, 5030], 1h).total == 20
  expect meter_after([5000, 4_294_967_295, 0, 4_294_967_295, 0, 5010], 1h).total == 10
  expect meter_after([0, 420], 1m).total == 420
  expect meter_after([0, 421], 1m).total == 0
}

// What a counter that's never really reset shows at one reading. While it has dropped out, it may
// show anything that's no higher than before.
type Showing = true_after(printed: u8) | dropped_to(u16) | garbled
type Showings = List<Showing> where it.size <= 16

test "a counter that drops out or is garbled never counts pages that weren't printed" (
  start: u16,
  showings: Showings,
) {
  var truth: Counter = start, counters: List<Counter> = [start]
  for showing in showings + [Showing.true_after(0)] {
    if showing is :true_after(printed) { truth += printed }
    counters.push(match showing {
      :true_after(_) => truth
      :dropped_to(low) => min(Counter(low), min(truth, counters[counters.size - 1]))
      :garbled => 4_294_967_295
    })
  }

  counted = meter_after(counters, 24h).total
  expect counted <= truth - start
  expect counted == truth - start or showings.has(:garbled)
}

test "one garbled counter between two check-ins never uses up 90% of 3000 pages" (
  start: u16,
  garbled: u16,
) {
  expect meter_after([start, garbled, Counter(start) + 10], 15m).total < 2700
}

test "a counter that keeps falling takes no more room, and may still come back" {
  falling = List.filled_by(100, i => Counter(5000 - i))
  expect meter_after(falling, 1h).left_at.size == max_left_at
  expect meter_after(falling + [5010], 1h).total == 10
}

test "a pace takes a day of readings" {
  expect meter_after([0, 500], 23h).pace() is none
  pace = meter_after([0, 40, 100], 12h).pace() else panic("a day has passed")
  expect pace.pages_per_day() == 100 and pace.days_to_print(399) == 3
}

test "an idle printer never runs out" {
  pace = meter_after([7, 7], 24h).pace() else panic("a day has passed")
  expect pace.days_to_print(1) is none
}

test "the pace is that of the last two weeks" {
  counters =
    List.filled_by(31, day => Counter(if day <= 16 { day * 500 } else { 8000 + (day - 16) * 10 }))
  meter = meter_after(counters, 24h)
  expect meter.pace()?.pages_per_day() == 10 and meter.samples.size == 15
}

test "any counters give a pace that isn't negative" (counters: List<Counter>, hours: u8) {
  pace = meter_after(counters, 1h * hours).pace() else return
  expect pace.pages_per_day() >= 0 and (pace.days_to_print(1_000_000) else 0) >= 0
}

// The time since the reading before, and the pages that were printed in it.
type Gap = quarter_hour | hours(Hours) | days(Days, Hours)
type Hours = Int where 1 <= it <= 24
type Days = Int where 1 <= it <= 30
type Stretches = List<(Gap, u8)> where it.size <= 40

// The model keeps every reading. Outside a silence, the meter only keeps about one a day, so there
// it may start from an earlier one.
test "the pace is that of the last two weeks, however the readings are spaced" (
  stretches: Stretches,
) {
  var meter = Meter {}, at = Moment.epoch(), total = 0
  var readings: List<(Moment, Int)> = [(at, total)]
  _ = meter.read(0, at)
  for (gap, pages) in stretches + List.filled(30, (Gap.hours(13), u8(50))) {
    at += match gap {
      :quarter_hour => 15m
      :hours(hours) => 1h * hours
      :days(days, hours) => 24h * days + 1h * hours
    }

    total += pages
    _ = meter.read(total, at)
    readings.push((at, total))

    start = at - 24h * 14
    i = readings.find_last_where(((read_at, _)) => read_at <= start) else continue
    ((from, total_from), (to, total_to)) = (readings[i], readings[i + 1])
    pace = meter.pace() else panic("two weeks have passed")
    if to - from > 24h {
      within = (total_to - total_from) * (to - start).seconds() / (to - from).seconds()
      expect pace == Pace { pages: within + total - total_to, minutes: 14 * 24 * 60 }
    } else {
      began = at - 1m * pace.minutes
      expect start - 48h < began <= start and readings.has((began, total - pace.pages))

      // It never reaches back into a silence.
      for j in 0..i {
        expect readings[j].0 < began or readings[j + 1].0 - readings[j].0 <= 24h
      }
    }
  }
}
