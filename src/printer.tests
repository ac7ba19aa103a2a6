import ./model { Model }
import ./slot { slots_for }

test "a cartridge is low at 10%, or three days more than a delivery takes" {
  expect needs_spare(10, none, 5, false) and not needs_spare(11, none, 5, false)
  expect needs_spare(90, 8, 5, false) and not needs_spare(90, 9, 5, false)
}

test "it stays low until it's twice as far from both limits" {
  expect needs_spare(20, none, 5, true) and not needs_spare(21, none, 5, true)
  expect needs_spare(90, 16, 5, true) and not needs_spare(90, 17, 5, true)
}

type DailyPages = List<u8> where it.size <= 10

// Its model is rated for 3000 pages.
fn black_printer() -> Printer {
  slots = slots_for([("K", Model { colorant: :black, rated_pages: 3000 })]) else panic("it's black")
  Printer { building: "north", floor: 0, papers: [], slots, token_hash: "" }
}

// Takes a reading after a wait, in a building whose orders take five days. Returns how many changes
// it showed.
fn Printer.hear_report(edit self, report: Report, wait: Duration, printed: Size) -> Size {
  at = (@last_heard?.at else Moment.epoch()) + wait
  reports = Map.of_pairs([(Colorant.black, report)])
  removed =
    @take_reading(Reading { at, status: :ready, pages: @pages.total + printed, reports }, at)
  @review_needs(5)
  removed.size
}

fn Printer.hear(edit self, level: cartridge.Level, wait: Duration = 1s, printed: Size = 0) {
  _ = @hear_report(Report { level }, wait, printed)
}

test "a dip that's taken back leaves the need for a spare as it would have been" (
  days: DailyPages,
  level: cartridge.Level,
  back: cartridge.Level,
) {
  var straight = black_printer()
  for _ in 0..2 { straight.hear(level) }
  for printed in days { straight.hear(level, 24h, printed) }
  if straight.slots[0].cartridge.percent_left() is some(percent)
      and percent >= 10
      and 0 < back < 80 {
    var dipped = copy straight
    for each in [0, 0, back, back] { dipped.hear(each) }
    for _ in 0..2 { straight.hear(back) }
    expect dipped.low_colorants() == straight.low_colorants()
  }
}

test "a slot that doesn't know whether it was low before its fall stays low afterward" {
  var printer = black_printer()
  for level in [15, 15, 0, 0] { printer.hear(level) }
  is_known = each(true, false)
  if not is_known { printer.slots[0].was_low_before_fall = none }

  for _ in 0..2 { printer.hear(15) }
  expect printer.slots[0].is_low == not is_known
}

// ## Serial numbers

// What one reading gives of a cartridge whose gauge is sound.
data Glimpse { has_level: Bool, has_serial: Bool, is_spent: Bool }
type Glimpses = List<Glimpse> where it.size <= 4
type Place = Int where 0 <= it <= 7

// Three cartridges are fitted in turn, and each is read at 100 until it's spent. If they're well
// read, each one's number is also given four more times, so that two in a row are right.
test "one wrong serial number never adds a change, or hides one that's well read" (
  lives: [Glimpses; 3],
  is_well_read: Bool,
  wrong_at: Place,
) {
  (wrong_in, wrong) = (each(0..3), each("0", "1", "2", "unknown"))
  var printer = black_printer(), changes = 0
  for fitted, life in lives {
    last = Glimpse { has_level: true, has_serial: true, is_spent: true }
    var level: cartridge.Level = 100
    for i, glimpse in life + List.filled(if is_well_read { 4 } else { 0 }, last) {
      if glimpse.is_spent { level = 5 }
      var report = Report {}
      if glimpse.has_level { report.level = level }
      if glimpse.has_serial { report.serial = "{fitted}" }
      if fitted == wrong_in and i == wrong_at { report.serial = wrong }
      changes += printer.hear_report(report, 15m, 200)
      expect changes <= fitted
    }

    expect changes == fitted or not is_well_read
  }
}

// ## A new cartridge

type Step = Int where 0 <= it <= 4
type Steps = List<Step> where it.size <= 4

// Has the cartridge with this number read twice at each step's level.
fn Printer.hear_steps(edit self, serial: Str, steps: [Step]) {
  for step in steps {
    for _ in 0..2 {
      _ = @hear_report(Report { level: [5, 15, 50, 90, 100][step], serial }, 1s, 0)
    }
  }
}

// It has a day's readings, and then its cartridge "A" goes through these steps.
fn printer_after(steps: [Step], pages_per_day: Size) -> Printer {
  var printer = black_printer()
  for printed in [0, pages_per_day] { _ = printer.hear_report(Report {}, 24h, printed) }
  printer.hear_steps("A", steps)
  printer
}

// Two printers do the same work. One's first cartridge stays full, and the other's may do anything.
test "whether a cartridge is low never depends on the one before it" (
  old_steps: [Step; 3],
  new_steps: Steps,
  is_by_hand: Bool,
) {
  pages_per_day = Size(each(0, 50, 200, 400))
  var full = printer_after([4, 4, 4], pages_per_day)
  var other = printer_after(old_steps, pages_per_day)
  if is_by_hand {
    now = full.last_heard?.at else panic("it has been read")
    _ = (full.slots[0].replace_by_hand(now, now), other.slots[0].replace_by_hand(now, now))
  }

  for step in new_steps {
    full.hear_steps("B", [step])
    other.hear_steps("B", [step])
    expect other.low_colorants() == full.low_colorants()
  }
}
