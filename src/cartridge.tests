data Run { cartridge: Cartridge, changes: Int }

// Feeds the reports to a printer whose cartridges are rated for 1000 pages, with so many pages
// printed before each.
fn run_reports(reports: [Report], pages_each: Size) -> Run {
  var cartridge = unknown(1000), changes = 0
  for report in reports {
    if cartridge.change_shown_by(report) is not none {
      changes += 1
      cartridge = cartridge.split_by(pages_each, report).1
    } else {
      cartridge = cartridge.after(pages_each, report)
    }
  }

  Run { cartridge, changes }
}

fn run(levels: [Level], pages_each: Size = 0) -> Run {
  run_reports(levels.map(level => Report { level }), pages_each)
}

test "nothing is estimated before a level is reported" {
  expect run_reports([Report {}], 50).cartridge.percent_left() is none
  expect run([40]).cartridge.pages_left() == 400
}

test "the estimate falls while the gauge sticks" {
  stuck = run([50, 50, 50, 50], 100).cartridge
  expect stuck.percent_left() == 20 and stuck.pages_left() == 200
  expect run([50, 50, 50], 400).cartridge.pages_left() == 0
}

test "a fall is believed at the second reading, and counted from the first" {
  expect run([50, 40], 10).cartridge.believed_level() == 50
  expect run([50, 40, 40], 10).cartridge.pages_left() == 390
}

test "the printer's own yield replaces the rating once the gauge has fallen far enough" {
  // Each step of ten points takes 50 pages, so a cartridge gives 500.
  expect run([90, 80, 80, 70, 70], 25).cartridge.pages_left() == 700 - 25
  expect run([90, 80, 80, 70, 70, 60, 60], 25).cartridge.pages_left() == 300 - 25
}

test "a shaken cartridge is neither new nor any fuller" {
  shaken = run([10, 10, 45, 45, 79, 79])
  expect shaken.changes == 0 and shaken.cartridge.percent_left() == 10
  expect run([75, 75, 100, 100]).changes == 0
}

test "stray readings change nothing" {
  noisy = run([50, 0, 50, 100, 50, 100, 0, 50])
  expect noisy.changes == 0 and noisy.cartridge.percent_left() == 50
}

test "the very first reading may be the stray one, or the second" {
  level = Level(each(50, 100))
  first = run([0, level, level, level])
  expect first.changes == 0 and first.cartridge.percent_left() == level

  second = run([5, 100, 5, 5])
  expect second.changes == 0 and second.cartridge.percent_left() == 5
}

test "a gauge that rises to nearly full and stays there shows one change" {
  expect run([10, 10, 100]).changes == 0
  expect run([10, 10, 100, 100]).changes == 1
  expect run([10, 10, 100, 100, 100, 90]).changes == 1
  expect run([50, 50, 80, 80]).changes == 1 and run([51, 51, 80, 80]).changes == 0
}

test "a cartridge that's taken out and put back is the same one" {
  level = Level(each(20, 50, 90, 100))
  back = run([level, 0, 0, 0, level, level])
  expect back.changes == 0 and back.cartridge.percent_left() == level
}

test "a gauge that sinks in two steps and comes back shows no change" {
  expect run([90, 10, 10, 0, 0, 90, 90]).changes == 0
}

test "several sudden falls are taken back together" {
  expect run([50, 50, 30, 30, 0, 0, 50, 50]).cartridge.percent_left() == 50
  expect run([50, 50, 0, 0, 25, 25, 50, 50]).cartridge.percent_left() == 50
}

test "one reading above a sudden fall doesn't take it back" {
  expect run([50, 50, 0, 0, 50, 0, 50]).cartridge.percent_left() == 0
}

test "a jump is real once the gauge goes on falling with use" {
  expect run([100, 20, 20, 10, 10, 100, 100], 10).changes == 1
}

test "after a sudden fall, a change has to be above the old level, or 30 above what pages leave" {
  expect run([90, 90, 0, 0, 91, 91]).changes == 1 and run([90, 90, 0, 0, 91, 90]).changes == 0

  // By the last reading but one, 400 pages have left 60 of the old level.
  expect run([100, 100, 0, 0, 90, 90], 100).changes == 1
  expect run([100, 100, 0, 0, 89, 89], 100).changes == 0
}

test "a level that's been read twice and shown no change takes a fall back, as the pages go on" {
  expect run([100, 100, 0, 0, 89, 89, 89], 100).changes == 0
}

test "a stray doesn't hide a change that only the latest pages tell from a dip" {
  expect run([100, 100, 0, 0, 10, 90, 90], 80).changes == 1
}

test "a gauge that stays full until it's empty still shows a change" {
  expect run([100, 100, 100, 0, 0, 100, 100], 200).changes == 1
  expect run([90, 0, 0, 100, 100]).changes == 1
}

fn numbered(level: Level, serial: Str) -> Report { Report { level, serial } }

test "a serial number outweighs the gauge" {
  expect run_reports(["A", "A", "B", "B"].map(serial => numbered(90, serial)), 0).changes == 1
  expect run_reports(
    [numbered(5, "A"), numbered(5, "A"), numbered(100, "A"), numbered(100, "A")],
    0,
  ).changes == 0
}

test "with the same serial number, any rise takes a sudden fall back" {
  same = run_reports([30, 30, 0, 0, 100, 100].map(level => numbered(level, "A")), 0)
  expect same.changes == 0 and same.cartridge.percent_left() == 30
}

test "a cartridge with no serial number can be followed by one that has one" {
  changed = run_reports(
    [Report { level: 5 }, Report { level: 5 }, numbered(100, "B"), numbered(100, "B")],
    0,
  )
  expect changed.changes == 1 and changed.cartridge.serial == "B"
}

test "a used cartridge that's put in is soon seen to be one" {
  swapped =
    run_reports([numbered(5, "A"), numbered(5, "A"), numbered(40, "B"), numbered(40, "B")], 0)
  expect swapped.changes == 1 and swapped.cartridge.percent_left() == 40
}

test "readings with no serial number are skipped, and their pages go to the new cartridge" {
  (a, b, bare) = (numbered(50, "A"), numbered(20, "B"), Report { level: 20 })
  (taken_out, put_in) = run_reports([a, bare, a, a, b, bare, bare], 10).cartridge.split_by(10, b)
  expect taken_out.pages == 50 and taken_out.percent_left() == 46
  expect put_in.pages == 30 and put_in.percent_left() == 19 and put_in.serial == "B"
  expect run_reports([a, bare, a, b, bare, b], 0).changes == 1
}

test "the level that comes with a wrong serial number still counts" {
  wrong = run_reports([numbered(50, "A"), numbered(50, "A"), numbered(5, "?"), numbered(5, "A")], 0)
  expect wrong.changes == 0 and wrong.cartridge.percent_left() == 5
}

test "a stray level before a new serial number puts no toner back in the old cartridge" {
  new = numbered(Level(each(40, 100)), "B")
  reports = [60, 60, 0, 0, 10].map(level => numbered(level, "A")) + [new]
  expect run_reports(reports, 0).cartridge.split_by(0, new).0.percent_left() == 0
}

test "the old cartridge's number doesn't help a wrong reading of it to number the new one" {
  (spent, full) = (Report { level: 5 }, Report { level: 100 })
  before = [spent, spent, numbered(Level(each(5, 100)), "A"), spent, full]
  after = ["A", "B", "B"].map(serial => numbered(100, serial))
  expect run_reports(before + after, 0).changes == 1
}

test "a gauge that never rises shows no change" (levels: List<Level>, pages_each: u16) {
  expect run(levels.sorted().reversed(), pages_each).changes == 0
}

test "any readings give an estimate in range" (reports: List<Report>, pages_each: u32) {
  cartridge = run_reports(reports, pages_each).cartridge
  expect 0 <= (cartridge.percent_left() else 0) <= 100
  expect (cartridge.pages_left() is none) == (cartridge.percent_left() is none)
}
