// Follows one cartridge through the readings of a gauge that sticks, jumps and sometimes rises for
// no reason. It estimates what's left, and tells when the cartridge has really been changed.
//
// A level is believed once two readings in a row bear it out. From there the estimate goes down
// with the pages that are printed, so a gauge that sticks can't stop it. A sudden fall is believed
// too, but the old level is kept so that the fall can be taken back. A serial number also takes two
// readings in a row, skipping those that give none.
import json { Json }
import server/store

pub type Level = Int where 0 <= it <= 100
pub type RatedPages = Int where 1 <= it <= 1_000_000

// Shaking a cartridge can lift the gauge a long way, but it doesn't make it read nearly full.
const nearly_full = 80
const refill_rise = 30

// A fall this far below the estimate is sudden, and may only be the gauge's mistake.
const jump = 10

// The gauge has to fall this far before its steps say more than the maker's rating does.
const measurable_fall = 20

// The gauge read `level` when the cartridge had printed `pages`.
data Mark { level: Level, pages: Size }

// `latest` is the level that's believed. `first_fall` is where measuring starts, since it's unknown
// how far into its first step the gauge was.
data Trend { latest: Mark, first_fall: Mark? = none }

// A serial number that's been read, but isn't believed. It may be the next cartridge's, so this
// keeps what it takes to part the two at that reading.
data Sighting {
  serial: Text,
  pages: Size,           // printed up to that reading
  trend: Trend?,         // as it was before that reading
  last: Mark? = none,    // the latest level, from that reading on
  is_during_hint: Bool,  // whether the gauge has hinted at a change ever since
}

pub type Cartridge {
  pub rated_pages: RatedPages,
  pub readonly serial: Text? = none,
  pub readonly pages: Size = 0,  // printed while the service has known it
  trend: Trend? = none,
  is_confirmed: Bool = false,  // false while the trend rests on the very first reading alone
  before_jump: Trend? = none,  // the old level, while a sudden fall may still be taken back
  last: Mark? = none,          // the latest reading, believed or not
  sighting: Sighting? = none,
}
  claim if @before_jump is some(before) {
    @is_confirmed and @trend is some(now) and before.latest.level >= now.latest.level + jump
  }

pub Cartridge is store.Row

// What an agent says of one cartridge. Many printers can't tell one of these, or either.
pub data Report { level: Level? = none, serial: Text? = none }

// The cartridge that a printer has when it's registered, of which nothing is known.
pub fn unknown(rated_pages: RatedPages) -> Cartridge { Cartridge { rated_pages } }

// A cartridge that has just been put in. If it's a used one, two readings will show that.
pub fn fresh(rated_pages: RatedPages) -> Cartridge {
  Cartridge {
    rated_pages,
    trend: Trend { latest: Mark { level: 100, pages: 0 } },
    is_confirmed: true,
  }
}

pub fn Cartridge.believed_level(self) -> Level? { @trend?.latest.level }
pub fn Cartridge.reported_level(self) -> Level? { @last?.level }

pub spec fn Cartridge.reported_serial(self) -> Text? { @sighting?.serial else @serial }

pub spec fn Cartridge.believes_at_least(self, level: Level) -> Bool {
  @believed_level() is some(believed) and believed >= level
}

// Whether the two are the same, except perhaps for their rating.
pub spec fn Cartridge.has_readings_of(self, other: Cartridge) -> Bool {
  @serial == other.serial
    and @pages == other.pages
    and @trend == other.trend
    and @is_confirmed == other.is_confirmed
    and @before_jump == other.before_jump
    and @last == other.last
    and @sighting == other.sighting
}

// ## Changes

pub type Evidence = serial | level | staff
pub Evidence is Json

// Returns why this report must be of another cartridge, or none if it's still this one.
pub fn Cartridge.change_shown_by(self, report: Report) -> Evidence? {
  // Where there are serial numbers, they settle it, at a new one's second reading.
  claim if @serial is some(known) and report.serial is some(seen) {
    result == if seen != known and @reported_serial() == seen { some(:serial) } else { none }
  } else {
    result != :serial
  }

  // Without them, it takes two readings in a row that are nearly full, and far above the old level.
  claim if result == :level {
    @believed_level() is some(believed)
      and report.level is some(second)
      and @reported_level() is some(first)
      and min(first, second) >= max(80, believed + 30)
  }

  // That's enough, if it's above any old level that a sudden fall could be taken back to.
  claim if @is_confirmed
      and report.serial is none
      and @believed_level() is some(believed)
      and report.level is some(second)
      and @reported_level() is some(first)
      and min(first, second) >= max(80, believed + 30)
      and min(first, second) > (@before_jump?.latest.level else 0) {
    result == :level
  }

  if @serial is some(known) and report.serial is some(seen) {
    return if seen != known and @sighting?.serial == seen { :serial } else { none }
  }

  held = min(try report.level, try @reported_level())
  if @looks_new_at(held) { :level } else { none }
}

// Given a report that shows a change, returns the old cartridge as it was taken out, and the new
// one as it is now. A change shows at its second reading, so the pages since its first are the new
// cartridge's.
pub fn Cartridge.split_by(self, printed: Size, report: Report) -> (Cartridge, Cartridge) {
  var new = fresh(@rated_pages)
  if @change_shown_by(report) == :level {
    if @sighting is some(seen) and seen.is_during_hint {
      new = new.after(0, Report { serial: seen.serial })
    }

    return (self, new.after(printed, report))
  }

  seen = @sighting else panic("a new number has been read before")
  read_at = seen.last?.pages else seen.pages
  new = new.after(read_at - seen.pages, Report { level: seen.last?.level, serial: seen.serial })
  (
    Cartridge { rated_pages: @rated_pages, pages: seen.pages, trend: seen.trend, sighting: none },
    new.after(@pages - read_at + printed, report),
  )
}

pub spec fn Cartridge.shows_change(self, report: Report) -> Bool {
  @change_shown_by(report) returns _ and @change_shown_by(report) is not none
}

fn Cartridge.looks_new_at(self, level: Level) -> Bool {
  if not @is_confirmed { return false }
  believed = @believed_level() else return false
  level >= nearly_full and level >= believed + refill_rise and not @is_back_at(level)
}

// Whether the gauge may only be coming back from a sudden fall. If the pages say that the cartridge
// should be far lower by now, it was only stuck at its old level, and the fall was real.
fn Cartridge.is_back_at(self, level: Level) -> Bool {
  before = @before_jump else return false
  level <= before.latest.level and level < @percent_by(before) + refill_rise
}

// One stray level, however high or low, is never taken for a change, when it comes or afterward.
pub proof fn stray_level_is_no_change(settled: Cartridge, usual: Level, stray: Level, pages: u32) {
  require settled.believed_level() == usual and settled.reported_level() == usual

  claim settled.change_shown_by(Report { level: stray }) is none
  claim if settled.after(pages, Report { level: stray }) returns during {
    during.change_shown_by(Report { level: usual }) is none
      and if during.after(pages, Report { level: usual }) returns afterward {
        afterward.change_shown_by(Report { level: usual }) is none
      }
  }
}

// Nor does a lower one that comes just before a change hide it, or alter what's recorded of the old
// cartridge. The change is seen at the new level's second reading, if not already at its first.
pub proof fn stray_level_hides_no_change(
  settled: Cartridge,
  stray: Level,
  new: Level,
  pages: [u32; 2],
) {
  require settled.is_confirmed and settled.reported_level() == settled.believed_level()
  require stray < new

  spec report = Report { level: new }
  claim if settled.after(pages[0], Report {}).after(pages[1], report) returns straight
      and straight.shows_change(report)
      and settled.after(pages[0], Report { level: stray }) returns during
      and not during.shows_change(report)
      and during.after(pages[1], report) returns strayed {
    strayed == straight
  }
}

// The very first level may be stray too. After two true readings, the believed level is no lower
// than theirs.
pub proof fn stray_first_level_is_no_change(
  rated_pages: RatedPages,
  levels: [Level; 3],
  pages: [u32; 3],
) {
  require levels[1] >= levels[2]

  spec (stray, second, third) =
    (Report { level: levels[0] }, Report { level: levels[1] }, Report { level: levels[2] })
  claim if unknown(rated_pages).after(pages[0], stray) returns one
      and one.after(pages[1], second) returns two
      and two.after(pages[2], third) returns three {
    not one.shows_change(second)
      and not two.shows_change(third)
      and three.believes_at_least(levels[2])
  }
}

// With nothing printed since its old level was read, a gauge that comes back no higher shows no
// change. That's so after any number of readings, since one that leaves the believed level 10 or
// more under the old one keeps all of this true.
pub proof fn idle_dip_is_no_change(idle: Cartridge, old_level: Level, level: Level) {
  require idle.is_idle_since(old_level)

  claim if idle.reported_level() is some(previous) and min(previous, level) <= old_level {
    idle.change_shown_by(Report { level }) is none
  }

  claim if idle.after(0, Report { level }) returns next
      and next.believed_level() is some(believed)
      and believed <= old_level - 10 {
    next.is_idle_since(old_level)
  }
}

// A reading that's at the old level, or is a sudden fall from it.
pub spec fn is_at_or_far_below(level: Level?, old_level: Level) -> Bool {
  level is some(read) and (read == old_level or read <= old_level - 10)
}

// One step of `idle_dips_are_no_change`, in gauge_proofs.stet.
pub proof fn stays_idle(was: Cartridge, now: Cartridge, old_level: Level, report: Report) {
  claim if was.is_idle_since(old_level)
      and is_at_or_far_below(was.reported_level(), old_level)
      and now.follows(was, 0, report) {
    now.is_idle_since(old_level)
      or (not is_at_or_far_below(report.level, old_level)
        and now.believes_at_least(max(old_level - 9, 0)))
  }
}

// Whether this level is believed, or was before a sudden fall, and nothing's been printed since.
pub spec fn Cartridge.is_idle_since(self, level: Level) -> Bool {
  @is_confirmed
    and (@before_jump else @trend)?.latest == Mark { level, pages: @pages }
    and @trend?.latest.pages == @pages
    and @last?.pages == @pages
}

// ## Readings

// Returns this cartridge once it has printed more pages and then been reported on.
pub fn Cartridge.after(self, printed: Size, report: Report) -> Cartridge {
  // The old level is the one that was believed before the first of the sudden falls.
  claim if result.before_jump is not none { result.before_jump == (@before_jump else @trend) }

  // Taking a fall back never leaves a cartridge above its old level.
  claim if @before_jump is some(before) {
    result.believed_level() is some(level) and level <= before.latest.level
  }

  // The believed level only falls as far as two readings in a row bear out.
  claim result.reported_level() == (report.level else @reported_level())
  claim if @believed_level() is some(believed) {
    result.believes_at_least(believed)
      or (@reported_level() is some(first)
        and report.level is some(second)
        and result.believes_at_least(max(first, second)))
  }

  // It's only given a number that two readings in a row bear out, and then keeps it.
  claim result.reported_serial() == (report.serial else @reported_serial())
  claim result.serial == @serial
    or (@serial is none and result.serial == report.serial and result.serial == @reported_serial())

  var next = copy self
  next.pages += printed
  if @is_fall_taken_back_by(printed, report) { next.trend = next.before_jump.take() }
  if report.level is some(level) { next.read_gauge(Mark { level, pages: next.pages }) }
  next.read_serial(report, @trend)
  next
}

pub spec fn Cartridge.follows(self, before: Cartridge, printed: Size, report: Report) -> Bool {
  before.after(printed, report) returns _ and @has_readings_of(before.after(printed, report))
}

fn Cartridge.read_gauge(edit self, reading: Mark) {
  if @trend is none { @trend = Trend { latest: reading } }
  previous = replace(edit @last, reading) else return

  (lower, higher) = if previous.level >= reading.level {
    (reading, previous)
  } else {
    (previous, reading)
  }

  if not @is_confirmed {
    first = @believed_level() else panic("the first reading set it")
    if previous.level <= first < reading.level { return }  // Either of them may be the stray one.

    if lower.level > first { @trend = Trend { latest: lower } }
    @is_confirmed = true
  }

  @fall_to(higher)
}

// Call this once the report's level has been read. `trend` is what it was before that.
fn Cartridge.read_serial(edit self, report: Report, trend: Trend?) {
  // While the gauge hints at a change, the serial number may be the next cartridge's.
  is_hinting = @reported_level() is some(level) and @looks_new_at(level)
  if report.serial is some(serial) {
    if @serial is none and @sighting?.serial == serial and not is_hinting { @serial = serial }
    @sighting = if @serial == serial {
      none
    } else {
      Sighting { serial, pages: @pages, trend, is_during_hint: true }
    }
  }

  edit seen = @sighting else return
  if report.level is not none { seen.last = @last }
  if not is_hinting { seen.is_during_hint = false }
}

pub fn Cartridge.has_sudden_fall(self) -> Bool { @before_jump is not none }

// Whether this report, along with the one before it, undoes a sudden fall.
pub fn Cartridge.is_fall_taken_back_by(self, printed: Size, report: Report) -> Bool {
  (first, second) = (@reported_level() else return false, report.level else return false)
  believed = @believed_level() else return false
  if not @has_sudden_fall() or min(first, second) <= believed { return false }
  if @serial is not none and report.serial == @serial { return true }

  // The higher level may be the next cartridge's. It's judged as it would be at a second reading.
  pages = if second > first { @pages + printed } else { @pages }
  not Cartridge { ..self, pages }.looks_new_at(max(first, second))
}

fn Cartridge.fall_to(edit self, mark: Mark) {
  proved require @is_confirmed

  trend = @trend else return
  if mark.level >= trend.latest.level { return }

  if mark.level <= @percent_by(trend) - jump {
    @before_jump = @before_jump else trend  // Several sudden falls count as one.
  } else if mark.pages > trend.latest.pages {
    @before_jump = none  // It has gone on falling with use, so the jump was real.
  }

  @trend = Trend { latest: mark, first_fall: trend.first_fall else mark }
}

// Two readings above a sudden fall leave the cartridge as if the gauge had gone straight to them,
// whatever was printed meanwhile, unless the higher one would show a change if it were read twice.
pub proof fn dip_leaves_no_trace(
  settled: Cartridge,
  dip: Level,
  back: [Level; 2],
  pages: [u32; 4],
) {
  require settled.is_confirmed and settled.before_jump is none
  require settled.believed_level() is some(level) and settled.reported_level() == level
  require back[0] > dip and back[1] > dip

  spec (low, first, second) =
    (Report { level: dip }, Report { level: back[0] }, Report { level: back[1] })
  spec steady = settled.after(pages[0], Report {}).after(pages[1], Report {})
  spec dipped = settled.after(pages[0], low).after(pages[1], low)
  claim if steady.percent_left() returns some(estimate)
      and dip <= estimate - 10
      and dipped.after(pages[2], first) returns after_first
      and dipped.after(pages[2], Report {}).after(pages[3], second) returns after_second
      and not (if back[0] >= back[1] {
        after_first.shows_change(first)
      } else {
        after_second.shows_change(second)
      })
      and steady.after(pages[2], first).after(pages[3], second) returns straight
      and after_first.after(pages[3], second) returns restored {
    restored == straight
  }
}

// ## Estimates

// These are none until a level has been reported.
pub fn Cartridge.percent_left(self) -> Int? {
  // The estimate is never more hopeful than the gauge.
  claim if result is some(percent) { @believed_level() is some(level) and 0 <= percent <= level }

  // However the gauge fell, pages use it up no faster than if it gave a quarter of its rating.
  claim if result is some(percent) and @trend?.latest is some(mark) {
    (mark.level - percent) * (@rated_pages / 4) <= (@pages - mark.pages) * 100
  }

  @percent_by(try @trend)
}

pub fn Cartridge.is_nearly_full(self) -> Bool {
  @percent_left() is some(percent) and percent >= nearly_full
}

pub fn Cartridge.pages_left(self) -> Size? {
  // The believed level is worth at least its share of a quarter of the rating.
  claim if @trend?.latest is some(mark) {
    result is some(left) and left + (@pages - mark.pages) >= mark.level * (@rated_pages / 4) / 100
  }

  trend = try @trend
  max(trend.latest.level * @yield_by(trend) / 100 - @pages_since(trend.latest), 0)
}

fn Cartridge.percent_by(self, trend: Trend) -> Int {
  max(trend.latest.level - @pages_since(trend.latest) * 100 / @yield_by(trend), 0)
}

fn Cartridge.pages_since(self, mark: Mark) -> Size { @pages - mark.pages }

// How many pages a full cartridge gives, with the kind of pages that this printer prints.
fn Cartridge.yield_by(self, trend: Trend) -> Int {
  first = trend.first_fall else return @rated_pages
  (fall, pages) = (first.level - trend.latest.level, trend.latest.pages - first.pages)
  if fall < measurable_fall or pages <= 0 { return @rated_pages }

  // A gauge that jumps down would measure a cartridge that gives next to nothing.
  max(pages * 100 / fall, @rated_pages / 4)
}
