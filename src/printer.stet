// A printer, and the cartridges that it takes.
import json { Json }
import ./cartridge { Cartridge, Evidence, RatedPages, Report }
import ./meter { Counter, Meter, Pace }

pub type Colorant = black | cyan | magenta | yellow
pub Colorant is Json

// A kind of cartridge. `rated_pages` is how many pages its maker says that one prints.
pub data Model { colorant: Colorant, rated_pages: RatedPages }

pub type Paper = a3 | a4 | a5 | letter | legal | tabloid | envelope | labels
pub Paper is Json

pub type Floor = Int where -1000 <= it <= 1000

// The place for one cartridge. Any of `models` fits it, and the first is the one to order.
pub data Slot {
  colorant: Colorant,
  models: List<Text>,
  fitted_model: Text,
  cartridge: Cartridge,
  fitted_at: Moment? = none,          // unknown for the cartridge that the printer came with
  recorded_at: Moment? = none,        // when the service recorded that change, by its own clock
  known_by: Evidence? = none,         // what showed that change
  is_low: Bool = false,               // whether it needs a spare, as of the last reading
  was_low_before_fall: Bool? = none,  // only of use while the cartridge has a sudden fall
} where models.size >= 1

pub data SlotId { printer: Text, colorant: Colorant }
pub SlotId is Json

pub fn SlotId.key(self) -> (Text, Text) { (@printer, @colorant.name) }

// A printer is down if it can't print for any reason, such as a jam or an open door.
pub type Status = ready | down
pub Status is Json

pub data Heard { at: Moment, status: Status }

pub data Printer {
  building: Text,
  floor: Floor,
  papers: List<Paper>,
  slots: List<Slot>,
  token_hash: Text,  // of the token that its agent signs in with
  last_heard: Heard? = none,
  has_said_down: Bool = false,  // since its last recorded `ready`, in any check-in
  pages: Meter = Meter(),
  color_pages: Meter = Meter(),
}

pub fn Printer.has_color(self) -> Bool { @slots.any(slot => slot.colorant != :black) }

pub fn Printer.slot(self, colorant: Colorant) -> edit Slot? {
  @slots.first_where(slot => slot.colorant == colorant)
}

pub spec fn Printer.is_low_on(self, colorant: Colorant) -> Bool { any_is_low(@slots, colorant) }

pub spec fn Printer.takes(self, colorant: Colorant, model: Str) -> Bool {
  any_takes(@slots, colorant, model)
}

spec fn any_is_low(slots: [Slot], colorant: Colorant) -> Bool {
  opaque
  any slot in slots { slot.colorant == colorant and slot.is_low }
}

spec fn any_takes(slots: [Slot], colorant: Colorant, model: Str) -> Bool {
  opaque
  any slot in slots { slot.colorant == colorant and slot.models.has(model) }
}

pub spec fn has_one_of_each(slots: [Slot]) -> Bool {
  every j in 0..slots.size {
    every i in 0..j { slots[i].colorant != slots[j].colorant }
  }
}

// It's in the same building, and takes the same cartridges.
pub spec fn Printer.is_built_like(self, other: Printer) -> Bool {
  claim if result {
    every colorant: Colorant {
      every model: Text { @takes(colorant, model) == other.takes(colorant, model) }
    }
  }

  @building == other.building and @slots.size == other.slots.size and every i, slot in @slots {
    slot.colorant == other.slots[i].colorant and slot.models == other.slots[i].models
  }
}

// Sorts the models that a printer takes into its slots. Returns none unless that makes a black
// slot alone, or one for each of the four colorants.
pub fn slots_for(models: [(Text, Model)]) -> List<Slot>? {
  claim if result is some(slots) {
    has_one_of_each(slots) and every slot in slots { not slot.is_low }
  }

  var slots = List<Slot>()
  for done, colorant in Colorant.all {
    invariant every slot in slots { Int(slot.colorant) < done and not slot.is_low }

    fitting = models.filter(((_, model)) => model.colorant == colorant)
    (usual_id, usual) = fitting.first() else continue
    slots.push(Slot {
      colorant,
      models: fitting.map(((id, _)) => copy id),
      fitted_model: usual_id,
      cartridge: cartridge.unknown(usual.rated_pages),
    })
  }

  is_mono = slots.size == 1 and slots[0].colorant == :black
  if is_mono or slots.size == Colorant.all.size { slots } else { none }
}

// ## Readings

// What an agent saw at one time. `pages` counts every page, including those in color.
pub data Reading {
  at: Moment,
  status: Status,
  pages: Counter,
  color_pages: Counter = 0,
  reports: Map<Colorant, Report> = Map(),
}

pub spec fn Reading.report_on(self, colorant: Colorant) -> Report {
  @reports.get(colorant) else Report {}
}

pub spec fn Printer.pages_with(self, colorant: Colorant) -> Size {
  if colorant == :black { @pages.total } else { @color_pages.total }
}

pub spec fn Slot.was_fitted_before(self, at: Moment) -> Bool {
  if @fitted_at is some(fitted_at) { fitted_at < at }
}

pub spec fn Slot.is_changed_by(self, reading: Reading) -> Bool {
  @was_fitted_before(reading.at) and @cartridge.shows_change(reading.report_on(@colorant))
}

pub spec fn Printer.shows_change(self, colorant: Colorant, reading: Reading) -> Bool {
  any slot in @slots { slot.colorant == colorant and slot.is_changed_by(reading) }
}

// The date from which this reading's pages of that colorant are counted.
pub spec fn Printer.counts_from(self, colorant: Colorant, reading: Reading) -> Moment {
  if colorant == :black {
    @pages.counts_from(reading.pages)
  } else {
    @color_pages.counts_from(reading.color_pages)
  }
}

// Each cartridge that wasn't changed has been given its own report, and the pages that it printed.
pub spec fn Printer.has_followed(self, before: Printer, reading: Reading) -> Bool {
  @pages.total >= before.pages.total
    and @color_pages.total >= before.color_pages.total
    and @slots.size == before.slots.size
    and every i, was in before.slots {
      printed = if was.is_charged_from(before.counts_from(was.colorant, reading)) {
        @pages_with(was.colorant) - before.pages_with(was.colorant)
      } else {
        0
      }

      if was.was_fitted_before(reading.at) and not was.is_changed_by(reading) {
        @slots[i].fitted_at == was.fitted_at
          and @slots[i].cartridge.follows(was.cartridge, printed, reading.report_on(was.colorant))
      }
    }
}

// Each cartridge that was changed is noted as recorded now, and the others' notes are as they were.
pub spec fn Printer.has_noted_changes(
  self,
  before: Printer,
  reading: Reading,
  now: Moment,
) -> Bool {
  @slots.size == before.slots.size and every i, was in before.slots {
    if was.is_changed_by(reading) {
      @slots[i].recorded_at == now
    } else {
      @slots[i].has_notes_of(was)
    }
  }
}

// The two say the same of their last change.
pub spec fn Slot.has_notes_of(self, other: Slot) -> Bool {
  @fitted_at == other.fitted_at
    and @recorded_at == other.recorded_at
    and @known_by == other.known_by
}

// A cartridge that staff have recorded gains no page that may be from before that. Such pages are
// counted from a reading that isn't dated after the change.
pub spec fn Printer.has_kept_out_old_pages(self, before: Printer, reading: Reading) -> Bool {
  @slots.size == before.slots.size and every i, was in before.slots {
    if was.known_by == :staff
        and was.fitted_at is some(fitted_at)
        and min(reading.at, before.counts_from(was.colorant, reading)) <= fitted_at
        and not was.is_changed_by(reading) {
      @slots[i].cartridge.pages == was.cartridge.pages
    }
  }
}

// Nothing differs that readings have told of it.
pub spec fn Printer.has_readings_of(self, other: Printer) -> Bool {
  @last_heard == other.last_heard
    and @has_said_down == other.has_said_down
    and @pages.total == other.pages.total
    and @color_pages.total == other.color_pages.total
    and @slots.size == other.slots.size
    and every i, slot in @slots {
      slot.has_notes_of(other.slots[i]) and slot.cartridge.has_readings_of(other.slots[i].cartridge)
    }
}

// A reading that's sent twice would seem to confirm itself, and one that's overtaken by a later one
// would look like a counter reset.
pub fn Printer.is_news(self, reading: Reading) -> Bool {
  heard = @last_heard else return true
  reading.at > heard.at
}

// Returns the cartridges that turn out to have been taken out.
pub fn Printer.take_reading(edit self, reading: Reading, now: Moment) -> List<Removed> {
  require @is_news(reading)

  claim @is_built_like(old self) and @last_heard == Heard { at: reading.at, status: reading.status }
  claim @has_said_down == (old @has_said_down and reading.status == :down)
  claim @has_followed(old self, reading)
  claim @has_noted_changes(old self, reading, now)
  claim @has_kept_out_old_pages(old self, reading)
  claim every one in result { (old self).shows_change(one.colorant, reading) }
  claim every slot in old @slots {
    if slot.is_changed_by(reading) {
      any one in result { one.colorant == slot.colorant }
    }
  }

  @last_heard = Heard { at: reading.at, status: reading.status }
  if reading.status == :ready { @has_said_down = false }
  pages = @pages.read(reading.pages, reading.at)
  color_pages = @color_pages.read(reading.color_pages, reading.at)
  var removed = List<Removed>()
  for edit slot in @slots {
    usage = if slot.colorant == :black { pages } else { color_pages }
    printed = if slot.is_charged_from(usage.since) { usage.pages } else { 0 }
    report = reading.reports.get(slot.colorant) else Report {}
    if slot.take_report(printed, report, reading.at, now) is some(one) { removed.push(one) }
  }

  removed
}

// Whether pages that are counted from a reading with this date go to the cartridge. No counter is
// read when staff record a change, so the pages up to the next reading may all be the old one's.
pub fn Slot.is_charged_from(self, since: Moment) -> Bool {
  fitted_at = @fitted_at else return true
  match @known_by {
    some(:staff) => since > fitted_at
    some(:level | :serial) => true
    none => since >= fitted_at  // An earlier build saved it. A reading's change has the same date.
  }
}

fn Slot.take_report(edit self, printed: Size, report: Report, at: Moment, now: Moment) -> Removed? {
  spec was = old self
  claim @colorant == was.colorant and @models == was.models
  claim (result is not none) == (was.was_fitted_before(at) and was.cartridge.shows_change(report))
  claim if result is some(removed) { removed.colorant == @colorant }
  claim if result is none { @has_notes_of(was) } else { @recorded_at == now }
  claim if not was.was_fitted_before(at) { @cartridge.pages == was.cartridge.pages }
  claim if result is none and was.was_fitted_before(at) {
    @fitted_at == was.fitted_at and @cartridge.follows(was.cartridge, printed, report)
  }

  // Staff may have recorded a change since this was read from the old cartridge.
  if @fitted_at is some(fitted_at) and at <= fitted_at { return none }

  evidence = @cartridge.change_shown_by(report) else {
    @follow_cartridge(printed, report)
    return none
  }

  (taken_out, put_in) = @cartridge.split_by(printed, report)
  @cartridge = taken_out
  removed = @replace_cartridge(evidence, at, now)
  @cartridge = put_in
  removed
}

// A cartridge that's low tends to stay so. So when a sudden fall is taken back, its need has to be
// judged from what that was before the fall.
fn Slot.follow_cartridge(edit self, printed: Size, report: Report) {
  if not @cartridge.has_sudden_fall() {
    @was_low_before_fall = @is_low
  } else if @cartridge.is_fall_taken_back_by(printed, report)
      and @was_low_before_fall is some(was_low) {
    @is_low = was_low
  }

  @cartridge = @cartridge.after(printed, report)
}

// ## Changes

// A cartridge as it was when it was taken out.
pub data Removed {
  colorant: Colorant,
  model: Text,
  at: Moment,
  evidence: Evidence,
  pages_printed: Size,
  percent_left: Int?,
  pages_left: Int?,
}

// A cartridge that's discarded with more than this left in it was discarded early.
const spent_percent = 20

pub fn Removed.is_early(self) -> Bool { @percent_left is some(left) and left > spent_percent }

// Whether a change that staff report now is most likely the one that's already been recorded.
pub fn Slot.was_just_replaced(self, now: Moment) -> Bool {
  // Earlier builds didn't save `recorded_at`.
  recorded_at = @recorded_at else @fitted_at else return false
  now - recorded_at < 24h and @cartridge.is_nearly_full()
}

// After a longer silence, there's no telling what was left in a cartridge that staff take out.
const max_estimate_age = 24h

// `read_at` is the date of the printer's last reading.
pub fn Slot.replace_by_hand(edit self, read_at: Moment?, now: Moment) -> Removed {
  removed = @replace_cartridge(:staff, now, now)

  // That reading came before the change, even if a fast clock has dated it later.
  @fitted_at = max(now, read_at else now)
  if read_at is some(at) and now - at <= max_estimate_age { return removed }
  Removed { ..removed, percent_left: none, pages_left: none }
}

// `at` is the change's date, which may be a reading's, and `now` is when it's being recorded.
fn Slot.replace_cartridge(edit self, evidence: Evidence, at: Moment, now: Moment) -> Removed {
  removed = Removed {
    colorant: @colorant,
    model: @fitted_model,
    at,
    evidence,
    pages_printed: @cartridge.pages,
    percent_left: @cartridge.percent_left(),
    pages_left: @cartridge.pages_left(),
  }

  @cartridge = cartridge.fresh(@cartridge.rated_pages)
  @fitted_model = @models[0]
  @fitted_at = at
  @recorded_at = now
  @known_by = evidence
  @is_low = false
  @was_low_before_fall = false  // Its first readings may already show a sudden fall.
  removed
}

// ## Forecasts

pub fn Printer.pace(self, slot: Slot) -> Pace? {
  if slot.colorant == :black { @pages.pace() } else { @color_pages.pace() }
}

// Whole days from the last reading. It's none if the level or the pace is unknown, or the
// cartridge isn't being used.
pub fn Printer.days_left(self, slot: Slot) -> Int? {
  pages = try slot.cartridge.pages_left()
  if pages == 0 { return 0 }
  (try @pace(slot)).days_to_print(pages)
}

// A cartridge is low at this level, however slowly it's used.
const low_percent = 10

// Time for staff to place an order, and for the forecast to be a little wrong.
const margin_days = 3

// Once a cartridge is low, it stays so until it's twice as far from the limits. Otherwise one quiet
// day would give up its spare, and the next busy one would ask for it again.
fn needs_spare(percent_left: Int, days_left: Int?, lead_days: Int, was_low: Bool) -> Bool {
  // A cartridge that would run dry before an order could arrive is always low.
  claim if days_left is some(days) and 0 <= days <= lead_days { result }

  slack = if was_low { 2 } else { 1 }
  percent_left <= low_percent * slack
    or (days_left is some(days) and days <= (lead_days + margin_days) * slack)
}

pub fn Printer.review_needs(edit self, lead_days: Int) {
  claim @is_built_like(old self) and @has_readings_of(old self)

  for i in 0..@slots.size {
    percent = @slots[i].cartridge.percent_left() else continue
    @slots[i].is_low = needs_spare(percent, @days_left(@slots[i]), lead_days, @slots[i].is_low)
  }
}

pub fn Printer.low_colorants(self) -> List<Colorant> {
  claim every colorant: Colorant { result.has(colorant) == @is_low_on(colorant) }

  @slots.filter(slot => slot.is_low).map(slot => slot.colorant)
}
