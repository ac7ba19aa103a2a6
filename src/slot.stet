// A printer's place for one cartridge, and what becomes of it when that cartridge is changed.
import json { Json }
import ./cartridge { Cartridge, Evidence, Report }
import ./model { Colorant, Model }

// The place for one cartridge. Any of `models` fits it, and the first is the one to order.
pub data Slot {
  colorant: Colorant,
  models: List<Text>,
  fitted_model: Text,
  cartridge: Cartridge,
  fitted_at: Moment? = none,          // unknown for the cartridge that the printer came with
  recorded_at: Moment? = none,        // when the service recorded that change, by its own clock
  known_by: Evidence? = none,         // what showed that change
  is_low: Bool = false,               // whether it needs a spare, as of the last reading
  was_low_before_fall: Bool? = none,  // only of use while the cartridge has a sudden fall
} where models.size >= 1

pub data SlotId { printer: Text, colorant: Colorant }
pub SlotId is Json

pub fn SlotId.key(self) -> (Text, Text) { (@printer, @colorant.name) }

// Sorts the models that a printer takes into its slots. Returns none unless that makes a black
// slot alone, or one for each of the four colorants.
pub fn slots_for(models: [(Text, Model)]) -> List<Slot>? {
  claim if result is some(slots) {
    has_one_of_each(slots) and every slot in slots { not slot.is_low }
  }

  var slots = List<Slot>()
  for done, colorant in Colorant.all {
    invariant every slot in slots { Int(slot.colorant) < done and not slot.is_low }

    fitting = models.filter(((_, model)) => model.colorant == colorant)
    (usual_id, usual) = fitting.first() else continue
    slots.push(Slot {
      colorant,
      models: fitting.map(((id, _)) => copy id),
      fitted_model: usual_id,
      cartridge: cartridge.unknown(usual.rated_pages),
    })
  }

  is_mono = slots.size == 1 and slots[0].colorant == :black
  if is_mono or slots.size == Colorant.all.size { slots } else { none }
}

pub spec fn has_one_of_each(slots: [Slot]) -> Bool {
  every j in 0..slots.size {
    every i in 0..j { slots[i].colorant != slots[j].colorant }
  }
}

// ## Readings

pub spec fn Slot.was_fitted_before(self, at: Moment) -> Bool {
  if @fitted_at is some(fitted_at) { fitted_at < at }
}

// The two say the same of their last change.
pub spec fn Slot.has_notes_of(self, other: Slot) -> Bool {
  @fitted_at == other.fitted_at
    and @recorded_at == other.recorded_at
    and @known_by == other.known_by
}

// Whether pages that are counted from a reading with this date go to the cartridge. No counter is
// read when staff record a change, so the pages up to the next reading may all be the old one's.
pub fn Slot.is_charged_from(self, since: Moment) -> Bool {
  fitted_at = @fitted_at else return true
  match @known_by {
    some(:staff) => since > fitted_at
    some(:level | :serial) => true
    none => since >= fitted_at  // An earlier build saved it. A reading's change has the same date.
  }
}

pub fn Slot.take_report(
  edit self,
  printed: Size,
  report: Report,
  at: Moment,
  now: Moment,
) -> Removed? {
  spec was = old self
  claim @colorant == was.colorant and @models == was.models
  claim (result is not none) == (was.was_fitted_before(at) and was.cartridge.shows_change(report))
  claim if result is some(removed) { removed.colorant == @colorant }
  claim if result is none { @has_notes_of(was) } else { @recorded_at == now }
  claim if not was.was_fitted_before(at) { @cartridge.pages == was.cartridge.pages }
  claim if result is none and was.was_fitted_before(at) {
    @fitted_at == was.fitted_at and @cartridge.follows(was.cartridge, printed, report)
  }

  // Staff may have recorded a change since this was read from the old cartridge.
  if @fitted_at is some(fitted_at) and at <= fitted_at { return none }

  evidence = @cartridge.change_shown_by(report) else {
    @follow_cartridge(printed, report)
    return none
  }

  (taken_out, put_in) = @cartridge.split_by(printed, report)
  @cartridge = taken_out
  removed = @replace_cartridge(evidence, at, now)
  @cartridge = put_in
  removed
}

// A cartridge that's low tends to stay so. So when a sudden fall is taken back, its need has to be
// judged from what that was before the fall.
fn Slot.follow_cartridge(edit self, printed: Size, report: Report) {
  if not @cartridge.has_sudden_fall() {
    @was_low_before_fall = @is_low
  } else if @cartridge.is_fall_taken_back_by(printed, report)
      and @was_low_before_fall is some(was_low) {
    @is_low = was_low
  }

  @cartridge = @cartridge.after(printed, report)
}

// ## Changes

// A cartridge as it was when it was taken out.
pub data Removed {
  colorant: Colorant,
  model: Text,
  at: Moment,
  evidence: Evidence,
  pages_printed: Size,
  percent_left: Int?,
  pages_left: Int?,
}

// A cartridge that's discarded with more than this left in it was discarded early.
const spent_percent = 20

pub fn Removed.is_early(self) -> Bool { @percent_left is some(left) and left > spent_percent }

// Whether a change that staff report now is most likely the one that's already been recorded.
pub fn Slot.was_just_replaced(self, now: Moment) -> Bool {
  // Earlier builds didn't save `recorded_at`.
  recorded_at = @recorded_at else @fitted_at else return false
  now - recorded_at < 24h and @cartridge.is_nearly_full()
}

// After a longer silence, there's no telling what was left in a cartridge that staff take out.
const max_estimate_age = 24h

// `read_at` is the date of the printer's last reading.
pub fn Slot.replace_by_hand(edit self, read_at: Moment?, now: Moment) -> Removed {
  removed = @replace_cartridge(:staff, now, now)

  // That reading came before the change, even if a fast clock has dated it later.
  @fitted_at = max(now, read_at else now)
  if read_at is some(at) and now - at <= max_estimate_age { return removed }
  Removed { ..removed, percent_left: none, pages_left: none }
}

// `at` is the change's date, which may be a reading's, and `now` is when it's being recorded.
fn Slot.replace_cartridge(edit self, evidence: Evidence, at: Moment, now: Moment) -> Removed {
  removed = Removed {
    colorant: @colorant,
    model: @fitted_model,
    at,
    evidence,
    pages_printed: @cartridge.pages,
    percent_left: @cartridge.percent_left(),
    pages_left: @cartridge.pages_left(),
  }

  @cartridge = cartridge.fresh(@cartridge.rated_pages)
  @fitted_model = @models[0]
  @fitted_at = at
  @recorded_at = now
  @known_by = evidence
  @is_low = false
  @was_low_before_fall = false  // Its first readings may already show a sudden fall.
  removed
}
