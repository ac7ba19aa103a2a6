// A printer's place for one cartridge, and what becomes of it when that cartridge is changed.
import json { Json }
import server/store
import ./cartridge { Cartridge, Evidence, Report }
import ./model { Colorant, Model }

// The place for one cartridge. Any of `models` fits it, and the first is the one to order.
pub data Slot {
  colorant: Colorant,
  models: List<Text>,
  fitted_model: Text,
  cartridge: Cartridge,
  last_change: LastChange? = none,  // none for the cartridge that the printer came with
  is_low: Bool = false,             // whether it needs a spare, as of the last reading

  // What `is_low` was before the cartridge's sudden fall, and only of use during one. It's none
  // before the first reading, and during a fall that was saved by a build that didn't keep this.
  // Nothing can tell what it was then, so taking that fall back leaves `is_low` as it is.
  was_low_before_fall: Bool? = none,
} where models.size >= 1

// A change has two times, since an agent's clock may be wrong and its readings may come late.
pub data LastChange {
  recorded_at: Moment,  // by the service's clock
  cutoff: Moment,       // only a reading that's dated after this is of the new cartridge
  source: Source,
}

// What told the service of a change. Earlier builds didn't save that.
pub type Source = readings | staff | unknown

pub data SlotId { printer: Text, colorant: Colorant }
pub SlotId is Json

pub fn SlotId.key(self) -> (Text, Text) { (@printer, @colorant.name) }

// Sorts the models that a printer takes into its slots. Returns none unless that makes a black
// slot alone, or one for each of the four colorants.
pub fn slots_for(models: [(Text, Model)]) -> List<Slot>? {
  claim if result is some(slots) {
    has_one_of_each(slots) and every slot in slots { not slot.is_low }
  }

  var slots = List<Slot>()
  for done, colorant in Colorant.all {
    invariant every slot in slots { Int(slot.colorant) < done and not slot.is_low }

    fitting = models.filter(((_, model)) => model.colorant == colorant)
    (usual_id, usual) = fitting.first() else continue
    slots.push(Slot {
      colorant,
      models: fitting.map(((id, _)) => copy id),
      fitted_model: usual_id,
      cartridge: cartridge.unknown(usual.rated_pages),
    })
  }

  is_mono = slots.size == 1 and slots[0].colorant == :black
  if is_mono or slots.size == Colorant.all.size { slots } else { none }
}

pub spec fn has_one_of_each(slots: [Slot]) -> Bool {
  every j in 0..slots.size {
    every i in 0..j { slots[i].colorant != slots[j].colorant }
  }
}

// ## Readings

// Whether a reading with this date is of the cartridge that's fitted now.
pub spec fn Slot.is_read_at(self, at: Moment) -> Bool {
  if @last_change is some(change) { change.cutoff < at }
}

// Whether pages that are counted from a reading with this date go to the cartridge.
pub fn Slot.is_charged_from(self, since: Moment) -> Bool {
  change = @last_change else return true
  match change.source {
    :readings => true

    // No counter was read at the change, so the pages up to the next reading may be the old one's.
    :staff => since > change.cutoff

    // If readings showed it, the last of them is dated at the cutoff. If staff recorded it, the
    // reading before is dated earlier.
    :unknown => since >= change.cutoff
  }
}

// Takes in what a reading that's dated `at` says of this slot. If that shows a change, it returns
// the cartridge that was taken out.
pub fn Slot.take_report(
  edit self,
  printed: Size,
  report: Report,
  at: Moment,
  now: Moment,
) -> Removed? {
  spec was = old self
  claim @colorant == was.colorant and @models == was.models
  claim (result is not none) == (was.is_read_at(at) and was.cartridge.shows_change(report))
  claim if result is some(removed) { removed.colorant == @colorant }
  claim if result is none {
    @last_change == was.last_change
  } else {
    @last_change?.recorded_at == now
  }

  claim if not was.is_read_at(at) { @cartridge.pages == was.cartridge.pages }
  claim if result is none and was.is_read_at(at) {
    @cartridge.follows(was.cartridge, printed, report)
  }

  // Staff may have recorded a change since this was read from the old cartridge.
  if @last_change is some(change) and at <= change.cutoff { return none }

  evidence = @cartridge.change_shown_by(report) else {
    @follow_cartridge(printed, report)
    return none
  }

  (taken_out, put_in) = @cartridge.split_by(printed, report)
  removed = @removal_of(taken_out, evidence, at)
  @fit(put_in, LastChange { recorded_at: now, cutoff: at, source: :readings })
  removed
}

// A cartridge that's low tends to stay so. So when a sudden fall is taken back, its need has to be
// judged from what that was before the fall.
fn Slot.follow_cartridge(edit self, printed: Size, report: Report) {
  if not @cartridge.has_sudden_fall() {
    @was_low_before_fall = @is_low
  } else if @cartridge.is_fall_taken_back_by(printed, report)
      and @was_low_before_fall is some(was_low) {
    @is_low = was_low
  }

  @cartridge = @cartridge.after(printed, report)
}

// ## Changes

// A cartridge as it was when it was taken out.
pub data Removed {
  colorant: Colorant,
  model: Text,
  at: Moment,
  evidence: Evidence,
  pages_printed: Size,
  percent_left: Int?,
  pages_left: Int?,
}

// A cartridge that's discarded with more than this left in it was discarded early.
const spent_percent = 20

pub fn Removed.is_early(self) -> Bool { @percent_left is some(left) and left > spent_percent }

// Whether a change that staff report now is most likely the one that's already been recorded.
pub fn Slot.was_just_replaced(self, now: Moment) -> Bool {
  change = @last_change else return false
  now - change.recorded_at < 24h and @cartridge.is_nearly_full()
}

// With no reading this recent, there's no telling what was left in a cartridge that staff take out.
const max_estimate_age = 24h

// `read_at` is the date of the printer's last reading.
pub fn Slot.replace_by_hand(edit self, read_at: Moment?, now: Moment) -> Removed {
  removed = @removal_of(@cartridge, :staff, now)

  // That reading came before the change, even if a fast clock has dated it later.
  change = LastChange { recorded_at: now, cutoff: max(now, read_at else now), source: :staff }
  @fit(cartridge.fresh(@cartridge.rated_pages), change)

  if read_at is some(at) and now - at <= max_estimate_age { return removed }
  Removed { ..removed, percent_left: none, pages_left: none }
}

// `at` is the date that the history gives the change. Call this before `fit`, which forgets the
// old cartridge's model.
fn Slot.removal_of(self, taken_out: Cartridge, evidence: Evidence, at: Moment) -> Removed {
  Removed {
    colorant: @colorant,
    model: @fitted_model,
    at,
    evidence,
    pages_printed: taken_out.pages,
    percent_left: taken_out.percent_left(),
    pages_left: taken_out.pages_left(),
  }
}

// The new cartridge is taken to be of the usual model, until a spare is taken for it.
fn Slot.fit(edit self, take put_in: Cartridge, change: LastChange) {
  @cartridge = put_in
  @fitted_model = @models[0]
  @last_change = change
  @is_low = false
  @was_low_before_fall = false  // Its first readings may already show a sudden fall.
}

// ## Slots that earlier builds saved

pub Slot is store.Row {
  version = 2

  fn upgrade(take old: SlotV1) -> Slot {
    Slot {
      colorant: old.colorant,
      models: old.models,
      fitted_model: old.fitted_model,
      cartridge: old.cartridge,
      last_change: old.last_change(),
      is_low: old.is_low,
      was_low_before_fall: old.was_low_before_fall,
    }
  }
}

// A change has either `fitted_at` alone, or `recorded_at` and `known_by` too.
data SlotV1 {
  colorant: Colorant,
  models: List<Text>,
  fitted_model: Text,
  cartridge: Cartridge,
  fitted_at: Moment? = none,
  recorded_at: Moment? = none,
  known_by: Evidence? = none,
  is_low: Bool = false,
  was_low_before_fall: Bool? = none,
} where models.size >= 1

pub SlotV1 is store.Row

fn SlotV1.last_change(self) -> LastChange? {
  cutoff = try @fitted_at
  source: Source = match @known_by {
    some(:level | :serial) => :readings
    some(:staff) => :staff
    none => :unknown
  }

  LastChange { recorded_at: @recorded_at else cutoff, cutoff, source }
}
