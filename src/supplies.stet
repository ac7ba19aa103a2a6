// What happens to the stored data when something is learned about a printer's cartridges.
part supplies_terms, gauge_proofs

import error
import server/saved_state { Tx }
import ./cartridge { Cartridge, Level, is_at_or_far_below, stays_idle }
import ./model { Colorant }
import ./planning
import ./printer { Heard, Printer, Reading }
import ./slot { Removed, Slot, SlotId, has_one_of_each }
import ./state { Replacement, State }

// This keeps a faulty agent from filling the history without end.
const max_replacements_per_day = 24

// Returns false if the reading isn't later than the last one.
pub fn record_reading(edit state: State, edit tx: Tx, id: Str, reading: Reading) -> Bool {
  claim if succeeds { state.may_follow(old state) }

  // A reading that's repeated, overtaken or refused changes nothing, so it can't confirm itself.
  claim if succeeds and (old state).printers.row(id) is some(was) {
    result == (if was.last_heard is some(heard) { reading.at > heard.at })
  }

  claim if fails or not result { identical(state, old state) }

  // Any other is saved. Each cartridge follows it or is noted as changed, and one that staff have
  // fitted gets no pages from before that.
  claim if succeeds and result {
    (old state).printers.row(id) is some(was)
      and state.printers.row(id) is some(now)
      and now.last_heard == Heard { at: reading.at, status: reading.status }
      and now.has_said_down == (was.has_said_down and reading.status == :down)
      and now.is_built_like(was)
      and now.has_followed(was, reading)
      and now.has_noted_changes(was, reading, tx.now)
      and now.has_kept_out_old_pages(was, reading)
  }

  // The history gains each change that the reading shows, and no other.
  claim if succeeds and (old state).printers.row(id) is some(was) {
    every key: Text {
      if added_to_history(old state, state, key) is some(change) {
        change.printer == id and was.shows_change(change.removed.colorant, reading)
      }
    }
  }

  claim if succeeds and result and (old state).printers.row(id) is some(was) {
    every slot in was.slots {
      if reading.shows_change_in(slot) { gained_change_of(old state, state, slot.colorant) }
    }
  }

  // A spare only leaves the cupboard with one of those, and each of them takes one if any fits.
  claim if succeeds { accounts_for_spares(old state, state) }
  claim if succeeds and (old state).is_sound() { took_spares_for_changes(old state, state) }

  var printer = state.printer(id)
  if not printer.is_news(reading) { return false }

  was_low = printer.low_colorants()
  removed = printer.take_reading(reading, tx.now)
  if not removed.is_empty() {
    _ = record_changes(edit state, edit tx, id, printer, removed, is_from_cupboard: true)
    return true
  }

  reassess(state, edit printer)

  // Most readings leave the building's needs as they were.
  needs_plan = printer.low_colorants() != was_low
  building = copy printer.building
  save_printer(edit state, id, printer)
  if needs_plan { planning.plan(edit state, edit tx, building) }
  true
}

// For a change that the readings can't show, as on a printer whose gauge never moves.
pub fn record_by_hand(
  edit state: State,
  edit tx: Tx,
  id: Str,
  colorant: Colorant,
  is_from_cupboard: Bool,
) -> Replacement {
  claim if succeeds { state.may_follow(old state) }

  // It takes one spare if it's from the cupboard and any fits, and no other leaves.
  claim if succeeds and is_from_cupboard and (old state).is_sound() {
    took_one_if_any(old state, state, SlotId { printer: id, colorant }, result.spare)
  }

  claim if succeeds and not is_from_cupboard { result.spare is none }
  claim if succeeds {
    every other: Text {
      other == result.spare
        or state.spares.row(other)?.model == (old state).spares.row(other)?.model
    }
  }

  // It's never a second change in 24 hours, while the first one's cartridge is still 80% full.
  claim if succeeds and (old state).printers.row(id)?.slot(colorant) is some(was) {
    if was.last_change is some(change) and was.cartridge.percent_left() is some(percent) {
      tx.now - change.recorded_at >= 24h or percent < 80
    }
  }

  // The new cartridge has no pages, and is dated no earlier than now or any reading so far.
  claim if succeeds {
    state.printers.row(id) is some(now) and any slot in now.slots {
      slot.colorant == colorant and is_just_fitted(slot, now.last_heard, tx.now)
    }
  }

  var printer = state.printer(id)
  read_at = printer.last_heard?.at
  edit slot = printer.slot(colorant)
    else fail error.bad_request("That printer has no such cartridge.", code: "bad_cartridges")

  if slot.was_just_replaced(tx.now) {
    fail error.conflict("That change has already been recorded.", code: "already_replaced")
  }

  removed = slot.replace_by_hand(read_at, tx.now)
  record_changes(edit state, edit tx, id, printer, [removed], is_from_cupboard)[0]
}

// ## The steps that they share

// Records a change for each cartridge that was taken out of this printer, and saves the printer.
// They all have one date. Returns what the history has gained.
fn record_changes(
  edit state: State,
  edit tx: Tx,
  id: Str,
  take printer: Printer,
  removed: [Removed],
  is_from_cupboard: Bool,
) -> List<Replacement> {
  proved require state.printers.row(id) is some(stored) and printer.is_built_like(stored)
  proved require not removed.is_empty()

  spec given = old printer
  spec takes_spares = is_from_cupboard and (old state).is_sound()
  claim if succeeds { state.may_follow(old state) }
  claim if fails { identical(state, old state) }

  // The printer keeps all that its readings and changes have told of it.
  claim if succeeds {
    state.printers.row(id) is some(saved)
      and saved.is_built_like(given)
      and saved.has_readings_of(given)
  }

  // The history gains one change for each cartridge, and no other.
  claim if succeeds {
    are_changes_of(result, id, removed) and history_gained(old state, state, result)
  }

  // Each takes a spare if it's from the cupboard and any fits, and no other spare leaves.
  claim if succeeds {
    accounts_for_spares(old state, state) and keeps_other_spares(old state, state, result)
  }

  claim if succeeds and takes_spares { took_spares_for_changes(old state, state) }
  claim if succeeds and not is_from_cupboard {
    every change in result { change.spare is none }
  }

  check_change_limit(state, id, removed[0].at, removed.size)

  building = copy printer.building
  var changes = List<Replacement>()
  for done, each in removed {
    invariant printer.is_built_like(given) and printer.has_readings_of(given)
    invariant are_changes_of(changes, id, removed[..done])
      and history_gained(old state, state, changes)
    invariant only_took_spares(old state, state)
    invariant accounts_for_spares(old state, state)
      and keeps_other_spares(old state, state, changes)
    invariant if takes_spares { took_spares_for_changes(old state, state) }
    invariant if not is_from_cupboard {
      every change in changes { change.spare is none }
    }

    invariant if (old state).is_sound() { state.is_sound_outside(building) }

    spare = if is_from_cupboard {
      use_spare(edit state, id, edit printer, each.colorant)
    } else {
      none
    }

    change = Replacement { building, printer: id, removed: each, spare }
    state.replacements.insert(tx.new_id(), change)
    changes.push(change)
  }

  reassess(state, edit printer)
  save_printer(edit state, id, printer)
  planning.plan(edit state, edit tx, building)
  changes
}

// Fails unless the printer may have `count` more changes at that time.
fn check_change_limit(state: State, id: Str, at: Moment, count: Size) {
  recent = state.replacements.all_by(it => it.printer).under(id).after((id, at - 24h))
  if recent.count() + count > max_replacements_per_day {
    fail error.new(429, "That printer has had too many changes today.", code: "too_many_changes")
  }
}

// A new cartridge is taken to be the spare that was promised, or else a free one that fits, or else
// another printer's. It's better to lose count of a spare than to promise one that's gone.
fn use_spare(edit state: State, id: Str, edit printer: Printer, colorant: Colorant) -> Text? {
  proved require state.printers.row(id) is some(stored) and printer.is_built_like(stored)

  claim if (old state).promises_are_sound() {
    took_one_if_any(old state, state, SlotId { printer: id, colorant }, result)
  }

  claim only_took_spares(old state, state) and printer.is_built_like(old printer)
  claim printer.has_readings_of(old printer)
  claim identical(state.replacements, (old state).replacements)
  claim every other: Text {
    other == result or state.spares.row(other) == (old state).spares.row(other)
  }

  claim if (old state).is_sound_outside(printer.building) {
    state.is_sound_outside(printer.building)
  }

  building = copy printer.building
  edit slot = printer.slot(colorant) else panic("the printer has just had this one changed")
  promised = state.spare_for(SlotId { printer: id, colorant })
  spare_id = promised
    else state.free_spare(building, slot.models)
    else planning.least_urgent_spare(state, building, slot.models)
    else return none
  slot.fitted_model = state.spares.get(spare_id)?.model else panic("it has just been found")
  state.spares.remove(spare_id)
  prove if (old state).promises_fit() { state.has_counts_of(old state, building) }
  spare_id
}

// Decides which cartridges are low. Their ratings are read afresh first, so that a correction to
// the catalog reaches the cartridges in use.
fn reassess(state: State, edit printer: Printer) {
  claim printer.is_built_like(old printer) and printer.has_readings_of(old printer)

  for edit slot in printer.slots {
    model = state.models.get(slot.fitted_model) else panic("a model is never removed")
    slot.cartridge.rated_pages = model.rated_pages
  }

  printer.review_needs(state.lead_days(printer.building))
}

// If this changes which cartridges are low, the caller has to plan afterward.
fn save_printer(edit state: State, id: Str, take printer: Printer) {
  proved require state.printers.row(id) is some(stored) and printer.is_built_like(stored)

  claim identical(state, State { ..old state, printers: state.printers })
  claim state.printers.differs_only_at((old state).printers, id)
  claim identical(state.printers.row(id), some(printer))
  claim if (old state).is_sound_outside(printer.building) {
    state.is_sound_outside(printer.building)
  }

  claim if (old state).is_sound() and is_as_low_as(printer, (old state).printers.row(id)) {
    state.is_sound()
  }

  state.printers.put(id, printer)
}
