// What happens to the stored data when something is learned about a printer's cartridges.
import error
import server/saved_state { Tx }
import ./planning
import ./printer { Colorant, Printer, Reading, SlotId }
import ./state { Replacement, State }

// This keeps a faulty agent from filling the history without end.
const max_replacements_per_day = 24

pub fn record_reading(edit state: State, edit tx: Tx, id: Str, reading: Reading) {
  var printer = state.printer(id)
  was_low = printer.low_colorants()
  removed = printer.take_reading(reading)
  for each in removed {
    spare = use_spare(edit state, id, edit printer, each.colorant)
    add_to_history(edit state, edit tx, Replacement {
      building: printer.building,
      printer: id,
      removed: each,
      spare,
    })
  }

  save_printer(edit state, id, edit printer)

  // Most readings leave the building's needs as they were.
  if not removed.is_empty() or printer.low_colorants() != was_low {
    planning.plan(edit state, edit tx, printer.building)
  }
}

// For a change that the readings can't show, as on a printer whose gauge never moves.
pub fn record_by_hand(
  edit state: State,
  edit tx: Tx,
  id: Str,
  colorant: Colorant,
  is_from_cupboard: Bool,
) -> Replacement {
  var printer = state.printer(id)
  edit slot = printer.slot(colorant)
    else fail error.bad_request("That printer has no such cartridge.", code: "bad_cartridges")

  if slot.was_just_replaced(tx.now) {
    fail error.conflict("That change has already been recorded.", code: "already_replaced")
  }

  removed = slot.replace_cartridge(:staff, tx.now)
  spare = if is_from_cupboard { use_spare(edit state, id, edit printer, colorant) } else { none }
  replacement = Replacement { building: printer.building, printer: id, removed, spare }
  add_to_history(edit state, edit tx, replacement)
  save_printer(edit state, id, edit printer)
  planning.plan(edit state, edit tx, printer.building)
  replacement
}

// A new cartridge is taken to be the spare that was promised, or else any free one that fits. It's
// better to lose count of a spare than to promise one that's gone.
fn use_spare(edit state: State, id: Str, edit printer: Printer, colorant: Colorant) -> Text? {
  building = copy printer.building
  edit slot = printer.slot(colorant) else panic("the printer has just had this one changed")
  promised = state.spare_for(SlotId { printer: id, colorant })
  spare_id = try (promised else state.free_spare(building, slot.models))
  slot.fitted_model = state.spare(spare_id).model
  state.spares.remove(spare_id)
  spare_id
}

fn add_to_history(edit state: State, edit tx: Tx, take replacement: Replacement) {
  (printer, at) = (copy replacement.printer, replacement.removed.at)
  recent = state.replacements.all_by(it => it.printer).under(printer).after((printer, at - 24h))
  if recent.count() >= max_replacements_per_day {
    fail error.new(429, "That printer has had too many changes today.", code: "too_many_changes")
  }

  state.replacements.insert(tx.new_id(), replacement)
}

// The ratings are read afresh, so that a correction to the catalog reaches the cartridges in use.
fn save_printer(edit state: State, id: Str, edit printer: Printer) {
  for edit slot in printer.slots {
    model = state.models.get(slot.fitted_model) else panic("a model is never removed")
    slot.cartridge.rated_pages = model.rated_pages
  }

  printer.review_needs(state.lead_days(printer.building))
  state.printers.put(id, printer)
}
