// What happens to the stored data when something is learned about a printer's cartridges.
import ./printer { Printer, Reading }
import ./state { State }

pub fn record_reading(edit state: State, id: Str, reading: Reading) {
  var printer = state.printer(id)
  printer.take_reading(reading)
  update_ratings(state, edit printer)
  state.printers.put(id, printer)
}

// This is how a correction to the catalog reaches the cartridges that are in use.
fn update_ratings(state: State, edit printer: Printer) {
  for edit slot in printer.slots {
    model = state.models.get(slot.fitted_model) else panic("a model is never removed")
    slot.cartridge.rated_pages = model.rated_pages
  }
}
