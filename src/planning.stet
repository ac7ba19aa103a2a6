// Matches a building's spares to the cartridges that are running low. It works from the stored
// state and not from what just happened, so running it again changes nothing.
import ./printer { SlotId }
import ./state { State }

// A cartridge that's running low, and the models that could replace it.
data Need { slot: SlotId, models: List<Text>, urgency: Urgency }

// The least is the most urgent.
type Urgency = (Int, Int)

// Call this after anything that changes a building's spares or needs.
pub fn plan(edit state: State, building: Str) {
  release_spares(edit state, building)
  for need in needs_in(state, building) {
    if state.spare_for(need.slot) is none { promise_spare(edit state, building, need) }
  }
}

// The most urgent come first.
fn needs_in(state: State, building: Str) -> List<Need> {
  var needs = List<Need>()
  for row in state.printers.all_with_key(it => it.low_in, building) {
    printer = row.value()
    for slot in printer.slots {
      if not slot.is_low { continue }
      percent = slot.cartridge.percent_left() else panic("a cartridge that's low has a level")
      needs.push(Need {
        slot: SlotId { printer: row.key(), colorant: slot.colorant },
        models: slot.models,
        urgency: (printer.days_left(slot) else Int.max_value(), percent),
      })
    }
  }

  needs.sorted_by(need => need.urgency)
}

fn release_spares(edit state: State, building: Str) {
  for (id, spare) in state.spares.all_with_key(it => it.promised_in, building).to_list() {
    if spare.promised_to is some(slot) and not state.is_low(slot) {
      _ = state.spares.update(id, row => { row.promised_to = none })
    }
  }
}

fn promise_spare(edit state: State, building: Str, need: Need) {
  id = state.free_spare(building, need.models) else return
  _ = state.spares.update(id, row => { row.promised_to = need.slot })
}
