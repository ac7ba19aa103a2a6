// Matches a building's spares and orders to the cartridges that are running low. It works from
// the stored state and not from what just happened, so running it again changes nothing.
import server/saved_state { Tx }
import ./order { Order }
import ./printer { SlotId }
import ./state { State }

// A cartridge that's running low, and the models that could replace it.
data Need { slot: SlotId, models: List<Text>, urgency: Urgency }

// The least is the most urgent.
type Urgency = (Int, Int)

// Call this after anything that changes a building's spares, orders or needs.
pub fn plan(edit state: State, edit tx: Tx, building: Str) {
  needs = needs_in(state, building)

  release_spares(edit state, building)
  for need in needs {
    if state.spare_for(need.slot) is none { promise_spare(edit state, building, need) }
  }

  release_orders(edit state, building, tx.now)
  for need in needs {
    if state.spare_for(need.slot) is none { cover_with_order(edit state, edit tx, building, need) }
  }
}

// The most urgent come first.
fn needs_in(state: State, building: Str) -> List<Need> {
  var needs = List<Need>()
  for row in state.printers.all_with_key(it => it.low_in, building) {
    printer = row.value()
    for slot in printer.slots {
      if not slot.is_low { continue }
      percent = slot.cartridge.percent_left() else panic("a cartridge that's low has a level")
      needs.push(Need {
        slot: SlotId { printer: row.key(), colorant: slot.colorant },
        models: slot.models,
        urgency: (printer.days_left(slot) else Int.max_value(), percent),
      })
    }
  }

  needs.sorted_by(need => need.urgency)
}

fn release_spares(edit state: State, building: Str) {
  for (id, spare) in state.spares.all_with_key(it => it.promised_in, building).to_list() {
    if spare.promised_to is some(slot) and not state.is_low(slot) {
      _ = state.spares.update(id, row => { row.promised_to = none })
    }
  }
}

fn promise_spare(edit state: State, building: Str, need: Need) {
  id = state.free_spare(building, need.models) else return
  _ = state.spares.update(id, row => { row.promised_to = need.slot })
}

fn release_orders(edit state: State, building: Str, now: Moment) {
  for (id, order) in state.orders.all_with_key(it => it.awaited_in, building).to_list() {
    if order.awaited_by is some(slot) and not state.is_waiting(slot) {
      _ = state.orders.update(id, row => {
        if row.status == :draft { row.close(:withdrawn, now) } else { row.awaited_by = none }
      })
    }
  }
}

// An order that's already on its way is better than a draft, even one that has been made.
fn cover_with_order(edit state: State, edit tx: Tx, building: Str, need: Need) {
  current = state.order_for(need.slot)
  if current is some((_, order)) and order.status == :placed { return }

  if state.free_order(building, need.models) is some(id) {
    if current is some((draft_id, _)) {
      _ = state.orders.update(draft_id, row => row.close(:withdrawn, tx.now))
    }

    _ = state.orders.update(id, row => { row.awaited_by = need.slot })
  } else if current is none {
    draft = Order { building, model: need.models[0], awaited_by: need.slot, drafted_at: tx.now }
    state.orders.insert(tx.new_id(), draft)
  }
}
