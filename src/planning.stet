// Matches a building's spares and orders to the cartridges that are running low. It works from
// the stored state and not from what just happened, so running it again changes nothing.
import server/saved_state { Tx }
import ./order { Order }
import ./printer { SlotId }
import ./state { State }

// A cartridge that's running low, and the models that could replace it.
data Need { slot: SlotId, models: List<Text>, urgency: Urgency }

// The least is the most urgent.
type Urgency = (Int, Int)

// Call this after anything that changes a building's spares, orders or needs.
pub fn plan(edit state: State, edit tx: Tx, building: Str) {
  claim only_replanned(old state, state)
  claim if (old state).is_sound_outside(building) { state.is_sound() }

  needs = needs_in(state, building)

  release_spares(edit state, building)
  promise_spares(edit state, building, needs)
  release_orders(edit state, building, tx.now)
  cover_with_orders(edit state, edit tx, building, needs)
}

spec fn only_replanned(before: State, after: State) -> Bool {
  identical(after, State { ..before, spares: after.spares, orders: after.orders })
    and after.has_stock_of(before)
    and after.keeps_promises_of(before)
}

spec fn is_real(need: Need, state: State, building: Str) -> Bool {
  state.needs(need.slot) and every model in need.models { state.takes(need.slot, building, model) }
}

// The most urgent come first.
fn needs_in(state: State, building: Str) -> List<Need> {
  claim every need in result { is_real(need, state, building) }

  var needs = List<Need>()
  for row in state.printers.all_with_key(it => it.low_in, building) {
    printer = row.value()
    for slot in printer.slots {
      if not slot.is_low { continue }
      percent = slot.cartridge.percent_left() else panic("a cartridge that's low has a level")
      needs.push(Need {
        slot: SlotId { printer: row.key(), colorant: slot.colorant },
        models: slot.models,
        urgency: (printer.days_left(slot) else Int.max_value(), percent),
      })
    }
  }

  needs.sorted_by(need => need.urgency)
}

fn release_spares(edit state: State, building: Str) {
  claim identical(state, State { ..old state, spares: state.spares })
  claim state.has_stock_of(old state) and state.keeps_promises_of(old state)
  claim every id: Text {
    state.holder_of(id) is none or state.holder_of(id) == (old state).holder_of(id)
  }

  claim if (old state).promises_are_needed(building) { state.promises_are_needed(none) }

  for (id, spare) in state.spares.all_with_key(it => it.promised_in, building).to_list() {
    if spare.promised_to is some(slot) and not state.is_low(slot) {
      _ = state.spares.update(id, row => { row.promised_to = none })
    }
  }
}

fn promise_spares(edit state: State, building: Str, needs: [Need]) {
  proved require every need in needs { is_real(need, state, building) }

  claim identical(state, State { ..old state, spares: state.spares })
  claim state.has_stock_of(old state)
  claim only_promised(old state, state, building)
  claim if (old state).promises_are_single() { state.promises_are_single() }

  for need in needs {
    invariant identical(state, State { ..old state, spares: state.spares })
    invariant state.has_stock_of(old state)
    invariant only_promised(old state, state, building)
    invariant if (old state).promises_are_single() { state.promises_are_single() }

    if state.spare_for(need.slot) is not none { continue }
    id = state.free_spare(building, need.models) else continue
    _ = state.spares.update(id, row => { row.promised_to = need.slot })
  }
}

// Only spares that were free have changed, and each went to a low cartridge that it fits.
spec fn only_promised(before: State, after: State, building: Str) -> Bool {
  every id: Text {
    if after.spares.row(id) is some(spare) and spare.promised_to != before.holder_of(id) {
      before.holder_of(id) is none
        and spare.building == building
        and spare.promised_to is some(slot)
        and after.needs(slot)
        and after.takes(slot, building, spare.model)
    }
  }
}

fn release_orders(edit state: State, building: Str, now: Moment) {
  claim identical(state, State { ..old state, orders: state.orders })

  for (id, order) in state.orders.all_with_key(it => it.awaited_in, building).to_list() {
    if order.awaited_by is some(slot) and not state.is_waiting(slot) {
      _ = state.orders.update(id, row => {
        if row.status == :draft { row.close(:withdrawn, now) } else { row.awaited_by = none }
      })
    }
  }
}

fn cover_with_orders(edit state: State, edit tx: Tx, building: Str, needs: [Need]) {
  claim identical(state, State { ..old state, orders: state.orders })

  for need in needs {
    if state.spare_for(need.slot) is none { cover_with_order(edit state, edit tx, building, need) }
  }
}

// An order that's already on its way is better than a draft, even one that has been made.
fn cover_with_order(edit state: State, edit tx: Tx, building: Str, need: Need) {
  current = state.order_for(need.slot)
  if current is some((_, order)) and order.status == :placed { return }

  if state.free_order(building, need.models) is some(id) {
    if current is some((draft_id, _)) {
      _ = state.orders.update(draft_id, row => row.close(:withdrawn, tx.now))
    }

    _ = state.orders.update(id, row => { row.awaited_by = need.slot })
  } else if current is none {
    draft = Order { building, model: need.models[0], awaited_by: need.slot, drafted_at: tx.now }
    state.orders.insert(tx.new_id(), draft)
  }
}
