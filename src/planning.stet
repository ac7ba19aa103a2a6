// Matches a building's spares and orders to the cartridges that are running low, and then to its
// reserves. It works from the stored state and not from what just happened, so running it again
// changes nothing.
part planning_terms

import server/saved_state { Tx }
import ./model { Colorant }
import ./order { Order }
import ./printer { Printer }
import ./slot { SlotId, has_one_of_each }
import ./state { Reserve, Bin, State, one_more_at_most, bin_stays }

// A cartridge that's running low, and the models that could replace it.
data Need { slot: SlotId, models: List<Text>, urgency: Urgency }

// The least is the most urgent.
type Urgency = (Int, Int)

// Call this after anything that changes a building's spares, orders or needs.
pub fn plan(edit state: State, edit tx: Tx, building: Str) {
  spec is_ready = (old state).is_sound_outside(building)
  claim only_replanned(old state, state)
  claim if is_ready { state.is_sound() and only_reordered(old state, state) }
  claim if is_ready { state.has_lines_of(old state) }
  claim if is_ready { only_ordered_in(old state, state, building) }

  // The reserves come last, so they only count what no printer needs.
  serve_printers(edit state, edit tx, building)
  spec served = state
  draft_for_reserves(edit state, edit tx, building)
  prove state.has_lines_of(served)
}

fn serve_printers(edit state: State, edit tx: Tx, building: Str) {
  spec is_ready = (old state).serves_printers(building)
  claim only_replanned(old state, state)
  claim if is_ready {
    state.serves_printers(none) and only_reordered(old state, state)
  }

  claim if is_ready { awaits_new_orders(old state, state) }
  claim if is_ready { state.has_counts_of(old state, building) }
  claim if is_ready { only_ordered_in(old state, state, building) }

  needs = needs_in(state, building)

  release_spares(edit state, building)
  promise_spares(edit state, building, needs)
  prove if is_ready { state.promises_fit() and state.promises_are_needed(none) }
  prove if is_ready { state.cupboards_come_first(none) }
  prove if is_ready { state.needs_are_met(building) }

  release_orders(edit state, building, tx.now)
  prove if is_ready { state.needs_are_met(building) }
  prove if is_ready { orders_are_ready(state, building) }
  cover_with_orders(edit state, edit tx, building, needs)
  prove if is_ready { state.needs_are_met(none) }
}

pub fn set_reserve(edit state: State, edit tx: Tx, building: Str, model: Str, count: Reserve) {
  claim state.may_follow(old state)

  // A reserve of 0 has no row, so that `plan` doesn't visit it.
  if count == 0 {
    state.reserves.remove((building, model))
  } else {
    state.reserves.put((building, model), count)
  }

  prove every bin: Bin {
    bin == (building, model) or state.is_drafted(bin) == (old state).is_drafted(bin)
  }

  draft_shortfall(edit state, edit tx, building, model)
  prove state.has_lines_of(old state)
}

// Returns the building's low cartridges, in the order that they'd be served.
pub fn serving_order(state: State, building: Str) -> List<SlotId> {
  claim every slot in result { state.building_of(slot) == building }

  needs_in(state, building).map(need => need.slot)
}

// Of the promised spares of these models, returns the one whose printer would be served last.
pub fn least_urgent_spare(state: State, building: Str, models: [Text]) -> Text? {
  claim if result is some(id) and state.promises_fit() {
    state.spares.row(id) is some(spare) and spare.building == building and models.has(spare.model)
  }

  claim if result is none and state.promises_are_sound() {
    every id: Text {
      if state.spares.row(id) is some(spare) and spare.promised_to is not none {
        spare.building != building or not models.has(spare.model)
      }
    }
  }

  needs = needs_in(state, building)
  for left, need in reverse needs {
    invariant if state.promises_are_single() {
      every id: Text {
        if state.spares.row(id) is some(spare) and models.has(spare.model) {
          every passed in needs[left..] { spare.promised_to != passed.slot }
        }
      }
    }

    id = state.spare_for(need.slot) else continue
    spare = state.spares.get(id) else panic("it has just been found")
    if models.has(spare.model) { return id }
  }

  none
}

// The most urgent come first.
fn needs_in(state: State, building: Str) -> List<Need> {
  claim every need in result { is_real(need, state, building) }
  claim if state.slots_are_distinct() { lists_all(result, state, building) }

  var needs = List<Need>()
  for row in state.printers.all_with_key(it => it.low_in, building) {
    invariant every need in needs { is_real(need, state, building) }
    invariant if state.slots_are_distinct() {
      every need in needs { has_all_models(need, state, building) }
    }

    invariant every slot: SlotId {
      if is_low_in(state, building, slot) {
        _rest.rows_left().has(slot.printer) or is_listed(slot, needs)
      }
    }

    needs.append(needs_of(row.key(), row.value()))
  }

  needs.sorted_by(need => need.urgency)
}

fn needs_of(id: Str, printer: Printer) -> List<Need> {
  claim every need in result { is_need_of(need, id, printer) }
  claim every colorant: Colorant {
    if printer.is_low_on(colorant) { is_listed(SlotId { printer: id, colorant }, result) }
  }

  var needs = List<Need>()
  for slot in printer.slots {
    if not slot.is_low { continue }
    percent = slot.cartridge.percent_left() else panic("a cartridge that's low has a level")
    needs.push(Need {
      slot: SlotId { printer: id, colorant: slot.colorant },
      models: slot.models,
      urgency: (printer.days_left(slot) else Int.max_value(), percent),
    })
  }

  needs
}

fn release_spares(edit state: State, building: Str) {
  claim identical(state, State { ..old state, spares: state.spares })
  claim state.has_stock_of(old state) and state.keeps_promises_of(old state)
  claim every id: Text {
    state.holder_of(id) is none or state.holder_of(id) == (old state).holder_of(id)
  }

  claim every id: Text {
    state.spares.row(id)?.building == building or state.holder_of(id) == (old state).holder_of(id)
  }

  claim if (old state).promises_are_needed(building) { state.promises_are_needed(none) }

  promised = state.spares.all_with_key(it => it.promised_in, building).to_list()
  for done, (id, spare) in promised {
    invariant every i in 0..done {
      if state.holder_of(promised[i].0) is some(slot) { state.needs(slot) }
    }

    if spare.promised_to is some(slot) and not state.is_low(slot) {
      _ = state.spares.update(id, row => { row.promised_to = none })
    }
  }
}

fn promise_spares(edit state: State, building: Str, needs: [Need]) {
  proved require every need in needs { is_real(need, state, building) }

  claim identical(state, State { ..old state, spares: state.spares })
  claim state.has_stock_of(old state)
  claim only_promised(old state, state, building)
  claim if (old state).promises_are_single() { state.promises_are_single() }
  claim every need in needs { had_its_turn(need, state, building) }

  for need in needs {
    invariant state.has_stock_of(old state)

    if state.spare_for(need.slot) is not none { continue }
    id = state.free_spare(building, need.models) else continue
    _ = state.spares.update(id, row => { row.promised_to = need.slot })
  }
}

fn release_orders(edit state: State, building: Str, now: Moment) {
  claim identical(state, State { ..old state, orders: state.orders })
  claim every id: Text {
    state.orders.row(id) == released((old state).orders.row(id), old state, building, now)
  }

  awaited = state.orders.all_with_key(it => it.awaited_in, building).to_list()
  for done, (id, order) in awaited {
    invariant identical(state, State { ..old state, orders: state.orders })
    invariant every other: Text {
      state.orders.row(other) == (old state).orders.row(other)
        or state.orders.row(other)
          == released((old state).orders.row(other), old state, building, now)
    }

    invariant every i in 0..done {
      state.orders.row(awaited[i].0) == released(awaited[i].1, old state, building, now)
    }

    invariant every i in done..awaited.size { state.orders.row(awaited[i].0) == awaited[i].1 }

    if order.awaited_by is some(slot) and not state.is_waiting(slot) {
      _ = state.orders.update(id, row => {
        if row.status == :draft { row.close(:withdrawn, now) } else { row.awaited_by = none }
      })
    }
  }
}

fn cover_with_orders(edit state: State, edit tx: Tx, building: Str, needs: [Need]) {
  proved require every need in needs { is_real(need, state, building) }

  spec is_ready = orders_are_ready(old state, building) and lists_all(needs, old state, building)
  claim identical(state, State { ..old state, orders: state.orders })
  claim if is_ready {
    orders_are_ready(state, building) and only_reordered(old state, state)
  }

  claim if is_ready { state.drafts_are_needed(none) }
  claim if is_ready {
    every need in needs {
      if state.waits(need.slot) { not state.lacks_order(need.slot) }
    }
  }

  claim if is_ready { leaves_other_buildings(old state, state, building) }
  claim if is_ready { state.has_counts_of(old state, building) }
  claim if is_ready { only_ordered_in(old state, state, building) }
  claim if is_ready { awaits_new_orders(old state, state) }

  for done, need in needs {
    invariant if is_ready {
      orders_are_ready(state, building) and only_reordered(old state, state)
    }

    invariant if is_ready {
      every id: Text {
        if (old state).orders.row(id) is none and state.awaiter_of(id) is some(slot) {
          state.lacks_free_order(slot)
        }
      }
    }

    invariant if is_ready {
      every earlier in needs[..done] { draft_is_needed(state, earlier.slot) }
    }

    invariant if is_ready {
      every earlier in needs[..done] {
        if state.waits(earlier.slot) { not state.lacks_order(earlier.slot) }
      }
    }

    invariant if is_ready { awaits_new_orders(old state, state) }
    invariant if is_ready { state.has_counts_of(old state, building) }
    invariant if is_ready { only_ordered_in(old state, state, building) }

    if state.spare_for(need.slot) is none { cover_with_order(edit state, edit tx, building, need) }
  }
}

// An order that's already on its way is better than a draft, even one that has been made.
fn cover_with_order(edit state: State, edit tx: Tx, building: Str, need: Need) {
  proved require is_real(need, state, building) and state.lacks_spare(need.slot)

  spec is_ready =
    orders_are_ready(old state, building) and has_all_models(need, old state, building)
  claim identical(state, State { ..old state, orders: state.orders })
  claim if is_ready { state.orders_fit() }
  claim if is_ready { state.orders_are_single() }
  claim if is_ready { state.orders_are_needed(none) }
  claim if is_ready {
    draft_is_needed(state, need.slot) and not state.lacks_order(need.slot)
  }

  claim if is_ready { only_covered(old state, state, need.slot, building) }
  claim if is_ready { state.has_counts_of(old state, building) }
  claim if is_ready { only_ordered_in(old state, state, building) }

  current = state.order_for(need.slot)
  if current is some((_, order)) and order.status == :placed { return }

  if state.free_order(building, need.models) is some(id) {
    if current is some((draft_id, _)) {
      _ = state.orders.update(draft_id, row => row.close(:withdrawn, tx.now))
    }

    _ = state.orders.update(id, row => { row.awaited_by = need.slot })
  } else if current is none {
    draft = Order { building, model: need.models[0], awaited_by: need.slot, drafted_at: tx.now }
    state.orders.insert(tx.new_id(), draft)
  }
}

fn draft_for_reserves(edit state: State, edit tx: Tx, building: Str) {
  claim only_redrafted(old state, state) and only_ordered_in(old state, state, building)
  claim if (old state).reserves_are_drafted(building) { state.reserves_are_drafted(none) }

  bins = state.reserves.all().under(building).keys()
  for done, (_, model) in bins {
    invariant only_redrafted(old state, state) and only_ordered_in(old state, state, building)
    invariant every bin: Bin {
      if (old state).is_drafted(bin) { state.is_drafted(bin) }
    }

    invariant every i in 0..done { state.is_drafted(bins[i]) }

    // A reserve that has been given a draft is right, so that draft isn't withdrawn again.
    invariant every id: Text {
      if (old state).orders.row(id) is none and state.orders.row(id) is some(draft) {
        state.is_drafted((draft.building, draft.model))
      }
    }

    draft_shortfall(edit state, edit tx, building, model)
  }
}

// Leaves the reserve with one draft for each cartridge that it's short of.
fn draft_shortfall(edit state: State, edit tx: Tx, building: Str, model: Str) {
  spec own = (Text(building), Text(model))
  claim only_redrafted(old state, state) and only_touched(old state, state, own)
  claim state.is_drafted(own)
  claim if (old state).is_drafted(own) { identical(state, old state) }
  claim every bin: Bin {
    bin == own or state.is_drafted(bin) == (old state).is_drafted(bin)
  }

  shortfall = state.shortfall(building, model)
  while state.reserve_drafts(building, model) > shortfall {
    invariant only_redrafted(old state, state) and only_touched(old state, state, own)
    invariant if (old state).is_drafted(own) { identical(state, old state) }
    invariant every id: Text {
      (old state).orders.row(id) is not none or state.orders.row(id) is none
    }

    newest =
      state.orders.all_with_key(it => it.for_reserve, (building, model)).reversed().limit(1).keys()
    _ = state.orders.update(newest[0], row => row.close(:withdrawn, tx.now))
  }

  while state.reserve_drafts(building, model) < shortfall {
    invariant only_redrafted(old state, state) and only_touched(old state, state, own)
    invariant if (old state).is_drafted(own) { identical(state, old state) }
    invariant state.drafts_for(own).size() <= shortfall

    spec drafts = state.drafts_for(own)
    id = tx.new_id()
    state.orders.insert(id, Order { building, model, awaited_by: none, drafted_at: tx.now })
    proof one_more_at_most(drafts, state.drafts_for(own), id)
  }

  proof bin_stays(old state, state, own)
  prove every bin: Bin {
    bin == own or state.is_drafted(bin) == (old state).is_drafted(bin)
  } by {
    bin_stays(old state, state, bin)
  }
}
