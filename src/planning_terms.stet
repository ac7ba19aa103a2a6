// The terms in which the planner's claims say what each of its steps does.
part of planning

// Only promises and orders have changed, and no promise that's still needed.
spec fn only_replanned(before: State, after: State) -> Bool {
  identical(after, State { ..before, spares: after.spares, orders: after.orders })
    and after.has_stock_of(before)
    and after.keeps_promises_of(before)
}

// Planning adds drafts and withdraws them, and moves no other order on. It leaves an open order
// with a cartridge that still waits.
spec fn only_reordered(before: State, after: State) -> Bool {
  every id: Text {
    match (before.orders.row(id), after.orders.row(id)) {
      (none, now) => now is none or now?.status == :draft
      (some(_), none) => false
      (some(was), some(now)) => (now.status == was.status
          or (was.status == :draft and now.status == :withdrawn))
        and now.model == was.model
        and now.purchase == was.purchase
        and if was.awaited_by is some(slot) and now.status != :withdrawn and after.waits(slot) {
          now.awaited_by == slot
        }
    }
  }
}

// No order of another building has been added or changed.
pub spec fn only_ordered_in(before: State, after: State, building: Str) -> Bool {
  every id: Text {
    if after.orders.row(id) is some(order) and before.orders.row(id) != order {
      order.building == building
    }
  }
}

spec fn awaits_new_orders(before: State, after: State) -> Bool {
  every id: Text {
    if before.orders.row(id) is none and after.orders.row(id) is some(order) {
      order.awaited_by is not none
    }
  }
}

// ## Needs

spec fn is_low_in(state: State, building: Str, slot: SlotId) -> Bool {
  state.needs(slot) and state.building_of(slot) == building
}

// The cartridge is low, and takes each of the models.
spec fn is_real(need: Need, state: State, building: Str) -> Bool {
  is_low_in(state, building, need.slot)
    and every model in need.models { state.takes(need.slot, building, model) }
}

spec fn has_all_models(need: Need, state: State, building: Str) -> Bool {
  every model: Text {
    if state.takes(need.slot, building, model) { need.models.has(model) }
  }
}

spec fn is_need_of(need: Need, id: Str, printer: Printer) -> Bool {
  need.slot.printer == id
    and printer.is_low_on(need.slot.colorant)
    and (every model in need.models { printer.takes(need.slot.colorant, model) })
    and if has_one_of_each(printer.slots) {
      every model: Text {
        if printer.takes(need.slot.colorant, model) { need.models.has(model) }
      }
    }
}

spec fn is_listed(slot: SlotId, needs: [Need]) -> Bool {
  any need in needs { need.slot == slot }
}

// Each low cartridge in the building is listed, with every model that it takes.
spec fn lists_all(needs: [Need], state: State, building: Str) -> Bool {
  (every slot: SlotId {
    if is_low_in(state, building, slot) { is_listed(slot, needs) }
  }) and every need in needs { has_all_models(need, state, building) }
}

// ## Spares

// It has a spare, or else none that fits is free.
spec fn had_its_turn(need: Need, state: State, building: Str) -> Bool {
  if has_all_models(need, state, building) and state.lacks_spare(need.slot) {
    state.lacks_free_spare(need.slot)
  }
}

// Only spares that were free have changed, and each went to a low cartridge that it fits.
spec fn only_promised(before: State, after: State, building: Str) -> Bool {
  every id: Text {
    if after.spares.row(id) is some(spare) and spare.promised_to != before.holder_of(id) {
      before.holder_of(id) is none
        and spare.building == building
        and spare.promised_to is some(slot)
        and after.needs(slot)
        and after.takes(slot, building, spare.model)
    }
  }
}

// ## Orders

// What becomes of an order if its cartridge no longer waits.
spec fn released(order: Order?, state: State, building: Str, now: Moment) -> Order? {
  was = try order
  if was.building != building or not (was.awaited_by is some(slot) and not state.waits(slot)) {
    return was
  }

  if was.status != :draft { return Order { ..was, awaited_by: none } }
  Order { ..was, status: :withdrawn, awaited_by: none, closed_at: now }
}

// The orders are sound, except that this building may have too many drafts or too few.
spec fn orders_are_ready(state: State, building: Str) -> Bool {
  state.orders_fit()
    and state.orders_are_single()
    and state.orders_are_needed(none)
    and state.drafts_are_needed(building)
}

spec fn leaves_other_buildings(before: State, after: State, building: Str) -> Bool {
  every id: Text {
    if before.awaiter_of(id) is some(slot) and before.building_of(slot) != building {
      after.awaiter_of(id) == slot
    }
  }
}

spec fn draft_is_needed(state: State, slot: SlotId) -> Bool {
  every id: Text {
    if state.awaiter_of(id) == slot and state.orders.row(id)?.status == :draft {
      state.lacks_free_order(slot)
    }
  }
}

// An order that has changed is this slot's new draft, a free order that it has taken, or the draft
// that the free one replaces.
spec fn only_covered(before: State, after: State, slot: SlotId, building: Str) -> Bool {
  every id: Text {
    match (before.orders.row(id), after.orders.row(id)) {
      (was, none) => was is none
      (none, some(now)) =>
        now.status == :draft and now.awaited_by == slot and now.building == building
      (some(was), some(now)) => now == was
        or (was.status == :placed
          and was.awaited_by is none
          and now == Order { ..was, awaited_by: slot })
        or (was.status == :draft
          and was.awaited_by == slot
          and not before.lacks_free_order(slot)
          and now.status == :withdrawn
          and now.awaited_by is none)
    }
  }
}

// ## Reserves

// Only drafts that nobody awaits have been added or withdrawn.
spec fn only_redrafted(before: State, after: State) -> Bool {
  identical(after, State { ..before, orders: after.orders }) and every id: Text {
    match (before.orders.row(id), after.orders.row(id)) {
      (was, none) => was is none
      (none, some(now)) => now.is_for_reserve()
      (some(was), some(now)) => now == was
        or (was.is_for_reserve()
          and now == Order { ..was, status: :withdrawn, closed_at: now.closed_at })
    }
  }
}

// No order of another building or model has changed.
spec fn only_touched(before: State, after: State, bin: Bin) -> Bool {
  every id: Text {
    if after.orders.row(id) is some(order) and before.orders.row(id) != order {
      (order.building, order.model) == bin
    }
  }
}
