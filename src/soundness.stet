// What's true of all the stored rows after every change. `State.rules` proves that each route keeps
// it so. None of this runs, and it reads the rows themselves and not their indexes.
part of state

pub spec fn State.is_sound(self) -> Bool { @is_sound_outside(none) }

// What each change has to show. A function that makes a whole change claims it.
pub spec fn State.may_follow(self, before: State) -> Bool {
  if before.is_sound() {
    @is_sound()
      and @keeps_promises_of(before)
      and @keeps_orders_of(before)
      and @stocks_deliveries_since(before)
  }
}

pub proof fn new_state_is_sound() { claim State {}.is_sound() }

// A route may leave one building to be put right by `plan`.
pub spec fn State.is_sound_outside(self, unplanned: Text?) -> Bool {
  @serves_printers(unplanned) and @counts_agree(unplanned)
}

pub spec fn State.serves_printers(self, unplanned: Text?) -> Bool {
  @slots_are_distinct()
    and @promises_fit()
    and @promises_are_single()
    and @promises_are_needed(unplanned)
    and @orders_fit()
    and @orders_are_single()
    and @orders_are_needed(unplanned)
    and @drafts_are_needed(unplanned)
    and @cupboards_come_first(unplanned)
    and @needs_are_met(unplanned)
}

// ## Printers

pub spec fn State.needs(self, slot: SlotId) -> Bool {
  @printers.row(slot.printer) is some(printer) and printer.is_low_on(slot.colorant)
}

pub spec fn State.takes(self, slot: SlotId, building: Str, model: Str) -> Bool {
  @printers.row(slot.printer) is some(printer)
    and printer.building == building
    and printer.takes(slot.colorant, model)
}

pub spec fn State.slots_are_distinct(self) -> Bool {
  every id: Text {
    if @printers.row(id) is some(printer) { has_one_of_each(printer.slots) }
  }
}

pub spec fn State.building_of(self, slot: SlotId) -> Text? { @printers.row(slot.printer)?.building }

pub spec fn State.has_moved(self, before: State, slot: SlotId) -> Bool {
  before.building_of(slot) is some(was) and @building_of(slot) is some(now) and now != was
}

// ## Spares

pub spec fn State.holder_of(self, spare: Text) -> SlotId? { @spares.row(spare)?.promised_to }

pub spec fn State.lacks_spare(self, slot: SlotId) -> Bool {
  every id: Text { @holder_of(id) != slot }
}

// A spare is only promised to a cartridge that's low.
pub spec fn State.promises_are_needed(self, unplanned: Text?) -> Bool {
  every id: Text {
    if @spares.row(id) is some(spare) and spare.promised_to is some(slot) {
      spare.building == unplanned or @needs(slot)
    }
  }
}

// It fits there, and is in that printer's building, unless the printer has just been retired.
pub spec fn State.promises_fit(self) -> Bool {
  every id: Text {
    if @spares.row(id) is some(spare) and spare.promised_to is some(slot) {
      @printers.row(slot.printer) is none or @takes(slot, spare.building, spare.model)
    }
  }
}

// No cartridge is promised two spares.
pub spec fn State.promises_are_single(self) -> Bool {
  every one: Text {
    every other: Text {
      if @holder_of(one) is some(slot) and @holder_of(other) == slot { one == other }
    }
  }
}

// Each promised spare can be found from the low cartridge that holds it.
pub spec fn State.promises_are_sound(self) -> Bool {
  @slots_are_distinct()
    and @promises_fit()
    and @promises_are_single()
    and @promises_are_needed(none)
}

// The spare is in this slot's cupboard and fits it, whoever it's promised to.
pub spec fn State.can_fit(self, slot: SlotId, spare: Spare?) -> Bool {
  spare is some(row) and @takes(slot, row.building, row.model)
}

// A spare that's still in the cupboard is still promised to the same cartridge, if that's low and
// hasn't been moved.
pub spec fn State.keeps_promises_of(self, before: State) -> Bool {
  every id: Text {
    if before.holder_of(id) is some(slot)
        and @needs(slot)
        and not @has_moved(before, slot)
        and @spares.row(id) is some(spare) {
      spare.promised_to == slot
    }
  }
}

// The same spares are in the same cupboards, whoever they're promised to.
pub spec fn State.has_stock_of(self, before: State) -> Bool {
  every id: Text {
    @spares.row(id)?.building == before.spares.row(id)?.building
      and @spares.row(id)?.model == before.spares.row(id)?.model
  }
}

// ## Orders

pub spec fn State.waits(self, slot: SlotId) -> Bool { @needs(slot) and @lacks_spare(slot) }

pub spec fn State.awaiter_of(self, order: Text) -> SlotId? { @orders.row(order)?.awaited_by }

pub spec fn State.lacks_order(self, slot: SlotId) -> Bool {
  every id: Text { @awaiter_of(id) != slot }
}

// An order that's awaited is open, and fits as a promised spare does.
pub spec fn State.orders_fit(self) -> Bool {
  every id: Text {
    if @orders.row(id) is some(order) and order.awaited_by is some(slot) {
      order.status is :draft | :placed
        and (@printers.row(slot.printer) is none or @takes(slot, order.building, order.model))
    }
  }
}

// No cartridge awaits two orders.
pub spec fn State.orders_are_single(self) -> Bool {
  every one: Text {
    every other: Text {
      if @awaiter_of(one) is some(slot) and @awaiter_of(other) == slot { one == other }
    }
  }
}

// An order is only awaited by a cartridge that's low and has no spare.
pub spec fn State.orders_are_needed(self, unplanned: Text?) -> Bool {
  every id: Text {
    if @orders.row(id) is some(order) and order.awaited_by is some(slot) {
      order.building == unplanned or @waits(slot)
    }
  }
}

// Nothing is drafted for a cartridge while an order that would do is on its way to nobody.
pub spec fn State.drafts_are_needed(self, unplanned: Text?) -> Bool {
  every id: Text {
    if @orders.row(id) is some(order)
        and order.status == :draft
        and order.awaited_by is some(slot) {
      order.building == unplanned or @lacks_free_order(slot)
    }
  }
}

pub spec fn State.lacks_free_order(self, slot: SlotId) -> Bool {
  every id: Text {
    if @orders.row(id) is some(order) and order.status == :placed and order.awaited_by is none {
      not @takes(slot, order.building, order.model)
    }
  }
}

// An order starts as a draft, or placed if a purchase adds it, and only moves forward. While it's
// open, it stays with a cartridge that still waits and hasn't been moved.
pub spec fn State.keeps_orders_of(self, before: State) -> Bool {
  every id: Text {
    match (before.orders.row(id), @orders.row(id)) {
      (none, now) =>
        now is none or now?.status == (if now?.purchase is none { :draft } else { :placed })
      (some(_), none) => false
      (some(was), some(now)) => (now.status == was.status or can_move(was.status, now.status))
        and (was.purchase is none or now.purchase == was.purchase)
        and if was.awaited_by is some(slot)
            and now.status is :draft | :placed
            and @waits(slot)
            and not @has_moved(before, slot) {
              now.awaited_by == slot
            }
    }
  }
}

pub spec fn State.has_delivered_since(self, before: State, id: Text) -> Bool {
  @orders.row(id)?.status == :delivered and before.orders.row(id)?.status != :delivered
}

// Each order that has been delivered has put a new spare of its model in its building's cupboard.
pub spec fn State.stocks_deliveries_since(self, before: State) -> Bool {
  every id: Text {
    if @has_delivered_since(before, id) {
      before.spares.row(id) is none
        and @spares.row(id)?.building == @orders.row(id)?.building
        and @spares.row(id)?.model == @orders.row(id)?.model
    }
  }
}

// ## Needs

// A cartridge is only left waiting if its cupboard has no free spare that fits.
pub spec fn State.cupboards_come_first(self, unplanned: Text?) -> Bool {
  every slot: SlotId {
    if @waits(slot) and @building_of(slot) != unplanned { @lacks_free_spare(slot) }
  }
}

pub spec fn State.lacks_free_spare(self, slot: SlotId) -> Bool {
  every id: Text {
    if @spares.row(id) is some(spare) and spare.promised_to is none {
      not @takes(slot, spare.building, spare.model)
    }
  }
}

// Every cartridge that's low has a spare or an order.
pub spec fn State.needs_are_met(self, unplanned: Text?) -> Bool {
  every slot: SlotId {
    if @waits(slot) and @building_of(slot) != unplanned { not @lacks_order(slot) }
  }
}
