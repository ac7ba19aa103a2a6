// What's true of all the stored rows after every change. `State.rules` proves that each route keeps
// it so. None of this runs, and it reads the rows themselves and not their indexes.
part of state

pub spec fn State.is_sound(self) -> Bool { @is_sound_outside(none) }

// What each change has to show. A function that makes a whole change claims it.
pub spec fn State.may_follow(self, before: State) -> Bool {
  if before.is_sound() { @is_sound() and @keeps_promises_of(before) }
}

pub proof fn new_state_is_sound() { claim State {}.is_sound() }

// A route may leave one building to be put right by `plan`.
pub spec fn State.is_sound_outside(self, unplanned: Text?) -> Bool {
  @promises_fit() and @promises_are_single() and @promises_are_needed(unplanned)
}

// ## Printers

pub spec fn State.needs(self, slot: SlotId) -> Bool {
  @printers.row(slot.printer) is some(printer) and printer.is_low_on(slot.colorant)
}

pub spec fn State.takes(self, slot: SlotId, building: Str, model: Str) -> Bool {
  @printers.row(slot.printer) is some(printer)
    and printer.building == building
    and printer.takes(slot.colorant, model)
}

// ## Spares

pub spec fn State.holder_of(self, spare: Text) -> SlotId? { @spares.row(spare)?.promised_to }

pub spec fn State.lacks_spare(self, slot: SlotId) -> Bool {
  every id: Text { @holder_of(id) != slot }
}

// A spare is only promised to a cartridge that's low.
pub spec fn State.promises_are_needed(self, unplanned: Text?) -> Bool {
  every id: Text {
    if @spares.row(id) is some(spare) and spare.promised_to is some(slot) {
      spare.building == unplanned or @needs(slot)
    }
  }
}

// It fits there, and is in that printer's building, unless the printer has just been retired.
pub spec fn State.promises_fit(self) -> Bool {
  every id: Text {
    if @spares.row(id) is some(spare) and spare.promised_to is some(slot) {
      @printers.row(slot.printer) is none or @takes(slot, spare.building, spare.model)
    }
  }
}

// No cartridge is promised two spares.
pub spec fn State.promises_are_single(self) -> Bool {
  every one: Text {
    every other: Text {
      if @holder_of(one) is some(slot) and @holder_of(other) == slot { one == other }
    }
  }
}

// A spare that's still in the cupboard is still promised to the same cartridge, if that's low.
pub spec fn State.keeps_promises_of(self, before: State) -> Bool {
  every id: Text {
    if before.holder_of(id) is some(slot) and @needs(slot) and @spares.row(id) is some(spare) {
      spare.promised_to == slot
    }
  }
}

// The same spares are in the same cupboards, whoever they're promised to.
pub spec fn State.has_stock_of(self, before: State) -> Bool {
  every id: Text {
    @spares.row(id)?.building == before.spares.row(id)?.building
      and @spares.row(id)?.model == before.spares.row(id)?.model
  }
}
