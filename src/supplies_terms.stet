// The terms in which the claims about a check-in, or a change that staff record, say what it does.
part of supplies

// ## The printer

// Staff have just recorded this slot's change.
spec fn is_just_fitted(slot: Slot, last_heard: Heard?, now: Moment) -> Bool {
  slot.cartridge.pages == 0
    and slot.last_change is some(change)
    and change.source == :staff
    and change.recorded_at == now
    and change.cutoff >= now
    and change.cutoff >= (last_heard?.at else now)
}

spec fn is_as_low_as(printer: Printer, stored: Printer?) -> Bool {
  stored is some(was)
    and every colorant: Colorant { printer.is_low_on(colorant) == was.is_low_on(colorant) }
}

// ## The history and the cupboard

spec fn added_to_history(before: State, after: State, key: Text) -> Replacement? {
  if before.replacements.row(key) is none { after.replacements.row(key) } else { none }
}

spec fn gained_change_of(before: State, after: State, colorant: Colorant) -> Bool {
  any key: Text {
    added_to_history(before, after, key)?.removed.colorant == colorant
  }
}

// There's one change of this printer for each of those cartridges.
spec fn are_changes_of(changes: [Replacement], printer: Str, removed: [Removed]) -> Bool {
  changes.size == removed.size
    and every i, change in changes { change.printer == printer and change.removed == removed[i] }
}

// It has gained these changes, and no others.
spec fn history_gained(before: State, after: State, changes: [Replacement]) -> Bool {
  (every change in changes {
    any key: Text { added_to_history(before, after, key) == change }
  })
    and every key: Text {
      if added_to_history(before, after, key) is some(change) { changes.has(change) }
    }
}

// No spare has come or gone, except those that these changes name.
spec fn keeps_other_spares(before: State, after: State, changes: [Replacement]) -> Bool {
  every id: Text {
    after.spares.row(id)?.model == before.spares.row(id)?.model
      or any change in changes { change.spare == id }
  }
}

// The history has lost nothing, and each spare that's gone is named by a change that it has gained.
spec fn accounts_for_spares(before: State, after: State) -> Bool {
  (every key: Text {
    before.replacements.row(key) is none
      or after.replacements.row(key) == before.replacements.row(key)
  })
    and every id: Text {
      if before.spares.row(id) is not none and after.spares.row(id) is none {
        any key: Text { added_to_history(before, after, key)?.spare == id }
      }
    }
}

// The spare that's named fitted this slot, and is gone. If none is named, none that fits is there.
spec fn took_one_if_any(before: State, after: State, slot: SlotId, taken: Text?) -> Bool {
  if taken is some(id) {
    before.can_fit(slot, before.spares.row(id)) and after.spares.row(id) is none
  } else {
    every id: Text { not before.can_fit(slot, after.spares.row(id)) }
  }
}

spec fn took_spares_for_changes(before: State, after: State) -> Bool {
  every key: Text {
    if added_to_history(before, after, key) is some(change) {
      slot = SlotId { printer: change.printer, colorant: change.removed.colorant }
      took_one_if_any(before, after, slot, change.spare)
    }
  }
}

// Nothing has changed, except that the history may be longer and some spares may be gone.
spec fn only_took_spares(before: State, after: State) -> Bool {
  identical(after, State { ..before, spares: after.spares, replacements: after.replacements })
    and every id: Text {
      after.spares.row(id) is none or after.spares.row(id) == before.spares.row(id)
    }
}
