// The terms in which claims describe a printer, and what a reading does to it.
part of printer

// ## Slots

pub spec fn Printer.is_low_on(self, colorant: Colorant) -> Bool { any_is_low(@slots, colorant) }

pub spec fn Printer.takes(self, colorant: Colorant, model: Str) -> Bool {
  any_takes(@slots, colorant, model)
}

spec fn any_is_low(slots: [Slot], colorant: Colorant) -> Bool {
  opaque
  any slot in slots { slot.colorant == colorant and slot.is_low }
}

spec fn any_takes(slots: [Slot], colorant: Colorant, model: Str) -> Bool {
  opaque
  any slot in slots { slot.colorant == colorant and slot.models.has(model) }
}

// It's in the same building, and takes the same cartridges.
pub spec fn Printer.is_built_like(self, other: Printer) -> Bool {
  claim if result {
    every colorant: Colorant {
      every model: Text { @takes(colorant, model) == other.takes(colorant, model) }
    }
  }

  @building == other.building and @slots.size == other.slots.size and every i, slot in @slots {
    slot.colorant == other.slots[i].colorant and slot.models == other.slots[i].models
  }
}

// ## Readings

pub spec fn Reading.report_on(self, colorant: Colorant) -> Report {
  @reports.get(colorant) else Report {}
}

pub spec fn Printer.pages_with(self, colorant: Colorant) -> Size {
  if colorant == :black { @pages.total } else { @color_pages.total }
}

pub spec fn Reading.shows_change_in(self, slot: Slot) -> Bool {
  slot.is_read_at(@at) and slot.cartridge.shows_change(@report_on(slot.colorant))
}

pub spec fn Printer.shows_change(self, colorant: Colorant, reading: Reading) -> Bool {
  any slot in @slots { slot.colorant == colorant and reading.shows_change_in(slot) }
}

// The date from which this reading's pages of that colorant are counted.
pub spec fn Printer.counts_from(self, colorant: Colorant, reading: Reading) -> Moment {
  if colorant == :black {
    @pages.counts_from(reading.pages)
  } else {
    @color_pages.counts_from(reading.color_pages)
  }
}

// Each cartridge that wasn't changed has been given its own report, and the pages that it printed.
pub spec fn Printer.has_followed(self, before: Printer, reading: Reading) -> Bool {
  @pages.total >= before.pages.total
    and @color_pages.total >= before.color_pages.total
    and @slots.size == before.slots.size
    and every i, was in before.slots {
      printed = if was.is_charged_from(before.counts_from(was.colorant, reading)) {
        @pages_with(was.colorant) - before.pages_with(was.colorant)
      } else {
        0
      }

      if was.is_read_at(reading.at) and not reading.shows_change_in(was) {
        @slots[i].last_change == was.last_change
          and @slots[i].cartridge.follows(was.cartridge, printed, reading.report_on(was.colorant))
      }
    }
}

// Each cartridge that was changed is noted as recorded now. The others keep their last change.
pub spec fn Printer.has_noted_changes(
  self,
  before: Printer,
  reading: Reading,
  now: Moment,
) -> Bool {
  @slots.size == before.slots.size and every i, was in before.slots {
    if reading.shows_change_in(was) {
      @slots[i].last_change?.recorded_at == now
    } else {
      @slots[i].last_change == was.last_change
    }
  }
}

// A cartridge that staff have recorded gains no page that may be from before that. Such pages are
// counted from a reading that isn't dated after the change.
pub spec fn Printer.has_kept_out_old_pages(self, before: Printer, reading: Reading) -> Bool {
  @slots.size == before.slots.size and every i, was in before.slots {
    if was.last_change is some(change)
        and change.source == :staff
        and min(reading.at, before.counts_from(was.colorant, reading)) <= change.cutoff
        and not reading.shows_change_in(was) {
      @slots[i].cartridge.pages == was.cartridge.pages
    }
  }
}

// Nothing differs that readings have told of it.
pub spec fn Printer.has_readings_of(self, other: Printer) -> Bool {
  @last_heard == other.last_heard
    and @has_said_down == other.has_said_down
    and @pages.total == other.pages.total
    and @color_pages.total == other.color_pages.total
    and @slots.size == other.slots.size
    and every i, slot in @slots {
      slot.last_change == other.slots[i].last_change
        and slot.cartridge.has_readings_of(other.slots[i].cartridge)
    }
}
