// What faulty readings can't do to the history and the cupboard. These functions make one check-in
// after another so that the prover can follow them, and the server never calls them.
//
// Each is about one cartridge. The printer's others may report anything, and may really be changed.
part of supplies

// `truths` has what a sound gauge would have read at each check-in. It may stick or fall as it
// likes. Any readings may be wrong, by any amount, as long as no two in a row are.
pub fn strays_are_no_change(
  edit state: State,
  edit tx: Tx,
  address: SlotAddress,
  start: Level,
  readings: [Reading],
  truths: [Level],
) {
  spec applies = address.is_read_by(old state, readings)
    and address.gives_only_levels(readings)
    and address.cartridge_in(old state) is some(settled)
    and settled.reported_level() == start
    and settled.believes_at_least(start)
    and truths.size == readings.size
    and every i, truth in truths {
      truth <= truth_before(i, start, truths)
        and (i == 0
          or address.level_in(readings[i]) == truth
          or address.level_in(readings[i - 1]) == truths[i - 1])
    }

  claim if applies and succeeds { address.records_no_change(old state, state) }

  for i in 0..readings.size {
    // One of any two readings is true, so the believed level never falls under the truth. A change
    // would take two in a row that are far above it.
    invariant if applies {
      address.is_read_by(state, readings[i..]) and address.records_no_change(old state, state)
    }

    invariant if applies {
      address.cartridge_in(state) is some(now)
        and now.believes_at_least(truth_before(i, start, truths))
        and now.reported_level()
          == (if i == 0 { some(start) } else { address.level_in(readings[i - 1]) })
    }

    check_in(edit state, edit tx, address, readings[i..])
  }
}

spec fn truth_before(i: Int, start: Level, truths: [Level]) -> Level {
  if 1 <= i <= truths.size { truths[i - 1] } else { start }
}

// With nothing printed since its old level was first read, the gauge falls suddenly and returns to
// that level any number of times. Its last two readings may stop anywhere short of it.
pub fn idle_dips_are_no_change(
  edit state: State,
  edit tx: Tx,
  address: SlotAddress,
  old_level: Level,
  readings: [Reading],
) {
  spec applies = address.is_read_by(old state, readings)
    and address.gives_only_levels(readings)
    and address.cartridge_in(old state) is some(idle)
    and idle.is_idle_since(old_level)
    and idle.reported_level() == old_level
    and every i, reading in readings {
      address.level_in(reading) is some(level)
        and level <= old_level
        and (i >= readings.size - 2 or is_at_or_far_below(level, old_level))
    }

  claim if applies and succeeds and address.pages_in(state) == address.pages_in(old state) {
    address.records_no_change(old state, state)
  }

  for i in 0..readings.size {
    invariant address.pages_in(state) >= address.pages_in(old state)
    invariant if applies and address.pages_in(state) == address.pages_in(old state) {
      address.is_read_by(state, readings[i..]) and address.records_no_change(old state, state)
    }

    invariant if applies
        and address.pages_in(state) == address.pages_in(old state)
        and i < readings.size {
      address.cartridge_in(state) is some(now)
        and ((now.is_idle_since(old_level)
            and (i == readings.size - 1 or is_at_or_far_below(now.reported_level(), old_level)))
          or (i == readings.size - 1 and now.believes_at_least(max(old_level - 9, 0))))
    }

    spec before = state
    check_in(edit state, edit tx, address, readings[i..])
    proof if address.cartridge_in(before) is some(was)
        and address.cartridge_in(state) is some(now) {
      stays_idle(was, now, old_level, readings[i].report_on(address.colorant))
    }
  }
}

// The cartridge's number is known, and every reading gives one. Any of them may be wrong, as long
// as no two in a row are wrong in the same way. The gauge may show anything.
pub fn wrong_serials_are_no_change(
  edit state: State,
  edit tx: Tx,
  address: SlotAddress,
  serial: Text,
  readings: [Reading],
) {
  spec applies = address.is_read_by(old state, readings)
    and address.cartridge_in(old state) is some(known)
    and known.serial == serial
    and known.reported_serial() == serial
    and every i, reading in readings {
      address.serial_in(reading) is some(seen)
        and (seen == serial or i == 0 or address.serial_in(readings[i - 1]) != seen)
    }

  claim if applies and succeeds { address.records_no_change(old state, state) }

  for i in 0..readings.size {
    invariant if applies {
      address.is_read_by(state, readings[i..]) and address.records_no_change(old state, state)
    }

    invariant if applies {
      address.cartridge_in(state) is some(now)
        and now.serial == serial
        and now.reported_serial()
          == (if i == 0 { some(serial) } else { address.serial_in(readings[i - 1]) })
    }

    check_in(edit state, edit tx, address, readings[i..])
  }
}

// Makes the first of these check-ins.
fn check_in(edit state: State, edit tx: Tx, address: SlotAddress, readings: [Reading]) {
  require readings.size > 0

  spec report = readings[0].report_on(address.colorant)
  claim if succeeds
      and address.is_read_by(old state, readings)
      and address.cartridge_in(old state) is some(was)
      and not was.shows_change(report) {
    address.is_read_by(state, readings[1..])
      and address.records_no_change(old state, state)
      and address.cartridge_in(state) is some(now)
      and address.pages_in(state) >= address.pages_in(old state)
      and (now.follows(was, address.pages_in(state) - address.pages_in(old state), report)
        or now.follows(was, 0, report))
  }

  claim if succeeds { address.pages_in(state) >= address.pages_in(old state) }

  _ = record_reading(edit state, edit tx, address.printer, readings[0])
}

// Where to find one slot: its printer, its colorant and its position among that printer's slots.
pub data SlotAddress { printer: Text, colorant: Colorant, position: Size }

spec fn SlotAddress.slot_in(self, state: State) -> Slot? {
  (try state.printers.row(@printer)).slots.get(@position)
}

spec fn SlotAddress.cartridge_in(self, state: State) -> Cartridge? { @slot_in(state)?.cartridge }

spec fn SlotAddress.pages_in(self, state: State) -> Size {
  state.printers.row(@printer)?.pages_with(@colorant) else 0
}

spec fn SlotAddress.level_in(self, reading: Reading) -> Level? {
  reading.report_on(@colorant).level
}

spec fn SlotAddress.serial_in(self, reading: Reading) -> Text? {
  reading.report_on(@colorant).serial
}

spec fn SlotAddress.gives_only_levels(self, readings: [Reading]) -> Bool {
  every reading in readings {
    @level_in(reading) is not none and @serial_in(reading) is none
  }
}

// The readings are new and in order.
spec fn SlotAddress.is_read_by(self, state: State, readings: [Reading]) -> Bool {
  state.printers.row(@printer) is some(printer)
    and has_one_of_each(printer.slots)
    and @slot_in(state) is some(slot)
    and slot.colorant == @colorant
    and every j, reading in readings {
      slot.is_read_at(reading.at)
        and (if printer.last_heard is some(heard) { heard.at < reading.at })
        and every i in 0..j { readings[i].at < reading.at }
    }
}

// The history has gained no change of this cartridge, and so no spare has left the cupboard for it.
spec fn SlotAddress.records_no_change(self, before: State, after: State) -> Bool {
  accounts_for_spares(before, after) and not gained_change_of(before, after, @colorant)
}
