// What a printer should do until its supplies arrive. This is worked out each time that it's asked
// for and never stored, so an answer can't name a neighbor that's already known to have failed.
import json { Json }
import ./order { Order }
import ./printer { Printer }
import ./slot { Slot, SlotId }
import ./state { State }

// A printer whose last reading is older than this may have been switched off.
const max_status_age = 30m

pub type Mode = normal | economy | redirect

// What's wrong with a printer. The worst comes first.
pub table Concern | needs_relief: Bool {
  out_of_toner    | true
  nearly_out      | true
  down            | true
  supplies_late   | false
}

pub data Instruction { mode: Mode, reason: Concern?, redirect_to: Text? = none }
pub Instruction is Json { writes_null = true }

pub fn instruction_for(state: State, id: Str, printer: Printer, now: Moment) -> Instruction {
  claim (result.mode == :redirect) == (result.redirect_to is not none)
  claim if result.redirect_to is some(to) { can_relieve(state, to, id, printer, now) }

  // A printer that's out of toner is never told to carry on as usual.
  claim if any slot in printer.slots { slot.cartridge.percent_left() == 0 } {
    result.reason == :out_of_toner and result.mode != :normal
  }

  // Nor is one whose toner may not last until its order comes, whatever else is wrong with it.
  claim if any slot in printer.slots { may_run_dry_waiting(state, id, printer, slot, now) } {
    result.mode != :normal
  }

  // One that needs relief is redirected if there's any neighbor that could take its work.
  claim if result.reason?.needs_relief == true and result.mode != :redirect {
    every other: Text { not can_relieve(state, other, id, printer, now) }
  }

  reason = concern(state, id, printer, now) else return Instruction { mode: :normal, reason: none }
  if reason.needs_relief and best_neighbor(state, id, printer, now) is some(to) {
    return Instruction { mode: :redirect, reason, redirect_to: to }
  }

  is_only_down = concerns_of(state, id, printer, now).all(each => each == :down)
  Instruction { mode: if is_only_down { :normal } else { :economy }, reason }
}

// It awaits an order that's overdue, or that it isn't forecast to outlast.
spec fn may_run_dry_waiting(
  state: State,
  id: Str,
  printer: Printer,
  slot: Slot,
  now: Moment,
) -> Bool {
  (_, order) = state.order_for(SlotId { printer: id, colorant: slot.colorant }) else return false
  due = order.expected_at else (now + 24h * state.lead_days(printer.building))
  due < now or not (printer.days_left(slot) is some(days) and 24h * days > due - now)
}

// The rule about redirects, in the words of whoever sent the job.
spec fn is_safe_target(neighbor: Printer, printer: Printer, now: Moment) -> Bool {
  neighbor.building == printer.building
    and (neighbor.last_heard is some(heard) and heard.status == :ready and now - heard.at <= 30m)
    and not neighbor.has_said_down
    and (every slot in neighbor.slots { has_toner(slot) })
    and (every paper in printer.papers { neighbor.papers.has(paper) })
    and (every slot in printer.slots {
      slot.colorant == :black or any other in neighbor.slots { other.colorant != :black }
    })
}

// Nothing that staff are shown of this cartridge says that it's empty.
spec fn has_toner(slot: Slot) -> Bool {
  slot.cartridge.reported_level() != 0
    and slot.cartridge.percent_left() != 0
    and slot.cartridge.pages_left() != 0
}

spec fn can_relieve(state: State, to: Text, id: Str, printer: Printer, now: Moment) -> Bool {
  to != id
    and state.printers.row(to) is some(neighbor)
    and is_safe_target(neighbor, printer, now)
    and concern(state, to, neighbor, now)?.needs_relief != true
}

// The neighbor isn't told to redirect too, so work never goes round in a circle.
pub proof fn work_is_not_passed_on(state: State, id: Str, printer: Printer, now: Moment) {
  claim if instruction_for(state, id, printer, now) returns first
      and first.redirect_to is some(to)
      and state.printers.row(to) is some(neighbor)
      and instruction_for(state, to, neighbor, now) returns second {
    second.mode != :redirect
  }
}

// ## Concerns

fn concern(state: State, id: Str, printer: Printer, now: Moment) -> Concern? {
  concerns_of(state, id, printer, now).min_by(each => Int(each))
}

fn concerns_of(state: State, id: Str, printer: Printer, now: Moment) -> List<Concern> {
  var concerns = printer.slots.filter_map(slot => {
    order = state.order_for(SlotId { printer: id, colorant: slot.colorant })
    slot_concern(state, printer, slot, order.map(((_, row)) => copy row), now)
  })

  if printer.last_heard?.status == :down { concerns.push(:down) }
  concerns
}

// A slot that has no order either isn't low, or has a spare in the cupboard.
fn slot_concern(
  state: State,
  printer: Printer,
  slot: Slot,
  order: Order?,
  now: Moment,
) -> Concern? {
  if slot.cartridge.percent_left() == 0 { return :out_of_toner }
  awaited = try order
  expected_at = awaited.expected_at else (now + 24h * state.lead_days(printer.building))
  concern_while_waiting(printer.days_left(slot), expected_at - now)
}

// `wait` is negative if the order is overdue, and then there's no telling when it will come.
fn concern_while_waiting(days_left: Int?, wait: Duration) -> Concern? {
  days = days_left else return :supplies_late
  if days == 0 { return :nearly_out }
  if wait < 0s or 24h * days <= wait { :supplies_late } else { none }
}

// ## Neighbors

// Prefers a printer that has toner to spare, then the nearest floor, and then the first id.
fn best_neighbor(state: State, id: Str, printer: Printer, now: Moment) -> Text? {
  claim if result is some(to) { can_relieve(state, to, id, printer, now) }
  claim if result is none {
    every other: Text { not can_relieve(state, other, id, printer, now) }
  }

  var best: Text? = none, best_rank = (true, Int.max_value())
  for row in state.printers.all_with_key(it => it.building, printer.building) {
    invariant if best is some(to) { can_relieve(state, to, id, printer, now) }
    invariant if best is none {
      best_rank == (true, Int.max_value()) and every other: Text {
        _rest.rows_left().has(other) or not can_relieve(state, other, id, printer, now)
      }
    }

    (other_id, other) = (row.key(), row.value())
    if other_id == id or not is_working(other, now) or not can_do_work_of(other, printer) {
      continue
    }

    // One that needs relief itself would only pass the work on.
    trouble = concern(state, other_id, other, now)
    if trouble?.needs_relief == true { continue }

    rank = (trouble is not none, (other.floor - printer.floor).abs())
    if rank < best_rank { (best, best_rank) = (some(other_id), rank) }
  }

  best
}

// One reading of 0 isn't believed for a forecast, but it's enough not to send work there. The
// percent left is rounded up, so it can still be 1 when there's no whole page left.
fn is_working(printer: Printer, now: Moment) -> Bool {
  if printer.has_said_down { return false }
  heard = printer.last_heard else return false
  heard.status == :ready and now - heard.at <= max_status_age and printer.slots.all(slot => {
    slot.cartridge.reported_level() != 0 and slot.cartridge.pages_left() != 0
  })
}

fn can_do_work_of(neighbor: Printer, printer: Printer) -> Bool {
  printer.papers.all(paper => neighbor.papers.has(paper))
    and (neighbor.has_color() or not printer.has_color())
}
