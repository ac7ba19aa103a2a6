// What staff are shown of a printer. It's apart from the stored row, which has the token's hash.
import json { Json }
import ./model { Colorant }
import ./printer { Paper, Printer, Status }
import ./slot { Slot, SlotId }
import ./state { State }
import ./steering { Instruction }

pub data CartridgeView {
  colorant: Colorant,
  models: List<Text>,
  reported_level: Int?,
  percent_left: Int?,
  pages_left: Int?,
  pages_per_day: Int?,
  days_left: Int?,
  is_low: Bool,
  spare: Text?,
  order: Text?,
}

pub CartridgeView is Json { writes_null = true }

pub data PrinterView {
  id: Text,
  building: Text,
  floor: Int,
  papers: List<Paper>,
  has_color: Bool,
  status: Status?,
  read_at: Moment?,
  pages_printed: Int,
  color_pages_printed: Int,
  instruction: Instruction,
  cartridges: List<CartridgeView>,
}

pub PrinterView is Json { writes_null = true }

pub fn of_printer(state: State, id: Str, printer: Printer, now: Moment) -> PrinterView {
  PrinterView {
    id,
    building: printer.building,
    floor: printer.floor,
    papers: printer.papers,
    has_color: printer.has_color(),
    status: printer.last_heard?.status,
    read_at: printer.last_heard?.at,
    pages_printed: printer.pages.total,
    color_pages_printed: printer.color_pages.total,
    instruction: steering.instruction_for(state, id, printer, now),
    cartridges: printer.slots.map(slot => of_slot(state, id, printer, slot)),
  }
}

fn of_slot(state: State, id: Str, printer: Printer, slot: Slot) -> CartridgeView {
  slot_id = SlotId { printer: id, colorant: slot.colorant }
  CartridgeView {
    colorant: slot.colorant,
    models: slot.models,
    reported_level: slot.cartridge.reported_level(),
    percent_left: slot.cartridge.percent_left(),
    pages_left: slot.cartridge.pages_left(),
    pages_per_day: printer.pace(slot)?.pages_per_day(),
    days_left: printer.days_left(slot),
    is_low: slot.is_low,
    spare: state.spare_for(slot_id),
    order: state.order_for(slot_id).map(((order_id, _)) => copy order_id),
  }
}
