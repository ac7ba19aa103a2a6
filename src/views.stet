// What staff are shown of a printer. It's apart from the stored row, which has the token's hash.
import json { Json }
import ./printer { Colorant, Paper, Printer }

pub data CartridgeView { colorant: Colorant, models: List<Text> }
pub CartridgeView is Json { writes_null = true }

pub data PrinterView {
  id: Text,
  building: Text,
  floor: Int,
  papers: List<Paper>,
  has_color: Bool,
  cartridges: List<CartridgeView>,
}

pub PrinterView is Json { writes_null = true }

pub fn of_printer(id: Str, printer: Printer) -> PrinterView {
  PrinterView {
    id,
    building: printer.building,
    floor: printer.floor,
    papers: printer.papers,
    has_color: printer.has_color(),
    cartridges: printer.slots.map(slot => CartridgeView {
      colorant: slot.colorant,
      models: slot.models,
    }),
  }
}
