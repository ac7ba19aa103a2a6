// How many days a printer's cartridges have left, and which of them are low.
part of printer

pub fn Printer.pace(self, slot: Slot) -> Pace? {
  if slot.colorant == :black { @pages.pace() } else { @color_pages.pace() }
}

// Whole days from the last reading. It's none if the level or the pace is unknown, or the
// cartridge isn't being used.
pub fn Printer.days_left(self, slot: Slot) -> Int? {
  pages = try slot.cartridge.pages_left()
  if pages == 0 { return 0 }
  (try @pace(slot)).days_to_print(pages)
}

// A cartridge is low at this level, however slowly it's used.
const low_percent = 10

// Time for staff to place an order, and for the forecast to be a little wrong.
const margin_days = 3

// Once a cartridge is low, it stays so until it's twice as far from the limits. Otherwise one quiet
// day would give up its spare, and the next busy one would ask for it again.
fn needs_spare(percent_left: Int, days_left: Int?, lead_days: Int, was_low: Bool) -> Bool {
  // A cartridge that would run dry before an order could arrive is always low.
  claim if days_left is some(days) and 0 <= days <= lead_days { result }

  slack = if was_low { 2 } else { 1 }
  percent_left <= low_percent * slack
    or (days_left is some(days) and days <= (lead_days + margin_days) * slack)
}

pub fn Printer.review_needs(edit self, lead_days: Int) {
  claim @is_built_like(old self) and @has_readings_of(old self)

  for i in 0..@slots.size {
    percent = @slots[i].cartridge.percent_left() else continue
    @slots[i].is_low = needs_spare(percent, @days_left(@slots[i]), lead_days, @slots[i].is_low)
  }
}

pub fn Printer.low_colorants(self) -> List<Colorant> {
  claim every colorant: Colorant { result.has(colorant) == @is_low_on(colorant) }

  @slots.filter(slot => slot.is_low).map(slot => slot.colorant)
}
