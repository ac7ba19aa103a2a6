// A printer, and the cartridges that it takes.
import json { Json }
import ./cartridge { Cartridge, RatedPages, Report }
import ./meter { Counter, Meter, Pace }

pub type Colorant = black | cyan | magenta | yellow
pub Colorant is Json

// A kind of cartridge. `rated_pages` is how many pages its maker says that one prints.
pub data Model { colorant: Colorant, rated_pages: RatedPages }

pub type Paper = a3 | a4 | a5 | letter | legal | tabloid | envelope | labels
pub Paper is Json

pub type Floor = Int where -1000 <= it <= 1000

// The place for one cartridge. Any of `models` fits it, and the first is the one to order.
pub data Slot { colorant: Colorant, models: List<Text>, fitted_model: Text, cartridge: Cartridge }
  where models.size >= 1

// A printer is down if it can't print for any reason, such as a jam or an open door.
pub type Status = ready | down
pub Status is Json

pub data Heard { at: Moment, status: Status }

pub data Printer {
  building: Text,
  floor: Floor,
  papers: List<Paper>,
  slots: List<Slot>,
  token_hash: Text,  // of the token that its agent signs in with
  last_heard: Heard? = none,
  pages: Meter = Meter(),
  color_pages: Meter = Meter(),
}

pub fn Printer.has_color(self) -> Bool { @slots.any(slot => slot.colorant != :black) }

pub fn Printer.slot(self, colorant: Colorant) -> read Slot? {
  @slots.first_where(slot => slot.colorant == colorant)
}

// Sorts the models that a printer takes into its slots. Returns none unless that makes a black
// slot alone, or one for each of the four colorants.
pub fn slots_for(models: [(Text, Model)]) -> List<Slot>? {
  var slots = List<Slot>()
  for colorant in Colorant.all {
    fitting = models.filter(((_, model)) => model.colorant == colorant)
    (usual_id, usual) = fitting.first() else continue
    slots.push(Slot {
      colorant,
      models: fitting.map(((id, _)) => copy id),
      fitted_model: usual_id,
      cartridge: cartridge.unknown(usual.rated_pages),
    })
  }

  is_mono = slots.size == 1 and slots[0].colorant == :black
  if is_mono or slots.size == Colorant.all.size { slots } else { none }
}

// ## Readings

// What an agent saw at one time. `pages` counts every page, including those in color.
pub data Reading {
  at: Moment,
  status: Status,
  pages: Counter,
  color_pages: Counter = 0,
  reports: Map<Colorant, Report> = Map(),
}

// A reading that's sent twice would seem to confirm itself, and one that's overtaken by a later one
// would look like a counter reset.
pub fn Printer.is_news(self, reading: Reading) -> Bool {
  heard = @last_heard else return true
  reading.at > heard.at
}

pub fn Printer.take_reading(edit self, reading: Reading) {
  require @is_news(reading)

  @last_heard = Heard { at: reading.at, status: reading.status }
  pages = @pages.read(reading.pages, reading.at)
  color_pages = @color_pages.read(reading.color_pages, reading.at)
  for edit slot in @slots {
    printed = if slot.colorant == :black { pages } else { color_pages }
    slot.take_report(printed, reading.reports.get(slot.colorant) else Report {})
  }
}

fn Slot.take_report(edit self, printed: Size, report: Report) {
  if @cartridge.change_shown_by(report) is not none {
    @cartridge = cartridge.fresh(@cartridge.rated_pages)
  }

  @cartridge = @cartridge.after(printed, report)
}

// ## Forecasts

pub fn Printer.pace(self, slot: Slot) -> Pace? {
  if slot.colorant == :black { @pages.pace() } else { @color_pages.pace() }
}

// Whole days from the last reading. It's none if the level or the pace is unknown, or the
// cartridge isn't being used.
pub fn Printer.days_left(self, slot: Slot) -> Int? {
  pages = try slot.cartridge.pages_left()
  if pages == 0 { return 0 }
  (try @pace(slot)).days_to_print(pages)
}
