// A printer, and how it takes in a reading.
part forecast, printer_terms

import json { Json }
import ./cartridge { Report }
import ./meter { Counter, Meter, Pace }
import ./model { Colorant }
import ./slot { Removed, Slot }

pub type Paper = a3 | a4 | a5 | letter | legal | tabloid | envelope | labels
pub Paper is Json

pub type Floor = Int where -1000 <= it <= 1000

// A printer is down if it can't print for any reason, such as a jam or an open door.
pub type Status = ready | down
pub Status is Json

pub data Heard { at: Moment, status: Status }

pub data Printer {
  building: Text,
  floor: Floor,
  papers: List<Paper>,
  slots: List<Slot>,
  token_hash: Text,  // of the token that its agent signs in with
  last_heard: Heard? = none,
  has_said_down: Bool = false,  // since its last recorded `ready`, in any check-in
  pages: Meter = Meter(),
  color_pages: Meter = Meter(),
}

pub fn Printer.has_color(self) -> Bool { @slots.any(slot => slot.colorant != :black) }

pub fn Printer.slot(self, colorant: Colorant) -> edit Slot? {
  @slots.first_where(slot => slot.colorant == colorant)
}

// ## Readings

// What an agent saw at one time. `pages` counts every page, including those in color.
pub data Reading {
  at: Moment,
  status: Status,
  pages: Counter,
  color_pages: Counter = 0,
  reports: Map<Colorant, Report> = Map(),
}

// A reading that's sent twice would seem to confirm itself, and one that's overtaken by a later one
// would look like a counter reset.
pub fn Printer.is_news(self, reading: Reading) -> Bool {
  heard = @last_heard else return true
  reading.at > heard.at
}

// Returns the cartridges that turn out to have been taken out.
pub fn Printer.take_reading(edit self, reading: Reading, now: Moment) -> List<Removed> {
  require @is_news(reading)

  claim @is_built_like(old self) and @last_heard == Heard { at: reading.at, status: reading.status }
  claim @has_said_down == (old @has_said_down and reading.status == :down)
  claim @has_followed(old self, reading)
  claim @has_noted_changes(old self, reading, now)
  claim @has_kept_out_old_pages(old self, reading)
  claim every one in result { (old self).shows_change(one.colorant, reading) }
  claim every slot in old @slots {
    if reading.shows_change_in(slot) {
      any one in result { one.colorant == slot.colorant }
    }
  }

  @last_heard = Heard { at: reading.at, status: reading.status }
  if reading.status == :ready { @has_said_down = false }
  pages = @pages.read(reading.pages, reading.at)
  color_pages = @color_pages.read(reading.color_pages, reading.at)
  var removed = List<Removed>()
  for edit slot in @slots {
    usage = if slot.colorant == :black { pages } else { color_pages }
    printed = if slot.is_charged_from(usage.since) { usage.pages } else { 0 }
    report = reading.reports.get(slot.colorant) else Report {}
    if slot.take_report(printed, report, reading.at, now) is some(one) { removed.push(one) }
  }

  removed
}
