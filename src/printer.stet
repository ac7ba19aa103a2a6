// A printer, and the cartridges that it takes.
import json { Json }
import ./cartridge { RatedPages }

pub type Colorant = black | cyan | magenta | yellow
pub Colorant is Json

// A kind of cartridge. `rated_pages` is how many pages its maker says that one prints.
pub data Model { colorant: Colorant, rated_pages: RatedPages }

pub type Paper = a3 | a4 | a5 | letter | legal | tabloid | envelope | labels
pub Paper is Json

pub type Floor = Int where -1000 <= it <= 1000

// The place for one cartridge. Any of `models` fits it, and the first is the one to order.
pub data Slot { colorant: Colorant, models: List<Text> } where models.size >= 1

pub data Printer {
  building: Text,
  floor: Floor,
  papers: List<Paper>,
  slots: List<Slot>,
  token_hash: Text,  // of the token that its agent signs in with
}

pub fn Printer.has_color(self) -> Bool { @slots.any(slot => slot.colorant != :black) }

// Sorts the models that a printer takes into its slots. Returns none unless that makes a black
// slot alone, or one for each of the four colorants.
pub fn slots_for(models: [(Text, Model)]) -> List<Slot>? {
  var slots = List<Slot>()
  for colorant in Colorant.all {
    fitting = models.filter(((_, model)) => model.colorant == colorant)
    if not fitting.is_empty() {
      slots.push(Slot { colorant, models: fitting.map(((id, _)) => copy id) })
    }
  }

  is_mono = slots.size == 1 and slots[0].colorant == :black
  if is_mono or slots.size == Colorant.all.size { slots } else { none }
}
