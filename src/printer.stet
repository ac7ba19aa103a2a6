// A printer, and the cartridges that it takes.
import json { Json }

pub type Colorant = black | cyan | magenta | yellow
pub Colorant is Json

pub type RatedPages = Int where 1 <= it <= 1_000_000

// A kind of cartridge. `rated_pages` is how many pages its maker says that one prints.
pub data Model { colorant: Colorant, rated_pages: RatedPages }
