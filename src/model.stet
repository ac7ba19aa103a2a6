// The kinds of cartridge that the catalog lists.
import json { Json }
import ./cartridge { RatedPages }

pub type Colorant = black | cyan | magenta | yellow
pub Colorant is Json

// A kind of cartridge. `rated_pages` is how many pages its maker says that one prints.
pub data Model { colorant: Colorant, rated_pages: RatedPages }
