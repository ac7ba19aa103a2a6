// What staff bought from a supplier at one time. Each cartridge has an order that names the
// purchase, and those orders alone say what has been delivered or canceled.

// A purchase's reference, or a delivery note's number.
pub type Reference = Text where 1 <= it.char_count() <= 64, "must have 1 to 64 characters"

// The most cartridges that one purchase or delivery may have.
pub const max_total = 1000

pub type Count = Int where 1 <= it <= max_total

pub data Purchase {
  building: Text,
  reference: Text,
  expected_at: Moment,
  ordered: Map<Text, Count>,  // by model, in the order of its lines
}

// A delivery note that a purchase has accepted.
pub data Delivery { at: Moment }
