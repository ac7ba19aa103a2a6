// An order for one cartridge. The service drafts it or a purchase adds it, and staff take it from
// there.
import json { Json }
import ./slot { SlotId }

// Staff cancel an order that they've placed. The service withdraws a draft that's no longer needed.
pub type OrderStatus = draft | placed | delivered | canceled | withdrawn
pub OrderStatus is Json

pub fn OrderStatus.is_open(self) -> Bool { self is :draft | :placed }

pub table can_move(from: OrderStatus, to: OrderStatus) -> Bool {
  :draft  | :placed or :delivered or :withdrawn => true
  :placed | :delivered or :canceled             => true
  _       | _                                   => false
}

// An order that's closed stays closed, so it's delivered once at most.
claim every to: OrderStatus {
  not can_move(:delivered, to) and not can_move(:canceled, to) and not can_move(:withdrawn, to)
}

// If nobody awaits it, a draft is for the reserve, and a placed order is free for the next printer.
pub data Order {
  building: Text,
  model: Text,
  status: OrderStatus = :draft,
  awaited_by: SlotId?,
  drafted_at: Moment,
  expected_at: Moment? = none,  // set when it's placed
  closed_at: Moment? = none,
  purchase: Text? = none,  // the id of the one that placed it
} where purchase is none or status is :placed | :delivered | :canceled

pub spec fn Order.is_free_in(self, building: Str, models: [Text]) -> Bool {
  @status == :placed and @awaited_by is none and @building == building and models.has(@model)
}

pub spec fn Order.is_for_reserve(self) -> Bool { @status == :draft and @awaited_by is none }

pub fn Order.first_status(self) -> OrderStatus {
  if @purchase is none { :draft } else { :placed }
}

pub fn Order.placed_on(self, purchase: Str, expected_at: Moment) -> Order {
  Order { ..self, status: :placed, expected_at, purchase }
}

pub fn Order.close(edit self, status: OrderStatus, now: Moment) {
  @status = status
  @awaited_by = none
  @closed_at = now
}
