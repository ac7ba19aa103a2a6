// The questions that routes and rules ask of the stored rows.
part of state

// These fail with 404 if there's no such row.
pub fn State.building(self, id: Str) -> Building { error.found(@buildings.get(id)) }
pub fn State.printer(self, id: Str) -> Printer { error.found(@printers.get(id)) }
pub fn State.spare(self, id: Str) -> Spare { error.found(@spares.get(id)) }
pub fn State.order(self, id: Str) -> Order { error.found(@orders.get(id)) }
pub fn State.purchase(self, id: Str) -> Purchase { error.found(@purchases.get(id)) }

// For a building that's named in another row.
pub fn State.lead_days(self, building: Str) -> LeadDays {
  @buildings.get(building)?.lead_days else panic("a building is never removed")
}

// It's false if the printer has been retired.
pub fn State.is_low(self, slot: SlotId) -> Bool {
  claim result == @needs(slot)

  printer = @printers.get(slot.printer) else return false
  printer.slots.any(each => each.colorant == slot.colorant and each.is_low)
}

// ## Spares and orders

// Returns the id of the spare that's promised to this slot.
pub fn State.spare_for(self, slot: SlotId) -> Text? {
  claim if result is some(id) { @holder_of(id) == slot } else { @lacks_spare(slot) }

  (id, _) = try @spares.find(it => it.promised_to, slot.key())
  id
}

// Returns the id of a spare that isn't promised, of the earliest of these models that has one.
pub fn State.free_spare(self, building: Str, models: [Text]) -> Text? {
  claim if result is some(id) {
    @spares.row(id) is some(spare) and spare.is_free_in(building, models)
  } else {
    every id: Text {
      not (@spares.row(id) is some(spare) and spare.is_free_in(building, models))
    }
  }

  for model in models {
    found = @spares.all_with_key(it => it.free, (building, model)).limit(1).keys()
    if found.first() is some(id) { return id }
  }

  none
}

// Whether this slot needs a cartridge that the cupboard couldn't give it.
pub fn State.is_waiting(self, slot: SlotId) -> Bool {
  claim result == @waits(slot)

  @is_low(slot) and @spare_for(slot) is none
}

pub fn State.order_for(self, slot: SlotId) -> (Text, Order)? {
  claim if result is some((id, order)) {
    @orders.row(id) == order and order.awaited_by == slot
  } else {
    @lacks_order(slot)
  }

  @orders.find(it => it.awaited_by, slot.key())
}

// Returns the id of the oldest placed order that nobody awaits, of any of these models.
pub fn State.free_order(self, building: Str, models: [Text]) -> Text? {
  claim if result is some(id) {
    @orders.row(id) is some(order) and order.is_free_in(building, models)
  } else {
    every id: Text {
      not (@orders.row(id) is some(order) and order.is_free_in(building, models))
    }
  }

  // Ids sort in the order that they were made, which is when each order was drafted.
  claim if result is some(id) {
    every other: Text {
      if @orders.row(other) is some(order) and order.is_free_in(building, models) { id <= other }
    }
  }

  var oldest: Text? = none
  for model in models {
    found = @orders.all_with_key(it => it.free, (building, model)).limit(1).keys()
    id = found.first() else continue
    if not (oldest is some(earlier) and earlier < id) { oldest = id }
  }

  oldest
}

// ## Reserves

pub fn State.reserve(self, building: Str, model: Str) -> Reserve {
  @reserves.get((building, model)) else 0
}

// How many more would have to be bought to fill the reserve.
pub fn State.shortfall(self, building: Str, model: Str) -> Int {
  claim result == @short_of((building, model))

  free_spares = @spares.count_by(it => it.free, (building, model))
  free_orders = @orders.count_by(it => it.free, (building, model))
  proof same_size(
    @free_spares((building, model)),
    @spares.rows_with(it => it.free, (building, model)),
  )
  proof same_size(
    @free_orders((building, model)),
    @orders.rows_with(it => it.free, (building, model)),
  )
  max(@reserve(building, model) - free_spares - free_orders, 0)
}

pub fn State.reserve_drafts(self, building: Str, model: Str) -> Int {
  claim result == min(@drafts_for((building, model)).size(), 1 << 50)

  @orders.count_by(it => it.for_reserve, (building, model))
}

// ## Purchases

// How many of a purchase's orders of this model have the status.
pub fn State.count_on(self, purchase: Str, model: Str, status: OrderStatus) -> Int {
  claim result == min(@orders_with((purchase, model), status).size(), 1 << 50)

  @orders.count_by(it => it.line, (purchase, model, status.name))
}

// Whether the purchase is open.
pub fn State.has_outstanding(self, purchase: Str) -> Bool {
  @orders.count_by(it => it.outstanding_on, purchase) > 0
}

pub fn State.total_on(self, purchase: Str, model: Str) -> Int {
  claim min(result, 1 << 50) == min(@orders_on((purchase, model)).size(), 1 << 50)

  proof statuses_add_up(self, (purchase, model))
  @count_on(purchase, model, :delivered)
    + @count_on(purchase, model, :canceled)
    + @count_on(purchase, model, :placed)
}
