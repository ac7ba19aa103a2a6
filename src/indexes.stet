// The keys by which rows are found, other than their ids.
part of state

pub data PrinterIndexes {
  building: store.Index<Text>,
  low_in: store.Index<Text>,  // by building, if any of its cartridges is low
  token: store.Index<Text>,
}

pub PrinterIndexes is store.Indexes<Text, Printer> {
  fn add_keys(edit self, _id: Text, printer: Printer) {
    @building.add(printer.building)
    if printer.slots.any(slot => slot.is_low) { @low_in.add(printer.building) }
    @token.add_unique(printer.token_hash)
  }
}

pub data SpareIndexes {
  building: store.Index<Text>,
  free: store.Index<(Text, Text)>,      // by building and model
  promised: store.Index<(Text, Text)>,  // by building and model
  promised_in: store.Index<Text>,       // by building
  promised_to: store.Index<(Text, Text)>,
}

pub SpareIndexes is store.Indexes<Text, Spare> {
  fn add_keys(edit self, _id: Text, spare: Spare) {
    @building.add(spare.building)
    if spare.promised_to is some(slot) {
      @promised.add((spare.building, spare.model))
      @promised_in.add(spare.building)
      @promised_to.add_unique(slot.key())
    } else {
      @free.add((spare.building, spare.model))
    }
  }
}

pub data OrderIndexes {
  building: store.Index<Text>,
  status: store.Index<(Text, Text)>,       // by building and status
  open: store.Index<(Text, Text, Text)>,   // by building, model and status
  free: store.Index<(Text, Text)>,         // by building and model
  for_reserve: store.Index<(Text, Text)>,  // by building and model
  awaited_in: store.Index<Text>,           // by building
  awaited_by: store.Index<(Text, Text)>,
  line: store.Index<(Text, Text, Text)>,  // by purchase, model and status
  outstanding_on: store.Index<Text>,      // by purchase
}

pub OrderIndexes is store.Indexes<Text, Order> {
  fn add_keys(edit self, _id: Text, order: Order) {
    @building.add(order.building)
    @status.add((order.building, order.status.name))
    if order.status.is_open() { @open.add((order.building, order.model, order.status.name)) }
    if order.awaited_by is some(slot) {
      @awaited_in.add(order.building)
      @awaited_by.add_unique(slot.key())  // So no slot can have two open orders.
    } else if order.status == :placed {
      @free.add((order.building, order.model))
    } else if order.status == :draft {
      @for_reserve.add((order.building, order.model))
    }

    if order.purchase is some(purchase) {
      @line.add((purchase, order.model, order.status.name))
      if order.status == :placed { @outstanding_on.add(purchase) }
    }
  }
}

pub data PurchaseIndexes {
  building: store.Index<Text>,
  reference: store.Index<(Text, Text)>,  // by building and reference
}

pub PurchaseIndexes is store.Indexes<Text, Purchase> {
  fn add_keys(edit self, _id: Text, purchase: Purchase) {
    @building.add(purchase.building)
    @reference.add_unique((purchase.building, purchase.reference))
  }
}

pub data ReplacementIndexes {
  building: store.Index<Text>,
  early_in: store.Index<Text>,  // by building
  printer: store.Index<(Text, Moment)>,
}

pub ReplacementIndexes is store.Indexes<Text, Replacement> {
  fn add_keys(edit self, _id: Text, replacement: Replacement) {
    @building.add(replacement.building)
    if replacement.removed.is_early() { @early_in.add(replacement.building) }
    @printer.add((replacement.printer, replacement.removed.at))
  }
}
