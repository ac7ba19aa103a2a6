// The stored data, and the rules that every change has to follow.
part soundness, counts

import error
import server/saved_state { Tx }
import server/store
import ./model { Model }
import ./order { Order, OrderStatus, can_move }
import ./printer { Printer }
import ./purchase { Delivery, Purchase }
import ./slot { Removed, SlotId, has_one_of_each }

pub type LeadDays = Int where 0 <= it <= 365

// `lead_days` is how long an order takes to arrive once it's placed.
pub data Building { lead_days: LeadDays }

// Supplies and steering are worked out over a whole building, so this bounds one request's work.
pub const max_printers_per_building = 1000

// How many cartridges of one model a building keeps beyond what its low printers need.
pub type Reserve = Int where 0 <= it <= 100

pub data PrinterIndexes {
  building: store.Index<Text>,
  low_in: store.Index<Text>,  // by building, if any of its cartridges is low
  token: store.Index<Text>,
}

pub PrinterIndexes is store.Indexes<Text, Printer> {
  fn add_keys(edit self, _id: Text, printer: Printer) {
    @building.add(printer.building)
    if printer.slots.any(slot => slot.is_low) { @low_in.add(printer.building) }
    @token.add_unique(printer.token_hash)
  }
}

// One cartridge in a cupboard. It has room for just one promise, so it can't be promised twice.
pub data Spare { building: Text, model: Text, promised_to: SlotId? = none }

pub spec fn Spare.is_free_in(self, building: Str, models: [Text]) -> Bool {
  @promised_to is none and @building == building and models.has(@model)
}

pub data SpareIndexes {
  building: store.Index<Text>,
  free: store.Index<(Text, Text)>,      // by building and model
  promised: store.Index<(Text, Text)>,  // by building and model
  promised_in: store.Index<Text>,       // by building
  promised_to: store.Index<(Text, Text)>,
}

pub SpareIndexes is store.Indexes<Text, Spare> {
  fn add_keys(edit self, _id: Text, spare: Spare) {
    @building.add(spare.building)
    if spare.promised_to is some(slot) {
      @promised.add((spare.building, spare.model))
      @promised_in.add(spare.building)
      @promised_to.add_unique(slot.key())
    } else {
      @free.add((spare.building, spare.model))
    }
  }
}

pub data OrderIndexes {
  building: store.Index<Text>,
  status: store.Index<(Text, Text)>,       // by building and status
  open: store.Index<(Text, Text, Text)>,   // by building, model and status
  free: store.Index<(Text, Text)>,         // by building and model
  for_reserve: store.Index<(Text, Text)>,  // by building and model
  awaited_in: store.Index<Text>,           // by building
  awaited_by: store.Index<(Text, Text)>,
  line: store.Index<(Text, Text, Text)>,  // by purchase, model and status
  outstanding_on: store.Index<Text>,      // by purchase
}

pub OrderIndexes is store.Indexes<Text, Order> {
  fn add_keys(edit self, _id: Text, order: Order) {
    @building.add(order.building)
    @status.add((order.building, order.status.name))
    if order.status.is_open() { @open.add((order.building, order.model, order.status.name)) }
    if order.awaited_by is some(slot) {
      @awaited_in.add(order.building)
      @awaited_by.add_unique(slot.key())  // So no slot can have two open orders.
    } else if order.status == :placed {
      @free.add((order.building, order.model))
    } else if order.status == :draft {
      @for_reserve.add((order.building, order.model))
    }

    if order.purchase is some(purchase) {
      @line.add((purchase, order.model, order.status.name))
      if order.status == :placed { @outstanding_on.add(purchase) }
    }
  }
}

pub data PurchaseIndexes {
  building: store.Index<Text>,
  reference: store.Index<(Text, Text)>,  // by building and reference
}

pub PurchaseIndexes is store.Indexes<Text, Purchase> {
  fn add_keys(edit self, _id: Text, purchase: Purchase) {
    @building.add(purchase.building)
    @reference.add_unique((purchase.building, purchase.reference))
  }
}

// `spare` is the one that's taken to have gone into the printer.
pub data Replacement { building: Text, printer: Text, removed: Removed, spare: Text? }

pub data ReplacementIndexes {
  building: store.Index<Text>,
  early_in: store.Index<Text>,  // by building
  printer: store.Index<(Text, Moment)>,
}

pub ReplacementIndexes is store.Indexes<Text, Replacement> {
  fn add_keys(edit self, _id: Text, replacement: Replacement) {
    @building.add(replacement.building)
    if replacement.removed.is_early() { @early_in.add(replacement.building) }
    @printer.add((replacement.printer, replacement.removed.at))
  }
}

pub type State {
  pub buildings: store.Table<Text, Building> = store.Table(),
  pub models: store.Table<Text, Model> = store.Table(),
  pub printers: store.Table<Text, Printer, store.InMemory, PrinterIndexes> = store.Table(),
  pub spares: store.Table<Text, Spare, store.InMemory, SpareIndexes> = store.Table(),
  pub orders: store.Table<Text, Order, store.InMemory, OrderIndexes> = store.Table(),
  pub replacements: store.Table<Text, Replacement, store.InMemory, ReplacementIndexes> =
    store.Table(),
  pub reserves: store.Table<(Text, Text), Reserve> = store.Table(),  // by building and model
  pub purchases: store.Table<Text, Purchase, store.InMemory, PurchaseIndexes> = store.Table(),
  pub deliveries: store.Table<(Text, Text), Delivery> = store.Table(),  // by purchase and note
}

pub State is store.Tables

pub const database = saved_state.Database<State>.new()

// These fail with 404 if there's no such row.
pub fn State.building(self, id: Str) -> Building { error.found(@buildings.get(id)) }
pub fn State.printer(self, id: Str) -> Printer { error.found(@printers.get(id)) }
pub fn State.spare(self, id: Str) -> Spare { error.found(@spares.get(id)) }
pub fn State.order(self, id: Str) -> Order { error.found(@orders.get(id)) }
pub fn State.purchase(self, id: Str) -> Purchase { error.found(@purchases.get(id)) }

// For a building that's named in another row.
pub fn State.lead_days(self, building: Str) -> LeadDays {
  @buildings.get(building)?.lead_days else panic("a building is never removed")
}

// It's false if the printer has been retired.
pub fn State.is_low(self, slot: SlotId) -> Bool {
  claim result == @needs(slot)

  printer = @printers.get(slot.printer) else return false
  printer.slots.any(each => each.colorant == slot.colorant and each.is_low)
}

// Whether this slot's printer has gone to another building.
fn State.has_moved_since(self, before: State, slot: SlotId) -> Bool {
  claim result == @has_moved(before, slot)

  was = before.printers.read(slot.printer, row => copy row.building) else return false
  now = @printers.read(slot.printer, row => copy row.building) else return false
  now != was
}

// Returns the id of the spare that's promised to this slot.
pub fn State.spare_for(self, slot: SlotId) -> Text? {
  claim if result is some(id) { @holder_of(id) == slot } else { @lacks_spare(slot) }

  (id, _) = try @spares.find(it => it.promised_to, slot.key())
  id
}

// Returns the id of a spare that isn't promised, of the earliest of these models that has one.
pub fn State.free_spare(self, building: Str, models: [Text]) -> Text? {
  claim if result is some(id) {
    @spares.row(id) is some(spare) and spare.is_free_in(building, models)
  } else {
    every id: Text {
      not (@spares.row(id) is some(spare) and spare.is_free_in(building, models))
    }
  }

  for model in models {
    found = @spares.all_with_key(it => it.free, (building, model)).limit(1).keys()
    if found.first() is some(id) { return id }
  }

  none
}

// Whether this slot needs a cartridge that the cupboard couldn't give it.
pub fn State.is_waiting(self, slot: SlotId) -> Bool {
  claim result == @waits(slot)

  @is_low(slot) and @spare_for(slot) is none
}

pub fn State.order_for(self, slot: SlotId) -> (Text, Order)? {
  claim if result is some((id, order)) {
    @orders.row(id) == order and order.awaited_by == slot
  } else {
    @lacks_order(slot)
  }

  @orders.find(it => it.awaited_by, slot.key())
}

// Returns the id of the oldest placed order that nobody awaits, of any of these models.
pub fn State.free_order(self, building: Str, models: [Text]) -> Text? {
  claim if result is some(id) {
    @orders.row(id) is some(order) and order.is_free_in(building, models)
  } else {
    every id: Text {
      not (@orders.row(id) is some(order) and order.is_free_in(building, models))
    }
  }

  // Ids sort in the order that they were made, which is when each order was drafted.
  claim if result is some(id) {
    every other: Text {
      if @orders.row(other) is some(order) and order.is_free_in(building, models) { id <= other }
    }
  }

  var oldest: Text? = none
  for model in models {
    found = @orders.all_with_key(it => it.free, (building, model)).limit(1).keys()
    id = found.first() else continue
    if not (oldest is some(earlier) and earlier < id) { oldest = id }
  }

  oldest
}

pub fn State.reserve(self, building: Str, model: Str) -> Reserve {
  @reserves.get((building, model)) else 0
}

// How many more would have to be bought to fill the reserve.
pub fn State.shortfall(self, building: Str, model: Str) -> Int {
  claim result == @short_of((building, model))

  free_spares = @spares.count_by(it => it.free, (building, model))
  free_orders = @orders.count_by(it => it.free, (building, model))
  proof same_size(
    @free_spares((building, model)),
    @spares.rows_with(it => it.free, (building, model)),
  )
  proof same_size(
    @free_orders((building, model)),
    @orders.rows_with(it => it.free, (building, model)),
  )
  max(@reserve(building, model) - free_spares - free_orders, 0)
}

pub fn State.reserve_drafts(self, building: Str, model: Str) -> Int {
  claim result == min(@drafts_for((building, model)).size(), 1 << 50)

  @orders.count_by(it => it.for_reserve, (building, model))
}

fn State.drafts_match_shortfall(self, building: Str, model: Str) -> Bool {
  claim if @reserves_are_drafted(none) { result }

  @reserve_drafts(building, model) == @shortfall(building, model)
}

// How many of a purchase's orders of this model have the status.
pub fn State.count_on(self, purchase: Str, model: Str, status: OrderStatus) -> Int {
  claim result == min(@orders_with((purchase, model), status).size(), 1 << 50)

  @orders.count_by(it => it.line, (purchase, model, status.name))
}

// Whether the purchase is open.
pub fn State.has_outstanding(self, purchase: Str) -> Bool {
  @orders.count_by(it => it.outstanding_on, purchase) > 0
}

pub fn State.total_on(self, purchase: Str, model: Str) -> Int {
  claim min(result, 1 << 50) == min(@orders_on((purchase, model)).size(), 1 << 50)

  proof statuses_add_up(self, (purchase, model))
  @count_on(purchase, model, :delivered)
    + @count_on(purchase, model, :canceled)
    + @count_on(purchase, model, :placed)
}

fn State.line_adds_up(self, purchase: Str, model: Str) -> Bool {
  claim if @lines_add_up() { result }

  ordered = @purchases.read(purchase, row => row.ordered.get(model) else 0) else 0
  @total_on(purchase, model) == ordered
}

// Whether this slot is in the building, and takes the model.
fn State.fits(self, slot: SlotId, building: Str, model: Str) -> Bool {
  claim result == @takes(slot, building, model)

  printer = @printers.get(slot.printer) else return false
  printer.building == building
    and printer.slots.any(each => each.colorant == slot.colorant and each.models.has(model))
}

// Whether this slot's spare and its order, if it has them, are in the building.
fn State.is_supplied_in(self, slot: SlotId, building: Str) -> Bool {
  claim if @building_of(slot) == building and @promises_fit() and @orders_fit() { result }

  if @spare_for(slot) is some(id) and @spares.get(id)?.building != building { return false }
  (_, order) = @order_for(slot) else return true
  order.building == building
}

// This doesn't call `free_order`, so that a slip there can't both draft a duplicate and allow it.
fn State.has_free_order_for(self, slot: SlotId) -> Bool {
  claim result == not @lacks_free_order(slot)

  printer = @printers.get(slot.printer) else return false
  printer.slots.any(each => {
    each.colorant == slot.colorant
      and each.models.any(model => @orders.count_by(it => it.free, (printer.building, model)) > 0)
  })
}

pub State is saved_state.Stored {
  fn rules(before: State, after: State, edit tx: Tx) {
    // A new table won't compile until it's listed here.
    State {
      buildings,
      models,
      printers,
      spares,
      orders,
      replacements,
      reserves,
      purchases,
      deliveries,
    } = after

    buildings_stay = buildings.all_changes(before.buildings, (_, _, now) => now is not none)
    kept_buildings_stay = tx.keeps_rule("a building is never removed", buildings_stay)
    proved require kept_buildings_stay

    models_stay = models.all_changes(before.models, (_, was, now) => {
      was is none or was?.colorant == now?.colorant
    })

    kept_models_stay =
      tx.keeps_rule("a model is never removed, and keeps its colorant", models_stay)
    proved require kept_models_stay

    is_housed = printers.all_new_values(before.printers, it => it.building, id => buildings.has(id))
    kept_is_housed = tx.keeps_rule("a printer is in a known building", is_housed)
    proved require kept_is_housed

    has_room = printers.all_new_values(
      before.printers,
      it => it.building,
      id => {
        printers.count_by(it => it.building, id) <= max_printers_per_building
      },
    )

    kept_has_room = tx.keeps_rule("a building never has too many printers", has_room)
    proved require kept_has_room

    usage_only_grows = printers.all_changes(before.printers, (_, was, now) => {
      (earlier, later) = (was else return true, now else return true)
      later.pages.total >= earlier.pages.total
        and later.color_pages.total >= earlier.color_pages.total
    })

    kept_usage_only_grows =
      tx.keeps_rule("the pages that a printer has printed never go down", usage_only_grows)
    proved require kept_usage_only_grows

    stays_down = printers.all_changes(before.printers, (_, was, now) => {
      (earlier, later) = (was else return true, now else return true)
      not earlier.has_said_down
        or later.has_said_down
        or (later.last_heard != earlier.last_heard and later.last_heard?.status == :ready)
    })

    kept_stays_down = tx.keeps_rule("only a recorded `ready` ends a `down`", stays_down)
    proved require kept_stays_down

    promises_stand = spares.all_changes(before.spares, (_, was, now) => {
      slot = was?.promised_to else return true
      now is none
        or now?.promised_to == slot
        or not after.is_low(slot)
        or after.has_moved_since(before, slot)
    })

    tx.guard_rule(
      "a spare stays promised for as long as its printer needs it there",
      promises_stand,
    )

    spares_fit = spares.all_changes(before.spares, (_, _, now) => {
      spare = now else return true
      after.fits(spare.promised_to else return true, spare.building, spare.model)
    })

    tx.guard_rule("a spare is only promised to a printer that it fits, in its building", spares_fit)

    in_sequence = orders.all_changes(before.orders, (_, was, now) => {
      order = now else return false
      earlier = was?.status else return order.status == order.first_status()
      order.status == earlier or can_move(earlier, order.status)
    })

    tx.guard_rule(
      "an order starts as a draft or on a purchase, and only moves forward",
      in_sequence,
    )

    orders_stand = orders.all_changes(before.orders, (_, was, now) => {
      (slot, order) = (was?.awaited_by else return true, now else return true)
      not order.status.is_open()
        or order.awaited_by == slot
        or not after.is_waiting(slot)
        or after.has_moved_since(before, slot)
    })

    tx.guard_rule(
      "an open order stays with its printer for as long as that waits there",
      orders_stand,
    )

    orders_needed = orders.all_changes(before.orders, (_, _, now) => {
      order = now else return true
      slot = order.awaited_by else return true
      after.is_waiting(slot) and after.fits(slot, order.building, order.model)
    })

    tx.guard_rule(
      "an order is only awaited by a printer that's waiting, and that it fits",
      orders_needed,
    )

    supplies_stay = printers.all_changes(before.printers, (id, was, now) => {
      (earlier, later) = (was else return true, now else return true)
      later.building == earlier.building or later.slots.all(slot => {
        after.is_supplied_in(SlotId { printer: id, colorant: slot.colorant }, later.building)
      })
    })

    tx.guard_rule("a printer that's moved leaves its spares and orders behind", supplies_stay)

    // A placed order that its printer has stopped waiting for is still coming.
    drafts_needed = orders.all_changes(before.orders, (_, _, now) => {
      slot = now?.awaited_by else return true
      now?.status != :draft or not after.has_free_order_for(slot)
    })

    tx.guard_rule("nothing is drafted while a placed order that fits is free", drafts_needed)

    reserves_match = reserves.all_changes(before.reserves, (key, _, _) => {
      after.drafts_match_shortfall(key.0, key.1)
    })

    spares_match = spares.all_changes(before.spares, (_, was, now) => {
      spare = now else was else return true
      after.drafts_match_shortfall(spare.building, spare.model)
    })

    orders_match = orders.all_changes(before.orders, (_, _, now) => {
      order = now else return true
      after.drafts_match_shortfall(order.building, order.model)
    })

    shortfalls_drafted = reserves_match and spares_match and orders_match
    tx.guard_rule("a reserve's drafts equal its shortfall", shortfalls_drafted)

    purchases_stand = purchases.all_changes(before.purchases, (_, was, now) => {
      purchase = now else return false
      earlier = was else return true
      purchase == Purchase { ..earlier, expected_at: purchase.expected_at }
    })

    kept_purchases_stand =
      tx.keeps_rule("a purchase stays as it was made, but for when it's expected", purchases_stand)
    proved require kept_purchases_stand

    new_lines_add_up = purchases.all_changes(before.purchases, (id, _, now) => {
      purchase = now else return true
      purchase.ordered.all((model, _) => after.line_adds_up(id, model))
    })

    lines_still_add_up = orders.all_changes(before.orders, (_, was, now) => {
      order = now else return true
      if was?.purchase is some(id) and order.purchase != id { return false }
      after.line_adds_up(order.purchase else return true, order.model)
    })

    tx.guard_rule(
      "a purchase has one order for each cartridge",
      new_lines_add_up and lines_still_add_up,
    )

    deliveries_stock = orders.all_changes(before.orders, (id, was, now) => {
      order = now else return true
      if order.status != :delivered or was?.status == :delivered { return true }
      spare = spares.get(id) else return false
      not before.spares.has(id) and spare.building == order.building and spare.model == order.model
    })

    tx.guard_rule("an order that's delivered puts its spare in the cupboard", deliveries_stock)

    notes_stay = deliveries.all_old_rows(before.deliveries, _ => false)
    kept_notes_stay = tx.keeps_rule("a delivery note is never forgotten", notes_stay)
    proved require kept_notes_stay

    history_stays = replacements.all_old_rows(before.replacements, _ => false)
    kept_history_stays =
      tx.keeps_rule("the history of replacements is only added to", history_stays)
    proved require kept_history_stays

    // The proofs of these rules rest on the rows that a change doesn't read.
    if not tx.skips_proof {
      proved require if before.is_sound() { after.is_sound() }
      proved require if before.is_sound() { promises_stand }
      proved require if before.is_sound() { spares_fit }
      proved require if before.is_sound() { in_sequence }
      proved require if before.is_sound() { orders_stand }
      proved require if before.is_sound() { orders_needed }
      proved require if before.is_sound() { supplies_stay }
      proved require if before.is_sound() { drafts_needed }
      proved require if before.is_sound() { deliveries_stock }
      proved require if before.is_sound() { shortfalls_drafted }
      proved require if before.is_sound() { new_lines_add_up and lines_still_add_up }
    }
  }

  // An agent's token may be replaced, or its printer retired, while its request is waiting.
  fn check_caller(self, user: saved_state.AppUser, _now: Moment) {
    hash = user.key_hash else return
    if @printers.find(it => it.token, hash) is none { fail error.new(401, code: "token_revoked") }
  }
}
