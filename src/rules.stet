// The rules that every change to the stored data has to follow.
part of state

pub State is saved_state.Stored {
  fn rules(before: State, after: State, edit tx: Tx) {
    // A new table won't compile until it's listed here.
    State {
      buildings,
      models,
      printers,
      spares,
      orders,
      replacements,
      reserves,
      purchases,
      deliveries,
    } = after

    buildings_stay = buildings.all_changes(before.buildings, (_, _, now) => now is not none)
    kept_buildings_stay = tx.keeps_rule("a building is never removed", buildings_stay)
    proved require kept_buildings_stay

    models_stay = models.all_changes(before.models, (_, was, now) => {
      was is none or was?.colorant == now?.colorant
    })

    kept_models_stay =
      tx.keeps_rule("a model is never removed, and keeps its colorant", models_stay)
    proved require kept_models_stay

    is_housed = printers.all_new_values(before.printers, it => it.building, id => buildings.has(id))
    kept_is_housed = tx.keeps_rule("a printer is in a known building", is_housed)
    proved require kept_is_housed

    has_room = printers.all_new_values(
      before.printers,
      it => it.building,
      id => {
        printers.count_by(it => it.building, id) <= max_printers_per_building
      },
    )

    kept_has_room = tx.keeps_rule("a building never has too many printers", has_room)
    proved require kept_has_room

    usage_only_grows = printers.all_changes(before.printers, (_, was, now) => {
      (earlier, later) = (was else return true, now else return true)
      later.pages.total >= earlier.pages.total
        and later.color_pages.total >= earlier.color_pages.total
    })

    kept_usage_only_grows =
      tx.keeps_rule("the pages that a printer has printed never go down", usage_only_grows)
    proved require kept_usage_only_grows

    stays_down = printers.all_changes(before.printers, (_, was, now) => {
      (earlier, later) = (was else return true, now else return true)
      not earlier.has_said_down
        or later.has_said_down
        or (later.last_heard != earlier.last_heard and later.last_heard?.status == :ready)
    })

    kept_stays_down = tx.keeps_rule("only a recorded `ready` ends a `down`", stays_down)
    proved require kept_stays_down

    promises_stand = spares.all_changes(before.spares, (_, was, now) => {
      slot = was?.promised_to else return true
      now is none
        or now?.promised_to == slot
        or not after.is_low(slot)
        or after.has_moved_since(before, slot)
    })

    tx.guard_rule(
      "a spare stays promised for as long as its printer needs it there",
      promises_stand,
    )

    spares_fit = spares.all_changes(before.spares, (_, _, now) => {
      spare = now else return true
      after.fits(spare.promised_to else return true, spare.building, spare.model)
    })

    tx.guard_rule("a spare is only promised to a printer that it fits, in its building", spares_fit)

    in_sequence = orders.all_changes(before.orders, (_, was, now) => {
      order = now else return false
      earlier = was?.status else return order.status == order.first_status()
      order.status == earlier or can_move(earlier, order.status)
    })

    tx.guard_rule(
      "an order starts as a draft or on a purchase, and only moves forward",
      in_sequence,
    )

    orders_stand = orders.all_changes(before.orders, (_, was, now) => {
      (slot, order) = (was?.awaited_by else return true, now else return true)
      not order.status.is_open()
        or order.awaited_by == slot
        or not after.is_waiting(slot)
        or after.has_moved_since(before, slot)
    })

    tx.guard_rule(
      "an open order stays with its printer for as long as that waits there",
      orders_stand,
    )

    orders_needed = orders.all_changes(before.orders, (_, _, now) => {
      order = now else return true
      slot = order.awaited_by else return true
      after.is_waiting(slot) and after.fits(slot, order.building, order.model)
    })

    tx.guard_rule(
      "an order is only awaited by a printer that's waiting, and that it fits",
      orders_needed,
    )

    supplies_stay = printers.all_changes(before.printers, (id, was, now) => {
      (earlier, later) = (was else return true, now else return true)
      later.building == earlier.building or later.slots.all(slot => {
        after.is_supplied_in(SlotId { printer: id, colorant: slot.colorant }, later.building)
      })
    })

    tx.guard_rule("a printer that's moved leaves its spares and orders behind", supplies_stay)

    // A placed order that its printer has stopped waiting for is still coming.
    drafts_needed = orders.all_changes(before.orders, (_, _, now) => {
      slot = now?.awaited_by else return true
      now?.status != :draft or not after.has_free_order_for(slot)
    })

    tx.guard_rule("nothing is drafted while a placed order that fits is free", drafts_needed)

    reserves_match = reserves.all_changes(before.reserves, (key, _, _) => {
      after.drafts_match_shortfall(key.0, key.1)
    })

    spares_match = spares.all_changes(before.spares, (_, was, now) => {
      spare = now else was else return true
      after.drafts_match_shortfall(spare.building, spare.model)
    })

    orders_match = orders.all_changes(before.orders, (_, _, now) => {
      order = now else return true
      after.drafts_match_shortfall(order.building, order.model)
    })

    shortfalls_drafted = reserves_match and spares_match and orders_match
    tx.guard_rule("a reserve's drafts equal its shortfall", shortfalls_drafted)

    purchases_stand = purchases.all_changes(before.purchases, (_, was, now) => {
      purchase = now else return false
      earlier = was else return true
      purchase == Purchase { ..earlier, expected_at: purchase.expected_at }
    })

    kept_purchases_stand =
      tx.keeps_rule("a purchase stays as it was made, but for when it's expected", purchases_stand)
    proved require kept_purchases_stand

    new_lines_add_up = purchases.all_changes(before.purchases, (id, _, now) => {
      purchase = now else return true
      purchase.ordered.all((model, _) => after.line_adds_up(id, model))
    })

    lines_still_add_up = orders.all_changes(before.orders, (_, was, now) => {
      order = now else return true
      if was?.purchase is some(id) and order.purchase != id { return false }
      after.line_adds_up(order.purchase else return true, order.model)
    })

    tx.guard_rule(
      "a purchase has one order for each cartridge",
      new_lines_add_up and lines_still_add_up,
    )

    deliveries_stock = orders.all_changes(before.orders, (id, was, now) => {
      order = now else return true
      if order.status != :delivered or was?.status == :delivered { return true }
      spare = spares.get(id) else return false
      not before.spares.has(id) and spare.building == order.building and spare.model == order.model
    })

    tx.guard_rule("an order that's delivered puts its spare in the cupboard", deliveries_stock)

    notes_stay = deliveries.all_old_rows(before.deliveries, _ => false)
    kept_notes_stay = tx.keeps_rule("a delivery note is never forgotten", notes_stay)
    proved require kept_notes_stay

    history_stays = replacements.all_old_rows(before.replacements, _ => false)
    kept_history_stays =
      tx.keeps_rule("the history of replacements is only added to", history_stays)
    proved require kept_history_stays

    // The proofs of these rules rest on the rows that a change doesn't read.
    if not tx.skips_proof {
      proved require if before.is_sound() { after.is_sound() }
      proved require if before.is_sound() { promises_stand }
      proved require if before.is_sound() { spares_fit }
      proved require if before.is_sound() { in_sequence }
      proved require if before.is_sound() { orders_stand }
      proved require if before.is_sound() { orders_needed }
      proved require if before.is_sound() { supplies_stay }
      proved require if before.is_sound() { drafts_needed }
      proved require if before.is_sound() { deliveries_stock }
      proved require if before.is_sound() { shortfalls_drafted }
      proved require if before.is_sound() { new_lines_add_up and lines_still_add_up }
    }
  }

  // An agent's token may be replaced, or its printer retired, while its request is waiting.
  fn check_caller(self, user: saved_state.AppUser, _now: Moment) {
    hash = user.key_hash else return
    if @printers.find(it => it.token, hash) is none { fail error.new(401, code: "token_revoked") }
  }
}

// ## What only the rules ask

// Whether this slot's printer has gone to another building.
fn State.has_moved_since(self, before: State, slot: SlotId) -> Bool {
  claim result == @has_moved(before, slot)

  was = before.printers.read(slot.printer, row => copy row.building) else return false
  now = @printers.read(slot.printer, row => copy row.building) else return false
  now != was
}

// Whether this slot is in the building, and takes the model.
fn State.fits(self, slot: SlotId, building: Str, model: Str) -> Bool {
  claim result == @takes(slot, building, model)

  printer = @printers.get(slot.printer) else return false
  printer.building == building
    and printer.slots.any(each => each.colorant == slot.colorant and each.models.has(model))
}

// Whether this slot's spare and its order, if it has them, are in the building.
fn State.is_supplied_in(self, slot: SlotId, building: Str) -> Bool {
  claim if @building_of(slot) == building and @promises_fit() and @orders_fit() { result }

  if @spare_for(slot) is some(id) and @spares.get(id)?.building != building { return false }
  (_, order) = @order_for(slot) else return true
  order.building == building
}

// This doesn't call `free_order`, so that a slip there can't both draft a duplicate and allow it.
fn State.has_free_order_for(self, slot: SlotId) -> Bool {
  claim result == not @lacks_free_order(slot)

  printer = @printers.get(slot.printer) else return false
  printer.slots.any(each => {
    each.colorant == slot.colorant
      and each.models.any(model => @orders.count_by(it => it.free, (printer.building, model)) > 0)
  })
}

fn State.drafts_match_shortfall(self, building: Str, model: Str) -> Bool {
  claim if @reserves_are_drafted(none) { result }

  @reserve_drafts(building, model) == @shortfall(building, model)
}

fn State.line_adds_up(self, purchase: Str, model: Str) -> Bool {
  claim if @lines_add_up() { result }

  ordered = @purchases.read(purchase, row => row.ordered.get(model) else 0) else 0
  @total_on(purchase, model) == ordered
}
