// The rules that every change to the stored data has to follow. Each has a function, which checks
// it before every save, on the rows that have changed. Its last line has the rule proved for every
// route, in one of two ways.
//
// - A rule that follows from the change alone, whatever else is stored, uses `keeps_rule`.
// - One that also rests on rows that the change doesn't read is only proved from a sound state
//   (soundness.stet). `keeps_rule` can't take that condition, so such a rule uses `guard_rule`,
//   which makes the same check.
//
// The functions are inline, so that each route has to meet their `proved require` lines. If that's
// slow to prove, put the rule's test in a function that claims it of any sound state, as
// `changed_orders_are_needed` does. It's then proved once, and not again for each route.
part of state

pub State is saved_state.Stored {
  fn rules(before: State, after: State, edit tx: Tx) {
    // A new table won't compile until it's listed here, so think about its rules when you add it.
    State {
      buildings: _,
      models: _,
      printers: _,
      spares: _,
      orders: _,
      replacements: _,
      reserves: _,
      purchases: _,
      deliveries: _,
    } = after

    // This is proved, and never checked. It comes first, since the rules' proofs use it.
    proved require if starts_sound(before, tx) { after.is_sound() }

    buildings_stay(before, after, edit tx)
    models_stay(before, after, edit tx)

    printers_are_housed(before, after, edit tx)
    printers_are_within_limit(before, after, edit tx)
    usage_only_grows(before, after, edit tx)
    down_lasts_until_ready(before, after, edit tx)

    promises_stand(before, after, edit tx)
    promised_spares_fit(before, after, edit tx)

    orders_move_forward(before, after, edit tx)
    orders_stay_with_printers(before, after, edit tx)
    awaited_orders_are_needed(before, after, edit tx)
    moves_leave_supplies_behind(before, after, edit tx)
    free_orders_come_before_drafts(before, after, edit tx)

    shortfalls_are_drafted(before, after, edit tx)

    purchases_stand(before, after, edit tx)
    purchases_add_up(before, after, edit tx)
    deliveries_stock_cupboards(before, after, edit tx)
    delivery_notes_stay(before, after, edit tx)

    history_stays(before, after, edit tx)
  }

  // An agent's token may be replaced, or its printer retired, while its request is waiting.
  fn check_caller(self, user: saved_state.AppUser, _now: Moment) {
    hash = user.key_hash else return
    if @printers.find(it => it.token, hash) is none { fail error.new(401, code: "token_revoked") }
  }
}

// Only a test that breaks a rule on purpose skips the proof. package.stet lets no route do so.
spec fn starts_sound(before: State, tx: Tx) -> Bool { before.is_sound() and not tx.skips_proof }

// ## Buildings and models

inline fn buildings_stay(before: State, after: State, edit tx: Tx) {
  holds = after.buildings.all_changes(before.buildings, (_, _, now) => now is not none)
  kept = tx.keeps_rule("a building is never removed", holds)
  proved require kept
}

inline fn models_stay(before: State, after: State, edit tx: Tx) {
  holds = after.models.all_changes(before.models, (_, was, now) => {
    was is none or was?.colorant == now?.colorant
  })

  kept = tx.keeps_rule("a model is never removed, and keeps its colorant", holds)
  proved require kept
}

// ## Printers

inline fn printers_are_housed(before: State, after: State, edit tx: Tx) {
  holds =
    after.printers.all_new_values(before.printers, it => it.building, id => after.buildings.has(id))
  kept = tx.keeps_rule("a printer is in a known building", holds)
  proved require kept
}

inline fn printers_are_within_limit(before: State, after: State, edit tx: Tx) {
  holds = after.printers.all_new_values(
    before.printers,
    it => it.building,
    id => after.printers.count_by(it => it.building, id) <= max_printers_per_building,
  )

  kept = tx.keeps_rule("a building never has too many printers", holds)
  proved require kept
}

inline fn usage_only_grows(before: State, after: State, edit tx: Tx) {
  holds = after.printers.all_changes(before.printers, (_, was, now) => {
    (earlier, later) = (was else return true, now else return true)
    later.pages.total >= earlier.pages.total
      and later.color_pages.total >= earlier.color_pages.total
  })

  kept = tx.keeps_rule("the pages that a printer has printed never go down", holds)
  proved require kept
}

inline fn down_lasts_until_ready(before: State, after: State, edit tx: Tx) {
  holds = after.printers.all_changes(before.printers, (_, was, now) => {
    (earlier, later) = (was else return true, now else return true)
    not earlier.has_said_down
      or later.has_said_down
      or (later.last_heard != earlier.last_heard and later.last_heard?.status == :ready)
  })

  kept = tx.keeps_rule("only a recorded `ready` ends a `down`", holds)
  proved require kept
}

// ## Spares

inline fn promises_stand(before: State, after: State, edit tx: Tx) {
  holds = after.spares.all_changes(before.spares, (_, was, now) => {
    slot = was?.promised_to else return true
    now is none
      or now?.promised_to == slot
      or not after.is_low(slot)
      or after.has_moved_since(before, slot)
  })

  tx.guard_rule("a spare stays promised for as long as its printer needs it there", holds)
  proved require if starts_sound(before, tx) { holds }
}

inline fn promised_spares_fit(before: State, after: State, edit tx: Tx) {
  holds = after.spares.all_changes(before.spares, (_, _, now) => {
    spare = now else return true
    after.fits(spare.promised_to else return true, spare.building, spare.model)
  })

  tx.guard_rule("a spare is only promised to a printer that it fits, in its building", holds)
  proved require if starts_sound(before, tx) { holds }
}

// Whether this slot is in the building, and takes the model.
fn State.fits(self, slot: SlotId, building: Str, model: Str) -> Bool {
  claim result == @takes(slot, building, model)

  printer = @printers.get(slot.printer) else return false
  printer.building == building
    and printer.slots.any(each => each.colorant == slot.colorant and each.models.has(model))
}

// ## Orders

inline fn orders_move_forward(before: State, after: State, edit tx: Tx) {
  holds = after.orders.all_changes(before.orders, (_, was, now) => {
    order = now else return false
    earlier = was?.status else return order.status == order.first_status()
    order.status == earlier or can_move(earlier, order.status)
  })

  tx.guard_rule("an order starts as a draft or on a purchase, and only moves forward", holds)
  proved require if starts_sound(before, tx) { holds }
}

inline fn orders_stay_with_printers(before: State, after: State, edit tx: Tx) {
  holds = after.orders.all_changes(before.orders, (_, was, now) => {
    (slot, order) = (was?.awaited_by else return true, now else return true)
    not order.status.is_open()
      or order.awaited_by == slot
      or not after.is_waiting(slot)
      or after.has_moved_since(before, slot)
  })

  tx.guard_rule("an open order stays with its printer for as long as that waits there", holds)
  proved require if starts_sound(before, tx) { holds }
}

// Whether this slot's printer has gone to another building.
fn State.has_moved_since(self, before: State, slot: SlotId) -> Bool {
  claim result == @has_moved(before, slot)

  was = before.printers.read(slot.printer, row => copy row.building) else return false
  now = @printers.read(slot.printer, row => copy row.building) else return false
  now != was
}

inline fn awaited_orders_are_needed(before: State, after: State, edit tx: Tx) {
  holds = after.changed_orders_are_needed(before)
  tx.guard_rule("an order is only awaited by a printer that's waiting, and that it fits", holds)
  proved require if starts_sound(before, tx) { holds }
}

fn State.changed_orders_are_needed(self, before: State) -> Bool {
  claim if @is_sound() { result }

  @orders.all_changes(before.orders, (_, _, now) => {
    order = now else return true
    slot = order.awaited_by else return true
    @is_waiting(slot) and @fits(slot, order.building, order.model)
  })
}

inline fn moves_leave_supplies_behind(before: State, after: State, edit tx: Tx) {
  holds = after.printers.all_changes(before.printers, (id, was, now) => {
    (earlier, later) = (was else return true, now else return true)
    later.building == earlier.building or later.slots.all(slot => {
      after.is_supplied_in(SlotId { printer: id, colorant: slot.colorant }, later.building)
    })
  })

  tx.guard_rule("a printer that's moved leaves its spares and orders behind", holds)
  proved require if starts_sound(before, tx) { holds }
}

// Whether this slot's spare and its order, if it has them, are in the building.
fn State.is_supplied_in(self, slot: SlotId, building: Str) -> Bool {
  claim if @building_of(slot) == building and @promises_fit() and @orders_fit() { result }

  if @spare_for(slot) is some(id) and @spares.get(id)?.building != building { return false }
  (_, order) = @order_for(slot) else return true
  order.building == building
}

// A placed order that its printer has stopped waiting for is still coming.
inline fn free_orders_come_before_drafts(before: State, after: State, edit tx: Tx) {
  holds = after.changed_drafts_are_needed(before)
  tx.guard_rule("nothing is drafted while a placed order that fits is free", holds)
  proved require if starts_sound(before, tx) { holds }
}

fn State.changed_drafts_are_needed(self, before: State) -> Bool {
  claim if @is_sound() { result }

  @orders.all_changes(before.orders, (_, _, now) => {
    slot = now?.awaited_by else return true
    now?.status != :draft or not @has_free_order_for(slot)
  })
}

// This doesn't call `free_order`, so that a slip there can't both draft a duplicate and allow it.
fn State.has_free_order_for(self, slot: SlotId) -> Bool {
  claim result == not @lacks_free_order(slot)

  printer = @printers.get(slot.printer) else return false
  printer.slots.any(each => {
    each.colorant == slot.colorant
      and each.models.any(model => @orders.count_by(it => it.free, (printer.building, model)) > 0)
  })
}

// ## Reserves

inline fn shortfalls_are_drafted(before: State, after: State, edit tx: Tx) {
  holds = after.changed_reserves_are_drafted(before)
  tx.guard_rule("a reserve's drafts equal its shortfall", holds)
  proved require if starts_sound(before, tx) { holds }
}

fn State.changed_reserves_are_drafted(self, before: State) -> Bool {
  claim if @is_sound() { result }

  reserves_match =
    @reserves.all_changes(before.reserves, (key, _, _) => { @drafts_match_shortfall(key.0, key.1) })

  spares_match = @spares.all_changes(before.spares, (_, was, now) => {
    spare = now else was else return true
    @drafts_match_shortfall(spare.building, spare.model)
  })

  orders_match = @orders.all_changes(before.orders, (_, _, now) => {
    order = now else return true
    @drafts_match_shortfall(order.building, order.model)
  })

  reserves_match and spares_match and orders_match
}

fn State.drafts_match_shortfall(self, building: Str, model: Str) -> Bool {
  claim if @reserves_are_drafted(none) { result }

  @reserve_drafts(building, model) == @shortfall(building, model)
}

// ## Purchases and deliveries

inline fn purchases_stand(before: State, after: State, edit tx: Tx) {
  holds = after.purchases.all_changes(before.purchases, (_, was, now) => {
    purchase = now else return false
    earlier = was else return true
    purchase == Purchase { ..earlier, expected_at: purchase.expected_at }
  })

  kept = tx.keeps_rule("a purchase stays as it was made, but for when it's expected", holds)
  proved require kept
}

inline fn purchases_add_up(before: State, after: State, edit tx: Tx) {
  holds = after.changed_lines_add_up(before)
  tx.guard_rule("a purchase has one order for each cartridge", holds)
  proved require if starts_sound(before, tx) { holds }
}

fn State.changed_lines_add_up(self, before: State) -> Bool {
  claim if @is_sound() and @keeps_orders_of(before) { result }

  new_lines_add_up = @purchases.all_changes(before.purchases, (id, _, now) => {
    purchase = now else return true
    purchase.ordered.all((model, _) => @line_adds_up(id, model))
  })

  lines_still_add_up = @orders.all_changes(before.orders, (_, was, now) => {
    order = now else return true
    if was?.purchase is some(id) and order.purchase != id { return false }
    @line_adds_up(order.purchase else return true, order.model)
  })

  new_lines_add_up and lines_still_add_up
}

fn State.line_adds_up(self, purchase: Str, model: Str) -> Bool {
  claim if @lines_add_up() { result }

  ordered = @purchases.read(purchase, row => row.ordered.get(model) else 0) else 0
  @total_on(purchase, model) == ordered
}

inline fn deliveries_stock_cupboards(before: State, after: State, edit tx: Tx) {
  holds = after.orders.all_changes(before.orders, (id, was, now) => {
    order = now else return true
    if order.status != :delivered or was?.status == :delivered { return true }
    spare = after.spares.get(id) else return false
    not before.spares.has(id) and spare.building == order.building and spare.model == order.model
  })

  tx.guard_rule("an order that's delivered puts its spare in the cupboard", holds)
  proved require if starts_sound(before, tx) { holds }
}

inline fn delivery_notes_stay(before: State, after: State, edit tx: Tx) {
  holds = after.deliveries.all_old_rows(before.deliveries, _ => false)
  kept = tx.keeps_rule("a delivery note is never forgotten", holds)
  proved require kept
}

// ## The history

inline fn history_stays(before: State, after: State, edit tx: Tx) {
  holds = after.replacements.all_old_rows(before.replacements, _ => false)
  kept = tx.keeps_rule("the history of replacements is only added to", holds)
  proved require kept
}
