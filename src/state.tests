// These tests break each rule in `State.rules` on purpose. The routes never do, so nothing else
// would notice if a rule were weakened or removed.
import ./meter { Counter }
import ./printer { Heard, Status }
import ./purchase { Count }
import ./slot { slots_for }

fn black_of(printer: Str) -> SlotId { SlotId { printer, colorant: :black } }

fn new_printer(id: Str, building: Str, is_low: Bool) -> Printer {
  var slots =
    slots_for([("K1", Model { colorant: :black, rated_pages: 1000 })]) else panic("it's black")
  slots[0].is_low = is_low
  Printer { building, floor: 0, papers: [:a4], slots, token_hash: id }
}

fn draft_for(printer: Str, model: Str = "K1") -> Order {
  Order { building: "north", model, awaited_by: black_of(printer), drafted_at: Moment.epoch() }
}

// Every printer but "full" is low. "served" has a spare, and "ordered" has a placed order.
fn starting_state() -> State {
  var state = State {}
  for id in ["north", "south"] { state.buildings.put(id, Building { lead_days: 5 }) }
  state.models.put("K1", Model { colorant: :black, rated_pages: 1000 })
  for id in ["served", "ordered", "waiting", "full"] {
    state.printers.put(id, new_printer(id, "north", is_low: id != "full"))
  }

  _ = state.printers.update("full", row => {
    for counter in [0, 50] { _ = row.pages.read(Counter(counter), Moment.epoch()) }
  })

  state.spares.put("s1", Spare { building: "north", model: "K1", promised_to: black_of("served") })
  state.orders.put("o1", Order { ..draft_for("ordered"), status: :placed })
  state
}

// Returns the name of the rule that this edit breaks, or "" if it's allowed.
fn broken_by(make_edit: fn(edit State)) -> Text { broken_from(starting_state(), make_edit) }

fn broken_from(before: State, make_edit: fn(edit State)) -> Text {
  var after = copy before, tx = saved_state.fake_tx("fran", Moment.epoch())
  make_edit(edit after)
  saved_state.run_rules(before, after, edit tx)
  tx.broken_rule?.text() else ""
}

test "what other rows refer to stays" {
  expect broken_by(state => state.buildings.remove("south")).contains("never removed")
  expect broken_by(state => state.models.remove("K1")).contains("never removed")
  cyan = Model { colorant: :cyan, rated_pages: 1000 }
  expect broken_by(state => state.models.put("K1", cyan)).contains("keeps its colorant")
  stray = new_printer("p", "west", is_low: false)
  expect broken_by(state => state.printers.put("p", stray)).contains("known building")
}

test "a printer's pages can't go down" {
  reset = new_printer("full", "north", is_low: false)
  expect broken_by(state => state.printers.put("full", reset)).contains("never go down")
}

test "a printer that has said `down` stays so until a `ready` is recorded" {
  var before = starting_state()
  _ = before.printers.update("full", row => {
    row.last_heard = Heard { at: Moment.epoch(), status: :ready }
    row.has_said_down = true
  })

  (wait, status) = (each(0s, 1s), each(Status.all))
  var cleared = before.printer("full")
  cleared.last_heard = Heard { at: Moment.epoch() + wait, status }
  cleared.has_said_down = false
  broken = broken_from(before, state => state.printers.put("full", cleared))
  expect broken
    == if wait > 0s and status == :ready { "" } else { "only a recorded `ready` ends a `down`" }
}

test "a change can't be taken out of the history, or edited" {
  var before = starting_state(), printer = before.printer("full")
  removed = printer.slots[0].replace_by_hand(none, Moment.epoch())
  change = Replacement { building: "north", printer: "full", removed, spare: none }
  before.replacements.put("r1", change)
  expect broken_from(before, state => state.replacements.put("r2", change)) == ""
  expect broken_from(before, state => state.replacements.remove("r1")).contains("only added to")
  edited = Replacement { ..change, spare: "s1" }
  expect broken_from(before, state => state.replacements.put("r1", edited))
    .contains("only added to")
}

fn promise(id: Str, to: Str, model: Str = "K1", building: Str = "north") -> Text {
  broken_by(state => state.spares.put(id, Spare { building, model, promised_to: black_of(to) }))
}

test "a spare can't be promised to a second printer, or to one that it doesn't fit" {
  expect promise("s2", to: "waiting") == ""
  expect promise("s1", to: "waiting").contains("stays promised")
  expect promise("s2", to: "waiting", model: "K2").contains("that it fits")
  expect promise("s2", to: "waiting", building: "south").contains("that it fits")
  second = Spare { building: "north", model: "K1", promised_to: black_of("served") }
  expect starting_state().spares.has_conflict("s2", second)
}

fn save_order(id: Str, order: Order) -> Text { broken_by(state => state.orders.put(id, order)) }

test "an order can't be drafted for a printer that isn't waiting for one" {
  expect save_order("o2", draft_for("waiting")) == ""
  expect save_order("o2", draft_for(each("full", "served", "gone"))).contains("that's waiting")
  expect save_order("o2", draft_for("waiting", model: "K2")).contains("that it fits")
  expect starting_state().orders.has_conflict("o2", draft_for("ordered"))
}

test "an order can't be set aside to make room for another" {
  aside = Order { ..draft_for("ordered"), status: :placed, awaited_by: none }
  expect save_order("o1", aside).contains("stays with its printer")
  expect save_order("o1", draft_for("ordered")).contains("moves forward")
  expect broken_by(state => state.orders.remove("o1")).contains("moves forward")
}

fn move_south(edit state: State, id: Str) {
  _ = state.printers.update(id, row => { row.building = "south" })
}

test "a printer can't take its spare or its order to another building, and may give them up" {
  expect broken_by(state => move_south(edit state, each("served", "ordered")))
    == "a printer that's moved leaves its spares and orders behind"
  expect broken_by(state => {
    for id in ["served", "ordered"] { move_south(edit state, id) }
    _ = state.spares.update("s1", row => { row.promised_to = none })
    _ = state.orders.update("o1", row => { row.awaited_by = none })
  }) == ""

  // One printer's move frees nothing of another's.
  expect broken_by(state => {
    move_south(edit state, "full")
    _ = state.spares.update("s1", row => { row.promised_to = none })
  }).contains("stays promised")

  expect broken_by(state => {
    move_south(edit state, "full")
    _ = state.orders.update("o1", row => { row.awaited_by = none })
  }).contains("stays with its printer")
}

test "a building can't be given more than 1,000 printers" {
  count = each(999, 1000)
  var before = starting_state()
  for i in 0..count {
    before.printers.put("p{i}", new_printer("p{i}", "south", is_low: false))
  }

  broken = if count == 999 { "" } else { "a building never has too many printers" }
  extra = new_printer("extra", "south", is_low: false)
  expect broken_from(before, state => state.printers.put("extra", extra)) == broken
  expect broken_from(before, state => move_south(edit state, "full")) == broken
}

test "an order that's been delivered can't be opened again" {
  var before = starting_state()
  before.orders.put("o2", Order { ..draft_for("waiting"), status: :delivered, awaited_by: none })
  reopened = Order { ..draft_for("waiting"), status: each(:draft, :placed) }
  expect broken_from(before, state => state.orders.put("o2", reopened)).contains("moves forward")
}

test "an order can't be drafted while a placed one that fits is awaited by nobody" {
  (building, model) = each(("north", "K1"), ("north", "K2"), ("south", "K1"))
  var before = starting_state()
  before.orders.put("o2", Order {
    ..draft_for("", model),
    building,
    status: :placed,
    awaited_by: none,
  })

  broken = broken_from(before, state => state.orders.put("o3", draft_for("waiting")))
  is_duplicate = building == "north" and model == "K1"
  expect broken
    == if is_duplicate { "nothing is drafted while a placed order that fits is free" } else { "" }
}

test "a reserve can't be left with more or fewer drafts than it's short of" {
  (draft, spare) =
    (Order { ..draft_for(""), awaited_by: none }, Spare { building: "north", model: "K1" })
  var before = starting_state()
  before.reserves.put(("north", "K1"), 2)
  before.spares.put("s2", spare)
  before.orders.put("o2", draft)

  rule = "a reserve's drafts equal its shortfall"
  expect broken_from(before, state => state.reserves.put(("north", "K1"), each(1, 3))) == rule
  expect broken_from(before, state => state.reserves.remove(("north", "K1"))) == rule
  expect broken_from(before, state => state.spares.put("s3", spare)) == rule
  expect broken_from(before, state => state.spares.remove("s2")) == rule
  expect broken_from(before, state => state.orders.put("o3", draft)) == rule
  expect broken_from(before, state => state.orders.put("o2", Order { ..draft, status: :withdrawn }))
    == rule
  expect broken_from(before, state => state.orders.put("o2", Order { ..draft, status: :placed }))
    == ""
  expect save_order("o2", draft) == rule
}

// ## Purchases

fn purchase_of(count: Count) -> Purchase {
  ordered = Map.of_pairs<Text, Count>([("K1", count)])
  Purchase { building: "north", reference: "PO", expected_at: Moment.epoch(), ordered }
}

fn order_on(purchase: Text?, status: OrderStatus = :placed) -> Order {
  Order { ..draft_for(""), awaited_by: none, status, purchase }
}

// The purchase "b1" is of one cartridge, whose order is "o2".
fn add_purchase(edit state: State) {
  state.purchases.put("b1", purchase_of(1))
  state.orders.put("o2", order_on("b1"))
}

fn broken_after_purchase(make_edit: fn(edit State)) -> Text {
  var before = starting_state()
  add_purchase(edit before)
  broken_from(before, make_edit)
}

test "a purchase can't have more or fewer orders than it ordered" {
  expect broken_by(add_purchase) == ""
  expect save_order("o2", order_on(none)).contains("starts as a draft")

  rule = "a purchase has one order for each cartridge"
  expect broken_by(state => state.purchases.put("b1", purchase_of(1))) == rule
  expect save_order("o2", order_on("b1")) == rule
  expect broken_after_purchase(state => state.orders.put("o3", order_on("b1"))) == rule
  expect broken_after_purchase(state => state.orders.put("o2", order_on(none))) == rule
  expect broken_after_purchase(state => state.orders.put("o2", order_on("b1", :canceled))) == ""
}

test "a purchase can't be removed or edited, but for when it's expected" {
  later = Purchase { ..purchase_of(1), expected_at: Moment.epoch() + 1h }
  expect broken_after_purchase(state => state.purchases.put("b1", later)) == ""
  expect broken_after_purchase(state => state.purchases.remove("b1")).contains("as it was made")
  expect broken_after_purchase(state => {
    state.purchases.put("b1", purchase_of(2))
    state.orders.put("o3", order_on("b1"))
  }).contains("as it was made")
}

test "an order can't be delivered without its spare" {
  model = each("K1", "K2")
  expect broken_after_purchase(state => {
    state.orders.put("o2", order_on("b1", :delivered))
    state.spares.put("o2", Spare { building: "north", model })
  }) == if model == "K1" { "" } else { "an order that's delivered puts its spare in the cupboard" }

  expect broken_after_purchase(state => state.orders.put("o2", order_on("b1", :delivered)))
    .contains("puts its spare")
}

test "a delivery note can't be forgotten" {
  var before = starting_state()
  before.deliveries.put(("b1", "A"), Delivery { at: Moment.epoch() })
  expect broken_from(before, state => state.deliveries.remove(("b1", "A")))
    .contains("never forgotten")
}
