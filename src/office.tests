// What the scenes share. They run the real server on a simulated network, disk and clock.
import json { Json }
import server/scenarios { Reply, TestClient, as_user, checkpoint, kill, move_clock, start }
import ./main

const staff_token = "a-long-token-for-the-tests"

// ## The office

pub fn with_server(scene: fn()) { with_files([], scene) }

pub fn with_files(files: [(Str, [u8])], scene: fn()) {
  scenarios.run(main.main, settings: ["STAFF_TOKENS=fran:{staff_token}"], files: files, scene)
}

pub fn restart() {
  kill()
  start([])
}

pub fn now() -> Moment { Moment.from_ms(checkpoint().at) }

pub fn staff() -> TestClient {
  as_user("fran").with_header("authorization", "Bearer {staff_token}")
}

// Adds a building, or changes how long its orders take.
pub fn save_building(id: Str, lead_days: Int = 5) {
  body = json.object().put("lead_days", lead_days).finish()
  expect staff().put("/buildings/{id}", body).status() == 200
}

pub fn add_model(id: Str, colorant: Str, rated_pages: Int) {
  body = json.object().put("colorant", colorant).put("rated_pages", rated_pages).finish()
  expect staff().put("/models/{id}", body).status() == 200
}

// K1 and K1-XL fit the same printers. K2 is black too, and C, M and Y are the colors.
pub fn add_models() {
  for (id, colorant, pages) in [
    ("K1", "black", 1000),
    ("K1-XL", "black", 3000),
    ("K2", "black", 1000),
    ("C", "cyan", 1000),
    ("M", "magenta", 1000),
    ("Y", "yellow", 1000),
  ] {
    add_model(id, colorant, pages)
  }
}

// Starts the server with the models above, and the buildings north and south.
pub fn with_office(scene: fn()) {
  with_server(() => {
    add_models()
    for id in ["north", "south"] { save_building(id) }
    scene()
  })
}

// The office, with two more black models. K is rated for 3000 pages, and XL for 10,000.
pub fn with_k_and_xl(scene: fn()) {
  with_office(() => {
    for (id, pages) in [("K", 3000), ("XL", 10_000)] { add_model(id, "black", pages) }
    scene()
  })
}

// ## Printers

pub data Kind {
  building: Text = "north",
  floor: Int = 1,
  papers: List<Text> = ["a4"],
  models: List<Text> = ["K1", "K1-XL"],
}

pub fn add_printer(id: Str, kind: Kind = Kind {}) -> Reply {
  body = json.object()
    .put("id", id)
    .put("building", kind.building)
    .put("floor", kind.floor)
    .put("papers", kind.papers)
    .put("models", kind.models)
  staff().post("/printers", body.finish())
}

// Registers a printer, and returns its agent.
pub fn add_agent(id: Str, kind: Kind = Kind {}) -> TestClient {
  as_user(id).with_login(add_printer(id, kind))
}

// Starts the office with one printer, "p1", and that many spares for it. It only takes K1-XL, which
// is rated for 3000 pages.
pub fn with_printer(spares: Int, scene: fn(TestClient)) {
  with_office(() => {
    for _ in 0..spares { _ = add_spare("K1-XL") }
    scene(add_agent("p1", Kind { models: ["K1-XL"] }))
  })
}

// Registers a printer that only takes K1-XL, which is rated for 3000 pages, and has it settle at
// the level.
pub fn add_at(id: Str, level: Int) -> TestClient {
  agent = add_agent(id, Kind { models: ["K1-XL"] })
  _ = settle_at(agent, level)
  agent
}

// A field of the printer's black cartridge, as JSON.
pub fn black(id: Str, field: Str) -> Text {
  staff().get("/printers/{id}").json_at("cartridges.0.{field}")
}

pub fn move_printer(id: Str, building: Str) -> Reply {
  staff().patch("/printers/{id}", json.object().put("building", building).finish())
}

// ## Check-ins

// These allow what the server doesn't, so that a test can send a malformed check-in.
pub data CartridgeBody { colorant: Text = "black", level: Int? = none, serial: Text? = none }

pub data CheckInBody {
  read_at: Moment,
  status: Text = "ready",
  pages: Int = 0,
  color_pages: Int? = none,
  cartridges: List<CartridgeBody>? = none,
}

CheckInBody is Json

// A check-in for a printer that only has black.
pub fn reading(
  at: Moment,
  level: Int?,
  pages: Int = 0,
  status: Str = "ready",
  serial: Text? = none,
) -> CheckInBody {
  CheckInBody { read_at: at, status, pages, cartridges: [CartridgeBody { level, serial }] }
}

// A check-in for a color printer, with the level of each of these colorants.
pub fn color_reading(
  at: Moment,
  levels: [(Text, Int)],
  pages: Int = 0,
  color_pages: Int = 0,
) -> CheckInBody {
  cartridges = levels.map(((colorant, level)) => CartridgeBody { colorant, level })
  CheckInBody { read_at: at, pages, color_pages, cartridges }
}

pub fn send(agent: TestClient, body: CheckInBody) -> Reply {
  agent.post("/agent/check-in", json.encode(body))
}

// Lets a second pass first, so that the reading is later than the last one.
pub fn check_in(agent: TestClient, level: Int, pages: Int = 0, status: Str = "ready") -> Reply {
  move_clock(1s)
  reply = send(agent, reading(now(), level, pages, status))
  expect reply.status() == 200
  reply
}

// Reports the level twice, so that it's believed.
pub fn settle_at(agent: TestClient, level: Int, pages: Int = 0) -> Reply {
  _ = check_in(agent, level, pages)
  check_in(agent, level, pages)
}

// Sends the levels in readings that are 15 minutes apart, the last of them dated `until`.
pub fn send_levels(
  agent: TestClient,
  levels: [Int],
  until: Moment,
  pages: Int = 0,
  serial: Text? = none,
) {
  for i, level in levels {
    body = reading(until - 15m * (levels.size - 1 - i), level, pages, serial: serial)
    expect send(agent, body).json_at("is_recorded") == "true"
  }
}

// Reads the level at 1000 pages two days before `until`, and again then with so many more.
pub fn send_days_apart(agent: TestClient, level: Int, printed: Int, until: Moment) {
  send_levels(agent, [level], until - 48h, pages: 1000)
  send_levels(agent, [level], until, pages: 1000 + printed)
}

// Lets a minute pass, and checks in with a serial number. It may be refused.
pub fn send_serial(agent: TestClient, serial: Str, level: Int, pages: Int = 0) -> Reply {
  move_clock(1m)
  send(agent, reading(now(), level, pages, serial: serial))
}

// ## Lists

// The first page of one of a building's lists, such as "printers".
pub fn listed(what: Str, building: Str = "north", query: Str = "") -> Reply {
  staff().get("/buildings/{building}/{what}?{query}")
}

// Every item of such a list.
pub fn all_listed<T: Json + Owned>(what: Str, building: Str = "north", query: Str = "") -> List<T> {
  page = listed(what, building, "limit=200&{query}")
  expect page.json_at("next") == "null"
  json.decode<List<T>>(page.json_at("items")) catch e { panic("{e}") }
}

// One field of each item on a page.
pub fn column(page: Reply, field: Str) -> List<Text> {
  List.filled_by(page.int_at("items.size"), i => page.text_at("items.{i}.{field}"))
}

// ## Changes

pub fn history(building: Str = "north") -> Reply { listed("replacements", building) }
pub fn change_count(building: Str = "north") -> Int { history(building).int_at("items.size") }
pub fn early_discards() -> Reply { listed("replacements", query: "early=true") }

data ChangeBody is Json { colorant: Text, is_from_cupboard: Bool? }

// Staff record a change. `is_from_cupboard` is left out unless it's given.
pub fn record_change(id: Str, colorant: Str = "black", is_from_cupboard: Bool? = none) -> Reply {
  body = json.encode(ChangeBody { colorant, is_from_cupboard })
  staff().post("/printers/{id}/replacements", body)
}

// ## Spares, orders and reserves

// Puts one spare in a cupboard, and returns its id.
pub fn add_spare(model: Str = "K1", building: Str = "north") -> Text {
  body = json.object().put("model", model).finish()
  staff().post("/buildings/{building}/spares", body).text_at("items.0.id")
}

pub fn spares() -> Reply { listed("spares") }
pub fn spare_count() -> Int { spares().int_at("items.size") }

pub fn orders(status: Str = "") -> Reply { listed("orders", query: "status={status}") }
pub fn order_count(status: Str = "") -> Int { orders(status).int_at("items.size") }

// Takes a step, such as "place", with the order that a printer awaits.
pub fn move_order(printer: Str, step: Str) -> Reply {
  id = staff().get("/printers/{printer}").text_at("cartridges.0.order")
  staff().post("/orders/{id}/{step}", "")
}

// The ids of the orders with this status, oldest first.
pub fn order_ids(status: Str) -> List<Text> { column(orders(status), "id").reversed() }

pub fn set_reserve(count: Int, model: Str = "K1-XL", building: Str = "north") -> Reply {
  staff().put("/buildings/{building}/reserves/{model}", json.object().put("count", count).finish())
}

data Stock is Json { model: Text, reserve: Int, free: Int, promised: Int, coming: Int, to_buy: Int }

// Returns a model's reserve, free, promised, coming and to_buy.
pub fn stock_of(model: Str = "K1-XL") -> [Int; 5] {
  rows = all_listed<Stock>("stock")
  row = rows.first_where(row => row.model == model) else return [0; 5]
  [row.reserve, row.free, row.promised, row.coming, row.to_buy]
}

// ## Purchases

data LineBody is Json { model: Text, count: Int }

// Starts a body with a line for each model and count.
pub fn lines_of(counts: [(Text, Int)]) -> json.Writer {
  json.object().put("lines", counts.map(((model, count)) => LineBody { model, count }))
}

pub fn buy(
  reference: Str,
  counts: [(Text, Int)],
  building: Str = "north",
  expected_at: Moment? = none,
) -> Reply {
  var body = lines_of(counts).put("reference", reference)
  if expected_at is some(at) { body = body.put("expected_at", at) }
  staff().post("/buildings/{building}/purchases", body.finish())
}

pub fn receive(purchase: Str, note: Str, counts: [(Text, Int)]) -> Reply {
  staff().post("/purchases/{purchase}/deliveries", lines_of(counts).put("note", note).finish())
}

pub fn cancel_purchase(id: Str) -> Reply { staff().post("/purchases/{id}/cancel", "") }

pub fn move_purchase(id: Str, expected_at: Moment) -> Reply {
  staff().patch("/purchases/{id}", json.object().put("expected_at", expected_at).finish())
}
