// Tests of the whole service.
import time
import server/access_test { Customer }
import server/request_search
import server/scenarios { as_user, move_clock }
import ./office {
  add_agent, color_reading, now, record_change, send, settle_at, staff, with_office,
}

// So that each route is tried with every colorant.
fn add_color_printer(building: Str) {
  office.add_models()
  id = "{building}-color"
  agent = add_agent(id, office.Kind { building, models: ["K1", "C", "M", "Y"] })
  for colorant in ["cyan", "magenta", "yellow"] {
    move_clock(1s)
    expect send(agent, color_reading(now(), [(colorant, 50)])).status() == 200
    _ = record_change(id, colorant)
  }
}

// The access test's customers are printers, which may know nothing of each other.
fn set_up_printer(name: Str) -> Customer {
  office.add_building(name)
  agent = add_agent(name, office.Kind { building: name })
  _ = settle_at(agent, 5)
  _ = office.move_order(name, "place")
  _ = office.move_order(name, "cancel")
  _ = office.move_order(name, "deliver")
  _ = (settle_at(agent, 100), settle_at(agent, 5))
  _ = office.add_spare("K2", name)
  add_color_printer(name)
  _ = office.set_reserve(2, "K1", name)
  purchase = office.buy(name, [("K1", 2), ("K2", 2)], name).text_at("id")
  _ = office.receive(purchase, name, [("K1", 1), ("K2", 1)])
  _ = office.move_purchase(purchase, now())
  _ = office.cancel_purchase(office.buy("{name} again", [("K1", 1)], name).text_at("id"))
  _ = office.set_reserve(4, "K1", name)
  drafts = staff().get("/buildings/{name}/orders?status=draft")
  for (i, step) in [(0, "place"), (0, "cancel"), (1, "deliver")] {
    _ = staff().post("/orders/{drafts.text_at("items.{i}.id")}/{step}", "")
  }

  Customer {
    people: [agent],
    staff: [staff()],
    staff_only: [
      "/buildings/*", "/models/*", "/printers/*", "/spares/*", "/orders/*", "/purchases/*",
    ],
  }
}

test "an agent can use none of the staff's routes, and can't reach another printer" with scenarios {
  set_time_limit(5m)
  access_test.run(with_office, set_up_printer)
}

test "no sequence of requests breaks a rule" (seed: request_search.Seed) with scenarios {
  request_search.run(with_office, seed, set_up_printer)
}

fn with_data(saved: [(Str, [u8])], scene: fn()) {
  paths = saved.map(((name, _)) => "data/{name}")
  var files = List<(Str, [u8])>()
  for i, (_, bytes) in saved { files.push((paths[i], bytes)) }
  office.with_files(files, scene)
}

// The last build without reserves or purchases wrote this. The building "hq" has three low printers
// that take K, whose orders are a delivered one, a placed one and a draft.
const old_data: [(Str, [u8])] = embed "../test/old_data/"

test "data from before reserves and purchases opens with none, and can be given them"
    with scenarios {
  with_data(old_data, () => {
    expect staff().get("/buildings/hq/stock").json_at("items")
      == `[{"model":"K","reserve":0,"free":0,"promised":1,"coming":1,"to_buy":1}]`
    expect staff().get("/buildings/hq/purchases").json_at("items") == "[]"
    for i in 0..3 {
      expect staff().get("/buildings/hq/orders").json_at("items.{i}.purchase") == "null"
    }

    expect office.set_reserve(1, "K", "hq").int_at("to_buy") == 2
    expect office.buy("PO", [("K", 2)], "hq").status() == 201
    expect staff().get("/buildings/hq/stock").int_at("items.0.coming") == 3
  })
}

// The last build that didn't save how or when a change was recorded wrote this. Each printer takes
// K, which is rated for 3000 pages. "by-hand" and "by-gauge" have just been changed, and their
// counters last read 10,000. "was-off" was off for 60 days, and printed 2470 pages in the 13 since.
const data_before_silences: [(Str, [u8])] = embed "../test/data_before_silences/"

test "data from before silences were allowed for opens, and follows today's rules" with scenarios {
  with_data(data_before_silences, () => {
    expect office.black("was-off", "pages_per_day") == "176"

    saved_at = time.parse(staff().get("/printers/by-gauge").text_at("read_at"))
      else panic("it has been read")
    move_clock(saved_at + 1h - now())
    for (id, pages_left) in [("by-hand", "2850"), ("by-gauge", "2550")] {
      expect record_change(id).status() == 409
      agent = as_user(id).with_login(staff().post("/printers/{id}/token", ""))
      for pages in [10_300, 10_450] { _ = office.check_in(agent, 100, pages) }
      expect office.black(id, "pages_left") == pages_left
    }
  })
}
