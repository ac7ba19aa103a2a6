// Tests of the whole service.
import server/access_test { Customer }
import server/request_search
import server/scenarios { move_clock }
import ./office {
  add_agent, color_reading, now, record_change, send, settle_at, staff, with_office,
}

// So that each route is tried with every colorant.
fn add_color_printer(building: Str) {
  office.add_models()
  id = "{building}-color"
  agent = add_agent(id, office.Kind { building, models: ["K1", "C", "M", "Y"] })
  for colorant in ["cyan", "magenta", "yellow"] {
    move_clock(1s)
    expect send(agent, color_reading(now(), [(colorant, 50)])).status() == 200
    _ = record_change(id, colorant)
  }
}

// The access test's customers are printers, which may know nothing of each other.
fn set_up_printer(name: Str) -> Customer {
  office.save_building(name)
  agent = add_agent(name, office.Kind { building: name })
  _ = settle_at(agent, 5)
  _ = office.move_order(name, "place")
  _ = office.move_order(name, "cancel")
  _ = office.move_order(name, "deliver")
  _ = (settle_at(agent, 100), settle_at(agent, 5))
  _ = office.add_spare("K2", name)
  add_color_printer(name)
  _ = office.set_reserve(2, "K1", name)
  purchase = office.buy(name, [("K1", 2), ("K2", 2)], name).text_at("id")
  _ = office.receive(purchase, name, [("K1", 1), ("K2", 1)])
  _ = office.move_purchase(purchase, now())
  _ = office.cancel_purchase(office.buy("{name} again", [("K1", 1)], name).text_at("id"))
  _ = office.set_reserve(4, "K1", name)
  drafts = staff().get("/buildings/{name}/orders?status=draft")
  for (i, step) in [(0, "place"), (0, "cancel"), (1, "deliver")] {
    _ = staff().post("/orders/{drafts.text_at("items.{i}.id")}/{step}", "")
  }

  Customer {
    people: [agent],
    staff: [staff()],
    staff_only: [
      "/buildings/*", "/models/*", "/printers/*", "/spares/*", "/orders/*", "/purchases/*",
    ],
  }
}

test "an agent can use none of the staff's routes, and can't reach another printer" with scenarios {
  set_time_limit(5m)
  access_test.run(with_office, set_up_printer)
}

test "no sequence of requests breaks a rule" (seed: request_search.Seed) with scenarios {
  request_search.run(with_office, seed, set_up_printer)
}
