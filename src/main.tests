// Tests of the whole service.
import json { Json }
import random
import server/access_test { Customer }
import server/request_search
import server/scenarios { TestClient, as_user, day, move_clock }
import ./office { add_agent, now, reading, settle_at, staff, with_office }

// A printer as it really is. Its cartridges give 1300 pages, though they're rated for 1000.
data Machine {
  id: Text,
  agent: TestClient,
  pages_per_shift: Int,
  toner: Int = 1300,
  counter: Int = 40_000,
  changes: Int = 0,
  shifts_since_stray: Int = 0,
}

// The gauge moves in steps of ten, and now and then shows anything at all.
fn Machine.gauge(edit self, edit rng: random.Rng) -> Int {
  @shifts_since_stray += 1
  if @shifts_since_stray > 2 and rng.below(8) == 0 {
    @shifts_since_stray = 0
    return rng.below(11) * 10
  }

  @toner.ceil_div(130) * 10
}

fn Machine.work_shift(edit self, edit rng: random.Rng) {
  printed = @pages_per_shift / 2 + rng.below(@pages_per_shift)
  @toner -= printed
  expect @toner > 0
  @counter = if rng.below(60) == 0 { 0 } else { @counter + printed }
  level = @gauge(edit rng)
  _ = office.check_in(@agent, level, @counter)

  // Someone fits the spare that's waiting once the print starts to fade.
  if @toner < 130 and office.black(@id, "spare") != "null" {
    @toner = 1300
    @changes += 1
  }
}

data Awaited is Json { id: Text, expected_at: Moment? }

fn orders_with(status: Str) -> List<Awaited> {
  json.decode<List<Awaited>>(office.orders(status).json_at("items")) catch e { panic("{e}") }
}

fn do_the_ordering() {
  for order in orders_with("draft") { _ = staff().post("/orders/{order.id}/place", "") }
  for order in orders_with("placed") {
    if order.expected_at is some(at) and at <= now() {
      _ = staff().post("/orders/{order.id}/deliver", "")
    }
  }
}

test "over three months of bad readings, no printer runs dry and nothing extra is bought"
    with scenarios {
  set_time_limit(5m)
  var rng = random.new(each(1, 2, 3))
  with_office(() => {
    var machines = [5, 10, 20].map(pace => {
      Machine { id: "p{pace}", agent: add_agent("p{pace}"), pages_per_shift: pace }
    })

    for _ in 0..90 {
      for _ in 0..4 {
        move_clock(day / 4)
        for edit machine in machines { machine.work_shift(edit rng) }
      }

      do_the_ordering()
    }

    for machine in machines {
      _ = settle_at(machine.agent, machine.toner.ceil_div(130) * 10, machine.counter)
    }

    changes = machines.sum(machine => machine.changes)
    expect changes >= 8
    expect staff().get("/buildings/north/replacements").int_at("items.size") == changes
    expect staff().get("/buildings/north/replacements?early=true").int_at("items.size") == 0
    expect orders_with("delivered").size + orders_with("placed").size <= changes + machines.size
  })
}

// So that each route is tried with every colorant.
fn add_color_printer(building: Str) {
  office.add_models()
  id = "{building}-color"
  agent = add_agent(id, office.Kind { building, models: ["K1", "C", "M", "Y"] })
  for colorant in ["cyan", "magenta", "yellow"] {
    move_clock(1s)
    body =
      reading(now(), 50).replace("black", colorant).replace(`"pages"`, `"color_pages":0,"pages"`)
    expect agent.post("/agent/check-in", body).status() == 200
    _ = staff()
      .post("/printers/{id}/replacements", json.object().put("colorant", colorant).finish())
  }
}

// The access test's customers are printers, which may know nothing of each other.
fn set_up_printer(name: Str) -> Customer {
  office.add_building(name)
  agent = add_agent(name, office.Kind { building: name })
  _ = settle_at(agent, 5)
  _ = office.move_order(name, "place")
  _ = office.move_order(name, "cancel")
  _ = office.move_order(name, "deliver")
  _ = (settle_at(agent, 100), settle_at(agent, 5))
  _ = office.add_spare("K2", name)
  add_color_printer(name)
  Customer {
    people: [agent],
    staff: [staff()],
    staff_only: ["/buildings/*", "/models/*", "/printers/*", "/spares/*", "/orders/*"],
  }
}

test "an agent can use none of the staff's routes, and can't reach another printer" with scenarios {
  set_time_limit(5m)
  access_test.run(with_office, set_up_printer)
}

test "no sequence of requests breaks a rule" (seed: request_search.Seed) with scenarios {
  request_search.run(with_office, seed, set_up_printer)
}
