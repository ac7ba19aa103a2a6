import tasks
import server/scenarios { day, move_clock }
import ./office {
  Kind, add_agent, add_at, add_spare, black, check_in, column, history, move_order, now,
  order_count, orders, record_change, send_days_apart, send_levels, settle_at, spare_count, spares,
  staff, with_k_and_xl, with_office,
}

with scenarios

test "a spare is promised when a cartridge gets low, and used up when it's changed" {
  with_office(() => {
    agent = add_agent("p1")
    spare = add_spare("K1-XL")
    _ = settle_at(agent, 11)
    expect black("p1", "spare") == "null"

    _ = settle_at(agent, 10)
    expect black("p1", "spare") == json.quote(spare)
    expect spares().json_at("items.0.promised_to") == `{"printer":"p1","colorant":"black"}`

    _ = settle_at(agent, 100)
    expect spare_count() == 0
    expect black("p1", "is_low") == "false" and black("p1", "pages_left") == "3000"
  })
}

test "a spare that doesn't fit, or is in another building, isn't promised" {
  with_office(() => {
    _ = settle_at(add_agent("p1"), 5)
    _ = (add_spare("K2"), add_spare("C"), add_spare("K1", building: "south"))
    expect black("p1", "spare") == "null"
  })
}

test "when several printers get low at once, only one gets the last spare" {
  with_office(() => {
    agents = [add_agent("p0"), add_agent("p1"), add_agent("p2")]
    _ = add_spare()
    _ = simulate(only: [], () => tasks.map_index(3, i => check_in(agents[i], 5)))
    expect ["p0", "p1", "p2"].count(id => black(id, "spare") != "null") == 1
  })
}

test "a new spare goes to the printer with the fewest days left, and stays with it" {
  with_office(() => {
    (slow, busy) = (add_agent("a-slow"), add_agent("b-busy"))
    _ = (check_in(slow, 8), check_in(busy, 60))
    move_clock(day)
    _ = (check_in(slow, 8, pages: 5), check_in(busy, 60, pages: 200))
    spare = json.quote(add_spare())
    expect black("b-busy", "spare") == spare and black("a-slow", "spare") == "null"

    _ = settle_at(slow, 0, pages: 80)
    expect black("b-busy", "spare") == spare and black("a-slow", "spare") == "null"
  })
}

test "a printer whose days left are unknown is served last, however empty it is" {
  with_k_and_xl(() => {
    (p, q) = (add_agent("p", Kind { models: ["K"] }), add_agent("q", Kind { models: ["K"] }))
    send_levels(p, [2, 2], until: now(), pages: 1000)
    send_days_apart(q, 10, printed: 20, until: now())
    expect black("p", "days_left") == "null" and black("q", "days_left") == "28"

    draft = black("p", "order")
    spare = json.quote(add_spare("K"))
    expect black("q", "spare") == spare and black("p", "spare") == "null"
    expect black("p", "order") == draft and orders("draft").json_at("items.0.id") == draft
  })
}

test "promises aren't swapped, even if the cupboard could then serve both printers" {
  with_k_and_xl(() => {
    (k, xl) = (add_spare("K"), add_spare("XL"))
    send_levels(add_agent("p", Kind { models: ["K", "XL"] }), [5, 5], until: now(), pages: 1000)
    send_levels(add_agent("q", Kind { models: ["K"] }), [5, 5], until: now(), pages: 1000)

    expect black("p", "spare") == json.quote(k)
    expect spares().text_at("items.1.id") == xl
      and spares().json_at("items.1.promised_to") == "null"
    expect column(orders("draft"), "model") == ["K"]
    expect black("q", "order") == orders("draft").json_at("items.0.id")
  })
}

test "a spare is passed on once its printer turns out not to need it, or is retired" {
  with_office(() => {
    first = add_agent("p1")
    spare = json.quote(add_spare())
    _ = (settle_at(first, 60), settle_at(first, 0))
    _ = (settle_at(add_agent("p2"), 5), settle_at(add_agent("p3"), 8))
    expect black("p1", "spare") == spare

    _ = settle_at(first, 60)
    expect black("p1", "spare") == "null" and black("p2", "spare") == spare
    _ = staff().delete("/printers/p2")
    expect black("p3", "spare") == spare
  })
}

test "a change that wasn't foreseen uses a free spare before another printer's" {
  with_office(() => {
    agent = add_agent("p1")
    _ = settle_at(add_agent("p2"), 5)
    promised = add_spare()
    _ = add_spare()
    for _ in 0..2 {
      _ = (settle_at(agent, 40, pages: 0), settle_at(agent, 100))
      expect spare_count() == 1 and spares().text_at("items.0.id") == promised
    }
  })
}

test "a promised spare that goes missing is made up for" {
  with_office(() => {
    _ = settle_at(add_agent("p1"), 5)
    (lost, other) = (add_spare(), add_spare())
    expect staff().delete("/spares/{lost}").status() == 204
    expect staff().delete("/spares/{lost}").status() == 404
    expect black("p1", "spare") == json.quote(other)
  })
}

test "spares need a known building and model" {
  with_office(() => {
    expect staff().post("/buildings/west/spares", `{"model":"K1"}`).status() == 404
    expect staff().post("/buildings/north/spares", `{"model":"K9"}`).status() == 400
    expect staff().post("/buildings/north/spares", `{"model":"K1","count":0}`).status() == 400
    expect staff().post("/buildings/north/spares", `{"model":"K1","count":3}`).status() == 201
    expect spare_count() == 3
  })
}

// ## A spare that was promised to another printer

fn spare_last_fitted() -> Text { history().json_at("items.0.spare") }

test "a change takes the least urgent printer's spare if none is free, and that gets an order" {
  with_office(() => {
    _ = (add_spare("K1-XL"), add_spare("K1-XL"), add_at("p", 5), add_at("q", 8))
    (kept, taken, agent) = (black("p", "spare"), black("q", "spare"), add_at("r", 30))
    if each(true, false) {
      _ = settle_at(agent, 100)
    } else {
      expect record_change("r", is_from_cupboard: true).status() == 201
    }

    expect spare_last_fitted() == taken and spare_count() == 1
    expect black("p", "spare") == kept and black("q", "spare") == "null"
    expect order_count() == 1
    expect black("q", "order") == orders("draft").json_at("items.0.id")
  })
}

test "a change that isn't from the cupboard takes nobody's spare" {
  with_office(() => {
    _ = (add_spare("K1-XL"), add_spare("K1-XL"), add_at("p", 5), add_at("q", 8), add_at("r", 30))
    expect record_change("r", is_from_cupboard: false).status() == 201
    expect black("p", "spare") != "null" and black("q", "spare") != "null"
    expect order_count() == 0
  })
}

test "a printer whose spare is taken awaits the order that its taker had placed" {
  with_office(() => {
    _ = (add_spare("K1-XL"), add_at("p", 5))
    agent = add_at("q", 5)
    placed = move_order("q", "place").json_at("id")
    _ = settle_at(agent, 100)
    expect spare_count() == 0
    expect black("p", "order") == placed and order_count() == 1

    _ = move_order("p", "deliver")
    expect spare_count() == 1 and black("p", "spare") == placed
  })
}

test "the spare that's taken is that of the printer with the most days left, whatever its level" {
  with_office(() => {
    (slow, busy) = (add_at("a-slow", 8), add_at("b-busy", 60))
    move_clock(day)
    _ = (check_in(slow, 8, pages: 5), check_in(busy, 60, pages: 600))
    _ = (add_spare("K1-XL"), add_spare("K1-XL"), add_at("r", 30))
    expect record_change("r", is_from_cupboard: true).status() == 201
    expect black("a-slow", "spare") == "null" and black("b-busy", "spare") != "null"
  })
}

test "a change takes no spare from another building" {
  with_office(() => {
    _ = settle_at(add_agent("far", Kind { building: "south" }), 5)
    _ = (add_spare("K1-XL", building: "south"), add_at("r", 30))
    expect record_change("r", is_from_cupboard: true).status() == 201
    expect spare_last_fitted() == "null" and black("far", "spare") != "null"
  })
}

test "when three printers are changed at once, each promised spare is taken once" {
  with_office(() => {
    _ = (add_spare("K1-XL"), add_spare("K1-XL"), add_at("p", 5), add_at("q", 8))
    agents = [add_at("r0", 30), add_at("r1", 30), add_at("r2", 30)]
    for agent in agents { _ = check_in(agent, 100) }
    _ = simulate(only: [], () => tasks.map_index(3, i => check_in(agents[i], 100)))
    expect spare_count() == 0 and spare_last_fitted() == "null"
    expect order_count("draft") == 2
  })
}
