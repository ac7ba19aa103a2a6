import tasks
import server/scenarios { day, move_clock }
import ./office {
  Kind, add_agent, add_spare, black, buy, check_in, column, move_order, now, order_count, order_ids,
  orders, reading, restart, send, send_levels, settle_at, spare_count, staff, with_k_and_xl,
  with_office,
}

with scenarios

test "low readings make one order, from its draft to its delivery" {
  with_office(() => {
    agent = add_agent("p1")
    for level in [10, 10, 5, 30, 30, 5, 100, 0, 0] { _ = check_in(agent, level) }
    expect order_count() == 1 and orders("draft").text_at("items.0.model") == "K1"

    expect move_order("p1", "place").text_at("status") == "placed"
    restart()
    move_clock(day * 30)
    _ = settle_at(agent, 0)
    expect order_count() == 1

    id = move_order("p1", "deliver").text_at("id")
    _ = settle_at(agent, 0)
    expect black("p1", "spare") == json.quote(id) and black("p1", "order") == "null"
    expect order_count() == 1 and order_count("delivered") == 1

    _ = (settle_at(agent, 100), settle_at(agent, 10))
    expect order_count() == 2 and order_count("draft") == 1
  })
}

test "low readings that arrive together make one order" {
  with_office(() => {
    (agent, at) = (add_agent("p1"), now())
    _ = simulate(only: [], () => {
      tasks.map_index(3, i => send(agent, reading(at + 1s * i, 5)))
    })

    expect order_count() == 1
  })
}

test "whatever fails, a retried reading makes one order" {
  with_office(() => {
    (agent, low) = (add_agent("p1"), reading(now(), 5))
    _ = simulate(() => send(agent, low))
    expect send(agent, low).status() == 200
    expect order_count() == 1
  })
}

test "whatever fails, a delivery that's confirmed several times brings one cartridge" {
  with_office(() => {
    _ = check_in(add_agent("p1"), 5)
    path = "/orders/{move_order("p1", "place").text_at("id")}/deliver"
    replies = simulate(() => tasks.map_index(2, _ => staff().post(path, "")))
    last = staff().post(path, "")
    expect (replies + [last]).count(reply => reply.end is :status(200)) <= 1
    expect spare_count() == 1 and order_count() == 1
  })
}

test "a delivery that's confirmed again after its cartridge was fitted brings no other" {
  with_office(() => {
    agent = add_agent("p1")
    _ = settle_at(agent, 5)
    id = move_order("p1", "deliver").text_at("id")
    _ = settle_at(agent, 100)
    expect staff().post("/orders/{id}/deliver", "").status() == 409
    expect spare_count() == 0
  })
}

test "a draft is withdrawn when a spare turns up, and can't then be placed" {
  with_office(() => {
    _ = check_in(add_agent("p1"), 5)
    id = orders().text_at("items.0.id")
    _ = add_spare()
    expect order_count("withdrawn") == 1 and order_count() == 1
    expect staff().post("/orders/{id}/{each("place", "deliver", "cancel")}", "").status() == 409
  })
}

test "a canceled order is drafted again while the printer still waits" {
  with_office(() => {
    _ = check_in(add_agent("p1"), 5)
    expect move_order("p1", "cancel").status() == 409
    _ = move_order("p1", "place")
    expect move_order("p1", "cancel").status() == 200
    expect orders().text_at("items.0.status") == "draft"
    expect order_count("canceled") == 1 and order_count() == 2
  })
}

// ## Which order a printer awaits

test "a placed order that's no longer awaited serves the next printer" {
  with_office(() => {
    _ = check_in(add_agent("p1"), 5)
    id = json.quote(move_order("p1", "place").text_at("id"))
    _ = add_spare()
    expect orders("placed").json_at("items.0.awaited_by") == "null"

    _ = check_in(add_agent("p2"), 5)
    expect black("p2", "order") == id and order_count() == 1
  })
}

test "a delivery goes to the most urgent printer, whose own order takes its place" {
  with_office(() => {
    _ = (check_in(add_agent("p1"), 9), check_in(add_agent("p2"), 0))
    later = json.quote(move_order("p2", "place").text_at("id"))
    sooner = json.quote(move_order("p1", "deliver").text_at("id"))
    expect black("p2", "spare") == sooner and black("p1", "order") == later
    expect order_count() == 2
  })
}

test "a retired printer's placed order replaces another's draft" {
  with_office(() => {
    _ = (check_in(add_agent("p1"), 5), check_in(add_agent("p2"), 5))
    id = json.quote(move_order("p1", "place").text_at("id"))
    _ = staff().delete("/printers/p1")
    expect black("p2", "order") == id and order_count("draft") == 0
  })
}

test "a printer awaits the order that was drafted first, whichever of its models that's for" {
  (bought, awaited, mode): (List<Text>, Text, Text) =
    each((["XL", "K"], "XL", "normal"), (["K", "XL"], "K", "economy"))
  with_k_and_xl(() => {
    for model in bought {
      _ = buy(model, [(model, 1)], expected_at: now() + if model == "XL" { day } else { day * 30 })
    }

    (agent, today) = (add_agent("p", Kind { models: ["K", "XL"] }), now())
    _ = send(agent, reading(today - day * 2, 10, 1000))
    told = send(agent, reading(today, 10, 1060))
    expect black("p", "days_left") == "8" and told.text_at("instruction.mode") == mode
    expect orders().text_at("items.1.model") == awaited
    expect orders().json_at("items.1.id") == black("p", "order")
  })
}

test "of the orders that one purchase adds, a printer awaits that of the first line" {
  (first, second): (Text, Text) = each(("XL", "K"), ("K", "XL"))
  with_k_and_xl(() => {
    _ = buy("PO", [(first, 1), (second, 1)])
    send_levels(add_agent("p", Kind { models: ["K", "XL"] }), [5, 5], until: now(), pages: 1000)
    expect column(orders(), "model") == [second, first]
    expect black("p", "order") == orders().json_at("items.1.id")
  })
}

const blacks: List<Text> = ["K1", "K1-XL", "K2"]

test "printers that become low take the placed orders that fit them, oldest first" {
  bought = [each(0..3), each(0..3), each(0..3)]
  models: List<Text> = each(["K1", "K1-XL"], ["K2", "K1-XL", "K1"])
  with_office(() => {
    for n, i in bought { _ = buy("PO {n}", [(blacks[i], 1)]) }
    for n, id in order_ids("placed") {
      if not models.has(blacks[bought[n]]) { continue }
      _ = settle_at(add_agent("p{n}", Kind { models }), 5)
      expect black("p{n}", "order") == json.quote(id)
    }
  })
}
