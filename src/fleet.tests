import tasks
import server/scenarios { TestClient, day, move_clock }
import ./office {
  Kind, add_agent, add_printer, add_spare, black, change_count, check_in, column, history, listed,
  move_order, move_printer, now, order_count, orders, reading, record_change, restart, send,
  send_serial, settle_at, staff, stock_of, with_office,
}

with scenarios

test "a printer's models are sorted into a slot for each colorant" {
  with_office(() => {
    expect add_printer("p1", Kind { models: ["Y", "K1", "M", "C", "K1-XL"] }).status() == 201
    shown = staff().get("/printers/p1")
    expect shown.json_at("has_color") == "true" and shown.int_at("cartridges.size") == 4
    expect shown.json_at("cartridges.0.models") == `["K1","K1-XL"]`
    expect shown.text_at("cartridges.3.colorant") == "yellow"
    expect not shown.body.contains("token")
  })
}

test "a printer that couldn't exist is refused" {
  with_office(() => {
    for kind in [
      Kind { building: "west" },
      Kind { models: ["K9"] },
      Kind { models: ["C"] },
      Kind { models: ["K1", "C"] },
      Kind { papers: [] },
      Kind { papers: ["papyrus"] },
    ] {
      expect add_printer("p1", kind).status() == 400
    }

    expect add_printer("p1").status() == 201
    expect add_printer("p1").status() == 409
  })
}

test "a printer is listed in its own building, until it's retired" {
  with_office(() => {
    _ = add_printer("p1")
    _ = add_printer("p2", Kind { building: "south" })
    expect staff().patch("/printers/p1", `{"papers":["a4","a3"]}`).status() == 200

    page = listed("printers")
    expect page.int_at("items.size") == 1 and page.int_at("items.0.floor") == 1
    expect page.json_at("items.0.papers") == `["a4","a3"]`

    expect staff().delete("/printers/p1").status() == 204
    expect staff().get("/printers/p1").status() == 404
    expect staff().get("/buildings/north/printers").int_at("items.size") == 0
    expect staff().get("/buildings/west/printers").status() == 404
  })
}

// ## Moves

// North has `lead_days` 5 and south has 20. The scene gets the agents of p and q, which are on
// floor 2 of north, and only take a model that's rated for 3000 pages.
fn with_p_and_q(scene: fn(TestClient, TestClient)) {
  with_office(() => {
    expect staff().put("/buildings/south", `{"lead_days":20}`).status() == 200
    kind = Kind { floor: 2, models: ["K1-XL"] }
    scene(add_agent("p", kind), add_agent("q", kind))
  })
}

fn printers_in(building: Str) -> List<Text> { column(listed("printers", building), "id") }

// All that staff are shown of both buildings.
fn everything() -> List<Text> {
  ["north", "south"].flat_map(building => {
    ["printers", "spares", "orders", "replacements"].map(what => copy listed(what, building).body)
  })
}

test "a moved printer keeps its forecast and its token, and the new lead days count at its next check-in" {
  with_p_and_q((p, _) => {
    at = now()
    _ = send(p, reading(at - day * 2, 80, pages: 1000))
    _ = send(p, reading(at, 80, pages: 1240))

    moved = move_printer("p", "south")
    expect moved.status() == 200 and moved.text_at("building") == "south"
    expect moved.int_at("floor") == 2 and moved.int_at("pages_printed") == 240
    expect moved.int_at("cartridges.0.percent_left") == 72
    expect moved.int_at("cartridges.0.days_left") == 18
    expect moved.json_at("cartridges.0.is_low") == "false"
    expect printers_in("north") == ["q"] and printers_in("south") == ["p"]

    restart()
    expect printers_in("north") == ["q"] and printers_in("south") == ["p"]
    expect staff().get("/printers/p").body == moved.body

    move_clock(1m)
    expect check_in(p, 80, pages: 1240).json_at("is_recorded") == "true"
    expect black("p", "is_low") == "true" and black("p", "days_left") == "18"
    drafted = listed("orders", "south")
    expect drafted.int_at("items.size") == 1 and drafted.text_at("items.0.status") == "draft"
    expect black("p", "order") == drafted.json_at("items.0.id")
    expect order_count() == 0
  })
}

test "a moved printer's neighbors are those in its new building" {
  with_p_and_q((p, q) => {
    _ = (check_in(q, 90), check_in(p, 90, status: "down"))
    to_q = `{"mode":"redirect","reason":"down","redirect_to":"q"}`
    expect p.get("/agent/instruction").body == to_q
    _ = move_printer("q", "south")
    expect p.get("/agent/instruction").body
      == `{"mode":"normal","reason":"down","redirect_to":null}`
    _ = move_printer("p", "south")
    expect p.get("/agent/instruction").body == to_q
  })
}

test "a change stays in the history of the building where it was recorded" {
  with_p_and_q((p, _) => {
    for serial in ["A", "A", "B", "B"] { _ = send_serial(p, serial, 90) }
    first = history("north")
    expect first.int_at("items.size") == 1

    _ = move_printer("p", "south")
    again = record_change("p")
    expect again.status() == 409 and again.text_at("error") == "already_replaced"
    expect change_count("south") == 0

    for serial in ["B", "C", "C"] { _ = send_serial(p, serial, 90) }
    second = history("south")
    expect history("north").body == first.body and second.int_at("items.size") == 1
    expect second.text_at("items.0.at") != first.text_at("items.0.at")
  })
}

test "a move may give a new floor and papers, and one that's refused changes nothing" {
  with_p_and_q((p, _) => {
    _ = (add_spare("K1-XL"), settle_at(p, 5))
    before = everything()
    for body in [
      `{"building":"nowhere","floor":7}`,
      `{"building":"","floor":7}`,
      `{"building":null,"floor":7}`,
      `{"building":"south","floor":1001}`,
      `{"building":"south","papers":[]}`,
    ] {
      expect staff().patch("/printers/p", body).status() == 400
    }

    expect p.patch("/printers/p", `{"building":"south"}`).status() == 403
    expect move_printer("unknown", "south").status() == 404
    expect everything() == before

    moved = staff().patch("/printers/p", `{"building":"south","floor":7,"papers":["a3"]}`)
    expect moved.text_at("building") == "south" and moved.int_at("floor") == 7
    expect moved.json_at("papers") == `["a3"]`
  })
}

test "a low printer leaves its spare to the next one, and is served in its new building" {
  with_p_and_q((p, q) => {
    spare = add_spare("K1-XL")
    _ = (settle_at(p, 5), settle_at(q, 8))
    moved = move_printer("p", "south")
    expect office.spares().text_at("items.0.id") == spare and stock_of() == [0, 0, 1, 0, 0]
    expect office.spares().text_at("items.0.promised_to.printer") == "q"
    expect moved.json_at("cartridges.0.spare") == "null"
    expect moved.text_at("cartridges.0.order") == listed("orders", "south").text_at("items.0.id")
    expect moved.text_at("instruction.mode") == "economy"

    // It's the more urgent, but it doesn't get the spare back.
    expect move_printer("p", "north").json_at("cartridges.0.spare") == "null"
    expect stock_of() == [0, 0, 1, 0, 1]
    expect listed("orders", "south").text_at("items.0.status") == "withdrawn"
  })
}

test "a low printer leaves its placed order to the old reserve, and draws on the new one" {
  with_p_and_q((p, _) => {
    _ = (settle_at(p, 5), move_order("p", "place"), office.set_reserve(1))
    spare = add_spare("K1-XL", "south")
    expect office.set_reserve(1, building: "south").int_at("to_buy") == 0
    expect stock_of() == [1, 0, 0, 1, 1]

    moved = move_printer("p", "south")
    expect moved.text_at("cartridges.0.spare") == spare
    expect moved.json_at("cartridges.0.order") == "null"
    expect stock_of() == [1, 0, 0, 1, 0]
      and orders("placed").json_at("items.0.awaited_by") == "null"
    expect listed("stock", "south").int_at("items.0.to_buy") == 1
  })
}

test "naming a printer's own building is no move, so it keeps its spare or its order" {
  with_p_and_q((p, q) => {
    _ = (add_spare("K1-XL"), settle_at(p, 8), settle_at(q, 5))
    before = everything()
    for id in ["p", "q"] { expect move_printer(id, "north").status() == 200 }
    expect everything() == before
  })
}

test "a move that's retried under its key gets the first answer, and isn't made again" {
  with_p_and_q((_, _) => {
    mover = staff().with_header("idempotency-key", "one")
    first = mover.patch("/printers/p", `{"building":"south"}`)
    expect first.status() == 200 and move_printer("p", "north").status() == 200
    expect mover.patch("/printers/p", `{"building":"south"}`).body == first.body
    expect printers_in("north") == ["p", "q"]
  })
}

test "of two printers that are moved at once to a building's last place, one gets it" {
  set_time_limit(5m)
  with_p_and_q((p, q) => {
    _ = (settle_at(p, 5), settle_at(q, 5))
    for i in 0..999 {
      expect add_printer("s{i}", Kind { building: "south" }).status() == 201
    }

    ids: List<Text> = ["p", "q"]
    before = ids.map(id => copy staff().get("/printers/{id}").body)

    replies = tasks.map_index(2, i => move_printer(ids[i], "south"))
    expect replies.map(reply => reply.status()).sorted() == [200, 409]
    (moved, left) = if replies[0].status() == 200 { (0, 1) } else { (1, 0) }
    expect replies[left].text_at("error") == "building_full"
    expect printers_in("north") == [copy ids[left]]
    expect staff().patch("/printers/{ids[left]}", `{"building":"south","floor":3}`).status() == 409
    expect staff().get("/printers/{ids[left]}").body == before[left]
    expect add_printer("extra", Kind { building: "south" }).text_at("error") == "building_full"

    stayed = staff().patch("/printers/{ids[moved]}", `{"building":"south","floor":3}`)
    expect stayed.status() == 200 and stayed.int_at("floor") == 3

    // Its place is free again once it has left.
    expect move_printer(ids[moved], "north").status() == 200
    expect move_printer(ids[left], "south").status() == 200
  })
}

test "a change that's seen during a move is recorded once, in the building whose spare it takes" {
  with_p_and_q((p, _) => {
    _ = (add_spare("K1-XL"), add_spare("K1-XL", "south"), settle_at(p, 5), check_in(p, 100))
    _ = simulate(only: [], () => {
      tasks.map_index(2, i => if i == 0 { move_printer("p", "south") } else { check_in(p, 100) })
    })

    expect black("p", "percent_left") == "100" and black("p", "spare") == "null"
    changes = ["north", "south"].map(it => change_count(it))
    expect changes.sum() == 1
    for i, building in ["north", "south"] {
      expect listed("spares", building).int_at("items.size") == 1 - changes[i]
    }
  })
}

test "whatever fails, a move that's sent several times is made once, and whole" {
  with_p_and_q((p, _) => {
    _ = (add_spare("K1-XL"), settle_at(p, 5))
    _ = simulate(() => tasks.map_index(2, _ => move_printer("p", "south")))
    if printers_in("south").is_empty() {
      expect printers_in("north") == ["p", "q"] and stock_of() == [0, 0, 1, 0, 0]
      expect listed("orders", "south").int_at("items.size") == 0
    } else {
      expect printers_in("north") == ["q"] and stock_of() == [0, 1, 0, 0, 0]
      expect listed("orders", "south").int_at("items.size") == 1
    }
  })
}
