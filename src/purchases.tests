import json
import tasks
import server/scenarios { Reply, day, move_clock }
import ./office {
  Kind, add_agent, add_at, black, buy, cancel_purchase, column, lines_of, listed, move_purchase,
  now, order_ids, orders, reading, receive, restart, send, set_reserve, settle_at, spare_count,
  staff, stock_of, with_office,
}

with scenarios

// Two black models, of which `add_at` gives a printer the first.
const k = "K1-XL"
const l = "K2"

fn references(query: Str = "") -> List<Text> {
  column(listed("purchases", query: query), "reference")
}

fn conflict(reply: Reply) -> Text {
  expect reply.status() == 409
  reply.text_at("error")
}

// Leaves "PO 1" with p's order, and "PO 2" with q's, the reserve's two and two more.
fn buy_for_two_printers() -> (Text, Text) {
  _ = (set_reserve(2), add_at("q", 8), add_at("p", 5))
  expect stock_of() == [2, 0, 0, 0, 4]
  first = buy("PO 1", [(k, 1)]).text_at("id")
  expect order_ids("placed").map(id => json.quote(id)) == [black("p", "order")]
  (first, buy("PO 2", [(k, 5)]).text_at("id"))
}

test "a purchase places the most urgent printer's draft first, and adds orders past the drafts" {
  with_office(() => {
    (first, second) = buy_for_two_printers()
    expect stock_of() == [2, 0, 0, 6, 0] and order_ids("").size == 6
    for i, id in [second, second, first, second, second, second] {
      expect orders().text_at("items.{i}.purchase") == id
    }

    expect conflict(buy("PO 1", [(k, 1)])) == "reference_taken"
    expect buy("PO 1", [(k, 1)], building: "south").status() == 201
    for reference in ["po 1", "PO 1 "] { expect buy(reference, [(l, 1)]).status() == 201 }
    expect stock_of() == [2, 0, 0, 6, 0]
  })
}

test "a purchase places the reserve's drafts oldest first, after a printer's" {
  with_office(() => {
    _ = (set_reserve(3), add_at("p", 5))
    drafts = order_ids("draft")
    _ = buy("PO", [(k, 2)])
    expect order_ids("placed") == [drafts[0], drafts[3]] and order_ids("") == drafts
    expect orders("draft").json_at("items.0.purchase") == "null"
  })
}

test "orders are only shared out after all of a purchase's lines" {
  with_office(() => {
    _ = (settle_at(add_agent("p"), 5), settle_at(add_agent("q"), 8))
    drafted = black("p", "order")
    _ = buy("PO", [(k, 1), ("K1", 1)])
    expect black("p", "order") == drafted and order_ids("draft") == []
    expect orders().text_at("items.0.model") == k
    expect orders().text_at("items.0.awaited_by.printer") == "q"
  })
}

test "a purchase is shown as it was made, and is overdue once its lead days have passed" {
  with_office(() => {
    began = now()
    made = buy("PO", [(l, 2), (k, 1)])
    path = "/purchases/{made.text_at("id")}"
    expect made.status() == 201 and staff().get(path).body == made.body
    expect made.json_at("lines")
      == `[{"model":"K2","ordered":2,"delivered":0,"canceled":0,"outstanding":2},`
        + `{"model":"K1-XL","ordered":1,"delivered":0,"canceled":0,"outstanding":1}]`
    expect orders().json_at("items.0.expected_at") == made.json_at("expected_at")

    move_clock(began + day * 5 - 1s - now())
    expect staff().get(path).json_at("is_overdue") == "false"
    move_clock(1m)
    expect staff().get(path).json_at("is_overdue") == "true"
    expect staff().get("/purchases/unknown").status() == 404
  })
}

test "a purchase counts its orders that are delivered or canceled alone" {
  with_office(() => {
    path = "/purchases/{buy("PO", [(k, 2)], expected_at: now() - day).text_at("id")}"
    ids = order_ids("placed")
    _ = staff().post("/orders/{ids[0]}/deliver", "")
    expect tally(staff().get(path)) == [2, 1, 0, 1] and references("open=true") == ["PO"]

    _ = staff().post("/orders/{ids[1]}/cancel", "")
    closed = staff().get(path)
    expect tally(closed) == [2, 1, 1, 0]
      and references("open=true") == []
      and references() == ["PO"]
    expect closed.json_at("is_open") == "false" and closed.json_at("is_overdue") == "false"
  })
}

// Returns the first line's ordered, delivered, canceled and outstanding.
fn tally(purchase: Reply) -> List<Int> {
  ["ordered", "delivered", "canceled", "outstanding"].map(
    field => purchase.int_at("lines.0.{field}")
  )
}

test "a building's purchases are listed newest first, in pages" {
  with_office(() => {
    for reference in ["b", "c", "a"] { _ = buy(reference, [(k, 1)]) }
    _ = buy("d", [(k, 1)], building: "south")
    expect references("limit=2") == ["a", "c"]
    expect references("from={staff().get("/buildings/north/purchases?limit=2").text_at("next")}")
      == ["b"]
    expect staff().get("/buildings/west/purchases").status() == 404
  })
}

const bad_lines: List<List<(Text, Int)>> = [
  [],
  [(k, 1), (k, 1)],
  [(k, 1), ("K9", 1)],
  [(k, 2), (l, 0)],
  [(k, 2), (l, -1)],
  [(k, 600), (l, 401)],
]

test "a malformed purchase gets 400, and doesn't use up its reference" {
  with_office(() => {
    longest = "é".repeat(64)
    for lines in bad_lines { expect buy(longest, lines).status() == 400 }
    for reference in ["", "a".repeat(65)] { expect buy(reference, [(k, 1)]).status() == 400 }
    for wait in [day * 365 + 1m, day * -365 - 1m] {
      expect buy(longest, [(k, 1)], expected_at: now() + wait).status() == 400
    }

    expect buy(longest, [(k, 1)], building: "west").status() == 404
    expect references() == [] and order_ids("") == []
    expect buy(longest, [(k, 600), (l, 400)], expected_at: now() + day * 365).status() == 201
  })
}

test "whatever fails, a purchase that's sent several times is made once, and whole" {
  with_office(() => {
    _ = set_reserve(1)
    _ = simulate(() => tasks.map_index(2, _ => buy("PO", [(k, 2), (l, 1)])))
    _ = buy("PO", [(k, 2), (l, 1)])
    expect references() == ["PO"]
      and stock_of() == [1, 0, 0, 2, 0]
      and stock_of(l) == [0, 0, 0, 1, 0]
  })
}

// ## Deliveries

test "a purchase is delivered in parts, oldest first, and a note counts once" {
  with_office(() => {
    (first, second) = buy_for_two_printers()
    placed = order_ids("placed")
    expect tally(receive(second, "DN/1", [(k, 2)])) == [5, 2, 0, 3]
    expect order_ids("delivered") == [placed[0], placed[1]]
    expect black("p", "spare") != "null" and black("q", "spare") != "null"
    expect stock_of() == [2, 0, 2, 4, 0]

    expect conflict(receive(second, "DN/1", [(k, 2)])) == "note_taken"
    restart()
    expect conflict(receive(second, "DN/1", [(k, 2)])) == "note_taken"
    expect conflict(receive(second, "DN/2", [(k, 4)])) == "too_many"
    expect conflict(receive(second, "DN/2", [(l, 1)])) == "too_many"
    expect stock_of() == [2, 0, 2, 4, 0]
    expect tally(receive(first, "DN/1", [(k, 1)])) == [1, 1, 0, 0]
  })
}

test "a delivery is all or nothing, and sixteen copies of it count once" {
  with_office(() => {
    id = buy("PO", [(k, 2), (l, 2)]).text_at("id")
    expect conflict(receive(id, "A", [(k, 2), (l, 3)])) == "too_many"
    expect spare_count() == 0

    replies = tasks.map_index(16, _ => receive(id, "A", [(k, 1), (l, 2)]))
    refused = replies.filter(reply => reply.status() != 200)
    expect refused.size == 15 and refused.all(reply => conflict(reply) == "note_taken")
    expect spare_count() == 3 and references("open=true") == ["PO"]

    expect receive(id, "B", [(k, 1)]).json_at("is_open") == "false"
      and references("open=true") == []
    expect conflict(receive(id, "B", [(k, 1)])) == "note_taken"
    expect conflict(receive(id, "b", [(k, 1)])) == "wrong_status"
  })
}

test "whatever fails, a note that's sent several times brings its cartridges once" {
  with_office(() => {
    id = buy("PO", [(k, 4), (l, 4)]).text_at("id")
    replies = simulate(() => tasks.map_index(2, _ => receive(id, "A", [(k, 1), (l, 2)])))
    last = receive(id, "A", [(k, 1), (l, 2)])
    expect (replies + [last]).count(reply => reply.end is :status(200)) <= 1
    expect stock_of() == [0, 1, 0, 3, 0] and stock_of(l) == [0, 2, 0, 2, 0]
  })
}

test "spares are only shared out after all of a delivery's lines" {
  with_office(() => {
    _ = (settle_at(add_agent("p"), 5), add_at("q", 8))
    id = buy("PO", [(k, 1), ("K1", 1)]).text_at("id")
    _ = receive(id, "A", [(k, 1), ("K1", 1)])
    expect black("p", "spare") != "null" and black("q", "spare") != "null"
  })
}

test "a malformed delivery gets 400, and doesn't use up its note" {
  with_office(() => {
    id = buy("PO", [(k, 2)]).text_at("id")
    for lines in bad_lines { expect receive(id, "A", lines).status() == 400 }
    for note in ["", "a".repeat(65)] { expect receive(id, note, [(k, 1)]).status() == 400 }
    expect receive("unknown", "A", [(k, 1)]).status() == 404
    expect tally(receive(id, "A", [(k, 1)])) == [2, 1, 0, 1]
  })
}

test "a purchase or a delivery that's retried under its key gets the first answer" {
  with_office(() => {
    (buyer, receiver) =
      (staff().with_header("idempotency-key", "one"), staff().with_header("idempotency-key", "two"))
    purchase = lines_of([(k, 2)]).put("reference", "PO").finish()
    made = buyer.post("/buildings/north/purchases", purchase)
    expect buyer.post("/buildings/north/purchases", purchase).body == made.body

    path = "/purchases/{made.text_at("id")}/deliveries"
    for _ in 0..2 {
      expect tally(receiver.post(path, lines_of([(k, 1)]).put("note", "A").finish()))
        == [2, 1, 0, 1]
    }

    expect stock_of() == [0, 1, 0, 1, 0]
  })
}

// ## Cancellations and new dates

test "canceling a purchase closes it, and what's still needed is drafted again" {
  with_office(() => {
    (first, second) = buy_for_two_printers()
    _ = receive(second, "DN/1", [(k, 2)])
    expect staff().post("/orders/{orders().text_at("items.0.id")}/deliver", "").status() == 200

    canceled = cancel_purchase(second)
    expect canceled.json_at("is_open") == "false" and tally(canceled) == [5, 3, 2, 0]
    expect stock_of() == [2, 1, 2, 1, 0]
    expect conflict(receive(second, "DN/2", [(k, 1)])) == "wrong_status"
    expect conflict(cancel_purchase(second)) == "wrong_status"
    expect conflict(move_purchase(second, now())) == "wrong_status"
    expect conflict(buy("PO 2", [(k, 1)])) == "reference_taken"

    expect cancel_purchase(first).status() == 200 and stock_of() == [2, 1, 2, 0, 1]
    expect cancel_purchase("unknown").status() == 404
  })
}

test "when a purchase is delivered and canceled at once, its spares are those that it shows" {
  with_office(() => {
    _ = (set_reserve(2), add_at("p", 5))
    id = buy("PO", [(k, 3)]).text_at("id")
    alone = order_ids("placed")[0]
    _ = simulate(only: [], () => {
      tasks.map_index(3, i => match i {
        0 => receive(id, "A", [(k, 1)])
        1 => staff().post("/orders/{alone}/deliver", "")
        else => cancel_purchase(id)
      })
    })

    delivered = spare_count()
    expect tally(staff().get("/purchases/{id}")) == [3, delivered, 3 - delivered, 0]
    expect order_ids("draft").size == 3 - delivered
  })
}

test "a printer's instruction follows its purchase's date at once" {
  with_office(() => {
    agent = add_agent("p", Kind { models: [k] })
    at = now()
    _ = send(agent, reading(at - day * 2, 10, pages: 0))
    _ = send(agent, reading(at, 10, pages: 40))
    expect black("p", "days_left") == "13"

    id = buy("PO", [(k, 1)]).text_at("id")
    expect agent.get("/agent/instruction").text_at("mode") == "normal"
    for (days, mode) in [(20, "economy"), (3, "normal"), (-1, "economy")] {
      moved = move_purchase(id, at + day * days)
      expect moved.json_at("is_overdue") == "{days < 0}"
      told = agent.get("/agent/instruction")
      expect told.text_at("mode") == mode
      expect mode == "normal" or told.text_at("reason") == "supplies_late"
    }
  })
}

test "a new date is within a year, and is only given to the purchase's outstanding orders" {
  with_office(() => {
    (other, made) = (buy("other", [(k, 1)]), buy("PO", [(k, 2)]))
    id = made.text_at("id")
    _ = receive(id, "A", [(k, 1)])
    for days in [366, -366] { expect move_purchase(id, now() + day * days).status() == 400 }
    expect staff().patch("/purchases/{id}", "\{}").status() == 400
    expect move_purchase("unknown", now()).status() == 404

    at = now() + day * 365
    moved = move_purchase(id, at)
    expect moved.json_at("expected_at") == json.encode(at)
    for i, source in [moved, made, other] {
      expect orders().json_at("items.{i}.expected_at") == source.json_at("expected_at")
    }
  })
}

test "an agent gets 403 from each route for reserves and purchases" {
  with_office(() => {
    (agent, id) = (add_agent("p"), buy("PO", [(k, 1)]).text_at("id"))
    for reply in [
      agent.get("/buildings/north/stock"),
      agent.put("/buildings/north/reserves/{k}", `{"count":1}`),
      agent.get("/buildings/north/purchases"),
      agent.post("/buildings/north/purchases", lines_of([(k, 1)]).put("reference", "A").finish()),
      agent.get("/purchases/{id}"),
      agent.patch("/purchases/{id}", json.object().put("expected_at", now()).finish()),
      agent.post("/purchases/{id}/deliveries", lines_of([(k, 1)]).put("note", "A").finish()),
      agent.post("/purchases/{id}/cancel", ""),
    ] {
      expect reply.status() == 403
    }
  })
}
