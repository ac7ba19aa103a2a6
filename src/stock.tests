import json
import tasks
import server/scenarios
import ./office {
  add_agent, add_at, add_spare, black, check_in, move_order, order_ids, orders, restart,
  set_reserve, settle_at, staff, stock_of, with_office,
}

with scenarios

test "the stock counts one building's spares and open orders" {
  with_office(() => {
    for id in ["p1", "p2", "p3", "p4"] { _ = settle_at(add_agent(id), 5) }
    _ = (move_order("p1", "deliver"), move_order("p2", "place"), add_spare("C"))
    expect staff().get("/buildings/north/stock").json_at("items")
      == `[{"model":"C","reserve":0,"free":1,"promised":0,"coming":0,"to_buy":0},`
        + `{"model":"K1","reserve":0,"free":0,"promised":1,"coming":1,"to_buy":2}]`
    expect staff().get("/buildings/south/stock").json_at("items") == "[]"
    expect staff().get("/buildings/west/stock").status() == 404
  })
}

test "the stock's pages go by model, and skip those that the building has none of" {
  with_office(() => {
    for model in ["M", "C", "K2"] { _ = add_spare(model) }
    first = staff().get("/buildings/north/stock?limit=2")
    expect first.text_at("items.0.model") == "C" and first.text_at("items.1.model") == "K2"

    last = staff().get("/buildings/north/stock?limit=1&from={first.text_at("next")}")
    expect last.text_at("items.0.model") == "M" and last.json_at("next") == "null"
  })
}

// ## Reserves

test "a reserve's shortfall is drafted, and surplus drafts are withdrawn newest first" {
  with_office(() => {
    expect set_reserve(3).body
      == `{"model":"K1-XL","reserve":3,"free":0,"promised":0,"coming":0,"to_buy":3}`
    drafts = order_ids("draft")
    expect drafts.size == 3 and stock_of() == [3, 0, 0, 0, 3]
    for i in 0..3 { expect orders().json_at("items.{i}.awaited_by") == "null" }
    expect staff().get("/buildings/south/stock").json_at("items") == "[]"

    _ = add_spare("K1-XL")
    expect order_ids("withdrawn") == [drafts[2]] and stock_of() == [3, 1, 0, 0, 2]
    _ = set_reserve(0)
    expect order_ids("withdrawn") == drafts and stock_of() == [0, 1, 0, 0, 0]
  })
}

test "a low printer is promised a reserve's spare, which is drafted again once" {
  with_office(() => {
    _ = (add_spare("K1-XL"), add_spare("K1-XL"), set_reserve(2))
    agent = add_at("p", 5)
    expect black("p", "spare") != "null" and stock_of() == [2, 1, 1, 0, 1]

    drafts = order_ids("")
    for _ in 0..20 {
      expect check_in(agent, 5).text_at("instruction.mode") == "normal"
    }

    _ = settle_at(agent, 100)
    expect stock_of() == [2, 1, 0, 0, 1] and order_ids("") == drafts
  })
}

test "a low printer gets its own draft, and awaits the reserve's once that's placed" {
  with_office(() => {
    _ = (set_reserve(1), add_at("p", 5))
    [reserves, own] = order_ids("draft") else panic("there should be two")
    expect black("p", "order") == json.quote(own)

    expect staff().post("/orders/{reserves}/place", "").text_at("awaited_by.printer") == "p"
    expect black("p", "order") == json.quote(reserves) and order_ids("withdrawn") == [own]
    expect stock_of() == [1, 0, 0, 1, 1]
  })
}

test "a reserve follows its orders and spares, also after a restart" {
  with_office(() => {
    _ = set_reserve(2)
    restart()
    office.save_building("north")
    [first, second] = order_ids("draft") else panic("there should be two")
    _ = (staff().post("/orders/{first}/place", ""), staff().post("/orders/{second}/deliver", ""))
    expect stock_of() == [2, 1, 0, 1, 0]
    _ = staff().post("/orders/{first}/cancel", "")
    expect stock_of() == [2, 1, 0, 0, 1]
    _ = staff().delete("/spares/{second}")
    expect stock_of() == [2, 0, 0, 0, 2]
  })
}

test "a reserve is from 0 to 100, of a known model in a known building" {
  with_office(() => {
    for count in [-1, 101] { expect set_reserve(count).status() == 400 }
    expect set_reserve(1, model: "K9").status() == 404
    expect set_reserve(1, building: "west").status() == 404
    expect set_reserve(100).int_at("to_buy") == 100 and set_reserve(0).int_at("to_buy") == 0
    expect staff().get("/buildings/north/stock").json_at("items") == "[]"
  })
}

test "when printers get low while a reserve is set, they come first and it's made up" {
  with_office(() => {
    agents = [add_at("p", 50), add_at("q", 50)]
    _ = add_spare("K1-XL")
    for agent in agents { _ = check_in(agent, 5) }
    _ = simulate(only: [], () => {
      tasks.map_index(3, i => if i == 2 { set_reserve(2) } else { check_in(agents[i], 5) })
    })

    expect stock_of() == [2, 0, 1, 0, 3]
  })
}
