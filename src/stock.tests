import server/scenarios
import ./office { add_agent, add_spare, move_order, settle_at, staff, with_office }

with scenarios

test "the stock counts one building's spares and open orders" {
  with_office(() => {
    for id in ["p1", "p2", "p3", "p4"] { _ = settle_at(add_agent(id), 5) }
    _ = (move_order("p1", "deliver"), move_order("p2", "place"), add_spare("C"))
    expect staff().get("/buildings/north/stock").json_at("items")
      == `[{"model":"C","free":1,"promised":0,"coming":0,"to_buy":0},`
        + `{"model":"K1","free":0,"promised":1,"coming":1,"to_buy":2}]`
    expect staff().get("/buildings/south/stock").json_at("items") == "[]"
    expect staff().get("/buildings/west/stock").status() == 404
  })
}

test "the stock's pages go by model, and skip those that the building has none of" {
  with_office(() => {
    for model in ["M", "C", "K2"] { _ = add_spare(model) }
    first = staff().get("/buildings/north/stock?limit=2")
    expect first.text_at("items.0.model") == "C" and first.text_at("items.1.model") == "K2"

    last = staff().get("/buildings/north/stock?limit=1&from={first.text_at("next")}")
    expect last.text_at("items.0.model") == "M" and last.json_at("next") == "null"
  })
}
