// Data that earlier builds wrote. Each folder in test/ is named for what its build didn't have yet.
import time
import server/scenarios { as_user, move_clock }
import ./office { black, buy, check_in, now, record_change, set_reserve, staff, with_files }

with scenarios

fn with_data(saved: [(Str, [u8])], scene: fn()) {
  paths = saved.map(((name, _)) => "data/{name}")
  var files = List<(Str, [u8])>()
  for i, (_, bytes) in saved { files.push((paths[i], bytes)) }
  with_files(files, scene)
}

// The last build without reserves or purchases wrote this. The building "hq" has three low printers
// that take K, whose orders are a delivered one, a placed one and a draft.
const data_before_purchases: [(Str, [u8])] = embed "../test/data_before_purchases/"

test "data from before reserves and purchases opens with none, and can be given them" {
  with_data(data_before_purchases, () => {
    expect staff().get("/buildings/hq/stock").json_at("items")
      == `[{"model":"K","reserve":0,"free":0,"promised":1,"coming":1,"to_buy":1}]`
    expect staff().get("/buildings/hq/purchases").json_at("items") == "[]"
    for i in 0..3 {
      expect staff().get("/buildings/hq/orders").json_at("items.{i}.purchase") == "null"
    }

    expect set_reserve(1, "K", "hq").int_at("to_buy") == 2
    expect buy("PO", [("K", 2)], "hq").status() == 201
    expect staff().get("/buildings/hq/stock").int_at("items.0.coming") == 3
  })
}

// The last build that didn't save how or when a change was recorded wrote this. Each printer takes
// K, which is rated for 3000 pages. "by-hand" and "by-gauge" have just been changed, and their
// counters last read 10,000. "was-off" was off for 60 days, and printed 2470 pages in the 13 since.
const data_before_silences: [(Str, [u8])] = embed "../test/data_before_silences/"

test "data from before silences were allowed for opens, and follows today's rules" {
  with_data(data_before_silences, () => {
    expect black("was-off", "pages_per_day") == "176"

    saved_at = time.parse(staff().get("/printers/by-gauge").text_at("read_at"))
      else panic("it has been read")
    move_clock(saved_at + 1h - now())
    for (id, pages_left) in [("by-hand", "2850"), ("by-gauge", "2550")] {
      expect record_change(id).status() == 409
      agent = as_user(id).with_login(staff().post("/printers/{id}/token", ""))
      for pages in [10_300, 10_450] { _ = check_in(agent, 100, pages) }
      expect black(id, "pages_left") == pages_left
    }
  })
}
