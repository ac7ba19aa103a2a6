// Data that earlier builds wrote. Each folder in test/ is named for what its build didn't have yet.
import time
import server/scenarios { TestClient, as_user, move_clock }
import ./office {
  black, buy, check_in, now, record_change, set_reserve, settle_at, staff, with_files,
}

with scenarios

fn with_data(saved: [(Str, [u8])], scene: fn()) {
  paths = saved.map(((name, _)) => "data/{name}")
  var files = List<(Str, [u8])>()
  for i, (_, bytes) in saved { files.push((paths[i], bytes)) }
  with_files(files, scene)
}

fn last_read_at(id: Str) -> Moment {
  time.parse(staff().get("/printers/{id}").text_at("read_at")) else panic("it has been read")
}

// Gives the printer a new token, since the saved data only has the old one's hash.
fn agent_of(id: Str) -> TestClient {
  as_user(id).with_login(staff().post("/printers/{id}/token", ""))
}

// The last build without reserves or purchases wrote this. The building "hq" has three low printers
// that take K, whose orders are a delivered one, a placed one and a draft.
const data_before_purchases: [(Str, [u8])] = embed "../test/data_before_purchases/"

test "data from before reserves and purchases opens with none, and can be given them" {
  with_data(data_before_purchases, () => {
    expect staff().get("/buildings/hq/stock").json_at("items")
      == `[{"model":"K","reserve":0,"free":0,"promised":1,"coming":1,"to_buy":1}]`
    expect staff().get("/buildings/hq/purchases").json_at("items") == "[]"
    for i in 0..3 {
      expect staff().get("/buildings/hq/orders").json_at("items.{i}.purchase") == "null"
    }

    expect set_reserve(1, "K", "hq").int_at("to_buy") == 2
    expect buy("PO", [("K", 2)], "hq").status() == 201
    expect staff().get("/buildings/hq/stock").int_at("items.0.coming") == 3
  })
}

// The last build that didn't save how or when a change was recorded wrote this. Each printer takes
// K, which is rated for 3000 pages. "by-hand" and "by-gauge" have just been changed, and their
// counters last read 10,000. "was-off" was off for 60 days, and printed 2470 pages in the 13 since.
const data_before_silences: [(Str, [u8])] = embed "../test/data_before_silences/"

test "data from before silences were allowed for opens, and follows today's rules" {
  with_data(data_before_silences, () => {
    expect black("was-off", "pages_per_day") == "176"

    move_clock(last_read_at("by-gauge") + 1h - now())
    for (id, pages_left) in [("by-hand", "2850"), ("by-gauge", "2550")] {
      expect record_change(id).status() == 409
      agent = agent_of(id)
      for pages in [10_300, 10_450] { _ = check_in(agent, 100, pages) }
      expect black(id, "pages_left") == pages_left
    }
  })
}

test "a change that was saved with only its date holds staff off for 24 hours from that" {
  (wait, status) = each((23h + 59m, 409), (24h + 1m, 201))
  with_data(data_before_silences, () => {
    move_clock(last_read_at("by-gauge") + wait - now())
    expect record_change("by-gauge").status() == status
  })
}

// The last build that kept a slot's last change in three optional fields wrote this, just after
// "dipped" was last read. Each printer takes K, and its counter read 10,000.
// - "by-hand" read 5, 5 by a clock that's 4 minutes fast, and then staff recorded a change.
// - "by-gauge" read 5, 5, 100, 100 by a clock that's two days behind. Its counter dropped to 0 at
//   the first 100.
// - "dipped" read 15, 15, 0, 0, and has never been changed.
const data_before_last_change: [(Str, [u8])] = embed "../test/data_before_last_change/"

test "a saved change holds staff off for 24 hours from when it was recorded, whatever its date" {
  (wait, status) = each((23h + 59m, 409), (24h + 1m, 201))
  with_data(data_before_last_change, () => {
    move_clock(last_read_at("dipped") + wait - now())
    for id in ["by-hand", "by-gauge"] { expect record_change(id).status() == status }
    expect record_change("dipped").status() == 201
  })
}

test "a saved change still says which pages are the new cartridge's" {
  with_data(data_before_last_change, () => {
    move_clock(last_read_at("dipped") + 1h - now())
    for (id, pages_left) in [("by-hand", "2850"), ("by-gauge", "2550")] {
      agent = agent_of(id)
      for pages in [10_300, 10_450] { _ = check_in(agent, 100, pages) }
      expect black(id, "pages_left") == pages_left
    }
  })
}

test "a cartridge that was saved during a dip isn't low once that's taken back" {
  with_data(data_before_last_change, () => {
    move_clock(last_read_at("dipped") + 1h - now())
    expect black("dipped", "is_low") == "true"
    _ = settle_at(agent_of("dipped"), 15, pages: 10_000)
    expect black("dipped", "percent_left") == "15" and black("dipped", "is_low") == "false"
  })
}
