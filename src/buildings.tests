import server/scenarios { anonymous }
import ./office { save_building, restart, staff, with_server }

with scenarios

test "a building's delivery time can be changed, and survives a crash" {
  with_server(() => {
    save_building("north")
    expect staff().put("/buildings/north", `{"lead_days":2}`).status() == 200
    restart()
    expect staff().get("/buildings").body == `{"items":[{"id":"north","lead_days":2}],"next":null}`
  })
}

test "a list comes in pages" {
  with_server(() => {
    for id in ["a", "b", "c"] { save_building(id) }
    first = staff().get("/buildings?limit=2")
    expect first.int_at("items.size") == 2
    expect staff().get("/buildings?from={first.text_at("next")}").text_at("items.0.id") == "c"
  })
}

test "a stranger or a bad delivery time is refused" {
  with_server(() => {
    expect anonymous().put("/buildings/north", `{"lead_days":2}`).status() == 401
    expect staff().put("/buildings/north", `{"lead_days":-1}`).status() == 400
    expect staff().get("/buildings").int_at("items.size") == 0
  })
}
