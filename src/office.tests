// What the scenes share. They run the real server on a simulated network, disk and clock.
import json
import server/scenarios { Reply, TestClient, as_user }
import ./main

const staff_token = "a-long-token-for-the-tests"

pub fn with_server(scene: fn()) {
  scenarios.run(main.main, settings: ["STAFF_TOKENS=fran:{staff_token}"], scene)
}

pub fn staff() -> TestClient {
  as_user("fran").with_header("authorization", "Bearer {staff_token}")
}

// Orders take five days to reach it.
pub fn add_building(id: Str) {
  expect staff().put("/buildings/{id}", `{"lead_days":5}`).status() == 200
}

// K1 and K1-XL fit the same printers. K2 is black too, and C, M and Y are the colors.
pub fn add_models() {
  for (id, colorant, pages) in [
    ("K1", "black", 1000),
    ("K1-XL", "black", 3000),
    ("K2", "black", 1000),
    ("C", "cyan", 1000),
    ("M", "magenta", 1000),
    ("Y", "yellow", 1000),
  ] {
    body = json.object().put("colorant", colorant).put("rated_pages", pages).finish()
    expect staff().put("/models/{id}", body).status() == 200
  }
}

// Starts the server with the models above, and the buildings north and south.
pub fn with_office(scene: fn()) {
  with_server(() => {
    add_models()
    for id in ["north", "south"] { add_building(id) }
    scene()
  })
}

pub data Kind {
  building: Text = "north",
  floor: Int = 1,
  papers: List<Text> = ["a4"],
  models: List<Text> = ["K1", "K1-XL"],
}

pub fn add_printer(id: Str, kind: Kind = Kind {}) -> Reply {
  body = json.object()
    .put("id", id)
    .put("building", kind.building)
    .put("floor", kind.floor)
    .put("papers", kind.papers)
    .put("models", kind.models)
  staff().post("/printers", body.finish())
}
