// What the scenes share. They run the real server on a simulated network, disk and clock.
import server/scenarios { TestClient, as_user }
import ./main

const staff_token = "a-long-token-for-the-tests"

pub fn with_server(scene: fn()) {
  scenarios.run(main.main, settings: ["STAFF_TOKENS=fran:{staff_token}"], scene)
}

pub fn staff() -> TestClient {
  as_user("fran").with_header("authorization", "Bearer {staff_token}")
}

// Orders take five days to reach it.
pub fn add_building(id: Str) {
  expect staff().put("/buildings/{id}", `{"lead_days":5}`).status() == 200
}
