// Agents that fall silent, or whose readings come late. Unless it says otherwise, a scene has one
// black printer, whose model is rated for 3000 pages.
import server/scenarios { Reply, TestClient, day, kill, move_clock, start }
import ./office { Kind, add_agent, add_spare, black, now, reading, staff, with_office }

with scenarios

fn with_printer(spares: Int, scene: fn(TestClient)) {
  with_office(() => {
    for _ in 0..spares { _ = add_spare("K1-XL") }
    scene(add_agent("p1", Kind { models: ["K1-XL"] }))
  })
}

// Sends the levels in readings that are 15 minutes apart, the last of them dated `until`.
fn report(agent: TestClient, levels: [Int], until: Moment, pages: Int = 0) {
  for i, level in levels {
    body = reading(until - 15m * (levels.size - 1 - i), level, pages)
    expect agent.post("/agent/check-in", body).json_at("is_recorded") == "true"
  }
}

fn record_change() -> Reply {
  staff().post("/printers/p1/replacements", `{"colorant":"black"}`)
}

fn history(query: Str = "") -> Reply { staff().get("/buildings/north/replacements?{query}") }
fn changes() -> Int { history().int_at("items.size") }
fn spares() -> Int { office.spares().int_at("items.size") }

fn restart() {
  kill()
  start([])
}

// ## A change that's reported twice

test "staff can't record a change again that an agent has just reported two days late" {
  with_printer(3, agent => {
    read_at = now() - day * 2
    report(agent, [5, 5, 100, 100], until: read_at)
    for _ in 0..2 {
      refused = record_change()
      expect refused.status() == 409 and refused.text_at("error") == "already_replaced"
      restart()
    }

    expect spares() == 2 and changes() == 1 and history().text_at("items.0.at") == "{read_at}"
    report(agent, [50, 50], until: now())
    expect record_change().status() == 201 and spares() == 1
  })
}
