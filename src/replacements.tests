import server/scenarios { Reply, TestClient, day, move_clock }
import ./office { add_agent, add_spare, check_in, now, reading, settle_at, staff, with_office }

with scenarios

fn history(query: Str = "") -> Reply { staff().get("/buildings/north/replacements?{query}") }

fn send_serial(agent: TestClient, serial: Str, level: Int, pages: Int = 0) -> Reply {
  move_clock(1m)
  body = reading(now(), level, pages).replace(`"level"`, "\"serial\":\"{serial}\",\"level\"")
  agent.post("/agent/check-in", body)
}

test "staff see which cartridges were discarded with more than a fifth left" {
  with_office(() => {
    for (id, level) in [("spent", 20), ("early", 21)] {
      agent = add_agent(id)
      _ = (settle_at(agent, level), settle_at(agent, 100))
    }

    expect history().int_at("items.size") == 2
    early = history("early=true")
    expect early.int_at("items.size") == 1 and early.text_at("items.0.printer") == "early"
    expect early.int_at("items.0.pages_left") == 210
      and early.text_at("items.0.known_by") == "level"
    expect staff().get("/buildings/south/replacements").int_at("items.size") == 0
  })
}

test "a cartridge that was used up behind a stuck gauge wasn't discarded early" {
  with_office(() => {
    (agent, spare) = (add_agent("p1"), add_spare())
    _ = check_in(agent, 50)
    move_clock(day)
    _ = (check_in(agent, 100, pages: 450), check_in(agent, 100, pages: 480))

    shown = history()
    expect shown.json_at("items.0.is_early") == "false" and shown.text_at("items.0.spare") == spare
    expect shown.int_at("items.0.pages_printed") == 450
    expect office.black("p1", "pages_left") == "970"
  })
}

test "a new serial number shows a change that the gauge can't" {
  with_office(() => {
    agent = add_agent("p1")
    _ = (send_serial(agent, "A", 100), send_serial(agent, "B", 100, pages: 100))
    shown = history("early=true")
    expect shown.text_at("items.0.known_by") == "serial"
    expect shown.int_at("items.0.percent_left") == 90
  })
}

test "an agent that reports changes without end is refused for the day" {
  with_office(() => {
    agent = add_agent("p1")
    for i in 0..=24 { expect send_serial(agent, "{i}", 100).status() == 200 }
    expect send_serial(agent, "25", 100).status() == 429
    expect history().int_at("items.size") == 24
    move_clock(day)
    expect send_serial(agent, "25", 100).status() == 200
  })
}
