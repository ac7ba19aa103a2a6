// The history, and the changes that readings show. Those that staff record are in
// staff_changes.tests.
import server/scenarios { day, move_clock }
import ./office {
  add_agent, add_spare, black, change_count, check_in, early_discards, history, now, order_count,
  reading, restart, send, send_serial, settle_at, spare_count, with_office, with_printer,
}

with scenarios

test "staff see which cartridges were discarded with more than a fifth left" {
  with_office(() => {
    for (id, level) in [("spent", 20), ("early", 21)] {
      agent = add_agent(id)
      _ = (settle_at(agent, level), settle_at(agent, 100))
    }

    expect change_count() == 2
    early = early_discards()
    expect early.int_at("items.size") == 1 and early.text_at("items.0.printer") == "early"
    expect early.int_at("items.0.pages_left") == 210
      and early.text_at("items.0.known_by") == "level"
    expect change_count("south") == 0
  })
}

test "a cartridge that was used up behind a stuck gauge wasn't discarded early" {
  with_office(() => {
    (agent, spare) = (add_agent("p1"), add_spare())
    _ = settle_at(agent, 50)
    move_clock(day)
    _ = (check_in(agent, 100, pages: 450), check_in(agent, 100, pages: 480))

    shown = history()
    expect shown.json_at("items.0.is_early") == "false" and shown.text_at("items.0.spare") == spare
    expect shown.int_at("items.0.pages_printed") == 450
    expect black("p1", "pages_left") == "970"
  })
}

test "a new serial number shows a change that the gauge can't" {
  with_office(() => {
    agent = add_agent("p1")
    for _ in 0..2 { _ = send_serial(agent, "A", 100) }
    for _ in 0..2 { _ = send_serial(agent, "B", 100, pages: 100) }
    shown = early_discards()
    expect shown.text_at("items.0.known_by") == "serial"
    expect shown.int_at("items.0.percent_left") == 90
  })
}

// The changes, the spares and what's left, such as "1 changed, 1 spare, 99%".
fn books() -> Text {
  "{change_count()} changed, {spare_count()} spare, {black("p1", "percent_left")}%"
}

test "a serial number shows a change at its second reading, and the pages between are the new one's" {
  with_printer(spares: 2, agent => {
    for serial in ["A", "A", "unknown", "A"] { _ = send_serial(agent, serial, 50) }
    expect books() == "0 changed, 2 spare, 50%"
    _ = send_serial(agent, "B", 100, pages: 300)
    expect books() == "0 changed, 2 spare, 40%"

    restart()
    _ = send_serial(agent, "B", 100, pages: 330)
    expect books() == "1 changed, 1 spare, 99%"
    expect history().text_at("items.0.known_by") == "serial"
    expect history().int_at("items.0.percent_left") == 40
  })
}

test "a cartridge's first serial number may be the wrong one" {
  with_printer(spares: 2, agent => {
    for serial in ["unknown", "A", "A"] { _ = send_serial(agent, serial, 50) }
    expect books() == "0 changed, 2 spare, 50%"
  })
}

test "a new cartridge's serial number isn't given to the old one, if it comes before its level" {
  with_printer(spares: 2, agent => {
    _ = settle_at(agent, 5)
    for level in [5, 100, 100] { _ = send_serial(agent, "B", level) }
    expect books() == "1 changed, 1 spare, 100%" and history().int_at("items.0.percent_left") == 5
  })
}

test "an agent that reports changes without end is refused for the day" {
  with_office(() => {
    agent = add_agent("p1")
    for i in 0..=50 { expect send_serial(agent, "{i / 2}", 100).status() == 200 }
    expect send_serial(agent, "25", 100).status() == 429
    expect change_count() == 24
    move_clock(day)
    expect send_serial(agent, "25", 100).status() == 200
  })
}

test "a new cartridge whose gauge is slow to rise isn't left low because the last one was" {
  with_printer(spares: 1, agent => {
    today = now()
    _ = send(agent, reading(today - day * 2, 5, 600, serial: "A"))
    for i, (level, serial) in [(5, "A"), (5, "A"), (5, "B"), (5, "B"), (100, "B"), (100, "B")] {
      body = reading(today - 15m * (5 - i), level, 1000, serial: serial)
      expect send(agent, body).status() == 200
    }

    expect books() == "1 changed, 0 spare, 100%" and black("p1", "days_left") == "15"
    expect black("p1", "is_low") == "false"
    expect order_count("draft") == 0
  })
}
