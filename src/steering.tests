import time
import server/scenarios { TestClient, day, move_clock }
import ./office {
  CartridgeBody, CheckInBody, Kind, add_agent, add_spare, black, check_in, color_reading,
  move_order, now, order_count, reading, restart, save_building, send, send_days_apart, settle_at,
  staff, with_office, with_printer,
}

with scenarios

// Its instruction in a few words, such as "redirect down p2".
fn told(agent: TestClient) -> Text {
  given = json.decode<Instruction>(agent.get("/agent/instruction").body) catch _ {
    panic("no instruction")
  }

  "{given.mode} {given.reason?.name else ""} {given.redirect_to else ""}".trim()
}

fn add_working(id: Str, kind: Kind = Kind {}) -> TestClient {
  agent = add_agent(id, kind)
  body = CheckInBody { read_at: now(), color_pages: 0 }
  expect send(agent, body).status() == 200
  agent
}

test "a printer is in danger unless it will outlast the wait" {
  expect concern_while_waiting(6, day * 5) is none
  expect concern_while_waiting(5, day * 5) == :supplies_late
  expect concern_while_waiting(6, -1s) == :supplies_late
  expect concern_while_waiting(none, day) == :supplies_late
  expect concern_while_waiting(0, 0s) == :nearly_out
}

test "a printer economizes, then redirects, until its supplies arrive" {
  with_office(() => {
    (agent, neighbor) = (add_agent("p1"), add_agent("p2"))
    _ = check_in(agent, 90)
    move_clock(day)
    expect check_in(agent, 80, pages: 100).text_at("instruction.mode") == "normal"
    expect black("p1", "is_low") == "true"

    move_clock(day * 4)
    expect check_in(agent, 40, pages: 500).text_at("instruction.mode") == "economy"
    _ = move_order("p1", "place")
    expect told(agent) == "economy supplies_late"

    move_clock(day * 3)
    _ = (check_in(neighbor, 90), check_in(agent, 5, pages: 850))
    expect told(agent) == "redirect nearly_out p2"
    expect staff().get("/printers/p1").text_at("instruction.redirect_to") == "p2"

    _ = move_order("p1", "deliver")
    expect told(agent) == "normal"
  })
}

test "with no lead days, an order is overdue as soon as it's placed" {
  with_printer(spares: 0, agent => {
    save_building("north", lead_days: 0)
    send_days_apart(agent, 10, printed: 20, until: now())
    expect black("p1", "days_left") == "28" and order_count("draft") == 1
    expect told(agent) == "normal"

    _ = move_order("p1", "place")
    move_clock(1s)
    expect told(agent) == "economy supplies_late"
  })
}

test "an empty printer redirects until its spare is fitted" {
  with_office(() => {
    (agent, _, _) = (add_agent("p1"), add_working("p2"), add_spare())
    expect check_in(agent, 0).text_at("instruction.redirect_to") == "p2"
    _ = (check_in(agent, 0), settle_at(agent, 100))
    expect told(agent) == "normal"
  })
}

test "work only goes to a neighbor with the same paper and color" {
  with_office(() => {
    (color, papers): (List<Text>, List<Text>) = (["K1", "C", "M", "Y"], ["a4", "a3"])
    agent = add_agent("p1", Kind { models: color, papers })
    _ = send(agent, color_reading(now(), [("black", 0)]))
    _ = add_working("mono", Kind { papers })
    _ = add_working("small", Kind { models: color })
    _ = add_working("far", Kind { models: color, papers, building: "south" })
    expect told(agent) == "economy out_of_toner"

    _ = add_working("wide", Kind { models: color, papers: ["a3", "a4", "a5"] })
    expect told(agent) == "redirect out_of_toner wide"
    _ = staff().patch("/printers/wide", `{"papers":["a4"]}`)
    expect told(agent) == "economy out_of_toner"
  })
}

test "a redirect ends as soon as the neighbor stops working" {
  with_office(() => {
    (agent, neighbor) = (add_agent("p1"), add_agent("p2"))
    _ = check_in(agent, 0)
    expect told(agent) == "economy out_of_toner"
    _ = check_in(neighbor, 90)
    expect told(agent) == "redirect out_of_toner p2"

    match each("jammed", "status too old", "reads empty", "used up", "retired") {
      "jammed" => _ = check_in(neighbor, 90, status: "down")
      "status too old" => move_clock(31m)
      "reads empty" => _ = check_in(neighbor, 0)
      "used up" => {
        move_clock(10m)
        _ = check_in(neighbor, 90, pages: 900)
      }
      else => _ = staff().delete("/printers/p2")
    }

    expect told(agent) == "economy out_of_toner"
  })
}

test "two printers that are nearly out don't send work to each other" {
  with_office(() => {
    agents = [add_agent("p1"), add_agent("p2")]
    for agent in agents { _ = check_in(agent, 50) }
    move_clock(day)
    for agent in agents { _ = check_in(agent, 50, pages: 400) }
    expect agents.all(agent => told(agent) == "economy nearly_out")
  })
}

test "a printer that's down redirects to the nearest neighbor that has toner to spare" {
  with_office(() => {
    agent = add_agent("p1", Kind { floor: 3 })
    _ = check_in(agent, 90, status: "down")
    expect told(agent) == "normal down"

    _ = check_in(add_agent("low", Kind { floor: 3 }), 5)
    expect told(agent) == "redirect down low"
    _ = add_working("ground", Kind { floor: 0 })
    expect told(agent) == "redirect down ground"
    _ = add_working("upstairs", Kind { floor: 4 })
    expect told(agent) == "redirect down upstairs"
  })
}

test "a neighbor that has no whole page left gets no work, though it's shown at 1%" {
  with_office(() => {
    _ = staff().put("/models/K2", `{"colorant":"black","rated_pages":1050}`)
    (agent, neighbor) = (add_agent("p1"), add_agent("p2", Kind { models: ["K2"] }))
    _ = (add_spare("K2"), check_in(agent, 0), check_in(neighbor, 5), check_in(neighbor, 5, 51))
    expect told(agent) == "redirect out_of_toner p2"

    _ = check_in(neighbor, 5, pages: 52)
    expect black("p2", "pages_left") == "0" and black("p2", "percent_left") == "1"
    expect told(agent) == "economy out_of_toner"
  })
}

test "a printer that's short of toner goes on economizing while it's down" {
  with_office(() => {
    agent = add_agent("p1")
    _ = settle_at(agent, 5)
    expect told(agent) == "economy supplies_late"
    _ = check_in(agent, 5, status: "down")
    expect told(agent) == "economy down"

    _ = add_spare()
    expect told(agent) == "normal down"
  })
}

// ## A neighbor that says it's down

// p1 is empty, and is redirected to p2. The scene is given both agents.
fn with_redirect(scene: fn(TestClient, TestClient)) {
  with_office(() => {
    kind = Kind { models: ["K1-XL"] }
    (agent, neighbor) = (add_agent("p1", kind), add_agent("p2", kind))
    _ = (settle_at(agent, 0), check_in(neighbor, 90))
    move_clock(1m)
    expect told(agent) == "redirect out_of_toner p2"
    scene(agent, neighbor)
  })
}

// Leaves the printer with 24 changes today, and one reading of 100 short of another.
fn reach_change_limit(agent: TestClient) {
  for done in 0..=24 {
    for level in [95, 95, 50, 50, 100] { _ = check_in(agent, level) }
    if done < 24 { _ = check_in(agent, 100) }
  }
}

test "a neighbor that says it's down gets no work, even if that check-in isn't recorded" {
  (age, status, answer) = each(
    (5m, 200, `"is_recorded":false`),
    (day * 100, 400, "bad_clock"),
    (0s, 429, "too_many_changes"),
  )
  with_redirect((agent, neighbor) => {
    if status == 429 { reach_change_limit(neighbor) }
    shown = staff().get("/printers/p2").body
    move_clock(1s)
    reply = send(neighbor, reading(now() - age, 100, status: "down"))
    expect reply.status() == status and reply.contains(answer)
    expect told(agent) == "economy out_of_toner"

    restart()
    expect told(agent) == "economy out_of_toner" and staff().get("/printers/p2").body == shown
    _ = check_in(neighbor, 50)
    expect told(agent) == "redirect out_of_toner p2"
  })
}

test "a refused check-in is marked as partly done just when its `down` is noted" {
  status = each("down", "ready")
  with_printer(spares: 0, agent => {
    refused = send(agent, reading(now() - day * 100, 50, pages: 1000, status: status))
    expect refused.status() == 400 and refused.text_at("error") == "bad_clock"
    expect refused.contains("x-partly-done") == (status == "down")
  })
}

// What's wrong with a check-in. One that lists a cartridge twice is malformed, whatever its clock.
type Flaw = sound | repeated | overtaken | too_old | too_far_ahead | change_too_many
data Said { status: printer.Status, flaw: Flaw, is_malformed: Bool }
type Sayings = List<Said> where it.size <= 12

fn say(agent: TestClient, said: Said) {
  move_clock(1s)
  last = time.parse(staff().get("/printers/p2").text_at("read_at")) else panic("it has checked in")
  (read_at, status) = match said.flaw {
    :sound => (now(), 200)
    :repeated => (last, 200)
    :overtaken => (last - 4m, 200)
    :too_old => (now() - day * 100, 400)
    :too_far_ahead => (now() + 6m, 400)
    :change_too_many => (now(), 429)
  }

  level: Int? = if said.flaw == :change_too_many { 100 } else { none }
  var cartridges: List<CartridgeBody> = [CartridgeBody { level }]
  if said.is_malformed { cartridges.insert(0, CartridgeBody {}) }
  reply = send(agent, CheckInBody { read_at, status: said.status.name, cartridges })
  expect reply.status() == if said.is_malformed { 400 } else { status }
  expect reply.contains("bad_clock") == (status == 400)
  expect not reply.contains("partly-done") or (said.status == :down and not said.is_malformed)
}

test "a printer gets work just when it hasn't said `down` since its last recorded `ready`" (
  sayings: Sayings,
) {
  set_time_limit(5m)
  with_redirect((agent, neighbor) => {
    reach_change_limit(neighbor)
    var is_down = false
    for said in sayings {
      shown = staff().get("/printers/p2").body
      say(neighbor, said)
      if said.flaw == :sound and not said.is_malformed {
        is_down = said.status == :down
      } else {
        is_down = is_down or (said.status == :down and not said.is_malformed)
        expect staff().get("/printers/p2").body == shown
      }

      expect told(agent)
        == if is_down { "economy out_of_toner" } else { "redirect out_of_toner p2" }
    }
  })
}
