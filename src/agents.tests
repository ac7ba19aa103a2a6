import server/scenarios { as_user, move_clock }
import ./office {
  CartridgeBody, CheckInBody, Kind, add_agent, black, color_reading, now, reading, send, settle_at,
  staff, with_office,
}

with scenarios

test "a counter reset takes nothing off the pages printed, and adds no toner" {
  with_office(() => {
    agent = add_agent("p1")
    for pages in [5000, 5100, 3, 53] { _ = office.check_in(agent, 80, pages) }
    expect staff().get("/printers/p1").int_at("pages_printed") == 150
    expect black("p1", "pages_left") == "650"
  })
}

test "a reading that's repeated or overtaken isn't recorded" {
  with_office(() => {
    agent = add_agent("p1")
    _ = settle_at(agent, 40)
    move_clock(1m)
    stray = reading(now(), 100)
    expect send(agent, stray).json_at("is_recorded") == "true"
    expect send(agent, stray).json_at("is_recorded") == "false"
    expect send(agent, reading(now() - 30s, 100)).json_at("is_recorded") == "false"
    expect black("p1", "percent_left") == "40"

    _ = office.check_in(agent, 100)
    expect black("p1", "percent_left") == "100"
  })
}

test "color cartridges are only used up by color pages" {
  with_office(() => {
    agent = add_agent("p1", Kind { models: ["K1", "C", "M", "Y"] })
    first = color_reading(now(), [("black", 50), ("cyan", 50)])
    expect send(agent, CheckInBody { ..first, color_pages: none }).status() == 400
    expect send(agent, first).status() == 200
    move_clock(1h)
    expect send(agent, CheckInBody { read_at: now(), pages: 200, color_pages: 30 }).status() == 200

    shown = staff().get("/printers/p1")
    expect shown.int_at("cartridges.0.pages_left") == 300
    expect shown.int_at("cartridges.1.pages_left") == 470
    expect shown.json_at("cartridges.2.pages_left") == "null"
  })
}

test "a reading that can't be true is refused" {
  with_office(() => {
    agent = add_agent("p1")
    for body in [
      reading(now(), 101),
      reading(now(), 50, pages: -1),
      reading(now() + 6m, 50),
      reading(Moment.epoch(), 50),
      CheckInBody { read_at: now(), cartridges: [CartridgeBody { colorant: "cyan", level: 50 }] },
      CheckInBody { read_at: now(), cartridges: [CartridgeBody {}, CartridgeBody { level: 50 }] },
    ] {
      expect send(agent, body).status() == 400
    }

    expect staff().get("/printers/p1").json_at("read_at") == "null"
  })
}

test "only a printer's current token can check in, and it can do nothing else" {
  with_office(() => {
    first = add_agent("p1")
    expect first.get("/printers/p1").status() == 403
    expect send(staff(), reading(now(), 50)).status() == 403

    second = as_user("p1").with_login(staff().post("/printers/p1/token", ""))
    expect send(first, reading(now(), 50)).status() == 401
    expect send(second, reading(now(), 50)).status() == 200

    _ = staff().delete("/printers/p1")
    expect send(second, reading(now(), 50)).status() == 401
  })
}

test "a counter that falls twice and comes back uses no toner" {
  counters: List<Int> =
    each([4000, 4_294_967_295, 4000, 0, 4000], [4000, 3999, 0, 3999], [50_000, 2000, 0, 2000])
  with_office(() => {
    agent = add_agent("p1")
    for pages in counters {
      move_clock(15m)
      expect office.check_in(agent, 90, pages).text_at("instruction.mode") == "normal"
    }

    expect staff().get("/printers/p1").int_at("pages_printed") == 0
  })
}

test "a rise of more than 300 pages, and 2 for each second, uses no toner" {
  (counters, printed, percent): (List<Int>, Int, Text) = each(
    ([5000, 9000, 5010], 0, "90"),
    ([4000, 0, 3999], 0, "90"),
    ([5000, 7101], 0, "90"),
    ([5000, 7100], 2100, "20"),
  )
  with_office(() => {
    agent = add_agent("p1", Kind { models: ["K1-XL"] })
    first_at = now() - 1h
    for i, pages in counters {
      expect send(agent, reading(first_at + 15m * i, 90, pages)).status() == 200
    }

    expect staff().get("/printers/p1").int_at("pages_printed") == printed
    expect black("p1", "percent_left") == percent
  })
}
