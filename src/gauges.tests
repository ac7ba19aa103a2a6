// Gauges that dip and jump, as staff and agents see them. Each scene has one black printer with no
// serial numbers, whose model is rated for 3000 pages.
import server/scenarios { TestClient, day, move_clock }
import ./office {
  black, change_count, history, order_count, restart, spare_count, staff, with_printer,
}

with scenarios

// Checks in with each level in turn, while the counter stands at `pages`.
fn report(agent: TestClient, levels: [Int], pages: Int = 0) {
  for level in levels {
    move_clock(15m)
    _ = office.check_in(agent, level, pages)
  }
}

// What's left and what the printer is told, such as "15% 450 normal".
fn outlook() -> Text {
  mode = staff().get("/printers/p1").text_at("instruction.mode")
  "{black("p1", "percent_left")}% {black("p1", "pages_left")} {mode}"
}

fn is_spare_free() -> Bool {
  cupboard = office.spares()
  cupboard.int_at("items.size") == 1 and cupboard.json_at("items.0.promised_to") == "null"
}

test "a low gauge that dips to 0 and comes back leaves the cartridge as it was" {
  with_printer(spares: 1, agent => {
    report(agent, [15, 15, 0, 0, 15, 15])
    expect outlook() == "15% 450 normal"
    report(agent, [15], pages: 150)
    expect outlook() == "10% 300 normal" and change_count() == 0
  })
}

test "a gauge that comes back lower has only fallen that far, and frees its spare" {
  with_printer(spares: 1, agent => {
    report(agent, [50, 50, 0, 0])
    expect not is_spare_free()
    restart()
    report(agent, [25, 25])
    expect outlook() == "25% 750 normal" and black("p1", "is_low") == "false" and is_spare_free()
  })
}

test "the order that a dip drafted is withdrawn when the gauge comes back" {
  with_printer(spares: 0, agent => {
    report(agent, [50, 50, 0, 0])
    expect order_count("draft") == 1
    report(agent, [25, 25])
    expect outlook() == "25% 750 normal" and order_count() == 1
    expect office.orders().text_at("items.0.status") == "withdrawn"
  })
}

test "a gauge that dips again and again waits for the one order that was placed" {
  with_printer(spares: 0, agent => {
    report(agent, [50, 50, 0, 0])
    placed = office.move_order("p1", "place").json_at("id")
    for _ in 0..3 {
      report(agent, [50, 50])
      expect black("p1", "order") == "null"
      report(agent, [0, 0])
      expect black("p1", "order") == placed and order_count() == 1
    }
  })
}

test "a cartridge that was only low because of a dip isn't low afterward, even at 15%" {
  with_printer(spares: 0, agent => {
    report(agent, [15, 15, 0, 0])
    restart()
    report(agent, [15, 15])
    expect outlook() == "15% 450 normal" and black("p1", "is_low") == "false"
    expect office.orders().text_at("items.0.status") == "withdrawn"
  })
}

test "a cartridge that was low before a dip keeps its spare" {
  with_printer(spares: 1, agent => {
    report(agent, [80])
    move_clock(day)
    report(agent, [80], pages: 300)
    move_clock(day)
    report(agent, [80, 0, 0, 80, 80], pages: 300)
    expect black("p1", "days_left") == "14" and black("p1", "spare") != "null"
  })
}

test "a gauge that comes back higher adds no toner, and the pages printed meanwhile count" {
  with_printer(spares: 1, agent => {
    report(agent, [50, 50, 0, 0])
    report(agent, [60, 60], pages: 300)
    expect outlook() == "40% 1200 normal"
  })
}

test "only a fall of 10 points or more can be taken back" {
  (level, expected) = each((9, "0% 0 economy"), (10, "10% 300 normal"))
  with_printer(spares: 1, agent => {
    report(agent, [level, level, 0, 0, 30, 30])
    expect outlook() == expected
    expect staff().get("/printers/p1").contains("out_of_toner") == (level == 9)
  })
}

test "a full gauge that dips and comes back to 80 shows no change" {
  with_printer(spares: 1, agent => {
    report(agent, [100, 100, 0, 0, 80, 80])
    expect outlook() == "80% 2400 normal" and change_count() == 0 and is_spare_free()
  })
}

test "a gauge that falls twice and comes back shows no change, though a little was printed" {
  with_printer(spares: 1, agent => {
    report(agent, [90, 90])
    report(agent, [40, 40], pages: 30)
    report(agent, [0, 0, 90, 90], pages: 60)
    expect outlook() == "88% 2640 normal" and change_count() == 0 and is_spare_free()
  })
}

test "a rise past the old level is a change, and so is one that the pages rule out" {
  (level, pages) = each((30, 0), (100, 1800))
  with_printer(spares: 1, agent => {
    report(agent, [level, level])
    report(agent, [level, 0, 0, 100, 100], pages)
    expect outlook() == "100% 3000 normal" and change_count() == 1
    expect spare_count() == 0
  })
}

test "a stray level before a change doesn't hide it, or put toner back in the old cartridge" {
  (level, pages, low, stray) = each((100, 1800, 10, 20), (60, 300, 0, 10))
  with_printer(spares: 1, agent => {
    report(agent, [level, level])
    report(agent, [level, low, low, stray, 100, 100], pages)
    expect outlook() == "100% 3000 normal" and change_count() == 1
    expect history().int_at("items.0.percent_left") == low
    expect history().json_at("items.0.is_early") == "false"
  })
}

test "a level that looks new doesn't help to take a fall back when it comes first, either" {
  with_printer(spares: 1, agent => {
    report(agent, [50, 50, 0, 0, 100, 40])
    expect outlook() == "0% 0 economy"
    report(agent, [40])
    expect outlook() == "40% 1200 normal" and change_count() == 0
  })
}

// This is a mistake that the rules allow, and README.md lists it.
test "a false fall that isn't sudden lowers the old level, so a later dip can end in a change" {
  with_printer(spares: 1, agent => {
    report(agent, [90, 90])
    report(agent, [80, 80, 90, 90, 0, 0, 90, 90], pages: 150)
    expect change_count() == 1
  })
}

test "a gauge that jumps down doesn't make the rest of the cartridge vanish" {
  with_printer(spares: 1, agent => {
    report(agent, [100, 100])
    report(agent, [90, 90], pages: 300)
    report(agent, [60, 60], pages: 330)
    report(agent, [60], pages: 390)
    expect outlook() == "52% 390 normal"
  })
}
