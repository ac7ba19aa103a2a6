// How many days a cartridge has left, and when that makes it low.
import server/scenarios { day, move_clock }
import ./office {
  add_agent, black, check_in, column, now, order_count, orders, restart, save_building,
  send_days_apart, send_levels, staff, with_office, with_printer,
}

with scenarios

test "the days left come from the level and the pace, even while the gauge sticks" {
  with_office(() => {
    agent = add_agent("p1")
    expect black("p1", "percent_left") == "null"
    _ = check_in(agent, 80, pages: 5000)
    expect black("p1", "pages_left") == "800" and black("p1", "days_left") == "null"

    move_clock(day * 2)
    _ = check_in(agent, 80, pages: 5100)
    restart()
    expect black("p1", "percent_left") == "70" and black("p1", "pages_per_day") == "50"
    expect black("p1", "days_left") == "14"
  })
}

test "a corrected yield is used from the next check-in" {
  with_office(() => {
    agent = add_agent("p1")
    _ = staff().put("/models/K1", `{"colorant":"black","rated_pages":2000}`)
    _ = check_in(agent, 50)
    expect black("p1", "pages_left") == "1000"
  })
}

test "new lead days are used from the next check-in" {
  with_printer(spares: 0, agent => {
    send_days_apart(agent, 80, printed: 240, until: now() - 1m)
    expect black("p1", "days_left") == "18"

    save_building("north", lead_days: 15)
    expect black("p1", "is_low") == "false" and order_count() == 0

    send_levels(agent, [80], until: now(), pages: 1240)
    expect black("p1", "days_left") == "18" and black("p1", "is_low") == "true"
    expect column(orders(), "status") == ["draft"]
  })
}

// ## After a silence

test "a printer that was off for 60 days is ordered for in time" {
  with_printer(spares: 0, agent => {
    day_0 = now() - day * 13
    for at in [day_0 - day * 60, day_0] { send_levels(agent, [100], until: at, pages: 1000) }
    for n in 1..=13 {
      send_levels(agent, [100], until: day_0 + day * n, pages: 1000 + 190 * n)
      expect black("p1", "is_low") == "{n >= 10}"
      expect order_count("draft") == if n >= 10 { 1 } else { 0 }
      if n == 9 { expect black("p1", "days_left") == "10" }
      if n == 10 { expect black("p1", "days_left") == "8" }
    }

    expect black("p1", "pages_per_day") == "176" and black("p1", "days_left") == "3"
  })
}

test "the pace counts just the part of a silence that's within the two weeks" {
  with_printer(spares: 0, agent => {
    today = now()
    for (days_ago, level, pages) in [(28, 100, 1000), (7, 90, 1420), (0, 70, 2120)] {
      send_levels(agent, [level], until: today - day * days_ago, pages)
    }

    restart()
    expect black("p1", "pages_per_day") == "60"
  })
}
