// Cartridge changes that staff record. Which spare a change takes is in cupboards.tests.
import server/scenarios { TestClient, day, move_clock }
import ./office {
  Kind, add_agent, add_model, add_spare, black, change_count, check_in, color_reading, column,
  early_discards, history, now, order_count, orders, reading, record_change, restart, send,
  send_levels, send_serial, settle_at, spare_count, spares, staff, with_office, with_printer,
}

with scenarios

test "a cartridge from elsewhere leaves the promised spare in the cupboard" {
  with_office(() => {
    _ = (check_in(add_agent("p1"), 5), add_spare())
    expect record_change("p1", "cyan").status() == 400
    expect record_change("p1", is_from_cupboard: false).json_at("spare") == "null"
    expect spares().json_at("items.0.promised_to") == "null"
  })
}

test "a cartridge that's refilled stays empty until staff record the change" {
  with_printer(spares: 0, agent => {
    send_levels(agent, [5, 5, 0, 0, 100, 100], until: now(), pages: 1000, serial: "A")
    expect black("p1", "percent_left") == "0" and black("p1", "reported_level") == "100"
    expect agent.get("/agent/instruction").text_at("reason") == "out_of_toner"
    expect change_count() == 0

    expect record_change("p1", is_from_cupboard: false).status() == 201
    expect black("p1", "percent_left") == "100"
    expect agent.get("/agent/instruction").text_at("mode") == "normal"
    expect column(orders(), "status") == ["withdrawn"]
  })
}

test "staff are refused too once a printer has had 24 changes in a day" {
  with_printer(spares: 0, agent => {
    last_at = now()
    for i in 0..50 {
      send_levels(agent, [50], until: last_at - 1m * (49 - i), pages: 1000, serial: "{i / 2}")
    }

    expect change_count() == 24
    _ = add_spare("K1-XL")
    refused = record_change("p1")
    expect refused.status() == 429 and refused.text_at("error") == "too_many_changes"
    expect change_count() == 24 and spare_count() == 1
  })
}

// ## A change that's reported twice

test "a change that staff record isn't counted again when the agent sees it" {
  with_office(() => {
    (agent, spare, _) = (add_agent("p1"), add_spare(), add_spare())
    _ = (send_serial(agent, "A", 5), send_serial(agent, "A", 5))
    move_clock(1m)
    delayed = reading(now(), 5, serial: "A")
    move_clock(1m)
    expect record_change("p1").text_at("spare") == spare

    expect send(agent, delayed).status() == 200
    _ = (send_serial(agent, "B", 100), send_serial(agent, "B", 100))
    expect change_count() == 1 and spare_count() == 1
  })
}

test "a change that the agent saw can't be recorded again that day" {
  with_office(() => {
    agent = add_agent("p1")
    _ = (settle_at(agent, 5), settle_at(agent, 100))
    expect record_change("p1").status() == 409
    move_clock(day)
    expect record_change("p1").status() == 201
  })
}

test "staff can't record a change again that an agent has just reported two days late" {
  with_printer(spares: 3, agent => {
    read_at = now() - day * 2
    send_levels(agent, [5, 5, 100, 100], until: read_at)
    for _ in 0..2 {
      refused = record_change("p1")
      expect refused.status() == 409 and refused.text_at("error") == "already_replaced"
      restart()
    }

    expect spare_count() == 2
      and change_count() == 1
      and history().text_at("items.0.at") == "{read_at}"
    send_levels(agent, [50, 50], until: now())
    expect record_change("p1").status() == 201 and spare_count() == 1
  })
}

type Hours = Int where 0 <= it <= 30
type Level = empty | half | nearly_full | full
type Event = gauge_shows(Level) | number_changes | staff_record | wait(Hours) | restart
type Events = List<Event> where it.size <= 8

// The test notes by its own clock when the history grew, and never looks at a reading's date.
test "staff are refused for just 24 hours after any change, whatever the agent's clock says" (
  events: Events,
) {
  set_time_limit(5m)
  lag = each(-4m, 0s, 23h, day * 30)
  with_printer(spares: 0, agent => {
    var recorded_at: Moment? = none, serial = 0
    for event in [Event.gauge_shows(:empty), :gauge_shows(:full)] + events + [:staff_record] {
      before = change_count()
      match event {
        :gauge_shows(level) => for _ in 0..2 {
          move_clock(1s)
          _ = send(agent, reading(now() - lag, [5, 50, 80, 100][Int(level)]))
        }
        :number_changes => {
          serial += 1
          for _ in 0..2 {
            move_clock(1s)
            _ = send(agent, reading(now() - lag, 100, serial: "{serial}"))
          }
        }
        :staff_record => {
          is_full = black("p1", "percent_left").to_int() is some(percent) and percent >= 80
          is_repeat = is_full and recorded_at is some(at) and now() - at < 24h
          expect record_change("p1").status() == if is_repeat { 409 } else { 201 }
        }
        :wait(hours) => move_clock(1h * hours + 1m)
        :restart => restart()
      }

      if change_count() > before { recorded_at = now() }
    }
  })
}

// ## The pages around a change

// What's left of the black cartridge, such as "95% 2850".
fn left() -> Text { "{black("p1", "percent_left")}% {black("p1", "pages_left")}" }

test "a cartridge that staff fit isn't charged with the pages of the silence before it" {
  with_printer(spares: 1, agent => {
    send_levels(agent, [90, 90], until: now() - day * 14, pages: 10_000)
    expect record_change("p1").status() == 201
    changed_at = now()
    restart()
    for after in [1m, 2m] {
      send_levels(agent, [100], until: changed_at + after, pages: 13_000)
    }

    expect left() == "100% 3000" and black("p1", "is_low") == "false"
    shown = staff().get("/printers/p1")
    expect shown.text_at("instruction.mode") == "normal" and shown.int_at("pages_printed") == 3000
    expect black("p1", "pages_per_day") == "214" and order_count() == 0
    expect change_count() == 1 and history().json_at("items.0.percent_left") == "null"
    expect history().json_at("items.0.is_early") == "false"

    send_levels(agent, [100], until: changed_at + 3m, pages: 13_150)
    expect left() == "95% 2850"
  })
}

fn levels_with(cyan: Int) -> List<(Text, Int)> {
  [("black", 90), ("cyan", cyan), ("magenta", 90), ("yellow", 90)]
}

test "the pages of a silence still count for the cartridges that weren't changed" {
  with_office(() => {
    for (id, colorant) in [("C", "cyan"), ("M", "magenta"), ("Y", "yellow")] {
      add_model(id, colorant, 3000)
    }

    agent = add_agent("p1", Kind { models: ["K1-XL", "C", "M", "Y"] })
    for ago in [day * 4 + 15m, day * 4] {
      _ = send(agent, color_reading(now() - ago, levels_with(cyan: 90), 1000, 500))
    }

    expect record_change("p1", "cyan").status() == 201
    _ = send(agent, color_reading(now() + 1m, levels_with(cyan: 100), 1600, 800))
    shown = staff().get("/printers/p1")
    expect List.filled_by(4, i => shown.int_at("cartridges.{i}.percent_left")) == [70, 100, 80, 80]
  })
}

test "a reading from a fast clock that came before the change isn't the first one after it" {
  with_printer(spares: 0, agent => {
    send_levels(agent, [5, 5], until: now() + 4m, pages: 10_000)
    move_clock(3m)
    expect record_change("p1").status() == 201
    move_clock(12m)
    send_levels(agent, [100], until: now() + 4m, pages: 10_300)
    expect left() == "100% 3000"
  })
}

test "a counter that drops out at the change doesn't bring the old pages back with it" {
  counters: List<Int> = each([0, 10_600, 10_750], [0, 150], [10_600, 0, 10_750])
  with_printer(spares: 0, agent => {
    send_levels(agent, [5, 5], until: now() - day * 4, pages: 10_000)
    expect record_change("p1").status() == 201
    for pages in counters {
      move_clock(15m)
      send_levels(agent, [100], until: now(), pages)
    }

    expect left() == "95% 2850"
  })
}

// A reading may be held up, and is then sent just before the next.
type Doing = print(u8) | idle(Hours) | read | read_late | read_dropped_counter
type Doings = List<Doing> where it.size <= 6

// A printer as it really is, whose agent's clock is `lag` behind.
data Machine {
  agent: TestClient,
  lag: Duration,
  counter: Int = 10_000,
  unsent: List<(Moment, Int)> = [],
  sent: List<(Moment, Int)> = [],
}

fn Machine.go_through(edit self, doing: Doing) {
  move_clock(1s)
  match doing {
    :print(pages) => {
      move_clock(3m)
      @counter += pages
    }
    :idle(hours) => move_clock(1h * hours)
    :read | :read_late => @unsent.push((now() - @lag, @counter))
    :read_dropped_counter => @unsent.push((now() - @lag, 0))
  }

  // If a fast clock's reading were held up, nothing could show which side of a change it's from.
  if doing is :read | :read_dropped_counter or @lag < 0s {
    for (at, counter) in @unsent { send_levels(@agent, [100], until: at, pages: counter) }
    @sent.append(replace(edit @unsent, []))
  }
}

test "a cartridge that staff fit is only charged with pages that it really printed" (
  before: Doings,
  after: Doings,
) {
  set_time_limit(5m)
  lag = each(-4m, 0s, 2h)
  with_printer(spares: 0, agent => {
    var machine = Machine { agent, lag }
    for doing in [Doing.read] + before { machine.go_through(doing) }
    expect record_change("p1").status() == 201
    changed_at = now()
    counter_at_change = machine.counter
    machine.sent.clear()
    for doing in after + [Doing.read] { machine.go_through(doing) }

    charged = 3000 - staff().get("/printers/p1").int_at("cartridges.0.pages_left")
    expect charged <= machine.counter - counter_at_change

    // With a sound counter, it gets every page after the first reading that's dated after it.
    if not (before + after).has(:read_dropped_counter) {
      first = machine.sent.first_where(((at, _)) => at > changed_at)
      expect charged == machine.counter - (first?.1 else machine.counter)
    }
  })
}

// ## The cartridge that was taken out

test "what was left of the old cartridge is unknown after a day without a reading" {
  (age, percent, pages) = each((23h, "60", "1800"), (25h, "null", "null"))
  with_printer(spares: 0, agent => {
    send_levels(agent, [60, 60], until: now() - age)
    expect record_change("p1").json_at("percent_left") == percent
    expect history().json_at("items.0.percent_left") == percent
    expect history().json_at("items.0.pages_left") == pages
    expect history().json_at("items.0.is_early") == "{age < 24h}"
    expect early_discards().int_at("items.size") == if age < 24h { 1 } else { 0 }
  })
}

test "a printer that has never been read has no early discards" {
  with_printer(spares: 0, _ => {
    for _ in 0..2 {
      expect record_change("p1").json_at("percent_left") == "null"
      move_clock(day * 30)
    }
  })
}
