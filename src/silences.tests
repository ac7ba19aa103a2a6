// Agents that fall silent, or whose readings come late. Unless it says otherwise, a scene has one
// black printer, whose model is rated for 3000 pages.
import server/scenarios { Reply, TestClient, day, kill, move_clock, start }
import ./office { Kind, add_agent, add_spare, black, now, reading, staff, with_office }

with scenarios

fn with_printer(spares: Int, scene: fn(TestClient)) {
  with_office(() => {
    for _ in 0..spares { _ = add_spare("K1-XL") }
    scene(add_agent("p1", Kind { models: ["K1-XL"] }))
  })
}

// Sends the levels in readings that are 15 minutes apart, the last of them dated `until`.
fn report(agent: TestClient, levels: [Int], until: Moment, pages: Int = 0) {
  for i, level in levels {
    body = reading(until - 15m * (levels.size - 1 - i), level, pages)
    expect agent.post("/agent/check-in", body).json_at("is_recorded") == "true"
  }
}

fn record_change() -> Reply {
  staff().post("/printers/p1/replacements", `{"colorant":"black"}`)
}

fn history(query: Str = "") -> Reply { staff().get("/buildings/north/replacements?{query}") }
fn changes() -> Int { history().int_at("items.size") }
fn spares() -> Int { office.spares().int_at("items.size") }

fn restart() {
  kill()
  start([])
}

// ## A change that's reported twice

test "staff can't record a change again that an agent has just reported two days late" {
  with_printer(3, agent => {
    read_at = now() - day * 2
    report(agent, [5, 5, 100, 100], until: read_at)
    for _ in 0..2 {
      refused = record_change()
      expect refused.status() == 409 and refused.text_at("error") == "already_replaced"
      restart()
    }

    expect spares() == 2 and changes() == 1 and history().text_at("items.0.at") == "{read_at}"
    report(agent, [50, 50], until: now())
    expect record_change().status() == 201 and spares() == 1
  })
}

type Hours = Int where 0 <= it <= 30
type Level = empty | half | nearly_full | full
type Event = gauge_shows(Level) | number_changes | staff_record | wait(Hours) | restart
type Events = List<Event> where it.size <= 8

// The test notes by its own clock when the history grew, and never looks at a reading's date.
test "staff are refused for just 24 hours after any change, whatever the agent's clock says" (
  events: Events,
) {
  set_time_limit(5m)
  lag = each(-4m, 0s, 23h, day * 30)
  with_printer(0, agent => {
    var recorded_at: Moment? = none, serial = 0
    for event in [Event.gauge_shows(:empty), :gauge_shows(:full)] + events + [:staff_record] {
      before = changes()
      match event {
        :gauge_shows(level) => for _ in 0..2 {
          move_clock(1s)
          _ = agent.post("/agent/check-in", reading(now() - lag, [5, 50, 80, 100][Int(level)]))
        }
        :number_changes => {
          serial += 1
          for _ in 0..2 {
            move_clock(1s)
            _ = agent.post(
              "/agent/check-in",
              office.numbered(reading(now() - lag, 100), "{serial}"),
            )
          }
        }
        :staff_record => {
          is_full = black("p1", "percent_left").to_int() is some(percent) and percent >= 80
          is_repeat = is_full and recorded_at is some(at) and now() - at < 24h
          expect record_change().status() == if is_repeat { 409 } else { 201 }
        }
        :wait(hours) => move_clock(1h * hours + 1m)
        :restart => restart()
      }

      if changes() > before { recorded_at = now() }
    }
  })
}
