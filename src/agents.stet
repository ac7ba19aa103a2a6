// The routes for printers' agents. The token says which printer is calling.
import error
import json { Json }
import server/http { Request, Response }
import server/rules
import server/verbs { Verbs }
import ./access { Agent }
import ./cartridge { Level, Report }
import ./meter { Counter }
import ./printer { Colorant, Printer, Reading, Status }
import ./state { database }
import ./steering { Instruction }
import ./supplies

// A reading from the future would make every true one look out of date until then.
const max_clock_lead = 5m

// An older reading almost always comes from a clock that has been reset.
const max_reading_age = 24h * 90

pub fn add_routes(edit router: http.Router<Text>) {
  router.write("POST /agent/check-in", check_in)
  router.read("GET /agent/instruction", show_instruction)
}

fn show_instruction(agent: Agent, request: Request) -> Instruction {
  (id, now) = (copy agent.printer_id, Clock.now())
  database.read(request, state => steering.instruction_for(state, id, state.printer(id), now))
}

type Serial = Text where 1 <= it.size <= 128
data SentCartridge is Json { colorant: Colorant, level: Level? = none, serial: Serial? = none }

data CheckIn is Json {
  read_at: Moment,
  status: Status,
  pages: Counter,
  color_pages: Counter? = none,
  cartridges: List<SentCartridge> = [],
}

data Answer is Json { is_recorded: Bool, instruction: Instruction }

fn check_in(agent: Agent, request: Request, sent: CheckIn) -> Response {
  // A repeat is known by its `read_at`, so there's no need to store a response for each key.
  database.write(request, rules.caller(agent.caller).ignore_idempotency_key(), (state, tx) => {
    id = agent.printer_id
    reading = checked_reading(sent, state.printer(id), tx.now)
    is_recorded = supplies.record_reading(edit state, edit tx, id, reading)
    instruction = steering.instruction_for(state, id, state.printer(id), tx.now)
    http.json_of(200, Answer { is_recorded, instruction })
  })
}

fn checked_reading(sent: CheckIn, printer: Printer, now: Moment) -> Reading {
  // The reading is what the agent sent.
  claim if succeeds {
    result.at == sent.read_at
      and result.status == sent.status
      and result.pages == sent.pages
      and (not printer.has_color() or result.color_pages == sent.color_pages)
      and has_just(result.reports, sent.cartridges)
  }

  if not (now - max_reading_age <= sent.read_at <= now + max_clock_lead) {
    fail error.bad_request("read_at must be within the last 90 days.", code: "bad_clock")
  }

  color_pages = if printer.has_color() {
    error.check_field("color_pages", sent.color_pages, "is needed for a color printer")
  } else {
    0
  }

  var reports = Map<Colorant, Report>()
  for each in sent.cartridges {
    if printer.slot(each.colorant) is none or reports.has(each.colorant) {
      fail error.bad_request(
        "List only the printer's own cartridges, once each.",
        code: "bad_cartridges",
      )
    }

    reports[each.colorant] = Report { level: each.level, serial: each.serial }
  }

  Reading { at: sent.read_at, status: sent.status, pages: sent.pages, color_pages, reports }
}

spec fn has_just(reports: Map<Colorant, Report>, sent: [SentCartridge]) -> Bool {
  (every each in sent {
    reports.get(each.colorant) is some(report)
      and report.level == each.level
      and report.serial == each.serial
  })
    and every colorant, _ in reports {
      any each in sent { each.colorant == colorant }
    }
}
