// The routes for printers' agents. The token says which printer is calling.
import error
import json { Json }
import server/http { Request }
import server/rules
import server/saved_state { Tx }
import server/verbs { Verbs }
import ./access { Agent }
import ./cartridge { Level, Report }
import ./meter { Counter }
import ./model { Colorant }
import ./printer { Printer, Reading, Status }
import ./slot { SlotId }
import ./state { State, database }
import ./steering { Instruction }
import ./supplies

// A reading from the future would make every true one look out of date until then.
const max_clock_lead = 5m

// An older reading almost always comes from a clock that has been reset.
const max_reading_age = 24h * 90

pub fn add_routes(edit router: http.Router<Text>) {
  router.write("POST /agent/check-in", check_in)
  router.read("GET /agent/instruction", show_instruction)
}

fn show_instruction(agent: Agent, request: Request) -> Instruction {
  (id, now) = (copy agent.printer_id, Clock.now())
  database.read(request, state => steering.instruction_for(state, id, state.printer(id), now))
}

type Serial = Text where 1 <= it.size <= 128
data SentCartridge is Json { colorant: Colorant, level: Level? = none, serial: Serial? = none }

data CheckIn is Json {
  read_at: Moment,
  status: Status,
  pages: Counter,
  color_pages: Counter? = none,
  cartridges: List<SentCartridge> = [],
}

data Answer is Json { is_recorded: Bool, instruction: Instruction }

// A refusal is returned, since failing would also undo the note that the printer is down.
type Outcome = answered(Answer) | refused(error.Error)

// A repeat is known by its `read_at`, so there's no need to store a response for each key.
fn check_in(agent: Agent, sent: CheckIn) -> Answer {
  outcome = database.change(rules.caller(agent.caller), (state, tx) => {
    take_check_in(edit state, edit tx, agent.printer_id, sent)
  })

  match outcome {
    :answered(answer) => answer
    :refused(failure) => fail failure
  }
}

fn take_check_in(edit state: State, edit tx: Tx, id: Str, sent: CheckIn) -> Outcome {
  claim if succeeds { state.may_follow(old state) }

  // A `down` that's well formed is always noted, whatever becomes of its reading.
  claim if succeeds and sent.status == :down and (old state).printers.row(id) is some(was) {
    if is_well_formed(sent, was) { state.printers.row(id)?.has_said_down == true }
  }

  // A check-in that isn't recorded changes nothing else.
  claim if succeeds and not (result is :answered(answer) and answer.is_recorded) {
    identical(state, old state) or (sent.status == :down and only_noted_down(old state, state, id))
  }

  if sent.status == :down and is_well_formed(sent, state.printer(id)) { note_down(edit state, id) }

  is_recorded = {
    check_clock(sent.read_at, tx.now)
    supplies.record_reading(edit state, edit tx, id, checked_reading(sent, state.printer(id)))
  } catch failure {
    return :refused(failure)
  }

  instruction = steering.instruction_for(state, id, state.printer(id), tx.now)
  :answered(Answer { is_recorded, instruction })
}

fn note_down(edit state: State, id: Str) {
  claim if (old state).is_sound() { state.is_sound() }
  claim every slot: SlotId { state.building_of(slot) == (old state).building_of(slot) }

  _ = state.printers.update(id, row => { row.has_said_down = true })
}

spec fn only_noted_down(before: State, after: State, id: Str) -> Bool {
  identical(after, State { ..before, printers: after.printers })
    and after.printers.differs_only_at(before.printers, id)
    and before.printers.row(id) is some(was)
    and identical(after.printers.row(id), some(Printer { ..was, has_said_down: true }))
}

fn check_clock(read_at: Moment, now: Moment) {
  if not (now - max_reading_age <= read_at <= now + max_clock_lead) {
    fail error.bad_request("read_at must be within the last 90 days.", code: "bad_clock")
  }
}

fn is_well_formed(sent: CheckIn, printer: Printer) -> Bool {
  _ = checked_reading(sent, printer) catch _ { return false }
  true
}

fn checked_reading(sent: CheckIn, printer: Printer) -> Reading {
  // The reading is what the agent sent.
  claim if succeeds {
    result.at == sent.read_at
      and result.status == sent.status
      and result.pages == sent.pages
      and (not printer.has_color() or result.color_pages == sent.color_pages)
      and has_just(result.reports, sent.cartridges)
  }

  color_pages = if printer.has_color() {
    error.check_field("color_pages", sent.color_pages, "is needed for a color printer")
  } else {
    0
  }

  var reports = Map<Colorant, Report>()
  for each in sent.cartridges {
    if printer.slot(each.colorant) is none or reports.has(each.colorant) {
      fail error.bad_request(
        "List only the printer's own cartridges, once each.",
        code: "bad_cartridges",
      )
    }

    reports[each.colorant] = Report { level: each.level, serial: each.serial }
  }

  Reading { at: sent.read_at, status: sent.status, pages: sent.pages, color_pages, reports }
}

spec fn has_just(reports: Map<Colorant, Report>, sent: [SentCartridge]) -> Bool {
  (every each in sent {
    reports.get(each.colorant) is some(report)
      and report.level == each.level
      and report.serial == each.serial
  })
    and every colorant, _ in reports {
      any each in sent { each.colorant == colorant }
    }
}
