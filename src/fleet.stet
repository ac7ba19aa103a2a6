// The routes with which staff register printers, move them and look them over.
import codec
import error
import json { Json }
import server/auth
import server/http { Request, Response }
import server/saved_state { Tx }
import server/verbs { Verbs }
import ./access { Staff }
import ./ids { Id }
import ./model { Colorant }
import ./paging
import ./planning
import ./printer { Floor, Paper, Printer }
import ./slot { Slot, SlotId, has_one_of_each, slots_for }
import ./state { State, database, max_printers_per_building }
import ./views

pub fn add_routes(edit router: http.Router<Text>) {
  router.read("GET /buildings/:id/printers", list)
  router.read("GET /printers/:id", show)
  router.write("POST /printers", register)
  router.write("PATCH /printers/:id", update)
  router.write("POST /printers/:id/token", replace_token)
  router.write("DELETE /printers/:id", retire)
}

fn list(_: Staff, request: Request, id: Id, wanted: paging.Wanted) -> Response {
  now = Clock.now()
  paging.respond(database.read(request, state => {
    _ = state.building(id)
    rows = state.printers.all_with_key(it => it.building, id)
    rows.page(
      wanted.from,
      wanted.limit,
      (printer_id, row) => some(views.of_printer(state, printer_id, row, now)),
    )
  }))
}

fn show(_: Staff, request: Request, id: Id) -> views.PrinterView {
  now = Clock.now()
  database.read(request, state => views.of_printer(state, id, state.printer(id), now))
}

type Papers = List<Paper> where 1 <= it.size <= 32, "must list 1 to 32 kinds of paper"
type ModelIds = List<Id> where 1 <= it.size <= 32, "must list 1 to 32 models"

data NewPrinter is Json { id: Id, building: Id, floor: Floor = 0, papers: Papers, models: ModelIds }

fn register(caller: Staff, request: Request, new: NewPrinter) -> Response {
  token = auth.new_token()
  database.write(request, caller, (state, tx) => {
    _ = error.check_field("building", state.buildings.get(new.building), "isn't a known building")
    slots = slots_from_catalog(state, new.models)
    if state.printers.has(new.id) {
      fail error.conflict("A printer already has that id.", code: "id_taken")
    }

    check_printer_limit(state, new.building)
    printer = Printer {
      building: new.building,
      floor: new.floor,
      papers: new.papers,
      slots,
      token_hash: codec.hex(token.hash),
    }

    install(edit state, new.id, printer)
    http.json_of(201, views.of_printer(state, new.id, printer, tx.now)).with_token("token", token)
  })
}

fn check_printer_limit(state: State, building: Str) {
  if state.printers.count_by(it => it.building, building) >= max_printers_per_building {
    fail error.conflict("That building has too many printers.", code: "building_full")
  }
}

// A new printer isn't low, so there's nothing to plan.
fn install(edit state: State, id: Str, printer: Printer) {
  proved require has_one_of_each(printer.slots) and every slot in printer.slots { not slot.is_low }

  claim state.may_follow(old state)

  state.printers.insert(id, printer)
  prove every colorant: Colorant { not printer.is_low_on(colorant) }
}

fn slots_from_catalog(state: State, ids: [Id]) -> List<Slot> {
  models = ids.map(id => {
    (
      Text(id),
      error.check_field("models", state.models.get(id), "has one that isn't in the catalog"),
    )
  })

  error.check_field("models", slots_for(models), "must cover black alone, or all four colorants")
}

data Location is Json { building: Id, floor: Floor, papers: Papers }

fn update(caller: Staff, request: Request, id: Id, patch: http.Patch<Location>) -> Response {
  database.write(request, caller, (state, tx) => {
    was = state.printer(id)
    current = Location { building: was.building, floor: was.floor, papers: was.papers }
    relocate(edit state, edit tx, id, patch.applied_to(current))
    http.json_of(200, views.of_printer(state, id, state.printer(id), tx.now))
  })
}

fn relocate(edit state: State, edit tx: Tx, id: Str, to: Location) {
  claim if succeeds { state.may_follow(old state) }

  // It's only refused for an unknown printer, or a new building that's unknown or full.
  claim succeeds
    == ((old state).printers.row(id) is some(stored)
      and (stored.building == to.building or can_take_printer(old state, to.building)))
  claim if fails { identical(state, old state) }

  // The printer keeps all else that's known of it, and no other printer changes.
  claim if succeeds {
    (old state).printers.row(id) is some(stored)
      and identical(
        state.printers.row(id),
        some(Printer { ..stored, building: to.building, floor: to.floor, papers: to.papers }),
      )
      and state.printers.differs_only_at((old state).printers, id)
  }

  // No change is recorded, and each cupboard has the same spares.
  claim identical(state.replacements, (old state).replacements) and state.has_stock_of(old state)

  was = state.printer(id)
  printer = Printer { ..was, building: to.building, floor: to.floor, papers: to.papers }
  if to.building == was.building { return state.printers.put(id, printer) }

  _ = error.check_field("building", state.buildings.get(to.building), "isn't a known building")
  check_printer_limit(state, to.building)

  // Its spares and orders stay behind for the other printers, and the new building serves it
  // afresh.
  uninstall(edit state, edit tx, id)
  spec left = state
  state.printers.insert(id, printer)
  prove if (old state).is_sound() {
    every other: Text {
      state.holder_of(other)?.printer != id and state.awaiter_of(other)?.printer != id
    }
  }

  prove state.has_counts_of(left, to.building)
  prove if (old state).is_sound() { state.is_sound_outside(to.building) }

  planning.plan(edit state, edit tx, to.building)

  // Any other printer that waits now was waiting in between too, so it has kept its order.
  prove if (old state).is_sound() {
    every slot: SlotId {
      if slot.printer != id and state.waits(slot) { left.waits(slot) }
    }
  }
}

spec fn can_take_printer(state: State, building: Text) -> Bool {
  state.buildings.row(building) is not none
    and state.printers.rows_with(it => it.building, building).size() < 1000
}

fn replace_token(caller: Staff, request: Request, id: Id) -> Response {
  token = auth.new_token()
  database.write(request, caller, (state, _) => {
    var printer = state.printer(id)
    printer.token_hash = codec.hex(token.hash)
    state.printers.put(id, printer)
    http.json(200, json.object().put("id", id).finish()).with_token("token", token)
  })
}

fn retire(caller: Staff, request: Request, id: Id) -> Response {
  database.write(request, caller, (state, tx) => {
    uninstall(edit state, edit tx, id)
    http.empty(204)
  })
}

fn uninstall(edit state: State, edit tx: Tx, id: Str) {
  claim if succeeds { state.may_follow(old state) }
  claim state.has_stock_of(old state)
  claim if succeeds and (old state).is_sound() {
    (old state).printers.row(id) is some(was)
      and planning.only_ordered_in(old state, state, was.building)
      and every other: Text { not state.has_delivered_since(old state, other) }
  }

  printer = state.printer(id)
  state.printers.remove(id)
  prove if (old state).is_sound() { state.is_sound_outside(printer.building) }

  planning.plan(edit state, edit tx, printer.building)
}
