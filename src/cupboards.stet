// The routes for each building's cupboard of spare cartridges.
import error
import json { Json }
import server/http { Request, Response }
import server/saved_state { Tx }
import server/verbs { Verbs }
import ./access { Staff }
import ./ids { Id }
import ./paging
import ./planning
import ./slot { SlotId }
import ./state { Spare, State, database }

const max_spares_per_building = 10_000

pub fn add_routes(edit router: http.Router<Text>) {
  router.read("GET /buildings/:id/spares", list)
  router.write("POST /buildings/:id/spares", add)
  router.write("DELETE /spares/:id", remove)
}

data SpareView { id: Text, model: Text, promised_to: SlotId? }
SpareView is Json { writes_null = true }

fn view(id: Str, spare: Spare) -> SpareView {
  SpareView { id, model: spare.model, promised_to: spare.promised_to }
}

fn list(_: Staff, request: Request, id: Id, wanted: paging.Wanted) -> Response {
  paging.respond(database.read(request, state => {
    _ = state.building(id)
    rows = state.spares.all_with_key(it => it.building, id)
    rows.page(wanted.from, wanted.limit, (spare_id, spare) => some(view(spare_id, spare)))
  }))
}

type Count = Int where 1 <= it <= 1000
data Stock is Json { model: Id, count: Count = 1 }
data Added is Json { items: List<SpareView> }

// For cartridges that didn't come by one of this service's orders.
fn add(caller: Staff, request: Request, id: Id, stock: Stock) -> Response {
  database.write(request, caller, (state, tx) => {
    _ = state.building(id)
    _ = error.check_field("model", state.models.get(stock.model), "isn't in the catalog")
    if state.spares.count_by(it => it.building, id) + stock.count > max_spares_per_building {
      fail error.conflict("That cupboard has too many spares.", code: "cupboard_full")
    }

    added = stock_cupboard(edit state, edit tx, id, stock)
    http.json_of(201, Added { items: added.map(spare_id => view(spare_id, state.spare(spare_id))) })
  })
}

// Returns the ids of the new spares.
fn stock_cupboard(edit state: State, edit tx: Tx, building: Str, stock: Stock) -> List<Text> {
  claim state.may_follow(old state)

  var added = List<Text>()
  for _ in 0..stock.count {
    invariant every id: Text { state.holder_of(id) == (old state).holder_of(id) }
    invariant if (old state).is_sound() { state.is_sound_outside(building) }

    spec before = state
    id = tx.new_id()
    state.spares.insert(id, Spare { building, model: stock.model })
    prove state.has_counts_of(before, building)
    added.push(id)
  }

  planning.plan(edit state, edit tx, building)
  added
}

// For a spare that's missing or damaged. One that's fitted to a printer is removed by itself.
fn remove(caller: Staff, request: Request, id: Str) -> Response {
  database.write(request, caller, (state, tx) => {
    write_off(edit state, edit tx, id)
    http.empty(204)
  })
}

fn write_off(edit state: State, edit tx: Tx, id: Str) {
  claim if succeeds { state.may_follow(old state) }

  spare = state.spare(id)
  state.spares.remove(id)
  prove every other: Text {
    other == id or state.holder_of(other) == (old state).holder_of(other)
  }

  prove state.has_counts_of(old state, spare.building)
  prove if (old state).is_sound() { state.is_sound_outside(spare.building) }

  planning.plan(edit state, edit tx, spare.building)
}
