// The routes that show a building's stock of each model, and set how many it keeps in reserve.
import error
import json { Json }
import server/http { Request, Response }
import server/verbs { Verbs }
import ./access { Staff }
import ./ids { Id }
import ./order { OrderStatus }
import ./paging
import ./planning
import ./state { Reserve, State, database }

pub fn add_routes(edit router: http.Router<Text>) {
  router.read("GET /buildings/:id/stock", list)
  router.write("PUT /buildings/:id/reserves/:model", save_reserve)
}

data StockView is Json {
  model: Text,
  reserve: Int,
  free: Int,
  promised: Int,
  coming: Int,
  to_buy: Int,
}

fn view(state: State, building: Str, model: Str) -> StockView {
  StockView {
    model,
    reserve: state.reserve(building, model),
    free: state.spares.count_by(it => it.free, (building, model)),
    promised: state.spares.count_by(it => it.promised, (building, model)),
    coming: state.orders.count_by(it => it.open, (building, model, OrderStatus.placed.name)),
    to_buy: state.orders.count_by(it => it.open, (building, model, OrderStatus.draft.name)),
  }
}

fn StockView.is_empty(self) -> Bool {
  [@reserve, @free, @promised, @coming, @to_buy].all(n => n == 0)
}

fn list(_: Staff, request: Request, id: Id, wanted: paging.Wanted) -> Response {
  paging.respond(database.read(request, state => {
    _ = state.building(id)
    state.models.all().page(wanted.from, wanted.limit, (model, _) => {
      row = view(state, id, model)
      if row.is_empty() { none } else { some(row) }
    })
  }))
}

data NewReserve is Json { count: Reserve }

fn save_reserve(caller: Staff, request: Request, id: Id, model: Id, new: NewReserve) -> Response {
  database.write(request, caller, (state, tx) => {
    _ = state.building(id)
    _ = error.found(state.models.get(model))
    planning.set_reserve(edit state, edit tx, id, model, new.count)
    http.json_of(200, view(state, id, model))
  })
}
