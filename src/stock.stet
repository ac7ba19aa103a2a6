// The routes that show how many cartridges of each model a building has, and has coming.
import json { Json }
import server/http { Request, Response }
import server/verbs { Verbs }
import ./access { Staff }
import ./ids { Id }
import ./order { OrderStatus }
import ./paging
import ./state { State, database }

pub fn add_routes(edit router: http.Router<Text>) { router.read("GET /buildings/:id/stock", list) }

data StockView is Json { model: Text, free: Int, promised: Int, coming: Int, to_buy: Int }

fn view(state: State, building: Str, model: Str) -> StockView {
  StockView {
    model,
    free: state.spares.count_by(it => it.free, (building, model)),
    promised: state.spares.count_by(it => it.promised, (building, model)),
    coming: state.orders.count_by(it => it.open, (building, model, OrderStatus.placed.name)),
    to_buy: state.orders.count_by(it => it.open, (building, model, OrderStatus.draft.name)),
  }
}

fn StockView.is_empty(self) -> Bool { [@free, @promised, @coming, @to_buy].all(n => n == 0) }

fn list(_: Staff, request: Request, id: Id, wanted: paging.Wanted) -> Response {
  paging.respond(database.read(request, state => {
    _ = state.building(id)
    state.models.all().page(wanted.from, wanted.limit, (model, _) => {
      row = view(state, id, model)
      if row.is_empty() { none } else { some(row) }
    })
  }))
}
