// The routes for the catalog of cartridge models.
import error
import json { Json }
import server/http { Request, Response }
import server/verbs { Verbs }
import ./access { Staff }
import ./cartridge { RatedPages }
import ./ids { Id }
import ./model { Colorant, Model }
import ./paging
import ./state { database }

pub fn add_routes(edit router: http.Router<Text>) {
  router.read("GET /models", list)
  router.write("PUT /models/:id", save)
}

data ModelView is Json { id: Text, colorant: Colorant, rated_pages: Int }

fn view(id: Str, model: Model) -> ModelView {
  ModelView { id, colorant: model.colorant, rated_pages: model.rated_pages }
}

fn list(_: Staff, request: Request, wanted: paging.Wanted) -> Response {
  paging.respond(database.read(request, state => {
    state.models.all().page(wanted.from, wanted.limit, (id, model) => some(view(id, model)))
  }))
}

data Details is Json { colorant: Colorant, rated_pages: RatedPages }

fn save(caller: Staff, request: Request, id: Id, details: Details) -> Response {
  database.write(request, caller, (state, _) => {
    // Printers are matched to spares by model alone, so this would put cyan in a black slot.
    if state.models.get(id) is some(known) and known.colorant != details.colorant {
      fail error.conflict("A model's colorant can't be changed.", code: "colorant_is_fixed")
    }

    model = Model { colorant: details.colorant, rated_pages: details.rated_pages }
    state.models.put(id, model)
    http.json_of(200, view(id, model))
  })
}
