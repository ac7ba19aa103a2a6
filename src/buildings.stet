// The routes for buildings. Each has one cupboard, and its own delivery time.
import json { Json }
import server/http { Request, Response }
import server/verbs { Verbs }
import ./access { Staff }
import ./ids { Id }
import ./paging
import ./state { Building, LeadDays, database }

pub fn add_routes(edit router: http.Router<Text>) {
  router.read("GET /buildings", list)
  router.write("PUT /buildings/:id", save)
}

data BuildingView is Json { id: Text, lead_days: Int }

fn list(_: Staff, request: Request, wanted: paging.Wanted) -> Response {
  paging.respond(database.read(request, state => {
    state.buildings.all().page(wanted.from, wanted.limit, (id, building) => {
      some(BuildingView { id, lead_days: building.lead_days })
    })
  }))
}

data Settings is Json { lead_days: LeadDays }

fn save(caller: Staff, request: Request, id: Id, settings: Settings) -> Response {
  database.write(request, caller, (state, _) => {
    state.buildings.put(id, Building { lead_days: settings.lead_days })
    http.json_of(200, BuildingView { id, lead_days: settings.lead_days })
  })
}
