// The routes for the history of cartridge changes, which shows the ones that were discarded early.
import json { Json }
import server/http { Request, Response }
import server/verbs { Verbs }
import ./access { Staff }
import ./cartridge { Evidence }
import ./ids { Id }
import ./model { Colorant }
import ./paging { PageSize }
import ./state { Replacement, database }
import ./supplies

pub fn add_routes(edit router: http.Router<Text>) {
  router.read("GET /buildings/:id/replacements", list)
  router.write("POST /printers/:id/replacements", record)
}

// All but `spare` describe the cartridge that was taken out.
data ReplacementView {
  printer: Text,
  colorant: Colorant,
  at: Moment,
  known_by: Evidence,
  model: Text,
  pages_printed: Int,
  percent_left: Int?,
  pages_left: Int?,
  is_early: Bool,
  spare: Text?,
}

ReplacementView is Json { writes_null = true }

fn view(replacement: Replacement) -> ReplacementView {
  removed = replacement.removed
  ReplacementView {
    printer: replacement.printer,
    colorant: removed.colorant,
    at: removed.at,
    known_by: removed.evidence,
    model: removed.model,
    pages_printed: removed.pages_printed,
    percent_left: removed.percent_left,
    pages_left: removed.pages_left,
    is_early: removed.is_early(),
    spare: replacement.spare,
  }
}

data Wanted is http.Query { early: Bool = false, from: Text = "", limit: PageSize = 50 }

fn list(_: Staff, request: Request, id: Id, wanted: Wanted) -> Response {
  paging.respond(database.read(request, state => {
    _ = state.building(id)
    rows = if wanted.early {
      state.replacements.all_with_key(it => it.early_in, id)
    } else {
      state.replacements.all_with_key(it => it.building, id)
    }

    rows.reversed().page(wanted.from, wanted.limit, (_, replacement) => some(view(replacement)))
  }))
}

data Fitted is Json { colorant: Colorant, is_from_cupboard: Bool = true }

fn record(caller: Staff, request: Request, id: Id, fitted: Fitted) -> Response {
  database.write(request, caller, (state, tx) => {
    replacement =
      supplies.record_by_hand(edit state, edit tx, id, fitted.colorant, fitted.is_from_cupboard)
    http.json_of(201, view(replacement))
  })
}
