// The routes with which staff record what they've bought, and follow it until it has all come.
import error
import json { Json }
import server/http { Request, Response }
import server/verbs { Verbs }
import ./access { Staff }
import ./buying
import ./ids { Id }
import ./paging { PageSize }
import ./purchase { Count, Purchase, Reference, max_total }
import ./state { State, database, statuses_add_up }

// The usual limit is too small for 1,000 lines whose models have long ids.
const max_body_with_lines = 256 * 1024

const max_time_from_now = 24h * 365

pub fn add_routes(edit router: http.Router<Text>) {
  router.read("GET /buildings/:id/purchases", list)
  router.read("GET /purchases/:id", show)
  router.write("PATCH /purchases/:id", reschedule)
  router.write("POST /purchases/:id/cancel", cancel)
  router.with(http.Options { max_body: max_body_with_lines }, group => {
    group.write("POST /buildings/:id/purchases", record)
    group.write("POST /purchases/:id/deliveries", deliver)
  })
}

data LineView is Json { model: Text, ordered: Int, delivered: Int, canceled: Int, outstanding: Int }

data PurchaseView is Json {
  id: Text,
  reference: Text,
  expected_at: Moment,
  is_open: Bool,
  is_overdue: Bool,
  lines: List<LineView>,
}

fn view(state: State, id: Str, purchase: Purchase, now: Moment) -> PurchaseView {
  claim if state.is_sound() and identical(state.purchases.row(id), some(purchase)) {
    every line in result.lines { is_true_of(line, state, id) }
  }

  is_open = state.has_outstanding(id)
  PurchaseView {
    id,
    reference: purchase.reference,
    expected_at: purchase.expected_at,
    is_open,
    is_overdue: is_open and now > purchase.expected_at,
    lines: purchase.ordered.map((model, ordered) => line_view(state, id, model, ordered)),
  }
}

fn line_view(state: State, id: Str, model: Str, ordered: Count) -> LineView {
  claim if state.lines_add_up() and ordered == state.ordered_on((id, model)) {
    is_true_of(result, state, id)
  }

  proof statuses_add_up(state, (id, model))
  LineView {
    model,
    ordered,
    delivered: state.count_on(id, model, :delivered),
    canceled: state.count_on(id, model, :canceled),
    outstanding: state.count_on(id, model, :placed),
  }
}

// It shows what was ordered and what has become of those orders, and that adds up.
spec fn is_true_of(shown: LineView, state: State, id: Text) -> Bool {
  line = (id, shown.model)
  shown.ordered == state.ordered_on(line)
    and shown.ordered == shown.delivered + shown.canceled + shown.outstanding
    and shown.delivered == state.orders_with(line, :delivered).size()
    and shown.canceled == state.orders_with(line, :canceled).size()
}

data Wanted is http.Query { open: Bool = false, from: Text = "", limit: PageSize = 50 }

fn list(_: Staff, request: Request, id: Id, wanted: Wanted) -> Response {
  now = Clock.now()
  paging.respond(database.read(request, state => {
    _ = state.building(id)
    rows = state.purchases.all_with_key(it => it.building, id).reversed()
    rows.page(wanted.from, wanted.limit, (purchase_id, purchase) => {
      if wanted.open and not state.has_outstanding(purchase_id) { return none }
      some(view(state, purchase_id, purchase, now))
    })
  }))
}

fn show(_: Staff, request: Request, id: Str) -> PurchaseView {
  now = Clock.now()
  database.read(request, state => view(state, id, state.purchase(id), now))
}

data SentLine is Json { model: Id, count: Count }

data NewPurchase is Json {
  reference: Reference,
  lines: List<SentLine>,
  expected_at: Moment? = none,
}

fn record(caller: Staff, request: Request, id: Id, new: NewPurchase) -> Response {
  database.write(request, caller, (state, tx) => {
    lead_days = state.building(id).lead_days
    purchase = Purchase {
      building: id,
      reference: new.reference,
      expected_at: checked_time(new.expected_at else (tx.now + 24h * lead_days), tx.now),
      ordered: checked_counts(state, new.lines),
    }

    purchase_id = buying.buy(edit state, edit tx, purchase)
    http.json_of(201, view(state, purchase_id, purchase, tx.now))
  })
}

data NewDelivery is Json { note: Reference, lines: List<SentLine> }

fn deliver(caller: Staff, request: Request, id: Str, new: NewDelivery) -> Response {
  database.write(request, caller, (state, tx) => {
    purchase = state.purchase(id)
    buying.receive(edit state, edit tx, id, new.note, checked_counts(state, new.lines))
    http.json_of(200, view(state, id, purchase, tx.now))
  })
}

fn cancel(caller: Staff, request: Request, id: Str) -> Response {
  database.write(request, caller, (state, tx) => {
    buying.cancel(edit state, edit tx, id)
    http.json_of(200, view(state, id, state.purchase(id), tx.now))
  })
}

data NewTime is Json { expected_at: Moment }

fn reschedule(caller: Staff, request: Request, id: Str, new: NewTime) -> Response {
  database.write(request, caller, (state, tx) => {
    buying.reschedule(edit state, id, checked_time(new.expected_at, tx.now))
    http.json_of(200, view(state, id, state.purchase(id), tx.now))
  })
}

// Returns the count of each model.
fn checked_counts(state: State, lines: [SentLine]) -> Map<Text, Count> {
  var counts = Map<Text, Count>()
  for line in lines {
    _ = error.check_field(
      "lines",
      state.models.get(line.model),
      "has a model that isn't in the catalog",
    )
    if counts.has(line.model) { fail error.bad_request("A model may only be on one line.") }
    counts[line.model] = line.count
  }

  if not (1 <= lines.sum(line => Int(line.count)) <= max_total) {
    fail error.bad_request("The lines must add up to between 1 and 1,000 cartridges.")
  }

  counts
}

fn checked_time(expected_at: Moment, now: Moment) -> Moment {
  if not (now - max_time_from_now <= expected_at <= now + max_time_from_now) {
    fail error.bad_request("expected_at must be within 365 days of now.")
  }

  expected_at
}
