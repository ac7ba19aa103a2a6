// The routes with which staff place drafted orders, and confirm their delivery.
import error
import json { Json }
import server/http { Request, Response }
import server/saved_state { Tx }
import server/verbs { Verbs }
import ./access { Staff }
import ./ids { Id }
import ./order { Order, OrderStatus, can_move }
import ./paging { PageSize }
import ./planning
import ./slot { SlotId }
import ./state { Spare, State, database }

pub fn add_routes(edit router: http.Router<Text>) {
  router.read("GET /buildings/:id/orders", list)
  router.write("POST /orders/:id/place", place)
  router.write("POST /orders/:id/deliver", deliver)
  router.write("POST /orders/:id/cancel", cancel)
}

data OrderView {
  id: Text,
  model: Text,
  status: OrderStatus,
  awaited_by: SlotId?,
  drafted_at: Moment,
  expected_at: Moment?,
  closed_at: Moment?,
  purchase: Text?,
}

OrderView is Json { writes_null = true }

fn view(id: Str, order: Order) -> OrderView {
  OrderView {
    id,
    model: order.model,
    status: order.status,
    awaited_by: order.awaited_by,
    drafted_at: order.drafted_at,
    expected_at: order.expected_at,
    closed_at: order.closed_at,
    purchase: order.purchase,
  }
}

data Wanted is http.Query { status: OrderStatus? = none, from: Text = "", limit: PageSize = 50 }

fn list(_: Staff, request: Request, id: Id, wanted: Wanted) -> Response {
  paging.respond(database.read(request, state => {
    _ = state.building(id)
    rows = if wanted.status is some(status) {
      state.orders.all_with_key(it => it.status, (id, status.name))
    } else {
      state.orders.all_with_key(it => it.building, id)
    }

    rows.reversed()
      .page(wanted.from, wanted.limit, (order_id, order) => some(view(order_id, order)))
  }))
}

fn order_to_move(state: State, id: Str, to: OrderStatus) -> Order {
  order = state.order(id)
  if not can_move(order.status, to) {
    fail error.conflict("That order's status is {order.status}.", code: "wrong_status")
  }

  order
}

fn place(caller: Staff, request: Request, id: Str) -> Response {
  database.write(request, caller, (state, tx) => {
    place_order(edit state, edit tx, id)
    http.json_of(200, view(id, state.order(id)))
  })
}

fn place_order(edit state: State, edit tx: Tx, id: Str) {
  claim if succeeds { state.may_follow(old state) }

  var order = order_to_move(state, id, :placed)
  order.status = :placed
  order.expected_at = tx.now + 24h * state.lead_days(order.building)
  state.orders.put(id, order)
  prove every other: Text { state.awaiter_of(other) == (old state).awaiter_of(other) }
  prove state.has_counts_of(
    old state,
    if order.awaited_by is none { some(order.building) } else { none },
  )
  prove if (old state).is_sound() { state.is_sound_outside(order.building) }

  // A reserve's draft is now free for any printer. Another stays with the one that awaits it.
  if order.awaited_by is none { planning.plan(edit state, edit tx, order.building) }
}

fn deliver(caller: Staff, request: Request, id: Str) -> Response {
  database.write(request, caller, (state, tx) => {
    http.json_of(200, view(id, confirm_delivery(edit state, edit tx, id)))
  })
}

fn confirm_delivery(edit state: State, edit tx: Tx, id: Str) -> Order {
  claim if succeeds { state.may_follow(old state) }

  // Only an open order can be delivered, so confirming it again changes nothing.
  spec status = (old state).orders.row(id)?.status
  claim succeeds == (status == :draft or status == :placed)
  claim if fails { identical(state, old state) }
  claim if succeeds and (old state).is_sound() { state.orders.row(id)?.status == :delivered }

  // It brings one cartridge, of the model that was ordered, and no other spare comes or goes.
  claim if succeeds {
    (old state).orders.row(id) is some(ordered)
      and (old state).spares.row(id) is none
      and state.spares.row(id) is some(spare)
      and spare.building == ordered.building
      and spare.model == ordered.model
  }

  claim every other: Text {
    other == id or (state.spares.row(other) is none) == ((old state).spares.row(other) is none)
  }

  order = take_in(edit state, id, tx.now)
  prove if (old state).is_sound() { state.is_sound_outside(order.building) }
  prove state.stocks_deliveries_since(old state)

  planning.plan(edit state, edit tx, order.building)
  order
}

// The cartridge goes into the cupboard under its order's id. The caller has to plan afterward.
pub fn take_in(edit state: State, id: Str, now: Moment) -> Order {
  claim if succeeds and (old state).is_sound_outside(result.building) {
    state.is_sound_outside(result.building)
  }

  order = close_order(edit state, id, :delivered, now)
  spec closed = state
  state.spares.insert(id, Spare { building: order.building, model: order.model })
  prove state.has_counts_of(closed, order.building)

  order
}

fn cancel(caller: Staff, request: Request, id: Str) -> Response {
  database.write(request, caller, (state, tx) => {
    http.json_of(200, view(id, cancel_order(edit state, edit tx, id)))
  })
}

fn cancel_order(edit state: State, edit tx: Tx, id: Str) -> Order {
  claim if succeeds { state.may_follow(old state) }

  order = close_order(edit state, id, :canceled, tx.now)
  planning.plan(edit state, edit tx, order.building)
  order
}

pub fn close_order(edit state: State, id: Str, to: OrderStatus, now: Moment) -> Order {
  proved require not to.is_open()

  claim if succeeds and (old state).is_sound_outside(result.building) {
    state.is_sound_outside(result.building)
  }

  var order = order_to_move(state, id, to)
  order.close(to, now)
  state.orders.put(id, order)
  prove every other: Text {
    other == id or state.awaiter_of(other) == (old state).awaiter_of(other)
  }

  prove state.has_counts_of(old state, order.building)
  order
}
