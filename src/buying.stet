// What happens to the stored data when staff make a purchase, and as it's delivered or changed.
import error
import server/saved_state { Tx }
import ./order { Order, OrderStatus }
import ./orders
import ./planning
import ./purchase { Count, Delivery, Purchase }
import ./state { State }

// Places one order for each cartridge, and returns the purchase's id.
pub fn buy(edit state: State, edit tx: Tx, purchase: Purchase) -> Text {
  id = tx.new_id()
  if state.purchases.has_conflict(id, purchase) {
    fail error.conflict("That building has used that reference.", code: "reference_taken")
  }

  state.purchases.insert(id, purchase)
  place_awaited_drafts(edit state, id, purchase)
  for model in purchase.ordered.keys() { fill_line(edit state, edit tx, id, purchase, model) }
  planning.plan(edit state, edit tx, purchase.building)
  id
}

fn place_awaited_drafts(edit state: State, id: Str, purchase: Purchase) {
  for slot in planning.serving_order(state, purchase.building) {
    (order_id, order) = state.order_for(slot) else continue
    if order.status == :draft and has_room(state, id, purchase, order.model) {
      state.orders.put(order_id, order.placed_on(id, purchase.expected_at))
    }
  }
}

// Places the reserve's drafts, oldest first, and then new orders.
fn fill_line(edit state: State, edit tx: Tx, id: Str, purchase: Purchase, model: Str) {
  building = purchase.building
  while has_room(state, id, purchase, model) {
    drafts = state.orders.all_with_key(it => it.for_reserve, (building, model)).limit(1).to_list()
    if drafts.first() is some((order_id, draft)) {
      state.orders.put(order_id, draft.placed_on(id, purchase.expected_at))
    } else {
      extra = Order { building, model, awaited_by: none, drafted_at: tx.now }
      state.orders.insert(tx.new_id(), extra.placed_on(id, purchase.expected_at))
    }
  }
}

// Whether a new purchase has more of this model than it has placed orders for.
fn has_room(state: State, id: Str, purchase: Purchase, model: Str) -> Bool {
  purchase.ordered.get(model) is some(count) and state.count_on(id, model, :placed) < count
}

// Delivers this many outstanding orders of each model. If it fails, the store undoes its edits.
pub fn receive(edit state: State, edit tx: Tx, id: Str, note: Str, counts: Map<Text, Count>) {
  if state.deliveries.has((id, note)) {
    fail error.conflict("That delivery note has already been counted.", code: "note_taken")
  }

  purchase = open_purchase(state, id)
  state.deliveries.insert((id, note), Delivery { at: tx.now })
  for model, count in counts {
    for _ in 0..count {
      order_id = oldest_outstanding(state, id, model)
        else fail error.conflict("That's more than is outstanding.", code: "too_many")
      _ = orders.take_in(edit state, order_id, tx.now)
    }
  }

  planning.plan(edit state, edit tx, purchase.building)
}

pub fn cancel(edit state: State, edit tx: Tx, id: Str) {
  purchase = open_purchase(state, id)
  for order_id in outstanding(state, id) {
    _ = orders.close_order(edit state, order_id, :canceled, tx.now)
  }

  planning.plan(edit state, edit tx, purchase.building)
}

// The planner doesn't go by dates, and instructions are worked out when they're asked for.
pub fn reschedule(edit state: State, id: Str, expected_at: Moment) {
  state.purchases.put(id, Purchase { ..open_purchase(state, id), expected_at })
  for order_id in outstanding(state, id) {
    _ = state.orders.update(order_id, row => { row.expected_at = expected_at })
  }
}

fn open_purchase(state: State, id: Str) -> Purchase {
  purchase = state.purchase(id)
  if not state.has_outstanding(id) {
    fail error.conflict("That purchase is closed.", code: "wrong_status")
  }

  purchase
}

fn outstanding(state: State, id: Str) -> List<Text> {
  state.orders.all_with_key(it => it.outstanding_on, id).keys()
}

fn oldest_outstanding(state: State, id: Str, model: Str) -> Text? {
  rows = state.orders.all_with_key(it => it.line, (id, model, OrderStatus.placed.name))
  rows.limit(1).keys().first()
}
