// What happens to the stored data when staff make a purchase, and as it's delivered or changed.
part buying_terms

import error
import server/saved_state { Tx }
import ./order { Order, OrderStatus }
import ./orders
import ./planning
import ./purchase { Count, Delivery, Purchase }
import ./state { LineId, State, line_of, one_more_at_most, same_size }

// Places one order for each cartridge, and returns the purchase's id.
pub fn buy(edit state: State, edit tx: Tx, purchase: Purchase) -> Text {
  claim if succeeds { state.may_follow(old state) }
  claim if succeeds {
    (old state).purchases.row(result) is none
      and identical(state.purchases.row(result), some(purchase))
      and state.purchases.differs_only_at((old state).purchases, result)
  }

  // Nothing comes into the cupboard yet.
  claim if succeeds { state.has_stock_of(old state) }

  id = tx.new_id()
  if state.purchases.has_conflict(id, purchase) {
    fail error.conflict("That building has used that reference.", code: "reference_taken")
  }

  state.purchases.insert(id, purchase)
  spec is_ready = (old state).is_sound()
  spec opened = state
  prove if is_ready { is_filling(state, id) }

  place_awaited_drafts(edit state, id, purchase)
  models = purchase.ordered.keys()
  for done, model in models {
    invariant if is_ready {
      only_placed(opened, state, id, purchase.building) and is_filling(state, id)
    }

    invariant if is_ready {
      every earlier in models[..done] { is_full(state, (id, earlier)) }
    }

    fill_line(edit state, edit tx, id, purchase, model)
  }

  prove if is_ready { state.lines_add_up() and state.purchases_are_housed() }
  prove if is_ready { state.has_reserves_of(old state, purchase.building) }
  prove if is_ready {
    every other: Text { state.awaiter_of(other) == (old state).awaiter_of(other) }
  }

  prove if is_ready { state.serves_printers(purchase.building) }

  planning.plan(edit state, edit tx, purchase.building)
  id
}

fn place_awaited_drafts(edit state: State, id: Str, purchase: Purchase) {
  proved require identical(state.purchases.row(id), some(purchase))

  claim if (old state).orders_fit() { only_placed(old state, state, id, purchase.building) }
  claim if is_filling(old state, id) { is_filling(state, id) }

  for slot in planning.serving_order(state, purchase.building) {
    (order_id, order) = state.order_for(slot) else continue
    if order.status == :draft and needs_more_orders(state, id, purchase, order.model) {
      spec before = state
      state.orders.put(order_id, order.placed_on(id, purchase.expected_at))
      proof line_grows(before, state, order_id, (id, order.model))
    }
  }
}

// Places the reserve's drafts, oldest first, and then new orders.
fn fill_line(edit state: State, edit tx: Tx, id: Str, purchase: Purchase, model: Str) {
  proved require identical(state.purchases.row(id), some(purchase))

  claim only_placed(old state, state, id, purchase.building)
  claim if is_filling(old state, id) { is_filling(state, id) }
  claim is_full(state, (id, model))
  claim every line: LineId {
    if is_full(old state, line) { is_full(state, line) }
  }

  building = purchase.building
  while needs_more_orders(state, id, purchase, model) {
    invariant only_placed(old state, state, id, building)
    invariant if is_filling(old state, id) { is_filling(state, id) }
    invariant every line: LineId {
      if is_full(old state, line) { is_full(state, line) }
    }

    drafts = state.orders.all_with_key(it => it.for_reserve, (building, model)).limit(1).to_list()
    spec before = state
    if drafts.first() is some((order_id, draft)) {
      state.orders.put(order_id, draft.placed_on(id, purchase.expected_at))
      proof line_grows(before, state, order_id, (id, model))
    } else {
      order_id = tx.new_id()
      extra = Order { building, model, awaited_by: none, drafted_at: tx.now }
      state.orders.insert(order_id, extra.placed_on(id, purchase.expected_at))
      proof line_grows(before, state, order_id, (id, model))
    }
  }
}

// Whether a new purchase has more of this model than it has orders for.
fn needs_more_orders(state: State, id: Str, purchase: Purchase, model: Str) -> Bool {
  claim if identical(state.purchases.row(id), some(purchase)) {
    result == not is_full(state, (id, model))
  }

  purchase.ordered.get(model) is some(count) and state.total_on(id, model) < count
}

// Delivers this many outstanding orders of each model. If it fails, the store undoes its edits.
pub fn receive(edit state: State, edit tx: Tx, id: Str, note: Str, counts: Map<Text, Count>) {
  claim if succeeds { state.may_follow(old state) }

  // A note is only accepted once.
  claim if (old state).deliveries.row((id, note)) is not none {
    fails and identical(state, old state)
  }

  claim if succeeds {
    state.deliveries.row((id, note)) is not none
      and state.deliveries.differs_only_at((old state).deliveries, (id, note))
  }

  // Each spare that it brings is one of this purchase's orders, and none leaves.
  claim if succeeds and (old state).is_sound() { only_stocked(old state, state, id) }

  if state.deliveries.has((id, note)) {
    fail error.conflict("That delivery note has already been counted.", code: "note_taken")
  }

  purchase = open_purchase(state, id)
  spec is_ready = (old state).is_sound()
  for model, count in counts {
    invariant if is_ready { is_receiving(old state, state, id, purchase.building) }

    for _ in 0..count {
      invariant if is_ready { is_receiving(old state, state, id, purchase.building) }

      order_id = oldest_outstanding(state, id, model)
        else fail error.conflict("That's more than is outstanding.", code: "too_many")
      _ = orders.take_in(edit state, order_id, tx.now)
    }
  }

  planning.plan(edit state, edit tx, purchase.building)
  state.deliveries.insert((id, note), Delivery { at: tx.now })
}

pub fn cancel(edit state: State, edit tx: Tx, id: Str) {
  claim if succeeds {
    state.may_follow(old state) and state.has_stock_of(old state)
  }

  purchase = open_purchase(state, id)
  for order_id in outstanding(state, id) {
    invariant only_closed(old state, state, id, :canceled)
    invariant if (old state).is_sound() { state.is_sound_outside(purchase.building) }

    _ = orders.close_order(edit state, order_id, :canceled, tx.now)
  }

  planning.plan(edit state, edit tx, purchase.building)
}

// The planner doesn't go by dates, and instructions are worked out when they're asked for.
pub fn reschedule(edit state: State, id: Str, expected_at: Moment) {
  claim if succeeds { state.may_follow(old state) }
  claim if succeeds {
    (old state).purchases.row(id) is some(was)
      and identical(state.purchases.row(id), some(Purchase { ..was, expected_at }))
      and state.purchases.differs_only_at((old state).purchases, id)
  }

  state.purchases.put(id, Purchase { ..open_purchase(state, id), expected_at })
  for order_id in outstanding(state, id) {
    invariant only_redated(old state, state)

    _ = state.orders.update(order_id, row => { row.expected_at = expected_at })
  }

  prove state.has_counts_of(old state, none)
  prove every other: Text { state.awaiter_of(other) == (old state).awaiter_of(other) }
}

fn open_purchase(state: State, id: Str) -> Purchase {
  purchase = state.purchase(id)
  if not state.has_outstanding(id) {
    fail error.conflict("That purchase is closed.", code: "wrong_status")
  }

  purchase
}

fn outstanding(state: State, id: Str) -> List<Text> {
  claim every order_id in result { is_outstanding(state.orders.row(order_id), id) }

  state.orders.all_with_key(it => it.outstanding_on, id).keys()
}

fn oldest_outstanding(state: State, id: Str, model: Str) -> Text? {
  claim if result is some(order_id) { is_outstanding(state.orders.row(order_id), id) }

  rows = state.orders.all_with_key(it => it.line, (id, model, OrderStatus.placed.name))
  rows.limit(1).keys().first()
}
