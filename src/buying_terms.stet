// The terms in which the claims about purchases say what each step does.
part of buying

// ## Placing

// Only orders have changed. Each is a draft that this purchase has placed, or is new.
spec fn only_placed(before: State, after: State, purchase: Text, building: Text) -> Bool {
  identical(after, State { ..before, orders: after.orders }) and every id: Text {
    match (before.orders.row(id), after.orders.row(id)) {
      (was, none) => was is none
      (was, some(now)) => was == now
        or (is_outstanding(now, purchase)
          and now.building == building
          and now.awaited_by == was?.awaited_by
          and if was is some(draft) {
            draft.status == :draft and draft.building == building and draft.model == now.model
          })
    }
  }
}

spec fn is_outstanding(order: Order?, purchase: Text) -> Bool {
  order?.status == :placed and order?.purchase == purchase
}

// No line has too many orders, and only this purchase's may have too few.
spec fn is_filling(state: State, purchase: Text) -> Bool {
  every line: LineId {
    state.orders_on(line).size() <= state.ordered_on(line)
      and (line.0 == purchase or is_full(state, line))
  }
}

spec fn is_full(state: State, line: LineId) -> Bool {
  state.orders_on(line).size() >= state.ordered_on(line)
}

// An order is put on a line that isn't full.
proof fn line_grows(before: State, after: State, id: Text, grown: LineId) {
  require identical(after.purchases, before.purchases) and not is_full(before, grown)
  require line_of(before.orders.row(id)) is none and line_of(after.orders.row(id)) == grown
  require every other: Text {
    other == id or after.orders.row(other) == before.orders.row(other)
  }

  claim if is_filling(before, grown.0) { is_filling(after, grown.0) }
  claim every line: LineId {
    if is_full(before, line) { is_full(after, line) }
  }

  one_more_at_most(before.orders_on(grown), after.orders_on(grown), id)
  prove every line: LineId {
    if line != grown {
      after.orders_on(line).size() == before.orders_on(line).size()
    }
  } by {
    if line != grown { same_size(before.orders_on(line), after.orders_on(line)) }
  }
}

// ## Closing

// An order that has changed was outstanding on this purchase, and now has this status.
spec fn only_closed(before: State, after: State, purchase: Text, status: OrderStatus) -> Bool {
  every id: Text {
    (was, now) = (before.orders.row(id), after.orders.row(id))
    was == now
      or (is_outstanding(was, purchase) and now?.status == status and now?.purchase == purchase)
  }
}

// The cupboards have only gained the spares of this purchase's orders that have been delivered.
spec fn only_stocked(before: State, after: State, purchase: Text) -> Bool {
  every id: Text {
    if after.has_delivered_since(before, id) {
      after.orders.row(id)?.purchase == purchase
    } else {
      after.spares.row(id)?.model == before.spares.row(id)?.model
    }
  }
}

// Part of a delivery has been taken in, and hasn't been shared out yet.
spec fn is_receiving(before: State, after: State, purchase: Text, building: Text) -> Bool {
  after.is_sound_outside(building)
    and only_closed(before, after, purchase, :delivered)
    and only_stocked(before, after, purchase)
    and after.stocks_deliveries_since(before)
    and every id: Text { after.holder_of(id) == before.holder_of(id) }
}

// The orders are as they were, but for when they're expected.
spec fn only_redated(before: State, after: State) -> Bool {
  every id: Text {
    match (before.orders.row(id), after.orders.row(id)) {
      (some(was), some(now)) => now == Order { ..was, expected_at: now.expected_at }
      (was, now) => was == now
    }
  }
}
