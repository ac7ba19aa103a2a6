// The part of `State.is_sound` that counts rows. Other proofs only have to show which rows a change
// leaves alone, by `has_reserves_of` and `has_lines_of`, and the counts follow from that.
part of state

pub spec fn State.counts_agree(self, unplanned: Text?) -> Bool {
  @reserves_are_drafted(unplanned) and @lines_add_up() and @purchases_are_housed()
}

pub spec fn State.has_counts_of(self, before: State, unplanned: Text?) -> Bool {
  @has_reserves_of(before, unplanned) and @has_lines_of(before)
}

// ## Reserves

// A building and a model.
pub type Bin = (Text, Text)

// Each has as many drafts as it's short of. Even before planning, there are none without a reserve.
pub spec fn State.reserves_are_drafted(self, unplanned: Text?) -> Bool {
  every bin: Bin {
    if bin.0 != unplanned or @reserves.row(bin) is none { @is_drafted(bin) }
  }
}

pub spec fn State.is_drafted(self, bin: Bin) -> Bool {
  opaque
  @drafts_for(bin).size() == @short_of(bin)
}

pub spec fn State.short_of(self, bin: Bin) -> Int {
  reserve = @reserves.row(bin) else 0
  max(reserve - @free_spares(bin).size() - @free_orders(bin).size(), 0)
}

pub spec fn State.free_spares(self, bin: Bin) -> SpecMap<Text, Spare> {
  @spares.contents().filter((_, spare) => free_spare_bin(spare) == bin)
}

pub spec fn State.free_orders(self, bin: Bin) -> SpecMap<Text, Order> {
  @orders.contents().filter((_, order) => free_order_bin(order) == bin)
}

pub spec fn State.drafts_for(self, bin: Bin) -> SpecMap<Text, Order> {
  @orders.contents().filter((_, order) => reserve_draft_bin(order) == bin)
}

// Three kinds of row count toward a reserve, and each of these gives the bin of one kind. A spare
// is free if it isn't promised, and so is a placed order if nobody awaits it. A draft that nobody
// awaits is never free, since it's the reserve's own.
spec fn free_spare_bin(row: Spare?) -> Bin? {
  spare = try row
  if spare.promised_to is none { (spare.building, spare.model) } else { none }
}

spec fn free_order_bin(row: Order?) -> Bin? {
  order = try row
  if order.status == :placed and order.awaited_by is none {
    (order.building, order.model)
  } else {
    none
  }
}

spec fn reserve_draft_bin(row: Order?) -> Bin? {
  order = try row
  if order.is_for_reserve() { (order.building, order.model) } else { none }
}

// The same rows count toward this reserve.
pub spec fn State.has_bin_of(self, before: State, bin: Bin) -> Bool {
  @has_shortfall_of(before, bin) and every id: Text {
    (reserve_draft_bin(@orders.row(id)) == bin) == (reserve_draft_bin(before.orders.row(id)) == bin)
  }
}

// The reserve is as large as before, and has the same free spares and free orders.
pub spec fn State.has_shortfall_of(self, before: State, bin: Bin) -> Bool {
  @reserves.row(bin) == before.reserves.row(bin) and every id: Text {
    (free_spare_bin(@spares.row(id)) == bin) == (free_spare_bin(before.spares.row(id)) == bin)
      and (free_order_bin(@orders.row(id)) == bin) == (free_order_bin(before.orders.row(id)) == bin)
  }
}

pub proof fn bin_stays(before: State, after: State, bin: Bin) {
  claim if after.has_shortfall_of(before, bin) { after.short_of(bin) == before.short_of(bin) }
  claim if after.has_bin_of(before, bin) { after.is_drafted(bin) == before.is_drafted(bin) }

  if after.has_shortfall_of(before, bin) {
    same_size(before.free_spares(bin), after.free_spares(bin))
    same_size(before.free_orders(bin), after.free_orders(bin))
  }

  if after.has_bin_of(before, bin) { same_size(before.drafts_for(bin), after.drafts_for(bin)) }
}

// No reserve has gained a draft, and those outside this building are as they were.
pub spec fn State.has_reserves_of(self, before: State, unplanned: Text?) -> Bool {
  claim if result and before.reserves_are_drafted(unplanned) {
    @reserves_are_drafted(unplanned)
  } by {
    reserves_stay(before, self, unplanned)
  }

  leaves_reserves(before, self, unplanned)
}

spec fn leaves_reserves(before: State, after: State, unplanned: Text?) -> Bool {
  identical(after.reserves, before.reserves)
    and (every id: Text {
      agree_outside(
        free_spare_bin(before.spares.row(id)),
        free_spare_bin(after.spares.row(id)),
        unplanned,
      )
    })
    and every id: Text {
      (was, now) = (before.orders.row(id), after.orders.row(id))
      agree_outside(free_order_bin(was), free_order_bin(now), unplanned)
        and agree_outside(reserve_draft_bin(was), reserve_draft_bin(now), unplanned)
        and (reserve_draft_bin(now) is none or reserve_draft_bin(now) == reserve_draft_bin(was))
    }
}

spec fn agree_outside(was: Bin?, now: Bin?, unplanned: Text?) -> Bool {
  was == now or (lies_in(was, unplanned) and lies_in(now, unplanned))
}

spec fn lies_in(bin: Bin?, building: Text?) -> Bool {
  if bin is some(it) { it.0 == building }
}

proof fn reserves_stay(before: State, after: State, unplanned: Text?) {
  claim if leaves_reserves(before, after, unplanned) and before.reserves_are_drafted(unplanned) {
    after.reserves_are_drafted(unplanned)
  }

  if leaves_reserves(before, after, unplanned) and before.reserves_are_drafted(unplanned) {
    prove every bin: Bin {
      if bin.0 != unplanned { after.is_drafted(bin) }
    } by {
      bin_stays(before, after, bin)
    }

    prove every bin: Bin {
      after.drafts_for(bin).size() <= before.drafts_for(bin).size()
    } by {
      no_larger(after.drafts_for(bin), before.drafts_for(bin))
    }
  }
}

// ## Purchases

// A purchase's id and a model.
pub type LineId = (Text, Text)

// Each has one order for every cartridge that it ordered, and no other order names a purchase.
pub spec fn State.lines_add_up(self) -> Bool {
  opaque
  every line: LineId { @orders_on(line).size() == @ordered_on(line) }
}

// An order is in its purchase's building.
pub spec fn State.purchases_are_housed(self) -> Bool {
  every id: Text {
    if @orders.row(id) is some(order) and order.purchase is some(purchase) {
      @purchases.row(purchase)?.building == order.building
    }
  }
}

pub spec fn State.ordered_on(self, line: LineId) -> Int {
  if @purchases.row(line.0) is some(purchase) { purchase.ordered.get(line.1) else 0 } else { 0 }
}

pub spec fn State.orders_on(self, line: LineId) -> SpecMap<Text, Order> {
  @orders.contents().filter((_, order) => line_of(order) == line)
}

pub spec fn State.orders_with(self, line: LineId, status: OrderStatus) -> SpecMap<Text, Order> {
  @orders.contents().filter((_, order) => line_of(order) == line and order.status == status)
}

pub spec fn line_of(row: Order?) -> LineId? {
  order = try row
  (try order.purchase, order.model)
}

// Each line ordered as many as before, and has the same orders.
pub spec fn State.has_lines_of(self, before: State) -> Bool {
  claim if result and before.lines_add_up() { @lines_add_up() } by { lines_stay(before, self) }

  leaves_lines(before, self)
    and (every id: Text {
      @purchases.row(id)?.building == before.purchases.row(id)?.building
    })
    and every id: Text {
      if before.orders.row(id) is some(was) { @orders.row(id)?.building == was.building }
    }
}

spec fn leaves_lines(before: State, after: State) -> Bool {
  (every line: LineId { after.ordered_on(line) == before.ordered_on(line) }) and every id: Text {
    line_of(after.orders.row(id)) == line_of(before.orders.row(id))
  }
}

proof fn lines_stay(before: State, after: State) {
  claim if leaves_lines(before, after) and before.lines_add_up() { after.lines_add_up() }

  if leaves_lines(before, after) {
    prove every line: LineId {
      after.orders_on(line).size() == before.orders_on(line).size()
    } by {
      same_size(before.orders_on(line), after.orders_on(line))
    }
  }
}

// Each of a line's orders is delivered, canceled or outstanding.
pub proof fn statuses_add_up(state: State, line: LineId) {
  spec delivered = state.orders_with(line, :delivered)
  spec canceled = state.orders_with(line, :canceled)
  spec placed = state.orders_with(line, :placed)
  claim state.orders_on(line).size() == delivered.size() + canceled.size() + placed.size()

  closed = delivered.union(canceled)
  sizes_add(delivered, canceled, closed)            // The closed orders are of two kinds.
  sizes_add(closed, placed, state.orders_on(line))  // The rest are placed.
}

// ## Sizes of maps

pub proof fn no_larger<V>(part: SpecMap<Text, V>, whole: SpecMap<Text, V>) {
  require every id: Text {
    if part.has(id) { whole.has(id) }
  }

  claim part.size() <= whole.size()
}

pub proof fn same_size<V>(one: SpecMap<Text, V>, other: SpecMap<Text, V>) {
  require every id: Text { one.has(id) == other.has(id) }
  claim one.size() == other.size()
}

pub proof fn one_more_at_most<V>(before: SpecMap<Text, V>, after: SpecMap<Text, V>, added: Text) {
  require every id: Text {
    if after.has(id) { id == added or before.has(id) }
  }

  claim after.size() <= before.size() + 1

  no_larger(after.without(added), before)
}

proof fn sizes_add<V>(one: SpecMap<Text, V>, other: SpecMap<Text, V>, both: SpecMap<Text, V>) {
  require every id: Text {
    both.has(id) == (one.has(id) or other.has(id)) and not (one.has(id) and other.has(id))
  }

  claim both.size() == one.size() + other.size()

  pigeonhole(both.keys(), id => id, one.keys() + other.keys())
  pigeonhole(one.keys() + other.keys(), id => id, both.keys())
}
