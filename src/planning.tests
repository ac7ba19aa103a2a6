// Drives the server with generated steps, and checks the whole building after each one. The checks
// use only what the API shows, and none of the planner's code.
import json { Json }
import server/scenarios { TestClient, day, move_clock }
import ./office {
  Kind, add_agent, add_spare, all_listed, record_change, settle_at, staff, with_office,
}

type Few = Int where 0 <= it <= 2
type Level = empty | low | half | full
type Move = place | deliver | cancel

type Step =
  | report(Few, Level)
  | busy_day(Few)
  | stock(Few)
  | lose_spare(Few)
  | move(Few, Move)
  | fit_by_hand(Few)
  | swap_printer(Few)

type Steps = List<Step> where it.size <= 25

// p0 and p1 compete for K1, and p1 and p2 for K2.
const models_of: List<List<Text>> = [["K1", "K1-XL"], ["K2", "K1"], ["K2"]]
const stocked: List<Text> = ["K1", "K1-XL", "K2"]

data Holder is Json { printer: Text }
data ShownSpare is Json { id: Text, model: Text, promised_to: Holder? }

data ShownOrder is Json {
  id: Text,
  model: Text,
  status: Text,
  awaited_by: Holder?,
  purchase: Text?,
}

fn open_orders(building: Str = "north") -> List<ShownOrder> {
  all_listed<ShownOrder>("orders", building)
    .filter(order => order.status == "draft" or order.status == "placed")
}

// `reserves` has the reserve of each model in `stocked`.
fn check_building(reserves: [Int; 3] = [0; 3], building: Str = "north") {
  (spares, orders) = (all_listed<ShownSpare>("spares", building), open_orders(building))
  not_awaited = orders.filter(order => order.awaited_by is none)
  for i, model in stocked {
    free = spares.count(spare => spare.model == model and spare.promised_to is none)
    placed = not_awaited.count(order => order.model == model and order.status == "placed")
    drafts = not_awaited.count(order => order.model == model and order.status == "draft")
    expect drafts == max(reserves[i] - free - placed, 0)
  }

  for i, models in models_of {
    holder = some(Holder { printer: "p{i}" })
    promised = spares.filter(spare => spare.promised_to == holder)
    awaited = orders.filter(order => order.awaited_by == holder)

    // A printer that's low here has exactly one cartridge coming, and any other has none.
    shown = staff().get("/printers/p{i}")
    is_low_here =
      shown.text_at("building") == building and shown.json_at("cartridges.0.is_low") == "true"
    expect promised.size + awaited.size == if is_low_here { 1 } else { 0 }
    expect promised.all(spare => models.has(spare.model))
      and awaited.all(order => models.has(order.model))

    // Nothing is bought for it while a cartridge that would do is free.
    if awaited.first() is some(order) {
      expect not spares.any(spare => spare.promised_to is none and models.has(spare.model))
      expect order.status == "placed"
        or not not_awaited.any(other => other.status == "placed" and models.has(other.model))
    }
  }
}

fn add_numbered(i: Int) -> TestClient { add_agent("p{i}", Kind { models: models_of[i] }) }

fn take_step(edit agents: List<TestClient>, edit pages: [Int; 3], step: Step) {
  match step {
    :report(i, level) => _ = settle_at(agents[i], [0, 10, 50, 100][Int(level)], pages[i])
    :busy_day(i) => {
      move_clock(day)
      pages[i] += 300
      _ = office.check_in(agents[i], 50, pages[i])
    }
    :stock(i) => _ = add_spare(stocked[i])
    :lose_spare(i) => if all_listed<ShownSpare>("spares").get(i) is some(spare) {
      expect staff().delete("/spares/{spare.id}").status() == 204
    }
    :move(i, move) => if open_orders().get(i) is some(order) {
      is_allowed = move == :deliver or (move == :place) == (order.status == "draft")
      expect staff().post("/orders/{order.id}/{move}", "").status()
        == if is_allowed { 200 } else { 409 }
    }
    :fit_by_hand(i) => {
      move_clock(day)
      expect record_change("p{i}").status() == 201
    }
    :swap_printer(i) => {
      expect staff().delete("/printers/p{i}").status() == 204
      agents[i] = add_numbered(i)
    }
  }
}

test "every low printer has exactly one cartridge coming, whatever happens" (steps: Steps)
    with scenarios {
  set_time_limit(5m)
  with_office(() => {
    var agents = List.filled_by(3, i => add_numbered(i)), pages = [0; 3]
    for agent in agents { _ = settle_at(agent, 10) }
    for step in steps {
      take_step(edit agents, edit pages, step)
      check_building()
    }
  })
}

const level_of = [8, 5, 30]
type Shelf = List<Few> where 1 <= it.size <= 4

test "a change takes one spare if any fits, and the one that will be missed least" (
  levels: [Few; 3],
  shelf: Shelf,
  is_by_hand: Bool,
) with scenarios {
  set_time_limit(5m)
  changed = each(0, 1, 2)
  with_office(() => {
    agents = List.filled_by(3, i => add_numbered(i))
    for i, agent in agents { _ = settle_at(agent, level_of[levels[i]]) }
    for i in shelf { _ = add_spare(stocked[i]) }
    before = all_listed<ShownSpare>("spares")
    if is_by_hand { _ = record_change("p{changed}") } else { _ = settle_at(agents[changed], 100) }

    after = all_listed<ShownSpare>("spares")
    gone = before.filter(spare => not after.any(kept => kept.id == spare.id))
    fitting = before.filter(spare => models_of[changed].has(spare.model))
    expect gone.size == min(fitting.size, 1) and gone.all(spare => fitting.has(spare))

    // Its own comes first, then a free one, then that of the fullest printer with the last id.
    fullest_first = [0, 1, 2].sorted_by(i => (-level_of[levels[i]], -i))
    var holders: List<Holder?> = [Holder { printer: "p{changed}" }, none]
    for i in fullest_first { holders.push(Holder { printer: "p{i}" }) }
    if holders.first_where(it => fitting.any(spare => spare.promised_to == it)) is some(holder) {
      expect gone[0].promised_to == holder
    }

    check_building()
  })
}

// ## Reserves and purchases

// A count for each model in `stocked`. A model whose count is 0 gets no line.
type Counts = [Few; 3]

// A purchase is picked by its place in the list, and a note by its number.
type Errand =
  | other(Step)
  | reserve(Few, Few)
  | buy(Counts)
  | receive(Few, Few, Counts)
  | cancel(Few)

type Errands = List<Errand> where it.size <= 20

data ShownLine is Json {
  model: Text,
  ordered: Int,
  delivered: Int,
  canceled: Int,
  outstanding: Int,
}

data ShownPurchase is Json { id: Text, is_open: Bool, lines: List<ShownLine> }

// What staff would have on paper.
data Books {
  reserves: [Int; 3] = [0; 3],
  bought: Map<Text, Counts> = Map(),
  notes: Set<(Text, Int)> = Set(),
}

fn lines_for(counts: Counts) -> List<(Text, Int)> {
  List.filled_by(3, i => (copy stocked[i], Int(counts[i]))).filter(((_, count)) => count > 0)
}

// Their ids, oldest first.
fn on_line(orders: [ShownOrder], purchase: Str, model: Str, status: Str) -> List<Text> {
  orders.reversed()
    .filter(order => order.purchase == purchase and order.model == model and order.status == status)
    .map(order => copy order.id)
}

fn check_books(books: Books) {
  check_building(books.reserves)
  (orders, purchases) = (all_listed<ShownOrder>("orders"), all_listed<ShownPurchase>("purchases"))
  expect purchases.map(purchase => copy purchase.id) == books.bought.keys().reversed()
  for purchase in purchases {
    expect purchase.lines.map(line => (copy line.model, line.ordered))
      == lines_for(books.bought[purchase.id])
    expect purchase.is_open == purchase.lines.any(line => line.outstanding > 0)
    for line in purchase.lines {
      expect line.ordered == line.delivered + line.canceled + line.outstanding
      expect line.delivered == on_line(orders, purchase.id, line.model, "delivered").size
      expect line.canceled == on_line(orders, purchase.id, line.model, "canceled").size
      expect line.outstanding == on_line(orders, purchase.id, line.model, "placed").size
    }
  }
}

fn check_delivery(edit books: Books, purchase: ShownPurchase, note: Int, counts: Counts) {
  (spares, orders, lines) = (all_listed<ShownSpare>("spares"), open_orders(), lines_for(counts))
  due = lines.flat_map(
    ((model, count)) => copy on_line(orders, purchase.id, model, "placed").first_items(count)
  )
  refusal = if lines.is_empty() {
    "bad_request"
  } else if books.notes.has((purchase.id, note)) {
    "note_taken"
  } else if not purchase.is_open {
    "wrong_status"
  } else if due.size < counts.sum(count => Int(count)) {
    "too_many"
  } else {
    ""
  }

  reply = office.receive(purchase.id, "{note}", lines)
  if refusal != "" {
    expect reply.text_at("error") == refusal
    expect all_listed<ShownSpare>("spares") == spares and open_orders() == orders
    return
  }

  expect reply.status() == 200
  expect all_listed<ShownSpare>("spares").map(spare => copy spare.id)
    == (spares.map(spare => copy spare.id) + due).sorted()
  books.notes.add((purchase.id, note))
}

test "reserves, purchases and low printers all add up, whatever happens" (errands: Errands)
    with scenarios {
  set_time_limit(5m)
  with_office(() => {
    var agents = List.filled_by(3, i => add_numbered(i)), pages = [0; 3], books = Books {}
    for agent in agents { _ = settle_at(agent, 10) }
    for errand in [Errand.reserve(0, 2), :buy([2, 1, 2])] + errands {
      purchases = all_listed<ShownPurchase>("purchases")
      match errand {
        :other(step) => take_step(edit agents, edit pages, step)
        :reserve(i, count) => {
          expect office.set_reserve(count, stocked[i]).status() == 200
          books.reserves[i] = count
        }
        :buy(counts) => if counts != [0; 3] {
          books.bought[office.buy("PO {purchases.size}", lines_for(counts)).text_at("id")] = counts
        }
        :receive(i, note, counts) =>
          check_delivery(edit books, purchases[i % purchases.size], note, counts)
        :cancel(i) => {
          purchase = purchases[i % purchases.size]
          expect office.cancel_purchase(purchase.id).status()
            == if purchase.is_open { 200 } else { 409 }
          expect open_orders().all(order => order.purchase != purchase.id)
        }
      }

      check_books(books)
    }
  })
}

// ## Moves

type Site = north | south

// A `Step` only handles north's spares and orders.
type Upheaval =
  | other(Step)
  | relocate(Few, Site)
  | reserve(Site, Few, Few)
  | stock_south(Few)
  | place_south(Few)

type Upheavals = List<Upheaval> where it.size <= 20

data ShownPrinter is Json { id: Text }
data ShownChange is Json { printer: Text, at: Moment }

// What a move has to leave as it was: the printer's readings and forecast, and each building's
// spares, placed orders and history.
fn kept_by_move(id: Str) -> List<Text> {
  shown = staff().get("/printers/{id}")
  var kept = ["floor", "papers", "status", "read_at", "pages_printed"].map(it => shown.json_at(it))
  for field in [
    "models", "reported_level", "percent_left", "pages_per_day", "days_left", "is_low",
  ] {
    kept.push(shown.json_at("cartridges.0.{field}"))
  }

  for site in Site.all {
    placed = open_orders(site.name).filter(order => order.status == "placed")
    kept.push(json.encode(placed.map(order => copy order.id)))
    kept.push(json.encode(all_listed<ShownSpare>("spares", site.name).map(spare => copy spare.id)))
    kept.push(json.encode(all_listed<ShownChange>("replacements", site.name)))
  }

  kept
}

test "both buildings add up, however printers move between them" (upheavals: Upheavals)
    with scenarios {
  set_time_limit(5m)
  with_office(() => {
    var agents = List.filled_by(3, i => add_numbered(i)), pages = [0; 3], reserves = [[0; 3]; 2]
    for agent in agents { _ = settle_at(agent, 10) }
    for upheaval in upheavals {
      match upheaval {
        :other(step) => take_step(edit agents, edit pages, step)
        :relocate(i, site) => {
          before = kept_by_move("p{i}")
          expect office.move_printer("p{i}", site.name).text_at("building") == site.name
          expect kept_by_move("p{i}") == before
        }
        :reserve(site, i, count) => {
          expect office.set_reserve(count, stocked[i], site.name).status() == 200
          reserves[Int(site)][i] = count
        }
        :stock_south(i) => _ = add_spare(stocked[i], "south")
        :place_south(i) => if open_orders("south").get(i) is some(order) {
          expect staff().post("/orders/{order.id}/place", "").status()
            == if order.status == "draft" { 200 } else { 409 }
        }
      }

      for site in Site.all { check_building(reserves[Int(site)], site.name) }
      everywhere = Site.all.flat_map(site => all_listed<ShownPrinter>("printers", site.name))
      expect everywhere.map(printer => copy printer.id).sorted() == ["p0", "p1", "p2"]
    }
  })
}
