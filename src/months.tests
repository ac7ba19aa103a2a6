// Three printers at work for three simulated months, with faulty gauges and counters that reset.
import json { Json }
import random
import server/scenarios { TestClient, day, move_clock }
import ./office {
  add_agent, all_listed, early_discards, now, settle_at, spare_count, staff, with_office,
}

// `stray` is one reading of anything at all. The others last for several readings in a row. The
// gauge sticks, dips 30 points or more, sags a step, is lifted by shaking, or is wild every time.
type Fault = stray | stick | dip | sag | shake | wild

// A printer as it really is. Its cartridges give 1300 pages, though they're rated for 1000.
data Machine {
  id: Text,
  agent: TestClient,
  pages_per_shift: Int,
  faults: List<Fault>,
  toner: Int = 1300,
  counter: Int = 40_000,
  changes: Int = 0,
  false_levels: List<Int> = [],  // what the gauge is going to show
  shifts_since_fault: Int = 0,
  has_run_dry: Bool = false,
  has_run_dry_unforeseen: Bool = false,
}

// A sound gauge moves in steps of ten.
fn Machine.true_level(self) -> Int { @toner.ceil_div(130) * 10 }

fn Machine.gauge(edit self, edit rng: random.Rng) -> Int {
  if @false_levels.is_empty() {
    @shifts_since_fault += 1
    if @shifts_since_fault > 2 and rng.below(8) == 0 {
      @shifts_since_fault = 0
      @false_levels = @spell_of(edit rng)
    }
  }

  @false_levels.pop() else @true_level()
}

fn Machine.spell_of(self, edit rng: random.Rng) -> List<Int> {
  level = @true_level()
  fault = if @faults.size == 1 { @faults[0] } else { @faults[rng.below(@faults.size)] }
  match fault {
    :stray => [rng.below(11) * 10]
    :stick => List.filled(2 + rng.below(27), level)
    :dip => List.filled(2 + rng.below(5), rng.below(max(level / 10 - 2, 1)) * 10)
    :sag => List.filled(2 + rng.below(5), max(level - 10, 0))
    :shake => List.filled(2 + rng.below(5), max(level, rng.below(8) * 10))
    :wild => List.filled_by(2 + rng.below(5), _ => rng.below(11) * 10)
  }
}

fn Machine.work_shift(edit self, edit rng: random.Rng) {
  printed = min(@pages_per_shift / 2 + rng.below(@pages_per_shift), @toner)
  @toner -= printed
  @counter = if rng.below(60) == 0 { 0 } else { @counter + printed }
  level = @gauge(edit rng)
  _ = office.check_in(@agent, level, @counter)

  if @toner == 0 {
    @has_run_dry = true
    if office.black(@id, "is_low") != "true" { @has_run_dry_unforeseen = true }
  }

  // Someone fits the spare that's waiting once the print starts to fade.
  if @toner < 130 and office.black(@id, "spare") != "null" {
    @toner = 1300
    @changes += 1
    @false_levels = []
  }
}

data Awaited is Json { id: Text, expected_at: Moment? }
data Stocked is Json { id: Text }
data Change is Json { spare: Text? }

fn orders_with(status: Str) -> List<Awaited> {
  all_listed<Awaited>("orders", query: "status={status}")
}

fn do_the_ordering() {
  for order in orders_with("draft") { _ = staff().post("/orders/{order.id}/place", "") }
  for order in orders_with("placed") {
    if order.expected_at is some(at) and at <= now() {
      _ = staff().post("/orders/{order.id}/deliver", "")
    }
  }
}

fn run_for_three_months(seed: u64, faults: List<Fault>) -> List<Machine> {
  var rng = random.new(seed)
  var machines = [5, 10, 20].map(pace => {
    Machine { id: "p{pace}", agent: add_agent("p{pace}"), pages_per_shift: pace, faults }
  })

  for _ in 0..90 {
    for _ in 0..4 {
      move_clock(day / 4)
      for edit machine in machines { machine.work_shift(edit rng) }
    }

    do_the_ordering()

    // However wrong the gauges are, there's never more than one cartridge waiting for each printer.
    expect spare_count() + orders_with("placed").size <= machines.size
  }

  for machine in machines {
    _ = settle_at(machine.agent, machine.true_level(), machine.counter)
  }

  machines
}

fn expect_true_books(machines: [Machine]) {
  changes = machines.sum(machine => machine.changes)
  expect changes >= 8
  expect all_listed<Change>("replacements", query: "early=false").size == changes
  expect early_discards().int_at("items.size") == 0
  expect orders_with("delivered").size + orders_with("placed").size <= changes + machines.size
}

test "over three months of bad readings, no printer runs dry and nothing extra is bought"
    with scenarios {
  set_time_limit(5m)
  seed = u64(each(1, 2, 3))
  with_office(() => {
    machines = run_for_three_months(seed, [:stray])
    expect machines.all(machine => not machine.has_run_dry)
    expect_true_books(machines)
  })
}

test "gauges that dip or are shaken for several readings do no more harm" with scenarios {
  set_time_limit(5m)
  seed = u64(each(1, 2))
  faults: List<Fault> = each([:dip], [:shake], [:stray, :dip, :shake])
  with_office(() => {
    machines = run_for_three_months(seed, faults)
    expect machines.all(machine => not machine.has_run_dry)
    expect_true_books(machines)
  })
}

// A gauge that comes unstuck late in a step can overstate what's left by that step, which is 130
// pages. That's a week's work for the slowest printer, so its order may come late, as with seed 5.
test "gauges that stick for up to a week keep the books true, and no printer runs dry unforeseen"
    with scenarios {
  set_time_limit(5m)
  seed = u64(each(1, 5))
  faults: List<Fault> = each([:stick], [:stick, :stray, :dip, :shake])
  with_office(() => {
    machines = run_for_three_months(seed, faults)
    expect machines.all(machine => not machine.has_run_dry_unforeseen)
    expect machines[1..].all(machine => not machine.has_run_dry)
    expect_true_books(machines)
  })
}

// These can show a change that never happened, or hide one that did.
test "whatever the gauges show, every cartridge that's bought is in the cupboard or the history"
    with scenarios {
  set_time_limit(5m)
  seed = u64(each(1, 2))
  faults: List<Fault> = each([:wild], copy Fault.all)
  with_office(() => {
    _ = run_for_three_months(seed, faults)
    used = all_listed<Change>("replacements").filter_map(change => copy change.spare)
    kept = all_listed<Stocked>("spares", query: "from=")
    expect used.size >= 8
    expect (used + kept.map(spare => copy spare.id)).sorted()
      == orders_with("delivered").map(order => copy order.id).sorted()
  })
}
