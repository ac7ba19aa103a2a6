// The stored data, and the rules that every change has to follow.
import error
import server/saved_state { Tx }
import server/store
import ./printer { Model, Printer }

pub type LeadDays = Int where 0 <= it <= 365

// `lead_days` is how long an order takes to arrive once it's placed.
pub data Building { lead_days: LeadDays }

pub data PrinterIndexes { building: store.Index<Text>, token: store.Index<Text> }

pub PrinterIndexes is store.Indexes<Text, Printer> {
  fn add_keys(edit self, _id: Text, printer: Printer) {
    @building.add(printer.building)
    @token.add_unique(printer.token_hash)
  }
}

pub type State {
  pub buildings: store.Table<Text, Building> = store.Table(),
  pub models: store.Table<Text, Model> = store.Table(),
  pub printers: store.Table<Text, Printer, store.InMemory, PrinterIndexes> = store.Table(),
}

pub State is store.Tables

pub const database = saved_state.Database<State>.new()

// These fail with 404 if there's no such row.
pub fn State.building(self, id: Str) -> Building { error.found(@buildings.get(id)) }
pub fn State.printer(self, id: Str) -> Printer { error.found(@printers.get(id)) }

pub State is saved_state.Stored {
  fn rules(before: State, after: State, edit tx: Tx) {
    // A new table won't compile until it's listed here.
    State { buildings, models, printers } = after

    buildings_stay = buildings.all_changes(before.buildings, (_, _, now) => now is not none)
    tx.guard_rule("a building is never removed", buildings_stay)

    models_stay = models.all_changes(before.models, (_, was, now) => {
      was is none or was?.colorant == now?.colorant
    })

    tx.guard_rule("a model is never removed, and keeps its colorant", models_stay)

    is_housed = printers.all_new_values(before.printers, it => it.building, id => buildings.has(id))
    tx.guard_rule("a printer is in a known building", is_housed)

    usage_only_grows = printers.all_changes(before.printers, (_, was, now) => {
      (earlier, later) = (was else return true, now else return true)
      later.pages.total >= earlier.pages.total
        and later.color_pages.total >= earlier.color_pages.total
    })

    tx.guard_rule("the pages that a printer has printed never go down", usage_only_grows)
  }

  // An agent's token may be replaced, or its printer retired, while its request is waiting.
  fn check_caller(self, user: saved_state.AppUser, _now: Moment) {
    hash = user.key_hash else return
    if @printers.find(it => it.token, hash) is none { fail error.new(401, code: "token_revoked") }
  }
}
