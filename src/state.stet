// The stored data, and the rules that every change has to follow.
import server/saved_state { Tx }
import server/store
import ./printer { Model }

pub type LeadDays = Int where 0 <= it <= 365

// `lead_days` is how long an order takes to arrive once it's placed.
pub data Building { lead_days: LeadDays }

pub type State {
  pub buildings: store.Table<Text, Building> = store.Table(),
  pub models: store.Table<Text, Model> = store.Table(),
}

pub State is store.Tables

pub const database = saved_state.Database<State>.new()

pub State is saved_state.Stored {
  fn rules(before: State, after: State, edit tx: Tx) {
    // A new table won't compile until it's listed here.
    State { buildings, models } = after

    buildings_stay = buildings.all_changes(before.buildings, (_, _, now) => now is not none)
    tx.guard_rule("a building is never removed", buildings_stay)

    models_stay = models.all_changes(before.models, (_, was, now) => {
      was is none or was?.colorant == now?.colorant
    })

    tx.guard_rule("a model is never removed, and keeps its colorant", models_stay)
  }
}
