// The stored data. Its parts have the tables' indexes, the lookups that use them, the rules that
// every change has to follow, and what's proved of all the rows (soundness and counts).
part indexes, lookups, rules, soundness, counts

import error
import server/saved_state { Tx }
import server/store
import ./model { Model }
import ./order { Order, OrderStatus, can_move }
import ./printer { Printer }
import ./purchase { Delivery, Purchase }
import ./slot { Removed, SlotId, has_one_of_each }

pub type LeadDays = Int where 0 <= it <= 365

// `lead_days` is how long an order takes to arrive once it's placed.
pub data Building { lead_days: LeadDays }

// Supplies and steering are worked out over a whole building, so this bounds one request's work.
pub const max_printers_per_building = 1000

// How many cartridges of one model a building keeps beyond what its low printers need.
pub type Reserve = Int where 0 <= it <= 100

// One cartridge in a cupboard. It has room for just one promise, so it can't be promised twice.
pub data Spare { building: Text, model: Text, promised_to: SlotId? = none }

pub spec fn Spare.is_free_in(self, building: Str, models: [Text]) -> Bool {
  @promised_to is none and @building == building and models.has(@model)
}

// `spare` is the one that's taken to have gone into the printer.
pub data Replacement { building: Text, printer: Text, removed: Removed, spare: Text? }

pub type State {
  pub buildings: store.Table<Text, Building> = store.Table(),
  pub models: store.Table<Text, Model> = store.Table(),
  pub printers: store.Table<Text, Printer, store.InMemory, PrinterIndexes> = store.Table(),
  pub spares: store.Table<Text, Spare, store.InMemory, SpareIndexes> = store.Table(),
  pub orders: store.Table<Text, Order, store.InMemory, OrderIndexes> = store.Table(),
  pub replacements: store.Table<Text, Replacement, store.InMemory, ReplacementIndexes> =
    store.Table(),
  pub reserves: store.Table<(Text, Text), Reserve> = store.Table(),  // by building and model
  pub purchases: store.Table<Text, Purchase, store.InMemory, PurchaseIndexes> = store.Table(),
  pub deliveries: store.Table<(Text, Text), Delivery> = store.Table(),  // by purchase and note
}

pub State is store.Tables

pub const database = saved_state.Database<State>.new()
