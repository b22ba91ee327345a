// The stored data, and the rules that every change to it has to follow. The bank keeps a book with
// each partner, and every key begins with that partner's name.
import time
import server/saved_state
import server/store
import ./sides { BySide }

pub data Dates {
  as_of: BySide<time.Date?> = BySide { bank: none, partner: none },  // of each side's latest list
  last_shared: time.Date? = none,  // the latest date that both lists have had at once
}

pub type State { pub dates: store.Table<Text, Dates> = store.Table() }

pub State is store.Tables

pub const database = saved_state.Database<State>.new()

pub State is saved_state.Stored {
  fn rules(_before: State, _after: State, edit _tx: saved_state.Tx) {}
}

pub fn State.dates_of(self, partner: Str) -> Dates { @dates.get(partner) else Dates {} }
