// The stored data, and the rules that every change to it has to follow. The bank keeps a book with
// each partner, and every key begins with that partner's name.
import time
import server/saved_state
import server/store
import ./records { Record, RecordId, Unpaired }
import ./sides { BySide, Side }

pub data Dates {
  as_of: BySide<time.Date?> = BySide { bank: none, partner: none },  // of each side's latest list
  last_shared: time.Date? = none,  // the latest date that both lists have had at once
}

// The partner, the name of the side that owns the record, and that side's id for it.
pub type RecordKey = (Text, Text, RecordId)

pub fn record_key(partner: Str, side: Side, id: RecordId) -> RecordKey { (partner, side.name, id) }

pub fn owner_of(key: RecordKey) -> Side {
  Side.from_name(key.1) else panic("every key comes from record_key")
}

pub type State {
  pub dates: store.Table<Text, Dates> = store.Table(),
  pub unpaired: store.Table<RecordKey, Unpaired> = store.Table(),
}

pub State is store.Tables

pub const database = saved_state.Database<State>.new()

pub State is saved_state.Stored {
  fn rules(_before: State, _after: State, edit _tx: saved_state.Tx) {}
}

pub fn State.dates_of(self, partner: Str) -> Dates { @dates.get(partner) else Dates {} }

// In the order of their ids.
pub fn State.unpaired_of(self, partner: Str, side: Side) -> List<Unpaired> {
  @unpaired.all().under((partner, side.name)).values()
}

pub fn State.records_of(self, partner: Str, side: Side) -> Map<RecordId, Record> {
  Map.of(@unpaired_of(partner, side), unpaired => (unpaired.record.id, unpaired.record))
}
