// What a book's history is made of. An event holds all that it shows, so it reads the same after
// its records have been amended or withdrawn.
import time
import ./pairs { Answer, PairNumber }
import ./records { Ending, Record, RecordId }
import ./sides { BySide, Side }

// Each book counts its events from 1.
pub type EventNumber = Int

// `side` and `by` say whose request caused it, and with which of that side's tokens.
pub data Event { at: Moment, side: Side, by: Text, change: Change }

pub data NamedPair { number: PairNumber, ids: BySide<RecordId> }

// A date, a record or an answer always belongs to the event's side.
pub type Change =
  | dated(as_of: time.Date)
  | ended(pair: NamedPair, cause: Ending)
  | added(record: Record)
  | amended(record: Record, pair: NamedPair?)
  | withdrawn(record: Record)
  | paired(pair: NamedPair, by_hand: Bool)
  | answered(pair: NamedPair, answer: Answer)

pub fn Change.pair(self) -> NamedPair? {
  match self {
    :ended(pair, _) | :paired(pair, _) | :answered(pair, _) => pair
    :amended(_, pair) => pair
    :dated(_) | :added(_) | :withdrawn(_) => none
  }
}

pub fn Change.record(self) -> Record? {
  match self {
    :added(record) | :amended(record, _) | :withdrawn(record) => record
    :dated(_) | :ended(_, _) | :paired(_, _) | :answered(_, _) => none
  }
}
