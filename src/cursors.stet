// The cursors that clients hold. The store starts again at the top if it can't read one of its own,
// which is called a position here. So a client's has a checksum too, of the position and of the
// report that it belongs to.
import json { Json }
import xxh
import ./access { Caller }
import ./pairs { PairNumber, Status }
import ./records { RecordId, UnpairedStatus }
import ./refusal { Refusal }
import ./sides { Side }

// A paged report with its filter. If the keys of its table or index ever change, rename its case,
// since the store won't be able to read the old positions.
pub type Report =
  | pairs(status: Status?)
  | unpaired(status: UnpairedStatus?)
  | history(pair: PairNumber?, side: Side?, id: RecordId?)
  | disputes

// The checksum is of this JSON, so a change to it would spoil the cursors that clients hold.
data Checked { book_name: Text, report: Report, position: Text }
Checked is Json { book_name as "partner" }

pub fn Report.cursor_at(self, caller: Caller, position: Str) -> Text {
  checked = json.encode(Checked { book_name: caller.book_name, report: self, position })
  "{position}.{xxh.xxh64(checked).hex(16)}"
}

// An empty cursor asks for the first page, as an empty position does.
pub fn Report.position_of(self, caller: Caller, cursor: Str) -> Text fails Refusal {
  if cursor.is_empty() { return "" }

  (position, _) = cursor.cut_last('.')
  if cursor != @cursor_at(caller, position) {
    fail Refusal(:bad_request, "the cursor is damaged, or is from another book, report or filter")
  }

  position
}
