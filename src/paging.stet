// Reads a report a page at a time. The store starts again at the top if it can't read a cursor of
// its own, which is called a position here. So a client's has a checksum too, of the position and
// of the report that it belongs to.
import json { Json }
import xxh
import server/store
import ./access { Caller }
import ./pairs { PairNumber, Status }
import ./records { RecordId, UnpairedStatus }
import ./refusal { Refusal }
import ./sides { Side }

const page_size = 500

// `next` is the cursor for the following page, and is left out of the last one.
pub data Page<T> { items: List<T>, next: Text? }
pub Page<T: Json> is Json

pub fn Page.map<T, U>(self, convert: fn(T) -> U) -> Page<U> {
  Page { items: @items.map(convert), next: @next }
}

// A paged report with its filter. If the keys of its table or index ever change, rename its case,
// since the store won't be able to read the old positions.
pub type Report =
  | pairs(status: Status?)
  | unpaired(status: UnpairedStatus?)
  | history(pair: PairNumber?, side: Side?, id: RecordId?)
  | disputes

// Where a page starts. Only `Report.start_at` makes one, so no page is read from a cursor that
// hasn't been checked.
pub type PageStart { book_name: Text, report: Report, position: Text }

// A cursor's checksum is of this JSON, so a change to it would spoil those that clients hold.
PageStart is Json { book_name as "partner" }

fn PageStart.cursor(self) -> Text { "{@position}.{xxh.xxh64(json.encode(self)).hex(16)}" }

// An empty cursor asks for the first page, as an empty position does.
pub fn Report.start_at(self, caller: Caller, cursor: Str) -> PageStart fails Refusal {
  (position, _) = cursor.cut_last('.')
  start = PageStart { book_name: caller.book_name, report: self, position }
  if not cursor.is_empty() and cursor != start.cursor() {
    fail Refusal(:bad_request, "the cursor is damaged, or is from another book, report or filter")
  }

  start
}

// Reads one page of these rows, and makes the cursor for the next. The store ends a page early if
// its items are large, so their type can affect where it ends.
pub inline fn PageStart.read<K: store.SavedKey, V: Copy + Owned, In: store.Place<V>, O: store.Order<K, V, In>, Item: Owned>(
  self,
  take rows: store.Iter<K, V, In, O>,
  to_item: fn(K, V) -> Item,
) -> Page<Item> {
  require not rows.has_started

  page = rows.page(@position, page_size, (key, row) => to_item(key, row))
  Page {
    items: page.items,
    next: page.next.map(position => PageStart { ..self, position }.cursor()),
  }
}

// Each item is a row with its key.
pub inline fn PageStart.read_rows<K: store.SavedKey, V: Copy + Owned, In: store.Place<V>, O: store.Order<K, V, In>>(
  self,
  take rows: store.Iter<K, V, In, O>,
) -> Page<(K, V)> {
  require not rows.has_started

  @read(rows, (key, row) => (key, row))
}
