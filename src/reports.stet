// What a caller is told about its book.
import json { Json }
import time
import ./access { Caller }
import ./protocol { UnpairedQuery }
import ./records { Record, RecordId, Unpaired }
import ./sides { BySide, Side }
import ./state { owner_of, State }
import ./terms { Term }

const page_size = 500

// `next` is the cursor for the following page, and is left out of the last one.
pub data Page<T> { items: List<T>, next: Text? }
pub Page<T: Json> is Json

pub data Summary is Json { as_of: BySide<time.Date?>, unpaired: Int }

pub fn summary(state: State, caller: Caller) -> Summary {
  Summary {
    as_of: state.dates_of(caller.partner).as_of,
    unpaired: state.unpaired.count_under(caller.partner),
  }
}

pub data RecordView is Json { id: RecordId, revision: Int, terms: Map<Text, Text> }

fn record_view(record: Record) -> RecordView {
  var terms = Map<Text, Text>()
  for term in Term.all {
    if record.terms.value(term).text() is some(text) { terms[term.name] = text }
  }

  RecordView { id: record.id, revision: record.revision, terms }
}

pub data UnpairedView is Json { side: Side, record: RecordView }

fn unpaired_view(side: Side, unpaired: Unpaired) -> UnpairedView {
  UnpairedView { side, record: record_view(unpaired.record) }
}

pub fn unpaired(state: State, caller: Caller, query: UnpairedQuery) -> Page<UnpairedView> {
  rows = state.unpaired.all().under(caller.partner)
  page = rows.page(query.cursor, page_size, (key, row) => unpaired_view(owner_of(key), row))
  Page { items: page.items, next: page.next }
}
