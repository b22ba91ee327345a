// The requests that write. Each edits a draft of the State, which is discarded if the request is
// refused, so none has to undo its earlier edits.
import json { Json }
import time
import ./access { Caller }
import ./normalize { WrittenRecord }
import ./records { Record, RecordId, Unpaired }
import ./refusal { Refusal }
import ./sides { Side }
import ./state { record_key, State }
import ./terms { Terms }

// ## Lists

pub type Listing = Map<RecordId, Terms>

pub fn normalize_list(written: [WrittenRecord], writer: Side) -> Listing {
  var listing = Listing()
  for record in written {
    if listing.has(record.id) {
      fail Refusal(:bad_record, "record {record.id} is listed twice")
    }

    listing[record.id] = record.normalize(writer)
  }

  listing
}

pub data ListChanges is Json { added: Int = 0, amended: Int = 0, withdrawn: Int = 0 }

// Makes the caller's records exactly those in the listing.
pub fn replace_list(
  edit state: State,
  caller: Caller,
  as_of: time.Date,
  listing: Listing,
) -> ListChanges {
  set_date(edit state, caller, as_of)

  var changes = ListChanges {}
  current = state.records_of(caller.partner, caller.side)
  for id, _ in current {
    if listing.has(id) { continue }
    withdraw(edit state, caller, id)
    changes.withdrawn += 1
  }

  for id, terms in listing {
    match current.get(id) {
      none => {
        key = record_key(caller.partner, caller.side, id)
        state.unpaired.insert(key, Unpaired { record: Record(id, terms) })
        changes.added += 1
      }
      some(record) => if record.terms != terms {
        set_terms(edit state, caller, id, terms)
        changes.amended += 1
      }
    }
  }

  changes
}

fn withdraw(edit state: State, caller: Caller, id: RecordId) {
  state.unpaired.remove(record_key(caller.partner, caller.side, id))
}

fn set_terms(edit state: State, caller: Caller, id: RecordId, terms: Terms) {
  key = record_key(caller.partner, caller.side, id)
  _ = state.unpaired.update(key, unpaired => unpaired.record.amend(terms))
}

// A side can correct a mistyped date, even to an earlier one, until the other side has used it too.
fn set_date(edit state: State, caller: Caller, as_of: time.Date) {
  var dates = state.dates_of(caller.partner)
  if dates.last_shared is some(last_shared) and as_of < last_shared {
    fail Refusal(:old_date, "both sides have already sent lists as of {last_shared}")
  }

  dates.as_of.of(caller.side) = as_of
  if dates.as_of.bank == dates.as_of.partner { dates.last_shared = as_of }
  state.dates.put(caller.partner, dates)
}
