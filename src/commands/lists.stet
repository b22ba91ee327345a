// Carries out a `list`, which adds, amends and withdraws the caller's records.
import json { Json }
import time
import ./amendments
import ./dates
import ../access { Caller }
import ../normalize { WrittenRecord }
import ../pairing
import ../records { Record, RecordId, Unpaired }
import ../refusal { Refusal }
import ../rejections
import ../sides { Side }
import ../specs/rejections_spec
import ../specs/rights_spec
import ../specs/ties_spec
import ../state { PairKey, record_key, State }
import ../terms { Terms }

pub type Listing = Map<RecordId, Terms>

pub fn normalize_list(written: [WrittenRecord], writer: Side) -> Listing {
  // No record is dropped or made up, and each is read from its writer's point of view.
  claim if succeeds {
    result.size == written.size
      and every record in written { result.get(record.id) == record.normalize(writer) }
  }

  var listing = Listing()
  for at, record in written {
    invariant listing.size == at and every done in written[..at] {
      done.normalize(writer) returns terms and listing.get(done.id) == terms
    }

    if listing.has(record.id) {
      fail Refusal(:bad_record, "record {record.id} is listed twice")
    }

    listing[record.id] = record.normalize(writer)
  }

  listing
}

pub data ListChanges is Json { added: Int = 0, amended: Int = 0, withdrawn: Int = 0 }

// Makes the caller's records exactly those in the listing.
pub fn replace_list(
  edit state: State,
  caller: Caller,
  as_of: time.Date,
  corrects: time.Date?,
  listing: Listing,
) -> ListChanges {
  claim if succeeds { rights_spec.is_edit_by(old state, state, caller) }
  claim rejections_spec.rejects_only(old state, state, none)
  claim rejections_spec.are_kept(old state, state, caller.side.other())
  claim if succeeds and (old state).is_valid() {
    ties_spec.are_unbroken(state, caller.book_name, (old state).book(caller.book_name).last_pair)
  }

  claim if succeeds and (old state).is_valid() {
    rights_spec.ends_pairs_as_asked(old state, state, caller.side, :list(as_of, corrects, listing))
  }

  claim if succeeds and (old state).is_valid() {
    state.book(caller.book_name).as_of.of(caller.side) == as_of and every id: RecordId {
      rights_spec.gives_terms(old state, state, caller, id, listing.get(id))
    }
  }

  claim if succeeds {
    (was, now) = ((old state).book(caller.book_name), state.book(caller.book_name))
    rights_spec.allows_date(was, as_of, corrects)
      and rights_spec.shares_date_as_asked(was, now, caller.side, :list(as_of, corrects, listing))
  }

  dates.set_date(edit state, caller, as_of, corrects)
  spec book = state.book(caller.book_name)

  var changes = ListChanges {}
  current = state.records_of(caller.book_name, caller.side)
  for id, _ in current {
    invariant rights_spec.is_edit_by(old state, state, caller)
    invariant if (old state).is_valid() {
      rights_spec.ends_pairs_as_asked(
        old state,
        state,
        caller.side,
        :list(as_of, corrects, listing),
      )
    }

    invariant state.book(caller.book_name) == book
    invariant if (old state).is_valid() {
      every each: RecordId {
        state.record(caller.book_name, caller.side, each)
          == if listing.has(each) or _rest.has(each) { current.get(each) } else { none }
      }
    }

    if listing.has(id) { continue }
    withdraw(edit state, caller, id)
    changes.withdrawn += 1
  }

  for id, terms in listing {
    invariant rights_spec.is_edit_by(old state, state, caller)
    invariant if (old state).is_valid() {
      rights_spec.ends_pairs_as_asked(
        old state,
        state,
        caller.side,
        :list(as_of, corrects, listing),
      )
    }

    invariant state.book(caller.book_name) == book
    invariant if (old state).is_valid() {
      every each: RecordId {
        if _rest.has(each) {
          state.record(caller.book_name, caller.side, each) == current.get(each)
        } else {
          rights_spec.gives_terms(old state, state, caller, each, listing.get(each))
        }
      }
    }

    match current.get(id) {
      none => {
        key = record_key(caller.book_name, caller.side, id)
        state.unpaired.insert(key, Unpaired { record: Record(id, terms) })
        changes.added += 1
      }
      some(record) => if record.terms != terms {
        amendments.set_terms(edit state, caller, id, terms)
        changes.amended += 1
      }
    }
  }

  pairing.match_unpaired(edit state, caller.book_name)
  changes
}

fn withdraw(edit state: State, caller: Caller, id: RecordId) {
  claim if succeeds { rights_spec.is_edit_by(old state, state, caller) }
  claim rejections_spec.rejects_only(old state, state, none)
  claim rejections_spec.are_kept(old state, state, caller.side.other())
  claim every key: PairKey {
    if (old state).pairs.row(key) is some(was) and state.pairs.row(key) is none {
      was.records.of(caller.side).id == id
    }
  }

  claim identical(state.books, (old state).books)
  claim if succeeds and (old state).is_valid() {
    rights_spec.changes_one_record(old state, state, caller, id, none)
  }

  key = record_key(caller.book_name, caller.side, id)
  if state.place_of(key) is :paired(number, _) {
    pairing.split(edit state, caller.book_name, number, caller.side, :withdrawn)
  }

  spec before_removal = state
  state.unpaired.remove(key)
  prove if (old state).is_valid() { state.is_valid() }
  prove if (old state).is_valid() { state.record(caller.book_name, caller.side, id) is none }
  prove if (old state).is_valid() {
    every other: RecordId {
      other == id
        or state.record(caller.book_name, caller.side, other)
          == before_removal.record(caller.book_name, caller.side, other)
    }
  }

  rejections.end_by_withdrawal(edit state, caller, id)
}
