// Changes the terms of a record, for an `amend` or a `list`.
import ../access { Caller }
import ../pairing
import ../protocol { Amendment }
import ../records { RecordId }
import ../refusal { Refusal }
import ../specs/rights_spec
import ../specs/ties_spec
import ../state { record_key, State }
import ../terms { Terms }

// Changes one of the caller's own records.
pub fn amend(edit state: State, caller: Caller, amendment: Amendment) {
  claim if succeeds { rights_spec.is_edit_by(old state, state, caller) }
  claim if succeeds and (old state).is_valid() {
    ties_spec.are_unbroken(state, caller.book_name, (old state).book(caller.book_name).last_pair)
  }

  claim rights_spec.keeps_pairs(old state, state)
  claim state.book(caller.book_name).last_shared == (old state).book(caller.book_name).last_shared
  claim if succeeds and (old state).is_valid() {
    rights_spec.changes_one_record(
      old state,
      state,
      caller,
      amendment.record.id,
      amendment.record.normalize(caller.side),
    )
  }

  (id, terms) = (amendment.record.id, amendment.record.normalize(caller.side))
  place = state.place_of(record_key(caller.book_name, caller.side, id))
  current = place.record(caller.side)

  // A client that lost the reply can send the same amendment again.
  if terms == current.terms { return }
  if amendment.revision != current.revision {
    fail Refusal(:stale, "record {id} is now at revision {current.revision}")
  }

  set_terms(edit state, caller, id, terms)
  if place is :unpaired(_) { pairing.match_unpaired(edit state, caller.book_name) }
}

pub fn set_terms(edit state: State, caller: Caller, id: RecordId, terms: Terms) {
  claim if succeeds { rights_spec.is_edit_by(old state, state, caller) }
  claim rights_spec.keeps_pairs(old state, state)
  claim identical(state.books, (old state).books)
  claim if succeeds and (old state).is_valid() {
    rights_spec.changes_one_record(old state, state, caller, id, terms)
  }

  key = record_key(caller.book_name, caller.side, id)
  _ = match state.place_of(key) {
    :paired(number, _) =>
      state.pairs.update((caller.book_name, number), pair => pair.amend(caller.side, terms))
    :unpaired(_) => state.unpaired.update(key, unpaired => unpaired.record.amend(terms))
  }

  // An amendment moves no record, so each is still in just one place.
  prove if (old state).is_valid() { state.is_valid() }
  prove if (old state).is_valid() {
    every other: RecordId {
      state.record(caller.book_name, caller.side.other(), other)
        == (old state).record(caller.book_name, caller.side.other(), other)
    }
  }
}
