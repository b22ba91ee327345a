// Lists the disputes in books that were saved before there was a list of them.
import server/rules
import ./pairs { PairNumber }
import ./sides { Side }
import ./state { database, Dispute, record_key, RecordKey, State }

// Call this before any request. A start that's cut short leaves the rest to the next one, and later
// starts find nothing to do.
pub fn run() {
  for book_name in database.state().books.all().keys() {
    if unlisted_disputes(database.state(), book_name).is_empty() { continue }

    // A change for each book, since all of them together could be too large for one.
    database.change(rules.no_caller(), (state, _) => list_old_disputes(edit state, book_name))
  }
}

fn list_old_disputes(edit state: State, book_name: Str) {
  // It changes no dispute that's listed, and nothing else but the list.
  claim identical(state, State { ..old state, disputes: state.disputes })
  claim every key: RecordKey {
    state.disputes.row(key) == (old state).disputes.row(key)
      or ((old state).disputes.row(key) is none
        and state.disputes.row(key) is some(dispute)
        and is_old_dispute(old state, book_name, key, dispute))
  }

  for (key, dispute) in unlisted_disputes(state, book_name) { state.disputes.put(key, dispute) }
}

// It's the latest answer of the side that owns the record, in one of the book's pairs.
spec fn is_old_dispute(state: State, book_name: Str, key: RecordKey, dispute: Dispute) -> Bool {
  dispute.opened is none and any number: PairNumber {
    any side: Side {
      state.pairs.row((book_name, number)) is some(pair)
        and key == record_key(book_name, side, pair.records.of(side).id)
        and pair.answers.of(side)?.verdict == :disputed(dispute.reason)
    }
  }
}

// A side's latest answer counts even if the pair has been amended since.
fn unlisted_disputes(state: State, book_name: Str) -> List<(RecordKey, Dispute)> {
  claim every (key, dispute) in result {
    state.disputes.row(key) is none and is_old_dispute(state, book_name, key, dispute)
  }

  var found = List<(RecordKey, Dispute)>()
  for (pair_key, pair) in state.pairs.all().under(book_name).to_list() {
    for side in Side.all {
      some(:disputed(reason)) = pair.answers.of(side)?.verdict else continue
      key = record_key(book_name, side, pair.records.of(side).id)
      prove state.pairs.row((book_name, pair_key.1)) == pair
      prove is_old_dispute(state, book_name, key, Dispute { reason, opened: none })
      if not state.disputes.has(key) { found.push((key, Dispute { reason, opened: none })) }
    }
  }

  found
}
