// The date that a `list` gives its side, and the one that both sides share.
import time
import ../access { Caller }
import ../refusal { Refusal }
import ../specs/rights_spec
import ../state { State }

// A date that both sides have used stays the shared one until they both give another, so each has
// to correct it for itself.
pub fn set_date(edit state: State, caller: Caller, as_of: time.Date, corrects: time.Date?) {
  claim if succeeds { rights_spec.is_edit_by(old state, state, caller) }
  claim state.book(caller.book_name).last_pair == (old state).book(caller.book_name).last_pair
  claim identical(state, State { ..old state, books: state.books })
  claim if succeeds { state.book(caller.book_name).as_of.of(caller.side) == as_of }
  claim succeeds == rights_spec.allows_date((old state).book(caller.book_name), as_of, corrects)
  claim if succeeds {
    was = (old state).book(caller.book_name)
    state.book(caller.book_name).last_shared
      == if was.as_of.of(caller.side.other()) == as_of { some(as_of) } else { was.last_shared }
  }

  var book = state.book(caller.book_name)
  if book.last_shared is some(last_shared) and as_of < last_shared and corrects != last_shared {
    fail Refusal(
      :old_date,
      "both sides have already sent lists as of {last_shared}. If that date was a mistake, "
        + "each side has to send its list with corrects set to {last_shared}",
    )
  }

  book.as_of.of(caller.side) = as_of
  if book.has_agreed_date() { book.last_shared = as_of }
  state.books.put(caller.book_name, book)
}
