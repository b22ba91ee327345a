// Adds to a book's history, which its open disputes follow.
import ./access { Caller }
import ./disputes
import ./events { Change, Event, EventNumber }
import ./records { RecordId }
import ./specs/history_spec
import ./state { EventKey, State }

// Gives each of a request's changes the book's next number, and all of them the same time.
pub fn append(edit state: State, caller: Caller, now: Moment, changes: [Change]) {
  claim identical(state, State { ..old state, events: state.events, disputes: state.disputes })
  claim if changes.is_empty() { identical(state, old state) }
  claim history_spec.keeps_events(old state, state)
    and history_spec.adds_events_as(old state, state, caller)
  claim if (old state).has_unbroken_history() { state.has_unbroken_history() }
  claim every change: Change {
    history_spec.has_new_event(old state, state, change) == changes.has(change)
  }

  claim history_spec.keeps_others_disputes(old state, state, caller)
  claim every id: RecordId {
    history_spec.dispute_follows(old state, state, caller, id, changes)
  }

  if changes.is_empty() { return }

  var last = 0, at = now.round_down(1s)
  if last_event(state, caller.book_name) is some((number, event)) {
    last = number
    at = max(at, event.at)  // The clock may have been set back.
  }

  for done, change in changes {
    invariant every key: EventKey {
      if key.0 == caller.book_name and last < key.1 <= last + done {
        (old state).events.row(key) is none
          and state.events.row(key) == Event {
            at,
            side: caller.side,
            by: caller.token_name,
            change: changes[key.1 - last - 1],
          }
      } else {
        state.events.row(key) == (old state).events.row(key)
      }
    }

    invariant every id: RecordId {
      history_spec.dispute_follows(old state, state, caller, id, changes[..done])
    }

    key = (caller.book_name, last + done + 1)
    event = Event { at, side: caller.side, by: caller.token_name, change }
    disputes.follow(edit state, key, event)
    state.events.insert(key, event)
  }
}

fn last_event(state: State, book_name: Str) -> (EventNumber, Event)? {
  claim match result {
    none => every number: EventNumber { state.events.row((book_name, number)) is none }
    some((last, event)) => state.events.row((book_name, last)) == event
      and every number: EventNumber {
        number <= last or state.events.row((book_name, number)) is none
      }
  }

  rows = state.events.all().under(book_name).reversed().limit(1).to_list()
  (key, event) = try rows.first()
  (key.1, event)
}
