// Adds to a book's history, which its open disputes follow.
import ./access { Caller }
import ./disputes
import ./events { Change, Event, EventNumber }
import ./state { State }

// Gives each of a request's changes the book's next number, and all of them the same time.
pub fn append(edit state: State, caller: Caller, now: Moment, changes: [Change]) {
  if changes.is_empty() { return }

  var number = 0, at = now.round_down(1s)
  if last_event(state, caller.partner) is some((last, event)) {
    number = last
    at = max(at, event.at)  // The clock may have been set back.
  }

  for change in changes {
    number += 1
    event = Event { at, side: caller.side, by: caller.token_name, change }
    disputes.follow(edit state, (caller.partner, number), event)
    state.events.insert((caller.partner, number), event)
  }
}

fn last_event(state: State, partner: Str) -> (EventNumber, Event)? {
  rows = state.events.all().under(partner).reversed().limit(1).to_list()
  (key, event) = try rows.first()
  (key.1, event)
}
