// Carries history.append's claims, which are about a list of changes, over to the request.
part of history_spec

// What was proved of the edited book still holds once its events have been added.
pub proof fn history_is_apart(edited: State, state: State, book_name: Str, last: Int) {
  require identical(state, State { ..edited, events: state.events, disputes: state.disputes })
  require edited.is_valid() and ties_spec.are_unbroken(edited, book_name, last)
  claim state.is_valid() and ties_spec.are_unbroken(state, book_name, last)
  claim every side: Side {
    every id: RecordId {
      state.record(book_name, side, id) == edited.record(book_name, side, id)
    }
  }
}

// If the change closes or makes a dispute, the request asked for that.
pub spec fn is_asked_for(change: Change, state: State, caller: Caller, command: Command) -> Bool {
  every id: RecordId {
    (if closes(change, caller.side, id) {
      match command {
        :accept(it) => any seen in it.pairs { is_in_pair(state, caller, id, seen.pair) }
        :list(_, _, listing) => not listing.has(id)
        else => false
      }
    })
      and if reason_in(change, caller.side, id) is some(reason) {
        command is :dispute(it) and it.reason == reason and is_in_pair(state, caller, id, it.pair)
      }
  }
}

pub proof fn disputes_follow_request(
  before: State,
  after: State,
  caller: Caller,
  command: Command,
  changes: [Change],
) {
  require every change in changes { is_asked_for(change, after, caller, command) }
  require every change: Change { has_new_event(before, after, change) == changes.has(change) }
  require every id: RecordId { dispute_follows(before, after, caller, id, changes) }
  claim changes_disputes_as_asked(before, after, caller, command)
  claim settles_disputes(before, after, caller)
}
