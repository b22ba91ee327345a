// What a request adds to the history, and does to the open disputes. None of this runs:
// `commands.carry_out` has it proved of every request.
part proofs/history_spec

import ./ties_spec
import ../access { Caller }
import ../commands { Command }
import ../events { Change, NamedPair }
import ../pairs { Answer, PairNumber, Reason }
import ../records { Record, RecordId }
import ../sides { BySide, Side }
import ../state { EventKey, record_key, RecordKey, State }

// ## Events

// **An event is never changed or removed.**
pub spec fn keeps_events(before: State, after: State) -> Bool {
  every key: EventKey {
    before.events.row(key) is none or after.events.row(key) == before.events.row(key)
  }
}

pub spec fn is_new(before: State, after: State, key: EventKey) -> Bool {
  before.events.row(key) is none and after.events.row(key) is not none
}

// The new events are in the caller's book and under its name, and all have the same time.
pub spec fn adds_events_as(before: State, after: State, caller: Caller) -> Bool {
  every key: EventKey {
    if before.events.row(key) is none and after.events.row(key) is some(event) {
      key.0 == caller.book_name
        and event.side == caller.side
        and event.by == caller.token_name
        and every other: EventKey {
          if is_new(before, after, other) { after.events.row(other)?.at == event.at }
        }
    }
  }
}

pub spec fn has_new_event(before: State, after: State, change: Change) -> Bool {
  any key: EventKey {
    before.events.row(key) is none and after.events.row(key)?.change == change
  }
}

// The request made this change to the caller's book.
pub spec fn is_made(
  change: Change,
  before: State,
  after: State,
  caller: Caller,
  command: Command,
) -> Bool {
  (book_name, side) = (caller.book_name, caller.side)
  match change {
    :dated(as_of) => before.book(book_name).as_of.of(side) != as_of
      and after.book(book_name).as_of.of(side) == as_of
    :ended(pair, cause) => has_pair(before, book_name, pair)
      and after.pairs.row((book_name, pair.number)) is none
      and cause == if command is :unpair(it) { :rejected(it.reason) } else { :withdrawn }
    :added(_) | :amended(_, _) | :withdrawn(_) => is_made_to_record(change, before, after, caller)
    :paired(pair, by_hand) => before.pairs.row((book_name, pair.number)) is none
      and has_pair(after, book_name, pair)
      and by_hand == names_pair(command, pair.ids)
    :answered(pair, answer) => has_pair(after, book_name, pair)
      and before.pairs.row((book_name, pair.number))?.answers.of(side) != answer
      and after.pairs.row((book_name, pair.number))?.answers.of(side) == answer
  }
}

spec fn names_pair(command: Command, ids: BySide<RecordId>) -> Bool {
  match command {
    :pair(asked) => asked.ids() == ids
    :pair_many(batch) => any entry in batch.pairs { entry.ids() == ids }
    else => false
  }
}

pub spec fn is_made_to_record(change: Change, before: State, after: State, caller: Caller) -> Bool {
  record = change.record() else return false
  was = before.record(caller.book_name, caller.side, record.id)
  describes(change, before, caller, was, after.record(caller.book_name, caller.side, record.id))
}

// The change is the one that takes a record of the caller's from `was` to `now`.
pub spec fn describes(
  change: Change,
  before: State,
  caller: Caller,
  was: Record?,
  now: Record?,
) -> Bool {
  match change {
    :added(record) => was is none and now == record
    :amended(record, pair) => was is not none and was != record and now == record and match pair {
      some(it) => has_pair(before, caller.book_name, it) and it.ids.of(caller.side) == record.id
      none => before.unpaired.row(record_key(caller.book_name, caller.side, record.id)) is not none
    }
    :withdrawn(record) => was == record and now is none
    else => false
  }
}

pub spec fn has_pair(state: State, book_name: Str, named: NamedPair) -> Bool {
  state.pairs.row((book_name, named.number)) is some(pair)
    and pair.records.bank.id == named.ids.bank
    and pair.records.partner.id == named.ids.partner
}

// ## Open disputes

// **Only the side that opened a dispute can close it, reword it or change its age,** and nobody can
// open one for another side or in another book.
pub spec fn keeps_others_disputes(before: State, after: State, caller: Caller) -> Bool {
  every key: RecordKey {
    (key.0 == caller.book_name and key.1 == caller.side.name)
      or after.disputes.row(key) == before.disputes.row(key)
  }
}

// **A dispute changes only as its side asks.** It closes if that side accepts a pair with its
// record or withdraws the record, and until then it keeps its age.
pub spec fn changes_disputes_as_asked(
  before: State,
  after: State,
  caller: Caller,
  command: Command,
) -> Bool {
  every id: RecordId {
    key = record_key(caller.book_name, caller.side, id)
    (was, now) = (before.disputes.row(key), after.disputes.row(key))
    now == was or match command {
      :dispute(it) => is_in_pair(after, caller, id, it.pair)
        and now?.reason == it.reason
        and (was is none or now?.opened == was?.opened)
      :accept(it) => now is none
        and any seen in it.pairs { is_in_pair(after, caller, id, seen.pair) }
      :list(_, _, listing) => now is none and not listing.has(id)
      else => false
    }
  }
}

spec fn is_in_pair(state: State, caller: Caller, id: RecordId, number: PairNumber) -> Bool {
  state.pairs.row((caller.book_name, number))?.records.of(caller.side).id == id
}

// Each new event that should open, reword or close a dispute has done so.
pub spec fn settles_disputes(before: State, after: State, caller: Caller) -> Bool {
  every change: Change {
    every id: RecordId {
      if has_new_event(before, after, change) {
        now = after.disputes.row(record_key(caller.book_name, caller.side, id))
        (if closes(change, caller.side, id) { now is none })
          and if reason_in(change, caller.side, id) is some(reason) {
            now?.reason == reason and has_right_age(before, after, caller, id)
          }
      }
    }
  }
}

// What a run of changes does to the caller's dispute on one record. No request both closes a
// dispute and makes one.
pub spec fn dispute_follows(
  before: State,
  after: State,
  caller: Caller,
  id: RecordId,
  changes: [Change],
) -> Bool {
  key = record_key(caller.book_name, caller.side, id)
  is_closed = any change in changes { closes(change, caller.side, id) }
  is_disputed = any change in changes { reason_in(change, caller.side, id) is not none }
  if not is_disputed {
    after.disputes.row(key) == if is_closed { none } else { before.disputes.row(key) }
  } else if not is_closed {
    after.disputes.row(key) is some(dispute)
      and (any change in changes { reason_in(change, caller.side, id) == dispute.reason })
      and has_right_age(before, after, caller, id)
  } else {
    true
  }
}

// A dispute that was open keeps its age. A new one has the number and time of the event that made
// it.
spec fn has_right_age(before: State, after: State, caller: Caller, id: RecordId) -> Bool {
  key = record_key(caller.book_name, caller.side, id)
  dispute = after.disputes.row(key) else return false
  if before.disputes.row(key) is some(was) { return dispute.opened == was.opened }

  dispute.opened is some(opening)
    and before.events.row((caller.book_name, opening.number)) is none
    and after.events.row((caller.book_name, opening.number)) is some(event)
    and event.at == opening.at
    and reason_in(event.change, caller.side, id) is not none
}

pub spec fn closes(change: Change, side: Side, id: RecordId) -> Bool {
  match change {
    :answered(pair, answer) => pair.ids.of(side) == id and answer.verdict is :accepted
    :withdrawn(record) => record.id == id
    else => false
  }
}

pub spec fn reason_in(change: Change, side: Side, id: RecordId) -> Reason? {
  :answered(pair, Answer { verdict: :disputed(reason), .. }) = change else return none
  if pair.ids.of(side) == id { reason } else { none }
}
