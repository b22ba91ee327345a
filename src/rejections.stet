// A rejection says that two records aren't the same contract, and keeps the server from pairing
// them by itself. Only this module makes or ends one. `state` declares their table, and `pairing`
// heeds them.
import ./access { Caller }
import ./records { RecordId }
import ./refusal { Refusal }
import ./sides { BySide }
import ./specs/rejections_spec
import ./specs/rights_spec
import ./state { record_key, rejected_ids, Rejection, rejection_key, State }

pub const max_per_side = 100_000  // in each book

// Fails if the caller's side already has `quota` of them.
pub fn add(edit state: State, caller: Caller, ids: BySide<RecordId>, quota: Int) fails Refusal {
  if count_own(state, caller) >= quota {
    fail Refusal(:too_many, "your side already has {quota} rejections in this book")
  }

  state.rejections.put(rejection_key(caller.book_name, ids), Rejection { by: caller.side })
}

fn count_own(state: State, caller: Caller) -> Int {
  claim result == rejections_spec.own_count(state, caller)

  state.rejections.count_by(it => it.owner, (caller.book_name, caller.side.name))
}

// Either side ends a rejection by pairing its two records by hand.
pub fn end_by_pairing(edit state: State, book_name: Str, ids: BySide<RecordId>) {
  state.rejections.remove(rejection_key(book_name, ids))
}

// Call this once the caller's record has been withdrawn. It ends the caller's own rejections of it,
// and those with no owner whose other record has gone too.
pub fn end_by_withdrawal(edit state: State, caller: Caller, id: RecordId) {
  claim identical(state, State { ..old state, rejections: state.rejections })
  claim rights_spec.keeps_other_books(old state, state, caller.book_name)
  claim rejections_spec.rejects_only(old state, state, none)
  claim rejections_spec.are_kept(old state, state, caller.side.other())

  (own, other) = (record_key(caller.book_name, caller.side, id), caller.side.other())
  for (key, rejection) in state.rejections.all_with_key(it => it.record, own).to_list() {
    has_ended = match rejection.by {
      some(side) => side == caller.side
      none => state.find_place(record_key(key.0, other, rejected_ids(key).of(other))) is none
    }

    if has_ended { state.rejections.remove(key) }
  }
}
