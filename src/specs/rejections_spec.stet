// Which rejections there are, and what a request may do to them. None of this runs.
import ../access { Caller }
import ../pairs { PairNumber }
import ../records { Record }
import ../sides { BySide, Side }
import ../state { rejection_key, RejectionKey, State }

pub spec fn is_rejected(state: State, book_name: Str, records: BySide<Record>) -> Bool {
  state.rejections.row(key_of(book_name, records)) is not none
}

// The rejection that an `unpair` of this pair would make.
pub spec fn rejection_of(state: State, book_name: Str, number: PairNumber) -> RejectionKey? {
  pair = try state.pairs.row((book_name, number))
  key_of(book_name, pair.records)
}

spec fn key_of(book_name: Str, records: BySide<Record>) -> RejectionKey {
  rejection_key(book_name, BySide { bank: records.bank.id, partner: records.partner.id })
}

// How many the caller has in its book. The store counts no further than 1 << 50.
pub spec fn own_count(state: State, caller: Caller) -> Int {
  own = state.rejections.contents()
    .filter((key, rejection) => key.0 == caller.book_name and rejection.by == caller.side)
  min(own.size(), 1 << 50)
}

// Each of this side's rejections, in any book, is still there and still its own.
pub spec fn are_kept(before: State, after: State, side: Side) -> Bool {
  every key: RejectionKey {
    if before.rejections.row(key)?.by == side { after.rejections.row(key)?.by == side }
  }
}

// A rejection rules out a rival, so it matters that the server makes none up.
pub spec fn rejects_only(before: State, after: State, allowed: RejectionKey?) -> Bool {
  every key: RejectionKey {
    after.rejections.row(key) is none or before.rejections.row(key) is not none or allowed == key
  }
}
