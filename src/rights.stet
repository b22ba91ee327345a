// What one request may change. None of this runs: talk.stet has it proved of every change that's
// saved, by comparing the State before and after.
import ./state { PairKey, RecordKey, RejectionKey, State }

// **A request changes nothing in another partner's book.**
pub spec fn keeps_other_books(before: State, after: State, partner: Str) -> Bool {
  (every key: Text {
    key == partner or after.books.row(key) == before.books.row(key)
  })
    and (every key: PairKey {
      key.0 == partner or after.pairs.row(key) == before.pairs.row(key)
    })
    and (every key: RecordKey {
      key.0 == partner or after.unpaired.row(key) == before.unpaired.row(key)
    })
    and every key: RejectionKey {
      key.0 == partner or after.rejections.row(key) == before.rejections.row(key)
    }
}
