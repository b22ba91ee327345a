// What a side can count on of its own rejections. None of this runs.
import ../access { Caller }
import ../sides { Side }
import ../state { RejectionKey, State }

// How many the caller has in its book. The store counts no further than 1 << 50.
pub spec fn own_count(state: State, caller: Caller) -> Int {
  own = state.rejections.contents()
    .filter((key, rejection) => key.0 == caller.book_name and rejection.by == caller.side)
  min(own.size(), 1 << 50)
}

// Each of this side's rejections, in any book, is still there and still its own.
pub spec fn are_kept(before: State, after: State, side: Side) -> Bool {
  every key: RejectionKey {
    if before.rejections.row(key)?.by == side { after.rejections.row(key)?.by == side }
  }
}
