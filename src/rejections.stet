// What a side can count on of its own rejections. None of this runs.
import ./access { Caller }
import ./state { State }

// How many the caller has in its book. The store counts no further than 1 << 50.
pub spec fn own_count(state: State, caller: Caller) -> Int {
  own = state.rejections.contents()
    .filter((key, rejection) => key.0 == caller.partner and rejection.by == caller.side)
  min(own.size(), 1 << 50)
}
