// The requests that write. Each edits a draft of the State, which is discarded if the request is
// refused, so none has to undo its earlier edits.
import time
import ./access { Caller }
import ./protocol { NewList }
import ./refusal { Refusal }
import ./state { State }

pub fn replace_list(edit state: State, caller: Caller, list: NewList) {
  set_date(edit state, caller, list.as_of)
}

// A side can correct a mistyped date, even to an earlier one, until the other side has used it too.
fn set_date(edit state: State, caller: Caller, as_of: time.Date) {
  var dates = state.dates_of(caller.partner)
  if dates.last_shared is some(last_shared) and as_of < last_shared {
    fail Refusal(:old_date, "both sides have already sent lists as of {last_shared}")
  }

  dates.as_of.of(caller.side) = as_of
  if dates.as_of.bank == dates.as_of.partner { dates.last_shared = as_of }
  state.dates.put(caller.partner, dates)
}
