// The requests that write. Each edits a draft of the State, which is discarded if the request is
// refused, so none has to undo its earlier edits.
import time
import ./commands/lists { Listing }
import ./protocol { Acceptance, Amendment, HandBatch, HandPair, Objection }

// A request that writes. A list is normalized first, so that other writers needn't wait for that.
pub type Command =
  | list(as_of: time.Date, corrects: time.Date?, listing: Listing)
  | amend(Amendment)
  | accept(Acceptance)
  | dispute(Objection)
  | pair(HandPair)
  | pair_many(HandBatch)
  | unpair(Objection)
