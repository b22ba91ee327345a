// Carries out a `pair` or a `pair_many`, in which the caller says which records go together.
import ../access { Caller }
import ../pairing
import ../pairs { PairNumber }
import ../protocol { HandPair }
import ../records { RecordId }
import ../refusal { Refusal }
import ../rejections
import ../reports { PairStatus }
import ../sides { BySide, Side }
import ../specs/hand_pairs_spec
import ../specs/rejections_spec
import ../specs/repeats_spec
import ../specs/rights_spec
import ../specs/ties_spec
import ../state { record_key, State }

pub fn pair_by_hand(edit state: State, caller: Caller, request: HandPair) {
  claim if succeeds {
    rights_spec.is_regrouping(old state, state, caller.book_name)
  }

  claim rejections_spec.rejects_only(old state, state, none)
  claim if succeeds and (old state).is_valid() {
    ties_spec.are_unbroken(
      state,
      caller.book_name,
      (old state).book(caller.book_name).last_pair + 1,
    )
  }

  claim rights_spec.keeps_pairs(old state, state)
  claim repeats_spec.keeps_former_pairs(old state, state)
  claim if (old state).is_valid() {
    succeeds == hand_pairs_spec.is_allowed(old state, caller, request)
  }

  // A client that lost the reply can send the same request again.
  if judge(state, caller, request) is not none { return }

  _ = join_by_hand(edit state, caller.book_name, request.ids())
  pairing.match_unpaired(edit state, caller.book_name)
}

pub fn pair_many(edit state: State, caller: Caller, entries: [HandPair]) -> List<PairStatus> {
  claim if succeeds {
    rights_spec.is_regrouping(old state, state, caller.book_name)
  }

  claim rejections_spec.rejects_only(old state, state, none)
    and rights_spec.keeps_pairs(old state, state)
  claim if succeeds and (old state).is_valid() {
    by_hand = hand_pairs_spec.count_new(old state, caller.book_name, entries, entries.size)
    ties_spec.are_unbroken(
      state,
      caller.book_name,
      (old state).book(caller.book_name).last_pair + by_hand,
    )
  }

  claim if (old state).is_valid() {
    succeeds
      == (hand_pairs_spec.are_consistent(entries)
        and every entry in entries { hand_pairs_spec.is_allowed(old state, caller, entry) })
  }

  claim if succeeds and (old state).is_valid() {
    result.size == entries.size
      and hand_pairs_spec.are_in_reply(old state, state, caller.book_name, entries, result)
  }

  claim repeats_spec.keeps_former_pairs(old state, state)
  claim if succeeds and (old state).is_valid() {
    repeats_spec.are_spent(state, caller, entries)
      and if repeats_spec.are_spent(old state, caller, entries) { identical(state, old state) }
  } by {
    repeats_spec.pairing_spends_entries(old state, state, caller, entries, result)
    repeats_spec.spent_entries_are_paired(old state, caller, entries)
  }

  // Each entry is judged against the book as it stood, before any is paired.
  for entry in entries {
    _ = judge(state, caller, entry) catch refusal {
      fail refusal_of(entry, refusal.error, refusal.message)
    }
  }

  last_pair = state.book(caller.book_name).last_pair
  statuses = join_entries(edit state, caller.book_name, entries)
  if state.book(caller.book_name).last_pair > last_pair {
    pairing.match_unpaired(edit state, caller.book_name)
  }

  statuses
}

fn join_entries(edit state: State, book_name: Str, entries: [HandPair]) -> List<PairStatus> {
  claim if succeeds { rights_spec.is_regrouping(old state, state, book_name) }
  claim rejections_spec.rejects_only(old state, state, none)
    and rights_spec.keeps_pairs(old state, state)
  claim if succeeds and (old state).is_valid() {
    hand_pairs_spec.has_taken(old state, state, book_name, entries, entries.size)
  }

  claim repeats_spec.keeps_former_pairs(old state, state)
  claim if succeeds and (old state).is_valid() {
    identical(state, old state) or any entry in entries {
      hand_pairs_spec.is_unpaired(old state, book_name, :bank, entry.bank_id)
    }
  }

  spec is_judged = (old state).is_valid()
    and every entry in entries { hand_pairs_spec.can_share(old state, book_name, entry) }
  claim if is_judged { succeeds == hand_pairs_spec.are_consistent(entries) }
  claim if succeeds and (old state).is_valid() {
    result.size == entries.size
      and hand_pairs_spec.are_in_reply(old state, state, book_name, entries, result)
  }

  var statuses = List<PairStatus>()
  for at, entry in entries {
    invariant statuses.size == at
    invariant rights_spec.is_regrouping(old state, state, book_name)
    invariant rejections_spec.rejects_only(old state, state, none)
      and rights_spec.keeps_pairs(old state, state)
    invariant if (old state).is_valid() {
      hand_pairs_spec.has_taken(old state, state, book_name, entries, at)
        and hand_pairs_spec.are_in_reply(old state, state, book_name, entries, statuses)
    }

    number = join_entry(edit state, book_name, entry)
    statuses.push(PairStatus { pair: number, status: state.pair(book_name, number).status() })
  }

  statuses
}

// The entry has been judged, so only an earlier one can stand in its way.
fn join_entry(edit state: State, book_name: Str, entry: HandPair) -> PairNumber {
  claim if succeeds { rights_spec.is_regrouping(old state, state, book_name) }
  claim rejections_spec.rejects_only(old state, state, none)
    and rights_spec.keeps_pairs(old state, state)
  claim if (old state).is_valid() {
    succeeds == hand_pairs_spec.can_share(old state, book_name, entry)
  }

  claim if succeeds and (old state).is_valid() {
    hand_pairs_spec.is_paired_as(state, book_name, entry, result)
  }

  existing = shared_pair(state, book_name, entry.ids()) catch _ {
    fail refusal_of(entry, :conflict, "an earlier entry pairs one of these with another record")
  }

  existing else join_by_hand(edit state, book_name, entry.ids())
}

fn refusal_of(entry: HandPair, code: refusal.Code, reason: Str) -> Refusal {
  Refusal(code, "{entry.bank_id} and {entry.partner_id}: {reason}")
}

// Fails unless the caller may pair these records. Returns the pair that they already share, if any.
fn judge(state: State, caller: Caller, request: HandPair) -> PairNumber? fails Refusal {
  claim if state.is_valid() {
    succeeds == hand_pairs_spec.is_allowed(state, caller, request)
  }

  number = shared_pair(state, caller.book_name, request.ids()) else {
    check_former_pair(state, caller, request)
    return none
  }

  if request.former_pair is some(former) and former >= number {
    fail Refusal(:stale, "pair {former} hasn't ended")
  }

  number
}

// Returns none if both records are unpaired, and fails if either is missing or in another pair.
fn shared_pair(state: State, book_name: Str, ids: BySide<RecordId>) -> PairNumber? fails Refusal {
  for side in Side.all {
    id = ids.of(side)
    if state.place_of(record_key(book_name, side, id)) is :paired(number, pair) {
      if pair.ids() == ids { return number }
      fail Refusal(:conflict, "the {side.name}'s record {id} is already in pair {number}")
    }
  }

  none
}

fn join_by_hand(edit state: State, book_name: Str, ids: BySide<RecordId>) -> PairNumber {
  rejections.end_by_pairing(edit state, book_name, ids)
  pairing.join(edit state, book_name, ids)
}

// If the other side ended the last pair of the caller's record, the request has to name that pair.
// Otherwise it may be a repeat of the one that made it.
fn check_former_pair(state: State, caller: Caller, request: HandPair) fails Refusal {
  id = request.ids().of(caller.side)
  former = state.unpaired.get(record_key(caller.book_name, caller.side, id))?.former_pair
  if request.former_pair == former?.pair { return }

  ended = former else fail Refusal(:stale, "record {id} has no former pair")
  if request.former_pair is none and ended.ended_by == caller.side { return }
  fail Refusal(
    :stale,
    "the {ended.ended_by.name} ended record {id}'s last pair, so former_pair must be {ended.pair}",
  )
}
