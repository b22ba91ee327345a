// The requests that write. Each edits a draft of the State, which is discarded if the request is
// refused, so none has to undo its earlier edits.
import json { Json }
import time
import ./access { Caller }
import ./commands/lists { Listing }
import ./pairing
import ./pairs { Answer, PairNumber, Status }
import ./protocol { Acceptance, Amendment, HandBatch, HandPair, Objection, SeenPair }
import ./records { RecordId }
import ./refusal { Refusal }
import ./rejections
import ./sides { BySide, Side }
import ./specs/hand_pairs_spec
import ./specs/rejections_spec
import ./specs/repeats_spec
import ./specs/rights_spec
import ./specs/ties_spec
import ./state { PairKey, record_key, State }

// A request that writes. A list is normalized first, so that other writers needn't wait for that.
pub type Command =
  | list(as_of: time.Date, corrects: time.Date?, listing: Listing)
  | amend(Amendment)
  | accept(Acceptance)
  | dispute(Objection)
  | pair(HandPair)
  | pair_many(HandBatch)
  | unpair(Objection)

// ## Answers

// The reply to a `dispute`, and each item of the reply to an `accept` or a `pair_many`.
pub data PairStatus is Json { pair: PairNumber, status: Status }

pub fn accept(edit state: State, caller: Caller, acceptance: Acceptance) -> List<PairStatus> {
  claim if succeeds and (old state).is_valid() { state.is_valid() }
  claim if succeeds {
    rights_spec.keeps_other_books(old state, state, caller.book_name)
  }

  claim if succeeds {
    rights_spec.only_answers(old state, state, caller, :accept(acceptance))
      and rights_spec.has_answers(state, caller, :accept(acceptance))
  }

  claim succeeds == rights_spec.are_acceptable(old state, caller.book_name, acceptance.pairs)

  // The reply follows the batch's order, and gives each pair's status as it's saved.
  claim if succeeds {
    are_answers_to(state, caller.book_name, acceptance.pairs, result)
  }

  var statuses = List<PairStatus>()
  for at, seen in acceptance.pairs {
    invariant every key: PairKey {
      state.pairs.row(key)?.records == (old state).pairs.row(key)?.records
    }

    // The pairs so far were valid.
    invariant rights_spec.are_acceptable(old state, caller.book_name, acceptance.pairs[..at])

    // They have been answered in order.
    invariant are_answers_to(state, caller.book_name, acceptance.pairs[..at], statuses)
    invariant every done in acceptance.pairs[..at] {
      state.pairs.row((caller.book_name, done.pair)) is some(pair)
        and pair.revisions() == done.revisions
        and pair.answers.of(caller.side) == Answer { revisions: done.revisions, verdict: :accepted }
    }

    given = Answer { revisions: seen.revisions, verdict: :accepted }
    statuses.push(answer(edit state, caller, seen.pair, given))
  }

  statuses
}

spec fn are_answers_to(
  state: State,
  book_name: Str,
  batch: [SeenPair],
  reply: [PairStatus],
) -> Bool {
  reply.size == batch.size and every at in 0..batch.size {
    reply[at].pair == batch[at].pair
      and state.pairs.row((book_name, batch[at].pair)) is some(pair)
      and reply[at].status == pair.status()
  }
}

pub fn dispute(edit state: State, caller: Caller, request: Objection) -> PairStatus {
  given = Answer { revisions: request.revisions, verdict: :disputed(request.reason) }
  answer(edit state, caller, request.pair, given)
}

fn answer(edit state: State, caller: Caller, number: PairNumber, given: Answer) -> PairStatus {
  // An answer is taken exactly when it's for a pair's current revisions, and accepts no difference.
  claim succeeds
    == ((old state).pairs.row((caller.book_name, number)) is some(pair)
      and given.revisions == pair.revisions()
      and (given.verdict is :disputed(_) or pair.records.bank.terms == pair.records.partner.terms))

  claim if succeeds and (old state).is_valid() { state.is_valid() }
  claim if succeeds {
    rights_spec.keeps_other_books(old state, state, caller.book_name)
  }

  claim if succeeds {
    identical(state, State { ..old state, pairs: state.pairs })
      and state.pairs.differs_only_at((old state).pairs, (caller.book_name, number))
      and (old state).pairs.row((caller.book_name, number)) is some(was)
      and state.pairs.row((caller.book_name, number)) is some(now)
      and now.records == was.records
      and given.revisions == now.revisions()
      and now.answers.of(caller.side) == given
      and now.answers.of(caller.side.other()) == was.answers.of(caller.side.other())
      and result == PairStatus { pair: number, status: now.status() }
  }

  var pair = state.pair(caller.book_name, number)
  pair.answer(caller.side, given) catch refusal {
    fail Refusal(refusal.error, "pair {number}: {refusal.message}")
  }

  status = pair.status()
  state.pairs.put((caller.book_name, number), pair)
  PairStatus { pair: number, status }
}

// ## Pairing by hand

pub fn pair_by_hand(edit state: State, caller: Caller, request: HandPair) {
  claim if succeeds {
    rights_spec.is_regrouping(old state, state, caller.book_name)
  }

  claim rejections_spec.rejects_only(old state, state, none)
  claim if succeeds and (old state).is_valid() {
    ties_spec.are_unbroken(
      state,
      caller.book_name,
      (old state).book(caller.book_name).last_pair + 1,
    )
  }

  claim rights_spec.keeps_pairs(old state, state)
  claim repeats_spec.keeps_former_pairs(old state, state)
  claim if (old state).is_valid() {
    succeeds == hand_pairs_spec.is_allowed(old state, caller, request)
  }

  // A client that lost the reply can send the same request again.
  if judge(state, caller, request) is not none { return }

  _ = join_by_hand(edit state, caller.book_name, request.ids())
  pairing.match_unpaired(edit state, caller.book_name)
}

pub fn pair_many(edit state: State, caller: Caller, entries: [HandPair]) -> List<PairStatus> {
  claim if succeeds {
    rights_spec.is_regrouping(old state, state, caller.book_name)
  }

  claim rejections_spec.rejects_only(old state, state, none)
    and rights_spec.keeps_pairs(old state, state)
  claim if succeeds and (old state).is_valid() {
    by_hand = hand_pairs_spec.count_new(old state, caller.book_name, entries, entries.size)
    ties_spec.are_unbroken(
      state,
      caller.book_name,
      (old state).book(caller.book_name).last_pair + by_hand,
    )
  }

  claim if (old state).is_valid() {
    succeeds
      == (hand_pairs_spec.are_consistent(entries)
        and every entry in entries { hand_pairs_spec.is_allowed(old state, caller, entry) })
  }

  claim if succeeds and (old state).is_valid() {
    result.size == entries.size
      and hand_pairs_spec.are_in_reply(old state, state, caller.book_name, entries, result)
  }

  claim repeats_spec.keeps_former_pairs(old state, state)
  claim if succeeds and (old state).is_valid() {
    repeats_spec.are_spent(state, caller, entries)
      and if repeats_spec.are_spent(old state, caller, entries) { identical(state, old state) }
  } by {
    repeats_spec.pairing_spends_entries(old state, state, caller, entries, result)
    repeats_spec.spent_entries_are_paired(old state, caller, entries)
  }

  // Each entry is judged against the book as it stood, before any is paired.
  for entry in entries {
    _ = judge(state, caller, entry) catch refusal {
      fail refusal_of(entry, refusal.error, refusal.message)
    }
  }

  last_pair = state.book(caller.book_name).last_pair
  statuses = join_entries(edit state, caller.book_name, entries)
  if state.book(caller.book_name).last_pair > last_pair {
    pairing.match_unpaired(edit state, caller.book_name)
  }

  statuses
}

fn join_entries(edit state: State, book_name: Str, entries: [HandPair]) -> List<PairStatus> {
  claim if succeeds { rights_spec.is_regrouping(old state, state, book_name) }
  claim rejections_spec.rejects_only(old state, state, none)
    and rights_spec.keeps_pairs(old state, state)
  claim if succeeds and (old state).is_valid() {
    hand_pairs_spec.has_taken(old state, state, book_name, entries, entries.size)
  }

  claim repeats_spec.keeps_former_pairs(old state, state)
  claim if succeeds and (old state).is_valid() {
    identical(state, old state) or any entry in entries {
      hand_pairs_spec.is_unpaired(old state, book_name, :bank, entry.bank_id)
    }
  }

  spec is_judged = (old state).is_valid()
    and every entry in entries { hand_pairs_spec.can_share(old state, book_name, entry) }
  claim if is_judged { succeeds == hand_pairs_spec.are_consistent(entries) }
  claim if succeeds and (old state).is_valid() {
    result.size == entries.size
      and hand_pairs_spec.are_in_reply(old state, state, book_name, entries, result)
  }

  var statuses = List<PairStatus>()
  for at, entry in entries {
    invariant statuses.size == at
    invariant rights_spec.is_regrouping(old state, state, book_name)
    invariant rejections_spec.rejects_only(old state, state, none)
      and rights_spec.keeps_pairs(old state, state)
    invariant if (old state).is_valid() {
      hand_pairs_spec.has_taken(old state, state, book_name, entries, at)
        and hand_pairs_spec.are_in_reply(old state, state, book_name, entries, statuses)
    }

    number = join_entry(edit state, book_name, entry)
    statuses.push(PairStatus { pair: number, status: state.pair(book_name, number).status() })
  }

  statuses
}

// The entry has been judged, so only an earlier one can stand in its way.
fn join_entry(edit state: State, book_name: Str, entry: HandPair) -> PairNumber {
  claim if succeeds { rights_spec.is_regrouping(old state, state, book_name) }
  claim rejections_spec.rejects_only(old state, state, none)
    and rights_spec.keeps_pairs(old state, state)
  claim if (old state).is_valid() {
    succeeds == hand_pairs_spec.can_share(old state, book_name, entry)
  }

  claim if succeeds and (old state).is_valid() {
    hand_pairs_spec.is_paired_as(state, book_name, entry, result)
  }

  existing = shared_pair(state, book_name, entry.ids()) catch _ {
    fail refusal_of(entry, :conflict, "an earlier entry pairs one of these with another record")
  }

  existing else join_by_hand(edit state, book_name, entry.ids())
}

fn refusal_of(entry: HandPair, code: refusal.Code, reason: Str) -> Refusal {
  Refusal(code, "{entry.bank_id} and {entry.partner_id}: {reason}")
}

// Fails unless the caller may pair these records. Returns the pair that they already share, if any.
fn judge(state: State, caller: Caller, request: HandPair) -> PairNumber? fails Refusal {
  claim if state.is_valid() {
    succeeds == hand_pairs_spec.is_allowed(state, caller, request)
  }

  number = shared_pair(state, caller.book_name, request.ids()) else {
    check_former_pair(state, caller, request)
    return none
  }

  if request.former_pair is some(former) and former >= number {
    fail Refusal(:stale, "pair {former} hasn't ended")
  }

  number
}

// Returns none if both records are unpaired, and fails if either is missing or in another pair.
fn shared_pair(state: State, book_name: Str, ids: BySide<RecordId>) -> PairNumber? fails Refusal {
  for side in Side.all {
    id = ids.of(side)
    if state.place_of(record_key(book_name, side, id)) is :paired(number, pair) {
      if pair.ids() == ids { return number }
      fail Refusal(:conflict, "the {side.name}'s record {id} is already in pair {number}")
    }
  }

  none
}

fn join_by_hand(edit state: State, book_name: Str, ids: BySide<RecordId>) -> PairNumber {
  rejections.end_by_pairing(edit state, book_name, ids)
  pairing.join(edit state, book_name, ids)
}

// If the other side ended the last pair of the caller's record, the request has to name that pair.
// Otherwise it may be a repeat of the one that made it.
fn check_former_pair(state: State, caller: Caller, request: HandPair) fails Refusal {
  id = request.ids().of(caller.side)
  former = state.unpaired.get(record_key(caller.book_name, caller.side, id))?.former_pair
  if request.former_pair == former?.pair { return }

  ended = former else fail Refusal(:stale, "record {id} has no former pair")
  if request.former_pair is none and ended.ended_by == caller.side { return }
  fail Refusal(
    :stale,
    "the {ended.ended_by.name} ended record {id}'s last pair, so former_pair must be {ended.pair}",
  )
}

// Ends a pair whose records aren't the same contract. Returns their ids. `quota` is only there
// for tests, which would take too long to reach the real one.
pub fn unpair(
  edit state: State,
  caller: Caller,
  request: Objection,
  quota: Int = rejections.max_per_side,
) -> BySide<RecordId> {
  claim if succeeds {
    rights_spec.is_regrouping(old state, state, caller.book_name)
  }

  claim rejections_spec.rejects_only(
    old state,
    state,
    rejections_spec.rejection_of(old state, caller.book_name, request.pair),
  )
  claim if succeeds and (old state).is_valid() {
    ties_spec.are_unbroken(state, caller.book_name, (old state).book(caller.book_name).last_pair)
  }

  claim if succeeds {
    rights_spec.ends_pairs_as_asked(old state, state, caller.side, :unpair(request))
  }

  claim if succeeds and (old state).is_valid() {
    repeats_spec.notes_endings(old state, state, caller.book_name, caller.side.other())
  }

  claim if succeeds {
    rejections_spec.rejection_of(old state, caller.book_name, request.pair) is some(key)
      and state.rejections.row(key)?.by == caller.side
  }

  // **Only the caller's own rejections can stop it from ending a pair that isn't agreed.**
  spec may_end = (old state).pairs.row((caller.book_name, request.pair)) is some(asked)
    and asked.revisions() == request.revisions
    and asked.status() != :agreed
  spec has_room = rejections_spec.own_count(old state, caller) < quota
  claim succeeds == (may_end and has_room)
  claim (fails Refusal { error: :too_many, .. }) == (may_end and not has_room)

  pair = state.pair(caller.book_name, request.pair)
  pair.check_current(request.revisions)
  if pair.status() is :agreed {
    fail Refusal(:conflict, "pair {request.pair} is agreed, so dispute it first")
  }

  ids = pair.ids()
  rejections.add(edit state, caller, ids, quota)
  pairing.split(edit state, caller.book_name, request.pair, caller.side, :rejected(request.reason))
  pairing.match_unpaired(edit state, caller.book_name)
  ids
}
