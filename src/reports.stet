// What a caller is told about its book. Both sides see the same reports.
import json { Json }
import time
import ./access { Caller }
import ./events { Event, EventNumber }
import ./paging { Page, Report }
import ./pairs { Answer, Pair, PairNumber, Revisions, Status }
import ./protocol { DisputesQuery, HistoryQuery, PairsQuery, UnpairedQuery }
import ./records { Ending, FormerPair, Record, RecordId, Unpaired, UnpairedStatus }
import ./refusal { Refusal }
import ./sides { BySide, Side }
import ./state { Dispute, EventKey, owner_of, PairKey, record_key, RecordKey, State, terms_key }
import ./terms { Term, Terms }

const max_twins = 10

// The counts are by status.
pub data Summary is Json {
  as_of: BySide<time.Date?>,
  pairs: Map<Text, Int>,
  unpaired: Map<Text, Int>,
}

// The store counts no further than 1 << 50.
pub spec fn pair_count(state: State, book_name: Text, status: Status) -> Int {
  min(state.pairs.rows_with(it => it.status, (book_name, status.name)).size(), 1 << 50)
}

pub spec fn unpaired_count(state: State, book_name: Text, status: UnpairedStatus) -> Int {
  min(state.unpaired.rows_with(it => it.status, (book_name, status.name)).size(), 1 << 50)
}

pub fn summary(state: State, caller: Caller) -> Summary {
  claim every name, _ in result.pairs {
    any status: Status { status.name == name }
  }

  claim every name, _ in result.unpaired {
    any status: UnpairedStatus { status.name == name }
  }

  claim every status: Status {
    result.pairs.get(status.name) == pair_count(state, caller.book_name, status)
  }

  claim every status: UnpairedStatus {
    result.unpaired.get(status.name) == unpaired_count(state, caller.book_name, status)
  }

  var pairs = Map<Text, Int>(), unpaired = Map<Text, Int>()
  for at, status in Status.all {
    invariant every done: Status {
      if Int(done) < at {
        pairs.get(done.name) == pair_count(state, caller.book_name, done)
      }
    }

    pairs[status.name] = state.pairs.count_by(it => it.status, (caller.book_name, status.name))
  }

  for at, status in UnpairedStatus.all {
    invariant every done: UnpairedStatus {
      if Int(done) < at {
        unpaired.get(done.name) == unpaired_count(state, caller.book_name, done)
      }
    }

    unpaired[status.name] =
      state.unpaired.count_by(it => it.status, (caller.book_name, status.name))
  }

  Summary { as_of: state.book(caller.book_name).as_of, pairs, unpaired }
}

pub data RecordView is Json { id: RecordId, revision: Int, terms: Map<Text, Text> }

fn record_view(record: Record) -> RecordView {
  var shown = Map<Text, Text>()
  for term in Term.all {
    if record.terms.value(term).text() is some(text) { shown[term.name] = text }
  }

  RecordView { id: record.id, revision: record.revision, terms: shown }
}

// ## Pairs

// An answer that isn't current no longer counts, but shows what the side said before an amendment.
pub data AnswerView is Json { verdict: Text, reason: Text?, revisions: Revisions, is_current: Bool }

fn answer_view(pair: Pair, side: Side) -> AnswerView? {
  answer = try pair.answers.of(side)
  (revisions, is_current) = (answer.revisions, pair.verdict_of(side) is not none)
  match answer.verdict {
    :accepted => AnswerView { verdict: "accepted", reason: none, revisions, is_current }
    :disputed(reason) => AnswerView { verdict: "disputed", reason, revisions, is_current }
  }
}

// The reply to a `dispute`, and each item of the reply to an `accept` or a `pair_many`.
pub data PairStatus is Json { pair: PairNumber, status: Status }

pub data PairView is Json {
  pair: PairNumber,
  revisions: Revisions,
  status: Status,
  differences: Map<Text, BySide<Text?>>,
  answers: BySide<AnswerView?>,
  records: BySide<RecordView>,
}

fn pair_view(number: PairNumber, pair: Pair) -> PairView {
  claim result.status == pair.status() and result.revisions == pair.revisions()

  // **Every term that differs is reported,** and no other.
  claim every term: Term {
    result.differences.has(term.name)
      == (pair.records.bank.terms.value(term) != pair.records.partner.terms.value(term))
  }

  differing = terms.differences(pair.records.bank.terms, pair.records.partner.terms)
  PairView {
    pair: number,
    revisions: pair.revisions(),
    status: pair.status(),
    differences: Map.of(differing, term => {
      (term.name, pair.records.map(record => record.terms.value(term).text()))
    }),
    answers: BySide.from(side => answer_view(pair, side)),
    records: pair.records.map(record_view),
  }
}

pub fn pairs_page(state: State, caller: Caller, query: PairsQuery) -> Page<PairView> {
  // **Only the caller's own pairs are shown.**
  claim if succeeds {
    every item in result.items {
      any key: PairKey {
        key.0 == caller.book_name
          and state.pairs.row(key) is some(pair)
          and identical(item, pair_view(key.1, pair))
      }
    }
  }

  start = Report.pairs(query.status).start_at(caller, query.cursor)
  match query.status {
    none =>
      start.read(state.pairs.all().under(caller.book_name), (key, pair) => pair_view(key.1, pair))
    some(status) => start.read(
      state.pairs.all_with_key(it => it.status, (caller.book_name, status.name)),
      (key, pair) => pair_view(key.1, pair),
    )
  }
}

// ## Unpaired records

pub data UnpairedView is Json {
  side: Side,
  status: UnpairedStatus,
  candidates: List<RecordId>,
  same_terms_as: List<PairNumber>?,  // left out if there are none
  former_pair: FormerPair?,
  record: RecordView,
}

// In this pair of the book, the record that isn't `side`'s has these terms.
pub spec fn has_twin(
  state: State,
  book_name: Str,
  side: Side,
  terms: Terms,
  number: PairNumber,
) -> Bool {
  state.pairs.row((book_name, number)) is some(pair)
    and pair.records.of(side.other()).terms == terms
}

// These are the lowest ten such pairs, or all of them if there are fewer, lowest first.
pub spec fn are_first_twins(
  state: State,
  book_name: Str,
  side: Side,
  terms: Terms,
  numbers: [PairNumber],
) -> Bool {
  numbers.size <= 10
    and (every number in numbers { has_twin(state, book_name, side, terms, number) })
    and (every later in 0..numbers.size {
      every earlier in 0..later { numbers[earlier] < numbers[later] }
    })
    and every other: PairNumber {
      if has_twin(state, book_name, side, terms, other) and not numbers.has(other) {
        numbers.size == 10 and numbers[9] < other
      }
    }
}

pub fn twin_pairs(state: State, book_name: Str, side: Side, terms: Terms) -> List<PairNumber> {
  claim are_first_twins(state, book_name, side, terms, result)

  keys = state.pairs
    .all_with_key(it => it.terms, terms_key(book_name, side.other(), terms))
    .limit(max_twins)
    .keys()
  prove every key in keys { key.0 == book_name }
  prove every later in 0..keys.size {
    every earlier in 0..later { keys[earlier] < keys[later] }
  }

  prove every other: PairNumber {
    if has_twin(state, book_name, side, terms, other) and not keys.has((book_name, other)) {
      keys.size == 10 and keys[9].1 < other
    }
  }

  keys.map(key => key.1)
}

fn unpaired_view(state: State, book_name: Str, side: Side, unpaired: Unpaired) -> UnpairedView {
  // **No twin goes unseen,** up to the first ten, and none is made up.
  claim are_first_twins(state, book_name, side, unpaired.record.terms, result.same_terms_as else [])
  claim if result.same_terms_as is some(numbers) { not numbers.is_empty() }

  twins = twin_pairs(state, book_name, side, unpaired.record.terms)
  UnpairedView {
    side,
    status: unpaired.standing.status(),
    candidates: if unpaired.standing is :ambiguous(ids) { ids } else { [] },
    same_terms_as: if twins.is_empty() { none } else { twins },
    former_pair: unpaired.former_pair,
    record: record_view(unpaired.record),
  }
}

pub fn unpaired_page(state: State, caller: Caller, query: UnpairedQuery) -> Page<UnpairedView> {
  // **Only records in the caller's own book are shown.**
  claim if succeeds {
    every item in result.items {
      any key: RecordKey {
        key.0 == caller.book_name
          and state.unpaired.row(key) is some(row)
          and identical(item, unpaired_view(state, caller.book_name, owner_of(key), row))
      }
    }
  }

  start = Report.unpaired(query.status).start_at(caller, query.cursor)
  page = match query.status {
    none => start.read_rows(state.unpaired.all().under(caller.book_name))
    some(status) =>
      start.read_rows(state.unpaired.all_with_key(it => it.status, (caller.book_name, status.name)))
  }

  prove every (key, row) in page.items {
    key.0 == caller.book_name and identical(state.unpaired.row(key), some(row))
  }

  page.map(((key, row)) => unpaired_view(state, caller.book_name, owner_of(key), row))
}

// ## One record

pub type PlaceView = paired(PairView) | unpaired(UnpairedView)
pub PlaceView is Json

pub fn find(state: State, caller: Caller, side: Side, id: RecordId) -> PlaceView {
  match state.place_of(record_key(caller.book_name, side, id)) {
    :paired(number, pair) => :paired(pair_view(number, pair))
    :unpaired(unpaired) => :unpaired(unpaired_view(state, caller.book_name, side, unpaired))
  }
}

// ## History

// Which of the optional fields an event has depends on its kind.
pub data EventView is Json {
  event: EventNumber,
  at: time.Timestamp,
  side: Side,
  by: Text,
  kind: Text,
  as_of: time.Date? = none,
  record: RecordView? = none,
  pair: PairNumber? = none,
  ids: BySide<RecordId>? = none,
  cause: Ending? = none,
  by_hand: Bool? = none,
  revisions: Revisions? = none,
  reason: Text? = none,
}

fn event_view(number: EventNumber, event: Event) -> EventView {
  pair = event.change.pair()
  view = EventView {
    event: number,
    at: time.Timestamp.of(event.at),
    side: event.side,
    by: event.by,
    kind: "",
    pair: pair?.number,
    ids: pair?.ids,
  }

  match event.change {
    :dated(as_of) => EventView { ..view, kind: "dated", as_of }
    :ended(_, cause) => EventView { ..view, kind: "ended", cause }
    :added(record) => EventView { ..view, kind: "added", record: record_view(record) }
    :amended(record, _) => EventView { ..view, kind: "amended", record: record_view(record) }
    :withdrawn(record) => EventView { ..view, kind: "withdrawn", record: record_view(record) }
    :paired(_, by_hand) => EventView { ..view, kind: "paired", by_hand }
    :answered(_, Answer { revisions, verdict }) => match verdict {
      :accepted => EventView { ..view, kind: "accepted", revisions }
      :disputed(reason) => EventView { ..view, kind: "disputed", revisions, reason }
    }
  }
}

pub fn history_page(state: State, caller: Caller, query: HistoryQuery) -> Page<EventView> {
  // **Only the caller's own history is shown.**
  claim if succeeds {
    every item in result.items {
      any key: EventKey {
        key.0 == caller.book_name
          and state.events.row(key) is some(event)
          and identical(item, event_view(key.1, event))
      }
    }
  }

  start = Report.history(query.pair, query.side, query.id).start_at(caller, query.cursor)

  // Events are counted from 1, so all of them come after 0.
  book_name = caller.book_name
  last_seen = (book_name, query.after else 0)
  page = match (query.pair, query.side, query.id) {
    (none, none, none) => start.read_rows(state.events.all().under(book_name).after(last_seen))
    (some(pair), none, none) => {
      of_pair = state.events.all_with_key(it => it.pair, (book_name, pair))
      start.read_rows(of_pair.under(book_name).after(last_seen))
    }
    (none, some(side), some(id)) => {
      of_record = state.events.all_with_key(it => it.record, record_key(book_name, side, id))
      start.read_rows(of_record.under(book_name).after(last_seen))
    }
    else => fail Refusal(:bad_request, "give either a pair, or a side with an id, or none of them")
  }

  prove every (key, event) in page.items { identical(state.events.row(key), some(event)) }

  // A proof doesn't know which rows an index on disk has.
  if page.items.any(((key, _)) => key.0 != caller.book_name) {
    panic("that's another book's event")
  }

  page.map(((key, event)) => event_view(key.1, event))
}

// ## Open disputes

// `pair` is the one that the record is in now, which may not be the one that was disputed.
pub data DisputeView is Json {
  side: Side,
  id: RecordId,
  reason: Text,
  event: EventNumber?,
  since: time.Timestamp?,
  pair: PairNumber?,
}

fn dispute_view(state: State, key: RecordKey, dispute: Dispute) -> DisputeView {
  DisputeView {
    side: owner_of(key),
    id: key.2,
    reason: dispute.reason,
    event: dispute.opened?.number,
    since: dispute.opened.map(opening => time.Timestamp.of(opening.at)),
    pair: if state.find_place(key) is some(:paired(number, _)) { number } else { none },
  }
}

pub fn disputes_page(state: State, caller: Caller, query: DisputesQuery) -> Page<DisputeView> {
  // **Only the disputes in the caller's own book are shown.**
  claim if succeeds {
    every item in result.items {
      any key: RecordKey {
        key.0 == caller.book_name
          and state.disputes.row(key) is some(dispute)
          and identical(item, dispute_view(state, key, dispute))
      }
    }
  }

  start = Report.disputes.start_at(caller, query.cursor)
  page = start.read_rows(state.disputes.all_by(it => it.opening).under(caller.book_name))

  // A proof doesn't know which rows are on a page that's in an index's order.
  if page.items.any(((key, _)) => key.0 != caller.book_name) {
    panic("that's another book's dispute")
  }

  page.map(((key, dispute)) => dispute_view(state, key, dispute))
}
