// The stored data, and the rules that every change to it has to follow. The bank keeps a book with
// each partner. A book has that partner's name, which every key begins with.
import time
import server/saved_state
import server/store
import ./events { Event, EventNumber }
import ./pairs { Pair, PairNumber, Reason }
import ./records { Record, RecordId, Unpaired }
import ./refusal { Refusal }
import ./sides { BySide, Side }
import ./terms { Terms, TermsKey }

pub data Book {
  as_of: BySide<time.Date?> = BySide { bank: none, partner: none },  // of each side's latest list
  last_shared: time.Date? = none,  // the date that both lists last had at once
  last_pair: PairNumber = 0,
}

pub fn Book.has_agreed_date(self) -> Bool {
  @as_of.bank is not none and @as_of.bank == @as_of.partner
}

// The book's name, the name of the side that owns the record, and that side's id for it.
pub type RecordKey = (Text, Text, RecordId)

// `partner` is the book's name, here and in `terms_key`. Any edit to these two, even a new name,
// counts as a change to the saved indexes, which the next start may then have to rebuild.
pub fn record_key(partner: Str, side: Side, id: RecordId) -> RecordKey { (partner, side.name, id) }

pub fn owner_of(key: RecordKey) -> Side {
  Side.from_name(key.1) else panic("every key comes from record_key")
}

pub type PairKey = (Text, PairNumber)

// The book's name, the name of a side, and the terms of that side's record.
pub type SideTermsKey = (Text, Text, TermsKey)

pub fn terms_key(partner: Str, side: Side, terms: Terms) -> SideTermsKey {
  (partner, side.name, terms.key())
}

pub data PairIndexes {
  record: store.Index<RecordKey>,
  status: store.Index<(Text, Text)>,
  terms: store.Index<SideTermsKey>,
}

pub PairIndexes is store.Indexes<PairKey, Pair> {
  fn add_keys(edit self, key: PairKey, pair: Pair) {
    // The store refuses any change that would put a record in two pairs.
    @record.add_unique(record_key(key.0, :bank, pair.records.bank.id))
    @record.add_unique(record_key(key.0, :partner, pair.records.partner.id))
    @status.add((key.0, pair.status().name))
    @terms.add(terms_key(key.0, :bank, pair.records.bank.terms))
    @terms.add(terms_key(key.0, :partner, pair.records.partner.terms))
  }
}

pub data UnpairedIndexes { status: store.Index<(Text, Text)> }

pub UnpairedIndexes is store.Indexes<RecordKey, Unpaired> {
  fn add_keys(edit self, key: RecordKey, unpaired: Unpaired) {
    @status.add((key.0, unpaired.standing.status().name))
  }
}

// Two records that a side has said aren't the same contract. The key is the book's name, the
// bank's id and the partner's id, either of which may since have been withdrawn.
pub type RejectionKey = (Text, RecordId, RecordId)

pub fn rejection_key(book_name: Str, ids: BySide<RecordId>) -> RejectionKey {
  // The specs use this too, so they wouldn't notice if it lost or swapped a part.
  claim result.0 == book_name and result.1 == ids.bank and result.2 == ids.partner

  (book_name, ids.bank, ids.partner)
}

pub fn rejected_ids(key: RejectionKey) -> BySide<RecordId> {
  BySide { bank: key.1, partner: key.2 }
}

// `by` is none in one that was saved before rejections had owners.
pub data Rejection { by: Side? = none }

pub data RejectionIndexes { record: store.Index<RecordKey>, owner: store.Index<(Text, Text)> }

pub RejectionIndexes is store.Indexes<RejectionKey, Rejection> {
  fn add_keys(edit self, key: RejectionKey, rejection: Rejection) {
    @record.add(record_key(key.0, :bank, key.1))
    @record.add(record_key(key.0, :partner, key.2))
    if rejection.by is some(side) { @owner.add((key.0, side.name)) }
  }
}

pub type EventKey = (Text, EventNumber)

pub data EventIndexes { pair: store.Index<PairKey>, record: store.Index<RecordKey> }

pub EventIndexes is store.Indexes<EventKey, Event> {
  fn add_keys(edit self, key: EventKey, event: Event) {
    if event.change.pair() is some(pair) {
      @pair.add((key.0, pair.number))
      @record.add(record_key(key.0, :bank, pair.ids.bank))
      @record.add(record_key(key.0, :partner, pair.ids.partner))
    } else if event.change.record() is some(record) {
      @record.add(record_key(key.0, event.side, record.id))
    }
  }
}

// An open dispute, which is kept under the key of the disputing side's own record. One from before
// the book had a history has no `opened`.
pub data Dispute { reason: Reason, opened: Opening? }
pub data Opening { number: EventNumber, at: Moment }

pub data DisputeIndexes { opening: store.Index<EventKey> }

pub DisputeIndexes is store.Indexes<RecordKey, Dispute> {
  // Those with no opening event come first, in the order of their keys, so the bank's lead.
  fn add_keys(edit self, key: RecordKey, dispute: Dispute) {
    @opening.add((key.0, dispute.opened?.number else 0))
  }
}

// A record is kept either in its pair or in `unpaired`.
pub type State {
  pub books: store.Table<Text, Book> = store.Table(),
  pub pairs: store.Table<PairKey, Pair, store.InMemory, PairIndexes> = store.Table(),
  pub unpaired: store.Table<RecordKey, Unpaired, store.InMemory, UnpairedIndexes> = store.Table(),
  pub rejections: store.Table<RejectionKey, Rejection, store.InMemory, RejectionIndexes> =
    store.Table(),
  pub disputes: store.Table<RecordKey, Dispute, store.InMemory, DisputeIndexes> = store.Table(),

  // This is never pruned, so it isn't kept in memory.
  pub events: store.Table<EventKey, Event, store.OnDisk, EventIndexes> = store.Table(),
}

pub State is store.Tables

pub const database = saved_state.Database<State>.new()

pub State is saved_state.Stored {
  // This runs after every change, and nothing is saved if a rule is broken.
  fn rules(before: State, after: State, edit tx: saved_state.Tx) {
    paired_records_left = after.pairs.all_changes(before.pairs, (key, _, now) => {
      pair = now else return true
      Side.all.all(
        side => not after.unpaired.has(record_key(key.0, side, pair.records.of(side).id))
      )
    })

    tx.guard_rule("a record that's put in a pair isn't left unpaired", paired_records_left)

    unpaired_records_are_free = after.unpaired.all_changes(before.unpaired, (key, _, now) => {
      now is none or after.pairs.count_by(it => it.record, key) == 0
    })

    tx.guard_rule("an unpaired record isn't in a pair", unpaired_records_are_free)

    events_stay = after.events.all_old_rows(before.events, _ => false)
    tx.guard_rule("an event is never changed or removed", events_stay)

    if not tx.skips_proof {
      proved require if before.is_valid() { after.is_valid() }
      proved require if before.has_unbroken_history() { after.has_unbroken_history() }
    }
  }
}

// **Each record is in just one place:** in one pair, or unpaired. A new server starts out like
// this, and `rules` has it proved that every change keeps it so.
pub spec fn State.is_valid(self) -> Bool {
  @has_no_record_in_two_pairs() and @has_no_paired_record_unpaired() and @has_right_keys()
}

// **Each book's events are numbered from 1 without gaps, and their times never go back.** Data from
// before there were histories starts out like this too, since it has no events.
pub spec fn State.has_unbroken_history(self) -> Bool {
  every key: EventKey {
    if @events.row(key) is some(event) and key.1 != 1 {
      key.1 > 1 and @events.row((key.0, key.1 - 1)) is some(previous) and previous.at <= event.at
    }
  }
}

pub proof fn new_state_is_valid() {
  claim State {}.is_valid() and State {}.has_unbroken_history()
}

spec fn State.has_no_record_in_two_pairs(self) -> Bool {
  every first: PairKey {
    every second: PairKey {
      if @pairs.row(first) is some(a) and @pairs.row(second) is some(b) and first.0 == second.0 {
        first.1 == second.1
          or (a.records.bank.id != b.records.bank.id
            and a.records.partner.id != b.records.partner.id)
      }
    }
  }
}

spec fn State.has_no_paired_record_unpaired(self) -> Bool {
  every key: PairKey {
    if @pairs.row(key) is some(pair) {
      @unpaired.row(record_key(key.0, :bank, pair.records.bank.id)) is none
        and @unpaired.row(record_key(key.0, :partner, pair.records.partner.id)) is none
    }
  }
}

// An unpaired record is kept under its own id, and the number of a pair or a former pair has been
// given out.
spec fn State.has_right_keys(self) -> Bool {
  (every key: RecordKey {
    if @unpaired.row(key) is some(row) {
      row.record.id == key.2
        and if row.former_pair is some(former) { former.pair <= @book(key.0).last_pair }
    }
  })
    and every key: PairKey {
      if @pairs.row(key) is not none { key.1 <= @book(key.0).last_pair }
    }
}

pub fn State.book(self, book_name: Str) -> Book { @books.get(book_name) else Book {} }

pub fn State.pair(self, book_name: Str, number: PairNumber) -> Pair fails Refusal {
  @pairs.get((book_name, number)) else fail Refusal(:not_found, "there's no pair {number}")
}

// In the order of their ids.
pub fn State.unpaired_of(self, book_name: Str, side: Side) -> List<Record> {
  claim if @is_valid() {
    @has_just_unpaired(book_name, side, result) and have_own_ids(result)
  }

  rows = @unpaired.all().under((book_name, side.name)).to_list()
  prove every later in 0..rows.size {
    every earlier in 0..later { rows[earlier].0 < rows[later].0 }
  }

  prove if @is_valid() {
    every (key, row) in rows { key == record_key(book_name, side, row.record.id) }
  }

  rows.map(((_, row)) => row.record)
}

pub spec fn have_own_ids(records: [Record]) -> Bool {
  every later in 0..records.size {
    every earlier in 0..later { records[earlier].id != records[later].id }
  }
}

pub spec fn State.has_just_unpaired(self, book_name: Str, side: Side, records: [Record]) -> Bool {
  (every record in records {
    @unpaired.row(record_key(book_name, side, record.id))?.record == record
  })
    and every id: RecordId {
      if @unpaired.row(record_key(book_name, side, id)) is some(row) { records.has(row.record) }
    }
}

// All of a side's records, whether they're paired or not.
pub fn State.records_of(self, book_name: Str, side: Side) -> Map<RecordId, Record> {
  claim if @is_valid() {
    every id: RecordId { result.get(id) == @record(book_name, side, id) }
  }

  paired = @pairs.all().under(book_name).values().map(pair => pair.records.of(side))
  unpaired = @unpaired_of(book_name, side)
  prove if @is_valid() {
    every record in paired { @record(book_name, side, record.id) == record }
  }

  prove if @is_valid() {
    every record in unpaired { @record(book_name, side, record.id) == record }
  }

  prove every id: RecordId {
    if @is_valid() and @record(book_name, side, id) is some(record) {
      paired.has(record) or unpaired.has(record)
    }
  }

  Map.of(paired + unpaired, record => (record.id, record))
}

// The record with this id, wherever it's kept.
pub spec fn State.record(self, book_name: Str, side: Side, id: RecordId) -> Record? {
  opaque

  claim if @is_valid() and result is some(record) { record.id == id }
  claim if @is_valid() {
    every number: PairNumber {
      if @pairs.row((book_name, number)) is some(pair) and pair.records.of(side).id == id {
        result == pair.records.of(side)
      }
    }
  }

  claim if @is_valid() and @unpaired.row(record_key(book_name, side, id)) is some(row) {
    result == row.record
  }

  if @pair_number(book_name, side, id) is some(number) {
    @pairs.row((book_name, number))?.records.of(side)
  } else {
    @unpaired.row(record_key(book_name, side, id))?.record
  }
}

spec fn State.pair_number(self, book_name: Str, side: Side, id: RecordId) -> PairNumber? {
  opaque

  claim if result is some(number) {
    @pairs.row((book_name, number)) is some(pair) and pair.records.of(side).id == id
  }

  claim every number: PairNumber {
    if @pairs.row((book_name, number)) is some(pair) and pair.records.of(side).id == id {
      result is not none
    }
  }

  (key, _) = try @pairs.entries()
    .first_where(((key, pair)) => key.0 == book_name and pair.records.of(side).id == id)
  key.1
}

pub type Place = paired(PairNumber, Pair) | unpaired(Unpaired)

// `side` is the one whose record was looked up.
pub fn Place.record(self, side: Side) -> Record {
  match self {
    :paired(_, pair) => pair.records.of(side)
    :unpaired(unpaired) => unpaired.record
  }
}

pub fn State.place_of(self, key: RecordKey) -> Place fails Refusal {
  claim if succeeds {
    match result {
      :paired(number, pair) => identical(@pairs.row((key.0, number)), some(pair))
        and (key == record_key(key.0, :bank, pair.records.bank.id)
          or key == record_key(key.0, :partner, pair.records.partner.id))
      :unpaired(row) => identical(@unpaired.row(key), some(row))
    }
  }

  @find_place(key) else fail Refusal(:not_found, "the {key.1} has no record {key.2}")
}

pub fn State.find_place(self, key: RecordKey) -> Place? {
  claim match result {
    some(:paired(number, pair)) => identical(@pairs.row((key.0, number)), some(pair))
      and (key == record_key(key.0, :bank, pair.records.bank.id)
        or key == record_key(key.0, :partner, pair.records.partner.id))
    some(:unpaired(row)) => identical(@unpaired.row(key), some(row))
    none => @unpaired.row(key) is none and every number: PairNumber {
      if @pairs.row((key.0, number)) is some(pair) {
        key != record_key(key.0, :bank, pair.records.bank.id)
          and key != record_key(key.0, :partner, pair.records.partner.id)
      }
    }
  }

  if @pairs.find(it => it.record, key) is some(((_, number), pair)) { return :paired(number, pair) }
  :unpaired(try @unpaired.get(key))
}
