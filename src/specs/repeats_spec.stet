// Why a pair_many that's sent again changes nothing. `commands.carry_out` has it proved that a
// saved request's entries are spent, that the other side's requests keep them so, and that spent
// entries change nothing. None of this runs.
import ./hand_pairs_spec { predates }
import ./rights_spec
import ../access { Caller }
import ../pairs { PairNumber }
import ../protocol { HandPair }
import ../records { RecordId }
import ../reports { PairStatus }
import ../sides { Side }
import ../state { record_key, RecordKey, State }

// The record of `side`, who sent the entry, is in a later pair than the entry knows of, or the
// other side has ended such a pair. Any pair that's still to come will be later too.
spec fn is_spent(state: State, book_name: Str, side: Side, entry: HandPair) -> Bool {
  id = entry.ids().of(side)
  predates(entry, state.book(book_name).last_pair + 1)
    and (every number: PairNumber {
      if state.pairs.row((book_name, number))?.records.of(side).id == id { predates(entry, number) }
    })
    and if state.unpaired.row(record_key(book_name, side, id)) is some(row) {
      row.former_pair is some(ended) and ended.ended_by != side and predates(entry, ended.pair)
    }
}

pub spec fn are_spent(state: State, caller: Caller, entries: [HandPair]) -> Bool {
  opaque

  every entry in entries { is_spent(state, caller.book_name, caller.side, entry) }
}

pub spec fn keeps_spent(before: State, after: State, book_name: Str, side: Side) -> Bool {
  opaque

  every entry: HandPair {
    if is_spent(before, book_name, side, entry) { is_spent(after, book_name, side, entry) }
  }
}

// ## Why they hold

pub proof fn pairing_spends_entries(
  before: State,
  after: State,
  caller: Caller,
  entries: [HandPair],
  reply: [PairStatus],
) {
  require before.is_valid() and after.is_valid()
  require rights_spec.only_amends_or_regroups(before, after, caller.side)
  require every entry in entries { hand_pairs_spec.is_allowed(before, caller, entry) }
  require reply.size == entries.size
    and hand_pairs_spec.are_in_reply(before, after, caller.book_name, entries, reply)
  claim are_spent(after, caller, entries)
}

pub proof fn spent_entries_are_paired(state: State, caller: Caller, entries: [HandPair]) {
  require state.is_valid()
  require every entry in entries { hand_pairs_spec.is_allowed(state, caller, entry) }
  claim if are_spent(state, caller, entries) {
    every entry in entries {
      not hand_pairs_spec.is_unpaired(state, caller.book_name, :bank, entry.bank_id)
    }
  }
}

pub proof fn entries_stay_spent(before: State, after: State, book_name: Str, side: Side) {
  require before.is_valid()
    and after.is_valid()
    and rights_spec.keeps_list(before, after, book_name, side)
  require notes_endings(before, after, book_name, side)
  require after.book(book_name).last_pair >= before.book(book_name).last_pair
  require every number: PairNumber {
    if after.pairs.row((book_name, number)) is some(pair) {
      is_current_or_later(before, book_name, side, pair.records.of(side).id, number)
    }
  }

  claim keeps_spent(before, after, book_name, side)
}

spec fn is_current_or_later(
  state: State,
  book_name: Str,
  side: Side,
  id: RecordId,
  number: PairNumber,
) -> Bool {
  number > state.book(book_name).last_pair
    or state.pairs.row((book_name, number))?.records.of(side).id == id
}

// Each of `side`'s unpaired records has the former pair that it had. Or else the other side has
// just ended one, which is either new or the one that the record was in.
pub spec fn notes_endings(before: State, after: State, book_name: Str, side: Side) -> Bool {
  every id: RecordId {
    key = record_key(book_name, side, id)
    if after.unpaired.row(key) is some(now) {
      (before.unpaired.row(key) is some(was) and was.former_pair == now.former_pair)
        or (now.former_pair is some(ended)
          and ended.ended_by != side
          and is_current_or_later(before, book_name, side, id, ended.pair))
    }
  }
}

pub spec fn keeps_former_pairs(before: State, after: State) -> Bool {
  every key: RecordKey {
    if after.unpaired.row(key) is some(now) {
      before.unpaired.row(key) is some(was) and was.former_pair == now.former_pair
    }
  }
}
