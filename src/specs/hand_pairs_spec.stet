// What pairing by hand asks for. None of this runs: it's proved of `hand_pairs.pair_by_hand` and
// `hand_pairs.pair_many`.
import ../access { Caller }
import ../commands { Command }
import ../pairs { PairNumber }
import ../protocol { HandPair }
import ../records { RecordId }
import ../reports { PairStatus }
import ../sides { Side }
import ../state { record_key, State }

// ## Which requests are taken

// The two records share a pair that's later than `former_pair`. Or both are unpaired, and
// `former_pair` is the last pair of the caller's record, which it has to name if the other side
// ended it.
pub spec fn is_allowed(state: State, caller: Caller, entry: HandPair) -> Bool {
  (book_name, side) = (caller.book_name, caller.side)
  own = state.unpaired.row(record_key(book_name, side, entry.ids().of(side)))
    else return any number: PairNumber {
      is_paired_as(state, book_name, entry, number) and predates(entry, number)
    }

  is_unpaired(state, book_name, side.other(), entry.ids().of(side.other()))
    and match entry.former_pair {
      some(named) => own.former_pair?.pair == named
      none => own.former_pair?.ended_by != side.other()
    }
}

// No two entries give one record different counterparts.
pub spec fn are_consistent(entries: [HandPair]) -> Bool {
  every a in entries {
    every b in entries { (a.bank_id == b.bank_id) == (a.partner_id == b.partner_id) }
  }
}

pub spec fn is_paired_as(state: State, book_name: Str, entry: HandPair, number: Int) -> Bool {
  state.pairs.row((book_name, number)) is some(pair)
    and pair.records.bank.id == entry.bank_id
    and pair.records.partner.id == entry.partner_id
}

pub spec fn predates(entry: HandPair, number: Int) -> Bool {
  if entry.former_pair is some(former) { former < number }
}

// ## What they do

// Each entry that the reply has reached has its records in the pair that the reply gives, with that
// status. New pairs are numbered in the entries' order.
pub spec fn are_in_reply(
  before: State,
  after: State,
  book_name: Str,
  entries: [HandPair],
  reply: [PairStatus],
) -> Bool {
  reply.size <= entries.size and every at in 0..reply.size {
    is_paired_as(after, book_name, entries[at], reply[at].pair)
      and after.pairs.row((book_name, reply[at].pair))?.status() == reply[at].status
      and if is_new(before, book_name, entries, at) {
        reply[at].pair
          == before.book(book_name).last_pair + count_new(before, book_name, entries, at) + 1
      }
  }
}

// The pairs that the server makes in this request have higher numbers than this.
pub spec fn last_number(before: State, book_name: Str, command: Command) -> Int {
  before.book(book_name).last_pair + match command {
    :pair(_) => 1
    :pair_many(batch) => count_new(before, book_name, batch.pairs, batch.pairs.size)
    else => 0
  }
}

// How many pairs the first `count` entries make.
pub spec fn count_new(before: State, book_name: Str, entries: [HandPair], count: Int) -> Int {
  claim result >= 0

  if count <= 0 { return 0 }
  count_new(before, book_name, entries, count - 1)
    + if is_new(before, book_name, entries, count - 1) { 1 } else { 0 }
}

// An entry makes a pair unless its records already share one, or an earlier entry has made it.
pub spec fn is_new(before: State, book_name: Str, entries: [HandPair], at: Int) -> Bool {
  0 <= at < entries.size
    and is_unpaired(before, book_name, :bank, entries[at].bank_id)
    and every earlier in 0..at { entries[earlier].bank_id != entries[at].bank_id }
}

// ## Partway through a request

// Neither record is missing, or paired with a third.
pub spec fn can_share(state: State, book_name: Str, entry: HandPair) -> Bool {
  (is_unpaired(state, book_name, :bank, entry.bank_id)
      and is_unpaired(state, book_name, :partner, entry.partner_id))
    or any number: PairNumber { is_paired_as(state, book_name, entry, number) }
}

// The first `count` entries have used up their numbers, and just their records have been paired.
pub spec fn has_taken(
  before: State,
  after: State,
  book_name: Str,
  entries: [HandPair],
  count: Int,
) -> Bool {
  0 <= count <= entries.size
    and after.book(book_name).last_pair
      == before.book(book_name).last_pair + count_new(before, book_name, entries, count)
    and every side: Side {
      every id: RecordId {
        is_unpaired(after, book_name, side, id)
          == (is_unpaired(before, book_name, side, id)
            and every at in 0..count { entries[at].ids().of(side) != id })
      }
    }
}

pub spec fn is_unpaired(state: State, book_name: Str, side: Side, id: RecordId) -> Bool {
  state.unpaired.row(record_key(book_name, side, id)) is not none
}
