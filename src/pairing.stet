// Moves records into pairs and out of them.
part proofs/pairing

import ./matching { Candidates, Link, Matching }
import ./pairs { Pair, PairNumber }
import ./records { Ending, FormerPair, Record, RecordId, Standing, Unpaired }
import ./sides { BySide, Side }
import ./specs/repeats_spec
import ./specs/rights_spec
import ./specs/ties_spec
import ./state { have_own_ids, record_key, RecordKey, State }

// Pairs what can be paired, and says where each other record stands. Call it after any change to a
// book's dates or unpaired records.
pub fn match_unpaired(edit state: State, book_name: Str) {
  claim rights_spec.is_regrouping(old state, state, book_name)
  claim rights_spec.keeps_pairs(old state, state)
    and repeats_spec.keeps_former_pairs(old state, state)
  claim if (old state).is_valid() {
    ties_spec.are_unbroken(state, book_name, (old state).book(book_name).last_pair)
  }

  pool = BySide.from(side => state.unpaired_of(book_name, side))
  if not state.book(book_name).has_agreed_date() {
    for side in Side.all {
      invariant only_sets_standings(old state, state, book_name)

      for record in pool.of(side) {
        set_standing(edit state, book_name, side, record.id, :waiting)
      }
    }

    return
  }

  lists = pool.map(records => records.map(record => record.terms))
  rejected = rejected_links(state, book_name, pool)
  candidates = matching.find_candidates(lists, rejected)
  join_chosen(edit state, book_name, pool, candidates)
  proof if (old state).is_valid() {
    joining_breaks_no_tie(old state, state, book_name, pool, Matching {
      lists,
      rejected,
      candidates,
    })
  }

  set_standings(edit state, book_name, pool, candidates)
}

type Pool = BySide<List<Record>>

fn join_chosen(edit state: State, book_name: Str, pool: Pool, candidates: Candidates) {
  proved require candidates.bank.size == pool.bank.size
    and candidates.partner.size == pool.partner.size
  claim rights_spec.is_regrouping(old state, state, book_name)
    and rights_spec.keeps_pairs(old state, state)
  claim repeats_spec.keeps_former_pairs(old state, state)
  claim if is_pool_of(old state, book_name, pool) {
    has_joined(old state, state, book_name, pool, candidates, pool.bank.size)
  }

  for at, record in pool.bank {
    invariant if is_pool_of(old state, book_name, pool) {
      has_joined(old state, state, book_name, pool, candidates, at)
    }

    other = matching.counterpart(candidates, :bank, at) else continue
    _ = join(edit state, book_name, BySide { bank: record.id, partner: pool.partner[other].id })
  }
}

fn set_standings(edit state: State, book_name: Str, pool: Pool, candidates: Candidates) {
  claim only_sets_standings(old state, state, book_name)

  for side in Side.all {
    invariant only_sets_standings(old state, state, book_name)

    for at, record in pool.of(side) {
      if matching.counterpart(candidates, side, at) is not none { continue }
      ids = candidates.of(side)[at].map(other => pool.of(side.other())[other].id).sorted()
      standing: Standing = if ids.is_empty() { :unmatched } else { :ambiguous(ids) }
      set_standing(edit state, book_name, side, record.id, standing)
    }
  }
}

fn rejected_links(state: State, book_name: Str, pool: Pool) -> Set<Link> {
  claim are_rejections_of(state, book_name, pool, result)
  claim if have_own_ids(pool.bank) and have_own_ids(pool.partner) {
    has_every_rejection(state, book_name, pool, result)
  }

  positions = pool.map(positions_by_id)
  var links = Set<Link>()
  keys = state.rejections.all().under(book_name).keys()
  for at, (_, bank_id, partner_id) in keys {
    invariant are_rejections_of(state, book_name, pool, links)
    invariant every (_, b, p) in keys[..at] {
      if positions.bank.get(b) is some(b_at) and positions.partner.get(p) is some(p_at) {
        links.has(Link { bank: b_at, partner: p_at })
      }
    }

    // A record that has been paired or withdrawn since isn't in the pool.
    bank_at = positions.bank.get(bank_id) else continue
    partner_at = positions.partner.get(partner_id) else continue
    links.add(Link { bank: bank_at, partner: partner_at })
  }

  links
}

fn positions_by_id(records: List<Record>) -> Map<RecordId, Size> {
  claim every id, at in result { at < records.size and records[at].id == id }
  claim if have_own_ids(records) {
    every at, record in records { result.get(record.id) == at }
  }

  var positions = Map<RecordId, Size>()
  for at, record in records { positions[record.id] = at }
  positions
}

fn set_standing(edit state: State, book_name: Str, side: Side, id: RecordId, standing: Standing) {
  claim only_sets_standings(old state, state, book_name)

  key = record_key(book_name, side, id)
  unpaired = state.unpaired.get(key) else panic("only an unpaired record has a standing")

  // Most records stand as they did, and needn't be written to disk again.
  if unpaired.standing != standing { state.unpaired.put(key, Unpaired { ..unpaired, standing }) }
}

// Both records have to be unpaired.
pub fn join(edit state: State, book_name: Str, ids: BySide<RecordId>) -> PairNumber {
  claim identical(state.rejections, (old state).rejections)
  claim result == (old state).book(book_name).last_pair + 1
    and state.book(book_name).last_pair == result
  claim state.pairs.differs_only_at((old state).pairs, (book_name, result))
  claim state.pairs.row((book_name, result)) is some(pair)
    and (old state).unpaired.row(record_key(book_name, :bank, ids.bank))?.record
      == pair.records.bank
    and (old state).unpaired.row(record_key(book_name, :partner, ids.partner))?.record
      == pair.records.partner
  claim every key: RecordKey {
    if key == record_key(book_name, :bank, ids.bank)
        or key == record_key(book_name, :partner, ids.partner) {
      state.unpaired.row(key) is none
    } else {
      state.unpaired.row(key) == (old state).unpaired.row(key)
    }
  }

  claim rights_spec.is_regrouping(old state, state, book_name)
  claim rights_spec.keeps_pairs(old state, state)

  records = BySide.from(side => {
    key = record_key(book_name, side, ids.of(side))
    unpaired = state.unpaired.get(key) else panic("only an unpaired record can be paired")
    state.unpaired.remove(key)
    unpaired.record
  })

  var book = state.book(book_name)
  book.last_pair += 1
  state.books.put(book_name, book)
  state.pairs.insert((book_name, book.last_pair), Pair(records))
  book.last_pair
}

// Leaves both of a pair's records unpaired, each with a note of what happened.
pub fn split(edit state: State, book_name: Str, number: PairNumber, ended_by: Side, cause: Ending) {
  claim state.pairs.row((book_name, number)) is none
    and state.pairs.differs_only_at((old state).pairs, (book_name, number))
  claim identical(state.books, (old state).books)
  claim rights_spec.is_regrouping(old state, state, book_name)

  pair = state.pairs.get((book_name, number)) else panic("only a pair that exists can be split")
  state.pairs.remove((book_name, number))
  for side in Side.all {
    record = pair.records.of(side)
    counterpart = pair.records.of(side.other()).id
    former_pair = FormerPair { pair: number, counterpart, ended_by, cause }
    state.unpaired.insert(record_key(book_name, side, record.id), Unpaired { record, former_pair })
  }
}
