// Moves records into pairs and out of them.
import ./matching { Link }
import ./pairs { Pair, PairNumber }
import ./records { Ending, FormerPair, Record, RecordId, Standing, Unpaired }
import ./rights
import ./sides { BySide, Side }
import ./state { record_key, State }

// Pairs what can be paired, and says where each other record stands. Call it after any change to a
// book's dates or unpaired records.
pub fn match_unpaired(edit state: State, partner: Str) {
  claim rights.is_regrouping(old state, state, partner)
  claim rights.keeps_pairs(old state, state)

  pool = BySide.from(side => state.unpaired_of(partner, side).map(unpaired => unpaired.record))
  if not state.book(partner).has_agreed_date() {
    for side in Side.all {
      for record in pool.of(side) { set_standing(edit state, partner, side, record.id, :waiting) }
    }

    return
  }

  lists = pool.map(records => records.map(record => record.terms))
  candidates = matching.find_candidates(lists, rejected_links(state, partner, pool))
  for side in Side.all {
    invariant rights.is_regrouping(old state, state, partner)

    others = pool.of(side.other())
    for at, record in pool.of(side) {
      invariant rights.is_regrouping(old state, state, partner)

      if matching.counterpart(candidates, side, at) is some(other) {
        // Both sides come here for the same pair.
        if side is :partner { continue }
        _ = join(edit state, partner, BySide { bank: record.id, partner: others[other].id })
      } else {
        ids = candidates.of(side)[at].map(other => others[other].id).sorted()
        standing: Standing = if ids.is_empty() { :unmatched } else { :ambiguous(ids) }
        set_standing(edit state, partner, side, record.id, standing)
      }
    }
  }
}

fn rejected_links(state: State, partner: Str, pool: BySide<List<Record>>) -> Set<Link> {
  positions =
    pool.map(records => Map.of_pairs(List.filled_by(records.size, at => (records[at].id, at))))
  var links = Set<Link>()
  for (_, bank_id, partner_id) in state.rejections.all().under(partner).keys() {
    // A record that has been paired since isn't in the pool.
    bank_at = positions.bank.get(bank_id) else continue
    partner_at = positions.partner.get(partner_id) else continue
    links.add(Link { bank: bank_at, partner: partner_at })
  }

  links
}

fn set_standing(edit state: State, partner: Str, side: Side, id: RecordId, standing: Standing) {
  claim rights.is_regrouping(old state, state, partner)
  claim identical(state.pairs, (old state).pairs)

  key = record_key(partner, side, id)
  unpaired = state.unpaired.get(key) else panic("only an unpaired record has a standing")

  // Most records stand as they did, and needn't be written to disk again.
  if unpaired.standing != standing { state.unpaired.put(key, Unpaired { ..unpaired, standing }) }
}

// Both records have to be unpaired.
pub fn join(edit state: State, partner: Str, ids: BySide<RecordId>) -> PairNumber {
  claim rights.is_regrouping(old state, state, partner)
  claim rights.keeps_pairs(old state, state)

  records = BySide.from(side => {
    key = record_key(partner, side, ids.of(side))
    unpaired = state.unpaired.get(key) else panic("only an unpaired record can be paired")
    state.unpaired.remove(key)
    unpaired.record
  })

  var book = state.book(partner)
  book.last_pair += 1
  state.books.put(partner, book)
  state.pairs.insert((partner, book.last_pair), Pair(records))
  book.last_pair
}

// Leaves both of a pair's records unpaired, each with a note of what happened.
pub fn split(edit state: State, partner: Str, number: PairNumber, ended_by: Side, cause: Ending) {
  claim state.pairs.row((partner, number)) is none
    and state.pairs.differs_only_at((old state).pairs, (partner, number))
  claim identical(state.books, (old state).books)
  claim rights.is_regrouping(old state, state, partner)

  pair = state.pairs.get((partner, number)) else panic("only a pair that exists can be split")
  state.pairs.remove((partner, number))
  for side in Side.all {
    record = pair.records.of(side)
    counterpart = pair.records.of(side.other()).id
    former_pair = FormerPair { pair: number, counterpart, ended_by, cause }
    state.unpaired.insert(record_key(partner, side, record.id), Unpaired { record, former_pair })
  }
}
