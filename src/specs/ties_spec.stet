// What it means for saved pairs to have broken no tie. None of this runs.
import ./rejections_spec
import ../fingerprints { distance }
import ../pairs { PairNumber }
import ../records { Record, RecordId }
import ../sides { BySide, Side }
import ../state { record_key, RejectionKey, State }

// **Each pair with a number above `last` is a likely match that nobody has rejected, and had no
// equally good rival.** A rival is a record that's still unpaired, or that went into another of
// these pairs without being closer to its own counterpart.
pub spec fn are_unbroken(state: State, book_name: Str, last: Int) -> Bool {
  every number: PairNumber {
    if number > last and state.pairs.row((book_name, number)) is some(pair) {
      gap(pair.records) <= 4
        and not rejections_spec.is_rejected(state, book_name, pair.records)
        and has_no_rival(state, book_name, last, pair.records, :bank)
        and has_no_rival(state, book_name, last, pair.records, :partner)
    }
  }
}

pub spec fn has_no_rival(
  state: State,
  book_name: Str,
  last: Int,
  chosen: BySide<Record>,
  side: Side,
) -> Bool {
  (every id: RecordId {
    if state.unpaired.row(record_key(book_name, side, id)) is some(row) {
      not is_as_good(state, book_name, with_rival(chosen, side, row.record), chosen)
    }
  })
    and every number: PairNumber {
      if number > last
          and state.pairs.row((book_name, number)) is some(other)
          and other.records.of(side) != chosen.of(side) {
        instead = with_rival(chosen, side, other.records.of(side))
        not is_as_good(state, book_name, instead, chosen) or gap(other.records) < gap(instead)
      }
    }
}

pub spec fn is_as_good(
  state: State,
  book_name: Str,
  instead: BySide<Record>,
  chosen: BySide<Record>,
) -> Bool {
  gap(instead) <= gap(chosen) and not rejections_spec.is_rejected(state, book_name, instead)
}

pub spec fn with_rival(chosen: BySide<Record>, side: Side, rival: Record) -> BySide<Record> {
  BySide.facing(side, rival, chosen.of(side.other()))
}

pub spec fn gap(records: BySide<Record>) -> Int {
  distance(records.bank.terms, records.partner.terms)
}
