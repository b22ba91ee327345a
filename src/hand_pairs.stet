// What pairing by hand asks for. None of this runs: `talk.carry_out` has it proved of every
// request.
import ./commands { Command }
import ./protocol { HandPair }
import ./records { RecordId }
import ./sides { Side }
import ./state { record_key, State }

// The pairs that the server makes in this request have higher numbers than this.
pub spec fn last_number(before: State, partner: Str, command: Command) -> Int {
  before.book(partner).last_pair + match command {
    :pair(_) => 1
    :pair_many(batch) => count_new(before, partner, batch.pairs, batch.pairs.size)
    else => 0
  }
}

// How many pairs the first `count` entries make.
pub spec fn count_new(before: State, partner: Str, entries: [HandPair], count: Int) -> Int {
  claim result >= 0

  if count <= 0 { return 0 }
  count_new(before, partner, entries, count - 1)
    + if is_new(before, partner, entries, count - 1) { 1 } else { 0 }
}

// An entry makes a pair unless its records already share one, or an earlier entry has made it.
pub spec fn is_new(before: State, partner: Str, entries: [HandPair], at: Int) -> Bool {
  0 <= at < entries.size
    and is_unpaired(before, partner, :bank, entries[at].bank)
    and every earlier in 0..at { entries[earlier].bank != entries[at].bank }
}

// The first `count` entries have used up their numbers, and just their records have been paired.
pub spec fn has_taken(
  before: State,
  after: State,
  partner: Str,
  entries: [HandPair],
  count: Int,
) -> Bool {
  0 <= count <= entries.size
    and after.book(partner).last_pair
      == before.book(partner).last_pair + count_new(before, partner, entries, count)
    and every side: Side {
      every id: RecordId {
        is_unpaired(after, partner, side, id)
          == (is_unpaired(before, partner, side, id)
            and every at in 0..count { entries[at].ids().of(side) != id })
      }
    }
}

pub spec fn is_unpaired(state: State, partner: Str, side: Side, id: RecordId) -> Bool {
  state.unpaired.row(record_key(partner, side, id)) is not none
}
