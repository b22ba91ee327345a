// Decides which unpaired records are likely to be the same contract. It sees only their terms, and
// refers to a record by its position in its side's list.
//
// The distance between two records is the total weight of the terms that differ. A record's
// candidates are the closest records on the other side, within max_distance, apart from those that
// were paired at a smaller distance. Two records are paired if each is the other's only candidate.
part proofs/matching

import ./fingerprints { distance }
import ./search { Search }
import ./sides { BySide, Side }
import ./terms { Terms }

const max_distance = 4

// One record from each side.
pub type Link = BySide<Size>

// For each record, the positions of its candidates.
pub type Candidates = BySide<List<List<Size>>>

// Returns the record that this one is paired with, if any.
pub fn counterpart(candidates: Candidates, side: Side, at: Size) -> Size? {
  require at < candidates.of(side).size

  // Two records are paired exactly when neither has another candidate.
  claim every other: Size {
    (result == other)
      == (candidates.of(side)[at] == [other] and candidates.of(side.other())[other] == [at])
  }

  [other] = candidates.of(side)[at] else return none
  if candidates.of(side.other())[other] == [at] { other } else { none }
}

// A rejected link's records are never each other's candidates. This looks at the smallest distances
// first, so a record's first candidates are its closest.
pub fn find_candidates(lists: BySide<List<Terms>>, rejected: Set<Link>) -> Candidates {
  claim result.bank.size == lists.bank.size and result.partner.size == lists.partner.size
  claim Matching { lists, rejected, candidates: result }.breaks_no_tie()

  prints = fingerprints.of(lists)
  var candidates: Candidates = lists.map(list => List.filled(list.size, List<Size>()))
  for reach in 0..max_distance + 1 {
    invariant Matching { lists, rejected, candidates }.is_settled(reach)

    spec before = Matching { lists, rejected, candidates }
    free = BySide.from(side => free_records(candidates, side))
    Search(:bank, prints, free, rejected).run(reach, edit candidates.bank)
    Search(:partner, prints, free, rejected).run(reach, edit candidates.partner)
    proof round_settles(before, candidates, reach)
  }

  candidates
}

// The records that aren't paired so far.
fn free_records(candidates: Candidates, side: Side) -> List<Size> {
  claim every at: Size {
    result.has(at) == (at < candidates.of(side).size and counterpart(candidates, side, at) is none)
  }

  var free = List<Size>()
  for at in 0..candidates.of(side).size {
    if counterpart(candidates, side, at) is none { free.push(at) }
  }

  free
}

// ## What's claimed of the result

pub spec data Matching { lists: BySide<List<Terms>>, rejected: Set<Link>, candidates: Candidates }

// **No record is chosen over an equally good one.** Any rival that's as close has been rejected, or
// is paired with a record that's closer to it.
pub spec fn Matching.breaks_no_tie(self) -> Bool {
  every side: Side {
    every at: Size {
      every other: Size {
        if @are_chosen(side, at, other) {
          @allows(side, at, other) and @gap(side, at, other) <= 4 and every rival: Size {
            if rival != other
                and @allows(side, at, rival)
                and @gap(side, at, rival) <= @gap(side, at, other) {
              @has_closer_counterpart(side.other(), rival, @gap(side, at, rival))
            }
          }
        }
      }
    }
  }
}

pub spec fn Matching.are_chosen(self, side: Side, at: Size, other: Size) -> Bool {
  at < @candidates.of(side).size
    and other < @candidates.of(side.other()).size
    and @candidates.of(side)[at] == [other]
    and @candidates.of(side.other())[other] == [at]
}

pub spec fn Matching.allows(self, side: Side, at: Size, other: Size) -> Bool {
  other < @lists.of(side.other()).size and not @rejected.has(BySide.facing(side, at, other))
}

pub spec fn Matching.has_closer_counterpart(self, side: Side, at: Size, limit: Int) -> Bool {
  any other: Size {
    @are_chosen(side, at, other) and @gap(side, at, other) < limit
  }
}

pub spec fn Matching.gap(self, side: Side, at: Size, other: Size) -> Int {
  claim result >= 0

  link = BySide.facing(side, at, other)
  if link.bank < @lists.bank.size and link.partner < @lists.partner.size {
    distance(@lists.bank[link.bank], @lists.partner[link.partner])
  } else {
    0
  }
}
