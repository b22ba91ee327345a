// Decides which unpaired records are likely to be the same contract. It sees only their terms, and
// refers to a record by its position in its side's list.
//
// The distance between two records is the total weight of the terms that differ. A record's
// candidates are the closest records on the other side, within max_distance, apart from those that
// were paired at a smaller distance. Two records are paired if each is the other's only candidate.
import ./sides { BySide, Side }
import ./terms { Term, Terms, Value }

// What sets one contract apart from others weighs more than what's often booked wrongly.
table weight(term: Term) -> Int {
  :product or :currency or :notional or :rate  => 2
  :trade_date or :start_date or :end_date      => 2
  :payer or :index or :frequency or :day_count => 1
}

const max_distance = 4

// A record may have more candidates than this, but no more are kept.
const max_candidates = 10

// One record from each side.
pub type Link = BySide<Size>

// For each record, the positions of its candidates.
pub type Candidates = BySide<List<List<Size>>>

// Returns the record that this one is paired with, if any.
pub fn counterpart(candidates: Candidates, side: Side, at: Size) -> Size? {
  require at < candidates.of(side).size

  // **Ties are never broken.** Two records are paired exactly when neither has another candidate.
  claim every other: Size {
    (result == other)
      == (candidates.of(side)[at] == [other] and candidates.of(side.other())[other] == [at])
  }

  [other] = candidates.of(side)[at] else return none
  if candidates.of(side.other())[other] == [at] { other } else { none }
}

// A rejected link's records are never each other's candidates.
//
// Comparing every record with every other would take minutes on two full lists. Instead, for each
// set of terms that may differ, this groups the records by the rest of their terms. It takes the
// lightest sets first, so a record's first candidates are its closest.
pub fn find_candidates(lists: BySide<List<Terms>>, rejected: Set<Link>) -> Candidates {
  prints = fingerprints(lists)
  var candidates: Candidates = lists.map(list => List.filled(list.size, List<Size>()))
  for distance in 0..=max_distance {
    free = BySide.from(side => free_records(candidates, side))
    for side in Side.all {
      seekers = free.of(side).filter(at => candidates.of(side)[at].is_empty())
      if seekers.is_empty() { continue }
      for ignored in term_sets_weighing(distance) {
        groups = free.of(side.other()).group_by(at => without(prints.of(side.other())[at], ignored))
        for seeker in seekers {
          group = groups.get(without(prints.of(side)[seeker], ignored)) else continue
          edit found = candidates.of(side)[seeker]
          for other in group {
            if found.size == max_candidates { break }
            if not rejected.has(BySide.facing(side, seeker, other)) { found.push_unique(other) }
          }
        }
      }
    }
  }

  candidates
}

// The records that aren't paired so far.
fn free_records(candidates: Candidates, side: Side) -> List<Size> {
  var free = List<Size>()
  for at in 0..candidates.of(side).size {
    if counterpart(candidates, side, at) is none { free.push(at) }
  }

  free
}

fn term_sets_weighing(total: Int) -> List<List<Term>> {
  var sets: List<List<Term>> = [[]]
  for term in Term.all {
    sets.append(sets.map(set => set + [term]).filter(set => set.sum(weight) <= total))
  }

  sets.filter(set => set.sum(weight) == total)
}

// A number for each term, which is the same in two records exactly when their values are.
type Fingerprint = [u32; 11]

fn fingerprints(lists: BySide<List<Terms>>) -> BySide<List<Fingerprint>> {
  var numbers = Map<Value, u32>()
  lists.map(list => list.map(terms => {
    var print: Fingerprint = [0; 11]
    for term in Term.all {
      print[Int(term)] = numbers.get_or_insert(terms.value(term), u32(numbers.size))
    }

    print
  }))
}

fn without(take print: Fingerprint, ignored: [Term]) -> Fingerprint {
  for term in ignored { print[Int(term)] = 0 }
  print
}
