// Proves that a summary and a search by id don't depend on other partners' books. Nothing calls
// this code.
import ../access { Caller }
import ../pairs { PairNumber, Status }
import ../records { RecordId, UnpairedStatus }
import ../refusal { Refusal }
import ../reports { are_first_twins, has_twin, pair_count, PlaceView, twin_pairs, unpaired_count }
import ../sides { Side }
import ../state { PairKey, record_key, RecordKey, State }
import ../terms { Terms }

// The two States may differ in any way, apart from this partner's rows.
spec fn have_same_book(a: State, b: State, book_name: Str) -> Bool {
  identical(a.books.row(book_name), b.books.row(book_name))
    and (every key: PairKey {
      key.0 != book_name or identical(a.pairs.row(key), b.pairs.row(key))
    })
    and every key: RecordKey {
      key.0 != book_name or identical(a.unpaired.row(key), b.unpaired.row(key))
    }
}

pub fn summary_ignores_other_books(a: State, b: State, caller: Caller) -> Bool fails nothing {
  proved require have_same_book(a, b, caller.book_name)
  claim result

  prove every status: Status {
    pair_count(a, caller.book_name, status) == pair_count(b, caller.book_name, status)
  } by {
    same_pair_count(a, b, caller.book_name, status)
  }

  prove every status: UnpairedStatus {
    unpaired_count(a, caller.book_name, status) == unpaired_count(b, caller.book_name, status)
  } by {
    same_unpaired_count(a, b, caller.book_name, status)
  }

  (in_a, in_b) = (reports.summary(a, caller), reports.summary(b, caller))

  in_a == in_b
}

proof fn same_pair_count(a: State, b: State, book_name: Text, status: Status) {
  require have_same_book(a, b, book_name)
  claim pair_count(a, book_name, status) == pair_count(b, book_name, status)

  in_a = a.pairs.rows_with(it => it.status, (book_name, status.name))
  in_b = b.pairs.rows_with(it => it.status, (book_name, status.name))
  prove every key: PairKey { identical(in_a.get(key), in_b.get(key)) }
  prove in_a.size() == in_b.size()
}

proof fn same_unpaired_count(a: State, b: State, book_name: Text, status: UnpairedStatus) {
  require have_same_book(a, b, book_name)
  claim unpaired_count(a, book_name, status) == unpaired_count(b, book_name, status)

  in_a = a.unpaired.rows_with(it => it.status, (book_name, status.name))
  in_b = b.unpaired.rows_with(it => it.status, (book_name, status.name))
  prove every key: RecordKey { identical(in_a.get(key), in_b.get(key)) }
  prove in_a.size() == in_b.size()
}

type Outcome = found(PlaceView) | refused(Refusal)

fn outcome_of_find(state: State, caller: Caller, side: Side, id: RecordId) -> Outcome {
  :found(reports.find(state, caller, side, id) catch refusal { return :refused(refusal) })
}

// A refusal is compared too, message and all.
pub proof fn find_ignores_other_books(
  a: State,
  b: State,
  caller: Caller,
  side: Side,
  id: RecordId,
) {
  require have_same_book(a, b, caller.book_name)
  claim identical(outcome_of_find(a, caller, side, id), outcome_of_find(b, caller, side, id))

  key = record_key(caller.book_name, side, id)
  prove identical(a.pairs.find(it => it.record, key), b.pairs.find(it => it.record, key))
  if a.unpaired.row(key) is some(row) {
    terms = row.record.terms
    in_a = twin_pairs(a, caller.book_name, side, terms)
    in_b = twin_pairs(b, caller.book_name, side, terms)
    same_twins(a, b, caller.book_name, side, terms, in_a, in_b, 10)
  }
}

// The two lists agree in their first `count` places, and so in all of them once it's 10.
proof fn same_twins(
  a: State,
  b: State,
  book_name: Str,
  side: Side,
  terms: Terms,
  in_a: [PairNumber],
  in_b: [PairNumber],
  count: Int,
) {
  require have_same_book(a, b, book_name)
  require are_first_twins(a, book_name, side, terms, in_a)
  require are_first_twins(b, book_name, side, terms, in_b)
  claim every at in 0..count { in_a.get(at) == in_b.get(at) }

  if count > 0 {
    same_twins(a, b, book_name, side, terms, in_a, in_b, count - 1)
  }
}
