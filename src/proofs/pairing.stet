// Carries matching's claim, which is about positions in two lists, over to the saved pairs.
part of pairing

import ../specs/rejections_spec

spec fn only_sets_standings(before: State, after: State, book_name: Str) -> Bool {
  identical(after, State { ..before, unpaired: after.unpaired })
    and rights_spec.is_regrouping(before, after, book_name)
    and repeats_spec.keeps_former_pairs(before, after)
    and every key: RecordKey {
      after.unpaired.row(key)?.record == before.unpaired.row(key)?.record
    }
}

spec fn is_pool_of(state: State, book_name: Str, pool: Pool) -> Bool {
  state.is_valid()
    and state.has_just_unpaired(book_name, :bank, pool.bank)
    and state.has_just_unpaired(book_name, :partner, pool.partner)
}

// Each link is a rejection in this partner's own book.
spec fn are_rejections_of(state: State, book_name: Str, pool: Pool, links: Set<Link>) -> Bool {
  every link in links {
    link.bank < pool.bank.size
      and link.partner < pool.partner.size
      and rejections_spec.is_rejected(state, book_name, BySide {
        bank: pool.bank[link.bank],
        partner: pool.partner[link.partner],
      })
  }
}

spec fn has_every_rejection(state: State, book_name: Str, pool: Pool, links: Set<Link>) -> Bool {
  every b in 0..pool.bank.size {
    every p in 0..pool.partner.size {
      records = BySide { bank: pool.bank[b], partner: pool.partner[p] }
      if rejections_spec.is_rejected(state, book_name, records) {
        links.has(Link { bank: b, partner: p })
      }
    }
  }
}

spec fn is_chosen(pool: Pool, candidates: Candidates, b: Size, p: Size) -> Bool {
  b < pool.bank.size
    and p < pool.partner.size
    and b < candidates.bank.size
    and p < candidates.partner.size
    and candidates.bank[b] == [p]
    and candidates.partner[p] == [b]
}

// Each new pair was chosen, and the choices among the bank's first `count` records are no longer
// unpaired.
spec fn has_joined(
  before: State,
  after: State,
  book_name: Str,
  pool: Pool,
  candidates: Candidates,
  count: Int,
) -> Bool {
  identical(after.rejections, before.rejections)
    and (every key: RecordKey {
      after.unpaired.row(key) is none or after.unpaired.row(key) == before.unpaired.row(key)
    })
    and (every number: PairNumber {
      if number > before.book(book_name).last_pair
          and after.pairs.row((book_name, number)) is some(pair) {
        any b: Size {
          any p: Size {
            is_chosen(pool, candidates, b, p)
              and pair.records.bank == pool.bank[b]
              and pair.records.partner == pool.partner[p]
          }
        }
      }
    })
    and every b: Size {
      every p: Size {
        if b < count and is_chosen(pool, candidates, b, p) {
          after.unpaired.row(record_key(book_name, :bank, pool.bank[b].id)) is none
            and after.unpaired.row(record_key(book_name, :partner, pool.partner[p].id)) is none
        }
      }
    }
}

spec fn is_outcome(
  before: State,
  after: State,
  book_name: Str,
  pool: Pool,
  found: Matching,
) -> Bool {
  is_pool_of(before, book_name, pool)
    and found.lists.bank == pool.bank.map(record => record.terms)
    and found.lists.partner == pool.partner.map(record => record.terms)
    and found.candidates.bank.size == pool.bank.size
    and found.candidates.partner.size == pool.partner.size
    and are_rejections_of(before, book_name, pool, found.rejected)
    and has_every_rejection(before, book_name, pool, found.rejected)
    and found.breaks_no_tie()
    and has_joined(before, after, book_name, pool, found.candidates, pool.bank.size)
}

proof fn joining_breaks_no_tie(
  before: State,
  after: State,
  book_name: Str,
  pool: Pool,
  found: Matching,
) {
  require is_outcome(before, after, book_name, pool, found)
  claim ties_spec.are_unbroken(after, book_name, before.book(book_name).last_pair)

  last = before.book(book_name).last_pair
  prove every b: Size {
    every p: Size {
      if is_chosen(pool, found.candidates, b, p) {
        chosen = BySide { bank: pool.bank[b], partner: pool.partner[p] }
        ties_spec.gap(chosen) <= 4
          and not rejections_spec.is_rejected(after, book_name, chosen)
          and ties_spec.has_no_rival(after, book_name, last, chosen, :bank)
          and ties_spec.has_no_rival(after, book_name, last, chosen, :partner)
      }
    }
  } by {
    choice_has_no_rival(before, after, book_name, pool, found, :bank, b, p)
    choice_has_no_rival(before, after, book_name, pool, found, :partner, p, b)
  }
}

proof fn choice_has_no_rival(
  before: State,
  after: State,
  book_name: Str,
  pool: Pool,
  found: Matching,
  side: Side,
  at: Size,
  other: Size,
) {
  require is_outcome(before, after, book_name, pool, found) and found.are_chosen(side, at, other)

  spec chosen = BySide.facing(side, pool.of(side)[at], pool.of(side.other())[other])
  claim ties_spec.gap(chosen) <= 4
    and not rejections_spec.is_rejected(after, book_name, chosen)
    and ties_spec.has_no_rival(after, book_name, before.book(book_name).last_pair, chosen, side)

  prove found.are_chosen(side.other(), other, at)
  prove every rival in 0..pool.of(side).size {
    instead = ties_spec.with_rival(chosen, side, pool.of(side)[rival])
    if rival != at and ties_spec.is_as_good(after, book_name, instead, chosen) {
      found.has_closer_counterpart(side, rival, ties_spec.gap(instead))
    }
  } by {
    prove found.allows(side.other(), other, rival)
      or not ties_spec.is_as_good(
        after,
        book_name,
        ties_spec.with_rival(chosen, side, pool.of(side)[rival]),
        chosen,
      )
    prove found.gap(side.other(), other, rival)
      == ties_spec.gap(ties_spec.with_rival(chosen, side, pool.of(side)[rival]))
  }
}
