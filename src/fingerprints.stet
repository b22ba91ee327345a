// Measures how far apart two records are. A fingerprint stands for a record's terms, and is quick
// to compare and to group by.
part proofs/fingerprints

import ./sides { BySide }
import ./terms { Term, Terms, Value }

// What sets one contract apart from others weighs more than what's often booked wrongly.
table weight(term: Term) -> Int {
  :product or :currency or :notional or :rate  => 2
  :trade_date or :start_date or :end_date      => 2
  :payer or :index or :frequency or :day_count => 1
}

// The total weight of the terms that differ, as README.md gives it. It doesn't use `weight`, so a
// slip there is caught.
pub spec fn distance(a: Terms, b: Terms) -> Int {
  opaque

  claim result >= 0

  main = mismatch(a.product, b.product)
    + mismatch(a.currency, b.currency)
    + mismatch(a.notional, b.notional)
    + mismatch(a.rate, b.rate)
    + mismatch(a.trade_date, b.trade_date)
    + mismatch(a.start_date, b.start_date)
    + mismatch(a.end_date, b.end_date)
  lesser = mismatch(a.payer, b.payer)
    + mismatch(a.index, b.index)
    + mismatch(a.frequency, b.frequency)
    + mismatch(a.day_count, b.day_count)
  2 * main + lesser
}

spec fn mismatch<T: Exact + Equal>(a: T, b: T) -> Int {
  if a == b { 0 } else { 1 }
}

// ## Fingerprints

// A number for each term, which is the same in two records exactly when their values are.
pub type Fingerprint = [u32; 11]

pub spec fn differs_only_in(a: Fingerprint, b: Fingerprint, terms: [Term]) -> Bool {
  every term: Term { a[Int(term)] == b[Int(term)] or terms.has(term) }
}

pub spec fn print_distance(a: Fingerprint, b: Fingerprint) -> Int {
  opaque
  Term.all.sum(term => if a[Int(term)] == b[Int(term)] { 0 } else { weight(term) })
}

pub fn of(lists: BySide<List<Terms>>) -> BySide<List<Fingerprint>> {
  claim result.bank.size == lists.bank.size and result.partner.size == lists.partner.size
  claim every b in 0..lists.bank.size {
    every p in 0..lists.partner.size {
      print_distance(result.bank[b], result.partner[p]) == distance(lists.bank[b], lists.partner[p])
        and print_distance(result.partner[p], result.bank[b])
          == distance(lists.bank[b], lists.partner[p])
    }
  }

  var numbering = Numbering {}
  bank = numbering.print_all(lists.bank)
  partner = numbering.print_all(lists.partner)
  prove every b in 0..bank.size {
    every p in 0..partner.size {
      print_distance(bank[b], partner[p]) == distance(lists.bank[b], lists.partner[p])
        and print_distance(partner[p], bank[b]) == distance(lists.bank[b], lists.partner[p])
    }
  } by {
    same_distance(numbering, lists.bank[b], bank[b], lists.partner[p], partner[p])
  }

  BySide { bank, partner }
}

pub fn without(take print: Fingerprint, ignored: [Term]) -> Fingerprint {
  claim every term: Term {
    result[Int(term)] == if ignored.has(term) { 0 } else { (old print)[Int(term)] }
  }

  for term in ignored { print[Int(term)] = 0 }
  print
}

// Gives each value a number of its own.
type Numbering { numbers: Map<Value, u32> = Map() }
  claim every _, number in @numbers { number < @numbers.size }
  claim every a, first in @numbers {
    every b, second in @numbers { (a == b) == (first == second) }
  }

spec fn Numbering.keeps(self, earlier: Numbering) -> Bool {
  every value: Value {
    if earlier.numbers.get(value) is some(number) { @numbers.get(value) == number }
  }
}

spec fn Numbering.gives(self, terms: Terms, print: Fingerprint) -> Bool {
  every term: Term { @numbers.get(terms.value(term)) == print[Int(term)] }
}

fn Numbering.number(edit self, take value: Value) -> u32 {
  claim @numbers.get(old value) == result and @keeps(old self)

  @numbers.get_or_insert(value, u32(@numbers.size))
}

fn Numbering.print(edit self, terms: Terms) -> Fingerprint {
  claim @gives(terms, result) and @keeps(old self)

  var print: Fingerprint = [0; 11]
  for at, term in Term.all {
    invariant every done: Term {
      if Int(done) < at { @numbers.get(terms.value(done)) == print[Int(done)] }
    }

    print[Int(term)] = @number(terms.value(term))
  }

  print
}

fn Numbering.print_all(edit self, list: [Terms]) -> List<Fingerprint> {
  claim result.size == list.size and @keeps(old self)
  claim every at in 0..list.size { @gives(list[at], result[at]) }

  var prints = List<Fingerprint>()
  for at, terms in list {
    invariant prints.size == at and @keeps(old self)
    invariant every done in 0..at { @gives(list[done], prints[done]) }

    prints.push(@print(terms))
  }

  prints
}

// ## Sets of terms

// Returns every set of terms whose weights add up to `total`.
pub fn term_sets_weighing(total: Int) -> List<List<Term>> {
  claim every set in result {
    every a: Fingerprint {
      every b: Fingerprint {
        if differs_only_in(a, b, set) { print_distance(a, b) <= total }
      }
    }
  }

  claim every a: Fingerprint {
    every b: Fingerprint {
      if print_distance(a, b) == total {
        any set in result { differs_only_in(a, b, set) }
      }
    }
  }

  var sets: List<List<Term>> = [[]]
  for at, term in Term.all {
    invariant every a: Fingerprint {
      every b: Fingerprint {
        if differing(a, b, at).sum(weight) <= total { sets.has(differing(a, b, at)) }
      }
    }

    sets.append(sets.map(set => set + [term]).filter(set => set.sum(weight) <= total))
  }

  prove every a: Fingerprint {
    every b: Fingerprint {
      differs_only_in(a, b, differing(a, b, 11))
        and differing(a, b, 11).sum(weight) == print_distance(a, b)
    }
  } by {
    all_differences(a, b)
  }

  prove every set in sets {
    every a: Fingerprint {
      every b: Fingerprint {
        if differs_only_in(a, b, set) { print_distance(a, b) <= set.sum(weight) }
      }
    }
  } by {
    set_bounds_distance(a, b, set)
  }

  sets.filter(set => set.sum(weight) == total)
}
