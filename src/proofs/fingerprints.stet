// Lemmas that tie fingerprints and sets of terms to `distance`.
part of fingerprints

proof fn same_distance(
  numbering: Numbering,
  a: Terms,
  a_print: Fingerprint,
  b: Terms,
  b_print: Fingerprint,
) {
  require numbering.gives(a, a_print) and numbering.gives(b, b_print)
  claim print_distance(a_print, b_print) == distance(a, b)
    and print_distance(b_print, a_print) == distance(a, b)

  prove every term: Term {
    (a_print[Int(term)] == b_print[Int(term)]) == (a.value(term) == b.value(term))
  }

  prove print_distance(a_print, b_print) == Term.all.sum(term => term_weight(a, b, term))
  prove print_distance(b_print, a_print) == Term.all.sum(term => term_weight(a, b, term))
}

spec fn term_weight(a: Terms, b: Terms, term: Term) -> Int {
  if a.value(term) == b.value(term) { 0 } else { weight(term) }
}

// The terms that differ, among the first `count`.
spec fn differing(a: Fingerprint, b: Fingerprint, count: Int) -> [Term] {
  claim result.sum(weight) >= 0
  claim every term: Term {
    result.has(term) == (Int(term) < count and a[Int(term)] != b[Int(term)])
  }

  decreases max(count, 0)

  if count <= 0 { return [] }
  earlier = differing(a, b, count - 1)
  if count <= 11 and a[count - 1] != b[count - 1] {
    earlier + [Term.all[count - 1]]
  } else {
    earlier
  }
}

proof fn all_differences(a: Fingerprint, b: Fingerprint) {
  claim differing(a, b, 11).sum(weight) == print_distance(a, b)

  prove every count in 0..=11 {
    differing(a, b, count).sum(weight)
      == Term.all[..count].sum(term => if a[Int(term)] == b[Int(term)] { 0 } else { weight(term) })
  }
}

spec fn weight_of(set: [Term]) -> Int {
  Term.all.sum(term => if set.has(term) { weight(term) } else { 0 })
}

proof fn repeats_add_weight(set: [Term]) {
  claim weight_of(set) <= set.sum(weight)

  if set.last() is some(last) {
    repeats_add_weight(set[..set.size - 1])
    prove every term: Term {
      set.has(term) == (term == last or set[..set.size - 1].has(term))
    }

    prove weight_of(set) <= weight_of(set[..set.size - 1]) + weight(last)
  }
}

proof fn set_bounds_distance(a: Fingerprint, b: Fingerprint, set: [Term]) {
  claim if differs_only_in(a, b, set) { print_distance(a, b) <= set.sum(weight) }

  repeats_add_weight(set)
}
