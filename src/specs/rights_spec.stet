// What one request may change, as comparisons of the State before and after it. None of this runs:
// `commands.carry_out` has it proved of every request.
import time
import ./repeats_spec
import ../access { Caller }
import ../commands { Command }
import ../commands/lists { Listing }
import ../pairs { Answer, Pair, PairNumber }
import ../protocol { SeenPair }
import ../records { RecordId }
import ../sides { Side }
import ../state { Book, PairKey, RecordKey, RejectionKey, State }
import ../terms { Terms }

// **A request changes nothing in another partner's book.**
pub spec fn keeps_other_books(before: State, after: State, book_name: Str) -> Bool {
  (every key: Text {
    key == book_name or after.books.row(key) == before.books.row(key)
  })
    and (every key: PairKey {
      key.0 == book_name or after.pairs.row(key) == before.pairs.row(key)
    })
    and (every key: RecordKey {
      key.0 == book_name or after.unpaired.row(key) == before.unpaired.row(key)
    })
    and every key: RejectionKey {
      key.0 == book_name or after.rejections.row(key) == before.rejections.row(key)
    }
}

// ## Dates

pub spec fn allows_date(book: Book, as_of: time.Date, corrects: time.Date?) -> Bool {
  if book.last_shared is some(shared) and as_of < shared { corrects == shared }
}

// The shared date becomes a list's date if the other list has that too, and otherwise stays.
pub spec fn shares_date_as_asked(was: Book, now: Book, side: Side, command: Command) -> Bool {
  if command is :list(as_of, _, _) and was.as_of.of(side.other()) == as_of {
    now.last_shared == as_of
  } else {
    now.last_shared == was.last_shared
  }
}

// **One side alone can't move the shared date back.** It goes back only if the caller corrects it
// while the other side's list is behind it, and a list only gets behind it by its own correction.
pub spec fn goes_back_only_together(was: Book, now: Book, side: Side, command: Command) -> Bool {
  is_correction = command is :list(_, some(corrects), _) and was.last_shared == corrects
  (if was.last_shared is some(before) {
    now.last_shared is some(after)
      and (after >= before or (is_correction and is_behind(was, side.other())))
  })
    and every each: Side {
      if is_behind(now, each) {
        now.last_shared == was.last_shared
          and (is_behind(was, each) or (each == side and is_correction))
      }
    }
}

spec fn is_behind(book: Book, side: Side) -> Bool {
  book.as_of.of(side) is some(as_of) and book.last_shared is some(shared) and as_of < shared
}

// ## Records

// None of this side's records is added, amended or withdrawn, and its list keeps its date.
pub spec fn keeps_list(before: State, after: State, book_name: Str, side: Side) -> Bool {
  after.book(book_name).as_of.of(side) == before.book(book_name).as_of.of(side)
    and every id: RecordId {
      after.record(book_name, side, id) == before.record(book_name, side, id)
    }
}

// The caller's record with this id now has these terms, or is withdrawn if they're none. Its
// revision has gone up exactly if its terms have changed.
pub spec fn gives_terms(
  before: State,
  after: State,
  caller: Caller,
  id: RecordId,
  terms: Terms?,
) -> Bool {
  match (
    before.record(caller.book_name, caller.side, id),
    after.record(caller.book_name, caller.side, id),
  ) {
    (_, none) => terms is none
    (none, some(now)) => terms == now.terms and now.revision == 1
    (some(was), some(now)) => terms == now.terms
      and now.revision == was.revision + if now.terms == was.terms { 0 } else { 1 }
  }
}

// The same, and the caller's other records are as they were.
pub spec fn changes_one_record(
  before: State,
  after: State,
  caller: Caller,
  id: RecordId,
  terms: Terms?,
) -> Bool {
  gives_terms(before, after, caller, id, terms) and every other: RecordId {
    other == id
      or after.record(caller.book_name, caller.side, other)
        == before.record(caller.book_name, caller.side, other)
  }
}

// ## Pairs

// A pair holds the same two records for as long as it lasts, and only `side`'s may be amended. A
// new pair has a new number, and starts with no answers.
pub spec fn only_amends_or_regroups(before: State, after: State, side: Side) -> Bool {
  (every book_name: Text {
    after.book(book_name).last_pair >= before.book(book_name).last_pair
  })
    and every key: PairKey {
      if after.pairs.row(key) is some(now) {
        if before.pairs.row(key) is some(was) {
          now.answers == was.answers and is_same_or_amended(was, now, side)
        } else {
          key.1 > before.book(key.0).last_pair
            and now.answers.bank is none
            and now.answers.partner is none
        }
      }
    }
}

spec fn is_same_or_amended(was: Pair, now: Pair, side: Side) -> Bool {
  now.records.of(side.other()) == was.records.of(side.other())
    and now.records.of(side).id == was.records.of(side).id
    and (now.records.of(side) == was.records.of(side)
      or now.records.of(side).revision > was.records.of(side).revision)
}

pub spec fn keeps_pairs(before: State, after: State) -> Bool {
  every key: PairKey {
    before.pairs.row(key) is none or after.pairs.row(key) is not none
  }
}

// Each pair whose record the caller has listed with the same terms is just as it was.
pub spec fn keeps_relisted_pairs(
  before: State,
  after: State,
  caller: Caller,
  listing: Listing,
) -> Bool {
  every number: PairNumber {
    if before.pairs.row((caller.book_name, number)) is some(was)
        and listing.get(was.records.of(caller.side).id) == was.records.of(caller.side).terms {
      after.pairs.row((caller.book_name, number)) == was
    }
  }
}

// A pair ends only if the caller withdraws its own record, or rejects one that isn't agreed.
pub spec fn ends_pairs_as_asked(before: State, after: State, side: Side, command: Command) -> Bool {
  every key: PairKey {
    if before.pairs.row(key) is some(was) and after.pairs.row(key) is none {
      match command {
        :list(_, _, listing) => not listing.has(was.records.of(side).id)
        :unpair(it) =>
          it.pair == key.1 and it.revisions == was.revisions() and was.status() != :agreed
        else => false
      }
    }
  }
}

// Each is a pair of this book, at its current revisions, and has the same terms on both sides.
pub spec fn are_acceptable(state: State, book_name: Str, batch: [SeenPair]) -> Bool {
  every seen in batch {
    state.pairs.row((book_name, seen.pair)) is some(pair)
      and seen.revisions == pair.revisions()
      and pair.records.bank.terms == pair.records.partner.terms
  }
}

// The only change is to the caller's answers, and each new one is in `command`.
pub spec fn only_answers(before: State, after: State, caller: Caller, command: Command) -> Bool {
  identical(after.books, before.books)
    and identical(after.unpaired, before.unpaired)
    and identical(after.rejections, before.rejections)
    and every key: PairKey {
      match (before.pairs.row(key), after.pairs.row(key)) {
        (some(was), some(now)) => now.records == was.records
          and now.answers.of(caller.side.other()) == was.answers.of(caller.side.other())
          and (now.answers.of(caller.side) == was.answers.of(caller.side)
            or (now.answers.of(caller.side) is some(answer) and gives(command, key.1, answer)))
        (none, none) => true
        else => false
      }
    }
}

// Every answer in `command` has been saved, as the caller's.
pub spec fn has_answers(state: State, caller: Caller, command: Command) -> Bool {
  every number: PairNumber {
    every answer: Answer {
      if gives(command, number, answer) {
        state.pairs.row((caller.book_name, number)) is some(pair)
          and pair.answers.of(caller.side) == answer
      }
    }
  }
}

spec fn gives(command: Command, number: PairNumber, answer: Answer) -> Bool {
  match (command, answer.verdict) {
    (:accept(acceptance), :accepted) => any seen in acceptance.pairs {
      seen.pair == number and seen.revisions == answer.revisions
    }
    (:dispute(it), :disputed(reason)) =>
      it.pair == number and it.revisions == answer.revisions and it.reason == reason
    else => false
  }
}

// ## The parts of a request
//
// One part of either kind followed by another is still of that kind, which carries a proof through
// a loop.

// Edits the caller's list, and may make or end pairs.
pub spec fn is_edit_by(before: State, after: State, caller: Caller) -> Bool {
  keeps_other_books(before, after, caller.book_name)
    and if before.is_valid() {
      after.is_valid()
        and only_amends_or_regroups(before, after, caller.side)
        and keeps_list(before, after, caller.book_name, caller.side.other())
        and repeats_spec.notes_endings(before, after, caller.book_name, caller.side.other())
    }
}

// Moves records into pairs or out of them, as either side's request may.
pub spec fn is_regrouping(before: State, after: State, book_name: Str) -> Bool {
  keeps_other_books(before, after, book_name)
    and after.book(book_name).last_shared == before.book(book_name).last_shared
    and if before.is_valid() {
      after.is_valid()
        and only_amends_or_regroups(before, after, :bank)
        and only_amends_or_regroups(before, after, :partner)
        and keeps_list(before, after, book_name, :bank)
        and keeps_list(before, after, book_name, :partner)
    }
}
