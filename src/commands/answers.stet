// Carries out an `accept` or a `dispute`, which are a side's answers to a pair.
import ../access { Caller }
import ../pairs { Answer, PairNumber }
import ../protocol { Acceptance, Objection, SeenPair }
import ../refusal { Refusal }
import ../reports { PairStatus }
import ../specs/rights_spec
import ../state { PairKey, State }

pub fn accept(edit state: State, caller: Caller, acceptance: Acceptance) -> List<PairStatus> {
  claim if succeeds and (old state).is_valid() { state.is_valid() }
  claim if succeeds {
    rights_spec.keeps_other_books(old state, state, caller.book_name)
  }

  claim if succeeds {
    rights_spec.only_answers(old state, state, caller, :accept(acceptance))
      and rights_spec.has_answers(state, caller, :accept(acceptance))
  }

  claim succeeds == rights_spec.are_acceptable(old state, caller.book_name, acceptance.pairs)

  // The reply follows the batch's order, and gives each pair's status as it's saved.
  claim if succeeds {
    are_answers_to(state, caller.book_name, acceptance.pairs, result)
  }

  var statuses = List<PairStatus>()
  for at, seen in acceptance.pairs {
    invariant every key: PairKey {
      state.pairs.row(key)?.records == (old state).pairs.row(key)?.records
    }

    // The pairs so far were valid.
    invariant rights_spec.are_acceptable(old state, caller.book_name, acceptance.pairs[..at])

    // They have been answered in order.
    invariant are_answers_to(state, caller.book_name, acceptance.pairs[..at], statuses)
    invariant every done in acceptance.pairs[..at] {
      state.pairs.row((caller.book_name, done.pair)) is some(pair)
        and pair.revisions() == done.revisions
        and pair.answers.of(caller.side) == Answer { revisions: done.revisions, verdict: :accepted }
    }

    given = Answer { revisions: seen.revisions, verdict: :accepted }
    statuses.push(answer(edit state, caller, seen.pair, given))
  }

  statuses
}

spec fn are_answers_to(
  state: State,
  book_name: Str,
  batch: [SeenPair],
  reply: [PairStatus],
) -> Bool {
  reply.size == batch.size and every at in 0..batch.size {
    reply[at].pair == batch[at].pair
      and state.pairs.row((book_name, batch[at].pair)) is some(pair)
      and reply[at].status == pair.status()
  }
}

pub fn dispute(edit state: State, caller: Caller, request: Objection) -> PairStatus {
  given = Answer { revisions: request.revisions, verdict: :disputed(request.reason) }
  answer(edit state, caller, request.pair, given)
}

fn answer(edit state: State, caller: Caller, number: PairNumber, given: Answer) -> PairStatus {
  // An answer is taken exactly when it's for a pair's current revisions, and accepts no difference.
  claim succeeds
    == ((old state).pairs.row((caller.book_name, number)) is some(pair)
      and given.revisions == pair.revisions()
      and (given.verdict is :disputed(_) or pair.records.bank.terms == pair.records.partner.terms))

  claim if succeeds and (old state).is_valid() { state.is_valid() }
  claim if succeeds {
    rights_spec.keeps_other_books(old state, state, caller.book_name)
  }

  claim if succeeds {
    identical(state, State { ..old state, pairs: state.pairs })
      and state.pairs.differs_only_at((old state).pairs, (caller.book_name, number))
      and (old state).pairs.row((caller.book_name, number)) is some(was)
      and state.pairs.row((caller.book_name, number)) is some(now)
      and now.records == was.records
      and given.revisions == now.revisions()
      and now.answers.of(caller.side) == given
      and now.answers.of(caller.side.other()) == was.answers.of(caller.side.other())
      and result == PairStatus { pair: number, status: now.status() }
  }

  var pair = state.pair(caller.book_name, number)
  pair.answer(caller.side, given) catch refusal {
    fail Refusal(refusal.error, "pair {number}: {refusal.message}")
  }

  status = pair.status()
  state.pairs.put((caller.book_name, number), pair)
  PairStatus { pair: number, status }
}
